// These tests run the real main on a simulated machine.
import csv
import server/scenarios { CommandResult, run_command, start_command }
import ./models/model {
  Choice, Diary, Pile, Town, Trip, Trips, advice, cells_by_hand, clashes, date_after, trend_by_hand,
  week_refusal,
}

pub const week = """
  Key: 2 | 4 | 5 = 42 and 45 cedis
   Ho |   | Wa
  311 | 4 | 5
    2 | 5 | 0 8
  """

pub const fine_week = """
  Key: 2 | 41 | 5 = 41.2 and 41.5 cedis
  Wa |    | Ho
     | 41 | 0 9
   5 | 52 |
  """

pub const spelled_week = """
  Key: 2 | 4 | 5 = 42 and 45 cedis
  Makola | | Kejetia
  8 5 2 | 4 | 0 1 3
  1 0 | 5 | 2
  """

pub fn with_tool(scene: fn()) {
  files = [
    ("week", week),
    ("fine", fine_week),
    ("third", "Key: 4 | 5 = GH₵45\n| Yeji\n3 | 0 9"),
    ("bad", "Key: 4 | 5 = 45 cedis\n4 | x"),
  ]
  scenarios.run(main, autostart: false, files: files.map(x => (x.0, x.1.bytes)), scene)
}

pub const bad_line = "bad:2: error: leaves are single digits, but found `x`\n"

test "input that can't be read ends the run with 2" with scenarios {
  with_tool(() => {
    expect run_command("prices x")
      == CommandResult { exit_code: 2, stderr: "stemplot: x: no such file or folder\n" }
    expect run_command("prices -", input: [0xff])
      == CommandResult { exit_code: 2, stderr: "stemplot: standard input: it isn't UTF-8 text\n" }
    expect run_command("check").exit_code == 2
    expect run_command("compare week week/x").exit_code == 2
  })
}

test "a reader that goes away ends the tool with 141" with scenarios {
  with_tool(() => {
    process = start_command("prices week")
    process.close_output()
    expect process.wait_for_exit(1m) == 141
  })
}

pub fn refused(message: Str, details: Str = "") -> CommandResult {
  CommandResult { exit_code: 1, stderr: "stemplot: {message}\n{details}" }
}

test "an option can't add rows to a plot, or name an impossible precision" with scenarios {
  with_tool(() => {
    expect run_command("redraw week --title 'a\n| 1 | 2'").exit_code == 2
    expect run_command("redraw week --precision 0.5").exit_code == 2
  })
}

test "a plot that's given twice is refused, wherever it comes" with scenarios {
  with_tool(() => {
    expect run_command("compare week third week")
      == refused("week is given twice, which would double its quotes")
    expect run_command("compare - week -", input: week)
      == refused("standard input is given twice, which would double its quotes")
  })
}

test "a file's name can't add a row to a plot, and no name reaches the terminal raw"
    with scenarios {
  with_tool(() => {
    scenarios.write_file("a\n4 | 7", fine_week)
    drawn = run_command("redraw 'a\n4 | 7' --precision 1")
    expect drawn.stdout.ends_with("\nNote: a\u{fffd}4 | 7, Ho: 41.9 to 41\n")
    expect run_command("redraw week -m 'a\nb'") == refused("there's no market called `a\u{fffd}b`")
  })
}

pub const okra = "Key: 4 | 5 = 45 cedis\n | Makola\n4 | 1 7 2\n5 | 3 4\n"

// Writes the files plot0, plot1 and so on, and returns their names as arguments.
pub fn write_plots(texts: [Text]) -> Text {
  for at, text in texts { scenarios.write_file("plot{at}", text) }
  List.filled_by(texts.size, at => "plot{at}").join(" ")
}

pub fn notes_in(output: Str) -> List<Text> {
  output.lines().filter(line => line.starts_with("Note: ")).map(line => "{line}")
}

// Writes a plot of one market, in cedis per bucket.
pub fn write_dated(file: Str, days: Str, market: Str, rows: Str) {
  scenarios.write_file(file, "Date: {days}\nKey: 4 | 5 = 45 cedis per bucket\n | {market}\n{rows}")
}

pub fn with_dated_plots(scene: fn()) {
  with_tool(() => {
    scenarios.write_file(
      "w1.txt",
      """
        Date: 2026-12-08
        Key: 2 | 4 | 5 = 42 and 45 cedis per bucket
        Makola | | Kejetia
        8 5 2 | 4 | 0 1 3
        1 0 | 5 | 2
        """,
    )
    write_dated("w2.txt", "2026-12-17", "Makola", "4 | 9\n5 | 3 5 7")
    write_dated("w5.txt", "2027-01-05", "Makola", "5 | 0 3")
    scenarios.write_file("old.txt", "Key: 4 | 5 = 45 cedis per bucket\n | Makola\n4 | 4\n")
    scene()
  })
}

pub const two_weeks = """
  Date: 2026-12-08, 2026-12-17
  Key: 4 | 5 = 45 cedis per bucket

     | Makola
  4L | 2
  4H | 5 8 9
  5L | 0 1 3
  5H | 5 7

  """

test "trend follows each market's median, whatever the files' order" with scenarios {
  with_dated_plots(() => {
    stdout = """
      Market   Week        Quotes  Median  Change  Percent
      Makola   2026-12-07       5      48
      Makola   2026-12-14       4      54      +6   +12.5%
      Makola   2027-01-04       2    51.5    -2.5    -4.6%  over 3 weeks
      Kejetia  2026-12-07       4      42

      At Makola the median went from 48 to 51.5 cedis per bucket (+7.3%).
      At Kejetia the median was 42 cedis per bucket.

      """
    expect run_command("trend w5.txt w1.txt w2.txt") == CommandResult { stdout }
  })
}

test "trend pools a week's plots, and lists the markets in the order of --market" with scenarios {
  with_tool(() => {
    one = "Key: 8 | 5 = 85 cedis\n"
    two = "Key: 2 | 8 | 5 = 82 and 85 cedis\n"
    for (file, text) in [
      ("a.txt", "Date: 2026-12-21, 2026-12-24\n{two}Makola | | Kejetia\n8 | 7 | 9\n2 0 | 8 | 1\n"),
      ("b.txt", "Date: 2026-12-28\n{two}Kejetia | | Makola\n9 | 7 |\n | 8 | 0 1\n"),
      ("c.txt", "Date: 2027-01-03\n{one} | MAKOLA\n8 | 6\n"),
      ("d.txt", "Date: 2027-01-04\n{one} | Makola\n8 | 1\n"),
      ("e.txt", "Date: 2027-01-04\n{one} | Kejetia\n7 | 7\n8 | 3\n"),
    ] {
      scenarios.write_file(file, text)
    }

    stdout = """
      Market   Week        Quotes  Median  Change  Percent
      Kejetia  2026-12-21       2      80
      Kejetia  2026-12-28       1      79      -1    -1.3%
      Kejetia  2027-01-04       2      80      +1    +1.3%
      Makola   2026-12-21       3      80
      Makola   2026-12-28       3      81      +1    +1.3%
      Makola   2027-01-04       1      81       0     0.0%

      At Kejetia the median went from 80 to 80 cedis (0.0%).
      At Makola the median went from 80 to 81 cedis (+1.3%).

      """
    expect run_command("trend a.txt b.txt c.txt d.txt e.txt -m Kejetia -m Makola")
      == CommandResult { stdout }
  })
}

test "trend chooses markets, cuts prices and keeps notes as compare does" with scenarios {
  with_dated_plots(() => {
    scenarios.write_file("yeji.txt", "Key: 4 | 5 = 45 cedis per kg\n | Yeji\n4 | 1\n")
    scenarios.write_file(
      "fine.txt",
      """
        Key: 42 | 5 = 42.5 cedis per bucket
        Date: 2026-12-15
        Note: new scales
         | Makola
        42 | 0
        43 | 8 5
        """,
    )
    stdout = """
      Market  Week        Quotes  Median  Change  Percent
      Makola  2026-12-07       5      48
      Makola  2026-12-14       3      43      -5   -10.4%

      At Makola the median went from 48 to 43 cedis per bucket (-10.4%).

      Note: new scales
      Note: fine.txt:6, Makola: 43.5 is written after 43.8, so {advice}.
      Note: Cutting fine.txt from steps of 0.1 to steps of 1 changes 2 of its 3 prices.
      Note: fine.txt, Makola: 43.5 to 43, 43.8 to 43

      """
    arguments = "w1.txt fine.txt yeji.txt -m Makola --precision 1"
    stderr = run_command("compare {arguments}").stderr
    expect stderr.contains("stemplot: yeji.txt has no Makola. Left out: Yeji\n")
    expect run_command("trend {arguments}") == CommandResult { stdout, stderr }
  })
}

test "trend refuses whatever compare does" with scenarios {
  arguments =
    each("w1.txt bad", "w1.txt ./w1.txt", "w1.txt kg", "w1.txt tenths", "w1.txt -m Bole", "-")
  with_dated_plots(() => {
    scenarios.write_file("kg", "Date: 2026-12-15\nKey: 4 | 5 = 45 cedis per kg\n4 | 1")
    scenarios.write_file("tenths", "Date: 2026-12-15\nKey: 4 | 5 = 4.5 cedis per bucket\n4 | 1")
    input = "Date: 2026-12-15\nKey: 4 | 5 = 45\n4 |"
    followed = run_command("trend {arguments}", input: input)
    expect followed.exit_code == 1 and followed == run_command("compare {arguments}", input: input)
  })
}

test "trend never guesses at a week" with scenarios {
  with_dated_plots(() => {
    scenarios.write_file("both.txt", two_weeks)
    expect run_command("trend both.txt w5.txt") == refused("both.txt covers more than one week")
    expect run_command("trend w1.txt old.txt") == refused("old.txt has prices with no date")
    write_dated("old.txt", "2026-12-17, unknown", "Makola", "4 | 4 9")
    expect run_command("trend w1.txt old.txt") == refused("old.txt has prices with no date")
  })
}

const csv_heading = "market,week,quotes,median,change,percent,unit,remarks"

test "trend --csv has a line for each of the table's rows" with scenarios {
  with_dated_plots(() => {
    stdout = """
      market,week,quotes,median,change,percent,unit,remarks
      Makola,2026-12-07,5,48,,,cedis per bucket,
      Makola,2026-12-14,4,54,6,12.5,cedis per bucket,
      Makola,2027-01-04,2,51.5,-2.5,-4.6,cedis per bucket,over 3 weeks
      Kejetia,2026-12-07,4,42,,,cedis per bucket,

      """
    expect run_command("trend --csv w1.txt w2.txt w5.txt") == CommandResult { stdout }
  })
}

test "trend --csv keeps the plots' decimals, and the order of --market" with scenarios {
  with_tool(() => {
    key_line = "Key: 2 | 4 | 5 = 4.2 and 4.5 cedis per kg"
    scenarios.write_file("b.txt", "Date: 2027-01-04\n{key_line}\nYeji | | Ho\n0 | 4 | 0 1\n")
    scenarios.write_file("a.txt", "Date: 2027-01-03\n{key_line}\nHo | | Yeji\n5 | 4 | 0 0\n")
    stdout = """
      {csv_heading}
      Ho,2026-12-28,1,4.5,,,cedis per kg,
      Ho,2027-01-04,2,4.05,-0.45,-10.0,cedis per kg,
      Yeji,2026-12-28,2,4.0,,,cedis per kg,
      Yeji,2027-01-04,1,4.0,0.0,0.0,cedis per kg,

      """
    expect run_command("trend b.txt a.txt -m Ho -m Yeji --csv") == CommandResult { stdout }
  })
}

test "trend --csv has empty cells for no percent and no unit" with scenarios {
  with_tool(() => {
    scenarios.write_file("a.txt", "Date: 2026-12-01\nKey: 0 | 5 = 5\n0 | 0 0 2\n")
    input = "Date: 2026-12-15\nKey: 0 | 5 = 5\n0 | 3\n"
    stdout = """
      {csv_heading}
      Unnamed,2026-11-30,3,0,,,,
      Unnamed,2026-12-14,1,3,3,,,over 2 weeks

      """
    expect run_command("trend --csv a.txt -", input: input) == CommandResult { stdout }
  })
}

test "trend --csv quotes a name or a unit that needs it" with scenarios {
  with_tool(() => {
    input = """
      Date: 2026-12-08
      Key: 2 | 4 | 5 = 42 and 45 cedis per "olonka", heaped
      Makola, Accra | | Ho
      4 2 | 4 | 5
      """
    unit = `"cedis per ""olonka"", heaped"`
    stdout = """
      {csv_heading}
      "Makola, Accra",2026-12-07,2,43,,,{unit},
      Ho,2026-12-07,1,45,,,{unit},

      """
    expect run_command("trend --csv -", input: input) == CommandResult { stdout }
  })
}

test "trend --csv has no line for a market with no quotes" with scenarios {
  with_tool(() => {
    scenarios.write_file(
      "a.txt",
      "Date: 2026-12-08\nKey: 2 | 4 | 5 = 42 and 45 cedis\nMakola | | Kejetia\n | 4 | 1 6\n",
    )
    scenarios.write_file("b.txt", "Date: 2026-12-11\nKey: 4 | 5 = 45 cedis\n | Kejetia\n4 | 9\n")
    expect run_command("trend --csv a.txt b.txt")
      == CommandResult { stdout: "{csv_heading}\nKejetia,2026-12-07,3,46,,,cedis,\n" }
  })
}

test "trend --csv still tells what a coarser precision loses" with scenarios {
  with_tool(() => {
    input = "Date: 2026-12-08\nKey: 4 | 5 = 4.5\nNote: new scales\n4 | 0 5"
    remark = "Cut in standard input, Unnamed: 4.5 to 4."
    stdout = "{csv_heading}\nUnnamed,2026-12-07,2,4,,,,\"{remark}\"\n"
    stderr = """
      Cutting standard input from steps of 0.1 to steps of 1 changes 1 of its 2 prices.
      standard input, Unnamed: 4.5 to 4

      """
    expect run_command("trend --csv - --precision 1", input: input)
      == CommandResult { stdout, stderr }
  })
}

test "trend --csv remarks on a doubt, however often its plot is redrawn" with scenarios {
  with_tool(() => {
    scenarios.write_file("okra.txt", "{okra}Date: 2026-12-08")
    doubt = "okra.txt:3, Makola: 42 is written after 47, so {advice}."
    stdout = "{csv_heading}\nMakola,2026-12-07,5,47,,,cedis,\"{doubt}\"\n"
    stderr = run_command("trend okra.txt").stderr
    expect run_command("trend --csv okra.txt") == CommandResult { stdout, stderr }

    twice = run_command("redraw -", input: run_command("redraw okra.txt").stdout).stdout
    expect run_command("trend --csv -", input: twice) == CommandResult { stdout }
  })
}

test "trend --csv refuses what trend does, and prints no heading" with scenarios {
  other = each("old.txt", "both.txt", "bad", "./w5.txt", "week", "missing", "-m Bole")
  with_dated_plots(() => {
    scenarios.write_file("both.txt", two_weeks)
    followed = run_command("trend --csv w5.txt {other}")
    expect followed.exit_code != 0 and followed.stdout == ""
    expect followed == run_command("trend w5.txt {other}")
  })
}

test "only trend takes --csv" with scenarios {
  command = each("prices", "check", "compare", "redraw", "draw")
  with_dated_plots(() => {
    expect run_command("{command} --csv w1.txt")
      == CommandResult { exit_code: 2, stderr: "stemplot: unknown option --csv (see --help)\n" }
    expect run_command("trend --help").stdout.contains("--csv")
  })
}

pub fn last_line(text: Str) -> Text { "{text.lines().last() else ""}\n".lower_ascii() }

fn check_trend(trips: [Trip], choice: Choice) {
  if not choice.is_in(trips.map(trip => trip.plot)) { return }
  if trips.all(trip => trip.towns(choice).is_empty()) { return }
  step = if trips.any(trip => trip.plot.quoted.in_tens) { 10 } else { 1 }
  var refusals = clashes(trips, choice)
  if refusals.is_empty() and week_refusal(trips, choice) is some(line) { refusals.push(line) }

  with_tool(() => {
    files = write_plots(trips.map(trip => trip.written()))
    arguments = "{choice.options()} {files} --precision {step}"
    followed = run_command("trend {arguments}")
    listed = run_command("trend {arguments} --csv")
    expect listed.exit_code == followed.exit_code and listed.stderr == followed.stderr
    if not refusals.is_empty() {
      expect listed.stdout == ""
      expect followed.exit_code == 1 and followed.stdout == ""
      expect refusals.has(last_line(followed.stderr))
      return
    }

    compared = run_command("compare {arguments}")
    expect followed.exit_code == 0 and followed.stderr == compared.stderr
    expect notes_in(followed.stdout) == notes_in(compared.stdout)
    expect not followed.stdout.contains(" \n")
    lines = followed.stdout.cut_text("\nNote: ").0.lines()
    by_hand = trend_by_hand(trips, choice, step)
    expect lines.map(line => line.words().list().join(" ").lower_ascii()) == by_hand

    rows = by_hand[1..by_hand.find("") else panic("a blank line ends the table")]
    expect csv.rows(listed.stdout.lower_ascii(), ',')[1..]
      == rows.map(row => cells_by_hand(row, trips, step))
  })
}

test "trend agrees with a simple model, whatever the plots' dates" (trips: Trips, choice: Choice)
    with scenarios {
  check_trend(trips, choice)
}

// Most of the plots above are refused, and these seldom are.
test "trend agrees with a simple model on plots of one day each" (diary: Diary, choice: Choice)
    with scenarios {
  check_trend(diary.map(((plot, day)) => Trip { plot, days: [some(day)] }), choice)
}

const dec15 = "Date: 2026-12-15\nKey: 4 | 5 = 45 cedis\n  | Makola\n4 | 1 7 8\n5 | 3\n"

test "trend --csv says on a row that its prices were cut" with scenarios {
  with_tool(() => {
    scenarios.write_file("dec15.txt", dec15)
    scenarios.write_file(
      "jan05.txt",
      "Date: 2027-01-05\nKey: 44 | 8 = 44.8 cedis\n   | Makola\n44 | 8 9 9\n",
    )
    cut = "jan05.txt, Makola: 44.8 to 44, 44.9 to 44 (2 times)"
    stdout = """
      {csv_heading}
      Makola,2026-12-14,4,47.5,,,cedis,
      Makola,2027-01-04,3,44,-3.5,-7.4,cedis,"over 3 weeks; Cut in {cut}."

      """
    stderr = "Cutting jan05.txt from steps of 0.1 to steps of 1 changes 3 of its 3 prices.\n{cut}\n"
    expect run_command("trend --csv --precision 1 dec15.txt jan05.txt")
      == CommandResult { stdout, stderr }
  })
}

test "trend --csv remarks on a cut from an earlier redraw, after the doubts" with scenarios {
  with_tool(() => {
    doubt = "fine.txt:5, Makola: 44.8 is written after 44.9, so {advice}."
    cut = "fine.txt, Makola: 44.8 to 44, 44.9 to 44"
    scenarios.write_file("dec15.txt", dec15)
    scenarios.write_file(
      "cut.txt",
      """
        Date: 2027-01-05
        Key: 2 | 4 | 5 = 42 and 45 cedis

        Makola |    | Ho
               | 4t | 3 3
           4 4 | 4f |

        Note: {doubt}
        Note: Cutting fine.txt from steps of 0.1 to steps of 1 changes 2 of its 4 prices.
        Note: {cut}
        """,
    )
    stdout = """
      {csv_heading}
      Makola,2026-12-14,4,47.5,,,cedis,
      Makola,2027-01-04,2,44,-3.5,-7.4,cedis,"over 3 weeks; {doubt} Cut in {cut}."
      Ho,2027-01-04,2,43,,,cedis,

      """
    expect run_command("trend --csv dec15.txt cut.txt") == CommandResult { stdout }
  })
}

test "a row lists each of its own cuts, and no other, however often its plots were redrawn" (
  pile: Pile,
  is_cut_further: Bool,
) with scenarios {
  step = if is_cut_further { 100 } else { 10 }
  used = pile.filter(handled => handled.plot.sides().any(side => side.1.size > 0))
  if used.is_empty() { return }

  with_tool(() => {
    var texts = List<Text>()
    for at, handled in used {
      var text = "{handled.plot.written()}Date: {date_after(7 * handled.week + at)}"
      for _ in 0..handled.redraws {
        text = run_command("redraw - --precision 10", input: text).stdout
      }

      texts.push(text)
    }

    listed = run_command("trend --csv --precision {step} {write_plots(texts)}")
    expect listed.exit_code == 0
    for cells in csv.rows(listed.stdout.lower_ascii(), ',')[1..] {
      town = Town.from_name(cells[0]) else panic("a row begins with its town")
      var kept = List<Text>(), fresh = List<Text>()
      for at, handled in used {
        if date_after(7 * handled.week) != cells[1] { continue }
        if handled.redraws > 0 { kept += handled.plot.cuts("standard input", town, 1, 10) }
        fresh += handled.plot.cuts("plot{at}", town, if handled.redraws > 0 { 10 } else { 1 }, step)
      }

      // The table has each plot's own notes first, and ends with what's cut now.
      expect cells[7].ends_with((kept + fresh).join(" "))
      expect cells[7].count("cut in ") == kept.size + fresh.size
    }
  })
}
