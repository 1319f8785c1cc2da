// Following medians with `trend`. The tests against the model check its CSV too.
import csv
import server/scenarios { CommandResult, run_command }
import ../main {
  last_line, notes_in, refused, two_weeks, with_dated_plots, with_tool, write_dated, write_plots,
}
import ../models/model {
  Choice, Diary, Trip, Trips, advice, cells_by_hand, clashes, trend_by_hand, week_refusal,
}

test "trend follows each market's median, whatever the files' order" with scenarios {
  with_dated_plots(() => {
    stdout = """
      Market   Week        Quotes  Median  Change  Percent
      Makola   2026-12-07       5      48
      Makola   2026-12-14       4      54      +6   +12.5%
      Makola   2027-01-04       2    51.5    -2.5    -4.6%  over 3 weeks
      Kejetia  2026-12-07       4      42

      At Makola the median went from 48 to 51.5 cedis per bucket (+7.3%).
      At Kejetia the median was 42 cedis per bucket.

      """
    expect run_command("trend w5.txt w1.txt w2.txt") == CommandResult { stdout }
  })
}

test "trend pools a week's plots, and lists the markets in the order of --market" with scenarios {
  with_tool(() => {
    one = "Key: 8 | 5 = 85 cedis\n"
    two = "Key: 2 | 8 | 5 = 82 and 85 cedis\n"
    for (file, text) in [
      ("a.txt", "Date: 2026-12-21, 2026-12-24\n{two}Makola | | Kejetia\n8 | 7 | 9\n2 0 | 8 | 1\n"),
      ("b.txt", "Date: 2026-12-28\n{two}Kejetia | | Makola\n9 | 7 |\n | 8 | 0 1\n"),
      ("c.txt", "Date: 2027-01-03\n{one} | MAKOLA\n8 | 6\n"),
      ("d.txt", "Date: 2027-01-04\n{one} | Makola\n8 | 1\n"),
      ("e.txt", "Date: 2027-01-04\n{one} | Kejetia\n7 | 7\n8 | 3\n"),
    ] {
      scenarios.write_file(file, text)
    }

    stdout = """
      Market   Week        Quotes  Median  Change  Percent
      Kejetia  2026-12-21       2      80
      Kejetia  2026-12-28       1      79      -1    -1.3%
      Kejetia  2027-01-04       2      80      +1    +1.3%
      Makola   2026-12-21       3      80
      Makola   2026-12-28       3      81      +1    +1.3%
      Makola   2027-01-04       1      81       0     0.0%

      At Kejetia the median went from 80 to 80 cedis (0.0%).
      At Makola the median went from 80 to 81 cedis (+1.3%).

      """
    expect run_command("trend a.txt b.txt c.txt d.txt e.txt -m Kejetia -m Makola")
      == CommandResult { stdout }
  })
}

test "a change that rounds to no percent keeps its sign, and the CSV only a minus" with scenarios {
  with_tool(() => {
    weeks = [("2026-12-08", "1"), ("2026-12-15", "0 1"), ("2026-12-22", "1")]
    files = write_plots(weeks.map(((day, leaves)) => {
      "Date: {day}\nKey: 200 | 5 = 2005 cedis per bag\n | Ho\n200 | {leaves}\n"
    }))

    report = """
      Market  Week        Quotes  Median  Change  Percent
      Ho      2026-12-07       1    2001
      Ho      2026-12-14       2  2000.5    -0.5    -0.0%
      Ho      2026-12-21       1    2001    +0.5    +0.0%

      At Ho the median went from 2001 to 2001 cedis per bag (0.0%).

      """
    expect run_command("trend {files}") == CommandResult { stdout: report }

    listed = """
      market,week,quotes,median,change,percent,unit,remarks
      Ho,2026-12-07,1,2001,,,cedis per bag,
      Ho,2026-12-14,2,2000.5,-0.5,-0.0,cedis per bag,
      Ho,2026-12-21,1,2001,0.5,0.0,cedis per bag,

      """
    expect run_command("trend --csv {files}") == CommandResult { stdout: listed }
  })
}

test "trend chooses markets, cuts prices and keeps notes as compare does" with scenarios {
  with_dated_plots(() => {
    scenarios.write_file("yeji.txt", "Key: 4 | 5 = 45 cedis per kg\n | Yeji\n4 | 1\n")
    scenarios.write_file(
      "fine.txt",
      """
        Key: 42 | 5 = 42.5 cedis per bucket
        Date: 2026-12-15
        Note: new scales
         | Makola
        42 | 0
        43 | 8 5
        """,
    )
    stdout = """
      Market  Week        Quotes  Median  Change  Percent
      Makola  2026-12-07       5      48
      Makola  2026-12-14       3      43      -5   -10.4%

      At Makola the median went from 48 to 43 cedis per bucket (-10.4%).

      Note: new scales
      Note: fine.txt:6, Makola: 43.5 is written after 43.8, so {advice}.
      Note: Cutting fine.txt from steps of 0.1 to steps of 1 changes 2 of its 3 prices.
      Note: fine.txt, Makola: 43.5 to 43, 43.8 to 43

      """
    arguments = "w1.txt fine.txt yeji.txt -m Makola --precision 1"
    stderr = run_command("compare {arguments}").stderr
    expect stderr.contains("stemplot: yeji.txt has no Makola. Left out: Yeji\n")
    expect run_command("trend {arguments}") == CommandResult { stdout, stderr }
  })
}

test "trend refuses whatever compare does" with scenarios {
  arguments =
    each("w1.txt bad", "w1.txt ./w1.txt", "w1.txt kg", "w1.txt tenths", "w1.txt -m Bole", "-")
  with_dated_plots(() => {
    scenarios.write_file("kg", "Date: 2026-12-15\nKey: 4 | 5 = 45 cedis per kg\n4 | 1")
    scenarios.write_file("tenths", "Date: 2026-12-15\nKey: 4 | 5 = 4.5 cedis per bucket\n4 | 1")
    input = "Date: 2026-12-15\nKey: 4 | 5 = 45\n4 |"
    followed = run_command("trend {arguments}", input: input)
    expect followed.exit_code == 1 and followed == run_command("compare {arguments}", input: input)
  })
}

test "trend never guesses at a week" with scenarios {
  with_dated_plots(() => {
    scenarios.write_file("both.txt", two_weeks)
    expect run_command("trend both.txt w5.txt") == refused("both.txt covers more than one week")
    expect run_command("trend w1.txt old.txt") == refused("old.txt has prices with no date")
    write_dated("old.txt", "2026-12-17, unknown", "Makola", "4 | 4 9")
    expect run_command("trend w1.txt old.txt") == refused("old.txt has prices with no date")
  })
}

fn check_trend(trips: [Trip], choice: Choice) {
  if not choice.is_in(trips.map(trip => trip.plot)) { return }
  if trips.all(trip => trip.towns(choice).is_empty()) { return }
  step = if trips.any(trip => trip.plot.quoted.in_tens) { 10 } else { 1 }
  var refusals = clashes(trips, choice)
  if refusals.is_empty() and week_refusal(trips, choice) is some(line) { refusals.push(line) }

  with_tool(() => {
    files = write_plots(trips.map(trip => trip.written()))
    arguments = "{choice.options()} {files} --precision {step}"
    followed = run_command("trend {arguments}")
    listed = run_command("trend {arguments} --csv")
    expect listed.exit_code == followed.exit_code and listed.stderr == followed.stderr
    if not refusals.is_empty() {
      expect listed.stdout == ""
      expect followed.exit_code == 1 and followed.stdout == ""
      expect refusals.has(last_line(followed.stderr))
      return
    }

    compared = run_command("compare {arguments}")
    expect followed.exit_code == 0 and followed.stderr == compared.stderr
    expect notes_in(followed.stdout) == notes_in(compared.stdout)
    expect not followed.stdout.contains(" \n")
    lines = followed.stdout.cut_text("\nNote: ").0.lines()
    by_hand = trend_by_hand(trips, choice, step)
    expect lines.map(line => line.words().list().join(" ").lower_ascii()) == by_hand

    rows = by_hand[1..by_hand.find("") else panic("a blank line ends the table")]
    expect csv.rows(listed.stdout.lower_ascii(), ',')[1..]
      == rows.map(row => cells_by_hand(row, trips, step))
  })
}

test "trend agrees with a simple model, whatever the plots' dates" (trips: Trips, choice: Choice)
    with scenarios {
  check_trend(trips, choice)
}

// Most of the plots above are refused, and these seldom are.
test "trend agrees with a simple model on plots of one day each" (diary: Diary, choice: Choice)
    with scenarios {
  check_trend(diary.map(((plot, day)) => Trip { plot, days: [some(day)] }), choice)
}
