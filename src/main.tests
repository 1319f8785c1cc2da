// Runs the real main on a simulated machine. The tests in commands/ use these samples and helpers,
// and have a file for each subject.
import server/scenarios { CommandResult, run_command, start_command }

// ---- Sample plots

pub const week = """
  Key: 2 | 4 | 5 = 42 and 45 cedis
   Ho |   | Wa
  311 | 4 | 5
    2 | 5 | 0 8
  """

pub const fine_week = """
  Key: 2 | 41 | 5 = 41.2 and 41.5 cedis
  Wa |    | Ho
     | 41 | 0 9
   5 | 52 |
  """

pub const spelled_week = """
  Key: 2 | 4 | 5 = 42 and 45 cedis
  Makola | | Kejetia
  8 5 2 | 4 | 0 1 3
  1 0 | 5 | 2
  """

pub const okra = "Key: 4 | 5 = 45 cedis\n | Makola\n4 | 1 7 2\n5 | 3 4\n"

pub const two_weeks = """
  Date: 2026-12-08, 2026-12-17
  Key: 4 | 5 = 45 cedis per bucket

     | Makola
  4L | 2
  4H | 5 8 9
  5L | 0 1 3
  5H | 5 7

  """

pub const bad_line = "bad:2: error: leaves are single digits, but found `x`\n"

// ---- Helpers

pub fn with_tool(scene: fn()) {
  files = [
    ("week", week),
    ("fine", fine_week),
    ("third", "Key: 4 | 5 = GH₵45\n| Yeji\n3 | 0 9"),
    ("bad", "Key: 4 | 5 = 45 cedis\n4 | x"),
  ]
  scenarios.run(main, autostart: false, files: files.map(x => (x.0, x.1.bytes)), scene)
}

// Writes a plot of one market, in cedis per bucket.
pub fn write_dated(file: Str, days: Str, market: Str, rows: Str) {
  scenarios.write_file(file, "Date: {days}\nKey: 4 | 5 = 45 cedis per bucket\n | {market}\n{rows}")
}

pub fn with_dated_plots(scene: fn()) {
  with_tool(() => {
    scenarios.write_file(
      "w1.txt",
      """
        Date: 2026-12-08
        Key: 2 | 4 | 5 = 42 and 45 cedis per bucket
        Makola | | Kejetia
        8 5 2 | 4 | 0 1 3
        1 0 | 5 | 2
        """,
    )
    write_dated("w2.txt", "2026-12-17", "Makola", "4 | 9\n5 | 3 5 7")
    write_dated("w5.txt", "2027-01-05", "Makola", "5 | 0 3")
    scenarios.write_file("old.txt", "Key: 4 | 5 = 45 cedis per bucket\n | Makola\n4 | 4\n")
    scene()
  })
}

// Writes the files plot0, plot1 and so on, and returns their names as arguments.
pub fn write_plots(texts: [Text]) -> Text {
  for at, text in texts { scenarios.write_file("plot{at}", text) }
  List.filled_by(texts.size, at => "plot{at}").join(" ")
}

pub fn refused(message: Str, details: Str = "") -> CommandResult {
  CommandResult { exit_code: 1, stderr: "stemplot: {message}\n{details}" }
}

pub fn notes_in(output: Str) -> List<Text> {
  output.lines().filter(line => line.starts_with("Note: ")).map(line => "{line}")
}

pub fn last_line(text: Str) -> Text { "{text.lines().last() else ""}\n".lower_ascii() }

// ---- Files, options and exit codes, in any command

test "input that can't be read ends the run with 2" with scenarios {
  with_tool(() => {
    expect run_command("prices x")
      == CommandResult { exit_code: 2, stderr: "stemplot: x: no such file or folder\n" }
    expect run_command("prices -", input: [0xff])
      == CommandResult { exit_code: 2, stderr: "stemplot: standard input: it isn't UTF-8 text\n" }
    expect run_command("check").exit_code == 2
    expect run_command("compare week week/x").exit_code == 2
  })
}

test "a reader that goes away ends the tool with 141" with scenarios {
  with_tool(() => {
    process = start_command("prices week")
    process.close_output()
    expect process.wait_for_exit(1m) == 141
  })
}

test "each command's help says what --market and --precision do there" with scenarios {
  (comparing, drawing) =
    ("use only these markets", "draw only this market. Of two, the first goes on the left")
  (command, market) =
    each(("compare", comparing), ("trend", comparing), ("redraw", drawing), ("draw", drawing))
  with_tool(() => {
    expect run_command("{command} --help").stdout.lines()[2..4] == [
      "  -m, --market NAME  {market} (can be repeated)",
      "  --precision STEP   cut prices to this step, such as 1 or 0.1, and list what's lost",
    ]
  })
}

test "an option can't add rows to a plot, or name an impossible precision" with scenarios {
  with_tool(() => {
    expect run_command("redraw week --title 'a\n| 1 | 2'").exit_code == 2
    expect run_command("redraw week --precision 0.5").exit_code == 2
  })
}

test "a plot that's given twice is refused, wherever it comes" with scenarios {
  with_tool(() => {
    expect run_command("compare week third week")
      == refused("week is given twice, which would double its quotes")
    expect run_command("compare - week -", input: week)
      == refused("standard input is given twice, which would double its quotes")
  })
}

test "a file's name can't add a row to a plot, and no name reaches the terminal raw"
    with scenarios {
  with_tool(() => {
    scenarios.write_file("a\n4 | 7", fine_week)
    drawn = run_command("redraw 'a\n4 | 7' --precision 1")
    expect drawn.stdout.ends_with("\nNote: a\u{fffd}4 | 7, Ho: 41.9 to 41\n")
    expect run_command("redraw week -m 'a\nb'") == refused("there's no market called `a\u{fffd}b`")
  })
}
