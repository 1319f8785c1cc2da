// The notes that keep a warning about digits on record.
import server/scenarios { CommandResult, run_command }
import ../main { notes_in, okra, with_tool, write_plots }
import ../models/model { Choice, Plots, Town, advice, cedis_at }

const doubtful_week = """
  Title: Okra
  Key: 2 | 4 | 5 = 42 and 45 cedis
  Note: rain on Tuesday
  Makola | | Kejetia
  2 8 5 | 4 | 0 7 3 9 1
  1 0 | 5 | 2 0
  """

test "a warning becomes a note, which redraw keeps and check passes" with scenarios {
  with_tool(() => {
    stdout = """
      Key: 4 | 5 = 45 cedis

         | Makola
      4L | 1 2
      4H | 7
      5L | 3 4

      Note: okra.txt:3, Makola: 42 is written after 47, so one of them may belong on another row.

      """
    stderr = "okra.txt:3: warning: reading outward on the right, 2 comes after 7: {advice}\n"
    scenarios.write_file("okra.txt", okra)
    expect run_command("redraw okra.txt") == CommandResult { stdout, stderr }
    expect run_command("redraw -", input: stdout) == CommandResult { stdout }
    expect run_command("check -", input: stdout).exit_code == 0
  })
}

test "doubts follow a plot's own notes, by line and from left to right" with scenarios {
  with_tool(() => {
    scenarios.write_file("two.txt", doubtful_week)
    drawn = run_command("redraw two.txt")
    expect drawn.exit_code == 0
    expect drawn.stdout == """
      Title: Okra
      Key: 2 | 4 | 5 = 42 and 45 cedis

      Makola |    | Kejetia
           2 | 4L | 0 1 3
         8 5 | 4H | 7 9
         1 0 | 5L | 0 2

      Note: rain on Tuesday
      Note: two.txt:5, Makola: 42 is written after 48, so {advice}.
      Note: two.txt:5, Kejetia: 43 is written after 47, so {advice}.
      Note: two.txt:6, Kejetia: 50 is written after 52, so {advice}.

      """
  })
}

test "compare notes the chosen markets' doubts, each as its own file has it" with scenarios {
  with_tool(() => {
    scenarios.write_file("two.txt", doubtful_week)
    scenarios.write_file(
      "fine.txt",
      "Key: 42 | 5 = 42.5 cedis\nNote: new scales\n | MAKOLA\n42 | 0\n43 | 8 5\n",
    )
    scenarios.write_file(
      "loose.txt",
      "Key: 4 | 5 = 45 cedis\nOrder: unsorted\n | Makola\n4 | 9 6\n",
    )
    compared = run_command("compare two.txt fine.txt loose.txt -m Makola --precision 1")
    expect compared.exit_code == 0
    expect compared.stdout == """
      Market  Quotes  Lowest  Median  Highest
      Makola      10      42    45.5       51

      The median at Makola is 45.5 cedis.

      Note: rain on Tuesday
      Note: two.txt:5, Makola: 42 is written after 48, so {advice}.
      Note: new scales
      Note: fine.txt:5, MAKOLA: 43.5 is written after 43.8, so {advice}.
      Note: Cutting fine.txt from steps of 0.1 to steps of 1 changes 2 of its 3 prices.
      Note: fine.txt, MAKOLA: 43.5 to 43, 43.8 to 43

      """
  })
}

test "a doubt keeps its plot's decimals, whatever its file is called" with scenarios {
  (name, shown) = each(("a  b", "a b"), ("4 | 7", "4 | 7"), ("Key", "Key"), ("a\nb", "a\u{fffd}b"))
  with_tool(() => {
    scenarios.write_file(name, "Key: 4 | 5 = 4.5\n4 | 5 0")
    once = run_command("redraw '{name}'")
    expect notes_in(run_command("redraw -", input: once.stdout).stdout)
      == ["Note: {shown}:2, Unnamed: 4.0 is written after 4.5, so {advice}."]
  })
}

test "each doubt about a chosen market is noted, and no other, however often it's redrawn" (
  plots: Plots,
  choice: Choice,
) with scenarios {
  var doubts = List<Text>()
  for at, plot in plots { doubts += plot.doubts("plot{at}", choice) }
  towns = Town.all.filter(town => choice.has(town) and plots.any(plot => plot.has(town)))
  if not choice.is_in(plots) or towns.all(town => cedis_at(town, plots, 1).is_empty()) { return }

  with_tool(() => {
    files = write_plots(plots.map(plot => plot.written()))
    arguments = "{choice.options()} {files} --precision 10"
    notes = notes_in(run_command("compare {arguments}").stdout)
    expect notes == doubts + notes.filter(note => not note.contains("is written after"))
    if towns.size > 2 { return }

    once = run_command("redraw {arguments}").stdout
    twice = run_command("redraw -", input: once).stdout
    expect notes_in(once) == notes and notes_in(twice) == notes
    expect notes_in(run_command("compare -", input: twice).stdout) == notes
    expect run_command("check -", input: twice).exit_code == 0
  })
}
