// Drawing a plot from a list, with `draw`.
import server/scenarios { CommandResult, run_command }
import ../main { notes_in, with_tool }
import ../models/model { Listed, Spelling, Town }
import ../price

test "draw makes the same plot from a plot's prices" with scenarios {
  with_tool(() => {
    listed = run_command("prices week").stdout
    expect run_command("draw - --unit cedis", input: listed) == run_command("redraw week")
    expect run_command("draw - --unit '000 cedis'", input: listed).exit_code == 2
  })
}

test "a title's and a unit's spacing is tidied" with scenarios {
  with_tool(() => {
    drawn = run_command("draw - --title ' Week  1' --unit 'cedis  a tin '", input: "41")
    expect drawn.stdout.starts_with("Title: Week 1\nKey: 4 | 5 = 45 cedis a tin\n")
  })
}

test "a plot that just fills a page gets no advice" with scenarios {
  with_tool(() => {
    input = List.filled_by(50, stem => "{stem}1\n").join("")
    expect run_command("draw -", input: input).stderr == ""
  })
}

test "nothing is drawn from a list with a faulty line" with scenarios {
  with_tool(() => {
    stderr = "standard input:2: error: `4O` {price.refusal}\n"
    expect run_command("draw -", input: "41\n4O\n43") == CommandResult { exit_code: 1, stderr }
  })
}

test "a list with ditto marks is refused, and they swallow no quote" with scenarios {
  with_tool(() => {
    scenarios.write_file("ditto.csv", "Makola,45\n\",46\nHo,40\n\",41\n")
    error = "error: a quotation mark isn't closed on this line"
    expect run_command("draw ditto.csv")
      == CommandResult { exit_code: 1, stderr: "ditto.csv:2: {error}\nditto.csv:4: {error}\n" }
  })
}

test "a faulty line is an error even in a market that's left out" with scenarios {
  with_tool(() => {
    stderr = "standard input:2: error: `4O` {price.refusal}\n"
    expect run_command("draw - -m Makola", input: "Makola,42\nHo,4O\n")
      == CommandResult { exit_code: 1, stderr }
  })
}

test "draw dates a list" with scenarios {
  with_tool(() => {
    stdout = """
      Date: 2026-12-08
      Key: 4 | 5 = 45 cedis

         | Makola
      4t | 2
      4f | 5
      4s |
      4. |
      5* | 1

      """
    input = "Makola,42\nMakola,45\nMakola,51\n"
    expect run_command("draw - --unit cedis --date 2026-12-08", input: input)
      == CommandResult { stdout }
    expect run_command("draw - --date unknown", input: input) == run_command("draw -", input: input)
  })
}

test "draw keeps every date that it's given" with scenarios {
  options = each("--date '2026-12-09, 2026-12-08'", "--date 2026-12-09 --date 2026-12-08")
  with_tool(() => {
    drawn = run_command("draw - {options}", input: "41")
    expect drawn.stdout.starts_with("Date: 2026-12-08, 2026-12-09\nKey: ")
  })
}

test "draw says what a coarser precision loses" with scenarios {
  with_tool(() => {
    drawn = run_command("draw - --precision 1", input: "4.5\n7")
    expect drawn.stdout.ends_with("Note: standard input, Unnamed: 4.5 to 4\n")
  })
}

test "draw reports no loss if the precision that's asked for holds every price" with scenarios {
  with_tool(() => {
    expect run_command("draw - --precision 10 --split whole", input: "400\n450")
      == CommandResult { stdout: "Key: 4 | 5 = 450\n\n4 | 0 5\n" }
  })
}

test "a note of lost detail says that it counts the chosen prices, but only if a quote is left out"
    with scenarios {
  (markets, ending) =
    each(("-m Ho", "1 of the 1 price chosen from it."), ("-m Wa -m Ho", "1 of its 2 prices."))
  with_tool(() => {
    drawn = run_command("draw - --precision 1 {markets}", input: "Ho,4.5\nWa,7")
    expect notes_in(drawn.stdout)[0]
      == "Note: Cutting standard input from steps of 0.1 to steps of 1 changes {ending}"
  })
}

test "a market that's left out doesn't set the precision of a list" with scenarios {
  with_tool(() => {
    stdout = "Key: 4 | 5 = 45\n\n   | Makola\n4t | 2\n4f | 5\n4s |\n4. |\n5* | 1\n"
    input = "Makola,42\nMakola,45\nMakola,51\nHo,40.25\n"
    expect run_command("draw - -m Makola", input: input) == CommandResult { stdout }
    expect run_command("draw - -m Makola --precision 1", input: input) == CommandResult { stdout }
  })
}

test "draw puts two chosen markets in order, with a gap, an extreme and a cut" with scenarios {
  with_tool(() => {
    scenarios.write_file(
      "list.csv",
      "market,price\nMakola,41\nHo,40.25\nMakola,42.5\nWa,172\nMakola,44\nMakola,45\nWa,175\n"
        + "Makola,400\n",
    )
    drawn = run_command("draw list.csv -m wa -m Makola --precision 1 --split whole")
    expect drawn.exit_code == 0 and drawn.stderr.contains("list.csv, Makola: 42.5 to 42")
    expect drawn.stdout == """
      Key: 2 | 4 | 5 = 42 and 45

       Wa |     | Makola
          |   4 | 1 2 4 5
            ...
      5 2 |  17 |
          |  HI | 400

      Note: Cutting list.csv from steps of 0.1 to steps of 1 changes 1 of the 7 prices chosen from it.
      Note: list.csv, Makola: 42.5 to 42

      """
  })
}

// Returns what's said of a loss, without the words that tell whether it counts the whole list.
fn without_scope(output: Str) -> Text {
  output.replace(" chosen from it.", ".").replace(" of the ", " of its ")
}

test "a list is drawn as it would be without the markets that are left out" (
  lines: List<Listed>,
  first: Town,
  second: Town?,
  spelling: Spelling,
) with scenarios {
  towns = [first, second else first].filter(town => lines.any(line => line.town == town))
  if towns.is_empty() { return }
  chosen = lines.filter(line => towns.has(line.town))
  markets = towns.map(town => "-m {spelling.of(town)}").join(" ")

  with_tool(() => {
    for precision in ["", "--precision 0.1", "--precision 10"] {
      command = "draw - {markets} {precision}"
      drawn = run_command(command, input: lines.map(line => line.written()).join(""))
      alone = run_command(command, input: chosen.map(line => line.written()).join(""))
      expect drawn.exit_code == 0
      expect without_scope(drawn.stdout) == alone.stdout
      expect without_scope(drawn.stderr) == alone.stderr
    }
  })
}
