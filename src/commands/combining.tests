// Combining plots with `redraw` and `compare`, and what that does to their precision.
import server/scenarios { CommandResult, run_command }
import ../main { bad_line, fine_week, refused, spelled_week, with_tool, write_plots }
import ../models/model { Choice, Plots, Quoted, Town, cedis_at }

test "nothing is drawn from a faulty, repeated or empty plot" with scenarios {
  with_tool(() => {
    expect run_command("redraw week bad") == CommandResult { exit_code: 1, stderr: bad_line }
    expect run_command("redraw week ./week")
      == refused("./week is given twice, which would double its quotes")
    expect run_command("redraw -", input: "Key: 4 | 5 = 45\n4 |") == refused("there are no prices")
  })
}

test "a long plot keeps every digit, and comes with advice" with scenarios {
  with_tool(() => {
    input = "Key: 0 | 5 = 5\n\n" + List.filled_by(60, stem => "{stem} | 1\n".pad_start(7)).join("")
    stderr = "stemplot: keeping every digit took 60 rows. A coarser --precision takes fewer\n"
    expect run_command("redraw -", input: input) == CommandResult { stdout: input, stderr }
  })
}

test "plots in cedis/kg are combined, however they write the cedi" with scenarios {
  with_tool(() => {
    scenarios.write_file("sign", "Key: 4 | 5 = GH₵45/kg\n4 | 1")
    compared = run_command("compare - sign", input: "Key: 4 | 5 = 45 cedis/kg\n4 | 3")
    expect compared.stderr == "" and compared.stdout.ends_with(" is 42 cedis/kg.\n")
  })
}

test "a plot in another unit is refused, beside the first plot's unit" with scenarios {
  with_tool(() => {
    scenarios.write_file("a.txt", "Key: 4 | 5 = GH₵45/kg\n | Ho\n4 | 1\n")
    scenarios.write_file("b.txt", "Key: 4 | 5 = 45 cedis/kg\n | Ho\n4 | 3\n")
    scenarios.write_file("c.txt", "Key: 4 | 5 = 4.5 pesewas/kg\n | Ho\n4 | 5\n")
    expect run_command("compare a.txt b.txt c.txt")
      == refused("the keys' units differ: a.txt has `GH₵ /kg`, but c.txt has `pesewas/kg`")
  })
}

test "redrawn weeks hold the prices that a simple model expects" (first: Quoted, second: Quoted)
    with scenarios {
  step = if first.in_tens or second.in_tens { 10 } else { 1 }
  var quotes = List<(Str, Int)>()
  for quoted in [first, second] {
    worth = if quoted.in_tens { 10 } else { 1 }
    for steps in quoted.left { quotes.push(("Left", steps * worth / step * step)) }
    for steps in quoted.right { quotes.push(("Right", steps * worth / step * step)) }
  }

  lines = quotes.sorted().map(((market, cedis)) => "{market},{cedis}\n")
  with_tool(() => {
    files = write_plots([first.written(), second.written()])
    drawn = run_command("redraw {files} --precision {step}")
    if quotes.is_empty() {
      expect drawn.exit_code == 1 and drawn.stdout == ""
    } else {
      expect drawn.stdout.contains("Note: Cutting") == (first.in_tens != second.in_tens)
      expect run_command("prices -", input: drawn.stdout)
        == CommandResult { stdout: "market,price\n{lines.join("")}" }
    }
  })
}

const losses = """
  Cutting fine from steps of 0.1 to steps of 1 changes 2 of its 3 prices.
  fine, Wa: 52.5 to 52
  fine, Ho: 41.9 to 41

  """

test "redraw only mixes precisions on request, and lists the loss either way" with scenarios {
  with_tool(() => {
    expect run_command("redraw week fine")
      == refused("the plots differ in precision. To accept this loss, add --precision 1", losses)

    stdout = """
      Title: May
      Key: 2 | 4 | 5 = 42 and 45 cedis

             Ho |    | Wa
      3 1 1 1 1 | 4L |
                | 4H | 5
              2 | 5L | 0 2
                | 5H | 8

      Note: Cutting fine from steps of 0.1 to steps of 1 changes 2 of its 3 prices.
      Note: fine, Wa: 52.5 to 52
      Note: fine, Ho: 41.9 to 41

      """
    expect run_command("redraw week fine --precision 1 --title May")
      == CommandResult { stdout, stderr: losses }
  })
}

test "compare pools the weeks, under the same rule on precision" with scenarios {
  with_tool(() => {
    expect run_command("compare week fine") == run_command("redraw week fine")

    compared = run_command("compare week fine --precision 1")
    expect compared.exit_code == 0 and compared.stderr == losses
    expect compared.stdout.contains("Ho is 41 cedis.\nAt Wa it's 10 cedis higher than at Ho.\n")
    expect compared.stdout.ends_with("Note: fine, Ho: 41.9 to 41\n")
  })
}

test "a loss stays on record through a second redraw, whatever its file is called" with scenarios {
  (name, shown) = each(("a  b", "a b"), (" a", "a"), ("a\u{a0}b", "a b"), ("4 | 7", "4 | 7"))
  with_tool(() => {
    scenarios.write_file(name, fine_week)
    once = run_command("redraw '{name}' --precision 1")
    twice = run_command("redraw -", input: once.stdout)
    expect twice.stdout.ends_with("Note: {shown}, Wa: 52.5 to 52\nNote: {shown}, Ho: 41.9 to 41\n")
  })
}

const seven_prices = """
  Key: 0 | 42 | 5 = 42.0 and 42.5 cedis
  Makola | | Kejetia
   | 40 | 0 5 5
   | 41 |
  0 | 42 | 5
  8 5 | 43 |
  """

test "a note of lost detail says when it only counts the chosen prices" with scenarios {
  with_tool(() => {
    scenarios.write_file("w1.txt", spelled_week)
    scenarios.write_file("w3.txt", seven_prices)
    cutting = "Cutting w3.txt from steps of 0.1 to steps of 1 changes"
    compared = run_command("compare w1.txt w3.txt -m Makola --precision 1")
    expect compared.exit_code == 0
    expect compared.stdout == """
      Market  Quotes  Lowest  Median  Highest
      Makola       8      42      44       51

      The median at Makola is 44 cedis.

      Note: {cutting} 2 of the 3 prices chosen from it.
      Note: w3.txt, Makola: 43.5 to 43, 43.8 to 43

      """

    expect run_command("redraw w1.txt w3.txt -m Kejetia") == refused(
      "the plots differ in precision. To accept this loss, add --precision 1",
      "{cutting} 3 of the 4 prices chosen from it.\n"
        + "w3.txt, Kejetia: 40.5 to 40 (2 times), 42.5 to 42\n",
    )
  })
}

fn summaries_in(output: Str) -> List<Text> {
  lines = output.lines().map(line => "{line.trim_prefix("Note: ")}")
  lines.filter(line => line.starts_with("Cutting "))
}

test "whatever is said of a file's number of prices is true, in a note or a refusal" (
  plots: Plots,
  choice: Choice,
) with scenarios {
  if not choice.is_in(plots) { return }
  var expected = List<Text>()
  for at, plot in plots {
    if plot.loss_summary("plot{at}", choice) is some(line) { expected.push(line) }
  }

  used = plots.filter(plot => choice.has(plot.left) or choice.has(plot.right))
  has_prices = Town.all.any(town => choice.has(town) and not cedis_at(town, used, 1).is_empty())
  with_tool(() => {
    arguments = "{choice.options()} {write_plots(plots.map(plot => plot.written()))}"
    compared = run_command("compare {arguments} --precision 10")
    expect summaries_in(compared.stderr) == expected
    if has_prices { expect summaries_in(compared.stdout) == expected }
    if used.any(plot => plot.quoted.in_tens) {
      expect summaries_in(run_command("redraw {arguments}").stderr) == expected
    }
  })
}
