// Choosing markets with `--market`.
import server/scenarios { CommandResult, run_command }
import ../main { refused, spelled_week, with_tool, write_plots }
import ../models/model { Choice, Plots, Town, cedis_at, table_row }

test "markets can be chosen, and only their plots' precision counts" with scenarios {
  with_tool(() => {
    expect run_command("redraw week third")
      == refused("a plot has room for two markets. Choose with --market from Ho, Wa, Yeji")
    expect run_command("redraw week third -m yeji -m Wa --split whole").stdout.lines()[2..]
      == ["Yeji |   | Wa", " 9 0 | 3 |", "     | 4 | 5", "     | 5 | 0 8"]
    expect run_command("redraw fine third -m Yeji") == CommandResult {
      ..run_command("redraw third"),
      stderr: "stemplot: fine has no Yeji. Left out: Wa, Ho\n",
    }

    expect run_command("redraw week -m Bole") == refused("there's no market called `Bole`")
  })
}

test "an invisible character doesn't keep a quote from its market" with scenarios {
  with_tool(() => {
    // A spreadsheet begins each file with a byte-order mark, and these two have been joined.
    expect run_command("draw - -m Ho", input: "\u{feff}Ho,41\n\u{feff}Ho,60\n")
      == run_command("draw -", input: "Ho,41\nHo,60\n")

    pasted = "Key: 4 | 5 = 45 cedis\n| Ho\u{200b}\n9 | 7 8 9"
    expect run_command("compare week - -m Ho", input: pasted).stdout.contains("Ho is 52 cedis.")
  })
}

test "chosen markets keep their own prices, whichever plots and sides they're on" (
  plots: Plots,
  first: Town,
  second: Town?,
) with scenarios {
  var towns = [first].list()
  if second is some(town) { _ = towns.push_unique(town) }
  used = plots.filter(plot => towns.any(town => plot.has(town)))
  is_mixed = used.any(plot => plot.quoted.in_tens) and used.any(plot => not plot.quoted.in_tens)
  step = if is_mixed { 10 } else { 1 }

  var listed = "market,price\n", table_rows = List<Text>()
  for town in towns {
    prices = cedis_at(town, used, step)
    for cedis in prices { listed += "{town.name},{cedis}\n" }
    if not prices.is_empty() { table_rows.push(table_row(town, prices)) }
  }

  with_tool(() => {
    files = write_plots(plots.map(plot => plot.written()))
    var arguments = "{towns.map(town => "-m {town.name}").join(" ")} {files}"
    is_missing = towns.any(town => not plots.any(plot => plot.has(town)))
    if is_mixed or is_missing or table_rows.is_empty() {
      for command in ["redraw", "compare"] {
        unasked = run_command("{command} {arguments}")
        expect unasked.exit_code == 1 and unasked.stdout == ""
        expect unasked.stderr.contains("\nCutting plot") == (is_mixed and not is_missing)
      }
    }

    if is_missing or table_rows.is_empty() { return }
    if is_mixed { arguments += " --precision 10" }
    drawn = run_command("redraw {arguments}").stdout
    expect run_command("prices -", input: drawn).stdout.lower_ascii() == listed

    compared = run_command("compare {arguments}").stdout
    shown =
      compared.lines()[1..=table_rows.size].map(line => line.words().list().join(" ").lower_ascii())
    expect shown.sorted() == table_rows.sorted()
    expect drawn.contains("Note: Cutting") == is_mixed
      and compared.contains("Note: Cutting") == is_mixed
  })
}

const misspelled_week = """
  Key: 2 | 4 | 5 = 42 and 45 cedis
  Makolla | | Kejetia
  9 | 4 | 4 6
  7 5 3 | 5 | 0
  """

test "a week that misspells a chosen market is named, with what's left out of it" with scenarios {
  with_tool(() => {
    scenarios.write_file("w1.txt", spelled_week)
    scenarios.write_file("w2.txt", misspelled_week)
    compared = """
      Market  Quotes  Lowest  Median  Highest
      Makola       5      42      48       51

      The median at Makola is 48 cedis.

      """
    expect run_command("compare w1.txt w2.txt -m Makola") == CommandResult {
      stdout: compared,
      stderr: "stemplot: w2.txt has no Makola. Left out: Makolla, Kejetia\n",
    }

    drawn = """
      Key: 2 | 4 | 5 = 42 and 45 cedis

      Kejetia |    | Makola
      4 3 1 0 | 4L | 2
            6 | 4H | 5 8
          2 0 | 5L | 0 1

      """
    expect run_command("redraw w1.txt w2.txt -m Kejetia -m makola") == CommandResult {
      stdout: drawn,
      stderr: "stemplot: w2.txt has no makola. Left out: Makolla\n",
    }
  })
}

test "only a plot that both lacks a chosen market and has another is named" with scenarios {
  with_tool(() => {
    expect run_command("compare week third -m wa -m Ho -m WA").stderr
      == "stemplot: third has no wa or Ho. Left out: Yeji\n"
    expect run_command("compare week third -m Ho -m Yeji").stderr
      == "stemplot: week has no Yeji. Left out: Wa\n"
    expect run_command("compare week third -m Ho -m Bole")
      == refused("there's no market called `Bole`")
  })
}

test "no market is passed over in silence while its plot lacks a chosen one, even in a refusal" (
  plots: Plots,
  choice: Choice,
  is_cut: Bool,
) with scenarios {
  var expected = List<Text>()
  for at, plot in plots {
    if choice.is_in(plots) and plot.omission("plot{at}", choice) is some(line) {
      expected.push(line)
    }
  }

  with_tool(() => {
    files = write_plots(plots.map(plot => plot.written()))
    arguments = "{choice.options()} {files}" + if is_cut { " --precision 10" } else { "" }
    for command in ["compare", "redraw"] {
      run = run_command("{command} {arguments}")
      expect run.stderr.lines().filter(line => line.contains("Left out")).join("\n")
        == expected.join("\n")
      expect not run.stdout.contains("Left out")
    }
  })
}
