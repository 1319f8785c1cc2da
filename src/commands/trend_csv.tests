// A trend for a spreadsheet, with `trend --csv`.
import csv
import server/scenarios { CommandResult, run_command }
import ../main { okra, two_weeks, with_dated_plots, with_tool, write_plots }
import ../models/model { Pile, Town, advice, date_after }

const csv_heading = "market,week,quotes,median,change,percent,unit,remarks"

test "trend --csv has a line for each of the table's rows" with scenarios {
  with_dated_plots(() => {
    stdout = """
      market,week,quotes,median,change,percent,unit,remarks
      Makola,2026-12-07,5,48,,,cedis per bucket,
      Makola,2026-12-14,4,54,6,12.5,cedis per bucket,
      Makola,2027-01-04,2,51.5,-2.5,-4.6,cedis per bucket,over 3 weeks
      Kejetia,2026-12-07,4,42,,,cedis per bucket,

      """
    expect run_command("trend --csv w1.txt w2.txt w5.txt") == CommandResult { stdout }
  })
}

test "trend --csv keeps the plots' decimals, and the order of --market" with scenarios {
  with_tool(() => {
    key_line = "Key: 2 | 4 | 5 = 4.2 and 4.5 cedis per kg"
    scenarios.write_file("b.txt", "Date: 2027-01-04\n{key_line}\nYeji | | Ho\n0 | 4 | 0 1\n")
    scenarios.write_file("a.txt", "Date: 2027-01-03\n{key_line}\nHo | | Yeji\n5 | 4 | 0 0\n")
    stdout = """
      {csv_heading}
      Ho,2026-12-28,1,4.5,,,cedis per kg,
      Ho,2027-01-04,2,4.05,-0.45,-10.0,cedis per kg,
      Yeji,2026-12-28,2,4.0,,,cedis per kg,
      Yeji,2027-01-04,1,4.0,0.0,0.0,cedis per kg,

      """
    expect run_command("trend b.txt a.txt -m Ho -m Yeji --csv") == CommandResult { stdout }
  })
}

test "trend --csv has empty cells for no percent and no unit" with scenarios {
  with_tool(() => {
    scenarios.write_file("a.txt", "Date: 2026-12-01\nKey: 0 | 5 = 5\n0 | 0 0 2\n")
    input = "Date: 2026-12-15\nKey: 0 | 5 = 5\n0 | 3\n"
    stdout = """
      {csv_heading}
      Unnamed,2026-11-30,3,0,,,,
      Unnamed,2026-12-14,1,3,3,,,over 2 weeks

      """
    expect run_command("trend --csv a.txt -", input: input) == CommandResult { stdout }
  })
}

test "trend --csv quotes a name or a unit that needs it" with scenarios {
  with_tool(() => {
    input = """
      Date: 2026-12-08
      Key: 2 | 4 | 5 = 42 and 45 cedis per "olonka", heaped
      Makola, Accra | | Ho
      4 2 | 4 | 5
      """
    unit = `"cedis per ""olonka"", heaped"`
    stdout = """
      {csv_heading}
      "Makola, Accra",2026-12-07,2,43,,,{unit},
      Ho,2026-12-07,1,45,,,{unit},

      """
    expect run_command("trend --csv -", input: input) == CommandResult { stdout }
  })
}

test "trend --csv has no line for a market with no quotes" with scenarios {
  with_tool(() => {
    scenarios.write_file(
      "a.txt",
      "Date: 2026-12-08\nKey: 2 | 4 | 5 = 42 and 45 cedis\nMakola | | Kejetia\n | 4 | 1 6\n",
    )
    scenarios.write_file("b.txt", "Date: 2026-12-11\nKey: 4 | 5 = 45 cedis\n | Kejetia\n4 | 9\n")
    expect run_command("trend --csv a.txt b.txt")
      == CommandResult { stdout: "{csv_heading}\nKejetia,2026-12-07,3,46,,,cedis,\n" }
  })
}

test "trend --csv refuses what trend does, and prints no heading" with scenarios {
  other = each("old.txt", "both.txt", "bad", "./w5.txt", "week", "missing", "-m Bole")
  with_dated_plots(() => {
    scenarios.write_file("both.txt", two_weeks)
    followed = run_command("trend --csv w5.txt {other}")
    expect followed.exit_code != 0 and followed.stdout == ""
    expect followed == run_command("trend w5.txt {other}")
  })
}

test "only trend takes --csv" with scenarios {
  command = each("prices", "check", "compare", "redraw", "draw")
  with_dated_plots(() => {
    expect run_command("{command} --csv w1.txt")
      == CommandResult { exit_code: 2, stderr: "stemplot: unknown option --csv (see --help)\n" }
    expect run_command("trend --help").stdout.contains("--csv")
  })
}

test "trend --csv remarks on a doubt, however often its plot is redrawn" with scenarios {
  with_tool(() => {
    scenarios.write_file("okra.txt", "{okra}Date: 2026-12-08")
    doubt = "okra.txt:3, Makola: 42 is written after 47, so {advice}."
    stdout = "{csv_heading}\nMakola,2026-12-07,5,47,,,cedis,\"{doubt}\"\n"
    stderr = run_command("trend okra.txt").stderr
    expect run_command("trend --csv okra.txt") == CommandResult { stdout, stderr }

    twice = run_command("redraw -", input: run_command("redraw okra.txt").stdout).stdout
    expect run_command("trend --csv -", input: twice) == CommandResult { stdout }
  })
}

test "trend --csv still tells what a coarser precision loses" with scenarios {
  with_tool(() => {
    input = "Date: 2026-12-08\nKey: 4 | 5 = 4.5\nNote: new scales\n4 | 0 5"
    remark = "Cut in standard input, Unnamed: 4.5 to 4."
    stdout = "{csv_heading}\nUnnamed,2026-12-07,2,4,,,,\"{remark}\"\n"
    stderr = """
      Cutting standard input from steps of 0.1 to steps of 1 changes 1 of its 2 prices.
      standard input, Unnamed: 4.5 to 4

      """
    expect run_command("trend --csv - --precision 1", input: input)
      == CommandResult { stdout, stderr }
  })
}

const dec15 = "Date: 2026-12-15\nKey: 4 | 5 = 45 cedis\n  | Makola\n4 | 1 7 8\n5 | 3\n"

test "trend --csv says on a row that its prices were cut" with scenarios {
  with_tool(() => {
    scenarios.write_file("dec15.txt", dec15)
    scenarios.write_file(
      "jan05.txt",
      "Date: 2027-01-05\nKey: 44 | 8 = 44.8 cedis\n   | Makola\n44 | 8 9 9\n",
    )
    cut = "jan05.txt, Makola: 44.8 to 44, 44.9 to 44 (2 times)"
    stdout = """
      {csv_heading}
      Makola,2026-12-14,4,47.5,,,cedis,
      Makola,2027-01-04,3,44,-3.5,-7.4,cedis,"over 3 weeks; Cut in {cut}."

      """
    stderr = "Cutting jan05.txt from steps of 0.1 to steps of 1 changes 3 of its 3 prices.\n{cut}\n"
    expect run_command("trend --csv --precision 1 dec15.txt jan05.txt")
      == CommandResult { stdout, stderr }
  })
}

test "trend --csv remarks on a cut from an earlier redraw, after the doubts" with scenarios {
  with_tool(() => {
    doubt = "fine.txt:5, Makola: 44.8 is written after 44.9, so {advice}."
    cut = "fine.txt, Makola: 44.8 to 44, 44.9 to 44"
    scenarios.write_file("dec15.txt", dec15)
    scenarios.write_file(
      "cut.txt",
      """
        Date: 2027-01-05
        Key: 2 | 4 | 5 = 42 and 45 cedis

        Makola |    | Ho
               | 4t | 3 3
           4 4 | 4f |

        Note: {doubt}
        Note: Cutting fine.txt from steps of 0.1 to steps of 1 changes 2 of its 4 prices.
        Note: {cut}
        """,
    )
    stdout = """
      {csv_heading}
      Makola,2026-12-14,4,47.5,,,cedis,
      Makola,2027-01-04,2,44,-3.5,-7.4,cedis,"over 3 weeks; {doubt} Cut in {cut}."
      Ho,2027-01-04,2,43,,,cedis,

      """
    expect run_command("trend --csv dec15.txt cut.txt") == CommandResult { stdout }
  })
}

test "trend --csv gives a doubt, a kept cut and new cuts in turn, to a name with a comma"
    with scenarios {
  with_tool(() => {
    scenarios.write_file(
      "kept.txt",
      """
        Date: 2026-12-08
        Key: 2 | 4 | 5 = 42 and 45 cedis
        Makola, Accra | | Accra
        4 | 4 | 0
         | 5 | 0
        Note: Cutting tue, am.txt from steps of 0.1 to steps of 1 changes 1 of its 3 prices.
        Note: tue, am.txt, Makola, Accra: 44.8 to 44
        Note: Monday, Accra: 40 to 50
        """,
    )
    scenarios.write_file(
      "thu.txt",
      "Date: 2026-12-10\nKey: 4 | 5 = 45 cedis\n | Makola, Accra\n5 | 7 0\n",
    )
    remarks = [
      "thu.txt:4, Makola, Accra: 50 is written after 57, so one of them may belong on another row.",
      "Cut in tue, am.txt, Makola, Accra: 44.8 to 44.",
      "Cut in kept.txt, Makola, Accra: 44 to 40.",
      "Cut in thu.txt, Makola, Accra: 57 to 50.",
    ]
    listed = run_command("trend --csv --precision 10 kept.txt thu.txt")
    expect listed.exit_code == 0 and listed.stderr.contains("thu.txt:4: warning")
    expect listed.stdout == """
      {csv_heading}
      "Makola, Accra",2026-12-07,3,50,,,cedis,"{remarks.join(" ")}"
      Accra,2026-12-07,2,45,,,cedis,

      """
  })
}

test "a row lists each of its own cuts, and no other, however often its plots were redrawn" (
  pile: Pile,
  is_cut_further: Bool,
) with scenarios {
  step = if is_cut_further { 100 } else { 10 }
  used = pile.filter(handled => handled.plot.sides().any(side => side.1.size > 0))
  if used.is_empty() { return }

  with_tool(() => {
    var texts = List<Text>()
    for at, handled in used {
      var text = "{handled.plot.written()}Date: {date_after(7 * handled.week + at)}"
      for _ in 0..handled.redraws {
        text = run_command("redraw - --precision 10", input: text).stdout
      }

      texts.push(text)
    }

    listed = run_command("trend --csv --precision {step} {write_plots(texts)}")
    expect listed.exit_code == 0
    for cells in csv.rows(listed.stdout.lower_ascii(), ',')[1..] {
      town = Town.from_name(cells[0]) else panic("a row begins with its town")
      var kept = List<Text>(), fresh = List<Text>()
      for at, handled in used {
        if date_after(7 * handled.week) != cells[1] { continue }
        if handled.redraws > 0 { kept += handled.plot.cuts("standard input", town, 1, 10) }
        fresh += handled.plot.cuts("plot{at}", town, if handled.redraws > 0 { 10 } else { 1 }, step)
      }

      // The table has each plot's own notes first, and ends with what's cut now.
      expect cells[7].ends_with((kept + fresh).join(" "))
      expect cells[7].count("cut in ") == kept.size + fresh.size
    }
  })
}
