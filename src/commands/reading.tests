// Reading a plot, with `prices` and `check`.
import server/scenarios { CommandResult, run_command }
import ../main { bad_line, week, with_tool }

test "prices lists each quote, from a file or from standard input" with scenarios {
  with_tool(() => {
    stdout = "market,price\nHo,41\nHo,41\nHo,43\nHo,52\nWa,45\nWa,50\nWa,58\n"
    expect run_command("prices week") == CommandResult { stdout }
    expect run_command("prices -", input: week) == CommandResult { stdout }
    expect run_command("prices bad") == CommandResult { exit_code: 1, stderr: bad_line }
  })
}

test "prices reads captions, fifths and extremes, with the key last" with scenarios {
  with_tool(() => {
    input = """
      Leaves | Stem | Leaves
      0.5 | LO |
      110 | 4* |
       | t | 2 3
      4 | f |
       | HI | 19
      Key: 4 | 5 = GH₵4.50

      """
    left = "Left,0.5\nLeft,4.0\nLeft,4.1\nLeft,4.1\nLeft,4.4\n"
    stdout = "market,price\n{left}Right,4.2\nRight,4.3\nRight,19.0\n"
    expect run_command("prices -", input: input) == CommandResult { stdout }
  })
}

test "check reports on every file" with scenarios {
  with_tool(() => {
    clean = "week: 7 prices, and no mistakes found\n"
    expect run_command("check week") == CommandResult { stdout: clean }
    expect run_command("check bad week") == CommandResult { exit_code: 1, stdout: bad_line + clean }
  })
}

test "check counts a sound plot's extremes, and gives another's errors and warnings"
    with scenarios {
  with_tool(() => {
    scenarios.write_file(
      "good.txt",
      "Key: 4 | 5 = 45 cedis\nLO: 12\n3 | 9\n4 | 0 4\n4 | 5\n5 | 1\n5 |\nHI: 95, 120\n",
    )
    scenarios.write_file(
      "slip.txt",
      "Key: 2 | 4 | 5 = 42 and 45 cedis\nMakola | | Ho\n5 0 | 4L | 1\n8 | 4H | 9 6\n",
    )
    stdout = """
      good.txt: 8 prices, and no mistakes found
      slip.txt:3: error: the 5 on the left is on the wrong row: this one holds leaves 0 to 4 of stem 4
      slip.txt:4: warning: reading outward on the right, 6 comes after 9: one of them may belong on another row

      """
    expect run_command("check good.txt slip.txt") == CommandResult { exit_code: 1, stdout }
  })
}

test "a warning fails a check, but doesn't hold back the prices" with scenarios {
  with_tool(() => {
    input = "Key: 4 | 5 = 45\n4 | 8 0"
    expect run_command("check -", input: input).exit_code == 1
    listed = run_command("prices -", input: input)
    expect listed.exit_code == 0 and listed.stdout == "market,price\nUnnamed,40\nUnnamed,48\n"
    expect listed.stderr.starts_with("standard input:2: warning: ")
  })
}

test "a summary line isn't counted as a quote" with scenarios {
  with_tool(() => {
    scenarios.write_file(
      "summary.txt",
      "Key: 4 | 5 = 45 cedis\n3 | 8\n4 | 0 2 5\n5 | 2\nHigh: 52\n",
    )
    error = "summary.txt:5: error: `High` is unclear: write `LO` or `HI` for a further quote, "
      + "and `Note:` for a summary\n"
    expect run_command("compare summary.txt") == CommandResult { exit_code: 1, stderr: error }
    expect run_command("check summary.txt") == CommandResult { exit_code: 1, stdout: error }
  })
}

test "rows that don't match the key aren't read as other prices" with scenarios {
  (input, lines, bars) = each(
    ("Key: 2 | 4 | 5 = 42 and 45\n 2 | 4\n51 | 5\n", [2, 3].list(), "2 bars"),
    ("Key: 4 | 5 = 45\n4 | 025 | 3\n", [2].list(), "1 bar"),
  )
  error = "every row of this plot needs {bars}, like its key: make them match, or add a heading"
  stderr = lines.map(line => "standard input:{line}: error: {error}\n").join("")
  with_tool(() => {
    expect run_command("prices -", input: input) == CommandResult { exit_code: 1, stderr }
  })
}

test "a line's own fault is named before bars that differ from the key's or the heading's"
    with scenarios {
  with_tool(() => {
    scenarios.write_file(
      "bare.txt",
      "| |\n4 | 0 2\n1 | 5 | 3\n95 | High |\n| 6 | 1 | 2\nKey: 4 | 5 = 45\n",
    )
    scenarios.write_file("headed.txt", "Makola | | Ho\n2 | 4 | 1\n5 | 3\nKey: 4 | 5 = 45\n")
    stdout = """
      bare.txt:1: error: every row of this plot needs 1 bar, like its key: make them match, or add a heading
      bare.txt:3: error: every row of this plot needs 1 bar, like its key: make them match, or add a heading
      bare.txt:4: error: `High` is unclear: write `LO` or `HI` for a further quote, and `Note:` for a summary
      bare.txt:5: error: a row has one bar, or two if it's back to back
      headed.txt:3: error: every row of this plot needs 2 bars

      """
    expect run_command("check bare.txt headed.txt") == CommandResult { exit_code: 1, stdout }
  })
}

test "a plot with a heading needn't match its key" with scenarios {
  with_tool(() => {
    input = "Key: 4 | 5 = 45\nMakola |    | Ho\n     2 |  4 | 1\n    51 |  5 |\n    95 | hi |\n"
    stdout = "market,price\nMakola,42\nMakola,51\nMakola,55\nMakola,95\nHo,41\n"
    expect run_command("prices -", input: input) == CommandResult { stdout }
  })
}
