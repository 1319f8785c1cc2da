// Reading a plot, with `prices` and `check`.
import server/scenarios { CommandResult, run_command }
import ../main { bad_line, week, with_tool }

test "prices lists each quote, from a file or from standard input" with scenarios {
  with_tool(() => {
    stdout = "market,price\nHo,41\nHo,41\nHo,43\nHo,52\nWa,45\nWa,50\nWa,58\n"
    expect run_command("prices week") == CommandResult { stdout }
    expect run_command("prices -", input: week) == CommandResult { stdout }
    expect run_command("prices bad") == CommandResult { exit_code: 1, stderr: bad_line }
  })
}

test "check reports on every file" with scenarios {
  with_tool(() => {
    clean = "week: 7 prices, and no mistakes found\n"
    expect run_command("check week") == CommandResult { stdout: clean }
    expect run_command("check bad week") == CommandResult { exit_code: 1, stdout: bad_line + clean }
  })
}

test "a warning fails a check, but doesn't hold back the prices" with scenarios {
  with_tool(() => {
    input = "Key: 4 | 5 = 45\n4 | 8 0"
    expect run_command("check -", input: input).exit_code == 1
    listed = run_command("prices -", input: input)
    expect listed.exit_code == 0 and listed.stdout == "market,price\nUnnamed,40\nUnnamed,48\n"
    expect listed.stderr.starts_with("standard input:2: warning: ")
  })
}

test "a summary line isn't counted as a quote" with scenarios {
  with_tool(() => {
    scenarios.write_file(
      "summary.txt",
      "Key: 4 | 5 = 45 cedis\n3 | 8\n4 | 0 2 5\n5 | 2\nHigh: 52\n",
    )
    error = "summary.txt:5: error: `High` is unclear: write `LO` or `HI` for a further quote, "
      + "and `Note:` for a summary\n"
    expect run_command("compare summary.txt") == CommandResult { exit_code: 1, stderr: error }
    expect run_command("check summary.txt") == CommandResult { exit_code: 1, stdout: error }
  })
}

test "rows that don't match the key aren't read as other prices" with scenarios {
  (input, lines, bars) = each(
    ("Key: 2 | 4 | 5 = 42 and 45\n 2 | 4\n51 | 5\n", [2, 3].list(), "2 bars"),
    ("Key: 4 | 5 = 45\n4 | 025 | 3\n", [2].list(), "1 bar"),
  )
  error = "every row of this plot needs {bars}, like its key: make them match, or add a heading"
  stderr = lines.map(line => "standard input:{line}: error: {error}\n").join("")
  with_tool(() => {
    expect run_command("prices -", input: input) == CommandResult { exit_code: 1, stderr }
  })
}

test "a plot with a heading needn't match its key" with scenarios {
  with_tool(() => {
    input = "Key: 4 | 5 = 45\nMakola |    | Ho\n     2 |  4 | 1\n    51 |  5 |\n    95 | hi |\n"
    stdout = "market,price\nMakola,42\nMakola,51\nMakola,55\nMakola,95\nHo,41\n"
    expect run_command("prices -", input: input) == CommandResult { stdout }
  })
}
