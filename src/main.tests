// These tests run the real main on a simulated machine.
import server/scenarios { CommandResult, run_command, start_command }

const week = """
  Key: 2 | 4 | 5 = 42 and 45 cedis
   Ho |   | Wa
  311 | 4 | 5
    2 | 5 | 0 8
  """

fn with_tool(scene: fn()) {
  files = [("week", week), ("bad", "Key: 4 | 5 = 45 cedis\n4 | x")]
  scenarios.run(main, autostart: false, files: files.map(x => (x.0, x.1.bytes)), scene)
}

const bad_line = "bad:2: error: leaves are single digits, but found `x`\n"

test "prices lists each quote, from a file or from standard input" with scenarios {
  with_tool(() => {
    stdout = "market,price\nHo,41\nHo,41\nHo,43\nHo,52\nWa,45\nWa,50\nWa,58\n"
    expect run_command("prices week") == CommandResult { stdout }
    expect run_command("prices -", input: week) == CommandResult { stdout }
    expect run_command("prices bad") == CommandResult { exit_code: 1, stderr: bad_line }
  })
}

test "check reports on every file" with scenarios {
  with_tool(() => {
    clean = "week: 7 prices, and no mistakes found\n"
    expect run_command("check week") == CommandResult { stdout: clean }
    expect run_command("check bad week") == CommandResult { exit_code: 1, stdout: bad_line + clean }
  })
}

test "input that can't be read ends the run with 2" with scenarios {
  with_tool(() => {
    expect run_command("prices x")
      == CommandResult { exit_code: 2, stderr: "stemplot: x: no such file or folder\n" }
    expect run_command("prices -", input: [0xff])
      == CommandResult { exit_code: 2, stderr: "stemplot: standard input: it isn't UTF-8 text\n" }
    expect run_command("check").exit_code == 2
  })
}

test "a reader that goes away ends the tool with 141" with scenarios {
  with_tool(() => {
    process = start_command("prices week")
    process.close_output()
    expect process.wait_for_exit(1m) == 141
  })
}

test "a warning fails a check, but doesn't hold back the prices" with scenarios {
  with_tool(() => {
    input = "Key: 4 | 5 = 45\n4 | 8 0"
    expect run_command("check -", input: input).exit_code == 1
    listed = run_command("prices -", input: input)
    expect listed.exit_code == 0 and listed.stdout == "market,price\nUnnamed,40\nUnnamed,48\n"
    expect listed.stderr.starts_with("standard input:2: warning: ")
  })
}
