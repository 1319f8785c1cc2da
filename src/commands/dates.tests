// Keeping a plot's dates, and refusing plots that would count a day twice.
import server/scenarios { CommandResult, run_command }
import ../main {
  last_line, refused, two_weeks, week, with_dated_plots, with_tool, write_dated, write_plots,
}
import ../models/model { Choice, DayCount, Plot, Town, Trip, Trips, clashes, date_after }

test "redraw keeps its plots' dates, just above the key" with scenarios {
  with_dated_plots(() => {
    write_dated("yeji.txt", "2026-12-01", "Yeji", "4 | 1")
    stdout = """
      Title: Tomatoes
      Date: 2026-12-08, 2026-12-17, unknown
      Key: 4 | 5 = 45 cedis per bucket

         | Makola
      4L | 2 4
      4H | 5 8 9
      5L | 0 1 3
      5H | 5 7

      """
    expect run_command("redraw old.txt w2.txt w1.txt yeji.txt -m Makola --title Tomatoes")
      == CommandResult { stdout, stderr: "stemplot: yeji.txt has no Makola. Left out: Yeji\n" }
    expect run_command("redraw -", input: stdout) == CommandResult { stdout }
  })
}

test "a plot that gives no quote gives no date, not even an unknown one" with scenarios {
  with_dated_plots(() => {
    input = "Date: {each("2026-12-01", "unknown")}\nKey: 4 | 5 = 45 cedis per bucket\n"
      + "Makola | | Yeji\n | 4 | 1"
    expect run_command("redraw w2.txt - -m Makola", input: input) == run_command("redraw w2.txt")
    expect run_command("redraw old.txt - -m Makola", input: input) == run_command("redraw old.txt")
  })
}

test "a plot whose only date is unknown is like one with no line of dates" with scenarios {
  command = each("check", "prices", "compare", "redraw")
  with_tool(() => {
    expect run_command("{command} -", input: "Date: unknown\n{week}")
      == run_command("{command} -", input: week)
  })
}

test "a bad date is a fault in a plot, and a bad option to draw" with scenarios {
  wrong = each("2026-02-30", "8/12/2026", "")
  with_tool(() => {
    drawn = run_command("draw - --date '{wrong}'", input: "41")
    expect drawn.exit_code == 2 and drawn.stdout == ""

    stderr = "standard input:1: error: `{wrong}` isn't a date such as 2026-12-08, or `unknown`\n"
    expect run_command("redraw -", input: "Date: {wrong}\n{week}")
      == CommandResult { exit_code: 1, stderr }
  })
}

fn doubled(files: Str, market: Str, day: Str) -> CommandResult {
  refused("{files} both have {market} on {day}, which would double its quotes")
}

test "a redrawn plot is refused with one of its own weeks" with scenarios {
  command = each("compare", "redraw", "trend")
  with_dated_plots(() => {
    expect run_command("redraw w1.txt w2.txt -m Makola").stdout == two_weeks
    scenarios.write_file("both.txt", two_weeks)
    expect run_command("{command} both.txt w1.txt")
      == doubled("both.txt and w1.txt", "Makola", "2026-12-08")
    expect run_command("{command} w2.txt old.txt both.txt")
      == doubled("w2.txt and both.txt", "Makola", "2026-12-17")
  })
}

test "a clash is found whatever the spelling, and comes before other refusals" with scenarios {
  with_dated_plots(() => {
    input = "Date: 2026-12-08, unknown\nKey: 4 | 5 = 4.5 pesewas\n | KEJETIA\n4 | 1"
    expect run_command("compare w1.txt -", input: input)
      == doubled("w1.txt and standard input", "Kejetia", "2026-12-08")
  })
}

test "only a chosen market with quotes in both plots, on a known day, is a clash" with scenarios {
  (days, market, rows, options) = each(
    ("2026-12-09", "Makola", "4 | 1", ""),
    ("unknown", "Makola", "4 | 1", "old.txt"),
    ("2026-12-08", "Yeji", "4 | 1", ""),
    ("2026-12-08", "Makola", "4 |", ""),
    ("2026-12-08", "Makola", "4 | 1", "-m Kejetia"),
    ("2026-12-09, 2026-12-09", "Makola", "4 | 1", ""),
  )
  with_dated_plots(() => {
    write_dated("other.txt", days, market, rows)
    expect run_command("compare w1.txt other.txt {options}").exit_code == 0
  })
}

test "all of a redrawn plot's dates count for all of its markets" with scenarios {
  with_dated_plots(() => {
    write_dated("yeji.txt", "2026-12-08", "Yeji", "4 | 1")
    scenarios.write_file("both.txt", run_command("redraw yeji.txt w2.txt").stdout)
    expect run_command("compare w1.txt both.txt")
      == doubled("w1.txt and both.txt", "Makola", "2026-12-08")
  })
}

fn check_redrawn_days(trips: [Trip], choice: Choice) {
  plots = trips.map(trip => trip.plot)
  givers = trips.filter(trip => not trip.towns(choice).is_empty())
  towns = Town.all.filter(town => choice.has(town) and plots.any(plot => plot.has(town)))
  if not choice.is_in(plots) or givers.is_empty() or towns.size > 2 { return }

  var words =
    Set.of(givers.flat_map(trip => trip.known())).keys().sorted().map(day => date_after(day))
  if not words.is_empty() and givers.any(trip => trip.is_vague()) { words.push("unknown") }
  with_tool(() => {
    files = write_plots(trips.map(trip => trip.written()))
    once = run_command("redraw {choice.options()} {files} --precision 10")
    if not clashes(trips, choice).is_empty() {
      expect once.exit_code == 1 and clashes(trips, choice).has(last_line(once.stderr))
      return
    }

    twice = run_command("redraw -", input: once.stdout).stdout
    expect twice.starts_with(
      if words.is_empty() { "Key: " } else { "Date: {words.join(", ")}\nKey: " }
    )
    for at, trip in trips {
      if trip.towns(choice).is_empty() or trip.known().is_empty() { continue }
      for command in ["compare", "redraw", "trend"] {
        again = run_command("{command} - plot{at} --precision 10", input: twice)
        expect again.exit_code == 1 and again.stdout == ""
        expect last_line(again.stderr)
          .starts_with("stemplot: standard input and plot{at} both have ")
      }
    }
  })
}

test "a known day never counts twice, however often its quotes are redrawn" (
  trips: Trips,
  choice: Choice,
) with scenarios {
  check_redrawn_days(trips, choice)
}

// The plots above seldom clash.
test "a plot and its copy are never redrawn as one" (plot: Plot, day: DayCount) with scenarios {
  trip = Trip { plot, days: [some(day)] }
  check_redrawn_days([trip, trip], Choice { towns: [] })
}
