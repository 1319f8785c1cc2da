import ./helpers { lettered, precision_of, source_of }

// Returns a line for each week of each market.
fn followed(sources: [Source]) -> List<Text> {
  pooled = combine.combine(sources, precision_of("1")).quotes
  follow(sources, pooled).flat_map(series => {
    series.weeks.map(week => {
      prices = week.prices.map(quote => pooled.precision.show(quote))
      "{series.name} {week.monday}: {prices.join(" ")}"
    })
  })
}

test "each market's quotes are pooled by week, earliest first, and cut" {
  sources = [
    source_of("monday", lettered(["50", "60"]), days: "2027-01-04"),
    source_of("sunday", lettered(["41.9 45", ""]), "0.1", days: "2027-01-03"),
    source_of("december", lettered(["41 43"]), days: "2026-12-28, 2026-12-31"),
  ]
  expect followed(sources) == ["A 2026-12-28: 41 41 43 45", "A 2027-01-04: 50", "B 2027-01-04: 60"]
}

test "a plot with no quotes needs no week" {
  empty = source_of("empty", lettered(["", ""]), days: each("unknown", "2026-12-08, 2026-12-17"))
  full = source_of("full", lettered(["41"]), days: "2026-12-09")
  expect followed([empty, full]) == ["A 2026-12-07: 41"]
}

test "a week is never guessed at, and an unknown date is refused first" {
  wide = source_of("wide", lettered(["41"]), days: "2026-12-13, 2026-12-14")
  expect followed([wide]) fails Refusal { message: "wide covers more than one week", .. }

  days = each("unknown", "2026-12-01, unknown", "2026-11-01, 2026-12-01, unknown")
  expect followed([wide, source_of("vague", lettered(["41"]), days: days)]) fails Refusal {
    message: "vague has prices with no date",
    ..,
  }
}
