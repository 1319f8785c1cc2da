// Recovers the prices from a plot.
import ./extremes
import ./findings { Findings }
import ./placement
import ./price { Precision, Price }
import ./sheet { Row, Sheet }
import ./survey { Doubt, Market, Survey }

spec fn times_on_rows(rows: [Row], side: Int, precision: Precision, quote: Price) -> Int {
  rows.sum(row => precision.times_on_row(row.stem, row.leaves.get(side) else [], quote))
}

// Whether a market has one price for each leaf and each extreme on its own side, and no others.
spec fn is_side_of(market: Market, plot: Sheet, side: Int, precision: Precision) -> Bool {
  plot.names.get(side) == market.name and market.prices.is_sorted() and every quote: Price {
    market.prices.count_of(quote)
      == times_on_rows(plot.rows, side, precision, quote)
        + extremes.times_listed(plot.extremes, side, quote)
  }
}

// Whether none of a side's extremes lies among the prices on its rows.
spec fn has_extremes_apart(plot: Sheet, side: Int, precision: Precision) -> Bool {
  every other: Price {
    times_on_rows(plot.rows, side, precision, other) == 0
      or extremes.lie_beyond(plot.extremes, side, other)
  }
}

// Whether a doubt gives a row's line, and the prices of two neighboring leaves that are out of
// order.
spec fn is_drop_on(doubt: Doubt, row: Row, side: Int, precision: Precision) -> Bool {
  leaves = row.leaves.get(side) else []
  doubt.line == row.line and doubt.outer < doubt.inner and any at in 1..leaves.size {
    doubt.inner.units == (row.stem * 10 + leaves[at - 1]) * precision.step
      and doubt.outer.units == (row.stem * 10 + leaves[at]) * precision.step
  }
}

// Whether there's a doubt for each row that gets a warning on this side, and for no other.
spec fn are_doubts_of(doubts: [Doubt], plot: Sheet, side: Int, precision: Precision) -> Bool {
  if not plot.is_sorted { return doubts.size == 0 }
  (every row in plot.rows {
    (row.leaves.get(side) else []).is_sorted()
      or any doubt in doubts { is_drop_on(doubt, row, side, precision) }
  })
    and every doubt in doubts {
      any row in plot.rows { is_drop_on(doubt, row, side, precision) }
    }
}

// Whether `quotes` says all that the plot does, and the plot has nothing out of place.
spec fn is_reading_of(quotes: Survey, plot: Sheet) -> Bool {
  plot.key is some(key)
    and quotes.precision == key.precision
    and quotes.unit == key.unit
    and quotes.title == plot.title
    and quotes.dates == plot.dates
    and quotes.notes == plot.notes
    and quotes.markets.size == plot.names.size
    and plot.has_even_rows()
    and (every list in plot.extremes { list.prices.size == plot.names.size })
    and (every side, market in quotes.markets { is_side_of(market, plot, side, key.precision) })
    and (every side, market in quotes.markets {
      are_doubts_of(market.doubts, plot, side, key.precision)
    })
    and (every side in 0..plot.names.size { has_extremes_apart(plot, side, key.precision) })
    and placement.are_in_place(plot.rows)
    and placement.never_overlap(plot.rows)
}

// Adds all that's wrong with the plot to `findings`. Each market's prices come back in order.
pub fn read(text: Str, edit findings: Findings) -> Survey? {
  // No price is taken from a plot that has an error, and no plot is refused without one.
  claim (result is none) == findings.has_errors()
  claim if result is some(quotes) { quotes.is_exact() }
  claim if result is some(quotes) {
    any sheet.read(given, _) returned plot { given == text and is_reading_of(quotes, plot) }
  }

  plot = sheet.read(text, edit findings)
  placement.check_rows(plot.rows, edit findings)
  if plot.is_sorted { placement.check_order(plot.rows, edit findings) }
  key = try plot.key
  lists = extremes.with_sides(plot.extremes, plot.names.size, edit findings)
  var markets = List<Market>()
  for side, name in plot.names {
    invariant markets.size == side
    invariant findings.has_errors()
      or (placement.are_in_place(plot.rows)
        and placement.never_overlap(plot.rows)
        and lists == plot.extremes)
    invariant findings.has_errors() or every at, market in markets {
      is_side_of(market, plot, at, key.precision) and has_extremes_apart(plot, at, key.precision)
    }

    invariant findings.has_errors()
      or every at, market in markets { are_doubts_of(market.doubts, plot, at, key.precision) }

    invariant findings.has_errors() or every market in markets {
      every quote in market.prices { key.precision.holds(quote) }
    }

    on_rows = recover(plot.rows, side, key.precision, edit findings)
    listed = extremes.recover(lists, side, on_rows, key.precision, edit findings)
    doubts = find_doubts(plot, side, key.precision)
    markets.push(Market { name, prices: (on_rows + listed).sorted(), doubts })
  }

  if findings.has_errors() { return none }
  Survey {
    title: plot.title,
    dates: plot.dates,
    unit: key.unit,
    precision: key.precision,
    markets,
    notes: plot.notes,
  }
}

// Whether no price on one side of a row is too large.
spec fn fits(row: Row, side: Int, precision: Precision) -> Bool {
  every leaf in row.leaves.get(side) else [] { precision.price(row.stem, leaf) is not none }
}

// Returns the prices on one side of the rows.
fn recover(rows: [Row], side: Int, precision: Precision, edit findings: Findings) -> List<Price> {
  proved require every row in rows { 0 <= side < row.leaves.size }
  claim findings.error_count() >= (old findings).error_count()
  claim every quote in result { precision.holds(quote) }
  claim findings.has_errors() or every row in rows { fits(row, side, precision) }
  claim if not findings.has_errors() {
    every quote: Price {
      result.count_of(quote) == times_on_rows(rows, side, precision, quote)
    }
  }

  var prices = List<Price>()
  for row in rows {
    match row_prices(row, side, precision) {
      some(found) => prices.extend(found)
      none => findings.add_error(row.line, "this row's prices would have more than 11 digits")
    }
  }

  prices
}

// Returns none if the prices are too large.
fn row_prices(row: Row, side: Int, precision: Precision) -> List<Price>? {
  claim (result is none) == row.leaves[side].any(leaf => precision.price(row.stem, leaf) is none)

  // Each leaf is one price: the stem's digits, then the leaf, scaled as the key says.
  claim if result is some(prices) {
    prices.size == row.leaves[side].size and every at, leaf in row.leaves[side] {
      prices[at].units == (row.stem * 10 + leaf) * precision.step
    }
  }

  var found = List<Price>()
  for leaf in row.leaves[side] { found.push(try precision.price(row.stem, leaf)) }
  found
}

fn find_doubts(plot: Sheet, side: Int, precision: Precision) -> List<Doubt> {
  proved require every row in plot.rows { 0 <= side < row.leaves.size }
  claim if every row in plot.rows { fits(row, side, precision) } {
    are_doubts_of(result, plot, side, precision)
  }

  if not plot.is_sorted { return [] }
  plot.rows.filter_map(row => doubt_on(row, side, precision))
}

// Returns the prices that one side of a row gets its warning for. A row whose prices are too large
// has none, and is an error.
fn doubt_on(row: Row, side: Int, precision: Precision) -> Doubt? {
  claim if fits(row, side, precision) { (result is none) == row.leaves[side].is_sorted() }
  claim if result is some(doubt) { is_drop_on(doubt, row, side, precision) }

  (inner, outer) = try placement.first_drop(row.leaves[side])
  Doubt {
    line: row.line,
    inner: try precision.price(row.stem, inner),
    outer: try precision.price(row.stem, outer),
  }
}
