// Recovers the prices from a plot.
import ./extremes
import ./findings { Findings }
import ./placement
import ./price { Precision, Price }
import ./sheet { Row }
import ./survey { Market, Survey }

// Adds all that's wrong with the plot to `findings`. Each market's prices come back in order.
pub fn read(text: Str, edit findings: Findings) -> Survey? {
  // No price is taken from a plot that has an error.
  claim if result is not none { not findings.has_errors() }

  plot = sheet.read(text, edit findings)
  placement.check_rows(plot.rows, edit findings)
  if plot.is_sorted { placement.check_order(plot.rows, edit findings) }
  key = try plot.key
  lists = extremes.with_sides(plot.extremes, plot.names.size, edit findings)
  var markets = List<Market>()
  for side, name in plot.names {
    on_rows = recover(plot.rows, side, key.precision, edit findings)
    listed = extremes.recover(lists, side, on_rows, key.precision, edit findings)
    markets.push(Market { name, prices: (on_rows + listed).sorted() })
  }

  if findings.has_errors() { return none }
  Survey { title: plot.title, unit: key.unit, precision: key.precision, markets, notes: plot.notes }
}

// Returns the prices on one side of the rows.
fn recover(rows: [Row], side: Int, precision: Precision, edit findings: Findings) -> List<Price> {
  var prices = List<Price>()
  for row in rows {
    match row_prices(row, side, precision) {
      some(found) => prices.extend(found)
      none => findings.add_error(row.line, "this row's prices would have more than 11 digits")
    }
  }

  prices
}

// Returns none if the prices are too large.
fn row_prices(row: Row, side: Int, precision: Precision) -> List<Price>? {
  claim (result is none) == row.leaves[side].any(leaf => precision.price(row.stem, leaf) is none)

  // Each leaf is one price: the stem's digits, then the leaf, scaled as the key says.
  claim if result is some(prices) {
    prices.size == row.leaves[side].size and every at, leaf in row.leaves[side] {
      prices[at].units == (row.stem * 10 + leaf) * precision.step
    }
  }

  var found = List<Price>()
  for leaf in row.leaves[side] { found.push(try precision.price(row.stem, leaf)) }
  found
}
