// Recovers and checks the prices that a plot lists apart from its rows.
import ./findings { Findings }
import ./price { Precision, Price }
import ./sheet { End, Extremes }

// Returns the lines that say whose prices they hold, and reports the others.
pub fn with_sides(lists: [Extremes], market_count: Int, edit findings: Findings) -> List<Extremes> {
  for list in lists {
    if list.prices.size != market_count {
      findings.add_error(
        list.line,
        "put these on their market's side, as in `95 | {list.end.label} |`",
      )
    }
  }

  lists.filter(list => list.prices.size == market_count)
}

// Returns one side's extremes. `on_rows` holds the rest of its prices.
pub fn recover(
  lists: [Extremes],
  side: Int,
  on_rows: [Price],
  precision: Precision,
  edit findings: Findings,
) -> List<Price> {
  lows = listed_at(:low, lists, side)
  lowest = on_rows.min()
  highest = on_rows.max() else lows.max()
  for list in lists {
    for quote in list.prices[side] {
      subject = "{list.end.label} price {precision.show(quote)}"
      if not precision.holds(quote) {
        findings.add_error(list.line, "{subject} is finer than the key's steps of {precision}")
      } else if list.end == :low and lowest is some(other) and quote > other {
        findings.add_error(list.line, "{subject} is above this market's {precision.show(other)}")
      } else if list.end == :high and highest is some(other) and quote < other {
        findings.add_error(list.line, "{subject} is below this market's {precision.show(other)}")
      }
    }
  }

  lows + listed_at(:high, lists, side)
}

fn listed_at(end: End, lists: [Extremes], side: Int) -> List<Price> {
  lists.filter(list => list.end == end).flat_map(list => list.prices[side])
}
