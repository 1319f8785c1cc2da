// Recovers and checks the prices that a plot lists apart from its rows.
import ./findings { Findings }
import ./price { Precision, Price }
import ./sheet { End, Extremes }

pub spec fn times_listed(lists: [Extremes], side: Int, quote: Price) -> Int {
  lists.sum(list => (list.prices.get(side) else []).count_of(quote))
}

// Whether none of one side's LO prices is above `other`, and none of its HI prices is below it.
pub spec fn lie_beyond(lists: [Extremes], side: Int, other: Price) -> Bool {
  every list in lists {
    every quote in list.prices.get(side) else [] {
      if list.end == :low { quote <= other } else { quote >= other }
    }
  }
}

// Whether an extreme has no finer digits than the key allows, and is beyond its market's rows.
spec fn lies_apart(quote: Price, end: End, on_rows: [Price], precision: Precision) -> Bool {
  precision.holds(quote) and every other in on_rows {
    if end == :low { quote <= other } else { quote >= other }
  }
}

spec fn lie_apart(lists: [Extremes], side: Int, on_rows: [Price], precision: Precision) -> Bool {
  every list in lists {
    every quote in list.prices.get(side) else [] { lies_apart(quote, list.end, on_rows, precision) }
  }
}

// Returns the lines that say whose prices they hold, and reports the others.
pub fn with_sides(lists: [Extremes], market_count: Int, edit findings: Findings) -> List<Extremes> {
  // No line is left out without an error.
  claim findings.error_count()
    == (old findings).error_count() + lists.count(list => list.prices.size != market_count)
  claim if not findings.has_errors() { result == lists }
  claim every list in result { list.prices.size == market_count }

  for list in lists {
    if list.prices.size != market_count {
      findings.add_error(
        list.line,
        "put these on their market's side, as in `95 | {list.end.label} |`",
      )
    }
  }

  lists.filter(list => list.prices.size == market_count)
}

// Returns one side's extremes. `on_rows` holds the rest of its prices.
pub fn recover(
  lists: [Extremes],
  side: Int,
  on_rows: [Price],
  precision: Precision,
  edit findings: Findings,
) -> List<Price> {
  proved require every list in lists { 0 <= side < list.prices.size }
  claim every quote: Price { result.count_of(quote) == times_listed(lists, side, quote) }
  claim findings.error_count() >= (old findings).error_count()
  claim if not findings.has_errors() {
    every other in on_rows { lie_beyond(lists, side, other) }
  }

  claim if not findings.has_errors() {
    every quote in result { precision.holds(quote) }
  }

  lows = listed_at(:low, lists, side)
  lowest = on_rows.min()
  highest = on_rows.max() else lows.max()
  for at, list in lists {
    invariant findings.error_count() >= (old findings).error_count()
    invariant findings.has_errors() or lie_apart(lists[..at], side, on_rows, precision)

    for place, quote in list.prices[side] {
      invariant findings.error_count() >= (old findings).error_count()
      invariant findings.has_errors() or lie_apart(lists[..at], side, on_rows, precision)
      invariant findings.has_errors() or every earlier in list.prices[side][..place] {
        lies_apart(earlier, list.end, on_rows, precision)
      }

      subject = "{list.end.label} price {precision.show(quote)}"
      if not precision.holds(quote) {
        findings.add_error(list.line, "{subject} is finer than the key's steps of {precision}")
      } else if list.end == :low and lowest is some(other) and quote > other {
        findings.add_error(list.line, "{subject} is above this market's {precision.show(other)}")
      } else if list.end == :high and highest is some(other) and quote < other {
        findings.add_error(list.line, "{subject} is below this market's {precision.show(other)}")
      }
    }
  }

  prove every quote: Price {
    times_listed(lists, side, quote)
      == times_listed(lists.filter(list => list.end == :low), side, quote)
        + times_listed(lists.filter(list => list.end == :high), side, quote)
  }

  lows + listed_at(:high, lists, side)
}

fn listed_at(end: End, lists: [Extremes], side: Int) -> List<Price> {
  proved require every list in lists { 0 <= side < list.prices.size }
  claim every quote: Price {
    result.count_of(quote) == times_listed(lists.filter(list => list.end == end), side, quote)
  }

  claim every quote in result {
    any list in lists { list.prices[side].has(quote) }
  }

  own = lists.filter(list => list.end == end)
  prove every quote: Price {
    own.flat_map(list => list.prices.get(side) else []).count_of(quote)
      == times_listed(own, side, quote)
  } by {
    listed_together(own, side, quote)
  }

  proof flat_map_same(own, list => list.prices[side], own, list => list.prices.get(side) else [])
  own.flat_map(list => list.prices[side])
}

proof fn listed_together(lists: [Extremes], side: Int, quote: Price) {
  claim lists.flat_map(list => list.prices.get(side) else []).count_of(quote)
    == times_listed(lists, side, quote)
}
