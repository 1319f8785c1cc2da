// Decides which rows a plot gets, and which prices are listed apart as extremes.
import ./price { Digit, Precision, Price }
import ./split { Split }
import ./survey { Survey }

part proofs/layout

// A longer run of empty rows is drawn as a gap.
const longest_empty_run = 10

// `leaves` has a list for each market, in order. So do a Layout's `low` and `high`.
pub data Row { stem: Size, part: Int, leaves: List<List<Digit>>, follows_gap: Bool }

pub data Layout { split: Split, low: List<List<Price>>, rows: List<Row>, high: List<List<Price>> }

// The prices that the rows have to reach.
type Span { lowest: Price, highest: Price }

// Numbers the rows upward, from the one that holds a price of 0.
type Scale { precision: Precision, split: Split }

fn Scale.row_of(self, quote: Price) -> Int { @precision.steps(quote) / @split.width }

fn Scale.row_count(self, span: Span) -> Int { @row_of(span.highest) - @row_of(span.lowest) + 1 }

spec fn times_on_rows(rows: [Row], side: Int, precision: Precision, quote: Price) -> Int {
  rows.sum(row => precision.times_on_row(row.stem, row.leaves.get(side) else [], quote))
}

// Whether the row has a list of leaves for each market, and can hold all of them.
spec fn Row.is_sound(self, market_count: Int, split: Split) -> Bool {
  0 <= @part < split.parts and @leaves.size == market_count and every side in @leaves {
    every leaf in side { split.part_of(leaf) == @part }
  }
}

// Whether the rows go upward, so that none is there twice.
spec fn is_ascending(rows: [Row]) -> Bool {
  every at in 1..rows.size {
    (rows[at - 1].stem, rows[at - 1].part) < (rows[at].stem, rows[at].part)
  }
}

// Whether each price is on its market's side as many times as it was quoted, on the rows or among
// the extremes, and nothing else is.
pub spec fn Layout.holds_exactly(self, quotes: Survey) -> Bool {
  @low.size == quotes.markets.size
    and @high.size == quotes.markets.size
    and every side, market in quotes.markets {
      every quote: Price {
        market.prices.count_of(quote)
          == @low[side].count_of(quote)
            + times_on_rows(@rows, side, quotes.precision, quote)
            + @high[side].count_of(quote)
      }
    }
}

// Chooses how to split the stems, unless `wanted` says.
pub fn arrange(quotes: Survey, wanted: Split?) -> Layout {
  require quotes.size() > 0
  claim if quotes.is_exact() { result.holds_exactly(quotes) }
  claim is_ascending(result.rows)
  claim every row in result.rows { row.is_sound(quotes.markets.size, result.split) }
  claim if wanted is some(split) { result.split == split }

  sides = quotes.markets.map(market => market.prices.sorted())
  spans = sides.filter_map(prices => ordinary_span(prices, quotes.precision))
  span = Span {
    lowest: spans.map(own => own.lowest).min() else panic("some market has a price"),
    highest: spans.map(own => own.highest).max() else panic("some market has a price"),
  }

  target = suitable_row_count(sides.map(prices => prices.size).max() else panic("there's a market"))
  scale = Scale {
    precision: quotes.precision,
    split: wanted else nearest_split(span, quotes.precision, target),
  }

  (first, last) = (scale.row_of(span.lowest), scale.row_of(span.highest))
  prove every side, prices in sides { is_permutation(prices, quotes.markets[side].prices) }
  prove every own in spans { own.lowest <= own.highest }
  prove span.lowest <= span.highest
  prove first <= last
  prove if quotes.is_exact() {
    every prices in sides {
      every quote in prices { quotes.precision.holds(quote) }
    }
  }

  prove if quotes.is_exact() {
    every prices in sides { is_shared_out(prices, scale, first, last) }
  } by {
    prove every prices in sides { is_shared_out(prices, scale, first, last) } by {
      shared_out(prices, scale, first, last)
    }
  }

  on_rows = sides.map(prices => prices.filter(quote => first <= scale.row_of(quote) <= last))
  Layout {
    split: scale.split,
    low: sides.map(prices => prices.filter(quote => scale.row_of(quote) < first)),
    rows: fill_rows(on_rows, scale),
    high: sides.map(prices => prices.filter(quote => scale.row_of(quote) > last)),
  }
}

// Twice the square root is the usual rule. The bounds keep a shape visible, and on one page.
fn suitable_row_count(quote_count: Int) -> Int { (4 * quote_count).isqrt().clamp(5, 20) }

fn nearest_split(span: Span, precision: Precision, target: Int) -> Split {
  Split.all.min_by(split => (Scale { precision, split }.row_count(span) - target).abs())
    else panic("there are splits to choose from")
}

// Leaves out the prices beyond Tukey's fences, 1.5 interquartile ranges outside the quartiles.
// Sellers often quote the very same price, so the fences are never nearer than one stem.
fn ordinary_span(sorted: [Price], precision: Precision) -> Span? {
  proved require sorted.is_sorted()
  claim if result is some(span) { span.lowest <= span.highest }

  if sorted.is_empty() { return none }
  depth = (sorted.size - 1) / 4
  (lower, upper) = (sorted[depth].units, sorted[sorted.size - 1 - depth].units)
  reach = max((upper - lower) * 3 / 2, 10 * precision.step)
  ordinary = sorted.filter(quote => lower - reach <= quote.units <= upper + reach)
  Span { lowest: ordinary[0], highest: ordinary[ordinary.size - 1] }
}

fn fill_rows(sides: [List<Price>], scale: Scale) -> List<Row> {
  claim is_ascending(result)
  claim every row in result { row.is_sound(sides.size, scale.split) }
  claim every side, prices in sides {
    every quote: Price {
      times_on_rows(result, side, scale.precision, quote)
        == prices.count(other => scale.precision.cut(other) == quote)
    }
  }

  by_row = sides.map(prices => prices.group_by(quote => scale.row_of(quote)))
  var occupied = by_row.flat_map(side => side.keys()).sorted()
  occupied.dedup()

  prove every side in by_row {
    every number in side.keys() { number >= 0 }
  }

  prove every number in occupied { number >= 0 }
  numbers = with_empty_rows(occupied)
  prove every side, prices in sides {
    every quote in prices { by_row[side].keys().has(scale.row_of(quote)) }
  }

  prove every prices in sides {
    every quote in prices { occupied.has(scale.row_of(quote)) }
  }

  prove every prices in sides {
    every quote in prices { numbers.has(scale.row_of(quote)) }
  }

  var rows = List<Row>()
  for at, number in numbers {
    invariant rows.size == at
    invariant every i, row in rows {
      row.stem * scale.split.parts + row.part == numbers[i]
        and row.is_sound(sides.size, scale.split)
    }

    invariant every i, row in rows {
      every side, prices in sides { row.shows(side, scale, prices, numbers[i]) }
    }

    follows_gap = at > 0 and numbers[at - 1] < number - 1
    here = by_row.map(side => side.get(number) else [])
    prove every side, prices in sides {
      identical(here[side], prices.filter(quote => scale.row_of(quote) == number))
    }

    rows.push(scale.row(number, here, follows_gap))
  }

  prove every side, prices in sides {
    every quote: Price {
      times_on_rows(rows, side, scale.precision, quote)
        == prices.count(other => scale.precision.cut(other) == quote)
    }
  } by {
    rows_share_out(rows, numbers, side, scale, prices)
  }

  rows
}

// Adds the numbers of the rows in between, except where too many in a run are empty.
fn with_empty_rows(occupied: [Int]) -> List<Int> {
  proved require is_increasing(occupied) and every number in occupied { number >= 0 }
  claim is_increasing(result) and every number in result { number >= 0 }
  claim every number in occupied { result.has(number) }

  var numbers = List<Int>()
  for filled in occupied {
    if numbers.last() is some(previous) and filled - previous - 1 <= longest_empty_run {
      numbers.append(List.filled_by(filled - previous - 1, empty => previous + 1 + empty))
    }

    numbers.push(filled)
  }

  numbers
}

// `sides` has each market's prices that belong on this row.
fn Scale.row(self, number: Int, sides: [[Price]], follows_gap: Bool) -> Row {
  proved require number >= 0
  proved require every prices in sides {
    every quote in prices { @row_of(quote) == number }
  }

  claim result.stem * @split.parts + result.part == number
  claim result.is_sound(sides.size, @split)
  claim every side, prices in sides {
    every quote: Price {
      @precision.times_on_row(result.stem, result.leaves[side], quote)
        == prices.count(other => @precision.cut(other) == quote)
    }
  }

  leaves = sides.map(prices => prices.map(quote => Digit(@precision.steps(quote) % 10)))
  Row { stem: number / @split.parts, part: number % @split.parts, leaves, follows_gap }
}
