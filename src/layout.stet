// Decides which rows a plot gets, and which prices are listed apart as extremes.
import ./price { Digit, Precision, Price }
import ./split { Split }
import ./survey { Survey }

// A longer run of empty rows is drawn as a gap.
const longest_empty_run = 10

// `leaves` has a list for each market, in order. So do a Layout's `low` and `high`.
pub data Row { stem: Size, part: Int, leaves: List<List<Digit>>, follows_gap: Bool }

pub data Layout { split: Split, low: List<List<Price>>, rows: List<Row>, high: List<List<Price>> }

// The prices that the rows have to reach.
type Span { lowest: Price, highest: Price }

// Numbers the rows upward, from the one that holds a price of 0.
type Scale { precision: Precision, split: Split }

fn Scale.row_of(self, quote: Price) -> Int { @precision.steps(quote) / @split.width }

fn Scale.row_count(self, span: Span) -> Int { @row_of(span.highest) - @row_of(span.lowest) + 1 }

// Chooses how to split the stems, unless `wanted` says.
pub fn arrange(quotes: Survey, wanted: Split?) -> Layout {
  require quotes.size() > 0

  sides = quotes.markets.map(market => market.prices.sorted())
  spans = sides.filter_map(prices => ordinary_span(prices, quotes.precision))
  span = Span {
    lowest: spans.map(own => own.lowest).min() else panic("some market has a price"),
    highest: spans.map(own => own.highest).max() else panic("some market has a price"),
  }

  target = suitable_row_count(sides.map(prices => prices.size).max() else panic("there's a market"))
  scale = Scale {
    precision: quotes.precision,
    split: wanted else nearest_split(span, quotes.precision, target),
  }

  (first, last) = (scale.row_of(span.lowest), scale.row_of(span.highest))
  on_rows = sides.map(prices => prices.filter(quote => first <= scale.row_of(quote) <= last))
  Layout {
    split: scale.split,
    low: sides.map(prices => prices.filter(quote => scale.row_of(quote) < first)),
    rows: fill_rows(on_rows, scale),
    high: sides.map(prices => prices.filter(quote => scale.row_of(quote) > last)),
  }
}

// Twice the square root is the usual rule. The bounds keep a shape visible, and on one page.
fn suitable_row_count(quote_count: Int) -> Int { (4 * quote_count).isqrt().clamp(5, 20) }

fn nearest_split(span: Span, precision: Precision, target: Int) -> Split {
  Split.all.min_by(split => (Scale { precision, split }.row_count(span) - target).abs())
    else panic("there are splits to choose from")
}

// Leaves out the prices beyond Tukey's fences, 1.5 interquartile ranges outside the quartiles.
// Sellers often quote the very same price, so the fences are never nearer than one stem.
fn ordinary_span(sorted: [Price], precision: Precision) -> Span? {
  if sorted.is_empty() { return none }
  depth = (sorted.size - 1) / 4
  (lower, upper) = (sorted[depth].units, sorted[sorted.size - 1 - depth].units)
  reach = max((upper - lower) * 3 / 2, 10 * precision.step)
  ordinary = sorted.filter(quote => lower - reach <= quote.units <= upper + reach)
  Span { lowest: ordinary[0], highest: ordinary[ordinary.size - 1] }
}

fn fill_rows(sides: [List<Price>], scale: Scale) -> List<Row> {
  by_row = sides.map(prices => prices.group_by(quote => scale.row_of(quote)))
  var occupied = by_row.flat_map(side => side.keys()).sorted()
  occupied.dedup()

  var rows = List<Row>(), next = occupied[0]
  for filled in occupied {
    follows_gap = filled - next > longest_empty_run
    if follows_gap { next = filled }
    for number in next..=filled {
      leaves = by_row.map(side => {
        (side.get(number) else []).map(quote => Digit(scale.precision.steps(quote) % 10))
      })

      parts = scale.split.parts
      rows.push(Row { stem: number / parts, part: number % parts, leaves, follows_gap })
    }

    next = filled + 1
  }

  rows
}
