// Follows each market's median from week to week.
import time { Date }
import unicode
import ./compare { Median }
import ./price { Precision }
import ./survey { Survey }
import ./weeks { Series, Week }

// The move from one median to another. `tenths` is its size in tenths of a percent, and there's
// none from a median of 0.
pub data Change { amount: Median, tenths: i128? }

// One market's week.
pub data Row {
  market: Text,
  monday: Date,
  count: Int,
  median: Median,
  change: Change? = none,  // since the market's previous row, if it has one
  weeks_apart: Int = 0,    // from that row's week to this one
}

pub fn rows(markets: [Series]) -> List<Row> {
  markets.flat_map(series => List.filled_by(series.weeks.size, at => row_of(series, at)))
}

fn row_of(series: Series, at: Int) -> Row {
  week = series.weeks[at]
  var row = Row {
    market: series.name,
    monday: week.monday,
    count: week.prices.size,
    median: median_of(week),
  }

  if at == 0 { return row }

  earlier = series.weeks[at - 1]
  row.change = change_between(median_of(earlier), row.median)
  row.weeks_apart = time.days_between(earlier.monday, week.monday) / 7
  row
}

fn median_of(week: Week) -> Median { compare.median(week.prices) }

fn change_between(from: Median, to: Median) -> Change {
  proved require from >= 0

  Change { amount: to - from, tenths: tenths_of_percent(from, to) }
}

// Returns the size of the change as a share of `from`. From a tiny median, it can outgrow an Int.
fn tenths_of_percent(from: Median, to: Median) -> i128? {
  proved require from >= 0
  claim (result is none) == (from == 0)

  // It's the nearest tenth of a percent, and a half goes away from zero.
  claim if result is some(tenths) {
    (2 * tenths - 1) * from.units
      <= 2000 * (to.units - from.units).abs()
      < (2 * tenths + 1) * from.units
  }

  (1000 * (i128(to.units) - from.units).abs()).div_round(from.units, :half_up)
}

// Writes the percent as a plain number. A fall keeps its minus, even if it rounds to nothing.
pub fn Change.percent(self) -> Text? {
  tenths = try @tenths
  "{if @amount < 0 { "-" } else { "" }}{tenths / 10}.{tenths % 10}"
}

// Says how many weeks the change covers, if that's more than one.
pub fn Row.span(self) -> Text {
  if @weeks_apart > 1 { "over {@weeks_apart} weeks" } else { "" }
}

// `quotes` is the pool of all the weeks, which has the unit, the precision and the notes.
pub fn report(markets: [Series], quotes: Survey) -> Text {
  sentences = markets.map(series => sentence(series, quotes))
  "{tabulate(markets, quotes.precision)}\n{sentences.join("")}{compare.ending(quotes)}"
}

fn tabulate(markets: [Series], precision: Precision) -> Text {
  var lines: List<List<Text>> = [["Market", "Week", "Quotes", "Median", "Change", "Percent"]]
  for row in rows(markets) {
    lines.push([
      row.market,
      "{row.monday}",
      "{row.count}",
      compare.show(row.median, precision),
      row.change?.marked_amount(precision) else "",
      row.change?.marked_percent() else "",
      row.span(),
    ])
  }

  unicode.format_table(lines, [:left, :left, :right, :right, :right, :right, :left])
}

fn sentence(series: Series, quotes: Survey) -> Text {
  (from, to) = (median_of(series.weeks[0]), median_of(series.weeks[series.weeks.size - 1]))
  latest = compare.with_unit(to, quotes)
  if series.weeks.size == 1 { return "At {series.name} the median was {latest}.\n" }

  first = compare.show(from, quotes.precision)
  percent = change_between(from, to).marked_percent()
  "At {series.name} the median went from {first} to {latest} ({percent}).\n"
}

// The report marks a rise with a plus.
fn Change.plus(self) -> Str {
  if @amount > 0 { "+" } else { "" }
}

fn Change.marked_amount(self, precision: Precision) -> Text {
  "{@plus()}{compare.show(@amount, precision)}"
}

fn Change.marked_percent(self) -> Text {
  if @percent() is some(number) { "{@plus()}{number}%" } else { "n/a" }
}
