// Follows each market's median from week to week.
import time { Date }
import unicode
import ./compare { Median }
import ./survey { Survey }
import ./weeks { Series, Week }

// Stands for the percent of a change from 0.
pub const no_percent = "n/a"

// One market's week, with its figures as the table shows them. A market's first has no change.
pub data Row {
  market: Text,
  monday: Date,
  count: Int,
  median: Text,
  change: Text = "",
  percent: Text = "",
  span: Text = "",  // "over 3 weeks", if the market's previous row isn't from the week before
}

// `quotes` is the pool of all the weeks, which has the unit, the precision and the notes.
pub fn report(markets: [Series], quotes: Survey) -> Text {
  sentences = markets.map(series => sentence(series, quotes))
  "{tabulate(markets, quotes)}\n{sentences.join("")}{compare.ending(quotes)}"
}

pub fn rows(markets: [Series], quotes: Survey) -> List<Row> {
  markets.flat_map(series => List.filled_by(series.weeks.size, at => row_of(series, at, quotes)))
}

fn row_of(series: Series, at: Int, quotes: Survey) -> Row {
  week = series.weeks[at]
  to = median_of(week)
  var row = Row {
    market: series.name,
    monday: week.monday,
    count: week.prices.size,
    median: show(to, quotes),
  }

  if at == 0 { return row }

  earlier = series.weeks[at - 1]
  from = median_of(earlier)
  row.change = sign(from, to) + show((to - from).abs(), quotes)
  row.percent = percent(from, to)
  weeks_apart = time.days_between(earlier.monday, week.monday) / 7
  if weeks_apart > 1 { row.span = "over {weeks_apart} weeks" }
  row
}

fn tabulate(markets: [Series], quotes: Survey) -> Text {
  var lines: List<List<Text>> = [["Market", "Week", "Quotes", "Median", "Change", "Percent"]]
  for row in rows(markets, quotes) {
    lines.push([
      row.market,
      "{row.monday}",
      "{row.count}",
      row.median,
      row.change,
      row.percent,
      row.span,
    ])
  }

  unicode.format_table(lines, [:left, :left, :right, :right, :right, :right, :left])
}

fn sentence(series: Series, quotes: Survey) -> Text {
  (from, to) = (median_of(series.weeks[0]), median_of(series.weeks[series.weeks.size - 1]))
  latest = compare.with_unit(to, quotes)
  if series.weeks.size == 1 { return "At {series.name} the median was {latest}.\n" }
  "At {series.name} the median went from {show(from, quotes)} to {latest} ({percent(from, to)}).\n"
}

fn median_of(week: Week) -> Median { compare.median(week.prices) }

fn show(amount: Median, quotes: Survey) -> Text { quotes.precision.trim_zeros(amount.text()) }

fn sign(from: Median, to: Median) -> Text {
  if to > from { "+" } else if to < from { "-" } else { "" }
}

// It takes the sign of the change, even if it rounds to nothing.
fn percent(from: Median, to: Median) -> Text {
  proved require from >= 0

  tenths = tenths_of_percent(from, to) else return no_percent
  "{sign(from, to)}{tenths / 10}.{tenths % 10}%"
}

// Returns the size of the change as a share of `from`. From a tiny median, it can outgrow an Int.
fn tenths_of_percent(from: Median, to: Median) -> i128? {
  proved require from >= 0
  claim (result is none) == (from == 0)

  // It's the nearest tenth of a percent, and a half goes away from zero.
  claim if result is some(tenths) {
    (2 * tenths - 1) * from.units
      <= 2000 * (to.units - from.units).abs()
      < (2 * tenths + 1) * from.units
  }

  (1000 * (i128(to.units) - from.units).abs()).div_round(from.units, :half_up)
}
