// Follows each market's median from week to week.
import time
import unicode
import ./compare { Median }
import ./survey { Survey }
import ./weeks { Series, Week }

// `quotes` is the pool of all the weeks, which has the unit, the precision and the notes.
pub fn report(markets: [Series], quotes: Survey) -> Text {
  sentences = markets.map(series => sentence(series, quotes))
  "{tabulate(markets, quotes)}\n{sentences.join("")}{compare.ending(quotes)}"
}

fn tabulate(markets: [Series], quotes: Survey) -> Text {
  var rows: List<List<Text>> = [["Market", "Week", "Quotes", "Median", "Change", "Percent"]]
  for series in markets {
    for at, week in series.weeks {
      var row: List<Text> = [
        series.name,
        "{week.monday}",
        "{week.prices.size}",
        show(median_of(week), quotes),
      ]
      if at > 0 { row += change_cells(series.weeks[at - 1], week, quotes) }
      rows.push(row)
    }
  }

  unicode.format_table(rows, [:left, :left, :right, :right, :right, :right, :left])
}

fn change_cells(earlier: Week, later: Week, quotes: Survey) -> List<Text> {
  (from, to) = (median_of(earlier), median_of(later))
  var cells: List<Text> = [sign(from, to) + show((to - from).abs(), quotes), percent(from, to)]
  weeks_apart = time.days_between(earlier.monday, later.monday) / 7
  if weeks_apart > 1 { cells.push("over {weeks_apart} weeks") }
  cells
}

fn sentence(series: Series, quotes: Survey) -> Text {
  (from, to) = (median_of(series.weeks[0]), median_of(series.weeks[series.weeks.size - 1]))
  latest = compare.with_unit(to, quotes)
  if series.weeks.size == 1 { return "At {series.name} the median was {latest}.\n" }
  "At {series.name} the median went from {show(from, quotes)} to {latest} ({percent(from, to)}).\n"
}

fn median_of(week: Week) -> Median { compare.median(week.prices) }

fn show(amount: Median, quotes: Survey) -> Text { quotes.precision.trim_zeros(amount.text()) }

fn sign(from: Median, to: Median) -> Text {
  if to > from { "+" } else if to < from { "-" } else { "" }
}

// It takes the sign of the change, even if it rounds to nothing.
fn percent(from: Median, to: Median) -> Text {
  proved require from >= 0

  tenths = tenths_of_percent(from, to) else return "n/a"
  "{sign(from, to)}{tenths / 10}.{tenths % 10}%"
}

// Returns the size of the change as a share of `from`. From a tiny median, it can outgrow an Int.
fn tenths_of_percent(from: Median, to: Median) -> i128? {
  proved require from >= 0
  claim (result is none) == (from == 0)

  // It's the nearest tenth of a percent, and a half goes away from zero.
  claim if result is some(tenths) {
    (2 * tenths - 1) * from.units
      <= 2000 * (to.units - from.units).abs()
      < (2 * tenths + 1) * from.units
  }

  (1000 * (i128(to.units) - from.units).abs()).div_round(from.units, :half_up)
}
