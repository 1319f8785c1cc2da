// A trend's rows as CSV, for a spreadsheet.
import csv
import time { Date }
import ./doubts
import ./survey { Market, Source, Survey }
import ./trend { Row }
import ./weeks { Series }

// The cells of a line. The heading is one too, so no line has more or fewer.
type Line = [Text; 8]

// The notes of doubt for each market's `name_key` and week.
type DoubtsByRow = Map<(Text, Date), List<Text>>

const heading: Line = ["market", "week", "quotes", "median", "change", "percent", "unit", "remarks"]

// `sources` are the plots that `markets` were sorted from, and `quotes` is their pool.
pub fn write(markets: [Series], quotes: Survey, sources: [Source]) -> Text {
  doubted = doubts_by_row(sources)
  unit = text_cell(quotes.unit)
  var text = joined(heading)
  for row in trend.rows(markets, quotes) {
    text += joined([
      text_cell(row.market),
      "{row.monday}",
      "{row.count}",
      row.median,
      number_cell(row.change),
      number_cell(row.percent),
      unit,
      text_cell(remarks(row, doubted)),
    ])
  }

  text
}

fn joined(line: Line) -> Text { line.join(",") + "\n" }

// The writer gets one cell at a time, since it would quote all of a row that has a fall in it.
fn text_cell(text: Str) -> Text {
  if text.is_empty() { return "" }
  var writer = csv.Writer.for_people(',', line_ending: :lf)
  writer.write_row([text])
  writer.take_text().trim_suffix("\n")
}

fn number_cell(figure: Str) -> Text {
  if figure == trend.no_percent { "" } else { figure.trim_prefix("+").trim_suffix("%") }
}

// The file is sent on without the warnings, and has no notes beneath it, so doubts go here.
fn remarks(row: Row, doubted: DoubtsByRow) -> Text {
  notes = doubted.get((survey.name_key(row.market), row.monday)) else return row.span
  if row.span.is_empty() { notes.join(" ") } else { "{row.span}; {notes.join(" ")}" }
}

// Whether the doubts about a plot's market are listed for the row that has its quotes.
spec fn lists_doubts(doubted: DoubtsByRow, source: Source, market: Market) -> Bool {
  if market.prices.size > 0 and source.quotes.dates.week() is some(monday) {
    every note in doubts.about(source, market) {
      doubted.get((survey.name_key(market.name), monday)) is some(notes) and notes.has(note)
    }
  }
}

fn doubts_by_row(sources: [Source]) -> DoubtsByRow {
  claim every source in sources {
    every market in source.quotes.markets { lists_doubts(result, source, market) }
  }

  var doubted = DoubtsByRow()
  for source in sources {
    // A plot that isn't in one week has been refused by now, if it has quotes.
    monday = source.quotes.dates.week() else continue
    for market in source.quotes.markets {
      notes = doubts.about(source, market)
      if market.prices.size > 0 and notes.size > 0 {
        doubted.get_or_insert((survey.name_key(market.name), monday), []).append(notes)
      }
    }
  }

  doubted
}
