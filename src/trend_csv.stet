// A trend's rows as CSV, for a spreadsheet.
import csv
import time { Date }
import ./compare
import ./doubts
import ./loss
import ./price { Precision }
import ./survey { Market, Source, Survey }
import ./trend { Row }
import ./weeks { Series }

// The cells of a line. The heading is one too, so no line has more or fewer.
type Line = [Text; 8]

// What a note is about, in the order of a row's remarks. A kept cut is from an earlier redraw.
type Topic = doubt | kept_cut | new_cut
type Note { topic: Topic, text: Text }

// The notes for each market's `name_key` and week.
type NotesByRow = Map<(Text, Date), List<Note>>

const heading: Line = ["market", "week", "quotes", "median", "change", "percent", "unit", "remarks"]

// `sources` are the plots that `markets` were sorted from, and `quotes` is their pool.
pub fn write(markets: [Series], quotes: Survey, sources: [Source]) -> Text {
  noted = notes_by_row(sources, quotes.precision)
  unit = text_cell(quotes.unit)
  var text = joined(heading)
  for row in trend.rows(markets) {
    text += joined([
      text_cell(row.market),
      "{row.monday}",
      "{row.count}",
      compare.show(row.median, quotes.precision),
      row.change.map(change => compare.show(change.amount, quotes.precision)) else "",
      row.change?.percent() else "",
      unit,
      text_cell(remarks(row, noted)),
    ])
  }

  text
}

fn joined(line: Line) -> Text { line.join(",") + "\n" }

// The writer gets one cell at a time, since it would quote all of a row that has a fall in it.
fn text_cell(text: Str) -> Text {
  if text.is_empty() { return "" }
  var writer = csv.Writer.for_people(',', line_ending: :lf)
  writer.write_row([text])
  writer.take_text().trim_suffix("\n")
}

// The file is sent on without standard error, and has no notes beneath it, so they go here.
fn remarks(row: Row, noted: NotesByRow) -> Text {
  span = row.span()
  notes = noted.get((survey.name_key(row.market), row.monday)) else return span
  sentences = notes.sorted_by(note => Int(note.topic)).map(note => note.sentence()).join(" ")
  if span.is_empty() { sentences } else { "{span}; {sentences}" }
}

fn Note.sentence(self) -> Text {
  if @topic == :doubt { @text } else { "Cut in {@text}." }
}

// Returns the notes on one market of a plot, whose prices are to be cut to `precision`.
fn notes_on(source: Source, market: Market, precision: Precision) -> List<Note> {
  claim every text in doubts.kept_about(source, market) { result.has(Note { topic: :doubt, text }) }
  claim every text in doubts.describe_market(source, market) {
    result.has(Note { topic: :doubt, text })
  }

  claim every text in loss.kept_about(source, market) {
    result.has(Note { topic: :kept_cut, text })
  }

  // There's a new cut just when a price changes, and every change is listed.
  claim result.any(note => note.topic == :new_cut)
    == market.prices.any(quote => precision.cut(quote) != quote)
  claim every text in loss.describe_market(source, market, precision) {
    result.has(Note { topic: :new_cut, text })
  }

  doubts.kept_about(source, market).map(text => Note { topic: :doubt, text })
    + doubts.describe_market(source, market).map(text => Note { topic: :doubt, text })
    + loss.kept_about(source, market).map(text => Note { topic: :kept_cut, text })
    + loss.describe_market(source, market, precision).map(text => Note { topic: :new_cut, text })
}

// Whether the notes on a plot's market are listed for the row that has its quotes.
spec fn lists_notes(
  noted: NotesByRow,
  source: Source,
  market: Market,
  precision: Precision,
) -> Bool {
  if market.prices.size > 0 and source.quotes.dates.week() is some(monday) {
    every note in notes_on(source, market, precision) {
      noted.get((survey.name_key(market.name), monday)) is some(notes) and notes.has(note)
    }
  }
}

fn notes_by_row(sources: [Source], precision: Precision) -> NotesByRow {
  claim every source in sources {
    every market in source.quotes.markets { lists_notes(result, source, market, precision) }
  }

  var noted = NotesByRow()
  for source in sources {
    // A plot that isn't in one week has been refused by now, if it has quotes.
    monday = source.quotes.dates.week() else continue
    for market in source.quotes.markets {
      notes = notes_on(source, market, precision)
      if market.prices.size > 0 and notes.size > 0 {
        noted.get_or_insert((survey.name_key(market.name), monday), []).append(notes)
      }
    }
  }

  noted
}
