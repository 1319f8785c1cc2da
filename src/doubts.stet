// Keeps the warnings about digits out of order on record, since a redrawn plot is sorted.
import ./survey { Doubt, Market, Source }

const advice = "so one of them may belong on another row."

pub spec fn notes_every_doubt(notes: [Text], source: Source) -> Bool {
  every market in source.quotes.markets {
    every doubt in market.doubts { notes.has(wording(source, market, doubt)) }
  }
}

pub proof fn more_notes_keep_doubts(few: [Text], more: [Text], source: Source) {
  require notes_every_doubt(few, source), every note in few { more.has(note) }
  claim notes_every_doubt(more, source)
}

// Returns a note for each doubt, by line, and on one line from left to right.
pub fn describe(source: Source) -> List<Text> {
  claim notes_every_doubt(result, source)
  claim result.size == source.quotes.markets.sum(market => market.doubts.size)

  notes = source.quotes.markets.flat_map(market => {
    market.doubts.map(doubt => (doubt.line, wording(source, market, doubt)))
  })

  prove every market in source.quotes.markets {
    every doubt in market.doubts { notes.has((doubt.line, wording(source, market, doubt))) }
  }

  notes.sorted_by(note => note.0).map(note => note.1)
}

// Returns the notes of doubt about one of a plot's markets. Those that it has kept from before it
// was redrawn come first.
pub fn about(source: Source, market: Market) -> List<Text> {
  claim every doubt in market.doubts { result.has(wording(source, market, doubt)) }

  kept =
    source.quotes.notes.filter(note => doubted_name(note) is some(name) and market.is_named(name))
  kept + market.doubts.map(doubt => wording(source, market, doubt))
}

// Returns the market in a note that `wording` wrote, and none for any other note. It's read from
// the end, since a file's name can have a colon, and a market's can't.
fn doubted_name(note: Str) -> Str? {
  if not note.ends_with(advice) { return none }
  (place, _) = note.cut_last(':')
  line_and_name = try place.cut_last(':').1
  line_and_name.cut_text(", ").1
}

fn wording(source: Source, market: Market, doubt: Doubt) -> Text {
  precision = source.quotes.precision
  "{source.name}:{doubt.line}, {market.name}: {precision.show(doubt.outer)} is written after "
    + "{precision.show(doubt.inner)}, {advice}"
}
