// Keeps the warnings about digits out of order on record, since a redrawn plot is sorted.
import ./survey { Doubt, Market, Source }

pub spec fn notes_every_doubt(notes: [Text], source: Source) -> Bool {
  every market in source.quotes.markets {
    every doubt in market.doubts { notes.has(wording(source, market, doubt)) }
  }
}

pub proof fn more_notes_keep_doubts(few: [Text], more: [Text], source: Source) {
  require notes_every_doubt(few, source), every note in few { more.has(note) }
  claim notes_every_doubt(more, source)
}

// Returns a note for each doubt, by line, and on one line from left to right.
pub fn describe(source: Source) -> List<Text> {
  claim notes_every_doubt(result, source)
  claim result.size == source.quotes.markets.sum(market => market.doubts.size)

  notes = source.quotes.markets.flat_map(market => {
    market.doubts.map(doubt => (doubt.line, wording(source, market, doubt)))
  })

  prove every market in source.quotes.markets {
    every doubt in market.doubts { notes.has((doubt.line, wording(source, market, doubt))) }
  }

  notes.sorted_by(note => note.0).map(note => note.1)
}

fn wording(source: Source, market: Market, doubt: Doubt) -> Text {
  precision = source.quotes.precision
  "{source.name}:{doubt.line}, {market.name}: {precision.show(doubt.outer)} is written after "
    + "{precision.show(doubt.inner)}, so one of them may belong on another row."
}
