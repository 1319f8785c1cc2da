// Keeps the warnings about digits out of order on record, since a redrawn plot is sorted.
import ./survey { Market, Source }
import ./wording

pub spec fn notes_every_doubt(notes: [Text], source: Source) -> Bool {
  every market in source.quotes.markets {
    every doubt in market.doubts { notes.has(wording.doubt(source, market, doubt)) }
  }
}

pub proof fn more_notes_keep_doubts(few: [Text], more: [Text], source: Source) {
  require notes_every_doubt(few, source), every note in few { more.has(note) }
  claim notes_every_doubt(more, source)
}

// Returns a note for each doubt, by line, and on one line from left to right.
pub fn describe(source: Source) -> List<Text> {
  claim notes_every_doubt(result, source)
  claim result.size == source.quotes.markets.sum(market => market.doubts.size)

  notes = source.quotes.markets.flat_map(market => {
    market.doubts.map(doubt => (doubt.line, wording.doubt(source, market, doubt)))
  })

  prove every market in source.quotes.markets {
    every doubt in market.doubts {
      notes.has((doubt.line, wording.doubt(source, market, doubt)))
    }
  }

  notes.sorted_by(note => note.0).map(note => note.1)
}

// Returns the notes for one market's doubts.
pub fn describe_market(source: Source, market: Market) -> List<Text> {
  claim every doubt in market.doubts { result.has(wording.doubt(source, market, doubt)) }

  market.doubts.map(doubt => wording.doubt(source, market, doubt))
}

// Returns the doubts that a redrawn plot has kept as notes about one of its markets.
pub fn kept_about(source: Source, market: Market) -> List<Text> {
  source.quotes.notes.filter(note => {
    wording.doubted_name(note) is some(name) and market.is_named(name)
  })
}
