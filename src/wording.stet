// The words of the notes on doubts and cuts, and how they're read back.
//
// A redrawn plot keeps these notes as text, and `trend --csv` finds its remarks by their words. So
// plots that people have saved depend on them. If you reword a note, keep reading the old words
// too.
import ./survey { Doubt, Market, Source }

// ---- Doubts
//
//   okra.txt:3, Makola: 42 is written after 47, so one of them may belong on another row.

// The warning that a doubt comes from ends with this too.
pub const advice = "one of them may belong on another row"

const doubt_ending = "so {advice}."

pub fn doubt(source: Source, market: Market, found: Doubt) -> Text {
  precision = source.quotes.precision
  "{source.name}:{found.line}, {market.name}: {precision.show(found.outer)} is written after "
    + "{precision.show(found.inner)}, {doubt_ending}"
}

// Returns the market in a note that `doubt` wrote, and none for any other note. It's read from the
// end, since a file's name can have a colon, and a market's can't.
pub fn doubted_name(note: Str) -> Str? {
  if not note.ends_with(doubt_ending) { return none }
  (place, _) = note.cut_last(':')
  line_and_name = try place.cut_last(':').1
  line_and_name.cut_text(", ").1
}
