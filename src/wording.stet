// The words of the notes on doubts and cuts, and how they're read back.
//
// A redrawn plot keeps these notes as text, and `trend --csv` finds its remarks by their words. So
// plots that people have saved depend on them. If you reword a note, keep reading the old words
// too.
import ./price { Precision, Price }
import ./survey { Doubt, Market, Source }

part proofs/wording

// ---- Doubts
//
//   okra.txt:3, Makola: 42 is written after 47, so one of them may belong on another row.

// The warning that a doubt comes from ends with this too.
pub const advice = "one of them may belong on another row"

const doubt_ending = "so {advice}."

pub fn doubt(source: Source, market: Market, found: Doubt) -> Text {
  precision = source.quotes.precision
  "{source.name}:{found.line}, {market.name}: {precision.show(found.outer)} is written after "
    + "{precision.show(found.inner)}, {doubt_ending}"
}

// Returns the market in a note that `doubt` wrote, and none for any other note. It's read from the
// end, since a file's name can have a colon, and a market's can't.
pub fn doubted_name(note: Str) -> Str? {
  if not note.ends_with(doubt_ending) { return none }
  (place, _) = note.cut_last(':')
  line_and_name = try place.cut_last(':').1
  line_and_name.cut_text(", ").1
}

// ---- Cuts
//
// Each plot that's cut gets a summary, and then lines of changes for each market.
//
//   Cutting fine.txt from steps of 0.1 to steps of 1 changes 3 of its 4 prices.
//   fine.txt, Makola: 44.8 to 44, 44.9 to 44 (2 times)

const summary_opening = "Cutting "
const becomes = "to"
const repeats_ending = "times)"

// A line of changes as it's read back, with the two prices of each. `place` is before the colon.
pub data CutLine { place: Str, changes: List<(Price, Price)> }

pub fn summary(source: Source, coarser: Precision, changed: Int) -> Text {
  prices = source.quotes.size().with_noun("price", "prices")
  counted = if source.is_partial { "the {prices} chosen from it" } else { "its {prices}" }
  "{summary_start(source.name)} {source.quotes.precision} to steps of {coarser} "
    + "changes {changed} of {counted}."
}

fn summary_start(file: Str) -> Text { "{summary_opening}{file} from steps of" }

pub fn is_summary(note: Str) -> Bool { note.starts_with(summary_opening) and note.ends_with(".") }

pub fn cut_line(start: Str, changes: [Text]) -> Text {
  claim result.starts_with(start) and every one in changes { result.contains(one) }

  proof joined_contains_each(start, changes, ", ")
  "{start}{changes.join(", ")}"
}

// Reads what `cut_line` wrote, and skips any other words among the changes. It's cut at the last
// colon, since a file's name can have one, and a market's can't.
pub fn read_cut_line(note: Str) -> CutLine? {
  (place, listed) = note.cut_last(':')
  CutLine { place, changes: (try listed).split(',').filter_map(read_change) }
}

// The start of a line of changes.
pub fn heading(source: Source, market: Market) -> Text { "{source.name}, {market.name}: " }

// Whether the line's `heading` names this market. The file's name and the market's can both have
// commas, so the summary above it says where the file's ends. Without one, any comma may.
pub fn CutLine.is_about(self, market: Market, summary_above: Str) -> Bool {
  pieces = @place.split_text(", ")
  readings = List.filled_by(pieces.size - 1, at => {
    (pieces[..=at].join(", "), pieces[at + 1..].join(", "))
  })

  for (file, name) in readings {
    if summary_above.starts_with(survey.tidy(summary_start(file))) { return market.is_named(name) }
  }

  readings.any(((_, name)) => market.is_named(name))
}

pub fn change(source: Source, coarser: Precision, quote: Price, times: Int) -> Text {
  repeats = if times > 1 { " ({times} {repeats_ending}" } else { "" }
  "{source.quotes.precision.show(quote)} {becomes} {coarser.show(coarser.cut(quote))}{repeats}"
}

// Returns the two prices that `change` wrote.
fn read_change(text: Str) -> (Price, Price)? {
  words = text.words().list()
  is_repeated = words.size == 5 and words[4] == repeats_ending
  if not (words.size == 3 or is_repeated) or words[1] != becomes { return none }
  (try price.parse(words[0]), try price.parse(words[2]))
}
