// Draws a plot as text.
import unicode
import ./findings { Findings }
import ./key { Key }
import ./layout { Layout }
import ./leaves
import ./price { Precision, Price }
import ./reader
import ./sheet { End }
import ./split
import ./survey { Survey }

// A line of a plot. Its cells are one for each market, and a gap has none.
type Line { center: Text, cells: List<Text> }

pub fn draw(quotes: Survey, plan: Layout) -> Text {
  require 1 <= quotes.markets.size <= 2
  proved require plan.holds_exactly(quotes)
  claim reads_back(result, quotes)

  var text = ""
  if not quotes.title.is_empty() { text += "Title: {quotes.title}\n" }
  if not quotes.dates.known.is_empty() { text += "Date: {quotes.dates}\n" }
  is_back_to_back = quotes.markets.size == 2
  example =
    Key { precision: quotes.precision, unit: quotes.unit, is_back_to_back }.write(plan.rows[0].stem)
  text += "Key: {example}\n\n{align(body(quotes, plan))}{quotes.footnotes()}"

  if not reads_back(text, quotes) { panic("the plot that was drawn doesn't read back the same") }

  text
}

// Whether `text` is a faultless plot of just these prices, each in its market as many times, with
// the same precision, unit, title, dates and notes. A note can name a file, whose spacing isn't
// kept.
fn reads_back(text: Str, quotes: Survey) -> Bool {
  var findings = Findings()
  found = reader.read(text, edit findings) else return false
  markets = quotes.markets.map(market => market.sorted())
  notes = quotes.notes.map(note => survey.tidy(note))
  findings.all.is_empty() and found == Survey { ..quotes, markets, notes }
}

fn body(quotes: Survey, plan: Layout) -> List<Line> {
  var lines = List<Line>()
  names = quotes.markets.map(market => market.name)
  if names != [survey.unnamed] { lines.push(Line { center: "", cells: names }) }
  if extremes_line(:low, plan.low, quotes.precision) is some(line) { lines.push(line) }

  marks = split.usual_marks(plan.split)
  for row in plan.rows {
    if row.follows_gap { lines.push(Line { center: sheet.gap, cells: [] }) }
    digits = row.leaves.map(side => side.map(leaf => "{leaf}"))
    lines.push(outward_line("{row.stem}{marks[row.part]}", digits))
  }

  if extremes_line(:high, plan.high, quotes.precision) is some(line) { lines.push(line) }
  lines
}

fn extremes_line(end: End, sides: [List<Price>], precision: Precision) -> Line? {
  if sides.all(prices => prices.is_empty()) { return none }
  outward_line(end.label, sides.map(prices => prices.map(quote => precision.show(quote))))
}

// Puts each side's first word nearest the center.
fn outward_line(center: Str, words: [List<Text>]) -> Line {
  require 1 <= words.size <= 2
  claim result.center == center and result.cells.size == words.size
  claim result.cells[words.size - 1] == words[words.size - 1].join(" ")
  claim if words.size == 2 { result.cells[0] == words[0].reversed().join(" ") }

  var cells = List<Text>()
  for at, side in leaves.sides(words.size) {
    cells.push(match side {
      :left => words[at].reversed().join(" ")
      :right => words[at].join(" ")
    })
  }

  Line { center, cells }
}

fn align(lines: [Line]) -> Text {
  var left_width = 0, center_width = 0
  for line in lines {
    center_width = max(center_width, line.center.size)
    if line.cells is [left, _] {
      left_width = max(left_width, unicode.display_width("{left} | "))
    }
  }

  var text = ""
  for line in lines {
    before = if line.cells is [left, _] { "{left} | " } else { "" }
    after = if line.cells.last() is some(right) { " | {right}" } else { "" }
    center = line.center.pad_start(center_width)
    text += "{unicode.pad_start(before, left_width)}{center}{after.trim_end()}\n"
  }

  text
}
