// A plot as it's written, line by line. The reader module works out what it means.
import ./dates { Dates }
import ./findings { Findings, Mistake }
import ./key { Key }
import ./leaves
import ./price { Digit, Price }
import ./split
import ./survey

// A line that stands for some empty rows.
pub const gap = "..."

const decimal_digits = ascii_set("0123456789")

// `leaves` has a list for each market, nearest the stem first.
pub data Row { line: Int, stem: Size, mark: Text, leaves: List<List<Digit>> }

pub fn Row.label(self) -> Text { "`{@stem}{@mark}`" }

pub table End | label: Str {
  low         | "LO"
  high        | "HI"
}

// Refuses Low and High, since they may only repeat a price that's on the rows.
fn end_named(word: Str) -> End? {
  match word.lower_ascii() {
    "lo" => :low
    "hi" => :high
    "low" | "high" => fail Mistake {
      message: "`{word}` is unclear: write `LO` or `HI` for a further quote, and `Note:` for a summary",
    }
    else => none
  }
}

// A line of prices that are written in full, apart from the rows. It has a list for each market.
pub data Extremes { line: Int, end: End, prices: List<List<Price>> }

pub data Sheet {
  title: Text = "",
  dates: Dates = Dates.unknown(),
  key: Key? = none,
  is_sorted: Bool = true,  // whether the leaves are meant to grow away from the stem
  notes: List<Text> = [],
  has_heading: Bool = false,
  names: List<Text> = [],  // The heading decides whether there are one or two, or else the key.
  rows: List<Row> = [],
  extremes: List<Extremes> = [],
}

// Whether each row has leaves for each market, and for no other.
pub spec fn Sheet.has_even_rows(self) -> Bool {
  @names.size <= 2 and every row in @rows { 1 <= row.leaves.size == @names.size }
}

// Whether the stems are in the column where a heading shows them, or else where the key does.
spec fn Sheet.has_known_columns(self) -> Bool {
  if not @has_heading and @key is some(found) {
    every row in @rows { row.leaves.size == found.bar_count() }
  }
}

// Whether there's a market for each of the key's bars, if the markets are known and have no
// heading.
spec fn Sheet.has_names_for_key(self) -> Bool {
  if not @has_heading and @key is some(found) {
    @names.size == 0 or @names.size == found.bar_count()
  }
}

// The lines of the form "Name: value".
type Setting = title | date | key | order | note

// A line with a bar, which is a heading, a row or a row of extremes.
type BarLine { line: Int, text: Text }

// A sheet whose lines with bars are still to be read. They have to match the key, which may come
// after them.
type Draft {
  sheet: Sheet = Sheet {},
  settings_seen: List<Setting> = [],
  bar_lines: List<BarLine> = [],
}

// Whether the key has been read, if its line has been seen.
spec fn Draft.has_seen_key(self) -> Bool { @sheet.key is not none or not @settings_seen.has(:key) }

// Reads every line that it can, and adds a finding for each of the others.
pub fn read(text: Str, edit findings: Findings) -> Sheet {
  claim result.names.size >= 1 and result.has_even_rows() and result.has_known_columns()
  claim result.key is not none or findings.has_errors()
  claim findings.error_count() >= (old findings).error_count()

  draft = read_draft(text, edit findings)
  var sheet = take draft.sheet
  for bar_line in draft.bar_lines {
    invariant findings.error_count() >= (old findings).error_count()

    sheet.read_bar_line(bar_line.line, bar_line.text) catch mistake {
      findings.add_error(bar_line.line, mistake.message)
    }
  }

  if sheet.names.is_empty() { sheet.names = [survey.unnamed] }
  sheet
}

fn read_draft(text: Str, edit findings: Findings) -> Draft {
  claim result.sheet.names.is_empty() and result.sheet.rows.is_empty()
  claim result.sheet.key is not none or findings.has_errors()
  claim findings.error_count() >= (old findings).error_count()

  var draft = Draft {}
  unified = survey.unify_line_breaks(text)
  for index, line in unified.lines() {
    invariant findings.error_count() >= (old findings).error_count()
    invariant draft.has_seen_key() or findings.has_errors()

    draft.read_line(index + 1, survey.tidy(line)) catch mistake {
      findings.add_error(index + 1, mistake.message)
    }
  }

  if not draft.settings_seen.has(:key) {
    findings.add_error(none, "there's no key, such as `Key: 4 | 5 = 4.5 cedis`")
  }

  draft
}

fn Draft.read_line(edit self, line: Int, take text: Text) {
  claim @sheet.names == old @sheet.names and @sheet.rows == old @sheet.rows
  claim if succeeds and (old self).has_seen_key() { @has_seen_key() }

  if text.is_empty() or text == gap or text.starts_with("#") { return }
  if not survey.is_printable(text) {
    fail Mistake { message: "this line has a control character in it" }
  }

  (before_colon, after_colon) = text.cut(':')
  name = before_colon.trim()
  if after_colon is some(value) and Setting.from_name(name.lower_ascii()) is some(setting) {
    @read_setting(setting, value.trim())
  } else if after_colon is some(listed) and end_named(name) is some(end) {
    @sheet.extremes.push(Extremes { line, end, prices: [read_prices(listed)] })
  } else if text.has('|') {
    @bar_lines.push(BarLine { line, text })
  } else {
    fail Mistake { message: "expected a row such as `4 | 0 2 5`, or a line such as `Key: …`" }
  }
}

fn Draft.read_setting(edit self, setting: Setting, value: Str) {
  if setting != :note and @settings_seen.has(setting) {
    fail Mistake { message: "this is a second {setting.name}: give each plot its own file" }
  }

  _ = @settings_seen.push_unique(setting)
  match setting {
    :title => @sheet.title = value
    :date => @sheet.dates = dates.read(value)
    :key => @sheet.key = key.read(value)
    :order => @sheet.is_sorted = match value.lower_ascii() {
      "sorted" => true
      "unsorted" => false
      else => fail Mistake { message: "the order is either `sorted` or `unsorted`" }
    }
    :note => @sheet.notes.push(value)
  }
}

// A line that has been split at its bars. It has a cell for each bar, and so for each market.
type Columns { center: Str, cells: List<Str>, end: End? } where 1 <= cells.size <= 2

// Too many bars, `Low` and `High` are refused here, before the line is compared with the key or the
// heading. So `95 | High |` gets the advice on `High`, however many bars the plot's rows need.
fn split_columns(text: Str) -> Columns {
  var cells = text.split('|').map(cell => cell.trim())
  if cells.size > 3 {
    fail Mistake { message: "a row has one bar, or two if it's back to back" }
  }

  center = cells.remove(cells.size - 2)
  Columns { center, cells, end: end_named(center) }
}

// Bare bars may stand at the top, but they don't show which column has the stems.
fn Columns.is_bare(self) -> Bool { @center.is_empty() and @cells.all(cell => cell.is_empty()) }

fn Columns.is_heading(self) -> Bool { @center.lower_ascii() is "" | "stem" and not @is_bare() }

fn Columns.default_names(self) -> List<Text> {
  if @cells.size == 1 { [survey.unnamed] } else { ["Left", "Right"] }
}

fn Sheet.read_bar_line(edit self, line: Int, text: Str) {
  claim if (old self).has_even_rows() { @has_even_rows() }
  claim if (old self).has_known_columns() and (old self).has_names_for_key() {
    @has_known_columns() and @has_names_for_key()
  }

  claim @key == old @key

  columns = split_columns(text)
  if @names.is_empty() { @read_top(line, columns) } else { @read_quotes(line, columns) }
}

// The top line names the markets. If it doesn't match the key, the next line takes its place.
fn Sheet.read_top(edit self, line: Int, columns: Columns) {
  if columns.is_heading() { return @read_heading(columns) }
  if @key is some(found) { @check_bars(columns, found.bar_count()) }
  @names = columns.default_names()
  if not columns.is_bare() { @read_quotes(line, columns) }
}

fn Sheet.read_heading(edit self, columns: Columns) {
  @has_heading = true
  @names = columns.default_names()
  for at, cell in columns.cells {
    is_caption = not columns.center.is_empty() and cell.lower_ascii() is "leaf" | "leaves"
    if not cell.is_empty() and not is_caption { @names[at] = survey.read_name(cell) }
  }

  if @names is [left, right] and survey.name_key(left) == survey.name_key(right) {
    fail Mistake { message: "both markets are called {left}" }
  }
}

// Reads a row of leaves or of extremes, once the markets are known.
fn Sheet.read_quotes(edit self, line: Int, columns: Columns) {
  @check_bars(columns, @names.size)
  match columns.end {
    some(end) => @extremes.push(Extremes { line, end, prices: columns.cells.map(read_prices) })
    none => @read_row(line, columns.center, columns.cells)
  }
}

fn Sheet.check_bars(self, columns: Columns, needed: Int) {
  if columns.cells.size == needed { return }
  var message = "every row of this plot needs {needed.with_noun("bar", "bars")}"
  if not @has_heading and @key is not none {
    message += ", like its key: make them match, or add a heading"
  }

  fail Mistake { message }
}

fn Sheet.read_row(edit self, line: Int, center: Str, cells: [Str]) {
  require 1 <= cells.size <= 2

  // One row is added, whose leaves are each cell's own. Of two cells, the first is on the left.
  claim if fails {
    @rows == old @rows
  } else {
    @rows.last() is some(row)
      and @rows == old @rows + [row]
      and row.leaves.size == cells.size
      and every at, cell in cells {
        leaves.read(cell, if at < cells.size - 1 { :left } else { :right }) == row.leaves[at]
      }
  }

  (stem, mark) = @read_label(center)
    else fail Mistake { message: "expected a stem, but found `{center}`" }
  var row = Row { line, stem, mark, leaves: [] }
  for at, side in leaves.sides(cells.size) {
    digits = leaves.read(cells[at], side)
      else fail Mistake { message: "leaves are single digits, but found `{cells[at]}`" }
    row.leaves.push(digits)
  }

  @rows.push(row)
}

// Reads a stem and its mark, such as "4*". A mark by itself continues the stem above it.
fn Sheet.read_label(self, label: Str) -> (Size, Text)? {
  digit_count = label.bytes.skip(0, decimal_digits)
  mark = label[digit_count..].trim()
  if label.is_empty() or not split.is_mark(mark) { return none }
  if digit_count == 0 { return ((try @rows.last()).stem, mark) }
  (try Size.of(try label[..digit_count].to_u64()), mark)
}

// A comma between prices needs a space after it, so that 1,250 isn't read as two of them.
fn read_prices(cell: Str) -> List<Price> {
  cell.words().map(word => price.read(word.trim_suffix(",")))
}
