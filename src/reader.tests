import ./helpers { line_breaks, market_of, precision_of }
import ./models/collector { Collected, Slip, Stall, Style }

const one_sided = "1 | 0 = 10"
const two_sided = "2 | 1 | 0 = 12 and 10"

// The key goes last, so that findings count lines from the first row.
fn with_key(rows: Str, example: Str = one_sided) -> Text { "{rows}\nKey: {example}" }

fn markets_in(rows: Str, example: Str = one_sided) -> List<Market> {
  var findings = Findings()
  found = read(with_key(rows, example), edit findings) else panic("the plot was refused")
  found.markets
}

fn findings_in(text: Str) -> List<Text> {
  var findings = Findings()
  found = read(text, edit findings)
  expect (found is none) == findings.has_errors()
  findings.describe("p")
}

fn findings_for(rows: Str, example: Str = one_sided) -> List<Text> {
  findings_in(with_key(rows, example))
}

// ---- Whole plots

test "a back-to-back plot is read with all that it says" {
  text = """
    # Collected on Monday
    Title: Tomatoes
    Key: 2 | 4 | 5 = 4.2 and 4.5 cedis

    Makola |   | Kejetia
       988 | 3 |
           | 4 | 0 5
     3 1 0 | 6 | 2
    Note: It rained.
    """
  var findings = Findings()
  expect read(text, edit findings) == Survey {
    title: "Tomatoes",
    unit: "cedis",
    precision: precision_of("0.1"),
    markets: [market_of("Makola", "3.8 3.8 3.9 6.0 6.1 6.3"), market_of("Kejetia", "4.0 4.5 6.2")],
    notes: ["It rained."],
  }
}

fn Collected.market(self, name: Str, stall: Stall) -> Market {
  var all = List<Int>()
  for steps in stall.low { all.push(steps) }
  for steps in stall.on_rows { all.push(steps) }
  for steps in stall.high { all.push(steps) }
  market_of(name, all.sorted().map(steps => @price_text(steps)).join(" "))
}

test "a plot in any notation gives back what was collected" (plot: Collected) {
  var expected = [plot.market("Wa", plot.right)].list()
  if plot.left is some(stall) { expected.insert(0, plot.market("Ho", stall)) }
  var findings = Findings()
  expect read(plot.written(), edit findings)?.markets == expected
  expect findings.all == []
}

// ---- Lines

test "a word processor's spaces and line endings are accepted" {
  expect markets_in("\u{feff}3\t|\u{a0}1 2\r\n4 | 0\r") == [market_of("Unnamed", "31 32 40")]
}

test "a row after a word processor's line break isn't taken for part of the line above" {
  expect markets_in("Title: Okra\u{b}4 | 1 2\n5 | 6") == [market_of("Unnamed", "41 42 56")]
}

test "any line of a plot can end with any kind of line break" {
  lines = [
    "Title: Okra",
    "LO: 2",
    "# a",
    "4 |",
    "5 | 1",
    "Note: b",
    "6 | 2",
    "Key: 1 | 0 = 10 a tin",
    "HI: 95",
  ]
  at = each(1..lines.size)
  text = lines[..at].join("\n") + each(line_breaks()) + lines[at..].join("\n")
  var findings = Findings()
  expect read(text, edit findings) == Survey {
    title: "Okra",
    unit: "a tin",
    precision: precision_of("1"),
    markets: [market_of("Unnamed", "2 51 62 95")],
    notes: ["b"],
  }
}

test "no line is skipped in silence" {
  expect findings_for("1 | 3 | 2\n4 | 5\n| | 6\n| 5 | 1 O\n6 7 8\n|||\n| 7 | \u{1b}", two_sided)
    == [
      "p:2: error: every row of this plot needs 2 bars, like its key: make them match, or add a heading",
      "p:3: error: expected a stem, but found ``",
      "p:4: error: leaves are single digits, but found `1 O`",
      "p:5: error: expected a row such as `4 | 0 2 5`, or a line such as `Key: …`",
      "p:6: error: a row has one bar, or two if it's back to back",
      "p:7: error: this line has a control character in it",
    ]
}

test "digits aren't dropped as part of a gap or a comment" {
  expect findings_for("4 | 1\n" + each("... 5 | 2", "5 | 2 # late")) is [finding]
    and finding.starts_with("p:2: error: ")
}

test "findings come in the order of their lines, however those end" {
  found = findings_in(["4L | 7", "4H | x", "5L | 9"].join(each("\n", "\r\n", "\r")))
  expect found.map(finding => finding.cut(' ').0) == ["p:", "p:1:", "p:2:", "p:3:"]
}

// ---- The key

test "a plot needs exactly one key" {
  expect findings_in("4 | 0") == ["p: error: there's no key, such as `Key: 4 | 5 = 4.5 cedis`"]
  expect findings_for("Key: 1 | 0 = 1")
    == ["p:2: error: this is a second key: give each plot its own file"]
}

test "a key's unit doesn't swallow rows, digits or a second key" {
  expect markets_in("# old line endings\r4 | 1\r5 | 2") == [market_of("Unnamed", "41 52")]
  text = each("Key: 0 | 5 = 5\u{202f}000", "Key: 4 | 5 = 4.5 and 3 | 4 = 43")
  expect findings_in(text) is [finding] and finding.starts_with("p:1: error: ")
}

test "a stem can be too large" {
  expect markets_in("9999999999 | 9") == [market_of("Unnamed", "99999999999")]
  expect findings_for("10000000000 | 0")
    == ["p:1: error: this row's prices would have more than 11 digits"]
}

// ---- Dates

fn dates_in(rows: Str) -> Text {
  var findings = Findings()
  found = read(with_key(rows), edit findings) else panic("the plot was refused")
  "{found.dates}"
}

test "a plot's dates may be on any line, and are unknown without one" {
  expect dates_in(each("\u{feff}Date: 2026-12-08\n4 | 1", "4 | 1\nDATE :\u{a0}2026-12-08"))
    == "2026-12-08"
  expect dates_in("Date: unknown, 2026-12-08\n4 | 1") == "2026-12-08, unknown"
  expect dates_in(each("4 | 1", "# Date: 2026-12-08", "Note: Date: 2026-12-08")) == "unknown"
}

test "a bad date, or a second line of them, is an error" {
  wrong = each("2026-02-30", "8/12/2026", "")
  expect findings_for("4 | 1\nDate: {wrong}")
    == ["p:2: error: `{wrong}` isn't a date such as 2026-12-08, or `unknown`"]
  expect findings_for("Date: 2026-12-08\nDate: 2026-12-09\n4 | 1")
    == ["p:2: error: this is a second date: give each plot its own file"]
}

// ---- The heading, and the bars on each row

test "markets needn't be named" {
  expect markets_in(each("", "Stem | Leaf\n") + "0 | 07") == [market_of("Unnamed", "0 7")]
  expect markets_in("21 | 3 |", two_sided) == [market_of("Left", "31 32"), market_of("Right", "")]
}

test "a first row that lost its stem isn't taken for a heading" {
  expect findings_for("| 1 2\n4 | 0")[0].starts_with("p:1: error: `1 2` can't name a market")
}

test "two markets need two names" {
  expect findings_for("Ho | | HO") == ["p:1: error: both markets are called Ho"]
}

test "a heading's cell is only a caption when the center says Stem" {
  expect markets_in("Leaves | stem | Leaves\n1 | 4 |").map(market => market.name)
    == ["Left", "Right"]
  expect markets_in("| Leaf\n4 | 1") == [market_of("Leaf", "41")]
}

type Ruled { has_two_bars: Bool, is_extreme: Bool }
type RuledRows = List<Ruled> where it.size <= 8

test "a row is refused just when its bars differ from the heading's, or else the key's" (
  rows: RuledRows,
  key_place: u8,
) {
  key_line = each("Key: 4 | 5 = 45", "Key: 2 | 4 | 5 = 42 and 45")
  top = each("", "|", "| |", "| Wa", "Stem | Leaf", "Ho | | Wa", "| | Wa")
  is_heading = top.bytes.any(byte => byte.is_letter())
  bars = if is_heading { top.count("|") } else { key_line.count("|") }

  var lines: List<Text> = [top]
  for stem, row in rows {
    right = if row.is_extreme { "HI | 95" } else { "{stem} | 5" }
    lines.push(if row.has_two_bars { "| {right}" } else { "{right}" })
  }

  lines.insert(Int(key_place) % (lines.size + 1), key_line)
  needs = "every row of this plot needs {bars.with_noun("bar", "bars")}"
  advice = if is_heading { "" } else { ", like its key: make them match, or add a heading" }
  var expected = List<Text>()
  for at, line in lines {
    if line.has('|') and line != key_line and line.count("|") != bars {
      expected.push("p:{at + 1}: error: {needs}{advice}")
    }
  }

  expect findings_in(lines.join("\n")) == expected
}

// ---- Split rows

fn wrong_row(line: Int, leaf: Str, range: Str) -> Text {
  "p:{line}: error: the {leaf} is on the wrong row: this one holds leaves {range}"
}

test "halves are read and checked in each notation" {
  (low, high) = each(("L", "H"), ("l", "h"), ("*", "."), ("", "*"), (" -", " +"), ("", ""))
  expect markets_in("3{high} | 9\n4{low} | 0 4\n4{high} | 5\n5{low} | 1")
    == [market_of("Unnamed", "39 40 44 45 51")]
  expect findings_for("| 3{high} | 9\n5 0 | 4{low} | 0\n| 4{high} | 4 5\n| 5{low} | 1", two_sided)
    == [
      wrong_row(2, "5 on the left", "0 to 4 of stem 4"),
      wrong_row(3, "4 on the right", "5 to 9 of stem 4"),
    ]
}

test "in fifths, each digit is accepted on just one row" {
  labels = each("4* 4t 4f 4s 4.", "4* t f s 4.", "4 4 4 4 4").words().list()
  (row, leaf) = (each(0..5), each(0..10))
  text = List.filled_by(5, at => "{labels[at]} | " + if at == row { "{leaf}" } else { "" })
  if ["01", "23", "45", "67", "89"][row].contains("{leaf}") {
    expect markets_in(text.join("\n")) == [market_of("Unnamed", "4{leaf}")]
  } else {
    expect findings_for(text.join("\n"))
      == [wrong_row(row + 1, "{leaf} on the right", "{row * 2} to {row * 2 + 1} of stem 4")]
  }
}

test "a mark by itself continues the stem just above it" {
  expect markets_in("3L | 1\nH | 6\n4L | 2\nH | 7") == [market_of("Unnamed", "31 36 42 47")]
}

test "a marked plot is accepted with any two of its rows, and no others" {
  style = each(Style.all.filter(style => style is not :twice | :five_times))
  prices = [each(40..50), each(50..60)]
  marks = style.marks.words().map(mark => mark.replace("_", ""))
  rows = prices.map(steps => "{steps / 10}{marks[steps % 10 / style.width]} | {steps % 10}")
  expect findings_for(rows.join("\n")) == []
}

test "a plot whose rows are all starred may hold the upper halves" {
  expect findings_for("4* | 5 6 8") == []
  expect findings_for("4* | 2 7") == [wrong_row(1, "7 on the right", "0 to 4 of stem 4")]
  expect findings_for("4* | 7\n4. | 8") == [wrong_row(1, "7 on the right", "0 to 4 of stem 4")]
}

test "a short unmarked plot may be part of a split into fifths" {
  expect findings_for(each("4 | 6\n4 | 8\n5 | 0\n5 | 3", "4 | 2\n4 | 4\n4 | 7")) == []
}

test "a short unmarked plot is read as halves if fifths fit no better" {
  expect findings_for("4 | 0\n4 | 1") == [wrong_row(2, "1 on the right", "5 to 9 of stem 4")]
}

test "unmarked rows have to show how they're split" {
  expect findings_for("3 | 1\n4 | 1\n4 | 7\n5 | 2\n6 | 2") is [finding]
    and finding.starts_with("p:3: error: stem 4 is repeated, but")
}

test "rows go upward, in one notation" {
  expect findings_for("5 | 1\n4 | 1") == ["p:2: error: row `4` can't follow row `5`"]
  expect findings_for("4H | 5\n4H | 6") == ["p:2: error: row `4H` can't follow row `4H`"]
  expect findings_for("4L | 1\n4. | 6")
    == ["p:2: error: row `4.` isn't marked like the rows above it"]
  expect findings_for("t | 2\n4x | 1")
    == ["p:1: error: expected a stem, but found `t`", "p:2: error: expected a stem, but found `4x`"]
}

test "a stray digit is pointed out on its own line, unless that row can hold it" (
  plot: Collected,
  slip: Slip,
) {
  is_left = slip.is_left and plot.left is not none
  width = plot.style.width
  (leaf, lowest) = (slip.quote % 10, slip.on % 10 / width * width)
  side = if is_left { "left" } else { "right" }
  range = "{lowest} to {lowest + width - 1} of stem {slip.on / 10}"
  expect findings_in(plot.written(Slip { ..slip, is_left }))
    == if lowest <= leaf < lowest + width {
      []
    } else {
      [wrong_row(4 + (slip.on - 20) / width, "{leaf} on the {side}", range)]
    }
}

// ---- Digits out of order

test "a leaf out of order gets a warning, unless the plot says that it's unsorted" {
  rows = "3 1 | 4 | 5 8 0\n1 2 | 5 | 1 1"
  advice = "one of them may belong on another row"
  expect findings_for(rows, two_sided) == [
    "p:1: warning: reading outward on the right, 0 comes after 8: {advice}",
    "p:2: warning: reading outward on the left, 1 comes after 2: {advice}",
  ]
  expect markets_in(rows, two_sided) == [
    Market {
      ..market_of("Left", "41 43 51 52"),
      doubts: [Doubt { line: 2, inner: price.read("52"), outer: price.read("51") }],
    },
    Market {
      ..market_of("Right", "40 45 48 51 51"),
      doubts: [Doubt { line: 1, inner: price.read("48"), outer: price.read("40") }],
    },
  ]
  expect findings_for("{rows}\nOrder: unsorted", two_sided) == []
  expect findings_for("Order: any") == ["p:1: error: the order is either `sorted` or `unsorted`"]
}

test "a plot that says it's sorted is checked for order" {
  expect findings_for("4 | 8 0\nOrder: sorted") is [finding]
    and finding.starts_with("p:1: warning: ")
}

// ---- Extremes

test "extremes join their own market's prices" {
  expect markets_in("2 | LO |\n1 | 4 | 5\n| hi | 120, 120 95", two_sided)
    == [market_of("Left", "2 41"), market_of("Right", "45 95 120 120")]
  expect markets_in("Lo: 2\n| Ho\n4 | 5\nHI: 95, 120") == [market_of("Ho", "2 45 95 120")]
  expect markets_in("HI: 95") == [market_of("Unnamed", "95")]
}

test "an extreme has to lie beyond its market's rows" {
  expect findings_for("LO | 50\n4 | 5 8\nHI | 12 48") == [
    "p:1: error: LO price 50 is above this market's 45",
    "p:3: error: HI price 12 is below this market's 48",
  ]
  expect findings_for("LO | 50\nHI | 12") == ["p:2: error: HI price 12 is below this market's 50"]
}

test "an extreme may equal the nearest price on the rows" {
  expect markets_in("LO: 45\n4 | 5 8\nHI: 48") == [market_of("Unnamed", "45 45 48 48")]
}

test "an extreme is never guessed at" {
  expect findings_for("HI | 95.5")
    == ["p:1: error: HI price 95.5 is finer than the key's steps of 1"]
  expect findings_for("HI | 1,250") == ["p:1: error: `1,250` {price.refusal}"]
  expect findings_for("1 | 4 | 5\nHI: 120", two_sided)
    == ["p:2: error: put these on their market's side, as in `95 | HI |`"]
}

fn in_mixed_case(word: Str, capitals: u8) -> Text {
  List
    .filled_by(word.size, at => {
      letter = word[at..=at]
      if (capitals >> at) & 1 == 1 { letter.upper_ascii() } else { letter.lower_ascii() }
    })
    .join("")
}

test "LO and HI are the only words that add a quote, and any other is an error on its line" (
  capitals: u8,
) {
  word = each("lo hi low high lowest highest lows highs min max median total top".words().list())
  (label, cedis) = (in_mixed_case(word, capitals), if word.starts_with("l") { 40 } else { 45 })
  (row, line) = each(
    ("4 | 0 5", "{label}: {cedis}"),
    ("4 | 0 5", " {label} :{cedis}"),
    ("4 | 0 5", "{label} | {cedis}"),
    ("Ho | | Wa\n5 0 | 4 |", "{cedis} | {label} |"),
  )
  rows = "{row}\n{line}"
  if word is "lo" | "hi" {
    expect markets_in(rows)[0].prices == helpers.prices_of("40 {cedis} 45")
  } else {
    expect findings_for(rows) is [finding] and finding.starts_with("p:{rows.lines().size}: error: ")
  }
}

test "Low or High gets the same advice, wherever it stands and whatever follows it" {
  word = each("Low", "HIGH")
  line = each("{word}: 45", "{word}: about 45", "{word}:", "{word} | 45", "45 | {word} |")
  (rows, number) = each(("{line}\n4 | 5", 1), ("4 | 5\n{line}", 2), ("Ho | | Wa\n{line}", 2))
  advice = "write `LO` or `HI` for a further quote, and `Note:` for a summary"
  expect findings_for(rows) == ["p:{number}: error: `{word}` is unclear: {advice}"]
}

test "Low and High can still name a market, or be in a note" {
  expect markets_in("Low | | High\n1 | 4 | 5\nNote: High: 45")
    == [market_of("Low", "41"), market_of("High", "45")]
}
