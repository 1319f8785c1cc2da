import ./helpers { market_of, precision_of }

// The key goes last, so that findings count lines from the first row.
fn with_key(rows: Str) -> Text { "{rows}\nKey: 1 | 0 = 10" }

fn markets_in(rows: Str) -> List<Market> {
  var findings = Findings()
  found = read(with_key(rows), edit findings) else panic("the plot was refused")
  found.markets
}

fn findings_in(text: Str) -> List<Text> {
  var findings = Findings()
  found = read(text, edit findings)
  expect (found is none) == findings.has_errors()
  findings.describe("p")
}

fn findings_for(rows: Str) -> List<Text> { findings_in(with_key(rows)) }

test "a back-to-back plot is read with all that it says" {
  text = """
    # Collected on Monday
    Title: Tomatoes
    Key: 2 | 4 | 5 = 4.2 and 4.5 cedis

    Makola |   | Kejetia
       988 | 3 |
           | 4 | 0 5
     3 1 0 | 6 | 2
    Note: It rained.
    """
  var findings = Findings()
  expect read(text, edit findings) == Survey {
    title: "Tomatoes",
    unit: "cedis",
    precision: precision_of("0.1"),
    markets: [market_of("Makola", "3.8 3.8 3.9 6.0 6.1 6.3"), market_of("Kejetia", "4.0 4.5 6.2")],
    notes: ["It rained."],
  }
}

test "markets needn't be named" {
  expect markets_in(each("", "Stem | Leaf\n") + "0 | 07") == [market_of("Unnamed", "0 7")]
  expect markets_in("21 | 3 |") == [market_of("Left", "31 32"), market_of("Right", "")]
}

test "a word processor's spaces and line endings are accepted" {
  expect markets_in("\u{feff}3\t|\u{a0}1 2\r\n4 | 0\r") == [market_of("Unnamed", "31 32 40")]
}

test "no line is skipped in silence" {
  expect findings_for("1 | 3 | 2\n4 | 5\n| | 6\n| 5 | 1 O\n6 7 8\n|||\n| 7 | \u{1b}") == [
    "p:2: error: every row of this plot needs 2 bars",
    "p:3: error: expected a stem, but found ``",
    "p:4: error: leaves are single digits, but found `1 O`",
    "p:5: error: expected a row such as `4 | 0 2 5`, or a line such as `Key: …`",
    "p:6: error: a row has one bar, or two if it's back to back",
    "p:7: error: this line has a control character in it",
  ]
}

test "a first row that lost its stem isn't taken for a heading" {
  expect findings_for("| 1 2\n4 | 0")[0].starts_with("p:1: error: `1 2` can't name a market")
}

test "two markets need two names" {
  expect findings_for("Ho | | HO") == ["p:1: error: both markets are called Ho"]
}

test "a plot needs exactly one key" {
  expect findings_in("4 | 0") == ["p: error: there's no key, such as `Key: 4 | 5 = 4.5 cedis`"]
  expect findings_for("Key: 1 | 0 = 1")
    == ["p:2: error: this is a second key: give each plot its own file"]
}

test "a stem can be too large" {
  expect markets_in("9999999999 | 9") == [market_of("Unnamed", "99999999999")]
  expect findings_for("10000000000 | 0")
    == ["p:1: error: this row's prices would have more than 11 digits"]
}
