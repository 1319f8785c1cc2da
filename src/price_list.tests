import ./helpers { line_breaks, market_of, precision_of, survey_of }

fn listed(text: Str, coarsest: Str = "1") -> Survey {
  var findings = Findings()
  read(text, precision_of(coarsest), [], edit findings) else panic("the list was refused")
}

test "quotes are gathered by market" {
  expect listed("Market,Price\r\nHo, 4\r\n\r\n,\r\nWa,5\r\nho,4\r\n").markets
    == [market_of("Ho", "4 4"), market_of("Wa", "5")]
  expect listed("price\n7").markets == [market_of("Unnamed", "7")]
}

test "lists that a spreadsheet saved can be joined" {
  saved = "\u{feff}Market,Price\r\nHo,4\r\n"
  expect listed(saved + saved).markets == [market_of("Ho", "4 4")]
}

test "a line of a list can end with any kind of line break" {
  expect listed("41{each(line_breaks())}Ho,42").markets
    == [market_of("Unnamed", "41"), market_of("Ho", "42")]
}

test "the precision keeps every digit but the final zeros" {
  expect listed("4.50\n12.00").precision == precision_of("0.1")
  expect listed("400\n450").precision == precision_of("1")
  expect listed("400\n450", "100").precision == precision_of("10")
}

test "a name survives being listed, and isn't a formula there" {
  quotes = Survey { ..survey_of("1", []), markets: [market_of("=Ho, \"old\"", "4")] }
  expect write(quotes) == "market,price\n\"'=Ho, \"\"old\"\"\",\"4\"\n"
  expect listed(write(quotes)) == quotes
}

test "every faulty line is reported" {
  var findings = Findings()
  expect read("4,50\nHo,1,250\nHo,free\nHo,4\n\"", Precision.ones(), [], edit findings) is none
  expect findings.all.filter_map(finding => finding.line) == [1, 2, 3, 5]
}

fn findings_in(text: Str) -> List<Text> {
  var findings = Findings()
  _ = read(text, Precision.ones(), [], edit findings)
  findings.describe("list")
}

test "a comma in a number doesn't start a new column" {
  line = each("GH₵1,250", "Makola\t1,250", "Ho;4,50")
  expect findings_in(line) is [finding] and finding.starts_with("list:1: error: ")
}

type Digits = Int where 0 <= it <= 9999

test "no part of a number is taken for a price, whatever is in front of it" (a: Digits, b: Digits) {
  heading = each("", "price\n", "market,price\nHo,4\nprice\n")
  before = each("", "GH₵", "GHS ", "Ho ", "Ho\t", "Ho;", "Ho,", "Ho,GH₵")
  expect findings_in("{heading}{before}{a},{b}{each("", ".50")}") is [finding]
    and finding.starts_with("list:{heading.count("\n") + 1}: error: ")
}

test "a market's name can end in a digit, if the list shows where the price begins" (
  number: Digits,
  cedis: Digits,
) {
  quotes = Survey { ..survey_of("1", []), markets: [market_of("Stall {number}", "{cedis}")] }
  expect listed(each(write(quotes), "Stall {number}, {cedis}")) == quotes
}

// The ways that a line of a list may be written, and what each is by itself.
table Entry    | written: Str       | market: Str? | is_faulty: Bool {
  plain        | "Ho,41"            | "Ho"         | false
  bare_price   | "41"               | "Unnamed"    | false
  quoted_name  | `"Wa, ""old""",41` | `Wa, "old"`  | false
  quoted_cells | `"Ho","41"`        | "Ho"         | false
  heading      | "market,price"     | none         | false
  blank        | ""                 | none         | false
  empty_cells  | ","                | none         | false
  ditto        | `",41`             | none         | true
  ditto_price  | `Ho,"`             | none         | true
  opened_name  | `"Ho,41`           | none         | true
  closed_name  | `Ho",41`           | none         | true
  lone_mark    | `"`                | none         | true
}

test "each line is one quote, a heading, empty or an error, whatever its neighbors are" (
  entries: List<Entry>,
) {
  line_break = each(line_breaks())
  for lines in [entries, entries.filter(entry => not entry.is_faulty)] {
    var findings = Findings(), faulty = List<Int>()
    for at, entry in lines {
      if entry.is_faulty { faulty.push(at + 1) }
    }

    text = lines.map(entry => entry.written).join(line_break)
    found = read(text, Precision.ones(), [], edit findings)
    expect findings.all.filter_map(finding => finding.line) == faulty
    expect (found is none) == (faulty.size > 0)
    quotes = found else continue
    expect quotes.markets.flat_map(market => market.prices.map(_ => market.name[..])).sorted()
      == lines.filter_map(entry => entry.market).sorted()
  }
}
