// Prices as CSV, with a line for each quote.
import csv
import ./findings { Findings, Mistake }
import ./price { Precision, Price }
import ./selection
import ./survey { Market, Survey }

const header: List<Text> = ["market", "price"]

pub fn write(quotes: Survey) -> Text {
  var writer = csv.Writer.for_people(',', line_ending: :lf)
  writer.write_row(header)
  for market in quotes.markets {
    for quote in market.prices {
      writer.write_row([market.name, quotes.precision.show(quote)])
    }
  }

  writer.take_text()
}

// Whether a line is neither a heading nor empty.
spec fn needs_quote(line: Str) -> Bool {
  not (split_line(line) returns row
    and (row.map(cell => survey.tidy(cell)).all(cell => cell.is_empty())
      or is_header(row.map(cell => survey.tidy(cell)))))
}

// Whether a precision holds every price in the named markets. No names means every market.
spec fn holds_chosen(precision: Precision, markets: [Market], names: [Text]) -> Bool {
  every market in markets {
    if names.size == 0 or any name in names { market.is_named(name) } {
      every quote in market.prices { precision.holds(quote) }
    }
  }
}

// A list has no key, so it gets the precision `coarsest`, or a finer one if a price in the markets
// `names` needs it. The other markets' prices may be finer still, so the caller has to drop them.
pub fn read(text: Str, coarsest: Precision, names: [Text], edit findings: Findings) -> Survey? {
  // No price is taken from a list that has an error, and no chosen one is finer than the precision.
  claim if result is some(quotes) {
    not findings.has_errors() and holds_chosen(quotes.precision, quotes.markets, names)
  }

  claim if result is some(quotes) {
    quotes.precision == fit_precision(quotes.markets, names, coarsest)
  }

  // Each line but a heading or an empty one is exactly one quote.
  claim if result is some(quotes) {
    quotes.size() == survey.unify_line_breaks(text).lines().count(line => needs_quote(line))
  }

  unified = survey.unify_line_breaks(text)
  markets = read_markets(unified.lines(), edit findings)
  if findings.has_errors() { return none }
  Survey { precision: fit_precision(markets, names, coarsest), markets }
}

fn fit_precision(markets: [Market], names: [Text], coarsest: Precision) -> Precision {
  claim result.step <= coarsest.step and holds_chosen(result, markets, names)

  // Only a chosen price can make it finer than `coarsest`.
  claim every other in Precision.all() {
    if result.step < other.step <= coarsest.step { not holds_chosen(other, markets, names) }
  }

  fitting = Precision.all().filter(candidate => {
    candidate.step <= coarsest.step and markets.all(market => {
      not selection.keeps(names, market) or market.prices.all(quote => candidate.holds(quote))
    })
  })

  fitting.max_by(candidate => candidate.step) else panic("the finest precision holds any price")
}

fn read_markets(lines: [Str], edit findings: Findings) -> List<Market> {
  claim findings.has_errors()
    or result.sum(market => market.prices.size) == lines.count(line => needs_quote(line))

  var markets = Map<Text, Market>(), has_market_header = false
  for index, line in lines {
    invariant findings.has_errors()
      or markets.values().sum(market => market.prices.size)
        == lines[..index].count(earlier => needs_quote(earlier))

    row = split_line(line) catch mistake {
      findings.add_error(index + 1, mistake.message)
      continue
    }

    cells = row.map(cell => survey.tidy(cell))
    if cells.all(cell => cell.is_empty()) { continue }
    if is_header(cells) {
      has_market_header = cells.size == header.size
      continue
    }

    if not has_market_header and may_split_a_number(row) {
      findings.add_error(
        index + 1,
        "`{cells.join(",")}` seems to have a comma in a number. "
          + "If `{cells[0]}` is a market, begin the list with the line `market,price`",
      )
      continue
    }

    (name, quote) = read_quote(cells) catch mistake {
      findings.add_error(index + 1, mistake.message)
      continue
    }

    markets.get_or_insert(survey.name_key(name), Market { name, prices: [] }).prices.push(quote)
  }

  markets.values()
}

// The CSV reader gets one line at a time, since it would let a quoted cell run on into the next.
fn split_line(line: Str) -> List<Text> {
  rows = csv.rows(line, ',') catch e {
    if e.kind == :unclosed_quote {
      fail Mistake { message: "a quotation mark isn't closed on this line" }
    }

    fail Mistake { message: e.kind.message().text() }
  }

  rows.first() else []
}

fn is_header(cells: [Text]) -> Bool { header.ends_with(cells.map(cell => survey.name_key(cell))) }

// Whether the comma between two cells has a digit on each side, as in GH₵1,250.
fn may_split_a_number(row: [Text]) -> Bool {
  row is [before, after]
    and before.bytes.last() is some('0'..='9')
    and after.get(0) is some('0'..='9')
}

fn read_quote(cells: [Text]) -> (Text, Price) {
  match cells {
    [quote] => (survey.unnamed, price.read(quote))
    [name, quote] => (survey.read_name(csv.unescape_formula(name)), price.read(quote))
    else => fail Mistake { message: "expected a price, or a market and a price" }
  }
}
