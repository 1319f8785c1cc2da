import ./helpers { market_of, precision_of, survey_of }

test "a long list of changes is wrapped, and a market that loses nothing is left out" {
  quotes = survey_of("0.01", ["1 1.01 1.01 1.1 2.5 3.99 4.5", "7", "0.5"])
  expect describe(Source { name: "w", quotes }, precision_of("1")) == [
    "Cutting w from steps of 0.01 to steps of 1 changes 7 of its 9 prices.",
    "w, A: 1.01 to 1 (2 times), 1.10 to 1, 2.50 to 2, 3.99 to 3",
    "w, A: 4.50 to 4",
    "w, C: 0.50 to 0",
  ]
}

type Tenths = Int where 0 <= it <= 25

fn written(tenths: Int) -> Text { "{tenths / 10}.{tenths % 10}" }

// Reads the lines as a person would, into a (market, before, after) for each quote.
fn changes_in(lines: [Text]) -> List<(Text, Text, Text)> {
  var changes = List<(Text, Text, Text)>()
  for line in lines {
    (name, some(listed)) = line.trim_prefix("w, ").cut(':') else panic("no market in {line}")
    for change in listed.split(',') {
      words = change.words().list()
      times = words.get(3)?.trim_prefix("(").to_int() else 1
      for _ in 0..times { changes.push((name, words[0], words[2])) }
    }
  }

  changes
}

test "the list has every quote that changes, and no other" (a: List<Tenths>, b: List<Tenths>) {
  var markets = List<Market>(), expected = List<(Text, Text, Text)>()
  for (name, quotes) in [("A", a), ("B", b)] {
    markets.push(market_of(name, quotes.map(quote => written(quote)).join(" ")))
    for quote in quotes {
      if quote % 10 != 0 { expected.push((name, written(quote), "{quote / 10}")) }
    }
  }

  source = Source { name: "w", quotes: survey.Survey { precision: precision_of("0.1"), markets } }
  lines = describe(source, precision_of("1"))
  expect lines[0].contains("changes {expected.size} of its {a.size + b.size} price")
  expect changes_in(lines[1..]).sorted() == expected.sorted()
}
