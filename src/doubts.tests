import ./helpers { market_of, prices_of, source_of }
import ./survey { Doubt }

fn doubted_market(name: Str) -> Market {
  prices = prices_of("47 42")
  Market { name, prices, doubts: [Doubt { line: 3, inner: prices[0], outer: prices[1] }] }
}

test "a market's doubts are those in the plot's notes, and those in its digits" {
  ending = "is written after 47, so one of them may belong on another row."
  notes: List<Text> = [
    "old:5, Wa: 40 {ending}",
    "old:6, HO: 41 {ending}",
    "rain",
    "old:7, Ho: 43.5 to 43",
  ]
  market = doubted_market("Ho")
  plot = source_of("new", [market], notes: notes)
  expect kept_about(plot, market) == ["old:6, HO: 41 {ending}"]
  expect describe_market(plot, market) == ["new:3, Ho: 42 {ending}"]
}

test "a doubt's note is traced to its market, whatever that and its file are called" (file: Text) {
  name = each("Ho", "Makola, Accra", "3, Wa", "so {wording.advice}.")
  market = doubted_market(name)
  written = source_of(file + each("", ":3, Wa: "), [market])
  notes = describe(written).map(note => survey.tidy(note))
  redrawn = source_of("redrawn", [market_of(name, "42 47")], notes: notes)
  expect notes.size == 1 and kept_about(redrawn, redrawn.quotes.markets[0]) == notes
  expect kept_about(redrawn, market_of("Wa", "42 47")) == []
}
