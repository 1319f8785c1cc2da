import ./combine
import ./dates
import ./helpers { market_of, survey_of }
import ./models/by_eye { by_hand, read_by_eye }
import ./split { Split }
import ./survey { Market, Source }

fn drawn(quotes: Survey, wanted: Split? = none) -> Text {
  draw(quotes, layout.arrange(quotes, wanted))
}

fn sample() -> Survey {
  markets = [market_of("Tɛma", "0.2 3.8 4.1 4.3 4.3 4.9"), market_of("Wa", "4 4.4 5.5 5.6 5.8 19")]
  Survey { ..survey_of("0.1", []), title: "Okra", unit: "cedis", markets, notes: ["It rained."] }
}

test "a back-to-back plot grows outward on both sides" {
  expect drawn(sample()) == """
    Title: Okra
    Key: 2 | 3 | 5 = 3.2 and 3.5 cedis

     Tɛma |    | Wa
      0.2 | LO |
        8 | 3H |
    3 3 1 | 4L | 0 4
        9 | 4H |
          | 5L |
          | 5H | 5 6 8
          | HI | 19.0

    Note: It rained.

    """
}

test "one market is drawn on the right" {
  expect drawn(survey_of("10", ["400 410 450"]))
    == "Key: 4 | 5 = 450\n\n   | A\n4* | 0 1\n4t |\n4f | 5\n"
}

test "the whole range of prices takes a few lines" {
  expect drawn(survey_of("0.000001", ["0 99999999999.999999"]))
      .lines()[2..]
      .map(line => line.trim())
    == ["| A", "0 | 0", "...", "9999999999999999 | 9"]
  expect drawn(survey_of("10000000000", ["90000000000"]), :whole).ends_with("0 | 9\n")
}

test "the check refuses a plot that loses, repeats, moves or rescales a price" {
  quotes = survey_of("1", ["41 41", "45"])
  expect reads_back("Key: 1|0 = 10\nA||B\n11|4|5", quotes)
  wrong = each("A||B\n1|4|5", "A||B\n11|4|55", "A||B\n1|4|15", "B||A\n11|4|5", "A||B\n11|4L|5")
  expect not reads_back("Key: 1|0 = 10\n{wrong}", quotes)
  expect not reads_back("Key: 1|0 = 1\nA||B\n11|4|5", quotes)
}

test "the check refuses a plot that loses or changes its title, its unit or a note" {
  text = drawn(sample())
  expect reads_back(text, sample())
  (right, wrong) = each(
    ("Title: Okra", ""),
    (" cedis", ""),
    ("cedis", "pesewas"),
    ("Note: It rained.", ""),
    ("rained", "poured"),
    ("3 3 1", "1 3 3"),
  )
  expect not reads_back(text.replace(right, wrong), sample())
}

test "the check refuses a plot that loses or changes a date" {
  quotes = Survey { ..sample(), dates: dates.read("2026-12-08, 2026-12-17, unknown") }
  text = drawn(quotes)
  expect reads_back(text, quotes)
  (right, wrong) = each(("Date:", "#"), (", unknown", ""), ("2026-12-08, ", ""), ("-17", "-18"))
  expect not reads_back(text.replace(right, wrong), quotes)
}

// Mostly close together, so that there are repeats, split rows and extremes.
type Steps = near(Near) | middling(u8) | far(u16)
type Near = Int where 35 <= it <= 55
type Power = Int where 0 <= it <= 12

fn Steps.count(self) -> Int {
  match self {
    :near(n) => n
    :middling(n) => n
    :far(n) => n
  }
}

fn market_from(name: Str, quotes: [Steps], precision: Precision) -> Market {
  prices = quotes.map(quote => {
    precision.price(quote.count() / 10, quote.count() % 10) else panic("it's in range")
  })

  Market { name, prices: prices.sorted() }
}

test "whatever is drawn reads back the same" (
  left: List<Steps>?,
  first: Steps,
  rest: List<Steps>,
  power: Power,
  wanted: Split?,
) {
  precision = Precision.all()[power]
  var markets = [market_from("Wa", [first] + rest, precision)].list()
  if left is some(steps) { markets.insert(0, market_from("Ho", steps, precision)) }
  quotes = Survey { ..sample(), precision, markets }
  var findings = Findings()
  expect reader.read(drawn(quotes, wanted), edit findings) == quotes
}

test "a person who reads the drawing finds each market's prices, in order" (
  left: List<Steps>?,
  first: Steps,
  rest: List<Steps>,
  power: Power,
  wanted: Split?,
) {
  var sides: List<(Text, List<Steps>)> = [("Wa", [first] + rest)]
  if left is some(steps) { sides.insert(0, ("Ho", steps)) }
  expected = sides.map(
    ((_, steps)) => steps.map(quote => quote.count()).sorted().map(count => by_hand(count, power))
  )
  markets = sides.map(
    ((name, steps)) => market_of(name, steps.map(quote => by_hand(quote.count(), power)).join(" "))
  )
  text = drawn(Survey { ..survey_of(by_hand(1, power), []), unit: "cedis", markets }, wanted)
  lines = text.lines()

  stem = lines[0].words().get(if left is none { 1 } else { 3 })?.to_int() else panic("no key")
  (two, five) = (by_hand(stem * 10 + 2, power), by_hand(stem * 10 + 5, power))
  expect lines[0]
    == if left is none {
      "Key: {stem} | 5 = {five} cedis"
    } else {
      "Key: 2 | {stem} | 5 = {two} and {five} cedis"
    }

  expect lines[2].words().list().join("") == if left is none { "|Wa" } else { "Ho||Wa" }
  expect read_by_eye(lines[3..], sides.size, power) == expected

  // The bars line up.
  bars = lines[2..].filter_map(line => line.find('|').map(at => (at, line.find_last('|'))))
  expect bars.all(own => own == bars[0])
}

test "a damaged plot is either refused with an error, or can be drawn again" {
  var characters = drawn(sample()).char_list()
  characters[each(0..characters.size)] = each('|', '\n', ' ', '0', '9', '.', ':', '*', '₵')
  var findings = Findings()
  match reader.read(characters.map(character => "{character}").join(""), edit findings) {
    some(found) => {
      quotes = combine.combine([Source { name: "damaged", quotes: found }], none).quotes
      expect reads_back(drawn(quotes), quotes)
    }
    none => expect findings.has_errors()
  }
}
