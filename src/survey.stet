// What a plot records, apart from how it's drawn.
import unicode
import ./dates { Dates }
import ./findings { Mistake }
import ./price { Precision, Price }

// Two prices that are side by side on a row, where the one nearer the stem is the higher.
pub data Doubt { line: Int, inner: Price, outer: Price }

// A price appears once for each time that it was quoted. Combining turns the doubts into notes.
pub data Market { name: Text, prices: List<Price>, doubts: List<Doubt> = [] }

pub fn Market.is_named(self, name: Str) -> Bool { name_key(@name) == name_key(name) }

pub fn Market.is_among(self, names: [Text]) -> Bool { names.any(name => @is_named(name)) }

pub fn Market.sorted(self) -> Market { Market { ..self, prices: @prices.sorted() } }

// All the prices that are listed under one name, as when each of `markets` is from another plot.
pub spec fn quoted_at(markets: [Market], name: Str) -> [Price] {
  markets
    .filter(market => name_key(market.name) == name_key(name))
    .flat_map(market => market.prices)
}

pub data Survey {
  title: Text = "",
  dates: Dates = Dates.unknown(),  // All of them count for all of the markets.
  unit: Text = "",
  precision: Precision,
  markets: List<Market>,
  notes: List<Text> = [],
}

// A survey, and what messages call the file that it came from.
pub data Source {
  name: Text,
  quotes: Survey,
  is_partial: Bool = false,  // whether some of the file's quotes have been left out
}

pub spec fn markets_of(sources: [Source]) -> [Market] {
  sources.flat_map(source => source.quotes.markets)
}

// The name of the only market, where none is given.
pub const unnamed = "Unnamed"

// Whether a stem and a leaf can stand for each price exactly.
pub spec fn Survey.is_exact(self) -> Bool {
  every market in @markets {
    every quote in market.prices { @precision.holds(quote) }
  }
}

pub spec fn Survey.has_quotes_from(self, name: Str) -> Bool {
  any market in @markets { market.prices.size > 0 and market.is_named(name) }
}

// The number of quotes.
pub fn Survey.size(self) -> Int { @markets.sum(market => market.prices.size) }

pub fn Survey.has_prices(self) -> Bool { @markets.any(market => market.prices.size > 0) }

// The notes as they end a plot or a report, after a blank line.
pub fn Survey.footnotes(self) -> Text {
  if @notes.is_empty() { "" } else { "\n" + @notes.map(note => "Note: {note}\n").join("") }
}

// Turns each kind of line break into LF, so that `tidy` can't take one for a space.
pub fn unify_line_breaks(text: Str) -> Text {
  var unified = text.replace("\r\n", "\n")
  for other in ["\r", "\u{b}", "\u{c}", "\u{85}", "\u{2028}", "\u{2029}"] {
    unified = unified.replace(other, "\n")
  }

  unified
}

// Leaves a single space between words, and none around them.
pub fn tidy(text: Str) -> Text {
  var spaced = ""
  for character in text.chars {
    spaced.push_char(if character.is_space() { ' ' } else { character })
  }

  spaced.words().list().join(" ")
}

pub fn is_printable(text: Str) -> Bool {
  not text.char_list().any(character => character.is_unsafe_to_print())
}

// Two names mean the same thing if they have the same key. It ignores case, spacing, and the
// invisible characters that come with text that's pasted or joined.
pub fn name_key(name: Str) -> Text {
  var visible = ""
  for character in name.chars {
    if not unicode.is_default_ignorable(character) { visible.push_char(character) }
  }

  unicode.name_key(tidy(visible))
}

// Refuses a name that a plot's heading couldn't tell from leaves, a comment or a setting.
pub fn read_name(text: Str) -> Text {
  name = tidy(text)
  has_letter = name.char_list().any(character => unicode.is_letter(character))
  if not has_letter or not is_printable(name) or name.bytes.any(byte => byte is '|' | ':' | '#') {
    fail Mistake { message: "`{name}` can't name a market: that takes a letter, and no |, : or #" }
  }

  name
}
