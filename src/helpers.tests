// Short ways for tests to write values.
import unicode
import ./dates
import ./price { Precision, Price }
import ./survey { Market, Source, Survey }

pub fn precision_of(text: Str) -> Precision { Precision.read(text) else panic("not a precision") }

pub fn prices_of(text: Str) -> List<Price> {
  text.words().map(word => price.parse(word) else panic("not a price"))
}

pub fn market_of(name: Str, prices: Str) -> Market { Market { name, prices: prices_of(prices) } }

// Makes markets that are named A, B and C in turn.
pub fn lettered(sides: [Str]) -> List<Market> {
  List.filled_by(sides.size, at => market_of(["A", "B", "C"][at], sides[at]))
}

pub fn survey_of(precision: Str, sides: [Str]) -> Survey {
  Survey { precision: precision_of(precision), markets: lettered(sides) }
}

pub fn source_of(
  name: Str,
  markets: [Market],
  precision: Str = "1",
  days: Str = "unknown",
  unit: Str = "",
  notes: [Text] = [],
) -> Source {
  quotes = Survey {
    precision: precision_of(precision),
    markets,
    dates: dates.read(days),
    unit,
    notes,
  }

  Source { name, quotes }
}

// CR LF, and all the white space in Unicode that isn't a tab or a space within a line.
pub fn line_breaks() -> List<Text> {
  ranges = unicode.property_ranges("White_Space") else panic("it's a property")
  var breaks: List<Text> = ["\r\n"]
  for range in ranges.chunks(2) {
    for code in range[0]..=range[1] {
      space = Char.of(u32(code)) else panic("it's a character")
      if space != '\t' and unicode.category(space) != :space_separator { breaks.push("{space}") }
    }
  }

  breaks
}
