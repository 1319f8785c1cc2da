// Short ways for tests to write values.
import ./price { Precision, Price }
import ./survey { Market, Survey }

pub fn precision_of(text: Str) -> Precision { Precision.read(text) else panic("not a precision") }

pub fn prices_of(text: Str) -> List<Price> {
  text.words().map(word => price.parse(word) else panic("not a price"))
}

pub fn market_of(name: Str, prices: Str) -> Market { Market { name, prices: prices_of(prices) } }

// Makes a survey whose markets are named A, B and C in turn.
pub fn survey_of(precision: Str, sides: [Str]) -> Survey {
  markets = List.filled_by(sides.size, at => market_of(["A", "B", "C"][at], sides[at]))
  Survey { precision: precision_of(precision), markets }
}
