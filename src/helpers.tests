// Short ways for tests to write values.
import ./price { Precision, Price }
import ./survey { Market }

pub fn precision_of(text: Str) -> Precision { Precision.read(text) else panic("not a precision") }

pub fn prices_of(text: Str) -> List<Price> {
  text.words().map(word => price.parse(word) else panic("not a price"))
}

pub fn market_of(name: Str, prices: Str) -> Market { Market { name, prices: prices_of(prices) } }
