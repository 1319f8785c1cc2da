// Exact prices, and the precision that they're recorded at.
import ./findings { Mistake }

type Amount = Decimal(6)

// The limit leaves room for a median, which has one more decimal place.
pub type Price = Amount where 0 <= it < 100_000_000_000

pub type Digit = Int where 0 <= it <= 9

// Completes a message that begins with the text that `parse` refused.
pub const refusal = "isn't a price such as 1250 or 4.75 (up to 11 digits and 6 decimals)"

// Reads digits with an optional decimal point. A comma is refused, since 1,250 has two readings.
pub fn parse(text: Str) -> Price? {
  (whole, fraction) = text.cut('.')
  if not is_digits(whole) or not is_digits(fraction else "0") { return none }
  Price.of(try Amount.read(text))
}

pub fn read(text: Str) -> Price {
  parse(text) else fail Mistake { message: "`{text}` {refusal}" }
}

fn is_digits(text: Str) -> Bool {
  not text.is_empty() and text.bytes.all(byte => byte.is_digit())
}

// What a leaf of 1 is worth, in a Price's units. It's a power of ten.
pub type Precision { pub readonly step: Int } where 1 <= step <= 10_000_000_000_000_000

// Every precision, finest first.
pub fn Precision.all() -> List<Precision> {
  List.filled_by(17, power => Precision { step: 10.pow(power) })
}

pub fn Precision.ones() -> Precision { Precision { step: 1_000_000 } }

pub Precision is Shown {
  fn text(self) -> Text { @show(Amount.units(@step)) }
}

pub Precision is FromText {
  misfit = "must be a power of ten, such as 0.01, 0.1, 1 or 10"

  fn read(text: Str) -> Precision? {
    worth = try parse(text)
    Precision.all().first_where(precision => precision.step == worth.units)
  }
}

// Returns the price that `stem | leaf` stands for, or none if it's too large.
pub fn Precision.price(self, stem: Size, leaf: Digit) -> Price? {
  claim (result is none) == ((stem * 10 + leaf) * @step >= 100_000_000_000 * 1_000_000)
  claim if result is some(price) { price.units == (stem * 10 + leaf) * @step }

  Price.of(Amount.units(try (stem * 10 + leaf).checked_mul(@step)))
}

// How many of a stem's leaves stand for this price.
pub spec fn Precision.times_on_row(self, stem: Int, leaves: [Digit], quote: Price) -> Int {
  leaves.count(leaf => (stem * 10 + leaf) * @step == quote.units)
}

// Returns a price's stem and leaf as one number, so 4.3 is 43 at a precision of 0.1.
pub fn Precision.steps(self, price: Price) -> Int { price.units / @step }

// Whether a stem and a leaf can stand for exactly this price.
pub fn Precision.holds(self, price: Price) -> Bool { price.units % @step == 0 }

// Drops the digits that are finer than this precision.
pub fn Precision.cut(self, price: Price) -> Price {
  claim @holds(result)
  claim (result == price) == @holds(price)
  claim 0 <= price.units - result.units < @step

  Amount.units(price.units - price.units % @step)
}

// Writes a price with this precision's decimal places, or with more if it has them.
pub fn Precision.show(self, price: Price) -> Text { @trim_zeros(price.text()) }

// Drops a decimal number's final zeros, as far as this precision's last place.
pub fn Precision.trim_zeros(self, number: Str) -> Text {
  places = Amount.units(@step).text().without_trailing_zeros().cut('.').1?.size else 0
  (whole, fraction) = number.cut('.')
  kept = (fraction else "").trim_end_chars("0").pad_end(places, '0')
  if kept.is_empty() { whole } else { "{whole}.{kept}" }
}
