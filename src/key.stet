// The key, which gives one example of what a stem and a leaf stand for.
import ./findings { Mistake }
import ./price { Digit, Precision, Price }
import ./survey
import ./unit

pub data Key { precision: Precision, unit: Text, is_back_to_back: Bool = false }

pub fn Key.bar_count(self) -> Int {
  if @is_back_to_back { 2 } else { 1 }
}

// A price as a key words it, such as "GH₵4.50 per kg".
type Meaning { price: Price, unit: Text }

const equals_signs: List<Text> = ["=", " means ", " represents "]
const number_characters = ascii_set("0123456789.,")
const sentence_end = ascii_set(". ")
const form = "a key looks like `4 | 5 = 4.5 cedis` or `2 | 4 | 5 = 4.2 and 4.5 cedis`"

// Writes what follows "Key:". The two sides get different leaves, to show which is which.
pub fn Key.write(self, stem: Size) -> Text {
  right = "{@example_price(stem, 5)} {@unit}"
  if @is_back_to_back {
    "2 | {stem} | 5 = {@example_price(stem, 2)} and {right.trim_end()}"
  } else {
    "{stem} | 5 = {right.trim_end()}"
  }
}

// Whether a key that's written with this unit is read back with it.
pub fn is_unit(text: Str) -> Bool {
  found = read("4 | 5 = 45 {text}") catch _ { return false }
  survey.is_printable(text) and found.unit == survey.tidy(text)
}

fn Key.example_price(self, stem: Size, leaf: Digit) -> Text {
  @precision.show(@precision.price(stem, leaf) else panic("a price's stem can take any leaf"))
}

// Reads what follows "Key:".
pub fn read(text: Str) -> Key {
  sign = equals_signs.first_where(sign => text.contains(sign)) else fail Mistake { message: form }
  (example, some(meanings)) = text.cut_text(sign) else panic("the sign was found")
  if meanings.has('|') { fail Mistake { message: form } }
  match example.split('|').map(cell => cell.trim()) {
    [stem, leaf] => read_side(stem, leaf, meanings)
    [left_leaf, stem, right_leaf] => {
      (left, some(right)) = meanings.cut_text(" and ") else fail Mistake { message: form }
      reconcile(read_side(stem, left_leaf, left), read_side(stem, right_leaf, right))
    }
    else => fail Mistake { message: form }
  }
}

fn read_side(stem_text: Str, leaf_text: Str, meaning_text: Str) -> Key {
  (stem, leaf) = read_example(stem_text, leaf_text) else fail Mistake { message: form }
  meaning = read_meaning(meaning_text)
  if stem == 0 and leaf == 0 {
    fail Mistake { message: "a key of 0 | 0 doesn't say what a leaf is worth" }
  }

  precision = find_precision(stem, leaf, meaning.price)
    else fail Mistake { message: "stem {stem} with leaf {leaf} can't mean {meaning_text.trim()}" }
  Key { precision, unit: meaning.unit }
}

fn read_example(stem: Str, leaf: Str) -> (Size, Digit)? {
  if leaf.size != 1 { return none }
  (try Size.of(try stem.to_u64()), try Digit.of(try leaf.to_u64()))
}

fn find_precision(stem: Size, leaf: Digit, meant: Price) -> Precision? {
  // The key's own example reads as the key says it does.
  claim if result is some(found) { meant.units == (stem * 10 + leaf) * found.step }

  Precision.all().first_where(precision => precision.price(stem, leaf) == meant)
}

fn read_meaning(text: Str) -> Meaning {
  start = text.bytes.find_where(byte => byte.is_digit()) else fail Mistake { message: form }
  end = text.bytes.skip(start, number_characters)
  before = text[..start]
  after = text[end..].trim().trim_end_chars(sentence_end)

  // In ".5", "-5" and "5 000", what surrounds the digits is part of the number, and not a unit.
  is_whole_number = not [".", ",", "-", "−"].any(mark => before.ends_with(mark))
    and after.get(0) is not some('0'..='9')
  if is_whole_number and price.parse(text[start..end].trim_suffix(".")) is some(meant) {
    // A redrawn key ends with its unit, and a full stop there would be read as the sentence's.
    around = "{before} {after}".words().list().join(" ")
    return Meaning { price: meant, unit: around.trim_end_chars(sentence_end) }
  }

  fail Mistake { message: "`{text.trim()}` {price.refusal}" }
}

fn reconcile(left: Key, right: Key) -> Key {
  if left.precision != right.precision {
    fail Mistake { message: "the key's two sides share a stem, so they need the same precision" }
  }

  shared_unit = unit.fuller(left.unit, right.unit)
    else fail Mistake { message: "the key has two units, `{left.unit}` and `{right.unit}`" }
  Key { precision: left.precision, unit: shared_unit, is_back_to_back: true }
}
