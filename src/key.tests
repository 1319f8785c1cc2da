import ./helpers { precision_of }

fn key_of(precision: Str, words: Str = "") -> Key {
  Key { precision: precision_of(precision), unit: words }
}

fn two_sided(precision: Str, words: Str = "") -> Key {
  Key { ..key_of(precision, words), is_back_to_back: true }
}

fn refusal(text: Str) -> Text {
  _ = read(text) catch e { return e.message }
  "accepted"
}

test "the example sets the precision, however many zeros it's written with" {
  expect read("12 | 5 = 125") == key_of("1")
  expect read("12|5 means 12.50.") == key_of("0.1")
  expect read("12 | 5 represents 12500") == key_of("100")
  expect read("0 | 5 = 0.05") == key_of("0.01")
  expect read("10 | 0 = 10") == key_of("0.1")
}

test "the words around the price are its unit" {
  expect read("4 | 5 = GH₵4.50  per kg") == key_of("0.1", "GH₵ per kg")
  expect read("2 | 4 | 5 = 42 and 45 cedis") == two_sided("1", "cedis")
  expect read("2 | 4 | 5 = GHS 42 and GHS 45 a tin") == two_sided("1", "GHS a tin")
  expect read("2 | 4 | 5 = 42 cedis a tin and 45") == two_sided("1", "cedis a tin")
}

test "the left leaf of a back-to-back key follows the stem" {
  expect read("2 | 4 | 5 = 4.2 and 4.5") == two_sided("0.1")
  expect refusal("2 | 4 | 5 = 2.4 and 4.5") == "stem 4 with leaf 2 can't mean 2.4"
}

test "a key that doesn't settle the precision or the unit is refused" {
  expect refusal("0 | 0 = 0") == "a key of 0 | 0 doesn't say what a leaf is worth"
  expect refusal("4 | 5 = 90") == "stem 4 with leaf 5 can't mean 90"
  expect refusal("2 | 4 | 5 = 42 and 4.5").contains("need the same precision")
  expect refusal("2 | 4 | 5 = 42 cedis and 45 pesewas").contains("two units")
}

test "part of a number is never taken for a unit" {
  meaning = each(".5", "-5", "−5", "5 000", "5,000", "0,5")
  expect refusal("0 | 5 = {meaning}") == "`{meaning}` {price.refusal}"
}

test "a malformed key is shown the form" {
  expect refusal(
    each("", "4 | 5", "45 = 45", "4 | 55 = 455", "4 | 05 = 45", "4 | 5 =", "2 | 4 | 5 = 42")
  ) == form
}

test "a unit's final full stop is dropped, whichever side of the price it's on" {
  expect read(each("4 | 5 = GHS. 45", "4 | 5 = 45 GHS.")) == key_of("1", "GHS")
  expect read("4 | 5 = GHS. 45 per kg.") == key_of("1", "GHS. per kg")
}

// A plot's unit has to survive a redraw, or the new plot can't be combined with the old ones.
test "any key that's accepted is written so that it reads back the same" {
  pieces = ["", " ", ".", ". ", ",", "-", "=", "5", "GH₵", "Rs. ", " and ", " means ", "a tin"]
  around = "{each(pieces)}{each(pieces)}45{each(pieces)}"
  found = read(each("4 | 5 = {around}", "2 | 4 | 5 means 42 and {around}")) catch _ { return }
  for is_back_to_back in [false, true] {
    redrawn = Key { ..found, is_back_to_back }
    expect read(redrawn.write(4)) == redrawn
  }
}

test "two keys have the same unit just when they price the same measure" {
  prices = ["GH₵45", "GH¢ 45", "₵45", "GHS. 45", "45 GHS", "45 GHS.", "45 cedis", "45 Cedi"]
  measures = ["", "/kg", "/g", " per kg", " a tin", "/1.5 kg", "/15 kg", "/1/5 kg"]
  keys =
    prices.flat_map(cedis => measures.map(measure => (measure, read("4 | 5 = {cedis}{measure}"))))
  for (measure, key) in keys {
    for (other_measure, other) in keys {
      expect unit.is_same(key.unit, other.unit) == (measure == other_measure)
    }
  }
}

test "a unit that a key couldn't give back isn't one" {
  expect is_unit(each("", "cedis per  kg", "GH₵ a 5 kg bag"))
  expect not is_unit(each("cedis.", "000 cedis", "a | b", "cedis\u{1b}"))
}
