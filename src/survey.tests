import unicode
import ./helpers { market_of }
import ./unit

test "a name matches whatever its case, its spacing and how its accents were typed" {
  (name, typed) = each(
    ("Tɛma", "TƐMA"),
    ("Cape Coast", " cape \u{a0}coast "),
    ("Agbogbloshié", "Agbogbloshie\u{301}"),
  )
  expect market_of(name, "").is_named(typed)
}

test "no invisible character tells two names or two units apart, wherever it is" {
  ranges = unicode.property_ranges("Default_Ignorable_Code_Point") else panic("it's a property")
  words = "GHS a tin"
  at = each(0..=words.size)
  for range in ranges.chunks(2) {
    for code in range[0]..=range[1] {
      typed = "{words[..at]}{Char.of(u32(code)) else panic("it's a character")}{words[at..]}"
      expect market_of(words, "").is_named(typed) and unit.is_same(words, typed)
    }
  }
}

test "markets with similar names are kept apart" {
  (a, b) = each(
    ("Ho", "Hohoe"),
    ("Tɛma", "Tema"),
    ("Makola 1", "Makola 2"),
    ("Kumasi Central Market", "Kumasi Central Market Annex"),
  )
  expect not market_of(a, "").is_named(b) and not market_of(b, "").is_named(a)
}

test "a name that would break a plot's heading is refused" {
  expect read_name(each("", "12", "Ho|Wa", "Note: Ho", "#Ho", "Ho\u{1b}")) fails Mistake { .. }
}
