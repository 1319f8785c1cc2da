// The words that say what a price is counted in, such as "cedis per kg".
import ./survey

const cedi_spellings: List<Text> = ["cedi", "cedis", "ghs", "gh₵", "gh¢", "₵"]

// Returns a unit's words, in a form that ignores case and how the cedi is written. A slash is a
// word of its own.
fn words(unit: Str) -> List<Text> {
  spaced = survey.name_key(unit).replace("/", " / ")
  spaced.words().map(word => if cedi_spellings.has(word.trim_suffix(".")) { "cedis" } else { word })
}

pub fn is_same(a: Str, b: Str) -> Bool { words(a) == words(b) }

// Returns the unit that says more, if the other is only its beginning.
pub fn fuller(a: Str, b: Str) -> Text? {
  if words(b).starts_with(words(a)) { return b }
  if words(a).starts_with(words(b)) { return a }
  none
}

expect is_same("GH₵ per kg", "Cedis  per KG")
expect not is_same("cedis", each("pesewas", "cedis per kg", ""))
expect is_same("{each("cedi", "GHS", "GH₵", "GH¢", "₵")} a tin", "cedis a tin")
expect not is_same("cedis per kg", each("kg per cedi", "cedis per g", "cedis"))
