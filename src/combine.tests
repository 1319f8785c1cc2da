import ./helpers { lettered, market_of, precision_of, source_of, survey_of }

fn mixed() -> List<Source> {
  [
    source_of("one", lettered(["41", "50"]), unit: "cedis"),
    source_of("two", lettered(["41 41.9 41.9", "52.5"]), "0.1", unit: "cedis"),
  ]
}

const mixed_losses: List<Text> = [
  "Cutting two from steps of 0.1 to steps of 1 changes 3 of its 4 prices.",
  "two, A: 41.9 to 41 (2 times)",
  "two, B: 52.5 to 52",
]

test "markets are matched by name, whichever side they're on" {
  swapped = source_of("two", [market_of("b", "45 50"), market_of("a", "41")], unit: "GH₵")
  combined = combine([mixed()[0], swapped], none)
  expect combined.quotes.markets == [market_of("A", "41 41"), market_of("B", "45 50 50")]
  expect combined.losses == []
}

test "mixed precision is refused, with what it would cost" {
  expect combine(mixed(), none) fails Refusal {
    message: "the plots differ in precision. To accept this loss, add --precision 1",
    details: mixed_losses,
  }
}

test "a loss that's accepted goes in the notes, and stays there" {
  combined = combine(mixed(), precision_of("1"))
  expect combined.quotes.markets == [market_of("A", "41 41 41 41"), market_of("B", "50 52")]
  expect combined.losses == mixed_losses

  later = combine([Source { name: "both", quotes: combined.quotes }, mixed()[0]], none)
  expect later.losses == [] and later.quotes.notes == mixed_losses
}

test "a change of precision is reported even if no price changes" {
  sources = [mixed()[0], source_of("two", lettered(["41"]), "0.1", unit: "cedis")]
  expect combine(sources, none) fails Refusal { .. }
  expect combine(sources, precision_of("1")).losses
    == ["Cutting two from steps of 0.1 to steps of 1 changes 0 of its 1 price."]
}

test "digits aren't invented" {
  expect combine(mixed(), precision_of("0.1")) fails Refusal {
    message: "one is in steps of 1, so steps of 0.1 would invent digits",
    ..,
  }
}

test "units aren't mixed" {
  in_pesewas = source_of("two", lettered(["41"]), unit: "pesewas")
  expect combine([mixed()[0], in_pesewas], none) fails Refusal {
    message: "the keys' units differ: one has `cedis`, but two has `pesewas`",
    ..,
  }

  expect combine([mixed()[0], source_of("two", lettered(["41"]))], none) fails Refusal {
    message: "the keys' units differ: one has `cedis`, but two has none",
    ..,
  }
}

test "each title is kept, once" {
  sources = ["May", "", "June", "May"].map(title => {
    Source { name: "week", quotes: Survey { ..survey_of("1", ["41"]), title } }
  })

  expect combine(sources, none).quotes.title == "May; June"
}
