import ./helpers { market_of, prices_of }

// Plots that have been saved hold these very words, so this has to pass however notes are worded.
test "the notes in a saved plot are read back" {
  doubted = "okra.txt:3, Ho: 42 is written after 47, so one of them may belong on another row."
  expect doubted_name(doubted) == "Ho"

  above = "Cutting a, Makola from steps of 0.1 to steps of 1 changes 3 of its 4 prices."
  expect is_summary(above)

  line = read_cut_line("a, Makola, Accra: 44.8 to 44, 45.9 to 45 (2 times)") else panic("no line")
  expect line.changes.flat_map(((from, to)) => [from, to].list()) == prices_of("44.8 44 45.9 45")
  expect line.is_about(market_of("Accra", ""), above)
  expect not line.is_about(market_of("Makola, Accra", ""), above)
}
