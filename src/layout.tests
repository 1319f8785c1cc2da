import ./helpers { prices_of, survey_of }

fn layout_of(sides: [Str]) -> Layout { arrange(survey_of("1", sides), none) }

test "the closer together the prices are, the more finely the stems are split" {
  expect layout_of(["10 25 38 47 66"]).split == :whole
  expect layout_of(["31 38 44 52 57"]).split == :halves
  expect layout_of(["41 43 44 47 50"]).split == :fifths
}

test "more quotes get more rows" {
  prices = "31 38 44 52 57 "
  expect layout_of([prices]).rows.size == 6
  expect layout_of([prices.repeat(10)]).rows.size == 14
}

test "prices far from the rest are listed apart" {
  plan = layout_of(["3 41 42 44 45 46 48 49 400", ""])
  expect plan.low == [prices_of("3"), []] and plan.high == [prices_of("400"), []]
  expect plan.rows.all(row => row.stem == 4)
}

test "a price stays on a row that the other market needs anyway" {
  expect layout_of(["41 42 43 44 90", "70 80 95"]).high == [[], []]
}

test "a common price doesn't make its neighbors extreme" {
  plan = layout_of(["45 50 50 50 50 50 50 55"])
  expect plan.low == [[]] and plan.high == [[]]
}

test "empty rows are kept, up to ten in a run" {
  expect layout_of(["10 120"]).rows.size == 12
  expect layout_of(["10 130"]).rows.map(row => (row.stem, row.follows_gap))
    == [(1, false), (13, true)]
}

test suitable_row_count {
  1     => 5
  8     => 5
  9     => 6
  99    => 19
  100   => 20
  10000 => 20
}

test "the larger market sets the number of rows, and a tie goes to fewer" {
  expect layout_of(["31 38 44 52 57 ".repeat(3), "40 ".repeat(15)]).split == :halves
  expect layout_of(["31", "31 38 44 52 57 ".repeat(10)]).split == :fifths

  // Nine quotes call for 6 rows. Whole stems take 4, and halves take 8.
  expect layout_of(["10 15 20 25 30 35 40 45 49"]).split == :whole
}

// The quartiles are the second price and the fourth, and each step of 2 is a row.
test "the rows reach 1.5 interquartile ranges beyond the quartiles, or one stem, and no farther" {
  (middle, lowest, highest) = each(("100 110 122", 67, 155), ("100 100 101", 90, 111))
  within = arrange(survey_of("1", ["{lowest} {middle} {highest}"]), :fifths)
  expect within.low == [[]] and within.high == [[]]

  beyond = arrange(survey_of("1", ["{lowest - 1} {middle} {highest + 1}"]), :fifths)
  expect beyond.low == [prices_of("{lowest - 1}")] and beyond.high == [prices_of("{highest + 1}")]
}

test "of four prices, the lowest and the highest are the quartiles" {
  expect layout_of(["41 42 43 90"]).high == [[]]
}
