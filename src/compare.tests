import ./helpers { market_of, survey_of }

test "a median is exact, and counts each repeat" {
  expect standing(market_of("A", "9 1 1"))?.median == 1
  expect standing(market_of("A", "4.4 900 4.3 1"))?.median == 4.35
  expect standing(market_of("A", "99999999999.999999 99999999999.999998"))?.median
    == 99999999999.9999985
}

test "markets are ranked by median, whatever their extremes" {
  quotes = Survey { ..survey_of("0.1", ["1 5 5", "4.3 4.4 4 90", "4.4 4.3"]), unit: "cedis" }
  expect report(quotes) == """
    Market  Quotes  Lowest  Median  Highest
    B            4     4.0    4.35     90.0
    C            2     4.3    4.35      4.4
    A            3     1.0     5.0      5.0

    The median at B is 4.35 cedis.
    At C it's the same as at B.
    At A it's 0.65 cedis higher than at B.

    """
}

test "a market with no quotes isn't the cheapest" {
  expect report(survey_of("1", ["", "7"])).ends_with("\nThe median at B is 7.\nA has no quotes.\n")
}

test "each market is measured from the cheapest" {
  expect report(survey_of("1", ["9", "2", "5"]))
    .ends_with("At C it's 3 higher than at B.\nAt A it's 7 higher than at B.\n")
}
