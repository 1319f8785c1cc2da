import time { Date }
import ./helpers { prices_of, survey_of }

fn median_from(text: Str) -> Median { Median.read(text) else panic("not a median") }

test "a percent has one decimal, with halves going away from zero, and the change's sign" {
  (from, to, shown) = each(
    ("48", "54", "+12.5%"),
    ("80", "79", "-1.3%"),
    ("80", "81", "+1.3%"),
    ("81", "81", "0.0%"),
    ("2000", "1999", "-0.1%"),
    ("2001", "2000", "-0.0%"),
    ("2001", "2002", "+0.0%"),
    ("5", "0", "-100.0%"),
    ("0", "5", "n/a"),
    ("0", "0", "n/a"),
    ("0.0000005", "99999999999.999999", "+19999999999999999700.0%"),
    ("99999999999.999999", "0.0000005", "-100.0%"),
  )
  expect change_between(median_from(from), median_from(to)).marked_percent() == shown
}

fn week_of(monday: Str, prices: Str) -> Week {
  Week { monday: Date.parse(monday) else panic("not a date"), prices: prices_of(prices).sorted() }
}

test "figures keep the plots' decimals, and markets with no quotes come before the notes" {
  rows = [
    week_of("2026-12-07", "0"),
    week_of("2026-12-21", "4.3 4.4"),
    week_of("2026-12-28", "4.2 4.5"),
    week_of("2027-12-27", "4"),
  ]
  quotes = Survey { ..survey_of("0.1", ["", "0 4 4.2 4.3 4.4 4.5"]), notes: ["It rained."] }
  expect report([Series { name: "B", weeks: rows }], quotes) == """
    Market  Week        Quotes  Median  Change  Percent
    B       2026-12-07       1     0.0
    B       2026-12-21       2    4.35   +4.35      n/a  over 2 weeks
    B       2026-12-28       2    4.35     0.0     0.0%
    B       2027-12-27       1     4.0   -0.35    -8.0%  over 52 weeks

    At B the median went from 0.0 to 4.0 (n/a).
    A has no quotes.

    Note: It rained.

    """
}
