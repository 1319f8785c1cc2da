test "dates are kept once each, earliest first, with unknown last" {
  expect "{read("2027-01-05,UNKNOWN , 2026-12-08, unknown, 2027-01-05")}"
    == "2026-12-08, 2027-01-05, unknown"
  expect read("unknown") == Dates.unknown()
}

test "any day of the calendar is a date" {
  day = each("2028-02-29", "2000-02-29", "0001-01-01", "9999-12-31")
  expect "{read(day)}" == day
}

test "anything else is a mistake, even beside a date" {
  wrong = each(
    "",
    "2026-02-30",
    "2100-02-29",
    "2026-13-01",
    "0000-01-01",
    "8/12/2026",
    "2026-12-8",
    "+026-12-08",
    "2026-12-08 2026-12-09",
    "2026-12-08T09:00",
    "not known",
  )
  expect read(each(wrong, "2026-12-08, {wrong}", "{wrong}, unknown")) fails Mistake { .. }
}

test "whatever dates are written read back the same" (days: List<Day>, has_unknown: Bool) {
  written = Dates.of(days, has_unknown)
  expect read("{written}") == written
}

test "a week runs from Monday to Sunday, and is named by its Monday" {
  (days, monday) = each(
    ("2026-12-07, 2026-12-13", "2026-12-07"),
    ("2026-12-31, 2027-01-03", "2026-12-28"),
    ("2028-03-01", "2028-02-28"),
    ("1969-12-28", "1969-12-22"),
    ("0001-01-01, 0001-01-07", "0001-01-01"),
    ("9999-12-31", "9999-12-27"),
  )
  expect read(days).week() == Date.parse(monday)
  expect read(each("2026-12-13, 2026-12-14", "2025-12-08, 2026-12-08", "{days}, unknown")).week()
    is none
}
