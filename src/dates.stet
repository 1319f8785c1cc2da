// The days on which a plot's prices were quoted.
import time { Date }
import ./findings { Mistake }

// The calendar has no year 0. It begins on a Monday, so each day's week has one.
pub type Day = Date where it.year >= 1

pub type Dates { pub readonly known: List<Day>, pub readonly has_unknown: Bool }
  // Each known day is there once, earliest first.
  claim every i in 1..@known.size { @known[i - 1] < @known[i] }
  claim @has_unknown or @known.size > 0

const unknown_word = "unknown"

pub fn Dates.unknown() -> Dates { Dates { known: [], has_unknown: true } }

// With no day at all, the date is unknown.
fn Dates.of(days: [Day], has_unknown: Bool) -> Dates {
  claim every day: Day { result.known.has(day) == days.has(day) }
  claim result.has_unknown == (has_unknown or days.is_empty())

  var known = days.sorted()
  known.dedup()
  Dates { known, has_unknown: has_unknown or days.is_empty() }
}

pub fn union(all: [Dates]) -> Dates {
  claim every day: Day {
    result.known.has(day) == any own in all { own.known.has(day) }
  }

  claim result.has_unknown == (all.is_empty() or any own in all { own.has_unknown })

  Dates.of(all.flat_map(own => own.known), all.any(own => own.has_unknown))
}

// Whether `monday` is one, and every date is known to be from then to the next Sunday.
pub spec fn Dates.lie_in_week(self, monday: Date) -> Bool {
  monday.weekday() == 1
    and not @has_unknown
    and every day in @known { 0 <= day.day_number() - monday.day_number() <= 6 }
}

// Returns the Monday of the week that all of the dates are known to be in, if there is one.
pub fn Dates.week(self) -> Date? {
  claim every monday: Date { (result == monday) == @lie_in_week(monday) }

  if @has_unknown { return none }
  monday = @known[0].monday()
  if @known.all(day => day.monday() == monday) { monday } else { none }
}

pub Dates is Shown {
  fn text(self) -> Text {
    var words = @known.map(day => "{day}")
    if @has_unknown { words.push(unknown_word) }
    words.join(", ")
  }
}

pub Dates is FromText {
  misfit = "must be a date such as 2026-12-08"

  fn read(text: Str) -> Dates? {
    some(read(text)) catch _ { none }
  }
}

// Reads dates that are separated by commas.
pub fn read(text: Str) -> Dates {
  var days = List<Day>(), has_unknown = false
  for piece in text.split(',') {
    word = piece.trim()
    if word.lower_ascii() == unknown_word {
      has_unknown = true
    } else {
      day = parse_day(word)
        else fail Mistake { message: "`{word}` isn't a date such as 2026-12-08, or `unknown`" }
      days.push(day)
    }
  }

  Dates.of(days, has_unknown)
}

fn parse_day(word: Str) -> Day? { Day.of(try Date.parse(word)) }
