// Works out which leaves each row is meant to hold, and finds what's out of place.
import ./findings { Findings }
import ./leaves
import ./price { Digit }
import ./sheet { Row }
import ./split { Notation, Split }
import ./wording

part proofs/placement

// `parts` says, for each row, which of its stem's rows it is.
data Placement { split: Split, parts: List<Int> }

// The rows don't show how their stems are split.
data Unclear { line: Int, message: Text }

// Whether the rows are split as their marks say. Unmarked rows are numbered in turn, starting again
// at each new stem.
spec fn Placement.agrees_with(self, rows: [Row]) -> Bool {
  @parts.size == rows.size
    and (every part in @parts { 0 <= part < @split.parts })
    and if rows.all(row => row.mark.is_empty()) {
      @counts_off(rows)
    } else {
      any notation in split.notations {
        notation.split == @split
          and every at, row in rows { notation.part_of(row.mark) == @parts[at] }
      }
    }
}

spec fn Placement.counts_off(self, rows: [Row]) -> Bool {
  @parts.size == rows.size and every at in 1..rows.size {
    if rows[at].stem == rows[at - 1].stem {
      @parts[at] == @parts[at - 1] + 1
    } else {
      @parts[at] == 0 and @parts[at - 1] == @split.parts - 1
    }
  }
}

// The mistakes on one row: each leaf that it can't hold, and the row itself if it's out of order.
spec fn Placement.mistakes_at(self, rows: [Row], at: Int) -> Int {
  if not (0 <= at < rows.size == @parts.size) { return 0 }
  is_out_of_order = at > 0 and (rows[at].stem, @parts[at]) <= (rows[at - 1].stem, @parts[at - 1])
  Int(is_out_of_order)
    + rows[at].leaves.sum(side => side.count(leaf => @split.part_of(leaf) != @parts[at]))
}

// Whether the rows are in order, and each can hold all of its leaves.
pub spec fn are_in_place(rows: [Row]) -> Bool {
  any placement: Placement {
    placement.agrees_with(rows)
      and every at in 0..rows.size { placement.mistakes_at(rows, at) == 0 }
  }
}

// Whether each price on a row is lower than each price on the rows after it, on either side.
pub spec fn never_overlap(rows: [Row]) -> Bool {
  every j in 0..rows.size {
    every i in 0..j { is_below(rows[i], rows[j]) }
  }
}

spec fn is_below(lower: Row, upper: Row) -> Bool {
  every lows in lower.leaves {
    every low in lows {
      every highs in upper.leaves {
        every high in highs { lower.stem * 10 + low < upper.stem * 10 + high }
      }
    }
  }
}

pub fn check_rows(rows: [Row], edit findings: Findings) {
  // Every row is checked. There's an error for each mistake, and for nothing else.
  claim findings.error_count()
    == (old findings).error_count()
      + if place(rows) returns placement {
        range_list(0, rows.size).sum(at => placement.mistakes_at(rows, at))
      } else {
        1
      }

  claim if not findings.has_errors() { are_in_place(rows) and never_overlap(rows) }

  placement = place(rows) catch unclear {
    findings.add_error(unclear.line, unclear.message)
    return
  }

  for at, row in rows {
    invariant findings.error_count()
      == (old findings).error_count() + range_list(0, at).sum(i => placement.mistakes_at(rows, i))
    invariant if not findings.has_errors() {
      every i in 0..at { placement.mistakes_at(rows, i) == 0 }
    }

    part = placement.parts[at]
    if at > 0 and (row.stem, part) <= (rows[at - 1].stem, placement.parts[at - 1]) {
      findings.add_error(row.line, "row {row.label()} can't follow row {rows[at - 1].label()}")
    }

    check_leaves(row, placement.split, part, edit findings)
  }

  prove if not findings.has_errors() { never_overlap(rows) } by {
    rows_in_place_never_overlap(rows, placement)
  }
}

fn place(rows: [Row]) -> Placement {
  claim if succeeds { result.agrees_with(rows) }

  if rows.all(row => row.mark.is_empty()) { place_by_position(rows) } else { place_by_marks(rows) }
}

fn place_by_marks(rows: [Row]) -> Placement {
  // The marks are only refused if no notation has them all.
  claim succeeds
    == split.notations.any(notation => rows.all(row => notation.part_of(row.mark) is not none))

  // A leaf isn't blamed for the choice of notation: no other way to read the marks misplaces fewer.
  claim every notation in split.notations {
    if rows.all(row => notation.part_of(row.mark) is not none) {
      succeeds and count_strays(rows, result) <= count_strays(rows, as_marked(rows, notation))
    }
  }

  claim if succeeds {
    result.parts.size == rows.size
      and (every part in result.parts { 0 <= part < result.split.parts })
      and any notation in split.notations {
        notation.split == result.split
          and every at, row in rows { notation.part_of(row.mark) == result.parts[at] }
      }
  }

  var possible = copy split.notations
  for at, row in rows {
    invariant every notation in possible {
      split.notations.has(notation)
        and every i in 0..at { notation.part_of(rows[i].mark) is not none }
    }

    invariant every notation in split.notations {
      possible.has(notation) or any i in 0..at { notation.part_of(rows[i].mark) is none }
    }

    possible.retain(notation => notation.part_of(row.mark) is not none)
    if possible.is_empty() {
      fail Unclear {
        line: row.line,
        message: "row {row.label()} isn't marked like the rows above it",
      }
    }
  }

  readings = possible.map(notation => as_marked(rows, notation))
  readings.min_by(placement => count_strays(rows, placement)) else panic("a notation is left")
}

fn as_marked(rows: [Row], notation: Notation) -> Placement {
  proved require every row in rows { notation.part_of(row.mark) is not none }
  claim result.split == notation.split and result.parts.size == rows.size
  claim every at, row in rows { notation.part_of(row.mark) == result.parts[at] }

  parts = rows.map(row => notation.part_of(row.mark) else panic("it has every row's mark"))
  Placement { split: notation.split, parts }
}

// Without marks, a split stem is repeated for each of its rows, though the plot may start and end
// partway through a stem. A very short plot can fit several ways, and gets the one that suits most
// of its leaves.
fn place_by_position(rows: [Row]) -> Placement {
  claim if succeeds {
    result.counts_off(rows) and every part in result.parts { 0 <= part < result.split.parts }
  }

  // If the rows can be numbered in some way, they are, and no other way misplaces fewer leaves.
  claim every way in Split.all {
    every first_part in 0..way.parts {
      if count_off(rows, way, first_part) is some(other) {
        succeeds and count_strays(rows, result) <= count_strays(rows, other)
      }
    }
  }

  var possible = List<Placement>()
  for way in Split.all {
    for first_part in 0..way.parts {
      if count_off(rows, way, first_part) is some(placement) { possible.push(placement) }
    }
  }

  if possible.min_by(placement => count_strays(rows, placement)) is some(best) { return best }

  stems = rows.chunks_by(row => row.stem)
  repeated = stems.first_where(run => run.size > 1) else panic("unrepeated stems fit as whole ones")
  fail Unclear {
    line: repeated[1].line,
    message: "stem {repeated[1].stem} is repeated, but the stems don't all have 2 rows, or all 5: "
      + "write the empty rows too, or mark the rows",
  }
}

// Numbers the rows in turn. Returns none unless the stem changes just when its parts run out.
fn count_off(rows: [Row], way: Split, first_part: Int) -> Placement? {
  proved require 0 <= first_part < way.parts
  claim if result is some(placement) {
    placement.counts_off(rows)
      and every part in placement.parts { 0 <= part < placement.split.parts }
  }

  parts = List.filled_by(rows.size, at => (first_part + at) % way.parts)
  for at in 1..rows.size {
    if (rows[at].stem != rows[at - 1].stem) != (parts[at] == 0) { return none }
  }

  Placement { split: way, parts }
}

fn count_strays(rows: [Row], placement: Placement) -> Int {
  proved require placement.parts.size == rows.size
  claim result == range_list(0, rows.size).sum(
    at => rows[at].leaves.sum(
      side => side.count(leaf => placement.split.part_of(leaf) != placement.parts[at])
    )
  )

  var strays = 0
  for at, row in rows {
    for side in row.leaves {
      strays += side.count(leaf => placement.split.part_of(leaf) != placement.parts[at])
    }
  }

  strays
}

fn check_leaves(row: Row, way: Split, part: Int, edit findings: Findings) {
  // There's an error for each leaf that belongs on another row, and for no other.
  claim findings.error_count()
    == (old findings).error_count()
      + row.leaves.sum(side => side.count(leaf => way.part_of(leaf) != part))

  lowest = part * way.width
  for at, side in leaves.sides(row.leaves.size) {
    for leaf in row.leaves[at] {
      if way.part_of(leaf) == part { continue }
      findings.add_error(
        row.line,
        "the {leaf} on the {side.name} is on the wrong row: "
          + "this one holds leaves {lowest} to {lowest + way.width - 1} of stem {row.stem}",
      )
    }
  }
}

// A leaf that breaks its row's order has often strayed from the row above or below.
pub fn check_order(rows: [Row], edit findings: Findings) {
  // There's a warning for each side of a row that's out of order, and for nothing else.
  claim findings.all.size
    == (old findings).all.size + rows.sum(row => row.leaves.count(side => not side.is_sorted()))
  claim findings.error_count() == (old findings).error_count()

  for row in rows {
    for at, side in leaves.sides(row.leaves.size) {
      (inner, outer) = first_drop(row.leaves[at]) else continue
      findings.add_warning(
        row.line,
        "reading outward on the {side.name}, {outer} comes after {inner}: {wording.advice}",
      )
    }
  }
}

// Returns the first two neighbors that are out of order, as they're read outward.
pub fn first_drop(digits: [Digit]) -> (Digit, Digit)? {
  claim (result is none) == digits.is_sorted()
  claim if result is some((inner, outer)) {
    outer < inner and any at in 1..digits.size { digits[at - 1] == inner and digits[at] == outer }
  }

  for at in 1..digits.size {
    if digits[at] < digits[at - 1] { return (digits[at - 1], digits[at]) }
  }

  none
}
