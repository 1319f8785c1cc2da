// Works out which leaves each row is meant to hold, and finds what's out of place.
import ./findings { Findings }
import ./leaves
import ./price { Digit }
import ./sheet { Row }
import ./split { Split }

// `parts` says, for each row, which of its stem's rows it is.
data Placement { split: Split, parts: List<Int> }

pub fn check_rows(rows: [Row], edit findings: Findings) {
  placement = if rows.all(row => row.mark.is_empty()) {
    place_by_position(rows, edit findings) else return
  } else {
    place_by_marks(rows, edit findings) else return
  }

  for at, row in rows {
    part = placement.parts[at]
    if at > 0 and (row.stem, part) <= (rows[at - 1].stem, placement.parts[at - 1]) {
      findings.add_error(row.line, "row {row.label()} can't follow row {rows[at - 1].label()}")
    }

    check_leaves(row, placement.split, part, edit findings)
  }
}

fn place_by_marks(rows: [Row], edit findings: Findings) -> Placement? {
  var possible = copy split.notations
  for row in rows {
    possible.retain(notation => notation.part_of(row.mark) is not none)
    if possible.is_empty() {
      findings.add_error(row.line, "row {row.label()} isn't marked like the rows above it")
      return none
    }
  }

  notation = possible[0]
  parts = rows.map(row => notation.part_of(row.mark) else panic("it has every row's mark"))
  Placement { split: notation.split, parts }
}

// Without marks, a split stem is repeated for each of its rows, though the plot may start and end
// partway through a stem. A very short plot can fit several ways, and gets the one that suits most
// of its leaves.
fn place_by_position(rows: [Row], edit findings: Findings) -> Placement? {
  var possible = List<Placement>()
  for way in Split.all {
    for first_part in 0..way.parts {
      if count_off(rows, way, first_part) is some(placement) { possible.push(placement) }
    }
  }

  if possible.min_by(placement => count_strays(rows, placement)) is some(best) { return best }

  stems = rows.chunks_by(row => row.stem)
  repeated = stems.first_where(run => run.size > 1) else panic("unrepeated stems fit as whole ones")
  findings.add_error(
    repeated[1].line,
    "stem {repeated[1].stem} is repeated, but the stems don't all have 2 rows, or all 5: "
      + "write the empty rows too, or mark the rows",
  )
  none
}

// Numbers the rows in turn. Returns none unless the stem changes just when its parts run out.
fn count_off(rows: [Row], way: Split, first_part: Int) -> Placement? {
  parts = List.filled_by(rows.size, at => (first_part + at) % way.parts)
  for at in 1..rows.size {
    if (rows[at].stem != rows[at - 1].stem) != (parts[at] == 0) { return none }
  }

  Placement { split: way, parts }
}

fn count_strays(rows: [Row], placement: Placement) -> Int {
  var strays = 0
  for at, row in rows {
    for side in row.leaves {
      strays += side.count(leaf => placement.split.part_of(leaf) != placement.parts[at])
    }
  }

  strays
}

fn check_leaves(row: Row, way: Split, part: Int, edit findings: Findings) {
  // There's an error for each leaf that belongs on another row, and for no other.
  claim findings.error_count()
    == (old findings).error_count()
      + row.leaves.sum(side => side.count(leaf => way.part_of(leaf) != part))

  lowest = part * way.width
  for at, side in leaves.sides(row.leaves.size) {
    for leaf in row.leaves[at] {
      if way.part_of(leaf) == part { continue }
      findings.add_error(
        row.line,
        "the {leaf} on the {side.name} is on the wrong row: "
          + "this one holds leaves {lowest} to {lowest + way.width - 1} of stem {row.stem}",
      )
    }
  }
}

// A leaf that breaks its row's order has often strayed from the row above or below.
pub fn check_order(rows: [Row], edit findings: Findings) {
  for row in rows {
    for at, side in leaves.sides(row.leaves.size) {
      (inner, outer) = first_drop(row.leaves[at]) else continue
      findings.add_warning(
        row.line,
        "reading outward on the {side.name}, {outer} comes after {inner}: "
          + "one of them may belong on another row",
      )
    }
  }
}

fn first_drop(digits: [Digit]) -> (Digit, Digit)? {
  claim (result is none) == digits.is_sorted()

  for at in 1..digits.size {
    if digits[at] < digits[at - 1] { return (digits[at - 1], digits[at]) }
  }

  none
}
