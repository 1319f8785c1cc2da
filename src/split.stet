// The ways to share a stem's ten leaves among its rows, which are called its parts.
import ./price { Digit }

// `width` is how many different leaves a row can hold.
pub table Split | parts: Int | width: Int {
  whole         | 1          | 10
  halves        | 2          | 5
  fifths        | 5          | 2
}

// Returns which of its stem's rows a leaf belongs on, counting from 0.
pub fn Split.part_of(self, leaf: Digit) -> Int {
  claim result == match self {
    :whole => 0
    :halves => [0, 0, 0, 0, 0, 1, 1, 1, 1, 1][leaf]
    :fifths => [0, 0, 1, 1, 2, 2, 3, 3, 4, 4][leaf]
  }

  leaf / @width
}

// The marks that follow a stem to tell its rows apart, lowest first.
pub data Notation { split: Split, marks: List<Text> } where marks.size == split.parts

// Of those that have all of a plot's marks, it's read in the first that misplaces the fewest
// leaves.
pub const notations: List<Notation> = [
  Notation { split: :whole, marks: [""] },
  Notation { split: :halves, marks: ["L", "H"] },
  Notation { split: :halves, marks: ["*", "."] },
  Notation { split: :halves, marks: ["", "*"] },
  Notation { split: :halves, marks: ["-", "+"] },
  Notation { split: :fifths, marks: ["*", "t", "f", "s", "."] },
]

pub fn Notation.part_of(self, mark: Str) -> Int? {
  @marks.find_where(known => known.bytes.equals_no_case_ascii(mark))
}

pub fn is_mark(mark: Str) -> Bool {
  notations.any(notation => notation.part_of(mark) is not none)
}

// The marks that plots are drawn with.
pub fn usual_marks(split: Split) -> List<Text> {
  usual =
    notations.first_where(notation => notation.split == split) else panic("each split has one")
  usual.marks
}
