// Writes plots as a collector would, with none of the program's own code.

pub table Style  | marks: Str  | width: Int {
  plain          | "_"         | 10
  letters        | "L H"       | 5
  star_and_dot   | "* ."       | 5
  second_starred | "_ *"       | 5
  signs          | "- +"       | 5
  twice          | "_ _"       | 5
  words          | "* t f s ." | 2
  five_times     | "_ _ _ _ _" | 2
}

pub type OnRows = Int where 20 <= it <= 49

pub type Low = Int where 0 <= it <= 19

pub type High = Int where 50 <= it <= 999

pub data Stall { low: List<Low>, on_rows: List<OnRows>, high: List<High> }

pub data Collected { left: Stall?, right: Stall, style: Style, is_spaced: Bool, in_tenths: Bool }

// A quote that's written on the row where `on` belongs.
pub data Slip { quote: OnRows, on: OnRows, is_left: Bool }

pub fn Collected.price_text(self, steps: Int) -> Text {
  if @in_tenths { "{steps / 10}.{steps % 10}" } else { "{steps}" }
}

fn Collected.line(self, center: Str, cell: fn(Stall, Bool) -> List<Text>, between: Str) -> Text {
  before = if @left is some(stall) { "{cell(stall, true).reversed().join(between)} | " } else { "" }
  "{before}{center} | {cell(@right, false).join(between)}\n"
}

// The rows begin on line 4.
pub fn Collected.written(self, slip: Slip? = none) -> Text {
  var text = "Key: 4 | 5 = {@price_text(45)}\n"
  text += if @left is none { "| Wa\n" } else { "Ho | | Wa\n" }
  text += @line("LO", (stall, _) => stall.low.map(steps => @price_text(steps)), " ")
  marks = @style.marks.words().map(mark => mark.replace("_", ""))
  for first in 20..50 by @style.width {
    end = first + @style.width
    text += @line(
      "{first / 10}{marks[first % 10 / @style.width]}",
      (stall, is_left) => {
        var digits = stall.on_rows.filter(steps => first <= steps < end).map(steps => steps % 10)
        if slip is some(stray) and stray.is_left == is_left and first <= stray.on < end {
          digits.push(stray.quote % 10)
        }

        digits.sorted().map(digit => "{digit}")
      },
      if @is_spaced { " " } else { "" },
    )
  }

  text + @line("HI", (stall, _) => stall.high.map(steps => @price_text(steps)), ", ")
}
