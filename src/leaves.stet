// The digits on one side of a stem.
import ./price { Digit }

pub type Side = left | right

// The sides that a plot's markets are on, in order.
pub fn sides(market_count: Int) -> List<Side> {
  require 1 <= market_count <= 2

  if market_count == 1 { [:right] } else { [:left, :right] }
}

spec fn digits_in(cell: [u8]) -> [u8] { cell.filter(byte => '0' <= byte <= '9') }

// Returns the leaves, nearest the stem first, or none if the cell has something else in it.
pub fn read(cell: [u8], side: Side) -> List<Digit>? {
  claim (result is not none) == every byte in cell { byte is '0'..='9' | ' ' | ',' }

  // Each digit is one leaf, and those on the left are read outward from the center.
  claim if result is some(leaves) {
    leaves.size == digits_in(cell).size and every at, leaf in leaves {
      leaf + 48 == digits_in(cell)[if side == :left { leaves.size - 1 - at } else { at }]
    }
  }

  if not cell.all(byte => byte is '0'..='9' | ' ' | ',') { return none }
  written = cell.filter(byte => byte.is_digit()).map(byte => Digit(byte - '0'))
  match side {
    :left => written.reversed()
    :right => written
  }
}

expect read("431", :left) == [1, 3, 4]
expect read("0 0, 27", :right) == [0, 0, 2, 7]
expect read(each("1 O", "4.5", "-1"), :right) is none
