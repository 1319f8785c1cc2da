// Reads a drawing as a person would. It uses none of the program's own code, so that it notices a
// slip that the reader and the writer share.

// Writes a number of steps as a price, where a step is 10 to `power` millionths.
pub fn by_hand(steps: Int, power: Int) -> Text {
  if power >= 6 { return "{steps * 10.pow(power - 6)}" }
  per_cedi = 10.pow(6 - power)
  "{steps / per_cedi}.{(steps % per_cedi).zero_pad(6 - power)}"
}

table leaves_marked(mark: Str) -> Str {
  ""   => "0123456789"
  "L"  => "01234"
  "H"  => "56789"
  "*"  => "01"
  "t"  => "23"
  "f"  => "45"
  "s"  => "67"
  "."  => "89"
  else => ""
}

// Returns each market's prices, from the top line down and from the center outward.
pub fn read_by_eye(lines: [Str], market_count: Int, power: Int) -> List<List<Text>> {
  var sides = List.filled(market_count, List<Text>())
  for line in lines {
    if line.trim() == "..." { continue }
    var cells = line.split('|').map(cell => cell.words().list())
    center = cells.remove(cells.size - 2).join("")
    expect cells.size == market_count
    if market_count == 2 { cells[0].reverse() }
    stem = center.trim_end_chars(ascii_set("LH*tfs."))
    for side, words in cells {
      for word in words {
        if center is "LO" | "HI" {
          sides[side].push(word)
        } else {
          expect word.size == 1 and leaves_marked(center[stem.size..]).contains(word)
          sides[side].push(by_hand("{stem}{word}".to_int() else panic("no stem in {line}"), power))
        }
      }
    }
  }

  sides
}
