part of loss

proof fn contains_when_extended(text: [u8], more: [u8], piece: [u8]) {
  require text.contains(piece)
  claim (text + more).contains(piece)

  prove every at in 0..=text.size {
    if appears_at(text, piece, at) { appears_at(text + more, piece, at) }
  }
}

proof fn contains_its_end(text: [u8], piece: [u8]) {
  claim (text + piece).contains(piece)

  prove appears_at(text + piece, piece, text.size)
}

proof fn joined_contains_each(start: [u8], pieces: [Text], separator: [u8]) {
  claim every piece in pieces { (start + pieces.join(separator)).contains(piece) }

  if pieces.size == 1 { contains_its_end(start, pieces[0]) }
  if pieces.size > 1 {
    earlier = pieces[..pieces.size - 1]
    last = pieces[pieces.size - 1]
    text = start + earlier.join(separator)
    joined_contains_each(start, earlier, separator)
    prove start + pieces.join(separator) == text + (separator + last)
    prove start + pieces.join(separator) == (text + separator) + last
    contains_its_end(text + separator, last)
    prove every piece in earlier { (text + (separator + last)).contains(piece) } by {
      contains_when_extended(text, separator + last, piece)
    }
  }
}

pub proof fn more_lines_still_list(few: [Text], more: [Text], source: Source, coarser: Precision) {
  require lists_every_change(few, source, coarser), every line in few { more.has(line) }
  claim lists_every_change(more, source, coarser)
}
