part of loss

proof fn contains_its_end(text: [u8], piece: [u8]) { claim (text + piece).contains(piece) }

proof fn joined_contains_each(start: [u8], pieces: [Text], separator: [u8]) {
  claim every piece in pieces { (start + pieces.join(separator)).contains(piece) }

  if pieces.size > 1 {
    earlier = pieces[..pieces.size - 1]
    last = pieces[pieces.size - 1]
    text = start + earlier.join(separator)
    joined_contains_each(start, earlier, separator)
    contains_its_end(text + separator, last)
  }
}

pub proof fn more_lines_still_list(few: [Text], more: [Text], source: Source, coarser: Precision) {
  require lists_every_change(few, source, coarser), every line in few { more.has(line) }
  claim lists_every_change(more, source, coarser)
}
