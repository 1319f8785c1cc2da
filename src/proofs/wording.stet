part of wording

proof fn contains_its_end(text: [u8], piece: [u8]) { claim (text + piece).contains(piece) }

proof fn joined_contains_each(start: [u8], pieces: [Text], separator: [u8]) {
  claim every piece in pieces { (start + pieces.join(separator)).contains(piece) }

  if pieces.size > 1 {
    earlier = pieces[..pieces.size - 1]
    last = pieces[pieces.size - 1]
    text = start + earlier.join(separator)
    joined_contains_each(start, earlier, separator)
    contains_its_end(text + separator, last)
  }
}
