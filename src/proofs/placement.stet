part of placement

proof fn rows_in_place_never_overlap(rows: [Row], placement: Placement) {
  require placement.parts.size == rows.size
  require every at in 0..rows.size { placement.mistakes_at(rows, at) == 0 }
  claim never_overlap(rows)

  prove every at in 1..rows.size {
    (rows[at - 1].stem, placement.parts[at - 1]) < (rows[at].stem, placement.parts[at])
  }

  prove every j in 0..rows.size {
    every i in 0..j {
      (rows[i].stem, placement.parts[i]) < (rows[j].stem, placement.parts[j])
    }
  }
}
