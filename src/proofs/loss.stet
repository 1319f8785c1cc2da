part of loss

pub proof fn more_lines_still_list(few: [Text], more: [Text], source: Source, coarser: Precision) {
  require lists_every_change(few, source, coarser), every line in few { more.has(line) }
  claim lists_every_change(more, source, coarser)
}
