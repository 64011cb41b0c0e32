// Why placing the largest tables first aligns them all, and how an answer's lengths are read.

part of layout

internal proof fn space_shrinks(counts: [Int], narrow: Int, wide: Int) {
  require 0 <= narrow <= wide
  decreases wide - narrow
  claim space_from(counts, wide) <= space_from(counts, narrow)

  if narrow < wide { space_shrinks(counts, narrow + 1, wide) }
}

internal proof fn verdict_has_lengths(entry: Entry, size: Int) {
  require is_answer(entry)
  claim has_length(entry, size)
    == (verdict_of(entry) is :routed(to) and to.shortest <= size <= to.longest)
}
