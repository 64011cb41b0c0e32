// Why placing the largest tables first aligns them all.

part of layout

internal proof fn space_shrinks(counts: [Int], narrow: Int, wide: Int) {
  require 0 <= narrow <= wide
  decreases wide - narrow
  claim space_from(counts, wide) <= space_from(counts, narrow)

  if narrow < wide { space_shrinks(counts, narrow + 1, wide) }
}
