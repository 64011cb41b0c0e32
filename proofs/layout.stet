// Why placing the largest tables first aligns them all.

part of layout

internal proof fn space_shrinks(counts: [Int], narrow: Int, wide: Int) {
  require 0 <= narrow <= wide
  decreases wide - narrow
  claim space_from(counts, wide) <= space_from(counts, narrow)

  if narrow < wide { space_shrinks(counts, narrow + 1, wide) }
}

proof fn space_is_aligned(counts: [Int], from: Int, stride: Int) {
  require 0 <= stride <= from, stride <= max_stride, counts.size == max_stride + 1
  decreases counts.size - from
  claim space_from(counts, from) % (1 << stride) == 0

  if from < counts.size {
    space_is_aligned(counts, from + 1, stride)
    stays_aligned(space_from(counts, from + 1), max(counts[from], 0), from, stride)
  }
}

proof fn stays_aligned(start: Int, count: Int, wide: Int, stride: Int) {
  require 0 <= stride <= wide <= max_stride, start >= 0, count >= 0, start % (1 << stride) == 0
  claim (start + (count << wide)) % (1 << stride) == 0
}
