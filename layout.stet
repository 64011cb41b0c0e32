// How an entry is encoded, and where each table goes in the array, counting from the root's end.
//
// An entry is 32 bits:
//
//   1LLL…LLLL SSSS GGGG RRRR   an answer: the line L, for numbers of S to G digits
//   1111…1111 0000 0000 RRRR   an answer: no prefix matches
//   1111…1111 0001 0000 RRRR   an answer: barred
//   0AAA…AAAA AAAA AAAA A100   a child: a table's start, plus half its size
//
// R is the answer's *reach*. A number that ends up at this entry can be completed by more digits if
// it has fewer than R. That's G, or 0 with no line, unless stems.stet has changed it.
//
// A table's size is a power of two and its start is a multiple of that, so the lowest set bit of a
// child gives the stride, and the bits above it give the start. No bits go on a separate stride,
// and a lookup needs no read to find one.

import ./number { Length }

part proofs/layout

internal const entry_bytes = 4
internal const max_stride = 31
internal const max_entries = 1 << max_stride

const answer_flag: u32 = 0x8000_0000
const no_route: u32 = 0xffff_f000
const bar_flag: u32 = 0x100

// An outgoing line. An entry has 19 bits for one, and the last value means "no route".
pub type Line = u32 where it < 0x7_ffff

// What a route says about the numbers for which it's the longest match.
internal data Destination { line: Line, shortest: Length, longest: Length }

// What a number's longest matching prefix says about it.
internal type Verdict = routed(Destination) | barred | unmatched

internal type Entry = u32
internal type Stride = Int where 1 <= it <= max_stride

// The encoding, as claims see it. A `proved require` or a type's claim mustn't call a function that
// the code also runs, or an importer's `must not panic` can't rely on it (see slow/importer.sh).
internal spec fn answer(verdict: Verdict) -> Entry {
  claim is_answer(result) and verdict_of(result) == verdict

  match verdict {
    :routed(to) =>
      (1 << 31) + (to.line << 12) + u32((to.shortest << 8) + (to.longest << 4) + to.longest)
    :barred => (1 << 32) - (1 << 12) + (1 << 8)
    :unmatched => (1 << 32) - (1 << 12)
  }
}

internal spec fn is_answer(entry: Entry) -> Bool { entry >= 1 << 31 }

// Whether an answer has a line for numbers of this length.
internal spec fn has_length(entry: Entry, size: Int) -> Bool {
  opaque

  entry >> 12 != 0xf_ffff and (entry >> 8 & 15) <= size <= (entry >> 4 & 15)
}

internal spec fn reach_of(entry: Entry) -> Int { entry & 15 }

internal spec fn differ_only_in_reach(a: Entry, b: Entry) -> Bool { a >> 4 == b >> 4 }

internal spec fn start_of(entry: Entry) -> u32 { entry & (entry -% 1) }

internal spec fn stride_of(entry: Entry) -> Int { entry.trailing_zeros() + 1 }

internal fn leaf(verdict: Verdict) -> Entry {
  claim result == answer(verdict)

  match verdict {
    :routed(to) =>
      answer_flag | to.line << 12 | u32(to.shortest) << 8 | u32(to.longest) << 4 | u32(to.longest)
    :barred => no_route | bar_flag
    :unmatched => no_route
  }
}

internal fn child(start: Size, stride: Stride) -> Entry {
  require start % (1 << stride) == 0, start + (1 << stride) <= max_entries

  claim not is_answer(result) and start_of(result) == start and stride_of(result) == stride
  claim result != 0

  u32(start) | u32(1) << (stride - 1)
}

internal fn is_child(entry: Entry) -> Bool { entry < answer_flag }

internal fn line_of(entry: Entry) -> Line? {
  require not is_child(entry)

  line_if_any(entry)
}

// A child has no line.
internal fn line_if_any(entry: Entry) -> Line? { Line.of((entry ^ answer_flag) >> 12) }

internal fn verdict_of(entry: Entry) -> Verdict {
  line = line_if_any(entry) else return if entry & bar_flag != 0 { :barred } else { :unmatched }
  :routed(Destination { line, shortest: Length(entry >> 8 & 15), longest: Length(entry >> 4 & 15) })
}

internal fn decode_reach(entry: Entry) -> Length {
  claim result == reach_of(entry)

  Length(entry & 15)
}

internal fn with_reach(entry: Entry, reach: Length) -> Entry { entry & ~15 | u32(reach) }

// Takes a child's stride from the top of `bits`, and returns the position of the entry they pick.
internal inline fn next_position(child: Entry, edit bits: u64) -> u32 {
  require is_child(child)

  claim if child != 0 {
    result == start_of(child) + (old bits >> (64 - stride_of(child)))
      and bits == old bits <<% stride_of(child)
  }

  // The processor takes a shift's count modulo 64, so `~zeros` is 64 less the stride.
  zeros = u64(child).trailing_zeros()
  slot = bits >> (~zeros & 63)
  bits = bits <<% 1 <<% (zeros & 63)
  start = child & (child -% 1)
  start | u32.wrap(slot)
}

// Where the tables of each stride start. Those of stride s end where those of s - 1 start, so the
// first number is the size of them all.
internal type Places = [Int; max_stride + 1]

// Returns the entries in `counts[s]` tables of each stride s, from `stride` up.
internal spec fn space_from(counts: [Int], stride: Int) -> Int {
  decreases counts.size - stride
  claim result >= 0

  if not 0 <= stride < counts.size { return 0 }
  (max(counts[stride], 0) << stride) + space_from(counts, stride + 1)
}

// Whether the tables of a stride are aligned, and have just the room that they need.
internal spec fn has_room(places: Places, counts: [Int], stride: Int) -> Bool {
  1 <= stride <= max_stride < counts.size
    and places[stride] % (1 << stride) == 0
    and places[stride - 1] % (1 << stride) == 0
    and places[stride - 1] == places[stride] + (counts[stride] << stride)
}

// Whether the tables fill their space from position 0, with no gap or overlap.
internal spec fn are_placed(places: Places, counts: [Int]) -> Bool {
  places[max_stride] == 0
    and places[0] == space_from(counts, 1) <= max_entries
    and (every stride in 1..max_stride + 1 { has_room(places, counts, stride) })
    and every wide in 0..max_stride + 1 {
      every narrow in 0..wide { 0 <= places[wide] <= places[narrow] }
    }
}

// Places `counts[s]` tables of each stride s. The largest go first, so each one is aligned, and
// there are no gaps.
internal fn places(counts: [Size]) -> Places {
  require counts.size == max_stride + 1
  proved require space_from(counts, 1) <= max_entries
  claim are_placed(result, counts)
  claim never panics

  var starts = [0; max_stride + 1]
  for stride in reverse 1..max_stride + 1 {
    invariant every done in stride - 1..max_stride + 1 {
      starts[done] == space_from(counts, done + 1)
    }

    proof space_shrinks(counts, 1, stride)
    starts[stride - 1] = starts[stride] + (counts[stride] << stride)
  }

  prove every stride in 1..max_stride + 1 { has_room(starts, counts, stride) }

  prove every wide in 0..max_stride + 1 {
    every narrow in 0..wide { 0 <= starts[wide] <= starts[narrow] }
  } by {
    space_shrinks(counts, narrow + 1, wide + 1)
  }

  starts
}
