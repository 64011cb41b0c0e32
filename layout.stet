// How an entry is encoded, and where each table below the root goes in the array that holds them.
//
// An entry is 32 bits:
//
//   1LLL…LLLL   an answer: the line L, or no route if every bit is set
//   0AAA…A100   a child: a table's start, plus half its size
//
// A table's size is a power of two and its start is a multiple of that, so the lowest set bit of a
// child gives the stride, and the bits above it give the start. No bits go on a separate stride,
// and a lookup needs no read to find one.

internal const entry_bytes = 4
internal const max_stride = 31
internal const max_entries = 1 << max_stride

const answer_flag: u32 = 0x8000_0000
const no_route: u32 = 0xffff_ffff

// An outgoing line. An entry has 31 bits for an answer, and the last value means "no route".
pub type Line = u32 where it < 0x7fff_ffff

internal type Entry = u32
internal type Stride = Int where 1 <= it <= max_stride

internal fn answer(line: Line?) -> Entry {
  claim is_answer(result) and line_of(result) == line

  if line is some(found) { answer_flag | found } else { no_route }
}

internal fn child(start: Size, stride: Stride) -> Entry {
  require start % (1 << stride) == 0, start + (1 << stride) <= max_entries

  claim not is_answer(result) and start_of(result) == start and stride_of(result) == stride

  u32(start) | u32(1) << (stride - 1)
}

internal fn is_answer(entry: Entry) -> Bool { entry >= answer_flag }

internal fn line_of(entry: Entry) -> Line? {
  require is_answer(entry)

  line_if_any(entry)
}

// A child has no line.
internal fn line_if_any(entry: Entry) -> Line? { Line.of(entry ^ answer_flag) }

internal fn start_of(entry: Entry) -> u32 { entry & (entry -% 1) }

internal fn stride_of(entry: Entry) -> Int { entry.trailing_zeros() + 1 }

// Takes a child's stride from the top of `bits`, and returns the position of the entry they pick.
internal inline fn next_position(child: Entry, edit bits: u64) -> u32 {
  require not is_answer(child)

  tested claim if child != 0 {
    result == start_of(child) + (old bits >> (64 - stride_of(child)))
      and bits == old bits <<% stride_of(child)
  }

  // The processor takes a shift's count modulo 64, so `~zeros` is 64 less the stride.
  zeros = u64(child).trailing_zeros()
  slot = bits >> (~zeros & 63)
  bits = bits <<% 1 <<% (zeros & 63)
  start_of(child) | u32.wrap(slot)
}

// Hands out aligned places for tables, in any order, and leaves no gaps.
//
// It's a buddy allocator that never frees. The free space is one block for each set bit of `free`,
// so a table fits whenever there's that much space in total.
internal type Space { internal readonly free: Size, block_starts: [Int; max_stride + 1] }

internal fn Space.new(entries: Size) -> Space {
  require entries <= max_entries

  var block_starts = [0; max_stride + 1]
  for bit in 0..=max_stride { block_starts[bit] = entries >> (bit + 1) << (bit + 1) }
  Space { free: entries, block_starts }
}

// Returns the start of 2^stride entries, taken from the smallest block that has room.
internal fn Space.allocate(edit self, stride: Stride) -> Size {
  require 1 << stride <= @free

  claim @free == old @free - (1 << stride)

  block = stride + (@free >> stride).trailing_zeros()
  start = @block_starts[block]
  for bit in stride..block { @block_starts[bit] = start + (1 << bit) }
  @free -= 1 << stride
  start
}
