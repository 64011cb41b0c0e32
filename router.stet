// Looks numbers up in the finished tables.

import ./layout { Entry, entry_bytes, is_answer, line_of }
import ./number { Number }
import ./runs { Line }
import ./tables { Tables }

const max_reads = 3

// `route_all` works on this many numbers at once, which is as many as a byte can tell apart.
const block_size = 256

// Compiled routes. They never change, so to change a route, compile a new Router.
pub type Router { internal tables: Tables }

// Returns the size of the tables.
pub fn Router.bytes(self) -> Int { @tables.entries.size * entry_bytes }

// Returns the line of the number's longest matching prefix, or none if no prefix matches.
pub fn Router.route(self, number: Number) -> Line? {
  claim read_table.calls.size <= 3
  claim never allocates

  var entry = @tables.root, bits = number.bits
  for _ in 0..max_reads {
    if is_answer(entry) { break }
    entry = read_table(@tables, next_position(entry, edit bits))
  }

  line_of(entry)
}

// Routes each number as `route` would, and puts its answer at the same position in `lines`.
// It's faster than a loop, since the reads for different numbers wait for memory together.
pub fn Router.route_all(self, numbers: [Number], edit lines: [Line?]) {
  require lines.size == numbers.size

  tested claim every i, number in numbers { lines[i] == @route(number) }
  claim read_table.calls.size <= 3 * numbers.size
  claim never allocates

  if is_answer(@tables.root) { return lines.fill(line_of(@tables.root)) }
  for first in 0..numbers.size by block_size {
    end = min(first + block_size, numbers.size)
    route_block(@tables, numbers[first..end], edit lines[first..end])
  }
}

// Takes all the numbers down one level at a time. No branch depends on an entry that was just read,
// since a wrong guess there would throw away the reads that had been started after it.
fn route_block(tables: Tables, numbers: [Number], edit lines: [Line?]) {
  require numbers.size <= block_size, lines.size == numbers.size

  claim read_table.calls.size <= 3 * numbers.size

  var entries = [tables.root; block_size], bits = [u64(0); block_size]
  var unanswered = [u8(0); block_size], count = numbers.size
  for i, number in numbers {
    bits[i] = number.bits
    unanswered[i] = u8(i)
  }

  var positions = [u32(0); block_size]
  for _ in 0..max_reads {
    for at, i in unanswered[..count] {
      positions[at] = next_position(entries[i], edit bits[i])
      tables.entries.prefetch(positions[at])
    }

    var kept = 0
    for at in 0..count {
      i = unanswered[at]
      entries[i] = read_table(tables, positions[at])
      unanswered[kept] = i
      kept += Int(not is_answer(entries[i]))
    }

    count = kept
  }

  for i in 0..numbers.size { lines[i] = line_of(entries[i]) }
}

// Takes a child's stride from the top of `bits`, and returns the position of the entry they pick.
fn next_position(child: Entry, edit bits: u64) -> u32 {
  bits = bits.rotate_left(layout.stride_of(child))
  layout.start_of(child) | (u32.wrap(bits) & layout.slot_mask(child))
}

// Every read that a lookup makes goes through here, so that they can be counted.
fn read_table(tables: Tables, position: u32) -> Entry { tables.entries[position] }
