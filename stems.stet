// Marks the numbers that are on the way to a longer route.
//
// A *stem* is a number whose answer isn't shared by all the numbers that start with it. Some
// longer prefix must start with a stem, so more digits can always complete it, whatever its own
// route's lengths are. A lookup only reads the slot of the number's key, so that slot has to say
// so.
//
// A slot has one answer, so it can't cover all of a stem's numbers. It starts at the stem's key,
// and any other number in it is longer. So raising the slot's reach to just past the stem's length
// affects no other number, and needs no more slots.

import ./layout { is_child, next_position, reach_of }
import ./number { Key, Length, Number, key_bits, max_digits }
import ./runs { Runs }
import ./tables { Tables }

internal fn mark_all(runs: Runs, edit tables: Tables) {
  for run in 1..runs.starts.size {
    // A reach of 15 can't be raised, and that's what a route with no lengths has.
    reach = reach_of(runs.answers[run - 1])
    if reach < max_digits {
      mark_run(runs.starts[run - 1], runs.starts[run], reach, edit tables)
    }
  }
}

// Marks the stems in the run from `start` until `end`. They're the beginnings of the number at
// `end`.
fn mark_run(start: Key, end: Key, reach: Length, edit tables: Tables) {
  var size = 0, bits_left = key_bits
  while end >> bits_left << bits_left != end {
    stem = end >> bits_left << bits_left
    if stem >= start and size >= reach { mark(Number.of(stem, size), edit tables) }
    bits_left -= number.first_code_length((end - stem) << (key_bits - bits_left))
    size += 1
  }
}

fn mark(stem: Number, edit tables: Tables) {
  edit entry = tables.entries[position_of(tables, stem.bits)]
  entry = layout.with_reach(entry, stem.size() + 1)
}

// Returns the position of the answer that a number's bits lead to.
fn position_of(tables: Tables, bits: u64) -> Size {
  var position = Size(bits >> tables.root_shift), rest = bits *% u64(tables.root_size)
  for _ in 0..2 {
    entry = tables.entries[position]
    if is_child(entry) {
      position = tables.root_size + next_position(entry, edit rest)
    }
  }

  position
}
