// Fills in the tables, once their strides have been chosen.

import ./layout { Entry, Space, Stride }
import ./number { Depth, Key, key_bits, significant_bits }
import ./runs { Run }
import ./strides { Strides }

// The root has a list of its own, so that a number's first bits are a position in it as they are.
internal data Tables {
  root: List<Entry>,  // Empty if every number gets the same answer.
  root_shift: Shift,  // 64, less the root's stride.
  below: List<Entry>,
  only_answer: Entry,  // Used only if the root is empty.
}

internal type Shift = Int where 64 - layout.max_stride <= it < 64

type Level = middle | last

type Builder { strides: read Strides, middles_built: Size, space: Space, entries: List<Entry> }

internal fn build(runs: [Run], strides: Strides) -> Tables {
  require not runs.is_empty(), 0 <= strides.entries <= layout.max_entries

  tested claim result.root.size + result.below.size == strides.entries

  only_answer = layout.answer(runs[0].line)
  if runs.size == 1 {
    if strides.entries != 0 { panic("the tables need less space than was planned") }
    return Tables { root: [], root_shift: 63, below: [], only_answer }
  }

  var root = List.filled(1 << strides.root, Entry(0))
  var builder = Builder {
    strides,
    middles_built: 0,
    space: Space.new(strides.entries - root.size),
    entries: List.filled(strides.entries - root.size, Entry(0)),
  }

  slot_bits = key_bits - strides.root
  expand(runs, 0, slot_bits, edit root)
  each_mixed_slot(runs, slot_bits, (inside, slot_key) => {
    root[slot_key >> slot_bits] = builder.add(inside, slot_key, strides.root, :middle)
  })

  if builder.space.free != 0 { panic("the tables need less space than was planned") }
  Tables { root, root_shift: 64 - strides.root, below: take builder.entries, only_answer }
}

// Adds the table for the node at `first_key` and `depth`, and the tables below it. `runs` are those
// that overlap the node, and there are at least two. Returns the entry that refers to the table.
fn Builder.add(edit self, runs: [Run], first_key: Key, depth: Depth, level: Level) -> Entry {
  decreases key_bits - depth

  tested claim @entries.size == old @entries.size

  stride = @next_stride(runs, depth, level)
  start = @space.allocate(stride)
  slot_bits = key_bits - depth - stride
  expand(runs, first_key, slot_bits, edit @entries[start..start + (1 << stride)])

  each_mixed_slot(runs, slot_bits, (inside, slot_key) => {
    child = @add(inside, slot_key, depth + stride, level.below())
    @entries[start + ((slot_key - first_key) >> slot_bits)] = child
  })

  layout.child(start, stride)
}

// A slot with runs starting partway through it has no single answer, and needs a child. This visits
// each one, with the runs that overlap it and its first key.
inline fn each_mixed_slot(runs: [Run], slot_bits: Depth, visit: fn([Run], Key)) {
  var at = 1
  while at < runs.size {
    slot_key = runs[at].start >> slot_bits << slot_bits
    if slot_key == runs[at].start {
      at += 1
      continue
    }

    var end = at + 1
    while end < runs.size and runs[end].start < slot_key + (1 << slot_bits) { end += 1 }
    visit(runs[at - 1..end], slot_key)
    at = end
  }
}

fn Level.below(self) -> Level {
  match self {
    :middle => :last
    :last => panic("a table on the last level has a child")
  }
}

fn Builder.next_stride(edit self, runs: [Run], depth: Depth, level: Level) -> Stride {
  match level {
    :middle => {
      @middles_built += 1
      @strides.middle[@middles_built - 1]
    }
    :last => {
      var all_bits = 0
      for run in runs[1..] { all_bits |= run.start }
      significant_bits(all_bits) - depth
    }
  }
}

// Gives each slot, of 2^slot_bits keys, the answer for its first key.
fn expand(runs: [Run], first_key: Key, slot_bits: Depth, edit slots: [Entry]) {
  var filled = 0
  for at in 1..runs.size {
    end = (runs[at].start - first_key + (1 << slot_bits) - 1) >> slot_bits
    slots[filled..end].fill(layout.answer(runs[at - 1].line))
    filled = end
  }

  slots[filled..].fill(layout.answer(runs[runs.size - 1].line))
}
