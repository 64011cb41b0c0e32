// Fills in the tables, once their strides have been chosen.

import ./layout { Entry, Space, Stride }
import ./number { Depth, Key, key_bits, significant_bits }
import ./runs { Runs }
import ./strides { Strides }

// The root has a list of its own, so that a number's first bits are a position in it as they are.
internal data Tables {
  root: List<Entry>,  // Empty if every number gets the same answer.
  root_shift: Shift,  // 64, less the root's stride.
  below: List<Entry>,
  only_answer: Entry,  // Used only if the root is empty.
}

internal type Shift = Int where 64 - layout.max_stride <= it < 64

data RunSlice { starts: [Key], answers: [Entry] }

type Level = middle | last

type Builder { strides: read Strides, middles_built: Size, space: Space, entries: List<Entry> }

internal fn build(all: Runs, strides: Strides) -> Tables {
  require all.starts.size == all.answers.size > 0, 0 <= strides.entries <= layout.max_entries

  tested claim result.root.size + result.below.size == strides.entries

  runs = RunSlice { starts: all.starts, answers: all.answers }
  only_answer = runs.answers[0]
  if runs.starts.size == 1 {
    if strides.entries != 0 { panic("the tables need less space than was planned") }
    return Tables { root: [], root_shift: 63, below: [], only_answer }
  }

  var root = List.filled(1 << strides.root, Entry(0))
  var builder = Builder {
    strides,
    middles_built: 0,
    space: Space.new(strides.entries - root.size),
    entries: List.filled(strides.entries - root.size, Entry(0)),
  }

  slot_bits = key_bits - strides.root
  expand(runs, 0, slot_bits, edit root)
  each_mixed_slot(runs, slot_bits, (inside, slot_key) => {
    root[slot_key >> slot_bits] = builder.add(inside, slot_key, strides.root, :middle)
  })

  if builder.space.free != 0 { panic("the tables need less space than was planned") }
  Tables { root, root_shift: 64 - strides.root, below: take builder.entries, only_answer }
}

// Adds the table for the node at `first_key` and `depth`, and the tables below it. `runs` are those
// that overlap the node, and there are at least two. Returns the entry that refers to the table.
fn Builder.add(edit self, runs: RunSlice, first_key: Key, depth: Depth, level: Level) -> Entry {
  decreases key_bits - depth

  tested claim @entries.size == old @entries.size

  stride = @next_stride(runs, depth, level)
  start = @space.allocate(stride)
  slot_bits = key_bits - depth - stride
  expand(runs, first_key, slot_bits, edit @entries[start..start + (1 << stride)])

  each_mixed_slot(runs, slot_bits, (inside, slot_key) => {
    child = @add(inside, slot_key, depth + stride, level.below())
    @entries[start + ((slot_key - first_key) >> slot_bits)] = child
  })

  layout.child(start, stride)
}

// A slot with runs starting partway through it has no single answer, and needs a child. This visits
// each one, with the runs that overlap it and its first key.
inline fn each_mixed_slot(runs: RunSlice, slot_bits: Depth, visit: fn(RunSlice, Key)) {
  var at = 1
  while at < runs.starts.size {
    slot_key = runs.starts[at] >> slot_bits << slot_bits
    if slot_key == runs.starts[at] {
      at += 1
      continue
    }

    var end = at + 1
    while end < runs.starts.size and runs.starts[end] < slot_key + (1 << slot_bits) { end += 1 }
    visit(
      RunSlice { starts: runs.starts[at - 1..end], answers: runs.answers[at - 1..end] },
      slot_key,
    )
    at = end
  }
}

fn Level.below(self) -> Level {
  match self {
    :middle => :last
    :last => panic("a table on the last level has a child")
  }
}

fn Builder.next_stride(edit self, runs: RunSlice, depth: Depth, level: Level) -> Stride {
  match level {
    :middle => {
      @middles_built += 1
      @strides.middle[@middles_built - 1]
    }
    :last => {
      var all_bits = 0
      for start in runs.starts[1..] { all_bits |= start }
      significant_bits(all_bits) - depth
    }
  }
}

// Gives each slot, of 2^slot_bits keys, the answer for its first key.
fn expand(runs: RunSlice, first_key: Key, slot_bits: Depth, edit slots: [Entry]) {
  var filled = 0
  for at in 1..runs.starts.size {
    end = (runs.starts[at] - first_key + (1 << slot_bits) - 1) >> slot_bits
    slots[filled..end].fill(runs.answers[at - 1])
    filled = end
  }

  slots[filled..].fill(runs.answers[runs.answers.size - 1])
}
