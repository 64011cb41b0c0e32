// Fills in the tables, once their strides have been chosen.

import ./layout { Entry, Space, Stride }
import ./number { Depth, Key, key_bits, significant_bits }
import ./runs { Run }
import ./strides { Strides }

// `root` refers to the first table. If every number gets the same answer, it's that answer.
internal data Tables { root: Entry, entries: List<Entry> }

type Level = root | middle | last

type Builder { strides: read Strides, middles_built: Size, space: Space, entries: List<Entry> }

internal fn build(runs: [Run], strides: Strides) -> Tables {
  require not runs.is_empty(), 0 <= strides.entries <= layout.max_entries

  claim result.entries.size == strides.entries

  var builder = Builder {
    strides,
    middles_built: 0,
    space: Space.new(strides.entries),
    entries: List.filled(strides.entries, Entry(0)),
  }

  root = if runs.size == 1 { layout.answer(runs[0].line) } else { builder.add(runs, 0, 0, :root) }
  if builder.space.free != 0 { panic("the tables need less space than was planned") }
  Tables { root, entries: take builder.entries }
}

// Adds the table for the node at `first_key` and `depth`, and the tables below it. `runs` are those
// that overlap the node, and there are at least two. Returns the entry that refers to the table.
fn Builder.add(edit self, runs: [Run], first_key: Key, depth: Depth, level: Level) -> Entry {
  decreases key_bits - depth

  claim @entries.size == old @entries.size

  stride = @next_stride(runs, depth, level)
  start = @space.allocate(stride)
  slot_bits = key_bits - depth - stride
  expand(runs, first_key, slot_bits, edit @entries[start..start + (1 << stride)])

  // A slot with runs starting partway through it has no single answer, and gets a child.
  var at = 1
  while at < runs.size {
    slot_key = runs[at].start >> slot_bits << slot_bits
    if slot_key == runs[at].start {
      at += 1
      continue
    }

    var end = at + 1
    while end < runs.size and runs[end].start < slot_key + (1 << slot_bits) { end += 1 }
    child = @add(runs[at - 1..end], slot_key, depth + stride, level.below())
    @entries[start + ((slot_key - first_key) >> slot_bits)] = child
    at = end
  }

  layout.child(start, stride)
}

fn Level.below(self) -> Level {
  match self {
    :root => :middle
    :middle => :last
    :last => panic("a table on the last level has a child")
  }
}

fn Builder.next_stride(edit self, runs: [Run], depth: Depth, level: Level) -> Stride {
  match level {
    :root => @strides.root
    :middle => {
      @middles_built += 1
      @strides.middle[@middles_built - 1]
    }
    :last => {
      var all_bits = 0
      for run in runs[1..] { all_bits |= run.start }
      significant_bits(all_bits) - depth
    }
  }
}

// Gives each slot, of 2^slot_bits keys, the answer for its first key.
fn expand(runs: [Run], first_key: Key, slot_bits: Depth, edit slots: [Entry]) {
  var filled = 0
  for at in 1..runs.size {
    end = (runs[at].start - first_key + (1 << slot_bits) - 1) >> slot_bits
    slots[filled..end].fill(layout.answer(runs[at - 1].line))
    filled = end
  }

  slots[filled..].fill(layout.answer(runs[runs.size - 1].line))
}
