// Fills in the tables, once their strides have been chosen.

import ./layout { Entry, Places, max_stride }
import ./number { Depth, Key, key_bits, key_count }
import ./runs { Runs, are_runs }
import ./strides { Strides }
import ./survey { Table }

// The root comes first, so that a number's first bits are a position as they are. A child's
// position is counted from the root's end.
internal data Tables {
  entries: List<Entry>,  // Empty if every number gets the same answer.
  root_size: Size,
  root_shift: Shift,   // 64, less the root's stride if it has one.
  only_answer: Entry,  // Used only if there are no entries.
} where root_size <= entries.size

internal type Shift = Int where 64 - max_stride <= it < 64

// One core fills this many entries at a time, so small tables start no threads.
const entries_per_chunk = 1 << 17

// A run is written this many entries at a time, however short it is.
const burst = 16

internal fn build(runs: Runs, strides: Strides, chunk_size: Size = entries_per_chunk) -> Tables {
  require runs.starts.size == runs.answers.size > 0, 0 <= strides.entries <= layout.max_entries
  require chunk_size.is_power_of_two()
  proved require are_runs(runs.starts, runs.answers), strides.are_best(runs.starts[1..])

  claim result.entries.size == strides.entries

  if runs.starts.size == 1 {
    return Tables { entries: [], root_size: 0, root_shift: 63, only_answer: runs.answers[0] }
  }

  tables = survey.tables_by_stride(runs.starts[1..], strides)
  places = layout.places(tables.map(list => list.size))
  root_size = 1 << strides.root
  if root_size + places[0] != strides.entries {
    panic("the tables aren't the size that was planned")
  }

  var entries = List.filled(strides.entries, Entry(0))
  entries[..root_size].parallel_chunks(chunk_size, (first, edit chunk) => {
    expand_part(runs, first << (key_bits - strides.root), key_bits - strides.root, edit chunk)
  })

  entries[root_size..].parallel_chunks(chunk_size, (first, edit chunk) => {
    fill_below(runs, tables, places, first, edit chunk)
  })

  link(tables, places, edit entries[..root_size], edit entries[root_size..])
  Tables { entries, root_size, root_shift: 64 - strides.root, only_answer: runs.answers[0] }
}

// Fills the entries from position `first`. Tables are aligned, and so are chunks, so a chunk is
// either part of one table or a number of whole ones.
simd fn fill_below(
  runs: Runs,
  tables: [List<Table>],
  places: Places,
  first: Size,
  edit chunk: [Entry],
) {
  claim terminates

  for stride in reverse 1..=max_stride {
    start = max(first, places[stride])
    end = min(first + chunk.size, places[stride - 1])
    if start >= end { continue }

    size = 1 << stride
    offset = start - places[stride]
    if size > chunk.size {
      table = tables[stride][offset >> stride]
      slot_bits = key_bits - table.depth - stride
      return expand_part(
        runs,
        key_of(runs, table) + ((offset & (size - 1)) << slot_bits),
        slot_bits,
        edit chunk,
      )
    }

    for i, table in tables[stride][offset >> stride..(end - places[stride]) >> stride] {
      slot_bits = key_bits - table.depth - stride
      expand(
        runs,
        table.first_run,
        key_of(runs, table),
        slot_bits,
        size,
        edit chunk[start - first + i * size..],
      )
    }
  }
}

// Returns a table's first key.
fn key_of(runs: Runs, table: Table) -> Key {
  runs.starts[table.first_run + 1] >> (key_bits - table.depth) << (key_bits - table.depth)
}

// Fills a part of a large table, which has to search for its first run.
simd fn expand_part(runs: Runs, first_key: Key, slot_bits: Depth, edit slots: [Entry]) {
  claim terminates

  first_run = runs.starts.partition_point(start => start <= first_key) - 1
  expand(runs, first_run, first_key, slot_bits, slots.size, edit slots)
}

// Gives each of the first `count` slots, of 2^slot_bits keys, the answer for its first key.
//
// Most runs are short, and a loop of just their length would be mispredicted. So this writes past
// the end of each, and of the last. The slots after `count` have to be filled later.
inline fn expand(
  runs: Runs,
  first_run: Size,
  first_key: Key,
  slot_bits: Depth,
  count: Size,
  edit slots: [Entry],
) {
  require count <= slots.size

  var filled = 0, run = first_run
  while filled < count {
    answer = runs.answers[run]
    run += 1
    run_end = runs.starts.get(run) else key_count
    end = min(((run_end - first_key - 1) >> slot_bits) + 1, count)
    if end + burst > slots.size {
      slots[filled..end].fill(answer)
    } else {
      loop {
        edit next = slots[filled..filled + burst]
        for k in 0..burst { next[k] = answer }
        filled += burst
        if filled >= end { break }
      }
    }

    filled = end
  }
}

// Has each table's parent refer to it.
fn link(tables: [List<Table>], places: Places, edit root: [Entry], edit below: [Entry]) {
  for stride in 1..=max_stride {
    for i, table in tables[stride] {
      child = layout.child(places[stride] + (i << stride), stride)
      if table.parent_stride == 0 {
        root[table.parent_slot] = child
      } else {
        below[places[table.parent_stride] + table.parent_slot] = child
      }
    }
  }
}
