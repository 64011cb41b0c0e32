// Fills in the tables, once their strides have been chosen.

import ./costs
import ./layout { Entry, Places, Stride, max_stride }
import ./nodes { is_edge, keys_in, slot_key }
import ./number { Depth, Key, key_bits, key_count }
import ./runs { Runs, answer_in, answers_are_answers, are_runs, is_rising }
import ./strides { Strides }
import ./survey { Table, key_at }

part proofs/filling, proofs/linking

// The root comes first, so that a number's first bits are a position as they are. A child's
// position is counted from the root's end.
internal data Tables {
  entries: List<Entry>,  // Empty if every number gets the same answer.
  root_size: Size,
  root_shift: Shift,   // 64, less the root's stride if it has one.
  only_answer: Entry,  // Used only if there are no entries.
} where root_size <= entries.size

internal type Shift = Int where 64 - max_stride <= it < 64

// Returns the answer that a number's bits lead to. It's none if they lead out of the tables, or
// if the third read isn't an answer.
internal spec fn Tables.look_up(self, bits: u64) -> Entry? {
  if @entries.size == 0 { return descend([], @only_answer, bits, 0) }
  entry = try @entries.get(bits >> @root_shift)
  descend(@entries[@root_size..], entry, bits *% u64(@root_size), 2)
}

internal spec fn descend(below: [Entry], entry: Entry, bits: u64, reads: Int) -> Entry? {
  decreases max(reads, 0)

  if layout.is_answer(entry) { return entry }
  if reads <= 0 or entry == 0 { return none }
  stride = layout.stride_of(entry)
  next = try below.get(layout.start_of(entry) + (bits >> (64 - stride)))
  descend(below, next, bits <<% stride, reads - 1)
}

// Returns the position of the last entry that a lookup reads.
internal spec fn Tables.position_of(self, bits: u64) -> Int {
  @follow(bits >> @root_shift, bits *% u64(@root_size), 2)
}

internal spec fn Tables.follow(self, position: Int, bits: u64, reads: Int) -> Int {
  decreases max(reads, 0)

  entry = @entries.get(position) else return position
  if layout.is_answer(entry) or entry == 0 or reads <= 0 { return position }
  stride = layout.stride_of(entry)
  next = @root_size + layout.start_of(entry) + (bits >> (64 - stride))
  @follow(next, bits <<% stride, reads - 1)
}

// Whether an entry that serves a key in a mixed node serves none outside it.
internal spec fn Tables.keeps_apart(self, cuts: [Int]) -> Bool {
  opaque

  every a: u64 {
    every b: u64 {
      every bits: Depth {
        node = nodes.node_of(a >> 4, bits)
        if @position_of(a) == @position_of(b) and costs.is_mixed(cuts, node, bits) {
          node <= b >> 4 < node + keys_in(bits)
        }
      }
    }
  }
}

// One core fills this many entries at a time, so small tables start no threads.
const entries_per_chunk = 1 << 17

// A run is written this many entries at a time, however short it is.
const burst = 16

internal fn build(runs: Runs, strides: Strides, chunk_size: Size = entries_per_chunk) -> Tables {
  require runs.starts.size == runs.answers.size > 0, 0 <= strides.entries <= layout.max_entries
  require chunk_size.is_power_of_two()
  proved require are_runs(runs.starts, runs.answers), strides.are_best(runs.starts[1..])

  claim result.entries.size == strides.entries
  claim every bits: u64 { result.look_up(bits) == runs.answer_at(bits >> 4) }
  claim if runs.starts.size > 1 {
    result.entries.size > 0 and result.keeps_apart(runs.starts[1..])
  }

  claim never panics
  claim terminates

  if runs.starts.size == 1 {
    return Tables { entries: [], root_size: 0, root_shift: 63, only_answer: runs.answers[0] }
  }

  tables = survey.tables_by_stride(runs.starts[1..], strides)
  counts: List<Size> = tables.map(list => list.size)
  places = layout.places(counts)
  proof can_fill(runs, tables, places, counts, strides.root)
  root_size = 1 << strides.root

  var entries = List.filled(strides.entries, Entry(0))
  fill_root(runs, key_bits - strides.root, chunk_size, edit entries[..root_size])
  fill_below(runs, tables, places, chunk_size, edit entries[root_size..])
  spec filled = entries
  proof parents_are_inside(runs, tables, places, strides.root)
  link(tables, places, root_size, edit entries)

  built = Tables { entries, root_size, root_shift: 64 - strides.root, only_answer: runs.answers[0] }
  spec work = Work { runs, tables, places, root: strides.root, filled, built }
  prove every bits: u64 { built.look_up(bits) == runs.answer_at(bits >> 4) } by {
    finds_answer(work, bits)
  }

  proof slots_are_apart(work)
  built
}

fn fill_root(runs: Runs, slot_bits: Depth, chunk_size: Size, edit root: [Entry]) {
  require chunk_size > 0
  proved require are_runs(runs.starts, runs.answers), root.size == 1 << (key_bits - slot_bits)
  claim every slot, entry in root { entry == runs.answer_at(slot_key(0, slot, slot_bits)) }
  claim never panics
  claim terminates

  root.parallel_chunks(chunk_size, (first, edit chunk) => {
    invariant every slot in 0..min(first, root.size) {
      root[slot] == runs.answer_at(slot_key(0, slot, slot_bits))
    }

    proof nodes.slots_are_in_node(0, key_bits - slot_bits, slot_bits, first + chunk.size)
    expand_part(runs, 0, first, slot_bits, edit chunk)
  })
}

fn fill_below(
  runs: Runs,
  tables: [List<Table>],
  places: Places,
  chunk_size: Size,
  edit below: [Entry],
) {
  require chunk_size.is_power_of_two()
  proved require is_laid_out(runs, tables, places), below.size == places[0]
  claim every position, entry in below { is_filled(runs, tables, places, position, entry) }
  claim never panics
  claim terminates

  chunk_bits: ProofOnly<Int> = proof_only(chunk_size.trailing_zeros())
  below.parallel_chunks(chunk_size, (first, edit chunk) => {
    invariant every position in 0..min(first, below.size) {
      is_filled(runs, tables, places, position, below[position])
    }

    proof chunk_is_aligned(first, chunk_size)
    fill_chunk(runs, tables, places, first, edit chunk, chunk_bits)
  })
}

// Fills the entries from position `first`. Tables are aligned, and so are chunks, so a chunk is
// either part of one table or a number of whole ones.
simd fn fill_chunk(
  runs: Runs,
  tables: [List<Table>],
  places: Places,
  first: Size,
  edit chunk: [Entry],
  chunk_bits: ProofOnly<Int>,
) {
  proved require is_laid_out(runs, tables, places), is_chunk(places, first, chunk.size, chunk_bits)
  claim every position in first..first + chunk.size {
    is_filled(runs, tables, places, position, chunk[position - first])
  }

  claim never panics
  claim terminates

  for stride in reverse 1..max_stride + 1 {
    invariant every position in first..min(first + chunk.size, places[stride - 1]) {
      is_filled(runs, tables, places, position, chunk[position - first])
    }

    start = max(first, places[stride])
    end = min(first + chunk.size, places[stride - 1])
    if start >= end { continue }

    size = 1 << stride
    offset = start - places[stride]
    proof chunk_fits_tables(places, first, chunk.size, chunk_bits, stride)
    if size > chunk.size {
      expand_in_table(runs, tables[stride], stride, offset, edit chunk)
    } else {
      expand_tables(runs, tables[stride], stride, offset, end - start, edit chunk[start - first..])
    }
  }
}

// Fills a part of one table. `offset` counts slots from the first table of this stride.
inline fn expand_in_table(
  runs: Runs,
  list: [Table],
  stride: Stride,
  offset: Size,
  edit slots: [Entry],
) {
  proved require are_fillable(runs, list, stride), offset < list.size << stride
  proved require slots.size > 0, offset % (1 << stride) + slots.size <= 1 << stride
  claim every slot in offset..offset + slots.size {
    slots[slot - offset] == answer_for(runs, list, stride, slot)
  }

  claim never panics
  claim terminates

  table = list[offset >> stride]
  slot_bits = key_bits - table.depth - stride
  first_slot = offset & ((1 << stride) - 1)
  node = key_of(runs, table)
  proof nodes.slots_are_in_node(node, stride, slot_bits, first_slot + slots.size)
  expand_part(runs, node, first_slot, slot_bits, edit slots)
  prove every slot in offset..offset + slots.size {
    slots[slot - offset] == answer_for(runs, list, stride, slot)
  } by {
    survey.key_in_table(
      runs.starts[1..],
      list,
      stride,
      offset >> stride,
      slot - offset + first_slot,
    )
  }
}

// Fills the first `count` slots with whole tables, and may write past them as `expand` does.
inline fn expand_tables(
  runs: Runs,
  list: [Table],
  stride: Stride,
  offset: Size,
  count: Size,
  edit slots: [Entry],
) {
  proved require are_fillable(runs, list, stride), offset + count <= list.size << stride
  proved require count <= slots.size, offset % (1 << stride) == 0, count % (1 << stride) == 0
  claim every slot in offset..offset + count {
    slots[slot - offset] == answer_for(runs, list, stride, slot)
  }

  claim never panics
  claim terminates

  size = 1 << stride
  var filled = 0
  while filled < count {
    decreases count - filled

    proof steps_by_table(offset, filled, count, stride)
    spec i = (offset + filled) >> stride
    table = list[(offset + filled) >> stride]
    slot_bits = key_bits - table.depth - stride
    node = key_of(runs, table)
    proof nodes.slots_are_in_node(node, stride, slot_bits, size)
    expand(runs, table.first_run, node, slot_bits, size, edit slots[filled..])
    prove every slot in offset + filled..offset + filled + size {
      slots[slot - offset] == answer_for(runs, list, stride, slot)
    } by {
      survey.key_in_table(runs.starts[1..], list, stride, i, slot - offset - filled)
    }

    filled += size
  }
}

// Returns a table's first key.
fn key_of(runs: Runs, table: Table) -> Key {
  proved require table.first_run + 1 < runs.starts.size, table.depth <= key_bits
  claim result == table.node(runs.starts[1..])
  claim never panics

  cut = runs.starts[Int(table.first_run) + 1]
  bits = key_bits - Int(table.depth)
  cut >> bits << bits
}

// Fills a part of a large table, which has to search for its first run.
simd fn expand_part(
  runs: Runs,
  node: Key,
  first_slot: Size,
  slot_bits: Depth,
  edit slots: [Entry],
) {
  proved require are_runs(runs.starts, runs.answers), slots.size > 0
  proved require slot_key(node, first_slot + slots.size - 1, slot_bits) < key_count
  claim every slot in first_slot..first_slot + slots.size {
    slots[slot - first_slot] == runs.answer_at(slot_key(node, slot, slot_bits))
  }

  claim never panics
  claim terminates

  first_key = node + (first_slot << slot_bits)
  first_run = runs.starts.partition_point(start => start <= first_key) - 1
  expand(runs, first_run, first_key, slot_bits, slots.size, edit slots)
}

// Gives each of the first `count` slots, of 2^slot_bits keys, the answer for its first key.
//
// Most runs are short, and a loop of just their length would be mispredicted. So this writes past
// the end of each, and of the last. The slots after `count` have to be filled later.
inline fn expand(
  runs: Runs,
  first_run: Size,
  first_key: Key,
  slot_bits: Depth,
  count: Size,
  edit slots: [Entry],
) {
  require count <= slots.size
  proved require are_runs(runs.starts, runs.answers), first_run < runs.starts.size
  proved require runs.starts[first_run] <= first_key < end_of(runs, first_run)
  proved require slot_key(first_key, count - 1, slot_bits) < key_count
  claim every slot in 0..count {
    slots[slot] == runs.answer_at(slot_key(first_key, slot, slot_bits))
  }

  claim never panics
  claim terminates

  var filled = 0, run = first_run
  while filled < count {
    // A burst may spill past `filled`, but the slots before it are final.
    invariant 0 <= filled <= count and first_run <= run <= runs.starts.size
    invariant filled == count or is_next_run(runs, run, first_key, slot_bits, filled)
    invariant every slot in 0..filled {
      slots[slot] == runs.answer_at(slot_key(first_key, slot, slot_bits))
    }

    decreases runs.starts.size - run

    answer = runs.answers[run]
    run += 1
    run_end = runs.starts.get(run) else key_count
    end = min(((run_end - first_key - 1) >> slot_bits) + 1, count)
    proof expands_run(runs, run - 1, first_key, slot_bits, count, filled, end)
    write_run(answer, filled, end, edit slots)
    filled = end
  }
}

// Gives the slots from `start` until `end` an answer, and perhaps some of the later ones too.
inline fn write_run(answer: Entry, start: Int, end: Int, edit slots: [Entry]) {
  proved require 0 <= start <= end <= slots.size
  claim every slot in 0..end {
    slots[slot] == if slot < start { (old slots)[slot] } else { answer }
  }

  claim never panics
  claim terminates

  if end + burst > slots.size { return slots[start..end].fill(answer) }

  var filled = start
  loop {
    invariant every slot in 0..filled {
      slots[slot] == if slot < start { (old slots)[slot] } else { answer }
    }

    decreases end - filled

    edit next = slots[filled..filled + burst]
    for k in 0..burst { next[k] = answer }
    filled += burst
    if filled >= end { break }
  }
}

// Has each table's parent refer to it.
fn link(tables: [List<Table>], places: Places, root_size: Size, edit entries: [Entry]) {
  proved require can_link(tables, places, root_size, entries.size)
  claim only_links_differ(tables, places, root_size, old entries, entries)
  claim are_linked(tables, places, root_size, entries, max_stride + 1)
  claim never panics

  for stride in 1..max_stride + 1 {
    // Only the parents' slots change, and each has one child, so no link is overwritten.
    invariant only_links_differ(tables, places, root_size, old entries, entries)
    invariant are_linked(tables, places, root_size, entries, stride)

    for i, table in tables[stride] {
      invariant every done in 0..i { is_linked(places, root_size, entries, tables[stride][done]) }

      proof table_has_place(tables, places, stride, i)
      child = layout.child(places[stride] + (i << stride), stride)
      first_slot = if table.parent_stride == 0 {
        0
      } else {
        root_size + places[table.parent_stride]
      }

      prove is_link(tables, places, root_size, first_slot + table.parent_slot, child)
      entries[first_slot + table.parent_slot] = child
    }
  }
}
