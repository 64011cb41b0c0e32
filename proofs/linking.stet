// Why a lookup in the linked tables ends at the answer of its key's run.

part of tables

// Returns the position of the entry that refers to a table.
spec fn parent_position(places: Places, root_size: Int, table: Table) -> Int {
  if table.parent_stride == 0 { return table.parent_slot }
  root_size + (places.get(table.parent_stride) else 0) + table.parent_slot
}

spec fn can_link(tables: [List<Table>], places: Places, root_size: Int, size: Int) -> Bool {
  tables.size == max_stride + 1
    and layout.are_placed(places, tables.map(list => list.size))
    and every list in tables {
      every table in list {
        table.parent_stride <= max_stride and 0 <= parent_position(places, root_size, table) < size
      }
    }
}

// Whether an entry refers to a table whose parent's slot is at this position.
spec fn is_link(
  tables: [List<Table>],
  places: Places,
  root_size: Int,
  position: Int,
  entry: Entry,
) -> Bool {
  opaque

  stride = layout.stride_of(entry)
  entry != 0
    and not layout.is_answer(entry)
    and stride <= max_stride < tables.size
    and any i, table in tables[stride] {
      layout.start_of(entry) == places[stride] + (i << stride)
        and parent_position(places, root_size, table) == position
    }
}

spec fn only_links_differ(
  tables: [List<Table>],
  places: Places,
  root_size: Int,
  before: [Entry],
  after: [Entry],
) -> Bool {
  before.size == after.size and every position, entry in after {
    entry == before[position] or is_link(tables, places, root_size, position, entry)
  }
}

spec fn is_linked(places: Places, root_size: Int, entries: [Entry], table: Table) -> Bool {
  position = parent_position(places, root_size, table)
  0 <= position < entries.size and not layout.is_answer(entries[position])
}

// Whether the tables of every stride below `end` have been linked.
spec fn are_linked(
  tables: [List<Table>],
  places: Places,
  root_size: Int,
  entries: [Entry],
  end: Int,
) -> Bool {
  every stride, list in tables {
    every table in list {
      not 1 <= stride < end or is_linked(places, root_size, entries, table)
    }
  }
}

proof fn table_has_place(tables: [List<Table>], places: Places, stride: Stride, i: Int) {
  require tables.size == max_stride + 1, layout.are_placed(places, tables.map(list => list.size))
  require 0 <= i < tables[stride].size

  start = places[stride] + (i << stride)
  claim start >= 0 and start % (1 << stride) == 0 and start + (1 << stride) <= layout.max_entries
}

// A parent's slot is in the root, or among the tables of the stride that it names.
proof fn parent_is_inside(
  runs: Runs,
  tables: [List<Table>],
  places: Places,
  root: Depth,
  stride: Int,
  table: Table,
) {
  require is_laid_out(runs, tables, places), runs.starts.size > 0
  require survey.fits_its_slot(runs.starts[1..], tables, root, stride, table)
  claim stride >= 1 and table.parent_stride <= max_stride
  claim if table.parent_stride == 0 {
    table.parent_slot < 1 << root
  } else {
    0 <= places[table.parent_stride]
      and places[table.parent_stride] + table.parent_slot
        < places[table.parent_stride - 1]
        <= places[0]
  }
}

proof fn parents_are_inside(runs: Runs, tables: [List<Table>], places: Places, root: Depth) {
  require is_laid_out(runs, tables, places), runs.starts.size > 0
  require survey.fit_their_slots(runs.starts[1..], tables, root)
  claim can_link(tables, places, 1 << root, (1 << root) + places[0])

  prove every stride, list in tables {
    every table in list {
      table.parent_stride <= max_stride
        and 0 <= parent_position(places, 1 << root, table) < (1 << root) + places[0]
    }
  } by {
    parent_is_inside(runs, tables, places, root, stride, table)
  }
}

// Each stage of a build. `filled` has the entries as they were before linking.
spec data Work {
  runs: Runs,
  tables: List<List<Table>>,
  places: Places,
  root: Depth,
  filled: List<Entry>,
  built: Tables,
}

spec fn Work.cuts(self) -> [Int] { @runs.starts[min(@runs.starts.size, 1)..] }

spec fn Work.is_done(self) -> Bool {
  root_size = @built.root_size
  are_runs(@runs.starts, @runs.answers)
    and survey.are_surveyed(@cuts(), @tables, @root)
    and is_laid_out(@runs, @tables, @places)
    and @root > 0
    and root_size == 1 << @root
    and @built.root_shift == 64 - @root
    and root_size <= @filled.size == root_size + @places[0]
    and (every slot in 0..root_size {
      @filled[slot] == @runs.answer_at(slot_key(0, slot, key_bits - @root))
    })
    and (every position in root_size..@filled.size {
      is_filled(@runs, @tables, @places, position - root_size, @filled[position])
    })
    and only_links_differ(@tables, @places, root_size, @filled, @built.entries)
    and are_linked(@tables, @places, root_size, @built.entries, max_stride + 1)
}

// Keys have the same answer if there's no cut between them.
internal proof fn same_answer(starts: [Int], answers: [Entry], node: Int, key: Int) {
  require starts.size == answers.size > 0, starts[0] <= node <= key
  require every start in starts { not node < start <= key }
  decreases starts.size
  claim answer_in(starts, answers, key) == answer_in(starts, answers, node)

  last = starts.size - 1
  if key < starts[last] { same_answer(starts[..last], answers[..last], node, key) }
}

proof fn slot_has_one_answer(runs: Runs, key: Key, bits: Int) {
  require are_runs(runs.starts, runs.answers)

  node = nodes.node_of(key, bits)

  require not costs.is_mixed(runs.starts[1..], node, bits)

  claim runs.answer_at(node) == runs.answer_at(key)

  same_answer(runs.starts, runs.answers, node, key)
}

// If a key's slot is mixed, it has a child.
proof fn mixed_slot_has_child(
  cuts: [Int],
  tables: [List<Table>],
  stride: Int,
  first_slot: Int,
  node: Int,
  bits: Int,
  slot_bits: Int,
  key: Key,
) {
  require is_rising(cuts),
    0 <= slot_bits <= bits <= key_bits,
    is_edge(node, bits),
    0 <= node <= key < node + keys_in(bits)
  require survey.has_children(cuts, cuts.size, tables, stride, first_slot, node, bits, slot_bits)

  slot = nodes.node_of(key, slot_bits)
  claim if costs.is_mixed(cuts, slot, slot_bits) {
    survey.has_child(tables, stride, first_slot + nodes.slot_of(node, key, slot_bits))
  }

  if cuts.find_where(cut => slot < cut < slot + keys_in(slot_bits)) is some(at) {
    nodes.node_divides(node, bits, slot_bits)
    nodes.key_is_in_one_node(cuts[at], slot, slot_bits)
    nodes.key_is_in_its_node(cuts[at], slot_bits)
    nodes.key_has_slot(node, bits - slot_bits, slot_bits, cuts[at])
  }
}

proof fn child_is_linked(work: Work, stride: Int, slot: Int) {
  require work.is_done(), 0 <= stride <= max_stride

  position = if stride == 0 { slot } else { work.built.root_size + work.places[stride] + slot }
  claim if survey.has_child(work.tables, stride, slot) {
    0 <= position < work.built.entries.size and not layout.is_answer(work.built.entries[position])
  }
}

// Returns where the table that a link refers to is, in the list for its stride.
spec fn Work.index_of(self, position: Int, entry: Entry) -> Int {
  opaque

  require is_link(@tables, @places, @built.root_size, position, entry)

  spec stride = layout.stride_of(entry)
  claim entry != 0 and not layout.is_answer(entry) and 1 <= stride <= max_stride < @tables.size
  claim 0 <= result < @tables[stride].size
    and layout.start_of(entry) == @places[stride] + (result << stride)
  claim parent_position(@places, @built.root_size, @tables[stride][result]) == position

  (layout.start_of(entry) - @places[layout.stride_of(entry)]) >> layout.stride_of(entry)
}

// Whether a table is the one for the node that a key is in.
spec fn Work.is_on_path(self, key: Int, stride: Int, i: Int) -> Bool {
  1 <= stride <= max_stride < @tables.size
    and 0 <= i < @tables[stride].size
    and @tables[stride][i].node(@cuts()) == nodes.node_of(key, @tables[stride][i].bits())
}

// Returns the stride of the table that has a position, searching from `least`.
spec fn stride_at(places: Places, offset: Int, least: Stride) -> Stride {
  decreases max_stride - least

  if least == max_stride or places[least] <= offset { return least }
  stride_at(places, offset, least + 1)
}

proof fn finds_stride(places: Places, offset: Int, least: Stride, stride: Stride) {
  require least <= stride, places[stride] <= offset
  require every narrower in 1..stride { offset < places[narrower] }
  decreases stride - least
  claim stride_at(places, offset, least) == stride

  if least < stride { finds_stride(places, offset, least + 1, stride) }
}

// The keys that an entry stands for.
spec data Slot { node: Int, bits: Int }

spec fn Work.slot_at(self, position: Int) -> Slot {
  opaque

  offset = position - @built.root_size
  if offset < 0 {
    return Slot { node: slot_key(0, position, key_bits - @root), bits: key_bits - @root }
  }

  stride = stride_at(@places, offset, 1)
  list = @tables.get(stride) else return Slot { node: 0, bits: 0 }
  table = list.get((offset - @places[stride]) >> stride) else return Slot { node: 0, bits: 0 }
  Slot {
    node: key_at(@cuts(), list, stride, offset - @places[stride]),
    bits: table.bits() - stride,
  }
}

// Whether an entry stands for a node that has the key in it, and no cut.
spec fn Work.ends_at(self, key: Int, position: Int) -> Bool {
  Slot { node, bits } = @slot_at(position)
  node == nodes.node_of(key, bits) and not costs.is_mixed(@cuts(), node, bits)
}

proof fn slot_in_table(work: Work, stride: Stride, i: Int, slot: Int) {
  require is_laid_out(work.runs, work.tables, work.places), work.tables.size == max_stride + 1
  require 0 <= i < work.tables[stride].size, 0 <= slot < 1 << stride

  (list, index) = (work.tables[stride], (i << stride) + slot)
  found = work.slot_at(work.built.root_size + work.places[stride] + index)
  claim found.node == key_at(work.cuts(), list, stride, index)
  claim found.bits == list[i].bits() - stride

  stride_has_room(work.runs, work.tables, work.places, stride)
  prove index >> stride == i and 0 <= index < list.size << stride
  finds_stride(work.places, work.places[stride] + index, 1, stride)
}

// The slot that a key picks in a table has its answer, or refers to the next table on its path.
proof fn reads_table(work: Work, key: Key, stride: Stride, i: Int) {
  require work.is_done(), work.is_on_path(key, stride, i)

  (cuts, table) = (work.cuts(), work.tables[stride][i])
  (node, slot_bits) = (table.node(cuts), table.bits() - stride)
  slot = nodes.slot_of(node, key, slot_bits)
  offset = work.places[stride] + (i << stride) + slot
  position = work.built.root_size + offset
  claim slot_bits >= 0
    and slot == (key - node) >> slot_bits
    and offset >= 0
    and position < work.built.entries.size
  claim work.built.entries[position] == work.runs.answer_at(key)
    or (table.depth == work.root and work.leads_on(key, position, work.root + stride))
  claim if layout.is_answer(work.built.entries[position]) { work.ends_at(key, position) }

  cuts_rise(work.runs)
  prove survey.fits_its_slot(cuts, work.tables, work.root, stride, table)
  stride_has_room(work.runs, work.tables, work.places, stride)
  nodes.key_is_in_its_node(key, table.bits())
  nodes.key_has_slot(node, stride, slot_bits, key)
  survey.key_in_table(cuts, work.tables[stride], stride, i, slot)

  inner = nodes.node_of(key, slot_bits)
  entry = work.built.entries[position]
  prove is_filled(work.runs, work.tables, work.places, offset, work.filled[position])
  prove work.filled[position] == work.runs.answer_at(inner)
  if entry != work.filled[position] {
    follows_link(work, key, stride, i, slot)
    return
  }

  answers_are_answers(work.runs.starts, work.runs.answers, inner)
  if table.depth == work.root {
    mixed_slot_has_child(cuts, work.tables, stride, i << stride, node, table.bits(), slot_bits, key)
    child_is_linked(work, stride, (i << stride) + slot)
  } else {
    nodes.node_divides(node, table.bits(), slot_bits)
    nodes.node_is_between(key, slot_bits, node, node + keys_in(table.bits()))
    costs.mixed_has_height(cuts, inner, slot_bits)
  }

  slot_has_one_answer(work.runs, key, slot_bits)
  slot_in_table(work, stride, i, slot)
}

// Whether the entry at a position refers to a table at this depth on a key's path.
spec fn Work.leads_on(self, key: Int, position: Int, depth: Int) -> Bool {
  entry = @built.entries.get(position) else return false
  if not is_link(@tables, @places, @built.root_size, position, entry) { return false }
  (stride, i) = (layout.stride_of(entry), @index_of(position, entry))
  @is_on_path(key, stride, i) and @tables[stride][i].depth == depth
}

proof fn follows_link(work: Work, key: Key, stride: Stride, i: Int, slot: Int) {
  require work.is_done(), work.is_on_path(key, stride, i), 0 <= slot < 1 << stride

  (cuts, table) = (work.cuts(), work.tables[stride][i])
  slot_bits = table.bits() - stride

  require slot_key(table.node(cuts), slot, slot_bits) == nodes.node_of(key, slot_bits)

  offset = work.places[stride] + (i << stride) + slot
  position = work.built.root_size + offset

  require 0 <= work.places[stride] <= offset < work.places[stride - 1],
    position < work.built.entries.size

  entry = work.built.entries[position]

  require is_link(work.tables, work.places, work.built.root_size, position, entry)

  claim table.depth == work.root and work.leads_on(key, position, work.root + stride)

  child = work.tables[layout.stride_of(entry)][work.index_of(position, entry)]
  prove survey.fits_its_slot(cuts, work.tables, work.root, layout.stride_of(entry), child)
  parent_is_inside(work.runs, work.tables, work.places, work.root, layout.stride_of(entry), child)
  survey.key_in_table(cuts, work.tables[stride], stride, i, slot)
}

proof fn reads_root(work: Work, key: Key) {
  require work.is_done()

  bits = key_bits - work.root
  slot = key >> bits
  claim slot < work.built.root_size
  claim work.built.entries[slot] == work.runs.answer_at(key) or work.leads_on(key, slot, work.root)
  claim if layout.is_answer(work.built.entries[slot]) { work.ends_at(key, slot) }

  cuts_rise(work.runs)
  nodes.key_has_slot(0, work.root, bits, key)
  entry = work.built.entries[slot]
  if entry == work.filled[slot] {
    answers_are_answers(work.runs.starts, work.runs.answers, nodes.node_of(key, bits))
    mixed_slot_has_child(work.cuts(), work.tables, 0, 0, 0, key_bits, bits, key)
    slot_has_one_answer(work.runs, key, bits)
  } else {
    child = work.tables[layout.stride_of(entry)][work.index_of(slot, entry)]
    prove survey.fits_its_slot(work.cuts(), work.tables, work.root, layout.stride_of(entry), child)
    parent_is_inside(work.runs, work.tables, work.places, work.root, layout.stride_of(entry), child)
    node = child.node(work.cuts())
    nodes.key_has_slot(0, work.root, bits, node)
    nodes.key_is_in_its_node(node, bits)
  }
}

proof fn descends_to_answer(work: Work, bits: u64, position: Int, depth: Depth, reads: Int) {
  key = Key(bits >> 4)

  require work.is_done(), 0 <= position < work.built.entries.size, reads >= 0

  (below, entry) = (work.built.entries[work.built.root_size..], work.built.entries[position])

  require entry == work.runs.answer_at(key)
    or (work.leads_on(key, position, depth) and reads >= if depth == work.root { 2 } else { 1 })
  require if layout.is_answer(entry) { work.ends_at(key, position) }
  decreases reads

  claim descend(below, entry, bits <<% depth, reads) == work.runs.answer_at(key)
  claim work.ends_at(key, work.built.follow(position, bits <<% depth, reads))

  answers_are_answers(work.runs.starts, work.runs.answers, key)
  if entry != work.runs.answer_at(key) {
    i = work.index_of(position, entry)
    stride = Stride(layout.stride_of(entry))
    reads_table(work, key, stride, i)
    nodes.bits_pick_slot(bits, depth, stride)
    offset = layout.start_of(entry) + ((bits <<% depth) >> (64 - stride))
    descends_to_answer(work, bits, work.built.root_size + offset, depth + stride, reads - 1)
  }
}

proof fn finds_answer(work: Work, bits: u64) {
  require work.is_done()
  claim work.built.look_up(bits) == work.runs.answer_at(bits >> 4)
  claim work.ends_at(bits >> 4, work.built.position_of(bits))

  key = Key(bits >> 4)
  reads_root(work, key)
  root_by_shifts(bits, work.root)
  descends_to_answer(work, bits, key >> (key_bits - work.root), work.root, 2)
}

proof fn root_by_shifts(bits: u64, root: Depth) {
  require root > 0
  claim bits >> (64 - root) == bits >> 4 >> (key_bits - root)
  claim bits *% (u64(1) << root) == bits <<% root
}

// A node with no cut can't contain a mixed one, so it's inside any that it meets.
proof fn is_inside_mixed(cuts: [Int], a: Key, b: Key, slot_bits: Int, bits: Int) {
  (slot, node) = (nodes.node_of(a, slot_bits), nodes.node_of(a, bits))

  require slot == nodes.node_of(b, slot_bits)
  require not costs.is_mixed(cuts, slot, slot_bits), costs.is_mixed(cuts, node, bits)

  claim node <= b < node + keys_in(bits)

  nodes.key_is_in_its_node(a, bits)
  nodes.key_is_in_its_node(a, slot_bits)
  nodes.key_is_in_its_node(b, slot_bits)
  if bits <= slot_bits {
    nodes.node_divides(slot, slot_bits, bits)
    nodes.node_is_between(a, bits, slot, slot + keys_in(slot_bits))
  } else {
    nodes.node_divides(node, bits, slot_bits)
    nodes.node_is_between(a, slot_bits, node, node + keys_in(bits))
  }
}

proof fn shares_slot(work: Work, a: u64, b: u64, bits: Depth) {
  require work.is_done()

  node = nodes.node_of(a >> 4, bits)
  claim if work.built.position_of(a) == work.built.position_of(b)
      and costs.is_mixed(work.cuts(), node, bits) {
    node <= b >> 4 < node + keys_in(bits)
  }

  position = work.built.position_of(a)
  if position == work.built.position_of(b) and costs.is_mixed(work.cuts(), node, bits) {
    finds_answer(work, a)
    finds_answer(work, b)
    is_inside_mixed(work.cuts(), Key(a >> 4), Key(b >> 4), work.slot_at(position).bits, bits)
  }
}

proof fn slots_are_apart(work: Work) {
  require work.is_done()
  claim work.built.keeps_apart(work.cuts())

  prove every a: u64 {
    every b: u64 {
      every bits: Depth {
        node = nodes.node_of(a >> 4, bits)
        if work.built.position_of(a) == work.built.position_of(b)
            and costs.is_mixed(work.cuts(), node, bits) {
          node <= b >> 4 < node + keys_in(bits)
        }
      }
    }
  } by {
    shares_slot(work, a, b, bits)
  }
}
