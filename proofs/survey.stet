// Why the survey lists just the tables that were planned.

part of survey

// The lists only grow, and what's true of a table stays true when they do.
spec fn extends(before: [List<Table>], after: [List<Table>]) -> Bool {
  before.size == after.size == max_stride + 1 and every stride in 0..max_stride + 1 {
    before[stride].size <= after[stride].size
      and every i in 0..before[stride].size { after[stride][i] == before[stride][i] }
  }
}

spec fn is_pushed(before: [List<Table>], after: [List<Table>], stride: Int, table: Table) -> Bool {
  before.size == after.size == max_stride + 1
    and 1 <= stride <= max_stride
    and after[stride] == before[stride] + [table]
    and every other in 0..max_stride + 1 { other == stride or after[other] == before[other] }
}

proof fn still_fits_slot(
  cuts: [Int],
  before: [List<Table>],
  after: [List<Table>],
  root: Int,
  stride: Int,
  table: Table,
) {
  require extends(before, after), fits_its_slot(cuts, before, root, stride, table)
  claim fits_its_slot(cuts, after, root, stride, table)
}

proof fn keeps_children(
  cuts: [Int],
  done: Int,
  before: [List<Table>],
  after: [List<Table>],
  stride: Int,
  first_slot: Int,
  node: Int,
  bits: Int,
  slot_bits: Int,
) {
  require extends(before, after),
    has_children(cuts, done, before, stride, first_slot, node, bits, slot_bits)
  claim has_children(cuts, done, after, stride, first_slot, node, bits, slot_bits)
}

proof fn keeps_child(before: [List<Table>], after: [List<Table>], stride: Int, slot: Int) {
  require extends(before, after)
  claim if has_child(before, stride, slot) { has_child(after, stride, slot) }
}

proof fn counts_one_more(before: [Int], after: [Int], stride: Int, from: Int) {
  require before.size == after.size, 0 <= stride < before.size, stride <= max_stride, from >= 0
  require after[stride] == before[stride] + 1, before[stride] >= 0
  require every other in 0..before.size { other == stride or after[other] == before[other] }
  decreases before.size - from
  claim space_from(after, from)
    == space_from(before, from) + if from <= stride { 1 << stride } else { 0 }

  if from < before.size { counts_one_more(before, after, stride, from + 1) }
}

proof fn adds_table(
  cuts: [Int],
  before: [List<Table>],
  after: [List<Table>],
  root: Int,
  stride: Int,
  table: Table,
) {
  require is_pushed(before, after, stride, table), fit_their_slots(cuts, before, root)
  require fits_its_slot(cuts, before, root, stride, table)
  claim extends(before, after) and fit_their_slots(cuts, after, root)
  claim space_of(after) == space_of(before) + keys_in(stride)
  claim has_child(after, table.parent_stride, table.parent_slot)

  prove every other, list in after {
    every listed in list { fits_its_slot(cuts, after, root, other, listed) }
  } by {
    still_fits_slot(cuts, before, after, root, other, listed)
  }

  counts_one_more(before.map(list => list.size), after.map(list => list.size), stride, 1)
}

proof fn list_fits(tables: [List<Table>], stride: Stride) {
  require tables.size == max_stride + 1
  claim tables[stride].size << stride <= space_of(tables)
}

// The survey has listed `done` of the root's children, which are all those before `edge`.
spec fn has_surveyed(
  cuts: [Int],
  strides: Strides,
  tables: [List<Table>],
  done: Int,
  at: Int,
  edge: Int,
) -> Bool {
  opaque

  bits = key_bits - strides.root
  is_rising(cuts)
    and strides.are_costed(cuts)
    and strides.entries <= max_entries
    and is_at(cuts, at, edge, bits)
    and done == middle_strides(cuts, edge, bits).size
    and space_of(tables) == middles(cuts, edge, bits)
    and fit_their_slots(cuts, tables, strides.root)
    and middles_have_children(cuts, tables, strides.root)
    and has_children(cuts, at, tables, 0, 0, 0, key_bits, bits)
}

proof fn no_tables_take_no_space(counts: [Int], from: Int) {
  require every count in counts { count == 0 }, from >= 0
  decreases counts.size - from
  claim space_from(counts, from) == 0

  if from < counts.size { no_tables_take_no_space(counts, from + 1) }
}

proof fn survey_starts(cuts: [Int], strides: Strides, tables: [List<Table>]) {
  require is_rising(cuts), strides.are_costed(cuts), strides.entries <= max_entries
  require tables.size == max_stride + 1, every list in tables { list.size == 0 }
  claim has_surveyed(cuts, strides, tables, 0, 0, 0)

  no_tables_take_no_space(tables.map(list => list.size), 1)
}

proof fn has_another_cut(
  cuts: [Int],
  strides: Strides,
  tables: [List<Table>],
  done: Int,
  at: Int,
  edge: Int,
) {
  require has_surveyed(cuts, strides, tables, done, at, edge), done < strides.middle.size
  claim at < cuts.size

  costs.skips_to_cut(cuts, edge, at, key_bits - strides.root)
}

proof fn passes_root_edge(
  cuts: [Key],
  strides: Strides,
  tables: [List<Table>],
  done: Int,
  at: Int,
  edge: Int,
) {
  require has_surveyed(cuts, strides, tables, done, at, edge), 0 <= at < cuts.size

  bits = key_bits - strides.root

  require cuts[at] & ((1 << bits) - 1) == 0

  claim has_surveyed(cuts, strides, tables, done, at + 1, cuts[at])

  nodes.node_by_masks(cuts[at], bits)
  costs.skips_to_cut(cuts, edge, at, bits)
}

// The table on the second level for the cut at `at`.
spec fn is_middle_for(cuts: [Int], root: Int, at: Int, table: Table) -> Bool {
  0 <= at < cuts.size
    and table.first_run == at
    and table.depth == root
    and table.parent_stride == 0
    and table.parent_slot == slot_of(0, cuts[at], key_bits - root)
}

proof fn finds_middle(
  cuts: [Key],
  strides: Strides,
  tables: [List<Table>],
  done: Int,
  at: Int,
  edge: Int,
) {
  require has_surveyed(cuts, strides, tables, done, at, edge),
    0 <= at < cuts.size,
    0 <= done < strides.middle.size

  bits = key_bits - strides.root

  require cuts[at] & ((1 << bits) - 1) != 0

  (node, stride) = (node_of(cuts[at], bits), strides.middle[done])
  claim cuts.size <= max_entries and cuts[at] >> bits == slot_of(0, cuts[at], bits) < max_entries
  claim 1 <= stride <= min(bits, max_stride) and costs.starts_inside(cuts, at, node, bits)
  claim fit_their_slots(cuts, tables, strides.root)
  claim middle_strides(cuts, node + keys_in(bits), bits).size == done + 1
  claim space_of(tables) + costs.split_cost(cuts, node, bits, stride)
    == middles(cuts, node + keys_in(bits), bits)
    <= max_entries
  claim every table: Table {
    if is_middle_for(cuts, strides.root, at, table) {
      fits_its_slot(cuts, tables, strides.root, stride, table)
    }
  }

  end = node + keys_in(bits)
  nodes.node_by_masks(cuts[at], bits)
  nodes.node_is_between(cuts[at], bits, edge, key_count)
  costs.skips_to_cut(cuts, edge, at, bits)
  prove costs.starts_inside(cuts, at, node, bits) and costs.is_mixed(cuts, node, bits)

  best = costs.best_stride(cuts, node, bits, key_bits)
  costs.adds_node(cuts, node, bits)
  costs.middles_grow(cuts, end, key_count, bits)
  prove stride == best
    and costs.middle_cost(cuts, node, bits) == costs.split_cost(cuts, node, bits, best)
  costs.second_read_is_no_worse(cuts, node, bits)
  costs.split_has_its_table(cuts, node, bits, stride)

  costs.trie_has_an_entry_for_each_cut(cuts, strides.root)
  nodes.size_is_shift(strides.root)
  nodes.key_has_slot(0, strides.root, bits, cuts[at])
}

internal proof fn fits_a_stride(bits: Int) {
  claim if keys_in(bits) <= max_entries { bits <= max_stride }
}

// A table on the second level, and the lists as they were just after it was added.
spec data Parent { root: Int, stride: Stride, first_cut: Int, node: Int, tables: List<List<Table>> }

spec fn Parent.bits(self) -> Int { key_bits - @root }
spec fn Parent.slot_bits(self) -> Int { key_bits - @root - @stride }
spec fn Parent.end(self) -> Int { @node + keys_in(@bits()) }
spec fn Parent.index(self) -> Int { (@tables.get(@stride)?.size else 0) - 1 }

spec fn Parent.space_until(self, cuts: [Int], edge: Int) -> Int {
  space_of(@tables) + leaves(cuts, edge, @slot_bits()) - leaves(cuts, @node, @slot_bits())
}

spec fn Parent.was_added(self, cuts: [Int]) -> Bool {
  is_rising(cuts)
    and cuts.size <= max_entries
    and @root >= 0
    and @slot_bits() >= 0
    and costs.starts_inside(cuts, @first_cut, @node, @bits())
    and @node == costs.node_at(cuts, @first_cut, @bits())
    and fit_their_slots(cuts, @tables, @root)
    and @index() >= 0
    and is_middle_for(cuts, @root, @first_cut, @tables[@stride][@index()])
    and @space_until(cuts, @end()) <= max_entries
}

// Whether the lists have gained its children for the first `done` cuts, and no other parent.
spec fn Parent.has_gained(self, cuts: [Int], tables: [List<Table>], done: Int) -> Bool {
  extends(@tables, tables)
    and fit_their_slots(cuts, tables, @root)
    and has_children(cuts, done, tables, @stride, @index() << @stride, @node, @bits(), @slot_bits())
    and every stride in 0..max_stride + 1 {
      every i in @tables[stride].size..tables[stride].size { tables[stride][i].depth != @root }
    }
}

spec fn Parent.has_reached(self, cuts: [Int], tables: [List<Table>], at: Int, edge: Int) -> Bool {
  opaque

  @was_added(cuts)
    and @has_gained(cuts, tables, at)
    and is_at(cuts, at, edge, @slot_bits())
    and @node <= edge <= @end()
    and @first_cut <= at
    and (at == 0 or cuts[at - 1] < @end())
    and space_of(tables) == @space_until(cuts, edge)
}

spec fn Parent.is_finished(self, cuts: [Int], tables: [List<Table>], at: Int) -> Bool {
  costs.are_inside(cuts, @first_cut, at, @node, @bits())
    and @has_gained(cuts, tables, cuts.size)
    and space_of(tables) == @space_until(cuts, @end())
}

proof fn last_level_starts(cuts: [Int], parent: Parent) {
  require parent.was_added(cuts)
  claim parent.has_reached(cuts, parent.tables, parent.first_cut, parent.node)
  claim (parent.index() + 1) << parent.stride <= max_entries

  nodes.node_divides(parent.node, parent.bits(), parent.slot_bits())
  costs.leaves_grow(cuts, parent.node, parent.end(), parent.slot_bits())
  list_fits(parent.tables, parent.stride)
}

proof fn passes_middle_edge(
  cuts: [Int],
  parent: Parent,
  tables: [List<Table>],
  at: Int,
  edge: Int,
) {
  require parent.has_reached(cuts, tables, at, edge), 0 <= at < cuts.size
  require cuts[at] < parent.end(), is_edge(cuts[at], parent.slot_bits())
  claim parent.has_reached(cuts, tables, at + 1, cuts[at])

  costs.skips_to_cut(cuts, edge, at, parent.slot_bits())
  prove has_children(
    cuts,
    at + 1,
    tables,
    parent.stride,
    parent.index() << parent.stride,
    parent.node,
    parent.bits(),
    parent.slot_bits(),
  )
}

proof fn starts_slot(cuts: [Int], parent: Parent, tables: [List<Table>], at: Int, edge: Int) {
  require parent.has_reached(cuts, tables, at, edge), 0 <= at < cuts.size
  require cuts[at] < parent.end(), not is_edge(cuts[at], parent.slot_bits())

  (node, bits) = (node_of(cuts[at], parent.slot_bits()), parent.slot_bits())
  claim costs.starts_inside(cuts, at, node, bits)
    and edge <= node
    and node + keys_in(bits) <= parent.end()
  claim is_edge(node + keys_in(bits), bits) and is_edge(parent.end(), bits)
  claim node_of(cuts[at], parent.bits()) == parent.node
  slot = slot_of(parent.node, cuts[at], bits)
  claim slot == (cuts[at] - parent.node) >> bits and 0 <= slot < 1 << parent.stride
  claim slot_key(parent.node, slot, bits) == node

  nodes.node_divides(parent.node, parent.bits(), bits)
  nodes.node_is_between(cuts[at], bits, edge, parent.end())
  nodes.key_is_in_one_node(cuts[at], parent.node, parent.bits())
  nodes.key_has_slot(parent.node, parent.stride, bits, cuts[at])
}

proof fn finds_leaf(
  cuts: [Int],
  parent: Parent,
  tables: [List<Table>],
  first: Int,
  end: Int,
  edge: Int,
) {
  require parent.has_reached(cuts, tables, first, edge), 0 <= first < cuts.size
  require cuts[first] < parent.end(), not is_edge(cuts[first], parent.slot_bits())

  (node, bits) = (node_of(cuts[first], parent.slot_bits()), parent.slot_bits())

  require costs.are_inside(cuts, first, end, node, bits)

  stride = costs.height(cuts, node, bits)
  claim 1 <= stride <= max_stride
  claim space_of(tables) + keys_in(stride) == parent.space_until(cuts, node + keys_in(bits))

  starts_slot(cuts, parent, tables, first, edge)
  costs.skips_to_cut(cuts, edge, first, bits)
  costs.passes_node(cuts, first, end, node, bits)
  costs.mixed_has_height(cuts, node, bits)
  costs.adds_node(cuts, node, bits)
  costs.leaves_grow(cuts, node + keys_in(bits), parent.end(), bits)
  fits_a_stride(stride)
}

internal proof fn key_in_table(cuts: [Int], list: [Table], stride: Stride, i: Int, slot: Int) {
  require 0 <= i < list.size, 0 <= slot < 1 << stride
  claim ((i << stride) + slot) >> stride == i and (i << stride) + slot < list.size << stride
  claim key_at(cuts, list, stride, (i << stride) + slot)
    == slot_key(list[i].node(cuts), slot, list[i].bits() - stride)
}

proof fn adds_leaf(
  cuts: [Int],
  parent: Parent,
  before: [List<Table>],
  after: [List<Table>],
  stride: Int,
  table: Table,
  end: Int,
  edge: Int,
) {
  first = table.first_run

  require parent.has_reached(cuts, before, first, edge), first < cuts.size
  require cuts[first] < parent.end(), not is_edge(cuts[first], parent.slot_bits())

  (node, bits) = (node_of(cuts[first], parent.slot_bits()), parent.slot_bits())
  (first_slot, slot) = (parent.index() << parent.stride, slot_of(parent.node, cuts[first], bits))

  require costs.are_inside(cuts, first, end, node, bits), stride == costs.height(cuts, node, bits)
  require table.bits() == bits,
    table.parent_stride == parent.stride,
    table.parent_slot == first_slot + slot
  require is_pushed(before, after, stride, table)

  claim parent.has_reached(cuts, after, end, node + keys_in(bits))

  starts_slot(cuts, parent, before, first, edge)
  finds_leaf(cuts, parent, before, first, end, edge)
  prove parent.was_added(cuts) and parent.has_gained(cuts, before, first)
  prove fits_its_slot(cuts, before, parent.root, stride, table) by {
    key_in_table(cuts, before[parent.stride], parent.stride, parent.index(), slot)
    costs.height_is_enough(cuts, node, bits)
  }

  adds_table(cuts, before, after, parent.root, stride, table)
  keeps_children(
    cuts,
    first,
    before,
    after,
    parent.stride,
    first_slot,
    parent.node,
    parent.bits(),
    bits,
  )
  gains_child(cuts, first, end, after, parent.stride, first_slot, parent.node, parent.bits(), bits)
  prove parent.has_gained(cuts, after, end)
}

// All the cuts inside one slot have the same child.
proof fn gains_child(
  cuts: [Int],
  first: Int,
  end: Int,
  tables: [List<Table>],
  stride: Int,
  first_slot: Int,
  node: Int,
  bits: Int,
  slot_bits: Int,
) {
  require is_rising(cuts),
    0 <= slot_bits <= bits <= key_bits,
    is_edge(node, bits),
    0 <= first < cuts.size
  require 0 <= node <= cuts[first] < node + keys_in(bits)
  require costs.are_inside(cuts, first, end, node_of(cuts[first], slot_bits), slot_bits)
  require has_children(cuts, first, tables, stride, first_slot, node, bits, slot_bits)
  require has_child(tables, stride, first_slot + slot_of(node, cuts[first], slot_bits))
  claim has_children(cuts, end, tables, stride, first_slot, node, bits, slot_bits)

  nodes.key_has_slot(node, bits - slot_bits, slot_bits, cuts[first])
  prove every at in first..end {
    if cuts[at] < node + keys_in(bits) {
      slot_of(node, cuts[at], slot_bits) == slot_of(node, cuts[first], slot_bits)
    }
  } by {
    prove cuts[first] <= cuts[at] <= cuts[end - 1]
  }
}

proof fn last_level_ends(cuts: [Int], parent: Parent, tables: [List<Table>], at: Int, edge: Int) {
  require parent.has_reached(cuts, tables, at, edge), 0 <= at <= cuts.size
  require at == cuts.size or parent.end() <= cuts[at]
  claim parent.is_finished(cuts, tables, at)

  nodes.node_divides(parent.node, parent.bits(), parent.slot_bits())

  costs.clear_is_free(cuts, edge, parent.end(), parent.slot_bits())
}

proof fn finishes_middle(
  cuts: [Key],
  strides: Strides,
  before: [List<Table>],
  with_middle: [List<Table>],
  after: [List<Table>],
  table: Table,
  done: Int,
  end: Int,
  edge: Int,
) {
  (first, root, bits) = (table.first_run, strides.root, key_bits - strides.root)

  require has_surveyed(cuts, strides, before, done, first, edge), 0 <= done < strides.middle.size
  require is_middle_for(cuts, root, first, table), cuts[first] & ((1 << bits) - 1) != 0
  require is_pushed(before, with_middle, strides.middle[done], table)

  (node, stride) = (node_of(cuts[first], bits), Stride(strides.middle[done]))
  parent = Parent { root, stride, first_cut: first, node, tables: with_middle }

  require parent.is_finished(cuts, after, end)

  claim has_surveyed(cuts, strides, after, done + 1, end, node + keys_in(bits))

  finds_middle(cuts, strides, before, done, first, edge)
  adds_table(cuts, before, with_middle, root, stride, table)
  prove extends(before, after)
  keeps_child(with_middle, after, 0, table.parent_slot)
  gains_child(cuts, first, end, after, 0, 0, 0, key_bits, bits)
  prove every other in 1..max_stride + 1 {
    every i, listed in after[other] {
      if listed.depth == root { has_all_children(cuts, after, other, i, listed) }
    }
  } by {
    if i < before[other].size {
      keeps_children(
        cuts,
        cuts.size,
        before,
        after,
        other,
        i << other,
        listed.node(cuts),
        bits,
        bits - other,
      )
    }
  }
}

proof fn survey_ends(cuts: [Int], strides: Strides, tables: [List<Table>], at: Int, edge: Int) {
  require has_surveyed(cuts, strides, tables, strides.middle.size, at, edge)
  claim are_surveyed(cuts, tables, strides.root)
  claim keys_in(strides.root) + space_of(tables) == strides.entries

  bits = key_bits - strides.root
  costs.rest_is_clear(cuts, edge, bits)
  costs.clear_is_free(cuts, edge, key_count, bits)
}

proof fn or_has_fewest_zeros(a: Key, b: Key) {
  claim 0 <= a | b < key_count
  claim nodes.edge_bits(a | b) == min(nodes.edge_bits(a), nodes.edge_bits(b)) by {
    prove significant_bits(a | b) == max(significant_bits(a), significant_bits(b)) by bits
  }
}

proof fn deepest_gives_height(
  cuts: [Int],
  first: Int,
  end: Int,
  node: Int,
  bits: Depth,
  all_bits: Key,
) {
  require is_rising(cuts), costs.are_inside(cuts, first, end, node, bits)
  require every i in first..end { nodes.edge_bits(all_bits) <= nodes.edge_bits(cuts[i]) }
  require any i in first..end { nodes.edge_bits(all_bits) == nodes.edge_bits(cuts[i]) }
  claim costs.height(cuts, node, bits) == significant_bits(all_bits) - (key_bits - bits)

  costs.mixed_has_height(cuts, node, bits)
  nodes.edges_by_bits(node, bits)
}
