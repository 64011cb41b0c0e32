// Lists the tables below the root. Once they all have places, any core can fill any of them.

import ./costs { is_at, is_clear, leaves, middle_strides, middles }
import ./layout { Stride, max_entries, max_stride, space_from }
import ./nodes { is_edge, keys_in, node_of, slot_key, slot_of }
import ./number { Depth, Key, key_bits, key_count, significant_bits }
import ./runs { is_rising }
import ./strides { Strides }

part proofs/survey

// A table that's still to be filled. There's an entry for every run, so 32 bits can count both.
internal data Table {
  first_run: u32,  // The next run starts inside the table.
  depth: u8,

  // The entry that refers to it, counted from the first table of this stride, or in the root if 0.
  parent_stride: u8,
  parent_slot: u32,
}

internal spec fn Table.bits(self) -> Int { key_bits - @depth }

// Run i + 1 starts at cut i.
internal spec fn Table.node(self, cuts: [Int]) -> Int { costs.node_at(cuts, @first_run, @bits()) }

// Returns the first key of a slot, which is counted through all the tables of one stride.
internal spec fn key_at(cuts: [Int], list: [Table], stride: Stride, slot: Int) -> Int {
  opaque

  table = list.get(slot >> stride) else return 0
  slot_key(table.node(cuts), slot - (slot >> stride << stride), table.bits() - stride)
}

// Whether a table is for a mixed node, and names the slot for that node. One on the last level has
// to reach all of its cuts.
internal spec fn fits_its_slot(
  cuts: [Int],
  tables: [List<Table>],
  root: Int,
  stride: Int,
  table: Table,
) -> Bool {
  opaque

  (node, bits) = (table.node(cuts), table.bits())
  if not 1 <= stride <= bits or not costs.starts_inside(cuts, table.first_run, node, bits) {
    return false
  }

  if table.parent_stride == 0 {
    return table.depth == root and table.parent_slot == slot_of(0, node, bits)
  }

  if table.parent_stride > max_stride or tables.size <= max_stride { return false }

  parents = tables[table.parent_stride]
  table.depth == root + table.parent_stride
    and table.parent_slot >> table.parent_stride < parents.size
    and parents[table.parent_slot >> table.parent_stride].depth == root
    and node == key_at(cuts, parents, Stride(table.parent_stride), table.parent_slot)
    and is_clear(cuts, node, node + keys_in(bits), bits - stride)
}

internal spec fn has_child(tables: [List<Table>], parent_stride: Int, slot: Int) -> Bool {
  opaque

  any list in tables {
    any table in list {
      table.parent_stride == parent_stride and table.parent_slot == slot
    }
  }
}

// Whether each of the first `done` cuts that's inside one of a table's slots has a child there.
internal spec fn has_children(
  cuts: [Int],
  done: Int,
  tables: [List<Table>],
  stride: Int,
  first_slot: Int,
  node: Int,
  bits: Int,
  slot_bits: Int,
) -> Bool {
  opaque

  every at, cut in cuts {
    if at < done and node <= cut < node + keys_in(bits) and not is_edge(cut, slot_bits) {
      has_child(tables, stride, first_slot + slot_of(node, cut, slot_bits))
    }
  }
}

internal spec fn fit_their_slots(cuts: [Int], tables: [List<Table>], root: Int) -> Bool {
  tables.size == max_stride + 1 and every stride, list in tables {
    every table in list { fits_its_slot(cuts, tables, root, stride, table) }
  }
}

internal spec fn has_all_children(
  cuts: [Int],
  tables: [List<Table>],
  stride: Stride,
  i: Int,
  table: Table,
) -> Bool {
  has_children(
    cuts,
    cuts.size,
    tables,
    stride,
    i << stride,
    table.node(cuts),
    table.bits(),
    table.bits() - stride,
  )
}

internal spec fn middles_have_children(cuts: [Int], tables: [List<Table>], root: Int) -> Bool {
  tables.size == max_stride + 1 and every stride in 1..max_stride + 1 {
    every i, table in tables[stride] {
      if table.depth == root { has_all_children(cuts, tables, stride, i, table) }
    }
  }
}

// Whether there's a table for each mixed slot, and for no other.
internal spec fn are_surveyed(cuts: [Int], tables: [List<Table>], root: Int) -> Bool {
  fit_their_slots(cuts, tables, root)
    and middles_have_children(cuts, tables, root)
    and has_children(cuts, cuts.size, tables, 0, 0, 0, key_bits, key_bits - root)
}

internal spec fn space_of(tables: [List<Table>]) -> Int {
  opaque

  claim result >= 0

  space_from(tables.map(list => list.size), 1)
}

// Returns the tables of each stride, in the order of their keys.
internal fn tables_by_stride(cuts: [Key], strides: Strides) -> List<List<Table>> {
  proved require is_rising(cuts), strides.are_costed(cuts), strides.entries <= max_entries
  claim are_surveyed(cuts, result, strides.root)
  claim keys_in(strides.root) + space_of(result) == strides.entries
  claim never panics
  claim terminates

  var tables = List.filled(max_stride + 1, List<Table>())
  slot_bits = key_bits - strides.root
  inside_slot = (1 << slot_bits) - 1

  var at = 0
  spec var edge = 0
  proof survey_starts(cuts, strides, tables)
  for done, stride in strides.middle {
    invariant has_surveyed(cuts, strides, tables, done, at, edge) and 0 <= at <= cuts.size

    // A slot with a cut partway through it has no single answer, and gets a child.
    proof has_another_cut(cuts, strides, tables, done, at, edge)
    while cuts[at] & inside_slot == 0 {
      invariant has_surveyed(cuts, strides, tables, done, at, edge) and 0 <= at < cuts.size
      decreases cuts.size - at

      proof passes_root_edge(cuts, strides, tables, done, at, edge)
      spec edge = cuts[at]
      at += 1
      proof has_another_cut(cuts, strides, tables, done, at, edge)
    }

    spec (before, first, node) = (tables, at, node_of(cuts[at], slot_bits))
    proof finds_middle(cuts, strides, tables, done, at, edge)
    table = Table {
      first_run: u32(at),
      depth: u8(strides.root),
      parent_stride: 0,
      parent_slot: u32(cuts[at] >> slot_bits),
    }

    tables[stride].push(table)
    proof adds_table(cuts, before, tables, strides.root, stride, table)
    spec with_middle = tables
    add_last_level(cuts, edit at, strides.root, stride, edit tables)
    proof finishes_middle(cuts, strides, before, with_middle, tables, table, done, at, edge)
    spec edge = node + keys_in(slot_bits)
  }

  proof survey_ends(cuts, strides, tables, at, edge)
  tables
}

// Adds the children of the table that was just added, and moves `at` past the cuts inside it.
inline fn add_last_level(
  cuts: [Key],
  edit at: Int,
  parent_depth: Depth,
  parent_stride: Stride,
  edit tables: [List<Table>],
) {
  spec parent = Parent {
    root: parent_depth,
    stride: parent_stride,
    first_cut: old at,
    node: costs.node_at(cuts, old at, key_bits - parent_depth),
    tables: old tables,
  }

  proved require parent.was_added(cuts)
  claim parent.is_finished(cuts, tables, at)
  claim never panics
  claim terminates

  proof last_level_starts(cuts, parent)
  first_slot = (tables[parent_stride].size - 1) << parent_stride
  inside_parent = (1 << (key_bits - parent_depth)) - 1
  parent_last_key = cuts[at] | inside_parent
  depth = parent_depth + parent_stride
  inside_slot = (1 << (key_bits - depth)) - 1

  spec var edge = parent.node
  proof nodes.node_by_masks(cuts[at], key_bits - parent_depth)
  while at < cuts.size and cuts[at] <= parent_last_key {
    // The parent's slots before `edge` have the children that they need.
    invariant parent.has_reached(cuts, tables, at, edge) and 0 <= at <= cuts.size
    invariant tables.size == max_stride + 1
    decreases cuts.size - at

    first = at
    at += 1
    proof nodes.node_by_masks(cuts[first], key_bits - depth)
    if cuts[first] & inside_slot == 0 {
      proof passes_middle_edge(cuts, parent, tables, first, edge)
      spec edge = cuts[first]
      continue
    }

    // A table on the last level has to reach the deepest of its cuts.
    spec node = node_of(cuts[first], key_bits - depth)
    proof starts_slot(cuts, parent, tables, first, edge)
    stride = stride_to_reach(cuts, first, depth, edit at)
    proof finds_leaf(cuts, parent, tables, first, at, edge)
    prove cuts[first] & inside_parent == cuts[first] - parent.node by {
      nodes.node_by_masks(cuts[first], key_bits - parent_depth)
    }

    table = Table {
      first_run: u32(first),
      depth: u8(depth),
      parent_stride: u8(parent_stride),
      parent_slot: u32(first_slot + ((cuts[first] & inside_parent) >> (key_bits - depth))),
    }

    spec before = tables
    tables[stride].push(table)
    proof adds_leaf(cuts, parent, before, tables, stride, table, at, edge)
    spec edge = node + keys_in(key_bits - depth)
  }

  proof last_level_ends(cuts, parent, tables, at, edge)
}

// Returns the bits from a node down to its deepest cut, and moves `at` from its second past its
// last.
inline fn stride_to_reach(cuts: [Key], first: Size, depth: Depth, edit at: Int) -> Int {
  spec bits = key_bits - depth
  spec node = costs.node_at(cuts, first, bits)
  proved require is_rising(cuts), costs.starts_inside(cuts, first, node, bits), at == first + 1
  claim costs.are_inside(cuts, first, at, node, bits) and result == costs.height(cuts, node, bits)
  claim never panics
  claim terminates

  last_key = cuts[first] | ((1 << (key_bits - depth)) - 1)
  proof nodes.node_by_masks(cuts[first], bits)
  var all_bits: Key = cuts[first]
  while at < cuts.size and cuts[at] <= last_key {
    // `all_bits` ends in as few zeros as the deepest cut so far.
    invariant first < at <= cuts.size and cuts[at - 1] <= last_key
    invariant every i in first..at { nodes.edge_bits(all_bits) <= nodes.edge_bits(cuts[i]) }
    invariant any i in first..at { nodes.edge_bits(all_bits) == nodes.edge_bits(cuts[i]) }

    proof or_has_fewest_zeros(all_bits, cuts[at])
    all_bits |= cuts[at]
    at += 1
  }

  proof deepest_gives_height(cuts, first, at, node, bits, all_bits)
  significant_bits(all_bits) - depth
}
