// Lists the tables below the root. Once they all have places, any core can fill any of them.

import ./layout { Stride, max_stride }
import ./number { Key, key_bits, significant_bits }
import ./strides { Strides }

// A table that's still to be filled. There's an entry for every run, so 32 bits can count both.
internal data Table {
  first_run: u32,  // The next run starts inside the table.
  depth: u8,

  // The entry that refers to it, counted from the first table of this stride, or in the root if 0.
  parent_stride: u8,
  parent_slot: u32,
}

// Returns the tables of each stride, in the order of their keys.
internal fn tables_by_stride(starts: [Key], strides: Strides) -> List<List<Table>> {
  claim terminates

  var tables = List.filled(max_stride + 1, List<Table>())
  slot_bits = key_bits - strides.root
  inside_slot = (1 << slot_bits) - 1

  var at = 1
  for stride in strides.middle {
    // A slot with runs starting partway through it has no single answer, and gets a child.
    while starts[at] & inside_slot == 0 { at += 1 }
    tables[stride].push(Table {
      first_run: u32(at - 1),
      depth: u8(strides.root),
      parent_stride: 0,
      parent_slot: u32(starts[at] >> slot_bits),
    })

    add_last_level(starts, edit at, strides.root, stride, edit tables)
  }

  if starts[at..].any(start => start & inside_slot != 0) { panic("a table wasn't planned") }
  tables
}

// Adds the children of the table that was just added, and moves `at` past the runs inside it.
inline fn add_last_level(
  starts: [Key],
  edit at: Int,
  parent_depth: Int,
  parent_stride: Stride,
  edit tables: [List<Table>],
) {
  first_slot = (tables[parent_stride].size - 1) << parent_stride
  inside_parent = (1 << (key_bits - parent_depth)) - 1
  parent_last_key = starts[at] | inside_parent
  depth = parent_depth + parent_stride
  inside_slot = inside_parent >> parent_stride

  while at < starts.size and starts[at] <= parent_last_key {
    first = at
    at += 1
    if starts[first] & inside_slot == 0 { continue }

    // A table on the last level has to reach the deepest of its runs' starts.
    var all_bits = starts[first]
    while at < starts.size and starts[at] <= starts[first] | inside_slot {
      all_bits |= starts[at]
      at += 1
    }

    tables[significant_bits(all_bits) - depth].push(Table {
      first_run: u32(first - 1),
      depth: u8(depth),
      parent_stride: u8(parent_stride),
      parent_slot: u32(first_slot + ((starts[first] & inside_parent) >> (key_bits - depth))),
    })
  }
}
