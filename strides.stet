// Chooses how many bits each table consumes, so that the trie is as small as three levels allow.
//
// Think of the keys as a binary tree. A *cut* is a key at which the answer changes. A node with a
// cut strictly inside it is *mixed*, and needs a table. Any other node is just an answer in its
// parent's table. With r reads left, the fewest entries that can resolve a mixed node are
//
//   cost(node, 1) = 2^(the bits from the node down to its deepest cut)
//   cost(node, r) = the least, for any stride s, of
//                   2^s + the sum of cost(below, r - 1) over the mixed nodes s bits below it
//
// which is the recurrence of Srinivasan and Varghese. The tree is never built, since a node is just
// a slice of the sorted cuts.
//
// A wider root never makes the tables below it larger, since each of those could be cut in half.
// So a few strides for the root rule out all the others, and only those few are worked out.

import parallel
import ./number { Depth, Key, key_bits, significant_bits }

// A table on the third level has no choice to make, since it has to reach its deepest cut.
internal data Strides {
  root: Depth,       // 0 if there are no cuts, and so no tables.
  middle: List<u8>,  // For each table on the second level, in the order of their keys.
  entries: Int,      // In all the tables together.
}

data Choice { stride: Depth, cost: u64 }

// The tables below some of the root's slots.
data Subtries { middle: List<u8>, entries: Int }

// One core takes about this many cuts at a time, so a short list starts no threads.
const cuts_per_part = 1 << 13

// A node's strides are costed this many at a time, one in each lane of a vector.
const lanes = 8

type Row = [u64; lanes]

// Row b has the size of the table that reaches a cut b bits below it, and then the same for a table
// that's one bit nearer, and so on. A cut that's on a node's edge needs no table.
const table_sizes = list_table_sizes()

fn list_table_sizes() -> [Row; key_bits + 1] {
  var rows = [[u64(0); lanes]; key_bits + 1]
  for bits in 1..=key_bits {
    for k in 0..min(bits, lanes) { rows[bits][k] = u64(1) << (bits - k) }
  }

  rows
}

// The cuts have to be in order, with no repeats, and above 0.
internal fn choose(cuts: [Key]) -> Strides {
  if cuts.is_empty() { return Strides { root: 0, middle: [], entries: 0 } }

  // Any first guess leads to the same answer. A tie goes to the wider root.
  guess = cuts.size.bit_width()
  var best = with_root(cuts, guess)
  var least_below = best.entries - (1 << guess)
  for root in guess + 1..=key_bits {
    if 1 << root > best.entries { break }
    wider = with_root(cuts, root)
    if wider.entries <= best.entries { best = wider }
  }

  for root in reverse 1..guess {
    if (1 << root) + least_below >= best.entries { continue }
    narrower = with_root(cuts, root)
    least_below = narrower.entries - (1 << root)
    if narrower.entries < best.entries { best = narrower }
  }

  best
}

// Returns the smallest trie whose root has this stride.
fn with_root(cuts: [Key], root: Depth) -> Strides {
  bounds = part_bounds(cuts, root, cuts_per_part)
  parts = parallel.filled_by(
    bounds.size - 1,
    part => subtries(cuts[bounds[part]..bounds[part + 1]], root),
  )

  var strides = Strides { root, middle: [], entries: 1 << root }
  for part in parts {
    strides.middle.extend(part.middle)
    strides.entries += part.entries
  }

  strides
}

// Divides the cuts into parts of about this size, and keeps those of each node at `depth` together.
fn part_bounds(cuts: [Key], depth: Depth, part_size: Size) -> List<Size> {
  require part_size > 0

  var bounds = List<Size>()
  for at in 0..cuts.size by part_size {
    node_key = cuts[at] >> (key_bits - depth) << (key_bits - depth)
    bounds.push(cuts[..at].partition_point(cut => cut < node_key))
  }

  bounds.push(cuts.size)
  bounds
}

// Works out cost(node, 2) for each mixed node at this depth.
simd fn subtries(cuts: [Key], depth: Depth) -> Subtries {
  claim terminates

  inside_node = (1 << (key_bits - depth)) - 1

  var found = Subtries { middle: [], entries: 0 }, at = 0
  while at < cuts.size {
    if cuts[at] & inside_node == 0 {
      at += 1
      continue
    }

    // A stride can't win once its own table costs more than the best so far.
    var best = Choice { stride: 0, cost: u64.max_value() }, narrowest = 1, count = 0
    while u64(1) << narrowest <= best.cost {
      below = leaf_costs(cuts[at..], cuts[at] | inside_node, depth + narrowest, edit count)
      choice = cheapest(narrowest, below)
      if choice.cost <= best.cost { best = choice }
      narrowest += lanes
    }

    found.middle.push(u8(best.stride))
    found.entries += Int(best.cost)
    at += count
  }

  found
}

// Returns the sum of cost(_, 1) over the mixed nodes at `depth`, and at each of the next few
// depths. It takes the cuts up to `last_key`, and counts them.
inline fn leaf_costs(cuts: [Key], last_key: Int, depth: Int, edit count: Int) -> Row {
  // For each depth, `open` has the cost so far of the node that the previous cut was in.
  var sums = [u64(0); lanes], open = [u64(0); lanes], previous = 0
  count = 0
  while count < cuts.size and cuts[count] <= last_key {
    cut = cuts[count]
    shared = key_bits - (cut ^ previous).bit_width() - depth
    needed = table_sizes[max(significant_bits(cut) - depth, 0)]
    for k in 0..lanes {
      so_far = if k <= shared { open[k] } else { 0 }
      open[k] = max(so_far, needed[k])
      sums[k] += open[k] - so_far
    }

    previous = cut
    count += 1
  }

  sums
}

// Picks a node's stride, where `below[k]` is the cost of the tables that a stride of
// `narrowest + k` would need under it. A tie goes to the wider stride, which answers more calls in
// fewer reads.
inline fn cheapest(narrowest: Int, below: Row) -> Choice {
  require 1 <= narrowest <= key_bits - lanes + 1

  claim narrowest <= result.stride < narrowest + lanes
  claim result.cost == (u64(1) << result.stride) + below[result.stride - narrowest]
  claim every k in 0..lanes { result.cost <= (u64(1) << (narrowest + k)) + below[k] }

  var costs = [u64(0); lanes], least = u64.max_value(), ties: u32 = 0
  for k in 0..lanes { costs[k] = (u64(1) << (narrowest + k)) + below[k] }
  for k in 0..lanes { least = min(least, costs[k]) }
  for k in 0..lanes {
    ties |= if costs[k] == least { u32(1) << k } else { 0 }
  }

  Choice { stride: narrowest + ties.bit_width() - 1, cost: least }
}
