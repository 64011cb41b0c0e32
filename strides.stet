// Chooses how many bits each table consumes, so that the trie is as small as three levels allow.
//
// Think of the keys as a binary tree. A *cut* is a key at which the answer changes. A node with a
// cut strictly inside it is *mixed*, and needs a table. Any other node is just an answer in its
// parent's table. With r reads left, the fewest entries that can resolve a mixed node are
//
//   cost(node, 1) = 2^(the bits from the node down to its deepest cut)
//   cost(node, r) = the least, for any stride s, of
//                   2^s + the sum of cost(below, r - 1) over the mixed nodes s bits below it
//
// which is the recurrence of Srinivasan and Varghese. The tree is never built, since a node is just
// a slice of the sorted cuts.
//
// A wider root never makes the tables below it larger, since each of those could be cut in half.
// So a few strides for the root rule out all the others, and only those few are worked out.

import parallel
import ./costs {
  best_stride, is_between_nodes, leaves, middle_strides, middles, node_at, split_cost,
  starts_inside, trie_cost,
}
import ./nodes { is_edge, keys_in, node_of }
import ./number { Depth, Key, key_bits, key_count, significant_bits }
import ./runs { is_rising }

part proofs/strides

// A table on the third level has no choice to make, since it has to reach its deepest cut.
internal data Strides {
  root: Depth,       // 0 if there are no cuts, and so no tables.
  middle: List<u8>,  // For each table on the second level, in the order of their keys.
  entries: Int,      // In all the tables together.
}

// Whether the other strides are the best for this root, and the entries are counted rightly.
internal spec fn Strides.are_costed(self, cuts: [Int]) -> Bool {
  @root > 0
    and @middle == middle_strides(cuts, key_count, key_bits - @root)
    and @entries == trie_cost(cuts, @root)
}

// Whether no other root would do better.
internal spec fn Strides.are_best(self, cuts: [Int]) -> Bool {
  if cuts.size == 0 { return @root == 0 and @middle.size == 0 and @entries == 0 }
  @are_costed(cuts) and every root in 1..key_bits + 1 { @entries <= trie_cost(cuts, root) }
}

data Choice { stride: Depth, cost: u64 }

// The tables below some of the root's slots.
data Subtries { middle: List<u8>, entries: Int }

// One core takes about this many cuts at a time, so a short list starts no threads.
const cuts_per_part = 1 << 13

// A node's strides are costed this many at a time, one in each lane of a vector.
const lanes = 8

type Row = [u64; lanes]

// Row b has the size of the table that reaches a cut b bits below it, and then the same for a table
// that's one bit nearer, and so on. A cut that's on a node's edge needs no table.
const table_sizes = list_table_sizes()

fn list_table_sizes() -> [Row; key_bits + 1] {
  var rows = [[u64(0); lanes]; key_bits + 1]
  for bits in 1..=key_bits {
    for k in 0..min(bits, lanes) { rows[bits][k] = u64(1) << (bits - k) }
  }

  rows
}

internal fn choose(cuts: [Key]) -> Strides {
  proved require is_rising(cuts)
  claim result.are_best(cuts) and 0 <= result.entries <= key_count
  claim never panics
  claim terminates

  if cuts.is_empty() { return Strides { root: 0, middle: [], entries: 0 } }

  // Any first guess leads to the same answer. A tie goes to the wider root.
  guess = cuts.size.bit_width()
  var best = with_root(cuts, guess)
  var least_below = best.entries - (1 << guess)
  for root in guess + 1..key_bits + 1 {
    // `best` is a real trie's cost, and no root that's been tried beats it.
    invariant best.are_costed(cuts) and 0 <= best.entries <= 2 * key_count
    invariant every tried in guess..root { best.entries <= trie_cost(cuts, tried) }

    proof wide_roots_lose(cuts, root)
    if 1 << root > best.entries { break }
    wider = with_root(cuts, root)
    if wider.entries <= best.entries { best = wider }
  }

  for root in reverse 1..guess {
    invariant best.are_costed(cuts) and 0 <= best.entries <= 2 * key_count
    invariant every tried in root..key_bits + 1 { best.entries <= trie_cost(cuts, tried) }
    invariant 0 <= least_below <= middles(cuts, key_count, key_bits - root)

    proof costs.wider_root_has_less_below(cuts, root, root + 1)
    proof nodes.size_is_shift(root)
    if (1 << root) + least_below >= best.entries { continue }
    narrower = with_root(cuts, root)
    least_below = narrower.entries - (1 << root)
    if narrower.entries < best.entries { best = narrower }
  }

  proof widest_root_is_alone(cuts)
  best
}

// Returns the smallest trie whose root has this stride.
fn with_root(cuts: [Key], root: Depth) -> Strides {
  proved require is_rising(cuts), cuts.size > 0, root > 0
  claim result.root == root and result.are_costed(cuts)
  claim 1 << root <= result.entries <= 2 * key_count
  claim never panics
  claim terminates

  bounds = part_bounds(cuts, root, cuts_per_part)
  parts = parallel.filled_by(
    bounds.size - 1,
    part => subtries(cuts, bounds[part], bounds[part + 1], root),
  )

  spec bits = key_bits - root
  proof walk_starts(cuts, bits)
  proof nodes.size_is_shift(root)
  var strides = Strides { root, middle: [], entries: 1 << root }
  for i, part in parts {
    invariant strides.entries == keys_in(root) + middles(cuts, node_at(cuts, bounds[i], bits), bits)
    invariant strides.middle == middle_strides(cuts, node_at(cuts, bounds[i], bits), bits)

    prove part.are_between(cuts, bounds[i], bounds[i + 1], bits)
    proof walk_is_bounded(cuts, bounds[i + 1], bits)
    strides.middle.extend(part.middle)
    strides.entries += part.entries
  }

  strides
}

// Divides the cuts into parts of about this size, and keeps those of each node at `depth` together.
fn part_bounds(cuts: [Key], depth: Depth, part_size: Size) -> List<Size> {
  require part_size > 0
  proved require is_rising(cuts)
  claim result.size > 0 and result[0] == 0 and result[result.size - 1] == cuts.size
  claim every i in 1..result.size { result[i - 1] <= result[i] }
  claim every at in result { is_between_nodes(cuts, at, key_bits - depth) }

  spec bits = key_bits - depth
  var bounds = List<Size>()
  for at in 0..cuts.size by part_size {
    invariant every i in 1..bounds.size { bounds[i - 1] <= bounds[i] }

    node_key = cuts[at] >> (key_bits - depth) << (key_bits - depth)
    bound = cuts[..at].partition_point(cut => cut < node_key)
    proof nodes.node_by_masks(cuts[at], bits)
    proof finds_bound(cuts, bounds, at, bound, bits)
    bounds.push(bound)
  }

  bounds.push(cuts.size)
  bounds
}

// Works out cost(node, 2) for each mixed node at this depth, for the cuts from `first` until `end`.
simd fn subtries(cuts: [Key], first: Size, end: Size, depth: Depth) -> Subtries {
  require first <= end <= cuts.size
  spec bits = key_bits - depth
  proved require is_rising(cuts), depth > 0
  proved require is_between_nodes(cuts, first, bits), is_between_nodes(cuts, end, bits)
  claim result.are_between(cuts, first, end, bits)
  claim never panics
  claim terminates

  inside_node = (1 << (key_bits - depth)) - 1

  var found = Subtries { middle: [], entries: 0 }, at = first
  while at < end {
    invariant first <= at <= end and is_between_nodes(cuts, at, bits)
    invariant found.are_between(cuts, first, at, bits)
    decreases end - at

    proof nodes.node_by_masks(cuts[at], bits)
    proof costs.node_at_is_edge(cuts, at, bits)
    if cuts[at] & inside_node == 0 {
      proof costs.skips_to_cut(cuts, cuts[at], at + 1, bits)
      at += 1
      continue
    }

    var next = at
    best = best_split(cuts, at, cuts[at] - (cuts[at] & inside_node), depth, edit next)
    proof costs.passes_node(cuts, at, next, node_at(cuts, at, bits), bits)
    proof node_is_in_part(cuts, at, next, end, bits)
    proof walk_is_bounded(cuts, first, bits)
    proof walk_is_bounded(cuts, next, bits)
    found.middle.push(u8(best.stride))
    found.entries += Int(best.cost)
    at = max(next, at + 1)  // It's always `next`, but now an importer's check sees the loop end.
  }

  found
}

// Picks the stride of the node whose cuts start at `first`, and finds where they end.
inline fn best_split(cuts: [Key], first: Size, node: Key, depth: Depth, edit end: Size) -> Choice {
  spec bits = key_bits - depth
  proved require is_rising(cuts), depth > 0, starts_inside(cuts, first, node, bits)
  claim costs.are_inside(cuts, first, end, node, bits)
  claim result.stride == best_stride(cuts, node, bits, key_bits)
  claim result.cost == split_cost(cuts, node, bits, result.stride)
  claim never panics
  claim terminates

  last_key = node + ((1 << (key_bits - depth)) - 1)
  proof nodes.size_is_shift(bits)

  // A stride can't win once its own table costs more than the best so far.
  var best = Choice { stride: 0, cost: u64.max_value() }, narrowest = 1
  while u64(1) << narrowest <= best.cost {
    invariant 1 <= narrowest <= 57 and narrowest % lanes == 1
    invariant if narrowest == 1 {
      best.cost == u64.max_value()
    } else {
      costs.are_inside(cuts, first, end, node, bits)
        and is_best_so_far(cuts, node, bits, narrowest, best)
    }

    // No list is long enough for the last strides to win.
    invariant narrowest < 57 or best.cost < 1 << 57
    decreases 57 - narrowest

    below = leaf_costs(cuts, first, node, last_key, depth + narrowest, edit end, proof_only(bits))
    choice = cheapest(narrowest, below)
    if choice.cost <= best.cost { best = choice }
    narrowest += lanes
  }

  proof wide_strides_lose(cuts, node, bits, narrowest, best)
  best
}

// Returns the sum of cost(_, 1) over a node's mixed nodes at `depth`, and at each of the next few
// depths. It takes the cuts from `first` up to `last_key`, and finds where they end.
inline fn leaf_costs(
  cuts: [Key],
  first: Size,
  node: Key,
  last_key: Int,
  depth: Int,
  edit end: Size,
  bits: ProofOnly<Int>,
) -> Row {
  spec widest = key_bits - depth
  proved require is_rising(cuts), starts_inside(cuts, first, node, bits)
  proved require last_key == node + keys_in(bits) - 1, -key_bits <= widest < bits <= key_bits
  claim costs.are_inside(cuts, first, end, node, bits)
  claim every k in 0..lanes {
    result[k] == leaves(cuts, last_key + 1, widest - k) - leaves(cuts, node, widest - k)
      and result[k] <= key_count
  }

  claim if widest <= 10 { result[7] <= 8 * cuts.size }
  claim never panics
  claim terminates

  // For each depth, `open` has the cost so far of the node that the previous cut was in.
  var sums = [u64(0); lanes], open = [u64(0); lanes], previous = node
  end = first
  prove every k in 0..lanes { is_summed(cuts, node, first, node, widest - k, 0, 0) } by {
    sum_starts(cuts, first, node, bits, widest - k)
  }

  while end < cuts.size and cuts[end] <= last_key {
    invariant previous == if end == first { node } else { cuts[end - 1] }
    invariant every k in 0..lanes {
      is_summed(cuts, node, end, previous, widest - k, open[k], sums[k]) and sums[k] <= key_count
    }

    invariant if widest <= 10 { sums[7] <= 8 * end }

    cut = cuts[end]
    shared = key_bits - (cut ^ previous).bit_width() - depth
    needed = table_sizes[max(significant_bits(cut) - depth, 0)]
    proof row_has_sizes(cut, depth)
    spec (was_open, were_summed) = (open, sums)
    add_cut(shared, needed, edit open, edit sums)
    prove every k in 0..lanes {
      is_summed(cuts, node, end + 1, cut, widest - k, open[k], sums[k]) and sums[k] <= key_count
    } by {
      sums_cut(cuts, node, end, previous, widest - k, was_open[k], were_summed[k], open[k], sums[k])
    }

    previous = cut
    end += 1
  }

  prove every k in 0..lanes {
    sums[k] == leaves(cuts, last_key + 1, widest - k) - leaves(cuts, node, widest - k)
  } by {
    nodes.node_divides(node, bits, widest - k)
    sum_ends(cuts, node, end, last_key + 1, widest - k, open[k], sums[k])
  }

  sums
}

// The lanes up to `shared` are still in the previous cut's node, and the others start a new one.
inline fn add_cut(shared: Int, needed: Row, edit open: Row, edit sums: Row) {
  proved require every k in 0..lanes { needed[k] <= key_count and sums[k] <= key_count }
  claim every k in 0..lanes {
    so_far = if k <= shared { (old open)[k] } else { 0 }
    open[k] == max(so_far, needed[k]) and sums[k] == (old sums)[k] + open[k] - so_far
  }

  claim never panics

  for k in 0..lanes {
    so_far = if k <= shared { open[k] } else { 0 }
    open[k] = max(so_far, needed[k])
    sums[k] += open[k] - so_far
  }
}

// Picks a node's stride, where `below[k]` is the cost of the tables that a stride of
// `narrowest + k` would need under it. A tie goes to the wider stride, which answers more calls in
// fewer reads.
inline fn cheapest(narrowest: Int, below: Row) -> Choice {
  require 1 <= narrowest <= key_bits - lanes + 1
  proved require every cost in below { cost <= key_count }

  claim narrowest <= result.stride < narrowest + lanes
  claim result.cost == (u64(1) << result.stride) + below[result.stride - narrowest]
  claim every k in 0..lanes {
    result.cost + Int(narrowest + k > result.stride) <= (u64(1) << (narrowest + k)) + below[k]
  }

  claim never panics

  var costs = [u64(0); lanes], least = u64.max_value(), ties: u32 = 0
  for k in 0..lanes { costs[k] = (u64(1) << (narrowest + k)) + below[k] }
  for k in 0..lanes {
    // The least is some lane's cost, so there's at least one tie.
    invariant if k == 0 {
      least == u64.max_value()
    } else {
      any j in 0..k { costs[j] == least }
    }

    invariant every j in 0..k { least <= costs[j] }

    least = min(least, costs[k])
  }

  for k in 0..lanes {
    ties |= if costs[k] == least { u32(1) << k } else { 0 }
  }

  proof finds_last_tie(costs, least, ties)
  Choice { stride: narrowest + ties.bit_width() - 1, cost: least }
}
