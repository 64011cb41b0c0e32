// Why the planner's loops work out the recurrence in costs.stet.

part of strides

proof fn wide_roots_lose(cuts: [Int], root: Int) {
  require is_rising(cuts), 0 <= root <= key_bits
  claim every wider in root..key_bits + 1 { 1 << root <= trie_cost(cuts, wider) } by {
    costs.wider_root_has_less_below(cuts, wider, wider)
  }
}

proof fn widest_root_is_alone(cuts: [Int]) {
  require is_rising(cuts)
  claim trie_cost(cuts, key_bits) == key_count

  costs.clear_is_free(cuts, 0, key_count, 0)
}

// Whether these are the tables for the cuts from `first` until `end`.
spec fn Subtries.are_between(self, cuts: [Int], first: Int, end: Int, bits: Int) -> Bool {
  (from, to) = (node_at(cuts, first, bits), node_at(cuts, end, bits))
  @entries == middles(cuts, to, bits) - middles(cuts, from, bits)
    and middle_strides(cuts, to, bits) == middle_strides(cuts, from, bits) + @middle
    and @middle.size <= end - first
}

proof fn walk_starts(cuts: [Int], bits: Int) {
  require is_rising(cuts), bits <= key_bits

  node = node_at(cuts, 0, bits)
  claim middles(cuts, node, bits) == 0 and middle_strides(cuts, node, bits).size == 0

  costs.skips_to_cut(cuts, 0, 0, bits)
}

proof fn walk_is_bounded(cuts: [Int], at: Int, bits: Int) {
  require is_rising(cuts), bits <= key_bits
  claim 0 <= middles(cuts, node_at(cuts, at, bits), bits) <= key_count

  nodes.ends_are_edges(bits)
  costs.middles_grow(cuts, 0, node_at(cuts, at, bits), bits)
}

spec fn starts_node(cuts: [Int], at: Int, bits: Int) -> Bool {
  0 <= at < cuts.size and (at == 0 or cuts[at - 1] < node_of(cuts[at], bits))
}

proof fn finds_bound(cuts: [Int], bounds: [Int], at: Int, bound: Int, bits: Int) {
  require is_rising(cuts), 0 <= bound <= at < cuts.size
  require every earlier in bounds { earlier <= at and starts_node(cuts, earlier, bits) }

  node = node_of(cuts[at], bits)

  require bound == 0 or cuts[bound - 1] < node, bound == at or node <= cuts[bound]

  claim starts_node(cuts, bound, bits)
  claim every earlier in bounds { earlier <= bound }
}

proof fn node_is_in_part(cuts: [Int], at: Int, next: Int, end: Int, bits: Int) {
  require is_rising(cuts), is_between_nodes(cuts, end, bits), at < end
  require costs.are_inside(cuts, at, next, node_at(cuts, at, bits), bits)
  claim next <= end
}

// Whether this is the best of the strides below `untried`.
spec fn is_best_so_far(cuts: [Int], node: Int, bits: Int, untried: Int, best: Choice) -> Bool {
  opaque

  1 <= best.stride < untried
    and best.cost == split_cost(cuts, node, bits, best.stride)
    and every stride in 1..untried {
      best.cost + Int(stride > best.stride) <= split_cost(cuts, node, bits, stride)
    }
}

proof fn wide_strides_lose(cuts: [Int], node: Int, bits: Int, untried: Int, best: Choice) {
  require is_edge(node, bits), node >= 0, 1 <= untried <= key_bits
  require is_best_so_far(cuts, node, bits, untried, best), best.cost < 1 << untried
  claim best.stride == best_stride(cuts, node, bits, key_bits)
  claim best.cost == split_cost(cuts, node, bits, best.stride)

  stride = best_stride(cuts, node, bits, key_bits)
  costs.split_has_its_table(cuts, node, bits, stride)
}

// Returns the size of the table that reaches a cut from its node.
spec fn reach(cut: Int, bits: Int) -> Int { costs.table_size(bits - nodes.edge_bits(cut)) }

proof fn row_has_sizes(cut: Key, depth: Int) {
  require depth >= 0

  row = table_sizes[max(significant_bits(cut) - depth, 0)]
  claim every k in 0..lanes { row[k] == reach(cut, key_bits - depth - k) } by {
    sizes_are_listed(max(significant_bits(cut) - depth, 0), k)
  }

  claim if depth >= 50 { row[7] <= 8 }
}

proof fn sizes_are_listed(bits: Depth, k: Int) {
  require 0 <= k < lanes
  claim table_sizes[bits][k] == costs.table_size(bits - k)
}

// What one lane holds after the cuts from the node `from` until position `done`.
spec fn is_summed(
  cuts: [Int],
  from: Int,
  done: Int,
  previous: Int,
  bits: Int,
  open: Int,
  sum: Int,
) -> Bool {
  opaque

  node = node_of(previous, bits)
  0 <= done <= cuts.size
    and is_edge(from, bits)
    and 0 <= from <= previous
    and (done == 0 or cuts[done - 1] <= previous)
    and open == costs.table_size(costs.height(cuts[..done], node, bits))
    and sum - open == leaves(cuts, node, bits) - leaves(cuts, from, bits)
}

proof fn sum_starts(cuts: [Int], first: Int, node: Int, bits: Int, fewer: Int) {
  require is_rising(cuts), starts_inside(cuts, first, node, bits), fewer <= bits <= key_bits
  claim is_summed(cuts, node, first, node, fewer, 0, 0)

  nodes.node_divides(node, bits, fewer)
  nodes.edges_by_bits(node, fewer)
}

// Once the cuts have left a node, its cost is final.
proof fn closes_node(cuts: [Int], done: Int, node: Int, next: Int, bits: Int) {
  require is_rising(cuts),
    bits <= key_bits,
    is_edge(node, bits),
    is_edge(next, bits),
    0 <= node < next
  require 0 <= done <= cuts.size, done == 0 or cuts[done - 1] < node + keys_in(bits)
  require done == cuts.size or next <= cuts[done]
  claim leaves(cuts, next, bits)
    == leaves(cuts, node, bits) + costs.table_size(costs.height(cuts[..done], node, bits))

  nodes.nodes_are_apart(node, next, bits)
  nodes.neighbors_are_nodes(node, bits)
}

proof fn shares_node(cut: Key, previous: Key, bits: Depth) {
  claim ((cut ^ previous).bit_width() <= bits) == (node_of(cut, bits) == node_of(previous, bits))

  prove ((cut ^ previous).bit_width() <= bits)
    == (cut >> bits << bits == previous >> bits << bits) by bits
}

proof fn sums_cut(
  cuts: [Key],
  from: Int,
  at: Int,
  previous: Key,
  bits: Int,
  was_open: Int,
  was_sum: Int,
  open: Int,
  sum: Int,
) {
  require is_rising(cuts), 0 <= at < cuts.size, previous < cuts[at], bits <= key_bits
  require is_summed(cuts, from, at, previous, bits, was_open, was_sum)

  cut = cuts[at]
  so_far = if (cut ^ previous).bit_width() <= bits { was_open } else { 0 }

  require open == max(so_far, reach(cut, bits)), sum == was_sum + open - so_far

  claim is_summed(cuts, from, at + 1, cut, bits, open, sum) and sum <= key_count

  (earlier, node) = (node_of(previous, bits), node_of(cut, bits))
  nodes.ends_are_edges(bits)
  nodes.key_is_in_its_node(previous, bits)
  nodes.node_is_between(cut, bits, from, key_count)
  if bits >= 0 { shares_node(cut, previous, bits) } else { nodes.every_key_is_a_node(cut, bits) }
  so_high = costs.height(cuts[..at], node, bits)
  if earlier != node { closes_node(cuts, at, earlier, node, bits) }

  needs = bits - nodes.edge_bits(cut)
  prove costs.height(cuts[..at + 1], node, bits) == max(so_high, needs)
  nodes.sizes_grow(so_high, needs)
  nodes.sizes_grow(max(so_high, needs), bits)
  costs.leaves_grow(cuts, from, node, bits)
}

proof fn sum_ends(cuts: [Int], from: Int, done: Int, to: Int, bits: Int, open: Int, sum: Int) {
  require is_rising(cuts), 0 < done <= cuts.size, is_edge(to, bits), bits <= key_bits
  require is_summed(cuts, from, done, cuts[done - 1], bits, open, sum)
  require cuts[done - 1] < to, done == cuts.size or to <= cuts[done]
  claim sum == leaves(cuts, to, bits) - leaves(cuts, from, bits)

  closes_node(cuts, done, node_of(cuts[done - 1], bits), to, bits)
}

// With a bit for each lane that ties, the highest bit is for the last of them.
proof fn finds_last_tie(costs: Row, least: u64, ties: u32) {
  require ties < 1 << lanes, any k in 0..lanes { costs[k] == least }
  require every k in 0..lanes { (ties >> k & 1 == 1) == (costs[k] == least) }

  last = ties.bit_width() - 1
  claim 0 <= last < lanes and costs[last] == least
  claim every k in last + 1..lanes { costs[k] != least }
}
