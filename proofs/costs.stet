// Facts about the costs, and about walking the cuts a node at a time.

part of costs

// Whether the only cuts between two keys are on the edges of nodes.
internal spec fn is_clear(cuts: [Int], from: Int, to: Int, bits: Int) -> Bool {
  every cut in cuts {
    if from <= cut < to { is_edge(cut, bits) }
  }
}

internal proof fn mixed_has_height(cuts: [Int], node: Int, bits: Int) {
  require is_rising(cuts), is_edge(node, bits), bits <= key_bits
  claim is_mixed(cuts, node, bits) == (height(cuts, node, bits) > 0)
  claim is_mixed(cuts, node, bits) == not is_clear(cuts, node, node + keys_in(bits), bits)

  prove every cut in cuts {
    if node <= cut < node + keys_in(bits) {
      (node < cut) == (edge_bits(cut) < bits) and (node == cut) == is_edge(cut, bits)
    }
  } by {
    nodes.edges_by_bits(cut, bits)
  }
}

internal proof fn adds_node(cuts: [Int], node: Int, bits: Int) {
  require node >= 0

  end = node + keys_in(bits)
  claim leaves(cuts, end, bits) == leaves(cuts, node, bits) + table_size(height(cuts, node, bits))
  claim middles(cuts, end, bits) == middles(cuts, node, bits) + middle_cost(cuts, node, bits)
  claim middle_strides(cuts, end, bits)
    == middle_strides(cuts, node, bits)
      + if is_mixed(cuts, node, bits) { [u8(best_stride(cuts, node, bits, key_bits))] } else { [] }
}

// Returns the node before an edge.
internal spec fn last_node(from: Int, to: Int, bits: Int) -> Int {
  require is_edge(from, bits), is_edge(to, bits), from < to
  claim from <= result and is_edge(result, bits) by {
    nodes.nodes_are_apart(from, to, bits)
    nodes.neighbors_are_nodes(to, bits)
  }

  to - keys_in(bits)
}

internal proof fn clear_is_free(cuts: [Int], from: Int, to: Int, bits: Int) {
  require is_rising(cuts), is_edge(from, bits), is_edge(to, bits), 0 <= from <= to, bits <= key_bits
  require is_clear(cuts, from, to, bits)
  decreases to
  claim leaves(cuts, to, bits) == leaves(cuts, from, bits)
  claim middles(cuts, to, bits) == middles(cuts, from, bits)
  claim middle_strides(cuts, to, bits) == middle_strides(cuts, from, bits)

  if from < to {
    node = last_node(from, to, bits)
    clear_is_free(cuts, from, node, bits)
    mixed_has_height(cuts, node, bits)
  }
}

internal proof fn leaves_grow(cuts: [Int], from: Int, to: Int, bits: Int) {
  require is_edge(from, bits), is_edge(to, bits), 0 <= from <= to
  decreases to
  claim 0 <= leaves(cuts, to, bits) - leaves(cuts, from, bits) <= to - from

  if from < to {
    node = last_node(from, to, bits)
    leaves_grow(cuts, from, node, bits)
  }
}

internal proof fn split_has_its_table(cuts: [Int], node: Int, bits: Int, stride: Int) {
  require is_edge(node, bits), node >= 0, stride >= 0
  claim keys_in(stride) <= split_cost(cuts, node, bits, stride) <= keys_in(stride) + keys_in(bits)

  nodes.node_divides(node, bits, bits - stride)
  leaves_grow(cuts, node, node + keys_in(bits), bits - stride)
}

internal proof fn middle_is_least(cuts: [Int], node: Int, bits: Int, stride: Int) {
  require is_edge(node, bits), node >= 0, 1 <= stride <= key_bits
  claim 0 <= middle_cost(cuts, node, bits) <= split_cost(cuts, node, bits, stride)

  split_has_its_table(cuts, node, bits, stride)
}

// A second read never makes a node cost more, since one table could still reach every cut.
internal proof fn second_read_is_no_worse(cuts: [Int], node: Int, bits: Int) {
  require is_rising(cuts), is_edge(node, bits), node >= 0, bits <= key_bits
  claim 0 <= middle_cost(cuts, node, bits) <= table_size(height(cuts, node, bits)) <= keys_in(bits)
  claim if is_mixed(cuts, node, bits) { best_stride(cuts, node, bits, key_bits) <= bits }

  stride = height(cuts, node, bits)
  mixed_has_height(cuts, node, bits)
  if stride > 0 {
    nodes.node_divides(node, bits, bits - stride)
    clear_is_free(cuts, node, node + keys_in(bits), bits - stride)
    middle_is_least(cuts, node, bits, stride)
    best = best_stride(cuts, node, bits, key_bits)
    split_has_its_table(cuts, node, bits, best)
  }
}

internal proof fn height_is_enough(cuts: [Int], node: Int, bits: Int) {
  require is_rising(cuts), bits <= key_bits

  rest = bits - height(cuts, node, bits)
  claim is_clear(cuts, node, node + keys_in(bits), rest)

  prove every cut in cuts {
    if node <= cut < node + keys_in(bits) { is_edge(cut, rest) }
  } by {
    nodes.edges_by_bits(cut, rest)
  }
}

internal proof fn middles_grow(cuts: [Int], from: Int, to: Int, bits: Int) {
  require is_rising(cuts), is_edge(from, bits), is_edge(to, bits), 0 <= from <= to, bits <= key_bits
  decreases to
  claim 0 <= middles(cuts, to, bits) - middles(cuts, from, bits) <= to - from
  claim middle_strides(cuts, from, bits).is_prefix_of(middle_strides(cuts, to, bits))

  if from < to {
    node = last_node(from, to, bits)
    middles_grow(cuts, from, node, bits)
    second_read_is_no_worse(cuts, node, bits)
  }
}

proof fn halves_cost_no_more(cuts: [Int], node: Int, bits: Int) {
  require is_rising(cuts), is_edge(node, bits), node >= 0, 1 <= bits <= key_bits

  right = node + keys_in(bits - 1)
  claim middle_cost(cuts, node, bits - 1) + middle_cost(cuts, right, bits - 1)
    <= middle_cost(cuts, node, bits)

  nodes.sizes_grow(bits - 1, bits)
  nodes.neighbors_are_nodes(node, bits - 1)
  stride = best_stride(cuts, node, bits, key_bits)
  if not is_mixed(cuts, node, bits) { return }
  if stride == 1 {
    second_read_is_no_worse(cuts, node, bits - 1)
    second_read_is_no_worse(cuts, right, bits - 1)
    adds_node(cuts, node, bits - 1)
  } else {
    nodes.sizes_grow(stride - 1, stride)
    middle_is_least(cuts, node, bits - 1, stride - 1)
  }
}

proof fn smaller_nodes_cost_no_more(cuts: [Int], end: Int, bits: Int) {
  require is_rising(cuts), is_edge(end, bits), end >= 0, 1 <= bits <= key_bits
  decreases end
  claim middles(cuts, end, bits - 1) <= middles(cuts, end, bits)

  if end > 0 {
    node = last_node(0, end, bits)
    smaller_nodes_cost_no_more(cuts, node, bits)
    halves_cost_no_more(cuts, node, bits)
  }
}

// This is what lets the planner rule out a root without costing it.
internal proof fn wider_root_has_less_below(cuts: [Int], root: Int, wider: Int) {
  require is_rising(cuts), 0 <= root <= wider <= key_bits
  decreases wider
  claim 0
    <= middles(cuts, key_count, key_bits - wider)
    <= middles(cuts, key_count, key_bits - root)
    <= key_count

  middles_grow(cuts, 0, key_count, key_bits - wider)
  if root < wider {
    wider_root_has_less_below(cuts, root, wider - 1)
    smaller_nodes_cost_no_more(cuts, key_count, key_bits - wider + 1)
  }
}

// Returns the node of the cut that a walk has got to.
internal spec fn node_at(cuts: [Int], at: Int, bits: Int) -> Int {
  if 0 <= at < cuts.size { node_of(cuts[at], bits) } else { key_count }
}

// Whether a walk isn't partway through the cuts inside a node.
internal spec fn is_between_nodes(cuts: [Int], at: Int, bits: Int) -> Bool {
  0 <= at <= cuts.size and (at == 0 or cuts[at - 1] <= node_at(cuts, at, bits))
}

internal proof fn node_at_is_edge(cuts: [Int], at: Int, bits: Int) {
  require is_rising(cuts)

  node = node_at(cuts, at, bits)
  claim is_edge(node, bits) and 0 <= node <= key_count
  claim if 0 <= at < cuts.size { node <= cuts[at] < node + keys_in(bits) <= key_count }

  nodes.ends_are_edges(bits)
}

// The costs are the same at the next cut's node as at any edge since the last cut.
internal proof fn skips_to_cut(cuts: [Int], edge: Int, at: Int, bits: Int) {
  require is_rising(cuts), is_edge(edge, bits), 0 <= edge <= key_count, bits <= key_bits
  require 0 <= at <= cuts.size, at == 0 or cuts[at - 1] <= edge, at == cuts.size or edge <= cuts[at]

  node = node_at(cuts, at, bits)
  claim edge <= node and is_between_nodes(cuts, at, bits)
  claim leaves(cuts, node, bits) == leaves(cuts, edge, bits)
  claim middles(cuts, node, bits) == middles(cuts, edge, bits)
  claim middle_strides(cuts, node, bits) == middle_strides(cuts, edge, bits)

  node_at_is_edge(cuts, at, bits)

  clear_is_free(cuts, edge, node, bits)
}

// Whether this is the first cut inside a node.
internal spec fn starts_inside(cuts: [Int], first: Int, node: Int, bits: Int) -> Bool {
  0 <= first < cuts.size
    and is_edge(node, bits)
    and 0 <= node < cuts[first] < node + keys_in(bits) <= key_count
    and (first == 0 or cuts[first - 1] <= node)
}

// Whether the cuts from `at` until `end` are all those inside a node.
internal spec fn are_inside(cuts: [Int], at: Int, end: Int, node: Int, bits: Int) -> Bool {
  0 <= at < end <= cuts.size
    and is_edge(node, bits)
    and 0 <= node < cuts[at]
    and cuts[end - 1] < node + keys_in(bits) <= key_count
    and (at == 0 or cuts[at - 1] <= node)
    and (end == cuts.size or node + keys_in(bits) <= cuts[end])
}

internal proof fn passes_node(cuts: [Int], at: Int, end: Int, node: Int, bits: Int) {
  require is_rising(cuts), are_inside(cuts, at, end, node, bits), bits <= key_bits

  next = node_at(cuts, end, bits)
  stride = best_stride(cuts, node, bits, key_bits)
  claim is_between_nodes(cuts, end, bits) and is_mixed(cuts, node, bits)
  claim leaves(cuts, next, bits) == leaves(cuts, node, bits) + table_size(height(cuts, node, bits))
  claim middles(cuts, next, bits)
    == middles(cuts, node, bits) + split_cost(cuts, node, bits, stride)
  claim middle_strides(cuts, next, bits) == middle_strides(cuts, node, bits) + [u8(stride)]

  prove node < cuts[at] < node + keys_in(bits)
  nodes.neighbors_are_nodes(node, bits)
  skips_to_cut(cuts, node + keys_in(bits), end, bits)
}

// Whether a walk is at an edge, with the cuts before `at` behind it and the others ahead.
internal spec fn is_at(cuts: [Int], at: Int, edge: Int, bits: Int) -> Bool {
  0 <= at <= cuts.size
    and is_edge(edge, bits)
    and 0 <= edge <= key_count
    and (at == 0 or cuts[at - 1] <= edge)
    and (at == cuts.size or edge <= cuts[at])
}

// If no strides are left, then no nodes are mixed.
internal proof fn rest_is_clear(cuts: [Int], edge: Int, bits: Int) {
  require is_rising(cuts), is_edge(edge, bits), edge >= 0, bits <= key_bits
  require middle_strides(cuts, edge, bits).size == middle_strides(cuts, key_count, bits).size
  claim every cut in cuts {
    if edge <= cut { is_edge(cut, bits) }
  } by {
    node = node_of(cut, bits)
    nodes.ends_are_edges(bits)
    middles_grow(cuts, edge, node, bits)
    middles_grow(cuts, node + keys_in(bits), key_count, bits)
  }
}

spec fn cuts_in(cuts: [Int], node: Int, bits: Int) -> Int {
  opaque

  cuts.count(cut => node <= cut < node + keys_in(bits))
}

proof fn cuts_in_halves(cuts: [Int], node: Int, bits: Int) {
  require 1 <= bits <= key_bits
  decreases cuts.size
  claim cuts_in(cuts, node, bits)
    == cuts_in(cuts, node, bits - 1) + cuts_in(cuts, node + keys_in(bits - 1), bits - 1)

  if cuts.size > 0 { cuts_in_halves(cuts[..cuts.size - 1], node, bits) }
}

proof fn plain_node_has_one_cut(cuts: [Int], node: Int, bits: Int) {
  require is_rising(cuts), not is_mixed(cuts, node, bits)
  decreases cuts.size
  claim cuts_in(cuts, node, bits) <= Int(cuts.size > 0 and cuts[cuts.size - 1] >= node)

  if cuts.size > 0 { plain_node_has_one_cut(cuts[..cuts.size - 1], node, bits) }
}

// A table has no more cuts than entries, counting those of the `levels` of tables below it.
proof fn cuts_have_entries(cuts: [Int], node: Int, bits: Int, stride: Int, levels: Int) {
  require is_rising(cuts),
    is_edge(node, bits),
    node >= 0,
    0 <= stride <= bits <= key_bits,
    0 <= levels <= 2

  (end, rest) = (node + keys_in(bits), bits - stride)

  require levels > 0 or is_clear(cuts, node, end, rest)
  decreases (levels, stride)

  claim cuts_in(cuts, node, bits)
    <= keys_in(stride) + match levels {
      0 => 0
      1 => leaves(cuts, end, rest) - leaves(cuts, node, rest)
      else => middles(cuts, end, rest) - middles(cuts, node, rest)
    }

  if stride > 0 {
    cuts_in_halves(cuts, node, bits)
    cuts_have_entries(cuts, node, bits - 1, stride - 1, levels)
    cuts_have_entries(cuts, node + keys_in(bits - 1), bits - 1, stride - 1, levels)
    return
  }

  mixed_has_height(cuts, node, bits)
  second_read_is_no_worse(cuts, node, bits)
  if not is_mixed(cuts, node, bits) {
    plain_node_has_one_cut(cuts, node, bits)
  } else if levels == 1 {
    cuts_have_entries(cuts, node, bits, height(cuts, node, bits), 0)
  } else {
    cuts_have_entries(cuts, node, bits, best_stride(cuts, node, bits, key_bits), 1)
  }
}

internal proof fn trie_has_an_entry_for_each_cut(cuts: [Int], root: Int) {
  require is_rising(cuts), 0 <= root <= key_bits
  claim cuts.size <= trie_cost(cuts, root)

  cuts_have_entries(cuts, 0, key_bits, root, 2)
}
