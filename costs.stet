// The recurrence at the top of strides.stet, for claims to use. Nothing here is compiled.
//
// A sum over nodes always starts at key 0, so the sum between two edges is a difference.

import ./nodes { edge_bits, is_edge, keys_in, node_of }
import ./number { key_bits, key_count }
import ./runs { is_rising }

part proofs/costs

internal spec fn is_mixed(cuts: [Int], node: Int, bits: Int) -> Bool {
  any cut in cuts { node < cut < node + keys_in(bits) }
}

// Returns the bits from a node down to its deepest cut.
internal spec fn height(cuts: [Int], node: Int, bits: Int) -> Int {
  opaque

  claim 0 <= result <= max(bits, 0)
  claim every cut in cuts {
    if node <= cut < node + keys_in(bits) { bits - edge_bits(cut) <= result }
  }

  claim result == 0 or any cut in cuts {
    node <= cut < node + keys_in(bits) and bits - edge_bits(cut) == result
  }

  cut = cuts.last() else return 0
  others = height(cuts[..cuts.size - 1], node, bits)
  if node <= cut < node + keys_in(bits) { max(others, bits - edge_bits(cut)) } else { others }
}

internal spec fn table_size(stride: Int) -> Int {
  if stride > 0 { keys_in(stride) } else { 0 }
}

// Returns the sum of cost(node, 1) for the nodes before `end`.
internal spec fn leaves(cuts: [Int], end: Int, bits: Int) -> Int {
  opaque

  decreases max(end, 0)

  if end <= 0 { return 0 }
  node = end - keys_in(bits)
  leaves(cuts, node, bits) + table_size(height(cuts, node, bits))
}

// Returns the entries in a node's table of this stride, and in the last tables below that.
internal spec fn split_cost(cuts: [Int], node: Int, bits: Int, stride: Int) -> Int {
  keys_in(stride)
    + leaves(cuts, node + keys_in(bits), bits - stride)
    - leaves(cuts, node, bits - stride)
}

// A tie goes to the wider stride.
internal spec fn best_stride(cuts: [Int], node: Int, bits: Int, widest: Int) -> Int {
  opaque

  decreases max(widest, 0)
  claim 1 <= result <= max(widest, 1)
  claim every stride in 1..widest + 1 {
    split_cost(cuts, node, bits, result) + Int(stride > result)
      <= split_cost(cuts, node, bits, stride)
  }

  if widest <= 1 { return 1 }
  best = best_stride(cuts, node, bits, widest - 1)
  if split_cost(cuts, node, bits, widest) <= split_cost(cuts, node, bits, best) {
    widest
  } else {
    best
  }
}

// Returns cost(node, 2).
internal spec fn middle_cost(cuts: [Int], node: Int, bits: Int) -> Int {
  opaque

  if not is_mixed(cuts, node, bits) { return 0 }
  split_cost(cuts, node, bits, best_stride(cuts, node, bits, key_bits))
}

// Returns the sum of cost(node, 2) for the nodes before `end`.
internal spec fn middles(cuts: [Int], end: Int, bits: Int) -> Int {
  opaque

  decreases max(end, 0)

  if end <= 0 { return 0 }
  node = end - keys_in(bits)
  middles(cuts, node, bits) + middle_cost(cuts, node, bits)
}

// Returns the best stride for each mixed node before `end`.
internal spec fn middle_strides(cuts: [Int], end: Int, bits: Int) -> [u8] {
  opaque

  decreases max(end, 0)

  if end <= 0 { return [] }
  node = end - keys_in(bits)
  earlier = middle_strides(cuts, node, bits)
  if is_mixed(cuts, node, bits) {
    earlier + [u8(best_stride(cuts, node, bits, key_bits))]
  } else {
    earlier
  }
}

// Returns the entries in the smallest trie whose root has this stride.
internal spec fn trie_cost(cuts: [Int], root: Int) -> Int {
  keys_in(root) + middles(cuts, key_count, key_bits - root)
}
