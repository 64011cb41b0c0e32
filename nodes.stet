// Words for claims about keys. Nothing here is compiled.
//
// A *node* of b bits is 2^b keys that differ only in their last b bits, and is named by its first
// key. The lemmas deal with the shifts and masks, so that other proofs only add and compare.

import ./number { Depth, Key, key_bits, key_count }

// Returns how many keys a node has. None has fewer than one, or more than all of them.
internal spec fn keys_in(bits: Int) -> Int {
  opaque

  claim 1 <= result <= key_count

  1 << min(max(bits, 0), key_bits)
}

// Whether a node of this size starts at the key.
internal spec fn is_edge(key: Int, bits: Int) -> Bool {
  opaque

  key % keys_in(bits) == 0
}

// Returns the node that a key is in.
internal spec fn node_of(key: Int, bits: Int) -> Int {
  opaque

  key / keys_in(bits) * keys_in(bits)
}

internal proof fn size_is_shift(bits: Int) {
  require 0 <= bits <= key_bits
  claim keys_in(bits) == 1 << bits
}

internal proof fn ends_are_edges(bits: Int) {
  claim is_edge(0, bits) and is_edge(key_count, bits)

  // The whole range of keys is itself a node.
  size_is_shift(key_bits)

  // So its end is the edge of any smaller node.
  edge_of_smaller(key_count, key_bits, min(bits, key_bits))
}

internal proof fn every_key_is_a_node(key: Int, bits: Int) {
  require bits <= 0
  claim is_edge(key, bits) and keys_in(bits) == 1
}

internal proof fn nodes_are_apart(node: Int, later: Int, bits: Int) {
  require is_edge(node, bits), is_edge(later, bits)
  claim if node < later { node + keys_in(bits) <= later }
}

internal proof fn neighbors_are_nodes(node: Int, bits: Int) {
  require is_edge(node, bits)
  claim is_edge(node + keys_in(bits), bits) and is_edge(node - keys_in(bits), bits)
}

internal proof fn edge_of_smaller(key: Int, bits: Int, fewer: Int) {
  claim if is_edge(key, bits) and fewer <= bits { is_edge(key, fewer) }

  if fewer <= bits {
    (large, small) = (min(max(bits, 0), key_bits), min(max(fewer, 0), key_bits))
    prove if key % (1 << large) == 0 { key % (1 << small) == 0 }
  }
}

internal proof fn key_is_in_its_node(key: Int, bits: Int) {
  require key >= 0

  node = node_of(key, bits)
  claim is_edge(node, bits) and 0 <= node <= key < node + keys_in(bits)
  claim is_edge(key, bits) == (node == key)
}

internal proof fn key_is_in_one_node(key: Int, node: Int, bits: Int) {
  require key >= 0, is_edge(node, bits)
  claim (node_of(key, bits) == node) == (node <= key < node + keys_in(bits))
}

// A node that starts inside another is smaller, and ends inside it too.
internal proof fn nodes_nest(outer: Int, outer_bits: Int, inner: Int, inner_bits: Int) {
  require is_edge(outer, outer_bits), is_edge(inner, inner_bits)
  claim if outer < inner < outer + keys_in(outer_bits) {
    inner_bits < outer_bits and inner + keys_in(inner_bits) <= outer + keys_in(outer_bits)
  }

  edge_of_smaller(inner, inner_bits, outer_bits)
  if inner_bits < outer_bits {
    edge_of_smaller(outer + keys_in(outer_bits), outer_bits, inner_bits)
  }
}

// How the code finds a key's node, and its last key.
internal proof fn node_by_masks(key: Key, bits: Depth) {
  inside = (1 << bits) - 1
  claim keys_in(bits) == 1 << bits
  claim node_of(key, bits) == key >> bits << bits
  claim is_edge(key, bits) == (key & inside == 0)
  claim key | inside == node_of(key, bits) + inside
  claim key & inside == key - node_of(key, bits)
}

// Returns the bits of the largest node that starts at a key.
internal spec fn edge_bits(key: Int) -> Int {
  opaque

  claim 0 <= result <= key_bits

  if 0 <= key < key_count { (key | key_count).trailing_zeros() } else { key_bits }
}

internal proof fn edges_by_bits(key: Int, bits: Int) {
  require 0 <= key < key_count, bits <= key_bits
  claim is_edge(key, bits) == (bits <= edge_bits(key))

  if bits > 0 {
    zeros_by_mask(key, bits)
    node_by_masks(key, bits)
  }
}

proof fn zeros_by_mask(key: Key, bits: Depth) {
  claim (key & ((1 << bits) - 1) == 0) == (bits <= (key | key_count).trailing_zeros()) by bits
}

internal proof fn sizes_grow(fewer: Int, bits: Int) {
  claim if fewer <= bits { keys_in(fewer) <= keys_in(bits) }
  claim if 0 <= fewer < bits <= key_bits { 2 * keys_in(fewer) <= keys_in(bits) }
  claim if fewer == bits - 1 and 0 <= fewer < key_bits { 2 * keys_in(fewer) == keys_in(bits) }
}

// A node starts and ends on the edges of smaller ones.
internal proof fn node_divides(node: Int, bits: Int, fewer: Int) {
  require is_edge(node, bits), fewer <= bits
  claim is_edge(node, fewer)
    and is_edge(node + keys_in(bits), fewer)
    and is_edge(node + keys_in(bits), bits)

  neighbors_are_nodes(node, bits)
  edge_of_smaller(node, bits, fewer)
}

// A key's node is between any two edges that the key is between.
internal proof fn node_is_between(key: Int, bits: Int, from: Int, to: Int) {
  require is_edge(from, bits), is_edge(to, bits), 0 <= from <= key < to

  node = node_of(key, bits)
  claim from <= node <= key < node + keys_in(bits) <= to
  claim is_edge(node, bits) and is_edge(node + keys_in(bits), bits)
}

// Returns the first key of a table's slot, where each slot is a node of `bits`.
internal spec fn slot_key(first_key: Int, slot: Int, bits: Int) -> Int {
  opaque

  first_key + (slot << min(max(bits, 0), key_bits))
}

// Returns the slot that a key is in.
internal spec fn slot_of(first_key: Int, key: Int, bits: Int) -> Int {
  opaque

  (key - first_key) >> min(max(bits, 0), key_bits)
}

internal proof fn key_has_slot(node: Int, stride: Int, bits: Int, key: Int) {
  require 0 <= stride, 0 <= bits, stride + bits <= key_bits, is_edge(node, stride + bits)
  require 0 <= node <= key < node + keys_in(stride + bits), key < key_count

  slot = slot_of(node, key, bits)
  claim slot == (key - node) >> bits and 0 <= slot < 1 << stride
  claim slot_key(node, slot, bits) == node_of(key, bits)
  claim slot == slot_of(node, node_of(key, bits), bits)

  edge_of_smaller(node, stride + bits, bits)
  node_by_masks(node, bits)
  node_by_masks(key, bits)
  slot_by_shifts(node, stride, bits, key)
}

proof fn slot_by_shifts(node: Key, stride: Depth, bits: Depth, key: Key) {
  require stride + bits <= key_bits,
    node & ((1 << bits) - 1) == 0,
    node <= key < node + (1 << (stride + bits))
  claim (key - node) >> bits < 1 << stride
  claim node + ((key - node) >> bits << bits) == key >> bits << bits
  claim (key - node) >> bits == ((key >> bits << bits) - node) >> bits
}

internal proof fn slots_add(node: Int, first: Int, more: Int, bits: Int) {
  require first >= 0, more >= 0, 0 <= bits <= key_bits
  claim node <= slot_key(node, first, bits) == node + (first << bits)
  claim slot_key(node, first, bits) <= slot_key(node, first + more, bits)
  claim slot_key(slot_key(node, first, bits), more, bits) == slot_key(node, first + more, bits)
}

internal proof fn slots_are_in_node(node: Int, stride: Int, bits: Int, count: Int) {
  require 0 <= stride, 0 <= bits, stride + bits <= key_bits, count <= 1 << stride
  claim slot_key(node, count - 1, bits) < node + keys_in(stride + bits)
}

// How the code counts the slots that start before a key.
internal proof fn slots_before(first_key: Int, key: Int, slot: Int, bits: Int) {
  require 0 <= bits <= key_bits, 0 <= first_key < key <= key_count
  claim (slot_key(first_key, slot, bits) < key) == (slot <= (key - first_key - 1) >> bits)
}

// A slot is a node, which ends where the next starts. The last ends with the table's own node.
internal proof fn slots_in_order(node: Key, stride: Depth, bits: Depth, slot: Int) {
  require stride + bits <= key_bits, is_edge(node, stride + bits), 0 <= slot < 1 << stride

  (first, end) = (slot_key(node, slot, bits), slot_key(node, slot + 1, bits))
  claim is_edge(first, bits) and node <= first and first + keys_in(bits) == end
  claim end <= node + keys_in(stride + bits) <= key_count
  claim slot_key(node, 1 << stride, bits) == node + keys_in(stride + bits)

  nodes_are_apart(node, key_count, stride + bits)
  edge_of_smaller(node, stride + bits, bits)
}

// The top bits that are left of a number pick its key's slot.
internal proof fn bits_pick_slot(bits: u64, depth: Depth, stride: Depth) {
  require stride > 0, depth + stride <= key_bits

  (key, rest) = (Key(bits >> 4), key_bits - depth)
  claim (bits <<% depth) >> (64 - stride) == (key - node_of(key, rest)) >> (rest - stride)
  claim bits <<% depth <<% stride == bits <<% (depth + stride)

  node_by_masks(key, rest)
  shifts_are_mask(bits, depth, stride)
}

proof fn shifts_are_mask(bits: u64, depth: Depth, stride: Depth) {
  require stride > 0, depth + stride <= key_bits

  (key, rest) = (Key(bits >> 4), key_bits - depth)
  claim (bits <<% depth) >> (64 - stride) == (key & ((1 << rest) - 1)) >> (rest - stride)

  // Taking one shift at a time keeps the search short.
  kept = (bits <<% depth) >> (depth + 4)
  prove kept == key & ((1 << rest) - 1) by bits
  shifts_right_add(bits <<% depth, depth + 4, rest - stride)
}

proof fn shifts_right_add(bits: u64, first: Int, second: Int) {
  require first >= 0, second >= 0, first + second < 64
  claim bits >> first >> second == bits >> (first + second)
}
