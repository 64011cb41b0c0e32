// Why no trie is smaller than the recurrence in costs.stet says. Nothing here is compiled.
//
// Take any trie that routes correctly. Where it holds an answer, the node can't be mixed, since two
// numbers in it would need different answers. Where it holds a table, the recurrence has tried that
// table's stride.

import ./costs { height, is_clear, is_mixed, leaves, middles, table_size }
import ./layout { Destination, Verdict }
import ./nodes { is_edge, keys_in, slot_key }
import ./number { Depth, Key, can_be_dialled, key_bits, max_digits }
import ./rules { AnyTrie, are_good, is_verdict, none_is_smaller }
import ./runs { Route, Runs, answer_of_run, is_rising }
import ./strides { Strides }

internal proof fn plan_is_least(routes: [Route], runs: Runs, strides: Strides) {
  require runs.come_from(routes), strides.are_best(runs.starts[1..])
  claim none_is_smaller(routes, 4 * strides.entries)

  prove every trie: AnyTrie {
    if trie.has_levels(3) and trie.follows(routes) { strides.entries <= trie.entries() }
  } by {
    agrees_with_runs(routes, runs, trie)
    root_costs_enough(trie, runs, strides)
  }
}

// Whether a part of a trie gives the numbers in its node the answers that the runs do.
spec fn serves(trie: AnyTrie, runs: Runs, node: Int, depth: Depth) -> Bool {
  opaque

  every key: Key {
    if node <= key < node + keys_in(key_bits - depth) and can_be_dialled(key, max_digits) {
      layout.answer(trie.look_up(u64(key) << 4 <<% depth)) == runs.answer_at(key)
    }
  }
}

internal proof fn one_match_is_longest(routes: [Route], digits: [u8], a: Verdict, b: Verdict) {
  require are_good(routes), is_verdict(routes, digits, a), is_verdict(routes, digits, b)
  claim a == b
}

proof fn agrees_with_runs(routes: [Route], runs: Runs, trie: AnyTrie) {
  require are_good(routes), runs.follow(routes), trie.follows(routes)
  claim serves(trie, runs, 0, 0)

  prove every key: Key {
    if can_be_dialled(key, max_digits) {
      layout.answer(trie.look_up(u64(key) << 4)) == runs.answer_at(key)
    }
  } by {
    digits = number.digits_for(key, max_digits)
    one_match_is_longest(
      routes,
      digits,
      trie.look_up(u64(key) << 4),
      layout.verdict_of(runs.answer_at(key)),
    )
  }
}

// A mixed node's first key and its first cut both belong to numbers, and have different answers.
proof fn answer_is_not_mixed(to: Verdict, runs: Runs, node: Key, depth: Depth) {
  require runs.are_sound(), is_edge(node, key_bits - depth), serves(:answer(to), runs, node, depth)
  claim not is_mixed(runs.starts[1..], node, key_bits - depth)

  bits = key_bits - depth
  if runs.starts.find_where(start => start > node) is some(run) {
    cut = runs.starts[run]
    if cut < node + keys_in(bits) {
      node_can_be_dialled(node, bits, cut)
      answer_of_run(runs.starts, runs.answers, run - 1, node)
      answer_of_run(runs.starts, runs.answers, run, cut)
      prove runs.answer_at(node) == layout.answer(to) == runs.answer_at(cut)
    }
  }
}

proof fn node_can_be_dialled(node: Key, bits: Depth, key: Key) {
  require is_edge(node, bits), node <= key < node + keys_in(bits), can_be_dialled(key, max_digits)
  claim can_be_dialled(node, max_digits)

  nodes.node_by_masks(key, bits)
  number.cut_short_can_be_dialled(key, bits, max_digits)
}

proof fn slot_serves(
  stride: Int,
  slots: [AnyTrie],
  runs: Runs,
  node: Key,
  depth: Depth,
  slot: Int,
) {
  require 1 <= stride <= key_bits - depth, 0 <= slot < slots.size == 1 << stride
  require is_edge(node, key_bits - depth), serves(:table(stride, slots), runs, node, depth)

  rest = key_bits - depth - stride
  first = slot_key(node, slot, rest)
  claim serves(slots[slot], runs, first, depth + stride)

  prove every key: Key {
    if first <= key < first + keys_in(rest) and can_be_dialled(key, max_digits) {
      layout.answer(slots[slot].look_up(u64(key) << 4 <<% (depth + stride))) == runs.answer_at(key)
    }
  } by {
    key_picks_slot(node, depth, stride, slot, key)
  }
}

proof fn key_picks_slot(node: Key, depth: Depth, stride: Int, slot: Int, key: Key) {
  rest = key_bits - depth - stride

  require stride >= 1, rest >= 0, 0 <= slot < 1 << stride, is_edge(node, key_bits - depth)
  require slot_key(node, slot, rest) <= key < slot_key(node, slot, rest) + keys_in(rest)

  bits = u64(key) << 4
  claim node <= key < node + keys_in(key_bits - depth)
  claim (bits <<% depth) >> (64 - stride) == slot
  claim bits <<% depth <<% stride == bits <<% (depth + stride)

  nodes.slots_in_order(node, stride, rest, slot)
  nodes.slots_add(node, slot, 0, rest)
  nodes.size_is_shift(rest)
  nodes.key_is_in_one_node(key, node, key_bits - depth)
  nodes.bits_pick_slot(bits, depth, stride)
}

spec fn entries_in(slots: [AnyTrie]) -> Int { slots.map(slot => slot.entries()).sum() }

proof fn has_its_table(trie: AnyTrie) {
  claim trie.entries() >= if trie is :table(_, slots) { slots.size } else { 0 }

  if trie is :table(_, slots) {
    prove every slot in slots { slot.entries() >= 0 } by { has_its_table(slot) }
  }
}

// Whether so many entries and reads could resolve the nodes between two edges, by the recurrence.
spec fn could_resolve(
  cuts: [Int],
  from: Int,
  to: Int,
  bits: Int,
  reads: Int,
  entries: Int,
) -> Bool {
  match reads {
    0 => is_clear(cuts, from, to, bits)
    1 => leaves(cuts, to, bits) - leaves(cuts, from, bits) <= entries
    else => middles(cuts, to, bits) - middles(cuts, from, bits) <= entries
  }
}

proof fn node_costs_enough(trie: AnyTrie, runs: Runs, node: Key, depth: Depth, reads: Int) {
  require runs.are_sound()

  (cuts, bits) = (runs.starts[1..], key_bits - depth)

  require is_edge(node, bits), 0 <= reads <= 2
  require trie.has_levels(reads), serves(trie, runs, node, depth)
  decreases (reads, 0)

  claim could_resolve(cuts, node, node + keys_in(bits), bits, reads, trie.entries())

  has_its_table(trie)
  costs.mixed_has_height(cuts, node, bits)
  costs.second_read_is_no_worse(cuts, node, bits)
  if trie is :answer(to) { answer_is_not_mixed(to, runs, node, depth) }
  if trie is :table(stride, slots) {
    nodes.size_is_shift(stride)
    if stride <= bits {
      slots_cost_enough(stride, slots, runs, node, depth, reads - 1, slots.size)
      nodes.slots_in_order(node, stride, bits - stride, slots.size - 1)

      // The recurrence tried this stride too.
      costs.middle_is_least(cuts, node, bits, stride)
      if reads == 1 { reaches_every_cut(cuts, node, bits, stride) }
    }
  }
}

proof fn reaches_every_cut(cuts: [Int], node: Int, bits: Int, stride: Int) {
  require is_rising(cuts), 0 <= stride <= bits <= key_bits
  require is_clear(cuts, node, node + keys_in(bits), bits - stride)
  claim table_size(height(cuts, node, bits)) <= keys_in(stride)

  prove every cut in cuts {
    if node <= cut < node + keys_in(bits) { bits - stride <= nodes.edge_bits(cut) }
  } by {
    nodes.edges_by_bits(cut, bits - stride)
  }
}

// The same for a table's first `count` slots together.
proof fn slots_cost_enough(
  stride: Int,
  slots: [AnyTrie],
  runs: Runs,
  node: Key,
  depth: Depth,
  reads: Int,
  count: Int,
) {
  require runs.are_sound()

  (cuts, rest) = (runs.starts[1..], key_bits - depth - stride)

  require is_edge(node, key_bits - depth), stride >= 1, rest >= 0, 0 <= reads <= 2
  require 0 <= count <= slots.size == 1 << stride, every slot in slots { slot.has_levels(reads) }
  require serves(:table(stride, slots), runs, node, depth)
  decreases (reads, count + 1)

  claim could_resolve(
    cuts,
    node,
    slot_key(node, count, rest),
    rest,
    reads,
    entries_in(slots[..count]),
  )

  if count > 0 {
    last = count - 1
    slots_cost_enough(stride, slots, runs, node, depth, reads, last)
    nodes.slots_in_order(node, stride, rest, last)
    slot_serves(stride, slots, runs, node, depth, last)
    node_costs_enough(slots[last], runs, slot_key(node, last, rest), depth + stride, reads)
  }
}

proof fn root_costs_enough(trie: AnyTrie, runs: Runs, strides: Strides) {
  require runs.are_sound(), strides.are_best(runs.starts[1..])
  require trie.has_levels(3), serves(trie, runs, 0, 0)
  claim strides.entries <= trie.entries()

  has_its_table(trie)
  if trie is :answer(to) { answer_is_not_mixed(to, runs, 0, 0) }

  if trie is :table(stride, slots) {
    slots_cost_enough(stride, slots, runs, 0, 0, 2, slots.size)
    nodes.slots_in_order(0, stride, key_bits - stride, slots.size - 1)
  }
}

proof fn starts_with_five(five: [u8], digits: [u8]) {
  require five == ['5'], number.is_number(digits)
  claim five.is_prefix_of(digits) == (u64.wrap(number.key_for(digits) << 4) >> 61 == 3)

  number.key_fits(digits)
  prove number.key_for(five) == 3 << 57 and number.keys_under(five) == 1 << 57
  number.span_has_its_numbers(five, digits)
}

proof fn lone_route_is_best(routes: [Route], digits: [u8], to: Destination) {
  require routes.size == 1, routes[0].line == to.line
  require routes[0].shortest == to.shortest, routes[0].longest == to.longest
  claim is_verdict(
    routes,
    digits,
    if routes[0].prefix.bytes.is_prefix_of(digits) { :routed(to) } else { :unmatched },
  )
}

// The code for 5 is 011.
spec fn trie_for_five(to: Destination) -> AnyTrie {
  opaque

  third = AnyTrie.table(1, [:answer(:unmatched), :answer(:routed(to))])
  AnyTrie.table(1, [AnyTrie.table(1, [:answer(:unmatched), third]), :answer(:unmatched)])
}

proof fn five_takes_six_entries(to: Destination) {
  claim trie_for_five(to).entries() == 6 and trie_for_five(to).has_levels(3)

  third = AnyTrie.table(1, [:answer(:unmatched), :answer(:routed(to))])
  second = AnyTrie.table(1, [:answer(:unmatched), third])
  prove third.entries() == 2 and second.entries() == 4
  prove third.has_levels(1) and second.has_levels(2)
}

proof fn one_bit_picks(zero: AnyTrie, one: AnyTrie, bits: u64) {
  claim AnyTrie.table(1, [zero, one]).look_up(bits)
    == if bits >> 63 == 0 { zero.look_up(bits <<% 1) } else { one.look_up(bits <<% 1) }
}

proof fn five_is_found(to: Destination, bits: u64) {
  claim trie_for_five(to).look_up(bits) == if bits >> 61 == 3 { :routed(to) } else { :unmatched }

  third = AnyTrie.table(1, [:answer(:unmatched), :answer(:routed(to))])
  one_bit_picks(AnyTrie.table(1, [:answer(:unmatched), third]), :answer(:unmatched), bits)
  one_bit_picks(:answer(:unmatched), third, bits <<% 1)
  one_bit_picks(:answer(:unmatched), :answer(:routed(to)), bits <<% 1 <<% 1)
  prove (bits >> 61 == 3)
    == (bits >> 63 == 0 and (bits <<% 1) >> 63 != 0 and (bits <<% 1 <<% 1) >> 63 != 0) by bits
}

// If no trie met the rule's conditions, every size would pass for the least. Here's one that does.
pub proof fn some_trie_is_smaller(routes: [Route]) {
  require routes.size == 1, routes[0].prefix.bytes == ['5'], routes[0].line == 7
  require routes[0].shortest == 0, routes[0].longest == 15
  claim not none_is_smaller(routes, 25)

  seven = Destination { line: 7, shortest: 0, longest: 15 }
  root = trie_for_five(seven)
  five_takes_six_entries(seven)
  prove every digits: List<u8> {
    if number.is_number(digits) {
      is_verdict(routes, digits, root.look_up(u64.wrap(number.key_for(digits) << 4)))
    }
  } by {
    five_is_found(seven, u64.wrap(number.key_for(digits) << 4))
    starts_with_five(routes[0].prefix.bytes, digits)
    lone_route_is_best(routes, digits, seven)
  }

  prove root.follows(routes)
}
