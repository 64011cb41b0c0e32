// Chooses how many bits each table consumes, so that the trie is as small as three levels allow.
//
// Think of the keys as a binary tree. A *cut* is a key at which the answer changes. A node with a
// cut strictly inside it is *mixed*, and needs a table. Any other node is just an answer in its
// parent's table. With r reads left, the fewest entries that can resolve a mixed node are
//
//   cost(node, 1) = 2^(the bits from the node down to its deepest cut)
//   cost(node, r) = the least, for any stride s, of
//                   2^s + the sum of cost(below, r - 1) over the mixed nodes s bits below it
//
// which is the recurrence of Srinivasan and Varghese. One walk of the mixed nodes works it out from
// the bottom up. The tree is never built, since a node is just a slice of the sorted cuts.

import ./number { Depth, Key, key_bits }

// A table on the third level has no choice to make, since it has to reach its deepest cut.
internal data Strides {
  root: Depth,       // 0 if there are no cuts, and so no tables.
  middle: List<u8>,  // For each table on the second level, in the order of their keys.
  entries: Int,      // In all the tables together.
}

// For each depth, the sum of some mixed nodes' costs. None can be more than the number of keys.
type CostByDepth = [Int; key_bits + 1]

data Choice { stride: Depth, cost: Int }

type Planner {
  // Row d has cost(_, 1) for the subtree that's being visited at depth d. Its parent empties it.
  one_read: List<CostByDepth>,

  // These have cost(_, 2) for the nodes visited so far, and each one's best stride, by depth.
  two_reads: CostByDepth,
  two_read_strides: List<List<u8>>,
}

// The cuts have to be in order, with no repeats, and above 0.
internal fn choose(cuts: [Key]) -> Strides {
  if cuts.is_empty() { return Strides { root: 0, middle: [], entries: 0 } }

  var planner = Planner {
    one_read: List.filled(key_bits + 1, [0; key_bits + 1]),
    two_reads: [0; key_bits + 1],
    two_read_strides: List.filled(key_bits + 1, List<u8>()),
  }

  bottom = planner.visit(cuts, 0)
  root = cheapest(planner.two_reads[..=bottom])
  Strides { root: root.stride, middle: planner.two_read_strides[root.stride], entries: root.cost }
}

// Costs the mixed node that has these cuts inside it, and all the mixed nodes below it. Returns the
// depth of its deepest cut.
fn Planner.visit(edit self, cuts: [Key], depth: Depth) -> Depth {
  require not cuts.is_empty(), depth < key_bits
  decreases key_bits - depth

  // A cut that falls exactly between the halves is inside neither.
  half = 1 << (key_bits - 1 - depth)
  middle = (cuts[0] & ~(half - 1)) | half
  left_end = cuts.partition_point(cut => cut < middle)
  right_start = left_end + Int(cuts.get(left_end) == middle)

  var bottom: Depth = depth + 1
  for child in [cuts[..left_end], cuts[right_start..]] {
    if child.is_empty() { continue }
    child_bottom = @visit(child, depth + 1)
    for below in depth + 1..child_bottom {
      @one_read[depth][below] += replace(edit @one_read[depth + 1][below], 0)
    }

    bottom = max(bottom, child_bottom)
  }

  @one_read[depth][depth] = 1 << (bottom - depth)
  best = cheapest(@one_read[depth][depth..=bottom])
  @two_reads[depth] += best.cost
  @two_read_strides[depth].push(u8(best.stride))
  bottom
}

// Picks a node's stride, where `below[s]` is the cost of the tables that a stride of s would need
// under it. A tie goes to the wider stride, which answers more calls in fewer reads.
fn cheapest(below: [Int]) -> Choice {
  require 2 <= below.size <= key_bits + 1

  claim 1 <= result.stride < below.size
  claim result.cost == (1 << result.stride) + below[result.stride]
  claim every stride in 1..below.size { result.cost <= (1 << stride) + below[stride] }

  var best = Choice { stride: 1, cost: 2 + below[1] }
  for stride in 2..below.size {
    cost = (1 << stride) + below[stride]
    if cost <= best.cost { best = Choice { stride, cost } }
  }

  best
}
