import random
import ./number { key_count }
import ./plain

test "with no cuts there are no tables" {
  expect choose([]) == Strides { root: 0, middle: [], entries: 0 }
}

test "one deep cut is reached in three equal strides" {
  expect choose([1 << 48]) == Strides { root: 4, middle: [4], entries: 3 * 16 }
  expect choose([key_count - 1]) == Strides { root: 20, middle: [20], entries: 3 << 20 }
}

test "dense cuts share one table, and a tie goes to the wider stride" {
  expect choose(List.filled_by(255, i => (i + 1) << 52)).entries == 256
  expect choose([1 << 58]) == Strides { root: 2, middle: [], entries: 4 }
}

test "each table gets a stride of its own" {
  // Below a root of three bits, one cut has six bits to go and the other has two.
  expect choose([0b000_000001 << 51, 0b111_01 << 55])
    == Strides { root: 3, middle: [3, 2], entries: 8 + (8 + 8) + 4 }
}

// Tries every stride for every table, in a node of 2^bits keys. The cuts are counted from its
// start.
fn fewest_entries(cuts: [Int], bits: Int, reads: Int) -> Int {
  if cuts.is_empty() { return 0 }
  if reads == 1 {
    return 1 << (bits - (cuts.map(cut => cut.trailing_zeros()).min() else bits))
  }

  costs = List.filled_by(bits, rest => {
    size = 1 << rest
    children = cuts.filter(cut => cut % size != 0).group_by(cut => cut / size).values()
    (1 << (bits - rest))
      + children.sum(child => fewest_entries(child.map(cut => cut % size), rest, reads - 1))
  })

  costs.min() else panic("a node with a cut has a bit left")
}

test "no choice of strides needs fewer entries" (drawn: List<(u64, Depth, Depth)>) {
  // Each cut shares some bits with the one before, and ends at any depth.
  var cuts = List<Key>(), previous = 0
  for (noise, changed, dropped) in drawn.first_items(5) {
    previous ^= Int((noise *% 0x9e37_79b9_7f4a_7c15) >> 4) % (1 << changed)
    cut = previous >> dropped << dropped
    if cut > 0 { cuts.push_unique(cut) }
  }

  cuts.sort()
  expect choose(cuts) == plain.choose(cuts)
  expect choose(cuts).entries == fewest_entries(cuts.map(cut => cut), key_bits, 3)
}

// Makes clusters of cuts, each with its own place, width and depth, so that some nodes are dense.
fn clustered_cuts(seed: Int, clusters: Size, most_in_each: Size) -> List<Key> {
  var rng = random.new(seed), cuts = List<Key>()
  deepest = rng.between(1, key_bits)
  for _ in 0..clusters {
    depth = rng.between(1, deepest)
    width = 1 << rng.between(0, depth)
    first = rng.below(1 << depth) / width * width
    for _ in 0..rng.between(1, most_in_each) {
      cut = (first + rng.below(width)) << (key_bits - depth)
      if cut > 0 { cuts.push(cut) }
    }
  }

  cuts.sort()
  cuts.dedup()
  cuts
}

test "the strides are those that costing every node would pick" (seed: Int, clusters: u8) {
  cuts = clustered_cuts(seed, clusters % 8, 40)
  expect choose(cuts) == plain.choose(cuts)
}

test "cuts that fill several parts get the same strides" {
  var rng = random.new(1)
  var cuts = List.filled_by(3 * cuts_per_part, _ => Key(rng.between(1, (1 << 20) - 1) << 40))
  cuts.sort()
  cuts.dedup()
  expect choose(cuts) == plain.choose(cuts)
}

test "parts cover the cuts, and never divide a node" (seed: Int, depth: Depth, size: u8) {
  cuts = clustered_cuts(seed, 4, 20)
  bounds = part_bounds(cuts, depth, size % 16 + 1)
  expect bounds.is_sorted() and bounds.first() == 0 and bounds.last() == cuts.size
  for at in bounds {
    if 0 < at < cuts.size {
      expect cuts[at - 1] >> (key_bits - depth) != cuts[at] >> (key_bits - depth)
    }
  }
}
