// The plain versions of code that has since been tuned, for the tests to compare it with. They
// share its types, and none of its functions.

import ./number { Depth, Key, Span, key_bits }
import ./layout { Destination, Verdict }
import ./runs { BadRoutes, Route }
import ./strides { Strides }

// Packs one digit at a time.
pub fn span_of(prefix: [u8]) -> Span? {
  if prefix.size > 15 { return none }

  var start = 0, size = 1 << 60
  for character in prefix {
    if not character.is_digit() { return none }
    digit = Int(character - '0')
    is_short = Int(digit >= 5)
    size >>= 4 - is_short
    start += (digit + 1 - 3 * is_short) * size
  }

  Span { start, end: start + size }
}

// The keys from `start` until the next run's start all get this answer.
pub data Run { start: Key, to: Verdict }

// A route whose prefix has been packed.
data Packed { start: Key, end: Int, to: Verdict, position: Size }

pub fn flatten(routes: [Route]) -> List<Run> fails BadRoutes {
  var runs: List<Run> = [Run { start: 0, to: :unmatched }]
  var enclosing = List<Packed>()  // The prefixes that the sweep is inside, shortest first.
  for route in pack_and_sort(routes) {
    close_until(route.start, edit enclosing, edit runs)
    if enclosing.last() is some(twin) and twin.start == route.start {
      if twin.to != route.to { fail :conflict(twin.position, route.position) }
      continue
    }

    start_run(edit runs, route.start, route.to)
    enclosing.push(route)
  }

  close_until((1 << 60) - 1, edit enclosing, edit runs)
  runs
}

fn pack_and_sort(routes: [Route]) -> List<Packed> fails BadRoutes {
  var packed = List<Packed>()
  for position, route in routes {
    span = span_of(route.prefix) else fail :not_a_prefix(position)
    Route { prefix, shortest, longest, .. } = route
    var to = Verdict.barred
    if route.is_bar {
      if route.line is not none { fail :line_and_bar(position) }
    } else {
      line = route.line else fail :no_line(position)
      if shortest > longest or longest < prefix.size { fail :bad_lengths(position) }
      if shortest is not 0..=15 or longest is not 0..=15 { fail :bad_lengths(position) }
      to = :routed(Destination { line, shortest, longest })
    }

    packed.push(Packed { start: span.start, end: span.end, to, position })
  }

  packed.sort_by_int(route => route.start)
  packed
}

// Leaves each prefix that ends before `key`, and hands the keys after it back to the one around it.
fn close_until(key: Key, edit enclosing: List<Packed>, edit runs: List<Run>) {
  while enclosing.last()?.end is some(end) and end <= key {
    _ = enclosing.pop()
    start_run(edit runs, end, enclosing.last()?.to else :unmatched)
  }
}

fn start_run(edit runs: List<Run>, start: Key, to: Verdict) {
  if runs.last()?.start == start { _ = runs.pop() }
  if runs.last() is some(previous) and previous.to == to { return }
  runs.push(Run { start, to })
}

// For each depth, the sum of some mixed nodes' costs. None can be more than the number of keys.
type CostByDepth = [Int; key_bits + 1]

data Choice { stride: Depth, cost: Int }

type Planner {
  // Row d has cost(_, 1) for the subtree that's being visited at depth d. Its parent empties it.
  one_read: List<CostByDepth>,

  // These have cost(_, 2) for the nodes visited so far, and each one's best stride, by depth.
  two_reads: CostByDepth,
  two_read_strides: List<List<u8>>,
}

// Costs every mixed node at every depth, in one walk from the bottom up.
pub fn choose(cuts: [Key]) -> Strides {
  if cuts.is_empty() { return Strides { root: 0, middle: [], entries: 0 } }

  var planner = Planner {
    one_read: List.filled(key_bits + 1, [0; key_bits + 1]),
    two_reads: [0; key_bits + 1],
    two_read_strides: List.filled(key_bits + 1, List<u8>()),
  }

  bottom = planner.visit(cuts, 0)
  root = cheapest(planner.two_reads[..=bottom])
  Strides { root: root.stride, middle: planner.two_read_strides[root.stride], entries: root.cost }
}

// Costs the mixed node that has these cuts inside it, and all the mixed nodes below it. Returns the
// depth of its deepest cut.
fn Planner.visit(edit self, cuts: [Key], depth: Depth) -> Depth {
  require not cuts.is_empty(), depth < key_bits
  decreases key_bits - depth

  // A cut that falls exactly between the halves is inside neither.
  half = 1 << (key_bits - 1 - depth)
  middle = (cuts[0] & ~(half - 1)) | half
  left_end = cuts.partition_point(cut => cut < middle)
  right_start = left_end + Int(cuts.get(left_end) == middle)

  var bottom: Depth = depth + 1
  for child in [cuts[..left_end], cuts[right_start..]] {
    if child.is_empty() { continue }
    child_bottom = @visit(child, depth + 1)
    for below in depth + 1..child_bottom {
      @one_read[depth][below] += replace(edit @one_read[depth + 1][below], 0)
    }

    bottom = max(bottom, child_bottom)
  }

  @one_read[depth][depth] = 1 << (bottom - depth)
  best = cheapest(@one_read[depth][depth..=bottom])
  @two_reads[depth] += best.cost
  @two_read_strides[depth].push(u8(best.stride))
  bottom
}

// Picks a node's stride, where `below[s]` is the cost of the tables that a stride of s would need
// under it. A tie goes to the wider stride, which answers more calls in fewer reads.
fn cheapest(below: [Int]) -> Choice {
  require 2 <= below.size <= key_bits + 1

  var best = Choice { stride: 1, cost: 2 + below[1] }
  for stride in 2..below.size {
    cost = (1 << stride) + below[stride]
    if cost <= best.cost { best = Choice { stride, cost } }
  }

  best
}
