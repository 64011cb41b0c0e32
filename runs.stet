// Flattens nested prefixes into runs of keys that get the same answer.
//
// This is where routes are pushed down: once it's done, nothing is left of a prefix but the keys
// for which it's the longest match. Neighbors with the same answer merge, so a route that changes
// no answer costs no memory. The routes themselves are defined and checked in routes.stet.

import parallel
import ./layout { Destination, Entry, Line, Verdict }
import ./nodes { is_edge, keys_in }
import ./number { Key, Span, is_number, key_bits, key_count, key_for, max_digits, span_of }
import ./rules { are_alike, are_good, is_at_fault, is_valid, is_verdict }

part routes, proofs/runs

// The keys from `starts[i]` until the next start all get `answers[i]`.
internal data Runs { starts: List<Key>, answers: List<Entry> }

// The runs cover every key, in order, and each starts where the answer really changes.
internal spec fn are_runs(starts: [Int], answers: [Entry]) -> Bool {
  starts.size == answers.size > 0
    and starts[0] == 0
    and is_rising(starts)
    and (every answer in answers { layout.is_answer(answer) })
    and every i in 1..answers.size { answers[i - 1] != answers[i] }
}

internal spec fn is_rising(keys: [Int]) -> Bool {
  every j in 0..keys.size {
    0 <= keys[j] < key_count and every i in 0..j { keys[i] < keys[j] }
  }
}

// Returns the answer of the last run that starts at or before a key.
internal spec fn answer_in(starts: [Int], answers: [Entry], key: Int) -> Entry {
  last = starts.size - 1
  if last < 0 or last >= answers.size { return layout.answer(:unmatched) }
  if starts[last] <= key { answers[last] } else { answer_in(starts[..last], answers[..last], key) }
}

internal spec fn Runs.answer_at(self, key: Int) -> Entry { answer_in(@starts, @answers, key) }

internal spec fn gives_longest_match(routes: [Route], digits: [u8], answer: Entry) -> Bool {
  opaque

  verdict = layout.verdict_of(answer)
  answer == layout.answer(verdict) and is_verdict(routes, digits, verdict)
}

// Whether each number's key has the answer of its longest matching prefix.
internal spec fn Runs.follow(self, routes: [Route]) -> Bool {
  every digits: List<u8> {
    if is_number(digits) {
      gives_longest_match(routes, digits, @answer_at(key_for(digits)))
    }
  }
}

// Whether each run starts at some number's key, so that no trie could do without it.
internal spec fn Runs.are_needed(self) -> Bool {
  every start in @starts { number.can_be_dialled(start, number.max_digits) }
}

// All that holds of `flatten`'s runs, whatever the routes were.
internal spec fn Runs.are_sound(self) -> Bool { are_runs(@starts, @answers) and @are_needed() }

// Whether these are the runs of a good list of routes.
internal spec fn Runs.come_from(self, routes: [Route]) -> Bool {
  are_good(routes) and @follow(routes) and @are_sound()
}

// A route whose prefix has been packed. It covers 2^size_bits keys.
data Packed { start: Key, answer: Entry, size_bits: SizeBits }

type SizeBits = u8 where it <= key_bits

// Stands for a route that's bad in itself, whatever the others are. No answer is 0.
const not_packed = Packed { start: 0, answer: 0, size_bits: 0 }

// A prefix that the sweep is inside.
data Enclosing { end: Int, answer: Entry }

// One core packs this many routes at a time, so a short list starts no threads.
const routes_per_chunk = 1 << 14

// How many routes ahead a prefix's text is fetched, since each one is somewhere else on the heap.
const prefetch_distance = 16

internal fn flatten(routes: [Route]) -> Runs fails BadRoutes {
  claim succeeds == are_good(routes)
  claim if fails problem { is_at_fault(routes, problem) }
  claim if succeeds { result.come_from(routes) }
  claim never panics
  claim terminates

  sorted = pack_and_sort(routes)
  proof packed_in_order(sorted, routes)
  runs = flatten_sorted(sorted, routes)
  prove every digits: List<u8> {
    if is_number(digits) {
      gives_longest_match(routes, digits, runs.answer_at(key_for(digits)))
    }
  } by {
    number.key_fits(digits)
    innermost_is_longest(sorted, routes, digits)
  }

  proof runs_are_needed(sorted, routes, runs)
  runs
}

// `routes` are only needed to say which ones conflict.
fn flatten_sorted(sorted: [Packed], routes: [Route]) -> Runs fails BadRoutes {
  proved require is_in_order(sorted), are_packed(sorted, routes)
  claim terminates
  claim never panics
  claim if fails problem { is_at_fault(routes, problem) }
  claim if succeeds { twins_agree(sorted) }
  claim if succeeds { are_runs(result.starts, result.answers) }
  claim if succeeds {
    every key: Key { result.answer_at(key) == last_to_cover(sorted, key) }
  }

  // A route starts one run at most, and its end starts another.
  no_route = layout.leaf(:unmatched)
  var sweep = Sweep {
    starts: List.filled(2 * sorted.size + 1, Key(0)),
    answers: List.filled(2 * sorted.size + 1, Entry(0)),
    count: 1,
  }

  sweep.answers[0] = no_route

  // Each prefix on the stack has more bits than the one around it.
  var enclosing = [Enclosing { end: key_count, answer: no_route }; key_bits + 2], top = 0
  spec var reached = 0
  proof sweep_starts(sorted, sweep, enclosing[..1])
  for at, route in sorted {
    invariant 0 <= top <= key_bits + 1 and sweep.count + top <= 2 * at + 1
    invariant twins_agree(sorted[..at])
    invariant reached == if at == 0 { 0 } else { sorted[at - 1].start }
    invariant has_swept(sorted, at, sweep, enclosing[..top + 1], reached)

    if at > 0 and sorted[at - 1].start == route.start {
      if sorted[at - 1].answer != route.answer { fail conflict_at(routes, route.start) }
      proof skips_twin(sorted, at, sweep, enclosing[..top + 1])
      continue
    }

    while enclosing[top].end <= route.start {
      invariant 0 <= top <= key_bits + 1 and sweep.count + top <= 2 * at + 1
      invariant reached <= route.start
      invariant has_swept(sorted, at, sweep, enclosing[..top + 1], reached)

      spec before = sweep
      proof can_leave(sorted, at, sweep, enclosing[..top + 1], reached)
      sweep.start_run(enclosing[top].end, enclosing[top - 1].answer)
      proof leaves_prefix(sorted, at, before, sweep, enclosing[..top + 1], reached)
      spec reached = enclosing[top].end
      top -= 1
    }

    spec (before, around) = (sweep, enclosing[..top + 1])
    sweep.start_run(route.start, route.answer)
    top += 1
    enclosing[top] = Enclosing { end: route.start + (1 << route.size_bits), answer: route.answer }
    proof nodes.size_is_shift(route.size_bits)
    proof enters_prefix(sorted, at, before, sweep, around, enclosing[..top + 1], reached)
    spec reached = route.start
  }

  while enclosing[top].end < key_count {
    // The prefixes that are still open end just as those above did.
    invariant has_swept(sorted, sorted.size, sweep, enclosing[..top + 1], reached)

    spec before = sweep
    proof can_leave(sorted, sorted.size, sweep, enclosing[..top + 1], reached)
    sweep.start_run(enclosing[top].end, enclosing[top - 1].answer)
    proof leaves_prefix(sorted, sorted.size, before, sweep, enclosing[..top + 1], reached)
    spec reached = enclosing[top].end
    top -= 1
  }

  proof sweep_ends(sorted, sweep, enclosing[..top + 1], reached)
  sweep.starts.truncate(sweep.count)
  sweep.answers.truncate(sweep.count)
  Runs { starts: take sweep.starts, answers: take sweep.answers }
}

fn pack_and_sort(routes: [Route]) -> List<Packed> fails BadRoutes {
  claim if fails problem { is_at_fault(routes, problem) }
  claim if succeeds { are_packed(result, routes) }
  claim if succeeds {
    every j in 0..result.size {
      every i in 0..j { result[i].start <= result[j].start }
    }
  }

  claim never panics
  claim terminates

  var packed = List.filled(routes.size, not_packed)
  packed.parallel_chunks(routes_per_chunk, (first, edit chunk) => {
    invariant every at in 0..min(first, routes.size) { is_outcome_of(packed[at], routes[at]) }

    pack_chunk(routes, first, edit chunk)
  })

  // A proof can't follow a parallel pass that fails, so that only marks the bad routes. Packing the
  // first of them again fails as it did there.
  if packed.find_where(route => route.answer == not_packed.answer) is some(at) {
    _ = pack_route(routes[at], at)
    never
  }

  parallel.sort_by_int(edit packed, route => route.start)
  packed
}

inline fn pack_chunk(routes: [Route], first: Size, edit chunk: [Packed]) {
  proved require first + chunk.size <= routes.size
  claim every at in first..first + chunk.size { is_outcome_of(chunk[at - first], routes[at]) }
  claim never panics

  for i in 0..chunk.size {
    if routes.get(first + i + prefetch_distance) is some(later) { later.prefix.bytes.prefetch(0) }
    chunk[i] = pack_route(routes[first + i], first + i) catch _ { not_packed }
  }
}

inline fn pack_route(route: Route, at: Size) -> Packed fails BadRoutes {
  claim succeeds == is_valid(route)
  claim if succeeds { is_packing_of(result, route) }
  claim never panics

  span = checked_span(route, at)
  size_bits = SizeBits((span.end - span.start).trailing_zeros())
  prove size_bits == key_bits - number.length_for(route.prefix.bytes)
  Packed { start: span.start, answer: layout.leaf(verdict_for(route)), size_bits }
}

// Names the first route whose prefix has this key, and the first that gives it another verdict.
fn conflict_at(routes: [Route], key: Key) -> BadRoutes {
  proved require has_conflict(routes, key), every route in routes { is_valid(route) }
  claim is_at_fault(routes, result)
  claim never panics

  first = routes.find_where(route => span_of(route.prefix)?.start == key) else never
  prove every route in routes {
    if key_for(route.prefix.bytes) == key { route.prefix == routes[first].prefix }
  } by {
    number.keys_differ(route.prefix.bytes, routes[first].prefix.bytes)
  }

  second = routes.find_where(route => {
    route.prefix == routes[first].prefix and verdict_for(route) != verdict_for(routes[first])
  }) else never

  :conflict(first, second)
}

// The runs so far are the first `count` of each list.
type Sweep { starts: List<Key>, answers: List<Entry>, count: Size }

// Replaces the last run if it has the same start, and merges with it if it has the same answer.
// Neither can be predicted, so neither takes a branch.
inline fn Sweep.start_run(edit self, start: Key, answer: Entry) {
  proved require has_runs_up_to(self, start), @count < @starts.size, layout.is_answer(answer)
  claim @starts.size == old @starts.size and @answers.size == old @answers.size
  claim @count <= old @count + 1
  claim starts_run(old self, self, start, answer)

  at = @count - Int(@starts[@count - 1] == start)
  @starts[at] = start
  @answers[at] = answer
  @count = at + Int(at == 0 or @answers[at - 1] != answer)
}
