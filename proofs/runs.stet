// Why the sweep gives each key the answer of the innermost prefix around it.

part of runs

internal proof fn answer_of_run(starts: [Int], answers: [Entry], run: Int, key: Int) {
  require starts.size == answers.size, is_rising(starts), 0 <= run < starts.size
  require starts[run] <= key, run + 1 == starts.size or key < starts[run + 1]
  decreases starts.size
  claim answer_in(starts, answers, key) == answers[run]

  last = starts.size - 1
  if run < last { answer_of_run(starts[..last], answers[..last], run, key) }
}

internal proof fn answers_are_answers(starts: [Int], answers: [Entry], key: Int) {
  require every answer in answers { layout.is_answer(answer) }
  claim layout.is_answer(answer_in(starts, answers, key))
}

spec fn Packed.end(self) -> Int { @start + keys_in(@size_bits) }

spec fn Packed.covers(self, key: Int) -> Bool { @start <= key < @end() }

// Each route covers a node, and those that start together cover the same one.
spec fn is_in_order(sorted: [Packed]) -> Bool {
  every j, route in sorted {
    is_edge(route.start, route.size_bits) and layout.is_answer(route.answer) and every i in 0..j {
      sorted[i].start < route.start
        or (sorted[i].start == route.start and sorted[i].size_bits == route.size_bits)
    }
  }
}

// In that order, the last route to cover a key is the innermost.
spec fn last_to_cover(sorted: [Packed], key: Int) -> Entry {
  last = sorted.last() else return layout.answer(:unmatched)
  if last.covers(key) { last.answer } else { last_to_cover(sorted[..sorted.size - 1], key) }
}

spec fn innermost(stack: [Enclosing], key: Int) -> Entry {
  last = stack.last() else return layout.answer(:unmatched)
  if key < last.end { last.answer } else { innermost(stack[..stack.size - 1], key) }
}

spec fn answer_so_far(sweep: Sweep, key: Int) -> Entry {
  opaque

  answer_in(sweep.starts.first_items(sweep.count), sweep.answers.first_items(sweep.count), key)
}

spec fn has_runs_up_to(sweep: Sweep, key: Int) -> Bool {
  0 < sweep.count <= sweep.starts.size == sweep.answers.size
    and are_runs(sweep.starts[..sweep.count], sweep.answers[..sweep.count])
    and sweep.starts[sweep.count - 1] <= key
}

spec fn starts_run(before: Sweep, after: Sweep, start: Int, answer: Entry) -> Bool {
  has_runs_up_to(after, start) and every key: Key {
    answer_so_far(after, key) == if key < start { answer_so_far(before, key) } else { answer }
  }
}

// The sweep has taken `done` routes, and has the final answers for the keys before `reached`.
spec fn has_swept(
  sorted: [Packed],
  done: Int,
  sweep: Sweep,
  stack: [Enclosing],
  reached: Int,
) -> Bool {
  opaque

  0 <= done <= sorted.size
    and stack.size > 0
    and stack[0].end == key_count
    and has_runs_up_to(sweep, reached)
    and 0 <= reached <= stack[stack.size - 1].end
    and (every t in 1..stack.size { stack[t].end <= stack[t - 1].end })
    and (every around in stack { layout.is_answer(around.answer) })
    and (every key: Key {
      if key < reached {
        answer_so_far(sweep, key) == last_to_cover(sorted[..done], key)
      } else {
        answer_so_far(sweep, key) == stack[stack.size - 1].answer
          and last_to_cover(sorted[..done], key) == innermost(stack, key)
      }
    })
    and every next in done..sorted.size {
      every t, around in stack {
        if (done == 0 or sorted[done - 1].start < sorted[next].start)
            and sorted[next].start < around.end {
          sorted[next].end() <= around.end and sorted[next].size_bits + t <= key_bits
        }
      }
    }
}

proof fn sweep_starts(sorted: [Packed], sweep: Sweep, stack: [Enclosing]) {
  require is_in_order(sorted), stack.size == 1, stack[0].end == key_count
  require sweep.count == 1, sweep.starts.size == sweep.answers.size > 0, sweep.starts[0] == 0
  require sweep.answers[0] == stack[0].answer == layout.answer(:unmatched)
  claim has_swept(sorted, 0, sweep, stack, 0)
}

proof fn skips_twin(sorted: [Packed], at: Int, sweep: Sweep, stack: [Enclosing]) {
  require is_in_order(sorted), 0 < at < sorted.size, sorted[at - 1].start == sorted[at].start
  require sorted[at - 1].answer == sorted[at].answer
  require has_swept(sorted, at, sweep, stack, sorted[at].start)
  claim has_swept(sorted, at + 1, sweep, stack, sorted[at].start)
}

proof fn can_leave(sorted: [Packed], at: Int, sweep: Sweep, stack: [Enclosing], reached: Int) {
  require has_swept(sorted, at, sweep, stack, reached), stack.size > 0

  top = stack.size - 1

  require stack[top].end < key_count

  claim top > 0 and stack[top].end >= 0 and layout.is_answer(stack[top - 1].answer)
  claim has_runs_up_to(sweep, stack[top].end)
}

proof fn leaves_prefix(
  sorted: [Packed],
  at: Int,
  before: Sweep,
  after: Sweep,
  stack: [Enclosing],
  reached: Int,
) {
  require has_swept(sorted, at, before, stack, reached), stack.size > 1

  top = stack.size - 1

  require starts_run(before, after, stack[top].end, stack[top - 1].answer)

  claim has_swept(sorted, at, after, stack[..top], stack[top].end)
}

proof fn enters_prefix(
  sorted: [Packed],
  at: Int,
  before: Sweep,
  after: Sweep,
  around: [Enclosing],
  stack: [Enclosing],
  reached: Int,
) {
  require is_in_order(sorted), has_swept(sorted, at, before, around, reached), 0 <= at < sorted.size

  route = sorted[at]
  top = around.size

  require top > 0, reached <= route.start < around[top - 1].end
  require at == 0 or sorted[at - 1].start < route.start
  require starts_run(before, after, route.start, route.answer)
  require stack.size == top + 1, stack[..top] == around
  require stack[top].end == route.end(), stack[top].answer == route.answer

  claim has_swept(sorted, at + 1, after, stack, route.start)

  prove every later in sorted {
    if route.start < later.start < route.end() {
      later.end() <= route.end() and later.size_bits < route.size_bits
    }
  } by {
    nodes.nodes_nest(route.start, route.size_bits, later.start, later.size_bits)
  }
}

proof fn sweep_ends(sorted: [Packed], sweep: Sweep, stack: [Enclosing], reached: Int) {
  require has_swept(sorted, sorted.size, sweep, stack, reached)
  require stack.size > 0, stack[stack.size - 1].end >= key_count
  claim has_runs_up_to(sweep, reached)
  claim every key: Key {
    answer_in(sweep.starts[..sweep.count], sweep.answers[..sweep.count], key)
      == last_to_cover(sorted, key)
  }
}

// What `verdict_for` has to return, as claims see it.
spec fn verdict_given(route: Route) -> Verdict {
  require is_valid(route)

  if route.is_bar { return :barred }
  line = route.line else never
  :routed(Destination { line, shortest: route.shortest, longest: route.longest })
}

spec fn is_packing_of(packed: Packed, route: Route) -> Bool {
  is_valid(route)
    and packed.start == key_for(route.prefix.bytes)
    and packed.size_bits == key_bits - number.length_for(route.prefix.bytes)
    and packed.answer == layout.answer(verdict_given(route))
}

spec fn is_outcome_of(packed: Packed, route: Route) -> Bool {
  if is_valid(route) { is_packing_of(packed, route) } else { packed.answer == 0 }
}

spec fn are_packed(sorted: [Packed], routes: [Route]) -> Bool {
  (every packed in sorted {
    any route in routes { is_packing_of(packed, route) }
  })
    and every route in routes {
      any packed in sorted { is_packing_of(packed, route) }
    }
}

spec fn twins_agree(sorted: [Packed]) -> Bool {
  every j in 0..sorted.size {
    every i in 0..j {
      if sorted[i].start == sorted[j].start { sorted[i].answer == sorted[j].answer }
    }
  }
}

spec fn has_conflict(routes: [Route], key: Int) -> Bool {
  any a in routes {
    any b in routes {
      key_for(a.prefix.bytes) == key == key_for(b.prefix.bytes) and not are_alike(a, b)
    }
  }
}

// Returns the position of the route that was packed.
spec fn source_of(sorted: [Packed], routes: [Route], at: Int) -> Int {
  opaque

  require are_packed(sorted, routes), 0 <= at < sorted.size
  claim 0 <= result < routes.size and is_packing_of(sorted[at], routes[result])

  routes.find_where(route => is_packing_of(sorted[at], route)) else 0
}

spec fn position_of(sorted: [Packed], routes: [Route], at: Int) -> Int {
  opaque

  require are_packed(sorted, routes), 0 <= at < routes.size
  claim 0 <= result < sorted.size and is_packing_of(sorted[result], routes[at])

  sorted.find_where(packed => is_packing_of(packed, routes[at])) else 0
}

proof fn covers_its_numbers(packed: Packed, route: Route, digits: [u8]) {
  require is_packing_of(packed, route), is_number(digits)
  claim is_edge(packed.start, packed.size_bits)
  claim packed.covers(key_for(digits)) == route.prefix.bytes.is_prefix_of(digits)

  number.key_fits(route.prefix.bytes)
  number.span_has_its_numbers(route.prefix.bytes, digits)
}

proof fn packed_in_order(sorted: [Packed], routes: [Route]) {
  require are_packed(sorted, routes)
  require every j in 0..sorted.size {
    every i in 0..j { sorted[i].start <= sorted[j].start }
  }

  claim is_in_order(sorted)

  prove every j, packed in sorted {
    is_edge(packed.start, packed.size_bits) and layout.is_answer(packed.answer)
  } by {
    covers_its_numbers(packed, routes[source_of(sorted, routes, j)], [])
  }

  prove every j in 0..sorted.size {
    every i in 0..j {
      if sorted[i].start == sorted[j].start { sorted[i].size_bits == sorted[j].size_bits }
    }
  } by {
    number.keys_differ(
      routes[source_of(sorted, routes, i)].prefix.bytes,
      routes[source_of(sorted, routes, j)].prefix.bytes,
    )
  }
}

// Returns the position of the last route to cover a key, or -1.
spec fn find_innermost(sorted: [Packed], key: Int) -> Int {
  claim -1 <= result < sorted.size
  claim every i in result + 1..sorted.size { not sorted[i].covers(key) }
  claim result < 0 or sorted[result].covers(key)
  claim last_to_cover(sorted, key)
    == if result < 0 { layout.answer(:unmatched) } else { sorted[result].answer }

  last = sorted.size - 1
  if last < 0 or sorted[last].covers(key) { last } else { find_innermost(sorted[..last], key) }
}

// Of two prefixes of one number, the longer starts later.
proof fn longer_starts_later(a: [u8], b: [u8], digits: [u8]) {
  require is_number(a), is_number(b), a.is_prefix_of(digits), b.is_prefix_of(digits)
  claim if a.size < b.size { key_for(a) < key_for(b) }

  number.span_has_its_numbers(a, b)
  number.keys_differ(a, b)
}

proof fn innermost_is_longest(sorted: [Packed], routes: [Route], digits: [u8]) {
  require is_in_order(sorted), are_packed(sorted, routes), is_number(digits)
  claim gives_longest_match(routes, digits, last_to_cover(sorted, key_for(digits)))

  found = find_innermost(sorted, key_for(digits))
  prove every i, route in routes {
    if route.prefix.bytes.is_prefix_of(digits) { position_of(sorted, routes, i) <= found }
  } by {
    covers_its_numbers(sorted[position_of(sorted, routes, i)], route, digits)
  }

  if found >= 0 {
    best = routes[source_of(sorted, routes, found)]
    covers_its_numbers(sorted[found], best, digits)
    prove every i, other in routes {
      if other.prefix.bytes.is_prefix_of(digits) { other.prefix.size <= best.prefix.size }
    } by {
      longer_starts_later(best.prefix.bytes, other.prefix.bytes, digits)
    }
  }
}

proof fn changes_at_a_prefix(sorted: [Packed], key: Int) {
  decreases sorted.size
  claim last_to_cover(sorted, key - 1) == last_to_cover(sorted, key)
    or any packed in sorted { packed.start == key or packed.end() == key }

  if sorted.size > 0 { changes_at_a_prefix(sorted[..sorted.size - 1], key) }
}

proof fn runs_are_needed(sorted: [Packed], routes: [Route], runs: Runs) {
  require are_packed(sorted, routes), are_runs(runs.starts, runs.answers)
  require every key: Key { runs.answer_at(key) == last_to_cover(sorted, key) }
  claim runs.are_needed()

  prove every at, packed in sorted {
    number.can_be_dialled(packed.start, number.max_digits)
      and (packed.end() == key_count or number.can_be_dialled(packed.end(), number.max_digits))
  } by {
    number.span_can_be_dialled(
      routes[source_of(sorted, routes, at)].prefix.bytes,
      number.max_digits,
    )
  }

  prove every run, start in runs.starts { number.can_be_dialled(start, number.max_digits) } by {
    if run > 0 {
      answer_of_run(runs.starts, runs.answers, run - 1, start - 1)
      answer_of_run(runs.starts, runs.answers, run, start)
      changes_at_a_prefix(sorted, start)
    }
  }
}
