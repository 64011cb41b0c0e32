// Flattens nested prefixes into runs of keys that get the same answer.
//
// This is where routes are pushed down: once it's done, nothing is left of a prefix but the keys
// for which it's the longest match. Neighbors with the same answer merge, so a route that changes
// no answer costs no memory.

import parallel
import ./layout { Entry, Line }
import ./number { Key, key_count, span_of }

// Sends the numbers that start with `prefix` to `line`. The empty prefix matches every number.
pub data Route { prefix: Text, line: Line }

// Each case has positions in the list of routes.
pub type BadRoutes = not_a_prefix(Size) | conflict(Size, Size)

BadRoutes is Shown {
  fn text(self) -> Text {
    match self {
      :not_a_prefix(at) => "the prefix of route {at} isn't a string of up to 15 digits"
      :conflict(first, second) => "routes {first} and {second} give one prefix different lines"
    }
  }
}

// The keys from `starts[i]` until the next start all get `answers[i]`.
internal data Runs { starts: List<Key>, answers: List<Entry> }

// A route whose prefix has been packed. It covers 2^size_bits keys.
data Packed { start: Key, answer: Entry, size_bits: u8 }

// A prefix that the sweep is inside.
data Enclosing { end: Int, answer: Entry }

// One core packs this many routes at a time, so a short list starts no threads.
const routes_per_chunk = 1 << 14

// How many routes ahead a prefix's text is fetched, since each one is somewhere else on the heap.
const prefetch_distance = 16

internal fn flatten(routes: [Route]) -> Runs fails BadRoutes {
  // The runs cover every key, in order, and each starts where the answer really changes.
  tested claim if succeeds {
    result.starts.size == result.answers.size > 0
      and result.starts[0] == 0
      and every i in 1..result.starts.size {
        result.starts[i - 1] < result.starts[i] and result.answers[i - 1] != result.answers[i]
      }
  }

  flatten_sorted(pack_and_sort(routes), routes)
}

// `routes` are only needed to say which ones conflict.
fn flatten_sorted(sorted: [Packed], routes: [Route]) -> Runs fails BadRoutes {
  claim terminates

  // A route starts one run at most, and its end starts another.
  no_route = layout.answer(none)
  var sweep = Sweep {
    starts: List.filled(2 * sorted.size + 1, Key(0)),
    answers: List.filled(2 * sorted.size + 1, Entry(0)),
    count: 1,
  }

  sweep.answers[0] = no_route
  var enclosing = [Enclosing { end: key_count, answer: no_route }; number.max_digits + 2], top = 0
  for at, route in sorted {
    if at > 0 and sorted[at - 1].start == route.start {
      if sorted[at - 1].answer != route.answer { fail conflict_at(routes, route.start) }
      continue
    }

    while enclosing[top].end <= route.start {
      sweep.start_run(enclosing[top].end, enclosing[top - 1].answer)
      top -= 1
    }

    sweep.start_run(route.start, route.answer)
    top += 1
    enclosing[top] = Enclosing { end: route.start + (1 << route.size_bits), answer: route.answer }
  }

  while enclosing[top].end < key_count {
    sweep.start_run(enclosing[top].end, enclosing[top - 1].answer)
    top -= 1
  }

  sweep.starts.truncate(sweep.count)
  sweep.answers.truncate(sweep.count)
  Runs { starts: take sweep.starts, answers: take sweep.answers }
}

fn pack_and_sort(routes: [Route]) -> List<Packed> fails BadRoutes {
  var packed = List.filled(routes.size, Packed { start: 0, answer: 0, size_bits: 0 })
  packed.parallel_chunks(routes_per_chunk, (first, edit chunk) => {
    for i in 0..chunk.size {
      if routes.get(first + i + prefetch_distance) is some(later) { later.prefix.bytes.prefetch(0) }
      route = routes[first + i]
      span = span_of(route.prefix) else fail BadRoutes.not_a_prefix(first + i)
      size_bits = u8((span.end - span.start).trailing_zeros())
      chunk[i] = Packed { start: span.start, answer: layout.answer(route.line), size_bits }
    }
  })

  parallel.sort_by_int(edit packed, route => route.start)
  packed
}

// Names the first route whose prefix has this key, and the first that gives it another line.
fn conflict_at(routes: [Route], key: Key) -> BadRoutes {
  first = routes.find_where(route => span_of(route.prefix)?.start == key) else panic("no route")
  second = routes.find_where(route => {
    route.prefix == routes[first].prefix and route.line != routes[first].line
  }) else panic("no conflict")

  :conflict(first, second)
}

// The runs so far are the first `count` of each list.
type Sweep { starts: List<Key>, answers: List<Entry>, count: Size }

// Replaces the last run if it has the same start, and merges with it if it has the same answer.
// Neither can be predicted, so neither takes a branch.
inline fn Sweep.start_run(edit self, start: Key, answer: Entry) {
  at = @count - Int(@starts[@count - 1] == start)
  @starts[at] = start
  @answers[at] = answer
  @count = at + Int(at == 0 or @answers[at - 1] != answer)
}
