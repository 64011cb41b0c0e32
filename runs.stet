// Flattens nested prefixes into runs of keys that get the same answer.
//
// This is where routes are pushed down: once it's done, nothing is left of a prefix but the keys
// for which it's the longest match. Neighbors with the same answer merge, so a route that changes
// no answer costs no memory.

import ./number { Key, key_count, span_of }

// An outgoing line. An entry has 31 bits for an answer, and the last value means "no route".
pub type Line = u32 where it < 0x7fff_ffff

// Sends the numbers that start with `prefix` to `line`. The empty prefix matches every number.
pub data Route { prefix: Text, line: Line }

// Each case has positions in the list of routes.
pub type BadRoutes = not_a_prefix(Size) | conflict(Size, Size)

BadRoutes is Shown {
  fn text(self) -> Text {
    match self {
      :not_a_prefix(at) => "the prefix of route {at} isn't a string of up to 15 digits"
      :conflict(first, second) => "routes {first} and {second} give one prefix different lines"
    }
  }
}

// The keys from `start` until the next run's start all get this answer.
internal data Run { start: Key, line: Line? }

// A route whose prefix has been packed.
data Packed { start: Key, end: Int, line: Line, position: Size }

internal fn flatten(routes: [Route]) -> List<Run> fails BadRoutes {
  // The runs cover every key, in order, and each starts where the answer really changes.
  tested claim if succeeds {
    result.size > 0 and result[0].start == 0 and every i in 1..result.size {
      result[i - 1].start < result[i].start and result[i - 1].line != result[i].line
    }
  }

  var runs: List<Run> = [Run { start: 0, line: none }]
  var enclosing = List<Packed>()  // The prefixes that the sweep is inside, shortest first.
  for route in pack_and_sort(routes) {
    close_until(route.start, edit enclosing, edit runs)
    if enclosing.last() is some(twin) and twin.start == route.start {
      if twin.line != route.line { fail :conflict(twin.position, route.position) }
      continue
    }

    start_run(edit runs, route.start, route.line)
    enclosing.push(route)
  }

  close_until(key_count - 1, edit enclosing, edit runs)
  runs
}

fn pack_and_sort(routes: [Route]) -> List<Packed> fails BadRoutes {
  var packed = List<Packed>()
  for position, route in routes {
    span = span_of(route.prefix) else fail :not_a_prefix(position)
    packed.push(Packed { start: span.start, end: span.end, line: route.line, position })
  }

  packed.sort_by_int(route => route.start)
  packed
}

// Leaves each prefix that ends before `key`, and hands the keys after it back to the one around it.
fn close_until(key: Key, edit enclosing: List<Packed>, edit runs: List<Run>) {
  while enclosing.last()?.end is some(end) and end <= key {
    _ = enclosing.pop()
    start_run(edit runs, end, enclosing.last()?.line)
  }
}

fn start_run(edit runs: List<Run>, start: Key, line: Line?) {
  if runs.last()?.start == start { _ = runs.pop() }
  if runs.last() is some(previous) and previous.line == line { return }
  runs.push(Run { start, line })
}
