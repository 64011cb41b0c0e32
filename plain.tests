// The plain versions of code that has since been tuned, for the tests to compare it with. They
// share its types, and none of its functions.

import ./number { Key, Span }
import ./layout { Line }
import ./runs { BadRoutes, Route }

// Packs one digit at a time.
pub fn span_of(prefix: [u8]) -> Span? {
  if prefix.size > 15 { return none }

  var start = 0, size = 1 << 60
  for character in prefix {
    if not character.is_digit() { return none }
    digit = Int(character - '0')
    is_short = Int(digit >= 5)
    size >>= 4 - is_short
    start += (digit + 1 - 3 * is_short) * size
  }

  Span { start, end: start + size }
}

// The keys from `start` until the next run's start all get this answer.
pub data Run { start: Key, line: Line? }

// A route whose prefix has been packed.
data Packed { start: Key, end: Int, line: Line, position: Size }

pub fn flatten(routes: [Route]) -> List<Run> fails BadRoutes {
  var runs: List<Run> = [Run { start: 0, line: none }]
  var enclosing = List<Packed>()  // The prefixes that the sweep is inside, shortest first.
  for route in pack_and_sort(routes) {
    close_until(route.start, edit enclosing, edit runs)
    if enclosing.last() is some(twin) and twin.start == route.start {
      if twin.line != route.line { fail :conflict(twin.position, route.position) }
      continue
    }

    start_run(edit runs, route.start, route.line)
    enclosing.push(route)
  }

  close_until((1 << 60) - 1, edit enclosing, edit runs)
  runs
}

fn pack_and_sort(routes: [Route]) -> List<Packed> fails BadRoutes {
  var packed = List<Packed>()
  for position, route in routes {
    span = span_of(route.prefix) else fail :not_a_prefix(position)
    packed.push(Packed { start: span.start, end: span.end, line: route.line, position })
  }

  packed.sort_by_int(route => route.start)
  packed
}

// Leaves each prefix that ends before `key`, and hands the keys after it back to the one around it.
fn close_until(key: Key, edit enclosing: List<Packed>, edit runs: List<Run>) {
  while enclosing.last()?.end is some(end) and end <= key {
    _ = enclosing.pop()
    start_run(edit runs, end, enclosing.last()?.line)
  }
}

fn start_run(edit runs: List<Run>, start: Key, line: Line?) {
  if runs.last()?.start == start { _ = runs.pop() }
  if runs.last() is some(previous) and previous.line == line { return }
  runs.push(Run { start, line })
}
