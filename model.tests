// Slow, plain versions for the tests to compare with, and the inputs that they share. Nothing here
// calls the package's code.

import ./layout { Line }
import ./router { Advice }
import ./runs { Route }

// Returns the line of the longest prefix that a number starts with, unless that's a bar's.
pub fn slow_scan(routes: [Route], number: Str) -> Line? {
  best = try longest_match(routes, number)
  if best.is_bar { none } else { best.line }
}

fn longest_match(routes: [Route], number: Str) -> Route? {
  matching = routes.filter(route => number.starts_with(route.prefix))
  matching.max_by(route => route.prefix.size)
}

fn is_complete(routes: [Route], number: Str) -> Bool {
  best = longest_match(routes, number) else return false
  not best.is_bar and best.shortest <= number.size <= best.longest
}

// Tries each next digit. Once no prefix lies ahead the digits make no difference, so one will do.
fn has_longer_complete(routes: [Route], digits: Str) -> Bool {
  if digits.size == 15 { return false }
  is_prefix_ahead =
    routes.any(route => route.prefix.size > digits.size and route.prefix.starts_with(digits))
  for digit in 0..if is_prefix_ahead { 10 } else { 1 } {
    longer = "{digits}{digit}"
    if is_complete(routes, longer) or has_longer_complete(routes, longer) { return true }
  }

  false
}

// Searches for the advice by its definition.
pub fn slow_advice(routes: [Route], digits: Str) -> Advice {
  match (
    slow_scan(routes, digits),
    is_complete(routes, digits),
    has_longer_complete(routes, digits),
  ) {
    (some(line), true, false) => :connect(line)
    (some(line), true, true) => :connect_or_wait(line)
    (_, _, true) => :wait
    (_, _, false) => match longest_match(routes, digits) {
      some(best) if not best.is_bar and digits.size > best.longest => :too_long
      some(_) => :barred
      none => :vacant
    }
  }
}

pub fn routes_of(pairs: [(Str, Line)]) -> List<Route> {
  pairs.map(((prefix, line)) => Route { prefix, line })
}

// Makes routes from their prefixes, lines, and shortest and longest lengths.
pub fn routes_with_lengths(rows: [(Str, Line, Int, Int)]) -> List<Route> {
  rows.map(((prefix, line, shortest, longest)) => Route { prefix, line, shortest, longest })
}

// Gives each combination of line and lengths a line of its own, and the bars one more, and drops
// the lengths.
pub fn with_lines_for_lengths(routes: [Route]) -> List<Route> {
  routes.map(route => Route { prefix: route.prefix, line: own_line(route) })
}

fn own_line(route: Route) -> Line {
  if route.is_bar { return 0 }
  line = route.line else panic("a route has no line")
  Line(1 + line * 256 + route.shortest * 16 + route.longest)
}

pub type Digit = Int where 0 <= it <= 9

// With only three lines, neighbors often share one.
pub type FewLines = Line where it < 3

// Describes a route by how much of the previous one's prefix it keeps, so that many of them nest.
pub data Sketch { kept: Digit, added: List<Digit>, line: FewLines }

// Makes routes with different prefixes, of at most `longest` digits.
pub fn sketched_routes(sketches: [Sketch], longest: Size) -> List<Route> {
  var routes = List<Route>(), previous = ""
  for sketch in sketches {
    added = sketch.added.map(digit => "{digit}").join("")
    prefix = copy "{previous.first_bytes(sketch.kept)}{added}".first_bytes(longest)
    if not routes.any(route => route.prefix == prefix) {
      routes.push(Route { prefix, line: sketch.line })
    }

    previous = prefix
  }

  routes
}

// Gives the routes lengths that are close to their prefixes', so that neighbors often share them.
pub fn with_drawn_lengths(routes: [Route], drawn: [(u8, u8)]) -> List<Route> {
  List.filled_by(routes.size, i => {
    (extra, spread) = drawn.get(i) else return routes[i]
    longest = min(routes[i].prefix.size + extra % 3, 15)
    Route { ..routes[i], shortest: max(longest - spread % 3, 0), longest }
  })
}

pub fn bars_on(prefixes: [Str]) -> List<Route> {
  prefixes.map(prefix => Route { prefix, line: none, is_bar: true })
}

// Turns some of the routes into bars.
pub fn with_drawn_bars(routes: [Route], are_bars: [Bool]) -> List<Route> {
  List.filled_by(routes.size, i => {
    if are_bars.get(i) == true {
      Route { ..routes[i], line: none, is_bar: true }
    } else {
      routes[i]
    }
  })
}

// Returns numbers at and around the places where a prefix can change the answer.
pub fn numbers_near(prefix: Str) -> List<Text> {
  var numbers = List<Text>()
  parent = prefix.first_bytes(max(prefix.size - 1, 0))
  for stem in [parent, prefix] {
    numbers.push(stem)
    if stem.size == 15 { continue }
    for digit in 0..10 {
      next = "{stem}{digit}"
      numbers.extend([next, next.pad_end(15, '0'), next.pad_end(15, '9')])
    }
  }

  numbers
}

// The code for each digit, as README.md gives it. Four zeros end a number.
const codes: List<Text> = [
  "0001", "0010", "0011", "0100", "0101", "011", "100", "101", "110", "111",
]

// Returns the digits that a string of bits starts with.
fn decode(bits: Str) -> Text {
  digit = codes.find_where(code => bits.starts_with(code)) else return ""
  "{digit}{decode(bits[codes[digit].size..])}"
}

// Returns the size of the smallest trie of three levels that agrees with the slow scan, for routes
// of at most `longest` digits. It lists the answer for every pattern of bits, and tries every trie.
pub fn least_bytes_by_search(routes: [Route], longest: Size) -> Int {
  bits = 4 * longest
  answers =
    List.filled_by(1 << bits, pattern => slow_scan(routes, decode(pattern.to_radix(2, bits))))
  4 * fewest_entries(answers, 3)
}

fn fewest_entries(answers: [Line?], reads: Int) -> Int {
  if answers.all(answer => answer == answers[0]) { return 0 }

  // A table of `size` entries splits the answers into that many equal parts.
  var fewest = answers.size, size = 2
  while size < answers.size {
    parts = answers.chunks(answers.size / size)
    if reads > 1 {
      fewest = min(fewest, size + parts.map(part => fewest_entries(part, reads - 1)).sum())
    } else if parts.all(part => part.all(answer => answer == part[0])) {
      fewest = min(fewest, size)
    }

    size *= 2
  }

  fewest
}
