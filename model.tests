// Slow, plain versions for the tests to compare with, and the inputs that they share. Nothing here
// calls the package's code.

import ./runs { Line, Route }

// Returns the line of the longest prefix that a number starts with.
pub fn slow_scan(routes: [Route], number: Str) -> Line? {
  matching = routes.filter(route => number.starts_with(route.prefix))
  matching.max_by(route => route.prefix.size)?.line
}

pub fn routes_of(pairs: [(Str, Line)]) -> List<Route> {
  pairs.map(((prefix, line)) => Route { prefix, line })
}

pub type Digit = Int where 0 <= it <= 9

// With only three lines, neighbors often share one.
pub type FewLines = Line where it < 3

// Describes a route by how much of the previous one's prefix it keeps, so that many of them nest.
pub data Sketch { kept: Digit, added: List<Digit>, line: FewLines }

// Makes routes with different prefixes, of at most `longest` digits.
pub fn sketched_routes(sketches: [Sketch], longest: Size) -> List<Route> {
  var routes = List<Route>(), previous = ""
  for sketch in sketches {
    added = sketch.added.map(digit => "{digit}").join("")
    prefix = copy "{previous.first_bytes(sketch.kept)}{added}".first_bytes(longest)
    if not routes.any(route => route.prefix == prefix) {
      routes.push(Route { prefix, line: sketch.line })
    }

    previous = prefix
  }

  routes
}

// Returns numbers at and around the places where a prefix can change the answer.
pub fn numbers_near(prefix: Str) -> List<Text> {
  var numbers = List<Text>()
  parent = prefix.first_bytes(max(prefix.size - 1, 0))
  for stem in [parent, prefix] {
    numbers.push(stem)
    if stem.size == 15 { continue }
    for digit in 0..10 {
      next = "{stem}{digit}"
      numbers.extend([next, next.pad_end(15, '0'), next.pad_end(15, '9')])
    }
  }

  numbers
}
