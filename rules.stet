// What the package promises, in words that claims can use. Nothing here is compiled.

import ./layout { Line }
import ./number { is_number }
import ./runs { BadRoutes, Route }

// Whether this is the line of the longest prefix that the digits start with, or none if they start
// with no prefix.
pub spec fn is_longest_match(routes: [Route], digits: [u8], line: Line?) -> Bool {
  if line is none {
    return every route in routes { not route.prefix.bytes.is_prefix_of(digits) }
  }

  any best in routes {
    best.line == line and best.prefix.bytes.is_prefix_of(digits) and every other in routes {
      if other.prefix.bytes.is_prefix_of(digits) { other.prefix.size <= best.prefix.size }
    }
  }
}

// Every prefix is a number, and none has two lines.
pub spec fn are_good(routes: [Route]) -> Bool {
  every route in routes {
    is_number(route.prefix.bytes) and every other in routes {
      if other.prefix == route.prefix { other.line == route.line }
    }
  }
}

// Whether the routes that a failure names are really at fault.
pub spec fn is_at_fault(routes: [Route], problem: BadRoutes) -> Bool {
  match problem {
    :not_a_prefix(at) => at < routes.size
      and not is_number(routes[at].prefix.bytes)
      and every i in 0..at { is_number(routes[i].prefix.bytes) }
    :conflict(first, second) => first < second < routes.size
      and routes[first].prefix == routes[second].prefix
      and routes[first].line != routes[second].line
      and every route in routes { is_number(route.prefix.bytes) }
  }
}
