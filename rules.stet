// What the package promises, in words that claims can use. Nothing here is compiled.
//
// An entry is a bar if it has the mark `is_bar`. A missing line never makes it one.

import ./layout { Line, Verdict }
import ./number { is_number, key_bits, key_for }
import ./router { Advice }
import ./runs { BadRoutes, Route }

// Whether the digits start with this route's prefix, and with no longer one.
pub spec fn is_best(routes: [Route], digits: [u8], best: Route) -> Bool {
  best.prefix.bytes.is_prefix_of(digits) and every other in routes {
    if other.prefix.bytes.is_prefix_of(digits) { other.prefix.size <= best.prefix.size }
  }
}

pub spec fn is_unmatched(routes: [Route], digits: [u8]) -> Bool {
  every route in routes { not route.prefix.bytes.is_prefix_of(digits) }
}

pub spec fn is_barred(routes: [Route], digits: [u8]) -> Bool {
  any best in routes { best.is_bar and is_best(routes, digits, best) }
}

// Whether this is the line of the longest prefix that the digits start with, or none if that's a
// bar's or they start with no prefix.
pub spec fn is_longest_match(routes: [Route], digits: [u8], line: Line?) -> Bool {
  if line is none {
    return is_unmatched(routes, digits) or is_barred(routes, digits)
  }

  any best in routes { best.line == line and is_best(routes, digits, best) }
}

// The same for the line and the lengths together, and it tells a bar from no match.
internal spec fn is_verdict(routes: [Route], digits: [u8], verdict: Verdict) -> Bool {
  match verdict {
    :routed(to) => any best in routes {
      best.line == to.line
        and best.shortest == to.shortest
        and best.longest == to.longest
        and is_best(routes, digits, best)
    }
    :barred => is_barred(routes, digits)
    :unmatched => is_unmatched(routes, digits)
  }
}

// Whether the digits' longest matching prefix isn't a bar's, and their length is within its
// lengths.
pub spec fn is_complete(routes: [Route], digits: [u8]) -> Bool {
  is_number(digits) and any best in routes {
    is_best(routes, digits, best)
      and not best.is_bar
      and best.shortest <= digits.size <= best.longest
  }
}

// Whether the digits' longest matching prefix isn't a bar's, and they're fewer than its shortest
// length.
pub spec fn is_too_short(routes: [Route], digits: [u8]) -> Bool {
  any best in routes {
    is_best(routes, digits, best) and not best.is_bar and digits.size < best.shortest
  }
}

// The same if they're more than its longest length.
pub spec fn is_too_long(routes: [Route], digits: [u8]) -> Bool {
  any best in routes {
    is_best(routes, digits, best) and not best.is_bar and digits.size > best.longest
  }
}

// Whether some longer number that starts with the digits is complete.
pub spec fn can_go_on(routes: [Route], digits: [u8]) -> Bool {
  any longer: List<u8> {
    digits.size < longer.size and digits.is_prefix_of(longer) and is_complete(routes, longer)
  }
}

pub spec fn is_right_advice(routes: [Route], digits: [u8], advice: Advice) -> Bool {
  opaque

  (complete, more) = (is_complete(routes, digits), can_go_on(routes, digits))
  match advice {
    :connect(line) => complete and not more and is_longest_match(routes, digits, line)
    :connect_or_wait(line) => complete and more and is_longest_match(routes, digits, line)
    :wait => not complete and more
    :too_long => not complete and not more and is_too_long(routes, digits)
    :vacant => not complete and not more and is_unmatched(routes, digits)
    :barred =>
      not complete and not more and (is_barred(routes, digits) or is_too_short(routes, digits))
  }
}

// The route has a line or the mark of a bar, and not both.
pub spec fn is_line_or_bar(route: Route) -> Bool { (route.line is not none) != route.is_bar }

// The prefix is a number, and it's either barred or given a line. Unless it's barred, some number
// that starts with it could have these lengths.
pub spec fn is_valid(route: Route) -> Bool {
  is_number(route.prefix.bytes)
    and is_line_or_bar(route)
    and (route.is_bar
      or (0 <= route.shortest <= route.longest <= 15 and route.prefix.size <= route.longest))
}

// Both are bars, or neither is and they have the same line and lengths.
pub spec fn are_alike(a: Route, b: Route) -> Bool {
  a.is_bar == b.is_bar
    and (a.is_bar or (a.line == b.line and a.shortest == b.shortest and a.longest == b.longest))
}

// Every route is valid, and no prefix has different lines or lengths, or both a line and a bar.
pub spec fn are_good(routes: [Route]) -> Bool {
  every route in routes {
    is_valid(route) and every other in routes {
      if other.prefix == route.prefix { are_alike(other, route) }
    }
  }
}

spec fn is_first_invalid(routes: [Route], at: Size) -> Bool {
  at < routes.size and not is_valid(routes[at]) and every i in 0..at { is_valid(routes[i]) }
}

// Whether the routes that a failure names are really at fault.
pub spec fn is_at_fault(routes: [Route], problem: BadRoutes) -> Bool {
  match problem {
    :not_a_prefix(at) => is_first_invalid(routes, at) and not is_number(routes[at].prefix.bytes)
    :no_line(at) => is_first_invalid(routes, at)
      and is_number(routes[at].prefix.bytes)
      and routes[at].line is none
      and not routes[at].is_bar
    :line_and_bar(at) => is_first_invalid(routes, at)
      and is_number(routes[at].prefix.bytes)
      and routes[at].line is not none
      and routes[at].is_bar
    :bad_lengths(at) => is_first_invalid(routes, at)
      and is_number(routes[at].prefix.bytes)
      and is_line_or_bar(routes[at])
    :conflict(first, second) => first < second < routes.size
      and routes[first].prefix == routes[second].prefix
      and not are_alike(routes[first], routes[second])
      and every route in routes { is_valid(route) }
  }
}

// Any trie on the keys of number.stet. A table takes `stride` bits, which pick one of its slots.
internal spec type AnyTrie = answer(Verdict) | table(Int, List<AnyTrie>)

// Whether each table has a slot for each pattern of its bits, and no path has too many tables.
internal spec fn AnyTrie.has_levels(self, levels: Int) -> Bool {
  match self {
    :answer(_) => true
    :table(stride, slots) => levels > 0
      and 1 <= stride <= key_bits
      and slots.size == 1 << stride
      and every slot in slots { slot.has_levels(levels - 1) }
  }
}

// Follows the bits from the top down.
internal spec fn AnyTrie.look_up(self, bits: u64) -> Verdict {
  match self {
    :answer(verdict) => verdict
    :table(stride, slots) => {
      if not 1 <= stride <= key_bits { return :unmatched }
      slot = slots.get(bits >> (64 - stride)) else return :unmatched
      slot.look_up(bits <<% stride)
    }
  }
}

internal spec fn AnyTrie.entries(self) -> Int {
  match self {
    :answer(_) => 0
    :table(_, slots) => slots.size + slots.map(slot => slot.entries()).sum()
  }
}

// Whether every number gets the line and the lengths, or the bar, of its longest matching prefix.
internal spec fn AnyTrie.follows(self, routes: [Route]) -> Bool {
  every digits: List<u8> {
    if is_number(digits) {
      is_verdict(routes, digits, @look_up(u64.wrap(key_for(digits) << 4)))
    }
  }
}

// Whether no trie of three levels, at four bytes an entry, does that in fewer bytes.
pub spec fn none_is_smaller(routes: [Route], bytes: Int) -> Bool {
  every trie: AnyTrie {
    if trie.has_levels(3) and trie.follows(routes) { bytes <= 4 * trie.entries() }
  }
}
