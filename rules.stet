// What the package promises, in words that claims can use. Nothing here is compiled.

import ./layout { Line }
import ./number { is_number, key_bits, key_for }
import ./runs { BadRoutes, Route }

// Whether this is the line of the longest prefix that the digits start with, or none if they start
// with no prefix.
pub spec fn is_longest_match(routes: [Route], digits: [u8], line: Line?) -> Bool {
  if line is none {
    return every route in routes { not route.prefix.bytes.is_prefix_of(digits) }
  }

  any best in routes {
    best.line == line and best.prefix.bytes.is_prefix_of(digits) and every other in routes {
      if other.prefix.bytes.is_prefix_of(digits) { other.prefix.size <= best.prefix.size }
    }
  }
}

// Every prefix is a number, and none has two lines.
pub spec fn are_good(routes: [Route]) -> Bool {
  every route in routes {
    is_number(route.prefix.bytes) and every other in routes {
      if other.prefix == route.prefix { other.line == route.line }
    }
  }
}

// Whether the routes that a failure names are really at fault.
pub spec fn is_at_fault(routes: [Route], problem: BadRoutes) -> Bool {
  match problem {
    :not_a_prefix(at) => at < routes.size
      and not is_number(routes[at].prefix.bytes)
      and every i in 0..at { is_number(routes[i].prefix.bytes) }
    :conflict(first, second) => first < second < routes.size
      and routes[first].prefix == routes[second].prefix
      and routes[first].line != routes[second].line
      and every route in routes { is_number(route.prefix.bytes) }
  }
}

// Any trie on the keys of number.stet. A table takes `stride` bits, which pick one of its slots.
pub spec type AnyTrie = answer(Line?) | table(Int, List<AnyTrie>)

// Whether each table has a slot for each pattern of its bits, and no path has too many tables.
pub spec fn AnyTrie.has_levels(self, levels: Int) -> Bool {
  match self {
    :answer(_) => true
    :table(stride, slots) => levels > 0
      and 1 <= stride <= key_bits
      and slots.size == 1 << stride
      and every slot in slots { slot.has_levels(levels - 1) }
  }
}

// Follows the bits from the top down.
pub spec fn AnyTrie.line_for(self, bits: u64) -> Line? {
  match self {
    :answer(line) => line
    :table(stride, slots) => {
      if not 1 <= stride <= key_bits { return none }
      slot = try slots.get(bits >> (64 - stride))
      slot.line_for(bits <<% stride)
    }
  }
}

pub spec fn AnyTrie.entries(self) -> Int {
  match self {
    :answer(_) => 0
    :table(_, slots) => slots.size + slots.map(slot => slot.entries()).sum()
  }
}

// Whether every number gets the line of its longest matching prefix.
pub spec fn AnyTrie.follows(self, routes: [Route]) -> Bool {
  every digits: List<u8> {
    if is_number(digits) {
      is_longest_match(routes, digits, @line_for(u64.wrap(key_for(digits) << 4)))
    }
  }
}

// Whether no trie of three levels, at four bytes an entry, routes the numbers in fewer bytes.
pub spec fn none_is_smaller(routes: [Route], bytes: Int) -> Bool {
  every trie: AnyTrie {
    if trie.has_levels(3) and trie.follows(routes) { bytes <= 4 * trie.entries() }
  }
}
