// Why a run's lengths and the stems are enough to say whether dialling can go on. Nothing here is
// compiled.
//
// If a longer prefix starts with the digits, the longest such prefix has a complete number. If none
// does, every number that starts with them has their route, so its longest length decides.

import ./layout { Entry }
import ./least
import ./number { is_number, key_for, keys_under, max_digits }
import ./rules { are_alike, are_good, can_go_on, is_best, is_complete }
import ./runs { Route, Runs, answer_of_run, are_runs, gives_longest_match }
import ./stems { is_stem }
import ./tables

// What a run's answer says about a number.
internal proof fn answer_has_lengths(routes: [Route], digits: [u8], answer: Entry) {
  require are_good(routes), is_number(digits), gives_longest_match(routes, digits, answer)

  verdict = layout.verdict_of(answer)
  claim answer & 15 == if verdict is :routed(to) { to.longest } else { 0 }
  claim is_complete(routes, digits)
    == (verdict is :routed(to) and to.shortest <= digits.size <= to.longest)
}

spec fn leads_to(digits: [u8], route: Route) -> Bool {
  digits.size < route.prefix.size and digits.is_prefix_of(route.prefix.bytes)
}

spec fn has_route_ahead(routes: [Route], digits: [u8]) -> Bool {
  any route in routes { leads_to(digits, route) }
}

spec fn padded(digits: [u8], size: Int) -> [u8] {
  opaque

  require is_number(digits), digits.size <= size <= max_digits
  claim is_number(result) and result.size == size and digits.is_prefix_of(result)

  digits + repeated_byte('0', size - digits.size)
}

proof fn prefixes_nest(a: [u8], b: [u8], digits: [u8]) {
  require b.is_prefix_of(digits)
  claim a.is_prefix_of(b) == (a.is_prefix_of(digits) and a.size <= b.size)
}

proof fn same_answer_ahead(routes: [Route], digits: [u8], longer: [u8], a: Entry, b: Entry) {
  require are_good(routes), digits.is_prefix_of(longer), not has_route_ahead(routes, digits)
  require gives_longest_match(routes, digits, a), gives_longest_match(routes, longer, b)
  claim a == b
}

proof fn goes_on_to(routes: [Route], digits: [u8], longer: [u8]) {
  require is_complete(routes, longer), digits.is_prefix_of(longer), digits.size < longer.size
  claim can_go_on(routes, digits)
}

proof fn goes_on_by(routes: [Route], digits: [u8], middle: [u8]) {
  require can_go_on(routes, middle), digits.is_prefix_of(middle)
  claim can_go_on(routes, digits)
}

proof fn last_route_completes(routes: [Route], at: Int, digits: [u8]) {
  require are_good(routes), 0 <= at < routes.size, is_number(digits)
  require is_best(routes, digits, routes[at]), not has_route_ahead(routes, digits)
  require digits.size <= routes[at].longest <= max_digits
  claim is_complete(routes, padded(digits, routes[at].longest))
}

proof fn route_ahead_completes(routes: [Route], digits: [u8]) {
  require are_good(routes)
  decreases max(max_digits - digits.size, 0)
  claim if has_route_ahead(routes, digits) { can_go_on(routes, digits) }

  if routes.find_where(route => leads_to(digits, route)) is some(at) {
    prefix = routes[at].prefix.bytes
    prove rules.is_valid(routes[at])
    if has_route_ahead(routes, prefix) {
      route_ahead_completes(routes, prefix)
      goes_on_by(routes, digits, prefix)
    } else {
      longer = padded(prefix, routes[at].longest)
      last_route_completes(routes, at, prefix)
      prefixes_nest(digits, prefix, longer)
      goes_on_to(routes, digits, longer)
    }
  }
}

// The first cut after a stem is the key of a longer number, with another answer.
proof fn stem_has_route_ahead(routes: [Route], runs: Runs, digits: [u8]) {
  require are_good(routes), runs.follow(routes), are_runs(runs.starts, runs.answers)
  require runs.are_needed(), is_number(digits), is_stem(runs, digits)
  claim has_route_ahead(routes, digits)

  key = key_for(digits)
  if runs.starts.find_where(start => start > key) is some(run) {
    cut = runs.starts[run]
    longer = number.digits_for(cut, max_digits)
    number.span_has_its_numbers(digits, longer)
    answer_of_run(runs.starts, runs.answers, run - 1, key)
    answer_of_run(runs.starts, runs.answers, run, cut)
    if not has_route_ahead(routes, digits) {
      same_answer_ahead(routes, digits, longer, runs.answer_at(key), runs.answer_at(cut))
    }
  }
}

proof fn short_number_goes_on(routes: [Route], digits: [u8], answer: Entry) {
  require are_good(routes), is_number(digits), gives_longest_match(routes, digits, answer)
  require digits.size < answer & 15, not has_route_ahead(routes, digits)
  claim can_go_on(routes, digits)

  if routes.find_where(best => is_best(routes, digits, best) and best.longest == answer & 15)
      is some(at) {
    last_route_completes(routes, at, digits)
  }
}

// Unless the digits are a stem, a number that starts with them has their answer.
proof fn longer_is_in_reach(routes: [Route], runs: Runs, digits: [u8], longer: [u8]) {
  require are_good(routes), runs.follow(routes), are_runs(runs.starts, runs.answers)
  require is_number(digits), not is_stem(runs, digits)
  require digits.is_prefix_of(longer), is_complete(routes, longer)
  claim longer.size <= runs.answer_at(key_for(digits)) & 15

  number.key_fits(digits)
  number.span_has_its_numbers(digits, longer)
  tables.same_answer(runs.starts, runs.answers, key_for(digits), key_for(longer))
  answer_has_lengths(routes, longer, runs.answer_at(key_for(longer)))
}

internal proof fn reach_says_more(routes: [Route], runs: Runs, digits: [u8]) {
  require are_good(routes), runs.follow(routes), are_runs(runs.starts, runs.answers)
  require runs.are_needed(), is_number(digits)

  answer = runs.answer_at(key_for(digits))
  claim can_go_on(routes, digits) == (digits.size < answer & 15 or is_stem(runs, digits))

  route_ahead_completes(routes, digits)
  if is_stem(runs, digits) {
    stem_has_route_ahead(routes, runs, digits)
  } else if digits.size >= answer & 15 {
    prove every longer: List<u8> {
      if digits.is_prefix_of(longer) and is_complete(routes, longer) { longer.size <= digits.size }
    } by {
      longer_is_in_reach(routes, runs, digits, longer)
    }
  } else if not has_route_ahead(routes, digits) {
    short_number_goes_on(routes, digits, answer)
  }
}
