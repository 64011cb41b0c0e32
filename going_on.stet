// Why a run's lengths and the stems are enough to say whether dialling can go on, unless a bar
// lies ahead. Nothing here is compiled.
//
// If a longer prefix starts with the digits, the longest such prefix has a complete number or is a
// bar. If none does, every number that starts with them has their route, so its longest length
// decides.

import ./layout { Entry, reach_of }
import ./number { is_number, key_for, keys_under, max_digits }
import ./rules { are_good, can_go_on, is_best, is_complete }
import ./runs { Route, Runs, answer_of_run, are_runs, gives_longest_match }
import ./stems { goes_on, has_bar_ahead, is_stem }
import ./tables

// What a run's answer says about a number.
internal proof fn answer_has_lengths(routes: [Route], digits: [u8], answer: Entry) {
  require are_good(routes), is_number(digits), gives_longest_match(routes, digits, answer)

  verdict = layout.verdict_of(answer)
  claim reach_of(answer) == if verdict is :routed(to) { to.longest } else { 0 }
  claim if verdict is :routed(to) { to.shortest <= to.longest }
  claim is_complete(routes, digits)
    == (verdict is :routed(to) and to.shortest <= digits.size <= to.longest)
}

spec fn leads_to(digits: [u8], route: Route) -> Bool {
  digits.size < route.prefix.size and digits.is_prefix_of(route.prefix.bytes)
}

spec fn has_route_ahead(routes: [Route], digits: [u8]) -> Bool {
  any route in routes { leads_to(digits, route) }
}

spec fn padded(digits: [u8], size: Int) -> [u8] {
  opaque

  require is_number(digits), digits.size <= size <= max_digits
  claim is_number(result) and result.size == size and digits.is_prefix_of(result)

  digits + repeated_byte('0', size - digits.size)
}

proof fn prefixes_nest(a: [u8], b: [u8], digits: [u8]) {
  require b.is_prefix_of(digits)
  claim a.is_prefix_of(b) == (a.is_prefix_of(digits) and a.size <= b.size)
}

internal proof fn runs_say_more(routes: [Route], runs: Runs, digits: [u8]) {
  require are_good(routes), runs.follow(routes)
  claim goes_on(runs, digits) == can_go_on(routes, digits)

  prove every longer: List<u8> { stems.completes(runs, longer) == is_complete(routes, longer) }
}

proof fn last_route_completes(routes: [Route], at: Int, digits: [u8]) {
  require are_good(routes), 0 <= at < routes.size, is_number(digits)
  require is_best(routes, digits, routes[at]), not has_route_ahead(routes, digits)
  require not routes[at].is_bar, digits.size <= routes[at].longest <= max_digits
  claim is_complete(routes, padded(digits, routes[at].longest))
}

// Returns the position of a prefix that starts with this one, and that no other extends.
spec fn last_under(routes: [Route], at: Int) -> Int {
  opaque

  require are_good(routes), 0 <= at < routes.size
  decreases max(max_digits - routes[at].prefix.size, 0)
  claim 0 <= result < routes.size and not has_route_ahead(routes, routes[result].prefix.bytes)
  claim routes[at].prefix.bytes.is_prefix_of(routes[result].prefix.bytes)

  next = routes.find_where(route => leads_to(routes[at].prefix.bytes, route)) else return at
  prove rules.is_valid(routes[next])
  last_under(routes, next)
}

proof fn prefix_gets_own_answer(routes: [Route], runs: Runs, at: Int) {
  require are_good(routes), runs.follow(routes), 0 <= at < routes.size

  prefix = routes[at].prefix.bytes
  claim is_number(prefix)
  claim (runs.answer_at(key_for(prefix)) == layout.answer(:barred)) == routes[at].is_bar
}

proof fn answer_shows_bar(routes: [Route], digits: [u8], at: Int, answer: Entry) {
  require are_good(routes), 0 <= at < routes.size, is_best(routes, digits, routes[at])
  require gives_longest_match(routes, digits, answer)
  claim (answer == layout.answer(:barred)) == routes[at].is_bar
}

// A barred run starts somewhere between a key that isn't barred and a later one that is.
proof fn bar_starts_between(runs: Runs, digits: [u8], open: Int, barred: Int) {
  require are_runs(runs.starts, runs.answers)
  require 0 <= key_for(digits) <= open <= barred < key_for(digits) + keys_under(digits)
  require runs.answer_at(open) != layout.answer(:barred)
  require runs.answer_at(barred) == layout.answer(:barred)
  claim has_bar_ahead(runs, digits, 0)

  run = (runs.starts.find_where(start => start > barred) else runs.starts.size) - 1
  answer_of_run(runs.starts, runs.answers, run, barred)
  if runs.starts[run] <= open { answer_of_run(runs.starts, runs.answers, run, open) }
}

proof fn route_ahead_leads_on(routes: [Route], runs: Runs, digits: [u8], at: Int) {
  require runs.come_from(routes), is_number(digits), 0 <= at < routes.size
  require leads_to(digits, routes[at]), not routes[at].is_bar
  claim can_go_on(routes, digits) or has_bar_ahead(runs, digits, 0)

  last = last_under(routes, at)
  (first, prefix) = (routes[at].prefix.bytes, routes[last].prefix.bytes)
  prefixes_nest(digits, first, prefix)
  if routes[last].is_bar {
    prefix_gets_own_answer(routes, runs, at)
    prefix_gets_own_answer(routes, runs, last)
    number.key_fits(digits)
    number.span_has_its_numbers(digits, first)
    bar_starts_between(runs, digits, key_for(first), key_for(prefix))
  } else {
    last_route_completes(routes, last, prefix)
  }
}

// If a longer number has another answer, its best match is ahead of the digits.
proof fn best_is_ahead(routes: [Route], digits: [u8], longer: [u8], a: Entry, b: Entry) {
  require are_good(routes), digits.is_prefix_of(longer), a != b
  require gives_longest_match(routes, digits, a), gives_longest_match(routes, longer, b)
  claim any best in routes { is_best(routes, longer, best) and leads_to(digits, best) }
}

// The first cut after a stem is the key of a longer number, with another answer.
proof fn stem_leads_on(routes: [Route], runs: Runs, digits: [u8]) {
  require runs.come_from(routes), is_number(digits), is_stem(runs, digits)
  claim can_go_on(routes, digits) or has_bar_ahead(runs, digits, 0)

  key = key_for(digits)
  if runs.starts.find_where(start => start > key) is some(run) {
    cut = runs.starts[run]
    if runs.answers[run] != layout.answer(:barred) {
      longer = number.digits_for(cut, max_digits)
      number.span_has_its_numbers(digits, longer)
      answer_of_run(runs.starts, runs.answers, run - 1, key)
      answer_of_run(runs.starts, runs.answers, run, cut)
      best_is_ahead(routes, digits, longer, runs.answer_at(key), runs.answer_at(cut))
      if routes.find_where(best => is_best(routes, longer, best) and leads_to(digits, best))
          is some(at) {
        answer_shows_bar(routes, longer, at, runs.answer_at(cut))
        route_ahead_leads_on(routes, runs, digits, at)
      }
    }
  }
}

proof fn short_number_goes_on(routes: [Route], runs: Runs, digits: [u8]) {
  require runs.come_from(routes)

  answer = runs.answer_at(key_for(digits))

  require is_number(digits), not is_stem(runs, digits), digits.size < reach_of(answer)

  claim can_go_on(routes, digits)

  longer = padded(digits, reach_of(answer))
  number.key_fits(digits)
  number.span_has_its_numbers(digits, longer)
  tables.same_answer(runs.starts, runs.answers, key_for(digits), key_for(longer))
  answer_has_lengths(routes, longer, answer)
}

// Unless the digits are a stem, a number that starts with them has their answer.
proof fn longer_is_in_reach(routes: [Route], runs: Runs, digits: [u8], longer: [u8]) {
  require runs.come_from(routes), is_number(digits), not is_stem(runs, digits)
  require digits.is_prefix_of(longer), is_complete(routes, longer)
  claim longer.size <= reach_of(runs.answer_at(key_for(digits)))

  number.key_fits(digits)
  number.span_has_its_numbers(digits, longer)
  tables.same_answer(runs.starts, runs.answers, key_for(digits), key_for(longer))
  answer_has_lengths(routes, longer, runs.answer_at(key_for(longer)))
}

proof fn number_is_foreseen(routes: [Route], runs: Runs, digits: [u8]) {
  require runs.come_from(routes), is_number(digits)
  claim stems.is_foreseen(runs, digits)

  answer = runs.answer_at(key_for(digits))
  runs_say_more(routes, runs, digits)
  if is_stem(runs, digits) {
    stem_leads_on(routes, runs, digits)
  } else if digits.size >= reach_of(answer) {
    prove every longer: List<u8> {
      if digits.is_prefix_of(longer) and is_complete(routes, longer) { longer.size <= digits.size }
    } by {
      longer_is_in_reach(routes, runs, digits, longer)
    }
  } else {
    short_number_goes_on(routes, runs, digits)
  }
}

internal proof fn only_bars_block(routes: [Route], runs: Runs) {
  require runs.come_from(routes)
  claim stems.only_bars_block(runs)

  prove every digits: List<u8> {
    if is_number(digits) { stems.is_foreseen(runs, digits) }
  } by {
    number_is_foreseen(routes, runs, digits)
  }
}
