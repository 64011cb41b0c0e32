// Why the marked tables give each number the right line and the right advice.

part of router

// Whether each number leads to its run's answer, as stems.stet leaves it.
internal spec fn Router.holds(self, runs: Runs) -> Bool {
  every digits: List<u8> {
    if is_number(digits) {
      @trie.look_up(bits_for(digits)) is some(entry) and stems.is_marked(runs, digits, entry)
    }
  }
}

proof fn reach_is_ignored(entry: Entry, plain: Entry) {
  require layout.differ_only_in_reach(entry, plain)
  claim layout.line_if_any(entry) == layout.line_if_any(plain)
  claim layout.verdict_of(entry) == layout.verdict_of(plain)
}

proof fn gives_advice(routes: [Route], digits: [u8], size: Length, entry: Entry, plain: Entry) {
  require are_good(routes), is_number(digits), size == digits.size
  require gives_longest_match(routes, digits, plain), layout.differ_only_in_reach(entry, plain)
  require (size < layout.reach_of(entry)) == rules.can_go_on(routes, digits)
  claim is_right_advice(routes, digits, advice_from(entry, size))

  reach_is_ignored(entry, plain)
}

proof fn serves_number(router: Router, runs: Runs, routes: [Route], digits: [u8], dialled: Number) {
  require router.holds(runs), runs.come_from(routes), is_number(digits)
  require dialled.bits == bits_for(digits), dialled.size() == digits.size
  claim is_longest_match(routes, digits, line_in(router.trie, dialled))
  claim is_right_advice(routes, digits, advice_in(router.trie, dialled))

  plain = runs.answer_at(number.key_for(digits))
  entry = router.trie.look_up(dialled.bits) else 0
  reach_is_ignored(entry, plain)
  going_on.runs_say_more(routes, runs, digits)
  gives_advice(routes, digits, dialled.size(), entry, plain)
}

internal proof fn follows_routes(router: Router, runs: Runs, routes: [Route]) {
  require router.holds(runs), runs.come_from(routes)
  claim router.follows(routes)

  prove every digits: List<u8> {
    if Number.parse(digits) is some(dialled) {
      is_longest_match(routes, digits, router.route(dialled))
        and is_right_advice(routes, digits, router.advise(dialled))
    }
  } by {
    if Number.parse(digits) is some(parsed) { serves_number(router, runs, routes, digits, parsed) }
  }
}
