// Promises to those who dial, each about a harm that must never happen. They're proved of any
// router that follows its routes, as `compile` claims of its result. Nothing here is compiled.

import ./number { Number, is_number }
import ./router { Router }
import ./rules { are_good, can_go_on, is_barred, is_best, is_complete, is_right_advice }
import ./runs { Route }

// Whoever is partway through a complete number is always given time for the next digit.
pub proof fn nobody_is_cut_off(router: Router, routes: [Route], so_far: [u8], whole: [u8]) {
  require router.follows(routes), is_complete(routes, whole)
  require so_far.is_prefix_of(whole), so_far.size < whole.size
  claim Number.parse(so_far) is some(dialled)
    and router.advise(dialled) is :wait | :connect_or_wait(_)

  prove is_number(so_far) and can_go_on(routes, so_far)
}

// Whoever has dialled digits that no more could complete is never asked for another.
pub proof fn nobody_waits_in_vain(router: Router, routes: [Route], so_far: [u8]) {
  require router.follows(routes), not can_go_on(routes, so_far)
  claim if Number.parse(so_far) is some(dialled) {
    router.advise(dialled) is :connect(_) | :too_long | :vacant | :barred
  }
}

// A barred number never gets a line. It's announced at once, unless it leads to a complete one.
pub proof fn no_bar_is_passed(router: Router, routes: [Route], digits: [u8]) {
  require router.follows(routes), are_good(routes), is_barred(routes, digits)
  claim if Number.parse(digits) is some(dialled) {
    router.route(dialled) is none
      and router.advise(dialled) == if can_go_on(routes, digits) { :wait } else { :barred }
  }
}

// Nobody is told that digits are barred unless the list says so outright: however they went on to
// 15 digits, the longest match would have the mark of a bar.
pub proof fn nothing_is_barred_by_accident(
  router: Router,
  routes: [Route],
  so_far: [u8],
  whole: [u8],
) {
  require router.follows(routes), are_good(routes)
  require Number.parse(so_far) is some(dialled) and router.advise(dialled) is :barred
  require is_number(whole), whole.size == 15, so_far.is_prefix_of(whole)
  claim any best in routes { best.is_bar and is_best(routes, whole, best) }

  prove is_number(so_far) and is_right_advice(routes, so_far, :barred)

  if routes.find_where(best => not best.is_bar and is_best(routes, whole, best)) is some(at) {
    route_is_ahead_or_passed(routes, so_far, whole, at)
  }
}

// The route of a number of 15 digits completes its beginning of the route's longest length. Digits
// on the way there can go on, and any after it have that route.
proof fn route_is_ahead_or_passed(routes: [Route], so_far: [u8], whole: [u8], at: Int) {
  require are_good(routes), is_number(whole), whole.size == 15, so_far.is_prefix_of(whole)
  require 0 <= at < routes.size, not routes[at].is_bar, is_best(routes, whole, routes[at])
  claim can_go_on(routes, so_far)
    or (routes[at].longest <= so_far.size and is_best(routes, so_far, routes[at]))

  longest = whole[..routes[at].longest]
  prove is_best(routes, longest, routes[at])
}

// Nobody is told that they've dialled too many digits unless their route allows fewer.
pub proof fn too_long_is_too_many(router: Router, routes: [Route], digits: [u8], best: Route) {
  require router.follows(routes), are_good(routes)
  require routes.has(best), is_best(routes, digits, best)
  claim if Number.parse(digits) is some(dialled) and router.advise(dialled) is :too_long {
    not best.is_bar and digits.size > best.longest
  }
}
