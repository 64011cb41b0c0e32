// Builds tables close to the 8 GiB that an entry can address, and plans some that are far beyond
// it. It needs that much memory, so it isn't in test/.

import callrouter { Line, Number, Route, Router, TooLarge, max_table_bytes }

// The digits 0 to 4 have the longest codes, so each of these prefixes takes all 60 bits.
fn deepest_routes(count: Size, varying_digits: Size) -> List<Route> {
  List.filled_by(count, i => Route {
    prefix: i.to_radix(5, varying_digits).pad_end(15, '0'),
    line: Line(i),
  })
}

fn expect_line(router: Router, digits: Str, expected: Line?) {
  number = Number.parse(digits) else panic("can't parse {digits}")
  var batch: [Line?; 1] = [none]
  router.route_all([number], edit batch)
  if router.route(number) != expected or batch[0] != expected { panic("{digits} was misrouted") }
}

fn build_nearly_the_most() {
  routes = deepest_routes(15_625, 6)
  start = Clock.monotonic()
  router = callrouter.compile(routes, max_table_bytes)
  Console.print("built {router.bytes().with_commas()} bytes in {Clock.monotonic() - start}")
  if router.bytes() < max_table_bytes / 10 * 9 { panic("the tables aren't near the limit") }

  for route in routes {
    expect_line(router, route.prefix, route.line)
    expect_line(router, route.prefix[..14], none)
    expect_line(router, "{route.prefix[..14]}1", none)
  }
}

// Every digit on the way to these bars is a dead end, which is the most that marking has to undo.
fn bar_nearly_the_most() {
  bars = deepest_routes(15_625, 6).map(route => Route.bar(route.prefix))
  start = Clock.monotonic()
  router = callrouter.compile(bars, max_table_bytes)
  Console.print("barred in {router.bytes().with_commas()} bytes in {Clock.monotonic() - start}")

  for bar in bars {
    expect_line(router, bar.prefix, none)
    for size in 0..=15 {
      digits = bar.prefix[..size]
      advice = router.advise(Number.parse(digits) else panic("can't parse {digits}"))
      if advice != if size == 15 { :barred } else { :vacant } { panic("{digits} got {advice}") }
    }
  }
}

fn refuse_far_too_much() {
  routes = deepest_routes(300_000, 8)
  start = Clock.monotonic()
  _ = callrouter.compile(routes, Int.max_value()) catch TooLarge(refusal) {
    return Console.print("refused in {Clock.monotonic() - start}: {refusal}")
  }

  panic("tables that can't be addressed were built")
}

fn main() {
  build_nearly_the_most()
  bar_nearly_the_most()
  refuse_far_too_much()
}
