import ./model { Sketch, numbers_near, routes_of, sketched_routes, slow_scan }
import ./number { Number }

test "a longer prefix interrupts the one around it" {
  expect flatten(routes_of([("56", 2), ("5", 1)])) == [
    Run { start: 0, line: none },
    Run { start: 0b011_000 << 54, line: 1 },
    Run { start: 0b011_100 << 54, line: 2 },
    Run { start: 0b011_101 << 54, line: 1 },
    Run { start: 0b100_000 << 54, line: none },
  ]
}

test "routes that change no answer leave no trace" {
  expect flatten([]) == [Run { start: 0, line: none }]
  expect flatten(routes_of([("", 4), ("12", 4), ("999", 4)])) == [Run { start: 0, line: 4 }]
  expect flatten(routes_of([("7", 1), ("7", 1)])) == flatten(routes_of([("7", 1)]))
}

test "a failure says which routes are at fault" {
  expect flatten(routes_of([("1", 1), ("1x", 2)])) fails :not_a_prefix(1)
  expect flatten(routes_of([("1234567890123456", 1)])) fails :not_a_prefix(0)
  expect flatten(routes_of([("12", 1), ("123", 1), ("1", 2), ("12", 2)])) fails :conflict(0, 3)
  expect flatten(routes_of([("", 1), ("", 2)])) fails :conflict(0, 1)
}

test "a number's run has the slow scan's answer" (sketches: List<Sketch>) {
  routes = sketched_routes(sketches.first_items(12), 15)
  runs = flatten(routes)
  for digits in routes.flat_map(route => numbers_near(route.prefix)) {
    number = Number.parse(digits) else panic("not a number")
    run = runs.last_where(run => run.start <= number.key()) else panic("no run")
    expect run.line == slow_scan(routes, digits)
  }
}
