// Compiles 300,000 made-up routes with a mix of lengths, asks about two million numbers after every
// digit, and checks each answer by a plain search. Then it bars a third of the prefixes, and does
// the same with half a million.

import callrouter { Advice, Line, Number, Route, Router }
import random { Rng }

const route_count = 300_000
const call_count = 2_000_000
const call_count_with_bars = 500_000
const batch_size = 10_000
const budget_bytes = 256 << 20

type Directory {
  routes: Map<Text, Route>,
  unfinished: Set<Text>,  // The digits that some longer prefix starts with.
}

fn padded(edit rng: Rng, stem: Str, size: Size) -> Text {
  var digits: Text = stem
  while digits.size < size { digits.push('0' + u8(rng.below(10))) }
  digits
}

fn made_up_route(edit rng: Rng) -> Route {
  area = "{rng.between(200, 799)}"
  (stem, size, shortest, longest) = match rng.below(10_000) {
    0..=1 => ("1", 3, 3, 3)  // Service codes, some of which begin others.
    2..=19 => ("1", 5, 5, 6)
    20..=29 => (area[..], 3, 7, 7)
    30..=49 => (area[..], 5, 0, 15)
    50..=1499 => ("00", rng.between(5, 10), rng.between(8, 11), 15)
    1500..=1699 => (area[..], 10, 10, 10)  // Single numbers, which may be too long for their area.
    1700..=2999 => (area[..], rng.between(6, 7), 8, 8)
    else => (area[..], rng.between(6, 7), 10, 10)
  }

  Route { prefix: padded(edit rng, stem, size), line: Line(rng.below(400)), shortest, longest }
}

fn made_up_directory(edit rng: Rng) -> Directory {
  var directory = Directory { routes: Map(), unfinished: Set() }
  while directory.routes.size < route_count {
    route = made_up_route(edit rng)
    for size in 0..route.prefix.size { directory.unfinished.add(route.prefix[..size]) }
    directory.routes[route.prefix] = route
  }

  directory
}

// One number in five has a wrong digit, and one in five goes on for too long.
fn made_up_number(edit rng: Rng, routes: [Route]) -> Text {
  route = routes[rng.below(routes.size)]
  number = padded(edit rng, route.prefix, rng.between(route.shortest, route.longest))
  match rng.below(5) {
    0 => {
      at = rng.below(number.size)
      "{number[..at]}{rng.below(10)}{number[at + 1..]}"
    }
    1 => padded(edit rng, number, rng.between(number.size, 15))
    else => number
  }
}

// What the longest matching prefix says.
data Match { is_bar: Bool, line: Line?, shortest: Int, longest: Int }

// `before` is the match for these digits without their last.
fn Directory.longest_match(self, digits: Str, before: Match?) -> Match? {
  route = @routes.get(digits) else return before
  Match { is_bar: route.is_bar, line: route.line, shortest: route.shortest, longest: route.longest }
}

fn is_complete(size: Int, best: Match?) -> Bool {
  best is some(route) and not route.is_bar and route.shortest <= size <= route.longest
}

fn Directory.has_longer_complete(self, digits: Str, best: Match?) -> Bool {
  decreases max(15 - digits.size, 0)

  if digits.size >= 15 { return false }
  if not @unfinished.has(digits) {
    return any size in digits.size + 1..16 { is_complete(size, best) }
  }

  for digit in 0..10 {
    longer = "{digits}{digit}"
    next = @longest_match(longer, best)
    if is_complete(longer.size, next) or @has_longer_complete(longer, next) { return true }
  }

  false
}

fn Directory.advice(self, digits: Str, best: Match?) -> Advice {
  match (best?.line, is_complete(digits.size, best), @has_longer_complete(digits, best)) {
    (some(line), true, false) => :connect(line)
    (some(line), true, true) => :connect_or_wait(line)
    (_, _, true) => :wait
    (_, _, false) => match best {
      some(route) if route.is_bar or digits.size < route.shortest => :barred
      some(_) => :too_long
      none => :vacant
    }
  }
}

fn ask_after_every_digit(router: Router, dialled: [Text], edit answers: List<Advice>) {
  answers.clear()
  for digits in dialled {
    for size in 0..=digits.size {
      answers.push(router.advise(Number.parse(digits[..size]) else panic("can't parse {digits}")))
    }
  }
}

fn check_answers(directory: Directory, dialled: [Text], answers: [Advice]) {
  var at = 0
  for digits in dialled {
    var best: Match? = none
    for size in 0..=digits.size {
      best = directory.longest_match(digits[..size], best)
      expected = directory.advice(digits[..size], best)
      if answers[at] != expected { panic("{digits[..size]} got {answers[at]}, not {expected}") }
      at += 1
    }
  }
}

fn kind_of(advice: Advice) -> Int {
  match advice {
    :connect(_) => 0
    :connect_or_wait(_) => 1
    :wait => 2
    :too_long => 3
    :vacant => 4
    :barred => 5
  }
}

// Returns how many times each kind of answer came.
fn check_calls(edit rng: Rng, directory: Directory, calls: Size) -> [Int; 6] {
  routes = directory.routes.values()

  start = Clock.monotonic()
  router = callrouter.compile(routes, budget_bytes)
  Console.print("compiled {router.bytes().with_commas()} bytes in {Clock.monotonic() - start}")
  if router.bytes() != callrouter.plan(routes).bytes() { panic("the plan was for another size") }

  var answers = List<Advice>(), counts = [0; 6], asking = 0s
  for _ in 0..calls / batch_size {
    dialled = List.filled_by(batch_size, _ => made_up_number(edit rng, routes))
    batch_start = Clock.monotonic()
    ask_after_every_digit(router, dialled, edit answers)
    asking += Clock.monotonic() - batch_start

    check_answers(directory, dialled, answers)
    for answer in answers { counts[kind_of(answer)] += 1 }
  }

  Console.print("parsed and answered {counts.sum().with_commas()} questions in {asking}")
  Console.print("connect, connect or wait, wait, too long, vacant and barred came {counts} times")
  counts
}

fn expect_plenty(counts: [Int]) {
  if counts.any(count => count < 100_000) { panic("one kind of answer was hardly tested") }
}

fn main() {
  var rng = random.new(1)
  var directory = made_up_directory(edit rng)
  without_bars = check_calls(edit rng, directory, call_count)
  expect_plenty(without_bars[..5])

  for prefix in directory.routes.keys() {
    if rng.below(3) == 0 { directory.routes[prefix] = Route.bar(prefix) }
  }

  expect_plenty(check_calls(edit rng, directory, call_count_with_bars))
}
