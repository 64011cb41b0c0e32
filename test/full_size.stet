// Compiles 300,000 made-up prefixes and routes twenty million numbers, checks the answers, and
// prints how long each part took.

import callrouter { Line, Number, Route, Router }
import random { Rng }

const route_count = 300_000
const call_count = 20_000_000
const number_size = 11
const budget_bytes = 256 << 20

// The calls are made up a batch at a time, and nearly all of them are different.
const batch_size = 100_000

// Most prefixes are blocks of six or seven digits, inside a few short area codes.
const prefix_sizes = [3, 4, 5, 5, 6, 6, 6, 6, 7, 7, 7, 7, 7, 7, 8, 8]

fn random_digits(edit rng: Rng, size: Size) -> Text { rng.below(10.pow(size)).zero_pad(size) }

fn made_up_lines(edit rng: Rng) -> Map<Text, Line> {
  var lines = Map<Text, Line>()
  while lines.size < route_count {
    prefix = random_digits(edit rng, prefix_sizes[rng.below(prefix_sizes.size)])

    // No prefix starts with 0, so some calls have no route.
    if prefix[0] != '0' { lines[prefix] = Line(rng.below(5000)) }
  }

  lines
}

// Half of the calls go to a prefix that's in the table, since few random ones reach a long prefix.
fn made_up_number(edit rng: Rng, routes: [Route]) -> Text {
  prefix = if rng.below(2) == 0 { routes[rng.below(routes.size)].prefix[..] } else { "" }
  "{prefix}{random_digits(edit rng, number_size - prefix.size)}"
}

// A scan of every route would take too long, so this tries each of the number's prefixes instead.
fn longest_match(lines: Map<Text, Line>, digits: Str) -> Line? {
  for size in reverse 0..=digits.size {
    if lines.get(digits[..size]) is some(line) { return line }
  }

  none
}

fn check_answers(lines: Map<Text, Line>, dialled: [Text], answers: [Line?]) {
  for i, digits in dialled {
    if answers[i] != longest_match(lines, digits) { panic("{digits} was misrouted") }
  }
}

fn timed(edit total: Duration, work: fn()) {
  start = Clock.monotonic()
  work()
  total += Clock.monotonic() - start
}

fn route_calls(edit rng: Rng, router: Router, routes: [Route], lines: Map<Text, Line>) {
  var parsing = 0s, routing = 0s, batch_routing = 0s, unrouted = 0
  var numbers = List<Number>(), answers = List<Line?>.filled(batch_size, none)
  for _ in 0..call_count / batch_size {
    dialled = List.filled_by(batch_size, _ => made_up_number(edit rng, routes))
    numbers.clear()
    timed(edit parsing, () => {
      for digits in dialled {
        numbers.push(Number.parse(digits) else panic("can't parse {digits}"))
      }
    })

    timed(edit routing, () => {
      for i, number in numbers { answers[i] = router.route(number) }
    })

    check_answers(lines, dialled, answers)
    answers.fill(none)
    timed(edit batch_routing, () => router.route_all(numbers, edit answers))
    check_answers(lines, dialled, answers)
    unrouted += answers.count(answer => answer is none)
  }

  Console.print("parsed {call_count.with_commas()} numbers in {parsing}")
  Console.print("routed them one at a time in {routing}, and in batches in {batch_routing}")
  Console.print("{unrouted.with_commas()} had no route")
}

fn main() {
  var rng = random.new(1)
  lines = made_up_lines(edit rng)
  routes = lines.map((prefix, line) => Route { prefix, line })

  start = Clock.monotonic()
  plan = callrouter.plan(routes)
  Console.print("planned {routes.size.with_commas()} routes in {Clock.monotonic() - start}")

  build_start = Clock.monotonic()
  router = plan.build(budget_bytes)
  Console.print("built {router.bytes().with_commas()} bytes in {Clock.monotonic() - build_start}")
  if router.bytes() != plan.bytes() { panic("the plan predicted {plan.bytes()} bytes") }

  route_calls(edit rng, router, routes, lines)
}
