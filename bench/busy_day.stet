// Times an exchange's busy day: ten times over, it changes a few hundred of 300,000 routes,
// compiles them, and then parses and routes twenty million numbers, half singly and half in
// batches.
//
// The totals go to standard output and the times to the log, so two builds' answers can be
// compared.

import callrouter { Line, Number, Route, Router }
import random { Rng }

const rounds = 10
const call_count = 20_000_000
const batch_size = 4000
const budget_bytes = 256 << 20
const line_count = 400
const changes_per_round = 300
const services: List<Text> = ["112", "118", "123", "1471"]

type Exchange { areas: List<Text>, abroad: List<Text>, ported: List<Text>, routes: List<Route> }

// The digits of every call, end to end, and how many of them each call has.
type Calls { digits: List<u8>, sizes: List<u8> }

type Totals { line_sum: Int = 0, unrouted: Int = 0 }

fn padded(edit rng: Rng, stem: Str, size: Size) -> Text {
  var digits: Text = stem
  while digits.size < size { digits.push('0' + u8(rng.below(10))) }
  digits
}

fn pick(edit rng: Rng, choices: [Text]) -> Text { choices[rng.below(choices.size)] }

// Returns `count` different prefixes, each of which extends one of the stems.
fn prefixes(
  edit rng: Rng,
  count: Size,
  stems: [Text],
  shortest: Size,
  longest: Size,
) -> List<Text> {
  var found = Set<Text>()
  while found.size < count {
    stem = pick(edit rng, stems)
    size = rng.between(shortest, longest)
    found.add(padded(edit rng, stem, size))
  }

  found.keys()
}

fn made_up_exchange(edit rng: Rng) -> Exchange {
  areas = prefixes(edit rng, 300, ["2", "3", "4", "5", "6", "7", "8", "9"], 3, 3)
  blocks = prefixes(edit rng, 250_000, areas, 6, 7)
  abroad = prefixes(edit rng, 40_000, ["00"], 4, 11)
  ported = prefixes(edit rng, 10_000, areas, 10, 10)

  var routes = List<Route>()
  for prefix in services + areas + blocks + abroad + ported {
    routes.push(Route { prefix, line: Line(rng.below(line_count)) })
  }

  rng.shuffle(edit routes)
  Exchange { areas, abroad, ported, routes }
}

fn made_up_number(edit rng: Rng, exchange: Exchange) -> Text {
  (stem, size) = match rng.below(100) {
    0..=9 => (pick(edit rng, exchange.abroad), rng.between(11, 15))
    10 => (pick(edit rng, services), 0)
    11..=13 => (pick(edit rng, ["13", "15", "17", "19"]), 10)  // These have no route.
    14..=16 => (pick(edit rng, exchange.ported), 10)
    else => (pick(edit rng, exchange.areas), 10)
  }

  padded(edit rng, stem, size)
}

fn made_up_calls(edit rng: Rng, exchange: Exchange, count: Size) -> Calls {
  var calls = Calls { digits: [], sizes: [] }
  for _ in 0..count {
    number = made_up_number(edit rng, exchange)
    calls.digits.extend(number)
    calls.sizes.push(u8(number.size))
  }

  calls
}

fn Totals.add(edit self, line: Line?) {
  @line_sum += line else 0
  @unrouted += Int(line is none)
}

fn route_singly(router: Router, calls: Calls) -> Totals {
  var totals = Totals {}, at = 0
  for size in calls.sizes {
    number = Number.parse(calls.digits[at..at + size]) else panic("not a number")
    totals.add(router.route(number))
    at += size
  }

  totals
}

fn route_in_batches(router: Router, calls: Calls) -> Totals {
  var totals = Totals {}, at = 0
  var numbers = List<Number>(), lines = List<Line?>.filled(batch_size, none)
  for sizes in calls.sizes.chunks(batch_size) {
    numbers.clear()
    for size in sizes {
      numbers.push(Number.parse(calls.digits[at..at + size]) else panic("not a number"))
      at += size
    }

    router.route_all(numbers, edit lines[..numbers.size])
    for line in lines[..numbers.size] { totals.add(line) }
  }

  totals
}

fn timed<T, E>(edit total: Duration, work: fn() -> T fails E) -> T fails E {
  start = Clock.monotonic()
  result = work()
  total += Clock.monotonic() - start
  result
}

fn main() {
  var rng = random.new(1)
  var exchange = made_up_exchange(edit rng)
  single_calls = made_up_calls(edit rng, exchange, call_count / 2)
  batch_calls = made_up_calls(edit rng, exchange, call_count / 2)

  var compiling = 0s, singly = 0s, in_batches = 0s, table_bytes = 0
  for _ in 0..rounds {
    for _ in 0..changes_per_round {
      exchange.routes[rng.below(exchange.routes.size)].line = Line(rng.below(line_count))
    }

    router = timed(edit compiling, () => callrouter.compile(exchange.routes, budget_bytes))
    table_bytes = router.bytes()
    for totals in [
      timed(edit singly, () => route_singly(router, single_calls)),
      timed(edit in_batches, () => route_in_batches(router, batch_calls)),
    ] {
      Console.print("lines add up to {totals.line_sum}, and {totals.unrouted} calls had no route")
    }
  }

  Log.line(
    "compiling {compiling.ms()} ms, singly {singly.ms()} ms, in batches {in_batches.ms()} ms"
  )
  Log.line("in all {(compiling + singly + in_batches).ms()} ms, with tables of {table_bytes} bytes")
}
