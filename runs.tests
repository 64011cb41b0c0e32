import ./plain { Run }
import ./model { FewLines, Sketch, numbers_near, routes_of, sketched_routes, slow_scan }
import ./number { Number }

fn runs_of(routes: [Route]) -> List<Run> {
  runs = flatten(routes)
  List.filled_by(runs.starts.size, i => Run {
    start: runs.starts[i],
    to: layout.verdict_of(runs.answers[i]),
  })
}

fn any_length(line: Line) -> Verdict { :routed(Destination { line, shortest: 0, longest: 15 }) }

test "a longer prefix interrupts the one around it" {
  expect runs_of(routes_of([("56", 2), ("5", 1)])) == [
    Run { start: 0, to: :unmatched },
    Run { start: 0b011_000 << 54, to: any_length(1) },
    Run { start: 0b011_100 << 54, to: any_length(2) },
    Run { start: 0b011_101 << 54, to: any_length(1) },
    Run { start: 0b100_000 << 54, to: :unmatched },
  ]
}

test "routes that change no answer leave no trace" {
  expect runs_of([]) == [Run { start: 0, to: :unmatched }]
  expect runs_of(routes_of([("", 4), ("12", 4), ("999", 4)]))
    == [Run { start: 0, to: any_length(4) }]
  expect runs_of(routes_of([("7", 1), ("7", 1)])) == runs_of(routes_of([("7", 1)]))
}

test "a failure says which routes are at fault" {
  expect flatten(routes_of([("1", 1), ("1x", 2)])) fails :not_a_prefix(1)
  expect flatten(routes_of([("1234567890123456", 1)])) fails :not_a_prefix(0)
  expect flatten(routes_of([("12", 1), ("123", 1), ("1", 2), ("12", 2)])) fails :conflict(0, 3)
  expect flatten(routes_of([("", 1), ("", 2)])) fails :conflict(0, 1)
}

test "a number's run has the slow scan's answer" (sketches: List<Sketch>) {
  routes = sketched_routes(sketches.first_items(12), 15)
  runs = runs_of(routes)
  for digits in routes.flat_map(route => numbers_near(route.prefix)) {
    number = Number.parse(digits) else panic("not a number")
    run = runs.last_where(run => run.start <= number.key()) else panic("no run")
    line: Line? = if run.to is :routed(to) { to.line } else { none }
    expect line == slow_scan(routes, digits)
  }
}

test "every prefix of the longest number can be a route at once" {
  digit = each("0", "9")
  routes = List.filled_by(16, size => Route { prefix: digit.repeat(size), line: Line(size) })
  expect runs_of(routes) == plain.flatten(routes)
}

// Sketched routes are all different, so these are drawn from few prefixes, and some are bad.
const prefixes: List<Text> = [
  "", "0", "00", "09", "1", "4", "49", "5", "50", "9", "99", "999", "9x",
]

// What the entries of a list can differ in, besides their prefixes.
type Variety = lines | lengths | bars | any_mix_of_line_and_mark

data Drawn { at: u8, line: FewLines, line_if_any: FewLines?, kind: u8, is_bar: Bool }

const length_pairs = [(0, 15), (0, 15), (0, 3), (3, 3), (3, 15), (2, 2), (4, 3)]

fn Drawn.route(self, variety: Variety) -> Route {
  prefix = prefixes[@at % prefixes.size]
  lengths = length_pairs[@kind % length_pairs.size]
  longest = [15, 15, 3, 2][@kind % 4]
  match variety {
    :lines => Route { prefix, line: @line }
    :lengths => Route { prefix, line: 1, shortest: lengths.0, longest: lengths.1 }
    :bars => Route { prefix, line: if @is_bar { none } else { 1 }, longest, is_bar: @is_bar }
    :any_mix_of_line_and_mark => Route { prefix, line: @line_if_any, longest, is_bar: @is_bar }
  }
}

fn expect_same_as_plain(routes: [Route]) {
  expected = plain.flatten(routes) catch problem {
    expect flatten(routes) fails found and found == problem
    return
  }

  expect runs_of(routes) == expected
}

test "the runs, or the routes at fault, are the plain version's" (drawn: List<Drawn>) {
  for variety in Variety.all {
    expect_same_as_plain(drawn.map(entry => entry.route(variety)))
  }
}

test "the first bad prefix is reported, whichever chunks have them" {
  var routes = List.filled(2 * routes_per_chunk + 1, Route { prefix: "1", line: 1 })
  first = each(routes_per_chunk - 1, routes_per_chunk)
  routes[first].prefix = "x"
  routes[routes.size - 1].prefix = "y"
  expect flatten(routes) fails :not_a_prefix(at) and at == first
}
