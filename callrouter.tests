// Tests the package as its callers see it. The slow models and most of the inputs are in
// model.tests.

import bytes { Bytes }
import codec
import json { Json }
import random
import sim
import ./model {
  Sketch, bars_on, least_bytes_by_search, numbers_near, routes_of, routes_with_lengths,
  sketched_routes, slow_advice, slow_scan, with_drawn_bars, with_drawn_lengths,
  with_lines_for_lengths,
}

// --- Helpers -------------------------------------------------------------------------------------

fn number_of(digits: Str) -> Number { Number.parse(digits) else panic("not a number") }

fn dial(router: Router, digits: Str) -> Line? { router.route(number_of(digits)) }

fn dial_all(router: Router, numbers: [Text]) -> List<Line?> {
  var lines = List<Line?>.filled(numbers.size, 12345)  // No test routes to this line.
  router.route_all(numbers.map(digits => number_of(digits)), edit lines)
  lines
}

fn bytes_for(routes: [Route]) -> Int { compile(routes, 1 << 20).bytes() }

// Routes the numbers singly and in a batch.
fn expect_line(router: Router, expected: Line?, numbers: [Text]) {
  for digits in numbers { expect (digits, dial(router, digits)) == (digits, expected) }
  expect dial_all(router, numbers) == List.filled(numbers.size, expected)
}

fn expect_advice(router: Router, expected: Advice, dialled: [Str]) {
  for digits in dialled {
    expect (digits, router.advise(number_of(digits))) == (digits, expected)
  }
}

fn expect_barred(router: Router, numbers: [Text]) {
  expect_line(router, none, numbers)
  for digits in numbers { expect_advice(router, :barred, [digits]) }
}

// Also expects the tables to fit, exactly, in the space that was planned.
fn expect_same_as_slow_scan(routes: [Route], numbers: [Text]) {
  planned = plan(routes).bytes()
  router = compile(routes, planned)
  expect router.bytes() == planned

  expected = numbers.map(digits => slow_scan(routes, digits))
  for i, digits in numbers { expect dial(router, digits) == expected[i] }
  expect dial_all(router, numbers) == expected
}

// Asks after every digit of each number.
fn expect_same_as_slow_advice(routes: [Route], numbers: [Text]) {
  router = compile(routes, max_table_bytes)
  dialled =
    Set.of(numbers.flat_map(digits => List.filled_by(digits.size + 1, n => copy digits[..n])))
  for digits in dialled {
    expect_advice(router, slow_advice(routes, digits), [digits])
    expect dial(router, digits) == slow_scan(routes, digits)
  }
}

fn town_routes() -> List<Route> {
  routes_with_lengths([("112", 9, 3, 3), ("2", 1, 7, 7), ("271", 7, 4, 4), ("00", 5, 8, 15)])
}

// Bars each of a stem's ten extensions, from 0 to 9.
fn bars_under(stem: Str) -> List<Route> { List.filled_by(10, n => Route.bar("{stem}{n}")) }

// How a program that imports the package would save its routes.
data RouteFile is Json, Bytes { routes: List<Route> }

fn load(entries: Str) -> List<Route> { json.decode<RouteFile>("\{\"routes\":[{entries}]}").routes }

fn load_bytes(hex: Str) -> List<Route> {
  saved = codec.from_hex(hex) else panic("not hex")
  bytes.try_decode<RouteFile>(saved)?.routes else panic("not a file of routes")
}

fn routes_to_save() -> List<Route> {
  routes_of([("112", 9)]) + [Route.bar("900")] + routes_with_lengths([("9", 3, 10, 10)])
}

// --- Routing -------------------------------------------------------------------------------------

test "the longest matching prefix wins" {
  router = compile(routes_of([("44", 1), ("4420", 2), ("44207946", 3), ("112", 0)]), 16 << 10)
  expect dial(router, "441632960000") == 1
  expect dial(router, "442080000000") == 2
  expect dial(router, "442079460000") == 3
  expect dial(router, "112") == 0
  expect dial(router, "5550100") is none
}

test "a number doesn't match a prefix that's longer than it is" {
  router = compile(routes_of([("1", 1), ("100", 2)]), 4096)
  expect dial(router, "10") == 1 and dial(router, "100") == 2 and dial(router, "") is none
}

test "no routes, or a default route alone, need no tables" {
  expect dial(compile([], 0), "123") is none
  expect dial(compile(routes_of([("", 524_286)]), 0), each("", "123")) == 524_286
}

test "routing ignores lengths" {
  router = compile(town_routes(), 304)
  numbers: List<Text> = ["2", "2718281", "11"]
  expect numbers.map(digits => dial(router, digits)) == [1, 7, none]
  expect dial_all(router, numbers) == [1, 7, none]
}

test "a batch may end anywhere in a block, and needs no tables for a default route" {
  routes = each(routes_of([("1", 1), ("12", 2), ("255", 3), ("513", 4)]), routes_of([("", 5)]), [])
  size = each(0, 1, 255, 256, 257, 514)
  expect_same_as_slow_scan(routes, List.filled_by(size, n => "{n}"))
}

test "prefixes of 15 digits, at both ends of the keys and in the longest codes" {
  prefix = each("000000000000000", "444444444444444", "999999999999999", "123456789012345")
  expect_same_as_slow_scan(routes_of([(prefix, 1), (prefix[..14], 2)]), numbers_near(prefix))
}

test "every number gets the slow scan's line, without bars and with them" (
  sketches: List<Sketch>,
  are_bars: List<Bool>,
) {
  routes = sketched_routes(sketches.first_items(12), 8)
  numbers = routes.flat_map(route => numbers_near(route.prefix))
  expect_same_as_slow_scan(routes, numbers)
  expect_same_as_slow_scan(with_drawn_bars(routes, are_bars), numbers)
}

// --- Advice while dialling -----------------------------------------------------------------------

test "a service code, two fixed lengths and an open one get every answer but barred" {
  router = compile(town_routes(), 304)
  expect_advice(router, :wait, ["", "0", "1", "11", "2", "27", "271", "272828", "0044123"])
  expect_advice(router, :connect(9), ["112"])
  expect_advice(router, :connect(7), ["2718"])
  expect_advice(router, :connect(1), ["2728281"])
  expect_advice(router, :connect(5), ["004412345678901"])
  expect_advice(router, :connect_or_wait(5), ["00441234", "00441234567890"])
  expect_advice(router, :too_long, ["1123", "27182", "2718281", "27282811"])
  expect_advice(router, :vacant, ["3", "01", "113"])
}

test "digits that are too long for their own route wait if they lead to another" {
  router = compile(routes_with_lengths([("1", 1, 1, 1), ("1234", 2, 4, 4)]), 4096)
  expect_advice(router, :connect_or_wait(1), ["1"])
  expect_advice(router, :wait, ["12", "123"])
  expect_advice(router, :connect(2), ["1234"])
  expect_advice(router, :too_long, ["10", "13", "120", "1235"])
}

test "a default route may complete only the empty number" {
  router = compile(routes_with_lengths([("", 4, 0, 0), ("112", 9, 3, 3)]), 4096)
  expect router.bytes() == 192
  expect_advice(router, :connect_or_wait(4), [""])
  expect_advice(router, :wait, ["1", "11"])
  expect_advice(router, :connect(9), ["112"])
  expect_advice(router, :too_long, ["5", "113"])
  expect_line(router, 4, ["5"])
}

test "with no lengths, only 15 digits are connected for good" {
  router = compile(routes_of([("2", 1), ("271", 7)]), 160)
  expect_advice(router, :wait, [""])
  expect_advice(router, :connect_or_wait(1), ["2", "27"])
  expect_advice(router, :connect(7), ["271828182845904"])
  expect_advice(router, :vacant, ["3"])

  nines = compile(routes_of([("999999999999999", 65_535)]), 393_216)
  expect_advice(nines, :wait, ["99999999999999"])
  expect_advice(nines, :connect(65_535), ["999999999999999"])
  expect_advice(nines, :vacant, ["99999999999990"])
}

test "a router with no tables gives advice too" {
  router = compile(routes_with_lengths([("", 4, 7, 7)]), 0)
  expect_advice(router, :wait, ["", "555123"])
  expect_advice(router, :connect(4), ["5551234"])
  expect_advice(router, :too_long, ["55512345"])
  expect_advice(compile([], 0), :vacant, ["", "5"])
  expect_advice(compile(routes_with_lengths([("", 524_286, 0, 0)]), 0), :connect(524_286), [""])
}

test "a route that its ten extensions hide keeps nobody waiting" {
  extensions = List.filled_by(10, n => Route { prefix: "4{n}", line: 2, shortest: 2, longest: 2 })
  router = compile(routes_with_lengths([("4", 1, 5, 9)]) + extensions, 4096)
  expect_advice(router, :wait, ["", "4"])
  expect_advice(router, :connect(2), ["40", "49"])
  expect_advice(router, :too_long, ["400", "49999"])
}

test "every step toward a route or a bar of 15 digits gets the slow search's advice" {
  prefix = each("000000000000000", "444444444444444", "999999999999999", "168368168368168")
  nested = routes_with_lengths([(prefix, 1, 15, 15), (prefix[..each(0, 7, 14)], 2, 0, 14)])
  routes = each(
    copy nested[..1],
    nested,
    with_drawn_bars(nested, [true, false]),
    with_drawn_bars(nested, [false, true]),
  )

  numbers = List.filled_by(16, size => numbers_near(prefix[..size])).flat_map(near => near)
  expect_same_as_slow_advice(routes, numbers)
}

test "every digit gets the slow search's advice, without bars and with them" (
  sketches: List<Sketch>,
  drawn: List<(u8, u8)>,
  are_bars: List<Bool>,
) {
  routes = with_drawn_lengths(sketched_routes(sketches.first_items(8), 8), drawn)
  numbers = routes.flat_map(route => numbers_near(route.prefix))
  expect_same_as_slow_advice(routes, numbers)
  expect_same_as_slow_advice(with_drawn_bars(routes, are_bars), numbers)
}

test "plans with no, few and many bars give every number of up to four digits the slow advice" {
  (count, bars_in_ten) = (each(3, 30, 200), each(0, 3, 9))
  var rng = random.new(count), found = Map<Text, Route>()
  for _ in 0..count {
    prefix = copy rng.below(1000).zero_pad(3).first_bytes(rng.between(1, 3))
    longest = rng.between(prefix.size, 4)
    is_bar = bars_in_ten > 0 and rng.below(10) < bars_in_ten
    line: Line? = if is_bar { none } else { 1 }
    found[prefix] = Route { prefix, line, shortest: longest - rng.below(2), longest, is_bar }
  }

  expect_same_as_slow_advice(found.values(), List.filled_by(10_000, n => n.zero_pad(4)))
}

// --- Bars ----------------------------------------------------------------------------------------

test "a bar inside a route blocks its own numbers, and no others" {
  routes = routes_with_lengths([("9", 3, 10, 10), ("112", 9, 3, 3)]) + [Route.bar("900")]
  expect compile(routes, 287) fails OverBudget { least_bytes: 288 }

  router = compile(routes, 288)
  expect router.bytes() == 288
  expect_barred(router, ["900", "9001", "9001234567", "900123456789012"])
  expect_line(router, 3, ["9011234567"])
  expect_advice(router, :wait, ["9", "90", "901"])
  expect_advice(router, :connect(3), ["9011234567"])
  expect_advice(router, :too_long, ["90112345678"])
  expect_advice(router, :connect(9), ["112"])
  expect_advice(router, :vacant, ["3"])
}

test "one number can be barred" {
  router = compile(routes_with_lengths([("2", 1, 7, 7)]) + bars_on(["2718281"]), 4096)
  expect router.bytes() == 4096
  expect_barred(router, ["2718281", "27182811"])
  expect_line(router, 1, ["2718282"])
  expect_advice(router, :connect(1), ["2718282"])
  expect_advice(router, :too_long, ["27182821"])
}

test "a bar isn't mistaken for the highest line" {
  router = compile(routes_of([("", 524_286)]) + bars_on(["00"]), 4096)
  expect_barred(router, ["00", "0044123"])
  expect_line(router, 524_286, ["01", "5551234"])
  expect_advice(router, :connect_or_wait(524_286), ["01", "5551234"])
}

test "bars and routes nest, and the longest prefix decides" {
  abroad = Route { prefix: "0044", line: 5, shortest: 8, longest: 15 }
  router = compile([Route.bar("00"), abroad, Route.bar("00449")], 1024)
  expect router.bytes() == 1024
  expect_line(router, 5, ["0044123456"])
  expect_barred(router, ["0033123456", "0044912345"])
}

test "a bar on the empty prefix needs no tables" {
  router = compile(bars_on([""]), 0)
  expect_barred(router, ["", "5", "999999999999999"])
}

test "lengths that are written on a bar are ignored" {
  bar = Route { ..Route.bar("27"), shortest: 7, longest: each(7, 1, 16, -1) }
  expect bytes_for([bar, Route.bar("27")]) == bytes_for(bars_on(["27"]))
  expect plan([bar, Route.bar("27"), Route { prefix: "27", line: 1 }]) fails :conflict(0, 2)
}

test "a bar cuts off nobody who's on the way to a route inside it" {
  router = compile(bars_on(["00", "00449"]) + routes_with_lengths([("0044", 5, 8, 15)]), 1024)
  expect_advice(router, :wait, ["", "0", "00", "004", "0044", "0044123"])
  expect_line(router, none, ["00", "004"])
  expect_advice(router, :connect_or_wait(5), ["0044123456"])
  expect_barred(router, ["000", "003", "0040", "0045", "00449"])
}

test "bars and routes may alternate five deep, and be listed in either order" {
  routes = [
    Route.bar("0"),
    Route { prefix: "00", line: 5, shortest: 8, longest: 15 },
    Route.bar("009"),
    Route { prefix: "0091", line: 6, shortest: 6, longest: 6 },
    Route.bar("00919"),
  ]

  router = compile(each(copy routes[..], routes.reversed()), 4096)
  expect router.bytes() == 768
  expect_advice(router, :wait, ["0", "00", "009", "0091"])
  expect_barred(router, ["01", "0092", "00919"])
  expect_advice(router, :connect(6), ["009123"])
  expect_advice(router, :too_long, ["0091234"])
  expect_advice(router, :connect_or_wait(5), ["00441234"])
}

test "nobody is kept waiting by a bar ahead" {
  expect_advice(compile(bars_on(["900"]), 4096), :vacant, ["", "9", "90"])

  router = compile(routes_with_lengths([("1", 1, 1, 1)]) + bars_on(["1234", "1299"]), 4096)
  expect_advice(router, :wait, [""])
  expect_advice(router, :connect(1), ["1"])
  expect_advice(router, :too_long, ["12", "123", "129"])
  expect_barred(router, ["1234", "1299"])
}

test "a route keeps nobody waiting once the last of its ten extensions is barred" {
  around = each(bars_on([]), bars_on(["4"]))
  routes = around + routes_with_lengths([("44", 1, 5, each(5, 15))])
  bars = bars_under("44")
  router = compile(routes + bars, 4096)
  expect_advice(router, :vacant, [""])
  expect_advice(router, if around.is_empty() { :vacant } else { :barred }, ["4"])
  expect_advice(router, :barred, ["44"])

  for open in bars {
    expect_advice(compile(routes + bars.filter(bar => bar != open), 4096), :wait, ["", "4", "44"])
  }
}

test "digits that are too short for their route, and that only bars lie beyond, are barred" {
  router = compile(routes_with_lengths([("9", 3, 10, 10)]) + bars_under("90"), 160)
  expect router.bytes() == 160
  expect_advice(router, :barred, ["90"])
  expect_line(router, 3, ["90"])
  expect_barred(router, ["900"])
  expect_advice(router, :wait, ["9", "91"])
  expect_advice(router, :connect(3), ["9112345678"])
  expect_advice(router, :too_long, ["91123456789"])
}

test "short digits wait until the last way on is barred, however deep those bars are" {
  routes = routes_with_lengths([("9", 3, 10, 10)]) + bars_under("90")[..9]
  open = compile(routes, 4096)
  expect_advice(open, :wait, ["90", "909"])
  expect_advice(open, :connect(3), ["9091234567"])

  closed = compile(routes + bars_under("909"), 328)
  expect closed.bytes() == 328
  expect_advice(closed, :barred, ["90", "909"])
  expect_advice(closed, :wait, ["9"])
}

test "digits that are long enough for their route aren't barred by the bars beyond them" {
  one_digit = compile(routes_with_lengths([("9", 3, 1, 1)]) + bars_under("90"), 4096)
  expect_advice(one_digit, :connect(3), ["9"])
  expect_advice(one_digit, :too_long, ["90"])

  two_or_more = compile(routes_with_lengths([("9", 3, 2, 10)]) + bars_under("90"), 4096)
  expect_advice(two_or_more, :wait, ["9"])
  expect_advice(two_or_more, :connect(3), ["90"])
}

test "a default route with every first digit barred is barred before any is dialled" {
  router = compile(routes_with_lengths([("", 1, 5, 5)]) + bars_under(""), 32)
  expect router.bytes() == 32
  expect_advice(router, :barred, ["", "5"])
}

// Drawn bars seldom cover every way on, so this adds ten that do, up to two digits past a prefix.
test "with every way on barred, digits of any length get the slow search's advice" (
  sketches: List<Sketch>,
  drawn: List<(u8, u8)>,
  are_bars: List<Bool>,
) {
  routes = with_drawn_bars(
    with_drawn_lengths(sketched_routes(sketches.first_items(4), 6), drawn),
    are_bars,
  )

  stem = (routes.last()?.prefix else "") + each("", "0", "94")
  bars = bars_under(stem)
  others = routes.filter(route => not bars.any(bar => bar.prefix == route.prefix))
  expect_same_as_slow_advice(others + bars, numbers_near(stem))
}

// --- The size of the tables ----------------------------------------------------------------------

test "no trie of three levels that routes correctly is smaller" (sketches: List<Sketch>) {
  routes = sketched_routes(sketches, 2)
  expect plan(routes).bytes() == least_bytes_by_search(routes, 2)
}

// Generated lists are short, and seldom fill a table or cover a prefix with its extensions.
test "sparse and dense plans of three digits are the smallest, and route every number" {
  count = each(3, 30, 300)
  var rng = random.new(count), lines = Map<Text, Line>()
  for _ in 0..count {
    lines[rng.below(1000).zero_pad(3).first_bytes(rng.between(1, 3))] = Line(rng.below(2))
  }

  routes = lines.map((prefix, line) => Route { prefix, line })
  expect plan(routes).bytes() == least_bytes_by_search(routes, 3)

  numbers = [1, 2, 3].flat_map(size => List.filled_by(10.pow(size), n => n.zero_pad(size)))
  expect_same_as_slow_scan(routes, numbers)
}

test "lengths cost space only where they differ" {
  expect bytes_for(routes_of([("2", 1)])) == 32
  expect bytes_for(routes_of([("2", 1), ("271", 7)])) == 160
  expect bytes_for(routes_of([("999999999999999", 65_535)])) == 393_216
  expect bytes_for(routes_with_lengths([("2", 1, 7, 7), ("271", 1, 7, 7)])) == 32
  expect bytes_for(routes_with_lengths([("2", 1, 7, 7), ("271", 1, 4, 4)])) == 160
}

test "a route on every digit needs a table, since none of them matches the empty number" {
  routes = List.filled_by(10, digit => Route { prefix: "{digit}", line: 4 })
  router = compile(routes, 4096)
  expect router.bytes() == 32
  expect_line(router, none, [""])
  expect_advice(router, :wait, [""])

  with_default = compile(routes + routes_of([("", 4)]), 4096)
  expect with_default.bytes() == 0
  expect_advice(with_default, :connect_or_wait(4), [""])
}

test "no lengths are the same as 0 to 15" {
  plain = routes_of([("27", 1)])
  expect bytes_for(plain + routes_with_lengths([("27", 1, 0, 15)])) == bytes_for(plain)
}

test "the same lengths throughout cost nothing" (sketches: List<Sketch>) {
  routes = sketched_routes(sketches, 8)
  fixed = routes.map(route => Route { ..route, shortest: 8, longest: 9 })
  expect plan(fixed).bytes() == plan(routes).bytes()
}

test "each combination of line and lengths costs what a line of its own would" (
  sketches: List<Sketch>,
  drawn: List<(u8, u8)>,
) {
  routes = with_drawn_lengths(sketched_routes(sketches, 15), drawn)
  expect plan(routes).bytes() == plan(with_lines_for_lengths(routes)).bytes()

  short = with_drawn_lengths(sketched_routes(sketches, 2), drawn)
  expect bytes_for(short) == least_bytes_by_search(with_lines_for_lengths(short), 2)
}

test "a bar that's repeated, or is inside another, takes no space" {
  routes = routes_with_lengths([("2", 1, 7, 7)]) + bars_on(["27"])
  expect bytes_for(routes) == 64
  expect bytes_for(routes + bars_on(["271", "27"])) == 64
}

test "all the bars together cost what one more line would" (
  sketches: List<Sketch>,
  drawn: List<(u8, u8)>,
  are_bars: List<Bool>,
) {
  routes = with_drawn_bars(with_drawn_lengths(sketched_routes(sketches, 15), drawn), are_bars)
  expect plan(routes).bytes() == plan(with_lines_for_lengths(routes)).bytes()
}

// The claims count entries. This checks that those are the bytes that the heap is asked for.
test "building one route allocates the planned bytes, and a refusal allocates none" {
  planned = plan(routes_of([("012340123401234", 1)]))
  size = planned.bytes()
  allocated = sim.bytes_allocated(() => { _ = planned.build(size) })
  expect 12 << 20 == size <= allocated <= size + 4096

  refusal = sim.bytes_allocated(() => {
    _ = planned.build(size - 1) catch OverBudget { return }
  })

  expect refusal == 0
}

// Building lists the tables before it fills them, and small tables take less room than that list.
test "beyond the tables, building allocates by the number of routes" {
  (count, digits) = each((10_000, 4), (1000, 6), (1000, 10))
  step = 10.pow(digits) / count
  planned = plan(List.filled_by(count, i => Route {
    prefix: (i * step + i % step).zero_pad(digits),
    line: Line(i),
  }))

  size = planned.bytes()
  allocated = sim.bytes_allocated(() => { _ = planned.build(size) })
  expect size <= allocated <= size + 64 * count
}

// --- Refusing a budget ---------------------------------------------------------------------------

test "a budget that's too small is answered with the least that works" (sketches: List<Sketch>) {
  routes = sketched_routes(sketches, 6)
  least = plan(routes).bytes()
  for budget in [least - 1, -1, Int.min_value()] {
    expect compile(routes, budget) fails OverBudget { least_bytes } and least_bytes == least
  }

  for budget in [least, least + 1, Int.max_value()] {
    expect compile(routes, budget).bytes() == least
  }
}

test "a budget that's too small for the lengths is answered with the least that works" {
  expect compile(town_routes(), 304).bytes() == 304
  expect compile(town_routes(), 303) fails OverBudget { least_bytes: 304 }
}

test "a plan that was refused can be built, and built again" {
  planned = plan(routes_of([("2", 1)]) + bars_on(["27"]))
  expect planned.build(63) fails OverBudget { least_bytes: 64 }
  expect planned.build(64).bytes() == 64
  expect planned.build(1_000_000).bytes() == 64
}

test "routes that no budget could hold are refused, with their size" {
  routes = List.filled_by(20_000, i => Route { prefix: "{i.to_radix(5, 7)}00000000", line: 1 })
  least = plan(routes).bytes()
  expect least > max_table_bytes
  expect compile(routes, each(0, Int.max_value())) fails TooLarge { least_bytes }
    and least_bytes == least
}

// --- Refusing bad routes -------------------------------------------------------------------------

test "bad routes are refused whatever the budget" {
  expect compile(routes_of([("+44", 1)]), each(0, 4096)) fails :not_a_prefix(0)
  expect compile(routes_of([("44", 1), ("44", 2)]), each(0, 4096)) fails :conflict(0, 1)
}

test "a route whose line comes from a lookup that finds nothing is refused" {
  lines = Map<Text, Line>.of_pairs([("emergency", 9)])
  routes = [Route { prefix: "2", line: 1 }, Route { prefix: "112", line: lines.get("emergncy") }]
  expect plan(routes) fails :no_line(1)
  expect compile(routes, 4096) fails :no_line(1)
}

test "a route with both a line and a bar's mark is refused" {
  expect plan([Route { ..Route.bar("900"), line: each(0, 524_286) }]) fails :line_and_bar(0)
  expect plan(load(`{"prefix":"900","line":3,"is_bar":true}`)) fails :line_and_bar(0)
}

test "impossible lengths are refused, and the route is named" {
  (shortest, longest) = each(
    (5, 4),
    (0, 2),
    (3, 16),
    (-1, 3),
    (16, 16),
    (0, -1),
    (3, 256 + 3),
    (Int.min_value(), 7),
    (0, Int.max_value()),
  )

  routes = routes_with_lengths([("2", 1, 7, 7), ("271", 7, shortest, longest)])
  expect compile(routes, each(0, 4096)) fails :bad_lengths(1)
}

test "the longest length may be the prefix's own" {
  expect bytes_for(routes_with_lengths([("271", 7, each(0, 3), 3)])) > 0
  expect bytes_for(routes_with_lengths([("", 7, 0, 0)])) == 0
}

test "a prefix that's listed twice conflicts if its line or either length differs" {
  route = Route { prefix: "27", line: 1, shortest: 7, longest: 7 }
  other =
    each(Route { ..route, longest: 8 }, Route { ..route, shortest: 6 }, Route { ..route, line: 2 })
  expect plan([route, other]) fails :conflict(0, 1)
  expect plan([route, route, other]) fails :conflict(0, 2)
  expect plan(routes_with_lengths([("271", 1, 0, 3), ("271", 1, 3, 3)])) fails :conflict(0, 1)
}

test "a bar conflicts with a route on the same prefix, and its prefix is checked first" {
  routes = routes_of([("27", 1), ("3", 1)]) + bars_on(["27"])
  expect plan(routes) fails :conflict(0, 2)
  expect plan(routes.reversed()) fails :conflict(0, 2)
  expect plan(routes + bars_on([each("9x", "1234567890123456")])) fails :not_a_prefix(3)
}

test "the first bad route is reported, for its prefix before its lengths, and before any conflict" {
  conflict = routes_of([("2", 1), ("2", 2)])
  (lengths, prefix) = (routes_with_lengths([("271", 7, 0, 2)]), routes_of([("4x", 1)]))
  expect plan(conflict + lengths + prefix) fails :bad_lengths(2)
  expect plan(conflict + prefix + lengths) fails :not_a_prefix(2)
  expect plan(routes_with_lengths([("4x", 1, 5, 4)])) fails :not_a_prefix(0)
}

test "a missing line or a stray mark is reported after a prefix, before lengths or conflicts" {
  (slip, problem) = each(
    (Route { prefix: "112", line: none }, BadRoutes.no_line(2)),
    (Route { prefix: "112", line: 9, is_bar: true }, BadRoutes.line_and_bar(2)),
  )

  conflict = routes_of([("2", 1), ("2", 2)])
  (lengths, prefix) = (routes_with_lengths([("271", 7, 0, 2)]), routes_of([("4x", 1)]))
  expect plan(conflict + [slip] + prefix + lengths) fails found and found == problem
  expect plan(conflict + [Route { ..slip, longest: 2 }]) fails found and found == problem
  expect plan(conflict + [Route { ..slip, prefix: "11x" }]) fails :not_a_prefix(2)
  expect plan(conflict + lengths + [slip]) fails :bad_lengths(2)
}

test "of several conflicts, the one whose prefix sorts first is reported" {
  routes = routes_of([("5", 1), ("5", 2), ("30", 1)]) + bars_on(["30"])
  expect plan(routes) fails :conflict(2, 3)
  expect plan(routes + routes_with_lengths([("3", 1, 7, 7), ("3", 1, 7, 8)])) fails :conflict(4, 5)
}

// --- What a refusal says -------------------------------------------------------------------------

test "each failure says what's wrong" {
  expect "{BadRoutes.not_a_prefix(3)}" == "the prefix of route 3 isn't a string of up to 15 digits"
  expect "{BadRoutes.no_line(5)}" == "route 5 has no line, and isn't marked as a bar"
  expect "{BadRoutes.line_and_bar(6)}" == "route 6 has a line, but is also marked as a bar"
  expect "{BadRoutes.bad_lengths(2)}"
    == "the lengths of route 2 aren't a range within 0 to 15 that's long enough for its prefix"
  expect "{BadRoutes.conflict(1, 4)}"
    == "routes 1 and 4 give one prefix different lines or lengths, or a line and a bar"
  expect "{OverBudget { least_bytes: 720 }}" == "the routes need a budget of at least 720 bytes"
  expect "{TooLarge { least_bytes: 9_000_000_000 }}"
    == "the routes need 9000000000 bytes, and a router can only address 8589934592"
}

test "a conflict's message is the same for a bar as for another line" {
  third = each(Route.bar("27"), Route { prefix: "27", line: 2 })
  expect compile(routes_of([("27", 1), ("3", 1)]) + [third], 4096) fails BadRoutes(problem)
    and problem == :conflict(0, 2)
    and "{problem}"
      == "routes 0 and 2 give one prefix different lines or lengths, or a line and a bar"
}

test "whatever two entries disagree on, the message of their conflict names it" {
  route = Route { prefix: "27", line: 1, shortest: 7, longest: 8 }
  entries = [
    route,
    Route { ..route, line: 2 },
    Route { ..route, shortest: 6 },
    Route { ..route, longest: 9 },
    Route.bar("27"),
  ]

  (first, second) = (entries[each(0..entries.size)], entries[each(0..entries.size)])
  if first == second { return }

  difference = if first.is_bar or second.is_bar {
    "a line and a bar"
  } else if first.line != second.line {
    "different lines"
  } else {
    "lengths"
  }

  expect plan([first, second]) fails BadRoutes(problem) and "{problem}".contains(difference)
}

// --- Saving and loading --------------------------------------------------------------------------

test "any list reads back as it was saved" (routes: List<Route>) {
  file = RouteFile { routes }
  expect json.decode<RouteFile>(json.encode(file)) == file
  expect bytes.try_decode<RouteFile>(bytes.encode(file)) == file
}

test "a saved route may have the highest line, and a saved bar a null one" {
  highest = compile(load(`{"prefix":"900","line":524286}`), 4096)
  expect_advice(highest, :connect_or_wait(524_286), ["900"])
  expect_barred(compile(load(`{"prefix":"900","is_bar":true,"line":null}`), 4096), ["900"])
}

test "an entry doesn't load if its line is too high, its mark is text or it has no prefix" {
  entry =
    each(`{"prefix":"900","line":524287}`, `{"prefix":"900","is_bar":"true"}`, `{"is_bar":true}`)
  expect load(entry) fails json.Error { .. }
}

test "a saved route whose line is misspelled, null or left out is refused" {
  entry = each(
    `{"prefix":"112","Line":9}`,
    `{"prefix":"112","line":null}`,
    `{"prefix":"112"}`,
    `{"prefix":"112","shortest":3,"longest":3}`,
  )

  expect compile(load(entry), 4096) fails :no_line(0)
  expect dial(compile(load(`{"prefix":"112","line":9}`), 4096), "112") == 9
}

test "a saved bar still bars, and is refused if its mark is misspelled or lost" {
  saved = json.encode(RouteFile { routes: routes_to_save() })
  expect saved.contains(`{"prefix":"900","shortest":0,"longest":15,"is_bar":true}`)

  routes = json.decode<RouteFile>(saved).routes
  router = compile(routes, 288)
  expect routes == routes_to_save() and router.bytes() == 288
  expect_barred(router, ["900"])
  expect_line(router, 9, ["112"])

  damaged = saved.replace(`,"is_bar":true`, each(`,"is_barr":true`, `,"is_bar":false`, ""))
  expect compile(json.decode<RouteFile>(damaged).routes, 288) fails :no_line(1)
}

// The package wrote these while a Route had no `is_bar`.
test "of what was saved before bars had a mark, routes still load and bars are refused" {
  routes = routes_to_save().filter(route => not route.is_bar)
  entries = `{"prefix":"112","line":9,"shortest":0,"longest":15},`
    + `{"prefix":"9","line":3,"shortest":10,"longest":10}`
  expect load(entries) == routes
  expect load_bytes("818c15a204fc011827bb4b8fad09000f43313132030a0a4139") == routes

  expect plan(load(entries + `,{"prefix":"900","shortest":0,"longest":15}`)) fails :no_line(2)
  expect plan(
    load_bytes("818c15a304fc011827bb4b8fad09000f43313132030a0a4139e0000f43393030")
  ) fails :no_line(2)
}
