import ./model { Sketch, routes_of, routes_with_lengths, sketched_routes, with_drawn_lengths }
import ./runs { Route, flatten }
import ./strides { choose }

// Returns the tables before and after marking.
fn build_and_mark(routes: [Route]) -> (Tables, Tables) {
  runs = flatten(routes)
  plain = tables.build(runs, choose(runs.starts[1..]))
  var marked = copy plain
  mark_all(runs, edit marked)
  (plain, marked)
}

fn reach_at(built: Tables, digits: Str) -> Length {
  dialled = Number.parse(digits) else panic("not a number")
  decode_reach(built.entries[answer_position(built, dialled)])
}

test "each stem reaches one digit further, and a route's own numbers reach its longest length" {
  (_, marked) = build_and_mark(routes_with_lengths([("1", 1, 1, 1), ("1294", 2, 4, 6)]))
  expect ["", "1", "12", "129", "1294"].map(digits => reach_at(marked, digits)) == [1, 2, 3, 4, 6]
  expect reach_at(marked, "9") == 0 and reach_at(marked, "19") == 1
}

test "with a default route and no lengths, there's nothing to mark" {
  (plain, marked) = build_and_mark(routes_of([("", 1), ("1294", 2)]))
  expect marked == plain
}

test "marking changes no child, line or length" (sketches: List<Sketch>, drawn: List<(u8, u8)>) {
  (plain, marked) = build_and_mark(with_drawn_lengths(sketched_routes(sketches, 6), drawn))
  expect marked.entries.size == plain.entries.size
  for i, entry in plain.entries {
    expect layout.verdict_of(marked.entries[i]) == layout.verdict_of(entry)
    if is_child(entry) { expect marked.entries[i] == entry }
  }
}
