// The entries of a caller's list, which are routes and bars, and what can be wrong with them.
//
// This isn't a module of its own, since `stet accept` records which module a saved type is in.
// Moving `Route` would stop the next release of every program that has recorded its routes.

part of runs

// Sends the numbers that start with `prefix` to `line`. The empty prefix matches every number.
pub data Route {
  prefix: Text,
  line: Line?,  // A bar has none, and any other route must have one.

  // The lengths of its complete numbers, counting the prefix. They're any Int, so that bad ones can
  // be refused by name.
  shortest: Int = 0,
  longest: Int = max_digits,

  // The mark of a bar, whose lengths are ignored. A missing line isn't enough, since a slip in
  // loading a route can leave it with none.
  is_bar: Bool = false,
}

// Bars the numbers that start with `prefix`, apart from those that a longer prefix routes.
pub fn Route.bar(prefix: Str) -> Route {
  claim result.prefix == prefix and result.is_bar and result.line is none

  Route { prefix, line: none, is_bar: true }
}

// Each case has positions in the list of routes.
pub type BadRoutes =
  | not_a_prefix(Size)
  | no_line(Size)
  | line_and_bar(Size)
  | bad_lengths(Size)
  | conflict(Size, Size)

BadRoutes is Shown {
  fn text(self) -> Text {
    match self {
      :not_a_prefix(at) => "the prefix of route {at} isn't a string of up to 15 digits"
      :no_line(at) => "route {at} has no line, and isn't marked as a bar"
      :line_and_bar(at) => "route {at} has a line, but is also marked as a bar"
      :bad_lengths(at) =>
        "the lengths of route {at} aren't a range within 0 to 15 that's long enough for its prefix"
      :conflict(first, second) => "routes {first} and {second} give one prefix different lines or lengths, or a line and a bar"
    }
  }
}

// Returns the keys that an entry covers, or fails with the first thing that's wrong with it. `at`
// is its position in the list.
inline fn checked_span(route: Route, at: Size) -> Span fails BadRoutes {
  Route { prefix, line, shortest, longest, is_bar } = route
  span = span_of(prefix) else fail :not_a_prefix(at)
  if is_bar {
    if line is not none { fail :line_and_bar(at) }
  } else {
    if line is none { fail :no_line(at) }
    if not 0 <= shortest <= longest <= max_digits or longest < prefix.size { fail :bad_lengths(at) }
  }

  span
}

// Returns what an entry says about the numbers for which it's the longest match.
inline fn verdict_for(route: Route) -> Verdict {
  proved require is_valid(route)

  if route.is_bar { return :barred }
  line = route.line else never
  :routed(Destination { line, shortest: route.shortest, longest: route.longest })
}
