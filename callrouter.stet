// Routes telephone calls by their longest matching prefix, in at most three table reads.
//
//   router = callrouter.compile(routes, budget_bytes)
//   line = router.route(number)
//   advice = router.advise(digits_so_far)
//
// The digits are packed into bits (number.stet), the prefixes are flattened into runs (runs.stet),
// the smallest strides are chosen (strides.stet), and the tables are listed (survey.stet),
// filled in (tables.stet) and marked where a longer route lies ahead (stems.stet).

pub module
must not panic

import ./going_on
import ./layout { entry_bytes }
import ./least
import ./number
import ./router
import ./rules { are_good, is_at_fault, none_is_smaller }
import ./runs
import ./stems
import ./strides
import ./tables
import ./trie { Trie }

// A number of up to 15 digits. Make one with `Number.parse`.
pub type Number = number.Number

// An outgoing line, from 0 to 524,286.
pub type Line = layout.Line

// `Route { prefix, line }`, or `Route { prefix, line, shortest, longest }` to give the lengths of
// its numbers, or `Route.bar(prefix)` to block them. `is_bar` tells which it is. The empty prefix
// matches every number.
pub type Route = runs.Route

// A prefix isn't a string of up to 15 digits, a route has neither a line nor a bar's mark or has
// both, its lengths are impossible, or a prefix is given different lines or lengths, or both a line
// and a bar.
pub type BadRoutes = runs.BadRoutes

// Compiled routes, from `compile` or `Plan.build`.
pub type Router = router.Router

// What `Router.advise` says: `:connect(line)`, `:connect_or_wait(line)`, `:wait`, `:too_long`,
// `:vacant` or `:barred`.
pub type Advice = router.Advice

// The most that an entry can address, which is 8 GiB.
pub const max_table_bytes = layout.max_entries * entry_bytes

// The tables don't fit the budget. They would fit one of `least_bytes`.
pub data OverBudget { least_bytes: Int }

// The tables would be larger than `max_table_bytes`, so no budget is enough.
pub data TooLarge { least_bytes: Int }

OverBudget is Shown {
  fn text(self) -> Text { "the routes need a budget of at least {@least_bytes} bytes" }
}

TooLarge is Shown {
  fn text(self) -> Text {
    "the routes need {@least_bytes} bytes, and a router can only address {max_table_bytes}"
  }
}

// Builds the smallest three-level trie for the routes, which may be in any order.
pub fn compile(routes: [Route], budget_bytes: Int) -> Router
    fails BadRoutes | OverBudget | TooLarge {
  claim if succeeds { result.follows(routes) }
  claim if succeeds { result.bytes() == planned_bytes(routes) <= budget_bytes }
  claim if succeeds { none_is_smaller(routes, result.bytes()) }
  claim if fails OverBudget { least_bytes } { none_is_smaller(routes, least_bytes) }
  claim if fails TooLarge { least_bytes } { none_is_smaller(routes, least_bytes) }

  claim if not are_good(routes) {
    fails BadRoutes(problem) and is_at_fault(routes, problem)
  } else if planned_bytes(routes) > 8 << 30 {
    fails TooLarge { least_bytes } and least_bytes == planned_bytes(routes)
  } else if planned_bytes(routes) > budget_bytes {
    fails OverBudget { least_bytes } and least_bytes == planned_bytes(routes)
  } else {
    succeeds
  }

  claim never panics
  claim terminates

  plan(routes).build(budget_bytes)
}

// Returns the size that `plan` gives for good routes.
pub spec fn planned_bytes(routes: [Route]) -> Int {
  planned = plan(routes) catch _ { return 0 }
  planned.bytes()
}

// The shape of a trie whose tables haven't been allocated yet.
pub type Plan { runs: runs.Runs, strides: strides.Strides }
  claim @runs.are_sound()
  claim stems.only_bars_block(@runs)
  claim @strides.are_best(@runs.starts[1..]) and 0 <= @strides.entries <= number.key_count

// Works out the smallest three-level trie for the routes, without building it.
pub fn plan(routes: [Route]) -> Plan fails BadRoutes {
  claim succeeds == are_good(routes)
  claim if fails problem { is_at_fault(routes, problem) }
  claim if succeeds { result.follows(routes) }
  claim if succeeds { none_is_smaller(routes, result.bytes()) }
  claim never panics
  claim terminates

  flat = runs.flatten(routes)
  chosen = strides.choose(flat.starts[1..])
  proof least.plan_is_least(routes, flat, chosen)
  proof going_on.only_bars_block(routes, flat)
  Plan { runs: flat, strides: chosen }
}

// Whether this is a plan for these routes.
pub spec fn Plan.follows(self, routes: [Route]) -> Bool {
  are_good(routes) and @runs.follow(routes)
}

// Returns the size that the tables will have, which is the least budget that `build` accepts.
pub fn Plan.bytes(self) -> Int { @strides.entries * entry_bytes }

// Builds the tables. If they don't fit, it fails before it allocates them.
pub fn Plan.build(self, budget_bytes: Int) -> Router fails OverBudget | TooLarge {
  claim if succeeds {
    every routes: List<Route> {
      if @follows(routes) { result.follows(routes) }
    }
  }

  claim if succeeds {
    result.bytes() == @bytes() and result.bytes() <= budget_bytes
  }

  claim if @bytes() > 8 << 30 {
    fails TooLarge { least_bytes } and least_bytes == @bytes()
  } else if @bytes() > budget_bytes {
    fails OverBudget { least_bytes } and least_bytes == @bytes()
  } else {
    succeeds
  }

  claim never panics
  claim terminates

  if @bytes() > max_table_bytes { fail TooLarge { least_bytes: @bytes() } }
  if @bytes() > budget_bytes { fail OverBudget { least_bytes: @bytes() } }

  var built = tables.build(@runs, @strides)
  stems.mark_all(@runs, edit built)
  finished = Router { trie: Trie.of(built) }
  prove every routes: List<Route> {
    if @follows(routes) { finished.follows(routes) }
  } by {
    router.follows_routes(finished, @runs, routes)
  }

  finished
}
