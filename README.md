# callrouter
Routes telephone calls by their longest matching prefix, in at most three table reads. Give it
prefixes, their outgoing lines and a memory budget, and it compiles the smallest trie of three
levels, or tells you the least budget that would do.

Add it to a program with `stet add PATH/TO/THIS/FOLDER exchange/callrouter`, and then:

```stet
import exchange/callrouter { Number, Route }

fn main() {
  routes = [Route { prefix: "2", line: 1 }, Route { prefix: "271", line: 7 }]
  router = callrouter.compile(routes, 64 << 10)  // The budget is in bytes.

  number = Number.parse("2718281") else return Console.print("not a number")
  line = router.route(number) else return Console.print("no route")
  Console.print("line {line}")  // line 7
}
```

demo/main.stet also recovers from a budget that's too small. Build and run it with
`stet build demo/main.stet -o tmp/demo && tmp/demo`.

| Call | What it does |
|-|-|
| `compile(routes, budget_bytes)` | Builds a `Router`. To change a route, compile again. |
| `plan(routes)` | Does the planning alone. `bytes()` gives the size, and `build(budget_bytes)` the `Router`. |
| `Number.parse(digits)` | Packs up to 15 ASCII digits, or returns none. |
| `router.route(number)` | Returns the line, or none if no prefix matches. |
| `router.route_all(numbers, edit lines)` | The same for many numbers, faster. The two lists must be the same size. |
| `router.bytes()` | Returns the size of the tables. |

Numbers and prefixes have up to 15 digits, and needn't all be the same length. The empty prefix is
a default route. A line is from 0 to 2^31 - 2.

| Failure | Why |
|-|-|
| `BadRoutes` | A prefix isn't digits or is too long, or has two different lines. It says which routes. |
| `OverBudget { least_bytes }` | The tables don't fit. A budget of `least_bytes` will work. |
| `TooLarge { least_bytes }` | The tables would be over 8 GiB, which is all that an entry can address. |

Size depends much more on how long the prefixes are than on how many there are. A lone prefix of 15
digits can take 12 MiB, since three reads have to cover up to 60 bits.

## How it works
1. **number.stet** packs each digit into three or four bits, with a code that has no unused
   patterns. 0 to 4 are `0001` to `0101`, 5 to 9 are `011` to `111`, and `0000` ends a number.
   It looks the codes up two digits at a time, in a constant of 512 KiB that's the same for every
   router. Digits touch under 2 KiB of it.
2. **runs.stet** flattens the prefixes into runs of keys that share an answer.
3. **strides.stet** chooses how many bits each table consumes, by dynamic programming.
4. **survey.stet** lists those tables, and **tables.stet** expands the runs into 32-bit entries that
   hold an answer or a child. **layout.stet** encodes those, and packs the tables into one array
   with no gaps.
5. **router.stet** follows at most three of them.

Compiling many routes uses every core, and gives the same tables on any number of them. Set
`STET_CORES` to limit that. Parsing and routing stay on the caller's thread.

## Speed
bench/busy_day.stet makes up 300,000 routes, which take 53.8 MB of tables, and twenty million
numbers. Ten times over, it changes a few routes, compiles them, and parses and routes the numbers.
Run it with `stet build bench/busy_day.stet -o tmp/day && tmp/day`. These are the best of seven runs
on four cores of a shared Xeon server, where a busy neighbor can double them:

| Work | Each | In all |
|-|-:|-:|
| Compiling | 23 ms, or 50 ms on one core | 0.23 s |
| `Number.parse` and `route`, a number at a time | 22 ns | 2.2 s |
| `Number.parse`, and `route_all` on 4,000 at a time | 10 ns | 1.0 s |

Routing mostly waits for memory, so use `route_all` where you can. Compiling these routes needs
about 15 MB beyond the tables.

## What's proved, and what isn't
Proved, for calls that don't panic:
- `route` makes at most three table reads, and `route_all` at most three times as many as it has
  numbers. What's counted is calls of `read_table`, the one function that reads an entry for them.
  The digit codes that `Number.parse` looks up aren't counted.
- `route`, `route_all` and `Number.parse` never allocate.
- A router's tables are exactly the size that its plan gave, and never larger than the budget.
- `build` fails exactly when the plan's size is over the budget or 8 GiB, and reports that size.
- The sweep over sorted routes, the costing of a part of the trie, and the listing and filling of
  tables each end.
- An entry gives back the answer, or the child's place and stride, that was put in it, and the next
  bits of a number pick that entry of the child.

Checked at run time, with a panic if not: the tables use up all of the planned space and need no
more, and a lookup has an answer by its third read.

Only tested:
- Every number gets the line that a slow scan gives. This is tried on generated routes, and the
  twenty million numbers of test/full_size.stet are compared with a plain hash table.
- `Number.parse` accepts exactly the strings of up to 15 digits. Every pair of bytes is tried, and
  every byte at every place.
- `compile` as a whole ends.
- Packing, flattening and planning give exactly what the plain versions in plain.tests do.
- No trie of three levels on this digit code is smaller. The plan is compared with a search of
  every trie for prefixes of up to three digits, and with a plain recursion for a few long ones.
- Bad routes are refused, and good ones never cause a panic. slow/largest.stet tries nearly 8 GiB.
