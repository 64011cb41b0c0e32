# callrouter
This is a Stet package for a telephone exchange that can only afford three table reads to route a
call. You give it dialling prefixes, their outgoing lines and a memory budget. It compiles them into
the smallest trie of three levels, which sends each number to the line of its longest matching
prefix. If that doesn't fit, it tells you the least budget that would do.

A router can also say, after each digit, whether dialling has finished, and it can bar the numbers
that mustn't be called. Most of what it promises is proved, and the last section says what isn't.

## Compiling routes and routing a call
Add the package to your program with `stet add PATH/TO/THIS/FOLDER exchange/callrouter`. Then put
this in src/main.stet, and `stet run src/main.stet` will print `line 7`. Both prefixes match the
number, and 271 is the longer.

```stet
import exchange/callrouter { Number, Route }

fn main() {
  routes = [Route { prefix: "2", line: 1 }, Route { prefix: "271", line: 7 }]
  router = callrouter.compile(routes, 64 << 10)  // The budget is in bytes.

  number = Number.parse("2718281") else return Console.print("not a number")
  line = router.route(number) else return Console.print("no route")
  Console.print("line {line}")  // line 7
}
```

Numbers and prefixes have up to 15 digits, and needn't all be the same length. The empty prefix
matches every number, so it makes a default route. A line is from 0 to 524,286. Routes may be listed
in any order. A router never changes, so to change a route, compile the list again.

| Call | What it does |
|-|-|
| `compile(routes, budget_bytes)` | Builds a `Router`. |
| `plan(routes)` | Makes a `Plan`, without allocating the tables. |
| `plan.bytes()` | Returns the size that the tables will have. |
| `plan.build(budget_bytes)` | Builds the `Router`. |
| `Number.parse(digits)` | Packs up to 15 ASCII digits, or returns none. |
| `router.route(number)` | Returns the line, or none if no prefix matches or the longest is a bar's. |
| `router.route_all(numbers, edit lines)` | Routes many numbers, faster. The two lists must be the same size. |
| `router.advise(digits_so_far)` | Says whether to connect, wait or give up. |
| `router.bytes()` | Returns the size of the tables. |

## Knowing when dialling has finished
A route may give the `shortest` and `longest` length of its numbers, counting the prefix. They
default to 0 and 15. A number is *complete* if its longest matching prefix is a route's, and its
length is within that route's lengths. A shorter prefix never counts. `advise` uses the lengths to
say what to do with the digits so far, while `route` and `route_all` ignore them.

```stet
import exchange/callrouter { Number, Route }

fn main() {
  routes = [
    Route { prefix: "2", line: 1, shortest: 7, longest: 7 },
    Route { prefix: "271", line: 7, shortest: 4, longest: 4 },
  ]

  router = callrouter.compile(routes, 64 << 10)
  for dialled in ["2", "27", "271", "2718"] {
    so_far = Number.parse(dialled) else return Console.print("not a number")
    match router.advise(so_far) {
      :wait => Console.print("{dialled}: wait")  // 2, 27 and 271
      :connect(line) => Console.print("{dialled}: line {line}")  // 2718: line 7
      :connect_or_wait(line) => Console.print("{dialled}: line {line}, unless more digits come")
      :too_long | :vacant => Console.print("{dialled}: no such number")
      :barred => Console.print("{dialled}: barred")
    }
  }
}
```

| Advice | When it's given |
|-|-|
| `:connect(line)` | The digits are complete, and no longer number that starts with them is. |
| `:connect_or_wait(line)` | They're complete, and so is some longer number. |
| `:wait` | They aren't complete, but some longer number is. |
| `:too_long` | No number that starts with them is complete, and they have more digits than their route allows. |
| `:vacant` | No number that starts with them is complete, and no prefix matches them. |
| `:barred` | No number that starts with them is complete, and bars block them, as the next section explains. |

The router remembers nothing between questions.

## Barring a prefix
To block the numbers that start with a prefix, put `Route.bar(prefix)` in the list of routes. The
longest matching prefix still decides, so a bar can lie inside a route, and a route inside a bar. A
number whose longest match is a bar gets no line, whatever its length.

```stet
import exchange/callrouter { Number, Route }

fn main() {
  routes = [Route { prefix: "9", line: 3, shortest: 10, longest: 10 }, Route.bar("900")]
  router = callrouter.compile(routes, 64 << 10)

  so_far = Number.parse("900") else return Console.print("not a number")
  if router.advise(so_far) is :barred { Console.print("900 is barred") }
}
```

`advise` says `:barred` when no number that starts with the digits is complete, and one of these is
true:
- **Their longest match is a bar.** With a bar on 00 and a route on 0044, 003 is `:barred`. But 00
  and 004 are `:wait`, so that 0044 can still be dialled.
- **They're too short for their route, and bars cover every way on.** With 9 routed for ten digits
  and a bar on each of 900 to 909, 90 is `:barred`. `route` still gives 90 the line of 9, which is
  its longest match.

Nobody is kept waiting to reach a bar. So with nothing under 9 but a bar on 900, 9 is already
`:vacant`.

A bar is a `Route` that has the mark `is_bar`, and only that mark tells it from a route. It has no
line, which is why `line` is a `Line?`, and any lengths that are written on it are ignored.

## When compiling fails
`compile` fails for the first of these reasons that applies. `plan` checks the first, and `build`
the other two.

| Failure | Why |
|-|-|
| `BadRoutes` | Something is wrong with the list. |
| `TooLarge { least_bytes }` | The tables would be over 8 GiB, which is all that a router can address, so no budget is enough. |
| `OverBudget { least_bytes }` | The tables don't fit the budget. A budget of `least_bytes` will work. |

demo/main.stet recovers from a budget that's too small. Build and run it with
`stet build demo/main.stet -o tmp/demo && tmp/demo`.

`BadRoutes` has five cases, which give positions in the list, counting from 0. It reports the first
bad entry, by the first of these that applies to it, and only reports a conflict if no entry is bad.

| Case | What's wrong |
|-|-|
| `:not_a_prefix(at)` | The prefix of a route or a bar isn't a string of up to 15 digits. |
| `:no_line(at)` | The entry has no line, and isn't marked as a bar. |
| `:line_and_bar(at)` | The entry has a line, but is also marked as a bar. |
| `:bad_lengths(at)` | The route's lengths are out of order or outside 0 to 15, or the longest is less than the prefix's own length. |
| `:conflict(first, second)` | One prefix is given different lines or lengths, or is both routed and barred. Repeating a route or a bar is allowed. |

## Choosing a budget
Size depends much more on how long the prefixes are than on how many there are. A lone prefix of 15
digits can take 12 MiB, since three reads have to cover up to 60 bits. 300,000 random prefixes take
14 MB if they have 7 digits and 1 GB if they have 12, and with 15 they're `TooLarge`.

Each combination of line and lengths costs what a line of its own would, and all the bars together
cost what one more line would. A bar on a single number is a long prefix like any other, so a list
of blocked numbers is costly.

## Saving and loading routes
To save or load a list, as JSON or as bytes, put it in a record of your own. It reads back as the
same list.

```stet
import json { Json }
import exchange/callrouter { Route }

data RouteFile is Json { routes: List<Route> }

const saved = `{"routes":[{"prefix":"112","line":9},{"prefix":"900","is_bar":true}]}`

fn main() {
  file = json.decode<RouteFile>(saved)
  _ = callrouter.plan(file.routes)  // Loading alone doesn't check the entries.

  for route in file.routes {
    if route.is_bar { Console.print("{route.prefix} is barred") }
    if route.line is some(line) { Console.print("{route.prefix} is on line {line}") }
  }
}
```

An entry that's saved without `is_bar` is read as unmarked. `plan` and `compile` refuse an entry
that has neither a line nor the mark, or has both. So a line or a mark that's misspelled or lost
can't bar a number, or open a barred one. Bars that were saved before there was a mark are refused
too, until you add `"is_bar":true` to each.

## How it works
1. **number.stet** packs each digit into three or four bits, with a code that has no unused
   patterns. 0 to 4 are `0001` to `0101`, 5 to 9 are `011` to `111`, and `0000` ends a number.
   It looks the codes up two digits at a time, in a constant of 512 KiB that's the same for every
   router. Digits touch under 2 KiB of it.
2. **routes.stet** checks each entry, and **runs.stet** flattens the prefixes into runs of keys that
   share an answer.
3. **strides.stet** chooses how many bits each table consumes, by dynamic programming.
4. **survey.stet** lists those tables, and **tables.stet** expands the runs into 32-bit entries that
   hold an answer or a child. **layout.stet** encodes those, and packs the tables into one array
   with no gaps.
5. **stems.stet** marks the entries of digits that are on the way to a longer route, so that one
   lookup can tell whether to wait. Then it works back from each bar, and unmarks the digits that
   lead to no complete number.
6. **trie.stet** holds the finished entries, and **router.stet** reads at most three of them.

Compiling many routes uses every core, except for the marking, and gives the same tables on any
number of them. Set `STET_CORES` to limit that. Parsing and routing stay on the caller's thread.

## Speed
bench/busy_day.stet makes up 300,000 routes, which take 53.8 MB of tables, and twenty million
numbers. Ten times over, it changes a few routes, compiles them, and parses and routes the numbers.
Run it with `stet build bench/busy_day.stet -o tmp/day && tmp/day`. These are the best of seven runs
on four cores of a shared Xeon server, where a busy neighbor can double them:

| Work | Each | In all |
|-|-:|-:|
| Compiling | 23 ms, or 50 ms on one core | 0.23 s |
| `Number.parse` and `route`, a number at a time | 22 ns | 2.2 s |
| `Number.parse`, and `route_all` on 4,000 at a time | 10 ns | 1.0 s |

`advise` does the lookup that `route` does, and a few comparisons. test/dialling.stet asks 23
million questions of 300,000 routes in under a second.

Routing mostly waits for memory, so use `route_all` where you can. Compiling these routes needs
about 15 MB beyond the tables.

## What's proved, and what's only tested
### Proved
`stet prove` shows these for every list of routes, every budget and every number. The claims are on
the public functions, in callrouter.stet, router.stet and number.stet, and proved.stet has the
promises to those who dial. rules.stet defines their words, and is the file to read to see that they
mean what they should.

- **The right line.** `route` gives a number the line of its longest matching prefix, or none if no
  prefix matches or the longest is a bar. `route_all` gives each number what `route` would.
- **No line for a barred number.** If its longest match is a bar, `route` gives it none, and
  `advise` says `:barred`, or `:wait` if more digits could make a complete number.
- **No bar by accident.** `advise` says `:barred` only if entries marked `is_bar` are the longest
  match of every number of 15 digits that starts with those digits. A list in which an entry has
  neither a line nor the mark, or has both, gives no router.
- **The right advice.** `advise` gives the answer that's described above, with the line that
  `route` gives. So nobody is cut off or connected for good while more digits could complete a
  number, and nobody is kept waiting when none could. Digits are `:too_long` only if they have more
  than their route allows.
- **Three reads.** `route` and `advise` make at most three table reads, and prefetch nothing.
  `route_all` makes at most three reads and two prefetches per number, averaged over the batch.
- **No allocation.** `route`, `route_all`, `advise` and `Number.parse` allocate no memory.
- **The planned size.** A router's tables are exactly the size that `plan` gives for its routes, and
  never larger than the budget.
- **The least size.** No trie of three levels gives every number its line and lengths, or its bar,
  in less. That goes for the size of a plan, the size of a router, and a refusal's `least_bytes`.
- **When it refuses.** `compile`, `plan` and `build` fail just as "When compiling fails" says, and
  otherwise succeed. `BadRoutes` names the first bad entry, or else two that really conflict.
  `least_bytes` is the planned size, and after `OverBudget` a budget of that much works.
- **What a number is.** `Number.parse` accepts exactly the strings of up to 15 ASCII digits.
- **No panics, and no hangs.** `compile`, `plan` and `build` end. Nothing in the package panics,
  unless memory runs out or `route_all` is given lists of different sizes. The package says
  `must not panic`, so `stet add` checks that again, and a program that imports it can say so too.

On the way, `layout.places` is proved to align the tables, and to fill their space with no gap or
overlap. The longer arguments are in proofs/, least.stet and going_on.stet.

### Where the proofs stop
- A read is a call of `Slots.read`. Only trie.stet can see a router's entries, so code elsewhere
  that indexes them doesn't compile. That trie.stet hands them out in no other way is for a reader
  to check, and so is that `route_all` only prefetches entries that it goes on to read.
- The limits on reads and size cover only the tables. That a `Router` holds nothing else but a few
  fixed words is also for a reader to check.
- The digit codes that `Number.parse` looks up aren't counted as reads.
- The least size is among tries on this digit code, with four bytes to an entry and no table
  shared between slots. Another code, or another structure, might be smaller. Lengths count as
  they're written, so two routes whose lengths differ can take space even if no answer differs.
- Sizes and the budget count the entries of the finished tables. They leave out the 512 KiB of digit
  codes, and the memory that compiling works in, which can be several times the tables. Even a
  refusal by `compile` takes about 50 bytes for each route.
- All of this supposes that memory doesn't run out.
- The proofs take the standard library's claims on trust, and that parallel work gives the result of
  a plain loop.

### Checked in other ways
- `stet prove` compares the two tables of digit codes with the code's definition, entry by entry,
  and the proofs rely on that result. A plain build doesn't stop if they differ.
- That `route_all`'s two lists are the same size is checked on every call, with a panic if not.

### Only tested
- A combination of line and lengths costs exactly what a line of its own would, and all the bars
  cost what one more would.
- Of several conflicts, the one that NOTES.md specifies is reported.
- A list that's saved as JSON or bytes reads back the same, and routes that were saved before there
  was a mark still load.
- `build` asks the heap for the planned bytes and some tens of bytes for each route, and for none
  when it refuses.
- The compiled program does what was proved, on several cores and at full size. The twenty million
  numbers of test/full_size.stet are compared with a plain hash table, and slow/largest.stet, which
  is run by hand, builds nearly 8 GiB.
- The proofs also go through in a program that imports the package. slow/importer.sh releases five
  such programs, four of which are the examples above, so run it by hand after changing a claim, a
  proof or an example.

The tests also compare the package with a slow scan, a search of every small trie, and the plain
versions in plain.tests. Those share no definitions with the claims, so they'd show a slip in one.
