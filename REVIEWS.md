# Reviews

## 2027-01-07, at d87872e, after "Bar a prefix"
No bug found.

Tried through callers that aren't committed, against a model in Python with its own search for the
advice and for the least size:
- 20,000 random lists: nested bars and routes, all ten extensions of a prefix or all but one, up to
  15 digits, the highest lines, repeats, conflicts, and odd prefixes and lengths. Every refusal and
  size agreed, and so did `route`, `route_all` and `advise` on 5.8 million strings of digits. Each
  good list was built on its least budget, and refused on one byte less.
- Lists of 300,000 to a million: random bars of 10 to 13 digits, routes inside bars, a million bars
  that cover a route, and a million that alternate with routes. Sampled answers agreed, on one core
  and on four, and none took 2 s to compile. A million bars on one prefix and then a route on it
  were refused in 21 ms, and the right two were named.
- bench/busy_day.stet gives the sums and the size that it gave before bars, in about the same time.
  slow/largest.stet and slow/importer.sh pass.

### For the owner to decide
1. **A missing line silently becomes a bar.** `Route { prefix: "112", line: lines.get("emergncy") }`
   compiles, and 112 is then *barred*. So does `line: Line.of(524_287)`, which is one over the
   highest line. Before bars, the compiler refused both. README.md says that a bar is a route whose
   line is none, but a slip in loading routes can now block the emergency number with no warning.
   Should `Route.bar` be the only way to make a bar?
2. **A bar with a route inside it isn't announced at once** (NOTES.md's first question). With a bar
   on 900 and a route on the one number 9001234567, every step from 900 to 900123456 is *wait*. The
   ticket says *barred* as soon as 900 is dialled, but rule 7 forbids that. A caller who stops at
   900 never gets the announcement, and the exchange can't tell this *wait* from any other.
3. **A caller can be turned away before reaching a bar** (NOTES.md's second question). With only 112
   routed and a bar on 900, 9 is *vacant*. With 9 routed for 10 digits and bars on 900 to 909, 90 is
   *too long*, at two digits. An exchange that gives up there plays the wrong announcement.
4. **Code that reads a route's line may no longer compile.** `"line {route.line}"` compiled before
   bars, and is now refused since the field is optional. Routes are still written as they were,
   which may be all that the ticket's "still work" asks.
5. **A conflict's message doesn't mention bars.** The ticket's case 7 prints "routes 0 and 2 give
   one prefix different lines or lengths", though the second is a bar, which has neither.
6. **Barring single numbers is costly.** README.md warns of long prefixes, and a list of blocked
   numbers is just that. 100 random bars of 15 digits need 55 MB, 1,000 need 273 MB, and 10,000 need
   1.25 GB. The budget is kept, and the least is reported.

## 2027-01-07, at fd179ac, a second look
No bug found.

Tried where the review above didn't, from uncommitted programs that add the package. Answers were
compared with a plain model in Stet:
- Other builds. 404 lists with bars and lengths gave the same sizes, and the right answers to
  384,000 questions, in plain, `--dev`, `--min`, `--no-avx512`, JavaScript and Wasm builds, with a
  64 KiB stack, and with `STET_CORES` from 1 to 256. The runtimes for ARM, Mac and Windows weren't
  installed, so those weren't tried.
- Tasks. Eight callers compiled at once while they shared one router and one plan. Compiling after
  a deadline gave a whole router. After compiles were stopped partway by a deadline or a limit on
  memory or CPU time, the old router and the next one were both right.
- The edge of 8 GiB. 181,839 random routes and bars of 15 digits were built 18,432 bytes under it,
  and each got its answer. One more was `TooLarge`. One plan was also built again after refusals,
  on budgets from the least Int to the greatest.
- Time and memory. Four million routes compiled in under 0.8 s, whether sorted, reversed, shuffled
  in patterns or all the same, and ten million in 2.6 s. Four million bars took 3 to 5 s, about
  seven times as long as routes on the same prefixes. A refusal took at most 47 bytes a route, and
  the sizes that README.md gives for a lone prefix and for random ones are right.
- Importers. A `Number` can't be forged, nor a router's tables reached, and a `Router` works as a
  constant. A program with bars, `route_all` and `must not panic` releases, and `stet add` reports a
  copy of the package with an index out of range. 24 ways to give a route's line do what they did
  before bars, apart from `route.line += 1` (point 4). Routes saved then as JSON or bytes read back.

### For the owner to decide
The six points above are still open. This one makes the first of them more pressing:

7. **A typo in a file of routes silently bars the number.** A program can load its routes with
   `data File { routes: List<Route> }`, `File is Json` and `json.decode<File>`. Then
   `{"routes":[{"prefix":"112","Line":9}]}` loads and compiles, and 112 is *barred*. The same
   happens if the line is null or left out. Before bars, the same program refused each file, with
   `"routes[0].line": is needed` or `is null`. So a program that's correct, and isn't changed, loses
   that check just by updating the package. It isn't listed as a bug, since README.md says that a
   route with no line is a bar. Should a bar have to say that it's one, in data as well as in code?
