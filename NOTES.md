# Notes

## Open questions
- **What is a "complete number"?** SPEC.md leaves the numbering plan open. Here any string of up to
  15 digits counts as complete, so 112 and 112345 can both be routed. The caller decides when
  dialling has finished.
- **Does the budget cover compiling?** It's taken to cover the finished tables alone. It leaves out
  the 512 KiB of digit codes, and the working memory, which for 300,000 routes is 14 to 20 MB
  however small the budget is. Covering that would need a second limit, and a second refusal.
- **Do the three reads cover packing the digits?** They're taken to be reads of the trie, which is
  what depends on the routes. `Number.parse` also reads up to eight digit codes from a constant,
  which stays in the processor's nearest cache. Packing by arithmetic alone would avoid those, and
  took about twice as long for each call. `route_all` prefetches an entry before it reads it, and
  the two are taken as one read.
- **The least of what?** SPEC.md leaves the digit encoding and the entry layout open. The least
  budget is taken to be that of the smallest three-level trie on this package's code for digits, at
  four bytes an entry, with no table shared between slots. The code matters: a lone prefix of
  fifteen 0s takes 12 MiB, and one of fifteen 9s takes 384 KiB.
- **Is 8 GiB enough?** It's all that a four-byte entry can address. 300,000 random prefixes of 15
  digits would take 12 GB, so no budget fits them. Eight-byte entries would, at twice the size.

## Rules that must always hold
1. A call goes out on the line of its number's longest matching prefix, and has no route if no
   prefix matches.
2. No call takes more than three table reads.
3. Routing a call allocates no memory.
4. The tables take exactly the space that the plan said they would.
5. The tables never exceed my budget.
6. When my budget is too small I'm told the least that would do: that much works, and no trie of
   three levels routes my numbers in less.

## Other rules
- If several routes are bad, the first that isn't a prefix is reported. If all are prefixes, it's
  the conflict whose prefix sorts first.
- A route that's listed twice with the same line is accepted.
- An empty string is a number, and only a default route matches it.
- A route that changes no answer takes no space. If every number gets the same answer there are no
  tables, and a budget of 0 is enough.
- Routes that need over 8 GiB fail with `TooLarge` whatever the budget, and never with `OverBudget`.
