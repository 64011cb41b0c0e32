# Notes

## Open questions
None.

## Rules that must always hold
1. A call goes out on the line of its number's longest matching prefix, and has no route if no
   prefix matches. Routing ignores lengths.
2. No call, and no question about the digits so far, takes more than three table reads.
3. Routing a call allocates no memory, and nor does a question.
4. The tables take exactly the space that the plan said they would.
5. The tables never exceed my budget.
6. When my budget is too small I'm told the least that would do: that much works, and no trie of
   three levels gives each of my numbers its line and lengths in less.
7. A caller is never cut off, or connected for good, while more digits could still make a complete
   number, and is never kept waiting when none could.
8. Any line that a question gives is the one that routing gives for those digits.
9. Nothing that depends on the routes is kept outside the counted tables, beyond a router's few
   fixed words.

## Other rules
- A number is complete if it has a longest matching prefix, and its length is within that route's
  lengths. A shorter prefix never counts. A route that gives no lengths has 0 to 15.
- Lengths are refused if the shortest is over the longest, if either is outside 0 to 15, or if the
  longest is less than the prefix's own length.
- If several routes are bad, the first with a bad prefix or bad lengths is reported, and for its
  prefix if both are bad. If there's none, it's the conflict whose prefix sorts first.
- A route that's listed twice is accepted if its line and both lengths are the same.
- Lengths are compared as they're written, for conflicts and for size. So 0 to 3 and 3 to 3 differ,
  even on a prefix of three digits.
- An empty string is a number, and only a default route matches it.
- The tables are the size that they'd be if each combination of line and lengths were a line of its
  own. A route that changes no number's combination takes no space. If every number has the same
  one there are no tables, and a budget of 0 is enough.
- The budget covers the finished tables, and not the memory used in compiling.
- The three reads don't include packing the digits, and fetching an entry ahead is part of reading
  it.
- The highest line, which README.md gives, must never be below 65,535.
- Routes that need over 8 GiB fail with `TooLarge` whatever the budget, and never with `OverBudget`.
