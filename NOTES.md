# Notes

## Open questions
None.

## Rules that must always hold
1. A call goes out on the line of its number's longest matching prefix, and has no route if no
   prefix matches or the longest is a bar's. Routing ignores lengths.
2. No call, and no question about the digits so far, takes more than three table reads.
3. Routing a call allocates no memory, and nor does a question.
4. The tables take exactly the space that the plan said they would.
5. The tables never exceed my budget.
6. When my budget is too small I'm told the least that would do: that much works, and no trie of
   three levels gives each of my numbers its line and lengths, or its bar, in less.
7. A caller is never cut off, or connected for good, while more digits could still make a complete
   number, and is never kept waiting when none could.
8. Any line that a question gives is the one that routing gives for those digits.
9. Nothing that depends on the routes is kept outside the counted tables, beyond a router's few
   fixed words.
10. A barred number, which is one whose longest matching prefix is a bar's, is never given a line,
    by routing or by a question.
11. Nothing is barred unless my list says outright to bar it.
12. Digits are *too long* only if they have more digits than their route allows.

## Other rules
- A number is complete if its longest matching prefix is a route's, and its length is within that
  route's lengths. A shorter prefix never counts. A route that gives no lengths has 0 to 15.
- Digits whose longest matching prefix is a bar's are barred, whatever their length. The answer for
  them is *barred*, unless more digits could make a complete number, and then it's *wait*.
- Digits that are too short for their route are answered *barred* if no more digits could complete
  them. Routing still gives them that route's line.
- Digits that match no prefix and lead only to bars are *vacant*.
- A bar is checked and reported as a route is. Any lengths that are written on one are ignored.
- Lengths are refused if the shortest is over the longest, if either is outside 0 to 15, or if the
  longest is less than the prefix's own length.
- If several entries are bad, the first is reported: for a bad prefix, else for having neither a
  line nor a bar's mark or having both, else for bad lengths. If there's none, it's the conflict
  whose prefix sorts first.
- A saved list reads back as the same list. An entry with no `is_bar` reads as unmarked, so routes
  saved before the mark still load, and bars saved then are refused.
- A route that's listed twice is accepted if its line and both lengths are the same. So is a prefix
  that's barred twice. Barring and routing the same prefix is a conflict.
- Lengths are compared as they're written, for conflicts and for size. So 0 to 3 and 3 to 3 differ,
  even on a prefix of three digits.
- An empty string is a number, and only the empty prefix matches it.
- The tables are the size that they'd be if each combination of line and lengths were a line of its
  own, and all the bars one more. A route or bar that changes no number's combination takes no
  space. If every number has the same one there are no tables, and a budget of 0 is enough.
- The budget covers the finished tables, and not the memory used in compiling.
- The three reads don't include packing the digits, and fetching an entry ahead is part of reading
  it.
- The highest line, which README.md gives, must never be below 65,535.
- Routes that need over 8 GiB fail with `TooLarge` whatever the budget, and never with `OverBudget`.
