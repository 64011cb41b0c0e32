# Notes

## Rules that must always hold
1. A call goes out on the line of its number's longest matching prefix, whatever its length. It gets
   no line if no prefix matches or the longest is a bar's. Any line that a question about the digits
   so far gives is that same one, so a barred number never gets a line either way.
2. No call, and no question, takes more than three table reads or allocates memory. Packing the
   digits isn't a read, and fetching an entry ahead is part of reading it.
3. The tables take exactly the space that the plan said they would, and never exceed my budget.
   Nothing that depends on the routes is kept outside them, beyond a router's few fixed words.
4. When my budget is too small I'm told the least that would do: that much works, and no trie of
   three levels gives each of my numbers its line and lengths, or its bar, in less.
5. A caller is never cut off, or connected for good, while more digits could still make a complete
   number, and is never kept waiting when none could.
6. Nothing is barred unless my list says outright to bar it.
7. Digits are *too long* only if they have more digits than their route allows.
8. The highest line, which README.md gives, is never below 65,535.

## Other rules
- An empty string is a number, and only the empty prefix matches it.
- Of several conflicts, the one whose prefix sorts first is reported. It names the first entry with
  that prefix, and the first that differs from it.
- Lengths conflict if they're written differently. So 0 to 3 and 3 to 3 do, even on a prefix of
  three digits.
- A route or bar that changes no number's line, lengths or bar takes no space. If every number gets
  the same there are no tables, and a budget of 0 is enough.
