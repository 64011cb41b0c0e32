// The plain versions of code that has since been tuned, for the tests to compare it with. They
// share its types, and none of its functions.

import ./number { Span }

// Packs one digit at a time.
pub fn span_of(prefix: [u8]) -> Span? {
  if prefix.size > 15 { return none }

  var start = 0, size = 1 << 60
  for character in prefix {
    if not character.is_digit() { return none }
    digit = Int(character - '0')
    is_short = Int(digit >= 5)
    size >>= 4 - is_short
    start += (digit + 1 - 3 * is_short) * size
  }

  Span { start, end: start + size }
}
