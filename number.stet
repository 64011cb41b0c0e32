// Packs dialled digits into bits.
//
// Four bits for each digit would leave six of every sixteen table entries unreachable, and that
// waste multiplies with each digit in a stride. This code has no unused patterns:
//
//   end 0000    0 0001    1 0010    2 0011    3 0100    4 0101
//   5 011       6 100     7 101     8 110     9 111
//
// A number's key is its digits' codes, from the top bit down, padded with zeros. No code begins
// another, so the numbers that start with a prefix are those whose keys start with its bits. The
// padding reads as "end", which keeps 12 apart from 120, and sorts a prefix before its extensions.

// The longest number that E.164 allows.
internal const max_digits = 15

internal const key_bits = 4 * max_digits
internal const key_count = 1 << key_bits

internal type Key = Int where 0 <= it < key_count

// A count of a key's bits, from the top.
internal type Depth = Int where 0 <= it <= key_bits

// A telephone number, packed and ready to route.
pub type Number { internal readonly key: Key }

Number is Equal

// The keys from `start` up to, but not including, `end`.
internal data Span { start: Key, end: Int }

// Packs up to 15 ASCII digits. Returns none if there are more, or if there's anything else.
pub fn Number.parse(digits: [u8]) -> Number? {
  claim (result is not none) == (digits.size <= 15 and every c in digits { '0' <= c <= '9' })
  claim never allocates

  Number { key: (try span_of(digits)).start }
}

// Returns the keys of all the numbers that start with a prefix. The first is the prefix's own.
internal inline fn span_of(prefix: [u8]) -> Span? {
  if prefix.size > max_digits { return none }

  var start = 0, size = key_count
  for character in prefix {
    if not character.is_digit() { return none }
    digit = Int(character - '0')

    // Digits are unpredictable, so this picks a code without a branch.
    is_short = Int(digit >= 5)
    size >>= 4 - is_short
    start += (digit + 1 - 3 * is_short) * size
  }

  Span { start, end: start + size }
}

// Returns how many of a key's bits are left when the zeros at its end are dropped.
internal fn significant_bits(key: Key) -> Depth { key_bits - (key | key_count).trailing_zeros() }
