// Packs dialled digits into bits.
//
// Four bits for each digit would leave six of every sixteen table entries unreachable, and that
// waste multiplies with each digit in a stride. This code has no unused patterns:
//
//   end 0000    0 0001    1 0010    2 0011    3 0100    4 0101
//   5 011       6 100     7 101     8 110     9 111
//
// A number's key is its digits' codes, from the top bit down, padded with zeros. No code begins
// another, so the numbers that start with a prefix are those whose keys start with its bits. The
// padding reads as "end", which keeps 12 apart from 120, and sorts a prefix before its extensions.

import ./nodes

part proofs/number

// The longest number that E.164 allows.
internal const max_digits = 15

// A count of a number's digits.
internal type Length = Int where 0 <= it <= max_digits

internal const key_bits = 4 * max_digits
internal const key_count = 1 << key_bits

internal type Key = Int where 0 <= it < key_count

// A count of a key's bits, from the top.
internal type Depth = Int where 0 <= it <= key_bits

// The bits of a word that are left over below a key.
const spare_bits = 64 - key_bits
const spare_mask: u64 = (1 << spare_bits) - 1

// A telephone number, packed and ready to route.
pub type Number {
  // The key, at the top of the word. The spare bits, which no lookup reaches, count the digits.
  internal readonly bits: u64,
}

Number is Equal

// The keys from `start` up to, but not including, `end`.
internal data Span { start: Key, end: Int }

internal spec fn is_number(digits: [u8]) -> Bool {
  digits.size <= 15 and every c in digits { '0' <= c <= '9' }
}

// The code above, as claims see it.
spec fn code_length(digit: u8) -> Int {
  if digit < '5' { 4 } else { 3 }
}

spec fn code_key(digit: u8) -> Int {
  if digit < '5' { (digit - '0' + 1) << 56 } else { (digit - '5' + 3) << 57 }
}

internal spec fn key_for(digits: [u8]) -> Int {
  if digits.size == 0 { return 0 }
  code_key(digits[0]) + (key_for(digits[1..]) >> code_length(digits[0]))
}

internal spec fn length_for(digits: [u8]) -> Int {
  claim 3 * digits.size <= result <= 4 * digits.size

  if digits.size == 0 { 0 } else { code_length(digits[0]) + length_for(digits[1..]) }
}

// Returns the bits of the `Number` for these digits.
internal spec fn bits_for(digits: [u8]) -> u64 { u64.wrap((key_for(digits) << 4) + digits.size) }

// Returns the length of the `Number` that has these bits.
internal spec fn digit_count(bits: u64) -> Int { bits & 15 }

// The code for one digit or two, at the top of the word, with its length in the spare bits.
type Code = u64

// Every bit is set, so no later step of `pack` can clear the lowest eight.
const not_digits: Code = u64.max_value()

// These are indexed by the characters as they are, which saves a test of each one. Digits only
// reach some twenty cache lines of the second.
const digit_codes = code_each_digit()
const pair_codes = code_each_pair()

fn code_each_digit() -> [Code; 1 << 8] {
  var codes = [not_digits; 1 << 8]
  for digit in 0..5 {
    codes['0' + digit] = u64(digit + 1) << 60 | 4
    codes['5' + digit] = u64(digit + 3) << 61 | 3
  }

  codes
}

fn code_each_pair() -> [Code; 1 << 16] {
  var codes = [not_digits; 1 << 16]
  for first in "0123456789".bytes {
    for second in "0123456789".bytes {
      (head, tail) = (digit_codes[first], digit_codes[second])
      codes[Int(second) << 8 | first] = prepend(head, tail) + (tail & spare_mask)
    }
  }

  codes
}

// Packs up to 15 ASCII digits. Returns none if there are more, or if there's anything else.
pub inline fn Number.parse(digits: [u8]) -> Number? {
  claim (result is not none) == (digits.size <= 15 and every c in digits { '0' <= c <= '9' })
  claim if result is some(number) {
    number.key() == key_for(digits)
      and number.size() == digits.size
      and number.bits == bits_for(digits)
  }

  claim never panics
  claim never allocates

  // Each size gets its own copy of `pack`, with no loop left in it. That takes few instructions, so
  // the processor can look ahead to more calls while one of them waits for memory.
  bits = match digits.size {
    0 => pack(digits, 0).bits
    1 => pack(digits, 1).bits
    2 => pack(digits, 2).bits
    3 => pack(digits, 3).bits
    4 => pack(digits, 4).bits
    5 => pack(digits, 5).bits
    6 => pack(digits, 6).bits
    7 => pack(digits, 7).bits
    8 => pack(digits, 8).bits
    9 => pack(digits, 9).bits
    10 => pack(digits, 10).bits
    11 => pack(digits, 11).bits
    12 => pack(digits, 12).bits
    13 => pack(digits, 13).bits
    14 => pack(digits, 14).bits
    15 => pack(digits, 15).bits
    else => not_digits
  }

  if was_all_digits(bits) { Number.of(Key(bits >> spare_bits), digits.size) } else { none }
}

internal inline fn Number.of(key: Key, size: Length) -> Number {
  Number { bits: u64(key) << spare_bits | u64(size) }
}

internal fn Number.key(self) -> Key { Key(@bits >> spare_bits) }

internal fn Number.size(self) -> Length { Length(@bits & spare_mask) }

// Returns the keys of all the numbers that start with a prefix. The first is the prefix's own.
internal inline fn span_of(prefix: [u8]) -> Span? {
  claim (result is not none) == is_number(prefix)
  claim if result is some(span) {
    span.start == key_for(prefix)
      and span.end == span.start + (1 << (key_bits - length_for(prefix)))
  }

  claim never panics

  if prefix.size > max_digits { return none }

  packed = pack(prefix, prefix.size)
  if not was_all_digits(packed.bits) { return none }
  start = Number { bits: packed.bits }.key()
  Span { start, end: start + (key_count >> packed.length) }
}

data Packed { bits: u64, length: Int }

// Joins the codes of `size` digits, two at a time, from the last to the first.
inline fn pack(digits: [u8], size: Size) -> Packed {
  proved require size == digits.size <= max_digits
  claim was_all_digits(result.bits) == is_number(digits)
  claim if is_number(digits) {
    result.bits >> spare_bits == key_for(digits) and result.length == length_for(digits)
  }

  if size == 0 { return Packed { bits: 0, length: 0 } }

  last = (size - 1) & ~1
  var bits = if size % 2 == 1 {
    digit_codes[digits[last]]
  } else {
    pair_codes[digits.load_le16(last)]
  }

  var length = length_of(bits)
  proof if size % 2 == 1 {
    packs_one(digits[last..])
  } else {
    packs_two(digits[last..], digits.load_le16(last))
  }

  for pair in reverse 0..last / 2 {
    // The digits after this pair are packed.
    invariant is_packed(digits[2 * pair..], bits, length)

    code = pair_codes[digits.load_le16(2 * pair)]
    proof packs_two_more(digits[2 * pair..], digits.load_le16(2 * pair), bits, length)
    bits = prepend(code, bits)
    length += length_of(code)
  }

  Packed { bits, length }
}

// The shift drops the length that the previous code left in the spare bits.
fn prepend(code: Code, bits: u64) -> u64 { code | bits >> length_of(code) }

// A code has two zeros above its length, and reading six bits is free in a shift.
fn length_of(code: Code) -> Int { Int(code & 63) }

// Digits leave a length of at most 8 in the spare bits. Anything else leaves a word of ones, which
// at most seven pairs have shifted by at most eight bits each.
fn was_all_digits(bits: u64) -> Bool { u8.wrap(bits) != 0xff }

// Returns how many of a key's bits are left when the zeros at its end are dropped.
internal fn significant_bits(key: Key) -> Depth { key_bits - (key | key_count).trailing_zeros() }

// Drops a key's first digit, and returns how many bits that took.
fn drop_digit(edit key: Key) -> Int {
  claim key == after_digit(old key) and result == code_length(first_digit(old key))

  // The codes that start below 011 have a fourth bit. A branch on that couldn't be predicted.
  length = 3 + Int(key < 0b011 << (key_bits - 3))
  key = (key & ((key_count >> length) - 1)) << length
  length
}

// The first few digits of a longer number. Their codes take the top `length` bits of the key.
internal data Beginning { number: Number, length: Depth }

internal spec fn Beginning.spells(self, digits: [u8]) -> Bool {
  is_number(digits)
    and digits.size < max_digits
    and @number.bits == bits_for(digits)
    and @length == length_for(digits)
}

// A number's beginnings, from the empty one up to the one that lacks only its last digit.
internal type Beginnings { key: Key, internal readonly count: Length, lengths: [u8; max_digits] }

internal spec fn Beginnings.are_of(self, digits: [u8]) -> Bool {
  is_number(digits)
    and @key == key_for(digits)
    and @count == digits.size
    and every size in 0..@count { @lengths[size] == length_for(digits[..size]) }
}

// Finds where each digit starts in a number's key.
internal inline fn beginnings_of(key: Key) -> Beginnings {
  proved require can_be_dialled(key, max_digits)

  spec digits = digits_for(key, max_digits)
  claim result.are_of(digits)
  claim never panics
  claim terminates

  var lengths = [u8(0); max_digits], count = 0, length = 0, rest: Key = key
  while rest != 0 {
    invariant 0 <= count <= digits.size and rest == key_for(digits[count..])
    invariant length == length_for(digits[..count])

    // Each digit that's been passed has its start recorded.
    invariant every size in 0..count { lengths[size] == length_for(digits[..size]) }
    decreases max_digits - count

    proof drops_digit(digits, count)
    lengths[count] = u8(length)
    length += drop_digit(edit rest)
    count += 1
  }

  proof drops_digit(digits, count)
  Beginnings { key, count, lengths }
}

// Returns the beginning that has this many digits.
internal inline fn Beginnings.of_size(self, size: Length) -> Beginning {
  proved require can_be_dialled(@key, max_digits), size < @count

  spec digits = digits_for(@key, max_digits)
  proved require @are_of(digits)
  claim result.spells(digits[..size])
  claim never panics

  proof cuts_key_short(digits, size)
  length = Depth(@lengths[size])
  bits_left = key_bits - length
  Beginning { number: Number.of(@key >> bits_left << bits_left, size), length }
}

// Returns the number that has one more ASCII digit.
internal inline fn Beginning.followed_by(self, digit: u8, digits: ProofOnly<List<u8>>) -> Number {
  proved require @spells(digits), '0' <= digit <= '9'
  claim result.bits == bits_for(digits + [digit]) and result.size() == digits.size + 1
  claim never panics

  proof appends_digit(digits, digit)
  Number.of(@number.key() + Key(digit_codes[digit] >> spare_bits >> @length), @number.size() + 1)
}
