// Why packing by the tables of codes gives each number its key.

part of number

// These try every entry of both tables, which is more than a proof could. The two lemmas below
// aren't proved unless they're true.
const digits_are_coded: Bool = every c in 0..1 << 8 { digit_codes[c] == digit_code(u8(c)) }
const pairs_are_coded: Bool = every pair in 0..1 << 16 { pair_codes[pair] == pair_code(u16(pair)) }

fn digit_code(c: u8) -> Code {
  match c {
    '0'..='4' => u64(c - '0' + 1) << 60 | 4
    '5'..='9' => u64(c - '5' + 3) << 61 | 3
    else => not_digits
  }
}

fn pair_code(pair: u16) -> Code {
  (head, tail) = (digit_code(u8.wrap(pair)), digit_code(u8.wrap(pair >> 8)))
  if head == not_digits or tail == not_digits { return not_digits }
  (head | tail >> (head & spare_mask)) +% (tail & spare_mask)
}

proof fn pair_is_coded(pair: u16) {
  claim pair_codes[pair] == pair_code(pair)
  prove pairs_are_coded
}

proof fn digit_is_coded(c: u8) {
  claim digit_codes[c] == digit_code(c)
  prove digits_are_coded
}

internal proof fn key_fits(digits: [u8]) {
  require is_number(digits)
  claim 0 <= key_for(digits) < key_count
  claim key_for(digits) % (1 << (key_bits - length_for(digits))) == 0
  claim key_for(digits) + keys_under(digits) <= key_count

  if digits.size > 0 { key_fits(digits[1..]) }
}

// What `pack` holds once it has joined these digits.
spec fn is_packed(digits: [u8], bits: u64, length: Int) -> Bool {
  opaque
  if not 1 <= digits.size <= max_digits or not 0 <= length <= 63 * digits.size { return false }
  if is_number(digits) {
    return bits >> 4 == key_for(digits) and bits & spare_mask <= 8 and length == length_for(digits)
  }

  has_ones(bits, (digits.size - 1) / 2)
}

// Whether the bits have what's left of `not_digits` once this many pairs have shifted it.
spec fn has_ones(bits: u64, pairs: Int) -> Bool {
  require 0 <= pairs <= 7

  ones = u64.max_value() >> (8 * pairs)
  bits & ones == ones
}

proof fn packs_one(digits: [u8]) {
  require digits.size == 1

  code = digit_codes[digits[0]]
  claim is_packed(digits, code, length_of(code))
  digit_is_coded(digits[0])
}

proof fn packs_two(digits: [u8], pair: u16) {
  require digits.size == 2, pair == digits[0] + 256 * digits[1]

  code = pair_codes[pair]
  claim is_packed(digits, code, length_of(code))
  pair_is_coded(pair)
}

proof fn packs_two_more(digits: [u8], pair: u16, bits: u64, length: Int) {
  require 2 < digits.size <= max_digits, pair == digits[0] + 256 * digits[1]
  require is_packed(digits[2..], bits, length)

  code = pair_codes[pair]
  claim is_packed(digits, prepend(code, bits), length + length_of(code))
  pair_is_coded(pair)
  if is_number(digits) {
    has_room_for_pair(digits[2..], bits)
    (first, second) = (digits[0], digits[1])
    joins_codes(first, second, pair, bits)
  } else if not is_number(digits[2..]) {
    keeps_ones(pair, bits, (digits.size - 3) / 2, (digits.size - 1) / 2)
  }
}

// Shifting by a pair's length loses none of the key.
proof fn has_room_for_pair(digits: [u8], bits: u64) {
  require is_number(digits), digits.size <= max_digits - 2, bits >> 4 == key_for(digits)
  claim bits & 0xff0 == 0

  key_fits(digits)
  prove key_for(digits) % 256 == 0
}

// A bad pair leaves a word of ones, and each pair before it shifts out at most eight of them.
proof fn keeps_ones(pair: u16, bits: u64, pairs_before: Int, pairs: Int) {
  require 0 <= pairs_before < pairs <= 7
  require pair_code(pair) == not_digits or has_ones(bits, pairs_before)
  claim has_ones(prepend(pair_code(pair), bits), pairs)
}

proof fn joins_codes(first: u8, second: u8, pair: u16, bits: u64) {
  require '0' <= first <= '9', '0' <= second <= '9', pair == first + 256 * second

  rest = code_key(second) + (bits >> 4 >> code_length(second))
  claim prepend(pair_code(pair), bits) >> 4 == code_key(first) + (rest >> code_length(first))

  claim length_of(pair_code(pair)) == code_length(first) + code_length(second)
  claim if bits & 0xff0 == 0 { prepend(pair_code(pair), bits) & spare_mask <= 8 }
}

// Returns how many keys belong to the numbers that start with a prefix.
internal spec fn keys_under(prefix: [u8]) -> Int { 1 << max(key_bits - length_for(prefix), 0) }

// A number starts with a prefix exactly when its key is in the prefix's span.
internal proof fn span_has_its_numbers(prefix: [u8], digits: [u8]) {
  require is_number(prefix), is_number(digits)
  decreases prefix.size
  claim prefix.is_prefix_of(digits)
    == (key_for(prefix) <= key_for(digits) < key_for(prefix) + keys_under(prefix))

  if prefix.size > 0 { key_fits(prefix[1..]) }
  if digits.size > 0 { key_fits(digits[1..]) }
  if prefix.size > 0 and digits.size > 0 {
    span_has_its_numbers(prefix[1..], digits[1..])
    prove key_for(prefix[1..]) % 16 == 0 and key_for(digits[1..]) % 16 == 0
    prove keys_under(prefix[1..]) == keys_under(prefix) * if prefix[0] < '5' { 16 } else { 8 }
    prove key_for(prefix[1..]) + keys_under(prefix[1..]) <= key_count
    prove prefix.is_prefix_of(digits)
      == (prefix[0] == digits[0] and prefix[1..].is_prefix_of(digits[1..]))
  }
}

internal proof fn keys_differ(a: [u8], b: [u8]) {
  require is_number(a), is_number(b)
  claim if key_for(a) == key_for(b) { a == b }

  span_has_its_numbers(a, b)
  span_has_its_numbers(b, a)
}

// Whether a key is that of a number of at most this many digits. Not every key is, since only zeros
// follow a number's end.
internal spec fn can_be_dialled(key: Int, most: Int) -> Bool {
  opaque

  decreases max(most, 0)

  key == 0
    or (most > 0 and 1 << 56 <= key < key_count and can_be_dialled(after_digit(key), most - 1))
}

spec fn first_digit(key: Int) -> u8 {
  if key < 3 << 57 { u8.wrap('0' - 1 + (key >> 56)) } else { u8.wrap('5' - 3 + (key >> 57)) }
}

spec fn after_digit(key: Int) -> Int {
  if key < 3 << 57 { key % (1 << 56) * 16 } else { key % (1 << 57) * 8 }
}

// Returns the number that has a key.
internal spec fn digits_for(key: Int, most: Int) -> [u8] {
  opaque

  require can_be_dialled(key, most), most <= max_digits
  decreases max(most, 0)
  claim is_number(result) and result.size <= max(most, 0) and key_for(result) == key

  if key == 0 { return [] }
  rest = digits_for(after_digit(key), most - 1)
  digits = [first_digit(key)] + rest
  prove digits[1..] == rest
  digits
}

// Both a prefix's first key and the one after its last belong to numbers.
internal proof fn span_can_be_dialled(prefix: [u8], most: Int) {
  require is_number(prefix), prefix.size <= most
  decreases prefix.size

  end = key_for(prefix) + keys_under(prefix)
  claim can_be_dialled(key_for(prefix), most)
  claim end == key_count or can_be_dialled(end, most)

  if prefix.size > 0 {
    rest = prefix[1..]
    key_fits(rest)
    span_can_be_dialled(rest, most - 1)
    prove key_for(rest) % 16 == 0 and keys_under(rest) % 16 == 0
    prove keys_under(rest) == keys_under(prefix) * if prefix[0] < '5' { 16 } else { 8 }
    prove after_digit(key_for(prefix)) == key_for(rest)
    prove after_digit(end) == (key_for(rest) + keys_under(rest)) % key_count
    prove can_be_dialled(0, most - 1)
  }
}

// A code that's cut short and padded with zeros is another code, or the end.
internal proof fn cut_short_can_be_dialled(key: Key, bits: Depth, most: Int) {
  require can_be_dialled(key, most)
  decreases max(most, 0)

  short = key >> bits << bits
  claim can_be_dialled(short, most)

  if key > 0 {
    more = min(bits + code_length(first_digit(key)), key_bits)
    cut_short_can_be_dialled(after_digit(key), more, most - 1)
    prove after_digit(short) == after_digit(key) >> more << more
  }
}

internal proof fn bits_hold_key(digits: [u8]) {
  require is_number(digits)
  claim bits_for(digits) >> 4 == key_for(digits) and digit_count(bits_for(digits)) == digits.size

  key_fits(digits)
}

proof fn length_grows(digits: [u8], size: Int) {
  require 0 <= size < digits.size
  decreases size
  claim length_for(digits[..size + 1]) == length_for(digits[..size]) + code_length(digits[size])

  if size > 0 {
    length_grows(digits[1..], size - 1)
    prove digits[..size + 1][1..] == digits[1..][..size]
    prove digits[..size][1..] == digits[1..][..size - 1]
  }
}

// What `drop_digit` does to the key of the digits after the first `size`.
proof fn drops_digit(digits: [u8], size: Int) {
  require is_number(digits), 0 <= size <= digits.size

  rest = key_for(digits[size..])
  claim (rest == 0) == (size == digits.size)
  claim if size < digits.size {
    after_digit(rest) == key_for(digits[size + 1..])
      and length_for(digits[..size + 1])
        == length_for(digits[..size]) + code_length(first_digit(rest))
  }

  if size < digits.size {
    prove digits[size..][1..] == digits[size + 1..]
    splits_key(digits[size..])
    length_grows(digits, size)
  }
}

proof fn splits_key(digits: [u8]) {
  require is_number(digits), digits.size > 0
  claim key_for(digits) > 0 and after_digit(key_for(digits)) == key_for(digits[1..])
  claim first_digit(key_for(digits)) == digits[0]

  key_fits(digits[1..])
  prove key_for(digits[1..]) % 16 == 0
}

internal proof fn span_is_node(digits: [u8]) {
  require is_number(digits)

  bits = key_bits - length_for(digits)
  claim 0 <= bits <= key_bits and keys_under(digits) == nodes.keys_in(bits)
  claim 0 <= key_for(digits) < key_count and nodes.is_edge(key_for(digits), bits)

  key_fits(digits)
}

proof fn cuts_key_short(digits: [u8], size: Int) {
  require is_number(digits), 0 <= size <= digits.size

  bits = key_bits - length_for(digits[..size])
  claim 0 <= bits <= key_bits and key_for(digits) >> bits << bits == key_for(digits[..size])

  span_is_node(digits)
  span_is_node(digits[..size])
  span_has_its_numbers(digits[..size], digits)
  nodes.node_by_masks(key_for(digits), bits)
}

proof fn appends_code(digits: [u8], digit: u8) {
  require is_number(digits), digits.size < max_digits, '0' <= digit <= '9'
  decreases digits.size
  claim key_for(digits + [digit]) == key_for(digits) + (code_key(digit) >> length_for(digits))

  if digits.size > 0 {
    appends_code(digits[1..], digit)
    key_fits(digits[1..])
    shifts_sum(key_for(digits[1..]), code_key(digit), length_for(digits[1..]), digits[0])
  }
}

proof fn shifts_sum(key: Key, code: Key, length: Depth, first: u8) {
  require key % 16 == 0, length <= key_bits - 4

  shift = code_length(first)
  claim (key + (code >> length)) >> shift == (key >> shift) + (code >> (shift + length))

  prove code >> length >> 3 == code >> (3 + length) by bits
  prove code >> length >> 4 == code >> (4 + length) by bits
}

// What `Beginning.followed_by` does to the bits of these digits.
proof fn appends_digit(digits: [u8], digit: u8) {
  require is_number(digits), digits.size < max_digits, '0' <= digit <= '9'

  key = (bits_for(digits) >> 4) + (digit_codes[digit] >> 4 >> length_for(digits))
  claim key == key_for(digits + [digit]) < key_count
  claim digit_count(bits_for(digits)) == digits.size

  // The code looks the digit up in a table, and `key_for` works it out.
  digit_is_coded(digit)
  bits_hold_key(digits)
  appends_code(digits, digit)
  key_fits(digits + [digit])
}
