import ./plain

type Digit = Int where 0 <= it <= 9

fn text_of(digits: [Digit]) -> Text {
  digits.first_items(max_digits).map(digit => "{digit}").join("")
}

fn key_of(digits: Str) -> Key { (Number.parse(digits) else panic("not a number")).key() }

test "the code, worked by hand" {
  expect key_of("") == 0
  expect key_of("01234") == 0b0001_0010_0011_0100_0101 << 40
  expect key_of("56789") == 0b011_100_101_110_111 << 45
  expect key_of("444444444444444") == 0x555_5555_5555_5555
  expect span_of("") == Span { start: 0, end: key_count }
  expect span_of("99") == Span { start: 0b111_111 << 54, end: key_count }
}

test "only strings of up to 15 digits are numbers" {
  expect Number.parse("123456789012345") is not none
  expect Number.parse(each("1234567890123456", "+44", "12 3", "1/", "1:", "١٢")) is none
}

test "a number's key is in a prefix's span exactly when it starts with that prefix" (
  stem: List<Digit>,
  prefix_end: List<Digit>,
  number_end: List<Digit>,
) {
  prefix = text_of(stem + prefix_end.first_items(2))
  number = text_of(stem + number_end)
  span = span_of(prefix) else panic("not a prefix")
  expect (span.start <= key_of(number) < span.end) == number.starts_with(prefix)
}

test "keys sort as their digits do" (stem: List<Digit>, a: List<Digit>, b: List<Digit>) {
  (first, second) = (text_of(stem + a), text_of(stem + b))
  expect (key_of(first) < key_of(second)) == (first < second)
}

test "digits are packed as they would be one at a time" (digits: List<Digit>) {
  text = text_of(digits)
  expect span_of(text) == plain.span_of(text)
  expect key_of(text) == plain.span_of(text)?.start
}

test "any byte, at any place in a number of any size, is judged as it would be by itself" {
  size = each(1..=16)
  others: u8 = each('0', '9')  // These shift a bad byte's mark the most, and the least.
  for at in 0..size {
    var text = List<u8>.filled(size, others)
    for byte in 0..256 {
      text[at] = u8(byte)
      expect span_of(text) == plain.span_of(text)
      expect Number.parse(text)?.key() == plain.span_of(text)?.start
    }
  }
}

test "every pair of bytes is packed as it would be one at a time" {
  for pair in 0..1 << 16 {
    text = u16(pair).le_bytes()
    expect span_of(text) == plain.span_of(text)
  }
}

test "a number knows how many digits it has" {
  (digit, size) = (each("0", "4", "6", "9"), each(0..=15))
  expect Number.parse(digit.repeat(size))?.size() == size
}

test "a key's beginnings are its number's, and any digit can follow each" {
  text = each("", "0", "90", "0123456789", "000000000000000", "444444444444444", "999999999999999")
  beginnings = beginnings_of(key_of(text))
  expect beginnings.count == text.size
  for size in 0..text.size {
    beginning = beginnings.of_size(size)
    expect beginning.number == Number.parse(text[..size])
    for digit in "0123456789".bytes {
      expect beginning.followed_by(digit, proof_only(text.bytes[..size]))
        == Number.parse("{text[..size]}{Char(digit)}")
    }
  }
}
