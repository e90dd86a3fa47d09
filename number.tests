type Digit = Int where 0 <= it <= 9

fn spelled(first: Digit, rest: [Digit]) -> Text {
  var text = "{first}"
  for digit in rest.first_items(17) { text.add("{digit}") }
  text
}

test "leading zeros make a different number" {
  expect Number.parse("0123") != Number.parse("123")
  expect Number.parse("0") != Number.parse("00")
  expect Number.parse("0123") == Number.parse("0123")
}

test "a number prints as it was written" (first: Digit, rest: List<Digit>) {
  digits = spelled(first, rest)
  number = Number.parse(digits)
  expect "{number}" == digits and number.digit_count() == digits.size
}

test "the shortest and longest numbers" {
  digits = each("0", "9").repeat(each(1, 18))
  expect "{Number.parse(digits)}" == digits
}

test "anything but 1 to 18 digits is refused" {
  text = each("", "+44", "-1", " 12", "12 ", "1_000", "12a", "١٢", "0000000000000000000")
  expect Number.parse(text) fails NotANumber {}
}

test "counting on keeps a number's length" {
  expect Number.parse("0099").plus(1) == Number.parse("0100")
  expect Number.parse("0100").plus(-100) == Number.parse("0000")
  expect Number.parse("0100").plus(-101) is none
  expect Number.parse("99").plus(each(1, 901, Int.max_value(), Int.min_value())) is none
}

fn plain_key(text: Str) -> Int? {
  if not (1 <= text.size <= 18) { return none }
  var key = 1
  for byte in text.bytes { key = 10 * key + Int(try byte.to_digit(10)) }
  key
}

// The last two take two and three bytes, which have their top bits set.
test "a stray character is refused in any place, at any length" {
  strays = List.filled_by(128, byte => "{Char(u8(byte))}") + ["°", "๐"]
  digits = "9081726354453627180"
  size = each(0..=18)
  for at in 0..=size {
    for stray in strays {
      text = "{digits[..at]}{stray}{digits[at..size]}"
      expect (some(Number.parse(text).key) catch _ { none }) == plain_key(text)
    }
  }
}

test "a key is a number's just if its first digit is 1" {
  tens = List.filled_by(18, n => 10.pow(n + 1))
  for edge in tens + tens.map(ten => 2 * ten) + List.filled_by(61, n => 2.pow(n)) {
    for key in [edge - 1, edge, edge + 1].filter_map(near => Key.of(near)) {
      expect (Number.from_key(key) succeeds) == "{key}".starts_with("1")
    }
  }
}
