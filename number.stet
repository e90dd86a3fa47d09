// Phone numbers, as strings of digits in which leading zeros matter.

// The most that fit in a key. An international number has up to 15, after a prefix such as 011.
const max_digits = 18

// A number's digits with a 1 in front, so that 007 is 1007 and 7 is 17. Consecutive numbers of one
// length have consecutive keys, and no two numbers share a key.
pub type Key = Int where 10 <= it < 2_000_000_000_000_000_000

pub type Number { internal key: Key }

pub Number is Equal, Ordered

pub Number is Shown {
  fn text(self) -> Text {
    digits = "{@key}"
    digits[1..]
  }
}

pub data NotANumber {}

pub NotANumber is Shown {
  fn text(self) -> Text {
    "a phone number is 1 to {max_digits} digits, and nothing else"
  }
}

const powers_of_ten: List<Int> = List.filled_by(max_digits + 1, n => 10.pow(n))

// Accepts only digits. A + is refused, since it might stand for 00, 011 or nothing, and each of
// those makes a different number.
pub fn Number.parse(digits: Str) -> Number fails NotANumber {
  tested claim succeeds == (1 <= digits.size <= 18 and digits.bytes.all(byte => '0' <= byte <= '9'))
  tested claim if succeeds {
    powers_of_ten[digits.size] <= result.key < 2 * powers_of_ten[digits.size]
  }

  if 8 < digits.size <= 16 {
    return Number {
      key: powers_of_ten[digits.size] + (two_words(digits.bytes) else fail NotANumber {}),
    }
  }

  if digits.size > max_digits { fail NotANumber {} }
  value = digits.bytes.parse_digits(10) else fail NotANumber {}
  proof value_is_below_power(digits.bytes)
  Number { key: powers_of_ten[digits.size] + value }
}

const each_byte: u64 = 0x0101_0101_0101_0101

// Reads digits from two words that overlap. No branch depends on how many there are, since the
// processor couldn't predict it, and would stop overlapping one lookup's wait with the next.
inline fn two_words(digits: [u8]) -> Int? {
  require 8 < digits.size <= 16

  head = (digits.load_le64(0) ^ (each_byte * '0')) <<% (8 * (16 - digits.size))
  tail = digits.load_le64(digits.size - 8) ^ (each_byte * '0')
  if (are_over_nine(head) | are_over_nine(tail)) != 0 { return none }
  eight_digits(head) * 100_000_000 + eight_digits(tail)
}

inline fn are_over_nine(word: u64) -> u64 {
  ((word +% each_byte * 0x76) | word) & (each_byte * 0x80)
}

// Each byte is a digit's value, and the lowest is the first. Each step joins neighbors in pairs.
inline fn eight_digits(word: u64) -> Int {
  twos = ((word *% (1 + (10 << 8))) >> 8) & 0x00ff_00ff_00ff_00ff
  fours = ((twos *% (1 + (100 << 16))) >> 16) & 0x0000_ffff_0000_ffff
  Int((fours *% (1 + (10_000 << 32))) >> 32)
}

pub fn Number.digit_count(self) -> Int { @key.ilog10() }

// Whether this key and those that follow it, `count` in all, belong to numbers of one length.
pub fn is_run_of_numbers(first_key: Int, count: Int) -> Bool {
  key = Key.of(first_key) else return false
  all_zeros = powers_of_ten[key.ilog10()]
  1 <= count <= 2 * all_zeros - key
}

// Returns the number that's `steps` further on, or none if no number of the same length is.
pub fn Number.plus(self, steps: Int) -> Number? {
  key = try @key.checked_add(steps)
  all_zeros = powers_of_ten[@digit_count()]
  if all_zeros <= key < 2 * all_zeros { Number { key } } else { none }
}

// However many zeros they begin with, numbers of different lengths are never confused.
pub proof fn leading_zeros_matter(shorter: Str, longer: Str) {
  require shorter.size < longer.size
  claim (Number.parse(shorter) != Number.parse(longer)) catch _ { true }
}

proof fn value_is_below_power(digits: [u8]) {
  require digits.size <= max_digits, every byte in digits { '0' <= byte <= '9' }
  claim value_of_digits(digits, 10) < powers_of_ten[digits.size]

  if digits.size > 0 { value_is_below_power(digits[..digits.size - 1]) }
}
