// Phone numbers, as strings of digits in which leading zeros matter.

part proofs/number

// This has the compiler search hard enough to prove Number's `where`, so `parse` doesn't test it.
must only panic explicitly

// The most that fit in a key. An international number has up to 15, after a prefix such as 011.
const max_digits = 18

// A number's digits with a 1 in front, so that 007 is 1007 and 7 is 17. Consecutive numbers of one
// length have consecutive keys, and no two numbers share a key.
pub type Key = Int where 10 <= it < 2_000_000_000_000_000_000

// If the key were private or readonly, a caller's tests couldn't be given generated numbers.
pub type Number { internal key: Key } where starts_with_one(key)

// The other keys lie between two lengths, and are no number's.
inline fn starts_with_one(key: Key) -> Bool {
  all_zeros = largest_power_in[key.bit_width()]
  u64.wrap(key - all_zeros) < u64.wrap(all_zeros)
}

internal spec fn are_numbers(keys: [Key]) -> Bool { keys.all(key => starts_with_one(key)) }

// The largest power of ten that fits in each count of bits. It's quicker than counting digits.
const largest_power_in: List<Int> =
  List.filled_by(64, width => 10.pow(max(Int.max_value() >> (63 - width), 1).ilog10()))

pub Number is Equal, Ordered

pub Number is Shown {
  fn text(self) -> Text {
    digits = "{@key}"
    digits.trim_prefix("1")
  }
}

pub data NotANumber {}

pub NotANumber is Shown {
  fn text(self) -> Text {
    "a phone number is 1 to {max_digits} digits, and nothing else"
  }
}

const powers_of_ten: List<Int> = List.filled_by(max_digits + 1, n => 10.pow(n))

// Use this for a key that can't be trusted.
internal inline fn Number.from_key(key: Key) -> Number fails NotANumber {
  if not starts_with_one(key) { fail NotANumber {} }
  Number { key }
}

// Accepts only digits. A + is refused, since it might stand for 00, 011 or nothing, and each of
// those makes a different number.
pub fn Number.parse(digits: Str) -> Number fails NotANumber {
  claim succeeds == (1 <= digits.size <= 18 and digits.bytes.all(byte => '0' <= byte <= '9'))
  claim if succeeds {
    powers_of_ten[digits.size] <= result.key < 2 * powers_of_ten[digits.size]
  }

  claim if succeeds {
    result.key == powers_of_ten[digits.size] + value_of_digits(digits.bytes, 10)
  }

  if 8 < digits.size <= 16 {
    return number_of(digits.size, two_words(digits.bytes) else fail NotANumber {})
  }

  if digits.size > max_digits { fail NotANumber {} }
  value = digits.bytes.parse_digits(10) else fail NotANumber {}
  proof value_is_below_power(digits.bytes)
  number_of(digits.size, value)
}

// Its one comparison proves Number's `where`, which takes much longer to test.
inline fn number_of(digit_count: Int, value: Int) -> Number {
  require 1 <= digit_count <= max_digits

  all_zeros = powers_of_ten[digit_count]
  if not (0 <= value < all_zeros) { panic("a value has no more digits than it was read from") }
  Number { key: all_zeros + value }
}

const each_byte: u64 = 0x0101_0101_0101_0101

// Reads digits from two words that overlap. No branch depends on how many there are, since the
// processor couldn't predict it, and would stop overlapping one lookup's wait with the next.
inline fn two_words(digits: [u8]) -> Int? {
  require 8 < digits.size <= 16
  claim (result is not none) == digits.all(byte => '0' <= byte <= '9')
  claim if result is some(value) { 0 <= value < powers_of_ten[digits.size] }
  claim if result is some(value) { value == value_of_digits(digits, 10) }

  (front, tail) = (values_at(digits, 0), values_at(digits, digits.size - 8))
  if (are_over_nine(front) | are_over_nine(tail)) != 0 { return none }

  proof word_spells(digits, 0, front, digits.size - 8)
  proof word_spells(digits, digits.size - 8, tail, 8)
  proof value_splits(digits, 8)
  leading_digits(front, digits.size - 8) * 100_000_000 + leading_digits(tail, 8)
}

spec fn byte_of(word: u64, at: Int) -> u8 {
  require 0 <= at < 8

  u8.wrap(word >> (8 * at))
}

// Returns eight bytes, with each digit turned into its value, and anything else into more than 9.
inline fn values_at(digits: [u8], start: Int) -> u64 {
  require 0 <= start <= digits.size - 8
  claim every at in 0..8 {
    (byte_of(result, at) <= 9) == ('0' <= digits[start + at] <= '9')
  }

  claim every at in 0..8 {
    byte_of(result, at) > 9 or Int(byte_of(result, at)) == digits[start + at] - '0'
  }

  digits.load_le64(start) ^ (each_byte * '0')
}

inline fn are_over_nine(word: u64) -> u64 {
  claim (result == 0) == every at in 0..8 { byte_of(word, at) <= 9 } by bits

  ((word +% each_byte * 0x76) | word) & (each_byte * 0x80)
}

// The number whose digits are the word's lowest `count` bytes.
spec fn value_of_bytes(word: u64, count: Int) -> Int {
  require 0 <= count <= 8

  if count == 0 {
    0
  } else {
    10 * value_of_bytes(word, count - 1) + byte_of(word, count - 1)
  }
}

// Reads the word's lowest `count` bytes as digits.
inline fn leading_digits(word: u64, count: Int) -> Int {
  require 1 <= count <= 8
  claim if every at in 0..8 { byte_of(word, at) <= 9 } { 0 <= result < powers_of_ten[count] } by {
    cases count
  }

  claim if every at in 0..8 { byte_of(word, at) <= 9 } {
    result == value_of_bytes(word, count)
  } by {
    cases count
    unfold value_of_bytes(word, count) 9
  }

  ones = word <<% (8 * (8 - count))
  prove every at in 0..8 {
    byte_of(ones, at) == if at < 8 - count { 0 } else { byte_of(word, (at + count) & 7) }
  } by bits

  Int(join_fours(join_twos(join_ones(ones))))
}

spec fn quarter_of(word: u64, at: Int) -> Int {
  require 0 <= at < 4

  Int(u16.wrap(word >> (16 * at)))
}

// Each of these joins a word's numbers in pairs, with the lower of each pair as the first digits.

inline fn join_ones(word: u64) -> u64 {
  claim if every at in 0..8 { byte_of(word, at) <= 9 } {
    every at in 0..4 {
      quarter_of(result, at) == 10 * Int(byte_of(word, 2 * at)) + Int(byte_of(word, 2 * at + 1))
    }
  } by bits

  ((word *% (1 + (10 << 8))) >> 8) & 0x00ff_00ff_00ff_00ff
}

inline fn join_twos(word: u64) -> u64 {
  claim if every at in 0..4 { quarter_of(word, at) <= 99 } {
    every at in 0..2 {
      quarter_of(result, 2 * at) == 100 * quarter_of(word, 2 * at) + quarter_of(word, 2 * at + 1)
    }
  } by bits

  claim result & 0xffff_0000_ffff_0000 == 0 by bits

  ((word *% (1 + (100 << 16))) >> 16) & 0x0000_ffff_0000_ffff
}

inline fn join_fours(word: u64) -> u64 {
  claim if word & 0xffff_0000_ffff_0000 == 0 {
    result == 10_000 * quarter_of(word, 0) + quarter_of(word, 2)
  } by bits

  (word *% (1 + (10_000 << 32))) >> 32
}

pub fn Number.digit_count(self) -> Int { @key.ilog10() }

// Whether this key and those that follow it, `count` in all, belong to numbers of one length.
pub fn is_run_of_numbers(first_key: Int, count: Int) -> Bool {
  key = Key.of(first_key) else return false
  all_zeros = powers_of_ten[key.ilog10()]
  1 <= count <= 2 * all_zeros - key
}

// Returns the number that's `steps` further on, or none if no number of the same length is.
pub fn Number.plus(self, steps: Int) -> Number? {
  spec lowest = powers_of_ten[@digit_count()]
  claim (result is not none) == (lowest <= @key + steps < 2 * lowest)
  claim if result is some(next) {
    next.key == @key + steps and next.digit_count() == @digit_count()
  }

  key = try @key.checked_add(steps)
  all_zeros = powers_of_ten[@digit_count()]
  if all_zeros <= key < 2 * all_zeros { Number { key } } else { none }
}

// The rule that a block's ends are of one length goes by this count.
pub proof fn every_digit_is_counted(digits: Str) {
  require digits.size <= Size.max_items()
  claim if Number.parse(digits) returns number { number.digit_count() == digits.size }
}

// However many zeros they begin with, numbers of different lengths are never confused.
pub proof fn leading_zeros_matter(shorter: Str, longer: Str) {
  require shorter.size < longer.size <= Size.max_items()
  claim (Number.parse(shorter) != Number.parse(longer)) catch _ { true }
}

// No two texts make the same number, even if they're of one length.
pub proof fn no_two_texts_share_a_number(a: Str, b: Str) {
  require a.size <= Size.max_items(), b.size <= Size.max_items()
  claim if Number.parse(a) returns first and Number.parse(b) returns second {
    (first == second) == (a == b)
  }

  if a.size == b.size and are_digits(a.bytes) and are_digits(b.bytes) {
    one_spelling(a.bytes, b.bytes)
  }
}
