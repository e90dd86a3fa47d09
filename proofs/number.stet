// Lemmas about the value of a run of digits.

part of number

spec fn are_digits(bytes: [u8]) -> Bool {
  every byte in bytes { '0' <= byte <= '9' }
}

proof fn one_spelling(a: [u8], b: [u8]) {
  require a.size == b.size, are_digits(a), are_digits(b)
  claim if value_of_digits(a, 10) == value_of_digits(b, 10) { a == b }

  if a.size > 0 { one_spelling(a[..a.size - 1], b[..b.size - 1]) }
}

proof fn word_spells(digits: [u8], start: Int, word: u64, count: Int) {
  require 0 <= count <= 8, 0 <= start <= digits.size - count, are_digits(digits)
  require every at in 0..count { Int(byte_of(word, at)) == digits[start + at] - '0' }
  claim value_of_bytes(word, count) == value_of_digits(digits[start..start + count], 10)

  if count > 0 { word_spells(digits, start, word, count - 1) }
}

proof fn value_splits(digits: [u8], count: Int) {
  require 0 <= count <= min(digits.size, 8)
  claim value_of_digits(digits, 10)
    == value_of_digits(digits[..digits.size - count], 10) * powers_of_ten[count]
      + value_of_digits(digits[digits.size - count..], 10)

  if count > 0 { value_splits(digits[..digits.size - 1], count - 1) }
}

proof fn value_is_below_power(digits: [u8]) {
  require digits.size <= max_digits, every byte in digits { '0' <= byte <= '9' }
  claim value_of_digits(digits, 10) < powers_of_ten[digits.size]

  if digits.size > 0 { value_is_below_power(digits[..digits.size - 1]) }
}
