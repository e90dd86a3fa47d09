// Lemmas that tie loads, stores and counts of words to the single bits of a run of bytes.

part of bits

pub spec fn all_fit(values: [Int], width: Int) -> Bool {
  width >= 0 and every value in values { 0 <= value < 1 << width }
}

// Returns how many of the first `size` bits are set.
pub spec fn ones_before(bytes: [u8], size: Int) -> Int {
  opaque

  claim 0 <= result <= max(size, 0)

  if size <= 0 { 0 } else { ones_before(bytes, size - 1) + bit_at(bytes, size - 1) }
}

// Returns how many of a word's lowest `count` bits are set.
pub spec fn ones_below(word: u64, count: Int) -> Int {
  require 0 <= count <= 64

  if count == 64 { word.count_ones() } else { lowest(word, count).count_ones() }
}

pub proof fn slice_has_same_bits(bytes: [u8], start: Int, end: Int) {
  require 0 <= start <= end <= bytes.size
  claim every at in 0..8 * (end - start) {
    bit_at(bytes[start..end], at) == bit_at(bytes, 8 * start + at)
  }
}

proof fn word_is_read(bytes: [u8], bit: Int, width: Width) {
  require 0 <= bit, bit / 8 + 8 <= bytes.size

  spec word = bytes.load_le64(bit >> 3) >> (bit & 7)
  claim lowest(word, width) == number_at(bytes, bit, width)
  claim word_matches(lowest(word, width), bytes, bit, 0, width)

  low_bits.shifted_load_matches(bytes, bit)
  low_bits.field_is_number(word, bytes, bit, 0, width)
}

pub proof fn lowest_keeps_bits(word: u64, count: Int) {
  require 0 <= count < 64
  claim every at in 0..64 {
    has_bit(lowest(word, count), at) == (at < count and has_bit(word, at))
  } by bits

  claim lowest(word, count) >> count == 0 by bits
}

proof fn zero_has_no_ones(bytes: [u8], bit: Int, width: Int) {
  decreases width
  require number_at(bytes, bit, width) == 0
  claim every at in bit..bit + width { bit_at(bytes, at) == 0 }

  if width > 0 { zero_has_no_ones(bytes, bit + 1, width - 1) }
}

pub proof fn one_more_is_counted(word: u64, count: Int) {
  require 0 <= count < 64
  claim ones_below(word, count + 1) == ones_below(word, count) + Int(has_bit(word, count))
}

pub proof fn word_is_counted(word: u64, bytes: [u8], start: Int, count: Int) {
  require start >= 0, 0 <= count <= 64, word_matches(word, bytes, start, 0, count)
  claim ones_below(word, count) == ones_before(bytes, start + count) - ones_before(bytes, start)

  if count > 0 {
    word_is_counted(word, bytes, start, count - 1)
    one_more_is_counted(word, count - 1)
  }
}

pub proof fn load_is_counted(bytes: [u8], at: Int, count: Int) {
  require 0 <= at <= bytes.size - 8, 0 <= count <= 64
  claim ones_below(bytes.load_le64(at), count)
    == ones_before(bytes, 8 * at + count) - ones_before(bytes, 8 * at)

  word_is_counted(bytes.load_le64(at), bytes, 8 * at, count)
}

// Says what's between bit `done` and the next one, or the end of the word's `width` bits.
pub proof fn lowest_one_is_next(word: u64, width: Width, done: Int) {
  require 0 <= done <= width, word >> width == 0

  spec rest = (word >> done) <<% done
  spec next = rest.trailing_zeros()
  claim every at in 0..64 {
    if done <= at < next { not has_bit(word, at) }
  } by bits

  claim if rest == 0 { next == 64 } else { done <= next < width and has_bit(word, next) } by bits
  claim if rest != 0 { rest & (rest - 1) == (word >> (next + 1)) <<% (next + 1) } by bits
}

proof fn zeros_add_no_ones(bytes: [u8], start: Int, end: Int) {
  require 0 <= start <= end, every at in start..end { bit_at(bytes, at) == 0 }
  claim ones_of(bytes, end) == ones_of(bytes, start)

  if start < end { zeros_add_no_ones(bytes, start, end - 1) }
}

proof fn one_bit_is_set(before: [u8], after: [u8], bit: Int) {
  require 0 <= bit < 8 * before.size
  require after == before.with_item_at(bit >> 3, before[bit >> 3] | (u8(1) << (bit & 7)))
  claim every at in 0..8 * before.size {
    bit_at(after, at) == if at == bit { 1 } else { bit_at(before, at) }
  } by {
    if at >> 3 == bit >> 3 { byte_gains_a_bit(before[bit >> 3], bit & 7, at & 7) }
  }
}

proof fn byte_gains_a_bit(byte: u8, bit: Int, at: Int) {
  require 0 <= bit < 8, 0 <= at < 8
  claim ((byte | (u8(1) << bit)) >> at) & 1 == if at == bit { 1 } else { (byte >> at) & 1 } by bits
}

// The bit of a stream that's `bytes` and then `pending`.
spec fn packed_bit(bytes: [u8], pending: u64, at: Int) -> Int {
  if at < 8 * bytes.size { bit_at(bytes, at) } else { Int(has_bit(pending, at - 8 * bytes.size)) }
}

// Whether such a stream has the first `count` values, and then zeros.
spec fn is_packing(bytes: [u8], pending: u64, width: Int, values: [Int], count: Int) -> Bool {
  opaque

  0 <= count <= values.size
    and (every at in count * width..8 * bytes.size + 64 { packed_bit(bytes, pending, at) == 0 })
    and every index in 0..count {
      every bit in 0..width {
        packed_bit(bytes, pending, index * width + bit) == bit_of(values[index], bit)
      }
    }
}

spec fn bit_of(value: Int, bit: Int) -> Int { Int(has_bit(u64.of(value) else 0, bit)) }

proof fn field_is_packed(
  bytes: [u8],
  pending: u64,
  more: [u8],
  rest: u64,
  width: Width,
  values: [Int],
  index: Int,
  next: u64,
) {
  spec used = index * width - 8 * bytes.size

  require 0 <= used < 64, 0 <= index < values.size, values[index] == next, next < 1 << width
  require is_packing(bytes, pending, width, values, index)

  spec joined = pending | (next <<% used)

  require if used + width < 64 {
    more == bytes and rest == joined
  } else {
    more.size == bytes.size + 8
      and bytes.is_prefix_of(more)
      and more.load_le64(bytes.size) == joined
      and rest == next >> (64 - used)
  }

  claim is_packing(more, rest, width, values, index + 1)

  unfold is_packing(bytes, pending, width, values, index)
  words_join(pending, next, used, width)
  if used + width >= 64 { low_bits.load_matches(more, bytes.size) }
  prove every at in 0..8 * more.size + 64 {
    packed_bit(more, rest, at)
      == if at < index * width {
        packed_bit(bytes, pending, at)
      } else {
        Int(has_bit(next, at - index * width))
      }
  }
}

proof fn words_join(pending: u64, next: u64, used: Int, width: Width) {
  require 0 <= used < 64, next < 1 << width
  claim every at in 0..64 {
    has_bit(pending | (next <<% used), at) == (has_bit(pending, at) or has_bit(next, at - used))
  } by bits

  claim if used > 0 {
    every at in 0..64 {
      has_bit(next >> (64 - used), at) == has_bit(next, at + 64 - used)
    }
  } by bits

  claim every at in 0..64 { at < width or not has_bit(next, at) } by bits
}

pub proof fn bits_make_number(bytes: [u8], start: Int, width: Width, value: u64) {
  require value < 1 << width, word_matches(value, bytes, start, 0, width)
  claim number_at(bytes, start, width) == value

  low_bits.field_is_number(value, bytes, start, 0, width)
}

proof fn packing_ends(bytes: [u8], pending: u64, all: [u8], width: Width, values: [Int]) {
  spec used = values.size * width - 8 * bytes.size

  require 0 <= used < 64, all == bytes + pending.le_bytes()[..byte_size(used)]
  require all_fit(values, width), is_packing(bytes, pending, width, values, values.size)

  claim are_fields(all, width, values)

  prove every at in 0..64 { bit_at(pending.le_bytes(), at) == Int(has_bit(pending, at)) }

  prove every at in 0..8 * all.size { bit_at(all, at) == packed_bit(bytes, pending, at) }
  prove every index, value in values { number_at(all, index * width, width) == value } by {
    bits_make_number(all, index * width, width, u64(value))
  }
}

// Counting the ones in a run of bits counts the places that they stand for.
pub proof fn ones_are_ranked(bytes: [u8], start: Int, places: [Int], first: Int, count: Int) {
  require are_rising(places), start >= 0, count >= 0
  require every at in 0..count { bit_at(bytes, start + at) == Int(places.has(first + at)) }
  claim ones_before(bytes, start + count) - ones_before(bytes, start)
    == rank_of(places, first + count) - rank_of(places, first)

  if count > 0 {
    ones_are_ranked(bytes, start, places, first, count - 1)
    rising.rank_steps(places, first + count - 1)
  }
}

// Reads the ones in bytes[start..end] from the whole.
pub proof fn ones_are_read(bytes: [u8], start: Int, end: Int, size: Int, places: [Int]) {
  require 0 <= start <= end <= bytes.size, are_ones(bytes[start..end], size, places)
  claim is_set(places, size) and end - start == (size + 7) / 8
  claim every at in 0..size { bit_at(bytes, 8 * start + at) == Int(places.has(at)) }
}

pub proof fn ones_are_found(bytes: [u8], start: Int, size: Int, places: [Int]) {
  require 0 <= start <= bytes.size, size <= 8 * (bytes.size - start), is_set(places, size)
  require every at in 0..size { bit_at(bytes, 8 * start + at) == Int(places.has(at)) }
  claim ones_of(bytes[start..], size) == places

  rising.same_members(ones_of(bytes[start..], size), places, size)
}

proof fn byte_is_counted(word: u64, shift: Int, count: Int) {
  require 0 <= shift <= 56, 0 <= count <= 8

  spec byte = u64(u8.wrap(word >> shift))
  claim ones_below(word, shift + count) == ones_below(word, shift) + ones_below(byte, count)
  claim count == 8 or has_bit(byte, count) == has_bit(word, shift + count) by bits

  if count > 0 {
    byte_is_counted(word, shift, count - 1)
    one_more_is_counted(word, shift + count - 1)
    one_more_is_counted(byte, count - 1)
  }
}

proof fn table_selects(byte: u8, rank: Int) {
  require 0 <= rank < ones_below(byte, 8)

  spec place = Int(ones_in_byte[Int(byte) * 8 + rank])
  claim rank < 8 and place < 8 and has_bit(byte, place) and ones_below(byte, place) == rank
}

// Reads one of the fields in bytes[start..end] from the whole.
pub proof fn field_is_read(
  bytes: [u8],
  start: Int,
  end: Int,
  width: Width,
  values: [Int],
  index: Int,
) {
  require 0 <= start <= end <= bytes.size, are_fields(bytes[start..end], width, values)
  require 0 <= index < values.size
  claim number_at(bytes, start * 8 + index * width, width) == values[index]
  claim 0 <= index * width <= 8 * (end - start) - width

  low_bits.slice_has_same_number(bytes, start, end, index * width, width)
}

// Returns the numbers that the first `count` fields hold.
pub spec fn fields_of(bytes: [u8], width: Int, count: Int) -> [Int] {
  opaque

  claim result.size == max(count, 0) and has_fields(bytes, width, result)

  range_list(0, count).map(at => number_at(bytes, at * width, width))
}

pub proof fn padded_fields_are_written(bytes: [u8], width: Width, values: [Int]) {
  spec size = (values.size * width + 7) / 8

  require size <= bytes.size,
    has_fields(bytes, width, values),
    ends_after(bytes[..size], values.size * width)

  claim are_fields(bytes[..size], width, values)
}

pub proof fn lowest_one_is_cleared(word: u64) {
  require word != 0

  spec place = word.trailing_zeros()
  claim place < 64 and has_bit(word, place) by bits
  claim every at in 0..64 {
    has_bit(word & (word - 1), at) == (has_bit(word, at) and at != place)
  } by bits
}

pub proof fn ones_add_up(bytes: [u8], start: Int, end: Int) {
  require start <= end
  decreases end - start
  claim 0 <= ones_before(bytes, end) - ones_before(bytes, start) <= end - start

  if start < end { ones_add_up(bytes, start, end - 1) }
}

// Turning a window's bits over counts its zeros.
pub proof fn zeros_are_counted(word: u64, width: Width, count: Int) {
  require 0 <= count <= width
  claim ones_below(lowest(~word, width), count) == count - ones_below(word, count)
  claim count == width or has_bit(lowest(~word, width), count) != has_bit(word, count) by bits

  if count > 0 {
    zeros_are_counted(word, width, count - 1)
    one_more_is_counted(word, count - 1)
    one_more_is_counted(lowest(~word, width), count - 1)
  }
}

pub proof fn one_bit_is_flipped(before: [u8], after: [u8], bit: Int, flips: Bool) {
  require 0 <= bit < 8 * before.size
  require after == before.with_item_at(bit >> 3, before[bit >> 3] ^ (u8(flips) << (bit & 7)))
  claim every at in 0..8 * before.size {
    bit_at(after, at)
      == if at == bit and flips { 1 - bit_at(before, at) } else { bit_at(before, at) }
  } by {
    if at / 8 == bit / 8 { byte_is_flipped(before[bit / 8], bit % 8, at % 8, flips) }
  }
}

proof fn byte_is_flipped(byte: u8, bit: Int, at: Int, flips: Bool) {
  require 0 <= bit < 8, 0 <= at < 8
  claim (Int((byte ^ (u8(flips) << bit)) >> at) % 2 != Int(byte >> at) % 2)
    == (flips and at == bit) by bits
}

pub proof fn ones_below_rise(word: u64, low: Int, high: Int) {
  require 0 <= low <= high <= 64
  claim ones_below(word, low) <= ones_below(word, high)

  if low < high {
    ones_below_rise(word, low, high - 1)
    one_more_is_counted(word, high - 1)
  }
}

// Returns a 1 or a 0 for each of the first `size` places, so that a set can be treated as fields.
pub spec fn flags_of(places: [Int], size: Int) -> [Int] {
  opaque

  claim result.size == max(size, 0) and every at, flag in result { flag == Int(places.has(at)) }

  range_list(0, size).map(at => Int(places.has(at)))
}

pub proof fn flags_are_ones(bytes: [u8], size: Int, places: [Int]) {
  require size >= 0, is_set(places, size), are_fields(bytes, 1, flags_of(places, size))
  claim are_ones(bytes, size, places)
}

pub proof fn fields_are_found(bytes: [u8], start: Int, end: Int, width: Width, values: [Int]) {
  require 0 <= start <= end <= bytes.size, are_fields(bytes[start..end], width, values)
  claim fields_of(bytes[start..], width, values.size) == values

  prove every at, value in values { number_at(bytes[start..], at * width, width) == value } by {
    field_is_read(bytes, start, end, width, values, at)
    low_bits.slice_has_same_number(bytes, start, bytes.size, at * width, width)
  }
}

proof fn bits_make_bytes(a: [u8], b: [u8]) {
  require a.size == b.size, every at in 0..8 * a.size { bit_at(a, at) == bit_at(b, at) }
  claim a == b

  prove every at, byte in a { byte == b[at] } by {
    prove every bit in 0..8 { bit_at(a, 8 * at + bit) == bit_at(b, 8 * at + bit) }
  }
}

proof fn number_has_one_form(a: [u8], b: [u8], bit: Int, width: Int) {
  decreases width
  require number_at(a, bit, width) == number_at(b, bit, width)
  claim every at in bit..bit + width { bit_at(a, at) == bit_at(b, at) }

  if width > 0 { number_has_one_form(a, b, bit + 1, width - 1) }
}

proof fn fields_have_one_form(a: [u8], b: [u8], width: Int, values: [Int], count: Int) {
  require has_fields(a, width, values),
    has_fields(b, width, values),
    0 <= count <= values.size,
    width >= 0
  claim every at in 0..count * width { bit_at(a, at) == bit_at(b, at) }

  if count > 0 {
    fields_have_one_form(a, b, width, values, count - 1)
    number_has_one_form(a, b, (count - 1) * width, width)
  }
}

pub proof fn fields_are_unique(a: [u8], b: [u8], width: Int, values: [Int]) {
  require are_fields(a, width, values), are_fields(b, width, values), width >= 0
  claim a == b

  fields_have_one_form(a, b, width, values, values.size)
  bits_make_bytes(a, b)
}

pub proof fn ones_are_unique(a: [u8], b: [u8], size: Int, places: [Int]) {
  require are_ones(a, size, places), are_ones(b, size, places)
  claim a == b

  bits_make_bytes(a, b)
}

pub proof fn word_is_unique(a: [u8], b: [u8], start: Int) {
  require 0 <= start <= min(a.size, b.size) - 8, a.load_le64(start) == b.load_le64(start)
  claim every at in start..start + 8 { a[at] == b[at] }
}

pub proof fn words_are_unique(a: [u8], b: [u8], start: Int, count: Int) {
  require 0 <= start <= start + 8 * count <= min(a.size, b.size)
  require every at in 0..count {
    Int.wrap(a.load_le64(start + 8 * at)) == Int.wrap(b.load_le64(start + 8 * at))
  }

  claim every at in start..start + 8 * count { a[at] == b[at] } by {
    word_is_unique(a, b, start + 8 * ((at - start) / 8))
  }
}

pub proof fn values_are_unique(bytes: [u8], width: Int, a: [Int], b: [Int]) {
  require are_fields(bytes, width, a), are_fields(bytes, width, b), a.size == b.size
  claim a == b
}

pub proof fn places_are_unique(bytes: [u8], size: Int, a: [Int], b: [Int]) {
  require are_ones(bytes, size, a), are_ones(bytes, size, b)
  claim a == b

  rising.same_members(a, b, size)
}
