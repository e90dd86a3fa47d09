// Numbers packed into bytes at any width, lowest bit first.
//
// A read loads whole words, so it can reach past the bits that it uses. Whoever stores packed bits
// has to put at least `read_ahead` more bytes after them.

part proofs/bits

import cursor/low_bits { bit_at, number_at, word_matches }
import ./contents { Contents }
import ./rising { are_rising, is_set, rank_of }

pub const read_ahead = 32

// One load has 57 or more bits from any starting bit. This is the whole bytes' worth of those.
pub const window_width = 56

// These ranges let a lookup do without most of its overflow checks. No block has so many numbers,
// and no image in memory has so many exceptions or bytes.
pub type Natural = Int where it >= 0
pub type Offset = Int where 0 <= it < 1 << 60
pub type Count = Int where 0 <= it < 1 << 47
type Position = Int where 0 <= it < 1 << 58

pub type Width = Int where 0 <= it <= window_width

// A place in a block's body, and the contents that the body was written for. Whatever takes one
// trusts what it reads there, so it has its callers prove that: see `Header.holds` in block.stet.
// It isn't a slice, since making those slows a lookup.
pub data Sound {
  image: [u8],
  start: Position = 0,
  contents: ProofOnly<Contents> = proof_only(Contents {}),
}

// Whether it has this many bytes, and `read_ahead` more to spare.
pub spec fn Sound.has_room(self, size: Int) -> Bool {
  0 <= size <= @image.size - read_ahead - @start
}

pub spec fn Sound.first_bytes(self, size: Int) -> [u8] {
  require @has_room(size)

  @image[@start..@start + size]
}

pub inline fn Sound.skip(self, count: Int) -> Sound { Sound { ..self, start: @start + count } }

pub inline fn Sound.bytes(self) -> [u8] { @image[@start..] }

pub inline fn Sound.prefetch(self, at: Int) { @image.prefetch(@start + at) }

// Whether the bytes start with these values, in `width` bits each.
pub spec fn has_fields(bytes: [u8], width: Int, values: [Int]) -> Bool {
  every at, value in values { number_at(bytes, at * width, width) == value }
}

// Whether the bytes are just those values, padded with zeros.
pub spec fn are_fields(bytes: [u8], width: Int, values: [Int]) -> Bool {
  opaque

  has_fields(bytes, width, values) and ends_after(bytes, values.size * width)
}

// Whether the bytes are just `size` bits that are set at these places, padded with zeros.
pub spec fn are_ones(bytes: [u8], size: Int, places: [Int]) -> Bool {
  opaque

  is_set(places, size)
    and ends_after(bytes, size)
    and every at in 0..size { bit_at(bytes, at) == Int(places.has(at)) }
}

pub spec fn ends_after(bytes: [u8], bit_count: Int) -> Bool {
  bit_count <= 8 * bytes.size < bit_count + 8
    and every at in bit_count..8 * bytes.size { bit_at(bytes, at) == 0 }
}

// Returns the places of the ones among the first `size` bits.
pub spec fn ones_of(bytes: [u8], size: Int) -> [Int] {
  opaque

  claim is_set(result, size)
  claim every at in 0..size { bit_at(bytes, at) == Int(result.has(at)) }

  if size <= 0 { return [] }
  ones_of(bytes, size - 1) + if bit_at(bytes, size - 1) == 1 { [size - 1] } else { [] }
}

// Returns the bytes that this many bits take.
pub inline fn byte_size(bit_count: Int) -> Int { (bit_count + 7) >> 3 }

// Returns a word's lowest `count` bits.
pub inline fn lowest(word: u64, count: Int) -> u64 { word & ((u64(1) << count) - 1) }

// Returns the `width` bits that start at this bit.
pub inline fn read_at(bytes: [u8], bit: Int, width: Width) -> u64 {
  claim bit >= 0 and result == number_at(bytes, bit, width) by { word_is_read(bytes, bit, width) }
  claim result >> width == 0 by bits
  claim word_matches(result, bytes, bit, 0, width)

  lowest(bytes.load_le64(bit >> 3) >> (bit & 7), width)
}

// Returns one of the numbers that put_fields wrote, starting at byte `start`.
pub inline fn field(bytes: [u8], start: Int, width: Width, index: Int) -> Int {
  Int(read_at(bytes, start * 8 + index * width, width))
}

// Whether the bits that pad this many to a whole byte are zeros.
pub inline fn is_padded(bytes: [u8], bit_count: Int) -> Bool {
  claim if result { ends_after(bytes[..byte_size(bit_count)], bit_count) } by {
    zero_has_no_ones(bytes, bit_count, -bit_count & 7)
  }

  read_at(bytes, bit_count, -bit_count & 7) == 0
}

// Appends value(0), value(1) and so on, in that order, and pads them with zeros to a whole byte.
pub inline fn put_fields(edit out: List<u8>, count: Int, width: Width, value: fn(Int) -> Int) {
  require count >= 0
  spec values = range_list(0, count).map(at => value(at))
  claim out.size == old out.size + byte_size(count * width) and (old out).is_prefix_of(out)
  claim if all_fit(values, width) { are_fields(out[old out.size..], width, values) }

  var pending = u64(0), pending_bits = 0
  for index in 0..count {
    invariant (old out).is_prefix_of(out) and 0 <= pending_bits < 64
    invariant 8 * (out.size - old out.size) + pending_bits == index * width
    invariant if all_fit(values, width) {
      is_packing(out[old out.size..], pending, width, values, index)
    }

    spec earlier = out[old out.size..]
    spec waiting = pending
    next = u64(value(index))
    pending |= next <<% pending_bits
    pending_bits += width
    if pending_bits >= 64 {
      out.put_le64(pending)
      pending_bits -= 64
      pending = next >> (width - pending_bits)
    }

    proof if all_fit(values, width) {
      field_is_packed(earlier, waiting, out[old out.size..], pending, width, values, index, next)
    }
  }

  spec whole = out[old out.size..]
  out.extend(pending.le_bytes()[..byte_size(pending_bits)])
  proof if all_fit(values, width) {
    packing_ends(whole, pending, out[old out.size..], width, values)
  }
}

// Appends `size` bits, of which only place(0), place(1) and so on are set.
pub inline fn put_ones(edit out: List<u8>, size: Int, count: Int, place: fn(Int) -> Int) {
  require size >= 0, count >= 0
  spec places = range_list(0, count).map(at => place(at))
  claim if is_set(places, size) {
    (old out).is_prefix_of(out) and are_ones(out[old out.size..], size, places)
  }

  start = out.size
  out.grow_by(byte_size(size), 0)
  for index in 0..count {
    invariant if is_set(places, size) {
      (old out).is_prefix_of(out) and every at in 0..8 * byte_size(size) {
        bit_at(out[start..], at) == Int(places[..index].has(at))
      }
    }

    spec earlier = out[start..]
    bit = place(index)
    out[start + (bit >> 3)] |= u8(1) << (bit & 7)
    proof if is_set(places, size) { one_bit_is_set(earlier, out[start..], bit) }
  }
}

// Appends the place of each one among the first `size` bits, in order.
pub inline fn list_ones(bytes: [u8], size: Int, edit places: List<Int>) {
  claim places == old places + ones_of(bytes, size)

  var start = 0
  while start < size {
    invariant 0 <= start <= max(size, 0) and places == old places + ones_of(bytes, start)

    width = min(size - start, window_width)
    word = read_at(bytes, start, width)
    var ones = word
    spec var done = 0
    while ones != 0 {
      invariant 0 <= done <= width and ones == (word >> done) <<% done
      invariant places == old places + ones_of(bytes, start + done)

      proof lowest_one_is_next(word, width, done)
      proof zeros_add_no_ones(bytes, start + done, start + ones.trailing_zeros())
      places.push(start + ones.trailing_zeros())
      spec done = ones.trailing_zeros() + 1
      ones &= ones - 1
    }

    proof zeros_add_no_ones(bytes, start + done, start + width)
    start += width
  }
}

// Returns how many of the first `size` bits are set.
pub inline fn count_ones(bytes: [u8], size: Int) -> Int {
  require size >= 0
  claim result == ones_before(bytes, size)

  var count = lowest(bytes.load_le64(size / 64 * 8), size % 64).count_ones()
  proof load_is_counted(bytes, size / 64 * 8, size % 64)
  for word in 0..size / 64 {
    invariant count
      == ones_before(bytes, size)
        - ones_before(bytes, size / 64 * 64)
        + ones_before(bytes, 64 * word)

    proof load_is_counted(bytes, 8 * word, 64)
    count += bytes.load_le64(8 * word).count_ones()
  }

  count
}

// For each byte, the places of its ones.
const ones_in_byte: List<u8> = List.filled_by(256 * 8, at => plain_select(u64(at / 8), at % 8))

fn plain_select(word: u64, rank: Int) -> u8 {
  var rest = word
  for _ in 0..rank { rest &= rest -% 1 }
  u8(rest.trailing_zeros())
}

const each_byte: u64 = 0x0101_0101_0101_0101

// Returns the place of the one that has `rank` ones below it.
internal inline fn select(word: u64, rank: Int) -> Int {
  proved require 0 <= rank < word.count_ones()
  claim 0 <= result < 64 and has_bit(word, result) and ones_below(word, result) == rank
  claim never panics

  totals = running_totals(count_in_bytes(word))
  prove every at in 0..8 {
    ones_below(word, 8 * at + 8) == ones_below(word, 8 * at) + byte_of(word, at).count_ones()
  } by {
    byte_is_counted(word, 8 * at, 8)
  }

  prove every at in 0..8 { byte_of(totals, at) == ones_below(word, 8 * at + 8) }
  (shift, passed) = first_total_above(totals, rank)
  byte = u8.wrap(word >> shift)
  proof byte_is_counted(word, shift, 8)
  proof table_selects(byte, rank - passed)
  place = Int(ones_in_byte[Int(byte) * 8 + rank - passed])
  proof byte_is_counted(word, shift, place)
  shift + place
}

// Replaces each byte by how many ones it has.
inline fn count_in_bytes(word: u64) -> u64 {
  claim every at in 0..8 { byte_of(result, at) == byte_of(word, at).count_ones() } by bits

  pairs = word -% ((word >> 1) & (each_byte * 0x55))
  nibbles = (pairs & (each_byte * 0x33)) +% ((pairs >> 2) & (each_byte * 0x33))
  (nibbles +% (nibbles >> 4)) & (each_byte * 0x0f)
}

// Adds to each byte all those below it.
inline fn running_totals(counts: u64) -> u64 {
  proved require every at in 0..8 { byte_of(counts, at) <= 8 }
  claim byte_of(result, 0) == byte_of(counts, 0) by bits
  claim every at in 1..8 {
    byte_of(result, at) == Int(byte_of(result, at - 1)) + byte_of(counts, at)
  } by bits

  counts *% each_byte
}

// Returns the first bit of the first byte that's above `rank`, and the byte before that one.
inline fn first_total_above(totals: u64, rank: Int) -> (Int, Int) {
  proved require 0 <= rank < byte_of(totals, 7) and every at in 0..8 { byte_of(totals, at) <= 64 }
  claim 0 <= result.0 < 64 and result.0 % 8 == 0 by bits
  claim result.1 <= rank < byte_of(totals, result.0 / 8) by bits
  claim result.1 == if result.0 == 0 { 0 } else { byte_of(totals, result.0 / 8 - 1) } by bits

  is_past_rank = ((totals | (each_byte * 0x80)) -% u64(rank + 1) *% each_byte) & (each_byte * 0x80)
  shift = is_past_rank.trailing_zeros() - 7
  (shift, Int(u8.wrap((totals <<% 8) >> shift)))
}
