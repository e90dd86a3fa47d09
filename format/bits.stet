// Numbers packed into bytes at any width, lowest bit first.
//
// A read loads whole words, so it can reach past the bits that it uses. Whoever stores packed bits
// has to put at least `read_ahead` more bytes after them.

pub const read_ahead = 32

// One load has 57 or more bits from any starting bit. This is the whole bytes' worth of those.
pub const window_width = 56

// These ranges let a lookup do without most of its overflow checks. No block has so many numbers,
// and no image in memory has so many exceptions or bytes.
pub type Natural = Int where it >= 0
pub type Offset = Int where 0 <= it < 1 << 60
pub type Count = Int where 0 <= it < 1 << 47
type Position = Int where 0 <= it < 1 << 58

pub type Width = Int where 0 <= it <= window_width

// A place in bytes that a writer made or `open` accepted, with `read_ahead` bytes to spare.
// Whatever takes one trusts what it reads there. It isn't a slice, since making those slows a
// lookup.
pub data Sound { image: [u8], start: Position = 0 }

pub inline fn Sound.skip(self, count: Int) -> Sound {
  Sound { image: @image, start: @start + count }
}

pub inline fn Sound.bytes(self) -> [u8] { @image[@start..] }

pub inline fn Sound.prefetch(self, at: Int) { @image.prefetch(@start + at) }

// Returns the bytes that this many bits take.
pub inline fn byte_size(bit_count: Int) -> Int { (bit_count + 7) >> 3 }

// Returns a word's lowest `count` bits.
pub inline fn lowest(word: u64, count: Int) -> u64 { word & ((u64(1) << count) - 1) }

// Returns the `width` bits that start at this bit.
pub inline fn read_at(bytes: [u8], bit: Int, width: Width) -> u64 {
  lowest(bytes.load_le64(bit >> 3) >> (bit & 7), width)
}

// Returns one of the numbers that put_fields wrote, starting at byte `start`.
pub inline fn field(bytes: [u8], start: Int, width: Width, index: Int) -> Int {
  Int(read_at(bytes, start * 8 + index * width, width))
}

// Whether the bits that pad this many to a whole byte are zeros.
pub inline fn is_padded(bytes: [u8], bit_count: Int) -> Bool {
  read_at(bytes, bit_count, -bit_count & 7) == 0
}

// Appends value(0), value(1) and so on, in that order, and pads them with zeros to a whole byte.
pub inline fn put_fields(edit out: List<u8>, count: Int, width: Width, value: fn(Int) -> Int) {
  var pending = u64(0), pending_bits = 0
  for index in 0..count {
    next = u64(value(index))
    pending |= next <<% pending_bits
    pending_bits += width
    if pending_bits >= 64 {
      out.put_le64(pending)
      pending_bits -= 64
      pending = next >> (width - pending_bits)
    }
  }

  for shift in 0..pending_bits by 8 { out.push(u8.wrap(pending >> shift)) }
}

// Appends `size` bits, of which only place(0), place(1) and so on are set.
pub inline fn put_ones(edit out: List<u8>, size: Int, count: Int, place: fn(Int) -> Int) {
  start = out.size
  out.grow_by(byte_size(size), 0)
  for index in 0..count {
    bit = place(index)
    out[start + (bit >> 3)] |= u8(1) << (bit & 7)
  }
}

// Calls visit with the place of each one among the first `size` bits, in order.
pub inline fn each_one(bytes: [u8], size: Int, visit: fn(Int)) {
  for start in 0..size by window_width {
    var ones = read_at(bytes, start, min(size - start, window_width))
    while ones != 0 {
      visit(start + ones.trailing_zeros())
      ones &= ones - 1
    }
  }
}

// Returns how many of the first `size` bits are set.
pub inline fn count_ones(bytes: [u8], size: Int) -> Int {
  var count = lowest(bytes.load_le64(size / 64 * 8), size % 64).count_ones()
  for word in 0..size / 64 { count += bytes.load_le64(8 * word).count_ones() }
  count
}

// Appends how many of the rising offsets are below 0, below `step`, below twice that and so on.
pub fn put_ranks(edit out: List<u8>, offsets: [Int], count: Int, step: Int) {
  var rank = 0
  put_fields(edit out, count, offsets.size.bit_width(), index => {
    while rank < offsets.size and offsets[rank] < index * step { rank += 1 }
    rank
  })
}

// For each byte, the places of its ones.
const ones_in_byte: List<u8> = List.filled_by(256 * 8, at => plain_select(u64(at / 8), at % 8))

fn plain_select(word: u64, rank: Int) -> u8 {
  var rest = word
  for _ in 0..rank { rest &= rest -% 1 }
  u8(rest.trailing_zeros())
}

// Returns the place of the one that has `rank` ones below it. The word must have such a one.
pub inline fn select(word: u64, rank: Int) -> Int {
  each_byte: u64 = 0x0101_0101_0101_0101
  pairs = word -% ((word >> 1) & (each_byte * 0x55))
  nibbles = (pairs & (each_byte * 0x33)) +% ((pairs >> 2) & (each_byte * 0x33))

  // Each byte of `totals` counts the ones up to the end of that byte of the word.
  totals = ((nibbles +% (nibbles >> 4)) & (each_byte * 0x0f)) *% each_byte
  is_past_rank = ((totals | (each_byte * 0x80)) -% u64(rank + 1) *% each_byte) & (each_byte * 0x80)
  shift = is_past_rank.trailing_zeros() - 7
  ones_below = Int(u8.wrap((totals <<% 8) >> shift))
  shift + Int(ones_in_byte[Int(u8.wrap(word >> shift)) * 8 + rank - ones_below])
}
