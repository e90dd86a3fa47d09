// A set of offsets as one bit for each possible offset, which suits a set that's dense.
//
//   ranks   for each group of 256 bits, how many are set before it. Each is as wide as the count
//   bits    `universe` bits
//
// Each part is padded with zeros to a whole byte.

import ../bits

const group_size = 256

// Where the parts are, for a set of `count` offsets that are all below `universe`.
pub data Shape { universe: Int, count: Int }

inline fn Shape.group_count(self) -> Int { (@universe + group_size - 1) / group_size }

inline fn Shape.bits_start(self) -> Int { bits.byte_size(@group_count() * @count.bit_width()) }

pub inline fn Shape.byte_size(self) -> Int { @bits_start() + bits.byte_size(@universe) }

// The offsets have to be rising.
pub fn Shape.write(self, offsets: [Int], edit out: List<u8>) {
  require offsets.size == @count

  bits.put_ranks(edit out, offsets, @group_count(), group_size)
  bits.put_ones(edit out, @universe, @count, index => offsets[index])
}

// Starts to load what `find` will read.
pub inline fn Shape.prefetch(self, bytes: [u8], offset: Int) {
  bytes.prefetch(offset / group_size * @count.bit_width() / 8)
  bytes.prefetch(@bits_start() + offset / 8)
}

// Returns how many of the set's offsets are below this one, or none if it isn't in the set.
pub inline fn Shape.find(self, bytes: [u8], offset: Int) -> Int? {
  require bytes.size >= @byte_size() + bits.read_ahead

  group = offset / group_size
  bit = offset % group_size
  start = @bits_start() + group * (group_size / 8)
  words = bytes[start..start + group_size / 8]
  word = words.load_le64(bit / 64 * 8)
  if (word >> (bit % 64)) & 1 == 0 { return none }

  var rank = bits.field(bytes, 0, @count.bit_width(), group)

  // A loop that stopped at the offset's word would end at a place that can't be predicted.
  for index in 0..group_size / 64 - 1 {
    rank += words.load_le64(index * 8).count_ones() * Int(index < bit / 64)
  }

  rank + (word & ((u64(1) << (bit % 64)) - 1)).count_ones()
}

// Appends the set's offsets. If the bytes are damaged, there may not be `count` of them.
pub fn Shape.unpack(self, bytes: [u8], edit offsets: List<Int>) {
  require bytes.size >= @byte_size() + bits.read_ahead

  bits.each_one(bytes[@bits_start()..], @universe, offset => offsets.push(offset))
}
