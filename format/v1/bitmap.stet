// Version 1's set of offsets as one bit for each possible offset.
//
//   ranks   for each group of 256 bits, how many are set before it. Each is as wide as the count
//   bits    `universe` bits
//
// Each part is padded with zeros to a whole byte.

import ./ranks
import ../bits

const group_size = 256

// Where the parts are, for a set of `count` offsets that are all below `universe`.
pub data Shape { universe: Int, count: Int }

inline fn Shape.group_count(self) -> Int { (@universe + group_size - 1) / group_size }

inline fn Shape.bits_start(self) -> Int { bits.byte_size(@group_count() * @count.bit_width()) }

pub inline fn Shape.byte_size(self) -> Int { @bits_start() + bits.byte_size(@universe) }

// The offsets have to be rising.
pub fn Shape.write(self, offsets: [Int], edit out: List<u8>) {
  require offsets.size == @count

  ranks.write(edit out, offsets, @group_count(), group_size)
  bits.put_ones(edit out, @universe, @count, index => offsets[index])
}

// Appends the set's offsets. If the bytes are damaged, there may not be `count` of them.
pub fn Shape.unpack(self, bytes: [u8], edit offsets: List<Int>) {
  require bytes.size >= @byte_size() + bits.read_ahead

  bits.list_ones(bytes[@bits_start()..], @universe, edit offsets)
}
