// Version 1's set of offsets as an Elias-Fano list. Each offset is split into its low bits, and its
// high bits, which name its bucket. The split leaves one or two buckets for each offset, but
// takes at most 56 low bits.
//
//   ranks   for each group of 64 buckets, how many offsets are before it. Each is as wide as the
//           count
//   highs   for each bucket, a one for each of its offsets and then a zero
//   lows    each offset's low bits
//   marks   the buckets of the offsets with 256, 512 and so on before them, which let a search jump
//           over a long run. Each is as wide as the count of buckets
//
// Each part is padded with zeros to a whole byte. The empty set takes no bytes.

import ./ranks
import ../bits { Width, window_width }

const group_size = 64
const mark_step = 256

// Where the parts are, for a set of `count` offsets that are all below `universe`.
pub type Shape { count: Int, low_width: Width, bucket_count: Int }

pub inline fn Shape.new(universe: Int, count: Int) -> Shape {
  require 0 <= count <= universe

  if count == 0 { return Shape { count, low_width: 0, bucket_count: 0 } }

  // This is the logarithm of universe / count, rounded down, without a division.
  estimate = universe.bit_width() - count.bit_width()
  low_width = min(estimate - Int(universe >> estimate < count), window_width)
  Shape { count, low_width, bucket_count: ((universe - 1) >> low_width) + 1 }
}

inline fn Shape.group_count(self) -> Int { (@bucket_count + group_size - 1) / group_size }

inline fn Shape.highs_start(self) -> Int { bits.byte_size(@group_count() * @count.bit_width()) }

inline fn Shape.lows_start(self) -> Int { @highs_start() + bits.byte_size(@count + @bucket_count) }

inline fn Shape.marks_start(self) -> Int { @lows_start() + bits.byte_size(@count * @low_width) }

inline fn Shape.mark_count(self) -> Int { max(@count - 1, 0) / mark_step }

pub inline fn Shape.byte_size(self) -> Int {
  @marks_start() + bits.byte_size(@mark_count() * @bucket_count.bit_width())
}

inline fn Shape.low_bits(self, offset: Int) -> Int { offset & ((1 << @low_width) - 1) }

inline fn Shape.low_at(self, bytes: [u8], index: Int) -> Int {
  bits.field(bytes, @lows_start(), @low_width, index)
}

// The offsets have to be rising.
pub fn Shape.write(self, offsets: [Int], edit out: List<u8>) {
  require offsets.size == @count

  ranks.write(edit out, offsets, @group_count(), group_size << @low_width)
  bits.put_ones(edit out, @count + @bucket_count, @count, at => (offsets[at] >> @low_width) + at)
  bits.put_fields(edit out, @count, @low_width, at => @low_bits(offsets[at]))
  bits.put_fields(edit out, @mark_count(), @bucket_count.bit_width(), mark => {
    offsets[(mark + 1) * mark_step] >> @low_width
  })
}

// Appends the set's offsets. If the bytes are damaged, there may be fewer than `count` of them, and
// they may be out of order or out of range.
pub fn Shape.unpack(self, bytes: [u8], edit offsets: List<Int>) {
  require bytes.size >= @byte_size() + bits.read_ahead

  start = offsets.size
  bits.list_ones(bytes[@highs_start()..], @count + @bucket_count, edit offsets)
  offsets.truncate(start + @count)
  for index, edit offset in offsets[start..] {
    offset = ((offset - index) << @low_width) | @low_at(bytes, index)
  }
}
