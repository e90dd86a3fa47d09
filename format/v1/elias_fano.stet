// A set of offsets as an Elias-Fano list, which suits a set that's sparse. Each offset is split
// into its low bits, and its high bits, which name its bucket. The split leaves one or two buckets
// for each offset.
//
//   ranks   for each group of 64 buckets, how many offsets are before it. Each is as wide as the
//           count
//   highs   for each bucket, a one for each of its offsets and then a zero
//   lows    each offset's low bits
//   marks   the buckets of the offsets with 256, 512 and so on before them, which let a search jump
//           over a long run. Each is as wide as the count of buckets
//
// Each part is padded with zeros to a whole byte. The empty set takes no bytes.

import ../bits { Width, window_width }

const group_size = 64
const mark_step = 256

// Where the parts are, for a set of `count` offsets that are all below `universe`.
pub type Shape { count: Int, low_width: Width, bucket_count: Int }

pub inline fn Shape.new(universe: Int, count: Int) -> Shape {
  require 0 <= count <= universe

  if count == 0 { return Shape { count, low_width: 0, bucket_count: 0 } }

  // This is the logarithm of universe / count, rounded down, without a division.
  estimate = universe.bit_width() - count.bit_width()
  low_width = min(estimate - Int(universe >> estimate < count), window_width)
  Shape { count, low_width, bucket_count: ((universe - 1) >> low_width) + 1 }
}

inline fn Shape.group_count(self) -> Int { (@bucket_count + group_size - 1) / group_size }

inline fn Shape.highs_start(self) -> Int { bits.byte_size(@group_count() * @count.bit_width()) }

inline fn Shape.lows_start(self) -> Int { @highs_start() + bits.byte_size(@count + @bucket_count) }

inline fn Shape.marks_start(self) -> Int { @lows_start() + bits.byte_size(@count * @low_width) }

inline fn Shape.mark_count(self) -> Int { max(@count - 1, 0) / mark_step }

pub inline fn Shape.byte_size(self) -> Int {
  @marks_start() + bits.byte_size(@mark_count() * @bucket_count.bit_width())
}

inline fn Shape.low_bits(self, offset: Int) -> Int { offset & ((1 << @low_width) - 1) }

inline fn Shape.low_at(self, bytes: [u8], index: Int) -> Int {
  bits.field(bytes, @lows_start(), @low_width, index)
}

// The offsets have to be rising.
pub fn Shape.write(self, offsets: [Int], edit out: List<u8>) {
  require offsets.size == @count

  bits.put_ranks(edit out, offsets, @group_count(), group_size << @low_width)
  bits.put_ones(edit out, @count + @bucket_count, @count, at => (offsets[at] >> @low_width) + at)
  bits.put_fields(edit out, @count, @low_width, at => @low_bits(offsets[at]))
  bits.put_fields(edit out, @mark_count(), @bucket_count.bit_width(), mark => {
    offsets[(mark + 1) * mark_step] >> @low_width
  })
}

// Starts to load what `find` will read, given a guess at its answer.
pub inline fn Shape.prefetch(self, bytes: [u8], offset: Int, rank: Int) {
  bucket = offset >> @low_width
  bytes.prefetch(bucket / group_size * @count.bit_width() / 8)
  bytes.prefetch(@highs_start() + (bucket + rank) / 8)
  bytes.prefetch(@lows_start() + rank * @low_width / 8)
}

// Returns how many of the set's offsets are below this one, or none if it isn't in the set.
pub inline fn Shape.find(self, bytes: [u8], offset: Int) -> Int? {
  require bytes.size >= @byte_size() + bits.read_ahead

  if @count == 0 { return none }
  bucket = offset >> @low_width
  var index = @count_before(bytes, bucket)
  var left = @zeros_at(bytes, bucket + index).trailing_zeros()
  if left == 0 { return none }
  if left >= window_width { left = @count_through(bytes, bucket) - index }

  low = @low_bits(offset)
  while left > 1 {
    half = left / 2
    index += half * Int(@low_at(bytes, index + half) <= low)
    left -= half
  }

  if @low_at(bytes, index) == low { index } else { none }
}

// Returns a window of the highs, with ones where they have zeros.
inline fn Shape.zeros_at(self, bytes: [u8], place: Int) -> u64 {
  bits.read_at(bytes, @highs_start() * 8 + place, window_width) ^ ((u64(1) << window_width) - 1)
}

// Returns how many offsets are in the buckets before this one.
inline fn Shape.count_before(self, bytes: [u8], bucket: Int) -> Int {
  group = bucket / group_size
  rank = bits.field(bytes, 0, @count.bit_width(), group)
  @scan(bytes, group * group_size, rank, to_bucket: bucket) else @count_from_mark(bytes, bucket)
}

// Does the same by reading the highs, from the place that has `bucket` zeros and `rank` ones before
// it. It gives up once it has passed more ones than there are between two marks.
inline fn Shape.scan(self, bytes: [u8], bucket: Int, rank: Int, to_bucket: Int) -> Int? {
  var to_skip = to_bucket - bucket
  for distance in 0..mark_step + group_size by window_width {
    place = bucket + rank + distance
    zeros = @zeros_at(bytes, place)

    // The extra one at the bottom is what's selected if there are no zeros to skip.
    if to_skip <= zeros.count_ones() {
      return place + bits.select((zeros << 1) | 1, to_skip) - to_bucket
    }

    to_skip -= zeros.count_ones()
  }

  none
}

// Scans from the last mark before the bucket. If a scan from its group gave up, there is one.
fn Shape.count_from_mark(self, bytes: [u8], bucket: Int) -> Int {
  var mark = 0, left = @mark_count()
  while left > 1 {
    half = left / 2
    mark += half * Int(@bucket_at_mark(bytes, mark + half) < bucket)
    left -= half
  }

  count = @scan(bytes, @bucket_at_mark(bytes, mark), (mark + 1) * mark_step, to_bucket: bucket)
  count else panic("a bucket starts within one step of the mark before it")
}

inline fn Shape.bucket_at_mark(self, bytes: [u8], mark: Int) -> Int {
  bits.field(bytes, @marks_start(), @bucket_count.bit_width(), mark)
}

fn Shape.count_through(self, bytes: [u8], bucket: Int) -> Int {
  if bucket + 1 == @bucket_count { @count } else { @count_before(bytes, bucket + 1) }
}

// Appends the set's offsets. If the bytes are damaged, there may be fewer than `count` of them, and
// they may be out of order or out of range.
pub fn Shape.unpack(self, bytes: [u8], edit offsets: List<Int>) {
  require bytes.size >= @byte_size() + bits.read_ahead

  var index = 0
  bits.each_one(bytes[@highs_start()..], @count + @bucket_count, place => {
    if index == @count { return }
    offsets.push(((place - index) << @low_width) | @low_at(bytes, index))
    index += 1
  })
}
