// A set of offsets as one bit for each possible offset, which suits a set that's dense.
//
//   ranks   for groups of 256 bits (ranks.stet)
//   bits    `universe` bits, padded with zeros to a whole byte

import ./bits { Count, Offset, Sound }
import ./ranks { Ranks }
import ./splice { Edit }

const group_width = 8
const group_size = 1 << group_width

// Where the parts are, for a set of `count` offsets that are all below `universe`.
pub data Shape { universe: Offset, count: Count }

inline fn Shape.ranks(self) -> Ranks { Ranks { universe: @universe, count: @count, group_width } }

inline fn Shape.bits_start(self) -> Int { @ranks().byte_size() }

pub inline fn Shape.byte_size(self) -> Int { @bits_start() + bits.byte_size(@universe) }

// The offsets have to be rising.
pub simd fn Shape.write(self, offsets: [Int], edit out: List<u8>) {
  require offsets.size == @count

  @ranks().write(offsets, edit out)
  bits.put_ones(edit out, @universe, @count, index => offsets[index])
}

// Appends the set as it is after these edits to the one that `earlier` and `set` describe.
pub inline fn Shape.write_edited(
  self,
  earlier: Shape,
  set: Sound,
  edits: [Edit],
  edit out: List<u8>,
) {
  bytes = set.bytes()
  @ranks().write_edited(earlier.ranks(), bytes, edits, edit out)
  start = out.size
  out.extend(bytes[earlier.bits_start()..earlier.byte_size()])
  for change in edits {
    out[start + (change.offset >> 3)] ^= u8(change.adds != change.removes) << (change.offset & 7)
  }
}

// Starts to load what `find` will read.
pub inline fn Shape.prefetch(self, set: Sound, offset: Int) {
  set.prefetch(2 * (offset >> group_width))
  set.prefetch(@bits_start() + (offset >> 3))
}

// Returns how many of the set's offsets are below this one, or none if it isn't in the set.
pub inline fn Shape.find(self, set: Sound, offset: Int) -> Int? {
  bytes = set.bytes()
  if @has(bytes, offset) { @count_below(bytes, offset) } else { none }
}

// Returns how many of the set's offsets are below this one, and whether it's in the set.
pub inline fn Shape.search(self, set: Sound, offset: Int) -> (Int, Bool) {
  bytes = set.bytes()
  (@count_below(bytes, offset), @has(bytes, offset))
}

inline fn Shape.has(self, bytes: [u8], offset: Int) -> Bool {
  (bytes[@bits_start() + (offset >> 3)] >> (offset & 7)) & 1 == 1
}

inline fn Shape.count_below(self, bytes: [u8], offset: Int) -> Int {
  (group, bit) = (offset >> group_width, offset & (group_size - 1))
  words = bytes[@bits_start() + group * (group_size / 8)..][..group_size / 8]
  var rank = @ranks().before(bytes, 0, group)

  // A loop that stopped at the offset's word would end at a place that can't be predicted.
  for index in 0..group_size / 64 - 1 {
    rank += words.load_le64(index * 8).count_ones() * Int(index < bit / 64)
  }

  rank + bits.lowest(words.load_le64(bit / 64 * 8), bit % 64).count_ones()
}

// Appends the set's offsets.
pub simd fn Shape.unpack(self, set: Sound, edit offsets: List<Int>) {
  bits.list_ones(set.bytes()[@bits_start()..], @universe, edit offsets)
}

// Whether `write` could have made these bytes.
pub inline fn Shape.is_sound(self, bytes: [u8]) -> Bool {
  require bytes.size >= @byte_size() + bits.read_ahead

  ones = bytes[@bits_start()..]
  var rank = 0
  for group in 0..@ranks().group_count() {
    if @ranks().before(bytes, 0, group) != rank { return false }
    words = ones[group * (group_size / 8)..]
    left = @universe - group * group_size
    rank += if left >= group_size {
      bits.count_ones(words, group_size)
    } else {
      bits.count_ones(words, left)
    }
  }

  rank == @count
    and @ranks().before(bytes, 0, @ranks().group_count()) == rank
    and bits.is_padded(ones, @universe)
}
