// A set of offsets as one bit for each possible offset, which suits a set that's dense.
//
//   ranks   for groups of 256 bits (ranks.stet)
//   bits    `universe` bits, padded with zeros to a whole byte

part proofs/bitmap

import cursor/low_bits { bit_at }
import ./bits { Count, Offset, Sound, are_ones, ones_before }
import ./ranks { Ranks }
import ./rising { is_set, rank_of, shifted }
import ./splice { Edit, are_edits_of, edited_set }

const group_width = 8
const group_size = 1 << group_width

// Where the parts are, for a set of `count` offsets that are all below `universe`.
pub data Shape { universe: Offset, count: Count }

inline fn Shape.ranks(self) -> Ranks { Ranks { universe: @universe, count: @count, group_width } }

inline fn Shape.bits_start(self) -> Int { @ranks().byte_size() }

pub inline fn Shape.byte_size(self) -> Int { @bits_start() + bits.byte_size(@universe) }

// Whether the bytes are just this set's bitmap.
pub spec fn Shape.is_written(self, bytes: [u8], offsets: [Int]) -> Bool {
  bytes.size == @byte_size()
    and offsets.size == @count
    and @ranks().are_written(bytes[..@bits_start()], offsets)
    and are_ones(bytes[@bits_start()..], @universe, offsets)
}

pub spec fn Shape.holds(self, set: Sound) -> Bool {
  set.has_room(@byte_size()) and @is_written(set.first_bytes(@byte_size()), set.contents.offsets)
}

// Returns the set that these bytes are the bitmap of, if they're sound.
pub spec fn Shape.offsets_in(self, bytes: [u8]) -> [Int] {
  bits.ones_of(bytes[min(@bits_start(), bytes.size)..], @universe)
}

internal simd fn Shape.write(self, offsets: [Int], edit out: List<u8>) {
  require offsets.size == @count
  proved require is_set(offsets, @universe)
  claim (old out).is_prefix_of(out) and @is_written(out[old out.size..], offsets)

  @ranks().write(offsets, edit out)
  bits.put_ones(edit out, @universe, @count, index => offsets[index])
}

// Appends the set as it is after these edits to the one that `earlier` and `set` describe.
internal inline fn Shape.write_edited(
  self,
  earlier: Shape,
  set: Sound,
  edits: [Edit],
  edit out: List<u8>,
) {
  spec offsets = set.contents.offsets
  spec after = edited_set(offsets, edits, 0)
  proved require earlier.holds(set) and are_edits_of(edits, offsets, @universe)
  proved require @universe == earlier.universe and @count == after.size
  claim (old out).is_prefix_of(out) and @is_written(out[old out.size..], after)

  bytes = set.bytes()
  @ranks().write_edited(earlier.ranks(), bytes, proof_only(offsets), edits, edit out)
  start = out.size
  out.extend(bytes[earlier.bits_start()..earlier.byte_size()])
  proof @flips_start(out[start..], offsets, edits)
  for index, change in edits {
    spec before = out[start..]
    out[start + (change.offset >> 3)] ^= u8(change.adds != change.removes) << (change.offset & 7)
    proof @bit_is_flipped(before, out[start..], offsets, edits, index)
  }

  proof @flips_end(out[start..], offsets, edits)
}

// Starts to load what `find` will read.
pub inline fn Shape.prefetch(self, set: Sound, offset: Int) {
  set.prefetch(2 * (offset >> group_width))
  set.prefetch(@bits_start() + (offset >> 3))
}

// Returns how many of the set's offsets are below this one, or none if it isn't in the set.
internal inline fn Shape.find(self, set: Sound, offset: Int) -> Int? {
  proved require @holds(set) and 0 <= offset < @universe
  spec offsets = set.contents.offsets
  claim result == if offsets.has(offset) { some(rank_of(offsets, offset)) } else { none }
  claim never panics

  if @has(set, offset) { @count_below(set, offset) } else { none }
}

// Returns how many of the set's offsets are below this one, and whether it's in the set.
internal inline fn Shape.search(self, set: Sound, offset: Int) -> (Int, Bool) {
  proved require @holds(set) and 0 <= offset < @universe
  claim result.0 == rank_of(set.contents.offsets, offset)
  claim result.1 == set.contents.offsets.has(offset)

  (@count_below(set, offset), @has(set, offset))
}

inline fn Shape.has(self, set: Sound, offset: Int) -> Bool {
  proved require @holds(set) and 0 <= offset < @universe
  claim result == set.contents.offsets.has(offset)

  (set.bytes()[@bits_start() + (offset >> 3)] >> (offset & 7)) & 1 == 1
}

inline fn Shape.count_below(self, set: Sound, offset: Int) -> Int {
  proved require @holds(set) and 0 <= offset < @universe
  claim result == rank_of(set.contents.offsets, offset)

  bytes = set.bytes()
  (group, bit) = (offset >> group_width, offset & (group_size - 1))
  words = bytes[@bits_start() + group * (group_size / 8)..][..group_size / 8]
  var rank = @ranks().before(bytes, 0, group)
  proof @group_is_counted(set, words, group, bit)
  spec before = rank

  // A loop that stopped at the offset's word would end at a place that can't be predicted.
  for index in 0..group_size / 64 - 1 {
    invariant rank == before + ones_before(words, 64 * min(index, bit / 64))

    proof bits.load_is_counted(words, index * 8, 64)
    rank += words.load_le64(index * 8).count_ones() * Int(index < bit / 64)
  }

  proof bits.load_is_counted(words, bit / 64 * 8, bit % 64)
  rank + bits.lowest(words.load_le64(bit / 64 * 8), bit % 64).count_ones()
}

// Appends the set's offsets.
internal simd fn Shape.unpack(self, set: Sound, edit offsets: List<Int>) {
  proved require @holds(set)
  claim offsets == old offsets + set.contents.offsets

  proof bits.ones_are_found(set.bytes(), @bits_start(), @universe, set.contents.offsets)
  bits.list_ones(set.bytes()[@bits_start()..], @universe, edit offsets)
}

// Whether `write` could have made these bytes.
pub inline fn Shape.is_sound(self, bytes: [u8]) -> Bool {
  require bytes.size >= @byte_size() + bits.read_ahead
  spec offsets = @offsets_in(bytes)
  claim never panics
  claim if result { @is_written(bytes[..@byte_size()], offsets) } by { @is_checked(bytes) }

  ones = bytes[@bits_start()..]
  proof rising.set_fits(offsets, @universe)
  var rank = 0
  for group in 0..@ranks().group_count() {
    invariant rank == rank_of(offsets, min(group * group_size, @universe))
    invariant every done in 0..group {
      @ranks().stored(bytes, 0, done) == rank_of(offsets, done * group_size)
    }

    if @ranks().before(bytes, 0, group) != rank { return false }
    words = ones[group * (group_size / 8)..]
    left = @universe - group * group_size
    proof bits.slice_has_same_bits(ones, group * (group_size / 8), ones.size)
    proof bits.ones_are_ranked(words, 0, offsets, group * group_size, min(left, group_size))
    rank += if left >= group_size {
      bits.count_ones(words, group_size)
    } else {
      bits.count_ones(words, left)
    }
  }

  rank == @count
    and @ranks().before(bytes, 0, @ranks().group_count()) == rank
    and bits.is_padded(ones, @universe)
}
