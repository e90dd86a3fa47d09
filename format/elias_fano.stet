// A set of offsets as an Elias-Fano list, which suits a set that's sparse. Each offset is split
// into its low bits, and its high bits, which name its bucket.
//
// The classic split leaves one or two buckets for each offset. This one takes at least eight low
// bits, and keeps those eight in bytes of their own. Then one comparison of a group's bytes rules
// out most offsets that aren't in the set, with no need to count through the highs. However sparse
// the set is, a bucket spans at most 2^56 offsets, and so does a classic one.
//
//   tails   each offset's lowest eight bits
//   ranks   for groups that each span 16 classic buckets, or one of ours if that's more, and so
//           have 8 to 16 offsets on average (ranks.stet)
//   highs   for each bucket, a one for each of its offsets and then a zero
//   mids    the rest of each offset's low bits, which only a very sparse set has
//   marks   the buckets of the offsets with 512, 1,024 and so on before them, in eight bytes each.
//           They let a search jump over a long run
//
// Each part is padded with zeros to a whole byte.

part proofs/elias_fano, proofs/elias_fano_checks, proofs/elias_fano_edits

import masks
import cursor/low_bits { bit_at, number_at, word_matches }
import ./bits {
  Count, Offset, Sound, Width, are_fields, are_ones, ones_before, ones_below, window_width,
}
import ./ranks { Ranks }
import ./rising { are_in_order, are_rising, is_set, rank_of, shifted }
import ./splice as splices {
  Edit, Step, are_edits_of, are_steps, edited_set, splice, spliced, steps_of,
}

const tail_width = 8
const mark_step = 512

// A group with more offsets than this is searched by halves.
const row_size = 32

// A group spans 2^group_width offsets.
pub type GroupWidth = Int where tail_width <= it < 64

// A group spans 2^4 classic buckets.
const buckets_width = 4

// In a list of a few hundred, a group's highs are at most about this far after its rank.
const highs_distance = 40

// Where the parts are, for a set of `count` offsets that are all below `universe`.
pub data Shape { universe: Offset, count: Count, group_width: GroupWidth }

pub inline fn Shape.new(universe: Offset, count: Count) -> Shape {
  require 0 < count <= universe

  // This is the logarithm of universe / count, rounded down, without a division.
  estimate = universe.bit_width() - count.bit_width()
  classic_width = min(estimate - Int(universe >> estimate < count), window_width)
  Shape { universe, count, group_width: max(classic_width + buckets_width, tail_width) }
}

inline fn Shape.low_width(self) -> Int { max(@group_width - buckets_width, tail_width) }

inline fn Shape.mid_width(self) -> Width { @low_width() - tail_width }

inline fn Shape.bucket_count(self) -> Int { ((@universe - 1) >> @low_width()) + 1 }

inline fn Shape.first_bucket(self, group: Int) -> Int { group << (@group_width - @low_width()) }

inline fn Shape.mark_count(self) -> Int { (@count - 1) / mark_step }

inline fn Shape.ranks(self) -> Ranks {
  Ranks { universe: @universe, count: @count, group_width: @group_width }
}

inline fn Shape.highs_start(self) -> Int { @count + @ranks().byte_size() }

inline fn Shape.mids_start(self) -> Int {
  @highs_start() + bits.byte_size(@count + @bucket_count())
}

inline fn Shape.marks_start(self) -> Int { @mids_start() + bits.byte_size(@count * @mid_width()) }

pub inline fn Shape.byte_size(self) -> Int { @marks_start() + 8 * @mark_count() }

inline fn Shape.low_bits(self, offset: Int) -> Int { offset & ((1 << @low_width()) - 1) }

inline fn Shape.low_at(self, bytes: [u8], index: Int) -> Int {
  proved require 0 <= index < @count and bytes.size >= @byte_size() + bits.read_ahead
  claim never panics

  prove index * @mid_width() <= @count * @mid_width()
  if @mid_width() == 0 { return bytes[index] }
  (bits.field(bytes, @mids_start(), @mid_width(), index) << tail_width) | Int(bytes[index])
}

inline fn Shape.count_before_group(self, bytes: [u8], group: Int) -> Int {
  @ranks().before(bytes, @count, group)
}

inline fn Shape.highs_at(self, bytes: [u8], place: Int) -> u64 {
  bits.read_at(bytes, @highs_start() * 8 + place, window_width)
}

inline fn Shape.bucket_at_mark(self, bytes: [u8], mark: Int) -> Int {
  Int.wrap(bytes.load_le64(@marks_start() + 8 * (mark - 1)))
}

// Whether the bytes are just this set's list.
pub spec fn Shape.is_written(self, bytes: [u8], offsets: [Int]) -> Bool {
  opaque

  bytes.size == @byte_size()
    and bytes.size <= Size.max_items()
    and offsets.size == @count
    and is_set(offsets, @universe)
    and (every at, offset in offsets { bytes[at] == offset & 0xff })
    and @ranks().are_written(bytes[@count..@highs_start()], offsets)
    and are_ones(bytes[@highs_start()..@mids_start()], @count + @bucket_count(), @places(offsets))
    and are_fields(bytes[@mids_start()..@marks_start()], @mid_width(), @mids(offsets))
    and every mark in 1..=@mark_count() {
      @bucket_at_mark(bytes, mark) == @buckets(offsets)[mark * mark_step]
    }
}

pub spec fn Shape.holds(self, list: Sound) -> Bool {
  list.has_room(@byte_size()) and @is_written(list.first_bytes(@byte_size()), list.contents.offsets)
}

spec fn Shape.buckets(self, offsets: [Int]) -> [Int] { shifted(offsets, @low_width()) }

// Returns the place of each offset's one in the highs.
spec fn Shape.places(self, offsets: [Int]) -> [Int] {
  opaque

  claim result.size == offsets.size
  claim every at, bucket in @buckets(offsets) { result[at] == bucket + at }

  range_list(0, offsets.size).map(at => @buckets(offsets)[at] + at)
}

spec fn Shape.mids(self, offsets: [Int]) -> [Int] { offsets.map(offset => @mid_of(offset)) }

spec fn Shape.mid_of(self, offset: Int) -> Int {
  (offset & ((1 << @low_width()) - 1)) >> tail_width
}

internal simd fn Shape.write(self, offsets: [Int], edit out: List<u8>) {
  require offsets.size == @count
  proved require is_set(offsets, @universe)
  claim (old out).is_prefix_of(out) and out.size == old out.size + @byte_size()
  claim @is_written(out[old out.size..], offsets)

  spec start = out.size
  for offset in offsets { out.push(u8.wrap(offset)) }
  spec tails = out
  prove tails.size == start + @count
    and every at, offset in offsets { tails[start + at] == offset & 0xff }
  @ranks().write(offsets, edit out)
  spec ranks = out
  proof @places_rise(offsets)
  prove range_list(0, @count).map(at => (offsets[at] >> @low_width()) + at) == @places(offsets)
  bits.put_ones(edit out, @count + @bucket_count(), @count, at => {
    (offsets[at] >> @low_width()) + at
  })

  spec highs = out
  proof @mids_fit(offsets)
  if @mid_width() > 0 {
    prove range_list(0, @count).map(at => @low_bits(offsets[at]) >> tail_width) == @mids(offsets)
    bits.put_fields(edit out, @count, @mid_width(), at => @low_bits(offsets[at]) >> tail_width)
  }

  spec mids = out
  prove are_fields(mids[highs.size..], @mid_width(), @mids(offsets))
  for mark in 1..@mark_count() + 1 {
    invariant mids.is_prefix_of(out) and out.size == mids.size + 8 * (mark - 1)
    invariant every done in 1..mark {
      out.load_le64(mids.size + 8 * (done - 1)) == @buckets(offsets)[done * mark_step]
    }

    out.put_le64(u64(offsets[mark * mark_step] >> @low_width()))
  }

  proof @parts_join(start, tails, ranks, highs, mids, out, offsets)
}

// Appends the set as it is after these edits to the one that `earlier` and `list` describe.
internal inline fn Shape.write_edited(
  self,
  earlier: Shape,
  list: Sound,
  edits: [Edit],
  edit out: List<u8>,
) {
  require @group_width == earlier.group_width
  spec offsets = list.contents.offsets
  spec after = edited_set(offsets, edits, 0)
  proved require earlier.holds(list) and are_edits_of(edits, offsets, @universe)
  proved require @universe == earlier.universe and @count == after.size
  claim (old out).is_prefix_of(out) and out.size == old out.size + @byte_size()
  claim @is_written(out[old out.size..], after)

  (bytes, start) = (list.bytes(), out.size)
  proof splices.edits_keep_a_set(offsets, @universe, edits, 0)
  @write_edited_tails(earlier, list, edits, edit out)
  spec tails = out
  proof earlier.is_read(list)
  @ranks()
    .write_edited(earlier.ranks(), bytes[earlier.count..], proof_only(offsets), edits, edit out)
  spec ranks = out
  @write_edited_highs(earlier, list, edits, edit out)
  spec highs = out
  proof @mids_fit(after)
  if @mid_width() > 0 { @write_edited_mids(earlier, list, edits, edit out) }
  spec mids = out
  proof @parts_have_sizes(start, tails, ranks, highs, mids, after)
  if @mark_count() > 0 { @append_marks(start, proof_only(after), edit out) }
  proof @parts_join(start, tails, ranks, highs, mids, out, after)
}

// Whether this is the shape of the set that `earlier` and `list` describe, after these edits.
spec fn Shape.follows(self, earlier: Shape, list: Sound, edits: [Edit]) -> Bool {
  earlier.holds(list)
    and are_edits_of(edits, list.contents.offsets, @universe)
    and @universe == earlier.universe
    and @group_width == earlier.group_width
    and @count == edited_set(list.contents.offsets, edits, 0).size
}

inline fn Shape.write_edited_tails(
  self,
  earlier: Shape,
  list: Sound,
  edits: [Edit],
  edit out: List<u8>,
) {
  proved require @follows(earlier, list, edits)
  spec after = edited_set(list.contents.offsets, edits, 0)
  claim (old out).is_prefix_of(out) and out.size == old out.size + @count
  claim every at, offset in after { out[old out.size + at] == offset & 0xff }

  proof earlier.tails_are_spliced(list, edits)
  splice(
    list.bytes(),
    earlier.count,
    tail_width,
    edits,
    at => at.rank,
    at => at.offset & 0xff,
    edit out,
  )
  proof fields_are_bytes(out[old out.size..], after.map(offset => offset & 0xff))
}

inline fn Shape.write_edited_highs(
  self,
  earlier: Shape,
  list: Sound,
  edits: [Edit],
  edit out: List<u8>,
) {
  proved require @follows(earlier, list, edits)
  spec after = edited_set(list.contents.offsets, edits, 0)
  claim (old out).is_prefix_of(out)
  claim are_ones(out[old out.size..], @count + @bucket_count(), @places(after))

  proof earlier.highs_are_spliced(list, edits)
  splice(
    list.bytes()[earlier.highs_start()..],
    earlier.count + @bucket_count(),
    1,
    edits,
    at => at.rank + (at.offset >> earlier.low_width()),
    _ => 1,
    edit out,
  )

  proof splices.edits_keep_a_set(list.contents.offsets, @universe, edits, 0)
  proof @places_rise(after)
  prove @places(after) == earlier.places(after)
  proof bits.flags_are_ones(out[old out.size..], @count + @bucket_count(), @places(after))
}

inline fn Shape.write_edited_mids(
  self,
  earlier: Shape,
  list: Sound,
  edits: [Edit],
  edit out: List<u8>,
) {
  proved require @follows(earlier, list, edits)
  spec after = edited_set(list.contents.offsets, edits, 0)
  claim (old out).is_prefix_of(out) and are_fields(out[old out.size..], @mid_width(), @mids(after))

  proof earlier.mids_are_spliced(list, edits)
  prove steps_of(edits, at => at.rank, at => @low_bits(at.offset) >> tail_width)
    == steps_of(edits, at => at.rank, at => earlier.mid_of(at.offset))
  splice(
    list.bytes()[earlier.mids_start()..],
    earlier.count,
    @mid_width(),
    edits,
    at => at.rank,
    at => @low_bits(at.offset) >> tail_width,
    edit out,
  )
}

// Works out the marks from the highs of the list that's been written from `start` on.
simd fn Shape.append_marks(self, start: Int, offsets: ProofOnly<List<Int>>, edit out: List<u8>) {
  spec places = @places(offsets)
  proved require is_set(offsets, @universe) and offsets.size == @count
  proved require start >= 0 and out.size == start + @marks_start()
  proved require are_ones(
    out[start + @highs_start()..start + @mids_start()],
    @count + @bucket_count(),
    places,
  )
  claim (old out).is_prefix_of(out) and out.size == old out.size + 8 * @mark_count()
  claim every mark in 1..=@mark_count() {
    out.load_le64(old out.size + 8 * (mark - 1)) == @buckets(offsets)[mark * mark_step]
  }

  out.grow_by(8 * @mark_count(), 0)
  edit bytes = out[start..]
  proof @places_rise(offsets)
  var place = 0, rank = 0
  for mark in 1..@mark_count() + 1 {
    invariant bytes[..@marks_start()] == (old out)[start..]
    invariant place >= 0 and rank == rank_of(places, place) and rank <= (mark - 1) * mark_step
    invariant every done in 1..mark {
      bytes.load_le64(@marks_start() + 8 * (done - 1)) == @buckets(offsets)[done * mark_step]
    }

    wanted = mark * mark_step
    while rank + @highs_at(bytes, place).count_ones() <= wanted {
      invariant place >= 0 and rank == rank_of(places, place) and rank <= wanted

      proof @ones_lead_to_mark(bytes, places, @highs_at(bytes, place), place, wanted)
      rank += @highs_at(bytes, place).count_ones()
      place += window_width
    }

    proof @ones_lead_to_mark(bytes, places, @highs_at(bytes, place), place, wanted)
    bucket = place + bits.select(@highs_at(bytes, place), wanted - rank) - wanted
    bytes.store_le64(@marks_start() + 8 * (mark - 1), u64(bucket))
  }
}

// Starts to load what `find` will read, given a guess at its answer.
pub inline fn Shape.prefetch(self, list: Sound, offset: Offset, rank: u32) {
  rank_at = @count + 2 * (offset >> @group_width)
  list.prefetch(rank_at)
  list.prefetch(rank_at + highs_distance)
  list.prefetch(rank - row_size / 2)
  list.prefetch(rank + row_size)
}

// Returns how many of the set's offsets are below this one, or none if it isn't in the set.
internal inline fn Shape.find(self, list: Sound, offset: Offset) -> Count? {
  proved require @holds(list) and offset < @universe
  spec offsets = list.contents.offsets
  claim result == if offsets.has(offset) { some(rank_of(offsets, offset)) } else { none }
  claim never panics

  proof @is_read(list)
  proof @group_has_offset(list, offset)
  proof @highs_have_room(list)
  (image, start) = (list.image, list.start)
  group = offset >> @group_width
  (first, size) = @ranks().narrow_span(image, start + @count, group) else (0, -1)
  if not (0 <= size <= row_size) {
    (rank, is_found) = @search(list, offset)
    return if is_found { rank } else { none }
  }

  prove 0 <= @first_bucket(group) < @bucket_count() and first + size <= @count
  row = image[start + first..start + first + row_size]
  alike = masks.bitmask_x32(lane => row[lane] == u8.wrap(offset))
  var matches = bits.lowest(alike, size)

  spec wanted = rank_of(offsets, offset) - first
  proof bits.lowest_keeps_bits(alike, size)
  prove every lane in 0..64 {
    has_bit(matches, lane) == (lane < size and offsets[first + lane] & 0xff == offset & 0xff)
  }

  spec all = matches

  // Most lookups end here. With a `while`, the compiler would do the loop's setup before this test.
  if matches == 0 { return none }
  loop {
    invariant matches != 0
      and every lane in 0..64 { has_bit(all, lane) or not has_bit(matches, lane) }
    invariant if offsets.has(offset) { has_bit(matches, wanted) }

    proof bits.lowest_one_is_cleared(matches)

    // An offset is in the bucket if its one in the highs is the right distance into the group's.
    lane = matches.trailing_zeros()
    highs = @highs_at(list.bytes(), @first_bucket(group) + first)
    place = lane + (offset >> @low_width()) - @first_bucket(group)
    is_in_bucket = ((highs >> place) & 1 == 1) & (bits.lowest(highs, place).count_ones() == lane)
    proof @one_is_in_bucket(
      list,
      highs,
      @first_bucket(group) + first,
      first,
      lane,
      offset >> @low_width(),
    )
    prove is_in_bucket == (offsets[first + lane] >> @low_width() == offset >> @low_width())
    prove 0 <= first + lane < @count and list.bytes().size >= @byte_size() + bits.read_ahead
    proof @low_is_read(list, first + lane)
    proof @offsets_compare(offsets[first + lane], offset)
    proof rising.rank_is_place(offsets, first + lane)
    if is_in_bucket
        and (@mid_width() == 0 or @low_at(list.bytes(), first + lane) == @low_bits(offset)) {
      return first + lane
    }

    matches &= matches - 1
    if matches == 0 { return none }
  }
}

// Returns how many of the set's offsets are below this one, and whether it's in the set.
internal simd fn Shape.search(self, list: Sound, offset: Int) -> (Int, Bool) {
  proved require @holds(list) and 0 <= offset < @universe
  spec offsets = list.contents.offsets
  claim result.0 == rank_of(offsets, offset) and result.1 == offsets.has(offset)
  claim never panics

  proof @is_read(list)
  proof @bucket_has_offset(offsets, offset)
  proof @highs_have_room(list)
  (bytes, bucket) = (list.bytes(), offset >> @low_width())
  index = @count_before(list, bucket)
  prove 0 <= bucket + index <= @count + @bucket_count()
  var left = (~@highs_at(bytes, bucket + index)).trailing_zeros()
  proof @run_is_measured(list, @highs_at(bytes, bucket + index), bucket)
  if left == 0 { return (index, false) }
  if left >= window_width { left = @count_through(list, bucket) - index }

  @search_bucket(list, offset, index, left)
}

// Whether the offsets from `start` up to `end` are those in this one's bucket.
spec fn Shape.is_bucket_of(self, offsets: [Int], offset: Offset, start: Int, end: Int) -> Bool {
  every at, other in offsets {
    if at < start {
      other < offset
    } else if at >= end {
      other > offset
    } else {
      other >> @low_width() == offset >> @low_width()
    }
  }
}

// Searches by halves among the `size` offsets of this one's bucket, which begin at `start`.
inline fn Shape.search_bucket(
  self,
  list: Sound,
  offset: Offset,
  start: Int,
  size: Int,
) -> (Int, Bool) {
  spec offsets = list.contents.offsets
  spec end = start + size
  proved require @holds(list)
    and 0 <= start < end <= @count
    and @is_bucket_of(offsets, offset, start, end)
  claim result.0 == rank_of(offsets, offset) and result.1 == offsets.has(offset)
  claim never panics

  (bytes, low) = (list.bytes(), @low_bits(offset))
  var index = start, left = size
  while left > 1 {
    invariant start <= index and left >= 1 and index + left <= end
    invariant index == start or offsets[index] <= offset
    invariant every at in index + left..offsets.size { offsets[at] > offset }

    half = left / 2
    proof @low_is_read(list, index + half)
    proof @offsets_compare(offsets[index + half], offset)
    index += half * Int(@low_at(bytes, index + half) <= low)
    left -= half
  }

  proof @low_is_read(list, index)
  proof @offsets_compare(offsets[index], offset)
  proof rising.rank_steps(offsets, offset)
  prove every at, other in offsets {
    (other < offset) == (at < index + Int(offsets[index] < offset))
  }

  nearest = @low_at(bytes, index)
  (index + Int(nearest < low), nearest == low)
}

inline fn Shape.count_through(self, list: Sound, bucket: Int) -> Int {
  if bucket + 1 == @bucket_count() { @count } else { @count_before(list, bucket + 1) }
}

// Returns how many offsets are in the buckets before this one.
inline fn Shape.count_before(self, list: Sound, bucket: Int) -> Int {
  (from, rank) = @nearest_start(list, bucket)
  @start_of_bucket(list, bucket, from + rank, skip_count: bucket - from) - bucket
}

// Returns how many zeros the highs have before this place.
spec fn Shape.zeros_before(self, bytes: [u8], place: Int) -> Int {
  place - ones_before(bytes, 8 * @highs_start() + place) + ones_before(bytes, 8 * @highs_start())
}

// Returns a bucket and a rank from which to read the highs. They're those at the start of this
// bucket's group, or at the group's last mark before the bucket if there is one.
inline fn Shape.nearest_start(self, list: Sound, bucket: Int) -> (Int, Int) {
  proved require @holds(list) and 0 <= bucket < @bucket_count()
  spec buckets = @buckets(list.contents.offsets)
  claim 0 <= result.0 <= bucket and 0 <= result.1 <= rank_of(buckets, bucket)
  claim @zeros_before(list.bytes(), result.0 + result.1) == result.0
  claim never panics

  bytes = list.bytes()
  proof @is_read(list)
  group = bucket >> (@group_width - @low_width())
  prove group < @ranks().group_count() and @first_bucket(group) <= bucket by { cases @group_width }
  proof @group_is_buckets(list, group)
  var from = @first_bucket(group), rank = @count_before_group(bytes, group)
  var low = rank / mark_step + 1, high = (@count_before_group(bytes, group + 1) - 1) / mark_step
  while low <= high {
    invariant low >= 1 and high <= @mark_count()
    invariant rank_of(buckets, from) <= rank <= rank_of(buckets, from + 1)
    invariant from < bucket or rank == rank_of(buckets, from)

    mark = (low + high) / 2
    if @bucket_at_mark(bytes, mark) < bucket {
      (from, rank, low) = (@bucket_at_mark(bytes, mark), mark * mark_step, mark + 1)
    } else {
      high = mark - 1
    }
  }

  proof @bucket_is_a_run(list, from, from + rank)
  (from, rank)
}

// Returns where a bucket starts in the highs, given a place that's `skip_count` zeros before it.
inline fn Shape.start_of_bucket(self, list: Sound, bucket: Int, from: Int, skip_count: Int) -> Int {
  spec goal = bucket + rank_of(@buckets(list.contents.offsets), bucket)
  proved require @holds(list) and 0 <= bucket < @bucket_count() and 0 <= from <= goal
  proved require skip_count == bucket - @zeros_before(list.bytes(), from) and skip_count >= 0
  claim result == goal
  claim never panics

  bytes = list.bytes()
  proof @is_read(list)
  proof @highs_have_room(list)
  var place = from, to_skip = skip_count
  loop {
    invariant 0 <= place <= goal
      and to_skip == bucket - @zeros_before(bytes, place)
      and to_skip >= 0

    zeros = bits.lowest(~@highs_at(bytes, place), window_width)
    proof @zeros_lead_to_bucket(list, @highs_at(bytes, place), place, bucket)

    // The extra one at the bottom is what's selected if there are no zeros to skip.
    if to_skip <= zeros.count_ones() { return place + bits.select((zeros << 1) | 1, to_skip) }

    to_skip -= zeros.count_ones()
    place += window_width
  }
}

// Fills the list with the set's offsets.
internal simd fn Shape.unpack(self, list: Sound, edit offsets: List<Int>) {
  require offsets.is_empty()
  proved require @holds(list)
  spec all = list.contents.offsets
  claim offsets == all

  bytes = list.bytes()
  proof @is_read(list)
  proof bits.ones_are_found(bytes, @highs_start(), @count + @bucket_count(), @places(all))
  bits.list_ones(bytes[@highs_start()..], @count + @bucket_count(), edit offsets)
  for index in 0..offsets.size {
    invariant every at, offset in offsets {
      offset == if at < index { all[at] } else { @places(all)[at] }
    }

    proof @low_is_read(list, index)
    proof @offsets_compare(all[index], all[index])
    offsets[index] = ((offsets[index] - index) << @low_width()) | @low_at(bytes, index)
  }
}

// Returns the set that these bytes are the list of, if they're sound.
pub spec fn Shape.offsets_in(self, bytes: [u8]) -> [Int] {
  opaque

  claim result.size == @buckets_in(bytes).size
  claim every at, bucket in @buckets_in(bytes) {
    result[at] == (bucket << @low_width()) + @low_in(bytes, at)
  }

  range_list(0, @buckets_in(bytes).size)
    .map(at => (@buckets_in(bytes)[at] << @low_width()) + @low_in(bytes, at))
}

// Whether `write` could have made these bytes. `starts` is scratch space.
internal inline fn Shape.is_sound(self, bytes: [u8], edit starts: List<Int>) -> Bool {
  require bytes.size >= @byte_size() + bits.read_ahead
  proved require 0 < @count <= @universe
  claim never panics
  claim if result { @is_written(bytes[..@byte_size()], @offsets_in(bytes)) } by {
    @is_checked(bytes)
  }

  starts.grow_to(@bucket_count() + 1, 0)
  edit own = starts[..@bucket_count() + 1]
  @find_starts(bytes, edit own)
    and @has_right_ranks(bytes, own)
    and @has_right_marks(bytes, own)
    and @has_rising_lows(bytes, own)
    and @ends_in_universe(bytes, own)
    and bits.is_padded(bytes[@highs_start()..], @count + @bucket_count())
    and bits.is_padded(bytes[@mids_start()..], @count * @mid_width())
}

spec fn Shape.places_in(self, bytes: [u8]) -> [Int] {
  bits.ones_of(bytes[min(@highs_start(), bytes.size)..], @count + @bucket_count())
}

spec fn Shape.buckets_in(self, bytes: [u8]) -> [Int] {
  opaque

  claim result.size == @places_in(bytes).size
  claim every at, place in @places_in(bytes) { result[at] == place - at }

  range_list(0, @places_in(bytes).size).map(at => @places_in(bytes)[at] - at)
}

// Whether there are `count` offsets, and `starts` has how many come before each bucket.
spec fn Shape.are_starts(self, starts: [Int], bytes: [u8]) -> Bool {
  @has_buckets(bytes)
    and starts.size == @bucket_count() + 1
    and every bucket, start in starts { start == rank_of(@buckets_in(bytes), bucket) }
}

spec fn Shape.has_buckets(self, bytes: [u8]) -> Bool {
  buckets = @buckets_in(bytes)
  buckets.size == @count and are_in_order(buckets) and rank_of(buckets, @bucket_count()) == @count
}

// Notes how many offsets come before each bucket, and then how many there are. Returns false if the
// highs don't have `count` ones and a zero to end each bucket.
inline fn Shape.find_starts(self, bytes: [u8], edit starts: [Int]) -> Bool {
  proved require bytes.size >= @byte_size() + bits.read_ahead and starts.size == @bucket_count() + 1
  claim never panics
  claim if result { @are_starts(starts, bytes) }

  size = @count + @bucket_count()
  spec places = @places_in(bytes)
  spec buckets = @buckets_in(bytes)
  proof @buckets_in_are_in_order(bytes)
  var bucket = 0, start = 0
  starts[0] = 0
  while start < size {
    invariant 0 <= start <= size
      and bucket == start - rank_of(places, start)
      and 0 <= bucket < starts.size
    invariant every done in 0..=bucket { starts[done] == rank_of(buckets, done) }

    width = min(size - start, window_width)
    window = bits.lowest(~@highs_at(bytes, start), width)
    proof @window_has_zeros(bytes, @highs_at(bytes, start), start, width)
    if bucket + window.count_ones() >= starts.size { return false }

    prove start + width - rank_of(places, start + width) < starts.size
    var zeros = window
    spec var seen = 0
    while zeros != 0 {
      invariant 0 <= seen <= width and zeros == (window >> seen) <<% seen
      invariant bucket == start + seen - rank_of(places, start + seen) and 0 <= bucket < starts.size
      decreases width - seen

      proof bits.lowest_one_is_next(window, width, seen)
      spec zero_at = start + zeros.trailing_zeros()
      proof rising.run_is_ranked(places, start + seen, zero_at)
      proof @zero_ends_bucket(bytes, zero_at)
      proof rising.rank_grows_slowly(places, zero_at + 1, start + width)
      starts[bucket + 1] = start + zeros.trailing_zeros() - bucket
      bucket += 1
      spec seen = zeros.trailing_zeros() + 1
      zeros &= zeros - 1
    }

    proof bits.lowest_one_is_next(window, width, seen)
    proof rising.run_is_ranked(places, start + seen, start + width)
    start += width
  }

  bucket == @bucket_count() and starts[bucket] == @count
}

inline fn Shape.has_right_ranks(self, bytes: [u8], starts: [Int]) -> Bool {
  proved require bytes.size >= @byte_size() and @are_starts(starts, bytes)
  claim never panics
  claim if result { @has_ranks(bytes) }

  for group in 0..@ranks().group_count() + 1 {
    bucket = min(@first_bucket(group), @bucket_count())
    if @count_before_group(bytes, group) != starts[bucket] { return false }
  }

  true
}

inline fn Shape.has_right_marks(self, bytes: [u8], starts: [Int]) -> Bool {
  proved require bytes.size >= @byte_size() and @are_starts(starts, bytes)
  claim never panics
  claim if result { @has_marks(bytes) }

  for mark in 1..@mark_count() + 1 {
    bucket = @bucket_at_mark(bytes, mark)
    is_right =
      0 <= bucket < @bucket_count() and starts[bucket] <= mark * mark_step < starts[bucket + 1]
    if not is_right { return false }
  }

  true
}

// The lows may only fail to rise where a bucket starts. It's quicker to count all such places, and
// then those at the starts, than to go through the buckets' offsets.
inline fn Shape.has_rising_lows(self, bytes: [u8], starts: [Int]) -> Bool {
  proved require bytes.size >= @byte_size() + bits.read_ahead and @are_starts(starts, bytes)
  proved require @count > 0
  claim never panics
  claim if result { @lows_rise(bytes, @count) }

  if @mid_width() > 0 {
    for bucket in 0..@bucket_count() {
      invariant @lows_rise(bytes, starts[bucket])

      for at in starts[bucket] + 1..starts[bucket + 1] {
        invariant @lows_rise(bytes, min(at, starts[bucket + 1]))

        proof @low_in_is_read(bytes, at)
        proof @low_in_is_read(bytes, at - 1)
        if @low_at(bytes, at) <= @low_at(bytes, at - 1) { return false }
      }
    }

    return true
  }

  var falls = 0
  for at in 0..@count - 1 by row_size {
    invariant falls == falls_before(bytes, min(at, @count - 1))

    row = bytes[at..at + row_size + 1]
    are_falls = masks.bitmask_x32(lane => row[lane + 1] <= row[lane])
    proof falls_are_counted(bytes, are_falls, at, min(@count - 1 - at, row_size))
    falls += bits.lowest(are_falls, min(@count - 1 - at, row_size)).count_ones()
  }

  for bucket in 0..@bucket_count() {
    spec unseen =
      falls_before(bytes, @count - 1) - falls_before(bytes, min(starts[bucket], @count - 1))

    invariant falls > unseen or (falls == unseen and @lows_rise(bytes, starts[bucket]))

    end = starts[bucket + 1]
    proof @bucket_has_no_falls(bytes, starts, bucket)
    is_last_of_bucket = (end > starts[bucket]) & (end < @count)
    falls -= Int(is_last_of_bucket & (bytes[end] <= bytes[max(end - 1, 0)]))
  }

  falls == 0
}

// Only the last bucket can reach past the universe.
inline fn Shape.ends_in_universe(self, bytes: [u8], starts: [Int]) -> Bool {
  proved require bytes.size >= @byte_size() + bits.read_ahead and @are_starts(starts, bytes)
  proved require 0 < @count <= @universe
  claim never panics
  claim if result { @last_is_in_universe(bytes) }

  proof @low_in_is_read(bytes, @count - 1)
  (starts[@bucket_count() - 1] == @count) | (@low_at(bytes, @count - 1) <= @low_bits(@universe - 1))
}
