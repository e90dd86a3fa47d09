// How a list's parts read from the bytes that they're in, and what its highs say about its buckets.

part of elias_fano

// An offset is its bucket, its mid and its tail, which compare in that order.
proof fn Shape.offsets_compare(self, a: Offset, b: Offset) {
  spec width = @low_width()
  claim ((a >> width) << width) | @low_bits(a) == a by bits
  claim (@mid_of(a) << tail_width) | (a & 0xff) == @low_bits(a) by bits
  claim 0 <= @mid_of(a) < 1 << @mid_width() by bits
  claim if a >> width == b >> width { (a < b) == (@low_bits(a) < @low_bits(b)) } by bits
  claim if a >> width == b >> width { (a == b) == (@low_bits(a) == @low_bits(b)) } by bits
  claim if a >> width < b >> width { a < b } by bits
}

proof fn Shape.places_rise(self, offsets: [Int]) {
  require is_set(offsets, @universe), offsets.size == @count
  claim are_in_order(@buckets(offsets))
    and every bucket in @buckets(offsets) { bucket < @bucket_count() }
  claim is_set(@places(offsets), @count + @bucket_count())
}

proof fn Shape.mids_fit(self, offsets: [Int]) {
  require is_set(offsets, @universe)
  claim bits.all_fit(@mids(offsets), @mid_width())
  claim if @mid_width() == 0 { are_fields([], 0, @mids(offsets)) }
}

// Each list is what had been written by the end of one part.
proof fn Shape.parts_join(
  self,
  start: Int,
  tails: [u8],
  ranks: [u8],
  highs: [u8],
  mids: [u8],
  all: [u8],
  offsets: [Int],
) {
  require is_set(offsets, @universe), offsets.size == @count, start >= 0
  require tails.is_prefix_of(ranks),
    ranks.is_prefix_of(highs),
    highs.is_prefix_of(mids),
    mids.is_prefix_of(all)
  require tails.size == start + @count,
    every at, offset in offsets { tails[start + at] == offset & 0xff }
  require @ranks().are_written(ranks[tails.size..], offsets)
  require are_ones(highs[ranks.size..], @count + @bucket_count(), @places(offsets))
  require are_fields(mids[highs.size..], @mid_width(), @mids(offsets))
  require all.size == mids.size + 8 * @mark_count(), all.size <= Size.max_items()
  require every mark in 1..=@mark_count() {
    all.load_le64(mids.size + 8 * (mark - 1)) == @buckets(offsets)[mark * mark_step]
  }

  claim all.size == start + @byte_size() and @is_written(all[start..], offsets)

  @parts_have_sizes(start, tails, ranks, highs, mids, offsets)
}

proof fn Shape.is_read(self, list: Sound) {
  require @holds(list)

  spec bytes = list.bytes()
  spec offsets = list.contents.offsets
  claim is_set(offsets, @universe) and offsets.size == @count
  claim are_in_order(@buckets(offsets))
    and every bucket in @buckets(offsets) { bucket < @bucket_count() }
  claim every at, offset in offsets { bytes[at] == offset & 0xff }
  claim @ranks().are_at(bytes, @count, offsets)
  claim is_set(@places(offsets), @count + @bucket_count())
  claim every at in 0..@count + @bucket_count() {
    bit_at(bytes, 8 * @highs_start() + at) == Int(@places(offsets).has(at))
  }

  claim are_fields(bytes[@mids_start()..@marks_start()], @mid_width(), @mids(offsets))
  claim every mark in 1..=@mark_count() {
    @bucket_at_mark(bytes, mark) == @buckets(offsets)[mark * mark_step]
  }
}

proof fn Shape.low_is_read(self, list: Sound, index: Int) {
  require @holds(list), 0 <= index < @count

  spec offsets = list.contents.offsets
  claim offsets.size == @count and is_set(offsets, @universe)
  claim @low_at(list.bytes(), index) == @low_bits(offsets[index])
  claim if @mid_width() == 0 { @low_bits(offsets[index]) == offsets[index] & 0xff }

  @offsets_compare(offsets[index], offsets[index])
  bits.field_is_read(
    list.bytes(),
    @mids_start(),
    @marks_start(),
    @mid_width(),
    @mids(offsets),
    index,
  )
}

proof fn Shape.groups_are_buckets(self, offsets: [Int], group: Int) {
  require is_set(offsets, @universe), 0 <= group <= @ranks().group_count()
  claim rank_of(shifted(offsets, @group_width), group)
    == rank_of(@buckets(offsets), @first_bucket(group))

  prove every offset in offsets {
    (offset >> @group_width < group) == (offset >> @low_width() < @first_bucket(group))
  }
}

proof fn Shape.group_is_buckets(self, list: Sound, group: Int) {
  require @holds(list), 0 <= group <= @ranks().group_count()
  claim @ranks().stored(list.bytes(), @count, group)
    == rank_of(@buckets(list.contents.offsets), @first_bucket(group))

  @is_read(list)
  @groups_are_buckets(list.contents.offsets, group)
}

proof fn Shape.bucket_has_offset(self, offsets: [Int], offset: Offset) {
  require is_set(offsets, @universe), offsets.size == @count, offset < @universe

  spec bucket = offset >> @low_width()
  spec start = rank_of(@buckets(offsets), bucket)
  spec end = rank_of(@buckets(offsets), bucket + 1)
  claim bucket < @bucket_count() and start <= end
  claim @is_bucket_of(offsets, offset, start, end)
}

proof fn Shape.group_has_offset(self, list: Sound, offset: Offset) {
  require @holds(list), offset < @universe

  spec offsets = list.contents.offsets
  spec group = offset >> @group_width
  spec bucket = offset >> @low_width()
  claim group < @ranks().group_count() and bucket < @bucket_count()
  claim @first_bucket(group) <= bucket < min(@first_bucket(group) + 16, @first_bucket(group + 1))

  spec first = @ranks().stored(list.bytes(), @count, group)
  spec end = @ranks().stored(list.bytes(), @count, group + 1)
  claim first == rank_of(@buckets(offsets), @first_bucket(group)) and first <= end <= @count
  claim if offsets.has(offset) {
    first <= rank_of(offsets, offset) < end and offsets[rank_of(offsets, offset)] == offset
  }

  @is_read(list)
  @group_is_buckets(list, group + 1)
}

proof fn Shape.highs_are_ranked(self, list: Sound, place: Int) {
  require @holds(list), 0 <= place <= @count + @bucket_count()
  claim @zeros_before(list.bytes(), place) == place - rank_of(@places(list.contents.offsets), place)

  bits.ones_are_ranked(list.bytes(), 8 * @highs_start(), @places(list.contents.offsets), 0, place)
}

// A bucket is a run of ones and then a zero, after a zero for each earlier bucket.
proof fn Shape.bucket_is_a_run(self, list: Sound, bucket: Int, place: Int) {
  spec buckets = @buckets(list.contents.offsets)

  require @holds(list), 0 <= bucket < @bucket_count()
  require rank_of(buckets, bucket) <= place - bucket <= rank_of(buckets, bucket + 1)

  claim @zeros_before(list.bytes(), place) == bucket
  claim bit_at(list.bytes(), 8 * @highs_start() + place)
    == Int(place - bucket < rank_of(buckets, bucket + 1))

  places = @places(list.contents.offsets)
  @is_read(list)
  @highs_are_ranked(list, place)
  prove every at, other in places { (other < place) == (at < place - bucket) }
}

proof fn Shape.bucket_starts_after_its_zeros(self, list: Sound, bucket: Int, place: Int) {
  require @holds(list), 0 <= bucket < @bucket_count(), place >= 0

  spec start = bucket + rank_of(@buckets(list.contents.offsets), bucket)
  claim (@zeros_before(list.bytes(), place) >= bucket) == (place >= start)
  claim @zeros_before(list.bytes(), start) == bucket

  base = 8 * @highs_start()
  @is_read(list)
  @bucket_is_a_run(list, bucket, start)
  if place >= start {
    bits.ones_add_up(list.bytes(), base + start, base + place)
  } else {
    prove bucket > 0
    @bucket_is_a_run(list, bucket - 1, start - 1)
    bits.ones_add_up(list.bytes(), base + place, base + start - 1)
  }
}

spec fn Shape.is_window(self, word: u64, bytes: [u8], place: Int) -> Bool {
  place >= 0
    and word >> window_width == 0
    and word_matches(word, bytes, @highs_start() * 8 + place, 0, window_width)
}

proof fn Shape.window_is_counted(self, bytes: [u8], word: u64, place: Int, count: Int) {
  require @is_window(word, bytes, place), 0 <= count <= window_width
  claim count - ones_below(word, count)
    == @zeros_before(bytes, place + count) - @zeros_before(bytes, place)

  bits.word_is_counted(word, bytes, 8 * @highs_start() + place, count)
}

proof fn extra_one_is_counted(word: u64, count: Int) {
  require word >> window_width == 0, 0 <= count < 64
  claim ones_below((word << 1) | 1, count + 1) == ones_below(word, count) + 1

  bits.one_more_is_counted((word << 1) | 1, count)
  if count > 0 {
    extra_one_is_counted(word, count - 1)
    bits.one_more_is_counted(word, count - 1)
  }
}

proof fn Shape.zeros_lead_to_bucket(self, list: Sound, word: u64, place: Int, bucket: Int) {
  spec goal = bucket + rank_of(@buckets(list.contents.offsets), bucket)

  require @holds(list),
    0 <= bucket < @bucket_count(),
    @is_window(word, list.bytes(), place),
    place <= goal

  spec zeros = bits.lowest(~word, window_width)
  spec to_skip = bucket - @zeros_before(list.bytes(), place)
  claim zeros.count_ones()
    == @zeros_before(list.bytes(), place + window_width) - @zeros_before(list.bytes(), place)
  claim ((zeros << 1) | 1).count_ones() == zeros.count_ones() + 1
  claim if to_skip > zeros.count_ones() { place + window_width <= goal }
  claim every at in 0..64 {
    if has_bit((zeros << 1) | 1, at) and ones_below((zeros << 1) | 1, at) == to_skip {
      place + at == goal
    }
  } by {
    if at > 0 {
      prove at <= window_width and has_bit(zeros, at - 1) by bits
      extra_one_is_counted(zeros, at - 1)
      bits.one_more_is_counted(zeros, at - 1)
      bits.zeros_are_counted(word, window_width, at - 1)
      bits.zeros_are_counted(word, window_width, at)
      @window_is_counted(list.bytes(), word, place, at - 1)
      @window_is_counted(list.bytes(), word, place, at)
      @bucket_starts_after_its_zeros(list, bucket, place + at - 1)
    }

    @bucket_starts_after_its_zeros(list, bucket, place + at)
  }

  extra_one_is_counted(zeros, 63)
  bits.zeros_are_counted(word, window_width, window_width)
  @window_is_counted(list.bytes(), word, place, window_width)
  @bucket_starts_after_its_zeros(list, bucket, place + window_width)
}

proof fn Shape.run_is_measured(self, list: Sound, word: u64, bucket: Int) {
  spec buckets = @buckets(list.contents.offsets)
  spec start = bucket + rank_of(buckets, bucket)

  require @holds(list), 0 <= bucket < @bucket_count(), @is_window(word, list.bytes(), start)

  spec run = (~word).trailing_zeros()
  spec size = rank_of(buckets, bucket + 1) - rank_of(buckets, bucket)
  claim run == min(size, window_width)

  prove run <= window_width and not has_bit(word, run) by bits
  @bucket_is_a_run(list, bucket, start + min(run, size))
}

// `word` is the highs from the start of a group, which has `first` offsets before it.
proof fn Shape.one_is_in_bucket(
  self,
  list: Sound,
  word: u64,
  start: Int,
  first: Int,
  lane: Int,
  bucket: Int,
) {
  spec buckets = @buckets(list.contents.offsets)
  spec place = lane + bucket - (start - first)

  require @holds(list),
    @is_window(word, list.bytes(), start),
    first == rank_of(buckets, start - first)
  require 0 <= start - first <= bucket < @bucket_count(),
    0 <= lane < buckets.size - first,
    place < window_width

  claim (has_bit(word, place) and ones_below(word, place) == lane)
    == (buckets[first + lane] == bucket)

  places = @places(list.contents.offsets)
  @is_read(list)
  @bucket_starts_after_its_zeros(list, start - first, start)
  @window_is_counted(list.bytes(), word, start, place)
  @highs_are_ranked(list, start + place)
  prove has_bit(word, place) == places.has(start + place)
}

proof fn Shape.highs_have_room(self, list: Sound) {
  require @holds(list)
  claim @count <= @highs_start() and @bucket_count() >= 0
  claim 8 * @highs_start() + @count + @bucket_count() <= 8 * (list.bytes().size - bits.read_ahead)
}

pub proof fn Shape.is_unique(self, a: [u8], b: [u8], offsets: [Int]) {
  require @is_written(a, offsets), @is_written(b, offsets)
  claim a == b

  (highs, mids, marks) = (@highs_start(), @mids_start(), @marks_start())
  @ranks().are_unique(a[@count..highs], b[@count..highs], offsets)
  bits.ones_are_unique(a[highs..mids], b[highs..mids], @count + @bucket_count(), @places(offsets))
  bits.fields_are_unique(a[mids..marks], b[mids..marks], @mid_width(), @mids(offsets))

  bits.words_are_unique(a, b, marks, @mark_count())
}

pub proof fn Shape.set_is_unique(self, bytes: [u8], a: [Int], b: [Int]) {
  require @is_written(bytes, a), @is_written(bytes, b)
  claim a == b

  (highs, mids) = (bytes[@highs_start()..@mids_start()], bytes[@mids_start()..@marks_start()])
  bits.places_are_unique(highs, @count + @bucket_count(), @places(a), @places(b))
  bits.values_are_unique(mids, @mid_width(), @mids(a), @mids(b))
}
