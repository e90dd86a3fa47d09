// Why bytes that pass each of `is_sound`'s checks are the list of some set.

part of elias_fano

spec fn Shape.mid_in(self, bytes: [u8], at: Int) -> Int {
  number_at(bytes, @mids_start() * 8 + at * @mid_width(), @mid_width())
}

spec fn Shape.low_in(self, bytes: [u8], at: Int) -> Int {
  256 * @mid_in(bytes, at) + (bytes.get(at) else 0)
}

spec fn Shape.has_ranks(self, bytes: [u8]) -> Bool {
  bytes.size >= @byte_size() and every group in 0..=@ranks().group_count() {
    @ranks().stored(bytes, @count, group) == rank_of(@buckets_in(bytes), @first_bucket(group))
  }
}

spec fn Shape.has_marks(self, bytes: [u8]) -> Bool {
  @byte_size() <= bytes.size <= Size.max_items() and every mark in 1..=@mark_count() {
    @buckets_in(bytes).get(mark * mark_step) == @bucket_at_mark(bytes, mark)
  }
}

// Whether the lows of the first `count` offsets rise within each bucket.
spec fn Shape.lows_rise(self, bytes: [u8], count: Int) -> Bool {
  buckets = @buckets_in(bytes)
  every at in 1..min(count, buckets.size) {
    buckets[at - 1] != buckets[at] or @low_in(bytes, at - 1) < @low_in(bytes, at)
  }
}

spec fn Shape.last_is_in_universe(self, bytes: [u8]) -> Bool {
  @buckets_in(bytes).last() != @bucket_count() - 1
    or @low_in(bytes, @count - 1) <= @low_bits(@universe - 1)
}

proof fn Shape.buckets_in_are_in_order(self, bytes: [u8]) {
  claim are_in_order(@buckets_in(bytes))

  places = @places_in(bytes)
  prove every j in 0..places.size {
    every i in 0..j { places[j] - places[i] >= j - i }
  }
}

proof fn Shape.window_has_zeros(self, bytes: [u8], word: u64, start: Int, width: Width) {
  require @is_window(word, bytes, start),
    start + width <= @count + @bucket_count(),
    bytes.size >= @byte_size()

  spec window = bits.lowest(~word, width)
  spec places = @places_in(bytes)
  claim window >> width == 0
  claim every place in start..start + width { has_bit(window, place - start) != places.has(place) }

  claim window.count_ones() == width - rank_of(places, start + width) + rank_of(places, start)

  bits.ones_are_ranked(bytes, 8 * @highs_start() + start, places, start, width)
  @window_is_counted(bytes, word, start, width)
  bits.zeros_are_counted(word, width, width)
}

proof fn Shape.zero_ends_bucket(self, bytes: [u8], place: Int) {
  spec places = @places_in(bytes)
  spec rank = rank_of(places, place)

  require not places.has(place)

  claim rank_of(@buckets_in(bytes), place - rank + 1) == rank and rank_of(places, place + 1) == rank

  @buckets_in_are_in_order(bytes)
  prove rank == 0 or @buckets_in(bytes)[rank - 1] <= place - rank
}

proof fn Shape.low_in_is_read(self, bytes: [u8], at: Int) {
  require @byte_size() + bits.read_ahead <= bytes.size <= Size.max_items(), 0 <= at < @count
  claim @low_at(bytes, at) == @low_in(bytes, at)
}

// Returns how many of the first `count` bytes are followed by one that's no greater.
spec fn falls_before(bytes: [u8], count: Int) -> Int {
  require count < bytes.size

  if count <= 0 {
    0
  } else {
    falls_before(bytes, count - 1) + Int(bytes[count] <= bytes[count - 1])
  }
}

proof fn falls_are_counted(bytes: [u8], mask: u64, start: Int, count: Int) {
  require 0 <= count <= row_size, 0 <= start < bytes.size - count
  require every lane in 0..count {
    has_bit(mask, lane) == (bytes[start + lane + 1] <= bytes[start + lane])
  }

  claim ones_below(mask, count) == falls_before(bytes, start + count) - falls_before(bytes, start)

  if count > 0 {
    falls_are_counted(bytes, mask, start, count - 1)
    bits.one_more_is_counted(mask, count - 1)
  }
}

proof fn Shape.bucket_has_no_falls(self, bytes: [u8], starts: [Int], bucket: Int) {
  require bytes.size > @count,
    @are_starts(starts, bytes),
    @mid_width() == 0,
    0 <= bucket < @bucket_count()

  spec start = starts[bucket]
  spec end = starts[bucket + 1]
  claim 0 <= start <= end <= @count
  claim if start < end {
    falls_before(bytes, start) < falls_before(bytes, end - 1)
      or (falls_before(bytes, start) == falls_before(bytes, end - 1)
        and (@lows_rise(bytes, end) or not @lows_rise(bytes, start)))
  }

  rising.ranks_rise(@buckets_in(bytes), bucket, bucket + 1)
}

proof fn Shape.parts_make_offset(self, bucket: Int, mid: Int, tail: u8) {
  require 0 <= bucket < @bucket_count(), 0 <= mid < 1 << @mid_width()

  spec offset = (bucket << @low_width()) + 256 * mid + tail
  claim 0 <= offset < 1 << 60 by { cases @group_width }
  claim offset >> @low_width() == bucket and @low_bits(offset) == 256 * mid + tail

  claim offset & 0xff == tail and @mid_of(offset) == mid
}

proof fn Shape.offsets_in_are_a_set(self, bytes: [u8]) {
  require bytes.size >= @byte_size(), 0 < @count <= @universe, @has_buckets(bytes)
  require @lows_rise(bytes, @count), @last_is_in_universe(bytes)

  spec offsets = @offsets_in(bytes)
  claim is_set(offsets, @universe) and @buckets(offsets) == @buckets_in(bytes)
  claim every at, offset in offsets {
    bytes[at] == offset & 0xff and @mid_of(offset) == @mid_in(bytes, at)
  }

  prove every at, offset in offsets {
    0 <= offset < 1 << 60
      and offset >> @low_width() == @buckets_in(bytes)[at]
      and @low_bits(offset) == @low_in(bytes, at)
      and bytes[at] == offset & 0xff
      and @mid_of(offset) == @mid_in(bytes, at)
  } by {
    @parts_make_offset(@buckets_in(bytes)[at], @mid_in(bytes, at), bytes[at])
  }

  prove offsets[@count - 1] < @universe
}

proof fn Shape.is_checked(self, bytes: [u8]) {
  require bytes.size >= @byte_size(), 0 < @count <= @universe, @has_buckets(bytes)
  require @has_ranks(bytes),
    @has_marks(bytes),
    @lows_rise(bytes, @count),
    @last_is_in_universe(bytes)

  spec highs = bytes[@highs_start()..]
  spec mids = bytes[@mids_start()..]

  require bits.ends_after(highs[..@mids_start() - @highs_start()], @count + @bucket_count())
  require bits.ends_after(mids[..@marks_start() - @mids_start()], @count * @mid_width())

  claim @is_written(bytes[..@byte_size()], @offsets_in(bytes))

  own = bytes[..@byte_size()]
  offsets = @offsets_in(bytes)
  @offsets_in_are_a_set(bytes)
  prove @ranks().are_written(own[@count..@highs_start()], offsets) by {
    prove every group in 0..=@ranks().group_count() {
      @ranks().stored(bytes, @count, group) == rank_of(shifted(offsets, @group_width), group)
    } by {
      @groups_are_buckets(offsets, group)
    }
  }

  prove are_ones(
    own[@highs_start()..@mids_start()],
    @count + @bucket_count(),
    @places(offsets),
  ) by {
    prove @places(offsets) == @places_in(bytes)
  }

  prove are_fields(own[@mids_start()..@marks_start()], @mid_width(), @mids(offsets)) by {
    prove every at, mid in @mids(offsets) {
      number_at(mids, at * @mid_width(), @mid_width()) == mid
    } by {
      low_bits.slice_has_same_number(
        bytes,
        @mids_start(),
        bytes.size,
        at * @mid_width(),
        @mid_width(),
      )
    }

    bits.padded_fields_are_written(mids, @mid_width(), @mids(offsets))
  }
}
