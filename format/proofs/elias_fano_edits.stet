// Why splicing each part of a list gives that part of the edited set's list.

part of elias_fano

proof fn fields_are_bytes(bytes: [u8], values: [Int]) {
  require are_fields(bytes, 8, values)
  claim bytes.size == values.size and every at, value in values { bytes[at] == value }
}

proof fn Shape.tails_are_spliced(self, list: Sound, edits: [Edit]) {
  spec offsets = list.contents.offsets

  require @holds(list), are_edits_of(edits, offsets, @universe)

  spec steps = steps_of(edits, at => at.rank, at => at.offset & 0xff)
  claim are_steps(steps, @count, tail_width)
  claim spliced(bits.fields_of(list.bytes(), tail_width, @count), steps, 0)
    == edited_set(offsets, edits, 0).map(offset => offset & 0xff)

  @is_read(list)

  prove bits.fields_of(list.bytes(), tail_width, @count) == offsets.map(offset => offset & 0xff)
  splices.parts_are_spliced(offsets, edits, 0, offset => offset & 0xff)
}

proof fn Shape.mids_are_spliced(self, list: Sound, edits: [Edit]) {
  spec offsets = list.contents.offsets

  require @holds(list), are_edits_of(edits, offsets, @universe)

  spec steps = steps_of(edits, at => at.rank, at => @mid_of(at.offset))
  claim are_steps(steps, @count, @mid_width())
  claim spliced(bits.fields_of(list.bytes()[@mids_start()..], @mid_width(), @count), steps, 0)
    == @mids(edited_set(offsets, edits, 0))

  @is_read(list)
  splices.edits_are_in_order(offsets, @universe, edits)

  bits.fields_are_found(list.bytes(), @mids_start(), @marks_start(), @mid_width(), @mids(offsets))
  splices.parts_are_spliced(offsets, edits, 0, offset => @mid_of(offset))
}

spec fn Shape.flags(self, offsets: [Int]) -> [Int] {
  bits.flags_of(@places(offsets), offsets.size + @bucket_count())
}

spec fn Shape.high_steps(self, edits: [Edit]) -> [Step] {
  steps_of(edits, at => at.rank + (at.offset >> @low_width()), _ => 1)
}

// Says where an edit's one is, or would be, among the ones of the highs.
proof fn Shape.edit_has_a_place(self, offsets: [Int], change: Edit) {
  require is_set(offsets, @universe), change.is_edit_of(offsets, @universe)

  spec place = change.rank + (change.offset >> @low_width())
  claim 0 <= place < offsets.size + @bucket_count() + 1 - Int(change.removes)
  claim every at, other in @places(offsets) {
    if at < change.rank {
      other < place
    } else if at == change.rank and change.removes {
      other == place
    } else {
      other >= place + Int(change.removes)
    }
  }
}

proof fn Shape.one_high_is_spliced(self, offsets: [Int], change: Edit) {
  require is_set(offsets, @universe), change.is_edit_of(offsets, @universe)

  spec place = change.rank + (change.offset >> @low_width())
  spec step = Step { at: place, removes: change.removes, adds: change.adds, value: 1 }
  claim step.applied_to(@flags(offsets)) == @flags(change.applied_to(offsets))

  (before, after) = (@places(offsets), @places(change.applied_to(offsets)))
  growth = change.growth()
  @edit_has_a_place(offsets, change)
  prove every at, one in after {
    one
      == if at < change.rank {
        before[at]
      } else if at == change.rank and change.adds {
        place
      } else {
        before[at - growth] + growth
      }
  }

  prove if change.adds { after[change.rank] == place }
  prove every one in place + Int(change.adds)..after.size + @bucket_count() {
    after.has(one) == before.has(one - growth)
  }
}

proof fn Shape.flags_are_spliced(self, offsets: [Int], edits: [Edit], first: Int) {
  require are_edits_of(edits, offsets, @universe), 0 <= first <= edits.size
  decreases edits.size - first
  claim spliced(@flags(offsets), @high_steps(edits), first)
    == @flags(edited_set(offsets, edits, first))

  if first < edits.size {
    @flags_are_spliced(offsets, edits, first + 1)
    splices.edits_keep_a_set(offsets, @universe, edits, first)
    splices.edits_keep_a_set(offsets, @universe, edits, first + 1)
    @one_high_is_spliced(edited_set(offsets, edits, first + 1), edits[first])
  }
}

proof fn Shape.highs_are_spliced(self, list: Sound, edits: [Edit]) {
  spec offsets = list.contents.offsets

  require @holds(list), are_edits_of(edits, offsets, @universe)

  spec size = @count + @bucket_count()
  spec highs = list.bytes()[@highs_start()..]
  claim are_steps(@high_steps(edits), size, 1)
  claim spliced(bits.fields_of(highs, 1, size), @high_steps(edits), 0)
    == @flags(edited_set(offsets, edits, 0))

  @is_read(list)
  splices.edits_are_in_order(offsets, @universe, edits)
  prove every at, change in edits {
    0 <= change.offset >> @low_width() < @bucket_count()
      and (at == 0 or edits[at - 1].offset >> @low_width() <= change.offset >> @low_width())
  }

  bits.slice_has_same_bits(list.bytes(), @highs_start(), list.bytes().size)
  prove every at in 0..size { number_at(highs, at, 1) == @flags(offsets)[at] }

  @flags_are_spliced(offsets, edits, 0)
}

proof fn Shape.parts_have_sizes(
  self,
  start: Int,
  tails: [u8],
  ranks: [u8],
  highs: [u8],
  mids: [u8],
  offsets: [Int],
) {
  require offsets.size == @count, start >= 0, tails.size == start + @count
  require tails.is_prefix_of(ranks), ranks.is_prefix_of(highs), highs.is_prefix_of(mids)
  require @ranks().are_written(ranks[tails.size..], offsets)
  require are_ones(highs[ranks.size..], @count + @bucket_count(), @places(offsets))
  require are_fields(mids[highs.size..], @mid_width(), @mids(offsets))
  claim ranks.size == start + @highs_start() and highs.size == start + @mids_start()
  claim mids.size == start + @marks_start()
  claim mids[start + @highs_start()..start + @mids_start()] == highs[ranks.size..]
}

// Says whether the one with `wanted` before it is in this window, and if so, where.
proof fn Shape.ones_lead_to_mark(
  self,
  bytes: [u8],
  places: [Int],
  word: u64,
  place: Int,
  wanted: Int,
) {
  spec size = @count + @bucket_count()
  spec rank = rank_of(places, place)

  require @mids_start() <= bytes.size, are_ones(bytes[@highs_start()..@mids_start()], size, places)
  require @is_window(word, bytes, place), rank <= wanted < places.size

  spec distance = places[wanted] - place
  claim if rank + word.count_ones() <= wanted {
    distance >= window_width and rank_of(places, place + window_width) == rank + word.count_ones()
  }

  claim every at in 0..64 {
    if has_bit(word, at) and ones_below(word, at) == wanted - rank { at == distance }
  } by {
    if at < distance {
      bits.ones_below_rise(word, at + 1, min(distance, window_width))
    }

    if at > distance { bits.ones_below_rise(word, distance + 1, at) }
  }

  bits.ones_are_read(bytes, @highs_start(), @mids_start(), size, places)
  rising.rank_is_place(places, wanted)
  prove distance >= 0
  count = min(distance, window_width)

  bits.ones_are_ranked(bytes, 8 * @highs_start() + place, places, place, count)
  @window_is_counted(bytes, word, place, count)
  rising.ranks_rise(places, place + count, places[wanted])
  prove bits.lowest(word, window_width) == word by bits
  if distance < window_width {
    prove has_bit(word, distance)
    bits.one_more_is_counted(word, distance)
    bits.ones_below_rise(word, distance + 1, 64)
  }
}
