// How a bitmap's parts read from the bytes that they're in.

part of bitmap

proof fn Shape.is_read(self, set: Sound) {
  require @holds(set)

  spec bytes = set.bytes()
  spec offsets = set.contents.offsets
  claim is_set(offsets, @universe) and @ranks().are_at(bytes, 0, offsets)
  claim every at in 0..@universe {
    bit_at(bytes, 8 * @bits_start() + at) == Int(offsets.has(at))
  }
}

proof fn Shape.group_is_counted(self, set: Sound, words: [u8], group: Int, bit: Int) {
  spec start = @bits_start() + group * (group_size / 8)

  require @holds(set), group >= 0, 0 <= bit < group_size, group * group_size + bit < @universe
  require words == set.bytes()[start..start + group_size / 8]

  claim @ranks().stored(set.bytes(), 0, group) + ones_before(words, bit)
    == rank_of(set.contents.offsets, group * group_size + bit)

  @is_read(set)

  bits.ones_are_ranked(words, 0, set.contents.offsets, group * group_size, bit)
}

proof fn Shape.is_checked(self, bytes: [u8]) {
  spec offsets = @offsets_in(bytes)
  spec groups = @ranks().group_count()

  require bytes.size >= @byte_size(), rank_of(offsets, @universe) == @count
  require every group in 0..groups {
    @ranks().stored(bytes, 0, group) == rank_of(offsets, group * group_size)
  }

  require @ranks().stored(bytes, 0, groups) == @count
  require bits.ends_after(bytes[@bits_start()..][..bits.byte_size(@universe)], @universe)

  claim @is_written(bytes[..@byte_size()], offsets)

  @ranks().are_read(bytes, 0, offsets)
}

// Whether the bits are the edited set's below the offset of edit `next`, and the old set's after.
spec fn Shape.is_flipped(self, bytes: [u8], offsets: [Int], edits: [Edit], next: Int) -> Bool {
  after = edited_set(offsets, edits, 0)
  end = edits.get(next).map(change => change.offset) else @universe
  bits.ends_after(bytes, @universe) and every at in 0..@universe {
    bit_at(bytes, at) == Int(if at < end { after.has(at) } else { offsets.has(at) })
  }
}

proof fn Shape.flips_start(self, bytes: [u8], offsets: [Int], edits: [Edit]) {
  require are_ones(bytes, @universe, offsets), are_edits_of(edits, offsets, @universe)
  claim @is_flipped(bytes, offsets, edits, 0)

  prove every at in 0..@universe {
    if edits.size == 0 or at < edits[0].offset {
      edited_set(offsets, edits, 0).has(at) == offsets.has(at)
    }
  } by {
    splice.edits_decide_members(offsets, @universe, edits, 0, at)
  }
}

proof fn Shape.bit_is_flipped(
  self,
  before: [u8],
  after: [u8],
  offsets: [Int],
  edits: [Edit],
  index: Int,
) {
  require are_edits_of(edits, offsets, @universe),
    0 <= index < edits.size,
    @is_flipped(before, offsets, edits, index)

  spec change = edits[index]
  spec flip = u8(change.adds != change.removes) << (change.offset & 7)

  require after == before.with_item_at(change.offset >> 3, before[change.offset >> 3] ^ flip)

  claim @is_flipped(after, offsets, edits, index + 1)

  bits.one_bit_is_flipped(before, after, change.offset, change.adds != change.removes)
  end = edits.get(index + 1).map(later => later.offset) else @universe
  prove every at in change.offset..end {
    bit_at(after, at) == Int(edited_set(offsets, edits, 0).has(at))
  } by {
    splice.edits_decide_members(offsets, @universe, edits, 0, at)
  }
}

proof fn Shape.flips_end(self, bytes: [u8], offsets: [Int], edits: [Edit]) {
  require are_edits_of(edits, offsets, @universe), @is_flipped(bytes, offsets, edits, edits.size)
  claim are_ones(bytes, @universe, edited_set(offsets, edits, 0))

  splice.edits_keep_a_set(offsets, @universe, edits, 0)
}

pub proof fn Shape.is_unique(self, a: [u8], b: [u8], offsets: [Int]) {
  require @is_written(a, offsets), @is_written(b, offsets)
  claim a == b

  start = @bits_start()
  @ranks().are_unique(a[..start], b[..start], offsets)
  bits.ones_are_unique(a[start..], b[start..], @universe, offsets)
}

pub proof fn Shape.set_is_unique(self, bytes: [u8], a: [Int], b: [Int]) {
  require @is_written(bytes, a), @is_written(bytes, b)
  claim a == b

  bits.places_are_unique(bytes[@bits_start()..], @universe, a, b)
}
