// A set's ranks say how many of its offsets come before each of its groups, and then how many it
// has in all. Each takes two bytes, or eight in a set that's too large for that.

import ./bits { Count, Offset }
import ./rising { are_in_order, is_set, rank_of, shifted }
import ./splice { Edit, are_edits_of, edited_set }

// For a set of `count` offsets, all below `universe`, whose groups each span 2^group_width.
pub data Ranks { universe: Offset, count: Count, group_width: Int where 8 <= it < 64 }

pub inline fn Ranks.group_count(self) -> Int { ((@universe - 1) >> @group_width) + 1 }

inline fn Ranks.is_narrow(self) -> Bool { @count <= u16.max_value() }

pub inline fn Ranks.byte_size(self) -> Int {
  (@group_count() + 1) * if @is_narrow() { 2 } else { 8 }
}

// Whether the bytes are just the ranks of this set.
pub spec fn Ranks.are_written(self, bytes: [u8], offsets: [Int]) -> Bool {
  opaque

  bytes.size == @byte_size() and @are_at(bytes, 0, offsets)
}

// Whether the ranks of this set begin at `start`.
pub spec fn Ranks.are_at(self, bytes: [u8], start: Int, offsets: [Int]) -> Bool {
  0 <= start <= bytes.size - @byte_size() and every group in 0..=@group_count() {
    @stored(bytes, start, group) == rank_of(shifted(offsets, @group_width), group)
  }
}

pub spec fn Ranks.stored(self, bytes: [u8], start: Int, group: Int) -> Int {
  require 0 <= start <= bytes.size - @byte_size(), 0 <= group <= @group_count()

  if @is_narrow() {
    Int(bytes.load_le16(start + 2 * group))
  } else {
    Int.wrap(bytes.load_le64(start + 8 * group))
  }
}

pub proof fn Ranks.are_read(self, bytes: [u8], start: Int, offsets: [Int]) {
  require 0 <= start <= bytes.size - @byte_size()

  spec own = bytes[start..start + @byte_size()]
  claim @are_written(own, offsets) == @are_at(bytes, start, offsets)
}

// Returns how many offsets come before this group. The ranks begin at `start`.
pub inline fn Ranks.before(self, bytes: [u8], start: Int, group: Int) -> Int {
  if @is_narrow() {
    bytes.load_le16(start + 2 * group)
  } else {
    Int.wrap(bytes.load_le64(start + 8 * group))
  }
}

// Returns the rank of a group's first offset, and how many it has, or none if the ranks are wide.
pub inline fn Ranks.narrow_span(self, bytes: [u8], start: Int, group: Int) -> (Count, Int)? {
  if not @is_narrow() { return none }
  pair = bytes.load_le32(start + 2 * group)
  (Int(u16.wrap(pair)), Int(pair >> 16) - Int(u16.wrap(pair)))
}

inline fn Ranks.set(self, edit bytes: [u8], group: Int, rank: Int) {
  proved require bytes.size == @byte_size() and 0 <= group <= @group_count()
  claim every other in 0..=@group_count() {
    @stored(bytes, 0, other) == if other == group { rank } else { @stored(old bytes, 0, other) }
  }

  if @is_narrow() {
    bytes.store_le16(2 * group, u16(rank))
  } else {
    bytes.store_le64(8 * group, u64(rank))
  }
}

internal inline fn Ranks.write(self, offsets: [Int], edit out: List<u8>) {
  proved require is_set(offsets, @universe)
  claim (old out).is_prefix_of(out) and out.size == old out.size + @byte_size()
  claim @are_written(out[old out.size..], offsets)

  spec groups = shifted(offsets, @group_width)
  proof rising.shifted_set_is_in_order(offsets, @universe, @group_width)
  out.grow_by(@byte_size(), 0)
  edit bytes = out.last_items(@byte_size())
  for index, offset in offsets {
    invariant every group in 0..=@group_count() {
      @stored(bytes, 0, group) == end_so_far(groups, index, group - 1)
    }

    @set(edit bytes, (offset >> @group_width) + 1, index + 1)
  }

  // That left a 0 after each empty group.
  var rank = 0
  for group in 1..@group_count() + 1 {
    invariant rank == rank_of(groups, group - 1)
    invariant every other in 0..=@group_count() {
      @stored(bytes, 0, other)
        == if other < group {
          rank_of(groups, other)
        } else {
          end_so_far(groups, groups.size, other - 1)
        }
    }

    rank = max(rank, @before(bytes, 0, group))
    @set(edit bytes, group, rank)
  }
}

// Returns how many of the first `count` offsets are in this group or before it, or 0 if none of
// them is in it.
spec fn end_so_far(groups: [Int], count: Int, group: Int) -> Int {
  end = min(count, rank_of(groups, group + 1))
  if rank_of(groups, group) < end { end } else { 0 }
}

// Appends these ranks, given those from before the edits, which had the same groups.
internal inline fn Ranks.write_edited(
  self,
  earlier: Ranks,
  bytes: [u8],
  offsets: ProofOnly<List<Int>>,
  edits: [Edit],
  edit out: List<u8>,
) {
  proved require earlier.universe == @universe and earlier.group_width == @group_width
  proved require earlier.are_at(bytes, 0, offsets) and are_edits_of(edits, offsets, @universe)
  spec after = edited_set(offsets, edits, 0)
  claim (old out).is_prefix_of(out) and out.size == old out.size + @byte_size()
  claim @are_written(out[old out.size..], after)

  proof splice.edits_keep_a_set(offsets, @universe, edits, 0)
  out.grow_by(@byte_size(), 0)
  edit fresh = out.last_items(@byte_size())
  var next = 0, growth = 0
  for group in 1..@group_count() + 1 {
    invariant 0 <= next <= edits.size and growth == edits[..next].sum(change => change.growth())
    invariant next == 0 or edits[next - 1].offset >> @group_width < group
    invariant every done in 0..group {
      @stored(fresh, 0, done) == rank_of(shifted(after, @group_width), done)
    }

    while next < edits.size and edits[next].offset >> @group_width < group {
      invariant 0 <= next <= edits.size and growth == edits[..next].sum(change => change.growth())

      growth += edits[next].growth()
      next += 1
    }

    proof @group_is_edited(offsets, edits, next, group)
    @set(edit fresh, group, earlier.before(bytes, 0, group) + growth)
  }
}

proof fn Ranks.group_is_edited(self, offsets: [Int], edits: [Edit], next: Int, group: Int) {
  require are_edits_of(edits, offsets, @universe), 0 <= next <= edits.size, group >= 0
  require next == 0 or edits[next - 1].offset >> @group_width < group
  require next == edits.size or edits[next].offset >> @group_width >= group

  spec after = edited_set(offsets, edits, 0)
  claim rank_of(shifted(after, @group_width), group)
    == rank_of(shifted(offsets, @group_width), group) + edits[..next].sum(change => change.growth())

  start = min(group << @group_width, @universe)

  splice.edits_keep_a_set(offsets, @universe, edits, 0)
  splice.growth_adds_up(edits, 0, next, start)
  rising.ranks_agree(shifted(after, @group_width), group, after, start)
  rising.ranks_agree(shifted(offsets, @group_width), group, offsets, start)
}

pub proof fn Ranks.are_unique(self, a: [u8], b: [u8], offsets: [Int]) {
  require @are_written(a, offsets), @are_written(b, offsets)
  claim a == b

  if @is_narrow() {} else { bits.words_are_unique(a, b, 0, @group_count() + 1) }
}
