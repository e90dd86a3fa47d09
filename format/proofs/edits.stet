// What edits do to a set of offsets, and to the lists that have a field for each offset.

part of splice

pub spec fn Edit.applied_to(self, offsets: [Int]) -> [Int] {
  Step { at: @rank, removes: @removes, adds: @adds, value: @offset }.applied_to(offsets)
}

pub proof fn Edit.keeps_a_set(self, offsets: [Int], limit: Int) {
  require is_set(offsets, limit), @is_edit_of(offsets, limit)

  spec after = @applied_to(offsets)
  claim @rank + Int(@removes) <= offsets.size and after.size == offsets.size + @growth()
  claim if @removes { offsets[@rank] == @offset }
  claim every at in @rank + Int(@removes)..offsets.size { offsets[at] > @offset }
  claim is_set(after, limit)

  // The offsets before the edit stay where they were, and those after it shift.
  prove every at, offset in after {
    offset
      == if at < @rank {
        offsets[at]
      } else if at == @rank and @adds {
        @offset
      } else {
        offsets[at - @growth()]
      }
  }
}

pub proof fn Edit.shifts_ranks(self, offsets: [Int], limit: Int, offset: Int) {
  require is_set(offsets, limit), @is_edit_of(offsets, limit)

  spec after = @applied_to(offsets)
  claim rank_of(after, offset)
    == rank_of(offsets, offset) + if @offset < offset { @growth() } else { 0 }
}

// Returns how many offsets below this one are added by the edits from `first` on.
pub spec fn growth_below(edits: [Edit], first: Int, offset: Int) -> Int {
  require first >= 0
  decreases edits.size - first

  change = edits.get(first) else return 0
  growth_below(edits, first + 1, offset) + if change.offset < offset { change.growth() } else { 0 }
}

pub proof fn no_growth_below(edits: [Edit], first: Int, offset: Int) {
  require first >= 0, every at in first..edits.size { edits[at].offset >= offset }
  decreases edits.size - first
  claim growth_below(edits, first, offset) == 0

  if first < edits.size { no_growth_below(edits, first + 1, offset) }
}

pub proof fn edits_keep_a_set(offsets: [Int], limit: Int, edits: [Edit], first: Int) {
  require are_edits_of(edits, offsets, limit), 0 <= first <= edits.size
  decreases edits.size - first

  spec after = edited_set(offsets, edits, first)
  claim is_set(after, limit)
    and after.size == offsets.size + edits[first..].sum(change => change.growth())
  claim every offset in 0..=limit {
    rank_of(after, offset) == rank_of(offsets, offset) + growth_below(edits, first, offset)
  } by {
    if first < edits.size {
      edits[first].shifts_ranks(edited_set(offsets, edits, first + 1), limit, offset)
    }
  }

  claim if first < edits.size {
    edits[first].is_edit_of(edited_set(offsets, edits, first + 1), limit)
      and after == edits[first].applied_to(edited_set(offsets, edits, first + 1))
  }

  if first < edits.size {
    change = edits[first]
    later = edited_set(offsets, edits, first + 1)
    edits_keep_a_set(offsets, limit, edits, first + 1)
    no_growth_below(edits, first + 1, change.offset)
    no_growth_below(edits, first + 1, change.offset + 1)
    change.keeps_a_set(later, limit)
  }
}

// An offset is in the edited set if an edit adds it, or if it was there and no edit names it.
pub proof fn edits_decide_members(
  offsets: [Int],
  limit: Int,
  edits: [Edit],
  first: Int,
  offset: Int,
) {
  require are_edits_of(edits, offsets, limit), 0 <= first <= edits.size
  decreases edits.size - first

  spec is_member = edited_set(offsets, edits, first).has(offset)
  claim every at in first..edits.size { edits[at].offset != offset or is_member == edits[at].adds }
  claim if every at in first..edits.size { edits[at].offset != offset } {
    is_member == offsets.has(offset)
  }

  edits_keep_a_set(offsets, limit, edits, first)
  if first < edits.size {
    later = edited_set(offsets, edits, first + 1)
    edits_keep_a_set(offsets, limit, edits, first + 1)
    edits_decide_members(offsets, limit, edits, first + 1, offset)
    edits[first].shifts_ranks(later, limit, offset)
    rising.rank_steps(later, offset)
  }
}

pub proof fn edits_are_in_order(offsets: [Int], limit: Int, edits: [Edit]) {
  require are_edits_of(edits, offsets, limit)
  claim every at, change in edits {
    0 <= change.rank <= offsets.size - Int(change.removes)
      and (at == 0 or edits[at - 1].rank + Int(edits[at - 1].removes) <= change.rank)
  }
}

// Splicing one part of each offset gives that part of each offset of the edited set.
pub proof fn parts_are_spliced(offsets: [Int], edits: [Edit], first: Int, part: fn(Int) -> Int) {
  require first >= 0
  decreases edits.size - first

  spec steps = steps_of(edits, at => at.rank, at => part(at.offset))
  claim spliced(offsets.map(part), steps, first) == edited_set(offsets, edits, first).map(part)

  if first < edits.size { parts_are_spliced(offsets, edits, first + 1, part) }
}

// The edits before `next` are those below this offset.
pub proof fn growth_adds_up(edits: [Edit], first: Int, next: Int, offset: Int) {
  require 0 <= first <= next <= edits.size,
    every at, change in edits { (change.offset < offset) == (at < next) }
  decreases next - first
  claim growth_below(edits, first, offset) == edits[first..next].sum(change => change.growth())

  if first < next { growth_adds_up(edits, first + 1, next, offset) }
}
