// What edits do to a block's contents.

part of block

pub proof fn edits_keep_contents(contents: Contents, edits: [Edit], first: Int, limit: Int) {
  require contents.is_valid(), can_edit(contents, edits, limit), 0 <= first <= edits.size
  decreases edits.size - first

  spec after = edited(contents, edits, first)
  claim after.is_valid()
  claim every id in after.ids {
    contents.ids.has(id) or (0 <= id < min(limit, 1 << 16) and id != contents.default)
  }

  splices.edits_keep_a_set(contents.offsets, contents.size, edits, first)
  unfold spliced(contents.ids, steps_of(edits, at => at.rank, at => Int(at.code)), first)
  unfold spliced(contents.offsets, steps_of(edits, at => at.rank, at => at.offset), first)
  if first < edits.size {
    edits_keep_contents(contents, edits, first + 1, limit)
    edits[first].keeps_a_set(edited_set(contents.offsets, edits, first + 1), contents.size)
  }
}

proof fn one_edit_sets_a_code(before: Contents, after: Contents, change: Edit, offset: Int) {
  require before.is_valid(),
    change.is_edit_of(before.offsets, before.size),
    change.adds == (change.code != before.default)

  spec step = splices.Step {
    at: change.rank,
    removes: change.removes,
    adds: change.adds,
    value: change.code,
  }

  require after == Contents {
    ..before,
    offsets: change.applied_to(before.offsets),
    ids: step.applied_to(before.ids),
  }

  claim after.id_at(offset)
    == if offset == change.offset { Int(change.code) } else { before.id_at(offset) }

  change.keeps_a_set(before.offsets, before.size)
  change.shifts_ranks(before.offsets, before.size, offset)
  change.shifts_ranks(before.offsets, before.size, offset + 1)
  rising.rank_steps(before.offsets, offset)
  rising.rank_steps(after.offsets, offset)
  rising.rank_steps(before.offsets, change.offset)
  rising.ranks_rise(
    before.offsets,
    min(offset, change.offset) + 1,
    max(offset, change.offset) + Int(offset == change.offset),
  )
  prove after.is_valid()
  before.id_is_listed(offset)
  after.id_is_listed(offset)
}

// A number has its edit's code if it has an edit, and otherwise the one that it had.
pub proof fn edits_set_codes(contents: Contents, edits: [Edit], first: Int, offset: Int) {
  require contents.is_valid(), can_edit(contents, edits, 1 << 16), 0 <= first <= edits.size
  decreases edits.size - first

  spec id = edited(contents, edits, first).id_at(offset)
  claim every at in first..edits.size { edits[at].offset != offset or id == edits[at].code }
  claim if every at in first..edits.size { edits[at].offset != offset } {
    id == contents.id_at(offset)
  }

  splices.edits_keep_a_set(contents.offsets, contents.size, edits, first)
  unfold spliced(contents.ids, steps_of(edits, at => at.rank, at => Int(at.code)), first)
  unfold spliced(contents.offsets, steps_of(edits, at => at.rank, at => at.offset), first)
  if first < edits.size {
    edits_set_codes(contents, edits, first + 1, offset)
    edits_keep_contents(contents, edits, first + 1, 1 << 16)
    one_edit_sets_a_code(
      edited(contents, edits, first + 1),
      edited(contents, edits, first),
      edits[first],
      offset,
    )
  }
}
