// What edits do to a block's contents.

part of block

pub proof fn edits_keep_contents(contents: Contents, edits: [Edit], first: Int, limit: Int) {
  require contents.is_valid(), can_edit(contents, edits, limit), 0 <= first <= edits.size
  decreases edits.size - first

  spec after = edited(contents, edits, first)
  claim after.is_valid()
  claim every id in after.ids {
    contents.ids.has(id) or (0 <= id < min(limit, 1 << 16) and id != contents.default)
  }

  splices.edits_keep_a_set(contents.offsets, contents.size, edits, first)
  if first < edits.size { edits_keep_contents(contents, edits, first + 1, limit) }
}

proof fn one_edit_sets_a_code(before: Contents, after: Contents, change: Edit, offset: Int) {
  require before.is_valid(),
    change.is_edit_of(before.offsets, before.size),
    change.adds == (change.code != before.default)

  spec step = splices.Step {
    at: change.rank,
    removes: change.removes,
    adds: change.adds,
    value: change.code,
  }

  require after == Contents {
    ..before,
    offsets: change.applied_to(before.offsets),
    ids: step.applied_to(before.ids),
  }

  claim after.id_at(offset)
    == if offset == change.offset { Int(change.code) } else { before.id_at(offset) }
}

// A number has its edit's code if it has an edit, and otherwise the one that it had.
pub proof fn edits_set_codes(contents: Contents, edits: [Edit], first: Int, offset: Int) {
  require contents.is_valid(), can_edit(contents, edits, 1 << 16), 0 <= first <= edits.size
  decreases edits.size - first

  spec id = edited(contents, edits, first).id_at(offset)
  claim every at in first..edits.size { edits[at].offset != offset or id == edits[at].code }
  claim if every at in first..edits.size { edits[at].offset != offset } {
    id == contents.id_at(offset)
  }

  splices.edits_keep_a_set(contents.offsets, contents.size, edits, first)
  if first < edits.size {
    edits_set_codes(contents, edits, first + 1, offset)
    edits_keep_contents(contents, edits, first + 1, 1 << 16)
    one_edit_sets_a_code(
      edited(contents, edits, first + 1),
      edited(contents, edits, first),
      edits[first],
      offset,
    )
  }
}
