// What a patch says about two tables, and why folding it in gives the new one's bytes.

part of patching

spec fn usual_carrier(block: Block, image: Image) -> Carrier? {
  image.palette.get(block.contents.default)
}

spec fn are_paired(own: Block, image: Image, theirs: Block, other: Image) -> Bool {
  (own_count, their_count) = (own.header.exception_count, theirs.header.exception_count)
  own.first_key == theirs.first_key
    and own.end() == theirs.end()
    and (usual_carrier(own, image) == usual_carrier(theirs, other)
      or own.header.size - own_count - their_count <= max(own_count, their_count))
}

spec fn keeps(image: Image, block: Block, other: Image) -> Bool {
  other.blocks.any(theirs => are_paired(block, image, theirs, other))
}

spec fn is_assignment_of(assignment: Assignment, block: Block, image: Image) -> Bool {
  assignment.first.key == block.first_key
    and assignment.last.key == block.end() - 1
    and usual_carrier(block, image) == assignment.carrier
}

spec fn is_listed_at(listed: BlockLists, at: Int, block: Block, image: Image) -> Bool {
  listed.firsts.get(at) == block.first_key
    and listed.lasts.get(at) == block.end() - 1
    and usual_carrier(block, image) == listed.defaults.get(at)
}

// Whether the lists have, in order, just those of these blocks that a patch doesn't keep.
spec fn are_not_kept(listed: BlockLists, blocks: [Block], image: Image, other: Image) -> Bool {
  are_numbers(listed.firsts)
    and are_numbers(listed.lasts)
    and (every j in 0..listed.firsts.size {
      every i in 0..j { listed.lasts[i] < listed.firsts[j] }
    })
    and (every at in 0..listed.firsts.size {
      blocks.any(block => is_listed_at(listed, at, block, image) and not keeps(image, block, other))
    })
    and every block in blocks {
      keeps(image, block, other)
        or any at in 0..listed.firsts.size { is_listed_at(listed, at, block, image) }
    }
}

// Whether each is a move of a number to the carrier that it has in the new image.
spec fn are_true_of(moves: MoveLists, after: Image) -> Bool {
  are_numbers(moves.keys)
    and every at, key in moves.keys { after.answer(key) == moves.carriers[at] }
}

// Whether a key in this block of the new image either is moved, or needn't be.
spec fn is_settled(key: Int, block: Block, moved: [Key], before: Image, after: Image) -> Bool {
  unmoved = if keeps(after, block, before) {
    before.answer(key)
  } else {
    usual_carrier(block, after)
  }

  unmoved == after.answer(key) or moved.any(listed => listed == key)
}

// Whether these are true moves, and all that the new image's blocks from `from` up to `to` need.
spec fn are_moves_for(moves: MoveLists, before: Image, after: Image, from: Int, to: Int) -> Bool {
  are_true_of(moves, after) and every index, block in after.blocks {
    if from <= index < to {
      every key in block.first_key..block.end() {
        is_settled(key, block, moves.keys, before, after)
      }
    }
  }
}

spec fn is_patch(patch: Patch, before: Image, after: Image) -> Bool {
  opaque

  patch.old_table == fingerprint(before.bytes)
    and patch.new_table == fingerprint(after.bytes)
    and patch.newest_move == after.newest_move()
    and (every block in before.blocks {
      keeps(before, block, after) == not patch.withdrawn.any(first => first == block.first_key)
    })
    and are_not_kept(patch.added, after.blocks, after, before)
    and are_moves_for(patch.moves, before, after, 0, after.blocks.size)
}

// Whether these are the bytes of a patch from the one image to the other.
pub spec fn leads_to(bytes: [u8], before: Image, after: Image) -> Bool {
  opaque

  any patch: Patch { patch.is_written(bytes) and is_patch(patch, before, after) }
}

// Whether this is what's left of the old image, before the patch's blocks and moves are folded in.
spec fn is_rest(rest: Image, patch: Patch, before: Image) -> Bool {
  rest.blocks == withdrawing.others_of(before.blocks, patch.withdrawn)
    and rest.palette == before.palette
    and rest.newest_move() == patch.newest_move
}

// The blocks that are left have the numbers of just those new ones that the patch doesn't add.
proof fn rest_is_kept(patch: Patch, before: Image, rest: Image, after: Image) {
  require is_patch(patch, before, after), is_rest(rest, patch, before)
  claim every own in rest.blocks {
    before.blocks.has(own) and after.blocks.any(block => {
      block.first_key == own.first_key and block.end() == own.end() and keeps(after, block, before)
    })
  }

  claim every block in after.blocks {
    not keeps(after, block, before) or rest.blocks.any(own => {
      block.first_key == own.first_key and block.end() == own.end()
    })
  }
}

proof fn patch_can_be_folded(
  patch: Patch,
  blocks: [Assignment],
  moves: [Move],
  before: Image,
  rest: Image,
  after: Image,
) {
  require is_patch(patch, before, after), patch.has_input(blocks, moves)
  require is_rest(rest, patch, before), is_built(after)
  claim rules.can_add(rest, blocks, moves)
  claim not rules.has_late_move(rest, moves)

  rest_is_kept(patch, before, rest, after)
  prove blocks.all(block => block.is_a_block())
  prove rules.are_separate(blocks)
  prove every move in moves { after.covers(move.number.key) }
}

proof fn key_gets_its_answer(
  patch: Patch,
  blocks: [Assignment],
  moves: [Move],
  before: Image,
  rest: Image,
  after: Image,
  key: Int,
) {
  require is_patch(patch, before, after), patch.has_input(blocks, moves)
  require is_rest(rest, patch, before)
  claim rules.carrier_then(rest.answer(key), blocks, moves, key) == after.answer(key)

  rest_is_kept(patch, before, rest, after)
  rest.answers_what_it_covers(key)
  after.answers_what_it_covers(key)
  if stored.block_of(after.blocks, key) is some(block) {
    prove is_settled(key, block, patch.moves.keys, before, after)
    if keeps(after, block, before) {
      prove rest.covers(key)
      prove stored.block_of(rest.blocks, key) == stored.block_of(before.blocks, key)
    } else {
      prove not rest.covers(key)
      prove rules.assigned_carrier(blocks, key) == usual_carrier(block, after)
    }
  }
}

proof fn fold_gives_target(
  patch: Patch,
  blocks: [Assignment],
  moves: [Move],
  before: Image,
  rest: Image,
  folded: Image,
  after: Image,
) {
  require is_patch(patch, before, after), patch.has_input(blocks, moves)
  require is_rest(rest, patch, before), is_built(after)
  require rules.is_fold(folded, rest, blocks, moves)
  claim folded.bytes == after.bytes

  rest_is_kept(patch, before, rest, after)
  prove every key: Int { folded.agrees_on(after, key) } by {
    key_gets_its_answer(patch, blocks, moves, before, rest, after, key)
  }

  prove folded.answer(Int.max_value()) == after.answer(Int.max_value())
  prove folded.blocks.all(block => block.end() <= Int.max_value())
  prove every block in after.blocks { folded.has_block(block.first_key, block.end() - 1) }
  prove every block in folded.blocks { after.has_block(block.first_key, block.end() - 1) } by {
    prove folded.has_block(block.first_key, block.end() - 1)
  }

  folded.is_unique(after, after.newest_move())
}
