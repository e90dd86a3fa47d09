// Why the order of the assignments makes no difference, and nor does the day that they come on.

part of rules

internal proof fn order_keeps_separate(blocks: [Assignment], others: [Assignment]) {
  require is_permutation(blocks, others), others.all(block => block.first.key <= block.last.key)
  claim are_separate(others) or not are_separate(blocks)
}

internal proof fn builds_are_equal(a: Image, b: Image, assignments: [Assignment], moves: [Move]) {
  require is_build(a, assignments, moves), is_build(b, assignments, moves)
  claim a.bytes == b.bytes

  blocks_end_in_range(a, assignments, moves)
  blocks_end_in_range(b, assignments, moves)
  builds_have_same_blocks(a, b, assignments)
  a.is_unique(b, a.newest_move())
}

internal proof fn blocks_end_in_range(built: Image, assignments: [Assignment], moves: [Move]) {
  require is_build(built, assignments, moves)
  claim built.blocks.all(block => block.end() <= Int.max_value())

  prove built.answer(Int.max_value()) == carrier_then(none, assignments, moves, Int.max_value())
}

internal proof fn build_is_built(image: Image, assignments: [Assignment], moves: [Move]) {
  require can_build(assignments, moves), is_build(image, assignments, moves)
  claim is_built(image)

  blocks_end_in_range(image, assignments, moves)
  prove every block in image.blocks { is_of_one_length(block) } by {
    prove image.has_block(block.first_key, block.end() - 1)
  }
}

proof fn builds_have_same_blocks(a: Image, b: Image, assignments: [Assignment]) {
  require has_just_blocks(a, assignments), has_just_blocks(b, assignments)
  require b.blocks.all(block => block.end() <= Int.max_value())
  claim stored.has_spans_of(a.blocks, b.blocks)

  prove every block in b.blocks { a.has_block(block.first_key, block.end() - 1) }
}

// What a fold makes of a build is a build too, so this holds after any number of days.
internal proof fn fold_is_build(
  folded: Image,
  base: Image,
  blocks: [Assignment],
  moves: [Move],
  new_blocks: [Assignment],
  new_moves: [Move],
) {
  require can_build(blocks, moves), is_build(base, blocks, moves)
  require can_add(base, new_blocks, new_moves), not has_late_move(base, new_moves)
  require is_fold(folded, base, new_blocks, new_moves)

  spec (all_blocks, all_moves) = (blocks + new_blocks, moves + new_moves)
  claim can_build(all_blocks, all_moves) and is_build(folded, all_blocks, all_moves)

  days_are_separate(base, blocks, new_blocks)
  prove every key: Int { base.covers(key) == is_assigned(blocks, key) }

  prove every key: Int {
    folded.answer(key) == carrier_then(none, all_blocks, all_moves, key)
  } by {
    lateness_is_of_latest(base, new_moves, key)
    days_add_up(base, blocks, moves, new_blocks, new_moves, key)
  }

  prove every first: Int {
    every last: Int {
      has_block(all_blocks, first, last)
        == (has_block(blocks, first, last) or has_block(new_blocks, first, last))
    }
  }
}

proof fn days_are_separate(base: Image, blocks: [Assignment], new_blocks: [Assignment]) {
  require are_separate(blocks), are_separate(new_blocks)
  require every block in blocks { base.has_block(block.first.key, block.last.key) }
  require every block in new_blocks {
    base.blocks.all(other => other.end() <= block.first.key or block.last.key < other.first_key)
  }

  claim are_separate(blocks + new_blocks)
}

proof fn lateness_is_of_latest(base: Image, moves: [Move], key: Int) {
  claim if input.latest_move(moves, key) is some(move) and is_in_doubt(base, move) {
    has_late_move(base, moves)
  }

  input.latest_move_wins(moves, key)
}

// If the table's own move of a number is the newer, the fold's has the same carrier.
proof fn days_add_up(
  base: Image,
  blocks: [Assignment],
  moves: [Move],
  new_blocks: [Assignment],
  new_moves: [Move],
  key: Int,
) {
  require are_separate(blocks + new_blocks), moves.all(move => is_assigned(blocks, move.number.key))
  require moves.all(move => move.time <= base.newest_move())
  require base.answer(key) == carrier_then(none, blocks, moves, key),
    base.covers(key) == is_assigned(blocks, key)
  require if input.latest_move(new_moves, key) is some(move) { not is_in_doubt(base, move) }
  claim carrier_then(none, blocks + new_blocks, moves + new_moves, key)
    == carrier_then(carrier_then(none, blocks, moves, key), new_blocks, new_moves, key)

  input.later_moves_win(moves, new_moves, key)
}

internal proof fn repeat_is_not_late(
  folded: Image,
  base: Image,
  blocks: [Assignment],
  moves: [Move],
) {
  require can_add(base, blocks, moves), is_fold(folded, base, blocks, moves)
  claim can_add(folded, [], moves) and not has_late_move(folded, moves)

  prove every move in moves { folded.covers(move.number.key) } by {
    base.answers_what_it_covers(move.number.key)
  }

  prove every at, move in moves { not is_late_at(folded, moves, at) } by {
    input.winner_is_latest(move, moves)
  }
}
