// Why the order of the assignments makes no difference, and nor does the day that they come on.

part of rules

proof fn overlap_is_a_count(assignments: [Assignment], key: Int) {
  claim (assignments.count(block => block.covers(key)) <= 1) == every j, later in assignments {
    every i in 0..j { not (assignments[i].covers(key) and later.covers(key)) }
  }

  if assignments.last() is some(last) {
    earlier = assignments[..assignments.size - 1]
    overlap_is_a_count(earlier, key)
    prove assignments == earlier + [last]
    prove (earlier.count(block => block.covers(key)) > 0) == is_assigned(earlier, key)
  }
}

internal proof fn order_keeps_separate(blocks: [Assignment], others: [Assignment]) {
  require is_permutation(blocks, others), others.all(block => block.first.key <= block.last.key)
  claim are_separate(others) or not are_separate(blocks)

  unfold are_separate(blocks)
  unfold are_separate(others)
  if are_separate(blocks) {
    prove every j, later in others {
      every i in 0..j {
        others[i].last.key < later.first.key or later.last.key < others[i].first.key
      }
    } by {
      key = max(others[i].first.key, later.first.key)
      overlap_is_a_count(blocks, key)
      overlap_is_a_count(others, key)
      prove blocks.count(block => block.covers(key)) == others.count(block => block.covers(key))
    }
  }
}

internal proof fn builds_are_equal(a: Image, b: Image, assignments: [Assignment], moves: [Move]) {
  require is_build(a, assignments, moves), is_build(b, assignments, moves)
  claim a.bytes == b.bytes

  prove a.newest_move() == b.newest_move()

  prove every key: Int { a.agrees_on(b, key) } by { unfold a.agrees_on(b, key) }

  blocks_end_in_range(a, assignments, moves)
  blocks_end_in_range(b, assignments, moves)
  builds_have_same_blocks(a, b, assignments)
  builds_have_same_blocks(b, a, assignments)
  a.is_unique(b, a.newest_move())
}

proof fn blocks_end_in_range(built: Image, assignments: [Assignment], moves: [Move]) {
  require is_build(built, assignments, moves)
  claim built.blocks.all(block => block.end() <= Int.max_value())

  prove built.answer(Int.max_value()) == carrier_then(none, assignments, moves, Int.max_value())

  built.answers_what_it_covers(Int.max_value())
}

proof fn builds_have_same_blocks(a: Image, b: Image, assignments: [Assignment]) {
  require has_just_blocks(a, assignments), has_just_blocks(b, assignments)
  require b.blocks.all(block => block.end() <= Int.max_value())
  claim stored.has_spans_of(a.blocks, b.blocks)

  prove every block in b.blocks { a.has_block(block.first_key, block.end() - 1) } by {
    block_is_assigned(b, assignments, block.first_key, block.end() - 1)
    block_is_assigned(a, assignments, block.first_key, block.end() - 1)
  }

  unfold stored.has_spans_of(a.blocks, b.blocks)
}

proof fn block_is_assigned(built: Image, assignments: [Assignment], first: Int, last: Int) {
  require has_just_blocks(built, assignments)
  require 0 <= first <= last <= Int.max_value()
  claim built.has_block(first, last) == has_block(assignments, first, last)
}

// What a fold makes of a build is a build too, so this holds after any number of days.
internal proof fn fold_is_build(
  folded: Image,
  base: Image,
  blocks: [Assignment],
  moves: [Move],
  new_blocks: [Assignment],
  new_moves: [Move],
) {
  require can_build(blocks, moves), is_build(base, blocks, moves)
  require can_add(base, new_blocks, new_moves), not has_late_move(base, new_moves)
  require is_fold(folded, base, new_blocks, new_moves)

  spec (all_blocks, all_moves) = (blocks + new_blocks, moves + new_moves)
  claim can_build(all_blocks, all_moves) and is_build(folded, all_blocks, all_moves)

  prove every block in blocks { base.has_block(block.first.key, block.last.key) } by {
    prove has_block(blocks, block.first.key, block.last.key)
  }

  days_are_separate(base, blocks, new_blocks)
  prove every key: Int { base.covers(key) == is_assigned(blocks, key) } by {
    base.answers_what_it_covers(key)
    prove base.answer(key) == carrier_then(none, blocks, moves, key)
  }

  prove every key: Int {
    is_assigned(all_blocks, key) == (is_assigned(blocks, key) or is_assigned(new_blocks, key))
  }

  prove can_build(all_blocks, all_moves)
  prove every key: Int {
    folded.answer(key) == carrier_then(none, all_blocks, all_moves, key)
  } by {
    prove base.answer(key) == carrier_then(none, blocks, moves, key)
    days_add_up(blocks, moves, new_blocks, new_moves, key)
  }

  prove every first: Int {
    every last: Int {
      has_block(all_blocks, first, last)
        == (has_block(blocks, first, last) or has_block(new_blocks, first, last))
    }
  }

  prove is_newest(folded.newest_move(), all_moves, since: 0)
}

proof fn days_are_separate(base: Image, blocks: [Assignment], new_blocks: [Assignment]) {
  require are_separate(blocks), are_separate(new_blocks)
  require every block in blocks { base.has_block(block.first.key, block.last.key) }
  require every block in new_blocks {
    base.blocks.all(other => other.end() <= block.first.key or block.last.key < other.first_key)
  }

  claim are_separate(blocks + new_blocks)

  prove every block in new_blocks {
    every other in blocks {
      other.last.key < block.first.key or block.last.key < other.first.key
    }
  }

  unfold are_separate(blocks)
  unfold are_separate(new_blocks)
  unfold are_separate(blocks + new_blocks)
}

proof fn days_add_up(
  blocks: [Assignment],
  moves: [Move],
  new_blocks: [Assignment],
  new_moves: [Move],
  key: Int,
) {
  require are_separate(blocks + new_blocks), moves.all(move => is_assigned(blocks, move.number.key))
  require every move in new_moves { moves.all(other => other.time <= move.time) }
  claim carrier_then(none, blocks + new_blocks, moves + new_moves, key)
    == carrier_then(carrier_then(none, blocks, moves, key), new_blocks, new_moves, key)

  changes.later_moves_win(moves, new_moves, key)
  unfold are_separate(blocks + new_blocks)
  prove assigned_carrier(blocks + new_blocks, key)
    == if is_assigned(blocks, key) {
      assigned_carrier(blocks, key)
    } else {
      assigned_carrier(new_blocks, key)
    }
}
