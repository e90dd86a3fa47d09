// What a build, a fold or a merge has to do, in terms of what it's given. Only claims use this.

part proofs/rules

import ./format/image { Image }
import ./format/listing { Carrier }
import ./format/stored { Block }
import ./input { Assignment, Move, carrier_after, is_newest, wins_at }

internal spec fn is_assigned(assignments: [Assignment], key: Int) -> Bool {
  assignments.any(block => block.covers(key))
}

// Returns the carrier that was assigned the key's block, if it's in one.
internal spec fn assigned_carrier(assignments: [Assignment], key: Int) -> Carrier? {
  opaque

  claim (result is not none) == is_assigned(assignments, key)
  claim if result is some(carrier) {
    assignments.any(block => block.covers(key) and block.carrier == carrier)
  }

  assignments.first_where(block => block.covers(key)).map(block => block.carrier)
}

// Returns a key's carrier once these are folded into a table where it had `before`.
internal spec fn carrier_then(
  before: Carrier?,
  assignments: [Assignment],
  moves: [Move],
  key: Int,
) -> Carrier? {
  unmoved = if before is none { assigned_carrier(assignments, key) } else { before }
  if unmoved is none { none } else { carrier_after(moves, key, unmoved) }
}

// Whether no number is in two of these.
internal spec fn are_separate(assignments: [Assignment]) -> Bool {
  opaque

  every j, later in assignments {
    every i in 0..j {
      assignments[i].last.key < later.first.key or later.last.key < assignments[i].first.key
    }
  }
}

internal spec fn can_build(assignments: [Assignment], moves: [Move]) -> Bool {
  assignments.all(block => block.is_a_block())
    and are_separate(assignments)
    and moves.all(move => is_assigned(assignments, move.number.key))
}

// Whether the blocks and moves are right for this image, whatever the moves' times are.
internal spec fn can_add(base: Image, assignments: [Assignment], moves: [Move]) -> Bool {
  assignments.all(block => block.is_a_block())
    and are_separate(assignments)
    and (every block in assignments {
      base.blocks.all(other => other.end() <= block.first.key or block.last.key < other.first_key)
    })
    and moves.all(move => base.covers(move.number.key) or is_assigned(assignments, move.number.key))
}

// Returns the first move listed whose time is beyond the limit.
internal spec fn future_move(moves: [Move], time_limit: u64?) -> Move? {
  limit = time_limit else return none
  moves.first_where(move => move.time > limit)
}

// Whether a move would change a number that the image has, and may have been overtaken already.
internal spec fn is_in_doubt(base: Image, move: Move) -> Bool {
  base.covers(move.number.key)
    and move.time < base.newest_move()
    and base.answer(move.number.key) != move.carrier
}

// Only the move that decides a number's carrier can be late.
internal spec fn is_late_at(base: Image, moves: [Move], at: Int) -> Bool {
  0 <= at < moves.size and wins_at(moves, at) and is_in_doubt(base, moves[at])
}

internal spec fn has_late_move(base: Image, moves: [Move]) -> Bool {
  any at in 0..moves.size { is_late_at(base, moves, at) }
}

internal spec fn is_first_late(named: Move, base: Image, moves: [Move]) -> Bool {
  any at, move in moves {
    move == named
      and is_late_at(base, moves, at)
      and every earlier in 0..at { not is_late_at(base, moves, earlier) }
  }
}

// Whether this is the image of these blocks and moves.
internal spec fn is_build(built: Image, assignments: [Assignment], moves: [Move]) -> Bool {
  (every key: Int {
    built.answer(key) == carrier_then(none, assignments, moves, key)
  })
    and has_just_blocks(built, assignments)
    and is_newest(built.newest_move(), moves, since: 0)
    and built.is_packed(built.newest_move())
    and built.has_no_spare_carrier()
}

internal spec fn has_just_blocks(built: Image, assignments: [Assignment]) -> Bool {
  every first: Int {
    every last: Int {
      built.has_block(first, last) == has_block(assignments, first, last)
    }
  }
}

internal spec fn has_block(assignments: [Assignment], first: Int, last: Int) -> Bool {
  assignments.any(block => block.first.key == first and block.last.key == last)
}

// Whether an image's blocks are ranges of numbers of one length, and it's laid out as a build
// would do it. Unlike `is_build`, it doesn't say from what.
internal spec fn is_built(image: Image) -> Bool {
  opaque

  image.is_packed(image.newest_move())
    and image.has_no_spare_carrier()
    and image.blocks.all(block => is_of_one_length(block))
}

spec fn is_of_one_length(block: Block) -> Bool {
  0 < block.first_key < block.end() <= Int.max_value()
    and block.first_key.ilog10() == (block.end() - 1).ilog10()
}

// Whether `folded` is what these blocks and moves make of `base`.
internal spec fn is_fold(
  folded: Image,
  base: Image,
  assignments: [Assignment],
  moves: [Move],
) -> Bool {
  (every key: Int {
    folded.answer(key) == carrier_then(base.answer(key), assignments, moves, key)
  })
    and (every first: Int {
      every last: Int {
        folded.has_block(first, last)
          == (base.has_block(first, last) or has_block(assignments, first, last))
      }
    })
    and is_newest(folded.newest_move(), moves, base.newest_move())
    and folded.is_packed(folded.newest_move())
    and folded.has_no_spare_carrier()
}

// Whether `merged` is `base`, with the old carrier's numbers handed to the new one.
internal spec fn is_merge(
  merged: Image,
  base: Image,
  old_carrier: Carrier,
  new_carrier: Carrier,
) -> Bool {
  (every key: Int {
    if base.answer(key) == old_carrier {
      merged.answer(key) == new_carrier
    } else {
      merged.answer(key) == base.answer(key)
    }
  })
    and (every first: Int {
      every last: Int { merged.has_block(first, last) == base.has_block(first, last) }
    })
    and merged.newest_move() == base.newest_move()
}

// These return a history as it would be if it were edited by hand, in place of a merge.

internal spec fn edited_blocks(
  blocks: [Assignment],
  old_carrier: Carrier,
  new_carrier: Carrier,
) -> [Assignment] {
  blocks.map(block => if block.carrier == old_carrier {
    Assignment { ..block, carrier: new_carrier }
  } else {
    block
  })
}

internal spec fn edited_moves(moves: [Move], old_carrier: Carrier, new_carrier: Carrier) -> [Move] {
  moves.map(move => if move.carrier == old_carrier {
    Move { ..move, carrier: new_carrier }
  } else {
    move
  })
}
