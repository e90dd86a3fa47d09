// What goes into a table: blocks that are assigned to carriers, and numbers that move.

part proofs/input

import parallel
import ./format/listing { Carrier }
import ./number { Number }

// The block of numbers from `first` to `last`, both included, which have to be of one length.
pub data Assignment { first: Number, last: Number, carrier: Carrier }

internal spec fn Assignment.covers(self, key: Int) -> Bool { @first.key <= key <= @last.key }

internal spec fn Assignment.is_a_block(self) -> Bool {
  @first.key <= @last.key and @first.digit_count() == @last.digit_count()
}

// The time can be in any unit that later moves have more of, such as seconds or a serial number.
pub data Move { number: Number, carrier: Carrier, time: u64 }

pub type Refused =
  | not_a_block(Assignment)
  | assigned_twice(Number)
  | unassigned(Move)
  | late(Move)
  | future(Move)

pub Refused is Shown {
  fn text(self) -> Text {
    match self {
      :not_a_block(block) => "{block.first} to {block.last} isn't a range of numbers of one length"
      :assigned_twice(number) => "{number} is in two blocks"
      :unassigned(move) => "{move.number} can't move, because it isn't in any block"
      :late(move) => "the move of {move.number} at {move.time} is older than the table's newest"
      :future(move) => "the move of {move.number} at {move.time} is beyond the time limit"
    }
  }
}

// Refuses the first move whose time is beyond the limit, if there is one.
internal fn check_times(moves: [Move], time_limit: u64?) fails Refused {
  limit = time_limit else return
  if parallel.find_where(moves, move => move.time > limit) is some(at) { fail :future(moves[at]) }
}

internal spec fn are_in_order(blocks: [Assignment]) -> Bool {
  every j in 0..blocks.size {
    every i in 0..j { blocks[i].first.key <= blocks[j].first.key }
  }
}

// Returns the first assignment that isn't a range of numbers of one length, if there is one.
internal fn first_non_block(assignments: [Assignment]) -> Assignment? {
  claim (result is none) == assignments.all(block => block.is_a_block())

  assignments.first_where(block => {
    block.first > block.last or block.first.digit_count() != block.last.digit_count()
  })
}

// Returns the assignments in the order of their first numbers.
internal fn sorted_blocks(assignments: [Assignment]) -> List<Assignment> {
  claim is_permutation(result, assignments) and are_in_order(result)

  var blocks = assignments.list()
  blocks.sort_by_int(block => block.first.key)
  blocks
}

internal spec fn is_newest(time: Int, moves: [Move], since: Int) -> Bool {
  time >= since
    and moves.all(move => move.time <= time)
    and (time == since or moves.any(move => move.time == time))
}

// Returns the time of a table's newest move once these are folded in.
internal fn newest_time(moves: [Move], since: u64) -> u64 {
  claim is_newest(result, moves, since)

  var newest = since
  for move in moves { newest = max(newest, move.time) }

  newest
}

// Whether a move is in the list, and beats each other move of its number: those listed before it
// are no newer, and those listed after it are older.
internal spec fn wins(winner: Move, moves: [Move]) -> Bool {
  any at in 0..moves.size { moves[at] == winner and wins_at(moves, at) }
}

internal spec fn wins_at(moves: [Move], at: Int) -> Bool {
  require 0 <= at < moves.size

  every other, move in moves {
    if move.number == moves[at].number {
      if other <= at { move.time <= moves[at].time } else { move.time < moves[at].time }
    }
  }
}

// Returns the move that decides this key's carrier, if it has any.
internal spec fn latest_move(moves: [Move], key: Int) -> Move? {
  opaque

  claim (result is not none) == moves.any(move => move.number.key == key)
  claim if result is some(move) { move.number.key == key and moves.has(move) }

  last = moves.last() else return none
  earlier = latest_move(moves[..moves.size - 1], key)
  if last.number.key != key or (earlier is some(move) and move.time > last.time) {
    earlier
  } else {
    last
  }
}

// Returns a key's carrier after these moves, given the one that it had.
internal spec fn carrier_after(moves: [Move], key: Int, before: Carrier?) -> Carrier? {
  move = latest_move(moves, key) else return before
  move.carrier
}

// Whether there's at most one move for each number, in the order of the numbers.
internal spec fn are_by_number(moves: [Move]) -> Bool {
  every j in 0..moves.size {
    every i in 0..j { moves[i].number.key < moves[j].number.key }
  }
}

// Returns each number's latest move, in the order of the numbers. Of two moves at one time, the one
// that's listed later wins.
internal fn latest_moves(take moves: List<Move>) -> List<Move> {
  claim every at in 1..result.size { result[at - 1].number.key < result[at].number.key }
  claim are_by_number(result)
  claim every winner in result { moves.has(winner) }
  claim every winner in result { wins(winner, moves) }
  claim every move in moves {
    any winner in result { winner.number == move.number and winner.time >= move.time }
  }

  spec listed = moves
  var sorted = moves
  sorted.sort_by_int(move => move.number.key)

  spec all = sorted
  spec var places = List<Int>()
  var kept = 0
  for index in 0..sorted.size {
    invariant every at in index..all.size { sorted[at] == all[at] }
    invariant places.size == kept
    invariant every k in 0..kept - 1 { sorted[k].number.key < all[index - 1].number.key }
    invariant every k in 0..kept {
      0 <= places[k] < index and sorted[k] == all[places[k]] and wins_at(all[..index], places[k])
    }

    invariant every at in 0..index {
      any k in 0..kept {
        sorted[k].number == all[at].number and sorted[k].time >= all[at].time
      }
    }

    move = sorted[index]
    if kept == 0 or sorted[kept - 1].number != move.number {
      sorted[kept] = move
      kept += 1
      spec places = places + [index]
    } else if move.time >= sorted[kept - 1].time {
      sorted[kept - 1] = move
      spec places = places.with_item_at(kept - 1, index)
    }
  }

  prove every k in 0..kept { wins(sorted[k], listed) } by {
    won_before_sort(all, listed, places[k])
  }

  sorted.truncate(kept)
  sorted
}
