// Finds the old moves that a fold has to refuse. An image keeps only the time of its newest move,
// so it can't say whether an older one has been overtaken. That only matters if the move would
// change the carrier of a number that the image has.

import parallel
import ./changes { Move, Refused, latest_moves }
import ./format/image { Image }
import ./rules
import ./survey { Survey }

// Refuses the first late move that's listed.
internal fn check(base: Image, found: Survey) fails Refused {
  proved require found.since == base.newest_move()
  claim fails == rules.has_late_move(base, found.moves)
  claim if fails { fails :late(_) }

  if not found.has_old_move() { return }
  sections = parallel.filled_by(found.cuts.size + 1, at => late_among(base, found.moves_in(at)))
  late = sections.flat_map(section => section)
  if not late.is_empty() { fail :late(first_listed(late, found.moves)) }
}

// Returns the late moves of some numbers, given all of their moves.
fn late_among(base: Image, take moves: List<Move>) -> List<Move> {
  newest = base.newest_move()
  older = latest_moves(moves).filter(move => move.time < newest)
  carriers = base.carriers_of(older.map(move => move.number))
  var late = List<Move>()
  for at, move in older {
    if carriers[at] is some(carrier) and carrier != move.carrier { late.push(move) }
  }

  late
}

// Of the copies of a move, the last is the one that decides. So this searches from the end, until
// it has met each of the late ones.
fn first_listed(late: [Move], moves: [Move]) -> Move {
  var unmet = Set.of(late)
  for move in reverse moves {
    unmet.swap_remove(move)
    if unmet.is_empty() { return move }
  }

  panic("each late move is in the list")
}
