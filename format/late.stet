// Finds the old moves that a fold has to refuse. An image keeps only the time of its newest move,
// so it can't say whether an older one has been overtaken. That only matters if the move would
// change the carrier of a number that the image has.

part proofs/late

import parallel
import ./image { Image }
import ./survey { Survey }
import ../input { Move, Refused, latest_moves, wins, wins_at }
import ../rules

// Refuses the first late move that's listed.
internal fn check(base: Image, found: Survey) fails Refused {
  proved require found.since == base.newest_move()
  claim fails == rules.has_late_move(base, found.moves)
  claim if fails {
    fails :late(named) and rules.is_first_late(named, base, found.moves)
  }

  if not found.has_old_move() { return }
  sections = parallel.filled_by(found.cuts.size + 1, at => late_among(base, found.moves_in(at)))
  late = sections.flat_map(section => section)
  proof sections_join(sections, base, found.moves, found.cuts)
  if not late.is_empty() { fail :late(first_listed(late, found.moves)) }
}

// Returns the late moves of some numbers, given all of their moves.
fn late_among(base: Image, take moves: List<Move>) -> List<Move> {
  claim are_the_late(result, base, moves)

  newest = base.newest_move()
  older = latest_moves(moves).filter(move => move.time < newest)
  carriers = base.carriers_of(older.map(move => move.number))
  var late = List<Move>()
  for at, move in older {
    invariant late == older[..at].filter(done => rules.is_in_doubt(base, done))

    proof base.answers_what_it_covers(move.number.key)
    if carriers[at] is some(carrier) and carrier != move.carrier { late.push(move) }
  }

  late
}

// Of the copies of a move, the last is the one that decides. So this searches from the end, until
// it has met each of the late ones.
fn first_listed(late: [Move], moves: [Move]) -> Move {
  proved require not late.is_empty() and late.all(move => wins(move, moves))
  claim late.has(result) and any at, move in moves {
    move == result
      and wins_at(moves, at)
      and every earlier in 0..at { not (wins_at(moves, earlier) and late.has(moves[earlier])) }
  }

  var unmet = Set.of(late)
  for at, move in reverse moves {
    invariant not unmet.is_empty()
    invariant every other: Move {
      unmet.has(other) == (late.has(other) and not moves[at..].has(other))
    }

    unmet.swap_remove(move)
    if unmet.is_empty() { return move }
  }

  panic("each late move is in the list")
}
