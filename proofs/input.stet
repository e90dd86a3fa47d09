// What it takes to be a number's latest move.

part of input

proof fn won_before_sort(sorted: [Move], moves: [Move], at: Int) {
  require keeps_ties(sorted, moves, (a, b) => a.number.key < b.number.key)
  require 0 <= at < sorted.size, wins_at(sorted, at)
  claim wins(sorted[at], moves)
}

internal proof fn latest_move_wins(moves: [Move], key: Int) {
  claim if latest_move(moves, key) is some(move) { wins(move, moves) }

  if moves.last() is some(last) {
    earlier = moves[..moves.size - 1]
    latest_move_wins(earlier, key)
  }
}

// A number has only one winner.
internal proof fn winner_is_latest(winner: Move, moves: [Move]) {
  claim wins(winner, moves) == (latest_move(moves, winner.number.key) == winner)

  latest_move_wins(moves, winner.number.key)
}

// Keeping only each number's winner changes no number's latest move.
internal proof fn winners_are_latest(winners: [Move], moves: [Move], key: Int) {
  require every winner in winners { wins(winner, moves) }
  require every move in moves { winners.any(winner => winner.number == move.number) }
  claim latest_move(winners, key) == latest_move(moves, key)

  latest_move_wins(moves, key)
}

// Nor does leaving out other numbers' moves.
internal proof fn others_dont_matter(moves: [Move], key: Int, keeps: fn(Move) -> Bool) {
  require every move in moves { move.number.key != key or keeps(move) }
  claim latest_move(moves.filter(keeps), key) == latest_move(moves, key)

  if moves.last() is some(last) {
    earlier = moves[..moves.size - 1]
    others_dont_matter(earlier, key, keeps)
  }
}

// A later day's move beats an earlier day's, unless it's older.
internal proof fn later_moves_win(earlier: [Move], later: [Move], key: Int) {
  decreases later.size

  spec (first, second) = (latest_move(earlier, key), latest_move(later, key))
  claim latest_move(earlier + later, key)
    == if first is some(a) and second is some(b) and a.time > b.time {
      first
    } else {
      second else first
    }

  if later.size > 0 { later_moves_win(earlier, later[..later.size - 1], key) }
}
