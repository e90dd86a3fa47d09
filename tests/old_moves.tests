// Folds in moves that are older than the table's newest.

import porting { build }
import ./helpers { ask, block, first_blocks, first_moves, first_table, move }
import ./history { Day, all_of, invent_untidy_days }
import ./plain

test "a new block may come with its past moves" {
  blocks = [block("07700901000", "07700901999", 4)]
  moves = [move("07700901005", 5, time: 50), move("07700901005", 6, time: 40)]
  folded = first_table().fold(blocks, moves)
  expect ask(folded, "07700901005") == 5 and folded.newest_move_time() == 200
  expect folded.bytes() == build(first_blocks() + blocks[..], first_moves() + moves[..]).bytes()
}

test "an old move to the carrier that a number has changes nothing" {
  table = first_table()
  expect table.fold([], first_moves()).bytes() == table.bytes()
  expect table.fold([], [move("07700900789", 1, time: 50)]).bytes() == table.bytes()
}

test "an old move isn't late if the same fold overtakes it" {
  (older, newer) = (move("07700900123", 7, time: 150), move("07700900123", 8, time: 250))
  folded = first_table().fold([], each([older, newer], [newer, older]))
  expect ask(folded, "07700900123") == 8 and folded.newest_move_time() == 250
  expect first_table().fold([], [older]) fails :late(named) and named == older
}

test "of two old moves at one time, only the one listed later can be late" {
  table = first_table()
  (away, home) = (move("07700900123", 7, time: 150), move("07700900123", 2, time: 150))
  expect table.fold([], [away, home]).bytes() == table.bytes()
  expect table.fold([], [home, away]) fails :late(named) and named == away
}

test "a refusal names the first late move that's listed" {
  harmless = move("07700900789", 1, time: 50)
  (first, second) = (move("07700900456", 1, time: 50), move("07700900123", 7, time: 150))
  expect first_table().fold([], [harmless, first, second]) fails :late(named) and named == first
}

test "a move that's listed twice is late where its second copy is" {
  (twice, once) = (move("07700900123", 7, time: 150), move("07700900456", 1, time: 50))
  expect first_table().fold([], [twice, once, twice]) fails :late(named) and named == once
}

test "an old move of a number in no block is unassigned" {
  stray = move("7700900123", 2, time: 50)
  expect first_table().fold([], [stray]) fails :unassigned(named) and named == stray
}

test "a late move is refused before a flaw in the blocks, and a harmless one isn't" {
  (late, harmless) = (move("07700900123", 7, time: 150), move("07700900123", 2, time: 150))
  (backward, again) = (block("19", "10", 1), block("07700900100", "07700900199", 7))
  table = first_table()
  expect table.fold(each([backward], [again]), [late]) fails :late(named) and named == late
  expect table.fold([], [move("1", 2, time: 50), late]) fails :late(_)
  expect table.fold([backward], [harmless]) fails :not_a_block(_)
  expect table.fold([again], [harmless]) fails :assigned_twice(_)
}

// Returns how many days were late, and how many were accepted with an old move in an old block.
fn check_history(days: [Day]) -> (Int, Int) {
  var table = build([], []), so_far = Day {}, late_count = 0, harmless_count = 0
  for day in days {
    var accepted = copy day

    // Each late move is taken out in turn, which can leave another one to decide.
    while plain.first_late(accepted.moves, so_far.blocks, so_far.moves) is some(late) {
      expect table.fold(accepted.blocks, accepted.moves) fails :late(named) and named == late
      accepted.moves.retain(other => other != late)
    }

    late_count += Int(accepted != day)
    harmless_count += Int(accepted.moves.any(each_move => {
      each_move.time < table.newest_move_time() and table.lookup(each_move.number) is not none
    }))

    table = table.fold(accepted.blocks, accepted.moves)
    so_far = all_of([so_far, accepted])
    expect table.bytes() == build(so_far.blocks, so_far.moves).bytes()
    expect table.newest_move_time() == plain.newest_of(so_far.moves)
    expect table.fold([], accepted.moves).bytes() == table.bytes()
    expect table.fold([], so_far.moves).bytes() == table.bytes()
  }

  (late_count, harmless_count)
}

test "a fold is late where the plain version says, and otherwise gives a build's bytes" (
  seed: u64,
) {
  _ = check_history(invent_untidy_days(seed))
}

// Without this, a change to the inventor could leave the test above passing, but idle.
test "untidy histories have late days, and harmless old moves" {
  counts = List.filled_by(30, seed => check_history(invent_untidy_days(u64(seed))))
  expect counts.sum(count => count.0) >= 10 and counts.sum(count => count.1) >= 10
}
