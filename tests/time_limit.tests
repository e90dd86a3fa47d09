import porting { Refused, build }
import ./helpers { ask, block, first_blocks, first_moves, first_table, move }

const now: u64 = 1_800_000_000

test "a move in milliseconds among seconds is refused" {
  bad = move("07700900123", 4, time: 1_799_000_000_000)
  expect first_table().fold([], [bad], time_limit: now) fails :future(named) and named == bad
  expect build(first_blocks(), first_moves() + [bad], time_limit: now) fails :future(refused)
    and refused == bad
}

test "a move at the limit is accepted, and the limit leaves no trace" {
  moves = [move("07700900123", 4, time: now)]
  expected = first_table().fold([], moves)
  expect first_table().fold([], moves, time_limit: now).bytes() == expected.bytes()
  built = build(first_blocks(), first_moves() + moves[..], time_limit: now)
  expect built.bytes() == expected.bytes()
  expect ask(built.fold([], [move("07700900123", 5, time: now + 1)]), "07700900123") == 5
}

test "with no limit, any time is believed" {
  time = each(u64(1_799_000_000_000), u64.max_value())
  folded = first_table().fold([], [move("07700900123", 4, time)])
  expect ask(folded, "07700900123") == 4 and folded.newest_move_time() == time
}

test "the first move listed that's beyond the limit is named, even after a late one" {
  moves = [
    move("07700900123", 7, time: 150),
    move("07700900789", 4, time: 301),
    move("07700900456", 4, time: 400),
  ]

  expect first_table().fold([], moves, time_limit: 300) fails :future(named) and named == moves[1]
}

test "the first move beyond the limit is named in a list that's searched on several cores" {
  moves = List.filled_by(200_000, at => move("07700900123", 4, u64(at)))
  expect build(first_blocks(), moves, time_limit: 123_456) fails :future(named)
    and named.time == 123_457
}

test "a move beyond the limit is refused before any other flaw" {
  blocks = [each(block("19", "10", 1), block("07700900000", "07700900009", 1))]
  moves = [move("1", 2, time: 0), move("2", 2, time: 1)]
  expect first_table().fold(blocks, moves, time_limit: 0) fails :future(named) and named == moves[1]
  expect build(first_blocks() + blocks[..], moves, time_limit: 0) fails :future(_)
}

test "the limit doesn't judge the moves that a table already has" {
  table = first_table()
  folded = table.fold([], [move("07700900123", 2, time: 100)], time_limit: 150)
  expect folded.bytes() == table.bytes()
}

expect Refused.future(move("0123", 2, time: 9)).text()
  == "the move of 0123 at 9 is beyond the time limit"
