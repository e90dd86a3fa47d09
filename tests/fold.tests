import porting { Number, build, open }
import random
import ./helpers { ask, block, move }
import ./history { all_of, invent_days }
import ./large_history { invent_large_days }
import ../bench/counting { further_on }

test "folding in each day gives the same bytes as building from scratch" (seed: u64) {
  days = invent_days(seed)
  var table = build([], [])
  for index, day in days {
    table = open(table.bytes()).fold(day.blocks, day.moves)
    all = all_of(days[..index + 1])
    expect table.bytes() == build(all.blocks, all.moves).bytes()
  }
}

test "folding into a table of many blocks, some of them vast, gives a build's bytes" (seed: u64) {
  set_time_limit(120s)
  days = invent_large_days(seed)
  var table = build([], [])
  for index, day in days {
    table = open(table.bytes()).fold(day.blocks, day.moves)
    all = all_of(days[..index + 1])
    expect table.bytes() == build(all.blocks, all.moves).bytes()
  }

  // The days' moves are listed in the order of their times.
  all = all_of(days)
  var expected = Map.of(all.blocks, assignment => (assignment.last, assignment.carrier))
  for each_move in all.moves { expected[each_move.number] = each_move.carrier }
  expect table.lookup_all(expected.keys()) == expected.values().map(carrier => some(carrier))
}

// On the way there and back, the block changes its form and its default, and passes through ties.
test "a block that's won one number at a time, and then won back" {
  blocks = [block("000", "099", 2)]
  var table = build(blocks, []), moves = List<porting.Move>()
  for step in 0..200 {
    next = move((step * 37 % 100).zero_pad(3), if step < 100 { 1 } else { 2 }, time: 0)
    moves.push(next)
    table = table.fold([], [next])
    expect table.bytes() == build(blocks, moves).bytes()
  }

  expect table.bytes() == build(blocks, []).bytes()
}

test "a fold leaves the old table as it was" {
  monday = build([block("10", "19", 1)], [move("15", 2, time: 1)])
  tuesday = monday.fold([block("20", "29", 4)], [move("15", 3, time: 2), move("20", 1, time: 2)])
  expect ask(monday, "15") == 2 and ask(monday, "20") is none and monday.newest_move_time() == 1
  expect ask(tuesday, "15") == 3 and ask(tuesday, "20") == 1 and tuesday.newest_move_time() == 2
}

test "a day with no changes gives the same bytes" {
  table = build([block("10", "19", 1)], [move("15", 2, time: 7)])
  expect table.fold([], []).bytes() == table.bytes()
}

test "an older move can't undo a newer one, even one that took the number home" {
  table = build([block("10", "19", 1)], [move("15", each(1, 2), time: 7)])
  late = move("15", 3, time: 6)
  expect table.fold([], [move("16", 3, time: 8), late]) fails :late(named) and named == late
  expect ask(table.fold([], [move("15", 3, time: 7)]), "15") == 3
}

test "a fold can't assign a number again" {
  table = build([block("10", "19", 1)], [])
  (other, shared) = each(
    (block("19", "25", 2), "19"),
    (block("05", "10", 2), "10"),
    (block("00", "99", 2), "10"),
    (block("10", "19", 1), "10"),
  )

  expect table.fold([other], []) fails :assigned_twice(named) and named == Number.parse(shared)
}

test "a fold can't move an unassigned number" {
  table = build([block("10", "19", 1), block("30", "39", 1)], [])
  stray = move(each("09", "20", "40", "015"), 2, time: 1)
  expect table.fold([], [stray]) fails :unassigned(named) and named == stray
}

// These blocks are large enough for marks, mids and long copies, which invented histories aren't.
test "small folds into a large block give the same bytes as a build" (seed: u64) {
  var rng = random.new(i128(seed))
  digits = rng.between(3, 7)
  first = Number.parse("0".repeat(digits))
  span = min(10.pow(digits), [300, 3000, 10_000_000][rng.below(3)])
  blocks = [block("0".repeat(digits), "9".repeat(digits), 1)]
  counts = [[3, 40, 520, 1100][rng.below(4)], 1, 5, 30]
  moves = List.filled_by(counts.sum(), _ => {
    number = further_on(first, rng.below(span))
    porting.Move { number, carrier: u16(rng.below(5)), time: 0 }
  })

  var table = build(blocks, []), done = 0
  for count in counts {
    table = table.fold([], moves[done..done + count])
    done += count
  }

  expect table.bytes() == build(blocks, moves).bytes()
  expect open(table.bytes()).bytes() == table.bytes()
}

test "a fold across the change to wide ranks, and back" {
  first = Number.parse("0000000")
  blocks = [block("0000000", each("0199999", "0999999"), 1)]
  moves = List.filled_by(65_536, at => {
    porting.Move { number: further_on(first, 3 * at), carrier: 2, time: 0 }
  })

  (narrow, wide) = (build(blocks, moves[1..]), build(blocks, moves))
  expect narrow.fold([], moves[..1]).bytes() == wide.bytes()
  expect wide.fold([], [move("0000000", 1, time: 0)]).bytes() == narrow.bytes()
}

test "a block with thousands of moves in one day, whether it's edited or unpacked" {
  blocks = [block("000000", "999999", 1)]
  earlier = List.filled_by(each(8000, 9000), at => move((3 * at).zero_pad(6), 2, time: 0))
  day = List.filled_by(each(4095, 4096), at => move(at.zero_pad(6), u16(1 + at % 2), u64(at)))
  folded = build(blocks, earlier).fold([], day)
  expect folded.bytes() == build(blocks, earlier + day).bytes()
  expect folded.fold([], day).bytes() == folded.bytes()
}
