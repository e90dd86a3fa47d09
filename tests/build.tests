import porting { Number, build }
import ./helpers { ask, block, move }
import ../bench/counting { further_on }

test "a number has its block's carrier until it moves" {
  table = build([block("5550000", "5559999", 1)], [move("5551234", 2, time: 10)])
  expect ask(table, "5551234") == 2
  expect ask(table, each("5550000", "5551233", "5551235", "5559999")) == 1
}

test "the latest move wins, wherever it's listed" {
  var moves = [move("15", 2, time: 0), move("15", 3, u64.max_value()), move("15", 4, time: 20)]
  moves.rotate_left(each(0..3))
  expect ask(build([block("10", "19", 1)], moves), "15") == 3
}

test "of two moves at one time, the one listed later wins" {
  table = build([block("10", "19", 1)], [move("15", 3, time: 5), move("15", 2, time: 5)])
  expect ask(table, "15") == 2
}

test "a number that moves home again leaves no trace but the time" {
  blocks = [block("10", "19", 1)]
  returned = build(blocks, [move("15", 2, time: 0), move("15", 1, time: 0)])
  expect returned.bytes() == build(blocks, []).bytes()
}

test "numbers outside every block have no carrier" {
  table = build([block("30", "39", 0), block("10", "19", 1)], [])
  expect ask(table, each("09", "20", "29", "40", "1", "100")) is none
  expect ask(build([], []), "10") is none
}

test "leading zeros matter" {
  table = build([block("100", "199", 1), block("0100", "0199", 2)], [move("0123", 3, time: 1)])
  expect ask(table, "123") == 1 and ask(table, "0123") == 3 and ask(table, "0124") == 2
  expect ask(table, "00123") is none
}

test "the largest block there can be" {
  (first, last) = ("0".repeat(18), "9".repeat(18))
  table = build([block(first, last, 1)], [move(first, 0, time: 1), move(last, 65_535, time: 1)])
  expect ask(table, first) == 0 and ask(table, last) == 65_535 and ask(table, "5".repeat(18)) == 1
}

test "a move of an unassigned number is refused" {
  stray = move(each("09", "20", "40", "015"), 2, time: 1)
  blocks = [block("10", "19", 1), block("30", "39", 1)]
  expect build(blocks, [move("15", 2, time: 1), stray]) fails :unassigned(named) and named == stray
}

test "a block that runs backward or changes length is refused" {
  bad = each(block("19", "10", 1), block("90", "100", 1), block("0", "00", 1))
  expect build([bad], []) fails :not_a_block(named) and named == bad
}

test "blocks may touch, but not overlap" {
  (other, shared) = each(
    (block("19", "25", 2), "19"),
    (block("05", "10", 2), "10"),
    (block("12", "13", 2), "12"),
    (block("10", "19", 1), "10"),
  )

  expect build([block("10", "19", 1), other], []) fails :assigned_twice(named)
    and named == Number.parse(shared)
  expect ask(build([block("10", "19", 1), block("20", "20", 2)], []), "20") == 2
}

test "a block in which every carrier there can be has a number" {
  first = Number.parse("00000")
  numbers = List.filled_by(65_536, steps => further_on(first, steps))
  moves =
    List.filled_by(65_536, id => porting.Move { number: numbers[id], carrier: u16(id), time: 1 })
  table = porting.open(build([block("00000", each("65535", "99999"), 7)], moves).bytes())
  expect table.lookup_all(numbers) == moves.map(each_move => some(each_move.carrier))
}
