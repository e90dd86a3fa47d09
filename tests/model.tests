import porting { Number, build }
import ./helpers { block, move }
import ./history { all_of, invent_days }
import ./plain
import ./plain_v1

test "lookups agree with the plain version, in and around each block" (seed: u64) {
  all = all_of(invent_days(seed))
  table = build(all.blocks, all.moves)
  moves_of = all.moves.group_by(move => move.number.text())
  for block in all.blocks {
    var next: Number? = block.first.plus(-1) else block.first
    while next is some(number) and number <= (block.last.plus(1) else block.last) {
      digits = number.text()
      expect table.lookup(number)
        == plain.carrier_of(digits, all.blocks, moves_of.get(digits) else [])
      next = number.plus(1)
    }
  }
}

test "looking up many numbers gives the same answers as one at a time" (seed: u64) {
  all = all_of(invent_days(seed))
  table = build(all.blocks, all.moves)
  numbers = [Number.parse("0"), Number.parse("9".repeat(18))]
    + all.moves.flat_map(move => [-1, 0, 1].filter_map(steps => move.number.plus(steps)))
  expect table.lookup_all(numbers) == numbers.map(number => table.lookup(number))
  expect table.lookup_all([]) == []
}

// The plain version counts each block's carriers, and writes both forms to keep the smaller.
test "an image has the same bytes as the plain version's" (seed: u64) {
  all = all_of(invent_days(seed))
  expect build(all.blocks, all.moves).bytes() == plain.image_of(all.blocks, all.moves)
}

test "an image of version 1 opens as the same table" (seed: u64) {
  all = all_of(invent_days(seed))
  opened = porting.open(plain_v1.image_of(all.blocks, all.moves))
  expect opened.bytes() == build(all.blocks, all.moves).bytes()
}

fn check_both_versions(blocks: [porting.Assignment], moves: [porting.Move]) {
  expected = plain.image_of(blocks, moves)
  expect build(blocks, moves).bytes() == expected
  expect porting.open(plain_v1.image_of(blocks, moves)).bytes() == expected
}

// Invented histories have smaller blocks than these, whose lists need no marks or mids.
test "a block with many exceptions, on both sides of each version's change of form" {
  step = each(1, 3)
  count = each(220, 221, 222, 256, 257, 450, 500, 513, 550, 600)
  moves = List.filled_by(count, at => move((at * step).zero_pad(4), u16(2 + at % 3), time: 1))
  check_both_versions([block("0000", "1999", 1)], moves)
}

test "a large block with few exceptions, or enough for a mark" {
  count = each(1, 3, 11, 513)
  moves = List.filled_by(count, at => move((at * 4099 % 6000).zero_pad(4), 2, time: 1))
  check_both_versions([block("0000", "5999", 1)], moves)
}
