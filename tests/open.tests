// Images that were saved, or damaged by accident. forged.tests has those changed on purpose.

import codec
import porting { build, open }
import ./helpers { Version, ask, block, move, sample_image }
import ./history { all_of, invent_days }
import ./tampering { with_bit_flipped }

test "an image opens, and gives the same answers" (seed: u64) {
  all = all_of(invent_days(seed))
  built = build(all.blocks, all.moves)
  opened = open(built.bytes())
  expect opened.bytes() == built.bytes()
  for each_move in all.moves {
    expect opened.lookup(each_move.number) == built.lookup(each_move.number)
  }
}

test "an empty table, and the largest block, both open" {
  expect ask(open(build([], []).bytes()), "1") is none
  (first, last) = ("0".repeat(18), "9".repeat(18))
  expect ask(open(build([block(first, last, 1)], [move(last, 2, time: 1)]).bytes()), last) == 2
}

test "bytes that version 1 of the package wrote still open" {
  hex = "4d504e0140f0724c02000000000000000900000000000000010002000009029001000107"
    + "b004000000000000080000000000000018000000000003000200000000010200"
    + "742700000000000064000000000000001f000000000002000100000000000100"
  table = open(codec.from_hex(hex) else panic("it's hex"))
  expect ask(table, "0107") == 400 and ask(table, "0108") == 2 and ask(table, "107") is none
  expect ask(table, "200") == 1 and ask(table, "203") == 2 and ask(table, "207") == 3
  expect table.newest_move_time() == 9
}

// The plain writer can't spell out a block this large, where a list's low bits are at their limit.
test "the largest block, as version 1 wrote it, still opens" {
  hex = "4d504e015b24efc801000000000000000100000000000000"
    + "0200030000058000000000000000004ef330a64b9bb6ffff63a7b3b6e002"
    + "000064a7b3b6e00d000064a7b3b6e00d18000000000001000300000000000200"
  (first, middle, last) = ("0".repeat(18), "123456789012345678", "9".repeat(18))
  moves = [move(first, 2, time: 1), move(middle, 3, time: 1), move(last, 2, time: 1)]
  table = open(codec.from_hex(hex) else panic("it's hex"))
  expect table.bytes() == build([block(first, last, 1)], moves).bytes()
}

test "other files and later versions are named as such" {
  expect open([]) fails :not_an_image
  expect open("number,carrier\n5551234,2\n".bytes) fails :not_an_image

  var bytes = sample_image(:two)
  bytes[3] = 3
  expect open(bytes) fails :unknown_version(3)
}

test "an image that's cut short, extended or has any bit flipped is refused" {
  bytes = sample_image(each(Version.all))
  for size in 0..bytes.size { expect open(bytes[..size]) fails _ }
  expect open(bytes + [0]) fails :wrong_checksum
  for bit in 32..bytes.size * 8 {
    expect open(with_bit_flipped(bytes, bit)) fails :wrong_checksum
  }
}
