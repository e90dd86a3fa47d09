// Small cases whose exact bytes, texts and answers partners may rely on.

import codec
import porting { Table, build, open }
import ./helpers { ask, block, move, short_table }
import ./tampering { with_checksum_mended }

fn with_block_reassigned() -> Table {
  build([block("0000", "0999", 5)], [move("0123", 2, time: 100)])
}

fn refusal_of(blocks: [porting.Assignment], moves: [porting.Move]) -> Text {
  _ = short_table().fold(blocks, moves) catch refusal { return "{refusal}" }
  "accepted"
}

fn damage_of(take bytes: List<u8>) -> Text {
  _ = open(bytes) catch damage { return "{damage}" }
  "opened"
}

test "the patch that reassigns a block has these exact bytes" {
  hex = "4d505001a7a6aeb411c6600c5f114bf1df661cd3b3fe60306400000000000000"
    + "01904e01904e01f7550500018b4f0200"
  patch = codec.from_hex(hex) else panic("it's hex")
  expect patch.size == 48 and short_table().patch_to(with_block_reassigned()) == patch
  expect short_table().apply(patch).bytes() == with_block_reassigned().bytes()
}

test "a patch applies again once its change has been rolled back" {
  patch = short_table().patch_to(with_block_reassigned())
  patched = short_table().apply(patch)
  expect patched.apply(patch) fails :already_applied

  rolled_back = patched.apply(with_block_reassigned().patch_to(short_table()))
  expect rolled_back.bytes() == short_table().bytes()
  expect ask(rolled_back.apply(patch), "0000") == 5
}

test "merging back doesn't undo a merge, but a saved image still takes the next patch" {
  table = short_table().fold([], [move("0456", 9, time: 200)])
  next = table.fold([], [move("0789", 3, time: 300)])
  patch = table.patch_to(next)

  merged_back = table.merge(2, 9).merge(9, 2)
  expect ask(merged_back, "0123") == 2 and ask(merged_back, "0456") == 2
  expect merged_back.apply(patch) fails :wrong_table
  expect open(table.bytes()).apply(patch).bytes() == next.bytes()
}

test "a move that changes no carrier still makes older moves of other numbers late" {
  table = short_table().fold([], [move("0123", 2, time: 300)])
  expect short_table().changes_to(table).is_empty() and table.newest_move_time() == 300
  expect table.fold([], [move("0456", 3, time: 200)]) fails :late(_)
}

test "a refusal's text names the block or the move" {
  expect refusal_of([block("19", "10", 1)], []) == "19 to 10 isn't a range of numbers of one length"
  expect refusal_of([], [move("123", 2, time: 100)])
    == "123 can't move, because it isn't in any block"
  expect refusal_of([], [move("0123", 3, time: 99)])
    == "the move of 0123 at 99 is older than the table's newest"
}

test "a changed carrier opens once the checksum is mended, unless no build could have it" {
  var bytes = short_table().bytes().list()
  expect bytes.size == 84

  bytes[34] = 7
  expect damage_of(bytes) == "the image has been changed or cut short"
  expect ask(open(with_checksum_mended(bytes)), "0123") == 7

  bytes[34] = 1
  expect damage_of(with_checksum_mended(bytes))
    == "the image has a correct checksum, but isn't one that a build could make"
}
