// Checks that each way of making a table keeps its peak memory in proportion to its input, whether
// it has few carriers or all that there can be.

import crc
import porting { Assignment, Carrier, Move, Number }
import unix { Process }

const block_count = 1_000_000

// This counts the input too, and leaves room for half as much again as a few carriers need.
const bytes_per_block = 300

fn number_at(place: Int) -> Number { Number.parse(place.zero_pad(7)) }

// Each block is two numbers of carrier 0, and the second one moves. So it takes a count to find the
// block's default. No block has carrier 1, so that a fold can bring it in.
fn rival_in(block: Int, rival_count: Int) -> Carrier { u16(2 + block * 4099 % rival_count) }

// Returns those blocks as format/v1 describes them.
fn version_1_image(rival_count: Int) -> List<u8> {
  var rest = concat([u64(block_count).le_bytes(), u64(1).le_bytes()])
  for at in 0..block_count {
    rest.put_le16(rival_in(at, rival_count))
    rest.extend([0, 0b10])
  }

  for at in 0..block_count {
    (first_key, size, start) = (10_000_000 + 2 * at, 2, 24 + 4 * at)
    for word in [first_key, size, start] { rest.put_le64(u64(word)) }
    rest.extend([1, 0, 0, 0, 0, 1, 1, 0])  // One exception, in a bitmap, with a palette of one.
  }

  concat(["MPN", [u8(1)], crc.crc32c(0, rest).le_bytes(), rest])
}

fn check_peak(call: Str) {
  :ok(_, _, peak) = Process.resource_usage() else panic("the peak can't be read")
  Console.print("  {peak >> 20} MB after {call}")
  if peak > bytes_per_block * block_count { panic("that's out of proportion to the input") }
}

fn check_each_call(rival_count: Int) {
  Console.print("With {rival_count + 1} carriers:")
  converted = porting.open(version_1_image(rival_count))
  check_peak("open, of version 1")

  blocks = List.filled_by(block_count, at => {
    Assignment { first: number_at(2 * at), last: number_at(2 * at + 1), carrier: 0 }
  })

  moves = List.filled_by(block_count, at => {
    Move { number: number_at(2 * at + 1), carrier: rival_in(at, rival_count), time: 1 }
  })

  table = porting.build(blocks, moves)
  check_peak("build")
  if table.bytes() != converted.bytes() { panic("the two versions should hold one table") }

  _ = porting.open(table.bytes())
  check_peak("open")

  _ = table.fold([], moves)
  check_peak("a fold that edits each block")

  _ = table.fold([], moves.map(move => Move { ..move, time: 0 }))
  check_peak("a fold of old moves")

  _ = table.fold([], [Move { number: number_at(0), carrier: 1, time: 1 }])
  check_peak("a fold that brings in a carrier")

  _ = table.merge(0, 2)
  check_peak("a merge that changes each block's default")

  empty = porting.build([], [])
  patch = empty.patch_to(table)
  check_peak("making a patch that adds each block")

  if empty.apply(patch).bytes() != table.bytes() { panic("the patch gave other bytes") }
  check_peak("applying it")

  _ = empty.changes_to(table)
  check_peak("listing its changes")
}

fn main() {
  for rival_count in [40, 65_534] { check_each_call(rival_count) }
}
