import porting { Carrier, Move, PatchRefused, Table, build, open }
import ./helpers {
  ask, block, first_blocks, first_moves, first_table, move, partly_withdrawn, reassigned, split,
  with_short_numbers, with_straggler, with_vast_block,
}
import ./history { all_of, invent_pair, invent_rebuild }
import ./large_history { invent_large_days }
import ./plain
import ./plain_v1
import ./tampering { with_bit_flipped, with_lists }

fn patched(before: Table, after: Table) -> Table { before.apply(before.patch_to(after)) }

test "a patch gives the new table's bytes, in either direction" {
  (one, other) = each(
    (first_table(), with_straggler()),
    (first_table(), reassigned()),
    (first_table(), partly_withdrawn()),
    (first_table(), split()),
    (build([], []), with_short_numbers()),
    (build([], []), first_table()),
    (with_vast_block(1), with_vast_block(3)),
  )

  expect patched(one, other).bytes() == other.bytes()
  expect patched(other, one).bytes() == one.bytes()
}

test "a patch takes a straggler that a fold refuses, and leaves the old table as it is" {
  table = first_table()
  expect table.fold([], [move("07700900123", 7, time: 150)]) fails :late(_)
  expect ask(patched(table, with_straggler()), "07700900123") == 7
  expect table.bytes() == first_table().bytes()
}

test "a withdrawn number has no carrier, and its move's time goes too" {
  table = patched(first_table(), partly_withdrawn())
  expect ask(table, "07700900456") is none and table.newest_move_time() == 100
}

test "a patch is refused by any table but its old one" {
  patch = first_table().patch_to(with_straggler())
  expect with_straggler().apply(patch) fails :already_applied
  expect reassigned().apply(patch) fails :wrong_table
  expect split().apply(patch) fails :wrong_table
  expect first_table().fold([], [move("07700900456", 3, time: 201)]).apply(patch) fails :wrong_table
}

test "a table that was opened from version 1 is the same table" {
  opened = open(plain_v1.image_of(first_blocks(), first_moves()))
  patch = first_table().patch_to(with_straggler())
  expect opened.apply(patch).bytes() == with_straggler().bytes()
  expect opened.patch_to(with_straggler()) == patch
}

test "a patch between equal tables is small, and is never already applied" {
  table = each(first_table(), build([], []), with_vast_block(1))
  patch = table.patch_to(table)
  expect patch.size <= 100 and table.apply(patch).bytes() == table.bytes()
  expect split().apply(patch) fails :wrong_table
}

test "a damaged patch is refused as that, by any table" {
  patch = first_table().patch_to(with_straggler())
  table = each(first_table(), with_straggler(), reassigned())
  for size in 0..patch.size { expect table.apply(patch[..size]) fails :damaged(_) }
  for byte in 0..256 {
    expect table.apply(patch + [u8(byte)]) fails :damaged(:wrong_checksum)
  }

  for bit in 0..8 * patch.size {
    expect table.apply(with_bit_flipped(patch, bit)) fails :damaged(_)
  }
}

test "an image isn't a patch, and a patch isn't an image" {
  table = each(first_table(), with_straggler(), reassigned())
  expect table.apply(first_table().bytes()) fails :damaged(:not_a_patch)
  expect open(first_table().patch_to(with_straggler())) fails :not_an_image
}

test "a patch recovers from a time far in the future" {
  spoiled = first_table().fold([], [move("07700900123", 4, time: 1_799_000_000_000)])
  healed = patched(spoiled, first_table())
  expect healed.bytes() == first_table().bytes() and healed.newest_move_time() == 200

  day = [move("07700900789", 5, time: 300)]
  expect spoiled.fold([], day) fails :late(_)
  expect healed.fold([], day).bytes() == first_table().fold([], day).bytes()
}

test "reassigning a vast block takes a small patch" {
  expect with_vast_block(1).patch_to(with_vast_block(3)).size < 1000
}

expect PatchRefused.damaged(:unknown_version(2)).text()
  == "the patch is of version 2, and only 1 is known"

test "a patch gives the new table's bytes, whatever was rebuilt" (seed: u64) {
  (first, second) = invent_pair(seed)
  (before, after) = (build(first.blocks, first.moves), build(second.blocks, second.moves))
  expect patched(before, after).bytes() == plain.image_of(second.blocks, second.moves)
  expect patched(after, before).bytes() == before.bytes()
}

test "a partner follows a builder through large folds and rebuilds by patches alone" {
  seed = u64(each(0..8))
  days = invent_large_days(seed)
  var published = build([], []), partner = build([], [])
  for count in 1..=days.size {
    all = all_of(days[..count])
    for input in [invent_rebuild(all, seed), all] {
      fresh = build(input.blocks, input.moves)
      partner = partner.apply(published.patch_to(fresh))
      expect partner.bytes() == fresh.bytes()
      published = fresh
    }

    if days.get(count) is some(day) {
      published = published.fold(day.blocks, day.moves)
      partner = partner.fold(day.blocks, day.moves)
    }
  }
}

// Returns moves of the first `count` numbers of six digits.
fn first_moved(count: Int, carrier: Carrier) -> List<Move> {
  List.filled_by(count, at => move(at.zero_pad(6), carrier, time: 1))
}

test "a move that brings in a carrier, or changes the commonest, costs just that move" {
  before = build([block("000000", "009999", 1)], first_moved(5000, 2))
  after = before.fold([], [move("009999", each(u16(0), 2), time: 1)])
  expect before.patch_to(after).size <= 50 and after.patch_to(before).size <= 50
  expect patched(before, after).bytes() == after.bytes()
  expect patched(after, before).bytes() == before.bytes()
}

test "a block that's added, withdrawn, split or reassigned costs by its moved numbers" {
  count = each(0, 1, 1000, 3333, 3334, 6000)
  last = each("009999", "999999")
  moves = first_moved(count, 2)
  before = build([block("000000", last, 1)], moves)
  after = each(
    build([], []),
    build([block("000000", last, 3)], moves),
    build([block("000000", "000499", 1), block("000500", last, 1)], moves),
  )

  expect max(before.patch_to(after).size, after.patch_to(before).size) <= 100 + 6 * count
  expect patched(before, after).bytes() == after.bytes()
  expect patched(after, before).bytes() == before.bytes()
}

// No number has the key 20. The lists give it to a block's first number, its last, and a move.
test "a patch that adds or moves what's no number is only damaged to its old table" {
  lists: List<u8> =
    each([0, 1, 20, 1, 100, 1, 0, 0], [0, 1, 10, 1, 20, 1, 0, 0], [0, 0, 0, 1, 20, 1, 0])
  patch = with_lists(first_table().patch_to(reassigned()), lists)
  expect first_table().apply(patch) fails :damaged(:malformed)
  expect reassigned().apply(patch) fails :already_applied
  expect split().apply(patch) fails :wrong_table
}

test "a patch that withdraws what's no number withdraws nothing" {
  table = first_table()
  expect table.apply(with_lists(table.patch_to(table), [1, 20, 0, 0, 0])).bytes() == table.bytes()
}
