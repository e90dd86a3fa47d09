import porting { Assignment, Carrier, Move, build, open }
import random
import ./helpers { ask, block, first_blocks, first_moves, first_table, move, run, with_vast_block }
import ./history { Day, all_of, invent_days, invent_merge, with_carrier_changed }
import ./large_history { invent_large_days }
import ./plain
import ./plain_v1

test "a moved number gets the new carrier, and the old table is left as it is" {
  table = first_table()
  merged = table.merge(2, 9)
  expect ask(merged, "07700900123") == 9
  expect ask(merged, "07700900456") == 3
  expect ask(merged, "07700900000") == 1
  expect merged.newest_move_time() == 200
  expect ask(table, "07700900123") == 2 and table.bytes() == first_table().bytes()
}

test "a block's numbers get the new carrier, apart from those that have moved" {
  expect first_table().changes_to(first_table().merge(1, 65_535)) == [
    run("07700900000", "07700900122", 1, 65_535),
    run("07700900124", "07700900455", 1, 65_535),
    run("07700900457", "07700900999", 1, 65_535),
  ]
}

test "the new carrier keeps the numbers that it had" {
  table = first_table().fold([block("0200", "0299", 4)], [])
  merged = table.merge(4, 2)
  expect table.changes_to(merged) == [run("0200", "0299", 4, 2)]
  expect ask(merged, "07700900123") == 2
}

test "a merge that changes no number gives the same bytes" {
  expect first_table().merge(7, 1).bytes() == first_table().bytes()
  expect first_table().merge(7, 8).bytes() == first_table().bytes()
  expect first_table().merge(1, 1).bytes() == first_table().bytes()
  expect build([], []).merge(1, 2).bytes() == build([], []).bytes()
}

test "a later move or block may use the old id again" {
  merged = first_table().merge(2, 9)
  folded = merged.fold([], [move("07700900789", 2, time: 300)])
  expect ask(folded, "07700900789") == 2 and ask(folded, "07700900123") == 9
  expect ask(merged.fold([block("0200", "0299", 2)], []), "0250") == 2
}

test "a move from before the merge is judged as any other is" {
  merged = first_table().merge(2, 9)
  expect merged.fold([], [move("07700900123", 2, time: 100)]) fails :late(_)
  expect merged.fold([], [move("07700900123", 9, time: 100)]).bytes() == merged.bytes()

  // One that's as new as the table's newest is never late, so it takes its number back.
  repeated = first_table().merge(3, 9).fold([], [move("07700900456", 3, time: 200)])
  expect repeated.bytes() == first_table().bytes()
}

test "a vast block isn't gone through number by number" {
  merged = with_vast_block(1).merge(1, 0)
  expect ask(merged, "000000000000000004") == 0 and ask(merged, "999999999999999999") == 0
  expect ask(merged, "000000000000000005") == 2

  whole = with_vast_block(1).merge(1, 2)
  expect whole.bytes() == with_vast_block(2).bytes()
}

test "a table that was opened from version 1 merges as any other does" {
  opened = open(plain_v1.image_of(first_blocks(), first_moves()))
  expect opened.merge(1, 3).bytes() == first_table().merge(1, 3).bytes()
}

fn check_against_plain(blocks: [Assignment], moves: [Move], old_id: Carrier, new_id: Carrier) {
  spelled = plain.merged(plain.spelled_out(blocks, moves), old_id, new_id)
  expect build(blocks, moves).merge(old_id, new_id).bytes()
    == plain.image_of_spelled(spelled, plain.newest_of(moves))
}

// These give a block a new default, settle a tie the other way, reorder the codes, and narrow them.
test "each merge of a block of ten numbers has the plain version's bytes" {
  carriers = each("2222444666", "2222244444", "2222244466", "4444422266", "2222222222")
  moves = List.filled_by(10, at => move("{at}", u16(carriers[at] - '0'), time: 1))
  for old_id in [2, 4, 6, 8] {
    for new_id in 1..=8 {
      check_against_plain([block("0", "9", 8)], moves, u16(old_id), u16(new_id))
    }
  }
}

test "a merge has the same bytes as the plain version's" (seed: u64) {
  var rng = random.new(i128(seed))
  all = all_of(invent_days(seed))
  (old_id, new_id) = invent_merge(edit rng)
  check_against_plain(all.blocks, all.moves, old_id, new_id)
}

// Each day is folded in and then has a merge, which a partner gets as a patch.
fn check_days(days: [Day], choose_merge: fn(Day) -> (Carrier, Carrier)) {
  var table = build([], []), all = Day {}
  for day in days {
    folded = table.fold(day.blocks, day.moves)
    all = all_of([all, day])
    (old_id, new_id) = choose_merge(all)
    table = folded.merge(old_id, new_id)
    all = with_carrier_changed(all, old_id, new_id)
    expect table.bytes() == build(all.blocks, all.moves).bytes()
    expect folded.apply(folded.patch_to(table)).bytes() == table.bytes()
  }
}

test "folds and merges give the bytes of a build from the edited history" (seed: u64) {
  var rng = random.new(i128(seed))
  check_days(invent_days(seed), _ => invent_merge(edit rng))
}

test "in large tables, folds and merges give the bytes of a build from the edited history" {
  seed = each(0..8)
  var rng = random.new(i128(seed))
  check_days(invent_large_days(u64(seed)), all => {
    old_id = all.blocks[rng.below(all.blocks.size)].carrier
    (old_id, [all.moves[rng.below(all.moves.size)].carrier, 2, 65_535][rng.below(3)])
  })
}
