import porting { build }
import ./helpers { ask, block, first_table, move, run, with_vast_block }

test "a moved number gets the new carrier, and the old table is left as it is" {
  table = first_table()
  merged = table.merge(2, 9)
  expect ask(merged, "07700900123") == 9
  expect ask(merged, "07700900456") == 3
  expect ask(merged, "07700900000") == 1
  expect merged.newest_move_time() == 200
  expect ask(table, "07700900123") == 2 and table.bytes() == first_table().bytes()
}

test "a block's numbers get the new carrier, apart from those that have moved" {
  expect first_table().changes_to(first_table().merge(1, 65_535)) == [
    run("07700900000", "07700900122", 1, 65_535),
    run("07700900124", "07700900455", 1, 65_535),
    run("07700900457", "07700900999", 1, 65_535),
  ]
}

test "the new carrier keeps the numbers that it had" {
  table = first_table().fold([block("0200", "0299", 4)], [])
  merged = table.merge(4, 2)
  expect table.changes_to(merged) == [run("0200", "0299", 4, 2)]
  expect ask(merged, "07700900123") == 2
}

test "a merge that changes no number gives the same bytes" {
  expect first_table().merge(7, 1).bytes() == first_table().bytes()
  expect first_table().merge(7, 8).bytes() == first_table().bytes()
  expect first_table().merge(1, 1).bytes() == first_table().bytes()
  expect build([], []).merge(1, 2).bytes() == build([], []).bytes()
}

test "a later move or block may use the old id again" {
  merged = first_table().merge(2, 9)
  folded = merged.fold([], [move("07700900789", 2, time: 300)])
  expect ask(folded, "07700900789") == 2 and ask(folded, "07700900123") == 9
  expect ask(merged.fold([block("0200", "0299", 2)], []), "0250") == 2
}

test "a move from before the merge is judged as any other is" {
  merged = first_table().merge(2, 9)
  expect merged.fold([], [move("07700900123", 2, time: 100)]) fails :late(_)
  expect merged.fold([], [move("07700900123", 9, time: 100)]).bytes() == merged.bytes()

  // One that's as new as the table's newest is never late, so it takes its number back.
  repeated = first_table().merge(3, 9).fold([], [move("07700900456", 3, time: 200)])
  expect repeated.bytes() == first_table().bytes()
}

test "a vast block isn't gone through number by number" {
  merged = with_vast_block(1).merge(1, 0)
  expect ask(merged, "000000000000000004") == 0 and ask(merged, "999999999999999999") == 0
  expect ask(merged, "000000000000000005") == 2

  whole = with_vast_block(1).merge(1, 2)
  expect whole.bytes() == with_vast_block(2).bytes()
}
