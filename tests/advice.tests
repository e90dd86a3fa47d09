// The cases behind README.md's advice, which callers have to follow since a table can't check it.

import porting { Table, build }
import ./helpers { ask, block, move }

fn start() -> Table {
  build([block("0000", "0999", 1)], [move("0123", 2, time: 100)])
}

test "a partner has to merge between the same two patches as the builder" {
  before_merge = start().fold([], [move("0456", 3, time: 200)])
  merged = before_merge.merge(2, 9)
  last = merged.fold([], [move("0789", 9, time: 300)])
  (first_patch, second_patch) = (start().patch_to(before_merge), merged.patch_to(last))

  expect start().merge(2, 9).apply(first_patch) fails :wrong_table

  partner = start().apply(first_patch)
  expect partner.apply(second_patch) fails :wrong_table
  expect partner.merge(2, 9).apply(second_patch).bytes() == last.bytes()
}

test "repeating a day undoes a later move with the same time, but not one with a later time" {
  repeated = [move("0123", 2, time: 100)]
  tied = start().fold([], [move("0123", 3, time: 100)])
  expect ask(tied, "0123") == 3 and ask(tied.fold([], repeated), "0123") == 2

  later = start().fold([], [move("0123", 3, time: 101)])
  expect later.fold([], repeated) fails :late(named) and named == repeated[0]
  expect ask(later, "0123") == 3
}

test "a limit that's ahead lets in a move that makes real ones late" {
  (ahead, real) = (move("0456", 3, time: 3700), move("0123", 3, time: 200))
  believed = start().fold([], [ahead], time_limit: 3700)
  expect believed.fold([], [real], time_limit: 3700) fails :late(named) and named == real

  expect start().fold([], [ahead], time_limit: 200) fails :future(refused) and refused == ahead
  expect ask(start().fold([], [real], time_limit: 200), "0123") == 3
}
