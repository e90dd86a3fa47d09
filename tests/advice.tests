// The cases behind README.md's advice, which callers have to follow since a table can't check it.

import ./helpers { ask, move, short_table }

test "a partner has to merge between the same two patches as the builder" {
  before_merge = short_table().fold([], [move("0456", 3, time: 200)])
  merged = before_merge.merge(2, 9)
  last = merged.fold([], [move("0789", 9, time: 300)])
  (first_patch, second_patch) = (short_table().patch_to(before_merge), merged.patch_to(last))

  expect short_table().merge(2, 9).apply(first_patch) fails :wrong_table

  partner = short_table().apply(first_patch)
  expect partner.apply(second_patch) fails :wrong_table
  expect partner.merge(2, 9).apply(second_patch).bytes() == last.bytes()
}

test "repeating a day undoes a later move with the same time, but not one with a later time" {
  repeated = [move("0123", 2, time: 100)]
  tied = short_table().fold([], [move("0123", 3, time: 100)])
  expect ask(tied, "0123") == 3 and ask(tied.fold([], repeated), "0123") == 2

  later = short_table().fold([], [move("0123", 3, time: 101)])
  expect later.fold([], repeated) fails :late(named) and named == repeated[0]
  expect ask(later, "0123") == 3
}

test "a limit that's ahead lets in a move that makes real ones late" {
  (ahead, real) = (move("0456", 3, time: 3700), move("0123", 3, time: 200))
  believed = short_table().fold([], [ahead], time_limit: 3700)
  expect believed.fold([], [real], time_limit: 3700) fails :late(named) and named == real

  expect short_table().fold([], [ahead], time_limit: 200) fails :future(refused)
    and refused == ahead
  expect ask(short_table().fold([], [real], time_limit: 200), "0123") == 3
}
