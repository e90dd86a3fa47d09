// The cases behind README.md's advice, which callers have to follow since a table can't check it.

import porting { Table, build }
import ./helpers { block, move }

fn start() -> Table {
  build([block("0000", "0999", 1)], [move("0123", 2, time: 100)])
}

test "a partner has to merge between the same two patches as the builder" {
  before_merge = start().fold([], [move("0456", 3, time: 200)])
  merged = before_merge.merge(2, 9)
  last = merged.fold([], [move("0789", 9, time: 300)])
  (first_patch, second_patch) = (start().patch_to(before_merge), merged.patch_to(last))

  expect start().merge(2, 9).apply(first_patch) fails :wrong_table

  partner = start().apply(first_patch)
  expect partner.apply(second_patch) fails :wrong_table
  expect partner.merge(2, 9).apply(second_patch).bytes() == last.bytes()
}
