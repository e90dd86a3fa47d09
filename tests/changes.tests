import porting { build }
import ./helpers {
  block, first_table, move, partly_withdrawn, reassigned, run, split, with_short_numbers,
  with_straggler, with_vast_block,
}
import ./history { all_of, invent_pair, invent_rebuild }
import ./large_history { invent_large_days }
import ./plain

test "a straggler is one run, in either direction" {
  expect first_table().changes_to(with_straggler()) == [run("07700900123", "07700900123", 2, 7)]
  expect with_straggler().changes_to(first_table()) == [run("07700900123", "07700900123", 7, 2)]
}

test "a reassigned block's runs leave out its moved numbers" {
  expect first_table().changes_to(reassigned()) == [
    run("07700900000", "07700900122", 1, 3),
    run("07700900124", "07700900455", 1, 3),
    run("07700900457", "07700900999", 1, 3),
  ]
}

test "shorter numbers come first, and an unassigned number's carrier is none" {
  expect first_table().changes_to(partly_withdrawn()) == [
    run("7700900000", "7700900999", none, 4),
    run("07700900300", "07700900455", 1, none),
    run("07700900456", "07700900456", 3, none),
    run("07700900457", "07700900999", 1, none),
  ]
}

test "a difference only in times, or in where blocks are cut, lists nothing" {
  later = first_table().fold([], [move("07700900456", 3, time: 201)])
  other = each(split(), later)
  expect other.bytes() != first_table().bytes() and first_table().changes_to(other) == []
}

test "a run crosses the edges of blocks, but keeps to one length" {
  expect build([], []).changes_to(with_short_numbers())
    == [run("90", "99", none, 1), run("000", "009", none, 1)]
}

test "a vast block isn't gone through number by number" {
  expect with_vast_block(1).changes_to(with_vast_block(3)) == [
    run("000000000000000000", "000000000000000004", 1, 3),
    run("000000000000000006", "999999999999999999", 1, 3),
  ]
}

test "a run crosses the edges of sections" {
  blocks = List.filled_by(3000, at => block((2 * at).zero_pad(4), (2 * at + 1).zero_pad(4), 1))
  others =
    each(blocks.map(one => porting.Assignment { ..one, carrier: 2 }), [block("0000", "5999", 2)])
  (before, after) = (build(blocks, []), build(others, []))
  expect before.changes_to(after) == [run("0000", "5999", 1, 2)]
  expect after.changes_to(before) == [run("0000", "5999", 2, 1)]
}

test "the runs are those of the plain version" (seed: u64) {
  (before, after) = invent_pair(seed)
  runs = build(before.blocks, before.moves).changes_to(build(after.blocks, after.moves))
  expected = plain.runs_between(
    plain.spelled_out(before.blocks, before.moves),
    plain.spelled_out(after.blocks, after.moves),
  )

  expect runs.map(one => {
    plain.Run {
      first: one.first.text(),
      last: one.last.text(),
      before: one.before,
      after: one.after,
    }
  }) == expected
}

// A lookup can only change at the edge of a block or at a move, so those are the numbers to ask.
test "in large tables, a number is in a run exactly if its lookup differs" {
  seed = u64(each(0..8))
  first = all_of(invent_large_days(seed))
  second = invent_rebuild(first, seed)
  (before, after) = (build(first.blocks, first.moves), build(second.blocks, second.moves))
  runs = before.changes_to(after)
  edges = (first.blocks + second.blocks).flat_map(one => [one.first, one.last])
    + first.moves.map(one => one.number)
    + runs.flat_map(one => [one.first, one.last])
  for number in edges.flat_map(edge => [-1, 0, 1].filter_map(steps => edge.plus(steps))) {
    answers = (before.lookup(number), after.lookup(number))
    if runs.get(runs.partition_point(one => one.last < number)) is some(found)
        and found.first <= number {
      expect answers.0 != answers.1 and answers == (found.before, found.after)
    } else {
      expect answers.0 == answers.1
    }
  }
}
