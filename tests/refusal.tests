// Checks which flaw a refusal names, against a count of how many blocks have each number.

import porting { Assignment, Refused, build }
import random
import ./helpers { block, move }

const number_count = 10_000

fn block_at(first: Int, size: Int) -> Assignment {
  block(first.zero_pad(4), (first + size - 1).zero_pad(4), 1)
}

// There are enough blocks that the work is cut into sections, and a stray block may span several.
test "a fold names the overlap or the unassigned move with the lowest number" (seed: u64) {
  var rng = random.new(i128(seed)), owners = List.filled(number_count, 0)
  var old_blocks = List<Assignment>(), new_blocks = List<Assignment>()
  for first in 0..number_count by 4 {
    size = rng.between(2, 4)
    edit blocks = if rng.chance(0.5) { old_blocks } else { new_blocks }
    blocks.push(block_at(first, size))
    for edit count in owners[first..first + size] { count += 1 }
  }

  for _ in 0..rng.below(3) {
    size = [1, 5, 9000][rng.below(3)]
    first = rng.below(number_count - size)
    new_blocks.push(block_at(first, size))
    for edit count in owners[first..first + size] { count += 1 }
  }

  moved = List.filled_by(rng.below(6), _ => rng.below(number_count))
  moves = moved.map(value => move(value.zero_pad(4), 2, time: 1))

  shared = owners.find_where(count => count > 1) else number_count
  stray = moved.filter(value => owners[value] == 0).min() else number_count
  expected: Refused? = if shared < stray {
    :assigned_twice(block_at(shared, 1).first)
  } else if stray < shared {
    :unassigned(move(stray.zero_pad(4), 2, time: 1))
  } else {
    none
  }

  table = build(old_blocks, [])
  var refusal: Refused? = none
  _ = table.fold(new_blocks, moves) catch e { refusal = e }
  expect refusal == expected
}

test "a range that isn't a block is refused before any overlap or unassigned move" {
  backward = block("99", "90", 1)
  blocks = [block("10", "19", 1), block("15", "15", 2), backward]
  expect build(blocks, [move("05", 2, time: 1)]) fails :not_a_block(named) and named == backward
}
