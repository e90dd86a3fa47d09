// Invents small histories, in which ties, repeated moves and takeovers of a block are common.

import porting { Assignment, Carrier, Move, Number }
import random
import ../bench/counting { further_on }

pub data Day { blocks: List<Assignment> = [], moves: List<Move> = [] }

const carriers: [u16; 6] = [1, 2, 0, 3, 256, 65_535]

// Each day's moves are in no order, and none is older than a move of an earlier day.
pub fn invent_days(seed: u64) -> List<Day> {
  var rng = random.new(i128(seed)), days = List<Day>(), assigned = List<(Assignment, Int)>()
  var free = invent_blocks(edit rng)
  for day_number in 0..rng.between(1, 4) {
    var day = Day {}
    for _ in 0..rng.below(5) {
      (block, size) = free.pop() else break
      day.blocks.push(block)
      assigned.push((block, size))
    }

    for (block, size) in assigned {
      choices = rng.between(1, carriers.size)
      for _ in 0..[0, 1, size / 16, size / 4, min(2 * size, 100)][rng.below(5)] {
        number = further_on(block.first, rng.below(size))
        time = u64(2 * day_number + rng.below(3))
        day.moves.push(Move { number, carrier: carriers[rng.below(choices)], time })
      }
    }

    rng.shuffle(edit day.moves)
    days.push(day)
  }

  days
}

// Returns days that also bring old moves: their new blocks' past moves, repeats of moves that came
// before, and stragglers. So some of the days are late.
pub fn invent_untidy_days(seed: u64) -> List<Day> {
  var rng = random.new(i128(seed) + 1), days = invent_days(seed), known = List<Move>()
  for edit day in days {
    for edit move in day.moves {
      if day.blocks.any(block => block.first <= move.number <= block.last) {
        move.time = u64(rng.below(Int(move.time) + 1))
      }
    }

    known.extend(day.moves)
    for _ in 0..[0, 2, 6, 30][rng.below(4)] {
      var extra = rng.choice(known) else break
      if rng.chance(0.2) { extra.time = u64(rng.below(Int(extra.time) + 1)) }
      if rng.chance(0.2) { extra.carrier = carriers[rng.below(carriers.size)] }
      for _ in 0..rng.between(1, 2) { day.moves.insert(rng.below(day.moves.size + 1), extra) }
    }
  }

  days
}

// Returns the input of two tables. The second is usually a rebuild of the first.
pub fn invent_pair(seed: u64) -> (Day, Day) {
  first = all_of(invent_days(seed))
  (first, if seed % 4 == 3 { all_of(invent_days(seed ^ 1)) } else { invent_rebuild(first, seed) })
}

// Withdraws, reassigns, splits and shortens some of the blocks, and drops or corrects some moves.
pub fn invent_rebuild(all: Day, seed: u64) -> Day {
  var rng = random.new(i128(seed) + 2), rebuilt = Day {}
  for block in all.blocks {
    carrier = carriers[rng.below(carriers.size)]
    middle = block.first.plus(rng.below(70)) else block.last
    match rng.below(8) {
      0 => {}
      1 | 2 => rebuilt.blocks.push(Assignment { ..block, carrier })
      3 | 4 if middle < block.last => {
        rebuilt.blocks.push(Assignment { ..block, last: middle })
        rest = Assignment { ..block, first: further_on(middle, 1) }
        if rng.chance(0.7) { rebuilt.blocks.push(rest) }
      }
      else => rebuilt.blocks.push(block)
    }
  }

  blocks = rebuilt.blocks.sorted_by(block => block.first)
  flawed_share = [0.0, 0.05, 0.5][rng.below(3)]
  for move in all.moves {
    home = blocks.get(blocks.partition_point(block => block.first <= move.number) - 1) else continue
    if move.number > home.last or rng.chance(flawed_share) { continue }
    carrier = if rng.chance(flawed_share) {
      carriers[rng.below(carriers.size)]
    } else {
      move.carrier
    }

    rebuilt.moves.push(Move { ..move, carrier })
  }

  rebuilt
}

// Returns an old carrier and a new one. Either may have no numbers, and they may be the same.
pub fn invent_merge(edit rng: random.Rng) -> (Carrier, Carrier) {
  ids = carriers.list() + [7]
  (ids[rng.below(ids.size)], ids[rng.below(ids.size)])
}

// Returns the history as it would be if it were edited by hand for a merge.
pub fn with_carrier_changed(take all: Day, old_carrier: Carrier, new_carrier: Carrier) -> Day {
  var edited = all
  for edit block in edited.blocks {
    if block.carrier == old_carrier { block.carrier = new_carrier }
  }

  for edit move in edited.moves {
    if move.carrier == old_carrier { move.carrier = new_carrier }
  }

  edited
}

// Returns blocks and their sizes. Some touch, and some differ only in their leading zeros.
fn invent_blocks(edit rng: random.Rng) -> List<(Assignment, Int)> {
  var blocks = List<(Assignment, Int)>()
  for digits in ["0000", "00000", "999999999999990000"] {
    var first = Number.parse(digits)
    for _ in 0..3 {
      size = [1, 2, 10, 10, 64, 100, 300][rng.below(7)]
      carrier = carriers[rng.below(carriers.size)]
      blocks.push((Assignment { first, last: further_on(first, size - 1), carrier }, size))
      first = further_on(first, size + rng.below(2))
    }
  }

  rng.shuffle(edit blocks)
  blocks
}

pub fn all_of(days: [Day]) -> Day {
  Day { blocks: days.flat_map(day => day.blocks), moves: days.flat_map(day => day.moves) }
}
