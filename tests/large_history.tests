// Invents histories with more blocks than one section or one check takes, and blocks of any size.

import porting { Assignment, Move, Number }
import random
import ./history { Day }
import ../bench/counting { further_on }

type Inventor {
  rng: random.Rng,
  carrier_count: Int,
  // Each block, and its size.
  small: List<(Assignment, Int)> = [],
  large: List<(Assignment, Int)> = [],
  day: Day = Day {},
  time: u64 = 0,
}

// Some days bring in a new carrier, and some take the last number from one.
pub fn invent_large_days(seed: u64) -> List<Day> {
  var rng = random.new(i128(seed))
  carrier_count = [2, 4, 40, 256][rng.below(4)]
  var inventor = Inventor { rng, carrier_count }
  var next_small = Number.parse("0000000"), next_large = Number.parse("0".repeat(18))
  var days = List<Day>(), visitor: Move? = none
  for day_number in 0..5 {
    inventor.time = u64(day_number)
    for _ in 0..if day_number == 0 { 1100 } else { inventor.rng.below(3) } {
      inventor.add_block(edit next_small, [1, 3, 10, 100][inventor.rng.below(4)])
    }

    for _ in 0..if day_number == 0 { 4 } else { inventor.rng.below(2) } {
      inventor.add_block(edit next_large, [600, 5000, 10.pow(6), 10.pow(17)][inventor.rng.below(4)])
    }

    inventor.add_moves()
    if visitor.take() is some(move) {
      inventor.day.moves.push(Move { ..move, carrier: 0, time: inventor.time })
    } else if inventor.rng.chance(0.4) {
      move = Move { number: inventor.large[0].0.last, carrier: 1, time: inventor.time }
      inventor.day.moves.push(move)
      visitor = move
    }

    days.push(replace(edit inventor.day, Day {}))
  }

  days
}

// These leave out carrier 1, so that when it comes and goes, the codes after it change.
fn Inventor.carrier(edit self) -> u16 { u16(255 * @rng.below(@carrier_count)) }

fn Inventor.add_block(edit self, edit first: Number, size: Int) {
  block = Assignment { first, last: further_on(first, size - 1), carrier: @carrier() }
  @day.blocks.push(block)
  if size <= 100 { @small.push((block, size)) } else { @large.push((block, size)) }
  first = further_on(first, size + @rng.below(2))
}

fn Inventor.add_moves(edit self) {
  for _ in 0..200 {
    (block, size) = @small[@rng.below(@small.size)]
    @day.moves.push(Move {
      number: further_on(block.first, @rng.below(size)),
      carrier: @carrier(),
      time: @time,
    })
  }

  for (block, size) in copy @large {
    count = [0, 1, 20, 600][@rng.below(4)]
    (start, rival) = ([0, size - count][@rng.below(2)], [block.carrier, @carrier()][@rng.below(2)])
    is_run = @rng.chance(0.5)
    for at in 0..count {
      (offset, carrier) = if is_run { (start + at, rival) } else { (@rng.below(size), @carrier()) }
      @day.moves.push(Move { number: further_on(block.first, offset), carrier, time: @time })
    }
  }

  @rng.shuffle(edit @day.moves)
}
