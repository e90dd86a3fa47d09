// Invents plain input for bench/main.stet and test/full_size.stet. Its blocks are in order and of
// one length, and its moves are in the order of their times, so that a test can work out each
// answer with a search and a Map. nation.stet is more lifelike, and has neither order.

import porting { Assignment, Carrier, Move, Number }
import random
import ./counting { further_on }

const carrier_count = 40

pub type Country {
  pub readonly blocks: List<Assignment>,
  sizes: List<Int>,
  rng: random.Rng,
  time: u64,
}

// Most blocks have 1,000 or 10,000 numbers, and one in a thousand has a million.
pub fn Country.new(block_count: Int) -> Country {
  var rng = random.new(2027), blocks = List<Assignment>(), sizes = List<Int>()
  var first = Number.parse("0200000000000")
  for index in 0..block_count {
    size = if index % 1000 == 999 { 1_000_000 } else if rng.chance(0.3) { 10_000 } else { 1000 }
    blocks.push(Assignment {
      first,
      last: further_on(first, size - 1),
      carrier: a_carrier(edit rng),
    })

    sizes.push(size)
    first = further_on(first, size + 1000 * rng.below(3))
  }

  Country { blocks, sizes, rng, time: 0 }
}

// Returns moves that are later than any before. The first blocks get far more than the last, so
// some need a bitmap, and a few are taken over.
pub fn Country.moves(edit self, count: Int) -> List<Move> {
  List.filled_by(count, _ => {
    index = @rng.below(@rng.below(@rng.below(@blocks.size) + 1) + 1)
    @time += u64(@rng.below(2))
    Move { number: @number_in(index), carrier: a_carrier(edit @rng), time: @time }
  })
}

// Returns numbers from all over the country, a few of which are in the gaps between blocks.
pub fn Country.numbers(edit self, count: Int) -> List<Number> {
  List.filled_by(count, _ => further_on(@number_in(@rng.below(@blocks.size)), 20))
}

fn Country.number_in(edit self, index: Int) -> Number {
  further_on(@blocks[index].first, @rng.below(@sizes[index]))
}

// A few carriers have most of the customers.
fn a_carrier(edit rng: random.Rng) -> Carrier {
  u16(rng.below(rng.below(rng.below(carrier_count) + 1) + 1))
}
