// Invents lifelike input for bench/month.stet and test/patch_and_merge.stet. Unlike country.stet's,
// its numbers have 10 to 13 digits, its blocks come in no order from areas that are far apart, and
// more can be added each day. Any change to what it draws changes the benchmark's last line.

import porting { Assignment, Carrier, Move, Number }
import random
import ./counting { further_on }

const carrier_count = 40
const area_codes = ["01", "02", "03", "05", "07", "08", "20", "31", "44", "67", "79", "91"]

// A block has one ticket in the draw for about this many moves.
const moves_per_ticket = 10

// If a block has a raider, most of its moves go to that carrier.
type Block { first: Number, size: Int, raider: Carrier? }

pub type Nation {
  rng: random.Rng,
  next_in_area: List<Number>,
  blocks: List<Block> = [],
  tickets: List<u32> = [],
  some_moved: List<Number> = [],
  time: u64 = 0,
}

pub fn Nation.new() -> Nation {
  var next_in_area = List<Number>()
  for length in 10..=13 {
    for code in area_codes { next_in_area.push(Number.parse(code.pad_end(length, '0'))) }
  }

  Nation { rng: random.new(2027), next_in_area }
}

// Most blocks have 1,000 or 10,000 numbers, and a few have a million. One in ten will have no
// moves, one in a hundred will have over half of its numbers moved, and the rest a few percent.
pub fn Nation.new_blocks(edit self, count: Int) -> List<Assignment> {
  List.filled_by(count, _ => {
    size = if @rng.chance(0.0002) { 1_000_000 } else if @rng.chance(0.3) { 10_000 } else { 1000 }
    area = @rng.below(@next_in_area.size)
    first = @next_in_area[area]
    @next_in_area[area] = further_on(first, size + 1000 * @rng.between(1, 8) * @rng.below(2))

    is_busy = size < 1_000_000 and @rng.chance(0.01)
    percent = if is_busy { 90 } else if @rng.chance(0.1) { 0 } else { @rng.between(1, 3) }
    @tickets.grow_by(size * percent / 100 / moves_per_ticket, u32(@blocks.size))
    raider: Carrier? = if is_busy and @rng.chance(0.5) { @a_carrier() } else { none }
    @blocks.push(Block { first, size, raider })
    Assignment { first, last: further_on(first, size - 1), carrier: @a_carrier() }
  })
}

// Returns moves that are roughly in the order of their times, and later than any before.
pub fn Nation.moves(edit self, count: Int) -> List<Move> {
  jitter = 1000
  moves = List.filled_by(count, index => {
    block = @blocks[@tickets[@rng.below(@tickets.size)]]
    number = further_on(block.first, @rng.below(block.size))
    carrier = if block.raider is some(id) and @rng.chance(0.9) { id } else { @a_carrier() }
    if index % 16 == 0 { @some_moved.push(number) }
    Move { number, carrier, time: @time + u64(index + @rng.below(jitter)) }
  })

  @time += u64(count + jitter)
  moves
}

// Returns numbers in no order. About a fifth have moved, and one in twenty is unassigned.
pub fn Nation.questions(edit self, count: Int) -> List<Text> {
  List.filled_by(count, _ => {
    block = @blocks[@rng.below(@blocks.size)]
    number = match @rng.below(100) {
      0..=17 => @some_moved[@rng.below(@some_moved.size)]
      18..=19 => Number.parse(@rng.below(10.pow(10)).zero_pad(@rng.between(10, 13)))
      20..=25 => further_on(block.first, block.size + @rng.below(1000))
      else => further_on(block.first, @rng.below(block.size))
    }

    number.text()
  })
}

// A few carriers have most of the customers.
fn Nation.a_carrier(edit self) -> Carrier { u16(@rng.below(@rng.below(carrier_count) + 1)) }
