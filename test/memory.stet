// Checks that a build's peak memory is in proportion to its input, however many carriers there are.

import porting { Assignment, Move, Number }
import unix { Process }

const block_count = 1_000_000

// This counts the input too, and is over twice what a table of a few carriers needs.
const bytes_per_block = 300

fn number_at(place: Int) -> Number { Number.parse(place.zero_pad(7)) }

fn main() {
  blocks = List.filled_by(block_count, at => {
    Assignment { first: number_at(2 * at), last: number_at(2 * at + 1), carrier: 0 }
  })

  moves = List.filled_by(block_count, at => {
    Move { number: number_at(2 * at + 1), carrier: u16.wrap(at * 4099), time: 1 }
  })

  _ = porting.build(blocks, moves)
  :ok(_, _, peak) = Process.resource_usage() else panic("the peak can't be read")
  Console.print("build: {peak >> 20} MB")
  if peak > bytes_per_block * block_count { panic("that's out of proportion to the input") }
}
