// Times each call on an invented country with 200,000 blocks and 20 million moves.

import porting { Number, Table }
import ./counting { further_on }
import ./country { Country }
import ./stopwatch { Stopwatch }

const block_count = 200_000
const move_count = 20_000_000
const moves_in_a_day = 100_000
const lookup_count = 2_000_000

fn print_times(watch: Stopwatch) {
  for name in watch.names() {
    Console.print("{name.pad_end(32)} {watch.best(name).ms()} ms")
  }
}

// Prints the best of several rounds, and a total of the answers so that none can be skipped.
fn time_lookups(name: Str, count: Int, total_of_carriers: fn() -> Int) {
  var watch = Stopwatch(), total = 0
  for _ in 0..5 { total = watch.time(name, () => total_of_carriers()) }
  nanoseconds = watch.best(name).micros() * 1000 / count
  Console.print("{name.pad_end(32)} {nanoseconds} ns each (total {total})")
}

fn time_table(name: Str, table: Table, numbers: [Number]) {
  time_lookups("lookup, {name}", numbers.size, () => {
    numbers.sum(number => Int(table.lookup(number) else 0))
  })

  time_lookups("lookup_all, {name}", numbers.size, () => {
    table.lookup_all(numbers).sum(carrier => Int(carrier else 0))
  })
}

// This one fits in the processor's cache.
fn time_small_table() {
  var country = Country(block_count / 100)
  moves = country.moves(move_count / 100)
  time_table("small table", porting.build(country.blocks, moves), country.numbers(lookup_count))
}

// A firm has taken a million numbers in a row out of the largest block there can be.
fn time_crowded_block() {
  (first, last) = (Number.parse("0".repeat(18)), Number.parse("9".repeat(18)))
  numbers = List.filled_by(1_000_000, index => further_on(first, index))
  moves = numbers.map(number => porting.Move { number, carrier: 2, time: 1 })
  table = porting.build([porting.Assignment { first, last, carrier: 1 }], moves)
  time_table("one long run", table, List.filled_by(10_000, index => numbers[index * 100]))
}

// This is the worst case for repeating a day, since a run is quick to write and slow to search.
fn time_repeated_run() {
  (first, last) = (Number.parse("0".repeat(18)), Number.parse("9".repeat(18)))
  day = List.filled_by(moves_in_a_day, index => {
    number = further_on(first, index)
    porting.Move { number, carrier: 2, time: u64(index) }
  })

  table = porting.build([porting.Assignment { first, last, carrier: 1 }], [])
  var watch = Stopwatch()
  folded = watch.time("fold in one long run", () => table.fold([], day))
  _ = watch.time("fold it in again", () => folded.fold([], day))
  print_times(watch)
}

fn main() {
  var country = Country(block_count)
  moves = country.moves(move_count)
  day = country.moves(moves_in_a_day)

  var watch = Stopwatch()
  built = watch.time("build", () => porting.build(country.blocks, moves))
  table = watch.time("open", () => porting.open(built.bytes()))
  folded = watch.time("fold in a day", () => table.fold([], day))
  _ = watch.time("fold it in again", () => folded.fold([], day))
  print_times(watch)
  Console.print("{"image".pad_end(32)} {table.bytes().size.with_commas()} bytes")

  time_table("any number", table, country.numbers(lookup_count))
  time_table("moved numbers", table, moves[..lookup_count].map(move => move.number))
  time_small_table()
  time_crowded_block()
  time_repeated_run()
}
