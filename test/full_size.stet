// Builds, opens and folds a table of five million moves, and checks it against a plain Map.

import porting { Assignment, Carrier, Move, Number, Table }
import ../bench/country { Country }
import ../bench/stopwatch { Stopwatch }

fn expected_carrier(number: Number, blocks: [Assignment], moved: Map<Number, Carrier>) -> Carrier? {
  if moved.get(number) is some(carrier) { return carrier }
  block = try blocks.get(blocks.partition_point(block => block.first <= number) - 1)
  if number <= block.last { block.carrier } else { none }
}

// The blocks are in order, and the moves are in the order of their times.
fn check_answers(table: Table, blocks: [Assignment], moves: [Move], others: [Number]) {
  var moved = Map<Number, Carrier>()
  for move in moves { moved[move.number] = move.carrier }
  numbers = moved.keys() + others
  for index, answer in table.lookup_all(numbers) {
    number = numbers[index]
    if answer != expected_carrier(number, blocks, moved) or answer != table.lookup(number) {
      panic("{number} has the wrong carrier")
    }
  }
}

fn check_repeating(table: Table, day: [Move]) {
  folded = table.fold([], day)
  if folded.fold([], day).bytes() != folded.bytes() { panic("repeating a day changed the table") }

  var watch = Stopwatch()
  for _ in 0..9 { _ = watch.time("once", () => table.fold([], day)) }
  for _ in 0..9 { _ = watch.time("again", () => folded.fold([], day)) }
  (once, again) = (watch.best("once"), watch.best("again"))
  if again > once * 4 { panic("a day took {once} to fold in, and {again} to repeat") }
}

fn main() {
  var country = Country(block_count: 100_000)
  var moves = country.moves(5_000_000)
  var table = porting.build(country.blocks, moves)
  for _ in 0..3 {
    day = country.moves(50_000)
    table = porting.open(table.bytes()).fold([], day)
    moves.extend(day)
  }

  if table.bytes() != porting.build(country.blocks, moves).bytes() {
    panic("folding and building gave different bytes")
  }

  if table.fold([], moves).bytes() != table.bytes() { panic("old moves changed the table") }
  check_repeating(table, country.moves(100_000))

  others = country.numbers(1_000_000)
  check_answers(table, country.blocks, moves, others)
}
