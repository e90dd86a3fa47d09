import porting { Assignment, Carrier, Move, Number, Run, Table }
import ./plain_v1

pub fn block(first: Str, last: Str, carrier: Carrier) -> Assignment {
  Assignment { first: Number.parse(first), last: Number.parse(last), carrier }
}

pub fn move(digits: Str, carrier: Carrier, time: u64) -> Move {
  Move { number: Number.parse(digits), carrier, time }
}

pub fn run(first: Str, last: Str, before: Carrier?, after: Carrier?) -> Run {
  Run { first: Number.parse(first), last: Number.parse(last), before, after }
}

pub fn ask(table: Table, digits: Str) -> Carrier? { table.lookup(Number.parse(digits)) }

pub type Version = one | two

pub fn image_in(version: Version, blocks: [Assignment], moves: [Move]) -> List<u8> {
  match version {
    :one => plain_v1.image_of(blocks, moves)
    :two => porting.build(blocks, moves).bytes()
  }
}

// Has a block with no exceptions, a list and a bitmap, and in version 1, palettes of two sizes.
pub fn sample_image(version: Version) -> List<u8> {
  image_in(
    version,
    [block("00", "09", 1), block("100", "199", 2), block("200", "215", 3)],
    [
      move("107", 4, time: 1),
      move("108", 5, time: 1),
      move("190", 6, time: 1),
      move("200", 1, time: 2),
      move("203", 2, time: 2),
      move("204", 2, time: 2),
      move("215", 1, time: 3),
    ],
  )
}

// One block of four-digit numbers with one move, for cases that are worked by hand.
pub fn short_table() -> Table {
  porting.build([block("0000", "0999", 1)], [move("0123", 2, time: 100)])
}

// The table that the tests of old moves, the time limit, changes and patches start from.
pub fn first_blocks() -> List<Assignment> { [block("07700900000", "07700900999", 1)] }

pub fn first_moves() -> List<Move> {
  [move("07700900123", 2, time: 100), move("07700900456", 3, time: 200)]
}

pub fn first_table() -> Table { porting.build(first_blocks(), first_moves()) }

// These are rebuilds of that table, each with a change that a fold can't make.

pub fn with_straggler() -> Table {
  porting.build(first_blocks(), first_moves() + [move("07700900123", 7, time: 150)])
}

pub fn reassigned() -> Table {
  porting.build([block("07700900000", "07700900999", 3)], first_moves())
}

pub fn partly_withdrawn() -> Table {
  blocks = [block("07700900000", "07700900299", 1), block("7700900000", "7700900999", 4)]
  porting.build(blocks, first_moves()[..1])
}

pub fn split() -> Table {
  blocks = [block("07700900000", "07700900499", 1), block("07700900500", "07700900999", 1)]
  porting.build(blocks, first_moves())
}

pub fn with_short_numbers() -> Table {
  porting.build([block("90", "99", 1), block("000", "004", 1), block("005", "009", 1)], [])
}

pub fn with_vast_block(carrier: Carrier) -> Table {
  moves = [move("000000000000000005", 2, time: 100)]
  porting.build([block("0".repeat(18), "9".repeat(18), carrier)], moves)
}
