import ../tests/history { Day, invent_days, invent_untidy_days }
import ../tests/large_history { invent_large_days }

// Returns the image's bytes or the refusal, whichever there is.
fn outcome(base: Image, day: Day, grain: Grain) -> (List<u8>, Refused?) {
  (fold(base, day.blocks, day.moves, grain).bytes, none) catch refusal { ([], refusal) }
}

fn check_every_grain(base: Image, day: Day) {
  whole = outcome(base, day, Grain { blocks: 1000, moves: 1_000_000 })
  expect outcome(base, day, Grain { blocks: 1, moves: 1000 }) == whole
  expect outcome(base, day, Grain { blocks: 3, moves: 20 }) == whole
}

test "cutting the work into sections doesn't change the image" (seed: u64) {
  var base = writer.empty()
  for day in invent_days(seed) {
    check_every_grain(base, day)
    base = fold(base, day.blocks, day.moves)
  }
}

test "cutting the work into sections doesn't change which move is late" (seed: u64) {
  var base = writer.empty()
  for day in invent_untidy_days(seed) {
    check_every_grain(base, day)
    base = fold(base, day.blocks, day.moves) catch _ { fold(base, day.blocks, []) }
  }
}

type Way = copied | edited | unpacked | recoded

// Works out how a fold must have written one of the base's blocks.
fn way_written(base: Image, folded: Image, index: Size, moves: [Move]) -> Way {
  before = base.entry(index)
  after = folded.entry(folded.count_below(before.first_key)).header
  if folded.carriers() != base.carriers() { return :recoded }
  if not moves.any(move => 0 <= move.number.key - before.first_key < after.size) { return :copied }
  is_alike = after.style == before.header.style and after.default == before.header.default
  if is_alike { :edited } else { :unpacked }
}

// Without this, a change to the inventor could leave the tests that use it passing, but idle.
test "large histories write both forms of a large block in each of the four ways" {
  set_time_limit(120s)
  var seen = Set<(Way, Bool)>()
  for seed in 0..30 {
    var base = writer.empty()
    for day in invent_large_days(u64(seed)) {
      folded = fold(base, day.blocks, day.moves)
      for index in 0..base.block_count() {
        header = base.entry(index).header
        if header.exception_count < 256 { continue }
        seen.add((way_written(base, folded, index, day.moves), header.style == 1))
      }

      base = folded
    }
  }

  expect seen.size == 2 * Way.all.size
}

fn number_near(offset: u8) -> Number { Number { key: 1000 + Int(offset) } }

test "cutting the work into sections doesn't change which flaw is refused" (
  ranges: List<(u8, u8)>,
  strays: List<u8>,
) {
  blocks = ranges.first_items(5).map(((first, length)) => {
    last = u8(min(Int(first) + length % 16, 255))
    Assignment { first: number_near(first), last: number_near(last), carrier: 1 }
  })

  moves = strays.first_items(2).map(at => Move { number: number_near(at), carrier: 2, time: 1 })
  old_blocks = [u8(0), 4, 100, 104, 200].map(first => {
    Assignment { first: number_near(first), last: number_near(first + 3), carrier: 3 }
  })

  check_every_grain(fold(writer.empty(), old_blocks, []), Day { blocks, moves })
}

test "ties in time, and late moves, are settled across the pieces of a long list" {
  blocks = [Assignment { first: number_near(0), last: number_near(9), carrier: 1 }]
  var moves = List.filled_by(10_000, at => {
    Move { number: number_near(u8(at % 10)), carrier: u16(at), time: if at == 3 { 6 } else { 5 } }
  })

  built = fold(writer.empty(), blocks, moves)
  expect built.carrier_of(1003) == 3 and built.carrier_of(1004) == 9994 and built.newest_move() == 6

  // Each number's last move decides, and only 1003 was given another carrier by the build.
  moves[3].time = 5
  backward = Assignment { first: number_near(21), last: number_near(20), carrier: 1 }
  expect fold(built, each([], [backward]), moves) fails :late(named) and named == moves[9993]

  // Now a move in the first piece decides instead, and it's no older than the table's newest.
  moves[3].time = 6
  expect fold(built, [], moves).bytes == built.bytes
}
