// Patches the table of bench/month.stet by a day, and merges its carriers. It prints each patch's
// size and each call's time, and checks those against the time that building the table takes.

import porting { Assignment, Carrier, Move, Table }
import ../bench/counting { further_on }
import ../bench/nation { Nation }
import ../bench/stopwatch { Stopwatch }

const max_patch_size = 500_000

// No invented block or move has these.
const leaver: Carrier = 1000
const newcomer: Carrier = 65_535

data Input { blocks: List<Assignment>, moves: List<Move> }

// Prints each call's best time, and returns the longest of those.
fn report(watch: Stopwatch) -> Duration {
  var slowest = 0s
  for call in watch.names() {
    Console.print("  {call.pad_end(12)} {watch.best(call).ms()} ms")
    slowest = max(slowest, watch.best(call))
  }

  slowest
}

// The calls take turns, so that a busy moment doesn't slow just one of them.
fn check_day(name: Str, first: Input, before: Table, day: Input) {
  after = before.fold(day.blocks, day.moves)
  var watch = Stopwatch(), size = 0
  for _ in 0..4 {
    _ = watch.time("build", () => porting.build(first.blocks, first.moves))
    patch = watch.time("patch_to", () => before.patch_to(after))
    patched = watch.time("apply", () => before.apply(patch))
    _ = watch.time("changes_to", () => before.changes_to(after))
    if patched.bytes() != after.bytes() { panic("the patch gave other bytes") }
    size = patch.size
  }

  Console.print("{name}: {size.with_commas()} bytes")
  slowest = report(watch)
  if size > max_patch_size { panic("the patch is too large") }
  if slowest > watch.best("build") { panic("a build is quicker") }
}

// Returns moves of a block's first `count` numbers to one other carrier.
fn raid_on(block: Assignment, count: Int, time: u64) -> List<Move> {
  List.filled_by(count, steps => {
    Move { number: further_on(block.first, steps), carrier: block.carrier ^ 1, time }
  })
}

// Carrier 0 has the most numbers, and 39 has the fewest.
const merges: List<(Carrier, Carrier)> = [(0, 1), (0, newcomer), (39, 0)]

fn check_merges(first: Input, table: Table) {
  var watch = Stopwatch()
  for _ in 0..3 {
    _ = watch.time("build", () => porting.build(first.blocks, first.moves))
    for (old_id, new_id) in merges {
      _ = watch.time("{old_id} into {new_id}", () => table.merge(old_id, new_id))
    }
  }

  Console.print("Merges:")
  slowest = report(watch)
  if slowest > watch.best("build") * 3 { panic("three builds are quicker") }
}

fn check_merged_bytes(take first: Input, table: Table, old_id: Carrier, new_id: Carrier) {
  var edited = first
  for edit block in edited.blocks {
    if block.carrier == old_id { block.carrier = new_id }
  }

  for edit move in edited.moves {
    if move.carrier == old_id { move.carrier = new_id }
  }

  if table.merge(old_id, new_id).bytes() != porting.build(edited.blocks, edited.moves).bytes() {
    panic("merging and building from the edited history gave different bytes")
  }
}

fn main() {
  var nation = Nation()
  first = Input { blocks: nation.new_blocks(200_000), moves: nation.moves(20_000_000) }
  table = porting.build(first.blocks, first.moves)
  time = table.newest_move_time()
  day = Input { blocks: nation.new_blocks(20), moves: nation.moves(100_000) }
  check_day("A day", first, table, day)

  to_newcomer = Input { ..day, moves: day.moves.map(move => Move { ..move, carrier: newcomer }) }
  check_day("With a new carrier", first, table, to_newcomer)

  with_leaver = table.fold([], [Move { ..day.moves[0], carrier: leaver, time }])
  check_day("With a carrier that comes and one that goes", first, with_leaver, to_newcomer)

  large = first.blocks.first_where(block => block.first.plus(999_999) == block.last)
    else panic("a few blocks have a million numbers")
  raid = raid_on(large, 505_000, time)
  takeover = Input { ..day, moves: raid[485_000..] + day.moves[..80_000] }
  check_day("With a new default in a large block", first, table.fold([], raid[..485_000]), takeover)

  check_merges(first, table)
  check_merged_bytes(first, table, 0, 1)
}
