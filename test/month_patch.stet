// Patches the table of bench/month.stet by a day. It prints the patch's size and each call's time,
// and checks that none takes longer than building the table.

import porting { Assignment, Carrier, Move, Table }
import ../bench/nation { Nation }

const max_patch_size = 500_000

// No invented block or move has these.
const leaver: Carrier = 1000
const newcomer: Carrier = 65_535

data Input { blocks: List<Assignment>, moves: List<Move> }

type Stopwatch { best: Map<Text, Duration> = Map() }

fn Stopwatch.time<T: Owned, E>(edit self, name: Str, work: fn() -> T fails E) -> T fails E {
  start = Clock.monotonic()
  answer = work()
  edit best = @best.get_or_insert(name, 1h)
  best = min(best, Clock.monotonic() - start)
  answer
}

// The calls take turns, and each counts its best time, since the machine may be busy.
fn check_day(name: Str, first: Input, before: Table, day: Input) {
  after = before.fold(day.blocks, day.moves)
  var watch = Stopwatch {}, size = 0
  for _ in 0..4 {
    _ = watch.time("build", () => porting.build(first.blocks, first.moves))
    patch = watch.time("patch_to", () => before.patch_to(after))
    patched = watch.time("apply", () => before.apply(patch))
    _ = watch.time("changes_to", () => before.changes_to(after))
    if patched.bytes() != after.bytes() { panic("the patch gave other bytes") }
    size = patch.size
  }

  Console.print("{name}: {size.with_commas()} bytes")
  for call, time in watch.best { Console.print("  {call.pad_end(12)} {time.ms()} ms") }
  if size > max_patch_size { panic("the patch is too large") }
  if watch.best.any((_, time) => time > watch.best["build"]) { panic("a build is quicker") }
}

// Returns moves of a block's first `count` numbers to one other carrier.
fn raid_on(block: Assignment, count: Int, time: u64) -> List<Move> {
  List.filled_by(count, steps => {
    number = block.first.plus(steps) else panic("it's in the block")
    Move { number, carrier: block.carrier ^ 1, time }
  })
}

fn main() {
  var nation = Nation()
  first = Input { blocks: nation.new_blocks(200_000), moves: nation.moves(20_000_000) }
  table = porting.build(first.blocks, first.moves)
  time = table.newest_move_time()
  day = Input { blocks: nation.new_blocks(20), moves: nation.moves(100_000) }
  check_day("A day", first, table, day)

  to_newcomer = Input { ..day, moves: day.moves.map(move => Move { ..move, carrier: newcomer }) }
  check_day("With a new carrier", first, table, to_newcomer)

  with_leaver = table.fold([], [Move { ..day.moves[0], carrier: leaver, time }])
  check_day("With a carrier that comes and one that goes", first, with_leaver, to_newcomer)

  large = first.blocks.first_where(block => block.first.plus(999_999) == block.last)
    else panic("a few blocks have a million numbers")
  raid = raid_on(large, 505_000, time)
  takeover = Input { ..day, moves: raid[485_000..] + day.moves[..80_000] }
  check_day("With a new default in a large block", first, table.fold([], raid[..485_000]), takeover)
}
