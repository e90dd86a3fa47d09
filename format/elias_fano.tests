import ./bits { offsets_below, padded }

const largest_universe = 1_000_000_000_000_000_000

// Looks for each offset, the ones on either side of it, and both ends of the universe.
fn check_round_trip(universe: Int, offsets: [Int]) {
  if offsets.is_empty() { return }
  shape = Shape(universe, offsets.size)
  var out = List<u8>(), unpacked = List<Int>()
  shape.write(offsets, edit out)
  expect out.size == shape.byte_size()

  bytes = padded(out)
  shape.unpack(bytes, edit unpacked)
  expect unpacked == offsets

  for offset in offsets.flat_map(at => [at - 256, at - 1, at, at + 1]) + [0, universe - 1] {
    if not (0 <= offset < universe) { continue }
    rank = offsets.partition_point(other => other < offset)
    is_found = offsets.get(rank) == offset
    expect shape.search(bytes, offset) == (rank, is_found)
    expect shape.find(bytes, offset) == if is_found { rank } else { none }
  }
}

test "a list, worked by hand" {
  // With nine low bits, these are 0|0|3, 0|1|5 and 3|1|7, in four buckets and one group.
  var out = List<u8>()
  Shape(2048, 3).write([0x003, 0x105, 0x707], edit out)
  expect out == [3, 5, 7, 0, 0, 3, 0, 0b01_0_0_011, 0b110]
}

test "a list finds its offsets and no others" (numbers: List<u64>, last: u16) {
  universe = Int(last) + 1
  check_round_trip(universe, offsets_below(universe, numbers))
}

test "a list in a universe of any size" (numbers: List<u64>, last: u64) {
  universe = Int(last % largest_universe) + 1
  check_round_trip(universe, offsets_below(universe, numbers))
}

test "every set in a small universe" {
  for universe in 1..=8 {
    all = List.filled_by(universe, offset => offset)
    for members in 0..1 << universe {
      check_round_trip(universe, all.filter(offset => (members >> offset) & 1 == 1))
    }
  }
}

test "evenly spread offsets, over many groups of buckets" {
  step = each(1, 2, 7, 1000)
  check_round_trip(500 * step, List.filled_by(500, index => index * step))
}

// This is what a firm does when it takes all its numbers to a new carrier.
test "a run of offsets that crowds a few buckets" {
  universe = each(100_000, largest_universe)
  count = each(1, 32, 33, 55, 56, 57, 256, 257, 512, 513, 600, 1024, 1025, 1600)
  start = each(0, universe / 3, universe - count)
  check_round_trip(universe, List.filled_by(count, index => start + index))
}

test "several runs, with gaps of any size" (runs: List<(u16, u16)>, spare: u32) {
  var offsets = List<Int>(), next = 0
  for (gap, length) in runs.first_items(4) {
    start = next + Int(gap)
    next = start + Int(length) % 700
    for offset in start..next { offsets.push(offset) }
  }

  check_round_trip(next + 1 + Int(spare), offsets)
}

test "a list on both sides of the change to wide ranks" {
  count = each(65_535, 65_536)
  check_round_trip(20 * count, List.filled_by(count, index => 20 * index))
}
