import ../bits { offsets_below, padded }

const largest_universe = 1_000_000_000_000_000_000

fn check_round_trip(universe: Int, offsets: [Int]) {
  shape = Shape(universe, offsets.size)
  var out = List<u8>(), unpacked = List<Int>()
  shape.write(offsets, edit out)
  expect out.size == shape.byte_size()

  bytes = padded(out)
  shape.unpack(bytes, edit unpacked)
  expect unpacked == offsets
}

test "a list, worked by hand" {
  // With three low bits, these are 0|011, 0|101 and 3|110, in four buckets.
  var out = List<u8>()
  Shape(32, 3).write([3, 5, 30], edit out)
  expect out == [0, 0b01_0_0_011, 0b10_101_011, 0b1]
}

test "a list keeps its offsets" (numbers: List<u64>, last: u16) {
  universe = Int(last) + 1
  check_round_trip(universe, offsets_below(universe, numbers))
}

test "a list in a universe of any size" (numbers: List<u64>, last: u64) {
  universe = Int(last % largest_universe) + 1
  check_round_trip(universe, offsets_below(universe, numbers))
}

test "every set in a small universe" {
  for universe in 1..=8 {
    all = List.filled_by(universe, offset => offset)
    for members in 0..1 << universe {
      check_round_trip(universe, all.filter(offset => (members >> offset) & 1 == 1))
    }
  }
}

test "evenly spread offsets, over many groups of buckets" {
  step = each(1, 2, 7, 1000)
  check_round_trip(500 * step, List.filled_by(500, index => index * step))
}

// This is what a firm does when it takes all its numbers to a new carrier.
test "a run of offsets that crowds a few buckets" {
  universe = each(100_000, largest_universe)
  count = each(1, 55, 56, 57, 256, 257, 273, 274, 336, 337, 512, 513, 600, 1500)
  start = each(0, universe / 3, universe - count)
  check_round_trip(universe, List.filled_by(count, index => start + index))
}

test "several runs, with gaps of any size" (runs: List<(u16, u16)>, spare: u32) {
  var offsets = List<Int>(), next = 0
  for (gap, length) in runs.first_items(4) {
    start = next + Int(gap)
    next = start + Int(length) % 700
    for offset in start..next { offsets.push(offset) }
  }

  check_round_trip(next + 1 + Int(spare), offsets)
}
