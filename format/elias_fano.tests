import ./bits { offsets_below, padded }
import ../tests/tampering { with_bit_flipped }

const largest_universe = 1_000_000_000_000_000_000

// Looks for each offset, the ones on either side of it, and both ends of the universe.
fn check_round_trip(universe: Int, offsets: [Int]) {
  if offsets.is_empty() { return }
  shape = Shape(universe, offsets.size)
  var out = List<u8>(), unpacked = List<Int>()
  shape.write(offsets, edit out)
  expect out.size == shape.byte_size()

  bytes = padded(out)
  list = Sound { image: bytes }
  shape.unpack(list, edit unpacked)
  expect unpacked == offsets

  var starts = List<Int>()
  expect shape.is_sound(bytes, edit starts)

  for offset in offsets.flat_map(at => [at - 256, at - 1, at, at + 1]) + [0, universe - 1] {
    if not (0 <= offset < universe) { continue }
    rank = offsets.partition_point(other => other < offset)
    is_found = offsets.get(rank) == offset
    expect shape.search(list, offset) == (rank, is_found)
    expect shape.find(list, offset) == if is_found { rank } else { none }
  }
}

test "a list, worked by hand" {
  // With nine low bits, these are 0|0|3, 0|1|5 and 3|1|7, in four buckets and one group.
  var out = List<u8>()
  Shape(2048, 3).write([0x003, 0x105, 0x707], edit out)
  expect out == [3, 5, 7, 0, 0, 3, 0, 0b01_0_0_011, 0b110]
}

test "a list finds its offsets and no others" (numbers: List<u64>, last: u16) {
  universe = Int(last) + 1
  check_round_trip(universe, offsets_below(universe, numbers))
}

test "a list in a universe of any size" (numbers: List<u64>, last: u64) {
  universe = Int(last % largest_universe) + 1
  check_round_trip(universe, offsets_below(universe, numbers))
}

test "every set in a small universe" {
  for universe in 1..=8 {
    all = List.filled_by(universe, offset => offset)
    for members in 0..1 << universe {
      check_round_trip(universe, all.filter(offset => (members >> offset) & 1 == 1))
    }
  }
}

test "evenly spread offsets, over many groups of buckets" {
  step = each(1, 2, 7, 1000)
  check_round_trip(500 * step, List.filled_by(500, index => index * step))
}

// This is what a firm does when it takes all its numbers to a new carrier.
test "a run of offsets that crowds a few buckets" {
  universe = each(100_000, largest_universe)
  count = each(1, 32, 33, 55, 56, 57, 256, 257, 512, 513, 600, 1024, 1025, 1600)
  start = each(0, universe / 3, universe - count)
  check_round_trip(universe, List.filled_by(count, index => start + index))
}

test "several runs, with gaps of any size" (runs: List<(u16, u16)>, spare: u32) {
  var offsets = List<Int>(), next = 0
  for (gap, length) in runs.first_items(4) {
    start = next + Int(gap)
    next = start + Int(length) % 700
    for offset in start..next { offsets.push(offset) }
  }

  check_round_trip(next + 1 + Int(spare), offsets)
}

test "a list on both sides of the change to wide ranks" {
  count = each(65_535, 65_536)
  check_round_trip(20 * count, List.filled_by(count, index => 20 * index))
}

fn plain_bit(bytes: [u8], place: Int) -> Int { Int(bytes[place / 8] >> (place % 8)) & 1 }

fn plain_low(shape: Shape, bytes: [u8], index: Int) -> Int {
  var low = Int(bytes[index])
  for bit in 0..shape.mid_width() {
    low |= plain_bit(bytes, 8 * shape.mids_start() + index * shape.mid_width() + bit) << (8 + bit)
  }

  low
}

// The plain check: read the bytes one bit at a time, and see if writing that gives them back.
fn is_written_again(shape: Shape, bytes: [u8]) -> Bool {
  var offsets = List<Int>()
  for place in 0..shape.count + shape.bucket_count() {
    if plain_bit(bytes, 8 * shape.highs_start() + place) == 0 { continue }
    if offsets.size == shape.count { return false }
    offset = ((place - offsets.size) << shape.low_width()) | plain_low(shape, bytes, offsets.size)
    if offset <= (offsets.last() else -1) or offset >= shape.universe { return false }
    offsets.push(offset)
  }

  if offsets.size < shape.count { return false }
  var again = List<u8>()
  shape.write(offsets, edit again)
  bytes.starts_with(again)
}

fn check_forgery(shape: Shape, written: [u8], flips: [Int]) {
  var bytes = padded(written), starts = List<Int>()
  for bit in flips { bytes = with_bit_flipped(bytes, bit) }
  expect shape.is_sound(bytes, edit starts) == is_written_again(shape, bytes)
}

// Flipping two bits in a row moves an offset to the next bucket.
test "a list with flipped bits is sound only if it could have been written" {
  (universe, count) = each((1000, 40), (3000, 35), (5000, 7), (6000, 513))
  offsets = offsets_below(universe, List.filled_by(count, at => u64(at * 4099 % universe)))
  shape = Shape(universe, count)
  var out = List<u8>()
  shape.write(offsets, edit out)
  for bit in max(0, 8 * (count - 40))..8 * out.size {
    check_forgery(shape, out, [bit])
    if count < 100 { check_forgery(shape, out, [bit, bit + 1]) }
  }
}

test "any list, with any bits flipped, is sound only if it could have been written" (
  numbers: List<u64>,
  last: u16,
  flips: List<u16>,
) {
  universe = Int(last) + 1
  offsets = offsets_below(universe, numbers + [0])
  shape = Shape(universe, offsets.size)
  var out = List<u8>()
  shape.write(offsets, edit out)
  check_forgery(shape, out, flips.first_items(2).map(bit => Int(bit) % (8 * out.size)))
}
