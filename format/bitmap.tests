import ./bits { offsets_below, padded }
import ../tests/tampering { with_bit_flipped }

fn check_round_trip(universe: Int, offsets: [Int]) {
  shape = Shape { universe, count: offsets.size }
  var out = List<u8>(), unpacked = List<Int>()
  shape.write(offsets, edit out)
  expect out.size == shape.byte_size()

  bytes = padded(out)
  shape.unpack(Sound { image: bytes }, edit unpacked)
  expect unpacked == offsets and shape.is_sound(bytes)
  for offset in 0..universe {
    expect shape.find(Sound { image: bytes }, offset) == offsets.find(offset)
  }
}

test "a bitmap, worked by hand" {
  var out = List<u8>()
  Shape { universe: 10, count: 3 }.write([0, 2, 9], edit out)
  expect out == [0, 0, 3, 0, 0b101, 0b10]
}

test "a bitmap finds its offsets and no others" (numbers: List<u64>, last: u8) {
  universe = 3 * Int(last) + 1
  check_round_trip(universe, offsets_below(universe, numbers))
}

test "dense bitmaps that end at the edge of a word or a group" {
  universe = each(1, 63, 64, 65, 255, 256, 257, 512, 700)
  step = each(1, 3)
  check_round_trip(universe, List.filled_by(universe.ceil_div(step), index => index * step))
}

test "a bitmap on both sides of the change to wide ranks" {
  count = each(65_535, 65_536)
  var out = List<u8>()
  shape = Shape { universe: 2 * count, count }
  shape.write(List.filled_by(count, index => 2 * index), edit out)
  expect out.size == shape.byte_size()

  bytes = padded(out)
  for rank in [0, 127, 128, count - 1] {
    expect shape.find(Sound { image: bytes }, 2 * rank) == rank
      and shape.find(Sound { image: bytes }, 2 * rank + 1) is none
  }
}

test "a bitmap with any one bit flipped isn't sound" {
  universe = each(5, 256, 601)
  shape = Shape { universe, count: universe.ceil_div(3) }
  var out = List<u8>()
  shape.write(List.filled_by(shape.count, index => 3 * index), edit out)
  for bit in 0..8 * out.size {
    expect not shape.is_sound(with_bit_flipped(padded(out), bit))
  }
}
