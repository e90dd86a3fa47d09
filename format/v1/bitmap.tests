import ../bits { offsets_below, padded }

fn check_round_trip(universe: Int, offsets: [Int]) {
  shape = Shape { universe, count: offsets.size }
  var out = List<u8>(), unpacked = List<Int>()
  shape.write(offsets, edit out)
  expect out.size == shape.byte_size()

  bytes = padded(out)
  shape.unpack(bytes, edit unpacked)
  expect unpacked == offsets
}

test "a bitmap, worked by hand" {
  var out = List<u8>()
  Shape { universe: 10, count: 3 }.write([0, 2, 9], edit out)
  expect out == [0, 0b101, 0b10]
}

test "a bitmap keeps its offsets" (numbers: List<u64>, last: u8) {
  universe = 3 * Int(last) + 1
  check_round_trip(universe, offsets_below(universe, numbers))
}

test "dense bitmaps that end at the edge of a word or a group" {
  universe = each(1, 63, 64, 65, 255, 256, 257, 512, 700)
  step = each(1, 3)
  check_round_trip(universe, List.filled_by(universe.ceil_div(step), index => index * step))
}
