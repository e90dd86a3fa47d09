test "an image of one block, worked by hand" {
  var writer = Writer(), listing = Listing { size: 100, default: 7, offsets: [42], carriers: [9] }
  writer.add(1500, edit listing)
  bytes = writer.finish(newest_move: 3).bytes
  expect bytes[..4] == ['M', 'P', 'N', 1] and bytes.load_le32(4) == crc.crc32c(0, bytes[8..])
  expect bytes[8..24] == [1, 0, 0, 0, 0, 0, 0, 0, 3, 0, 0, 0, 0, 0, 0, 0]

  // The palette, and the list's ranks, highs and lows. With one carrier, the codes take no bits.
  expect bytes[24..29] == [9, 0, 0, 0b001, 42]
  expect bytes[29..37] == u64(1500).le_bytes()
  expect bytes[37..53] == [100, 0, 0, 0, 0, 0, 0, 0, 24, 0, 0, 0, 0, 0, 7, 0]
  expect bytes[53..] == [1, 0, 0, 0, 0, 0, 1, 0]
}

test "a key is found only inside a block" (count: u8) {
  var writer = Writer()
  for index in 0..Int(count) {
    var listing = Listing { size: 2, default: u16(index) }
    writer.add(100 + 3 * index, edit listing)
  }

  image = writer.finish(newest_move: 0)
  expect image.carrier_of(99) is none and image.carrier_of(100 + 3 * Int(count)) is none
  for index in 0..Int(count) {
    expect image.carrier_of(100 + 3 * index) == u16(index)
    expect image.carrier_of(101 + 3 * index) == u16(index)
    expect image.carrier_of(102 + 3 * index) is none
  }
}
