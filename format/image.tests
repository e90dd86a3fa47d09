import crc
import ./listing { Listing, Tally }
import ./palette { Palette }
import ./recoding
import ./writer { Section }

// `list` is given each block's place, lists its carriers, and returns its first key.
fn image_of(
  block_count: Int,
  palette: Palette,
  newest_move: u64,
  list: fn(Int, edit Listing) -> Int,
) -> Image {
  var section = Section(palette), listing = Listing {}, tally = Tally()
  for index in 0..block_count {
    first_key = list(index, edit listing)
    section.add_carriers(first_key, edit listing, palette, edit tally)
  }

  recoding.without_spare_carriers(writer.join([section], palette, newest_move))
}

test "an image of one block, worked by hand" {
  bytes = image_of(1, Palette([7, 9]), 3, (_, edit listing) => {
    listing = Listing { size: 100, default: 7, offsets: [42], ids: [9] }
    1500
  }).bytes

  expect bytes[..4] == ['M', 'P', 'N', 2] and bytes.load_le32(4) == crc.crc32c(0, bytes[8..])
  expect bytes[8..24] == [1, 0, 0, 0, 0, 0, 0, 0, 3, 0, 0, 0, 0, 0, 0, 0]

  // The palette's size, the widths and the palette. The only body starts at 0, which takes no
  // bytes.
  expect bytes[24..36] == [2, 0, 0, 0, 2, 1, 1, 0, 7, 0, 9, 0]
  expect bytes[36..43] == [0, 0, 10, 0xdc, 0x05, 100, 1]

  // The codes, and the list's tails, ranks and highs.
  expect bytes[43..50] == [1, 42, 0, 0, 1, 0, 0b01]
  expect bytes[50..] == List.filled(32, u8(0))
}

// The far block makes the index coarse, so it counts blocks that start just after the key.
test "a key is found among blocks that the index can't tell apart" {
  keys = [1_000_000_000_000, 1_000_000_000_010, 1_000_000_000_020, 1_999_000_000_000]
  image = image_of(4, Palette([0, 1, 2, 3]), 0, (index, edit listing) => {
    listing.reset(5, u16(index))
    keys[index]
  })

  asked = keys.flat_map(key => List.filled_by(100, at => key + at - 1))
  expected = asked.map(key => keys.find_where(first => first <= key < first + 5).map(at => u16(at)))
  expect image.search.count_through(keys[0], _ => {}) == 3
  expect asked.map(key => image.carrier_of(key)) == expected

  // The key before the first block is no number's.
  expect image.carriers_of(asked[1..].map(key => Number { key })) == expected[1..]
}

test "a key is found only inside a block" (count: u8) {
  carriers = List.filled_by(count, index => u16(index))
  image = image_of(count, Palette(carriers), 0, (index, edit listing) => {
    listing.reset(2, u16(index))
    100 + 3 * index
  })

  expect image.carrier_of(99) is none and image.carrier_of(100 + 3 * Int(count)) is none
  for index in 0..Int(count) {
    expect image.carrier_of(100 + 3 * index) == u16(index)
    expect image.carrier_of(101 + 3 * index) == u16(index)
    expect image.carrier_of(102 + 3 * index) is none
  }
}
