// A slow, plain writer of version 1 of the image, for the tests that such an image still opens.

import crc
import porting { Assignment, Carrier, Move }
import ./plain { below, packed, width_of }

pub fn image_of(blocks: [Assignment], moves: [Move]) -> List<u8> {
  var bodies = List<u8>(), entries = List<u8>()
  for (first, carriers) in plain.spelled_out(blocks, moves) {
    (entry, body) = block_of(carriers, start: 24 + bodies.size)
    entries.extend(packed([first], 64) + entry)
    bodies.extend(body)
  }

  rest = concat([packed([blocks.size], 64), plain.newest_of(moves).le_bytes(), bodies, entries])
  concat(["MPN", packed([1], 8), crc.crc32c(0, rest).le_bytes(), rest])
}

// Returns a block's entry, less its key, and its body. It writes out both forms, to see which is
// smaller.
fn block_of(carriers: [Carrier], start: Int) -> (List<u8>, List<u8>) {
  (default, offsets) = plain.exceptions_of(carriers)
  palette = Set.of(carriers).keys().sorted().filter(id => id != default)
  codes = offsets.map(offset => plain.code_of(carriers[offset], palette))

  (list, bitmap) = (list_of(carriers.size, offsets), bitmap_of(carriers.size, offsets))
  is_list = list.size < bitmap.size
  entry = concat([
    packed([carriers.size], 64),
    packed([start], 48),
    packed([Int(default)], 16),
    packed([offsets.size], 40),
    packed([if is_list { 0 } else { 1 }], 8),
    packed([palette.size], 16),
  ])

  body = concat([
    packed(palette.map(id => Int(id)), 16),
    if is_list { list } else { bitmap },
    packed(codes, width_of(palette.size - 1)),
  ])

  (entry, body)
}

fn bitmap_of(size: Int, offsets: [Int]) -> List<u8> {
  ranks(offsets, size, 256) + plain.bits_of(size, offsets)
}

fn list_of(size: Int, offsets: [Int]) -> List<u8> {
  if offsets.is_empty() { return [] }
  low_width = width_of(size / offsets.size) - 1
  bucket_size = 2.pow(low_width)
  lows = offsets.map(offset => offset % bucket_size)
  marked = below(offsets.size).filter(index => index > 0 and index % 256 == 0)
  concat([
    ranks(offsets, size, 64 * bucket_size),
    plain.highs_of(size, offsets, bucket_size),
    packed(lows, low_width),
    packed(marked.map(index => offsets[index] / bucket_size), width_of(size.ceil_div(bucket_size))),
  ])
}

fn ranks(offsets: [Int], size: Int, step: Int) -> List<u8> {
  counts = below(size.ceil_div(step)).map(group => offsets.count(offset => offset < group * step))
  packed(counts, width_of(offsets.size))
}
