// A slow, plain version of the package, written from the spec and the format's description. It
// works on numbers as text and on single bits, and calls none of the package's code but `text`.

import crc
import porting { Assignment, Carrier, Move }

pub fn carrier_of(digits: Str, blocks: [Assignment], moves: [Move]) -> Carrier? {
  block = try blocks.first_where(block => {
    (first, last) = (block.first.text(), block.last.text())
    first.size == digits.size and first <= digits <= last
  })

  var carrier = block.carrier, time = u64(0)
  for move in moves {
    if move.time >= time and move.number.text() == digits {
      (carrier, time) = (move.carrier, move.time)
    }
  }

  carrier
}

// Lists every number of every block, so the blocks have to be small.
pub fn image_of(blocks: [Assignment], moves: [Move]) -> List<u8> {
  moves_of = moves.group_by(move => move.number.text())
  var bodies = List<u8>(), entries = List<u8>()
  for block in blocks.sorted_by(block => key_of(block.first.text())) {
    (first, last) = (key_of(block.first.text()), key_of(block.last.text()))
    carriers = List.filled_by(last - first + 1, offset => {
      digits = "{first + offset}"
      carrier_of(digits[1..], [block], moves_of.get(digits[1..]) else []) else panic("in its block")
    })

    (entry, body) = block_of(carriers, start: 24 + bodies.size)
    entries.extend(packed([first], 64) + entry)
    bodies.extend(body)
  }

  newest = moves.map(move => move.time).max() else 0
  rest = concat([packed([blocks.size], 64), newest.le_bytes(), bodies, entries])
  concat(["MPN", packed([1], 8), crc.crc32c(0, rest).le_bytes(), rest])
}

fn key_of(digits: Str) -> Int { "1{digits}".to_int() else panic("digits") }

// Returns a block's entry, less its key, and its body. It writes out both forms, to see which is
// smaller.
fn block_of(carriers: [Carrier], start: Int) -> (List<u8>, List<u8>) {
  ids = Set.of(carriers).keys().sorted()
  default = ids.sorted_by(id => -carriers.count(carrier => carrier == id))[0]
  palette = ids.filter(id => id != default)
  offsets = below(carriers.size).filter(offset => carriers[offset] != default)
  codes = offsets.map(offset => palette.find(carriers[offset]) else panic("in the palette"))

  (list, bitmap) = (list_of(carriers.size, offsets), bitmap_of(carriers.size, offsets))
  is_list = list.size < bitmap.size
  entry = concat([
    packed([carriers.size], 64),
    packed([start], 48),
    packed([Int(default)], 16),
    packed([offsets.size], 40),
    packed([if is_list { 0 } else { 1 }], 8),
    packed([palette.size], 16),
  ])

  body = concat([
    packed(palette.map(id => Int(id)), 16),
    if is_list { list } else { bitmap },
    packed(codes, width_of(palette.size - 1)),
  ])

  (entry, body)
}

fn bitmap_of(size: Int, offsets: [Int]) -> List<u8> {
  members = Set.of(offsets)
  ranks(offsets, size, 256) + packed(below(size).map(offset => Int(members.has(offset))), 1)
}

fn list_of(size: Int, offsets: [Int]) -> List<u8> {
  if offsets.is_empty() { return [] }
  low_width = width_of(size / offsets.size) - 1
  bucket_size = 2.pow(low_width)
  var highs = List<Int>()
  for index, offset in offsets {
    highs.grow_to(offset / bucket_size + index, 0)
    highs.push(1)
  }

  highs.grow_to(offsets.size + size.ceil_div(bucket_size), 0)
  lows = offsets.map(offset => offset % bucket_size)
  marked = below(offsets.size).filter(index => index > 0 and index % 256 == 0)
  concat([
    ranks(offsets, size, 64 * bucket_size),
    packed(highs, 1),
    packed(lows, low_width),
    packed(marked.map(index => offsets[index] / bucket_size), width_of(size.ceil_div(bucket_size))),
  ])
}

fn ranks(offsets: [Int], size: Int, step: Int) -> List<u8> {
  counts = below(size.ceil_div(step)).map(group => offsets.count(offset => offset < group * step))
  packed(counts, width_of(offsets.size))
}

fn below(count: Int) -> List<Int> { List.filled_by(count, index => index) }

fn width_of(value: Int) -> Int {
  var width = 0
  while 2.pow(width) <= value { width += 1 }
  width
}

fn packed(values: [Int], width: Int) -> List<u8> {
  var bytes = List.filled((values.size * width).ceil_div(8), u8(0))
  for bit in 0..values.size * width {
    bytes[bit / 8] |= u8((values[bit / width] >> (bit % width)) & 1) << (bit % 8)
  }

  bytes
}
