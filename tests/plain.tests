// A slow, plain version of the package, written from the spec and the format's description. It
// works on numbers as text and on single bits, and calls none of the package's code but `text`.

import crc
import porting { Assignment, Carrier, Move }

pub fn carrier_of(digits: Str, blocks: [Assignment], moves: [Move]) -> Carrier? {
  block = try blocks.first_where(block => {
    (first, last) = (block.first.text(), block.last.text())
    first.size == digits.size and first <= digits <= last
  })

  var carrier = block.carrier, time = u64(0)
  for move in moves {
    if move.time >= time and move.number.text() == digits {
      (carrier, time) = (move.carrier, move.time)
    }
  }

  carrier
}

// Returns the first of a day's moves that's late, for a table of these blocks and moves.
pub fn first_late(day: [Move], blocks: [Assignment], moves: [Move]) -> Move? {
  newest = newest_of(moves)
  for at, move in day {
    is_overtaken = day[..at].any(other => other.number == move.number and other.time > move.time)
      or day[at + 1..].any(other => other.number == move.number and other.time >= move.time)
    if is_overtaken or move.time >= newest { continue }

    carrier = carrier_of(move.number.text(), blocks, moves) else continue
    if carrier != move.carrier { return move }
  }

  none
}

// Returns each block's first key and the carrier of its every number, so they have to be small.
pub fn spelled_out(blocks: [Assignment], moves: [Move]) -> List<(Int, List<Carrier>)> {
  moves_of = moves.group_by(move => move.number.text())
  blocks.sorted_by(block => key_of(block.first.text())).map(block => {
    (first, last) = (key_of(block.first.text()), key_of(block.last.text()))
    carriers = List.filled_by(last - first + 1, offset => {
      digits = "{first + offset}"
      carrier_of(digits[1..], [block], moves_of.get(digits[1..]) else []) else panic("in its block")
    })

    (first, carriers)
  })
}

// Returns what `spelled_out` gives, once each number of the old carrier has the new one.
pub fn merged(
  spelled: [(Int, List<Carrier>)],
  old_carrier: Carrier,
  new_carrier: Carrier,
) -> List<(Int, List<Carrier>)> {
  spelled.map(((first, carriers)) => {
    (first, carriers.map(carrier => if carrier == old_carrier { new_carrier } else { carrier }))
  })
}

pub data Run { first: Text, last: Text, before: Carrier?, after: Carrier? }

// Returns the runs that differ between two tables, as `spelled_out` gives them.
pub fn runs_between(before: [(Int, List<Carrier>)], after: [(Int, List<Carrier>)]) -> List<Run> {
  (was, now) = (by_number(before), by_number(after))
  var runs = List<Run>()
  for digits in Set.of(was.keys() + now.keys()).keys().sorted_by(text => (text.size, text[..])) {
    run = Run { first: digits, last: digits, before: was.get(digits), after: now.get(digits) }
    if run.before == run.after { continue }

    if runs.last() is some(last)
        and last.last.size == digits.size
        and key_of(last.last) + 1 == key_of(digits)
        and (last.before, last.after) == (run.before, run.after) {
      runs[runs.size - 1].last = digits
    } else {
      runs.push(run)
    }
  }

  runs
}

fn by_number(spelled: [(Int, List<Carrier>)]) -> Map<Text, Carrier> {
  var carrier_by_digits = Map<Text, Carrier>()
  for (first, carriers) in spelled {
    for offset, carrier in carriers { carrier_by_digits["{first + offset}"[1..]] = carrier }
  }

  carrier_by_digits
}

fn key_of(digits: Str) -> Int { "1{digits}".to_int() else panic("digits") }

pub fn image_of(blocks: [Assignment], moves: [Move]) -> List<u8> {
  image_of_spelled(spelled_out(blocks, moves), newest_of(moves))
}

// It writes out both forms of each block, to see which is smaller.
pub fn image_of_spelled(spelled: [(Int, List<Carrier>)], newest: u64) -> List<u8> {
  palette = Set.of(spelled.flat_map(block => block.1)).keys().sorted()
  var bodies = List<u8>(), rows = List<[Int; 6]>()
  for (first, carriers) in spelled {
    (default, offsets) = exceptions_of(carriers)
    (list, bitmap) = (list_of(carriers.size, offsets), bitmap_of(carriers.size, offsets))
    is_list = list.size < bitmap.size
    style = if offsets.is_empty() {
      0
    } else if is_list {
      width_of(group_size(carriers.size, offsets.size) - 1)
    } else {
      1
    }

    rows.push([code_of(default, palette), style, first, carriers.size, offsets.size, bodies.size])

    codes = offsets.map(offset => code_of(carriers[offset], palette))
    bodies.extend(packed(codes, width_of(palette.size - 1)) + if is_list { list } else { bitmap })
  }

  widths = below(6).map(field => {
    if field < 2 {
      [2, 1][field]
    } else {
      width_of(rows.map(row => row[field]).max() else 0).ceil_div(8)
    }
  })

  rest = concat([
    packed([spelled.size], 64),
    newest.le_bytes(),
    packed([palette.size], 32),
    packed(widths[2..], 8),
    packed(palette.map(id => Int(id)), 16),
    rows.flat_map(row => below(6).flat_map(field => packed([row[field]], 8 * widths[field]))),
    bodies,
    List.filled(32, u8(0)),
  ])

  concat(["MPN", packed([2], 8), crc.crc32c(0, rest).le_bytes(), rest])
}

pub fn newest_of(moves: [Move]) -> u64 { moves.map(move => move.time).max() else 0 }

// Returns a block's commonest carrier, and the offsets of the numbers that have another.
pub fn exceptions_of(carriers: [Carrier]) -> (Carrier, List<Int>) {
  ids = Set.of(carriers).keys().sorted()
  default = ids.sorted_by(id => -carriers.count(carrier => carrier == id))[0]
  (default, below(carriers.size).filter(offset => carriers[offset] != default))
}

pub fn code_of(carrier: Carrier, palette: [Carrier]) -> Int {
  palette.find(carrier) else panic("in the palette")
}

fn bitmap_of(size: Int, offsets: [Int]) -> List<u8> {
  ranks(offsets, size, 256) + bits_of(size, offsets)
}

pub fn bits_of(size: Int, offsets: [Int]) -> List<u8> {
  members = Set.of(offsets)
  packed(below(size).map(offset => Int(members.has(offset))), 1)
}

fn classic_bucket_size(size: Int, count: Int) -> Int { 2.pow(width_of(size / count) - 1) }

fn group_size(size: Int, count: Int) -> Int { max(16 * classic_bucket_size(size, count), 256) }

fn list_of(size: Int, offsets: [Int]) -> List<u8> {
  if offsets.is_empty() { return [] }
  bucket_size = max(classic_bucket_size(size, offsets.size), 256)
  marked = below(offsets.size).filter(index => index > 0 and index % 512 == 0)
  concat([
    packed(offsets.map(offset => offset % 256), 8),
    ranks(offsets, size, group_size(size, offsets.size)),
    highs_of(size, offsets, bucket_size),
    packed(offsets.map(offset => offset % bucket_size / 256), width_of(bucket_size / 256 - 1)),
    packed(marked.map(index => offsets[index] / bucket_size), 64),
  ])
}

pub fn highs_of(size: Int, offsets: [Int], bucket_size: Int) -> List<u8> {
  var highs = List<Int>()
  for index, offset in offsets {
    highs.grow_to(offset / bucket_size + index, 0)
    highs.push(1)
  }

  highs.grow_to(offsets.size + size.ceil_div(bucket_size), 0)
  packed(highs, 1)
}

fn ranks(offsets: [Int], size: Int, step: Int) -> List<u8> {
  counts =
    below(size.ceil_div(step) + 1).map(group => offsets.count(offset => offset < group * step))
  packed(counts, if offsets.size < 65_536 { 16 } else { 64 })
}

pub fn below(count: Int) -> List<Int> { List.filled_by(count, index => index) }

pub fn width_of(value: Int) -> Int {
  var width = 0
  while 2.pow(width) <= value { width += 1 }
  width
}

pub fn packed(values: [Int], width: Int) -> List<u8> {
  var bytes = List.filled((values.size * width).ceil_div(8), u8(0))
  for bit in 0..values.size * width {
    bytes[bit / 8] |= u8((values[bit / width] >> (bit % width)) & 1) << (bit % 8)
  }

  bytes
}
