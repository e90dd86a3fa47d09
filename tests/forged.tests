// Images that were changed on purpose, with their checksums mended. None may cause a panic, and one
// is only accepted if a build would make the same bytes.

import porting { Assignment, Move, Number, Table, build, open }
import ./helpers { Version, ask, block, image_in, move, sample_image }
import ./plain_v1
import ./tampering { with_bit_flipped, with_checksum_mended }
import ../bench/counting { further_on }

// `open` checks an image's blocks in runs, and this many take several.
const block_count = 1030

// The blocks touch, and take turns to have no exceptions, a bitmap and a list.
fn many_blocks() -> (List<Assignment>, List<Move>) {
  var blocks = List<Assignment>(), moves = List<Move>(), next = 0
  for index in 0..block_count {
    size = [2, 8, 40][index % 3]
    blocks.push(block(next.zero_pad(5), (next + size - 1).zero_pad(5), u16(index % 5)))
    for at in 1..=index % 3 {
      moves.push(move((next + 3 * at).zero_pad(5), u16((index + at) % 5), time: 1))
    }

    next += size
  }

  (blocks, moves)
}

data Entry { at: Int, first_key: Int, size: Int, body_at: Int }

// Reads an entry of version 2 as format/layout.stet describes it, without the package's code.
fn entry_of(bytes: [u8], index: Int) -> Entry {
  widths = bytes[28..32].map(width => Int(width))
  (entries_at, entry_size) = (32 + 2 * Int(bytes.load_le32(24)), 3 + widths.sum())
  at = entries_at + index * entry_size
  fields = List.filled_by(4, field => {
    var value = 0
    for byte in reverse bytes[at + 3 + widths[..field].sum()..][..widths[field]] {
      value = 256 * value + Int(byte)
    }

    value
  })

  bodies_at = entries_at + Int(bytes.load_le64(8)) * entry_size
  Entry { at, first_key: fields[0], size: fields[1], body_at: bodies_at + fields[3] }
}

// Returns the image that a build makes from the table's own blocks and answers.
fn built_again(table: Table) -> List<u8> {
  (bytes, time) = (table.bytes(), table.newest_move_time())
  var blocks = List<Assignment>(), moves = List<Move>()
  for index in 0..Int(bytes.load_le64(8)) {
    entry = entry_of(bytes, index)
    first = Number.parse("{entry.first_key}"[1..])
    usual = table.lookup(first) else panic("it's in a block")
    blocks.push(Assignment { first, last: further_on(first, entry.size - 1), carrier: usual })
    for steps in 0..entry.size {
      number = further_on(first, steps)
      carrier = table.lookup(number) else panic("it's in a block")
      if steps == 0 or carrier != usual { moves.push(Move { number, carrier, time }) }
    }
  }

  build(blocks, moves).bytes()
}

fn opened_forgery(take bytes: List<u8>) -> Table? {
  open(with_checksum_mended(bytes)) catch e {
    expect e is :malformed
    none
  }
}

fn opened_with_flip(bytes: [u8], bit: Int) -> Table? {
  opened_forgery(with_bit_flipped(bytes, bit))
}

test "any bit is checked in the blocks where one run of checks ends and the next starts" {
  set_time_limit(120s)
  (blocks, moves) = many_blocks()
  bytes = build(blocks, moves).bytes().list()
  index = each(511, 512, 1023, 1024, block_count - 2)
  (entry, next) = (entry_of(bytes, index), entry_of(bytes, index + 1))
  (start, end) = each((entry.at, next.at), (entry.body_at, next.body_at))
  for bit in 8 * start..8 * end {
    if opened_with_flip(bytes, bit) is some(table) { expect table.bytes() == built_again(table) }
  }
}

test "no block goes unchecked" {
  set_time_limit(120s)
  (blocks, moves) = many_blocks()
  bytes = build(blocks, moves).bytes().list()
  expect open(bytes).bytes() == bytes

  // This bit of an entry gives its block the wrong style.
  for index in 0..block_count {
    expect opened_with_flip(bytes, 8 * (entry_of(bytes, index).at + 2)) is none
  }
}

test "no block of version 1 goes unchecked where two runs of checks meet" {
  set_time_limit(120s)
  (blocks, moves) = many_blocks()
  bytes = plain_v1.image_of(blocks, moves)
  expect open(bytes).bytes() == build(blocks, moves).bytes()

  // This changes the rank at the start of a body, after its palette, which has to be 0.
  for index in [1, 1021, 1022, 1024, 1025, 1028] {
    entry = bytes[bytes.size - 32 * (block_count - index)..]
    rank_at = Int(entry.load_le32(16)) + 2 * Int(entry.load_le16(30))
    expect opened_with_flip(bytes, 8 * rank_at) is none
  }
}

test "a small image with any bit flipped is only accepted if a build could have made it" {
  (blocks, moves) = many_blocks()
  count = each(0, 1, 3)
  (some_blocks, some_moves) = (blocks[..count], moves[..count / 3 * 3])
  bytes =
    each(build(some_blocks, some_moves).bytes().list(), plain_v1.image_of(some_blocks, some_moves))
  for bit in 64..8 * bytes.size {
    if opened_with_flip(bytes, bit) is some(table) { expect table.bytes() == built_again(table) }
  }
}

// A forged image may be a true image of other data. If so, it has to be safe to use.
fn check_forgery(take bytes: List<u8>) {
  table = opened_forgery(bytes) else return
  for value in 0..300 { _ = ask(table, value.zero_pad(3)) }
  for digits in ["05", "108", "203"] {
    if ask(table, digits) is none { continue }
    expect ask(table.fold([], [move(digits, 9, u64.max_value())]), digits) == 9
  }
}

test "an image with a flipped bit and a correct checksum can't cause a panic" {
  bytes = sample_image(each(Version.all))
  for bit in 64..bytes.size * 8 { check_forgery(with_bit_flipped(bytes, bit)) }
}

test "a forged image with whole words changed can't cause a panic" (
  version: Version,
  edits: List<(u16, u64)>,
  cut: u8?,
) {
  var forged = sample_image(version)
  for (at, word) in edits.first_items(3) {
    forged.store_le64(8 + Int(at) % (forged.size - 15), word)
  }

  if cut is some(size) { forged.truncate(24 + Int(size)) }
  check_forgery(forged)
}

test "blocks that overlap, or run past the last number of their length, are refused" {
  key = each(u64(1199), 1990, 2000, 5, u64.max_value())
  var forged = sample_image(:one)
  forged.store_le64(forged.size - 32, key)
  expect open(with_checksum_mended(forged)) fails :malformed

  forged = sample_image(:two)
  last_key_at = 63
  expect forged.load_le16(last_key_at) == 1200
  forged.store_le16(last_key_at, u16.wrap(key))
  expect open(with_checksum_mended(forged)) fails :malformed
}

// These blocks have marks, mids, crowded groups and a carrier that nearly has the most numbers.
test "a forged image of larger blocks can't cause a panic" (flips: List<u16>) {
  blocks = [block("0000", "5999", 1), block("6000", "6599", 2), block("7000", "9999", 3)]
  values = List.filled_by(520, at => 3 * at) + List.filled_by(400, at => 6000 + at) + [7000, 9000]
  moves = values.map(value => move(value.zero_pad(4), u16(4 + value % 3), time: 1))
  var forged = build(blocks, moves).bytes().list()
  for flip in flips.first_items(2) {
    forged = with_bit_flipped(forged, 64 + Int(flip) % (8 * forged.size - 64))
  }

  table = opened_forgery(forged) else return
  kept = moves.filter(each_move => table.lookup(each_move.number) is not none)
  later =
    kept.first_items(3).map(each_move => Move { ..each_move, carrier: 1, time: u64.max_value() })
  folded = open(table.fold([], later).bytes())
  expect later.all(each_move => folded.lookup(each_move.number) == 1)
}

test "a forged palette or body is only accepted if a build could have made it" {
  bytes = sample_image(:two)
  (palette_at, entries_at, bodies_at) = (32, 44, 68)
  for bit in 8 * palette_at..8 * bytes.size {
    if 8 * entries_at <= bit < 8 * bodies_at { continue }
    if opened_with_flip(bytes, bit) is some(table) { expect table.bytes() == built_again(table) }
  }
}

test "a spare carrier, a field that's too wide and a needless bitmap are all refused" {
  bytes = build([block("0", "9", 1)], []).bytes().list()
  (header, carrier, entry, padding) = (bytes[..32], bytes[32..34], bytes[34..39], bytes[39..])
  var forged = List<u8>()
  match each(0..3) {
    0 => {
      forged = concat([header, carrier, u16(2).le_bytes(), entry, padding])
      forged[24] = 2
    }

    1 => {
      forged = concat([header, carrier, entry, [u8(0)], padding])
      forged[29] = 2
    }

    else => {
      forged = concat([header, carrier, entry, [u8(0), 0, 0, 0, 0, 0], padding])
      forged[36] = 1
    }
  }

  expect open(with_checksum_mended(forged)) fails :malformed
}

// A fold into it would keep that time, and then refuse moves as late for one that never happened.
test "a table with no blocks can't have had a move" {
  var forged = image_in(each(Version.all), [], [])
  forged[16] = 1
  expect open(with_checksum_mended(forged)) fails :malformed
}

test "top bits that a lookup would ignore are refused" {
  var forged = build([block("0".repeat(18), "9".repeat(18), 1)], []).bytes().list()
  (style_at, key_top_at, size_top_at) = (36, 44, 52)
  (at, bit) =
    each((style_at, 6), (style_at, 7), (key_top_at, 7), (size_top_at, 4), (size_top_at, 7))
  forged[at] |= u8(1) << bit
  expect open(with_checksum_mended(forged)) fails :malformed
}

// It would give the right answers, but a fold would copy it, and so differ from a build.
test "a block whose default isn't its commonest carrier is refused" {
  (version, exception_at, default_at) = each((Version.one, 24, 50), (Version.two, 42, 36))
  var forged = image_in(version, [block("0", "1", 1)], [move("1", 2, time: 0)])
  expect forged[exception_at] == forged[default_at] + 1
  forged.swap(exception_at, default_at)
  expect open(with_checksum_mended(forged)) fails :malformed
}
