import codec
import porting { Assignment, Move, Number, Table, build, open }
import ./helpers { ask, block, move }
import ./history { all_of, invent_days }
import ./plain_v1
import ./tampering { with_bit_flipped, with_checksum_mended }

type Version = one | two

fn image_in(version: Version, blocks: [Assignment], moves: [Move]) -> List<u8> {
  match version {
    :one => plain_v1.image_of(blocks, moves)
    :two => build(blocks, moves).bytes()
  }
}

// Has a block with no exceptions, a list and a bitmap, and in version 1, palettes of two sizes.
fn sample(version: Version) -> List<u8> {
  image_in(
    version,
    [block("00", "09", 1), block("100", "199", 2), block("200", "215", 3)],
    [
      move("107", 4, time: 1),
      move("108", 5, time: 1),
      move("190", 6, time: 1),
      move("200", 1, time: 2),
      move("203", 2, time: 2),
      move("204", 2, time: 2),
      move("215", 1, time: 3),
    ],
  )
}

// A forged image may be a true image of other data. If so, it has to be safe to use.
fn check_forgery(take bytes: List<u8>) {
  table = open(with_checksum_mended(bytes)) catch e {
    expect e is :malformed
    return
  }

  for value in 0..300 { _ = ask(table, value.zero_pad(3)) }
  for digits in ["05", "108", "203"] {
    if ask(table, digits) is none { continue }
    expect ask(table.fold([], [move(digits, 9, u64.max_value())]), digits) == 9
  }
}

test "an image opens, and gives the same answers" (seed: u64) {
  all = all_of(invent_days(seed))
  built = build(all.blocks, all.moves)
  opened = open(built.bytes())
  expect opened.bytes() == built.bytes()
  for each_move in all.moves {
    expect opened.lookup(each_move.number) == built.lookup(each_move.number)
  }
}

test "an empty table, and the largest block, both open" {
  expect ask(open(build([], []).bytes()), "1") is none
  (first, last) = ("0".repeat(18), "9".repeat(18))
  expect ask(open(build([block(first, last, 1)], [move(last, 2, time: 1)]).bytes()), last) == 2
}

test "bytes that version 1 of the package wrote still open" {
  hex = "4d504e0140f0724c02000000000000000900000000000000010002000009029001000107"
    + "b004000000000000080000000000000018000000000003000200000000010200"
    + "742700000000000064000000000000001f000000000002000100000000000100"
  table = open(codec.from_hex(hex) else panic("it's hex"))
  expect ask(table, "0107") == 400 and ask(table, "0108") == 2 and ask(table, "107") is none
  expect ask(table, "200") == 1 and ask(table, "203") == 2 and ask(table, "207") == 3
  expect table.newest_move_time() == 9
}

// The plain writer can't spell out a block this large, where a list's low bits are at their limit.
test "so does the largest block, as version 1 wrote it" {
  hex = "4d504e015b24efc801000000000000000100000000000000"
    + "0200030000058000000000000000004ef330a64b9bb6ffff63a7b3b6e002"
    + "000064a7b3b6e00d000064a7b3b6e00d18000000000001000300000000000200"
  (first, middle, last) = ("0".repeat(18), "123456789012345678", "9".repeat(18))
  moves = [move(first, 2, time: 1), move(middle, 3, time: 1), move(last, 2, time: 1)]
  table = open(codec.from_hex(hex) else panic("it's hex"))
  expect table.bytes() == build([block(first, last, 1)], moves).bytes()
}

test "other files and later versions are named as such" {
  expect open([]) fails :not_an_image
  expect open("number,carrier\n5551234,2\n".bytes) fails :not_an_image

  var bytes = sample(:two)
  bytes[3] = 3
  expect open(bytes) fails :unknown_version(3)
}

test "an image that's cut short, extended or has any bit flipped is refused" {
  bytes = sample(each(Version.all))
  for size in 0..bytes.size { expect open(bytes[..size]) fails _ }
  expect open(bytes + [0]) fails :wrong_checksum
  for bit in 32..bytes.size * 8 {
    expect open(with_bit_flipped(bytes, bit)) fails :wrong_checksum
  }
}

test "an image with a flipped bit and a correct checksum can't cause a panic" {
  bytes = sample(each(Version.all))
  for bit in 64..bytes.size * 8 { check_forgery(with_bit_flipped(bytes, bit)) }
}

test "nor can one with whole words changed" (version: Version, edits: List<(u16, u64)>, cut: u8?) {
  var forged = sample(version)
  for (at, word) in edits.first_items(3) {
    forged.store_le64(8 + Int(at) % (forged.size - 15), word)
  }

  if cut is some(size) { forged.truncate(24 + Int(size)) }
  check_forgery(forged)
}

test "blocks that overlap, or run past the last number of their length, are refused" {
  key = each(u64(1199), 1990, 2000, 5, u64.max_value())
  var forged = sample(:one)
  forged.store_le64(forged.size - 32, key)
  expect open(with_checksum_mended(forged)) fails :malformed

  forged = sample(:two)
  last_key_at = 63
  expect forged.load_le16(last_key_at) == 1200
  forged.store_le16(last_key_at, u16.wrap(key))
  expect open(with_checksum_mended(forged)) fails :malformed
}

// These blocks have marks, mids, crowded groups and a carrier that nearly has the most numbers.
test "nor can a forged image of larger blocks" (flips: List<u16>) {
  blocks = [block("0000", "5999", 1), block("6000", "6599", 2), block("7000", "9999", 3)]
  values = List.filled_by(520, at => 3 * at) + List.filled_by(400, at => 6000 + at) + [7000, 9000]
  moves = values.map(value => move(value.zero_pad(4), u16(4 + value % 3), time: 1))
  var forged = build(blocks, moves).bytes().list()
  for flip in flips.first_items(2) {
    forged = with_bit_flipped(forged, 64 + Int(flip) % (8 * forged.size - 64))
  }

  table = open(with_checksum_mended(forged)) catch e {
    expect e is :malformed
    return
  }

  kept = moves.filter(each_move => table.lookup(each_move.number) is not none)
  later =
    kept.first_items(3).map(each_move => Move { ..each_move, carrier: 1, time: u64.max_value() })
  folded = open(table.fold([], later).bytes())
  expect later.all(each_move => folded.lookup(each_move.number) == 1)
}

// Returns the image that a build makes from a forged table's answers, if they're for `blocks`.
fn built_from_answers(table: Table, blocks: [Assignment]) -> List<u8> {
  var moves = List<Move>()
  for assignment in blocks {
    var next: Number? = assignment.first
    while next is some(number) and number <= assignment.last {
      carrier = table.lookup(number) else panic("the blocks weren't changed")
      moves.push(Move { number, carrier, time: table.newest_move_time() })
      next = number.plus(1)
    }
  }

  build(blocks, moves).bytes()
}

test "a forged palette or body is only accepted if a build could have made it" {
  blocks = [block("00", "09", 1), block("100", "199", 2), block("200", "215", 3)]
  bytes = sample(:two)
  (palette_at, entries_at, bodies_at) = (32, 44, 68)
  for bit in 8 * palette_at..8 * bytes.size {
    if 8 * entries_at <= bit < 8 * bodies_at { continue }
    table = open(with_checksum_mended(with_bit_flipped(bytes, bit))) catch _ { continue }
    expect table.bytes() == built_from_answers(table, blocks)
  }
}

test "a spare carrier, a field that's too wide and a needless bitmap are all refused" {
  bytes = build([block("0", "9", 1)], []).bytes().list()
  (header, carrier, entry, padding) = (bytes[..32], bytes[32..34], bytes[34..39], bytes[39..])
  var forged = List<u8>()
  match each(0..3) {
    0 => {
      forged = concat([header, carrier, u16(2).le_bytes(), entry, padding])
      forged[24] = 2
    }

    1 => {
      forged = concat([header, carrier, entry, [u8(0)], padding])
      forged[29] = 2
    }

    else => {
      forged = concat([header, carrier, entry, [u8(0), 0, 0, 0, 0, 0], padding])
      forged[36] = 1
    }
  }

  expect open(with_checksum_mended(forged)) fails :malformed
}

// A fold into it would keep that time, and then refuse moves as late for one that never happened.
test "a table with no blocks can't have had a move" {
  var forged = image_in(each(Version.all), [], [])
  forged[16] = 1
  expect open(with_checksum_mended(forged)) fails :malformed
}

test "top bits that a lookup would ignore are refused" {
  var forged = build([block("0".repeat(18), "9".repeat(18), 1)], []).bytes().list()
  (style_at, key_top_at, size_top_at) = (36, 44, 52)
  (at, bit) =
    each((style_at, 6), (style_at, 7), (key_top_at, 7), (size_top_at, 4), (size_top_at, 7))
  forged[at] |= u8(1) << bit
  expect open(with_checksum_mended(forged)) fails :malformed
}

// It would give the right answers, but a fold would copy it, and so differ from a build.
test "a block whose default isn't its commonest carrier is refused" {
  (version, exception_at, default_at) = each((Version.one, 24, 50), (Version.two, 42, 36))
  var forged = image_in(version, [block("0", "1", 1)], [move("1", 2, time: 0)])
  expect forged[exception_at] == forged[default_at] + 1
  forged.swap(exception_at, default_at)
  expect open(with_checksum_mended(forged)) fails :malformed
}
