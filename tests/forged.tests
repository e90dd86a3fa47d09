// `open` checks an image's blocks in runs. These forge images that take several runs, and expect
// more than the absence of a panic: an image is only accepted if a build would make the same bytes.

import porting { Assignment, Move, Number, Table, build, open }
import ./helpers { block, move }
import ./plain_v1
import ./tampering { with_bit_flipped, with_checksum_mended }
import ../bench/counting { further_on }

const block_count = 1030

// The blocks touch, and take turns to have no exceptions, a bitmap and a list.
fn many_blocks() -> (List<Assignment>, List<Move>) {
  var blocks = List<Assignment>(), moves = List<Move>(), next = 0
  for index in 0..block_count {
    size = [2, 8, 40][index % 3]
    blocks.push(block(next.zero_pad(5), (next + size - 1).zero_pad(5), u16(index % 5)))
    for at in 1..=index % 3 {
      moves.push(move((next + 3 * at).zero_pad(5), u16((index + at) % 5), time: 1))
    }

    next += size
  }

  (blocks, moves)
}

data Entry { at: Int, first_key: Int, size: Int, body_at: Int }

// Reads an entry of version 2 as format/layout.stet describes it, without the package's code.
fn entry_of(bytes: [u8], index: Int) -> Entry {
  widths = bytes[28..32].map(width => Int(width))
  (entries_at, entry_size) = (32 + 2 * Int(bytes.load_le32(24)), 3 + widths.sum())
  at = entries_at + index * entry_size
  fields = List.filled_by(4, field => {
    var value = 0
    for byte in reverse bytes[at + 3 + widths[..field].sum()..][..widths[field]] {
      value = 256 * value + Int(byte)
    }

    value
  })

  bodies_at = entries_at + Int(bytes.load_le64(8)) * entry_size
  Entry { at, first_key: fields[0], size: fields[1], body_at: bodies_at + fields[3] }
}

// Returns the image that a build makes from the table's own blocks and answers.
fn built_again(table: Table) -> List<u8> {
  (bytes, time) = (table.bytes(), table.newest_move_time())
  var blocks = List<Assignment>(), moves = List<Move>()
  for index in 0..Int(bytes.load_le64(8)) {
    entry = entry_of(bytes, index)
    first = Number.parse("{entry.first_key}"[1..])
    usual = table.lookup(first) else panic("it's in a block")
    blocks.push(Assignment { first, last: further_on(first, entry.size - 1), carrier: usual })
    for steps in 0..entry.size {
      number = further_on(first, steps)
      carrier = table.lookup(number) else panic("it's in a block")
      if steps == 0 or carrier != usual { moves.push(Move { number, carrier, time }) }
    }
  }

  build(blocks, moves).bytes()
}

fn opened_with_flip(bytes: [u8], bit: Int) -> Table? {
  open(with_checksum_mended(with_bit_flipped(bytes, bit))) catch e {
    expect e is :malformed
    none
  }
}

test "any bit is checked in the blocks where one run of checks ends and the next starts" {
  set_time_limit(120s)
  (blocks, moves) = many_blocks()
  bytes = build(blocks, moves).bytes().list()
  index = each(511, 512, 1023, 1024, block_count - 2)
  (entry, next) = (entry_of(bytes, index), entry_of(bytes, index + 1))
  (start, end) = each((entry.at, next.at), (entry.body_at, next.body_at))
  for bit in 8 * start..8 * end {
    if opened_with_flip(bytes, bit) is some(table) { expect table.bytes() == built_again(table) }
  }
}

test "no block goes unchecked" {
  set_time_limit(120s)
  (blocks, moves) = many_blocks()
  bytes = build(blocks, moves).bytes().list()
  expect open(bytes).bytes() == bytes

  // This bit of an entry gives its block the wrong style.
  for index in 0..block_count {
    expect opened_with_flip(bytes, 8 * (entry_of(bytes, index).at + 2)) is none
  }
}

test "nor does one of version 1, where its runs meet" {
  set_time_limit(120s)
  (blocks, moves) = many_blocks()
  bytes = plain_v1.image_of(blocks, moves)
  expect open(bytes).bytes() == build(blocks, moves).bytes()

  // This changes the rank at the start of a body, after its palette, which has to be 0.
  for index in [1, 1021, 1022, 1024, 1025, 1028] {
    entry = bytes[bytes.size - 32 * (block_count - index)..]
    rank_at = Int(entry.load_le32(16)) + 2 * Int(entry.load_le16(30))
    expect opened_with_flip(bytes, 8 * rank_at) is none
  }
}

test "a small image with any bit flipped is only accepted if a build could have made it" {
  (blocks, moves) = many_blocks()
  count = each(0, 1, 3)
  (some_blocks, some_moves) = (blocks[..count], moves[..count / 3 * 3])
  bytes =
    each(build(some_blocks, some_moves).bytes().list(), plain_v1.image_of(some_blocks, some_moves))
  for bit in 64..8 * bytes.size {
    if opened_with_flip(bytes, bit) is some(table) { expect table.bytes() == built_again(table) }
  }
}
