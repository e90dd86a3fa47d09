// The bytes of a patch, which turns one table into another. All numbers are little-endian.
//
//   header      4 bytes   "MPP" and the version, 1
//               4 bytes   the CRC-32C of everything after it
//               8 bytes   the CRC-64 of the old table's image
//               8 bytes   the CRC-64 of the new table's image
//               8 bytes   the time of the new table's newest move
//   withdrawn   a list of the first number of each block that's taken out
//   added       a list of the first number of each block that's put in, a list of the last number
//               of each, and the carrier of each in 2 bytes
//   moves       a list of the numbers that then need another carrier, and each one's in 2 bytes
//
// A list is a count, and then how far each number's key (number.stet) is past the one before, or
// past 0. All of those are in LEB128.
//
// A patch names carriers by their ids, and says nothing of codes or forms. So it doesn't grow when
// a new carrier, or a block's new default, changes the bytes of numbers that haven't moved.

part proofs/patch

import crc
import leb128
import ./layout
import ./listing { Carrier }
import ./rising
import ../input { Assignment, Move }
import ../number { Key, NotANumber, Number, are_numbers }

const magic = "MPP"
const version = 1
const header_size = 32
const old_table_at = 8
const new_table_at = 16
const newest_move_at = 24

// It has keys and not numbers, just as its bytes do, and each list of them is in order.
pub data Patch {
  old_table: u64,
  new_table: u64,
  newest_move: u64,
  withdrawn: List<Key>,
  added: BlockLists,
  moves: MoveLists,
}

pub data BlockLists { firsts: List<Key> = [], lasts: List<Key> = [], defaults: List<Carrier> = [] }
  where lasts.size == firsts.size and defaults.size == firsts.size

pub fn BlockLists.add(edit self, block: Assignment) {
  @firsts.push(block.first.key)
  @lasts.push(block.last.key)
  @defaults.push(block.carrier)
}

pub data MoveLists { keys: List<Key> = [], carriers: List<Carrier> = [] }
  where carriers.size == keys.size

pub fn MoveLists.extend(edit self, more: MoveLists) {
  @keys.extend(more.keys)
  @carriers.extend(more.carriers)
}

pub spec fn Patch.item_count(self) -> Int {
  @withdrawn.size + @added.firsts.size + @moves.keys.size
}

// Whether these are its new blocks and its moves.
pub spec fn Patch.has_input(self, blocks: [Assignment], moves: [Move]) -> Bool {
  blocks.size == @added.firsts.size
    and moves.size == @moves.keys.size
    and (every at, block in blocks {
      block.first.key == @added.firsts[at]
        and block.last.key == @added.lasts[at]
        and block.carrier == @added.defaults[at]
    })
    and every at, move in moves {
      move.number.key == @moves.keys[at]
        and move.carrier == @moves.carriers[at]
        and move.time == @newest_move
    }
}

// Returns the blocks and moves to fold in. This is where a patch's keys are judged, since a forged
// one's may be no number's. A withdrawn key needs no judging, as such a one matches no block.
pub fn Patch.into_input(take self) -> (List<Assignment>, List<Move>) fails NotANumber {
  claim succeeds
    == (are_numbers(@added.firsts) and are_numbers(@added.lasts) and are_numbers(@moves.keys))
  claim if succeeds { @has_input(result.0, result.1) }

  blocks = List.filled_by(@added.firsts.size, at => {
    (first, last) = (Number.from_key(@added.firsts[at]), Number.from_key(@added.lasts[at]))
    Assignment { first, last, carrier: @added.defaults[at] }
  })

  moves = List.filled_by(@moves.keys.size, at => {
    number = Number.from_key(@moves.keys[at])
    Move { number, carrier: @moves.carriers[at], time: @newest_move }
  })

  (blocks, moves)
}

pub type Damage = not_a_patch | unknown_version(u8) | wrong_checksum | malformed

pub Damage is Shown {
  fn text(self) -> Text {
    match self {
      :not_a_patch => "this isn't a patch for a phone number table"
      :unknown_version(found) => "the patch is of version {found}, and only {version} is known"
      :wrong_checksum => "the patch has been changed or cut short"
      :malformed => "the patch has a correct checksum, but wasn't made from two tables"
    }
  }
}

// Returns what a patch knows a table by. An image's own checksum would be too short for that, as
// one pair of tables in four billion would pass for each other.
pub fn fingerprint(image: [u8]) -> u64 { crc.crc64(0, image) }

// Whether these are its bytes.
pub spec fn Patch.is_written(self, bytes: [u8]) -> Bool {
  opaque

  bytes.size >= header_size
    and bytes[..magic.size] == magic.bytes
    and bytes[magic.size] == version
    and layout.has_right_checksum(bytes)
    and @is_laid_out(bytes)
}

pub fn Patch.bytes(self) -> List<u8> {
  claim @is_written(result)

  var out = concat([magic, [u8(version), 0, 0, 0, 0]])
  out.put_le64(@old_table)
  out.put_le64(@new_table)
  out.put_le64(@newest_move)
  put_keys(edit out, @withdrawn)
  put_keys(edit out, @added.firsts)
  put_keys(edit out, @added.lasts)
  put_carriers(edit out, @added.defaults)
  put_keys(edit out, @moves.keys)
  put_carriers(edit out, @moves.carriers)
  spec unsummed = out
  prove out[header_size..] == @lists()
  layout.set_checksum(edit out, layout.checksum(out))
  prove out[8..] == unsummed[8..]
  out
}

fn put_keys(edit out: List<u8>, keys: [Key]) {
  claim out == old out + list_of(keys) and has_gaps(keys)

  leb128.put(edit out, u64(keys.size))
  var previous = 0
  for index, key in keys {
    invariant out == old out + list_so_far(keys, index) and previous == key_before(keys, index)

    leb128.put(edit out, u64(key - previous))
    previous = key
  }
}

fn put_carriers(edit out: List<u8>, carriers: [Carrier]) {
  claim out == old out + carriers_of(carriers)

  for carrier in carriers { out.put_le16(carrier) }
}

// Only checks that the bytes can be read. Whether they make a table shows as they're applied.
pub fn read(bytes: [u8]) -> Patch fails Damage {
  claim never panics
  claim terminates
  claim if succeeds {
    layout.has_right_checksum(bytes) and result.item_count() <= bytes.size
  }

  claim every patch: Patch {
    if patch.is_written(bytes) { succeeds and result == patch }
  }

  if bytes.size < header_size or not bytes.starts_with(magic) { fail :not_a_patch }
  if bytes[magic.size] != version { fail :unknown_version(bytes[magic.size]) }
  if not layout.has_right_checksum(bytes) { fail :wrong_checksum }
  read_contents(bytes) else fail :malformed
}

fn read_contents(bytes: [u8]) -> Patch? {
  require bytes.size >= header_size
  claim if result is some(patch) {
    patch.item_count() <= bytes.size and rising.are_in_order(patch.withdrawn)
  }

  claim every patch: Patch {
    if patch.is_laid_out(bytes) { result == patch }
  } by {
    if patch.is_laid_out(bytes) { patch.lists_are_found(bytes) }
  }

  var at = header_size
  withdrawn = try read_keys(bytes, edit at)
  firsts = try read_keys(bytes, edit at)
  lasts = try read_keys(bytes, edit at)
  defaults = try read_carriers(bytes, edit at, firsts.size)
  moved = try read_keys(bytes, edit at)
  carriers = try read_carriers(bytes, edit at, moved.size)
  if lasts.size != firsts.size or at != bytes.size { return none }

  Patch {
    old_table: bytes.load_le64(old_table_at),
    new_table: bytes.load_le64(new_table_at),
    newest_move: bytes.load_le64(newest_move_at),
    withdrawn,
    added: BlockLists { firsts, lasts, defaults },
    moves: MoveLists { keys: moved, carriers },
  }
}

// No room is reserved by the count, which may be forged. Each key takes a byte at least.
fn read_keys(bytes: [u8], edit at: Int) -> List<Key>? {
  require 0 <= at <= bytes.size
  spec start = old at
  claim if result is some(keys) {
    start + keys.size <= at <= bytes.size and rising.are_in_order(keys)
  }

  claim every wanted: List<Key> {
    if has_list(bytes, start, wanted) { result == wanted and at == start + list_of(wanted).size }
  }

  prove every wanted: List<Key> {
    if has_list(bytes, start, wanted) { has_varint(bytes, start, wanted.size) }
  } by {
    count_is_first(bytes, start, wanted)
  }

  count = try Size.of(try leb128.read(bytes, edit at))
  var keys = List<Key>(), previous = 0
  for index in 0..count {
    invariant keys.size == index and start + index <= at <= bytes.size
    invariant previous == key_before(keys, index) and rising.are_in_order(keys)
    invariant every wanted: List<Key> {
      if has_list(bytes, start, wanted) {
        count == wanted.size
          and keys == wanted[..index]
          and at == start + list_so_far(wanted, index).size
      }
    }

    prove every wanted: List<Key> {
      if has_list(bytes, start, wanted) { has_varint(bytes, at, gap_before(wanted, index)) }
    } by {
      gap_is_next(bytes, start, wanted, index)
    }

    gap = try Int.of(try leb128.read(bytes, edit at))
    key = try Key.of(try previous.checked_add(gap))
    keys.push(key)
    previous = key
  }

  keys
}

fn read_carriers(bytes: [u8], edit at: Int, count: Size) -> List<Carrier>? {
  require 0 <= at <= bytes.size
  claim if result is some(carriers) { carriers.size == count and old at <= at <= bytes.size }
  claim every wanted: List<Carrier> {
    if wanted.size == count and appears_at(bytes, carriers_of(wanted), old at) {
      result == wanted and at == old at + 2 * count
    }
  }

  packed = try bytes.slice(at, at + 2 * count)
  at += packed.size
  List.filled_by(count, index => packed.load_le16(2 * index))
}
