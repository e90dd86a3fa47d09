// The bytes of a patch, which turns one table into another. All numbers are little-endian.
//
//   header      4 bytes   "MPP" and the version, 1
//               4 bytes   the CRC-32C of everything after it
//               8 bytes   the CRC-64 of the old table's image
//               8 bytes   the CRC-64 of the new table's image
//               8 bytes   the time of the new table's newest move
//   withdrawn   a list of the first number of each block that's taken out
//   added       a list of the first number of each block that's put in, a list of the last number
//               of each, and the carrier of each in 2 bytes
//   moves       a list of the numbers that then need another carrier, and each one's in 2 bytes
//
// A list is a count, and then how far each number's key (number.stet) is past the one before, or
// past 0. All of those are in LEB128.
//
// A patch names carriers by their ids, and says nothing of codes or forms. So it doesn't grow when
// a new carrier, or a block's new default, changes the bytes of numbers that haven't moved.

part proofs/patch

import crc
import leb128
import ./layout
import ./listing { Carrier }
import ./rising
import ../input { Assignment, Move }
import ../number { Key, NotANumber, Number }

const magic = "MPP"
const version = 1
const header_size = 32
const old_table_at = 8
const new_table_at = 16
const newest_move_at = 24

// Each list is in the order of its numbers, and each move has the time `newest_move`.
pub data Patch {
  old_table: u64,
  new_table: u64,
  newest_move: u64,
  withdrawn: List<Key>,
  added: List<Assignment>,
  moves: List<Move>,
}

// A patch as its bytes have it. A forged one's keys may be no number's.
pub data Fields {
  old_table: u64,
  new_table: u64,
  newest_move: u64,
  withdrawn: List<Key>,
  firsts: List<Key>,
  lasts: List<Key>,
  defaults: List<Carrier>,
  moved: List<Key>,
  carriers: List<Carrier>,
} where lasts.size == firsts.size and defaults.size == firsts.size and carriers.size == moved.size

pub spec fn Fields.item_count(self) -> Int { @withdrawn.size + @firsts.size + @moved.size }

pub spec fn Fields.are_of(self, patch: Patch) -> Bool {
  @old_table == patch.old_table
    and @new_table == patch.new_table
    and @newest_move == patch.newest_move
    and @withdrawn == patch.withdrawn
    and @firsts == patch.added.map(block => block.first.key)
    and @lasts == patch.added.map(block => block.last.key)
    and @defaults == patch.added.map(block => block.carrier)
    and @moved == patch.moves.map(move => move.number.key)
    and @carriers == patch.moves.map(move => move.carrier)
    and patch.moves.all(move => move.time == @newest_move)
}

pub fn Patch.fields(self) -> Fields {
  claim if @moves.all(move => move.time == @newest_move) { result.are_of(self) }

  Fields {
    old_table: @old_table,
    new_table: @new_table,
    newest_move: @newest_move,
    withdrawn: @withdrawn,
    firsts: @added.map(block => block.first.key),
    lasts: @added.map(block => block.last.key),
    defaults: @added.map(block => block.carrier),
    moved: @moves.map(move => move.number.key),
    carriers: @moves.map(move => move.carrier),
  }
}

// Fails if a new block or a move has a key that's no number's.
pub fn Fields.into_patch(take self) -> Patch fails NotANumber {
  claim if succeeds {
    result.new_table == @new_table and result.withdrawn == @withdrawn
  }

  claim every patch: Patch {
    if @are_of(patch) { succeeds and result == patch }
  }

  Patch {
    old_table: @old_table,
    new_table: @new_table,
    newest_move: @newest_move,
    withdrawn: @withdrawn,
    added: List.filled_by(@firsts.size, at => {
      (first, last) = (Number.from_key(@firsts[at]), Number.from_key(@lasts[at]))
      Assignment { first, last, carrier: @defaults[at] }
    }),
    moves: List.filled_by(@moved.size, at => {
      Move { number: Number.from_key(@moved[at]), carrier: @carriers[at], time: @newest_move }
    }),
  }
}

pub type Damage = not_a_patch | unknown_version(u8) | wrong_checksum | malformed

pub Damage is Shown {
  fn text(self) -> Text {
    match self {
      :not_a_patch => "this isn't a patch for a phone number table"
      :unknown_version(found) => "the patch is of version {found}, and only {version} is known"
      :wrong_checksum => "the patch has been changed or cut short"
      :malformed => "the patch has a correct checksum, but wasn't made from two tables"
    }
  }
}

// Returns what a patch knows a table by. An image's own checksum would be too short for that, as
// one pair of tables in four billion would pass for each other.
pub fn fingerprint(image: [u8]) -> u64 { crc.crc64(0, image) }

// Whether these are their bytes.
pub spec fn Fields.is_written(self, bytes: [u8]) -> Bool {
  opaque

  bytes.size >= header_size
    and bytes[..magic.size] == magic.bytes
    and bytes[magic.size] == version
    and layout.has_right_checksum(bytes)
    and @has_fields(bytes)
}

pub fn Fields.bytes(self) -> List<u8> {
  claim @is_written(result)

  var out = concat([magic, [u8(version), 0, 0, 0, 0]])
  out.put_le64(@old_table)
  out.put_le64(@new_table)
  out.put_le64(@newest_move)
  put_keys(edit out, @withdrawn)
  put_keys(edit out, @firsts)
  put_keys(edit out, @lasts)
  put_carriers(edit out, @defaults)
  put_keys(edit out, @moved)
  put_carriers(edit out, @carriers)
  spec unsummed = out
  prove out[header_size..] == @lists()
  layout.set_checksum(edit out, layout.checksum(out))
  prove out[8..] == unsummed[8..]
  out
}

fn put_keys(edit out: List<u8>, keys: [Key]) {
  claim out == old out + list_of(keys) and has_gaps(keys)

  leb128.put(edit out, u64(keys.size))
  var previous = 0
  for index, key in keys {
    invariant out == old out + list_so_far(keys, index) and previous == key_before(keys, index)

    leb128.put(edit out, u64(key - previous))
    previous = key
  }
}

fn put_carriers(edit out: List<u8>, carriers: [Carrier]) {
  claim out == old out + carriers_of(carriers)

  for carrier in carriers { out.put_le16(carrier) }
}

// Only checks that the bytes can be read. Whether they make a table shows as they're applied.
pub fn read(bytes: [u8]) -> Fields fails Damage {
  claim never panics
  claim terminates
  claim if succeeds {
    layout.has_right_checksum(bytes) and result.item_count() <= bytes.size
  }

  claim every fields: Fields {
    if fields.is_written(bytes) { succeeds and result == fields }
  }

  if bytes.size < header_size or not bytes.starts_with(magic) { fail :not_a_patch }
  if bytes[magic.size] != version { fail :unknown_version(bytes[magic.size]) }
  if not layout.has_right_checksum(bytes) { fail :wrong_checksum }
  read_fields(bytes) else fail :malformed
}

fn read_fields(bytes: [u8]) -> Fields? {
  require bytes.size >= header_size
  claim if result is some(fields) {
    fields.item_count() <= bytes.size and rising.are_in_order(fields.withdrawn)
  }

  claim every fields: Fields {
    if fields.has_fields(bytes) { result == fields }
  } by {
    if fields.has_fields(bytes) { fields.lists_are_found(bytes) }
  }

  var at = header_size
  withdrawn = try read_keys(bytes, edit at)
  firsts = try read_keys(bytes, edit at)
  lasts = try read_keys(bytes, edit at)
  defaults = try read_carriers(bytes, edit at, firsts.size)
  moved = try read_keys(bytes, edit at)
  carriers = try read_carriers(bytes, edit at, moved.size)
  if lasts.size != firsts.size or at != bytes.size { return none }

  Fields {
    old_table: bytes.load_le64(old_table_at),
    new_table: bytes.load_le64(new_table_at),
    newest_move: bytes.load_le64(newest_move_at),
    withdrawn,
    firsts,
    lasts,
    defaults,
    moved,
    carriers,
  }
}

// No room is reserved by the count, which may be forged. Each key takes a byte at least.
fn read_keys(bytes: [u8], edit at: Int) -> List<Key>? {
  require 0 <= at <= bytes.size
  spec start = old at
  claim if result is some(keys) {
    start + keys.size <= at <= bytes.size and rising.are_in_order(keys)
  }

  claim every wanted: List<Key> {
    if has_list(bytes, start, wanted) { result == wanted and at == start + list_of(wanted).size }
  }

  prove every wanted: List<Key> {
    if has_list(bytes, start, wanted) { has_varint(bytes, start, wanted.size) }
  } by {
    count_is_first(bytes, start, wanted)
  }

  count = try Size.of(try leb128.read(bytes, edit at))
  var keys = List<Key>(), previous = 0
  for index in 0..count {
    invariant keys.size == index and start + index <= at <= bytes.size
    invariant previous == key_before(keys, index) and rising.are_in_order(keys)
    invariant every wanted: List<Key> {
      if has_list(bytes, start, wanted) {
        count == wanted.size
          and keys == wanted[..index]
          and at == start + list_so_far(wanted, index).size
      }
    }

    prove every wanted: List<Key> {
      if has_list(bytes, start, wanted) { has_varint(bytes, at, gap_before(wanted, index)) }
    } by {
      gap_is_next(bytes, start, wanted, index)
    }

    gap = try Int.of(try leb128.read(bytes, edit at))
    key = try Key.of(try previous.checked_add(gap))
    keys.push(key)
    previous = key
  }

  keys
}

fn read_carriers(bytes: [u8], edit at: Int, count: Size) -> List<Carrier>? {
  require 0 <= at <= bytes.size
  claim if result is some(carriers) { carriers.size == count and old at <= at <= bytes.size }
  claim every wanted: List<Carrier> {
    if wanted.size == count and appears_at(bytes, carriers_of(wanted), old at) {
      result == wanted and at == old at + 2 * count
    }
  }

  packed = try bytes.slice(at, at + 2 * count)
  at += packed.size
  List.filled_by(count, index => packed.load_le16(2 * index))
}
