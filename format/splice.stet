// Writes packed bits again with a few changes, by copying the runs between them a word at a time.

import ./bits { Width, window_width }
import ./palette { Code }

// A change to the number at `offset`, which has `rank` of the old exceptions below it. If it was
// one and still is, it's both removed and added.
pub data Edit { offset: Int, rank: Int, removes: Bool, adds: Bool, code: Code }

// Returns how many more exceptions there are after these edits.
pub inline fn growth(edits: [Edit]) -> Int { edits.sum(change => change.growth()) }

pub inline fn Edit.growth(self) -> Int { Int(@adds) - Int(@removes) }

// Appends `size` bits of `from` with these edits made, padded with zeros to a whole byte. Each edit
// removes or adds `width` bits at `place`, and the places have to be rising.
pub inline fn splice(
  from: [u8],
  size: Int,
  width: Width,
  edits: [Edit],
  place: fn(Edit) -> Int,
  value: fn(Edit) -> Int,
  edit out: List<u8>,
) {
  require from.size >= bits.byte_size(size) + bits.read_ahead

  start = out.size
  out.grow_by(bits.byte_size(size + edits.size * width) + spare_size, 0)
  edit to = out[start..]
  var taken = 0, written = 0
  for change in edits {
    at = place(change)
    copy_bits(from, taken, at - taken, edit to, written)
    written += at - taken
    put_word(edit to, written, u64(value(change)))
    written += width * Int(change.adds)
    taken = at + width * Int(change.removes)
  }

  copy_bits(from, taken, size - taken, edit to, written)
  written += size - taken
  put_word(edit to, written, 0)
  out.truncate(start + bits.byte_size(written))
}

// The two functions below keep the bits before `at`, and may spoil this many bytes after their own.
const spare_size = 32

// A copy goes this many bytes at a time, which is less than `read_ahead`.
const row_size = 24

inline fn put_word(edit to: [u8], at: Int, word: u64) {
  to.store_le64(at >> 3, bits.lowest(to[at >> 3], at & 7) | (word <<% (at & 7)))
}

inline fn copy_bits(from: [u8], start: Int, count: Int, edit to: [u8], at: Int) {
  put_word(edit to, at, bits.read_at(from, start, window_width))

  // That reached a whole byte of `to`, and the rest goes on from there.
  head = window_width - (at & 7)
  (source, shift, target) = ((start + head) >> 3, (start + head) & 7, (at + head) >> 3)
  for done in 0..bits.byte_size(count - head) by row_size {
    words = from[source + done..][..row_size + 1]
    edit row = to[target + done..][..row_size]
    for byte in 0..row_size by 8 {
      row.store_le64(
        byte,
        (words.load_le64(byte) >> shift) | (words.load_le64(byte + 1) <<% (8 - shift)),
      )
    }
  }
}
