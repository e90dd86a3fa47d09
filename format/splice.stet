// Writes packed bits again with a few changes, by copying the runs between them a word at a time.

part proofs/splice, proofs/edits

import cursor/low_bits { bit_at, number_at, word_matches }
import ./bits { Width, all_fit, are_fields, fields_of, has_fields, window_width }
import ./palette { Code }
import ./rising { is_set, rank_of }

// A change to the number at `offset`, which has `rank` of the old exceptions below it. If it was
// one and still is, it's both removed and added.
pub data Edit { offset: Int, rank: Int, removes: Bool, adds: Bool, code: Code }

// Returns how many more exceptions there are after these edits.
pub inline fn growth(edits: [Edit]) -> Int { edits.sum(change => change.growth()) }

pub inline fn Edit.growth(self) -> Int { Int(@adds) - Int(@removes) }

// What an edit does to one list of fields: it may remove the one at `at`, and may add one there.
pub spec data Step { at: Int, removes: Bool, adds: Bool, value: Int }

pub spec fn steps_of(edits: [Edit], place: fn(Edit) -> Int, value: fn(Edit) -> Int) -> [Step] {
  edits.map(change => Step {
    at: place(change),
    removes: change.removes,
    adds: change.adds,
    value: value(change),
  })
}

pub spec fn Step.end(self) -> Int { @at + Int(@removes) }

pub spec fn Step.applied_to(self, values: [Int]) -> [Int] {
  if not (0 <= @at <= @end() <= values.size) { return values }
  values[..@at] + (if @adds { [@value] } else { [] }) + values[@end()..]
}

// Takes the steps from `first` on. It starts with the last, so that their places don't shift.
pub spec fn spliced(values: [Int], steps: [Step], first: Int) -> [Int] {
  opaque

  require first >= 0
  decreases steps.size - first

  step = steps.get(first) else return values
  step.applied_to(spliced(values, steps, first + 1))
}

pub spec fn are_steps(steps: [Step], count: Int, width: Int) -> Bool {
  width >= 0 and every at, step in steps {
    0 <= step.at
      and step.end() <= count
      and 0 <= step.value < 1 << width
      and (at == 0 or steps[at - 1].end() <= step.at)
  }
}

// Whether these are edits of this set, to rising offsets below `limit`.
pub spec fn are_edits_of(edits: [Edit], offsets: [Int], limit: Int) -> Bool {
  is_set(offsets, limit)
    and (every change in edits { change.is_edit_of(offsets, limit) })
    and every j in 0..edits.size {
      every i in 0..j { edits[i].offset < edits[j].offset }
    }
}

pub spec fn Edit.is_edit_of(self, offsets: [Int], limit: Int) -> Bool {
  0 <= @offset < limit and @rank == rank_of(offsets, @offset) and @removes == offsets.has(@offset)
}

// Returns the set as it is after the edits from `first` on.
pub spec fn edited_set(offsets: [Int], edits: [Edit], first: Int) -> [Int] {
  require first >= 0

  spliced(offsets, steps_of(edits, at => at.rank, at => at.offset), first)
}

// Appends `count` fields of `from` with these edits made, padded with zeros to a whole byte. Each
// edit removes or adds the field at `place`.
internal inline fn splice(
  from: [u8],
  count: Size,
  width: Width,
  edits: [Edit],
  place: fn(Edit) -> Int,
  value: fn(Edit) -> Int,
  edit out: List<u8>,
) {
  require from.size >= bits.byte_size(count * width) + bits.read_ahead
  spec steps = steps_of(edits, place, value)
  spec values = fields_of(from, width, count)
  spec wanted = spliced(values, steps, 0)
  proved require are_steps(steps, count, width)
  claim (old out).is_prefix_of(out) and are_fields(out[old out.size..], width, wanted)

  (start, size) = (out.size, count * width)
  out.grow_by(bits.byte_size(size + edits.size * width) + spare_size, 0)
  edit to = out[start..]
  var taken = 0, written = 0
  spec var read_count = 0
  spec var done = 0
  for index, change in edits {
    invariant taken == read_count * width and written == done * width

    field = place(change)
    at = field * width
    spec before = to
    copy_bits(from, taken, at - taken, edit to, written)
    proof run_is_copied(from, before, to, width, values, steps, index, read_count, done)
    spec done += field - read_count
    spec copied = to
    written += at - taken
    put_word(edit to, written, u64(value(change)))
    proof step_is_taken(copied, to, width, values, steps, index, done)
    spec done += Int(change.adds)
    spec read_count = field + Int(change.removes)
    written += width * Int(change.adds)
    taken = at + width * Int(change.removes)
  }

  spec before = to
  copy_bits(from, taken, size - taken, edit to, written)
  proof run_is_copied(from, before, to, width, values, steps, edits.size, read_count, done)
  written += size - taken
  spec copied = to
  put_word(edit to, written, 0)
  proof splice_ends(copied, to, width, values, steps, done + count - read_count)
  out.truncate(start + bits.byte_size(written))
}

// The two functions below keep the bits before `at`, and may spoil this many bytes after their own.
const spare_size = 32

// A copy goes this many bytes at a time, which is less than `read_ahead`.
const row_size = 24

inline fn put_word(edit to: [u8], at: Int, word: u64) {
  claim starts_alike(to, old to, at) and word_matches(word, to, at, 0, window_width)

  spec before = to
  to.store_le64(at >> 3, bits.lowest(to[at >> 3], at & 7) | (word <<% (at & 7)))
  proof word_is_put(before, to, at, word)
}

inline fn copy_bits(from: [u8], start: Int, count: Int, edit to: [u8], at: Int) {
  claim starts_alike(to, old to, at) and has_copy(to, at, from, start, count)

  put_word(edit to, at, bits.read_at(from, start, window_width))

  // That reached a whole byte of `to`, and the rest goes on from there.
  head = window_width - (at & 7)
  (source, shift, target) = ((start + head) >> 3, (start + head) & 7, (at + head) >> 3)
  for done in 0..bits.byte_size(count - head) by row_size {
    invariant starts_alike(to, old to, at) and has_copy(to, at, from, start, head + 8 * done)

    spec before = to
    copy_row(from[source + done..][..row_size + 1], shift, edit to[target + done..][..row_size])
    proof row_is_copied(from, before, to, start, at, head + 8 * done)
  }
}

inline fn copy_row(words: [u8], shift: Int, edit row: [u8]) {
  require words.size == row_size + 1, row.size == row_size, 0 <= shift < 8
  claim has_copy(row, 0, words, shift, 8 * row_size)

  for byte in 0..row_size by 8 {
    spec before = row
    row.store_le64(
      byte,
      (words.load_le64(byte) >> shift) | (words.load_le64(byte + 1) <<% (8 - shift)),
    )
    proof word_is_copied(words, before, row, shift, byte)
  }
}
