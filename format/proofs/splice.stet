// Why copying the runs of bits between edits gives the edited fields.

part of splice

spec fn starts_alike(a: [u8], b: [u8], count: Int) -> Bool {
  every at in 0..count { bit_at(a, at) == bit_at(b, at) }
}

spec fn has_copy(to: [u8], at: Int, from: [u8], start: Int, count: Int) -> Bool {
  every bit in at..at + count { bit_at(to, bit) == bit_at(from, bit - at + start) }
}

proof fn word_is_put(before: [u8], after: [u8], at: Int, word: u64) {
  require 0 <= at >> 3 <= after.size - 8,
    before.size == after.size,
    after[..at >> 3] == before[..at >> 3]

  spec stored = bits.lowest(before[at >> 3], at & 7) | (word <<% (at & 7))

  require after.load_le64(at >> 3) == stored

  claim starts_alike(after, before, at) and word_matches(word, after, at, 0, window_width)

  low_bits.load_matches(after, at >> 3)
}

proof fn word_is_copied(words: [u8], before: [u8], after: [u8], shift: Int, byte: Int) {
  require 0 <= shift < 8,
    0 <= byte <= after.size - 8,
    words.size > after.size,
    before.size == after.size

  spec (low, high) = (words.load_le64(byte), words.load_le64(byte + 1))
  spec stored = (low >> shift) | (high <<% (8 - shift))

  require after[..byte] == before[..byte], after.load_le64(byte) == stored
  require has_copy(before, 0, words, shift, 8 * byte)

  claim has_copy(after, 0, words, shift, 8 * byte + 64)

  low_bits.load_matches(after, byte)
  low_bits.load_matches(words, byte)
  low_bits.load_matches(words, byte + 1)
}

proof fn row_is_copied(from: [u8], before: [u8], after: [u8], start: Int, at: Int, count: Int) {
  spec (source, target) = ((start + count) >> 3, (at + count) >> 3)

  require at >= 0, start >= 0, count >= 0, (at + count) % 8 == 0, before.size == after.size
  require source + row_size < from.size,
    target + row_size <= after.size,
    after[..target] == before[..target]
  require has_copy(before, at, from, start, count)
  require has_copy(
    after[target..][..row_size],
    0,
    from[source..][..row_size + 1],
    (start + count) & 7,
    8 * row_size,
  )

  claim starts_alike(after, before, at + count)
    and has_copy(after, at, from, start, count + 8 * row_size)

  bits.slice_has_same_bits(after, target, target + row_size)
}

// Returns where the run of fields that comes before this step ends.
spec fn run_end(values: [Int], steps: [Step], index: Int) -> Int {
  if 0 <= index < steps.size { steps[index].at } else { values.size }
}

// Whether `done` fields have been written, and the rest of the work will give the rest.
spec fn is_halfway(
  to: [u8],
  width: Int,
  values: [Int],
  steps: [Step],
  index: Int,
  read_count: Int,
  done: Int,
) -> Bool {
  wanted = spliced(values, steps, 0)
  left = spliced(values, steps, max(index, 0))
  0 <= done <= wanted.size
    and 0 <= read_count <= min(run_end(values, steps, index), left.size)
    and wanted[done..] == left[read_count..]
    and has_fields(to, width, wanted[..done])
}

pub proof fn start_is_kept(values: [Int], steps: [Step], width: Int, index: Int) {
  require are_steps(steps, values.size, width), 0 <= index <= steps.size
  decreases steps.size - index
  claim values[..run_end(values, steps, index)].is_prefix_of(spliced(values, steps, index))

  if index < steps.size { start_is_kept(values, steps, width, index + 1) }
}

proof fn fields_are_kept(before: [u8], after: [u8], width: Width, values: [Int]) {
  require has_fields(before, width, values), starts_alike(after, before, values.size * width)
  claim has_fields(after, width, values)
}

proof fn run_is_copied(
  from: [u8],
  before: [u8],
  after: [u8],
  width: Width,
  values: [Int],
  steps: [Step],
  index: Int,
  read_count: Int,
  done: Int,
) {
  spec end = run_end(values, steps, index)

  require are_steps(steps, values.size, width),
    0 <= index <= steps.size,
    has_fields(from, width, values)
  require is_halfway(before, width, values, steps, index, read_count, done)
  require starts_alike(after, before, done * width)
  require has_copy(after, done * width, from, read_count * width, end * width - read_count * width)

  claim is_halfway(after, width, values, steps, index, end, done + end - read_count)

  wanted = spliced(values, steps, 0)
  start_is_kept(values, steps, width, index)
  prove every at in done..done + end - read_count {
    number_at(after, at * width, width) == wanted[at]
  } by {
    source = at - done + read_count
    low_bits.same_bits_give_same_number(after, at * width, from, source * width, width)
  }
}

proof fn step_is_taken(
  before: [u8],
  after: [u8],
  width: Width,
  values: [Int],
  steps: [Step],
  index: Int,
  done: Int,
) {
  require are_steps(steps, values.size, width), 0 <= index < steps.size

  spec step = steps[index]

  require is_halfway(before, width, values, steps, index, step.at, done),
    starts_alike(after, before, done * width)
  require word_matches(u64(step.value), after, done * width, 0, window_width)

  claim is_halfway(after, width, values, steps, index + 1, step.end(), done + Int(step.adds))

  start_is_kept(values, steps, width, index + 1)
  bits.bits_make_number(after, done * width, width, u64(step.value))
}

proof fn splice_ends(
  before: [u8],
  after: [u8],
  width: Width,
  values: [Int],
  steps: [Step],
  done: Int,
) {
  require is_halfway(before, width, values, steps, steps.size, values.size, done)
  require starts_alike(after, before, done * width),
    word_matches(0, after, done * width, 0, window_width)

  spec size = (done * width + 7) / 8

  require size <= after.size

  claim are_fields(after[..size], width, spliced(values, steps, 0))

  wanted = spliced(values, steps, 0)
  fields_are_kept(before, after, width, wanted)
  bits.slice_has_same_bits(after, 0, size)
}
