// Lists the numbers whose lookups differ between two images.

import parallel
import ./format/image { Image }
import ./format/listing { Carrier }
import ./format/reader { Reader }
import ./format/writer { blocks_per_section }
import ./number { Number }

// The numbers from `first` to `last`, both included, had one carrier and now have another. An
// unassigned number's carrier is none.
pub data Run { first: Number, last: Number, before: Carrier?, after: Carrier? }

// Keys are in order of length and then of value, and those of different lengths never touch. So
// the runs need only be in the order of their keys.
internal fn between(before: Image, after: Image) -> List<Run> {
  bounds = [0] + choose_cuts(before, after) + [Int.max_value()]
  sections =
    parallel.filled_by(bounds.size - 1, at => among(before, after, bounds[at], bounds[at + 1]))

  var runs = List<Run>()
  for section in sections {
    for run in section { add_run(edit runs, run) }
  }

  runs
}

// Returns rising keys. None cuts a block in two, since each section would have to unpack all of it.
fn choose_cuts(before: Image, after: Image) -> List<Int> {
  var cuts = List<Int>()
  for index in blocks_per_section..after.block_count() by blocks_per_section {
    key = after.first_key(index)
    if not cuts_a_block(key, before) { cuts.push(key) }
  }

  cuts
}

fn cuts_a_block(key: Int, image: Image) -> Bool {
  count = image.count_below(key)
  if count == 0 { return false }
  entry = image.entry(count - 1)
  key - entry.first_key < entry.header.size
}

// Returns the runs among the keys from `from` up to `to`.
fn among(before: Image, after: Image, from: Int, to: Int) -> List<Run> {
  var runs = List<Run>(), earlier = Reader(before), later = Reader(after), key = from
  while key < to {
    (was, now) = (earlier.stretch_at(key), later.stretch_at(key))
    end = min(min(was.end, now.end), to)
    if was.carrier != now.carrier {
      (first, last) = (Number { key }, Number { key: end - 1 })
      add_run(edit runs, Run { first, last, before: was.carrier, after: now.carrier })
    }

    key = end
  }

  runs
}

// Adds a run that comes after all the others, or makes it part of the last if it carries that on.
inline fn add_run(edit runs: List<Run>, run: Run) {
  if runs.last() is some(last) and last.is_carried_on_by(run) {
    runs[runs.size - 1].last = run.last
  } else {
    runs.push(run)
  }
}

inline fn Run.is_carried_on_by(self, next: Run) -> Bool {
  @last.key + 1 == next.first.key and @before == next.before and @after == next.after
}
