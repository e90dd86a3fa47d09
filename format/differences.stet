// Lists the numbers whose lookups differ between two images.

part proofs/differences

import parallel
import ./image { Image }
import ./portions { blocks_per_portion }
import ./reader { Reader }
import ./rising
import ../number { Number }
import ../runs { Run, are_tidy }

// Whether these are the runs of just the keys from `from` up to `to`.
spec fn are_the_runs(runs: [Run], before: Image, after: Image, from: Int, to: Int) -> Bool {
  are_tidy(runs)
    and runs.all(
      run => from <= run.first.key and run.last.key < to and run.is_true_of(before, after)
    )
    and every key in from..to {
      before.answer(key) == after.answer(key) or runs.any(run => run.covers(key))
    }
}

// Keys are in order of length and then of value, and those of different lengths never touch. So
// the runs need only be in the order of their keys.
pub fn between(before: Image, after: Image) -> List<Run> {
  claim are_the_runs(result, before, after, 0, Int.max_value())

  bounds = [0] + choose_cuts(before, after) + [Int.max_value()]
  sections =
    parallel.filled_by(bounds.size - 1, at => among(before, after, bounds[at], bounds[at + 1]))

  var runs = List<Run>()
  for at, section in sections {
    for done, run in section {
      invariant are_the_runs(runs, before, after, 0, reach(section, done, bounds[at]))

      proof gap_has_no_run(runs, section, done, before, after, bounds[at], bounds[at + 1])
      add_run(edit runs, run)
    }

    proof gap_has_no_run(runs, section, section.size, before, after, bounds[at], bounds[at + 1])
  }

  runs
}

// Returns rising keys. None cuts a block in two, since each section would have to unpack all of it.
fn choose_cuts(before: Image, after: Image) -> List<Int> {
  claim rising.are_rising(result)

  proof after.keys_are_read()
  var cuts = List<Int>()
  for index in blocks_per_portion..after.block_count() by blocks_per_portion {
    invariant rising.are_rising(cuts)
    invariant every cut in cuts { after.blocks[..index].any(block => block.first_key == cut) }

    key = after.first_key(index)
    if not cuts_a_block(key, before) { cuts.push(key) }
  }

  cuts
}

fn cuts_a_block(key: Int, image: Image) -> Bool {
  count = image.count_below(key)
  if count == 0 { return false }
  entry = image.entry(count - 1)
  key - entry.first_key < entry.header.size
}

// Returns the runs among the keys from `from` up to `to`.
fn among(before: Image, after: Image, from: Int, to: Int) -> List<Run> {
  proved require 0 <= from <= to
  claim are_the_runs(result, before, after, from, to)

  var runs = List<Run>(), earlier = Reader(before), later = Reader(after), key = from
  while key < to {
    invariant from <= key <= to and earlier.last_key <= key and later.last_key <= key
    invariant are_the_runs(runs, before, after, from, key)

    (was, now) = (earlier.stretch_at(key), later.stretch_at(key))
    end = min(min(was.end, now.end), to)
    if was.carrier != now.carrier {
      (first, last) = (Number { key }, Number { key: end - 1 })
      run = Run { first, last, before: was.carrier, after: now.carrier }
      add_run(edit runs, run)
    }

    key = end
  }

  runs
}

// Adds a run that comes after all the others, or makes it part of the last if it carries that on.
inline fn add_run(edit runs: List<Run>, run: Run) {
  claim runs == with_run(old runs, run)

  if runs.last() is some(last) and last.is_carried_on_by(run) {
    runs[runs.size - 1].last = run.last
  } else {
    runs.push(run)
  }
}
