// Why the runs stay right as each is added, and as sections are joined.

part of differences

spec fn with_run(runs: [Run], run: Run) -> [Run] {
  if runs.last() is some(last) and last.is_carried_on_by(run) {
    runs.with_item_at(runs.size - 1, Run { ..last, last: run.last })
  } else {
    runs + [run]
  }
}

// Returns the key after the first `count` runs of a section that starts at `from`.
spec fn reach(section: [Run], count: Int, from: Int) -> Int {
  last = section.get(count - 1) else return from
  last.last.key + 1
}

// Nothing differs between one of a section's runs and the next, or the section's end.
proof fn gap_has_no_run(
  runs: [Run],
  section: [Run],
  count: Int,
  before: Image,
  after: Image,
  from: Int,
  to: Int,
) {
  require 0 <= count <= section.size, 0 <= from <= to
  require are_the_runs(section, before, after, from, to)
  require are_the_runs(runs, before, after, 0, reach(section, count, from))

  spec next = if count < section.size { section[count].first.key } else { to }
  claim are_the_runs(runs, before, after, 0, next)
}
