// What comes of comparing two tables: runs of numbers whose lookups differ.

import ./format/image { Image }
import ./format/listing { Carrier }
import ./number { Number }

// The numbers from `first` to `last`, both included, had one carrier and now have another. An
// unassigned number's carrier is none.
pub data Run { first: Number, last: Number, before: Carrier?, after: Carrier? }

internal spec fn Run.covers(self, key: Int) -> Bool { @first.key <= key <= @last.key }

// Whether each of its numbers had its one carrier, and now has its other.
internal spec fn Run.is_true_of(self, before: Image, after: Image) -> Bool {
  @first.key <= @last.key and @before != @after and every key in @first.key..=@last.key {
    before.answer(key) == @before and after.answer(key) == @after
  }
}

// Whether the runs are in order, and no two could be one.
internal spec fn are_tidy(runs: [Run]) -> Bool {
  (every j in 0..runs.size {
    every i in 0..j { runs[i].last.key < runs[j].first.key }
  })
    and every at in 1..runs.size {
      runs[at].first.key - runs[at - 1].last.key > 1
        or runs[at].before != runs[at - 1].before
        or runs[at].after != runs[at - 1].after
    }
}

internal inline fn Run.is_carried_on_by(self, next: Run) -> Bool {
  @last.key + 1 == next.first.key and @before == next.before and @after == next.after
}
