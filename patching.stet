// Makes and applies patches. A patch withdraws some of a table's blocks, and is then a fold of new
// blocks and moves. A table has only one image, so that gives the new table's very bytes.

import parallel
import ./builder
import ./changes { Assignment, Move }
import ./format/image { Image }
import ./format/layout { Entry }
import ./format/listing { Carrier }
import ./format/opening
import ./format/patch as patches { Damage, Patch, fingerprint }
import ./format/reader { Reader, Stretch }
import ./format/writer { blocks_per_section }
import ./number { Number }

pub type PatchRefused = damaged(Damage) | already_applied | wrong_table

pub PatchRefused is Shown {
  fn text(self) -> Text {
    match self {
      :damaged(damage) => damage.text()
      :already_applied => "this table is already the one that the patch makes"
      :wrong_table => "the patch is for another table"
    }
  }
}

internal fn make(before: Image, after: Image) -> Patch {
  Patch {
    old_table: fingerprint(before.bytes),
    new_table: fingerprint(after.bytes),
    newest_move: after.newest_move(),
    withdrawn: indexes_where(before, index => not is_kept(before, index, after))
      .map(index => Number { key: before.first_key(index) }),
    added: indexes_where(after, index => not is_kept(after, index, before))
      .map(index => assignment_of(after, index)),
    moves: moves_between(before, after),
  }
}

fn indexes_where(image: Image, test: fn(Size) -> Bool) -> List<Size> {
  var indexes = List<Size>()
  for index in 0..image.block_count() {
    if test(index) { indexes.push(index) }
  }

  indexes
}

// Whether a patch keeps this block, and just moves those of its numbers that differ. The other
// image has to have a block of the same numbers. If that has another default, each number that's an
// exception in neither differs, and where those are many it's cheaper to send the block afresh.
fn is_kept(image: Image, index: Size, other: Image) -> Bool {
  own = image.entry(index)
  place = other.count_below(own.first_key)
  if place == other.block_count() { return false }

  theirs = other.entry(place)
  if theirs.first_key != own.first_key or theirs.header.size != own.header.size { return false }

  (own_count, their_count) = (own.header.exception_count, theirs.header.exception_count)
  default_of(image, own) == default_of(other, theirs)
    or own.header.size - own_count - their_count <= max(own_count, their_count)
}

fn default_of(image: Image, entry: Entry) -> Carrier {
  layout.carrier(image.bytes, entry.header.default)
}

fn assignment_of(image: Image, index: Size) -> Assignment {
  entry = image.entry(index)
  Assignment {
    first: Number { key: entry.first_key },
    last: Number { key: entry.first_key + entry.header.size - 1 },
    carrier: default_of(image, entry),
  }
}

// Returns a move for each number that differs in a kept block, and each exception of an added one.
fn moves_between(before: Image, after: Image) -> List<Move> {
  count = after.block_count()
  sections = parallel.filled_by(count.ceil_div(blocks_per_section), at => {
    moves_among(before, after, at * blocks_per_section, min((at + 1) * blocks_per_section, count))
  })

  sections.flat_map(section => section)
}

// Does that for the new image's blocks from `from` up to `to`.
fn moves_among(before: Image, after: Image, from: Size, to: Size) -> List<Move> {
  var moves = List<Move>(), earlier = Reader(before), later = Reader(after)
  time = after.newest_move()
  for index in from..to {
    (block, is_added) = (assignment_of(after, index), not is_kept(after, index, before))
    as_added = Stretch { carrier: block.carrier, end: block.last.key + 1 }
    var key = block.first.key
    while key <= block.last.key {
      was = if is_added { as_added } else { earlier.stretch_at(key) }
      now = later.stretch_at(key)
      end = min(was.end, now.end)
      if now.carrier != was.carrier and now.carrier is some(carrier) {
        for moved in key..end {
          moves.push(Move { number: Number { key: moved }, carrier, time })
        }
      }

      key = end
    }
  }

  moves
}

internal fn apply(base: Image, bytes: [u8]) -> Image fails PatchRefused {
  patch = patches.read(bytes) catch damage { fail :damaged(damage) }
  own = fingerprint(base.bytes)
  if own != patch.old_table {
    fail if own == patch.new_table { :already_applied } else { :wrong_table }
  }

  patched(base, patch) else fail :damaged(:malformed)
}

// Returns none unless the patch makes the table that it names, and that table opens.
fn patched(base: Image, patch: Patch) -> Image? {
  // With the new time set first, none of the moves is an old one.
  rest = writer.without(base, patch.withdrawn, patch.newest_move)
  folded = builder.fold(rest, patch.added, patch.moves) catch _ { return none }
  if fingerprint(folded.bytes) != patch.new_table { return none }

  // A fold trusts its input to be real numbers, and its table's time to be some move's.
  opening.open(folded.bytes) catch _ { none }
}
