// Makes and applies patches. A patch withdraws some of a table's blocks, and is then a fold of new
// blocks and moves. A table has only one image, so that gives the new table's very bytes.

part proofs/patching

import parallel
import ./builder
import ./image { Image }
import ./layout { Entry }
import ./listing { Carrier }
import ./opening
import ./patch as patches { BlockLists, Damage, MoveLists, Patch, fingerprint }
import ./portions { end_of, portions_of }
import ./reader { Reader, Stretch }
import ./rising
import ./stored { Block }
import ./withdrawing
import ../input { Assignment, Move }
import ../number { Key, Number, are_numbers }
import ../rules { is_built }

pub type PatchRefused = damaged(Damage) | already_applied | wrong_table

pub PatchRefused is Shown {
  fn text(self) -> Text {
    match self {
      :damaged(damage) => damage.text()
      :already_applied => "this table is already the one that the patch makes"
      :wrong_table => "the patch is for another table"
    }
  }
}

pub fn make(before: Image, after: Image) -> List<u8> {
  claim leads_to(result, before, after)

  patch = Patch {
    old_table: fingerprint(before.bytes),
    new_table: fingerprint(after.bytes),
    newest_move: after.newest_move(),
    withdrawn: blocks_not_kept(before, after).firsts,
    added: blocks_not_kept(after, before),
    moves: moves_between(before, after),
  }

  prove is_patch(patch, before, after)
  patch.bytes()
}

// Returns them in order, each with its default carrier.
fn blocks_not_kept(image: Image, other: Image) -> BlockLists {
  claim are_not_kept(result, image.blocks, image, other)

  var blocks = BlockLists {}
  for index in 0..image.block_count() {
    invariant are_not_kept(blocks, image.blocks[..index], image, other)

    if not is_kept(image, index, other) { blocks.add(assignment_of(image, index)) }
  }

  blocks
}

// Whether a patch keeps this block, and just moves those of its numbers that differ. The other
// image has to have a block of the same numbers. If that has another default, each number that's an
// exception in neither differs, and where those are many it's cheaper to send the block afresh.
fn is_kept(image: Image, index: Size, other: Image) -> Bool {
  proved require index < image.blocks.size
  claim result == keeps(image, image.blocks[index], other)

  proof image.body_is_sound(index)
  own = image.entry(index)
  place = other.count_below(own.first_key)
  if place == other.block_count() { return false }

  proof other.body_is_sound(place)
  theirs = other.entry(place)
  if theirs.first_key != own.first_key or theirs.header.size != own.header.size { return false }

  (own_count, their_count) = (own.header.exception_count, theirs.header.exception_count)
  default_of(image, own) == default_of(other, theirs)
    or own.header.size - own_count - their_count <= max(own_count, their_count)
}

fn default_of(image: Image, entry: Entry) -> Carrier {
  layout.carrier(image.bytes, entry.header.default)
}

fn assignment_of(image: Image, index: Size) -> Assignment {
  proved require index < image.blocks.size
  claim is_assignment_of(result, image.blocks[index], image)

  proof image.body_is_sound(index)
  entry = image.entry(index)
  Assignment {
    first: Number { key: entry.first_key },
    last: Number { key: entry.first_key + entry.header.size - 1 },
    carrier: default_of(image, entry),
  }
}

// Returns a move for each number that differs in a kept block, and each exception of an added one.
fn moves_between(before: Image, after: Image) -> MoveLists {
  claim are_moves_for(result, before, after, 0, after.blocks.size)

  portions = portions_of(after.block_count())
  sections = parallel.filled_by(portions.size, at => {
    moves_among(before, after, portions[at].start, portions[at].end)
  })

  var moves = MoveLists {}
  for at, section in sections {
    invariant are_moves_for(moves, before, after, 0, end_of(portions, at))

    moves.extend(section)
  }

  moves
}

// Does that for the new image's blocks from `from` up to `to`.
fn moves_among(before: Image, after: Image, from: Size, to: Size) -> MoveLists {
  proved require from <= to <= after.blocks.size
  claim are_moves_for(result, before, after, from, to)

  // Pushing to the fields of a MoveLists made this loop slower, by up to a tenth.
  var keys = List<Key>(), carriers = List<Carrier>()
  var earlier = Reader(before), later = Reader(after)
  for index in from..to {
    invariant every next in after.blocks[index..] {
      max(earlier.last_key, later.last_key) <= next.first_key
    }

    spec target = after.blocks[index]
    (block, is_added) = (assignment_of(after, index), not is_kept(after, index, before))
    as_added = Stretch { carrier: block.carrier, end: block.last.key + 1 }
    var key = block.first.key
    while key <= block.last.key {
      invariant are_moves_for(MoveLists { keys, carriers }, before, after, from, index)
      invariant every done in block.first.key..min(key, target.end()) {
        is_settled(done, target, keys, before, after)
      }

      was = if is_added { as_added } else { earlier.stretch_at(key) }
      now = later.stretch_at(key)
      end = min(was.end, now.end)
      if now.carrier != was.carrier and now.carrier is some(carrier) {
        spec so_far = keys
        for moved in key..end {
          invariant carriers.size == keys.size and are_true_of(MoveLists { keys, carriers }, after)
          invariant so_far.is_prefix_of(keys)
          invariant every done in key..moved { keys.any(listed => listed == done) }

          number = Number { key: moved }
          keys.push(number.key)
          carriers.push(carrier)
        }
      }

      key = end
    }
  }

  MoveLists { keys, carriers }
}

pub fn apply(base: Image, bytes: [u8]) -> Image fails PatchRefused {
  spec own_sum = fingerprint(base.bytes)
  claim if patches.read(bytes) returns patch {
    (fails :already_applied) == (own_sum != patch.old_table and own_sum == patch.new_table)
      and (fails :wrong_table) == (own_sum != patch.old_table and own_sum != patch.new_table)
      and (fails or fingerprint(result.bytes) == patch.new_table)
  } else {
    fails :damaged(_)
  }

  claim if succeeds { opening.open returned _ }
  claim every target: Image {
    if leads_to(bytes, base, target) and is_built(target) {
      if succeeds { result.bytes == target.bytes } else { fails :damaged(:malformed) }
    }
  }

  patch = patches.read(bytes) catch damage { fail :damaged(damage) }
  own = fingerprint(base.bytes)
  if own != patch.old_table {
    fail if own == patch.new_table { :already_applied } else { :wrong_table }
  }

  fresh = patched(base, patch) else fail :damaged(:malformed)

  // A forged patch can leave a time and no blocks. A fold wouldn't notice that, since no caller can
  // give it such a table.
  opening.open(fresh.bytes) catch _ { fail :damaged(:malformed) }
}

// Returns none unless the patch makes the table that it names.
fn patched(base: Image, take patch: Patch) -> Image? {
  spec given = old patch
  proved require rising.are_in_order(patch.withdrawn)
  claim if result is some(image) { fingerprint(image.bytes) == given.new_table }
  claim every target: Image {
    if is_patch(given, base, target) and is_built(target) {
      result is some(image) and image.bytes == target.bytes
    }
  }

  // With the new time set first, none of the moves is an old one.
  rest = withdrawing.without(base, patch.withdrawn, patch.newest_move)
  new_table = patch.new_table
  (blocks, moves) = patch.into_input() catch _ { return none }
  prove every target: Image {
    if is_patch(given, base, target) and is_built(target) {
      rules.can_add(rest, blocks, moves) and not rules.has_late_move(rest, moves)
    }
  } by {
    if is_patch(given, base, target) and is_built(target) {
      patch_can_be_folded(given, blocks, moves, base, rest, target)
    }
  }

  folded = builder.fold(rest, blocks, moves) catch _ { return none }
  prove every target: Image {
    if is_patch(given, base, target) and is_built(target) { folded.bytes == target.bytes }
  } by {
    if is_patch(given, base, target) and is_built(target) {
      fold_gives_target(given, blocks, moves, base, rest, folded, target)
    }
  }

  if fingerprint(folded.bytes) == new_table { folded } else { none }
}
