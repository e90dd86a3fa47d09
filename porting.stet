// Says which carrier serves a phone number, even if its owner has switched and kept the number.
//
// A table is one run of bytes, its image, which lookups read in place. format/ describes it, and
// has all the code that reads or writes one.

pub module

import ./format/builder
import ./format/differences
import ./format/image { Image }
import ./format/listing
import ./format/merging
import ./format/opening
import ./format/patch as patches
import ./format/patching
import ./format/writer
import ./input
import ./number
import ./rules
import ./runs

pub type Number = number.Number
pub type NotANumber = number.NotANumber
pub type Carrier = listing.Carrier
pub type Assignment = input.Assignment
pub type Move = input.Move
pub type Refused = input.Refused
pub type Damaged = opening.Damaged
pub type PatchRefused = patching.PatchRefused
pub type PatchDamage = patches.Damage
pub type Run = runs.Run

pub type Table { image: Image }

// The blocks and moves can be in any order. A number gets the carrier of its move with the greatest
// time, and of two at one time, the one that's listed later.
//
// `time_limit` is the latest time to believe. A move with a greater time refuses the whole call.
pub fn build(assignments: [Assignment], moves: [Move], time_limit: u64? = none) -> Table
    fails Refused {
  spec future = rules.future_move(moves, time_limit)
  claim if future is some(move) {
    fails :future(named) and named == move
  } else {
    never fails :future(_)
  }

  claim succeeds == (future is none and rules.can_build(assignments, moves)) and not fails :late(_)
  claim if succeeds { rules.is_build(result.image, assignments, moves) }
  claim if succeeds and time_limit is some(limit) { result.image.newest_move() <= limit }

  input.check_times(moves, time_limit)
  Table { image: builder.fold(writer.empty(), assignments, moves) }
}

// Checks every byte of an image that was saved or sent, and keeps it. So open an image once, and
// not for each lookup. One of version 1 is converted, and `bytes` then returns the current version.
pub fn open(take bytes: List<u8>) -> Table fails Damaged { Table { image: opening.open(bytes) } }

// Returns the carrier that serves a number, or none if it isn't in any block.
pub fn Table.lookup(self, phone: Number) -> Carrier? {
  claim never allocates
  claim never panics
  claim result == @image.answer(phone.key)
  claim (result is not none) == @image.covers(phone.key)

  @image.carrier_of(phone.key)
}

// Returns what `lookup` would for each number. On a large table, it's several times as fast.
pub fn Table.lookup_all(self, phones: [Number]) -> List<Carrier?> {
  claim never panics
  claim result.size == phones.size
    and every at, phone in phones { result[at] == @image.answer(phone.key) }

  @image.carriers_of(phones)
}

// Returns a fresh table that also has these blocks and moves, and leaves this one as it is. The new
// one has the same bytes as a build from all the blocks and moves so far, with these listed last.
//
// A move may be older than `newest_move_time`. It's only refused as late if it's the one that
// decides its number's carrier, and this table gives that number another.
//
// `time_limit` is as for `build`. It judges only these moves, and the fresh table doesn't keep it.
pub fn Table.fold(self, assignments: [Assignment], moves: [Move], time_limit: u64? = none) -> Table
    fails Refused {
  spec future = rules.future_move(moves, time_limit)
  spec is_late = rules.has_late_move(@image, moves)
  claim if future is some(move) {
    fails :future(named) and named == move
  } else {
    never fails :future(_)
  }

  claim (fails :late(_)) == (future is none and is_late)
  claim if fails :late(named) { rules.is_first_late(named, @image, moves) }
  claim succeeds == (future is none and not is_late and rules.can_add(@image, assignments, moves))
  claim if succeeds { rules.is_fold(result.image, @image, assignments, moves) }
  claim if succeeds and time_limit is some(limit) {
    result.image.newest_move() <= max(limit, @image.newest_move())
  }

  input.check_times(moves, time_limit)
  Table { image: builder.fold(@image, assignments, moves) }
}

// Returns a fresh table in which each number of the old carrier has the new one, and leaves this
// one as it is. The blocks and `newest_move_time` stay as they were.
//
// The table doesn't remember the merge, so a later block or move may use the old id again.
pub fn Table.merge(self, old_carrier: Carrier, new_carrier: Carrier) -> Table {
  claim rules.is_merge(result.image, @image, old_carrier, new_carrier)
  claim if old_carrier == new_carrier { result.image.bytes == @image.bytes }
  claim if rules.is_built(@image) and every key: Int { @image.answer(key) != old_carrier } {
    result.image.bytes == @image.bytes
  }

  claim if rules.is_built(@image) { rules.is_built(result.image) }

  Table { image: merging.merge(@image, old_carrier, new_carrier) }
}

// Returns the bytes of a patch, to save or send, that turns this table into the other.
pub fn Table.patch_to(self, other: Table) -> List<u8> {
  claim patching.leads_to(result, @image, other.image)

  patching.make(@image, other.image)
}

// Returns a fresh table with the bytes of the patch's new one, and leaves this one as it is. So it
// has that one's blocks and `newest_move_time`, even if that's earlier.
pub fn Table.apply(self, patch: [u8]) -> Table fails PatchRefused {
  spec own = patches.fingerprint(@image.bytes)
  claim if patches.read(patch) returns parsed {
    (fails :already_applied) == (own != parsed.old_table and own == parsed.new_table)
      and (fails :wrong_table) == (own != parsed.old_table and own != parsed.new_table)
      and (fails or patches.fingerprint(result.image.bytes) == parsed.new_table)
  } else {
    fails :damaged(_)
  }

  claim every target: Image {
    if patching.leads_to(patch, @image, target) and rules.is_built(target) {
      if succeeds { result.image.bytes == target.bytes } else { fails :damaged(:malformed) }
    }
  }

  Table { image: patching.apply(@image, patch) }
}

// Returns the numbers whose lookups differ in the other table, in order of length and then of
// value. Each run is as long as it can be, even across the edges of blocks.
pub fn Table.changes_to(self, other: Table) -> List<Run> {
  claim every phone: Number {
    result.any(run => run.covers(phone.key))
      == (@image.answer(phone.key) != other.image.answer(phone.key))
  }

  claim result.all(run => run.is_true_of(@image, other.image)) and runs.are_tidy(result)

  differences.between(@image, other.image)
}

// Returns 0 if there have been no moves.
pub fn Table.newest_move_time(self) -> u64 {
  claim result == @image.newest_move()

  @image.newest_move()
}

// Returns the image, to save or send.
pub fn Table.bytes(self) -> [u8] {
  claim result == @image.bytes

  @image.bytes
}

// Folding into a table that was built gives the same bytes as building from both days' changes.
// allow(not-assumed): it's about lists that code can hold, so whoever cites it proves it again.
pub proof fn folding_is_building(
  blocks: [Assignment],
  moves: [Move],
  new_blocks: [Assignment],
  new_moves: [Move],
  limit: u64?,
  new_limit: u64?,
) {
  require (blocks + new_blocks).size <= Size.max_items(),
    (moves + new_moves).size <= Size.max_items()
  claim if build(blocks, moves, limit) returns table
      and table.fold(new_blocks, new_moves, new_limit) returns folded {
    rules.can_build(blocks + new_blocks, moves + new_moves)
      and if build(blocks + new_blocks, moves + new_moves) returns built {
        built.bytes() == folded.bytes()
      }
  }

  if build(blocks, moves, limit) returns table
      and table.fold(new_blocks, new_moves, new_limit) returns folded {
    rules.fold_is_build(folded.image, table.image, blocks, moves, new_blocks, new_moves)
    if build(blocks + new_blocks, moves + new_moves) returns built {
      rules.builds_are_equal(built.image, folded.image, blocks + new_blocks, moves + new_moves)
    }
  }
}

// A day's moves can always be folded in a second time, and that changes no answer.
// allow(not-assumed): it's about lists that code can hold, so whoever cites it proves it again.
pub proof fn repeating_a_day_is_harmless(
  table: Table,
  blocks: [Assignment],
  moves: [Move],
  phone: Number,
) {
  claim if table.fold(blocks, moves) returns once {
    rules.can_add(once.image, [], moves)
      and not rules.has_late_move(once.image, moves)
      and if once.fold([], moves) returns twice { twice.lookup(phone) == once.lookup(phone) }
  }

  if table.fold(blocks, moves) returns once {
    rules.repeat_is_not_late(once.image, table.image, blocks, moves)
  }
}

// Merging in a table that was built gives the same bytes as building from the edited history.
// allow(not-assumed): it's about lists that code can hold, so whoever cites it proves it again.
pub proof fn merging_is_building(
  blocks: [Assignment],
  moves: [Move],
  old_carrier: Carrier,
  new_carrier: Carrier,
) {
  spec new_blocks = rules.edited_blocks(blocks, old_carrier, new_carrier)
  spec new_moves = rules.edited_moves(moves, old_carrier, new_carrier)
  claim if build(blocks, moves) returns table
      and table.merge(old_carrier, new_carrier) returns merged {
    rules.can_build(new_blocks, new_moves)
      and if build(new_blocks, new_moves) returns built { built.bytes() == merged.bytes() }
  }

  if build(blocks, moves) returns table and table.merge(old_carrier, new_carrier) returns merged {
    rules.build_is_built(table.image, blocks, moves)
    merging.merge_is_build(merged.image, table.image, blocks, moves, old_carrier, new_carrier)
    if build(new_blocks, new_moves) returns built {
      rules.builds_are_equal(built.image, merged.image, new_blocks, new_moves)
    }
  }
}

// A table that's saved and opened again has the same bytes, blocks and answers.
pub proof fn opening_changes_nothing(table: Table, phone: Number) {
  claim if open(table.bytes().list()) returns opened {
    opened.bytes() == table.bytes()
      and opened.image.blocks == table.image.blocks
      and opened.image.answer(phone.key) == table.image.answer(phone.key)
  }

  if open(table.bytes().list()) returns opened { opened.image.is_fixed_by_bytes(table.image) }
}

// A patch that's applied to its old table gives the new one's bytes.
pub proof fn a_patch_gives_the_new_table(before: Table, after: Table) {
  require rules.is_built(after.image)
  claim if before.patch_to(after) returns patch and before.apply(patch) returns patched {
    patched.bytes() == after.bytes()
  }
}

// That holds for each table that has the bytes of a build, however it came by them.
// allow(not-assumed): it's about lists that code can hold, so whoever cites it proves it again.
pub proof fn a_build_can_be_patched_to(table: Table, blocks: [Assignment], moves: [Move]) {
  claim if build(blocks, moves) returns built and built.bytes() == table.bytes() {
    rules.is_built(table.image)
  }

  if build(blocks, moves) returns built and built.bytes() == table.bytes() {
    rules.build_is_built(built.image, blocks, moves)
    built.image.is_fixed_by_bytes(table.image)
  }
}
