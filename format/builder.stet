// Walks through an image's blocks, new blocks and moves together, in the order of their numbers,
// and writes a fresh image. A build is a fold into the empty image.
//
// The numbers are cut into sections, which are written on separate cores. Where the cuts fall makes
// no difference to the image, or to which refusal is the first.

part spec/builder
part proofs/builder
part proofs/plan
part proofs/fold

import parallel
import ./bits { Sound }
import ./block as bodies
import ./contents { Contents }
import ./image { Image }
import ./late
import ./layout { Entry }
import ./listing { Carrier, Listing, Tally }
import ./palette as palettes { Palette, Seen }
import ./recoding
import ./splice { Edit }
import ./stored { Block, are_alike, are_apart }
import ./survey { Survey }
import ./writer { Section, blocks_of }
import ../input {
  Assignment, Move, Refused, are_by_number, are_in_order, carrier_after, latest_move, latest_moves,
  sorted_blocks,
}
import ../number { Number }
import ../rules

// A section has about this many blocks or moves at most, so that its work fits in a core's cache.
pub data Grain { blocks: Int = 1024, moves: Int = 16_384 }

// This keeps the count of sections within a u16, however large the table is.
const max_samples = 20_000
const samples_per_cut = 16

// Room is reserved for a section's bodies by these guesses, in bytes.
const usual_move_size = 3
const spare_size = 128

// A block with this many moves is unpacked, unless it has over twice as many exceptions.
const many_moves = 4096

pub fn fold(base: Image, assignments: [Assignment], moves: [Move], grain: Grain = Grain {}) -> Image
    fails Refused {
  claim (fails :late(_)) == rules.has_late_move(base, moves) and not fails :future(_)
  claim if fails :late(named) { rules.is_first_late(named, base, moves) }
  claim succeeds
    == (rules.can_add(base, assignments, moves) and not rules.has_late_move(base, moves))
  claim if succeeds { rules.is_fold(result, base, assignments, moves) }

  non_block = input.first_non_block(assignments)
  blocks = if non_block is none { sorted_blocks(assignments) } else { [] }
  cuts = choose_cuts(base, blocks, moves, grain)
  found = Survey(moves, cuts, since: base.newest_move())

  // A late move is refused first, and then a range that isn't a block. An overlap or an unassigned
  // move comes last, since those are only met as the sections are written.
  late.check(base, found)
  if non_block is some(range) { fail :not_a_block(range) }

  (palette, newest) = (palette_for(base, blocks, found), found.newest())
  recoded = recoded_for(base, palette)
  spec coded = recoded else base
  spec plan = plan_for(coded, blocks, palette.carriers, moves)
  proof plan_is_acceptable(plan, coded, blocks, base, assignments)
  sections = write_sections(recoded else base, blocks, found, palette)
  _ = take recoded  // This frees its memory before the sections are joined.

  spec written = blocks_of(sections)
  folded = recoding.without_spare_carriers(writer.join(sections, palette, newest))
  proof plan_makes_fold(plan, written, folded, coded, blocks, base, assignments)
  folded
}

// Blocks can only be copied from an image that has the same codes. Returns none if this one has.
fn recoded_for(base: Image, palette: Palette) -> Image? {
  proved require every carrier in base.palette { palette.carriers.has(carrier) }
  spec coded = result else base
  claim coded.palette == palette.carriers
    and are_alike(coded.blocks, coded.palette, base.blocks, base.palette)

  carriers = base.carriers()
  if palette.carriers == carriers { none } else { recoding.recoded(base, carriers, palette) }
}

// Returns a palette of each carrier that the image, the new blocks or the moves name.
fn palette_for(base: Image, blocks: [Assignment], found: Survey) -> Palette {
  claim every carrier in base.palette { result.carriers.has(carrier) }
  claim every block in blocks { result.carriers.has(block.carrier) }
  claim every move in found.moves { result.carriers.has(move.carrier) }

  var named = Seen()
  named.add_all(base.carriers())
  for at, block in blocks {
    invariant every carrier in base.palette { named.has(carrier) }
    invariant every done in 0..at { named.has(blocks[done].carrier) }

    named.add(block.carrier)
  }

  found.note_carriers(edit named)
  Palette(named.list())
}

// Returns rising keys, each of which is the first of a block, so that no block is cut in two.
fn choose_cuts(base: Image, blocks: [Assignment], moves: [Move], grain: Grain) -> List<Int> {
  proved require are_in_order(blocks)
  claim result.sorted((a, b) => a < b) and are_cuts(result, base, blocks)

  proof first_keys_are_cuts(base, blocks)
  var cuts = sample(base.block_count(), grain.blocks, at => base.first_key(at))
  cuts += sample(blocks.size, grain.blocks, at => blocks[at].first.key)

  // With one sample for each cut, some sections would have many times their share of the moves.
  step = grain.moves.ceil_div(samples_per_cut)
  keys = sample(moves.size, step, at => moves[at].number.key).sorted()
  cuts += sample(keys.size, samples_per_cut, at => cut_before(keys[at], base, blocks))
  prove are_cuts(cuts, base, blocks)

  cuts.sort()
  cuts.dedup()
  cuts
}

// Returns the first key of the last block that starts at this key or below it, or else 0.
fn cut_before(key: Int, base: Image, blocks: [Assignment]) -> Int {
  proved require are_in_order(blocks)
  claim is_cut(result, base, blocks)

  proof first_keys_are_cuts(base, blocks)
  after = Mark(key + 1, base, blocks)
  last_old = if after.old_count > 0 { base.first_key(after.old_count - 1) } else { 0 }
  max(last_old, if after.new_count > 0 { blocks[after.new_count - 1].first.key } else { 0 })
}

// Returns the keys at every `step`th place, or further apart if that would be too many.
fn sample(count: Int, step: Int, key_at: fn(Int) -> Int) -> List<Int> {
  wide_step = max(step, count.ceil_div(max_samples))
  List.filled_by(max(count - 1, 0) / wide_step, at => key_at((at + 1) * wide_step))
}

// A place among the numbers, with how many of the image's blocks, and of the new ones, are before
// it.
data Mark { key: Int, old_count: Int, new_count: Int }

fn Mark.new(key: Int, base: Image, blocks: [Assignment]) -> Mark {
  proved require are_in_order(blocks)
  claim result.is_at(key, base, blocks)

  new_count = blocks.partition_point(block => block.first.key < key)
  Mark { key, old_count: base.count_below(key), new_count }
}

fn write_sections(
  base: Image,
  blocks: [Assignment],
  take found: Survey,
  palette: Palette,
) -> List<Section> fails Refused {
  spec plan = plan_for(base, blocks, palette.carriers, (old found).moves)
  proved require can_write(base, blocks, found.moves, palette.carriers)
  proved require found.cuts.sorted((a, b) => a < b) and are_cuts(found.cuts, base, blocks)
  claim succeeds == plan.is_acceptable() and not fails :late(_) and not fails :future(_)
  claim if succeeds {
    writer.can_join(result, palette) and plan.is_done(blocks_of(result))
  }

  cuts = found.cuts
  marks = List.filled_by(cuts.size + 2, at => {
    if at > cuts.size {
      Mark { key: Int.max_value(), old_count: base.block_count(), new_count: blocks.size }
    } else {
      Mark(if at == 0 { 0 } else { cuts[at - 1] }, base, blocks)
    }
  })

  prove marks[0].is_at(0, base, blocks)
  prove marks[0].old_count == 0
  prove every at in 0..=cuts.size { plan.is_section(marks[at], marks[at + 1]) } by {
    marks_are_ready(marks, cuts, base, blocks, palette.carriers, found.moves, at)
  }

  all_moves: ProofOnly<List<Move>> = proof_only(found.moves)
  sections = parallel.filled_by(cuts.size + 1, at => {
    proof section_has_its_moves(found.moves, cuts, marks, at)
    write_section(base, blocks, found.moves_in(at), palette, marks[at], marks[at + 1], all_moves)
  })

  prove every section in sections { section.palette_size == palette.carriers.size }
  proof plan.sections_join(sections, marks, sections.size)
  proof plan.whole_is_done(blocks_of(sections), marks[0], marks[sections.size])
  sections
}

fn write_section(
  base: Image,
  blocks: [Assignment],
  take moves: List<Move>,
  palette: Palette,
  from: Mark,
  to: Mark,
  all_moves: ProofOnly<List<Move>>,
) -> Section fails Refused {
  spec plan = plan_for(base, blocks, palette.carriers, all_moves)
  proved require can_write(base, blocks, all_moves, palette.carriers) and plan.is_section(from, to)
  proved require are_moves_between(moves, all_moves, from, to)
  claim (succeeds or not plan.is_acceptable()) and not fails :late(_) and not fails :future(_)
  claim if succeeds {
    result.palette_size == palette.carriers.size and plan.is_written(result.blocks, from, to)
  }

  spec listed = moves
  latest = latest_moves(moves)
  prove every key in from.key..to.key { latest_move(latest, key) == latest_move(listed, key) } by {
    input.winners_are_latest(latest, listed, key)
  }

  var builder = Builder {
    section: Section(palette),
    palette,
    moves_left: latest,
    moves: proof_only(latest),
    first_free_key: from.key,
  }

  builder.section.reserve(
    to.old_count - from.old_count + to.new_count - from.new_count,
    base.bodies_size(to.old_count)
      - base.bodies_size(from.old_count)
      + usual_move_size * latest.size
      + spare_size,
  )

  proof plan.own_moves_are_enough(latest, from, to)
  builder.add_all(base, blocks, from, to)
  proof plan.all_moves_are_made(latest, builder.section.blocks, from, to)

  // The guess is only far out if the moves are most of the section.
  if to.old_count == from.old_count { builder.section.shrink() }
  take builder.section
}

type Builder {
  section: Section,
  palette: read Palette,
  moves_left: [Move],
  first_free_key: Int,
  moves: ProofOnly<List<Move>>,
  edits: List<Edit> = [],
  before: Listing = Listing {},
  after: Listing = Listing {},
  tally: Tally = Tally(),
}
  claim @section.palette_size == @palette.carriers.size and @tally.is_clear()
  // The moves that are left are those of the section's that come after its last block so far.
  claim are_by_number(@moves) and @moves.all(move => @palette.carriers.has(move.carrier))
  claim @moves_left.size <= @moves.size and @moves_left == @moves[@moves.size - @moves_left.size..]
  claim every at, move in @moves {
    (move.number.key < @first_free_key) == (at < @moves.size - @moves_left.size)
  }

// Whether a block can start here, with no overlap and no unassigned move before it.
spec fn Builder.can_enter(self, first_key: Int) -> Bool {
  first_key >= @first_free_key
    and not @moves.any(move => @first_free_key <= move.number.key < first_key)
}

// Whether it has one more block than `earlier`, which is this one after its moves.
spec fn Builder.has_added(self, earlier: Builder, source: Source) -> Bool {
  @moves == earlier.moves
    and @palette.carriers == earlier.palette.carriers
    and @first_free_key == source.end()
    and @section.blocks.last() is some(block)
    and @section.blocks == earlier.section.blocks + [block]
    and source.gives(block, @palette.carriers, @moves)
}

// Adds the image's blocks and the new ones that are between two marks.
fn Builder.add_all(edit self, base: Image, blocks: [Assignment], from: Mark, to: Mark)
    fails Refused {
  spec plan = plan_for(base, blocks, old @palette.carriers, old @moves)
  proved require can_write(base, blocks, @moves, @palette.carriers) and plan.is_section(from, to)
  proved require @section.blocks.is_empty() and @first_free_key == from.key
  proved require every move in @moves { move.number.key < to.key }
  claim (succeeds or not plan.is_acceptable()) and not fails :late(_) and not fails :future(_)
  claim if succeeds {
    @palette.carriers == plan.carriers and plan.is_written(@section.blocks, from, to)
  }

  proof base.keys_are_read()
  var next_old = from.old_count, next_new = from.new_count
  while next_old < to.old_count or next_new < to.new_count {
    spec mark = Mark { key: @first_free_key, old_count: next_old, new_count: next_new }

    invariant from.old_count <= next_old <= to.old_count
      and from.new_count <= next_new <= to.new_count

    // All before the mark has been written, and if the input is right, the next block will fit.
    invariant plan.is_written(@section.blocks, from, mark)
    invariant if plan.is_acceptable() { plan.splits_nothing(mark) and mark.key <= to.key }

    is_old = next_new == to.new_count
      or (next_old < to.old_count and base.first_key(next_old) <= blocks[next_new].first.key)
    spec (written, index) =
      (@section.blocks, if is_old { next_old } else { plan.old_count + next_new })
    proof plan.next_block_fits(index, from, mark, to)
    if is_old {
      @add_old(base, next_old)
      next_old += 1
    } else {
      @add_new(blocks[next_new])
      next_new += 1
    }

    spec next = Mark { key: @first_free_key, old_count: next_old, new_count: next_new }
    proof plan.block_is_written(@section.blocks[written.size], index, mark, next, to)
    proof plan.runs_join(written, [@section.blocks[written.size]], from, mark, next)
    proof plan.step_splits_nothing(index, from, mark, next, to)
  }

  spec last = Mark { ..to, key: @first_free_key }

  // The next section's first block starts at the mark.
  if @first_free_key > to.key { fail :assigned_twice(Number { key: to.key }) }
  if @moves_left.first() is some(move) { fail :unassigned(move) }
  proof plan.runs_join(@section.blocks, [], from, last, to)
}

fn Builder.add_new(edit self, block: Assignment) fails Refused {
  spec source = Source.assigned(block)
  proved require block.first.key <= block.last.key and @palette.carriers.has(block.carrier)
  claim succeeds == (old self).can_enter(block.first.key)
    and not fails :late(_)
    and not fails :future(_)
  claim if succeeds { @has_added(old self, source) }

  size = block.last.key - block.first.key + 1
  moves = @enter_block(block.first.key, size)
  @before.reset(size, @palette.code_of(block.carrier))
  @add_moved(block.first.key, moves)
}

simd fn Builder.add_old(edit self, base: Image, index: Size) fails Refused {
  proved require index < base.blocks.size and base.palette == @palette.carriers
  spec source = Source.stored(base.blocks[index], base.palette)
  claim succeeds == (old self).can_enter(base.blocks[index].first_key)
    and not fails :late(_)
    and not fails :future(_)
  claim if succeeds { @has_added(old self, source) }

  proof base.body_is_sound(index)
  entry = base.entry(index)
  moves = @enter_block(entry.first_key, entry.header.size)
  body = base.body(entry)
  if moves.is_empty() { return @section.add_copy(entry, body) }

  // Each edit takes a search, which is slow in a long run. A day that made one might be repeated.
  if moves.size < many_moves or 2 * moves.size < entry.header.exception_count {
    list_edits(entry, body, moves, @palette, edit @edits)
    if @section.add_edited(entry, body, @edits, edit @tally) {
      proof edits_make_moves(source, @section.blocks[@section.blocks.size - 1], @edits, moves)
      return
    }
  }

  entry.header.unpack(body, edit @before)
  @add_moved(entry.first_key, moves)
}

inline fn list_edits(
  entry: Entry,
  body: Sound,
  moves: [Move],
  palette: Palette,
  edit edits: List<Edit>,
) {
  proved require entry.header.holds(body)
    and are_moves_of(moves, entry.first_key, entry.header.size, palette.carriers)
  claim bodies.can_edit(body.contents, edits, palette.carriers.size)
  claim are_edits_for(edits, moves, entry.first_key, palette.carriers)

  edits.clear()
  for move in moves {
    offset = move.number.key - entry.first_key
    edits.push(entry.header.edit_for(body, offset, palette.code_of(move.carrier)))
  }
}

// Steps past the next block, and returns the moves that are in it.
fn Builder.enter_block(edit self, first_key: Int, size: Int) -> [Move] fails Refused {
  proved require size >= 0
  claim succeeds == (old self).can_enter(first_key) and not fails :late(_) and not fails :future(_)
  claim if succeeds {
    @first_free_key == first_key + size
      and are_moves_of(result, first_key, size, @palette.carriers)
      and every key in first_key..first_key + size {
        latest_move(result, key) == latest_move(@moves, key)
      }
  }

  if first_key < @first_free_key { fail :assigned_twice(Number { key: first_key }) }

  moves = @moves_left
  if moves.first() is some(move) and move.number.key < first_key { fail :unassigned(move) }
  count = moves.find_where(move => move.number.key >= first_key + size) else moves.size
  (@moves_left, @first_free_key) = (moves[count..], first_key + size)
  moves[..count]
}

// Writes the block that `before` lists, as it is after these moves.
fn Builder.add_moved(edit self, first_key: Int, moves: [Move]) {
  spec source = Source {
    first_key,
    contents: (old @before).contents(),
    carriers: old @palette.carriers,
  }

  proved require source.is_valid()
    and are_moves_of(moves, first_key, @before.size, @palette.carriers)
  claim @section.blocks.last() is some(block)
    and @section.blocks == old @section.blocks + [block]
    and source.gives(block, @palette.carriers, moves)

  put_moves(@before, first_key, moves, @palette, edit @after)
  @section.add_codes(first_key, edit @after, edit @tally)
}

// Lists a block in `after` as it is once these moves are made.
fn put_moves(
  before: Listing,
  first_key: Int,
  moves: [Move],
  palette: Palette,
  edit after: Listing,
) {
  spec source = Source { first_key, contents: before.contents(), carriers: palette.carriers }
  proved require source.is_valid() and are_moves_of(moves, first_key, before.size, palette.carriers)
  claim after.size == before.size
    and after.contents().is_valid()
    and after.contents().is_below(palette.carriers.size)
  claim every offset in 0..after.size {
    source.has_code(moves, offset, after.contents().id_at(offset))
  } by {
    source.all_moves_are_put(after.contents(), moves, offset)
  }

  after.reset(before.size, before.default)
  (offsets, codes) = (before.offsets[..], before.ids[..])
  var next = 0
  for at, move in moves {
    // `after` has the first `next` exceptions and the first `at` moves, in order.
    invariant source.is_moved_so_far(after.contents(), moves, next, at)

    offset = move.number.key - first_key
    while next < offsets.size and offsets[next] < offset {
      proof source.exception_is_copied(after.contents(), moves, next, at)
      after.add(offsets[next], codes[next])
      next += 1
    }

    code = palette.code_of(move.carrier)
    proof source.move_is_put(after.contents(), moves, next, at, code)
    if offsets.get(next) == offset { next += 1 }
    after.add(offset, code)
  }

  proof source.rest_is_copied(after.contents(), moves, next)
  after.offsets.extend(offsets[next..])
  after.ids.extend(codes[next..])
}
