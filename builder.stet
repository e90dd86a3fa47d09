// Walks through an image's blocks, new blocks and moves together, in the order of their numbers,
// and writes a fresh image. A build is a fold into the empty image.
//
// The numbers are cut into sections, which are written on separate cores. Where the cuts fall makes
// no difference to the image, or to which refusal is the first.

part proofs/builder

import parallel
import ./changes {
  Assignment, Move, Refused, are_by_number, carrier_after, latest_move, latest_moves, newest_time,
  sorted_blocks,
}
import ./format/bits { Sound }
import ./format/block as bodies
import ./format/contents { Contents }
import ./format/image { Image }
import ./format/layout { Entry }
import ./format/listing { Carrier, Listing }
import ./format/palette as palettes { Palette, Seen }
import ./format/splice { Edit }
import ./format/stored { Block, are_apart }
import ./format/writer { Section }
import ./number { Number }
import ./survey { Survey }

// A section has about this many blocks or moves at most, so that its work fits in a core's cache.
internal data Grain { blocks: Int = 1024, moves: Int = 16_384 }

// This keeps the count of sections within a u16, however large the table is.
const max_samples = 20_000
const samples_per_cut = 16

// Room is reserved for a section's bodies by these guesses, in bytes.
const usual_move_size = 3
const spare_size = 128

internal fn fold(
  base: Image,
  assignments: [Assignment],
  moves: [Move],
  grain: Grain = Grain {},
) -> Image fails Refused {
  blocks = sorted_blocks(assignments) catch refusal {
    _ = newest_time(moves, since: base.newest_move())  // A late move is the first to be refused.
    fail refusal
  }

  cuts = choose_cuts(base, blocks, moves, grain)
  found = Survey(moves, cuts, since: base.newest_move())

  var named = Seen()
  for carrier in base.carriers() { named.add(carrier) }
  for block in blocks { named.add(block.carrier) }
  found.note_carriers(edit named)
  palette = Palette(named.list())

  // Blocks can only be copied from an image that has the same codes.
  newest = found.newest()
  sections = if named.count == base.layout.palette_size {
    write_sections(base, blocks, found, palette)
  } else {
    write_sections(writer.recoded(base, palette), blocks, found, palette)
  }

  writer.finish(sections, palette, newest)
}

// Returns rising keys, each of which is the first of a block, so that no block is cut in two.
fn choose_cuts(base: Image, blocks: [Assignment], moves: [Move], grain: Grain) -> List<Int> {
  claim result.sorted((a, b) => a < b)

  var cuts = sample(base.block_count(), grain.blocks, at => base.first_key(at))
  cuts += sample(blocks.size, grain.blocks, at => blocks[at].first.key)

  // With one sample for each cut, some sections would have many times their share of the moves.
  step = grain.moves.ceil_div(samples_per_cut)
  keys = sample(moves.size, step, at => moves[at].number.key).sorted()
  cuts += sample(keys.size, samples_per_cut, at => {
    (old_count, new_count) = blocks_below(keys[at] + 1, base, blocks)
    last_old = if old_count > 0 { base.first_key(old_count - 1) } else { 0 }
    max(last_old, if new_count > 0 { blocks[new_count - 1].first.key } else { 0 })
  })

  cuts.sort()
  cuts.dedup()
  cuts
}

// Returns the keys at every `step`th place, or further apart if that would be too many.
fn sample(count: Int, step: Int, key_at: fn(Int) -> Int) -> List<Int> {
  wide_step = max(step, count.ceil_div(max_samples))
  List.filled_by(max(count - 1, 0) / wide_step, at => key_at((at + 1) * wide_step))
}

// Returns how many of the image's blocks, and how many of the new ones, start below this key.
fn blocks_below(key: Int, base: Image, blocks: [Assignment]) -> (Int, Int) {
  (base.count_below(key), blocks.partition_point(block => block.first.key < key))
}

fn write_sections(
  base: Image,
  blocks: [Assignment],
  take found: Survey,
  palette: Palette,
) -> List<Section> fails Refused {
  cuts = found.cuts
  parallel.filled_by(cuts.size + 1, at => {
    (old_start, new_start) = if at == 0 { (0, 0) } else { blocks_below(cuts[at - 1], base, blocks) }
    (old_end, new_end) = if at == cuts.size {
      (base.block_count(), blocks.size)
    } else {
      blocks_below(cuts[at], base, blocks)
    }

    latest = latest_moves(found.moves_in(at))
    var builder = Builder {
      section: Section(palette),
      palette,
      moves_left: latest,
      moves: moves_of(latest),
      first_free_key: end_of_blocks(base, old_start, blocks[..new_start]),
    }

    builder.section.reserve(
      old_end - old_start + new_end - new_start,
      base.bodies_size(old_end)
        - base.bodies_size(old_start)
        + usual_move_size * latest.size
        + spare_size,
    )

    builder.add_all(base, old_start, old_end, blocks[new_start..new_end])

    // The guess is only far out if the moves are most of the section.
    if old_end == old_start { builder.section.shrink() }
    take builder.section
  })
}

// Returns the key after the image's first `count` blocks and these new ones, unless any overlap.
fn end_of_blocks(base: Image, count: Int, blocks: [Assignment]) -> Int {
  new_end = blocks.last().map(block => block.last.key + 1) else 0
  if count == 0 { return new_end }
  last_old = base.entry(count - 1)
  max(new_end, last_old.first_key + last_old.header.size)
}

type Builder {
  section: Section,
  palette: read Palette,
  moves_left: [Move],
  first_free_key: Int,
  moves: ProofOnly<List<Move>>,
  edits: List<Edit> = [],
  before: Listing = Listing {},
  after: Listing = Listing {},
}
  claim @section.palette_size == @palette.carriers.size
  // The moves that are left are those of the section's that come after its last block so far.
  claim are_by_number(@moves) and @moves.all(move => @palette.carriers.has(move.carrier))
  claim @moves_left.size <= @moves.size and @moves_left == @moves[@moves.size - @moves_left.size..]
  claim every at, move in @moves {
    (move.number.key < @first_free_key) == (at < @moves.size - @moves_left.size)
  }

// Whether a block can start here, with no overlap and no unassigned move before it.
spec fn Builder.can_enter(self, first_key: Int) -> Bool {
  first_key >= @first_free_key
    and not @moves.any(move => @first_free_key <= move.number.key < first_key)
}

// Whether it has one more block than `earlier`, which is this one after its moves.
spec fn Builder.has_added(self, earlier: Builder, source: Source) -> Bool {
  @moves == earlier.moves
    and @palette.carriers == earlier.palette.carriers
    and @first_free_key == source.end()
    and @section.blocks.last() is some(block)
    and @section.blocks == earlier.section.blocks + [block]
    and source.gives(block, @palette.carriers, @moves)
}

// Adds the image's blocks from `start` up to `end`, and the new ones among them.
fn Builder.add_all(edit self, base: Image, start: Int, end: Int, blocks: [Assignment])
    fails Refused {
  var next_old = start
  for block in blocks {
    while next_old < end and base.first_key(next_old) <= block.first.key {
      @add_old(base, next_old)
      next_old += 1
    }

    @add_new(block)
  }

  for index in next_old..end { @add_old(base, index) }
  if @moves_left.first() is some(move) { fail :unassigned(move) }
}

fn Builder.add_new(edit self, block: Assignment) fails Refused {
  spec source = Source.assigned(block)
  proved require block.first.key <= block.last.key and @palette.carriers.has(block.carrier)
  claim succeeds == (old self).can_enter(block.first.key) and not fails :late(_)
  claim if succeeds { @has_added(old self, source) }

  size = block.last.key - block.first.key + 1
  moves = @enter_block(block.first.key, size)
  @before.reset(size, @palette.code_of(block.carrier))
  @add_moved(block.first.key, moves)
}

simd fn Builder.add_old(edit self, base: Image, index: Size) fails Refused {
  proved require index < base.blocks.size and base.palette == @palette.carriers
  spec source = Source.stored(base.blocks[index], base.palette)
  claim succeeds == (old self).can_enter(base.blocks[index].first_key) and not fails :late(_)
  claim if succeeds { @has_added(old self, source) }

  proof base.body_is_sound(index)
  entry = base.entry(index)
  moves = @enter_block(entry.first_key, entry.header.size)
  body = base.body(entry)
  if moves.is_empty() { return @section.add_copy(entry, body) }

  list_edits(entry, body, moves, @palette, edit @edits)
  if @section.add_edited(entry, body, @edits) {
    proof edits_make_moves(source, @section.blocks[@section.blocks.size - 1], @edits, moves)
    return
  }

  entry.header.unpack(body, edit @before)
  @add_moved(entry.first_key, moves)
}

inline fn list_edits(
  entry: Entry,
  body: Sound,
  moves: [Move],
  palette: Palette,
  edit edits: List<Edit>,
) {
  proved require entry.header.holds(body)
    and are_moves_of(moves, entry.first_key, entry.header.size, palette.carriers)
  claim bodies.can_edit(body.contents, edits, palette.carriers.size)
  claim are_edits_for(edits, moves, entry.first_key, palette.carriers)

  proof entry.header.is_read(body)
  edits.clear()
  for at, move in moves {
    invariant are_edits_for(edits, moves[..at], entry.first_key, palette.carriers)
    invariant every change in edits {
      change.is_edit_of(body.contents.offsets, body.contents.size)
        and change.adds == (change.code != body.contents.default)
    }

    offset = move.number.key - entry.first_key
    edits.push(entry.header.edit_for(body, offset, palette.code_of(move.carrier)))
  }
}

// Steps past the next block, and returns the moves that are in it.
fn Builder.enter_block(edit self, first_key: Int, size: Int) -> [Move] fails Refused {
  proved require size >= 0
  claim succeeds == (old self).can_enter(first_key) and not fails :late(_)
  claim if succeeds {
    @first_free_key == first_key + size
      and are_moves_of(result, first_key, size, @palette.carriers)
      and every key in first_key..first_key + size {
        latest_move(result, key) == latest_move(@moves, key)
      }
  }

  if first_key < @first_free_key { fail :assigned_twice(Number { key: first_key }) }

  moves = @moves_left
  if moves.first() is some(move) and move.number.key < first_key { fail :unassigned(move) }
  count = moves.find_where(move => move.number.key >= first_key + size) else moves.size
  proof run_has_its_moves(@moves, @moves.size - moves.size, count, first_key, first_key + size)
  (@moves_left, @first_free_key) = (moves[count..], first_key + size)
  moves[..count]
}

// Writes the block that `before` lists, as it is after these moves.
fn Builder.add_moved(edit self, first_key: Int, moves: [Move]) {
  spec source = Source {
    first_key,
    contents: (old @before).contents(),
    carriers: old @palette.carriers,
  }

  proved require source.is_valid()
    and are_moves_of(moves, first_key, @before.size, @palette.carriers)
  claim @section.blocks.last() is some(block)
    and @section.blocks == old @section.blocks + [block]
    and source.gives(block, @palette.carriers, moves)

  merge(@before, first_key, moves, @palette, edit @after)
  @section.add(first_key, edit @after)
}

fn merge(before: Listing, first_key: Int, moves: [Move], palette: Palette, edit after: Listing) {
  spec source = Source { first_key, contents: before.contents(), carriers: palette.carriers }
  proved require source.is_valid() and are_moves_of(moves, first_key, before.size, palette.carriers)
  claim after.size == before.size
    and after.contents().is_valid()
    and after.contents().is_below(palette.carriers.size)
  claim every offset in 0..after.size {
    source.has_code(moves, offset, after.contents().id_at(offset))
  } by {
    source.merge_is_right(after.contents(), moves, offset)
  }

  after.reset(before.size, before.default)
  (offsets, carriers) = (before.offsets[..], before.carriers[..])
  var next = 0
  for at, move in moves {
    invariant source.is_merged(after.contents(), moves, next, at)

    offset = move.number.key - first_key
    while next < offsets.size and offsets[next] < offset {
      invariant source.is_merged(after.contents(), moves, next, at)

      proof source.listed_number_is_merged(after.contents(), moves, next, at)
      after.add(offsets[next], carriers[next])
      next += 1
    }

    code = palette.code_of(move.carrier)
    proof source.move_is_merged(after.contents(), moves, next, at, code)
    if offsets.get(next) == offset { next += 1 }
    after.add(offset, code)
  }

  proof source.rest_is_merged(after.contents(), moves, next)
  after.offsets.extend(offsets[next..])
  after.carriers.extend(carriers[next..])
  prove source.is_merged(after.contents(), moves, offsets.size, moves.size)
}

fn moves_of(moves: [Move]) -> ProofOnly<List<Move>> { proof_only(moves) }
