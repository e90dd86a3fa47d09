// Walks through an image's blocks, new blocks and moves together, in the order of their numbers,
// and writes a fresh image. A build is a fold into the empty image.
//
// The numbers are cut into sections, which are written on separate cores. Where the cuts fall makes
// no difference to the image, or to which refusal is the first.

import parallel
import ./changes { Assignment, Move, Refused, latest_moves, newest_time, sorted_blocks }
import ./format/image { Image }
import ./format/listing { Listing }
import ./format/palette as palettes { Palette, Seen }
import ./format/splice { Edit }
import ./format/writer { Section }
import ./number { Number }
import ./survey { Survey }

// A section has about this many blocks or moves at most, so that its work fits in a core's cache.
internal data Grain { blocks: Int = 1024, moves: Int = 16_384 }

// This keeps the count of sections within a u16, however large the table is.
const max_samples = 20_000
const samples_per_cut = 16

// Room is reserved for a section's bodies by these guesses, in bytes.
const usual_move_size = 3
const spare_size = 128

internal fn fold(
  base: Image,
  assignments: [Assignment],
  moves: [Move],
  grain: Grain = Grain {},
) -> Image fails Refused {
  blocks = sorted_blocks(assignments) catch refusal {
    _ = newest_time(moves, since: base.newest_move())  // A late move is the first to be refused.
    fail refusal
  }

  cuts = choose_cuts(base, blocks, moves, grain)
  found = Survey(moves, cuts, since: base.newest_move())

  var named = Seen()
  for carrier in base.carriers() { named.add(carrier) }
  for block in blocks { named.add(block.carrier) }
  found.note_carriers(edit named)
  palette = Palette(named.list())

  // Blocks can only be copied from an image that has the same codes.
  newest = found.newest()
  sections = if named.count == base.layout.palette_size {
    write_sections(base, blocks, found, palette)
  } else {
    write_sections(writer.recoded(base, palette), blocks, found, palette)
  }

  writer.finish(sections, palette, newest)
}

// Returns rising keys, each of which is the first of a block, so that no block is cut in two.
fn choose_cuts(base: Image, blocks: [Assignment], moves: [Move], grain: Grain) -> List<Int> {
  claim result.sorted((a, b) => a < b)

  var cuts = sample(base.block_count(), grain.blocks, at => base.first_key(at))
  cuts += sample(blocks.size, grain.blocks, at => blocks[at].first.key)

  // With one sample for each cut, some sections would have many times their share of the moves.
  step = grain.moves.ceil_div(samples_per_cut)
  keys = sample(moves.size, step, at => moves[at].number.key).sorted()
  cuts += sample(keys.size, samples_per_cut, at => {
    (old_count, new_count) = blocks_below(keys[at] + 1, base, blocks)
    last_old = if old_count > 0 { base.first_key(old_count - 1) } else { 0 }
    max(last_old, if new_count > 0 { blocks[new_count - 1].first.key } else { 0 })
  })

  cuts.sort()
  cuts.dedup()
  cuts
}

// Returns the keys at every `step`th place, or further apart if that would be too many.
fn sample(count: Int, step: Int, key_at: fn(Int) -> Int) -> List<Int> {
  wide_step = max(step, count.ceil_div(max_samples))
  List.filled_by(max(count - 1, 0) / wide_step, at => key_at((at + 1) * wide_step))
}

// Returns how many of the image's blocks, and how many of the new ones, start below this key.
fn blocks_below(key: Int, base: Image, blocks: [Assignment]) -> (Int, Int) {
  (base.count_below(key), blocks.partition_point(block => block.first.key < key))
}

fn write_sections(
  base: Image,
  blocks: [Assignment],
  take found: Survey,
  palette: Palette,
) -> List<Section> fails Refused {
  cuts = found.cuts
  parallel.filled_by(cuts.size + 1, at => {
    (old_start, new_start) = if at == 0 { (0, 0) } else { blocks_below(cuts[at - 1], base, blocks) }
    (old_end, new_end) = if at == cuts.size {
      (base.block_count(), blocks.size)
    } else {
      blocks_below(cuts[at], base, blocks)
    }

    latest = latest_moves(found.moves_in(at))
    var builder = Builder {
      section: Section(palette),
      palette,
      moves_left: latest,
      first_free_key: end_of_blocks(base, old_start, blocks[..new_start]),
    }

    builder.section.reserve(
      old_end - old_start + new_end - new_start,
      base.bodies_size(old_end)
        - base.bodies_size(old_start)
        + usual_move_size * latest.size
        + spare_size,
    )

    builder.add_all(base, old_start, old_end, blocks[new_start..new_end])

    // The guess is only far out if the moves are most of the section.
    if old_end == old_start { builder.section.shrink() }
    take builder.section
  })
}

// Returns the key after the image's first `count` blocks and these new ones, unless any overlap.
fn end_of_blocks(base: Image, count: Int, blocks: [Assignment]) -> Int {
  new_end = blocks.last().map(block => block.last.key + 1) else 0
  if count == 0 { return new_end }
  last_old = base.entry(count - 1)
  max(new_end, last_old.first_key + last_old.header.size)
}

type Builder {
  section: Section,
  palette: read Palette,
  moves_left: [Move],
  first_free_key: Int,
  edits: List<Edit> = [],
  before: Listing = Listing {},
  after: Listing = Listing {},
}

// Adds the image's blocks from `start` up to `end`, and the new ones among them.
fn Builder.add_all(edit self, base: Image, start: Int, end: Int, blocks: [Assignment])
    fails Refused {
  var next_old = start
  for block in blocks {
    while next_old < end and base.first_key(next_old) <= block.first.key {
      @add_old(base, next_old)
      next_old += 1
    }

    @add_new(block)
  }

  for index in next_old..end { @add_old(base, index) }
  if @moves_left.first() is some(move) { fail :unassigned(move) }
}

fn Builder.add_new(edit self, block: Assignment) fails Refused {
  size = block.last.key - block.first.key + 1
  moves = @enter_block(block.first.key, size)
  @before.reset(size, @palette.code_of(block.carrier))
  @add_moved(block.first.key, moves)
}

simd fn Builder.add_old(edit self, base: Image, index: Int) fails Refused {
  entry = base.entry(index)
  moves = @enter_block(entry.first_key, entry.header.size)
  body = base.body(entry)
  if moves.is_empty() { return @section.add_copy(entry, body) }

  @edits.clear()
  for move in moves {
    offset = move.number.key - entry.first_key
    @edits.push(entry.header.edit_for(body, offset, @palette.code_of(move.carrier)))
  }

  if @section.add_edited(entry, body, @edits) { return }
  entry.header.unpack(body, edit @before)
  @add_moved(entry.first_key, moves)
}

// Steps past the next block, and returns the moves that are in it.
fn Builder.enter_block(edit self, first_key: Int, size: Int) -> [Move] fails Refused {
  if first_key < @first_free_key { fail :assigned_twice(Number { key: first_key }) }
  @first_free_key = first_key + size

  moves = @moves_left
  if moves.first() is some(move) and move.number.key < first_key { fail :unassigned(move) }
  count = moves.find_where(move => move.number.key >= first_key + size) else moves.size
  @moves_left = moves[count..]
  moves[..count]
}

// Writes the block that `before` lists, as it is after these moves.
fn Builder.add_moved(edit self, first_key: Int, moves: [Move]) {
  @after.reset(@before.size, @before.default)
  (offsets, carriers) = (@before.offsets[..], @before.carriers[..])
  var next = 0
  for move in moves {
    offset = move.number.key - first_key
    while next < offsets.size and offsets[next] <= offset {
      if offsets[next] < offset { @after.add(offsets[next], carriers[next]) }
      next += 1
    }

    @after.add(offset, @palette.code_of(move.carrier))
  }

  @after.offsets.extend(offsets[next..])
  @after.carriers.extend(carriers[next..])
  @section.add(first_key, edit @after)
}
