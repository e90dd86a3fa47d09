// Walks through an image's blocks, new blocks and moves together, in the order of their numbers,
// and writes a fresh image. A build is a fold into the empty image.

import ./changes { Assignment, Move, Refused, latest_moves, newest_time, sorted_blocks }
import ./format/image { Image }
import ./format/palette as palettes { Palette, Seen }
import ./format/writer { Section }
import ./format/listing { Listing }
import ./number { Number }

internal fn fold(base: Image, assignments: [Assignment], moves: [Move]) -> Image fails Refused {
  newest = newest_time(moves, since: base.newest_move())
  blocks = sorted_blocks(assignments)
  latest = latest_moves(moves)

  var named = Seen()
  for carrier in base.carriers() { named.add(carrier) }
  for block in blocks { named.add(block.carrier) }
  for move in latest { named.add(move.carrier) }
  palette = Palette(named.list())

  // Blocks can only be copied from an image that has the same codes.
  section = if named.count == base.layout.palette_size {
    merge(base, blocks, latest, palette)
  } else {
    merge(writer.recoded(base, palette), blocks, latest, palette)
  }

  writer.finish([section], palette, newest)
}

fn merge(base: Image, blocks: [Assignment], latest: [Move], palette: Palette) -> Section
    fails Refused {
  var builder = Builder { section: Section(palette), palette, moves_left: latest }, next_old = 0
  for block in blocks {
    while next_old < base.block_count() and base.first_key(next_old) <= block.first.key {
      builder.add_old(base, next_old)
      next_old += 1
    }

    builder.add_new(block)
  }

  for index in next_old..base.block_count() { builder.add_old(base, index) }
  if builder.moves_left.first() is some(move) { fail :unassigned(move) }
  take builder.section
}

type Builder {
  section: Section,
  palette: read Palette,
  moves_left: [Move],
  first_free_key: Int = 0,
  before: Listing = Listing {},
  after: Listing = Listing {},
}

fn Builder.add_new(edit self, block: Assignment) fails Refused {
  size = block.last.key - block.first.key + 1
  moves = @enter_block(block.first.key, size)
  @before.reset(size, @palette.code_of(block.carrier))
  @add_moved(block.first.key, moves)
}

fn Builder.add_old(edit self, base: Image, index: Int) fails Refused {
  entry = base.entry(index)
  moves = @enter_block(entry.first_key, entry.header.size)
  if moves.is_empty() {
    @section.add_copy(entry, base.body(entry))
  } else {
    entry.header.unpack(base.body(entry), edit @before)
    @add_moved(entry.first_key, moves)
  }
}

// Steps past the next block, and returns the moves that are in it.
fn Builder.enter_block(edit self, first_key: Int, size: Int) -> [Move] fails Refused {
  if first_key < @first_free_key { fail :assigned_twice(Number { key: first_key }) }
  @first_free_key = first_key + size

  moves = @moves_left
  if moves.first() is some(move) and move.number.key < first_key { fail :unassigned(move) }
  count = moves.find_where(move => move.number.key >= first_key + size) else moves.size
  @moves_left = moves[count..]
  moves[..count]
}

// Writes the block that `before` lists, as it is after these moves.
fn Builder.add_moved(edit self, first_key: Int, moves: [Move]) {
  @after.reset(@before.size, @before.default)
  (offsets, carriers) = (@before.offsets[..], @before.carriers[..])
  var next = 0
  for move in moves {
    offset = move.number.key - first_key
    while next < offsets.size and offsets[next] <= offset {
      if offsets[next] < offset { @after.add(offsets[next], carriers[next]) }
      next += 1
    }

    @after.add(offset, @palette.code_of(move.carrier))
  }

  @after.offsets.extend(offsets[next..])
  @after.carriers.extend(carriers[next..])
  @section.add(first_key, edit @after)
}
