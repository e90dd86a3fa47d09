// Walks through blocks and moves together, in the order of their numbers, and writes an image.

import ./changes { Assignment, Move, Refused, latest_moves, sorted_blocks }
import ./format/image { Image, Writer }
import ./format/listing { Listing }
import ./number { Number }

internal fn build(assignments: [Assignment], moves: [Move]) -> Image fails Refused {
  blocks = sorted_blocks(assignments)
  latest = latest_moves(moves)
  var builder = Builder { writer: Writer(), moves_left: latest }
  for block in blocks { builder.add_new(block) }
  if builder.moves_left.first() is some(move) { fail :unassigned(move) }

  var newest = u64(0)
  for move in latest { newest = max(newest, move.time) }
  (take builder.writer).finish(newest)
}

type Builder {
  writer: Writer,
  moves_left: [Move],
  first_free_key: Int = 0,
  listing: Listing = Listing {},
}

fn Builder.add_new(edit self, block: Assignment) fails Refused {
  first_key = block.first.key
  size = block.last.key - first_key + 1
  moves = @enter_block(first_key, size)
  @listing.reset(size, block.carrier)
  for move in moves { @listing.add(move.number.key - first_key, move.carrier) }
  @writer.add(first_key, edit @listing)
}

// Steps past the next block, and returns the moves that are in it.
fn Builder.enter_block(edit self, first_key: Int, size: Int) -> [Move] fails Refused {
  if first_key < @first_free_key { fail :assigned_twice(Number { key: first_key }) }
  @first_free_key = first_key + size

  moves = @moves_left
  if moves.first() is some(move) and move.number.key < first_key { fail :unassigned(move) }
  count = moves.find_where(move => move.number.key >= first_key + size) else moves.size
  @moves_left = moves[count..]
  moves[..count]
}
