// Why each way of writing a block gives its numbers their latest carriers.

part of builder

spec fn Source.covers(self, key: Int) -> Bool { @first_key <= key < @end() }

spec fn Source.carrier_after(self, moves: [Move], key: Int) -> Carrier? {
  carrier_after(moves, key, @carriers.get(@contents.id_at(key - @first_key)))
}

// Whether a block has this one's numbers, each with the carrier that it has after the moves.
spec fn Source.gives(self, block: Block, carriers: [Carrier], moves: [Move]) -> Bool {
  block.first_key == @first_key and block.end() == @end() and every key in @first_key..@end() {
    block.carrier_of(carriers, key) == @carrier_after(moves, key)
  }
}

spec fn are_edits_for(edits: [Edit], moves: [Move], first_key: Int, carriers: [Carrier]) -> Bool {
  edits.size == moves.size and every at, change in edits {
    change.offset == moves[at].number.key - first_key
      and carriers.get(change.code) == moves[at].carrier
  }
}

proof fn edits_make_moves(source: Source, block: Block, edits: [Edit], moves: [Move]) {
  require source.is_valid(), bodies.can_edit(source.contents, edits, source.carriers.size)
  require are_edits_for(edits, moves, source.first_key, source.carriers)
  require block.first_key == source.first_key, block.header.size == source.contents.size
  require block.contents.agrees_with(bodies.edited(source.contents, edits, 0))
  claim source.gives(block, source.carriers, moves)

  prove every key in source.first_key..source.end() {
    block.carrier_of(source.carriers, key) == source.carrier_after(moves, key)
  } by {
    bodies.edits_set_codes(source.contents, edits, 0, key - source.first_key)
  }
}

// Whether a code is that of the carrier which the number at this offset has after the moves.
spec fn Source.has_code(self, moves: [Move], offset: Int, code: Int) -> Bool {
  0 <= code < @carriers.size and @carrier_after(moves, @first_key + offset) == @carriers[code]
}

// Whether `after` lists the first `listed` of this block's exceptions and the first `moved` moves.
spec fn Source.is_moved_so_far(
  self,
  after: Contents,
  moves: [Move],
  listed: Int,
  moved: Int,
) -> Bool {
  offsets = @contents.offsets
  0 <= listed <= offsets.size
    and 0 <= moved <= moves.size
    and after.size == @contents.size
    and after.default == @contents.default
    and after.is_valid()
    and (every at, offset in after.offsets { @has_code(moves, offset, after.ids[at]) })
    and (every offset in offsets[..listed] { after.offsets.has(offset) })
    and (every move in moves[..moved] { after.offsets.has(move.number.key - @first_key) })
    and every offset in after.offsets {
      (listed == offsets.size or offset < offsets[listed])
        and (moved == moves.size or offset < moves[moved].number.key - @first_key)
    }
}

spec fn with_number(contents: Contents, offset: Int, id: Int) -> Contents {
  Contents { ..contents, offsets: contents.offsets + [offset], ids: contents.ids + [id] }
}

proof fn Source.exception_is_copied(self, after: Contents, moves: [Move], listed: Int, moved: Int) {
  require @is_valid(),
    are_by_number(moves),
    @is_moved_so_far(after, moves, listed, moved),
    listed < @contents.offsets.size

  spec offset = @contents.offsets[listed]

  require moved == moves.size or offset < moves[moved].number.key - @first_key

  claim @is_moved_so_far(
    with_number(after, offset, @contents.ids[listed]),
    moves,
    listed + 1,
    moved,
  )
}

proof fn Source.move_is_put(
  self,
  after: Contents,
  moves: [Move],
  listed: Int,
  moved: Int,
  code: Int,
) {
  require @is_valid(), are_moves_of(moves, @first_key, @contents.size, @carriers)
  require @is_moved_so_far(after, moves, listed, moved),
    moved < moves.size,
    @carriers.get(code) == moves[moved].carrier

  spec offset = moves[moved].number.key - @first_key

  require listed == @contents.offsets.size or @contents.offsets[listed] >= offset

  spec replaced = Int(@contents.offsets.get(listed) == offset)
  claim @is_moved_so_far(with_number(after, offset, code), moves, listed + replaced, moved + 1)
}

proof fn Source.rest_is_copied(self, after: Contents, moves: [Move], listed: Int) {
  require @is_valid(), are_by_number(moves), @is_moved_so_far(after, moves, listed, moves.size)
  decreases @contents.offsets.size - listed

  spec all = Contents {
    ..after,
    offsets: after.offsets + @contents.offsets[listed..],
    ids: after.ids + @contents.ids[listed..],
  }

  claim @is_moved_so_far(all, moves, @contents.offsets.size, moves.size)

  if listed < @contents.offsets.size {
    longer = with_number(after, @contents.offsets[listed], @contents.ids[listed])
    @rest_is_copied(longer, moves, listed + 1)
  }
}

proof fn Source.all_moves_are_put(self, after: Contents, moves: [Move], offset: Int) {
  require @is_valid(), @is_moved_so_far(after, moves, @contents.offsets.size, moves.size)
  claim @has_code(moves, offset, after.id_at(offset))
}
