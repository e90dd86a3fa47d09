// Words for what each step of a fold requires of its caller.

part of builder

// A block as it is before its moves, whether it's in the image already or has just been assigned.
spec data Source { first_key: Int, contents: Contents, carriers: List<Carrier> }

spec fn Source.stored(block: Block, carriers: [Carrier]) -> Source {
  Source { first_key: block.first_key, contents: block.contents, carriers }
}

spec fn Source.assigned(block: Assignment) -> Source {
  Source {
    first_key: block.first.key,
    contents: Contents { size: block.last.key - block.first.key + 1 },
    carriers: [block.carrier],
  }
}

spec fn Source.end(self) -> Int { @first_key + @contents.size }

spec fn Source.is_valid(self) -> Bool {
  @contents.is_valid() and @contents.is_below(@carriers.size)
}

// Whether these moves are of different numbers of one block, in order, to these carriers.
spec fn are_moves_of(moves: [Move], first_key: Int, size: Int, carriers: [Carrier]) -> Bool {
  are_by_number(moves) and every move in moves {
    0 <= move.number.key - first_key < size and carriers.has(move.carrier)
  }
}

// All that a fold has to write. The image's blocks are the first sources, and the new ones follow.
spec data Plan { sources: List<Source>, old_count: Int, carriers: List<Carrier>, moves: List<Move> }

spec fn plan_for(base: Image, blocks: [Assignment], carriers: [Carrier], moves: [Move]) -> Plan {
  opaque

  claim result.old_count == base.blocks.size
    and result.carriers == carriers
    and result.moves == moves
  claim result.sources.size == base.blocks.size + blocks.size
  claim every at, source in result.sources {
    source
      == if at < base.blocks.size {
        Source.stored(base.blocks[at], base.palette)
      } else {
        Source.assigned(blocks[at - base.blocks.size])
      }
  }

  claim result.sources == sources_of(base, blocks)

  Plan { sources: sources_of(base, blocks), old_count: base.blocks.size, carriers, moves }
}

spec fn sources_of(base: Image, blocks: [Assignment]) -> List<Source> {
  base.blocks.map(block => Source.stored(block, base.palette))
    + blocks.map(block => Source.assigned(block))
}

spec fn can_write(base: Image, blocks: [Assignment], moves: [Move], carriers: [Carrier]) -> Bool {
  base.palette == carriers
    and are_in_order(blocks)
    and (every block in blocks {
      block.first.key <= block.last.key and carriers.has(block.carrier)
    })
    and every move in moves { carriers.has(move.carrier) }
}

spec fn is_cut(key: Int, base: Image, blocks: [Assignment]) -> Bool {
  opaque

  key == 0
    or base.blocks.any(block => block.first_key == key)
    or blocks.any(block => block.first.key == key)
}

spec fn are_cuts(cuts: [Int], base: Image, blocks: [Assignment]) -> Bool {
  cuts.all(cut => is_cut(cut, base, blocks))
}

spec fn Mark.is_up_to(self, other: Mark) -> Bool {
  @key <= other.key and @old_count <= other.old_count and @new_count <= other.new_count
}

spec fn Plan.has(self, mark: Mark) -> Bool {
  0 <= mark.old_count <= @old_count and 0 <= mark.new_count <= @sources.size - @old_count
}

spec fn Plan.is_before(self, index: Int, mark: Mark) -> Bool {
  if index < @old_count { index < mark.old_count } else { index - @old_count < mark.new_count }
}

// Whether the old sources are in order, and so are the new ones, and none is empty.
spec fn Plan.is_ordered(self) -> Bool {
  opaque

  every j, later in @sources {
    later.first_key < later.end() and every i in 0..j {
      i < @old_count <= j or @sources[i].first_key <= later.first_key
    }
  }
}

spec fn Source.is_apart_from(self, other: Source) -> Bool {
  @end() <= other.first_key or other.end() <= @first_key
}

spec fn are_disjoint(sources: [Source]) -> Bool {
  opaque

  every j, later in sources {
    every i in 0..j { sources[i].is_apart_from(later) }
  }
}

spec fn Plan.splits_nothing(self, mark: Mark) -> Bool {
  opaque

  every index, source in @sources {
    if @is_before(index, mark) { source.end() <= mark.key } else { source.first_key >= mark.key }
  }
}

spec fn Plan.is_section(self, from: Mark, to: Mark) -> Bool {
  @is_ordered()
    and @has(from)
    and @has(to)
    and from.is_up_to(to)
    and (every index, source in @sources {
      if @is_before(index, to) { source.first_key <= to.key } else { source.first_key >= to.key }
    })
    and if are_disjoint(@sources) {
      @splits_nothing(from) and (to.key == Int.max_value() or @splits_nothing(to))
    }
}

// Whether `own` decides the carriers from one mark to the other just as `moves` does.
spec fn are_moves_between(own: [Move], moves: [Move], from: Mark, to: Mark) -> Bool {
  (every move in own { moves.has(move) and from.key <= move.number.key < to.key })
    and every key in from.key..to.key { latest_move(own, key) == latest_move(moves, key) }
}
