// Why the walk through a section writes each of its blocks once, and refuses only what it has to.

part of builder

proof fn first_keys_are_cuts(base: Image, blocks: [Assignment]) {
  claim is_cut(0, base, blocks)
  claim every at in 0..base.block_count() { is_cut(base.first_key(at), base, blocks) }

  claim every block in blocks { is_cut(block.first.key, base, blocks) }
}

spec fn Mark.is_at(self, key: Int, base: Image, blocks: [Assignment]) -> Bool {
  @key == key
    and 0 <= @old_count <= base.blocks.size
    and 0 <= @new_count <= blocks.size
    and (every at, block in base.blocks { (at < @old_count) == (block.first_key < key) })
    and every at, block in blocks { (at < @new_count) == (block.first.key < key) }
}

spec fn Plan.is_between(self, index: Int, from: Mark, to: Mark) -> Bool {
  @is_before(index, to) and not @is_before(index, from)
}

// Whether no sources overlap, and each move is in one of them.
spec fn Plan.is_acceptable(self) -> Bool {
  opaque

  claim if result { are_disjoint(@sources) }

  are_disjoint(@sources)
    and every move in @moves { @sources.any(source => source.covers(move.number.key)) }
}

// Whether this source, after its moves, is this block.
spec fn Plan.gives(self, index: Int, block: Block) -> Bool {
  opaque

  require 0 <= index < @sources.size
  claim if result {
    block.first_key == @sources[index].first_key and block.end() == @sources[index].end()
  }

  @sources[index].gives(block, @carriers, @moves)
}

spec fn Plan.has_only(self, blocks: [Block], from: Mark, to: Mark) -> Bool {
  opaque

  are_apart(blocks) and every block in blocks {
    from.key <= block.first_key
      and block.end() <= to.key
      and any index in 0..@sources.size { @gives(index, block) }
  }
}

spec fn Plan.has_each(self, blocks: [Block], from: Mark, to: Mark) -> Bool {
  opaque

  every index in 0..@sources.size {
    if @is_between(index, from, to) { blocks.any(block => @gives(index, block)) }
  }
}

spec fn Plan.has_no_overlap(self, from: Mark, to: Mark) -> Bool {
  opaque

  every j, later in @sources {
    if @is_between(j, from, to) {
      from.key <= later.first_key and later.end() <= to.key and every i in 0..j {
        not @is_between(i, from, to) or @sources[i].is_apart_from(later)
      }
    }
  }
}

spec fn Plan.has_no_stray(self, from: Mark, to: Mark) -> Bool {
  opaque

  every move in @moves {
    if from.key <= move.number.key < to.key {
      @sources.any(source => source.covers(move.number.key))
    }
  }
}

// Whether these blocks are all that lies between two marks, and nothing there had to be refused.
spec fn Plan.is_written(self, blocks: [Block], from: Mark, to: Mark) -> Bool {
  from.is_up_to(to)
    and @has_only(blocks, from, to)
    and @has_each(blocks, from, to)
    and @has_no_overlap(from, to)
    and @has_no_stray(from, to)
}

// Whether these blocks are the sources, after their moves.
spec fn Plan.is_done(self, blocks: [Block]) -> Bool {
  opaque

  claim if result { are_apart(blocks) }

  are_apart(blocks)
    and (every block in blocks {
      any index in 0..@sources.size { @gives(index, block) }
    })
    and every index in 0..@sources.size { blocks.any(block => @gives(index, block)) }
}

proof fn Plan.runs_join(self, first: [Block], second: [Block], from: Mark, middle: Mark, to: Mark) {
  require @is_written(first, from, middle), @is_written(second, middle, to)
  claim @has_only(first + second, from, to)

  claim @has_each(first + second, from, to)

  claim @has_no_overlap(from, to)

  claim @has_no_stray(from, to)
}

// Whether this source starts first, of those that are left between two marks.
spec fn Plan.is_next(self, index: Int, mark: Mark, to: Mark) -> Bool {
  0 <= mark.old_count <= to.old_count
    and 0 <= mark.new_count <= to.new_count
    and @has(to)
    and 0 <= index < @sources.size
    and @is_before(index, to)
    and index == (if index < @old_count { mark.old_count } else { @old_count + mark.new_count })
    and (mark.old_count == to.old_count
      or @sources[index].first_key <= @sources[mark.old_count].first_key)
    and (mark.new_count == to.new_count
      or @sources[index].first_key <= @sources[@old_count + mark.new_count].first_key)
}

// Whether just this source lies between two marks, and the second is at its end.
spec fn Plan.is_step(self, index: Int, mark: Mark, next: Mark) -> Bool {
  require 0 <= index < @sources.size

  next.key == @sources[index].end()
    and next.old_count == mark.old_count + Int(index < @old_count)
    and next.new_count == mark.new_count + Int(index >= @old_count)
}

proof fn Plan.block_is_written(self, block: Block, index: Int, mark: Mark, next: Mark, to: Mark) {
  require @is_next(index, mark, to), @is_step(index, mark, next)

  spec source = @sources[index]

  require source.gives(block, @carriers, @moves), mark.key <= source.first_key < source.end()
  require not @moves.any(move => mark.key <= move.number.key < source.first_key)

  claim @is_written([block], mark, next)
}

// If nothing has to be refused, the source that starts first can be written next.
proof fn Plan.next_block_fits(self, index: Int, from: Mark, mark: Mark, to: Mark) {
  require @is_section(from, to), @is_next(index, mark, to)

  spec source = @sources[index]
  claim every other, later in @sources {
    @is_before(other, mark) or source.first_key <= later.first_key
  }

  claim if @is_acceptable() and @splits_nothing(mark) {
    mark.key <= source.first_key
      and not @moves.any(move => mark.key <= move.number.key < source.first_key)
  }
}

proof fn Plan.step_splits_nothing(self, index: Int, from: Mark, mark: Mark, next: Mark, to: Mark) {
  require @is_section(from, to), @is_next(index, mark, to), @is_step(index, mark, next)
  claim if @is_acceptable() and @splits_nothing(mark) {
    @splits_nothing(next) and next.key <= to.key
  }
}

proof fn section_has_its_moves(moves: [Move], cuts: [Int], marks: [Mark], at: Int) {
  require are_marks_of(marks, cuts), 0 <= at <= cuts.size

  spec own = survey.moves_of_section(moves, cuts, at)
  claim are_moves_between(own, moves, marks[at], marks[at + 1])

  prove every key in marks[at].key..marks[at + 1].key {
    latest_move(own, key) == latest_move(moves, key)
  } by {
    input.others_dont_matter(moves, key, move => survey.is_in_section(move.number.key, cuts, at))
  }
}

spec fn are_marks_of(marks: [Mark], cuts: [Int]) -> Bool {
  marks.size == cuts.size + 2
    and marks[0].key == 0
    and marks[cuts.size + 1].key == Int.max_value()
    and every at, cut in cuts { marks[at + 1].key == cut }
}

proof fn Plan.own_moves_are_enough(self, own: [Move], from: Mark, to: Mark) {
  require @is_section(from, to), are_moves_between(own, @moves, from, to)

  spec part = Plan { ..self, moves: own }
  claim part.is_section(from, to) and (part.is_acceptable() or not @is_acceptable())
}

proof fn Plan.all_moves_are_made(self, own: [Move], blocks: [Block], from: Mark, to: Mark) {
  spec part = Plan { ..self, moves: own }

  require part.is_written(blocks, from, to), are_moves_between(own, @moves, from, to)

  claim @is_written(blocks, from, to)

  prove every move in @moves {
    if from.key <= move.number.key < to.key {
      latest_move(own, move.number.key) is some(winner)
        and own.has(winner)
        and winner.number == move.number
    }
  }
}

proof fn plan_is_ordered(base: Image, blocks: [Assignment], carriers: [Carrier], moves: [Move]) {
  require can_write(base, blocks, moves, carriers)

  spec plan = plan_for(base, blocks, carriers, moves)
  claim plan.is_ordered() and plan.sources.all(source => 0 <= source.first_key <= Int.max_value())
}

proof fn Plan.cut_splits_nothing(self, mark: Mark) {
  require @is_ordered(), are_disjoint(@sources)
  require every index, source in @sources {
    source.first_key >= 0 and @is_before(index, mark) == (source.first_key < mark.key)
  }

  require mark.key == 0 or @sources.any(source => source.first_key == mark.key)
  claim @splits_nothing(mark)
}

proof fn marks_are_ready(
  marks: [Mark],
  cuts: [Int],
  base: Image,
  blocks: [Assignment],
  carriers: [Carrier],
  moves: [Move],
  at: Int,
) {
  spec plan = plan_for(base, blocks, carriers, moves)

  require can_write(base, blocks, moves, carriers), 0 <= at <= cuts.size
  require cuts.sorted((a, b) => a < b), are_cuts(cuts, base, blocks), are_marks_of(marks, cuts)
  require marks[cuts.size + 1].old_count == base.blocks.size
    and marks[cuts.size + 1].new_count == blocks.size
  require every mark in marks[..cuts.size + 1] { mark.is_at(mark.key, base, blocks) }

  claim plan.is_section(marks[at], marks[at + 1])

  plan_is_ordered(base, blocks, carriers, moves)
  (from, to) = (marks[at], marks[at + 1])
  prove every index, block in blocks {
    plan.sources[plan.old_count + index].first_key == block.first.key
  }

  prove from.is_at(from.key, base, blocks) and (at == cuts.size or to.is_at(to.key, base, blocks))
  unfold is_cut(from.key, base, blocks)
  prove from.key <= to.key
  if are_disjoint(plan.sources) {
    plan.cut_splits_nothing(from)
    if at < cuts.size { plan.cut_splits_nothing(to) }
  }
}

proof fn Plan.sections_join(self, sections: [Section], marks: [Mark], count: Int) {
  require 0 <= count <= sections.size < marks.size
  require every at, section in sections { @is_written(section.blocks, marks[at], marks[at + 1]) }
  claim @is_written(blocks_of(sections[..count]), marks[0], marks[count])

  if count == 0 {} else {
    @sections_join(sections, marks, count - 1)
    @runs_join(
      blocks_of(sections[..count - 1]),
      sections[count - 1].blocks,
      marks[0],
      marks[count - 1],
      marks[count],
    )
  }
}

proof fn Plan.whole_is_done(self, blocks: [Block], from: Mark, to: Mark) {
  require @is_written(blocks, from, to), from == Mark { key: 0, old_count: 0, new_count: 0 }
  require to
    == Mark { key: Int.max_value(), old_count: @old_count, new_count: @sources.size - @old_count }
  claim @is_done(blocks) and @is_acceptable()
}
