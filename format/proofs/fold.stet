// From the plan that a fold carries out to what its caller gave it.

part of builder

// Whether `coded` has the numbers and carriers of `base`, and `blocks` are the assignments.
spec fn are_inputs(
  coded: Image,
  blocks: [Assignment],
  base: Image,
  assignments: [Assignment],
) -> Bool {
  are_alike(coded.blocks, coded.palette, base.blocks, base.palette)
    and is_permutation(blocks, assignments)
    and assignments.all(block => block.is_a_block())
}

proof fn plan_is_acceptable(
  plan: Plan,
  coded: Image,
  blocks: [Assignment],
  base: Image,
  assignments: [Assignment],
) {
  require are_inputs(coded, blocks, base, assignments),
    plan == plan_for(coded, blocks, plan.carriers, plan.moves)
  claim plan.is_acceptable() == rules.can_add(base, assignments, plan.moves)

  sources_cover(plan, blocks, base, assignments)
  sources_are_disjoint(plan, base, blocks)
  rules.order_keeps_separate(blocks, assignments)
}

// Whether the sources have the numbers of the image's blocks and then of the new ones.
spec fn Plan.lists(self, base: Image, blocks: [Assignment]) -> Bool {
  @old_count == base.blocks.size
    and @sources.size == @old_count + blocks.size
    and every at, source in @sources {
      if at < @old_count {
        source.first_key == base.blocks[at].first_key and source.end() == base.blocks[at].end()
      } else {
        source.first_key == blocks[at - @old_count].first.key
          and source.end() == blocks[at - @old_count].last.key + 1
      }
    }
}

proof fn sources_are_listed(plan: Plan, coded: Image, blocks: [Assignment], base: Image) {
  require are_alike(coded.blocks, coded.palette, base.blocks, base.palette),
    plan == plan_for(coded, blocks, plan.carriers, plan.moves)
  claim plan.lists(base, blocks)
}

proof fn sources_cover(plan: Plan, blocks: [Assignment], base: Image, assignments: [Assignment]) {
  require plan.lists(base, blocks), is_permutation(blocks, assignments)
  claim every key: Int {
    plan.sources.any(source => source.covers(key))
      == (base.covers(key) or rules.is_assigned(assignments, key))
  }
}

proof fn sources_are_disjoint(plan: Plan, base: Image, blocks: [Assignment]) {
  require plan.lists(base, blocks)
  claim are_disjoint(plan.sources)
    == (rules.are_separate(blocks) and every block in blocks {
      base.blocks.all(other => other.end() <= block.first.key or block.last.key < other.first_key)
    })
}

// Recoding the blocks that were written leaves the plan done.
proof fn Plan.stays_done(self, written: [Block], folded: Image) {
  require @is_done(written), are_alike(folded.blocks, folded.palette, written, @carriers)

  spec plan = Plan { ..self, carriers: folded.palette }
  claim plan.is_done(folded.blocks)

  prove every at, block in written {
    every index in 0..@sources.size { plan.gives(index, folded.blocks[at]) == @gives(index, block) }
  }
}

proof fn Plan.source_is_answered(self, folded: Image, index: Int, key: Int) {
  require @is_done(folded.blocks), @carriers == folded.palette
  require 0 <= index < @sources.size, @sources[index].covers(key)
  claim folded.answer(key) == @sources[index].carrier_after(@moves, key)
}

proof fn Plan.has_the_same_blocks(self, folded: Image, first: Int, last: Int) {
  require @is_done(folded.blocks)
  claim folded.has_block(first, last)
    == @sources.any(source => source.first_key == first and source.end() == last + 1)
}

proof fn blocks_are_kept(
  plan: Plan,
  folded: Image,
  base: Image,
  blocks: [Assignment],
  assignments: [Assignment],
  first: Int,
  last: Int,
) {
  require plan.is_done(folded.blocks), plan.lists(base, blocks), is_permutation(blocks, assignments)
  claim folded.has_block(first, last)
    == (base.has_block(first, last) or rules.has_block(assignments, first, last))

  plan.has_the_same_blocks(folded, first, last)
}

proof fn key_is_answered(
  plan: Plan,
  folded: Image,
  coded: Image,
  blocks: [Assignment],
  base: Image,
  assignments: [Assignment],
  key: Int,
) {
  require are_inputs(coded, blocks, base, assignments),
    plan == plan_for(coded, blocks, folded.palette, plan.moves)
  require plan.is_done(folded.blocks)
  claim folded.answer(key) == rules.carrier_then(base.answer(key), assignments, plan.moves, key)

  base.answers_what_it_covers(key)
  if base.blocks.find_where(block => block.covers(key)) is some(at) {
    stored.block_is_found(base.blocks, at, key)
    prove plan.sources[at] == Source.stored(coded.blocks[at], coded.palette)
    prove coded.blocks[at].carrier_of(coded.palette, key) == base.answer(key)
    plan.source_is_answered(folded, at, key)
  } else if rules.assigned_carrier(assignments, key) is some(carrier) {
    if blocks.find_where(block => block.covers(key) and block.carrier == carrier) is some(at) {
      plan.source_is_answered(folded, plan.old_count + at, key)
    }
  } else {
    sources_are_listed(plan, coded, blocks, base)
    sources_cover(plan, blocks, base, assignments)
    if folded.blocks.first_where(block => block.covers(key)) is some(block) {
      plan.has_the_same_blocks(folded, block.first_key, block.end() - 1)
    }
  }
}

proof fn plan_makes_fold(
  plan: Plan,
  written: [Block],
  folded: Image,
  coded: Image,
  blocks: [Assignment],
  base: Image,
  assignments: [Assignment],
) {
  require are_inputs(coded, blocks, base, assignments),
    plan == plan_for(coded, blocks, plan.carriers, plan.moves)
  require plan.is_done(written), are_alike(folded.blocks, folded.palette, written, plan.carriers)
  require input.is_newest(folded.newest_move(), plan.moves, base.newest_move())
  require folded.is_packed(folded.newest_move()), folded.has_no_spare_carrier()
  claim rules.is_fold(folded, base, assignments, plan.moves)

  recoded = plan_for(coded, blocks, folded.palette, plan.moves)
  plan.stays_done(written, folded)
  prove every key: Int {
    folded.answer(key) == rules.carrier_then(base.answer(key), assignments, plan.moves, key)
  } by {
    key_is_answered(recoded, folded, coded, blocks, base, assignments, key)
  }

  prove every first: Int {
    every last: Int {
      folded.has_block(first, last)
        == (base.has_block(first, last) or rules.has_block(assignments, first, last))
    }
  } by {
    blocks_are_kept(recoded, folded, base, blocks, assignments, first, last)
  }
}
