// Why giving an image's codes other carriers is a merge, and that's a build of an edited history.

part of merging

proof fn key_is_recoded(merged: Image, base: Image, carriers: [Carrier], key: Int) {
  require are_alike(merged.blocks, merged.palette, base.blocks, carriers)
  claim if stored.block_of(base.blocks, key) is some(block) {
    merged.answer(key) == block.carrier_of(carriers, key)
  } else {
    merged.answer(key) is none
  }

  if base.blocks.find_where(block => block.covers(key)) is some(at) {
    stored.block_is_found(base.blocks, at, key)
  }
}

proof fn recoding_is_a_merge(
  merged: Image,
  base: Image,
  carriers: [Carrier],
  old_carrier: Carrier,
  new_carrier: Carrier,
) {
  require are_alike(merged.blocks, merged.palette, base.blocks, carriers)
  require merged.newest_move() == base.newest_move(), carriers.size == base.palette.size
  require every code, carrier in base.palette {
    carriers[code] == if carrier == old_carrier { new_carrier } else { carrier }
  }

  claim rules.is_merge(merged, base, old_carrier, new_carrier)

  prove every key: Int {
    if base.answer(key) == old_carrier {
      merged.answer(key) == new_carrier
    } else {
      merged.answer(key) == base.answer(key)
    }
  } by {
    key_is_recoded(merged, base, carriers, key)
  }
}

// In a table that was built, some number has each carrier of the palette.
proof fn carrier_is_answered(image: Image, carrier: Carrier) {
  claim if is_built(image) and image.palette.has(carrier) {
    any key: Int { image.answer(key) == carrier }
  }

  if is_built(image)
      and image.blocks.find_where(block => block.serves(image.palette, carrier)) is some(at) {
    block = image.blocks[at]
    prove every key in block.first_key..block.end() {
      image.answer(key) == block.carrier_of(image.palette, key)
    } by {
      stored.block_is_found(image.blocks, at, key)
    }
  }
}

proof fn recoding_stays_built(merged: Image, base: Image, carriers: [Carrier]) {
  require is_built(base), are_alike(merged.blocks, merged.palette, base.blocks, carriers)
  require merged.is_packed(merged.newest_move()), carriers.size == base.palette.size
  require every carrier in merged.palette { carriers.has(carrier) }
  claim is_built(merged)

  stored.alike_blocks_serve_alike(merged.blocks, merged.palette, base.blocks, carriers)
  prove every code, carrier in carriers {
    base.blocks.any(block => block.serves(carriers, carrier))
  } by {
    prove base.blocks.any(block => block.serves(base.palette, base.palette[code]))
  }
}

// What a merge makes of a build is a build too, so this holds after any mix of folds and merges.
pub proof fn merge_is_build(
  merged: Image,
  base: Image,
  blocks: [Assignment],
  moves: [Move],
  old_carrier: Carrier,
  new_carrier: Carrier,
) {
  require rules.can_build(blocks, moves), rules.is_build(base, blocks, moves)
  require rules.is_merge(merged, base, old_carrier, new_carrier), is_built(merged)

  spec new_blocks = rules.edited_blocks(blocks, old_carrier, new_carrier)
  spec new_moves = rules.edited_moves(moves, old_carrier, new_carrier)
  claim rules.can_build(new_blocks, new_moves) and rules.is_build(merged, new_blocks, new_moves)

  prove rules.are_separate(new_blocks)
  prove every key: Int {
    merged.answer(key) == rules.carrier_then(none, new_blocks, new_moves, key)
  } by {
    assigned_carrier_is_edited(blocks, old_carrier, new_carrier, key)
    latest_move_is_edited(moves, old_carrier, new_carrier, key)
  }

  prove every first: Int {
    every last: Int {
      rules.has_block(new_blocks, first, last) == rules.has_block(blocks, first, last)
    }
  }
}

proof fn assigned_carrier_is_edited(
  blocks: [Assignment],
  old_carrier: Carrier,
  new_carrier: Carrier,
  key: Int,
) {
  spec before = rules.assigned_carrier(blocks, key)
  spec after = rules.assigned_carrier(rules.edited_blocks(blocks, old_carrier, new_carrier), key)
  claim if before == old_carrier { after == new_carrier } else { after == before }
}

proof fn latest_move_is_edited(
  moves: [Move],
  old_carrier: Carrier,
  new_carrier: Carrier,
  key: Int,
) {
  spec after = input.latest_move(rules.edited_moves(moves, old_carrier, new_carrier), key)
  claim if input.latest_move(moves, key) is some(move) {
    after == if move.carrier == old_carrier { Move { ..move, carrier: new_carrier } } else { move }
  } else {
    after is none
  }

  if moves.size > 0 {
    latest_move_is_edited(moves[..moves.size - 1], old_carrier, new_carrier, key)
  }
}
