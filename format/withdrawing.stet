// Takes blocks out of an image, which is the first thing that a patch does.

part proofs/withdrawing

import parallel
import ./image { Image }
import ./palette { Palette }
import ./portions { Portion, cover, end_of, portions_of }
import ./rising { are_in_order }
import ./stored { Block, are_apart }
import ./writer { Section, blocks_of }
import ../number { Key }

// Returns the blocks that don't start with any of these keys.
pub spec fn others_of(blocks: [Block], firsts: [Key]) -> [Block] {
  blocks.filter(block => not firsts.any(first => first == block.first_key))
}

// Copies the image with another time, leaving out the blocks that start with these keys. The
// copy may have spare carriers.
internal fn without(base: Image, firsts: [Key], newest_move: u64) -> Image {
  proved require are_in_order(firsts)
  claim result.blocks == others_of(base.blocks, firsts) and result.palette == base.palette
  claim result.newest_move() == newest_move

  palette = Palette(base.carriers())
  portions = portions_of(base.block_count())
  sections =
    parallel.filled_by(portions.size, at => section_without(base, firsts, palette, portions[at]))
  proof others_join(sections, portions, base.blocks, firsts, sections.size)
  proof others_are_apart(base.blocks, firsts)
  writer.join(sections, palette, newest_move)
}

fn section_without(base: Image, firsts: [Key], palette: Palette, portion: Portion) -> Section {
  proved require are_in_order(firsts) and palette.carriers == base.palette
  proved require portion.start <= portion.end <= base.blocks.size
  claim result.palette_size == palette.carriers.size
  claim result.blocks == others_of(base.blocks[portion.start..portion.end], firsts)

  Portion { start, end } = portion
  var section = Section(palette)
  section.reserve(end - start, base.bodies_size(end) - base.bodies_size(start))
  for index in start..end {
    invariant section.palette_size == palette.carriers.size
    invariant section.blocks == others_of(base.blocks[start..index], firsts)

    proof base.body_is_sound(index)
    entry = base.entry(index)
    if not is_among(entry.first_key, firsts) {
      section.add_copy(entry, base.body(entry))
      proof base.blocks[index].is_unique(section.blocks[section.blocks.size - 1], base.palette)
    }
  }

  section
}

fn is_among(key: Int, keys: [Key]) -> Bool {
  proved require are_in_order(keys)
  claim result == keys.any(other => other == key)

  keys.get(keys.partition_point(other => other < key)) == key
}
