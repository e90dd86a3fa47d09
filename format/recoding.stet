// Writes an image's blocks again with another palette. That's needed whenever a carrier comes or
// goes, since it can change the other carriers' codes, and how wide those are.

part proofs/recoding

import parallel
import ./image { Image }
import ./listing { Carrier, Listing, Tally }
import ./palette { Palette }
import ./portions { Portion, cover, end_of, portions_of }
import ./rising
import ./stored { Block, are_alike }
import ./writer { Section, blocks_of }

// Writes the same blocks with another palette. Each of the image's codes is taken to mean the
// carrier at its place in `carriers`, which needn't be the image's own, and may repeat.
internal fn recoded(base: Image, carriers: [Carrier], palette: Palette) -> Image {
  proved require can_recode(base, carriers, palette)
  claim are_alike(result.blocks, result.palette, base.blocks, carriers)
  claim result.palette == palette.carriers and result.is_packed(base.newest_move())

  portions = portions_of(base.block_count())
  sections =
    parallel.filled_by(portions.size, at => recoded_section(base, carriers, palette, portions[at]))
  proof portions_are_alike(
    sections, portions, palette.carriers, base.blocks, carriers, sections.size,
  )
  writer.join(sections, palette, base.newest_move())
}

// Whether each code has a carrier, which is in the palette if any of the image's numbers has it.
pub spec fn can_recode(image: Image, carriers: [Carrier], palette: Palette) -> Bool {
  carriers.size == image.palette.size and every block in image.blocks {
    every code, carrier in carriers {
      not block.contents.names(code) or palette.carriers.has(carrier)
    }
  }
}

fn recoded_section(
  base: Image,
  carriers: [Carrier],
  palette: Palette,
  portion: Portion,
) -> Section {
  proved require can_recode(base, carriers, palette)
  proved require portion.start <= portion.end <= base.blocks.size
  claim result.palette_size == palette.carriers.size
  claim are_alike(
    result.blocks,
    palette.carriers,
    base.blocks[portion.start..portion.end],
    carriers,
  )

  var section = Section(palette), listing = Listing {}, tally = Tally()
  for index in portion.start..portion.end {
    invariant section.palette_size == palette.carriers.size and tally.is_clear()

    proof base.body_is_sound(index)
    entry = base.entry(index)
    entry.header.unpack(base.body(entry), edit listing)
    listing.decode(carriers)
    section.add_carriers(entry.first_key, edit listing, palette, edit tally)
    prove section.blocks[index - portion.start].is_like(
      palette.carriers,
      base.blocks[index],
      carriers,
    )
  }

  section
}

// Drops from the image's palette each carrier that no number has.
internal fn without_spare_carriers(take image: Image) -> Image {
  spec given = old image
  proved require image.is_packed(image.newest_move())
  claim are_alike(result.blocks, result.palette, given.blocks, given.palette)
  claim result.is_packed(given.newest_move()) and result.has_no_spare_carrier()

  in_use = image.layout.codes_in_use(image.bytes, image.blocks)
  proof used_codes_are_served(image, in_use)
  if in_use.size == image.layout.palette_size {
    proof rising.full_set_has_all(in_use)
    return image
  }

  all = image.carriers()
  carriers = in_use.map(code => all[code])
  prove every code in in_use { carriers.has(all[code]) }
  tight = recoded(image, all, Palette(carriers))
  proof stored.alike_blocks_serve_alike(tight.blocks, tight.palette, image.blocks, image.palette)
  tight
}
