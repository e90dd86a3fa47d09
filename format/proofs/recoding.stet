// Why recoded sections join into the same table, and a code that's in use isn't spare.

part of recoding

proof fn portions_are_alike(
  sections: [Section],
  portions: [Portion],
  carriers: [Carrier],
  blocks: [Block],
  palette: [Carrier],
  count: Size,
) {
  require cover(portions, blocks.size), count <= sections.size == portions.size
  require every at, portion in portions {
    are_alike(sections[at].blocks, carriers, blocks[portion.start..portion.end], palette)
  }

  claim are_alike(
    blocks_of(sections[..count]),
    carriers,
    blocks[..end_of(portions, count)],
    palette,
  )

  if count > 0 {
    portions_are_alike(sections, portions, carriers, blocks, palette, count - 1)
  }
}

proof fn used_codes_are_served(image: Image, codes: [u16]) {
  require every code in codes { image.blocks.any(block => block.contents.names(code)) }
  claim every code in codes {
    code < image.palette.size
      and image.blocks.any(block => block.serves(image.palette, image.palette[code]))
  } by {
    if image.blocks.first_where(block => block.contents.names(code)) is some(found) {
      found.serves_its_codes(image.palette, code)
    }
  }
}
