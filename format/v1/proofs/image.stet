// Why a converted image is sound. That it has the same carriers as version 1's is only tested.

part of image

// Whether the default, and the first `count` carriers of the block's palette, have been seen.
spec fn Entry.is_seen(self, seen: Seen, bytes: [u8], count: Int) -> Bool {
  seen.has(@header.default) and every code in 0..count {
    0 <= @start <= bytes.size - 2 * code - 2 and seen.has(bytes.load_le16(@start + 2 * code))
  }
}

spec fn have_spans(blocks: [Block], entries: [Entry]) -> Bool {
  blocks.size == entries.size and every at, block in blocks {
    block.first_key == entries[at].first_key and block.header.size == entries[at].header.size
  }
}

proof fn sections_have_spans(sections: [Section], entries: [Entry], count: Size) {
  require count <= sections.size, sections.size == entries.size.ceil_div(blocks_per_section)
  require every at, section in sections {
    have_spans(
      section.blocks,
      entries[at * blocks_per_section..min((at + 1) * blocks_per_section, entries.size)],
    )
  }

  claim have_spans(
    writer.blocks_of(sections[..count]),
    entries[..min(count * blocks_per_section, entries.size)],
  )

  if count > 0 { sections_have_spans(sections, entries, count - 1) }
}
