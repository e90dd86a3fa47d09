// Why a converted image is sound. That it has the same carriers as version 1's is only tested.

part of image

// Whether the default, and the first `count` carriers of the block's palette, have been seen.
spec fn Entry.is_seen(self, seen: Seen, bytes: [u8], count: Int) -> Bool {
  seen.has(@header.default) and every code in 0..count {
    0 <= @start <= bytes.size - 2 * code - 2 and seen.has(bytes.load_le16(@start + 2 * code))
  }
}

spec fn have_spans(blocks: [Block], entries: [Entry]) -> Bool {
  blocks.size == entries.size and every at, block in blocks {
    block.first_key == entries[at].first_key and block.header.size == entries[at].header.size
  }
}

proof fn sections_join(sections: [Section], portions: [Portion], entries: [Entry], count: Size) {
  require cover(portions, entries.size), count <= sections.size == portions.size
  require every at, portion in portions {
    have_spans(sections[at].blocks, entries[portion.start..portion.end])
  }

  claim have_spans(writer.blocks_of(sections[..count]), entries[..end_of(portions, count)])

  if count > 0 { sections_join(sections, portions, entries, count - 1) }
}
