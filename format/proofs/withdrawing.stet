// Why the sections that are left join into an image.

part of withdrawing

proof fn others_join(
  sections: [Section],
  portions: [Portion],
  blocks: [Block],
  firsts: [Key],
  count: Size,
) {
  require cover(portions, blocks.size), count <= sections.size == portions.size
  require every at, portion in portions {
    sections[at].blocks == others_of(blocks[portion.start..portion.end], firsts)
  }

  claim blocks_of(sections[..count]) == others_of(blocks[..end_of(portions, count)], firsts)

  if count > 0 { others_join(sections, portions, blocks, firsts, count - 1) }
}

proof fn others_are_apart(blocks: [Block], firsts: [Key]) {
  require are_apart(blocks)
  claim are_apart(others_of(blocks, firsts))

  if blocks.size > 0 { others_are_apart(blocks[..blocks.size - 1], firsts) }
}
