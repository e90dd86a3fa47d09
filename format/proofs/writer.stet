// How sections grow a block at a time, and join into one image.

part of writer

proof fn block_is_added(blocks: [Block], added: Block, entries: [Entry], more: [Entry]) {
  require layout.are_entries_of(entries, blocks),
    more.last() is some(entry)
      and more == entries + [entry]
      and entry.first_key == added.first_key
      and entry.header == added.header
      and entry.start == bodies_of(blocks).size
  claim layout.are_entries_of(more, blocks + [added])
  claim bodies_of(blocks + [added]) == bodies_of(blocks) + added.body
  claim every which in 0..4 {
    largest_field(blocks + [added], which)
      == max(largest_field(blocks, which), added.field(which, bodies_of(blocks).size))
  }
}

pub proof fn section_is_added(sections: [Section], at: Int) {
  require 0 <= at < sections.size

  spec (before, own) = (blocks_of(sections[..at]), sections[at].blocks)
  claim blocks_of(sections[..at + 1]) == before + own
  claim bodies_of(before + own) == bodies_of(before) + bodies_of(own)
  claim every which in 0..4 {
    largest_field(before + own, which) == max(
      largest_field(before, which),
      largest_field(own, which)
        + if which == 3 and own.size > 0 { bodies_of(before).size } else { 0 },
    )
  } by {
    stored.largest_fields_join(before, own, which)
  }
}

spec fn are_bounds(
  bounds: [Int],
  places: Layout,
  blocks_before: [Int],
  bytes_before: [Int],
) -> Bool {
  count = blocks_before.size - 1
  bytes_before.size == count + 1 and bounds.size == 2 * count + 1 and every at in 0..=count {
    bounds[at] == places.entries_start + blocks_before[at] * places.entry_size
      and bounds[count + at] == places.bodies_start + bytes_before[at]
  }
}

proof fn parts_have_sizes(
  sections: [Section],
  places: Layout,
  blocks_before: [Int],
  bytes_before: [Int],
  bounds: [Int],
) {
  require are_totals(blocks_before, bytes_before, sections),
    are_bounds(bounds, places, blocks_before, bytes_before)
  claim every at in 0..2 * sections.size {
    bounds[at + 1] - bounds[at] == part_of(sections, places, bytes_before, at).size
  } by {
    section_is_added(sections, if at < sections.size { at } else { at - sections.size })
  }
}

proof fn parts_join(
  sections: [Section],
  places: Layout,
  blocks_before: [Int],
  bytes_before: [Int],
  bounds: [Int],
  bytes: [u8],
  count: Int,
) {
  require are_totals(blocks_before, bytes_before, sections),
    are_bounds(bounds, places, blocks_before, bytes_before)
  require 0 <= count <= sections.size, places.bodies_start <= bytes.size
  require every at in 0..2 * sections.size {
    0 <= bounds[at] <= bounds[at + 1] <= bytes.size
      and bytes[bounds[at]..bounds[at + 1]] == part_of(sections, places, bytes_before, at)
  }

  spec blocks = blocks_of(sections[..count])
  claim appears_at(bytes, places.entries_of(blocks, 0), places.entries_start)
  claim appears_at(bytes, bodies_of(blocks), places.bodies_start)

  if count > 0 {
    (before, own) = (blocks_of(sections[..count - 1]), sections[count - 1].blocks)
    parts_join(sections, places, blocks_before, bytes_before, bounds, bytes, count - 1)
    section_is_added(sections, count - 1)
    places.entries_join(before, own)
    prove bytes[bounds[count - 1]..bounds[count]] == places.entries_of(own, bodies_of(before).size)
    prove bytes[bounds[sections.size + count - 1]..bounds[sections.size + count]] == bodies_of(own)
  }
}

proof fn bounds_rise(bounds: [Int]) {
  require every at in 1..bounds.size { bounds[at - 1] <= bounds[at] }
  claim every j in 0..bounds.size {
    every i in 0..j { bounds[i] <= bounds[j] }
  }
}
