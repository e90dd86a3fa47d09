// Makes an image from sections, which are runs of blocks that can be written on separate cores.

part proofs/writer

import parallel
import ./bits { Sound }
import ./block
import ./contents { Contents }
import ./image { Image }
import ./index { Index }
import ./layout { Entry, Fields, Layout }
import ./listing { Listing, Tally }
import ./palette as palettes { CodeWidth, Palette }
import ./splice { Edit }
import ./stored { Block, are_apart, are_sound, bodies_of, largest_field }

// Each entry's start counts from the section's own first body. All of an image's sections are held
// until they're joined, so scratch space belongs to whoever is writing one.
pub type Section {
  code_width: CodeWidth,
  entries: List<Entry> = [],
  bodies: List<u8> = [],
  largest: Fields = [0; 4],
  pub readonly palette_size: ProofOnly<Int>,
  pub readonly blocks: ProofOnly<List<Block>> = proof_only([]),
}
  claim 0 <= @palette_size <= 1 << 16 and @code_width == palettes.code_width(@palette_size)
  claim are_sound(@blocks, @palette_size)
  claim layout.are_entries_of(@entries, @blocks) and @bodies == bodies_of(@blocks)
  claim every which in 0..4 { @largest[which] == largest_field(@blocks, which) }

pub fn Section.new(palette: Palette) -> Section {
  claim result.blocks.is_empty() and result.palette_size == palette.carriers.size

  Section { code_width: palette.code_width(), palette_size: proof_only(palette.carriers.size) }
}

pub fn Section.reserve(edit self, block_count: Int, byte_count: Int) {
  @entries.reserve_exact(block_count)
  @bodies.reserve_exact(byte_count)
}

pub fn Section.shrink(edit self) { @bodies.shrink_to_fit() }

// Whether it has one more block than `earlier`, with this first key and the same codes as these.
pub spec fn Section.has_added(self, earlier: Section, first_key: Int, contents: Contents) -> Bool {
  @palette_size == earlier.palette_size
    and @blocks.last() is some(block)
    and @blocks == earlier.blocks + [block]
    and block.first_key == first_key
    and block.contents.agrees_with(contents)
}

// Adds a block from a listing of this section's codes.
internal fn Section.add_codes(edit self, first_key: Int, edit listing: Listing, edit tally: Tally) {
  spec contents = (old listing).contents()
  proved require contents.is_valid() and contents.is_below(@palette_size) and tally.is_clear()
  claim @has_added(old self, first_key, contents) and tally.is_clear()

  start = @bodies.size
  header = block.write(edit listing, @code_width, edit tally, edit @bodies)
  add_entry(Entry { first_key, header, start }, edit @entries, edit @largest)
  spec added = Block { first_key, header, body: @bodies[start..], contents: listing.contents() }
  proof block_is_added(@blocks, added, old @entries, @entries)
  @blocks = proof_only(@blocks + [added])
}

// Does the same for a listing of carriers.
internal fn Section.add_carriers(
  edit self,
  first_key: Int,
  edit listing: Listing,
  palette: Palette,
  edit tally: Tally,
) {
  spec contents = (old listing).contents()
  proved require contents.is_valid() and @palette_size == palette.carriers.size and tally.is_clear()
  proved require palette.carriers.has(listing.default)
    and listing.ids.all(carrier => palette.carriers.has(carrier))
  claim @palette_size == old @palette_size and @blocks.size == old @blocks.size + 1
  claim tally.is_clear()
  claim @blocks.last() is some(added)
    and @blocks == old @blocks + [added]
    and added.first_key == first_key
    and added.header.size == contents.size
    and every offset in 0..contents.size {
      added.carrier_of(palette.carriers, first_key + offset) is some(carrier)
        and carrier == contents.id_at(offset)
    }

  listing.default = palette.code_of(listing.default)
  for at in 0..listing.ids.size { listing.ids[at] = palette.code_of(listing.ids[at]) }

  @add_codes(first_key, edit listing, edit tally)
}

// Adds a block of an image that has the same palette, without unpacking it.
internal inline fn Section.add_copy(edit self, entry: Entry, body: Sound) {
  proved require @can_take(entry, body)
  claim @has_added(old self, entry.first_key, body.contents)

  spec added = Block {
    first_key: entry.first_key,
    header: entry.header,
    body: body.first_bytes(entry.header.body_size()),
    contents: body.contents,
  }

  add_entry(Entry { ..entry, start: @bodies.size }, edit @entries, edit @largest)
  @bodies.extend(body.bytes()[..entry.header.body_size()])
  proof added.header.has_contents(added.body, added.contents)
  proof block_is_added(@blocks, added, old @entries, @entries)
  @blocks = proof_only(@blocks + [added])
}

pub spec fn Section.can_take(self, entry: Entry, body: Sound) -> Bool {
  entry.header.holds(body)
    and entry.header.code_width == palettes.code_width(@palette_size)
    and body.contents.is_below(@palette_size)
}

// Does the same with a few changes. Returns false, and adds nothing, if it has to be unpacked.
internal inline fn Section.add_edited(
  edit self,
  entry: Entry,
  body: Sound,
  edits: [Edit],
  edit tally: Tally,
) -> Bool {
  spec contents = block.edited(body.contents, edits, 0)
  proved require @can_take(entry, body) and block.can_edit(body.contents, edits, @palette_size)
  proved require tally.is_clear()
  claim tally.is_clear()
  claim if result {
    @has_added(old self, entry.first_key, contents)
  } else {
    @blocks == old @blocks and @palette_size == old @palette_size
  }

  start = @bodies.size
  header = entry.header.write_edited(body, edits, edit tally, edit @bodies) else return false
  add_entry(Entry { ..entry, header, start }, edit @entries, edit @largest)
  spec added = Block { first_key: entry.first_key, header, body: @bodies[start..], contents }
  proof block.edits_keep_contents(body.contents, edits, 0, @palette_size)
  proof header.has_contents(added.body, added.contents)
  proof block_is_added(@blocks, added, old @entries, @entries)
  @blocks = proof_only(@blocks + [added])
  true
}

inline fn add_entry(entry: Entry, edit entries: List<Entry>, edit largest: Fields) {
  entries.push(entry)
  largest = layout.larger(largest, entry.fields())
}

pub spec fn blocks_of(sections: [Section]) -> [Block] {
  sections.flat_map(section => section.blocks)
}

pub fn empty() -> Image {
  claim result.blocks.is_empty() and result.newest_move() == 0

  join([], Palette([]), newest_move: 0)
}

pub spec fn can_join(sections: [Section], palette: Palette) -> Bool {
  sections.all(section => section.palette_size == palette.carriers.size)
    and are_apart(blocks_of(sections))
}

// Makes an image of the sections, whose codes are this palette's. It may have spare carriers.
internal fn join(take sections: List<Section>, palette: Palette, newest_move: u64) -> Image {
  proved require can_join(sections, palette)
  claim result.blocks == blocks_of(sections) and result.palette == palette.carriers
  claim result.is_packed(newest_move)

  spec blocks = blocks_of(sections)
  (blocks_before, bytes_before, largest) = measure(sections)
  count = sections.size
  places = Layout(blocks_before[count], palette.carriers.size, layout.widths_for(largest))
  var bytes = List.filled(places.bodies_start + bytes_before[count] + bits.read_ahead, u8(0))
  places.write(palette.carriers, newest_move, edit bytes)
  spec headed = bytes
  write_blocks(sections, places, blocks_before, bytes_before, edit bytes)
  prove bytes[places.bodies_start..] == bodies_of(blocks) + repeated_byte(0, bits.read_ahead)
  prove places.is_laid_out(bytes, blocks)

  (sum, search) =
    parallel.both_complete(() => layout.checksum(bytes), () => Index(places.first_keys(bytes)))
  spec unsummed = bytes
  proof places.blocks_read_back(bytes, blocks)
  proof places.keys_are_read(bytes, blocks, search.keys())
  layout.set_checksum(edit bytes, sum)
  prove bytes[8..] == unsummed[8..]
  proof places.header_is_kept(headed, bytes, palette.carriers, newest_move)
  proof places.header_has_sizes(bytes, palette.carriers, newest_move)
  prove bytes[places.entries_start..places.bodies_start]
    == unsummed[places.entries_start..places.bodies_start]
  prove bytes[places.bodies_start..] == unsummed[places.bodies_start..]
  proof places.blocks_read_back(bytes, blocks)
  Image(bytes, places, search, proof_only(palette.carriers), proof_only(blocks))
}

spec fn are_totals(blocks_before: [Int], bytes_before: [Int], sections: [Section]) -> Bool {
  blocks_before.size == sections.size + 1
    and bytes_before.size == sections.size + 1
    and every at in 0..=sections.size {
      blocks_before[at] == blocks_of(sections[..at]).size
        and bytes_before[at] == bodies_of(blocks_of(sections[..at])).size
    }
}

// Returns how many blocks and how many bytes of bodies come before each section, and then in all,
// and the largest of the entries' fields.
fn measure(sections: [Section]) -> (List<Int>, List<Int>, Fields) {
  claim are_totals(result.0, result.1, sections)
  claim every which in 0..4 { result.2[which] == largest_field(blocks_of(sections), which) }

  var blocks_before: List<Int> = [0], bytes_before: List<Int> = [0], largest = [0; 4]
  for at, section in sections {
    invariant are_totals(blocks_before, bytes_before, sections[..at])
    invariant every which in 0..4 {
      largest[which] == largest_field(blocks_of(sections[..at]), which)
    }

    proof section_is_added(sections, at)
    var fields = copy section.largest
    if not section.entries.is_empty() { fields[3] += bytes_before[at] }
    largest = layout.larger(largest, fields)
    blocks_before.push(blocks_before[at] + section.entries.size)
    bytes_before.push(bytes_before[at] + section.bodies.size)
  }

  (blocks_before, bytes_before, largest)
}

// Writes each section's entries and each section's bodies, on separate cores.
fn write_blocks(
  sections: [Section],
  places: Layout,
  blocks_before: [Int],
  bytes_before: [Int],
  edit bytes: [u8],
) {
  spec blocks = blocks_of(sections)
  spec end = places.bodies_start + bodies_of(blocks).size
  proved require are_totals(blocks_before, bytes_before, sections)
    and places.block_count == blocks.size
    and end <= bytes.size
  claim bytes[..places.entries_start] == (old bytes)[..places.entries_start]
    and bytes[end..] == (old bytes)[end..]
  claim bytes[places.entries_start..places.bodies_start] == places.entries_of(blocks, 0)
  claim bytes[places.bodies_start..end] == bodies_of(blocks)

  count = sections.size
  bounds = blocks_before[..count].map(index => places.entry_start(index))
    + bytes_before.map(start => places.bodies_start + start)
  prove are_bounds(bounds, places, blocks_before, bytes_before)
  proof parts_have_sizes(sections, places, blocks_before, bytes_before, bounds)
  prove every j in 0..bounds.size {
    bounds[0] <= bounds[j] <= end and every i in 0..j { bounds[i] <= bounds[j] }
  } by {
    bounds_rise(bounds)
  }

  parallel.parts(edit bytes, bounds, (at, edit part) => {
    invariant bytes.size == old bytes.size
    invariant every place in 0..bytes.size {
      bounds[0] <= place < end or bytes[place] == (old bytes)[place]
    }

    invariant every done in 0..at {
      bytes[bounds[done]..bounds[done + 1]] == part_of(sections, places, bytes_before, done)
    }

    write_part(sections, places, bytes_before, at, edit part)
  })

  prove every at in 0..2 * count {
    bytes[bounds[at]..bounds[at + 1]] == part_of(sections, places, bytes_before, at)
  }

  proof parts_join(sections, places, blocks_before, bytes_before, bounds, bytes, count)
}

// The first parts are the sections' entries, and the rest are their bodies.
spec fn part_of(sections: [Section], places: Layout, bytes_before: [Int], at: Int) -> [u8] {
  opaque

  require 0 <= at < 2 * sections.size, bytes_before.size > sections.size

  if at < sections.size {
    places.entries_of(sections[at].blocks, bytes_before[at])
  } else {
    bodies_of(sections[at - sections.size].blocks)
  }
}

fn write_part(sections: [Section], places: Layout, bytes_before: [Int], at: Int, edit part: [u8]) {
  proved require 0 <= at < 2 * sections.size and bytes_before.size > sections.size
  proved require part.size == part_of(sections, places, bytes_before, at).size
  claim part == part_of(sections, places, bytes_before, at)

  if at < sections.size {
    places.write_entries(sections[at].entries, sections[at].blocks, bytes_before[at], edit part)
  } else {
    part.copy_from(sections[at - sections.size].bodies)
  }
}
