// Makes an image from sections, which are runs of blocks that can be written on separate cores.

import parallel
import ./bits { Sound }
import ./block
import ./image { Image }
import ./index { Index }
import ./layout { Entry, Fields, Layout }
import ./listing { Carrier, Listing, Tally }
import ./palette as palettes { CodeWidth, Palette }
import ./splice { Edit }

const blocks_per_section = 1024

// Its blocks have to come in the order of their keys, and not overlap. Each entry's start counts
// from the section's own first body.
pub type Section {
  code_width: CodeWidth,
  entries: List<Entry> = [],
  bodies: List<u8> = [],
  largest: Fields = [0; 4],
  tally: Tally = Tally(),
}

pub fn Section.new(palette: Palette) -> Section { Section { code_width: palette.code_width() } }

pub fn Section.reserve(edit self, block_count: Int, byte_count: Int) {
  @entries.reserve_exact(block_count)
  @bodies.reserve_exact(byte_count)
}

pub fn Section.shrink(edit self) { @bodies.shrink_to_fit() }

// The listing holds codes.
pub fn Section.add(edit self, first_key: Int, edit listing: Listing) {
  start = @bodies.size
  header = block.write(edit listing, @code_width, edit @tally, edit @bodies)
  @add_entry(Entry { first_key, header, start })
}

// Adds a block of an image that has the same palette, without unpacking it.
pub inline fn Section.add_copy(edit self, entry: Entry, body: Sound) {
  @add_entry(Entry { ..entry, start: @bodies.size })
  @bodies.extend(body.bytes()[..entry.header.body_size()])
}

// Does the same with a few changes. Returns false, and adds nothing, if it has to be unpacked.
pub inline fn Section.add_edited(edit self, entry: Entry, body: Sound, edits: [Edit]) -> Bool {
  start = @bodies.size
  header = entry.header.write_edited(body, edits, edit @tally, edit @bodies) else return false
  @add_entry(Entry { ..entry, header, start })
  true
}

inline fn Section.add_entry(edit self, entry: Entry) {
  @entries.push(entry)
  @largest = layout.larger(@largest, entry.fields())
}

pub fn empty() -> Image { join([], Palette([]), newest_move: 0) }

// Makes an image of the sections, whose codes are this palette's. It may have spare carriers.
pub fn finish(take sections: List<Section>, palette: Palette, newest_move: u64) -> Image {
  joined = join(sections, palette, newest_move)
  in_use = joined.layout.codes_in_use(joined.bytes)
  if in_use.size == palette.carriers.size { return joined }
  recoded(joined, Palette(in_use.map(code => palette.carriers[code])))
}

fn join(take sections: List<Section>, palette: Palette, newest_move: u64) -> Image {
  var blocks_before: List<Int> = [0], bytes_before: List<Int> = [0], largest = [0; 4]
  for at, section in sections {
    var fields = copy section.largest
    if not section.entries.is_empty() { fields[3] += bytes_before[at] }
    largest = layout.larger(largest, fields)
    blocks_before.push(blocks_before[at] + section.entries.size)
    bytes_before.push(bytes_before[at] + section.bodies.size)
  }

  count = sections.size
  places = Layout(blocks_before[count], palette.carriers.size, layout.widths_for(largest))
  var bytes = List.filled(places.bodies_start + bytes_before[count] + bits.read_ahead, u8(0))
  places.write(palette.carriers, newest_move, edit bytes)

  bounds = blocks_before[..count].map(index => places.entry_start(index))
    + bytes_before.map(start => places.bodies_start + start)
  parallel.parts(edit bytes, bounds, (at, edit part) => {
    if at < count {
      places.write_entries(sections[at].entries, bytes_before[at], edit part)
    } else {
      part.copy_from(sections[at - count].bodies)
    }
  })

  (sum, search) =
    parallel.both_complete(() => layout.checksum(bytes), () => Index(places.first_keys(bytes)))
  layout.set_checksum(edit bytes, sum)
  Image(bytes, places, search)
}

// Makes an image of blocks whose carriers are all in the palette. `unpack` is given each block's
// place, lists its carriers, and returns its first key.
pub fn of_listings(
  block_count: Int,
  palette: Palette,
  newest_move: u64,
  unpack: pure fn(Int, edit Listing) -> Int,
) -> Image {
  sections = parallel.filled_by(block_count.ceil_div(blocks_per_section), at => {
    var section = Section(palette), listing = Listing {}
    for index in at * blocks_per_section..min((at + 1) * blocks_per_section, block_count) {
      first_key = unpack(index, edit listing)
      listing.rename(carrier => palette.code_of(carrier))
      section.add(first_key, edit listing)
    }

    section
  })

  join(sections, palette, newest_move)
}

// Writes the same blocks with another palette, which has to have all of their carriers.
pub fn recoded(base: Image, palette: Palette) -> Image {
  carriers: List<Carrier> = base.carriers()
  of_listings(base.block_count(), palette, base.newest_move(), (index, edit listing) => {
    entry = base.entry(index)
    entry.header.unpack(base.body(entry), edit listing)
    listing.rename(code => carriers[code])
    entry.first_key
  })
}
