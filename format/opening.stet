// Checks the bytes of an image that was saved or sent.

import parallel
import ./bits
import ./block { Checker }
import ./image { Image }
import ./index { Index }
import ./layout { Fields, Layout, magic, version }
import ./listing { Carrier }
import ./rising
import ./stored { Block, are_apart }
import ./v1/image as v1
import ../number

const blocks_per_check = 512

pub type Damaged = not_an_image | unknown_version(u8) | wrong_checksum | malformed

pub Damaged is Shown {
  fn text(self) -> Text {
    match self {
      :not_an_image => "this isn't an image of a phone number table"
      :unknown_version(found) => "the image is of version {found}, and only 1 and 2 are known"
      :wrong_checksum => "the image has been changed or cut short"
      :malformed => "the image has a correct checksum, but isn't one that a build could make"
    }
  }
}

// Accepts only what a build could have made. Lookups rely on that to stay inside the bytes, and a
// fold relies on it to copy the blocks that haven't changed.
pub fn open(take bytes: List<u8>) -> Image fails Damaged {
  claim if succeeds and bytes.get(magic.size) == u8(version) {
    result.bytes == bytes and layout.has_right_checksum(bytes)
  }

  if bytes.size < v1.header_size or not bytes.starts_with(magic) { fail :not_an_image }
  found = bytes[magic.size]
  if found != version and found != v1.version { fail :unknown_version(found) }
  if found == v1.version {
    if not layout.has_right_checksum(bytes) { fail :wrong_checksum }
    return v1.converted(bytes) else fail :malformed
  }

  (has_right_checksum, checked) =
    parallel.both_complete(() => layout.has_right_checksum(bytes), () => check(bytes))
  if not has_right_checksum { fail :wrong_checksum }
  (places, search) = checked else fail :malformed
  spec carriers = carriers_in(places, bytes)
  spec blocks = blocks_in(places, bytes)
  proof rising.neighbors_rise(carriers)
  proof places.keys_are_read(bytes, blocks, search.keys())
  Image(bytes, places, search, proof_only(carriers), proof_only(blocks))
}

spec fn carriers_in(places: Layout, bytes: [u8]) -> [Carrier] {
  require places.fits_in(bytes.size)
  claim places.has_carriers(bytes, result)

  range_list(0, places.palette_size).map(code => bytes.load_le16(layout.header_size + 2 * code))
}

// Returns the blocks that the bytes hold, if they're sound.
spec fn blocks_in(places: Layout, bytes: [u8]) -> [Block] {
  opaque

  require places.fits_in(bytes.size)
  claim result.size == places.block_count
  claim every index, block in result { block == block_in(places, bytes, index) }

  range_list(0, places.block_count).map(index => block_in(places, bytes, index))
}

spec fn block_in(places: Layout, bytes: [u8], index: Size) -> Block {
  opaque

  require places.fits_in(bytes.size), index < places.block_count

  entry = places.entry(bytes, index)
  body = bytes[min(places.bodies_start + entry.start, bytes.size)..]
  Block {
    first_key: entry.first_key,
    header: entry.header,
    body: body[..entry.header.body_size().clamp(0, body.size)],
    contents: entry.header.contents_in(body),
  }
}

spec fn holds_a_table(places: Layout, bytes: [u8]) -> Bool {
  places.fits_in(bytes.size)
    and places.has_blocks(bytes, blocks_in(places, bytes))
    and are_apart(blocks_in(places, bytes))
    and every code in 1..places.palette_size {
      bytes.load_le16(layout.header_size + 2 * code - 2)
        < bytes.load_le16(layout.header_size + 2 * code)
    }
}

spec fn has_keys(search: Index, places: Layout, bytes: [u8]) -> Bool {
  places.fits_in(bytes.size)
    and search.keys().size == places.block_count
    and every index, key in search.keys() { key == places.first_key(bytes, index) }
}

fn check(bytes: [u8]) -> (Layout, Index)? {
  claim if result is some((places, search)) {
    places.has_sizes(bytes) and holds_a_table(places, bytes) and has_keys(search, places, bytes)
  }

  places = try Layout.read(bytes)
  (search, is_all_sound) =
    parallel.both_complete(() => index_of(places, bytes), () => is_sound(places, bytes))
  if is_all_sound { (places, try search) } else { none }
}

// Returns none unless the keys are positive and rising.
fn index_of(places: Layout, bytes: [u8]) -> Index? {
  proved require places.fits_in(bytes.size)
  claim if result is some(search) { has_keys(search, places, bytes) }

  keys = places.first_keys(bytes)
  var previous = 0
  for key in keys {
    if key <= previous { return none }
    previous = key
  }

  Index(keys)
}

fn is_sound(places: Layout, bytes: [u8]) -> Bool {
  proved require places.fits_in(bytes.size)
  claim never panics
  claim if result { holds_a_table(places, bytes) }

  if places.block_count == 0 and layout.newest_move(bytes) != 0 { return false }

  first_start = if places.block_count == 0 {
    places.bodies_size(bytes)
  } else {
    places.entry(bytes, 0).start
  }

  if first_start != 0 or bytes.last_items(bits.read_ahead).any(byte => byte != 0) { return false }

  checks = check_runs(places, bytes)
  var largest = [0; 4]
  for fields in checks { largest = layout.larger(largest, fields else return false) }

  spec blocks = blocks_in(places, bytes)
  prove every index in 0..blocks.size { is_checked(places, bytes, index) } by {
    prove checks[index / blocks_per_check] is not none
  }

  proof stored.neighbors_are_apart(blocks)

  carriers = places.carriers(bytes)
  places.widths == layout.widths_for(largest)
    and (every code in 1..carriers.size { carriers[code - 1] < carriers[code] })
    and places.codes_in_use(bytes, proof_only(blocks)).size == carriers.size
}

// Checks the blocks in runs, on separate cores.
fn check_runs(places: Layout, bytes: [u8]) -> List<Fields?> {
  proved require places.fits_in(bytes.size)
  claim never panics
  claim result.size == places.block_count.ceil_div(blocks_per_check)
  claim every index in 0..places.block_count {
    result[index / blocks_per_check] is none or is_checked(places, bytes, index)
  }

  parallel.filled_by(places.block_count.ceil_div(blocks_per_check), at => {
    check_blocks(
      places,
      bytes,
      at * blocks_per_check,
      min((at + 1) * blocks_per_check, places.block_count),
    )
  })
}

spec fn is_checked(places: Layout, bytes: [u8], index: Int) -> Bool {
  require places.fits_in(bytes.size), 0 <= index < places.block_count

  block = block_in(places, bytes, index)
  places.has_block(bytes, index, block)
    and block.is_sound(places.palette_size)
    and (index + 1 == places.block_count
      or block.end() <= block_in(places, bytes, index + 1).first_key)
}

// Checks that each of these blocks is sound, ends before the next one, and has a body that ends
// where the next one's starts. If so, returns the largest of their entries' fields.
simd fn check_blocks(places: Layout, bytes: [u8], from: Int, to: Int) -> Fields? {
  proved require places.fits_in(bytes.size) and 0 <= from and to <= places.block_count
  claim never panics
  claim if result is not none {
    every index in from..to { is_checked(places, bytes, index) }
  }

  room = places.bodies_size(bytes)
  var checker = Checker(places.palette_size), largest = [0; 4]
  for index in from..to {
    invariant checker.palette_size() == places.palette_size

    entry = places.entry(bytes, index)
    header = entry.header
    (next_key, end) = if index + 1 < places.block_count {
      next = places.entry(bytes, index + 1)
      (next.first_key, next.start)
    } else {
      (Int.max_value(), room)
    }

    is_block_sound = not places.has_stray_bits(bytes, index)
      and number.is_run_of_numbers(entry.first_key, header.size)
      and entry.first_key + header.size <= next_key
      and entry.start <= end <= room
      and checker.accepts(header, places.body(bytes, entry), size: end - entry.start)
    if not is_block_sound { return none }
    proof block_is_checked(places, bytes, index, end - entry.start)
    largest = layout.larger(largest, entry.fields())
  }

  largest
}

proof fn block_is_checked(places: Layout, bytes: [u8], index: Size, size: Size) {
  require places.fits_in(bytes.size), index < places.block_count

  spec entry = places.entry(bytes, index)
  spec body = places.body(bytes, entry)
  spec contents = entry.header.contents_in(body)

  require entry.start + size <= places.bodies_size(bytes)
  require entry.header.is_written(body[..size], contents), contents.is_below(places.palette_size)
  require index + 1 == places.block_count
    or entry.first_key + entry.header.size <= places.entry(bytes, index + 1).first_key

  claim is_checked(places, bytes, index)

  entry.header.has_contents(body[..size], contents)
  if index + 1 < places.block_count { unfold block_in(places, bytes, index + 1) }
  block = block_in(places, bytes, index)
  prove block.body == body[..size] and block.header == entry.header and block.contents == contents
}
