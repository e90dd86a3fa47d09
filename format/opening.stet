// Checks the bytes of an image that was saved or sent.

import parallel
import ./bits
import ./block { Checker }
import ./image { Image }
import ./index { Index }
import ./layout { Fields, Layout, magic, version }
import ./v1/image as v1
import ../number

const blocks_per_check = 512

pub type Damaged = not_an_image | unknown_version(u8) | wrong_checksum | malformed

pub Damaged is Shown {
  fn text(self) -> Text {
    match self {
      :not_an_image => "this isn't an image of a phone number table"
      :unknown_version(found) => "the image is of version {found}, and only 1 and 2 are known"
      :wrong_checksum => "the image has been changed or cut short"
      :malformed => "the image has a correct checksum, but isn't one that a build could make"
    }
  }
}

// Accepts only what a build could have made. Lookups rely on that to stay inside the bytes, and a
// fold relies on it to copy the blocks that haven't changed.
pub fn open(take bytes: List<u8>) -> Image fails Damaged {
  if bytes.size < v1.header_size or not bytes.starts_with(magic) { fail :not_an_image }
  found = bytes[magic.size]
  if found != version and found != v1.version { fail :unknown_version(found) }
  if found == v1.version {
    if not layout.has_right_checksum(bytes) { fail :wrong_checksum }
    return v1.converted(bytes) else fail :malformed
  }

  (has_right_checksum, checked) =
    parallel.both_complete(() => layout.has_right_checksum(bytes), () => check(bytes))
  if not has_right_checksum { fail :wrong_checksum }
  (places, search) = checked else fail :malformed
  Image(bytes, places, search, proof_only([]), proof_only([]))
}

fn check(bytes: [u8]) -> (Layout, Index)? {
  places = try Layout.read(bytes)
  (search, is_all_sound) =
    parallel.both_complete(() => index_of(places, bytes), () => is_sound(places, bytes))
  if is_all_sound { (places, try search) } else { none }
}

// Returns none unless the keys are positive and rising.
fn index_of(places: Layout, bytes: [u8]) -> Index? {
  keys = places.first_keys(bytes)
  var previous = 0
  for key in keys {
    if key <= previous { return none }
    previous = key
  }

  Index(keys)
}

fn is_sound(places: Layout, bytes: [u8]) -> Bool {
  if places.block_count == 0 and layout.newest_move(bytes) != 0 { return false }

  first_start = if places.block_count == 0 {
    places.bodies_size(bytes)
  } else {
    places.entry(bytes, 0).start
  }

  if first_start != 0 or bytes.last_items(bits.read_ahead).any(byte => byte != 0) { return false }

  checks = parallel.filled_by(places.block_count.ceil_div(blocks_per_check), at => {
    check_blocks(
      places,
      bytes,
      at * blocks_per_check,
      min((at + 1) * blocks_per_check, places.block_count),
    )
  })

  var largest = [0; 4]
  for fields in checks { largest = layout.larger(largest, fields else return false) }

  carriers = places.carriers(bytes)
  places.widths == layout.widths_for(largest)
    and carriers.is_sorted()
    and Set.of(carriers).size == carriers.size
    and places.codes_in_use(bytes, proof_only([])).size == carriers.size
}

// Checks that each of these blocks is sound, ends before the next one, and has a body that ends
// where the next one's starts. If so, returns the largest of their entries' fields.
simd fn check_blocks(places: Layout, bytes: [u8], from: Int, to: Int) -> Fields? {
  room = places.bodies_size(bytes)
  var checker = Checker(places.palette_size), largest = [0; 4]
  for index in from..to {
    entry = places.entry(bytes, index)
    header = entry.header
    (next_key, end) = if index + 1 < places.block_count {
      next = places.entry(bytes, index + 1)
      (next.first_key, next.start)
    } else {
      (Int.max_value(), room)
    }

    is_block_sound = not places.has_stray_bits(bytes, index)
      and number.is_run_of_numbers(entry.first_key, header.size)
      and entry.first_key + header.size <= next_key
      and entry.start <= end <= room
      and checker.accepts(header, places.body(bytes, entry), size: end - entry.start)
    if not is_block_sound { return none }
    largest = layout.larger(largest, entry.fields())
  }

  largest
}
