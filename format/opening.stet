// Checks the bytes of an image that was saved or sent.

import ./bits
import ./image { Image }
import ./layout { Layout, magic, version }
import ./listing { Listing }
import ./palette { Palette }
import ./v1/image as v1
import ./writer { Section }
import ../number

pub type Damaged = not_an_image | unknown_version(u8) | wrong_checksum | malformed

pub Damaged is Shown {
  fn text(self) -> Text {
    match self {
      :not_an_image => "this isn't an image of a phone number table"
      :unknown_version(found) => "the image is of version {found}, and only 1 and 2 are known"
      :wrong_checksum => "the image has been changed or cut short"
      :malformed => "the image has a correct checksum, but isn't one that a build could make"
    }
  }
}

// Accepts only what a build could have made. Lookups rely on that to stay inside the bytes, and a
// fold relies on it to copy the blocks that haven't changed.
pub fn open(take bytes: List<u8>) -> Image fails Damaged {
  if bytes.size < v1.header_size or not bytes.starts_with(magic) { fail :not_an_image }
  found = bytes[magic.size]
  if found != version and found != v1.version { fail :unknown_version(found) }
  if not layout.has_right_checksum(bytes) { fail :wrong_checksum }
  if found == v1.version { return v1.converted(bytes) else fail :malformed }

  again = written_again(bytes) else fail :malformed
  if again.bytes != bytes { fail :malformed }
  again
}

// Unpacks and writes each block of an image that can't be trusted yet. Only what unpacking needs is
// checked here, since any other flaw makes the two images differ.
fn written_again(bytes: [u8]) -> Image? {
  places = try Layout.read(bytes)
  var seen = palette.Seen()
  for carrier in places.carriers(bytes) { seen.add(carrier) }
  if seen.count != places.palette_size { return none }

  colors = Palette(seen.list())
  var section = Section(colors), listing = Listing {}, first_free_key = 0, next_start = 0
  for index in 0..places.block_count {
    entry = places.entry(bytes, index)
    header = entry.header
    is_readable = entry.first_key >= first_free_key
      and number.is_run_of_numbers(entry.first_key, header.size)
      and 0 <= header.exception_count < min(header.size, 8 * bytes.size)
      and entry.start == next_start
      and header.body_size() <= bytes.size - places.bodies_start() - next_start - bits.read_ahead
      and header.unpack(places.body(bytes, entry), edit listing)
      and max(header.default, listing.carriers.max() else 0) < places.palette_size
    if not is_readable { return none }

    section.add(entry.first_key, edit listing)
    first_free_key = entry.first_key + header.size
    next_start += header.body_size()
  }

  writer.finish([section], colors, layout.newest_move(bytes))
}
