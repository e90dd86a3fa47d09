// Version 1 of the image, which is only read to convert it. All numbers are little-endian.
//
//   header    4 bytes   "MPN" and the version, 1
//             4 bytes   the CRC-32C of everything after it
//             8 bytes   how many blocks there are
//             8 bytes   the time of the newest move, or 0 if there's none
//   bodies    each block's body (block.stet), in the order of their keys
//   entries   for each block:
//             8 bytes   the key of its first number (number.stet)
//             8 bytes   how many numbers it has
//             6 bytes   where its body starts in the image
//             2 bytes   its default carrier
//             5 bytes   how many exceptions it has
//             1 byte    their form: 0 for an Elias-Fano list, and 1 for a bitmap
//             2 bytes   how many carriers are in its palette
//
// The entries come last so that reads of packed bits can run on into them.

part proofs/image

import parallel
import ./block { Encoder, Header }
import ../image { Image }
import ../listing { Listing, Tally }
import ../palette { Palette, Seen }
import ../portions { Portion, cover, end_of, portions_of }
import ../recoding
import ../stored { Block }
import ../writer { Section }
import ../../number

pub const version = 1
pub const header_size = 24
const block_count_at = 8
const newest_move_at = 16
const entry_size = 32
const start_width = 48
const count_width = 40

type Entry { first_key: Int, header: Header, start: Int }

// Returns the same table in the current version, or none unless version 1 could have made these
// bytes. Their header is there, and their checksum is right.
pub fn converted(bytes: [u8]) -> Image? {
  (entries, newest_move) = (try entries_of(bytes), bytes.load_le64(newest_move_at))
  if entries.is_empty() and newest_move != 0 { return none }

  portions = portions_of(entries.size)
  verdicts = parallel.filled_by(portions.size, at => {
    are_sound(entries[portions[at].start..portions[at].end], bytes)
  })

  if verdicts.has(false) { return none }

  palette = palette_of(entries, bytes)
  sections = parallel.filled_by(portions.size, at => {
    converted_section(entries[portions[at].start..portions[at].end], bytes, palette)
  })

  proof sections_join(sections, portions, entries, sections.size)
  recoding.without_spare_carriers(writer.join(sections, palette, newest_move))
}

spec fn are_in_order(entries: [Entry], image_size: Int) -> Bool {
  every at, entry in entries {
    entry.header.size > 0
      and 0 <= entry.start <= image_size
      and (at == 0 or entries[at - 1].first_key + entries[at - 1].header.size <= entry.first_key)
  }
}

spec fn Entry.has_carriers_in(self, carriers: [u16], bytes: [u8]) -> Bool {
  0 <= @start <= bytes.size and carriers.has(@header.default) and every carrier: u16 {
    not @header.lists(bytes[@start..], carrier) or carriers.has(carrier)
  }
}

fn palette_of(entries: [Entry], bytes: [u8]) -> Palette {
  proved require are_in_order(entries, bytes.size)
  claim entries.all(entry => entry.has_carriers_in(result.carriers, bytes))

  var seen = Seen()
  for at, entry in entries {
    seen.add(entry.header.default)
    for code in 0..Int(entry.header.palette_size) {
      invariant every done in entries[..at] { done.is_seen(seen, bytes, done.header.palette_size) }
      invariant entry.is_seen(seen, bytes, code)

      seen.add(bytes.load_le16(entry.start + 2 * code))
    }
  }

  Palette(seen.list())
}

fn converted_section(entries: [Entry], bytes: [u8], palette: Palette) -> Section {
  proved require entries.all(
    entry => entry.header.size > 0 and entry.has_carriers_in(palette.carriers, bytes)
  )
  claim result.palette_size == palette.carriers.size and have_spans(result.blocks, entries)

  var section = Section(palette), listing = Listing {}, tally = Tally()
  for entry in entries {
    if not entry.header.unpack(bytes[entry.start..], edit listing) { panic("it was checked") }
    section.add_carriers(entry.first_key, edit listing, palette, edit tally)
  }

  section
}

// Returns none unless the blocks are in order, and their bodies fill the space before the entries.
fn entries_of(bytes: [u8]) -> List<Entry>? {
  claim if result is some(entries) { are_in_order(entries, bytes.size) }

  block_count = try Size.of(bytes.load_le64(block_count_at))
  if block_count > (bytes.size - header_size) / entry_size { return none }

  bodies_end = bytes.size - block_count * entry_size
  var entries = List<Entry>(), first_free_key = 0, next_start = header_size
  for fields in bytes[bodies_end..].chunks(entry_size) {
    invariant are_in_order(entries, bytes.size) and next_start >= 0
    invariant if entries.last() is some(last) {
      first_free_key == last.first_key + last.header.size
    }

    entry = try entry_of(fields)
    header = entry.header
    is_readable = entry.first_key >= first_free_key
      and number.is_run_of_numbers(entry.first_key, header.size)
      and header.exception_count < header.size
      and entry.start == next_start
      and header.body_size() <= bodies_end - entry.start
    if not is_readable { return none }

    entries.push(entry)
    first_free_key = entry.first_key + header.size
    next_start += header.body_size()
  }

  if next_start == bodies_end { entries } else { none }
}

fn entry_of(fields: [u8]) -> Entry? {
  header = Header {
    size: try Int.of(fields.load_le64(8)),
    default: fields.load_le16(22),
    exception_count: Int(fields.load_le64(24) % (1 << count_width)),
    form: match fields[29] {
      0 => :elias_fano
      1 => :bitmap
      else => return none
    },
    palette_size: fields.load_le16(30),
  }

  start = Int(fields.load_le64(16) % (1 << start_width))
  Entry { first_key: try Int.of(fields.load_le64(0)), header, start }
}

// Whether each block comes out the same if it's unpacked and written again.
fn are_sound(entries: [Entry], bytes: [u8]) -> Bool {
  proved require entries.all(entry => entry.header.size > 0)

  var encoder = Encoder(), listing = Listing {}, again = List<u8>()
  for entry in entries {
    body = bytes[entry.start..]
    again.clear()
    is_sound = entry.header.unpack(body, edit listing)
      and encoder.write(edit listing, edit again) == entry.header
      and body.starts_with(again)
    if not is_sound { return false }
  }

  true
}
