// The bytes of a whole table. All numbers are little-endian.
//
//   header    4 bytes   "MPN" and the version, 1
//             4 bytes   the CRC-32C of everything after it
//             8 bytes   how many blocks there are
//             8 bytes   the time of the newest move, or 0 if there's none
//   bodies    each block's body (block.stet), in the order of their keys
//   entries   for each block:
//             8 bytes   the key of its first number (number.stet)
//             8 bytes   how many numbers it has
//             6 bytes   where its body starts in the image
//             2 bytes   its default carrier
//             5 bytes   how many exceptions it has
//             1 byte    their form: 0 for an Elias-Fano list, and 1 for a bitmap
//             2 bytes   how many carriers are in its palette
//
// The entries come last so that reads of packed bits can run on into them.

import crc
import ./v1/block { Encoder, Header }
import ./index { Index }
import ./listing { Carrier, Listing }
import ../number { Number }

const magic = "MPN"
const version = 1
const checksum_at = 4
const block_count_at = 8
const newest_move_at = 16
const header_size = 24
const entry_size = 32

// The widths of two of an entry's fields. To outgrow either would take terabytes of moves.
const start_width = 48
const count_width = 40

const batch_size = 32

pub type Image { pub readonly bytes: List<u8>, pub readonly block_count: Int, search: Index }
  where 0 <= block_count <= (bytes.size - header_size) / entry_size

fn Image.new(take bytes: List<u8>, block_count: Int) -> Image {
  var image = Image { bytes, block_count, search: Index([]) }
  image.search = Index(List.filled_by(block_count, index => image.first_key(index)))
  image
}

pub fn Image.empty() -> Image { Writer().finish(newest_move: 0) }

inline fn Image.entry_start(self, index: Int) -> Int {
  @bytes.size - (@block_count - index) * entry_size
}

// In a damaged image, a key or a size may come out negative, and `open` refuses that.
pub inline fn Image.first_key(self, index: Int) -> Int {
  Int.wrap(@bytes.load_le64(@entry_start(index)))
}

// Returns a block's header, and where its body starts.
pub inline fn Image.entry(self, index: Int) -> (Header, Int) {
  entry = @bytes[@entry_start(index)..][..entry_size]
  header = Header {
    size: Int.wrap(entry.load_le64(8)),
    default: entry.load_le16(22),
    exception_count: Int(entry.load_le64(24) % (1 << count_width)),
    form: if entry[29] == 0 { :elias_fano } else { :bitmap },
    palette_size: entry.load_le16(30),
  }

  (header, Int(entry.load_le64(16) % (1 << start_width)))
}

pub fn Image.newest_move(self) -> u64 { @bytes.load_le64(newest_move_at) }

// Whether the key is in the range of one of the image's blocks.
pub spec fn Image.covers(self, key: Int) -> Bool {
  any index in 0..@block_count { @block_covers(index, key) }
}

spec fn Image.block_covers(self, index: Int, key: Int) -> Bool {
  @first_key(index) <= key < @first_key(index) + @entry(index).0.size
}

// A lookup has three stages. Each starts to load the memory that the next will read.

// Returns how many blocks start at or before this key, or a few more.
inline fn Image.count_candidates(self, key: Int) -> Int? {
  count = @search.count_through(key)
  @bytes.prefetch(@entry_start(count - 1))
  count
}

// Returns the block that has this key, which is one of the first `count`.
inline fn Image.find_block(self, key: Int, count: Int) -> Int? {
  require count <= @block_count
  tested claim if result is some(found) { 0 <= found < @block_count and @block_covers(found, key) }

  var index = count - 1
  while index >= 0 and @first_key(index) > key { index -= 1 }
  if index < 0 { return none }

  (header, start) = @entry(index)
  offset = key - @first_key(index)
  if not (0 <= offset < header.size) { return none }
  header.prefetch(@bytes[start..], offset)
  index
}

inline fn Image.carrier_in_block(self, key: Int, index: Int) -> Carrier {
  (header, start) = @entry(index)
  header.carrier_at(@bytes[start..], key - @first_key(index))
}

// Returns none if the key isn't in any block. It's `simd` to get the instructions that count bits.
pub simd fn Image.carrier_of(self, key: Int) -> Carrier? {
  claim if result is not none { @covers(key) }

  @carrier_in_block(key, try @find_block(key, try @count_candidates(key)))
}

// Takes a batch of numbers through each stage together, so that their waits for memory overlap.
pub simd fn Image.carriers_of(self, numbers: [Number]) -> List<Carrier?> {
  var carriers = List<Carrier?>(), found: [Int?; batch_size] = [none; batch_size]
  carriers.reserve(numbers.size)
  for batch in numbers.chunks(batch_size) {
    for at, phone in batch { found[at] = @count_candidates(phone.key) }
    for at, phone in batch {
      if found[at] is some(count) { found[at] = @find_block(phone.key, count) }
    }

    for at, phone in batch {
      carriers.push(
        if found[at] is some(index) { @carrier_in_block(phone.key, index) } else { none }
      )
    }
  }

  carriers
}

pub type Damaged = not_an_image | unknown_version(u8) | wrong_checksum | malformed

pub Damaged is Shown {
  fn text(self) -> Text {
    match self {
      :not_an_image => "this isn't an image of a phone number table"
      :unknown_version(found) => "the image is of version {found}, and only {version} is known"
      :wrong_checksum => "the image has been changed or cut short"
      :malformed => "the image has a correct checksum, but isn't one that a build could make"
    }
  }
}

// Accepts only what a Writer could have made. Lookups rely on that to stay inside the bytes, and a
// fold relies on it to copy the blocks that haven't changed.
pub fn open(take bytes: List<u8>) -> Image fails Damaged {
  if bytes.size < header_size or not bytes.starts_with(magic) { fail :not_an_image }
  if bytes[magic.size] != version { fail :unknown_version(bytes[magic.size]) }
  if bytes.load_le32(checksum_at) != checksum(bytes) { fail :wrong_checksum }

  block_count = Size.of(bytes.load_le64(block_count_at)) else fail :malformed
  if block_count > (bytes.size - header_size) / entry_size { fail :malformed }

  unchecked = Image { bytes, block_count, search: Index([]) }
  image = unchecked.written_again()
  if image.bytes != unchecked.bytes { fail :malformed }
  image
}

// Unpacks and writes each block of an image that can't be trusted yet. Only what unpacking needs is
// checked here, since any other flaw makes the two images differ.
fn Image.written_again(self) -> Image fails Damaged {
  var writer = Writer(), listing = Listing {}, first_free_key = 0
  for index in 0..@block_count {
    (header, start) = @entry(index)
    first_key = @first_key(index)
    is_readable = first_key >= first_free_key
      and number.is_run_of_numbers(first_key, header.size)
      and header.exception_count < header.size
      and start == writer.bytes.size
      and header.body_size() <= @entry_start(0) - start
    if not (is_readable and header.unpack(@bytes[start..], edit listing)) { fail :malformed }

    writer.add(first_key, edit listing)
    first_free_key = first_key + header.size
  }

  writer.finish(@newest_move())
}

// Makes an image from blocks, which have to come in the order of their keys, and not overlap.
pub type Writer { bytes: List<u8>, entries: List<u8>, encoder: Encoder }

pub fn Writer.new() -> Writer {
  Writer { bytes: List.filled(header_size, u8(0)), entries: [], encoder: Encoder() }
}

pub fn Writer.add(edit self, first_key: Int, edit listing: Listing) {
  start = @bytes.size
  header = @encoder.write(edit listing, edit @bytes)
  @add_entry(first_key, header, start)
}

// Adds a block of another image, without unpacking it.
pub fn Writer.add_copy(edit self, other: Image, index: Int) {
  (header, start) = other.entry(index)
  @add_entry(other.first_key(index), header, @bytes.size)
  @bytes.extend(other.bytes[start..start + header.body_size()])
}

fn Writer.add_entry(edit self, first_key: Int, header: Header, start: Int) {
  require start < 1 << start_width, header.exception_count < 1 << count_width

  @entries.put_le64(u64(first_key))
  @entries.put_le64(u64(header.size))
  @entries.put_le64(u64(start) | (u64(header.default) << start_width))
  @entries.extend(u64(header.exception_count).le_bytes()[..count_width / 8])
  @entries.push(u8(header.form is :bitmap))
  @entries.put_le16(header.palette_size)
}

pub fn Writer.finish(take self, newest_move: u64) -> Image {
  var bytes = take @bytes
  block_count = @entries.size / entry_size
  bytes.extend(@entries)

  bytes[..magic.size].copy_from(magic.bytes)
  bytes[magic.size] = version
  bytes.store_le64(block_count_at, u64(block_count))
  bytes.store_le64(newest_move_at, newest_move)
  bytes.store_le32(checksum_at, checksum(bytes))
  Image(bytes, block_count)
}

fn checksum(bytes: [u8]) -> u32 { crc.crc32c(0, bytes[checksum_at + 4..]) }
