// Where things are in the bytes of a whole table. All numbers are little-endian.
//
//   header    4 bytes   "MPN" and the version, 2
//             4 bytes   the CRC-32C of everything after it
//             8 bytes   how many blocks there are
//             8 bytes   the time of the newest move, or 0 if there's none
//             4 bytes   how many carriers are in the palette
//             4 bytes   how many bytes each of an entry's last four fields takes
//   palette   each carrier that serves any number, rising, in 2 bytes (palette.stet)
//   entries   for each block, in the order of their keys:
//             2 bytes   the code of its default carrier
//             1 byte    its style (block.stet)
//             the key of its first number (number.stet)
//             how many numbers it has
//             how many exceptions it has
//             where its body starts, counting from the first body
//   bodies    each block's body (block.stet), in the same order
//   padding   32 zeros, which reads of packed bits can run on into
//
// Each of those four fields takes the fewest bytes that hold its value in every entry.

part proofs/layout

import crc
import ./bits { Count, Natural, Offset }
import ./block { Header }
import ./listing { Carrier }
import ./palette { Code, CodeWidth }
import ./rising { are_rising }
import ./stored { Block, bodies_of }

pub const magic = "MPN"
pub const version = 2
pub const header_size = 32
const checksum_at = 4
const block_count_at = 8
const newest_move_at = 16
const palette_size_at = 24
const widths_at = 28
const style_at = 2
const key_at = 3

// Enough to load a whole word at the last field of the largest entry.
const entry_window = 33

pub data Entry { first_key: Natural, header: Header, start: Size }

// A number for each of an entry's fields whose width can vary.
pub type Fields = [Int; 4]

pub inline fn Entry.fields(self) -> Fields {
  [@first_key, @header.size, @header.exception_count, @start]
}

pub inline fn larger(a: Fields, b: Fields) -> Fields {
  [max(a[0], b[0]), max(a[1], b[1]), max(a[2], b[2]), max(a[3], b[3])]
}

// A count or a start that needs more than six bytes would take terabytes of moves.
const max_widths: Fields = [8, 8, 6, 6]

type FieldStart = Int where 2 <= it <= entry_window - 8

// The masks pick each field out of the word that starts with it. They leave out any top bits that
// no sound entry has, so that its numbers are in range without a test.
pub type Layout {
  pub readonly block_count: Size,
  pub readonly palette_size: Int where 0 <= it <= 1 << 16,
  pub readonly code_width: CodeWidth,
  pub readonly widths: Fields,
  pub readonly bodies_start: Size,
  pub readonly entries_start: Size,
  pub readonly entry_size: Int where 2 <= it <= entry_window,
  size_at: FieldStart,
  count_at: FieldStart,
  start_at: FieldStart,
  key_mask: Natural,
  size_mask: Offset,
  count_mask: Count,
  start_mask: Size,
}
  // The entries come between the palette and the bodies.
  claim @entries_start == header_size + 2 * @palette_size and @entry_size >= key_at
  claim @bodies_start == @entries_start + @block_count * @entry_size
  // An entry's fields follow each other, and each mask is as wide as its field.
  claim every which in 0..4 { 0 <= @widths[which] <= max_widths[which] }
  claim @size_at == key_at + @widths[0] and @count_at == @size_at + @widths[1]
  claim @start_at == @count_at + @widths[2] and @entry_size == @start_at + @widths[3]
  claim @key_mask == mask_for(@widths[0], 63) and @size_mask == mask_for(@widths[1], 60)
  claim @count_mask == mask_for(@widths[2], 47) and @start_mask == mask_for(@widths[3], 48)
  claim @code_width == palette.code_width(@palette_size)

// Whether an image of this size has room for the header, the palette, the entries and the padding.
pub spec fn Layout.fits_in(self, size: Int) -> Bool {
  @bodies_start + bits.read_ahead <= size <= Size.max_items()
}

// Whether the bytes have an entry for each of these blocks, which leads to its body.
pub spec fn Layout.has_blocks(self, bytes: [u8], blocks: [Block]) -> Bool {
  @fits_in(bytes.size)
    and blocks.size == @block_count
    and stored.are_sound(blocks, @palette_size)
    and every index, block in blocks { @has_block(bytes, index, block) }
}

pub spec fn Layout.has_block(self, bytes: [u8], index: Int, block: Block) -> Bool {
  opaque

  @fits_in(bytes.size)
    and 0 <= index < @block_count
    and @is_entry_of(bytes, @entry(bytes, index), block)
}

pub spec fn Layout.is_entry_of(self, bytes: [u8], entry: Entry, block: Block) -> Bool {
  start = @bodies_start + entry.start
  entry.first_key == block.first_key
    and entry.header == block.header
    and start + block.body.size + bits.read_ahead <= bytes.size
    and bytes[start..start + block.body.size] == block.body
}

pub spec fn Layout.has_carriers(self, bytes: [u8], carriers: [Carrier]) -> Bool {
  @fits_in(bytes.size)
    and carriers.size == @palette_size
    and every code, carrier in carriers { bytes.load_le16(header_size + 2 * code) == carrier }
}

// Returns the bytes of these blocks' entries, if their bodies start at `shift`.
pub spec fn Layout.entries_of(self, blocks: [Block], shift: Int) -> [u8] {
  opaque

  claim result.size == blocks.size * @entry_size

  last = blocks.last() else return []
  earlier = blocks[..blocks.size - 1]
  @entries_of(earlier, shift) + @entry_of(last, shift + bodies_of(earlier).size)
}

spec fn Layout.entry_of(self, block: Block, start: Int) -> [u8] {
  opaque

  claim result.size == @entry_size

  block.header.default.le_bytes()
    + [u8(block.header.style)]
    + field_bytes(block.first_key, @widths[0])
    + field_bytes(block.header.size, @widths[1])
    + field_bytes(block.header.exception_count, @widths[2])
    + field_bytes(start, @widths[3])
}

spec fn field_bytes(value: Int, width: Int) -> [u8] {
  require 0 <= width <= 8

  (u64.of(value) else 0).le_bytes()[..width]
}

// Whether the bytes start with a header that gives this layout.
pub spec fn Layout.has_sizes(self, bytes: [u8]) -> Bool {
  opaque

  bytes.size >= header_size
    and bytes.load_le64(block_count_at) == @block_count
    and bytes.load_le32(palette_size_at) == @palette_size
    and every which in 0..4 { bytes[widths_at + which] == @widths[which] }
}

// Whether the bytes start with this header and palette, apart from the checksum.
pub spec fn Layout.has_header(self, bytes: [u8], carriers: [Carrier], newest_move: u64) -> Bool {
  @has_carriers(bytes, carriers)
    and bytes[..magic.size] == magic.bytes
    and bytes[magic.size] == version
    and bytes.load_le64(block_count_at) == @block_count
    and bytes.load_le64(newest_move_at) == newest_move
    and bytes.load_le32(palette_size_at) == @palette_size
    and every which in 0..4 { bytes[widths_at + which] == @widths[which] }
}

// Whether all that follows the palette is as a build lays out these blocks.
pub spec fn Layout.is_laid_out(self, bytes: [u8], blocks: [Block]) -> Bool {
  @fits_in(bytes.size)
    and blocks.size == @block_count
    and (every which in 0..4 {
      @widths[which] == width_for(stored.largest_field(blocks, which))
    })
    and bytes[@entries_start..@bodies_start] == @entries_of(blocks, 0)
    and bytes[@bodies_start..] == bodies_of(blocks) + repeated_byte(0, bits.read_ahead)
}

// Returns the fewest bytes that hold a value.
pub spec fn width_for(value: Int) -> Int {
  opaque

  if 0 <= value < 1 << 63 { (value.bit_width() + 7) / 8 } else { 9 }
}

// Each width is in bytes.
internal fn Layout.new(block_count: Size, palette_size: Int, widths: Fields) -> Layout {
  require every field in 0..4 { widths[field] <= max_widths[field] }
  proved require every field in 0..4 { widths[field] >= 0 }
  claim result.block_count == block_count
    and result.palette_size == palette_size
    and result.widths == widths

  (entries_start, entry_size) = (header_size + 2 * palette_size, key_at + widths.sum())
  Layout {
    block_count,
    palette_size,
    code_width: palette.code_width(palette_size),
    widths,
    bodies_start: entries_start + block_count * entry_size,
    entries_start,
    entry_size,
    size_at: key_at + widths[..1].sum(),
    count_at: key_at + widths[..2].sum(),
    start_at: key_at + widths[..3].sum(),
    key_mask: mask_for(widths[0], 63),
    size_mask: mask_for(widths[1], 60),
    count_mask: mask_for(widths[2], 47),
    start_mask: mask_for(widths[3], 48),
  }
}

fn mask_for(width: Int, max_bits: Int) -> Int {
  Int(bits.lowest(u64.max_value(), min(8 * width, max_bits)))
}

pub fn widths_for(largest: Fields) -> Fields {
  claim every which in 0..4 {
    result[which] == width_for(largest[which]) and result[which] >= 0
  }

  var widths = largest
  for edit width in widths { width = bits.byte_size(width.bit_width()) }
  widths
}

// Reads a header that can't be trusted. Returns none unless its palette and entries fit.
pub fn Layout.read(bytes: [u8]) -> Layout? {
  claim never panics
  claim if result is some(layout) { layout.fits_in(bytes.size) and layout.has_sizes(bytes) }

  if bytes.size < header_size { return none }
  block_count = bytes.load_le64(block_count_at)
  palette_size = Int(bytes.load_le32(palette_size_at))
  if block_count > bytes.size or palette_size > 1 << 16 { return none }

  var widths = [0; 4]
  for field in 0..4 {
    invariant every done in 0..field {
      widths[done] == bytes[widths_at + done] and widths[done] <= max_widths[done]
    }

    widths[field] = bytes[widths_at + field]
    if widths[field] > max_widths[field] { return none }
  }

  layout = Layout(Int(block_count), palette_size, widths)
  if layout.bodies_start + bits.read_ahead > bytes.size { return none }
  proof { unfold layout.has_sizes(bytes) }
  layout
}

// Writes the header and the palette, apart from the checksum.
internal fn Layout.write(self, carriers: [Carrier], newest_move: u64, edit bytes: [u8]) {
  proved require @fits_in(bytes.size) and carriers.size == @palette_size
  claim @has_header(bytes, carriers, newest_move)
  claim bytes[@bodies_start..] == (old bytes)[@bodies_start..]

  bytes[..magic.size].copy_from(magic.bytes)
  bytes[magic.size] = version
  bytes.store_le64(block_count_at, u64(@block_count))
  bytes.store_le64(newest_move_at, newest_move)
  bytes.store_le32(palette_size_at, u32(@palette_size))
  for field, width in @widths { bytes[widths_at + field] = u8(width) }
  spec header = bytes[..header_size]
  for code, carrier in carriers {
    invariant bytes[..header_size] == header
      and bytes[@bodies_start..] == (old bytes)[@bodies_start..]
    invariant every done in 0..code { bytes.load_le16(header_size + 2 * done) == carriers[done] }

    bytes.store_le16(header_size + 2 * code, carrier)
  }
}

pub fn newest_move(bytes: [u8]) -> u64 { bytes.load_le64(newest_move_at) }

pub fn checksum(bytes: [u8]) -> u32 { crc.crc32c(0, bytes[checksum_at + 4..]) }

pub fn has_right_checksum(bytes: [u8]) -> Bool { bytes.load_le32(checksum_at) == checksum(bytes) }

pub fn set_checksum(edit bytes: [u8], sum: u32) {
  claim bytes == (old bytes)[..checksum_at] + sum.le_bytes() + (old bytes)[checksum_at + 4..]

  bytes.store_le32(checksum_at, sum)
}

pub inline fn carrier(bytes: [u8], code: Code) -> Carrier {
  bytes.load_le16(header_size + 2 * Int(code))
}

internal fn Layout.carriers(self, bytes: [u8]) -> List<Carrier> {
  proved require @fits_in(bytes.size)
  claim @has_carriers(bytes, result)

  List.filled_by(@palette_size, code => carrier(bytes, u16(code)))
}

pub inline fn Layout.entry_start(self, index: Size) -> Int { @entries_start + index * @entry_size }

pub fn Layout.bodies_size(self, bytes: [u8]) -> Int { bytes.size - bits.read_ahead - @bodies_start }

inline fn Layout.window(self, bytes: [u8], index: Size) -> [u8] {
  bytes[@entry_start(index)..@entry_start(index) + entry_window]
}

inline fn read_field(entry: [u8], at: FieldStart, mask: Natural) -> Int {
  Int(entry.load_le64(at) & u64(mask))
}

pub inline fn Layout.entry(self, bytes: [u8], index: Size) -> Entry {
  require @entry_start(index) + entry_window <= bytes.size
  claim never panics
  claim terminates

  entry = @window(bytes, index)
  header = Header {
    size: read_field(entry, @size_at, @size_mask),
    default: entry.load_le16(0),
    exception_count: read_field(entry, @count_at, @count_mask),
    style: entry[style_at] & 63,
    code_width: @code_width,
  }

  Entry {
    first_key: read_field(entry, key_at, @key_mask),
    header,
    start: read_field(entry, @start_at, @start_mask),
  }
}

// Whether an entry has any of the bits that the masks leave out.
pub inline fn Layout.has_stray_bits(self, bytes: [u8], index: Size) -> Bool {
  entry = @window(bytes, index)
  entry[style_at] > 63
    or (@widths[0] == 8 and entry[@size_at - 1] >> 7 != 0)
    or (@widths[1] == 8 and entry[@count_at - 1] >> 4 != 0)
    or (@widths[2] == 6 and entry[@start_at - 1] >> 7 != 0)
}

pub inline fn Layout.first_key(self, bytes: [u8], index: Size) -> Natural {
  read_field(@window(bytes, index), key_at, @key_mask)
}

pub fn Layout.first_keys(self, bytes: [u8]) -> List<Int> {
  claim result.size == @block_count
    and every index, key in result { key == @first_key(bytes, index) }

  List.filled_by(@block_count, index => @first_key(bytes, index))
}

// Returns the bytes from the start of a block's body to the end of the image.
pub inline fn Layout.body(self, bytes: [u8], entry: Entry) -> [u8] {
  bytes[@bodies_start + entry.start..]
}

// Fills `out` with these entries, whose bodies have moved on by `shift` bytes.
internal fn Layout.write_entries(
  self,
  entries: [Entry],
  blocks: ProofOnly<List<Block>>,
  shift: Int,
  edit out: [u8],
) {
  proved require are_entries_of(entries, blocks) and out.size == entries.size * @entry_size
  claim out == @entries_of(blocks, shift)

  var packed = List.filled(out.size + entry_window, u8(0))
  for index, entry in entries {
    invariant packed[..index * @entry_size] == @entries_of(blocks[..index], shift)

    edit window = packed[index * @entry_size..][..entry_window]
    @write_entry(
      Entry { ..entry, start: entry.start + shift },
      proof_only(blocks[index]),
      edit window,
    )
  }

  out.copy_from(packed[..out.size])
}

// Whether these are the entries of these blocks, whose bodies follow each other from 0.
pub spec fn are_entries_of(entries: [Entry], blocks: [Block]) -> Bool {
  entries.size == blocks.size and every at, entry in entries {
    entry.first_key == blocks[at].first_key
      and entry.header == blocks[at].header
      and entry.start == bodies_of(blocks[..at]).size
  }
}

// Each field is stored as a whole word, whose spare bytes the next one overwrites.
inline fn Layout.write_entry(self, entry: Entry, block: ProofOnly<Block>, edit window: [u8]) {
  proved require window.size == entry_window
    and entry.first_key == block.first_key
    and entry.header == block.header
  claim window[..@entry_size] == @entry_of(block, entry.start)

  window.store_le16(0, entry.header.default)
  window[style_at] = entry.header.style
  write_field(edit window, key_at, proof_only(@size_at), entry.first_key)
  write_field(edit window, @size_at, proof_only(@count_at), entry.header.size)
  write_field(edit window, @count_at, proof_only(@start_at), entry.header.exception_count)
  write_field(edit window, @start_at, proof_only(@entry_size), entry.start)
}

inline fn write_field(edit window: [u8], at: FieldStart, end: ProofOnly<Int>, value: Natural) {
  proved require at <= end <= at + 8 <= window.size
  claim window[..end] == (old window)[..at] + field_bytes(value, end - at)

  window.store_le64(at, u64(value))
}

// Returns the codes that any number has. It stops reading as soon as it has seen them all.
internal fn Layout.codes_in_use(self, bytes: [u8], blocks: ProofOnly<List<Block>>) -> List<Code> {
  proved require @has_blocks(bytes, blocks)
  claim never panics
  claim rising.is_set(result, @palette_size)
  claim every code in 0..@palette_size {
    result.has(u16(code)) == blocks.any(block => block.contents.names(code))
  }

  var seen = palette.Seen()
  for index in 0..@block_count {
    invariant has_only_codes_of(seen, blocks)
    invariant every block in blocks[..index] { seen.has(block.contents.default) }

    if seen.count == @palette_size { break }
    proof @block_is_read(bytes, blocks, index)
    seen.add(@entry(bytes, index).header.default)
  }

  for index in 0..@block_count {
    invariant has_only_codes_of(seen, blocks)

    // The first loop saw every default, unless it had already seen every code.
    invariant seen.count == @palette_size
      or every block in blocks { seen.has(block.contents.default) }

    // This one adds the codes of the exceptions.
    invariant every block in blocks[..index] {
      every id in block.contents.ids { seen.has(id) }
    }

    if seen.count == @palette_size { break }
    proof @block_is_read(bytes, blocks, index)
    entry = @entry(bytes, index)
    body = @body(bytes, entry)
    proof entry.header.codes_fit(blocks[index].body, blocks[index].contents)
    for rank in 0..entry.header.exception_count {
      invariant has_only_codes_of(seen, blocks)
      invariant every block in blocks { seen.has(block.contents.default) }
      invariant every block in blocks[..index] {
        every id in block.contents.ids { seen.has(id) }
      }

      invariant every id in blocks[index].contents.ids[..rank] { seen.has(id) }

      prove 0 <= rank * @code_width <= entry.header.exception_count * @code_width
      seen.add(entry.header.exception_code(body, rank))
    }
  }

  codes = seen.list()
  prove every code in codes { code < @palette_size } by {
    prove seen.has(code)

    // So some block has it, and a block only has codes of the palette.
    prove every block in blocks { block.contents.is_below(@palette_size) }
  }

  proof if codes.size == @palette_size { rising.full_set_has_all(codes) }
  codes
}
