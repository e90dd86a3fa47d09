// Where things are in the bytes of a whole table. All numbers are little-endian.
//
//   header    4 bytes   "MPN" and the version, 2
//             4 bytes   the CRC-32C of everything after it
//             8 bytes   how many blocks there are
//             8 bytes   the time of the newest move, or 0 if there's none
//             4 bytes   how many carriers are in the palette
//             4 bytes   how many bytes each of an entry's last four fields takes
//   palette   each carrier that serves any number, rising, in 2 bytes (palette.stet)
//   entries   for each block, in the order of their keys:
//             2 bytes   the code of its default carrier
//             the key of its first number (number.stet)
//             how many numbers it has
//             twice how many exceptions it has, plus 1 if their form is a bitmap
//             where its body starts, counting from the first body
//   bodies    each block's body (block.stet), in the same order
//   padding   32 zeros, which reads of packed bits can run on into
//
// Each of those four fields takes the fewest bytes that hold its value in every entry.

import crc
import ./bits
import ./block { Header }
import ./listing { Carrier }
import ./palette { Code, CodeWidth }

pub const magic = "MPN"
pub const version = 2
pub const header_size = 32
const checksum_at = 4
const block_count_at = 8
const newest_move_at = 16
const palette_size_at = 24
const widths_at = 28

// Enough to load a whole word at the last field of the largest entry.
const entry_window = 40

pub data Entry { first_key: Int, header: Header, start: Int }

// A number for each of an entry's fields whose width can vary.
pub type Fields = [Int; 4]

pub inline fn Entry.fields(self) -> Fields {
  count_and_form = 2 * @header.exception_count + Int(@header.form is :bitmap)
  [@first_key, @header.size, count_and_form, @start]
}

pub inline fn larger(a: Fields, b: Fields) -> Fields {
  [max(a[0], b[0]), max(a[1], b[1]), max(a[2], b[2]), max(a[3], b[3])]
}

// Where a field is in its entry, and which bits of the word there belong to it.
type Column { at: Int where 0 <= it <= entry_window - 8, mask: u64 }

pub type Layout {
  pub readonly block_count: Size,
  pub readonly palette_size: Int where 0 <= it <= 1 << 16,
  pub readonly code_width: CodeWidth,
  pub readonly entry_size: Int where 2 <= it <= entry_window,
  pub readonly widths: Fields,
  columns: [Column; 4],
}

// Each width is in bytes, and at most 8.
pub fn Layout.new(block_count: Size, palette_size: Int, widths: Fields) -> Layout {
  var columns = [Column { at: 0, mask: 0 }; 4], at = 2
  for field, width in widths {
    mask = if width == 0 { 0 } else { u64.max_value() >> (64 - 8 * width) }
    columns[field] = Column { at, mask }
    at += width
  }

  code_width = palette.code_width(palette_size)
  Layout { block_count, palette_size, code_width, entry_size: at, widths, columns }
}

pub fn widths_for(largest: Fields) -> Fields {
  var widths = largest
  for edit width in widths { width = bits.byte_size(width.bit_width()) }
  widths
}

// Reads a header that can't be trusted. Returns none unless its palette and entries fit.
pub fn Layout.read(bytes: [u8]) -> Layout? {
  if bytes.size < header_size { return none }
  block_count = try Size.of(bytes.load_le64(block_count_at))
  palette_size = Int(bytes.load_le32(palette_size_at))
  var widths = [0; 4]
  for field in 0..4 { widths[field] = bytes[widths_at + field] }
  if palette_size > 1 << 16 or widths.any(width => width > 8) { return none }

  // A key takes at least one byte, and a size another.
  if block_count > 0 and (widths[0] == 0 or widths[1] == 0) { return none }
  layout = Layout(block_count, palette_size, widths)
  if layout.bodies_start() + bits.read_ahead > bytes.size { return none }
  layout
}

// Writes the header and the palette, apart from the checksum.
pub fn Layout.write(self, carriers: [Carrier], newest_move: u64, edit bytes: [u8]) {
  bytes[..magic.size].copy_from(magic.bytes)
  bytes[magic.size] = version
  bytes.store_le64(block_count_at, u64(@block_count))
  bytes.store_le64(newest_move_at, newest_move)
  bytes.store_le32(palette_size_at, u32(@palette_size))
  for field, width in @widths { bytes[widths_at + field] = u8(width) }
  for code, carrier in carriers { bytes.store_le16(header_size + 2 * code, carrier) }
}

pub fn newest_move(bytes: [u8]) -> u64 { bytes.load_le64(newest_move_at) }

pub fn checksum(bytes: [u8]) -> u32 { crc.crc32c(0, bytes[checksum_at + 4..]) }

pub fn has_right_checksum(bytes: [u8]) -> Bool { bytes.load_le32(checksum_at) == checksum(bytes) }

pub fn set_checksum(edit bytes: [u8], sum: u32) { bytes.store_le32(checksum_at, sum) }

pub inline fn carrier(bytes: [u8], code: Code) -> Carrier {
  bytes.load_le16(header_size + 2 * Int(code))
}

pub fn Layout.carriers(self, bytes: [u8]) -> List<Carrier> {
  List.filled_by(@palette_size, code => carrier(bytes, u16(code)))
}

pub inline fn Layout.entry_start(self, index: Int) -> Int {
  header_size + 2 * @palette_size + index * @entry_size
}

pub inline fn Layout.bodies_start(self) -> Int { @entry_start(@block_count) }

// In a damaged image, a field may come out negative, and `open` refuses that.
inline fn Column.read(self, entry: [u8]) -> Int { Int.wrap(entry.load_le64(@at) & @mask) }

pub inline fn Layout.entry(self, bytes: [u8], index: Int) -> Entry {
  entry = bytes[@entry_start(index)..][..@columns[3].at + 8]
  count_and_form = @columns[2].read(entry)
  header = Header {
    size: @columns[1].read(entry),
    default: entry.load_le16(0),
    exception_count: count_and_form >> 1,
    form: if count_and_form & 1 == 0 { :elias_fano } else { :bitmap },
    code_width: @code_width,
  }

  Entry { first_key: @columns[0].read(entry), header, start: @columns[3].read(entry) }
}

pub inline fn Layout.first_key(self, bytes: [u8], index: Int) -> Int {
  @columns[0].read(bytes[@entry_start(index)..])
}

pub fn Layout.first_keys(self, bytes: [u8]) -> List<Int> {
  List.filled_by(@block_count, index => @first_key(bytes, index))
}

// Returns the bytes from the start of a block's body to the end of the image.
pub inline fn Layout.body(self, bytes: [u8], entry: Entry) -> [u8] {
  bytes[@bodies_start() + entry.start..]
}

// Fills `out` with these entries, whose bodies have moved on by `shift` bytes.
pub fn Layout.write_entries(self, entries: [Entry], shift: Int, edit out: [u8]) {
  var packed = List.filled(out.size + entry_window, u8(0))
  for index, entry in entries {
    edit window = packed[index * @entry_size..][..entry_window]
    window.store_le16(0, entry.header.default)
    fields = Entry { ..entry, start: entry.start + shift }.fields()
    for field in 0..4 { window.store_le64(@columns[field].at, u64(fields[field])) }
  }

  out.copy_from(packed[..out.size])
}

// Returns the codes that any number has. It stops reading as soon as it has seen them all.
pub fn Layout.codes_in_use(self, bytes: [u8]) -> List<Code> {
  var seen = palette.Seen()
  for index in 0..@block_count {
    if seen.count == @palette_size { break }
    seen.add(@entry(bytes, index).header.default)
  }

  for index in 0..@block_count {
    if seen.count == @palette_size { break }
    entry = @entry(bytes, index)
    body = @body(bytes, entry)
    for rank in 0..entry.header.exception_count {
      seen.add(entry.header.exception_code(body, rank))
    }
  }

  seen.list()
}
