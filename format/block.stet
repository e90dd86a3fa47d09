// One block of numbers: a default carrier, and the exceptions that have another. Its body is:
//
//   codes     each exception's carrier (palette.stet), padded with zeros to a whole byte
//   offsets   which numbers are exceptions, as an Elias-Fano list or a bitmap
//
// A block with no exceptions has an empty body. The listings here hold codes in place of carriers.

import ./bitmap
import ./bits { Count, Offset, Sound }
import ./elias_fano
import ./listing { Listing, Tally, commonest }
import ./palette { Code, CodeChecker, CodeWidth }
import ./splice as splices { Edit, splice }

type Form = elias_fano | bitmap

// Says that a body is empty or has a bitmap, or else gives its list's group width. That follows
// from the block's size and count, but a lookup is quicker if it needn't work it out.
pub type Style = u8 where it < 64

const empty_style = 0
const bitmap_style = 1
const first_list_style = 8

// What it takes to read a body.
pub data Header {
  size: Offset,
  default: Code,
  exception_count: Count,
  style: Style,
  code_width: CodeWidth,
}

// Returns the bytes that a block's offsets take in this form.
inline fn Form.byte_size(self, block_size: Int, exception_count: Int) -> Int {
  match self {
    :elias_fano => elias_fano.Shape(block_size, exception_count).byte_size()
    :bitmap => bitmap.Shape { universe: block_size, count: exception_count }.byte_size()
  }
}

// A tie goes to the bitmap, which is quicker to read.
inline fn smaller_form(block_size: Int, exception_count: Int) -> Form {
  require 0 < exception_count <= block_size
  claim every form: Form {
    result.byte_size(block_size, exception_count) <= form.byte_size(block_size, exception_count)
  }

  as_list = Form.elias_fano.byte_size(block_size, exception_count)
  if as_list < Form.bitmap.byte_size(block_size, exception_count) { :elias_fano } else { :bitmap }
}

pub inline fn style_for(block_size: Offset, exception_count: Count) -> Style {
  if exception_count == 0 { return empty_style }
  match smaller_form(block_size, exception_count) {
    :elias_fano => u8(elias_fano.Shape(block_size, exception_count).group_width)
    :bitmap => bitmap_style
  }
}

inline fn Header.has_list(self) -> Bool { @style >= first_list_style }

inline fn Header.has_bitmap(self) -> Bool { @style == bitmap_style }

inline fn Header.list(self) -> elias_fano.Shape {
  elias_fano.Shape { universe: @size, count: @exception_count, group_width: @style }
}

inline fn Header.bitmap(self) -> bitmap.Shape {
  bitmap.Shape { universe: @size, count: @exception_count }
}

inline fn Header.offsets_start(self) -> Int { bits.byte_size(@exception_count * @code_width) }

pub inline fn Header.body_size(self) -> Int {
  if @has_list() { return @offsets_start() + @list().byte_size() }
  if @has_bitmap() { @offsets_start() + @bitmap().byte_size() } else { 0 }
}

pub inline fn Header.exception_code(self, body: [u8], rank: Int) -> Code {
  u16(bits.field(body, 0, @code_width, rank))
}

// Each read in code_at depends on the one before. This starts them all at once, at the places they
// would be if the exceptions were evenly spread.
pub inline fn Header.prefetch(self, body: Sound, offset: Offset) {
  rank = @prefetch_code(body, offset)
  if @has_list() {
    @list().prefetch(body.skip(@offsets_start()), offset, rank)
  } else if @has_bitmap() {
    @bitmap().prefetch(body.skip(@offsets_start()), offset)
  }
}

// Returns its guess at the offset's rank. That wraps in a vast block, but a bad guess does no harm.
inline fn Header.prefetch_code(self, body: Sound, offset: Offset) -> u32 {
  rank = u32.wrap(offset) *% u32.wrap(@exception_count) / (u32.wrap(@size) | 1)
  body.prefetch((Int(rank) * @code_width) >> 3)
  rank
}

// Returns the code of the number at this offset from the block's start. Unless the caller has, it
// calls `prefetch`, and in each branch so that the form is only tested once.
pub inline fn Header.code_at(self, body: Sound, offset: Offset, is_prefetched: Bool) -> Code {
  found = if @has_list() {
    if not is_prefetched { @prefetch(body, offset) }
    @list().find(body.skip(@offsets_start()), offset)
  } else if @has_bitmap() {
    if not is_prefetched { @prefetch(body, offset) }
    @bitmap().find(body.skip(@offsets_start()), offset)
  } else {
    none
  }

  @exception_code(body.bytes(), found else return @default)
}

// Appends a block's body, which depends only on what carrier each number has, and not on how the
// listing says so. The listing is left with just the exceptions.
pub simd fn write(
  edit listing: Listing,
  code_width: CodeWidth,
  edit tally: Tally,
  edit out: List<u8>,
) -> Header {
  is_mostly_unlisted = 2 * listing.offsets.size < listing.size
  default = if is_mostly_unlisted {
    listing.default
  } else {
    commonest(tally.shares(listing)).carrier
  }

  listing.set_default(default)

  (size, exception_count) = (listing.size, listing.offsets.size)
  header = Header {
    size,
    default,
    exception_count,
    style: style_for(size, exception_count),
    code_width,
  }

  if exception_count == 0 { return header }

  codes = listing.carriers[..]
  bits.put_fields(edit out, codes.size, code_width, at => Int(codes[at]))
  if header.has_list() {
    header.list().write(listing.offsets, edit out)
  } else {
    header.bitmap().write(listing.offsets, edit out)
  }

  header
}

// Returns the edit that gives the number at this offset this code.
pub inline fn Header.edit_for(self, body: Sound, offset: Int, code: Code) -> Edit {
  offsets = body.skip(@offsets_start())
  (rank, removes) = if @has_list() {
    @list().search(offsets, offset)
  } else if @has_bitmap() {
    @bitmap().search(offsets, offset)
  } else {
    (0, false)
  }

  Edit { offset, rank, removes, adds: code != @default, code }
}

// Appends the body that `write` would after these edits, without unpacking the block. If they
// change its default or its style, it appends nothing and returns none.
pub simd fn Header.write_edited(
  self,
  body: Sound,
  edits: [Edit],
  edit tally: Tally,
  edit out: List<u8>,
) -> Header? {
  fresh = Header { ..self, exception_count: @exception_count + splices.growth(edits) }
  if style_for(@size, fresh.exception_count) != @style { return none }
  if @style == empty_style { return fresh }

  start = out.size
  splice(
    body.bytes(),
    @exception_count,
    @code_width,
    edits,
    at => at.rank,
    at => Int(at.code),
    edit out,
  )
  offsets = body.skip(@offsets_start())
  if @has_list() {
    fresh.list().write_edited(@list(), offsets, edits, edit out)
  } else {
    fresh.bitmap().write_edited(@bitmap(), offsets, edits, edit out)
  }

  end = out.size
  out.grow_by(bits.read_ahead, 0)
  has_same_default = fresh.has_commonest_default(out[start..], edit tally)
  out.truncate(if has_same_default { end } else { start })
  if has_same_default { fresh } else { none }
}

// Unpacks a body into the listing.
pub simd fn Header.unpack(self, body: Sound, edit listing: Listing) {
  listing.reset(@size, @default)
  if @has_list() {
    @list().unpack(body.skip(@offsets_start()), edit listing.offsets)
  }

  if @has_bitmap() {
    @bitmap().unpack(body.skip(@offsets_start()), edit listing.offsets)
  }

  for rank in 0..@exception_count { listing.carriers.push(@exception_code(body.bytes(), rank)) }
}

inline fn Header.has_commonest_default(self, body: [u8], edit tally: Tally) -> Bool {
  require body.size >= @offsets_start() + bits.read_ahead

  2 * @exception_count < @size or @commonest_code(body, edit tally) == @default
}

simd fn Header.commonest_code(self, body: [u8], edit tally: Tally) -> Code {
  var counted = 0

  // Eight narrow codes fill whole bytes, and one load has them all.
  if @code_width <= 8 and @exception_count >= 256 {
    var counts = [0; 256]
    for run in 0..@exception_count / 8 {
      var codes = body.load_le64(run * @code_width)
      for _ in 0..8 {
        counts[u8.wrap(bits.lowest(codes, @code_width))] += 1
        codes >>= @code_width
      }
    }

    for code, count in counts[..1 << @code_width] {
      if count > 0 { tally.add(u16(code), count) }
    }

    counted = @exception_count / 8 * 8
  }

  for rank in counted..@exception_count { tally.add(@exception_code(body, rank), 1) }
  if @exception_count < @size { tally.add(@default, @size - @exception_count) }
  commonest(tally.take_shares()).carrier
}

// Checks the blocks of an image with a palette of this size, and holds the scratch space for that.
pub type Checker { codes: CodeChecker, tally: Tally = Tally(), starts: List<Int> = [] }

pub fn Checker.new(palette_size: Int) -> Checker { Checker { codes: CodeChecker(palette_size) } }

// Whether `write` could have made this header, and a body of `size` bytes that starts like these.
pub inline fn Checker.accepts(edit self, header: Header, body: [u8], size: Size) -> Bool {
  require body.size >= size + bits.read_ahead

  is_readable = header.exception_count < header.size
    and header.style == style_for(header.size, header.exception_count)
    and header.body_size() == size
  if not is_readable { return false }

  offsets = body[header.offsets_start()..]
  (not header.has_list() or header.list().is_sound(offsets, edit @starts))
    and (not header.has_bitmap() or header.bitmap().is_sound(offsets))
    and @codes.accepts(header.default, body, header.exception_count)
    and header.has_commonest_default(body, edit @tally)
}
