// One block of numbers: a default carrier, and the exceptions that have another. Its body is:
//
//   codes     each exception's carrier (palette.stet), padded with zeros to a whole byte
//   offsets   which numbers are exceptions, as an Elias-Fano list or a bitmap
//
// A block with no exceptions has an empty body.

part proofs/block, proofs/block_edits

import cursor/low_bits { number_at, word_matches }
import ./bitmap
import ./bits { Count, Offset, Sound, are_fields, has_fields }
import ./contents { Contents }
import ./elias_fano
import ./listing as listings { Listing, Tally, commonest }
import ./palette { Code, CodeChecker, CodeWidth }
import ./rising { rank_of }
import ./splice as splices { Edit, are_edits_of, edited_set, splice, spliced, steps_of }

type Form = elias_fano | bitmap

// Says that a body is empty or has a bitmap, or else gives its list's group width. That follows
// from the block's size and count, but a lookup is quicker if it needn't work it out.
pub type Style = u8 where it < 64

const empty_style = 0
const bitmap_style = 1
const first_list_style = 8

// What it takes to read a body.
pub data Header {
  size: Offset,
  default: Code,
  exception_count: Count,
  style: Style,
  code_width: CodeWidth,
}

// Returns the bytes that a block's offsets take in this form.
inline fn Form.byte_size(self, block_size: Int, exception_count: Int) -> Int {
  match self {
    :elias_fano => elias_fano.Shape(block_size, exception_count).byte_size()
    :bitmap => bitmap.Shape { universe: block_size, count: exception_count }.byte_size()
  }
}

// A tie goes to the bitmap, which is quicker to read.
inline fn smaller_form(block_size: Int, exception_count: Int) -> Form {
  require 0 < exception_count <= block_size
  claim every form: Form {
    result.byte_size(block_size, exception_count) <= form.byte_size(block_size, exception_count)
  }

  as_list = Form.elias_fano.byte_size(block_size, exception_count)
  if as_list < Form.bitmap.byte_size(block_size, exception_count) { :elias_fano } else { :bitmap }
}

pub inline fn style_for(block_size: Offset, exception_count: Count) -> Style {
  if exception_count == 0 { return empty_style }
  match smaller_form(block_size, exception_count) {
    :elias_fano => u8(elias_fano.Shape(block_size, exception_count).group_width)
    :bitmap => bitmap_style
  }
}

inline fn Header.has_list(self) -> Bool { @style >= first_list_style }

inline fn Header.has_bitmap(self) -> Bool { @style == bitmap_style }

inline fn Header.list(self) -> elias_fano.Shape {
  elias_fano.Shape { universe: @size, count: @exception_count, group_width: @style }
}

inline fn Header.bitmap(self) -> bitmap.Shape {
  bitmap.Shape { universe: @size, count: @exception_count }
}

inline fn Header.offsets_start(self) -> Int { bits.byte_size(@exception_count * @code_width) }

pub inline fn Header.body_size(self) -> Int {
  if @has_list() { return @offsets_start() + @list().byte_size() }
  if @has_bitmap() { @offsets_start() + @bitmap().byte_size() } else { 0 }
}

// Whether this header and just these bytes are what `write` makes of a block with these contents.
pub spec fn Header.is_written(self, bytes: [u8], contents: Contents) -> Bool {
  opaque

  @describes(contents)
    and bytes.size == @body_size()
    and 0 <= @offsets_start() <= bytes.size
    and are_fields(bytes[..@offsets_start()], @code_width, contents.ids)
    and (not @has_list() or @list().is_written(bytes[@offsets_start()..], contents.offsets))
    and (not @has_bitmap() or @bitmap().is_written(bytes[@offsets_start()..], contents.offsets))
}

pub spec fn Header.describes(self, contents: Contents) -> Bool {
  contents.is_canonical()
    and contents.size == @size
    and contents.default == @default
    and contents.offsets.size == @exception_count
    and @exception_count < @size
    and @style == style_for(@size, @exception_count)
}

// This is what a Sound means: the body of its contents is there, with `read_ahead` bytes after it.
pub spec fn Header.holds(self, body: Sound) -> Bool {
  body.has_room(@body_size()) and @is_written(body.first_bytes(@body_size()), body.contents)
}

// However the other form were written, it wouldn't be smaller than the one that's in the body.
pub proof fn smaller_form_is_written(header: Header, body: [u8], contents: Contents, other: [u8]) {
  require header.is_written(body, contents), header.exception_count > 0

  spec (size, count) = (header.size, header.exception_count)
  spec offsets = body[header.offsets_start()..]
  claim if elias_fano.Shape(size, count).is_written(other, contents.offsets) {
    offsets.size <= other.size
  }

  claim if bitmap.Shape { universe: size, count }.is_written(other, contents.offsets) {
    offsets.size <= other.size
  }
}

pub inline fn Header.exception_code(self, body: [u8], rank: Int) -> Code {
  u16(bits.field(body, 0, @code_width, rank))
}

// Each read in code_at depends on the one before. This starts them all at once, at the places they
// would be if the exceptions were evenly spread.
pub inline fn Header.prefetch(self, body: Sound, offset: Offset) {
  rank = @prefetch_code(body, offset)
  if @has_list() {
    @list().prefetch(body.skip(@offsets_start()), offset, rank)
  } else if @has_bitmap() {
    @bitmap().prefetch(body.skip(@offsets_start()), offset)
  }
}

// Returns its guess at the offset's rank. That wraps in a vast block, but a bad guess does no harm.
inline fn Header.prefetch_code(self, body: Sound, offset: Offset) -> u32 {
  rank = u32.wrap(offset) *% u32.wrap(@exception_count) / (u32.wrap(@size) | 1)
  body.prefetch((Int(rank) * @code_width) >> 3)
  rank
}

// Returns the code of the number at this offset from the block's start. Unless the caller has, it
// calls `prefetch`, and in each branch so that the form is only tested once.
internal inline fn Header.code_at(self, body: Sound, offset: Offset, is_prefetched: Bool) -> Code {
  proved require @holds(body) and offset < @size
  claim result == body.contents.id_at(offset)
  claim never panics

  proof @is_read(body)
  proof body.contents.id_is_listed(offset)
  found = if @has_list() {
    if not is_prefetched { @prefetch(body, offset) }
    @list().find(body.skip(@offsets_start()), offset)
  } else if @has_bitmap() {
    if not is_prefetched { @prefetch(body, offset) }
    @bitmap().find(body.skip(@offsets_start()), offset)
  } else {
    none
  }

  @exception_code(body.bytes(), found else return @default)
}

// Appends a block's body, which depends only on what carrier each number has, and not on how the
// listing says so. The listing is left with just the exceptions.
internal simd fn write(
  edit listing: Listing,
  code_width: CodeWidth,
  edit tally: Tally,
  edit out: List<u8>,
) -> Header {
  spec before = (old listing).contents()
  proved require before.is_valid() and before.is_below(1 << code_width) and tally.is_clear()
  claim (old out).is_prefix_of(out) and result.is_written(out[old out.size..], listing.contents())
  claim listing.contents().agrees_with(before) and listing.contents().has_ids_of(before)
  claim result.code_width == code_width and tally.is_clear()

  default = commonest_listed(listing, edit tally)
  listing.set_default(default)
  spec contents = listing.contents()
  proof contents.shares_agree(before, default)
  proof contents.default_is_used()

  (size, exception_count) = (listing.size, listing.offsets.size)
  header = Header {
    size,
    default,
    exception_count,
    style: style_for(size, exception_count),
    code_width,
  }

  if exception_count == 0 { return header }

  codes = listing.ids[..]
  bits.put_fields(edit out, codes.size, code_width, at => Int(codes[at]))
  spec coded = out
  if header.has_list() {
    header.list().write(listing.offsets, edit out)
  } else {
    header.bitmap().write(listing.offsets, edit out)
  }

  proof header.parts_join(old out.size, coded, out, contents)
  header
}

inline fn commonest_listed(listing: Listing, edit tally: Tally) -> Code {
  spec contents = listing.contents()
  proved require contents.is_valid() and tally.is_clear()
  claim contents.is_commonest(result) and tally.is_clear()
  claim result == contents.default or contents.ids.has(result)

  if 2 * listing.offsets.size < listing.size { return listing.default }

  shares = tally.shares(listing)
  commonest(shares).id
}

// Returns the edit that gives the number at this offset this code.
internal inline fn Header.edit_for(self, body: Sound, offset: Int, code: Code) -> Edit {
  proved require @holds(body) and 0 <= offset < @size
  claim result.offset == offset and result.code == code and result.adds == (code != @default)
  claim result.is_edit_of(body.contents.offsets, @size)

  offsets = body.skip(@offsets_start())
  (rank, removes) = if @has_list() {
    @list().search(offsets, offset)
  } else if @has_bitmap() {
    @bitmap().search(offsets, offset)
  } else {
    (0, false)
  }

  Edit { offset, rank, removes, adds: code != @default, code }
}

// Whether these are edits of a block with these contents, to codes below `limit`.
pub spec fn can_edit(contents: Contents, edits: [Edit], limit: Int) -> Bool {
  are_edits_of(edits, contents.offsets, contents.size) and every change in edits {
    change.code < limit and change.adds == (change.code != contents.default)
  }
}

// Returns the contents as they are after the edits from `first` on.
pub spec fn edited(contents: Contents, edits: [Edit], first: Int) -> Contents {
  require first >= 0

  Contents {
    ..contents,
    offsets: edited_set(contents.offsets, edits, first),
    ids: spliced(contents.ids, steps_of(edits, at => at.rank, at => Int(at.code)), first),
  }
}

// Appends the body that `write` would after these edits, without unpacking the block. If they
// change its default or its style, it appends nothing and returns none.
internal simd fn Header.write_edited(
  self,
  body: Sound,
  edits: [Edit],
  edit tally: Tally,
  edit out: List<u8>,
) -> Header? {
  spec after = edited(body.contents, edits, 0)
  proved require @holds(body)
    and can_edit(body.contents, edits, 1 << @code_width)
    and tally.is_clear()
  claim tally.is_clear() and (old out).is_prefix_of(out)
  claim result is not none or out == old out
  claim if result is some(fresh) {
    fresh.is_written(out[old out.size..], after) and fresh.code_width == @code_width
  }

  proof @is_read(body)
  proof edits_keep_contents(body.contents, edits, 0, 1 << @code_width)
  proof splices.edits_keep_a_set(body.contents.offsets, @size, edits, 0)
  fresh = Header { ..self, exception_count: @exception_count + splices.growth(edits) }
  if style_for(@size, fresh.exception_count) != @style { return none }
  proof fresh.has_one_form()
  if @style == empty_style { return fresh }

  start = out.size
  proof splices.edits_are_in_order(body.contents.offsets, @size, edits)
  prove bits.fields_of(body.bytes(), @code_width, @exception_count) == body.contents.ids
  splice(
    body.bytes(),
    @exception_count,
    @code_width,
    edits,
    at => at.rank,
    at => Int(at.code),
    edit out,
  )
  spec coded = out
  offsets = body.skip(@offsets_start())
  if @has_list() {
    fresh.list().write_edited(@list(), offsets, edits, edit out)
  } else {
    fresh.bitmap().write_edited(@bitmap(), offsets, edits, edit out)
  }

  end = out.size
  spec all = out
  out.grow_by(bits.read_ahead, 0)
  prove out[start..coded.size] == coded[start..]
  proof bits.fields_are_found(out, start, coded.size, @code_width, after.ids)
  has_same_default = fresh.has_commonest_default(out[start..], edit tally)
  out.truncate(if has_same_default { end } else { start })
  proof if has_same_default {
    after.commonest_ignores_offsets()
    after.default_is_used()
    fresh.parts_join(start, coded, all, after)
  }

  if has_same_default { fresh } else { none }
}

// Unpacks a body into the listing.
internal simd fn Header.unpack(self, body: Sound, edit listing: Listing) {
  proved require @holds(body)
  claim listing.contents() == body.contents

  proof @is_read(body)
  listing.reset(@size, @default)
  if @has_list() {
    @list().unpack(body.skip(@offsets_start()), edit listing.offsets)
  }

  if @has_bitmap() {
    @bitmap().unpack(body.skip(@offsets_start()), edit listing.offsets)
  }

  for rank in 0..@exception_count {
    invariant listing.contents() == Contents { ..body.contents, ids: body.contents.ids[..rank] }

    listing.ids.push(@exception_code(body.bytes(), rank))
  }
}

// Returns the block's contents but for its offsets, which make no difference to its shares.
spec fn Header.codes_in(self, body: [u8]) -> Contents {
  Contents {
    size: @size,
    default: @default,
    ids: bits.fields_of(body, @code_width, @exception_count),
  }
}

inline fn Header.has_commonest_default(self, body: [u8], edit tally: Tally) -> Bool {
  require body.size >= @offsets_start() + bits.read_ahead
  proved require @size > 0 and @exception_count <= @size and tally.is_clear()
  claim never panics
  claim tally.is_clear() and (not result or @codes_in(body).is_commonest(@default))

  2 * @exception_count < @size or @commonest_code(body, edit tally) == @default
}

simd fn Header.commonest_code(self, body: [u8], edit tally: Tally) -> Code {
  proved require @size > 0 and @exception_count <= @size and tally.is_clear()
  proved require body.size >= @offsets_start() + bits.read_ahead
  claim never panics
  claim tally.is_clear() and @codes_in(body).is_commonest(result)

  @tally_codes(body, edit tally)
  if @exception_count < @size { tally.add(@default, @size - @exception_count) }
  spec counted_code = if @exception_count < @size { @default } else { @exception_code(body, 0) }
  prove tally.count(counted_code) > 0
  shares = tally.take_shares()
  commonest(shares).id
}

inline fn Header.tally_codes(self, body: [u8], edit tally: Tally) {
  spec ids = @codes_in(body).ids
  proved require tally.is_clear() and body.size >= @offsets_start() + bits.read_ahead
  claim never panics
  claim every code in 0..1 << 16 { tally.count(code) == ids.count(id => id == code) }

  var counted = 0
  if @code_width <= 8 and @exception_count >= 256 {
    @tally_runs(body, edit tally)
    counted = @exception_count / 8 * 8
  }

  for rank in counted..@exception_count {
    invariant every code in 0..1 << 16 { tally.count(code) == ids[..rank].count(id => id == code) }

    prove 0 <= rank * @code_width <= @exception_count * @code_width
    prove tally.count(@exception_code(body, rank)) <= rank
    tally.add(@exception_code(body, rank), 1)
  }
}

// Eight narrow codes fill whole bytes, and one load has them all. This leaves out any last few.
inline fn Header.tally_runs(self, body: [u8], edit tally: Tally) {
  spec ids = @codes_in(body).ids
  proved require @code_width <= 8 and tally.is_clear()
  proved require body.size >= @offsets_start() + bits.read_ahead
  claim never panics
  claim every code in 0..1 << 16 {
    tally.count(code) == ids[..@exception_count / 8 * 8].count(id => id == code)
  }

  var counts = [0; 256]
  for run in 0..@exception_count / 8 {
    var codes = body.load_le64(run * @code_width)
    spec word = codes
    for place in 0..8 {
      invariant place == 8 or codes == word >> (place * @code_width)
      invariant every code in 0..256 {
        counts[code] == ids[..8 * run + place].count(id => id == code)
      }

      proof code_is_in_word(body, @code_width, run, place)
      prove ids[8 * run + place] == u8.wrap(bits.lowest(codes, @code_width))
      counts[u8.wrap(bits.lowest(codes, @code_width))] += 1
      codes >>= @code_width
    }
  }

  for code, count in counts[..1 << @code_width] {
    invariant every other in 0..1 << 16 {
      tally.count(other) == if other < code { counts[other] } else { 0 }
    }

    if count > 0 { tally.add(u16(code), count) }
  }

  prove every id in ids { id < 1 << @code_width }
}

// Checks the blocks of an image with a palette of this size, and holds the scratch space for that.
pub type Checker { codes: CodeChecker, tally: Tally = Tally(), starts: List<Int> = [] }
  claim @tally.is_clear() and @codes.width == palette.code_width(@codes.palette_size)

pub spec fn Checker.palette_size(self) -> Int { @codes.palette_size }

pub fn Checker.new(palette_size: Int) -> Checker {
  claim result.palette_size() == palette_size

  Checker { codes: CodeChecker(palette_size) }
}

// Returns the contents that this body was written for, if it's sound.
pub spec fn Header.contents_in(self, body: [u8]) -> Contents {
  opaque

  bytes = body[min(@offsets_start(), body.size)..]
  offsets = if @has_list() {
    @list().offsets_in(bytes)
  } else if @has_bitmap() {
    @bitmap().offsets_in(bytes)
  } else {
    []
  }

  Contents { ..@codes_in(body), offsets }
}

// Whether `write` could have made this header, and a body of `size` bytes that starts like these.
internal inline fn Checker.accepts(edit self, header: Header, body: [u8], size: Size) -> Bool {
  require body.size >= size + bits.read_ahead
  proved require header.code_width == palette.code_width(@palette_size())
  spec contents = header.contents_in(body)
  claim never panics
  claim @palette_size() == (old self).palette_size()
  claim if result {
    header.is_written(body[..size], contents) and contents.is_below(@palette_size())
  } by {
    header.is_checked(body, @palette_size())
  }

  is_readable = header.exception_count < header.size
    and header.style == style_for(header.size, header.exception_count)
    and header.body_size() == size
  if not is_readable { return false }

  proof header.has_one_form()
  offsets = body[header.offsets_start()..]
  (not header.has_list() or header.list().is_sound(offsets, edit @starts))
    and (not header.has_bitmap() or header.bitmap().is_sound(offsets))
    and @codes.accepts(header.default, body, header.exception_count)
    and header.has_commonest_default(body, edit @tally)
}
