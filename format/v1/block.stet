// Version 1's block: a default carrier, and the exceptions that have another. Its body is:
//
//   palette     the exceptions' carriers, each once and rising, as u16s
//   offsets     which numbers are exceptions, as an Elias-Fano list or a bitmap
//   codes       for each exception, its carrier's place in the palette, in the fewest bits that
//               can hold the last place, and padded with zeros to a whole byte
//
// A block with no exceptions has an empty body.

import ./bitmap
import ../bits
import ./elias_fano
import ../listing { Carrier, Listing, Tally, commonest }
import ../rising

pub type Form = elias_fano | bitmap

// What it takes to read a body.
pub data Header { size: Int, default: Carrier, exception_count: Int, palette_size: u16, form: Form }

// Returns the bytes that a block's offsets take in this form.
pub inline fn Form.byte_size(self, block_size: Int, exception_count: Int) -> Int {
  match self {
    :elias_fano => elias_fano.Shape(block_size, exception_count).byte_size()
    :bitmap => bitmap.Shape { universe: block_size, count: exception_count }.byte_size()
  }
}

// A tie goes to the bitmap, which is quicker to read.
fn smaller_form(block_size: Int, exception_count: Int) -> Form {
  claim every form: Form {
    result.byte_size(block_size, exception_count) <= form.byte_size(block_size, exception_count)
  }

  as_list = Form.elias_fano.byte_size(block_size, exception_count)
  if as_list < Form.bitmap.byte_size(block_size, exception_count) { :elias_fano } else { :bitmap }
}

inline fn Header.list(self) -> elias_fano.Shape { elias_fano.Shape(@size, @exception_count) }

inline fn Header.bitmap(self) -> bitmap.Shape {
  bitmap.Shape { universe: @size, count: @exception_count }
}

inline fn Header.code_width(self) -> bits.Width { max(Int(@palette_size) - 1, 0).bit_width() }

inline fn Header.offsets_start(self) -> Int { 2 * Int(@palette_size) }

inline fn Header.codes_start(self) -> Int {
  @offsets_start() + @form.byte_size(@size, @exception_count)
}

pub fn Header.body_size(self) -> Int {
  @codes_start() + bits.byte_size(@exception_count * @code_width())
}

// Holds the scratch space that writing a block needs, so that many blocks can share it.
pub type Encoder { tally: Tally, codes: List<u16> }
  claim @tally.is_clear()

pub fn Encoder.new() -> Encoder { Encoder { tally: Tally(), codes: [] } }

// Appends a block's body, which depends only on what carrier each number has, and not on how the
// listing says so. The listing is left with just the exceptions.
internal fn Encoder.write(edit self, edit listing: Listing, edit out: List<u8>) -> Header {
  proved require listing.contents().is_valid()

  shares = @tally.shares(listing)
  listing.set_default(commonest(shares).id)
  header = Header {
    size: listing.size,
    default: listing.default,
    exception_count: listing.offsets.size,
    palette_size: u16(shares.size - 1),
    form: smaller_form(listing.size, listing.offsets.size),
  }

  var code = 0
  for share in shares {
    if share.id == header.default { continue }
    out.put_le16(share.id)
    @codes.grow_to(Int(share.id) + 1, 0)
    @codes[share.id] = u16(code)
    code += 1
  }

  match header.form {
    :elias_fano => header.list().write(listing.offsets, edit out)
    :bitmap => header.bitmap().write(listing.offsets, edit out)
  }

  carriers = listing.ids
  bits.put_fields(edit out, carriers.size, header.code_width(), at => Int(@codes[carriers[at]]))
  header
}

// Whether a carrier is in the body's palette.
pub spec fn Header.lists(self, body: [u8], carrier: Carrier) -> Bool {
  any code in 0..Int(@palette_size) {
    2 * code + 2 <= body.size and body.load_le16(2 * code) == carrier
  }
}

// Unpacks a body into the listing. Returns false if the body is too damaged to make a listing.
internal fn Header.unpack(self, body: [u8], edit listing: Listing) -> Bool {
  require body.size >= @body_size() + bits.read_ahead
  proved require @size > 0
  claim if result {
    listing.contents().is_valid() and listing.size == @size and listing.default == @default
  }

  claim if result { listing.ids.all(carrier => @lists(body, carrier)) }

  listing.reset(@size, @default)
  match @form {
    :elias_fano => @list().unpack(body[@offsets_start()..], edit listing.offsets)
    :bitmap => @bitmap().unpack(body[@offsets_start()..], edit listing.offsets)
  }

  if listing.offsets.size != @exception_count { return false }

  codes_start = @codes_start()
  var previous = -1
  for rank, offset in listing.offsets {
    invariant previous == (listing.offsets.get(rank - 1) else -1)
      and rising.is_set(listing.offsets[..rank], previous + 1)

    code = bits.field(body, codes_start, @code_width(), rank)
    if offset <= previous or code >= @palette_size { return false }
    listing.ids.push(body.load_le16(2 * code))
    previous = offset
  }

  previous < @size
}
