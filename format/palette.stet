// An image lists its carriers once, lowest id first. Everywhere else it names a carrier by its
// code, which is its place in that list. So codes are in the same order as their carriers.

part proofs/palette

import cursor/low_bits { number_at, word_matches }
import ./bits { window_width }
import ./listing { Carrier }
import ./rising { are_rising }

pub type Code = u16

// A set of carriers, or of codes, that's being collected.
pub type Seen { is_seen: List<Bool> = [], pub readonly count: Int = 0 }
  claim @count == @is_seen.count(is_seen => is_seen) and @is_seen.size <= 1 << 16

pub spec fn Seen.has(self, id: Int) -> Bool { @is_seen.get(id) == true }

pub fn Seen.new() -> Seen {
  claim every id in 0..1 << 16 { not result.has(id) }

  Seen {}
}

pub inline fn Seen.add(edit self, id: u16) {
  claim every other in 0..1 << 16 { @has(other) == (other == id or (old self).has(other)) }

  if id >= @is_seen.size { @is_seen.grow_to(Int(id) + 1, false) }
  if not @is_seen[id] {
    @is_seen[id] = true
    @count += 1
  }
}

pub fn Seen.add_all(edit self, ids: [u16]) {
  claim every id in 0..1 << 16 { @has(id) == (ids.has(u16(id)) or (old self).has(id)) }

  for id in ids { @add(id) }
}

// Returns them rising.
pub fn Seen.list(self) -> List<u16> {
  claim are_rising(result) and result.size == @count
  claim every id in 0..1 << 16 { result.has(u16(id)) == @has(id) }

  var ids = List<u16>()
  for id, is_seen in @is_seen {
    invariant rising.is_set(ids, id) and ids.size == @is_seen[..id].count(each => each)

    if is_seen { ids.push(u16(id)) }
  }

  ids
}

pub type Palette { pub readonly carriers: List<Carrier>, codes: List<Code> }
  claim are_rising(@carriers) and @carriers.size <= 1 << 16
  claim every code, carrier in @carriers { @codes.get(carrier) is some(found) and found == code }

internal fn Palette.new(take carriers: List<Carrier>) -> Palette {
  proved require are_rising(carriers)
  claim result.carriers == carriers

  var codes = List.filled(Int(carriers.last() else 0) + 1, u16(0))
  for code, carrier in carriers { codes[carrier] = u16(code) }
  Palette { carriers, codes }
}

internal inline fn Palette.code_of(self, carrier: Carrier) -> Code {
  proved require @carriers.has(carrier)
  claim @carriers.get(result) == carrier

  @codes[carrier]
}

pub type CodeWidth = Int where 0 <= it <= 16

// Returns the fewest bits that can hold every code.
pub fn code_width(palette_size: Int) -> CodeWidth {
  claim palette_size <= 1 << result

  max(palette_size - 1, 0).bit_width()
}

pub fn Palette.code_width(self) -> CodeWidth { code_width(@carriers.size) }

// Checks as many packed codes at once as fit in a word. Each of these has a field for each code.
pub type CodeChecker {
  pub readonly palette_size: Int,
  pub readonly width: CodeWidth,
  ones: u64,
  top_bits: u64,
  // What a code carries out of its field when it's added to, if it's past the palette's end.
  to_overflow: u64,
}
  claim 0 <= @palette_size <= 1 << @width and @ones == field_ones[@width]
  claim @top_bits == @ones << max(@width - 1, 0)
    and @to_overflow == @ones * ((1 << @width) - @palette_size)

// For each width, a word with a 1 in each whole field of a window.
const field_ones: List<u64> = List.filled_by(17, width => {
  var ones = u64(0)
  if width > 0 {
    for field in 0..window_width / width { ones |= u64(1) << (field * width) }
  }

  ones
})

pub fn CodeChecker.new(palette_size: Int) -> CodeChecker {
  require palette_size >= 0
  claim result.palette_size == palette_size and result.width == code_width(palette_size)

  width = code_width(palette_size)
  ones = field_ones[width]
  top_bits = ones << max(width - 1, 0)
  CodeChecker {
    palette_size,
    width,
    ones,
    top_bits,
    to_overflow: ones * u64((1 << width) - palette_size),
  }
}

// Whether `default` and the `count` codes that the bytes start with are all in the palette, and
// none of those is `default`.
internal inline fn CodeChecker.accepts(self, default: Code, bytes: [u8], count: Int) -> Bool {
  require bytes.size >= bits.byte_size(count * @width) + bits.read_ahead
  proved require count >= 0
  claim never panics
  claim if result {
    default < @palette_size
      and @are_other_codes(bytes, count, default)
      and bits.ends_after(bytes[..bits.byte_size(count * @width)], count * @width)
  }

  if default >= @palette_size { return false }
  if @width == 0 { return count == 0 }

  (size, step) = (count * @width, @ones.count_ones() * @width)
  var flaws = u64(0), start = 0
  spec var done = 0
  proof fields_fill_a_window(@width)
  while start < size {
    invariant done >= 0 and start == done * @width
    invariant if flaws & @top_bits == 0 { @are_other_codes(bytes, min(done, count), default) }

    codes = bits.read_at(bytes, start, window_width)
    found = bits.lowest(@flaws_of(codes, default), min(size - start, window_width))
    proof @window_is_checked(bytes, codes, default, done, count, flaws)
    flaws |= found
    start += step
    spec done += @ones.count_ones()
  }

  flaws & @top_bits == 0 and bits.is_padded(bytes, size)
}

// Sets the top bit of each field whose code is past the palette's end, or is the default.
inline fn CodeChecker.flaws_of(self, codes: u64, default: Code) -> u64 {
  lower_bits = @top_bits - @ones
  carries = (codes & lower_bits) +% (@to_overflow & lower_bits)
  is_too_large = (codes & @to_overflow) | ((codes | @to_overflow) & carries)
  differences = codes ^ (@ones * u64(default))
  is_default = ~(((differences & lower_bits) +% lower_bits) | differences)
  is_too_large | is_default
}

pub spec fn CodeChecker.are_other_codes(self, bytes: [u8], count: Int, default: Code) -> Bool {
  every at in 0..count {
    number_at(bytes, at * @width, @width) < @palette_size
      and number_at(bytes, at * @width, @width) != default
  }
}
