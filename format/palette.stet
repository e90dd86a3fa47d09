// An image lists its carriers once, lowest id first. Everywhere else it names a carrier by its
// code, which is its place in that list. So codes are in the same order as their carriers.

import ./bits { window_width }
import ./listing { Carrier }

pub type Code = u16

// A set of carriers, or of codes, that's being collected.
pub type Seen { is_seen: List<Bool> = [], pub readonly count: Int = 0 }

pub fn Seen.new() -> Seen { Seen {} }

pub inline fn Seen.add(edit self, id: u16) {
  if id >= @is_seen.size { @is_seen.grow_to(Int(id) + 1, false) }
  if not @is_seen[id] {
    @is_seen[id] = true
    @count += 1
  }
}

// Returns them rising.
pub fn Seen.list(self) -> List<u16> {
  var ids = List<u16>()
  for id, is_seen in @is_seen {
    if is_seen { ids.push(u16(id)) }
  }

  ids
}

pub type Palette { pub readonly carriers: List<Carrier>, codes: List<Code> }

// The carriers have to be rising.
pub fn Palette.new(take carriers: List<Carrier>) -> Palette {
  var codes = List.filled(Int(carriers.last() else 0) + 1, u16(0))
  for code, carrier in carriers { codes[carrier] = u16(code) }
  Palette { carriers, codes }
}

// The carrier has to be in the palette.
pub inline fn Palette.code_of(self, carrier: Carrier) -> Code { @codes[carrier] }

pub type CodeWidth = Int where 0 <= it <= 16

// Returns the fewest bits that can hold every code.
pub fn code_width(palette_size: Int) -> CodeWidth { max(palette_size - 1, 0).bit_width() }

pub fn Palette.code_width(self) -> CodeWidth { code_width(@carriers.size) }

// Checks as many packed codes at once as fit in a word. Each of these has a field for each code.
pub type CodeChecker {
  palette_size: Int,
  width: CodeWidth,
  ones: u64,
  top_bits: u64,
  // What a code carries out of its field when it's added to, if it's past the palette's end.
  to_overflow: u64,
}

pub fn CodeChecker.new(palette_size: Int) -> CodeChecker {
  width = code_width(palette_size)
  var ones = u64(0)
  if width > 0 {
    for field in 0..window_width / width { ones |= u64(1) << (field * width) }
  }

  top_bits = ones << max(width - 1, 0)
  CodeChecker {
    palette_size,
    width,
    ones,
    top_bits,
    to_overflow: ones * u64((1 << width) - palette_size),
  }
}

// Whether `default` and the `count` codes that the bytes start with are all in the palette, and
// none of those is `default`.
pub inline fn CodeChecker.accepts(self, default: Code, bytes: [u8], count: Int) -> Bool {
  require bytes.size >= bits.byte_size(count * @width) + bits.read_ahead

  if default >= @palette_size { return false }
  if @width == 0 { return count == 0 }

  (low_bits, defaults) = (@top_bits - @ones, @ones * u64(default))
  (size, step) = (count * @width, @ones.count_ones() * @width)
  var flaws = u64(0)
  for start in 0..size by step {
    codes = bits.read_at(bytes, start, window_width)
    carries = (codes & low_bits) +% (@to_overflow & low_bits)
    is_too_large = (codes & @to_overflow) | ((codes | @to_overflow) & carries)
    differences = codes ^ defaults
    is_default = ~(((differences & low_bits) +% low_bits) | differences)
    flaws |= bits.lowest(is_too_large | is_default, min(size - start, window_width))
  }

  flaws & @top_bits == 0 and bits.is_padded(bytes, size)
}
