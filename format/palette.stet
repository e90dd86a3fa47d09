// An image lists its carriers once, lowest id first. Everywhere else it names a carrier by its
// code, which is its place in that list. So codes are in the same order as their carriers.

import ./listing { Carrier }

pub type Code = u16

// A set of carriers, or of codes, that's being collected.
pub type Seen { is_seen: List<Bool> = [], pub readonly count: Int = 0 }

pub fn Seen.new() -> Seen { Seen {} }

pub inline fn Seen.add(edit self, id: u16) {
  if id >= @is_seen.size { @is_seen.grow_to(Int(id) + 1, false) }
  if not @is_seen[id] {
    @is_seen[id] = true
    @count += 1
  }
}

// Returns them rising.
pub fn Seen.list(self) -> List<u16> {
  var ids = List<u16>()
  for id, is_seen in @is_seen {
    if is_seen { ids.push(u16(id)) }
  }

  ids
}

pub type Palette { pub readonly carriers: List<Carrier>, codes: List<Code> }

// The carriers have to be rising.
pub fn Palette.new(take carriers: List<Carrier>) -> Palette {
  var codes = List.filled(Int(carriers.last() else 0) + 1, u16(0))
  for code, carrier in carriers { codes[carrier] = u16(code) }
  Palette { carriers, codes }
}

// The carrier has to be in the palette.
pub inline fn Palette.code_of(self, carrier: Carrier) -> Code { @codes[carrier] }

pub type CodeWidth = Int where 0 <= it <= 16

// Returns the fewest bits that can hold every code.
pub fn code_width(palette_size: Int) -> CodeWidth { max(palette_size - 1, 0).bit_width() }

pub fn Palette.code_width(self) -> CodeWidth { code_width(@carriers.size) }
