// A table as a list of blocks, whatever bytes they're in. Only claims use this.

import ./block { Header }
import ./contents { Contents }
import ./listing { Carrier }
import ./palette
import ./rising { are_rising }

// Its contents hold codes.
pub spec data Block { first_key: Int, header: Header, body: List<u8>, contents: Contents }

pub spec fn Block.end(self) -> Int { @first_key + @header.size }

pub spec fn Block.covers(self, key: Int) -> Bool { @first_key <= key < @end() }

pub spec fn Block.is_sound(self, palette_size: Int) -> Bool {
  0 <= palette_size <= 1 << 16
    and 0 <= @first_key < 1 << 63
    and @body.size <= Size.max_items()
    and @header.describes(@contents)
    and @header.is_written(@body, @contents)
    and @header.code_width == palette.code_width(palette_size)
    and @contents.is_below(palette_size)
}

pub spec fn Block.carrier_of(self, carriers: [Carrier], key: Int) -> Carrier? {
  carriers.get(@contents.id_at(key - @first_key))
}

// Whether two blocks have the same numbers, with the same carriers, each by its own palette.
pub spec fn Block.is_like(self, carriers: [Carrier], other: Block, others: [Carrier]) -> Bool {
  @first_key == other.first_key and @end() == other.end() and every key in @first_key..@end() {
    @carrier_of(carriers, key) == other.carrier_of(others, key)
  }
}

pub spec fn Block.serves(self, carriers: [Carrier], carrier: Carrier) -> Bool {
  any key in @first_key..@end() { @carrier_of(carriers, key) == carrier }
}

pub spec fn are_alike(
  blocks: [Block],
  carriers: [Carrier],
  others: [Block],
  other_carriers: [Carrier],
) -> Bool {
  blocks.size == others.size
    and every at, block in blocks { block.is_like(carriers, others[at], other_carriers) }
}

// Each code that a block names is some number's.
pub proof fn Block.serves_its_codes(self, carriers: [Carrier], code: Int) {
  require @is_sound(carriers.size), @contents.names(code)
  claim 0 <= code < carriers.size and @serves(carriers, carriers[code])

  @contents.share_is_a_count(code)
}

pub spec fn are_sound(blocks: [Block], palette_size: Int) -> Bool {
  every block in blocks { block.is_sound(palette_size) }
}

// Whether each block ends before the next ones start.
pub spec fn are_apart(blocks: [Block]) -> Bool {
  every j in 0..blocks.size {
    every i in 0..j { blocks[i].end() <= blocks[j].first_key }
  }
}

pub spec fn first_keys(blocks: [Block]) -> [Int] { blocks.map(block => block.first_key) }

pub spec fn block_of(blocks: [Block], key: Int) -> Block? {
  opaque

  claim (result is not none) == blocks.any(block => block.covers(key))
  claim if result is some(block) { block.covers(key) and blocks.has(block) }

  blocks.first_where(block => block.covers(key))
}

pub spec fn contents_of(blocks: [Block], key: Int) -> Contents {
  block = block_of(blocks, key) else return Contents {}
  block.contents
}

pub proof fn block_is_found(blocks: [Block], at: Int, key: Int) {
  require are_apart(blocks), 0 <= at < blocks.size, blocks[at].covers(key)
  claim block_of(blocks, key) == blocks[at]
}

pub proof fn neighbors_are_apart(blocks: [Block]) {
  require every at in 1..blocks.size { blocks[at - 1].end() <= blocks[at].first_key }
  claim are_apart(blocks)
}

pub spec fn bodies_of(blocks: [Block]) -> [u8] { blocks.flat_map(block => block.body) }

// Returns the four fields of a block's entry whose widths vary, if its body is at `start`.
pub spec fn Block.field(self, which: Int, start: Int) -> Int {
  match which {
    0 => @first_key
    1 => @header.size
    2 => @header.exception_count
    else => start
  }
}

// Returns the largest that one of those fields is, in any of these blocks' entries.
pub spec fn largest_field(blocks: [Block], which: Int) -> Int {
  opaque

  claim result >= 0

  last = blocks.last() else return 0
  earlier = blocks[..blocks.size - 1]
  max(largest_field(earlier, which), last.field(which, bodies_of(earlier).size))
}

pub proof fn fields_are_within_largest(blocks: [Block], at: Int, which: Int) {
  require 0 <= at < blocks.size
  claim blocks[at].field(which, bodies_of(blocks[..at]).size) <= largest_field(blocks, which)

  if at < blocks.size - 1 {
    fields_are_within_largest(blocks[..blocks.size - 1], at, which)
  }
}

pub proof fn largest_fields_join(a: [Block], b: [Block], which: Int) {
  require 0 <= which < 4
  decreases b.size

  spec shift = if which == 3 and b.size > 0 { bodies_of(a).size } else { 0 }
  claim largest_field(a + b, which) == max(largest_field(a, which), largest_field(b, which) + shift)

  if b.size > 0 {
    earlier = b[..b.size - 1]
    largest_fields_join(a, earlier, which)
  }
}

pub proof fn body_is_among_bodies(blocks: [Block], at: Int) {
  require 0 <= at < blocks.size
  claim bodies_of(blocks) == bodies_of(blocks[..at]) + blocks[at].body + bodies_of(blocks[at + 1..])
}

// There's only one way to write a block.
pub proof fn Block.is_unique(self, other: Block, carriers: [Carrier]) {
  require @is_sound(carriers.size), other.is_sound(carriers.size), are_rising(carriers)
  require @is_like(carriers, other, carriers)
  claim self == other

  @contents.is_unique(other.contents)
  @header.body_is_unique(@body, other.body, @contents)
}

pub proof fn alike_blocks_serve_alike(
  blocks: [Block],
  carriers: [Carrier],
  others: [Block],
  other_carriers: [Carrier],
) {
  require are_alike(blocks, carriers, others, other_carriers)
  claim every carrier: Carrier {
    every at, other in others {
      not other.serves(other_carriers, carrier) or blocks[at].serves(carriers, carrier)
    }
  }
}

// Whether each of the others has the same numbers as one of the blocks.
pub spec fn has_spans_of(blocks: [Block], others: [Block]) -> Bool {
  opaque

  every other in others {
    blocks.any(block => block.first_key == other.first_key and block.end() == other.end())
  }
}

pub proof fn spans_line_up(a: [Block], b: [Block]) {
  require are_apart(a), are_apart(b), has_spans_of(a, b), has_spans_of(b, a)
  require every block in a + b { block.first_key >= 0 and block.header.size > 0 }
  claim a.size == b.size and every at, block in a {
    block.first_key == b[at].first_key and block.end() == b[at].end()
  }

  same_members_sorted(first_keys(a), first_keys(b), (x, y) => x < y)
}
