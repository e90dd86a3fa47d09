// Why a table has only one image, and an image is of only one table.

part of image

// Whether it has the same blocks of numbers as the other, with the same carriers.
pub spec fn Image.is_like(self, other: Image) -> Bool {
  @blocks.all(block => block.end() <= Int.max_value())
    and stored.has_spans_of(@blocks, other.blocks)
    and stored.has_spans_of(other.blocks, @blocks)
    and every key: Int { @agrees_on(other, key) }
}

pub spec fn Image.agrees_on(self, other: Image, key: Int) -> Bool {
  opaque

  @answer(key) == other.answer(key)
}

pub proof fn Image.is_unique(self, other: Image, newest_move: u64) {
  require @is_like(other), @is_packed(newest_move), other.is_packed(newest_move)
  require @has_no_spare_carrier(), other.has_no_spare_carrier()
  claim @bytes == other.bytes

  stored.spans_line_up(@blocks, other.blocks)
  prove every at, block in @blocks { block.is_like(@palette, other.blocks[at], other.palette) } by {
    @block_is_like(other, at)
  }

  @has_carriers_of(other)
  other.has_carriers_of(self)
  same_members_sorted(@palette, other.palette, (a, b) => a < b)
  prove every at, block in @blocks { block == other.blocks[at] } by {
    block.is_unique(other.blocks[at], @palette)
  }

  @layout.bytes_are_unique(other.layout, @bytes, other.bytes, @palette, @blocks, newest_move)
}

proof fn Image.block_is_like(self, other: Image, at: Int) {
  require every key: Int { @agrees_on(other, key) }
  require 0 <= at < min(@blocks.size, other.blocks.size)

  spec (own, theirs) = (@blocks[at], other.blocks[at])

  require own.end() <= Int.max_value(), own.first_key == theirs.first_key, own.end() == theirs.end()

  claim every key in own.first_key..own.end() {
    own.carrier_of(@palette, key) == theirs.carrier_of(other.palette, key)
  } by {
    stored.block_is_found(@blocks, at, key)
    stored.block_is_found(other.blocks, at, key)
    prove @agrees_on(other, key)
  }
}

proof fn Image.has_carriers_of(self, other: Image) {
  require stored.are_alike(@blocks, @palette, other.blocks, other.palette),
    other.has_no_spare_carrier()
  claim every carrier in other.palette { @palette.has(carrier) }
}

pub proof fn Image.is_fixed_by_bytes(self, other: Image) {
  require @bytes == other.bytes
  claim @layout == other.layout and @palette == other.palette and @blocks == other.blocks

  @layout.is_unique(other.layout, @bytes)
  @layout.blocks_are_unique(@bytes, @blocks, other.blocks)
}
