// Why the entries that were written read back, and lead to their blocks' bodies.

part of layout

pub proof fn Layout.entries_join(self, a: [Block], b: [Block]) {
  decreases b.size
  claim @entries_of(a + b, 0) == @entries_of(a, 0) + @entries_of(b, bodies_of(a).size)

  if b.size > 0 {
    earlier = b[..b.size - 1]
    @entries_join(a, earlier)
  }
}

proof fn width_is_enough(value: Int, largest: Int) {
  require 0 <= value <= largest, width_for(largest) <= 8
  claim 0 <= width_for(largest) and value < 1 << (8 * width_for(largest))
}

proof fn field_reads_back(window: [u8], at: FieldStart, width: Int, max_bits: Int, value: Natural) {
  require 0 <= width <= 8,
    at + 8 <= window.size <= entry_window,
    window[at..at + width] == field_bytes(value, width)
  require 0 <= max_bits < 64, value < 1 << max_bits, value < 1 << (8 * width)
  claim read_field(window, at, mask_for(width, max_bits)) == value

  word = window.load_le64(at)

  same_bytes_make_value(word, u64(value), width, max_bits)
}

proof fn same_bytes_make_value(word: u64, value: u64, width: Int, max_bits: Int) {
  require 0 <= width <= 8, 0 <= max_bits < 64, value >> min(8 * width, max_bits) == 0
  require every byte in 0..8 { byte >= width or byte_of(word, byte) == byte_of(value, byte) }
  claim word & bits.lowest(u64.max_value(), min(8 * width, max_bits)) == value by bits
}

proof fn Layout.entry_reads_back(self, bytes: [u8], index: Size, block: Block, start: Int) {
  spec at = @entries_start + index * @entry_size

  require at + entry_window <= bytes.size <= Size.max_items()
  require bytes[at..at + @entry_size] == @entry_of(block, start)
  require block.is_sound(@palette_size), 0 <= start < 1 << 48
  require every which in 0..4 { block.field(which, start) < 1 << (8 * @widths[which]) }

  spec entry = @entry(bytes, index)
  claim entry.first_key == block.first_key and entry.header == block.header and entry.start == start

  window = bytes[at..at + entry_window]
  prove window[..key_at] == block.header.default.le_bytes() + [u8(block.header.style)]
  prove window.load_le16(0) == block.header.default and window[style_at] == block.header.style
  field_reads_back(window, key_at, @widths[0], 63, block.first_key)
  field_reads_back(window, @size_at, @widths[1], 60, block.header.size)
  field_reads_back(window, @count_at, @widths[2], 47, block.header.exception_count)
  field_reads_back(window, @start_at, @widths[3], 48, start)
}

pub proof fn Layout.blocks_read_back(self, bytes: [u8], blocks: [Block]) {
  require @is_laid_out(bytes, blocks), stored.are_sound(blocks, @palette_size)
  claim @has_blocks(bytes, blocks)

  prove every index, block in blocks { @has_block(bytes, index, block) } by {
    @block_reads_back(bytes, blocks, index)
  }
}

proof fn Layout.block_reads_back(self, bytes: [u8], blocks: [Block], index: Size) {
  require @is_laid_out(bytes, blocks), index < blocks.size, blocks[index].is_sound(@palette_size)
  claim @has_block(bytes, index, blocks[index])

  start = bodies_of(blocks[..index]).size
  stored.body_is_among_bodies(blocks, index)
  @entries_join(blocks[..index + 1], blocks[index + 1..])
  prove every which in 0..4 {
    blocks[index].field(which, start) < 1 << (8 * @widths[which])
  } by {
    stored.fields_are_within_largest(blocks, index, which)
    width_is_enough(blocks[index].field(which, start), stored.largest_field(blocks, which))
  }

  @entry_reads_back(bytes, index, blocks[index], start)
}

pub proof fn Layout.block_is_read(self, bytes: [u8], blocks: [Block], index: Size) {
  require @has_blocks(bytes, blocks), index < blocks.size

  spec entry = @entry(bytes, index)
  claim @is_entry_of(bytes, entry, blocks[index]) and @first_key(bytes, index) == entry.first_key
  claim bits.has_fields(@body(bytes, entry), @code_width, blocks[index].contents.ids)

  block = blocks[index]
  unfold @has_block(bytes, index, block)
  block.header.is_read(bits.Sound {
    image: bytes,
    start: @bodies_start + entry.start,
    contents: proof_only(block.contents),
  })
}

spec fn has_only_codes_of(seen: palette.Seen, blocks: [Block]) -> Bool {
  every code in 0..1 << 16 {
    not seen.has(code) or blocks.any(block => block.contents.names(code))
  }
}

// The header and the palette stay as they are if nothing but the checksum changes before the
// entries.
pub proof fn Layout.header_is_kept(
  self,
  before: [u8],
  after: [u8],
  carriers: [Carrier],
  newest_move: u64,
) {
  require @has_header(before, carriers, newest_move), after.size == before.size
  require every at in 0..@entries_start {
    checksum_at <= at < checksum_at + 4 or after[at] == before[at]
  }

  claim @has_header(after, carriers, newest_move)
}

pub proof fn Layout.keys_are_read(self, bytes: [u8], blocks: [Block], keys: [Int]) {
  require @has_blocks(bytes, blocks), keys.size == @block_count
  require every index, key in keys { key == @first_key(bytes, index) }
  claim keys == stored.first_keys(blocks)

  // Each key is read from its block's entry. An importer's proof doesn't find that by itself.
  prove every index, block in blocks { keys[index] == block.first_key } by {
    @block_is_read(bytes, blocks, index)
  }
}

pub proof fn Layout.bytes_are_unique(
  self,
  other: Layout,
  a: [u8],
  b: [u8],
  carriers: [Carrier],
  blocks: [Block],
  newest: u64,
) {
  require @has_header(a, carriers, newest), @is_laid_out(a, blocks), has_right_checksum(a)
  require other.has_header(b, carriers, newest), other.is_laid_out(b, blocks), has_right_checksum(b)
  claim a == b

  prove @widths == other.widths

  @header_is_unique(a, b, carriers, newest)
}

proof fn Layout.header_is_unique(self, a: [u8], b: [u8], carriers: [Carrier], newest: u64) {
  require @has_header(a, carriers, newest), @has_header(b, carriers, newest)
  claim every at in 0..@entries_start { checksum_at <= at < block_count_at or a[at] == b[at] }
}

pub proof fn Layout.header_has_sizes(self, bytes: [u8], carriers: [Carrier], newest: u64) {
  require @has_header(bytes, carriers, newest)
  claim @has_sizes(bytes)
}

pub proof fn Layout.is_unique(self, other: Layout, bytes: [u8]) {
  require @has_sizes(bytes), other.has_sizes(bytes)
  claim self == other
}

pub proof fn Layout.blocks_are_unique(self, bytes: [u8], a: [Block], b: [Block]) {
  require @has_blocks(bytes, a), @has_blocks(bytes, b)
  claim a == b

  prove every at, own in a { own == b[at] } by {
    own.header.has_contents(own.body, own.contents)
    own.header.contents_are_unique(own.body, own.contents, b[at].contents)
  }
}
