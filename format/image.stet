// The bytes of a whole table (layout.stet), and lookups in them.

part proofs/image

import ./bits { Sound }
import ./index { Index }
import ./layout { Entry, Layout, magic, version }
import ./listing { Carrier }
import ./palette { Code }
import ./rising { are_rising, rank_of }
import ./stored { Block, are_apart, block_of }
import ../number { Key, Number }

const batch_size = 64

// A core takes this many numbers at a time.
const share_size = 128

// The index's estimate is usually a few blocks too low, so a lookup also loads this many bytes past
// it. That reaches the third entry on, where entries take 18 bytes as in bench/month.stet. For
// entries of up to 20, its two loads are at most 64 bytes apart, so they skip no cache line.
const estimate_reach = 44

pub type Image {
  pub readonly bytes: List<u8>,
  pub readonly layout: Layout,
  search: Index,
  pub readonly palette: ProofOnly<List<Carrier>>,
  pub readonly blocks: ProofOnly<List<Block>>,
}
  claim @layout.fits_in(@bytes.size)
  claim @layout.has_sizes(@bytes) and @bytes[magic.size] == version
  // Its bytes hold its palette and its blocks, each of which is as a build would write it.
  claim @layout.has_carriers(@bytes, @palette) and are_rising(@palette)
  claim @layout.has_blocks(@bytes, @blocks) and are_apart(@blocks)
  claim @search.keys() == stored.first_keys(@blocks)

internal fn Image.new(
  take bytes: List<u8>,
  layout: Layout,
  take search: Index,
  palette: ProofOnly<List<Carrier>>,
  blocks: ProofOnly<List<Block>>,
) -> Image {
  proved require layout.has_sizes(bytes) and bytes.get(magic.size) == u8(version)
  proved require layout.has_carriers(bytes, palette) and are_rising(palette)
  proved require layout.has_blocks(bytes, blocks) and are_apart(blocks)
  proved require search.keys() == stored.first_keys(blocks)
  claim result.bytes == bytes
    and result.layout == layout
    and result.palette == palette
    and result.blocks == blocks

  Image { bytes, layout, search, palette, blocks }
}

// Returns the carrier that the image's blocks give this key, if any of them has it.
pub spec fn Image.answer(self, key: Int) -> Carrier? {
  block = block_of(@blocks, key) else return none
  block.carrier_of(@palette, key)
}

// Whether its bytes are the only ones that a build makes of its palette, its blocks and this time.
pub spec fn Image.is_packed(self, newest_move: u64) -> Bool {
  @layout.has_header(@bytes, @palette, newest_move)
    and @layout.is_laid_out(@bytes, @blocks)
    and layout.has_right_checksum(@bytes)
}

// Whether some number has each of its palette's carriers.
pub spec fn Image.has_no_spare_carrier(self) -> Bool {
  every carrier in @palette { @blocks.any(block => block.serves(@palette, carrier)) }
}

pub inline fn Image.block_count(self) -> Size { @layout.block_count }

pub inline fn Image.first_key(self, index: Size) -> Int { @layout.first_key(@bytes, index) }

pub inline fn Image.entry(self, index: Size) -> Entry { @layout.entry(@bytes, index) }

// Every entry, and every carrier of the palette, can be read without leaving the image's bytes.
pub proof fn entries_fit(image: Image, index: Size, code: Code) {
  claim if index < image.block_count() { image.entry(index) returns _ }
  claim if index < image.block_count() { image.first_key(index) returns _ }
  claim if code < image.layout.palette_size { layout.carrier(image.bytes, code) returns _ }
}

pub inline fn Image.body(self, entry: Entry) -> Sound {
  Sound {
    image: @bytes,
    start: @layout.bodies_start + entry.start,
    contents: proof_only(stored.contents_of(@blocks, entry.first_key)),
  }
}

// An entry leads to a body that its readers can trust.
pub proof fn Image.body_is_sound(self, index: Size) {
  require index < @block_count()

  spec (entry, block) = (@entry(index), @blocks[index])
  claim entry.first_key == block.first_key
    and entry.header == block.header
    and @first_key(index) == block.first_key
  claim entry.header.holds(@body(entry)) and @body(entry).contents == block.contents
  claim @body(entry).first_bytes(entry.header.body_size()) == block.body

  @layout.block_is_read(@bytes, @blocks, index)
  block.header.has_contents(block.body, block.contents)
  stored.block_is_found(@blocks, index, block.first_key)
}

// Returns how many bytes the bodies of the first `count` blocks take.
pub fn Image.bodies_size(self, count: Size) -> Size {
  if count < @block_count() { @entry(count).start } else { @layout.bodies_size(@bytes) }
}

pub fn Image.carriers(self) -> List<Carrier> {
  claim result == @palette

  @layout.carriers(@bytes)
}

pub fn Image.newest_move(self) -> u64 { layout.newest_move(@bytes) }

// Returns how many blocks start below this key.
pub fn Image.count_below(self, key: Int) -> Int {
  claim 0 <= result <= @blocks.size
  claim every at, block in @blocks { (at < result) == (block.first_key < key) }

  var count = @search.count_through(key, _ => {})
  proof @keys_are_read()
  while count > 0 and @first_key(count - 1) >= key { count -= 1 }

  count
}

pub proof fn Image.keys_are_read(self) {
  claim every at, block in @blocks { @first_key(at) == block.first_key } by { @body_is_sound(at) }
}

// Whether the key is in the range of one of the image's blocks.
pub spec fn Image.covers(self, key: Int) -> Bool { @blocks.any(block => block.covers(key)) }

pub spec fn Image.has_block(self, first_key: Int, last_key: Int) -> Bool {
  @blocks.any(block => block.first_key == first_key and block.end() == last_key + 1)
}

pub proof fn Image.answers_what_it_covers(self, key: Int) {
  claim (@answer(key) is not none) == @covers(key)
}

// A lookup has three stages. Each starts to load the memory that the next will read.

// Starts to load the last of the first `count` entries, and this many bytes after it.
inline fn Image.prefetch_entries(self, count: Size, reach: Int) {
  @bytes.prefetch(@layout.entry_start(count) - @layout.entry_size)
  @bytes.prefetch(@layout.entry_start(count) + reach)
}

// Whether all the blocks but the first `count` start after this key.
spec fn Image.is_among_first(self, key: Int, count: Int) -> Bool {
  0 <= count <= @blocks.size and every at in count..@blocks.size { @blocks[at].first_key > key }
}

// Whether this is the entry of the block that has the key, or none if no block has it.
spec fn Image.is_found(self, key: Int, found: Entry?) -> Bool {
  opaque

  entry = found else return not @covers(key)
  block = block_of(@blocks, key) else return false
  entry.first_key == block.first_key
    and entry.header == block.header
    and entry.header.holds(@body(entry))
    and @body(entry).contents == block.contents
}

inline fn Image.find_block(self, key: Key, count: Size) -> Entry? {
  require count <= @block_count()
  proved require @is_among_first(key, count)
  claim @is_found(key, result)

  if count == 0 { return none }
  entry = @entry(count - 1)
  proof @entry_is_found(key, count - 1)
  if 0 <= key - entry.first_key < entry.header.size { return entry }
  if key >= entry.first_key { return none }
  @find_earlier_block(key, count - 1)
}

fn Image.find_earlier_block(self, key: Key, count: Size) -> Entry? {
  require count <= @block_count()
  proved require @is_among_first(key, count)
  claim @is_found(key, result)

  for index in reverse 0..count {
    entry = @entry(index)
    proof @entry_is_found(key, index)
    if key >= entry.first_key {
      return if key - entry.first_key < entry.header.size { entry } else { none }
    }
  }

  none
}

proof fn Image.entry_is_found(self, key: Int, index: Size) {
  require index < @block_count()

  spec (entry, block) = (@entry(index), @blocks[index])
  claim entry.first_key == block.first_key and entry.header == block.header
  claim if block.covers(key) { @is_found(key, entry) }

  @body_is_sound(index)
}

proof fn Image.found_entry_is_sound(self, key: Int, entry: Entry) {
  require @is_found(key, entry)
  claim 0 <= key - entry.first_key < entry.header.size and entry.header.holds(@body(entry))

  spec code = @body(entry).contents.id_at(key - entry.first_key)
  claim 0 <= code < @palette.size and @answer(key) == @palette[code]
}

inline fn Image.carrier_in_block(self, key: Key, entry: Entry, is_prefetched: Bool) -> Carrier {
  proved require @is_found(key, entry)
  claim @answer(key) == result

  proof @found_entry_is_sound(key, entry)
  layout.carrier(@bytes, entry.header.code_at(@body(entry), key - entry.first_key, is_prefetched))
}

// Returns none if the key isn't in any block.
pub simd fn Image.carrier_of(self, key: Key) -> Carrier? {
  claim result == @answer(key)

  count = @search.count_through(key, estimate => @prefetch_entries(estimate, reach: estimate_reach))
  @carrier_in_block(key, try @find_block(key, count), is_prefetched: false)
}

pub fn Image.carriers_of(self, numbers: [Number]) -> List<Carrier?> {
  claim result.size == numbers.size
    and every at, phone in numbers { result[at] == @answer(phone.key) }

  var carriers = List<Carrier?>.filled(numbers.size, none)
  if numbers.size < 2 * share_size {
    @fill_carriers(numbers, edit carriers)
  } else {
    carriers.parallel_chunks(share_size, (start, edit share) => {
      invariant every at in 0..min(start, numbers.size) { carriers[at] == @answer(numbers[at].key) }

      @fill_carriers(numbers[start..start + share.size], edit share)
    })
  }

  carriers
}

// Takes a batch of numbers through each stage together, so that their waits for memory overlap.
simd fn Image.fill_carriers(self, numbers: [Number], edit carriers: [Carrier?]) {
  proved require carriers.size == numbers.size
  claim never panics
  claim every at, phone in numbers { carriers[at] == @answer(phone.key) }

  var counts: [Size; batch_size] = [0; batch_size], found: [Entry?; batch_size] = [none; batch_size]
  for start in 0..numbers.size by batch_size {
    batch = numbers[start..].first_items(batch_size)
    for at, phone in batch {
      invariant every done in 0..at { @is_among_first(batch[done].key, counts[done]) }

      counts[at] = @search.count_through(phone.key, _ => {})
      @prefetch_entries(counts[at], reach: 0)
    }

    for at, phone in batch {
      invariant every done in 0..at { @is_found(batch[done].key, found[done]) }

      found[at] = @find_block(phone.key, counts[at])
      if found[at] is some(entry) {
        entry.header.prefetch(@body(entry), phone.key - entry.first_key)
      }
    }

    for at, phone in batch {
      invariant every done in 0..start + at { carriers[done] == @answer(numbers[done].key) }

      carriers[start + at] =
        found[at].map(entry => @carrier_in_block(phone.key, entry, is_prefetched: true))
    }
  }
}
