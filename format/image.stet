// The bytes of a whole table (layout.stet), and lookups in them.

import ./bits { Sound }
import ./index { Index }
import ./layout { Entry, Layout }
import ./listing { Carrier }
import ./palette { Code }
import ../number { Key, Number }

const batch_size = 64

// A core takes this many numbers at a time.
const share_size = 128

// Only writer.stet and opening.stet make one, so its bytes are sound.
pub type Image { pub readonly bytes: List<u8>, pub readonly layout: Layout, search: Index }
  claim @layout.fits_in(@bytes.size)

internal fn Image.new(take bytes: List<u8>, layout: Layout, take search: Index) -> Image {
  proved require layout.fits_in(bytes.size)

  Image { bytes, layout, search }
}

pub inline fn Image.block_count(self) -> Size { @layout.block_count }

pub inline fn Image.first_key(self, index: Size) -> Int { @layout.first_key(@bytes, index) }

pub inline fn Image.entry(self, index: Size) -> Entry { @layout.entry(@bytes, index) }

// Every entry, and every carrier of the palette, can be read without leaving the image's bytes.
pub proof fn entries_fit(image: Image, index: Size, code: Code) {
  claim if index < image.block_count() { image.entry(index) returns _ }
  claim if index < image.block_count() { image.first_key(index) returns _ }
  claim if code < image.layout.palette_size { layout.carrier(image.bytes, code) returns _ }
}

pub inline fn Image.body(self, entry: Entry) -> Sound {
  Sound { image: @bytes, start: @layout.bodies_start + entry.start }
}

// Returns how many bytes the bodies of the first `count` blocks take.
pub fn Image.bodies_size(self, count: Size) -> Size {
  if count < @block_count() { @entry(count).start } else { @layout.bodies_size(@bytes) }
}

pub fn Image.carriers(self) -> List<Carrier> { @layout.carriers(@bytes) }

pub fn Image.newest_move(self) -> u64 { layout.newest_move(@bytes) }

// Returns how many blocks start below this key.
pub fn Image.count_below(self, key: Int) -> Int {
  var count = @search.count_through(key, _ => {})
  while count > 0 and @first_key(count - 1) >= key { count -= 1 }
  count
}

// Whether the key is in the range of one of the image's blocks.
pub spec fn Image.covers(self, key: Int) -> Bool {
  any index in 0..@block_count() { @block_covers(index, key) }
}

spec fn Image.block_covers(self, index: Int, key: Int) -> Bool {
  @entry(index).first_key <= key < @entry(index).first_key + @entry(index).header.size
}

// A lookup has three stages. Each starts to load the memory that the next will read.

// Starts to load the last of the first `count` entries, and this many bytes after it.
inline fn Image.prefetch_entries(self, count: Size, reach: Int) {
  @bytes.prefetch(@layout.entry_start(count) - @layout.entry_size)
  @bytes.prefetch(@layout.entry_start(count) + reach)
}

// Returns the entry of the block that has this key, which is one of the first `count`.
inline fn Image.find_block(self, key: Key, count: Size) -> Entry? {
  require count <= @block_count()
  claim if result is not none { @covers(key) }

  if count == 0 { return none }
  entry = @entry(count - 1)
  if 0 <= key - entry.first_key < entry.header.size { return entry }
  if key >= entry.first_key { return none }
  @find_earlier_block(key, count - 1)
}

fn Image.find_earlier_block(self, key: Key, count: Size) -> Entry? {
  require count <= @block_count()
  claim if result is not none { @covers(key) }

  for index in reverse 0..count {
    entry = @entry(index)
    if key >= entry.first_key {
      return if key - entry.first_key < entry.header.size { entry } else { none }
    }
  }

  none
}

inline fn Image.carrier_in_block(self, key: Key, entry: Entry, is_prefetched: Bool) -> Carrier {
  layout.carrier(@bytes, entry.header.code_at(@body(entry), key - entry.first_key, is_prefetched))
}

// Returns none if the key isn't in any block.
pub simd fn Image.carrier_of(self, key: Key) -> Carrier? {
  claim if result is not none { @covers(key) }

  count = @search.count_through(key, estimate => @prefetch_entries(estimate, reach: 44))
  @carrier_in_block(key, try @find_block(key, count), is_prefetched: false)
}

pub fn Image.carriers_of(self, numbers: [Number]) -> List<Carrier?> {
  var carriers = List<Carrier?>.filled(numbers.size, none)
  if numbers.size < 2 * share_size {
    @fill_carriers(numbers, edit carriers)
  } else {
    carriers.parallel_chunks(share_size, (start, edit share) => {
      @fill_carriers(numbers[start..start + share.size], edit share)
    })
  }

  carriers
}

// Takes a batch of numbers through each stage together, so that their waits for memory overlap.
simd fn Image.fill_carriers(self, numbers: [Number], edit carriers: [Carrier?]) {
  require carriers.size == numbers.size

  var counts: [Size; batch_size] = [0; batch_size], found: [Entry?; batch_size] = [none; batch_size]
  for start in 0..numbers.size by batch_size {
    batch = numbers[start..].first_items(batch_size)
    for at, phone in batch {
      counts[at] = @search.count_through(phone.key, _ => {})
      @prefetch_entries(counts[at], reach: 0)
    }

    for at, phone in batch {
      found[at] = @find_block(phone.key, counts[at])
      if found[at] is some(entry) {
        entry.header.prefetch(@body(entry), phone.key - entry.first_key)
      }
    }

    for at, phone in batch {
      carriers[start + at] =
        found[at].map(entry => @carrier_in_block(phone.key, entry, is_prefetched: true))
    }
  }
}
