// The bytes of a whole table (layout.stet), and lookups in them.

import ./index { Index }
import ./layout { Entry, Layout }
import ./listing { Carrier }
import ../number { Number }

const batch_size = 32

// Only writer.stet and opening.stet make one, so its bytes are sound.
pub type Image { pub readonly bytes: List<u8>, pub readonly layout: Layout, search: Index }

internal fn Image.new(take bytes: List<u8>, layout: Layout, take search: Index) -> Image {
  Image { bytes, layout, search }
}

pub inline fn Image.block_count(self) -> Size { @layout.block_count }

pub inline fn Image.first_key(self, index: Int) -> Int { @layout.first_key(@bytes, index) }

pub inline fn Image.entry(self, index: Int) -> Entry { @layout.entry(@bytes, index) }

pub inline fn Image.body(self, entry: Entry) -> [u8] { @layout.body(@bytes, entry) }

pub fn Image.carriers(self) -> List<Carrier> { @layout.carriers(@bytes) }

pub fn Image.newest_move(self) -> u64 { layout.newest_move(@bytes) }

// Returns how many blocks start below this key.
pub fn Image.count_below(self, key: Int) -> Int {
  var count = @search.count_through(key)
  while count > 0 and @first_key(count - 1) >= key { count -= 1 }
  count
}

// Whether the key is in the range of one of the image's blocks.
pub spec fn Image.covers(self, key: Int) -> Bool {
  any index in 0..@block_count() { @block_covers(index, key) }
}

spec fn Image.block_covers(self, index: Int, key: Int) -> Bool {
  @entry(index).first_key <= key < @entry(index).first_key + @entry(index).header.size
}

// A lookup has three stages. Each starts to load the memory that the next will read.

// Returns how many blocks start at or before this key, or a few more.
inline fn Image.count_candidates(self, key: Int) -> Int {
  count = @search.count_through(key)
  @bytes.prefetch(@layout.entry_start(count - 1))
  count
}

// Returns the entry of the block that has this key, which is one of the first `count`.
inline fn Image.find_block(self, key: Int, count: Int) -> Entry? {
  require count <= @block_count()
  tested claim if result is not none { @covers(key) }

  for index in reverse 0..count {
    entry = @entry(index)
    offset = key - entry.first_key
    if offset < 0 { continue }
    if offset >= entry.header.size { return none }
    entry.header.prefetch(@body(entry), offset)
    return entry
  }

  none
}

inline fn Image.carrier_in_block(self, key: Int, entry: Entry) -> Carrier {
  layout.carrier(@bytes, entry.header.code_at(@body(entry), key - entry.first_key))
}

// Returns none if the key isn't in any block.
pub simd fn Image.carrier_of(self, key: Int) -> Carrier? {
  tested claim if result is not none { @covers(key) }

  @carrier_in_block(key, try @find_block(key, @count_candidates(key)))
}

// Takes a batch of numbers through each stage together, so that their waits for memory overlap.
pub simd fn Image.carriers_of(self, numbers: [Number]) -> List<Carrier?> {
  var carriers = List<Carrier?>(), counts = [0; batch_size]
  var found: [Entry?; batch_size] = [none; batch_size]
  carriers.reserve(numbers.size)
  for batch in numbers.chunks(batch_size) {
    for at, phone in batch { counts[at] = @count_candidates(phone.key) }
    for at, phone in batch { found[at] = @find_block(phone.key, counts[at]) }
    for at, phone in batch {
      carriers.push(found[at].map(entry => @carrier_in_block(phone.key, entry)))
    }
  }

  carriers
}
