// Reads an image's answers in the order of their keys, a stretch of numbers at a time. So its work
// goes by the blocks and their exceptions, and not by how many numbers they span.

import ./image { Image }
import ./layout
import ./listing { Carrier, Listing }

// The keys from the one that was asked for up to `end` all have this answer. So may the next.
pub data Stretch { carrier: Carrier?, end: Int }

// It's in the block, or the gap between blocks, that has the keys from `start` up to `end`. In a
// block, `listing` holds its codes, and the first `passed` of its exceptions are behind the reader.
pub type Reader {
  image: read Image,
  start: Int = 0,
  end: Int = 0,
  is_in_block: Bool = false,
  listing: Listing = Listing {},
  passed: Size = 0,
}

pub fn Reader.new(image: Image) -> Reader { Reader { image } }

// Each key has to be at or after the last one that was asked for.
pub inline fn Reader.stretch_at(edit self, key: Int) -> Stretch {
  if key >= @end { @enter(key) }
  if not @is_in_block { return Stretch { carrier: none, end: @end } }

  (offsets, offset) = (@listing.offsets[..], key - @start)
  while @passed < offsets.size and offsets[@passed] < offset { @passed += 1 }

  next = offsets.get(@passed) else @listing.size
  (code, end) = if next == offset {
    (@listing.carriers[@passed], key + 1)
  } else {
    (@listing.default, @start + next)
  }

  Stretch { carrier: layout.carrier(@image.bytes, code), end }
}

fn Reader.enter(edit self, key: Int) {
  count = @image.count_below(key + 1)
  @passed = 0
  if count > 0 {
    entry = @image.entry(count - 1)
    if key - entry.first_key < entry.header.size {
      entry.header.unpack(@image.body(entry), edit @listing)
      (@start, @end, @is_in_block) = (entry.first_key, entry.first_key + entry.header.size, true)
      return
    }
  }

  end = if count < @image.block_count() { @image.first_key(count) } else { Int.max_value() }
  (@start, @end, @is_in_block) = (key, end, false)
}
