// Reads an image's answers in the order of their keys, a stretch of numbers at a time. So its work
// goes by the blocks and their exceptions, and not by how many numbers they span.

import ./image { Image }
import ./layout
import ./listing { Carrier, Listing }
import ./stored

// The keys from the one that was asked for up to `end` all have this answer. So may the next.
pub data Stretch { carrier: Carrier?, end: Int }

// It's in the block, or the gap between blocks, that has the keys from `start` up to `end`. In a
// block, `listing` has it unpacked, and the first `passed` of its exceptions are behind the reader.
pub type Reader {
  pub readonly image: read Image,
  pub readonly last_key: ProofOnly<Int> = proof_only(0),
  start: Int = 0,
  end: Int = 0,
  is_in_block: Bool = false,
  listing: Listing = Listing {},
  passed: Size = 0,
}
  claim 0 <= @start <= @last_key
  claim if @is_in_block {
    @end == @start + @listing.size
      and is_listing_of(@listing, @image, @start)
      and @passed <= @listing.offsets.size
      and every offset in @listing.offsets[..@passed] { @start + offset < @last_key }
  } else {
    every key in @start..@end { @image.answer(key) is none }
  }

spec fn is_listing_of(listing: Listing, image: Image, first_key: Int) -> Bool {
  listing.contents().is_valid()
    and listing.contents().is_below(image.palette.size)
    and every key in first_key..first_key + listing.size {
      image.answer(key) == image.palette.get(listing.contents().id_at(key - first_key))
    }
}

pub fn Reader.new(image: Image) -> Reader {
  claim identical(result.image, image) and result.last_key == 0

  Reader { image }
}

internal inline fn Reader.stretch_at(edit self, key: Int) -> Stretch {
  proved require @last_key <= key < Int.max_value()
  claim identical(@image, old @image) and @last_key == key
  claim result.end > key
    and every other in key..result.end { @image.answer(other) == result.carrier }

  if key >= @end { @enter(key) }
  @last_key = proof_only(key)
  if not @is_in_block { return Stretch { carrier: none, end: @end } }

  (offsets, offset) = (@listing.offsets[..], key - @start)
  while @passed < offsets.size and offsets[@passed] < offset { @passed += 1 }

  next = offsets.get(@passed) else @listing.size
  (code, end) = if next == offset {
    (@listing.ids[@passed], key + 1)
  } else {
    (@listing.default, @start + next)
  }

  Stretch { carrier: layout.carrier(@image.bytes, code), end }
}

fn Reader.enter(edit self, key: Int) {
  proved require 0 <= key < Int.max_value()
  claim identical(@image, old @image) and @last_key == key and key < @end

  count = @image.count_below(key + 1)
  (@last_key, @passed) = (proof_only(key), 0)
  if count > 0 {
    proof @image.body_is_sound(count - 1)
    entry = @image.entry(count - 1)
    if key - entry.first_key < entry.header.size {
      entry.header.unpack(@image.body(entry), edit @listing)
      (@start, @end, @is_in_block) = (entry.first_key, entry.first_key + entry.header.size, true)
      prove every other in @start..@end {
        stored.block_of(@image.blocks, other) == @image.blocks[count - 1]
      } by {
        stored.block_is_found(@image.blocks, count - 1, other)
      }

      return
    }
  }

  proof @image.keys_are_read()
  end = if count < @image.block_count() { @image.first_key(count) } else { Int.max_value() }
  (@start, @end, @is_in_block) = (key, end, false)
}
