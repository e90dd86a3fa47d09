// What a block says about its numbers, whatever form it's in. Only claims use this.

import ./rising { is_set, rank_of }

// The number at offsets[i] from the block's start has ids[i], and every other has `default`. An id
// is a carrier or its code.
pub spec data Contents {
  size: Int = 1,
  default: u16 = 0,
  offsets: List<Int> = [],
  ids: List<u16> = [],
}

pub spec fn Contents.is_valid(self) -> Bool {
  @size > 0 and is_set(@offsets, @size) and @ids.size == @offsets.size
}

pub spec fn Contents.id_at(self, offset: Int) -> u16 {
  rank = rank_of(@offsets, offset)
  if @offsets.get(rank) == offset { @ids.get(rank) else @default } else { @default }
}
