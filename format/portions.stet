// Cuts a table's blocks into portions, which can be worked on by separate cores.

pub const blocks_per_portion = 1024

// The blocks from `start` up to `end`, by their places in the table.
pub data Portion { start: Size, end: Size }

// Returns how many blocks the first `count` portions have.
pub spec fn end_of(portions: [Portion], count: Int) -> Int {
  if portions.get(count - 1) is some(portion) { portion.end } else { 0 }
}

// Whether the portions follow each other, and have each of this many blocks.
pub spec fn cover(portions: [Portion], block_count: Int) -> Bool {
  end_of(portions, portions.size) == block_count and every at, portion in portions {
    end_of(portions, at) == portion.start <= portion.end <= block_count
  }
}

pub fn portions_of(block_count: Size) -> List<Portion> {
  claim cover(result, block_count)

  List.filled_by(block_count.ceil_div(blocks_per_portion), at => {
    Portion { start: at * blocks_per_portion, end: min((at + 1) * blocks_per_portion, block_count) }
  })
}
