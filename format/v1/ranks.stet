// The ranks that start version 1's lists and bitmaps. Each is as wide as the count of offsets.

import ../bits

// Appends how many of the rising offsets are below 0, below `step`, below twice that and so on.
pub fn write(edit out: List<u8>, offsets: [Int], count: Int, step: Int) {
  var rank = 0
  bits.put_fields(edit out, count, offsets.size.bit_width(), index => {
    while rank < offsets.size and offsets[rank] < index * step { rank += 1 }
    rank
  })
}
