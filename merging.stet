// Hands one carrier's numbers to another. Changing the palette isn't enough, since that can change
// the order and the width of the codes, and any block's commonest carrier. So each block is written
// again.

import ./format/image { Image }
import ./format/listing { Carrier }
import ./format/palette { Palette, Seen }
import ./format/writer

internal fn merge(base: Image, old_carrier: Carrier, new_carrier: Carrier) -> Image {
  before = base.carriers()
  if old_carrier == new_carrier or not before.has(old_carrier) { return base }

  after = before.map(carrier => if carrier == old_carrier { new_carrier } else { carrier })
  var named = Seen()
  named.add_all(after)
  writer.recoded(base, after, Palette(named.list()))
}
