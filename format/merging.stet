// Hands one carrier's numbers to another. Changing the palette isn't enough, since that can change
// the order and the width of the codes, and any block's commonest carrier. So each block is written
// again.

part proofs/merging

import ./image { Image }
import ./listing { Carrier }
import ./palette { Palette, Seen }
import ./recoding
import ./stored { are_alike }
import ../input { Assignment, Move }
import ../rules { is_built }

pub fn merge(base: Image, old_carrier: Carrier, new_carrier: Carrier) -> Image {
  claim rules.is_merge(result, base, old_carrier, new_carrier)
  claim if old_carrier == new_carrier { result.bytes == base.bytes }
  claim if is_built(base) and every key: Int { base.answer(key) != old_carrier } {
    result.bytes == base.bytes
  } by {
    carrier_is_answered(base, old_carrier)
  }

  claim if is_built(base) { is_built(result) }

  before = base.carriers()
  if old_carrier == new_carrier or not before.has(old_carrier) { return base }

  after = before.map(carrier => if carrier == old_carrier { new_carrier } else { carrier })
  var named = Seen()
  named.add_all(after)
  merged = recoding.recoded(base, after, Palette(named.list()))
  proof recoding_is_a_merge(merged, base, after, old_carrier, new_carrier)
  proof if is_built(base) { recoding_stays_built(merged, base, after) }
  merged
}
