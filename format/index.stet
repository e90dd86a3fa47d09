// Finds a key's place among rising keys, with a few reads of memory that can stay in the cache.
//
// Keys come in clusters that are far apart, so the first step picks a node by the key's logarithm.
// A node cuts the range that its own keys span into equal slots, with a few keys in each. Sixteen
// bits of each of those are then compared at once. A slot with too many keys has its own node.

import masks
import ./bits { Natural }

const keys_per_root_node = 64
const keys_per_slot = 3
const row_size = 16

type Shift = u8 where it < 64

// Cuts the values from `low` to `low + span` into cells of 2^shift.
type Scale { low: Natural, span: Natural, shift: Shift, tag_shift: Shift }

fn Scale.new(low: Natural, high: Natural, max_cell: Int) -> Scale {
  var shift = 0
  while (high - low) >> shift > max_cell { shift += 1 }
  Scale { low, span: high - low, shift: u8(shift), tag_shift: u8(max(shift - 16, 0)) }
}

// A value that's out of range counts as the nearest one that's in it.
inline fn Scale.distance(self, value: Natural) -> Natural { min(max(value - @low, 0), @span) }

inline fn Scale.cell(self, value: Natural) -> Natural { @distance(value) >> @shift }

// Says where a value is within its cell. Values that are very close may have the same tag.
inline fn Scale.tag(self, value: Natural) -> u16 { u16.wrap(@distance(value) >> @tag_shift) }

// Rises with the key, at about the rate of its logarithm.
inline fn magnitude(key: Natural) -> Natural { Int(F32(key).bits()) }

type Node { scale: Scale, first_slot: Size }

// A slot's low byte is how many keys it has, and the rest is how many come before it. If the low
// byte is this instead, the rest is the place of the slot's own node.
const crowded = 0xff

pub type Index { root: Scale, nodes: List<Node>, slots: List<Size>, tags: List<u16> }

// The keys have to be rising, and not negative.
pub fn Index.new(keys: [Int]) -> Index {
  (low, high) = (magnitude(keys.first() else 0), magnitude(keys.last() else 0))
  root = Scale(low, high, max_cell: keys.size / keys_per_root_node)
  var index = Index {
    root,
    nodes: List.filled(root.cell(high) + 1, Node { scale: root, first_slot: 0 }),
    slots: [],
    tags: List.filled(keys.size + row_size, u16(0)),
  }

  index.slots.reserve(keys.size / keys_per_slot + index.nodes.size)
  var start = 0
  for cell in 0..index.nodes.size {
    end = start + keys[start..].partition_point(key => root.cell(magnitude(key)) <= cell)
    node = index.add_slots(keys[start..end], before: start)
    index.nodes[cell] = node
    start = end
  }

  index
}

// Returns a node for these keys, which have `before` others before them.
// allow(may-not-terminate): a crowded slot is cut into at least three, so the span keeps shrinking.
fn Index.add_slots(edit self, keys: [Int], before: Int) -> Node {
  high = keys.last() else 0
  scale = Scale(keys.first() else 0, high, max_cell: keys.size / keys_per_slot)
  first_slot = @slots.size
  @slots.grow_by(scale.cell(high) + 1, 0)
  for at, key in keys {
    @slots[first_slot + scale.cell(key)] += 1
    @tags[before + at] = scale.tag(key)
  }

  var start = 0
  for slot in first_slot..=first_slot + scale.cell(high) {
    count = @slots[slot]
    if count <= row_size {
      @slots[slot] = ((before + start) << 8) | count
    } else {
      node = @add_slots(keys[start..start + count], before + start)
      @slots[slot] = (@nodes.size << 8) | crowded
      @nodes.push(node)
    }

    start += count
  }

  Node { scale, first_slot }
}

// Returns how many keys are at or below this one. Rarely, it also counts some of the next 16.
// `near` is told an estimate first, which is usually a few too low.
pub inline fn Index.count_through(self, key: Natural, near: fn(Size)) -> Size {
  var place = @root.cell(magnitude(key))
  loop {
    node = @nodes[place]
    slot = @slots[node.first_slot + node.scale.cell(key)]
    place = slot >> 8
    if slot & 0xff != crowded {
      near(place)
      (row, tag) = (@tags[place..place + row_size], node.scale.tag(key))
      passed = u64(masks.bitmask_x16(lane => row[lane] <= tag))
      return place + (passed & ((u64(1) << (slot & 31)) - 1)).count_ones()
    }
  }
}
