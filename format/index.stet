// Finds a key's place among rising keys, with a few reads of memory that can stay in the cache.
//
// Keys come in clusters that are far apart, so the first step picks a node by the key's logarithm.
// A node cuts the range that its own keys span into equal slots, with a few keys in each. Sixteen
// bits of each of those are then compared at once. A slot with too many keys has its own node.

part spec/index
part proofs/index

import masks
import ./bits { Natural }
import ./rising { are_in_order, are_rising, is_set, rank_of }

const keys_per_root_node = 64
const keys_per_slot = 3
const row_size = 16

type Shift = u8 where it < 64

// Cuts the values from `low` to `low + span` into cells of 2^shift.
type Scale { low: Natural, span: Natural, shift: Shift, tag_shift: Shift }
  claim @tag_shift == max(@shift - 16, 0)

fn Scale.new(low: Natural, high: Natural, max_cell: Int) -> Scale {
  claim result.low == low and result.span == high - low

  var shift = 0
  while (high - low) >> shift > max_cell { shift += 1 }
  Scale { low, span: high - low, shift: u8(shift), tag_shift: u8(max(shift - 16, 0)) }
}

// A value that's out of range counts as the nearest one that's in it.
inline fn Scale.distance(self, value: Natural) -> Natural { min(max(value - @low, 0), @span) }

inline fn Scale.cell(self, value: Natural) -> Natural { @distance(value) >> @shift }

// Says where a value is within its cell. Values that are very close may have the same tag.
inline fn Scale.tag(self, value: Natural) -> u16 { u16.wrap(@distance(value) >> @tag_shift) }

// Rises with the key, at about the rate of its logarithm, as the bits of a float would.
inline fn magnitude(key: Natural) -> Natural {
  zeros = (u64(key) | 1).leading_zeros()
  ((64 - zeros) << 23) + Int((u64(key) <<% zeros) >> 40)
}

// It's for the keys from `start` up to `end`.
type Node { scale: Scale, first_slot: Size, start: ProofOnly<Int>, end: ProofOnly<Int> }

// A slot's low byte is how many keys it has, and the rest is how many come before it. If the low
// byte is this instead, the rest is the place of the slot's own node.
const crowded = 0xff

// The first nodes are the root's, one for each of its cells.
type Tree {
  root: Scale,
  nodes: List<Node>,
  slots: List<Size>,
  tags: List<u16>,
  keys: ProofOnly<List<Int>>,
}

pub type Index { tree: Tree }
  claim @tree.is_complete()

pub spec fn Index.keys(self) -> [Int] { @tree.keys }

pub fn Index.new(keys: [Int]) -> Index {
  require every at in 0..keys.size { keys[at] > (keys.get(at - 1) else -1) }
  claim result.keys() == keys

  prove are_rising(keys)
  (low, high) = (magnitude(keys.first() else 0), magnitude(keys.last() else 0))
  root = Scale(low, high, max_cell: keys.size / keys_per_root_node)
  unset = Node { scale: root, first_slot: 0, start: proof_only(0), end: proof_only(0) }
  var tree = Tree {
    root,
    nodes: List.filled(root.cell(high) + 1, unset),
    slots: [],
    tags: List.filled(keys.size + row_size, u16(0)),
    keys: proof_only(keys),
  }

  tree.slots.reserve(keys.size / keys_per_slot + tree.nodes.size)
  spec cells = root_cells(root, keys)
  proof root_cells_rise(root, keys)
  var start = 0
  for cell in 0..tree.nodes.size {
    invariant start == rank_of(cells, cell)
    invariant every at in 0..cell { tree.nodes[at].spans(0, cells, at) }
    invariant every at, node in tree.nodes {
      if at < cell or at >= root.cell_count() { tree.has_node(node, 0, 0, start) }
    }

    end = start + keys[start..].partition_point(key => root.cell(magnitude(key)) <= cell)
    prove end == rank_of(cells, cell + 1)
    spec earlier = tree
    node = tree.add_slots(keys[start..end], before: start)
    spec grown = tree
    tree.nodes[cell] = node
    proof nodes_are_kept(earlier, tree, 0, 0, start)
    proof nodes_are_kept(grown, tree, 0, start, end)
    start = end
  }

  Index { tree }
}

// Returns a node for these keys, which have `before` others before them.
// allow(may-not-terminate): a crowded slot is cut into at least three, so the span keeps shrinking.
fn Tree.add_slots(edit self, keys: [Int], before: Int) -> Node {
  proved require @has_room() and 0 <= before <= @keys.size - keys.size
  proved require keys == @keys[before..before + keys.size]
  claim @extends(old self, before, before + keys.size)
  claim result.start == before and result.end == before + keys.size
  claim @has_node(result, old @slots.size, before, before + keys.size)
  claim every at in old @nodes.size..@nodes.size {
    @has_node(@nodes[at], old @slots.size, before, before + keys.size)
  }

  high = keys.last() else 0
  scale = Scale(keys.first() else 0, high, max_cell: keys.size / keys_per_slot)
  first_slot = @slots.size
  @slots.grow_by(scale.cell(high) + 1, 0)
  spec cells = cells_of(scale, keys)
  spec slots_end = first_slot + scale.cell_count()
  proof cells_rise(scale, keys)
  for at, key in keys {
    invariant @slots.size == slots_end and @nodes.size == old @nodes.size
    invariant every cell in 0..scale.cell_count() {
      @slots[first_slot + cell] == min(at, rank_of(cells, cell + 1)) - min(at, rank_of(cells, cell))
    }

    @slots[first_slot + scale.cell(key)] += 1
    @tags[before + at] = scale.tag(key)
  }

  var start = 0
  for cell in 0..scale.cell(high) + 1 {
    invariant start == rank_of(cells, cell)
    invariant every later in cell..scale.cell_count() {
      @slots[first_slot + later] == rank_of(cells, later + 1) - rank_of(cells, later)
    }

    invariant every i in start..keys.size { @tags[before + i] == scale.tag(keys[i]) }
    invariant every done in 0..cell {
      @has_slot(
        @slots[first_slot + done],
        first_slot,
        scale,
        before + rank_of(cells, done),
        before + rank_of(cells, done + 1),
      )
    }

    invariant every at in old @nodes.size..@nodes.size {
      @has_node(@nodes[at], slots_end, before, before + start)
    }

    spec earlier = self
    slot = first_slot + cell
    count = @slots[slot]
    if count <= row_size {
      @slots[slot] = ((before + start) << 8) | count
    } else {
      node = @add_slots(keys[start..start + count], before + start)
      spec grown = self
      @slots[slot] = (@nodes.size << 8) | crowded
      @nodes.push(node)
      proof nodes_are_kept(grown, self, slots_end, before + start, before + start + count)
    }

    proof nodes_are_kept(earlier, self, slots_end, before, before + start)
    prove @has_slot(@slots[slot], first_slot, scale, before + start, before + start + count)

    start += count
  }

  Node { scale, first_slot, start: proof_only(before), end: proof_only(before + keys.size) }
}

// Returns how many keys are at or below this one. Rarely, it also counts some of the next 16.
// `near` is told an estimate first, which is usually a few too low.
pub inline fn Index.count_through(self, key: Natural, near: fn(Size)) -> Size {
  claim result <= @keys().size
  claim every at in result..@keys().size { @keys()[at] > key }
  claim every at in 0..result - row_size { @keys()[at] <= key }

  var place = @tree.root.cell(magnitude(key))
  proof root_cell_surrounds(@tree, key)
  loop {
    decreases max(@tree.slots.size - @tree.nodes[place].first_slot, 0)

    node = @tree.nodes[place]
    proof slot_surrounds(@tree, node, key)
    slot = @tree.slots[node.first_slot + node.scale.cell(key)]
    place = slot >> 8
    if slot & 0xff != crowded {
      near(place)
      (row, tag) = (@tree.tags[place..place + row_size], node.scale.tag(key))
      passed = u64(masks.bitmask_x16(lane => row[lane] <= tag))
      proof passed_lanes_are_counted(passed, slot & 0xff)
      return place + (passed & ((u64(1) << (slot & 31)) - 1)).count_ones()
    }
  }
}
