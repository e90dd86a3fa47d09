// Why the index's nodes and slots are right, and why a search can rely on them.

part of index

// Whether each of a node's slots is right, none is before `first_slot`, and its keys are among
// those from `start` up to `end`.
spec fn Tree.has_node(self, node: Node, first_slot: Int, start: Int, end: Int) -> Bool {
  first_slot <= node.first_slot and start <= node.start and node.end <= end and @has_slots(node)
}

// Whether all that's changed is that nodes and slots were added, and the tags of these keys.
spec fn Tree.extends(self, earlier: Tree, start: Int, end: Int) -> Bool {
  @root == earlier.root
    and @keys == earlier.keys
    and @nodes.size >= earlier.nodes.size
    and (every at, node in earlier.nodes { @nodes[at] == node })
    and @slots.size >= earlier.slots.size
    and (every at, slot in earlier.slots { @slots[at] == slot })
    and @tags.size == earlier.tags.size
    and every at, tag in earlier.tags { start <= at < end or @tags[at] == tag }
}

// Whether the tags of these keys, and all but the root's nodes, are as they were.
spec fn Tree.keeps(self, earlier: Tree, start: Int, end: Int) -> Bool {
  @root == earlier.root
    and @keys == earlier.keys
    and @nodes.size >= earlier.nodes.size
    and (every at, node in earlier.nodes { at < @root.cell_count() or @nodes[at] == node })
    and @tags.size == earlier.tags.size
    and every at, tag in earlier.tags {
      if start <= at < end { @tags[at] == tag }
    }
}

proof fn nodes_are_kept(earlier: Tree, later: Tree, first_slot: Int, start: Int, end: Int) {
  require later.keeps(earlier, start, end), later.slots.size >= earlier.slots.size
  require every at, slot in earlier.slots { at < first_slot or later.slots[at] == slot }
  claim every node: Node {
    if earlier.has_node(node, first_slot, start, end) { later.has_slots(node) }
  }
}

proof fn magnitude_rises(low: Natural, high: Natural) {
  require low <= high
  claim magnitude(low) <= magnitude(high) by bits
}

proof fn scale_rises(scale: Scale, low: Natural, high: Natural) {
  require low <= high
  claim scale.cell(low) <= scale.cell(high) < scale.cell_count()
  claim if scale.cell(low) == scale.cell(high) { scale.tag(low) <= scale.tag(high) }

  shifts_keep_order(scale.distance(low), scale.distance(high), scale.shift)
}

proof fn shifts_keep_order(low: Natural, high: Natural, shift: Shift) {
  require low <= high
  claim low >> shift <= high >> shift by bits
  claim if low >> shift == high >> shift {
    u16.wrap(low >> max(shift - 16, 0)) <= u16.wrap(high >> max(shift - 16, 0))
  } by bits
}

proof fn cells_rise(scale: Scale, keys: List<Int>) {
  require is_set(keys, 1 << 63)
  claim every at, key in keys { cells_of(scale, keys)[at] == scale.cell(key) }
  claim are_in_order(cells_of(scale, keys))
}

proof fn root_cells_rise(root: Scale, keys: List<Int>) {
  require is_set(keys, 1 << 63)
  claim every at, key in keys { root_cells(root, keys)[at] == root.cell(magnitude(key)) }
  claim are_in_order(root_cells(root, keys))

  prove every j in 0..keys.size {
    every i in 0..j {
      root.cell(magnitude(keys[i])) <= root.cell(magnitude(keys[j]))
    }
  } by {
    magnitude_rises(keys[i], keys[j])
  }
}

// Whether the keys before `start` are at or below this one, and those from `end` on are above it.
spec fn surround(keys: [Int], start: Int, end: Int, key: Int) -> Bool {
  0 <= start <= end <= keys.size
    and (every at in 0..start { keys[at] <= key })
    and every at in end..keys.size { keys[at] > key }
}

proof fn root_cell_surrounds(tree: Tree, key: Natural) {
  require tree.is_complete()

  spec cell = tree.root.cell(magnitude(key))
  claim cell < tree.nodes.size
    and surround(tree.keys, tree.nodes[cell].start, tree.nodes[cell].end, key)

  prove every at, other in tree.keys {
    if other <= key {
      root_cells(tree.root, tree.keys)[at] <= cell
    } else {
      root_cells(tree.root, tree.keys)[at] >= cell
    }
  } by {
    magnitude_rises(min(other, key), max(other, key))
    scale_rises(tree.root, magnitude(min(other, key)), magnitude(max(other, key)))
  }
}

proof fn slot_surrounds(tree: Tree, node: Node, key: Natural) {
  require tree.has_room(), tree.has_slots(node), surround(tree.keys, node.start, node.end, key)

  spec cells = cells_of(node.scale, tree.keys[node.start..node.end])
  spec cell = node.scale.cell(key)
  spec start = node.start + rank_of(cells, cell)
  spec end = node.start + rank_of(cells, cell + 1)
  claim node.first_slot + cell < tree.slots.size
    and tree.has_slot(tree.slots[node.first_slot + cell], node.first_slot, node.scale, start, end)
  claim surround(tree.keys, start, end, key)
  claim every at in start..end {
    if tree.keys[at] <= key { node.scale.tag(tree.keys[at]) <= node.scale.tag(key) }
  }

  prove every at in node.start..node.end {
    if tree.keys[at] <= key {
      cells[at - node.start] <= cell
        and (cells[at - node.start] < cell or node.scale.tag(tree.keys[at]) <= node.scale.tag(key))
    } else {
      cells[at - node.start] >= cell
    }
  } by {
    scale_rises(node.scale, min(tree.keys[at], key), max(tree.keys[at], key))
  }
}

// The count stops at a lane that didn't pass, or after one.
proof fn passed_lanes_are_counted(passed: u64, size: Int) {
  require 0 <= size <= row_size

  spec count = (passed & ((u64(1) << size) - 1)).count_ones()
  claim count <= size by bits
  claim count == size or any lane in 0..16 { lane <= count and (passed >> lane) & 1 == 0 } by bits
}
