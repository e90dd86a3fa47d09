// What the index's nodes and slots say about its keys.

part of index

spec fn Scale.cell_count(self) -> Int { (@span >> @shift) + 1 }

spec fn cells_of(scale: Scale, keys: [Int]) -> [Int] {
  claim result.size == keys.size

  keys.map(key => Natural.of(key).map(value => Int(scale.cell(value))) else 0)
}

spec fn root_cells(root: Scale, keys: [Int]) -> [Int] {
  claim result.size == keys.size

  keys.map(key => Natural.of(key).map(value => Int(root.cell(magnitude(value)))) else 0)
}

spec fn Node.spans(self, before: Int, cells: [Int], cell: Int) -> Bool {
  @start == before + rank_of(cells, cell) and @end == before + rank_of(cells, cell + 1)
}

spec fn Tree.has_room(self) -> Bool {
  are_rising(@keys) and @tags.size == @keys.size + row_size and @nodes.size >= @root.cell_count()
}

// Whether a slot is right for the keys from `start` up to `end`. Its node's slots begin at
// `first_slot`, and a child's begin later, which is why a search ends.
spec fn Tree.has_slot(
  self,
  slot: Size,
  first_slot: Int,
  scale: Scale,
  start: Int,
  end: Int,
) -> Bool {
  place = slot >> 8
  if slot & 0xff == crowded {
    @root.cell_count() <= place < @nodes.size
      and @nodes[place].first_slot > first_slot
      and @nodes[place].start == start
      and @nodes[place].end == end
  } else {
    place == start
      and end == start + (slot & 0xff)
      and end <= min(start + row_size, min(@keys.size, @tags.size))
      and every at in start..end { @keys[at] >= 0 and @tags[at] == scale.tag(@keys[at]) }
  }
}

spec fn Tree.has_slots(self, node: Node) -> Bool {
  opaque

  if not (0 <= node.start <= node.end <= @keys.size) { return false }
  cells = cells_of(node.scale, @keys[node.start..node.end])
  node.first_slot + node.scale.cell_count() <= @slots.size
    and every cell in 0..node.scale.cell_count() {
      @has_slot(
        @slots[node.first_slot + cell],
        node.first_slot,
        node.scale,
        node.start + rank_of(cells, cell),
        node.start + rank_of(cells, cell + 1),
      )
    }
}

spec fn Tree.is_complete(self) -> Bool {
  @has_room()
    and (every node in @nodes { @has_slots(node) })
    and every cell in 0..@root.cell_count() {
      @nodes[cell].spans(0, root_cells(@root, @keys), cell)
    }
}
