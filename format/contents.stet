// What a block says about its numbers, whatever form it's in. Only claims use this.

import ./rising { is_set, rank_of }

// The number at offsets[i] from the block's start has ids[i], and every other has `default`. An id
// is a carrier or its code.
pub spec data Contents {
  size: Int = 1,
  default: Int = 0,
  offsets: List<Int> = [],
  ids: List<Int> = [],
}

pub spec fn Contents.is_valid(self) -> Bool {
  @size > 0 and is_set(@offsets, @size) and @ids.size == @offsets.size
}

pub spec fn Contents.id_at(self, offset: Int) -> Int {
  rank = rank_of(@offsets, offset)
  if @offsets.get(rank) == offset { @ids.get(rank) else @default } else { @default }
}

// Whether each number has the same id in both.
pub spec fn Contents.agrees_with(self, other: Contents) -> Bool {
  @size == other.size and every offset in 0..@size { @id_at(offset) == other.id_at(offset) }
}

pub spec fn Contents.is_below(self, limit: Int) -> Bool {
  0 <= @default < limit and every id in @ids { 0 <= id < limit }
}

// Whether it names no id that the other doesn't.
pub spec fn Contents.has_ids_of(self, other: Contents) -> Bool {
  other.names(@default) and every id in @ids { other.names(id) }
}

pub spec fn Contents.names(self, id: Int) -> Bool { id == @default or @ids.has(id) }

// Returns how many of the block's numbers have this id, as `share_is_a_count` shows.
pub spec fn Contents.share(self, id: Int) -> Int {
  @ids.count(other => other == id) + if id == @default { @size - @ids.size } else { 0 }
}

// Whether no id has more numbers than this one, and none that's lower has as many.
pub spec fn Contents.is_commonest(self, id: Int) -> Bool {
  opaque

  every other in 0..1 << 16 {
    @share(other) < @share(id) or (@share(other) == @share(id) and other >= id)
  }
}

// Whether the default is the commonest id, and only the exceptions to it are listed.
pub spec fn Contents.is_canonical(self) -> Bool {
  @is_valid() and @is_below(1 << 16) and not @ids.has(@default) and @is_commonest(@default)
}

pub proof fn Contents.share_is_a_count(self, id: Int) {
  require @is_valid()
  claim @share(id) == range_list(0, @size).count(offset => @id_at(offset) == id)

  @count_so_far(id, @size)
}

proof fn Contents.count_so_far(self, id: Int, end: Int) {
  require @is_valid(), end >= 0

  spec rank = rank_of(@offsets, end)
  claim range_list(0, end).count(offset => @id_at(offset) == id)
    == @ids[..rank].count(other => other == id) + if id == @default { end - rank } else { 0 }

  if end > 0 {
    @count_so_far(id, end - 1)
    rising.rank_steps(@offsets, end - 1)
  }
}

pub proof fn Contents.shares_agree(self, other: Contents, id: Int) {
  require @is_valid(), other.is_valid(), @agrees_with(other)
  claim @is_commonest(id) == other.is_commonest(id)
  claim @share(id) == other.share(id)

  prove every each in 0..1 << 16 { @share(each) == other.share(each) } by {
    @share_agrees(other, each)
  }
}

proof fn Contents.share_agrees(self, other: Contents, id: Int) {
  require @is_valid(), other.is_valid(), @agrees_with(other)
  claim @share(id) == other.share(id)

  @share_is_a_count(id)
  other.share_is_a_count(id)
}

pub proof fn Contents.lists(self, at: Int) {
  require @is_valid(), 0 <= at < @offsets.size
  claim @id_at(@offsets[at]) == @ids[at]
}

pub proof fn Contents.id_is_listed(self, offset: Int) {
  require @is_valid()

  spec rank = rank_of(@offsets, offset)
  claim if @offsets.has(offset) {
    rank < @ids.size and @offsets[rank] == offset and @id_at(offset) == @ids[rank]
  } else {
    @id_at(offset) == @default
  }
}

// Some number has the default.
pub proof fn Contents.default_is_used(self) {
  require @is_canonical()
  claim @offsets.size < @size

  prove if @ids.size > 0 { @share(@ids[0]) > 0 }
}

// There's only one such way to list a block's ids.
pub proof fn Contents.is_unique(self, other: Contents) {
  require @is_canonical(), other.is_canonical(), @agrees_with(other)
  claim self == other

  @shares_agree(other, @default)

  rising.same_members(@offsets, other.offsets, @size)
  prove every at, id in @ids { id == other.ids[at] } by { @lists(at) }
}

pub proof fn Contents.commonest_ignores_offsets(self) {
  spec unplaced = Contents { ..self, offsets: [] }
  claim @is_commonest(@default) == unplaced.is_commonest(@default)
}
