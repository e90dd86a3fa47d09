// One block's numbers, unpacked so that they can be changed.

import ./contents { Contents }
import ./rising { rank_of }

pub type Carrier = u16

// A carrier, or its code (palette.stet). Both are in the same order, so listing and counting work
// alike for either. A listing holds codes, unless it's of version 1, which has no palette for the
// whole image, or has been through `decode` on its way to another palette.
pub type Id = u16

// The number at offsets[i] from the block's start has ids[i], and every other has `default`.
// The offsets are rising and below `size`.
pub data Listing { size: Int = 1, default: Id = 0, offsets: List<Int> = [], ids: List<Id> = [] }

pub spec fn Listing.contents(self) -> Contents {
  Contents { size: @size, default: @default, offsets: @offsets, ids: @ids }
}

// Starts again with a block whose numbers all have one id, and keeps the lists' memory.
pub fn Listing.reset(edit self, size: Int, default: Id) {
  @size = size
  @default = default
  @offsets.clear()
  @ids.clear()
}

pub inline fn Listing.add(edit self, offset: Int, id: Id) {
  @offsets.push(offset)
  @ids.push(id)
}

// Changes codes to their carriers.
pub inline fn Listing.decode(edit self, palette: [Carrier]) {
  claim @size == old @size and @offsets == old @offsets and palette.get(old @default) == @default
  claim @ids.size == old @ids.size
  claim every at, code in old @ids { palette.get(code) == @ids[at] }

  @default = palette[@default]
  for edit id in @ids { id = palette[id] }
}

// Lists the same ids against another default, leaving out the numbers that have it.
internal fn Listing.set_default(edit self, default: Id) {
  proved require @contents().is_valid()
  claim @contents().is_valid() and @contents().agrees_with((old self).contents())
  claim @default == default and not @ids.has(default)
  claim every id in @ids { id == old @default or (old @ids).has(id) }

  if default != @default { @list_every_number() }
  @default = default

  spec all = @contents()

  var kept = 0
  for index in 0..@offsets.size {
    invariant every at in index..@offsets.size {
      @offsets[at] == all.offsets[at] and @ids[at] == all.ids[at]
    }

    invariant @offsets[..kept] == exceptions_among(all, index).offsets
    invariant @ids[..kept] == exceptions_among(all, index).ids

    @offsets[kept] = @offsets[index]
    @ids[kept] = @ids[index]
    kept += Int(@ids[index] != default)
  }

  @offsets.truncate(kept)
  @ids.truncate(kept)
  proof exceptions_are_enough(all, all.offsets.size)
}

// Returns the contents with just those of the first `count` listed numbers that are exceptions.
spec fn exceptions_among(all: Contents, count: Int) -> Contents {
  require count <= all.offsets.size, count <= all.ids.size

  if count <= 0 { return Contents { size: all.size, default: all.default } }
  rest = exceptions_among(all, count - 1)
  if all.ids[count - 1] == all.default { return rest }
  Contents {
    ..rest,
    offsets: rest.offsets + [all.offsets[count - 1]],
    ids: rest.ids + [all.ids[count - 1]],
  }
}

proof fn exceptions_are_enough(all: Contents, count: Int) {
  require all.is_valid(), 0 <= count <= all.offsets.size

  spec kept = exceptions_among(all, count)
  spec end = all.offsets.get(count) else all.size
  claim kept.is_valid() and kept.size == all.size and kept.default == all.default
  claim every offset in kept.offsets { offset < end }
  claim every id in kept.ids { id != all.default and all.ids.has(id) }
  claim every offset in 0..end { kept.id_at(offset) == all.id_at(offset) }

  if count > 0 { exceptions_are_enough(all, count - 1) }
}

// A listed id can only be the commonest if half the block is listed, so using this to change
// to the commonest at most doubles the lists, however large the block is.
fn Listing.list_every_number(edit self) {
  spec before = (old self).contents()
  proved require before.is_valid()
  claim @size == old @size and @default == old @default
  claim @offsets == range_list(0, @size) and @ids.size == @size
  claim every offset, id in @ids { id == before.id_at(offset) }

  var ids = List.filled(@size, @default)
  for index, offset in @offsets {
    invariant every at, id in ids {
      id == if rank_of(@offsets, at) < index { before.id_at(at) } else { @default }
    }

    ids[offset] = @ids[index]
  }

  @ids = ids
  @offsets = List.filled_by(@size, offset => offset)
}

// Counts ids, for one block after another.
pub type Tally { counts: List<Int> = [], present: List<Id> = [] }
  claim every id in 0..1 << 16 {
    @count(id) >= 0 and @present.has(u16(id)) == (@count(id) > 0)
  }

pub spec fn Tally.count(self, id: Int) -> Int { @counts.get(id) else 0 }

pub spec fn Tally.is_clear(self) -> Bool {
  every id in 0..1 << 16 { @count(id) == 0 }
}

pub fn Tally.new() -> Tally {
  claim result.is_clear()

  Tally {}
}

pub inline fn Tally.add(edit self, id: Id, count: Int) {
  require count > 0
  claim every other in 0..1 << 16 {
    @count(other) == (old self).count(other) + if other == id { count } else { 0 }
  }

  if id >= @counts.size { @counts.grow_to(Int(id) + 1, 0) }
  if @counts[id] == 0 { @present.push(id) }
  @counts[id] += count
}

// Returns each id that was added, with its count, lowest id first, and starts again.
pub fn Tally.take_shares(edit self) -> List<Share> {
  claim @is_clear()
  claim every share in result {
    share.count > 0 and share.count == (old self).count(share.id)
  }

  claim every id in 0..1 << 16 {
    (old self).count(id) == 0 or result.any(share => share.id == id)
  }

  present = @present.take().sorted()
  shares = present.map(id => Share { id, count: @counts[id] })
  for at, id in present {
    invariant every other in 0..1 << 16 {
      (@counts.get(other) else 0) == 0 or present[at..].has(u16(other))
    }

    @counts[id] = 0
  }

  shares
}

// Returns each id that any of the block's numbers has, with how many do, lowest id first.
internal fn Tally.shares(edit self, listing: Listing) -> List<Share> {
  proved require @is_clear() and listing.contents().is_valid()
  claim @is_clear() and are_shares(result, listing.contents())

  spec ids = listing.contents().ids
  for at, id in listing.ids {
    invariant every id in 0..1 << 16 { @count(id) == ids[..at].count(other => other == id) }

    @add(id, 1)
  }

  proof rising.set_fits(listing.offsets, listing.size)
  unlisted = listing.size - listing.ids.size
  if unlisted > 0 { @add(listing.default, unlisted) }
  @take_shares()
}

// Whether these are the shares of all the ids that any of the block's numbers has.
pub spec fn are_shares(shares: [Share], contents: Contents) -> Bool {
  (every share in shares { share.count > 0 and share.count == contents.share(share.id) })
    and every id in 0..1 << 16 {
      contents.share(id) == 0 or shares.any(share => share.id == id)
    }
}

pub data Share { id: Id, count: Int }

// A tie goes to the lowest id, and not to the carrier that the block was assigned to. An image
// doesn't record that one, so a fold couldn't make the same choice as a build.
pub fn commonest(shares: [Share]) -> Share {
  require shares.size > 0
  claim shares.has(result)
  claim every share in shares {
    share.count < result.count or (share.count == result.count and share.id >= result.id)
  }

  var best = shares[0]
  for share in shares {
    if share.count > best.count or (share.count == best.count and share.id < best.id) {
      best = share
    }
  }

  best
}
