// The carriers of one block's numbers, unpacked so that they can be changed.

pub type Carrier = u16

// The number at offsets[i] from the block's start has carriers[i], and every other has `default`.
// The offsets are rising and below `size`.
pub data Listing {
  size: Int = 1,
  default: Carrier = 0,
  offsets: List<Int> = [],
  carriers: List<Carrier> = [],
}

// Starts again with a block whose numbers all have one carrier, and keeps the lists' memory.
pub fn Listing.reset(edit self, size: Int, default: Carrier) {
  @size = size
  @default = default
  @offsets.clear()
  @carriers.clear()
}

pub inline fn Listing.add(edit self, offset: Int, carrier: Carrier) {
  @offsets.push(offset)
  @carriers.push(carrier)
}

// Changes carriers to their codes, or codes to their carriers.
pub inline fn Listing.rename(edit self, new_name: fn(u16) -> u16) {
  @default = new_name(@default)
  for edit carrier in @carriers { carrier = new_name(carrier) }
}

// Lists the same carriers against another default, leaving out the numbers that have it.
pub fn Listing.set_default(edit self, default: Carrier) {
  if default != @default { @list_every_number() }
  @default = default

  var kept = 0
  for index in 0..@offsets.size {
    @offsets[kept] = @offsets[index]
    @carriers[kept] = @carriers[index]
    kept += Int(@carriers[index] != default)
  }

  @offsets.truncate(kept)
  @carriers.truncate(kept)
}

// A listed carrier can only be the commonest if half the block is listed, so using this to change
// to the commonest at most doubles the lists, however large the block is.
fn Listing.list_every_number(edit self) {
  var carriers = List.filled(@size, @default)
  for index, offset in @offsets { carriers[offset] = @carriers[index] }
  @carriers = carriers
  @offsets = List.filled_by(@size, offset => offset)
}

// Counts carriers, for one block after another.
pub type Tally { counts: List<Int> = [], present: List<Carrier> = [] }

pub fn Tally.new() -> Tally { Tally {} }

// The count has to be positive.
pub inline fn Tally.add(edit self, carrier: Carrier, count: Int) {
  if carrier >= @counts.size { @counts.grow_to(Int(carrier) + 1, 0) }
  if @counts[carrier] == 0 { @present.push(carrier) }
  @counts[carrier] += count
}

// Returns each carrier that was added, with its count, lowest id first, and starts again.
pub fn Tally.take_shares(edit self) -> List<Share> {
  present = @present.take().sorted()
  present.map(carrier => Share { carrier, count: replace(edit @counts[carrier], 0) })
}

// Returns each carrier that serves any of the block's numbers, with how many, lowest id first.
pub fn Tally.shares(edit self, listing: Listing) -> List<Share> {
  for carrier in listing.carriers { @add(carrier, 1) }
  unlisted = listing.size - listing.carriers.size
  if unlisted > 0 { @add(listing.default, unlisted) }
  @take_shares()
}

pub data Share { carrier: Carrier, count: Int }

// A tie goes to the lowest id, and not to the carrier that the block was assigned to. An image
// doesn't record that one, so a fold couldn't make the same choice as a build.
pub fn commonest(shares: [Share]) -> Share {
  require shares.size > 0
  claim shares.has(result)
  claim every share in shares {
    share.count < result.count or (share.count == result.count and share.carrier >= result.carrier)
  }

  var best = shares[0]
  for share in shares {
    if share.count > best.count or (share.count == best.count and share.carrier < best.carrier) {
      best = share
    }
  }

  best
}
