pub type FewCarriers = Carrier where it <= 3

// Makes a block with a number for each item, which is listed unless the item is none.
pub fn listing_of(default: Carrier, listed: [FewCarriers?]) -> Listing {
  var listing = Listing { size: max(listed.size, 1), default }
  for offset, item in listed {
    if item is some(carrier) { listing.add(offset, carrier) }
  }

  listing
}

pub fn spelled_out(listing: Listing) -> List<Carrier> {
  List.filled_by(listing.size, offset => {
    listing.offsets.find(offset).map(at => listing.ids[at]) else listing.default
  })
}

test "a new default changes no number's carrier" (
  before: FewCarriers,
  after: FewCarriers,
  listed: List<FewCarriers?>,
) {
  var listing = listing_of(before, listed)
  carriers = spelled_out(listing)
  listing.set_default(after)
  expect listing.default == after and not listing.ids.has(after)
  expect spelled_out(listing) == carriers
}

test "a tally counts listed and unlisted numbers, and can be used again" (
  blocks: List<(FewCarriers, List<FewCarriers?>)>,
) {
  var tally = Tally()
  for (default, listed) in blocks {
    listing = listing_of(default, listed)
    runs = spelled_out(listing).sorted()
    expected = runs.chunks_by(id => id).map(run => Share { id: run[0], count: run.size })
    expect tally.shares(listing) == expected
  }
}

test "a tie for commonest goes to the lowest id" {
  shares = [(7, 1), (9, 4), (8, 4)].map(((id, count)) => Share { id: u16(id), count })
  expect commonest(shares).id == 8
}
