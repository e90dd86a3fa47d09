import ../bits { padded }
import ../listing { FewCarriers, listing_of, spelled_out }

// Writes a block, and checks that it has the same carriers when it's unpacked.
fn check_round_trip(take listing: Listing) -> Header {
  carriers = spelled_out(listing)
  var encoder = Encoder(), out = List<u8>(), unpacked = Listing {}
  header = encoder.write(edit listing, edit out)
  expect out.size == header.body_size()

  body = padded(out)
  expect header.unpack(body, edit unpacked) and spelled_out(unpacked) == carriers
  header
}

test "a block keeps each number's carrier" (default: FewCarriers, listed: List<FewCarriers?>) {
  _ = check_round_trip(listing_of(default, listed))
}

test "a block with no exceptions has no body" {
  header = check_round_trip(Listing { size: 100, default: 7, offsets: [5], ids: [7] })
  expect header.body_size() == 0
}

test "few exceptions make a list, and many make a bitmap" {
  (step, form) = each((50, Form.elias_fano), (3, Form.bitmap))
  var listing = Listing { size: 600, default: 65_535 }
  for offset in 0..600 by step { listing.add(offset, u16(offset % 7)) }
  expect check_round_trip(listing).form == form
}

test "a carrier that has won most of a block becomes its default" {
  header = check_round_trip(Listing { size: 5, default: 1, offsets: [0, 1, 4], ids: [2, 2, 2] })
  expect header.default == 2 and header.exception_count == 2
}
