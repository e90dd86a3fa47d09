import random
import ./bits { padded }
import ./listing { FewCarriers, listing_of, spelled_out }

// Writes a block, and checks that it has the same carriers, both in place and unpacked.
fn check_round_trip(take listing: Listing) -> Header {
  carriers = spelled_out(listing)
  var tally = Tally(), out = List<u8>(), unpacked = Listing {}
  header = write(edit listing, 16, edit tally, edit out)
  expect out.size == header.body_size()

  body = padded(out)
  for offset, carrier in carriers {
    expect header.code_at(Sound { image: body }, offset, is_prefetched: false) == carrier
  }

  header.unpack(Sound { image: body }, edit unpacked)
  expect spelled_out(unpacked) == carriers

  var checker = Checker(palette_size: 1 << 16)
  expect checker.accepts(header, body, out.size)
  header
}

test "a block keeps each number's carrier" (default: FewCarriers, listed: List<FewCarriers?>) {
  _ = check_round_trip(listing_of(default, listed))
}

test "a block with no exceptions has no body" {
  header = check_round_trip(Listing { size: 100, default: 7, offsets: [5], ids: [7] })
  expect header.body_size() == 0
}

test "few exceptions make a list, and many make a bitmap" {
  (step, is_list) = each((50, true), (3, false))
  var listing = Listing { size: 600, default: 65_535 }
  for offset in 0..600 by step { listing.add(offset, u16(offset % 7)) }
  header = check_round_trip(listing)
  expect header.has_list() == is_list and header.has_bitmap() != is_list
}

test "a default that has only just kept a large block is accepted, and one that lost isn't" {
  (code_width, rival_count) = (each(6, 8, 9), each(300, 301, 302))
  var listing = Listing { size: 1003, default: 5 }, out = List<u8>(), tally = Tally()
  for offset in 0..702 {
    listing.add(offset, if offset < rival_count { 4 } else { u16(6 + offset % 50) })
  }

  header = Header { size: 1003, default: 5, exception_count: 702, style: bitmap_style, code_width }
  bits.put_fields(edit out, 702, code_width, at => Int(listing.ids[at]))
  expect header.has_commonest_default(padded(out), edit tally) == (rival_count < 301)
}

test "a carrier that has won most of a block becomes its default" {
  header = check_round_trip(Listing { size: 5, default: 1, offsets: [0, 1, 4], ids: [2, 2, 2] })
  expect header.default == 2 and header.exception_count == 2
}

fn listing_from(size: Int, default: Code, codes: Map<Int, Code>) -> Listing {
  var listing = Listing { size, default }
  for offset in codes.keys().sorted() { listing.add(offset, codes[offset]) }
  listing
}

test "an edit in place gives a fresh write's bytes, or declines for a new style or default" (
  seed: u64,
) {
  var rng = random.new(i128(seed))
  size = [2, 300, 700, 6000, 1_000_000, 10.pow(18)][rng.below(6)]
  (span, code_width) = (min(size, [40, 1500, size][rng.below(3)]), rng.between(1, 16))
  (start, choices) =
    ((size - span) / rng.between(1, 3), min(1 << code_width, [2, 3, 65_536][rng.below(3)]))
  var codes = Map<Int, Code>(), tally = Tally(), body = List<u8>()
  for _ in 0..[0, 5, 100, 1030, 2100][rng.below(5)] {
    codes[start + rng.below(span)] = u16(rng.below(choices))
  }

  var listing = listing_from(size, 0, codes)
  header = write(edit listing, code_width, edit tally, edit body)

  earlier = padded(body)
  offsets = List.filled_by([1, 4, 60][rng.below(3)], _ => start + rng.below(span))
  var edits = List<Edit>()
  for offset in Set.of(offsets).keys().sorted() {
    codes[offset] = u16(rng.below(choices))
    edits.push(header.edit_for(Sound { image: earlier }, offset, codes[offset]))
  }

  var edited: List<u8> = [0xff], written: List<u8> = [0xff]
  listing = listing_from(size, 0, codes)
  fresh = write(edit listing, code_width, edit tally, edit written)
  outcome = header.write_edited(Sound { image: earlier }, edits, edit tally, edit edited)
  if fresh.style == header.style and fresh.default == header.default {
    expect outcome == fresh and edited == written
  } else {
    expect outcome is none and edited == [0xff]
  }
}
