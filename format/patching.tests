// A forger can mend both checksums: the patch's own, and the one of the table that it makes.

import random
import ./writer
import ../number { Key }

fn assignment(first: Int, last: Int, carrier: Carrier) -> Assignment {
  Assignment { first: Number { key: first }, last: Number { key: last }, carrier }
}

fn move_of(key: Int, carrier: Carrier) -> Move { Move { number: Number { key }, carrier, time: 5 } }

fn image_of(blocks: [Assignment], moves: [Move]) -> Image {
  builder.fold(writer.empty(), blocks, moves)
}

const vast_first = 1_000_000_000_000_000_000
const vast_last = 1_999_999_999_999_999_999

// It has a block with no exceptions, a bitmap and a vast block with a list.
fn sample() -> Image {
  image_of(
    [assignment(100, 109, 1), assignment(110, 125, 2), assignment(vast_first, vast_last, 3)],
    [move_of(110, 1), move_of(113, 3), move_of(125, 4), move_of(vast_first + 7, 1)],
  )
}

// Each new block is its first key, its last and its carrier, and each move is a key and a carrier.
fn forged(
  base: Image,
  withdrawn: [Key],
  added: [(Key, Key, Carrier)],
  moves: [(Key, Carrier)],
) -> Patch {
  Patch {
    old_table: fingerprint(base.bytes),
    new_table: 0,
    newest_move: 5,
    withdrawn,
    added: BlockLists {
      firsts: added.map(block => block.0),
      lasts: added.map(block => block.1),
      defaults: added.map(block => block.2),
    },
    moves: MoveLists { keys: moves.map(move => move.0), carriers: moves.map(move => move.1) },
  }
}

// Returns its bytes, naming whatever table it would make if nothing checked that.
fn mended(take patch: Patch, base: Image) -> List<u8> {
  (blocks, moves) = patch.into_input() catch _ { return patch.bytes() }
  rest = withdrawing.without(base, patch.withdrawn, patch.newest_move)
  folded = builder.fold(rest, blocks, moves) catch _ { return patch.bytes() }
  Patch { ..patch, new_table: fingerprint(folded.bytes) }.bytes()
}

// A forgery may be a true patch to some other table. Returns whether it was accepted.
fn check_forgery(base: Image, bytes: [u8]) -> Bool {
  image = apply(base, bytes) catch refusal {
    expect refusal is :damaged(:malformed)
    return false
  }

  expect opening.open(image.bytes).bytes == image.bytes
  expect apply(image, make(image, base)).bytes == base.bytes
  true
}

test "a forgery that makes a sound table is accepted" {
  patch = forged(sample(), [100], [(100, 104, 9)], [(104, 8)])
  expect apply(sample(), mended(patch, sample())).carrier_of(104) == 8
}

test "a forgery is refused if it names a table that it doesn't make" {
  patch = forged(sample(), [], [], [(104, 8)])
  expect apply(sample(), patch.bytes()) fails :damaged(:malformed)
}

test "a forgery is refused if a build would refuse its blocks or moves" {
  patch = each(
    forged(sample(), [], [(109, 109, 1)], []),
    forged(sample(), [], [(130, 140, 1), (140, 150, 1)], []),
    forged(sample(), [], [(150, 140, 1)], []),
    forged(sample(), [vast_first], [(130, vast_last, 1)], []),
    forged(sample(), [], [], [(126, 1)]),
    forged(sample(), [100], [], [(100, 2)]),
  )

  expect apply(sample(), mended(patch, sample())) fails :damaged(:malformed)
}

// No number's key starts with any digit but 1.
test "a forgery is refused if a block has keys that are no number's" {
  (first, last) = each((20, 99), (195, 205), (10.pow(17), vast_first - 1))
  patch = forged(sample(), [], [(first, last, 1)], [])
  expect apply(sample(), mended(patch, sample())) fails :damaged(:malformed)
}

test "a forgery is refused if it leaves a time and no blocks" {
  patch = forged(sample(), [100, 110, vast_first], [], [])
  expect apply(sample(), mended(patch, sample())) fails :damaged(:malformed)
  expect apply(sample(), mended(Patch { ..patch, newest_move: 0 }, sample())).block_count() == 0
}

test "a patch with any byte of its lists forged is refused, or gives a table that opens" {
  base = sample()
  target = image_of(
    [assignment(110, 125, 2), assignment(1000, 1999, 5), assignment(vast_first, vast_last, 4)],
    [move_of(110, 1), move_of(114, 3), move_of(1500, 6), move_of(vast_first + 7, 1)],
  )

  bytes = make(base, target)
  var accepted = 0
  for at in 24..bytes.size {
    for change in [1, 2, 4, 8, 16, 32, 64, 128, 255, bytes[at]] {
      var changed = copy bytes
      changed[at] ^= change
      layout.set_checksum(edit changed, layout.checksum(changed))
      _ = check_forgery(base, changed)
      patch = patches.read(changed) catch _ { continue }
      accepted += Int(check_forgery(base, mended(patch, base)))
    }
  }

  expect accepted > 100
}

// Its keys are at the edges of blocks and of lengths, and may repeat.
test "a made-up patch is refused, or gives a table that opens" (seed: u64, time: u64) {
  var rng = random.new(i128(seed))
  edges = [10, 19, 100, 109, 110, 125, 126, 199, 999, 10.pow(17), vast_first, vast_last - 1]
  lists = List.filled_by(4, _ => {
    List.filled_by(rng.below(4), _ => Key(edges[rng.below(edges.size)] + rng.below(2))).sorted()
  })

  added = List.filled_by(min(lists[1].size, lists[2].size), at => {
    (lists[1][at], lists[2][at], u16(rng.below(6)))
  })

  moves = lists[3].map(key => (key, u16(rng.below(3)) * 32_767))
  base = each(sample(), writer.empty())
  _ = check_forgery(
    base,
    mended(Patch { ..forged(base, lists[0], added, moves), newest_move: time }, base),
  )
}
