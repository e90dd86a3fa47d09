import ../tests/tampering { with_lists }

fn key_of(digits: Str) -> Key { Number.parse(digits).key }

fn sample() -> Patch {
  Patch {
    old_table: 1,
    new_table: 2,
    newest_move: 3,
    withdrawn: [key_of("00")],
    added: BlockLists { firsts: [key_of("10")], lasts: [key_of("99")], defaults: [258] },
    moves: MoveLists { keys: [key_of("11"), key_of("000")], carriers: [7, 65_535] },
  }
}

test "a patch, worked by hand" {
  bytes = sample().bytes()
  expect bytes[..4] == ['M', 'P', 'P', 1] and bytes.load_le32(4) == crc.crc32c(0, bytes[8..])
  expect [8, 16, 24].map(at => bytes.load_le64(at)) == [1, 2, 3]
  expect bytes[32..34] == [1, 100]
  expect bytes[34..41] == [1, 110, 1, 0xc7, 0x01, 2, 1]

  // The second number's key is 1000, which is 889 past the first's.
  expect bytes[41..] == [2, 111, 0xf9, 0x06, 7, 0, 0xff, 0xff]
  expect read(bytes) == sample()
}

test "a patch's keys become numbers, and its moves all have its time" {
  (blocks, moves) = sample().into_input()
  expect blocks
    == [Assignment { first: Number.parse("10"), last: Number.parse("99"), carrier: 258 }]
  expect moves == [
    Move { number: Number.parse("11"), carrier: 7, time: 3 },
    Move { number: Number.parse("000"), carrier: 65_535, time: 3 },
  ]
}

// This is the check value of the CRC-64 that xz uses.
expect fingerprint("123456789") == 0x995d_c9bb_df19_39fa

test "other files and later versions are named as such" {
  expect read([]) fails :not_a_patch
  expect read("number,carrier\n5551234,2\n5551235,2\n") fails :not_a_patch

  var bytes = sample().bytes()
  bytes[3] = 2
  expect read(bytes) fails :unknown_version(2)
}

test "lists that stop short or run on are malformed, even with a correct checksum" {
  lists = sample().bytes()[header_size..].list()
  expect read(with_lists(sample().bytes(), lists)) == sample()
  for size in 0..lists.size {
    expect read(with_lists(sample().bytes(), lists[..size])) fails :malformed
  }

  expect read(with_lists(sample().bytes(), lists + [0])) fails :malformed
}

test "a patch whose block has no last number is malformed" {
  expect read(with_lists(sample().bytes(), [0, 1, 110, 0, 2, 1, 0])) fails :malformed
}

test "a patch with a count or a key that's out of range is malformed" {
  vast = each(u64(2_000_000_000_000_000_000), u64(Int.max_value()), u64.max_value())
  withdrawn: List<u64> = each([vast, 10], [1 << 55, 10], [1, 9], [1, vast], [2, 10, vast])
  var lists = List<u8>()
  for field in withdrawn { leb128.put(edit lists, field) }
  expect read(with_lists(sample().bytes(), lists + [0, 0, 0])) fails :malformed
}
