// Why a patch that was written reads back.

part of patch

spec fn key_before(keys: [Key], index: Int) -> Int { keys.get(index - 1) else 0 }

spec fn gap_before(keys: [Key], index: Int) -> Int {
  key_before(keys, index + 1) - key_before(keys, index)
}

// Whether each key is at or past the one before, so that it can be written as a gap.
spec fn has_gaps(keys: [Key]) -> Bool {
  every index in 0..keys.size { gap_before(keys, index) >= 0 }
}

// Returns the bytes of a list, as far as its first `count` keys.
spec fn list_so_far(keys: [Key], count: Int) -> [u8] {
  if count <= 0 { return leb128.encoding(keys.size) }
  list_so_far(keys, count - 1) + leb128.encoding(max(gap_before(keys, count - 1), 0))
}

spec fn list_of(keys: [Key]) -> [u8] { list_so_far(keys, keys.size) }

spec fn has_list(bytes: [u8], start: Int, keys: [Key]) -> Bool {
  opaque

  has_gaps(keys) and appears_at(bytes, list_of(keys), start)
}

spec fn carriers_of(carriers: [Carrier]) -> [u8] {
  claim result.size == 2 * carriers.size
  claim every index, carrier in carriers {
    result[2 * index] + 256 * result[2 * index + 1] == carrier
  }

  last = carriers.last() else return []
  carriers_of(carriers[..carriers.size - 1]) + [u8.wrap(last), u8.wrap(last >> 8)]
}

// Returns all that follows the header.
spec fn Patch.lists(self) -> [u8] {
  list_of(@withdrawn)
    + list_of(@added.firsts)
    + list_of(@added.lasts)
    + carriers_of(@added.defaults)
    + list_of(@moves.keys)
    + carriers_of(@moves.carriers)
}

spec fn Patch.is_laid_out(self, bytes: [u8]) -> Bool {
  bytes.size >= header_size
    and bytes.load_le64(old_table_at) == @old_table
    and bytes.load_le64(new_table_at) == @new_table
    and bytes.load_le64(newest_move_at) == @newest_move
    and bytes[header_size..] == @lists()
    and has_gaps(@withdrawn)
    and has_gaps(@added.firsts)
    and has_gaps(@added.lasts)
    and has_gaps(@moves.keys)
}

proof fn Patch.lists_are_found(self, bytes: [u8]) {
  require @is_laid_out(bytes)

  spec firsts_at = header_size + list_of(@withdrawn).size
  spec lasts_at = firsts_at + list_of(@added.firsts).size
  spec defaults_at = lasts_at + list_of(@added.lasts).size
  spec moved_at = defaults_at + 2 * @added.defaults.size
  spec carriers_at = moved_at + list_of(@moves.keys).size
  claim has_list(bytes, header_size, @withdrawn)
  claim has_list(bytes, firsts_at, @added.firsts) and has_list(bytes, lasts_at, @added.lasts)
  claim appears_at(bytes, carriers_of(@added.defaults), defaults_at)
  claim has_list(bytes, moved_at, @moves.keys)
  claim appears_at(bytes, carriers_of(@moves.carriers), carriers_at)
  claim bytes.size == carriers_at + 2 * @moves.carriers.size
}

// Whether a read from here gives this value, and stops after its shortest form.
spec fn has_varint(bytes: [u8], at: Int, value: Int) -> Bool {
  0 <= at <= bytes.size
    and value >= 0
    and leb128.end(bytes[at..], 0) == leb128.encoding(value).size
    and leb128.first(bytes[at..]) == value
}

proof fn list_starts_with(keys: [Key], count: Int, more: Int) {
  require 0 <= count <= more
  claim list_so_far(keys, count).is_prefix_of(list_so_far(keys, more))

  if count < more { list_starts_with(keys, count, more - 1) }
}

proof fn count_is_first(bytes: [u8], start: Int, keys: List<Key>) {
  require keys.size <= Size.max_items()
  claim if has_list(bytes, start, keys) { has_varint(bytes, start, keys.size) }

  if has_list(bytes, start, keys) {
    list_starts_with(keys, 0, keys.size)

    // So the bytes here start with the count's encoding. Without this step, the search is slow.
    leb128.reads_back(bytes[start..], u64(keys.size))
  }
}

proof fn gap_is_next(bytes: [u8], start: Int, keys: [Key], index: Int) {
  spec at = start + list_so_far(keys, index).size
  claim if has_list(bytes, start, keys) and 0 <= index < keys.size {
    has_varint(bytes, at, gap_before(keys, index))
  }

  if has_list(bytes, start, keys) and 0 <= index < keys.size {
    list_starts_with(keys, index + 1, keys.size)
  }
}
