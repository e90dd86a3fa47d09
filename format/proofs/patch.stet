// Why a patch that was written reads back.

part of patch

spec fn key_before(numbers: [Number], index: Int) -> Int {
  phone = numbers.get(index - 1) else return 0
  phone.key
}

spec fn gap_before(numbers: [Number], index: Int) -> Int {
  key_before(numbers, index + 1) - key_before(numbers, index)
}

spec fn are_in_order(numbers: [Number]) -> Bool {
  every index in 0..numbers.size { gap_before(numbers, index) >= 0 }
}

// Returns the bytes of a list, as far as its first `count` numbers.
spec fn list_so_far(numbers: [Number], count: Int) -> [u8] {
  if count <= 0 { return leb128.encoding(numbers.size) }
  list_so_far(numbers, count - 1) + leb128.encoding(max(gap_before(numbers, count - 1), 0))
}

spec fn list_of(numbers: [Number]) -> [u8] { list_so_far(numbers, numbers.size) }

spec fn has_list(bytes: [u8], start: Int, numbers: [Number]) -> Bool {
  opaque

  are_in_order(numbers) and appears_at(bytes, list_of(numbers), start)
}

spec fn carriers_of(carriers: [Carrier]) -> [u8] {
  claim result.size == 2 * carriers.size
  claim every index, carrier in carriers {
    result[2 * index] + 256 * result[2 * index + 1] == carrier
  }

  last = carriers.last() else return []
  carriers_of(carriers[..carriers.size - 1]) + [u8.wrap(last), u8.wrap(last >> 8)]
}

spec fn Patch.firsts(self) -> [Number] { @added.map(block => block.first) }

spec fn Patch.lasts(self) -> [Number] { @added.map(block => block.last) }

spec fn Patch.defaults(self) -> [Carrier] { @added.map(block => block.carrier) }

spec fn Patch.moved(self) -> [Number] { @moves.map(move => move.number) }

spec fn Patch.carriers(self) -> [Carrier] { @moves.map(move => move.carrier) }

// Returns all that follows the header.
spec fn Patch.lists(self) -> [u8] {
  list_of(@withdrawn)
    + list_of(@firsts())
    + list_of(@lasts())
    + carriers_of(@defaults())
    + list_of(@moved())
    + carriers_of(@carriers())
}

spec fn Patch.has_fields(self, bytes: [u8]) -> Bool {
  bytes.size >= header_size
    and bytes.load_le64(old_table_at) == @old_table
    and bytes.load_le64(new_table_at) == @new_table
    and bytes.load_le64(newest_move_at) == @newest_move
    and bytes[header_size..] == @lists()
    and are_in_order(@withdrawn)
    and are_in_order(@firsts())
    and are_in_order(@lasts())
    and are_in_order(@moved())
    and @moves.all(move => move.time == @newest_move)
}

proof fn Patch.lists_are_found(self, bytes: [u8]) {
  require @has_fields(bytes)

  spec firsts_at = header_size + list_of(@withdrawn).size
  spec lasts_at = firsts_at + list_of(@firsts()).size
  spec defaults_at = lasts_at + list_of(@lasts()).size
  spec moved_at = defaults_at + 2 * @added.size
  spec carriers_at = moved_at + list_of(@moved()).size
  claim has_list(bytes, header_size, @withdrawn)
  claim has_list(bytes, firsts_at, @firsts()) and has_list(bytes, lasts_at, @lasts())
  claim appears_at(bytes, carriers_of(@defaults()), defaults_at)
  claim has_list(bytes, moved_at, @moved())
  claim appears_at(bytes, carriers_of(@carriers()), carriers_at)
  claim bytes.size == carriers_at + 2 * @moves.size
}

// Whether a read from here gives this value, and stops after its shortest form.
spec fn has_varint(bytes: [u8], at: Int, value: Int) -> Bool {
  0 <= at <= bytes.size
    and value >= 0
    and leb128.end(bytes[at..], 0) == leb128.encoding(value).size
    and leb128.first(bytes[at..]) == value
}

proof fn list_starts_with(numbers: [Number], count: Int, more: Int) {
  require 0 <= count <= more
  claim list_so_far(numbers, count).is_prefix_of(list_so_far(numbers, more))

  if count < more { list_starts_with(numbers, count, more - 1) }
}

proof fn count_is_first(bytes: [u8], start: Int, numbers: List<Number>) {
  require numbers.size <= Size.max_items()
  claim if has_list(bytes, start, numbers) { has_varint(bytes, start, numbers.size) }

  if has_list(bytes, start, numbers) {
    list_starts_with(numbers, 0, numbers.size)

    // So the bytes here start with the count's encoding. Without this step, the search is slow.
    leb128.reads_back(bytes[start..], u64(numbers.size))
  }
}

proof fn gap_is_next(bytes: [u8], start: Int, numbers: [Number], index: Int) {
  spec at = start + list_so_far(numbers, index).size
  claim if has_list(bytes, start, numbers) and 0 <= index < numbers.size {
    has_varint(bytes, at, gap_before(numbers, index))
  }

  if has_list(bytes, start, numbers) and 0 <= index < numbers.size {
    list_starts_with(numbers, index + 1, numbers.size)
  }
}
