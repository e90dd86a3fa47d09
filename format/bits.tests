pub fn padded(bytes: [u8]) -> List<u8> { concat([bytes, List.filled(read_ahead, u8(0xff))]) }

// Turns any numbers into offsets that are below `size`, rising and distinct.
pub fn offsets_below(size: Int, numbers: [u64]) -> List<Int> {
  var offsets = numbers.map(number => Int(number % u64(size))).sorted()
  offsets.dedup()
  offsets
}

test "fields are packed lowest bit first" {
  var out: List<u8> = [9]
  put_fields(edit out, 3, 3, index => [6, 1, 4][index])
  expect out == [9, 0b00_001_110, 0b1]
}

test "fields of any width read back" (numbers: List<u64>, width: Width) {
  values = numbers.map(number => Int(number % (u64(1) << width)))
  var out: List<u8> = [0xff]
  put_fields(edit out, values.size, width, index => values[index])
  expect out.size == 1 + (values.size * width).ceil_div(8)

  bytes = padded(out)
  for index, value in values { expect field(bytes, 1, width, index) == value }
}

test "the ones that were set are listed, and none of the padding" (numbers: List<u64>, last: u8) {
  size = Int(last) + 1
  places = offsets_below(size, numbers)
  var out = List<u8>(), visited = List<Int>()
  put_ones(edit out, size, places.size, index => places[index])
  list_ones(padded(out), size, edit visited)
  expect visited == places
}

fn check_select(word: u64) {
  var rank = 0
  for place in 0..64 {
    if (word >> place) & 1 == 1 {
      expect select(word, rank) == place
      rank += 1
    }
  }
}

test "select finds each one of a word" (word: u64) {
  check_select(word)
  check_select(~word)
  check_select(word *% 0x9e37_79b9_7f4a_7c15)
}
