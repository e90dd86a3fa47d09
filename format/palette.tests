import ./bits { padded }

test "codes are checked as they would be one at a time" (last: u16, shift: u8, numbers: List<u16>) {
  palette_size = (Int(last) >> (shift % 17)) + 1
  width = code_width(palette_size)
  default = u16(palette_size / 2)

  // All but the last are made good, so that a single flaw is often the only one.
  var codes = numbers.map(number => Int(number) % palette_size).filter(code => code != default)
  codes.push(Int(numbers.last() else 0) % (1 << width))
  codes.rotate_left(shift % codes.size)

  var out = List<u8>()
  bits.put_fields(edit out, codes.size, width, at => codes[at])
  expect CodeChecker(palette_size).accepts(default, padded(out), codes.size)
    == codes.all(code => code < palette_size and code != default)
}

test "one bad code is found in any place" {
  (palette_size, bad) = each((2, 1), (3, 3), (40, 1), (40, 40), (40, 63), (64, 1), (65_535, 65_535))
  for place in 0..60 {
    var out = List<u8>()
    bits.put_fields(edit out, 60, code_width(palette_size), at => if at == place { bad } else { 0 })
    expect not CodeChecker(palette_size).accepts(1, padded(out), 60)
  }
}
