import ./bits { padded }

fn packed(values: [Int], width: Width) -> List<u8> {
  var out: List<u8> = [0xff]
  bits.put_fields(edit out, values.size, width, at => values[at])
  out
}

test "a splice is the same as packing the edited fields" (
  count: u8,
  width: Width,
  seed: u64,
  steps: List<(u8, Bool, Bool)>,
) {
  field =
    List.filled_by(256, at => Int(bits.lowest((seed +% u64(at)) *% 0x9e37_79b9_7f4a_7c15, width)))
  before = field[..count]
  var edits = List<Edit>(), after = List<Int>(), next = 0
  for (gap, removes, adds) in steps {
    rank = next + Int(gap) % 50
    if rank + Int(removes) > count { break }
    after.extend(before[next..rank])
    if adds { after.push(field[gap]) }
    edits.push(Edit { offset: 0, rank, removes, adds, code: gap })
    next = rank + Int(removes)
  }

  after.extend(before[next..])
  var out: List<u8> = [0xff]
  from = padded(packed(before, width)[1..])
  splice(from, count, width, edits, at => at.rank, at => field[at.code], edit out)
  expect out == packed(after, width)
}
