// A caller's tests can ask for generated numbers. slow/release.sh runs these in a separate program.

import porting { Assignment, Number }

test "a generated number prints as digits that read back as the same number" (phone: Number) {
  expect Number.parse("{phone}") == phone
}

test "a block of just a generated number makes a table that opens" (phone: Number) {
  table = porting.build([Assignment { first: phone, last: phone, carrier: 1 }], [])
  expect porting.open(table.bytes()).lookup(phone) == 1
}
