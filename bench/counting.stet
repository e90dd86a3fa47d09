// For whatever invents blocks and moves, here and in the tests.

import porting { Number }

// Counts on from a number that's known to have room for that.
pub fn further_on(number: Number, steps: Int) -> Number {
  number.plus(steps) else panic("an invented number keeps to its length")
}
