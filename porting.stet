// Says which carrier serves a phone number, even if its owner has switched and kept the number.

pub module

import ./number

pub type Number = number.Number
pub type NotANumber = number.NotANumber
