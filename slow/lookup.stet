// A partner's program that only opens an image from its input, and looks up one number.

import io
import porting { Number }

fn main() {
  table = porting.open(io.read_stdin())
  match table.lookup(Number.parse("0123")) {
    some(carrier) => Console.print("0123 is with carrier {carrier}")
    none => Console.print("0123 is unassigned")
  }
}
