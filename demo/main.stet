// Builds Monday's table, hands its bytes to a partner, and folds in Tuesday's changes.

import porting { Assignment, Carrier, Move, Number, Table }

// A table only knows carriers by their ids.
const names: List<Text> = ["Heron Mobile", "Otter Telecom", "Gull Wireless"]
const heron: Carrier = 0
const otter: Carrier = 1
const gull: Carrier = 2

fn block(first: Str, last: Str, carrier: Carrier) -> Assignment {
  Assignment { first: Number.parse(first), last: Number.parse(last), carrier }
}

fn move(digits: Str, carrier: Carrier, time: u64) -> Move {
  Move { number: Number.parse(digits), carrier, time }
}

fn print_carriers(day: Str, table: Table) {
  Console.print("{day}, in {table.bytes().size} bytes:")
  for digits in ["07700900001", "07700900123", "7700900123", "01632960555"] {
    name = if table.lookup(Number.parse(digits)) is some(id) { names[id] } else { "unassigned" }
    Console.print("  {digits.pad_end(12)} {name}")
  }
}

fn main() {
  monday_blocks = [block("07700900000", "07700900999", heron)]
  monday_moves = [move("07700900123", otter, time: 1), move("07700900456", gull, time: 2)]
  built = porting.build(monday_blocks, monday_moves)

  // The bytes are all that a partner needs, from a file or over the network.
  monday = porting.open(built.bytes())
  print_carriers("Monday", monday)

  tuesday_blocks = [block("01632960000", "01632960999", otter)]
  tuesday_moves = [move("07700900123", gull, time: 3)]
  tuesday = monday.fold(tuesday_blocks, tuesday_moves)
  print_carriers("Tuesday", tuesday)

  rebuilt =
    porting.build(monday_blocks[..] + tuesday_blocks[..], monday_moves[..] + tuesday_moves[..])

  Console.print("Same bytes as a build from scratch: {tuesday.bytes() == rebuilt.bytes()}")
}
