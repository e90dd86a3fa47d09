// A partner's program that makes every public call, and prints each kind of failure.

import porting { Assignment, Move, Number }

// Returns how many runs of numbers differ between its first table and its last.
fn make_every_call() -> Int {
  // release.sh tries the program without this too. With it, a release proves the package's claims.
  claim if succeeds { result >= 0 }

  (first, phone) = (Number.parse("0000"), Number.parse("0123"))
  last = first.plus(999) else panic("0999 has four digits too")
  built = porting.build(
    [Assignment { first, last, carrier: 1 }],
    [Move { number: phone, carrier: 2, time: 100 }],
    time_limit: 100,
  )

  folded = built.fold([], [Move { number: last, carrier: 3, time: 200 }], time_limit: 200)
  table = porting.open(built.bytes()).apply(built.patch_to(folded)).merge(2, 9)
  Console.print("{phone} has {phone.digit_count()} digits, and is after {first}: {phone > first}")
  Console.print("It was merged: {table.lookup(phone) == 9}")
  Console.print("The block's ends have {table.lookup_all([first, last]).filter_map(id => id)}")
  Console.print("The newest move was at {table.newest_move_time()}")

  _ = Number.parse("+44") catch e { Console.print("{e}") }
  _ = table.fold([Assignment { first, last, carrier: 4 }], []) catch e { Console.print("{e}") }
  _ = porting.open([]) catch e { Console.print("{e}") }
  _ = table.apply([]) catch e { Console.print("{e}") }

  built.changes_to(table).size
}

fn main() {
  run_count = make_every_call()
  Console.print("{run_count} runs differ")
}
