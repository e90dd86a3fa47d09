# porting
Says which carrier serves a phone number, even if its owner has switched and kept the number. Block
assignments and moves go in, and a compact image comes out, which lookups read in place. Each block
is stored as its commonest carrier and its exceptions, which are an Elias-Fano list or a bitmap,
whichever is smaller. A day's changes can be folded into a fresh image.

Add it to your program with `stet add PATH_TO_THIS_FOLDER telecom/porting`, and then:

```stet
import telecom/porting { Assignment, Move, Number }

fn main() {
  first = Number.parse("07700900000")
  last = Number.parse("07700900999")
  phone = Number.parse("07700900123")

  monday = porting.build(
    [Assignment { first, last, carrier: 1 }],
    [Move { number: phone, carrier: 2, time: 100 }],
  )

  tuesday = monday.fold([], [Move { number: phone, carrier: 3, time: 200 }])

  // The bytes could as well have come from a file, or over the network.
  table = porting.open(tuesday.bytes())
  match table.lookup(phone) {
    some(carrier) => Console.print("{phone} is with carrier {carrier}")  // It's with carrier 3.
    none => Console.print("{phone} is unassigned")
  }
}
```

demo/main.stet is a longer example, which `stet build demo/main.stet -o tmp/demo && tmp/demo` builds
and runs.

| Call | What it does |
|-|-|
| `Number.parse(digits)` | Reads 1 to 18 digits, with no + or spaces. 0123 and 123 are different numbers. |
| `number.plus(steps)` | Counts on from a number, or returns none if that would change its length. |
| `build(assignments, moves)` | Makes a table. Both lists can be in any order. |
| `table.lookup(number)` | Returns the number's carrier, or none if it's unassigned. |
| `table.lookup_all(numbers)` | Does that for many numbers, several times as fast on a large table. |
| `table.fold(assignments, moves)` | Returns a fresh table that also has these new blocks and moves. |
| `table.newest_move_time()` | Returns the time of the newest move, or 0 if there's none. |
| `table.bytes()` | Returns the image, to save or send. format/layout.stet describes it. |
| `open(bytes)` | Checks all of an image and keeps it, or fails with `Damaged`. Do it once, and not for each lookup. An image of version 1 is converted to version 2. |

A carrier is an id from 0 to 65,535. A block is any range of numbers of one length. A move's time is
a u64 in a unit of your choice. The move with the greatest time wins, and of two at one time, the one
that's listed or folded in later.

`build` and `fold` take all of their input or none. They fail with a `Refused`, which is one of:

| Case | Why |
|-|-|
| `not_a_block` | An assignment runs backward, or its ends have different lengths. |
| `assigned_twice` | Two blocks overlap. |
| `unassigned` | A move's number isn't in any block. |
| `late` | A fold was given a move that's older than the table's newest. The image can't say whether that number has moved since, so build from scratch. |

## Speed and size
bench/month.stet builds a table from 200,000 blocks and 20 million moves. Then for each of 30 days it
folds in 100,000 moves, opens the fresh image, and looks up 2 million numbers from their text. These
times are from four cores of a shared 2.1 GHz Xeon, and vary by a fifth from run to run.

| | |
|-|-|
| The whole month | 7 s |
| The image | 34 MB, growing to 38 MB |
| `build` | 0.4 s, and about 100 MB beside its input, counting the image |
| `fold` | 18 ms, and room for two more images meanwhile |
| `open` | 20 ms, counting a copy of the bytes, or 0.25 s for version 1 |
| `Number.parse` and `lookup` | 150 ns, mostly waiting for memory |
| `Number.parse` and `lookup_all` | 30 ns a number, in batches of 1,000 |

`build`, `fold`, `open` and `lookup_all` use every idle core, and give the same answers on any number
of them. Beside its image, a table keeps a search index of about four bytes for each block. A fold
that brings in a new carrier, or takes the last number from one, has to write every block again,
which takes several times as long. bench/main.stet times some other shapes of table.

## What's proved
- `lookup` gives a number a carrier only if it's inside one of the image's blocks.
- `Number.parse` accepts exactly the texts of 1 to 18 digits, and two of different lengths never make
  the same number.
- From the moves of one section of the table, exactly one is chosen for each number, and none of that
  number's others there has a later time.
- The check for late moves refuses exactly the lists that have a move older than the time it's given.
- Given a block's counts, the carrier that's picked has the highest. Given the two forms' sizes, the
  one that's picked is no larger.
- `lookup` never allocates.

## What's only tested
- The rest of the way from input to answer: that a parsed number has the right digits, that each move
  reaches its section and the check for late moves, that the image has just the assigned blocks, that
  the chosen moves are stored and read back, how ties in time go, and that the counts and sizes above
  are right. A block that keeps over half of its numbers keeps its default without a count.
  tests/plain.tests is a slow, separate version, which writes out both forms of each block. Answers
  and whole images are compared with its own, on invented histories.
- That `lookup_all` agrees with `lookup`.
- That folding gives the same bytes as building, and refuses what it should, wherever the work is cut
  into sections.
- That `open` refuses a damaged image, and that a forged one can't cause a panic. The checksum
  catches accidents, and doesn't show who made an image.
- That an image of version 1 opens as the same table.
- test/full_size.stet builds, opens and folds five million moves on several cores, and checks the
  answers against a Map.

Indexes and sums that the compiler can't prove safe are checked at run time.
