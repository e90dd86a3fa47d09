# porting
This package says which carrier serves a phone number, even if its owner has switched carrier and
kept the number.

You give it the *blocks* of numbers that were assigned to each carrier, and the *moves* of single
numbers since then. It makes a *table*, whose bytes are a compact *image* that lookups read in place.
Usually one program, the builder, makes the table and folds in each day's moves. Its partners get the
image, or a small patch to the one that they have, and look numbers up.

## Getting started
Add the package to your program with `stet add PATH_TO_THIS_FOLDER telecom/porting`. This program
builds a table, folds in a later move, opens the image as a partner would, and looks up a number:

```stet
import telecom/porting { Assignment, Move, Number }

fn main() {
  first = Number.parse("07700900000")
  last = Number.parse("07700900999")
  phone = Number.parse("07700900123")

  // These moves are timed in seconds, and were collected just now. So no later time is believed.
  time_limit = u64(Clock.now().seconds())

  monday = porting.build(
    [Assignment { first, last, carrier: 1 }],
    [Move { number: phone, carrier: 2, time: 100 }],
    time_limit,
  )

  tuesday = monday.fold([], [Move { number: phone, carrier: 3, time: 200 }], time_limit)

  // The bytes could as well have come from a file, or over the network.
  table = porting.open(tuesday.bytes())
  match table.lookup(phone) {
    some(carrier) => Console.print("{phone} is with carrier {carrier}")  // It's with carrier 3.
    none => Console.print("{phone} is unassigned")
  }
}
```

`stet run` prints "07700900123 is with carrier 3". There's a longer example in demo/main.stet, which
`stet build demo/main.stet -o tmp/demo && tmp/demo` builds and runs.

A carrier is an id from 0 to 65,535. A block is any range of numbers of one length. A move's time is
a u64 in a unit of your choice. A number has the carrier of its *deciding* move, which is the one with
the greatest time, or of two at one time, the one that's listed or folded in later. A number that
never moved has its block's carrier, and one that's in no block has none.

It's proved that lookups give those answers, and that a fold which is accepted gives the same bytes as
building from scratch. It's only tested that building and folding don't panic, and that damaged bytes
are refused. [What's proved](#whats-proved) and [What's only tested](#whats-only-tested) have the
full lists.

## The calls
No call changes a table. Those that make a change return a fresh one.

| Call | What it does |
|-|-|
| `Number.parse(digits)` | Reads 1 to 18 digits, with no + or spaces. 0123 and 123 are different numbers. |
| `number.plus(steps)` | Counts on from a number, or returns none if that would change its length. |
| `build(assignments, moves, time_limit)` | Makes a table. Both lists can be in any order, and the limit is optional. |
| `table.fold(assignments, moves, time_limit)` | Adds new blocks and moves. |
| `table.lookup(number)` | Returns the number's carrier, or none if it's unassigned. |
| `table.lookup_all(numbers)` | Does that for many numbers, several times as fast on a large table. |
| `table.bytes()` | Returns the image, to save or send. |
| `open(bytes)` | Checks all of an image and makes it a table, or fails with `Damaged`. Do it once, and not for each lookup. It converts an image of version 1 to version 2. |
| `table.newest_move_time()` | Returns the time of the newest move, or 0 if there's none. |
| `table.patch_to(other)` | Returns the bytes of a patch that turns this table into the other. It's never refused. |
| `table.apply(patch)` | Returns the patch's new table, or fails with `PatchRefused`. |
| `table.changes_to(other)` | Lists the numbers whose lookups differ, as runs. |
| `table.merge(old_carrier, new_carrier)` | Gives the old carrier's numbers to the new one. It's never refused. |

## When input is refused
`build` and `fold` take all of their input or none. They fail with a `Refused`, which is one of these:

| Case | Why |
|-|-|
| `not_a_block` | An assignment runs backward, or its ends have different lengths. |
| `assigned_twice` | Two blocks overlap. |
| `unassigned` | A move's number isn't in any block. |
| `late` | A move is older than the table's newest, and would change a number that the table already has. |
| `future` | A move's time is greater than `time_limit`. |

### Late moves
A table keeps the time of its newest move, but not the time of each. So when a fold brings an older
move, the table can't tell whether that number has moved again since. If the move decides its number's
carrier in that fold, and the table gives the number another, the fold is refused as `late`. To take
such a move, build from scratch with all the blocks and moves, and send partners a patch.

Other old moves are accepted. So a new block can come with its past moves, and a day's moves can be
folded in for a second time.

### Choosing times
**Pass a time limit that's no later than the moment when the moves were collected.** The limit is the
latest time to believe, in the same unit as the moves. It judges only that call's moves, and without
it any time is believed. A move that's stamped ahead makes real moves `late` until that time comes, or
until you correct it and build from scratch. So if the limit allows an hour ahead, one bad move can
stop the folds for an hour.

**Give a number's successive moves different times.** A table can't tell a repeat from a new move. If
a number has moved twice with the same time, repeating the earlier day silently undoes the later move.
With different times, that repeat is refused as `late`. Dates aren't enough if there are several
folds a day.

## Patches, and what changed
A fold only adds blocks and moves. Withdrawing, reassigning or splitting a block takes a build from
scratch. However the builder made its new table, it can check what changed, and send partners just
the difference:

```stet
import telecom/porting { Assignment, Carrier, Move, Number }

fn name_of(carrier: Carrier?) -> Text {
  if carrier is some(id) { "carrier {id}" } else { "nobody" }
}

fn main() {
  first = Number.parse("07700900000")
  last = Number.parse("07700900999")
  moves = [Move { number: Number.parse("07700900123"), carrier: 2, time: 100 }]
  published = porting.build([Assignment { first, last, carrier: 1 }], moves)

  // The builder reassigns the block, sees what that changes, and makes a patch.
  rebuilt = porting.build([Assignment { first, last, carrier: 3 }], moves)
  for run in published.changes_to(rebuilt) {
    // 07700900000 to 07700900122, and then 07700900124 to 07700900999, go from carrier 1 to 3.
    Console.print("{run.first} to {run.last}: {name_of(run.before)} to {name_of(run.after)}")
  }

  patch = published.patch_to(rebuilt)

  // A partner has the published table, and gets the patch from a file or over the network.
  var table = porting.open(published.bytes())
  table = table.apply(patch) catch :already_applied { table }
  Console.print("Same bytes: {table.bytes() == rebuilt.bytes()}")  // They are.
}
```

A `Run` has its `first` and `last` number, and the carrier `before` and `after`, which is none for an
unassigned number. Runs are in order of length and then of value. Each is as long as it can be, even
across the edges of blocks. A difference only in times, or in where blocks are cut, lists nothing.

The patched table has the new one's blocks and newest time, even if that time is earlier. A patch
takes no time limit and is never late. It's taken whole, or refused with the first of these that
fits, where two tables are the same if their bytes are:

| Case | Why |
|-|-|
| `damaged` | It isn't a patch, is of an unknown version, or was changed, cut short or added to. Its `PatchDamage` says which. |
| `already_applied` | This table is the patch's new one, and isn't its old one. |
| `wrong_table` | This table is neither. Apply the patches that were missed, or fetch the whole image. |

Images and patches have checksums, which catch accidents, but no signature. One that's changed on
purpose, with its checksums mended, can be accepted and give other carriers. So send them by a channel
that you trust.

## Merging carriers
When one carrier buys another, or is given a new id, `table.merge(2, 9)` gives carrier 9 each number
of carrier 2, whether it had 2 from its block or from a move. The new carrier may have numbers
already. The blocks and `newest_move_time` stay as they were, and if the two carriers are the same, or
no number has the old one, so do the bytes.

A merge needs no history, so a partner can make it too, and gets the same bytes as the builder. But a
patch only fits the table that it was made from. So a partner has to merge at the same point among
the patches as the builder did:
1. The builder sends a patch that leads to its last table before the merge.
2. The builder merges, and tells partners the two ids, and which patch the merge follows. It makes
   its next patch from the merged table.
3. A partner applies each patch up to that one, then merges, and then applies the later ones.

A partner who merges earlier or later finds that the next patch is the `wrong_table`. That refusal
changes nothing. If you skipped the merge, make it now, and apply the patch again. If you merged too
early, don't try to merge back, which would also take any numbers that the new carrier had before.
Open an image that you saved before the merge and follow step 3, or fetch the builder's whole image.

The table doesn't remember a merge, and a later block or move may use the old id again. So change the
id in any earlier input that you use again:
- A build from the unedited history brings the old carrier back.
- If a day from before the merge is folded in again, a deciding move to the old id is `late`. If it's
  as new as the table's newest, it's accepted, and gives its number the old id again.

## Releasing your program
To ship your program, run `stet release`. You write no proofs, and you can add an archive from
`stet publish` in place of this folder. On four cores, a first release takes about half a minute. If
you put a claim on a function that uses a table, the release proves this package's claims too, and
the first takes about three minutes. Later ones take seconds.

## Speed and size
An image stores each block as its commonest carrier and its exceptions, which are an Elias-Fano list
or a bitmap, whichever is smaller. format/layout.stet describes an image's bytes, and
format/patch.stet a patch's.

bench/month.stet builds a table from 200,000 blocks and 20 million moves. Then for each of 30 days it
folds in 100,000 moves, opens the fresh image, and looks up 2 million numbers from their text. These
times are from four cores of a shared 2.1 GHz Xeon, and vary by a fifth from run to run.

| | |
|-|-|
| The whole month | 7 s |
| The image | 34 MB, growing to 38 MB |
| `build` | 0.4 s, and about 100 MB beside its input, counting the image |
| `fold` | 18 ms, and room for two more images meanwhile |
| `fold`, of the same day again | about as long |
| `open` | 20 ms, counting a copy of the bytes, or 0.25 s for version 1 |
| `Number.parse` and `lookup` | 150 ns, mostly waiting for memory |
| `Number.parse` and `lookup_all` | 30 ns a number, in batches of 1,000 |

`lookup_all` and the calls that make or compare tables use every idle core, and give the same answers
on any number of them. Beside its image, a table keeps a search index of about four bytes for each
block. A fold that brings in a new carrier, or takes the last number from one, has to write every
block again, which takes several times as long. bench/main.stet times some other shapes of table.

test/patch_and_merge.stet patches that table by a day of 100,000 moves and 20 new blocks. `build`
took 400 ms in the same run.

| The day | The patch | `patch_to` | `apply` | `changes_to` |
|-|-|-|-|-|
| As in the benchmark | 369,036 bytes | 130 ms | 50 ms | 120 ms |
| It changes a large block's commonest carrier | 360,364 bytes | 140 ms | 50 ms | 120 ms |
| All its moves are to a new carrier | 411,795 bytes | 130 ms | 140 ms | 130 ms |
| So they are, and another carrier loses its last number | 411,795 bytes | 130 ms | 250 ms | 130 ms |

A patch between equal tables is 36 bytes. A number that differs adds 3 or 4 as a rule, and a block
that's added, split or reassigned costs about that for each of its exceptions, however many numbers
it spans.

The same script merges that table's carriers. `merge` takes about 60 ms, where `build` took 320 ms in
the same run. It writes every block again, so that's the same for a large carrier as for a small one.
If it has nothing to change, it only copies the table. A patch for the largest carrier's merge is
11 MB, so it's cheaper for partners to make the call themselves.

Some shapes cost more:
- A patch that adds or reassigns every block is larger than the image: 52 MB against 34 MB. It takes
  0.5 s to make and as long to apply. Listing such a change gives up to 30 million runs, in over 1 GB.
- Where there are many carriers but each block's moves go to a few, version 2 is larger than
  version 1. It's 2.17 MB against 0.95 MB for 2,000 blocks of 10,000 numbers with 400 moves each,
  2,000 carriers in all, and three moved to in each block.
- A lookup takes 1 to 1.6 µs in a run of millions of moved numbers, or among very unevenly spread
  blocks.
- A fold looks up the numbers of its old moves. So a day that moved one run of 100,000 numbers in a
  vast block takes 3 ms to fold in, and 12 ms to repeat, or 30 ms on a single core.

## What's proved
rules.stet says what a table has to hold, in terms of the blocks and moves that were given, and the
claims in porting.stet tie each call to it. A proof is about calls that return, unless it says that
a call can't panic.

A *built* table here is one that came from `build`, and then any number of folds and merges. A table
with the same bytes counts too, such as a copy that was opened or made by a patch.

**Answers**
- After `build`, a number has the carrier of its deciding move. If it never moved it has its block's,
  and if it's in none of the assignments it has no carrier.
- After `fold`, the same is true of the new blocks and moves, and each other number has the answer
  that it had. `newest_move_time` is the greatest time so far.
- After `merge`, each number that had the old carrier has the new one, and every other number has the
  answer that it had. The blocks and `newest_move_time` are the same. That holds for any table.
- A fold's moves can be folded in again straight away, without its blocks. With no limit that's never
  refused, and it changes no answer. That may not hold if another fold or a merge has come between.
- `lookup` and `lookup_all` give just those answers. Neither can panic, on any table, even one that
  was opened from forged bytes. `lookup` never allocates.
- `Number.parse` accepts exactly the texts of 1 to 18 digits. It keeps their value and their length,
  so two different texts never make the same number. `plus` counts on by the steps that it's given,
  and gives none exactly if no number of that length is there.

**Refusals**
- `build` and `fold` accept their input exactly if each assignment is a block, no two blocks overlap,
  each move is in a block, and no move is late or beyond the limit.
- They say `future` exactly if a move is beyond the limit. Otherwise `fold` says `late` exactly if a
  move is late, and `build` never does. Both refusals name the first such move listed.
- A call with a limit never raises the table's newest time above it.

**Images**
- A fold that a built table accepts gives the same bytes as building from all the blocks and moves so
  far, old moves or not. `build` accepts that input too.
- A merge in a built table gives the same bytes as building with the old carrier changed to the new in
  every block and move so far. Later folds match a build from that edited history.
- Merging a carrier into itself keeps any table's bytes. In a built table, so does merging one that no
  number has.
- In every table, however it was made, the blocks are in order, don't overlap, and are stored wholly
  inside the image. Each block's default is its commonest carrier, and the lowest id in a tie. Its
  exceptions take no more bytes than the other form would.
- If `open` accepts a table's bytes, it gives a table with the same bytes and the same answers.
- `open` accepts an image of version 2 only if it passes the checksum. Reading its header and checking
  its blocks can't panic, whatever the bytes are.
- The search index brings a lookup to within 16 blocks of the right one.

**Patches and changes**
- A number is in one of the runs of `changes_to` exactly if its lookup differs, and that run gives
  both its answers. The runs are in order, and no two could be one.
- If `patch_to` makes a patch to a built table, and the old table accepts it, the result has exactly
  the new table's bytes. That it's accepted is only tested.
- The first step of `apply`, which reads the patch, ends and can't panic, whatever the bytes are. It
  gives no more blocks and moves than there are bytes.
- A patch that fails its checksum, or can't be read, is `damaged` to any table. Otherwise `apply` says
  `already_applied` exactly if this is the patch's new table and not its old one, and `wrong_table`
  exactly if it's neither. It tells tables apart by a fingerprint of their bytes.
- That a patched table would open is checked on every call, since `apply` ends by opening it.

## What's only tested
These have tests, but no proof:
- That `build` and `fold` don't panic, and that any call ends. The proofs above would allow a build
  that panicked. Their tests compare answers and whole images with tests/plain.tests, which is a
  slow, separate version. Its invented histories include tables of many blocks, days with old
  moves, and large blocks that a fold writes in each of its four ways.
- That `merge` doesn't panic. tests/merge.tests compares its images with the plain version's, and with
  builds from an edited history.
- Which of `not_a_block`, `assigned_twice` and `unassigned` is given, and which block, number or move
  it names.
- That `open` accepts each image that a build makes, and no other, and that `apply` accepts each patch
  that was made for its table. The proofs would allow both to refuse everything as malformed, and
  `open` to accept a sound image that's laid out wastefully.
- That an image or a patch which was changed by accident is refused, and so is a patch for another
  table. The proofs show that the checksum (a CRC-32C) and the fingerprint (a CRC-64) are compared, but
  not that they're worked out rightly or cover every byte.
- That the rest of `open` can't panic: the checksum, making the search index, and reading version 1.
  tests/forged.tests flips bits in small images, and in large ones where two runs of checks meet.
- That an image of version 1 opens as the same table. It's only proved to become a sound one.
- That the bytes are laid out as format/ describes them, so that other copies of the package can read
  them. The proofs only show that this one's writers and readers agree.
- That `patch_to`, `changes_to` and the rest of `apply` don't panic. That rest checks the patch's
  numbers, copies the blocks that stay, folds in the others and the moves, and opens the result.
  format/patching.tests gives it forged patches with both checksums mended.
- That a run keeps to one length. tests/changes.tests compares the runs with the plain version's.
- That `Number.parse` and `plus` don't panic, and that a number prints as the digits that it came from.
- That the built program gives the right answers on several cores. test/full_size.stet builds, opens
  and folds five million moves, and checks the answers against a Map.
- How large a patch is, and how long calls take. tests/patch.tests, test/patch_and_merge.stet and
  test/full_size.stet check those against the limits in NOTES.md.
- How much memory a call takes. test/memory.stet limits it for a million blocks, with few carriers and
  with all of them.
- That a program which adds the package can be released. slow/release.sh releases both examples above
  and a program that makes every call, and checks that publishing doesn't warn.

Indexes and sums that the compiler can't prove safe are checked at run time. So are a few `require`
lines, such as that the search index is given rising keys.

Each `Number` is one that 1 to 18 digits spell, even in a caller's generated tests. That's a rule of
its type, which is checked wherever a number is made unless the compiler has proved it there.
