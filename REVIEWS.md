# Reviews

## 2027-01-07, at c6aea7d
**No bug was found.**

### What was tried
All of it was done from a separate program that added the package as README.md says.
- Both of README.md's examples print what they say.
- 836 invented histories, each of seven folds, merges or rebuilds, on one core or on four. They had
  every length of number, vast blocks, ties for the commonest carrier, counts on each side of 512,
  4,096 and 65,536, up to 65,536 carriers, times near the largest u64, and several flaws at once.
  Each image, lookup, run and refusal matched a separate model in Python. Each image opened, and
  each step's patch gave the right bytes in both directions.
- The last table of each history was also written by the package's own version 1, from 776ec50. Each
  opened to today's bytes.
- 416 images, of both versions, and 416 patches were cut short at every length, and all were refused.
  Four million forgeries of each kind, with the CRC-32C mended, caused no panic.
- Ten million moves in one block, as a run, a stride, at random, all of one number, and making an
  exact tie. Also 25 million blocks of one number. No call took over 3 s.
- Sixteen tasks opened, folded, merged and patched one table at once, and all got the same bytes.

### For the owner to decide
These follow from gaps that README.md or NOTES.md names, so they aren't counted as bugs. Each was seen,
and could hurt a user. T has the block 0000 to 0999 with carrier 1, and a move of 0123 to 2 at 100.

1. **A repeated day can silently undo part of a merge.** Merge 2 into 9 in T, and fold T's move in
   again. It's accepted, and 0123 has the retired id 2. A rebuild from the unedited history brings
   that id back too, and a rebuild is the only cure for a late move. Should a table remember merges?
2. **A repeated day can silently undo a later move that has the same time.** Fold 0123 to 3 at 100
   into T, and then fold T's move in again. 0123 goes back to 2. That's the rule for ties, but it's
   easy to meet if times are dates and there are several folds a day.
3. **A time within the limit can still stop the folds.** README.md's example allows an hour ahead.
   Fold 0456 to 3 at 3,700 into T, with that as the limit. A real move of 0123 to 3 at 200 is then
   `late`, and takes its whole fold with it until someone builds from scratch. So does a single
   straggler, such as 0456 to 3 at 99 in T, though that number has never moved.
4. **A partner who merges too early can't take the patches that are on their way.** Merge 2 into 9 in
   T, and apply the patch from T to the next day. It's the `wrong_table`. README.md tells partners to
   merge for themselves, but not that it has to be at the same point among the patches as the builder.
5. **An old patch applies again if its change was rolled back.** Patch T so that its block has carrier
   5, patch it back, and deliver the first patch again. It's accepted, and the block has 5 again,
   since a patch knows a table only by its bytes.
6. **Images and patches aren't signed.** Change byte 34 of T's image to 7 and mend the checksum. It
   opens, and 0123 has carrier 7. So they're only as safe as the channel that brings them.

## 2027-01-07, at 79767c4
**Two bugs were found.** Both show only in a program that imports the package. No table gave a wrong
answer for a number that came from `Number.parse`.

### Bugs
1. **A program that builds or opens a table can't be released.**
   - *Input.* Make a program with `stet new app tool`, and add the package as README.md says. Remove
     the starter's src/rules.stet, src/main.tests and test/run.sh, make README.md's first example its
     src/main.stet, and run `stet release`.
   - *The right answer* is a release in out/. SPEC.md asks for a package that other programs import,
     and `stet release` is how they ship. The example has no claims of its own.
   - *What it did.* After over two minutes it built nothing, and exited with 1: `release: FAILED: 13
     claims aren't proved (deps/telecom.porting/builder.stet:121,
     deps/telecom.porting/format/layout.stet:301, deps/telecom.porting/format/proofs/bits.stet:107
     and 10 more)`. That was with stet 20270105-b000e3838.
   - README.md's second example fails too, with 15 claims, and so does a partner's program that only
     calls `open` and `lookup`. One that only calls `Number.parse` is released.
   - It fails the same way with `--fresh` or `--thorough`, after `stet prove deps`, with the package's
     proofs/found copied into the program's, and when the package is added from `stet publish`'s
     archive. The program's own `stet prove --thorough` names the same claims.
   - The gate can't see it. In the package, `stet prove --thorough` and `stet release` pass, and so do
     the program's `stet build` and `stet prove deps`. `stet publish` passes too, but warns that
     "programs that trust porting will have to prove the claims that they rely on", and lists
     `malformed-claim` errors in six files.
2. **A caller's generated tests are given Numbers that aren't phone numbers.** This is minor, since no
   way was found to make one outside a test.
   - *Input.* In that program's src/main.tests, after `import telecom/porting { Assignment, Number }`:
     ```stet
     test "reads back" (phone: Number) { expect Number.parse("{phone}") == phone }

     test "opens" (phone: Number) {
       table = porting.build([Assignment { first: phone, last: phone, carrier: 1 }], [])
       expect porting.open(table.bytes()).lookup(phone) == 1
     }
     ```
   - *The right answer* is that both pass. README.md says that a number is 1 to 18 digits and prints
     as them, and that `open` accepts each image that a build makes.
   - *What it did.* Both fail, with `Number { key: 200 }`, for one. That prints as 00, but isn't equal
     to `Number.parse("00")`. `build` accepts it, the table gives 00 no carrier, and `open` refuses the
     table's own bytes as `malformed`. So a partner's correct code fails its tests.

### What else was tried
All of it was right, and none of it is committed.
- An image of 4.5 GB, folded from 720 million moves among 65,536 carriers. It opened, a seventh of its
  moved numbers were looked up, and `patch_to`, `changes_to` and `merge` each took seconds.
- Forgeries with whole fields set near powers of two and ten, and the checksum mended: 3 million images
  of version 2, 180 million of version 1 with one block each, and 3 million patches. None panicked or
  was slow. A tenth of those that were accepted were then patched, compared, folded and merged.
- 6,000 pairs of unrelated tables, with blocks at the ends of each length, patched in both directions.
- Calls under a deadline that had passed, and builds that were stopped by a limit on time or memory. No
  call gave part of an answer, and the next build was right.
- Builds with `--dev` and `--no-avx512` gave the same image and patch. The month benchmark gave the same
  image and answers on one core, where test/month.stet's limits on time also held.
- Other processors, JavaScript and Wasm weren't tried.

### For the owner to decide
The six points of the first review are still open. There's one more, from a cost that README.md names.

7. **Repeating a day can take over "a few times" as long as folding it,** which is NOTES.md's limit.
   Take 1,000 blocks of 10,000 numbers, and a day that moves the first 100 of each, at rising times. It
   takes 0.5 ms to fold and 3.4 ms to repeat. With 25 blocks of 10^15 numbers and the first 4,000 of
   each, it's 0.5 ms and 7 ms, or 1.4 ms and 23 ms on one core. Is the limit only meant for a table
   like the benchmark's?
