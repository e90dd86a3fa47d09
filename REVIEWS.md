# Reviews

## 2027-01-07, at c6aea7d
**No bug was found.**

### What was tried
All of it was done from a separate program that added the package as README.md says.
- Both of README.md's examples print what they say.
- 836 invented histories, each of seven folds, merges or rebuilds, on one core or on four. They had
  every length of number, vast blocks, ties for the commonest carrier, counts on each side of 512,
  4,096 and 65,536, up to 65,536 carriers, times near the largest u64, and several flaws at once.
  Each image, lookup, run and refusal matched a separate model in Python. Each image opened, and
  each step's patch gave the right bytes in both directions.
- The last table of each history was also written by the package's own version 1, from 776ec50. Each
  opened to today's bytes.
- 416 images, of both versions, and 416 patches were cut short at every length, and all were refused.
  Four million forgeries of each kind, with the CRC-32C mended, caused no panic.
- Ten million moves in one block, as a run, a stride, at random, all of one number, and making an
  exact tie. Also 25 million blocks of one number. No call took over 3 s.
- Sixteen tasks opened, folded, merged and patched one table at once, and all got the same bytes.

### For the owner to decide
These follow from gaps that README.md or NOTES.md names, so they aren't counted as bugs. Each was seen,
and could hurt a user. T has the block 0000 to 0999 with carrier 1, and a move of 0123 to 2 at 100.

1. **A repeated day can silently undo part of a merge.** Merge 2 into 9 in T, and fold T's move in
   again. It's accepted, and 0123 has the retired id 2. A rebuild from the unedited history brings
   that id back too, and a rebuild is the only cure for a late move. Should a table remember merges?
2. **A repeated day can silently undo a later move that has the same time.** Fold 0123 to 3 at 100
   into T, and then fold T's move in again. 0123 goes back to 2. That's the rule for ties, but it's
   easy to meet if times are dates and there are several folds a day.
3. **A time within the limit can still stop the folds.** README.md's example allows an hour ahead.
   Fold 0456 to 3 at 3,700 into T, with that as the limit. A real move of 0123 to 3 at 200 is then
   `late`, and takes its whole fold with it until someone builds from scratch. So does a single
   straggler, such as 0456 to 3 at 99 in T, though that number has never moved.
4. **A partner who merges too early can't take the patches that are on their way.** Merge 2 into 9 in
   T, and apply the patch from T to the next day. It's the `wrong_table`. README.md tells partners to
   merge for themselves, but not that it has to be at the same point among the patches as the builder.
5. **An old patch applies again if its change was rolled back.** Patch T so that its block has carrier
   5, patch it back, and deliver the first patch again. It's accepted, and the block has 5 again,
   since a patch knows a table only by its bytes.
6. **Images and patches aren't signed.** Change byte 34 of T's image to 7 and mend the checksum. It
   opens, and 0123 has carrier 7. So they're only as safe as the channel that brings them.
