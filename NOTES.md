# Notes

## Open questions about the spec
None.

## Rules that must always hold
1. A number's latest move always wins, a number that never moved has its block's carrier, and an
   unassigned number never gets a carrier.
2. Leading zeros matter, so 0123 and 123 are different numbers. Every number that a caller can get,
   even in a test, prints as digits that read back as that same number.
3. A merge counts as changing the old carrier to the new in every block and move so far. So each
   number that had the old carrier has the new one, and every other has the answer that it had.
4. A fold that's accepted gives the same bytes as building from scratch, old moves or not. An image
   of every earlier version opens, and becomes those bytes too.
5. Each block's default is its commonest carrier, and it uses the smaller of its two forms.
6. A fold says `late` only where the table can't tell what a number's carrier should be. That's when
   the number's deciding move in that fold is in a block that the table already had, is older than
   the table's newest, and isn't to the carrier that the table gives the number now.
7. No move with a time beyond a call's limit gets into a table.
8. Only a patch can turn back the time of a table's newest move.
9. A patch that's applied to its old table gives exactly the new table's bytes.
10. A number is in a listed run exactly if its lookup differs, and the run gives both its answers.
11. An image that's damaged by accident is refused when it's opened. No image or patch, however
    damaged or forged, crashes the program that takes it. No patch gives a table that wouldn't open,
    or takes time or memory out of proportion to the table and the patch.
12. A lookup reads the image in place, without unpacking it or allocating.
13. Memory stays in proportion to the blocks and moves, however many carriers there are. Making a
    patch, applying it, listing the changes and merging never go through a vast block number by
    number.
14. A program that adds the package as README.md says can be released, whichever calls it makes, with
    no proofs from its author.

## Other rules
- If a block's two forms take the same number of bytes, it uses the bitmap.
- Blocks that touch stay separate blocks, even if they have the same carrier.
- A move to the carrier that a number already has is accepted, and counts as a move at that time.
- If the input has several flaws, a `future` move is refused first, then a `late` one, then a range
  that isn't a block, and then whichever overlap or unassigned move has the lowest number.
- If the same move is listed twice, the later copy is the deciding one. So that's its place in the
  list, when a refusal names the first late move.
- A day that's folded in again has to leave out its blocks, or it's refused as `assigned_twice`.
- An image that has no blocks, but has a time for its newest move, is refused as malformed.
- Images are written in version 2, which the package that wrote version 1 can't open. So partners
  have to upgrade before whoever builds.
- If a table is rolled back to the bytes that it had, a patch from those bytes applies again.
- A forged patch whose flaw only shows as it's applied is `damaged` to its old table, and is the
  `wrong_table` or `already_applied` to others.
- A patch between equal tables is at most 100 bytes, and one for a day of the month benchmark is at
  most 500,000, even if the day brings in a carrier or changes which is commonest in a block. A block
  that's added, withdrawn, split or reassigned costs at most in proportion to its moved numbers.
- For a table and a day like the month benchmark's, making the patch, applying it and listing the
  changes each take no longer than building the table, and a merge at most three times as long.
  Repeating the day takes at most a few times as long as folding it did.
- A fold with no old moves pays nothing for their check.
