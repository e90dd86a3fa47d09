# Notes

## Open questions about the spec
None.

## Rules that must always hold
1. A number's latest move always wins, and a number that never moved has its block's carrier. A merge
   counts as changing the old carrier to the new in every block and move so far, here and in rule 4.
2. An unassigned number never gets a carrier.
3. Leading zeros matter: 0123 and 123 are different numbers.
4. A fold that's accepted gives the same bytes as building from scratch, old moves or not.
5. Each block's default is its commonest carrier, and it uses the smaller of its two forms.
6. A lookup reads the image in place, without unpacking it or allocating.
7. An image that's damaged by accident is refused when it's opened, and no image, even a forged one,
   crashes the program that opens it.
8. An image of every earlier version opens, and becomes the same bytes that a build would make today.
9. Memory stays in proportion to the blocks and moves, however many carriers there are.
10. A fold says `late` only where the table can't tell what a number's carrier should be. That's when
    the number's deciding move in that fold is in a block that the table already had, is older than
    the table's newest, and isn't to the carrier that the table gives the number now.
11. A fold never turns back the time of a table's newest move. Only a patch can.
12. No move with a time beyond a call's limit gets into a table.
13. A patch that's applied to its old table gives exactly the new table's bytes.
14. A number is in a listed run exactly if its lookup differs, and the run gives both its answers.
15. No patch, however damaged or forged, crashes a partner, gives a table that wouldn't open, or takes
    time or memory out of proportion to the table and the patch.
16. Making a patch, applying it, listing the changes and merging never go through a vast block number
    by number.
17. After a merge, each number that had the old carrier has the new one, and every other number has
    the answer that it had.
18. A program that adds the package as README.md says can be released, whichever calls it makes, with
    no proofs from its author.
19. Every number that a caller can get, even in a test, prints as digits that read back as that same
    number.

## Other rules
- If carriers tie for commonest in a block, the one with the lowest id is the default.
- If the two forms take the same number of bytes, the block uses the bitmap.
- If the input has several flaws, the first move listed that's beyond the limit is refused first, then
  the first late move listed, then a range that isn't a block, and then whichever overlap or
  unassigned move comes first in the order of the numbers.
- If the same move is listed twice, the later copy is the deciding one. So that's its place in the
  list, when a refusal names the first late move.
- A fold with no old moves pays nothing for their check. For a table and a day like the month
  benchmark's, repeating the day takes at most a few times as long as folding it did.
- A fold only adds blocks. Withdrawing one, or reassigning it other than by a merge, takes a build
  from scratch, which partners can get as a patch. So a day that's folded in again has to leave out
  its blocks, or it's refused as `assigned_twice`.
- A patch between equal tables is at most 100 bytes, and one for a day of the month benchmark is at
  most 500,000, even if the day brings in a carrier or changes which is commonest in a block. A block
  that's added, withdrawn, split or reassigned costs at most in proportion to its moved numbers.
- For such a day, making the patch, applying it and listing the changes each take no longer than
  building the table.
- A merge is never refused, and keeps the blocks and the time of the newest move. If its two carriers
  are the same, or no number has the old one, it gives the same bytes.
- A table doesn't remember a merge, so a later block or move that uses the old id is judged as any
  other is.
- On the month benchmark's table, a merge takes at most three times as long as building it.
- A patch knows its two tables by a CRC-64 of their bytes, and like an image it has no signature. One
  that's changed on purpose, with its checksums mended, can be applied and give other carriers.
- If a table is rolled back to the bytes that it had, a patch from those bytes applies again.
- A forged patch whose flaw only shows as it's applied is `damaged` to its old table, and is the
  `wrong_table` or `already_applied` to others.
- Images are written in version 2, which the package that wrote version 1 can't open. So partners
  have to upgrade before whoever builds.
- An image has no signature, since partners get it by a channel that they trust. One that's changed
  on purpose, with its checksum mended, can open and give other carriers.
- Blocks that touch stay separate blocks, even if they have the same carrier.
- A move to the carrier that a number already has is accepted, and counts as a move at that time.
- An image that has no blocks, but has a time for its newest move, is refused as malformed.
