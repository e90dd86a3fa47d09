# Notes

## Open questions about the spec
1. **What makes a move the latest?** Each move has a time, and the greatest time wins, in whatever
   order the moves are listed. Of two with the same time, the one listed or folded in later wins.
2. **What if a move arrives late?** An image keeps only the time of its newest move, since a time
   for each number would be several times larger than all the rest. So a fold can't tell whether an
   older move has been overtaken, and refuses it. Building from scratch accepts it. So
   one straggler stops a whole day's fold, even if it's in a block that the same fold assigns.
3. **What if a move names an unassigned number?** The whole build or fold is refused. If the move
   were dropped and its block assigned on a later day, folding and building would disagree.
4. **Can a day's changes withdraw a block, or assign it again?** No. They're new blocks and moves.
   Anything else takes a build from scratch.
5. **May the image's format change?** It did, to version 2, since lookups in version 1 took over half
   as long again however they were tuned. Images of version 1 still open. But a partner who has the
   earlier package can't open version 2, so partners have to upgrade before whoever builds.
6. **What if a move's time is far in the future?** It's accepted, since the package has no clock and
   doesn't know the unit. But after one time in milliseconds among seconds, every later fold with a
   move is refused as late, until someone corrects that move and builds from scratch. The
   alternative is for `build` and `fold` to take the latest time that they should believe.
7. **Does a partner need to know who made an image?** It's assumed not. Someone who changes an image
   and mends its checksum can give numbers other carriers, and it still opens. The alternative is a
   signature.

## Rules that must always hold
1. A number's latest move always wins, and a number that never moved has its block's carrier.
2. An unassigned number never gets a carrier.
3. Leading zeros matter: 0123 and 123 are different numbers.
4. Folding in changes gives the same bytes as building from scratch.
5. Each block's default is its commonest carrier, and it uses the smaller of its two forms.
6. A lookup reads the image in place, without unpacking it or allocating.
7. An image that's damaged by accident is refused when it's opened, and no image, even a forged one,
   crashes the program that opens it.
8. An image of version 1 opens, and becomes the same bytes that a build would make today.
9. Memory stays in proportion to the blocks and moves, however many carriers there are.

## Other rules
- If carriers tie for commonest in a block, the one with the lowest id is the default.
- If the two forms take the same number of bytes, the block uses the bitmap.
- If the input has several flaws, a late move is refused first, then a range that isn't a block, and
  then whichever overlap or unassigned move comes first in the order of the numbers.
- Blocks that touch stay separate blocks, even if they have the same carrier.
- A move to the carrier that a number already has is accepted, and counts as a move at that time.
- An image that has no blocks, but has a time for its newest move, is refused as malformed.
