# Notes

## Open questions
- **Does "elsewhere" rule out the branch where the customer asked?** I took it to. A request names
  the branch where it was made, and that branch is never offered for it, even after a delivery. A
  request that names no branch can be matched with any branch in its region.
- **Does a match hold the stock?** I took it not to, since the spec asks for a join. One spare
  garment is offered to every customer who asked for it.

## Rules that must always hold
1. If I apply every change that was reported, I have exactly the matches that a fresh join would find.
2. I only hear of real changes. Changes that cancel within a batch report nothing, and no match is
   reported twice, or as both lost and gained.
3. A branch is offered only while its stock exceeds the amount that it keeps for display.
4. A customer is only sent to another branch of their region, for the style and size that they asked for.
5. A batch that's refused changes nothing.
6. The work for a batch depends on the keys that it touches, however large the chain's stock is.

## Other rules
- A stock line is named by its branch and item, and carries its own region. To move a branch to
  another region, correct each of its lines.
- A match doesn't name a region, so it stands if its request and its line change region in one batch.
- Correcting a request's item loses its old matches and gains new ones, even at the same branch.
- A change in quantity reports nothing while the line stays offered.
- Stock on hand may be negative, and such a line isn't offered.
- The order within `gained` and `lost` means nothing, but the same batches always give the same order.
