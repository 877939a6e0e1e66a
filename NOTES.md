# Notes

## Open questions
None.

## Rules that must always hold
1. If I apply every change that was reported, I have exactly the matches that a fresh join would find.
2. I only hear of real changes. Changes that cancel within a batch report nothing, and no match is
   reported twice, or as both lost and gained.
3. A branch is offered only while its stock exceeds the amount that it keeps for display plus its holds.
4. A customer is only sent to another branch of their region, for the style and size that they asked for.
5. A batch that's refused changes nothing.
6. The work for a batch depends on the keys that it touches, however large the chain's stock is, and
   however many holds there are elsewhere.
7. No garment is promised twice. After every batch, each line's holds fit within what it has above
   its display amount.
8. A hold ends only by my release, collection or withdrawal of its request, or by breaking at the end
   of a batch. Each broken hold is reported exactly once.
9. A transfer never makes or loses a garment. The two lines have as many on hand between them as
   before.
10. A transfer never takes a garment from the sender's display, or one that's held.
11. A collection only sells the item that its request asks for.
12. Neither a batch nor its result takes memory for each match that it doesn't report.

## Other rules
- A stock line is named by its branch and item, and carries its own region. To move a branch to
  another region, correct each of its lines.
- A match doesn't name a region, so it stands if its request and its line change region in one batch.
  So does a hold.
- Correcting where requests were asked costs about the same whether or not their branches have moved.
- A result takes memory in proportion to what it reports, whatever the size of its batch.
- Correcting a request's item loses its old matches and gains new ones, even at the same branch.
- A change in quantity reports nothing while the line stays offered.
- Stock on hand may be negative, and such a line isn't offered.
- The order within `gained`, `lost` and `broken` means nothing, but the same batches always give the
  same order.
- A request that names no branch can be matched with any branch in its region.
- A match alone holds nothing. A hold keeps one garment of one line for one request, which has one
  hold at most, and no matches while it has one. Stock on hand includes held garments.
- A hold is refused as "not found" if there's no such request, as "already exists" if the request has
  a hold, and as "not available" if the branch isn't one of its matches at that point in the batch.
- A release or a collection is refused as "not found" if there's no hold. A collection withdraws the
  request and takes one from the held line. It's refused as "not available" if that line is gone or
  has less than one on hand, or if the request is for another item at that point in the batch.
- Withdrawing a request releases its hold at once, and adding it again doesn't bring the hold back.
- No addition, correction or withdrawal is refused because of a hold. When the batch ends, a hold
  breaks if its line is gone, or its request has another item or region than the line, or was asked
  at that branch. Then a line's newest holds break until the rest fit above its display amount.
- Until then a hold counts like any other. So it can be collected after its request was corrected to
  another region, or its line's stock was lowered, even if that takes the garment on display.
- A broken hold's request is matched again in the same result, and the hold never comes back by itself.
- A transfer takes its count from the sender's stock on hand and adds it to the receiver's, in any
  region. A hold never goes with the garment.
- A transfer is refused as "not found" if either branch has no line for the item at that point in the
  batch. It's refused as "not available" if it would leave the sender with less than its display
  amount plus its holds, or the receiver with more than 2,147,483,647 on hand, held garments included.
  A hold that's going to break when the batch ends still counts.
- A transfer of no garments, or from a branch to itself, changes nothing, and can only be refused as
  "not found".
- The texts for "already exists" and "not found" speak of "a request, a stock line or a hold".
