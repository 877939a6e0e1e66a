# Notes

## Rules that must always hold
1. If I apply every change that was reported, I have exactly the matches that a fresh join would find.
2. I only hear of real changes. Changes that cancel within a batch report nothing, and no match is
   reported twice, or as both lost and gained.
3. A customer is only sent to another branch of their region, for the style and size that they asked
   for, and only while its stock exceeds the amount that it keeps for display plus its holds.
4. A batch that's refused changes nothing.
5. No garment is promised twice. After every batch, each line's holds fit within what it has above
   its display amount.
6. A hold ends only by my release, collection or withdrawal of its request, or by breaking at the end
   of a batch. Each broken hold is reported exactly once.
7. A transfer never makes or loses a garment, and never takes one that's on display or held.
8. A collection only sells the item that its request asks for.
9. The work for a batch depends on the keys that it touches, however large the chain's stock is, and
   however many holds there are elsewhere.
10. A batch takes no memory for each match that it doesn't report, and its result takes memory in
    proportion to what it reports.

## Other rules
- A stock line carries its own region. To move a branch to another region, correct each of its lines.
- A match or a hold stands if its request and its line go to another region in one batch.
- Correcting a request's item loses its old matches and gains new ones, even at the same branch.
- Stock on hand may be negative, and such a line isn't offered.
- A request that names no branch can be matched with any branch in its region.
- Adding a withdrawn request again doesn't bring its hold back, even in the same batch.
- The texts for "already exists" and "not found" speak of "a request, a stock line or a hold".
