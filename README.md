# stockmatch
Keeps customer requests matched with branch stock, and reports only the matches that each batch of
changes gains or loses. A branch can hold a garment for a customer, and send garments to another.

A request matches a stock line if they have the same style, size and region, the line has more on
hand than it keeps for display and for its holds, and it isn't at the branch where the customer
asked. A request that has a hold has no matches.

## Using it
Add the package with `stet add PATH/TO/THIS/FOLDER shop/stockmatch`.

```stet
import shop/stockmatch { Item, Join, Line, Request, Stock }

fn main() {
  coat = Item { style: 4711, size: 12 }
  line = Line { branch: 20, item: coat }
  var join = Join.new()

  // A customer asks at branch 10, and branch 20 has a coat to spare.
  opening = join.apply([
    :add_request(1, Request { item: coat, region: 1, asked_at: some(10) }),
    :add_stock(line, Stock { region: 1, on_hand: 2, for_display: 1 }),
  ])

  for found in opening.gained { Console.print("request {found.request}: try {found.branch}") }

  // Branch 20 sells it, and has only the one on display left.
  sale = join.apply([:correct_stock(line, Stock { region: 1, on_hand: 1, for_display: 1 })])
  for gone in sale.lost { Console.print("request {gone.request}: {gone.branch} has run out") }
}
```
```text
request 1: try 20
request 1: 20 has run out
```
demo/main.stet is a longer example. Build it with `stet build demo/main.stet -o tmp/demo`.

| Call | What it does |
|-|-|
| `Join.new(seed = 0)` | Makes an empty join. If outsiders can choose ids or items, pass a random seed, which makes it hard to pick ones that collide. It never affects a result. |
| `apply(batch)` | Applies the changes in order, as one step, and returns the matches `gained` and `lost`, and the holds `broken`. Each names a request, a branch and an item. |
| `matches_of(id)` | Returns a request's current matches, or none if there's no such request. |
| `request(id)`, `stock(line)` | Return what's stored, or none. Stock on hand includes held garments. |
| `hold_of(id)` | Returns a request's hold, or none. |
| `holders(line)` | Returns the requests that hold a line, oldest first. |
| `request_count()`, `line_count()` | Say how many are stored. |

The changes to rows are `add_request`, `correct_request`, `withdraw_request`, `add_stock`,
`correct_stock` and `withdraw_stock`. A correction replaces the whole row. If a change adds what
already exists, or corrects or withdraws what doesn't, `apply` fails with `Refused`, which has that
change's index and a reason, and none of the batch is applied.

**Running out of memory loses the whole join,** and not just the batch. No call lists or saves what
a join has, so keep your own record of the rows, and of the holds in the order they were placed. A
result takes memory in proportion to what it reports, which can be far more than its batch: one line
can gain a match with every request for its item in its region.

## Holds
A match alone holds nothing. A hold keeps one garment of one line for one request.

```stet
import shop/stockmatch { Item, Join, Line, Request, Stock }

fn main() {
  coat = Item { style: 4711, size: 12 }
  line = Line { branch: 20, item: coat }
  wanted = Request { item: coat, region: 1, asked_at: some(10) }
  var join = Join.new()
  _ = join.apply([
    :add_stock(line, Stock { region: 1, on_hand: 3, for_display: 1 }),
    :add_request(1, wanted),
    :add_request(2, wanted),
    :add_request(3, wanted),
  ])

  // Branch 20 puts its two spare coats aside, so it has none to offer the third customer.
  holding = join.apply([:hold(1, 20), :hold(2, 20)])
  Console.print("held for {join.holders(line)}, and {holding.lost.size} matches lost")

  // One is sold by mistake, which breaks the newer hold.
  sale = join.apply([:correct_stock(line, Stock { region: 1, on_hand: 2, for_display: 1 })])
  for hold in sale.broken {
    Console.print("ring request {hold.request} about {hold.branch}")
  }

  // The first customer buys hers.
  _ = join.apply([:collect(1)])
  Console.print("{join.stock(line)?.on_hand else 0} on hand")
}
```
```text
held for [1, 2], and 3 matches lost
ring request 2 about 20
1 on hand
```

These changes go in batches with the others. Each is judged at its point in the batch, and refuses
the whole batch with the first reason that applies.

| Change | What it does | When it's refused |
|-|-|-|
| `hold(id, branch)` | Gives the branch's line its newest hold. | `not_found` if there's no such request, `already_exists` if it has a hold, and `not_available` if the branch isn't one of its matches. |
| `release(id)` | Ends the request's hold. | `not_found` if there's no hold. |
| `collect(id)` | Ends the hold, withdraws the request, and takes one from the held line's stock on hand. | `not_found` if there's no hold, and `not_available` if the line is gone or has less than one on hand, or the request is now for another item. |

Withdrawing a request releases its hold at once. No change to a row is refused because of a hold.
The hold breaks instead, when the batch ends, and until then it counts like any other:
1. A hold breaks if its line is gone, or its request has another item or region than the line, or
   was asked at that branch.
2. Then, while a line has more holds than garments above its display amount, its newest hold breaks.

`broken` lists each of those, with the item that was held, even if it was placed in the same batch.
Its request is matched again in the same result, and the hold never comes back by itself.

## Transfers
`transfer` takes a count from one branch's stock on hand and adds it to another's, in any region.

```stet
import shop/stockmatch { Item, Join, Line, Request, Stock, Transfer }

fn main() {
  coat = Item { style: 4711, size: 12 }
  var join = Join.new()
  _ = join.apply([
    :add_stock(Line { branch: 20, item: coat }, Stock { region: 1, on_hand: 4, for_display: 1 }),
    :add_stock(Line { branch: 40, item: coat }, Stock { region: 2, on_hand: 0, for_display: 1 }),
    :add_request(2, Request { item: coat, region: 2, asked_at: none }),
  ])

  sent = join.apply([:transfer(Transfer { item: coat, from: 20, to: 40, count: 3 })])
  for found in sent.gained { Console.print("request {found.request}: try {found.branch}") }
}
```
```text
request 2: try 40
```

The count can't be negative. Building a `Transfer` with one that is panics, so check a count that
comes from outside first.

A transfer goes in batches with the other changes, is judged at its point in the batch, and refuses
the whole batch with the first reason that applies:
1. `not_found` if either branch has no line for the item.
2. `not_available` if the sender would be left with less than its display amount plus its holds, or
   the receiver with more than 2,147,483,647 on hand.

A transfer of no garments, or from a branch to itself, changes nothing, and can only be refused as
`not_found`.

To send a held garment, release it first, which can be earlier in the same batch.

## How it works
Requests and stock lines each have a flat hash table by item and region (grid.stet), and a change to
either side probes the other. Requests also have a table by id (side.stet). A batch is first netted
for each row, and only a line whose offer starts or ends has any matches to report.

Stock is packed, since most of the time goes in waiting for memory (lines.stet). Each branch has a
seat among those of its region. An item's lines at 48 seats share a *shelf* of 32 bytes, which has
four bits for each line's counts and a mask of those that are offered. A request looks up one shelf
for every 48 seats of its region, and at most 64. Packing only pays if many branches carry the same
items: where only one or two carry each style, a line takes 170 to 260 bytes.

Some lines don't fit a shelf. They give the same answers, but each is kept as a row of its own, which
is slower and takes about 60 bytes. That's so for a line:
- whose counts aren't among the first 13 small pairs that the join saw, where small is -4 to 27 on
  hand and up to 7 for display
- that isn't in the region of the first line that its branch ever had, as after the branch has moved
- whose branch came after the first 3,072 of its region, or the first 65,536 in all, counting those
  that have closed

A corrected request may keep most of its matches, and those take no memory (corrections.stet). If it
only changes where it was asked, the join looks at just those two branches, and at the offers that
the batch starts or ends for its item and region. If it changes region in a batch that may move its
item's lines too, its matches are compared one by one, which takes about 25 ns for each.

The tables above only have what's free to be matched (ledger.stet). A request leaves them while it
has a hold, and a line's counts there leave out its held garments. A batch that has a transfer, or
changes a hold, or a request or a line that has one, is first worked out a change at a time
(draft.stet), and they then get its net effect. Any other batch goes straight to them. A line's
holds are linked to each other (holds.stet), so a batch only goes through them all if their line is
gone or has changed its region.

A table grows by splitting one small segment (flat_table.stet), so it never stops to rehash the whole
stock. It reuses the room of withdrawn rows, but doesn't shrink.

## Speed
bench/trading.stet opens a chain of 500 branches in 12 regions, and then trades, with a caller who
reads every match. These times are from one core of a shared AMD EPYC, and vary by about a tenth.

| Work | Batch size | Time | A change |
|-|-|-|-|
| Adding 10 million stock lines | 10,000 | 0.14 s | 14 ns |
| Adding 200,000 requests, with 27 matches each | 10,000 | 0.08 s | 400 ns |
| 3 million sales, deliveries and changes to requests, with 5 matches each | 1 | 0.76 s | 250 ns |
| 3 million more | 30 | 0.37 s | 120 ns |
| 3 million more | 1,000 | 0.30 s | 100 ns |

That's 1.7 s in all, and 50 MB, of which about 20 MB is the benchmark's own data and results. To get
your own times, build with `stet build bench/trading.stet -o tmp/trading`, and run that. Its argument
names a chain of another shape. In `deep_stock` and `scattered` hardly any line fits a shelf, and
they take 6 to 7 s and up to 660 MB.

bench/main.stet times a chain of any size. With 50 million lines and 2.5 million requests it took
290 MB, and no 1,000 changes took over 5 ms.

Those times are from before there were holds. Looking through each batch for holds adds about a
twentieth, even if there are none. With a hold for most of the benchmark's 200,000 requests, a trade
takes about 300 ns alone, and 400 ns in a batch of 1,000, since one change that involves a hold has
the whole batch worked out first. Among 4 million holds, placing, ending or breaking one takes 1 to
7 µs, and a hold takes about 150 bytes.

Among 10 million lines, a transfer takes about 1 µs alone, and 500 ns in a batch of 1,000. Like a
hold, one transfer has its whole batch worked out first.

## What's proved, and what's tested
These are proved of the public calls, for every batch, seed and join, however its lines are stored.
The claims are in stockmatch.stet, rules.stet says what their words mean, and the longer steps are
in proofs/.
- A new join is empty. `apply` refuses a batch exactly when one of its changes isn't allowed, and
  gives the index and reason of the first. Otherwise the requests and stock are what you'd get by
  making the changes in order.
- `gained` and `lost` are exactly how a fresh join after the batch differs from one before it. So
  changes that cancel report nothing, and no match is reported twice, or as both gained and lost.
- `matches_of` returns just the matches that a fresh join would find for the request, each once.
- A customer is only sent to another branch of their region, which has the style and size that they
  asked for, and could sell one without eating into its display or its holds.
- Holds are placed, ended and broken just as "Holds" above says, and `holders` lists them oldest
  first. `broken` has each hold that broke, once, and no other.
- No garment is promised twice: after every batch, a line's holds fit within what it has above its
  display amount. Each is then for a request that wants that item in that region, and that wasn't
  made at that branch.
- Nobody loses a hold unawares. Unless the batch releases or collects it, or withdraws its request,
  it's still there afterward or is in `broken`.
- A transfer never makes or loses a garment: its two lines have as many on hand between them just
  after it as just before. The transfer itself never takes a garment from the sender's display, or
  one that's held.
- A collection only sells the item that its request asks for at that point in the batch.
- A refused batch changes nothing: every call that reads the join returns what it did before, in the
  same order.
- `request_count` and `line_count` are the numbers of requests and lines that are stored.
- No index is out of range, and every loop ends.

The proofs cover all the storage too, down to the hash tables. They leave out these things:
- **Holds partway through a batch.** A hold only breaks when its batch ends. So if a correction takes
  a held garment away, the same batch can still collect that hold, and can sell the garment on
  display by doing so.
- **Panics.** `apply` panics if the join outgrows its 32-bit positions (limits.stet), which takes
  tens of gigabytes, or if a 64-bit count overflows. That it doesn't panic sooner is only tested.
- **The order within `gained`, `lost` and `broken`.** Tests check that it doesn't depend on the seed,
  or on an earlier batch that was refused.
- **Time.** That a batch's work depends on the keys that it touches is only tested:
  - test/scale.stet times usual batches, with holds and transfers too, among a million rows or holds.
  - test/longest_batch.stet times the slowest batch in a join's life, up to 600,000 requests and
    lines, without holds or transfers.
  - tests/work.tests counts steps, to check that other items' rows and holds add little to a batch,
    and that correcting where a request was asked costs about the same however many matches it keeps,
    and whether or not their branches have moved.

  A rare batch is slower because a list has to be copied. That's the requests or unshelved lines for
  an item and region that it touches, the pages of seats, or a list of a table's blocks of memory.
- **Memory.** It can run out, and a refused batch may leave the tables larger. These are only tested:
  - test/memory.stet checks that the room of withdrawn rows and their holds is reused.
  - test/unreported_matches.stet and test/quiet_batches.stet check that neither a batch nor its
    result takes memory for each match that it doesn't report.

Beside the proofs, tests/fresh_join.tests compares the join with a plain version that joins
everything afresh, with holds and transfers, and past the 65,536th branch. test/trading.stet compares
the matches on the benchmark's 10 million lines, without holds or transfers.

With nothing cached, `stet prove` takes three or four minutes. `stet add` takes nearly as long, but
doesn't promise to prove every claim, so run `stet prove deps` in your own project for that.
`stet add` reports one call of `panic`, seven guards and five loops that may not end. It counts those
without the claims, which do prove that the loops end. To read a file without its proofs, run
`stet doc FILE --code`.
