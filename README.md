# stockmatch
Keeps customer requests matched with branch stock, and reports only the matches that each batch of
changes gains or loses.

A request matches a stock line if they have the same style, size and region, the line has more on
hand than it keeps for display, and it isn't at the branch where the customer asked.

## Using it
Add the package with `stet add PATH/TO/THIS/FOLDER shop/stockmatch`.

```stet
import shop/stockmatch { Item, Join, Line, Request, Stock }

fn main() {
  coat = Item { style: 4711, size: 12 }
  line = Line { branch: 20, item: coat }
  var join = Join.new()

  // A customer asks at branch 10, and branch 20 has a coat to spare.
  opening = join.apply([
    :add_request(1, Request { item: coat, region: 1, asked_at: some(10) }),
    :add_stock(line, Stock { region: 1, on_hand: 2, for_display: 1 }),
  ])

  for found in opening.gained { Console.print("request {found.request}: try {found.branch}") }

  // Branch 20 sells it, and has only the one on display left.
  sale = join.apply([:correct_stock(line, Stock { region: 1, on_hand: 1, for_display: 1 })])
  for gone in sale.lost { Console.print("request {gone.request}: {gone.branch} has run out") }
}
```
```text
request 1: try 20
request 1: 20 has run out
```
demo/main.stet is a longer example. Build it with `stet build demo/main.stet -o tmp/demo`.

| Call | What it does |
|-|-|
| `Join.new(seed = 0)` | Makes an empty join. If outsiders can choose ids or items, pass a random seed, which makes it hard to pick ones that collide. It never affects a result. |
| `apply(batch)` | Applies the changes in order, as one step, and returns the matches `gained` and `lost`. A match names a request, a branch and an item. |
| `matches_of(id)` | Returns a request's current matches, or none if there's no such request. |
| `request(id)`, `stock(line)` | Return what's stored, or none. |
| `request_count()`, `line_count()` | Say how many are stored. |

The changes are `add_request`, `correct_request`, `withdraw_request`, `add_stock`, `correct_stock`
and `withdraw_stock`. A correction replaces the whole row. If a change adds what already exists, or
corrects or withdraws what doesn't, `apply` fails with `Refused`, which has that change's index, and
none of the batch is applied.

## How it works
Requests and stock lines each have a flat hash table by item and region (grid.stet), and a change to
either side probes the other. Requests also have a table by id (side.stet). A batch is first netted
for each row, and only a line whose offer starts or ends has any matches to report.

Stock is packed, since most of the time goes in waiting for memory (lines.stet). Each branch has a
seat among those of its region. An item's lines at 48 seats share a *shelf* of 32 bytes, which has
four bits for each line's counts and a mask of those that are offered. A request looks up one shelf
for every 48 seats of its region, and at most 64. Packing only pays if many branches carry the same
items: where only one or two carry each style, a line takes 170 to 260 bytes.

Some lines don't fit a shelf. They give the same answers, but each is kept as a row of its own, which
is slower and takes about 60 bytes. That's so for a line:
- whose counts aren't among the first 13 small pairs that the join saw, where small is -4 to 27 on
  hand and up to 7 for display
- that isn't in the region of the first line that its branch ever had, as after the branch has moved
- whose branch came after the first 3,072 of its region, or the first 65,536 in all, counting those
  that have closed

Correcting a request without changing its item compares its matches with lines of the last two kinds
one by one. That takes about 300 ns and 90 bytes for each of those matches, even if it stands.

A table grows by splitting one small segment (flat_table.stet), so it never stops to rehash the whole
stock. It reuses the room of withdrawn rows, but doesn't shrink.

## Speed
bench/trading.stet opens a chain of 500 branches in 12 regions, and then trades, with a caller who
reads every match. These times are from one core of a shared AMD EPYC, and vary by about a tenth.

| Work | Batch size | Time | A change |
|-|-|-|-|
| Adding 10 million stock lines | 10,000 | 0.14 s | 14 ns |
| Adding 200,000 requests, with 27 matches each | 10,000 | 0.08 s | 400 ns |
| 3 million sales, deliveries and changes to requests, with 5 matches each | 1 | 0.76 s | 250 ns |
| 3 million more | 30 | 0.37 s | 120 ns |
| 3 million more | 1,000 | 0.30 s | 100 ns |

That's 1.7 s in all, and 50 MB, of which about 20 MB is the benchmark's own data and results. To get
your own times, build with `stet build bench/trading.stet -o tmp/trading`, and run that. Its argument
names a chain of another shape. In `deep_stock` and `scattered` hardly any line fits a shelf, and
they take 6 to 7 s and up to 660 MB.

bench/main.stet times a chain of any size. With 50 million lines and 2.5 million requests it took
290 MB, and no 1,000 changes took over 5 ms.

## What's proved, and what's tested
These are proved of the public calls, for every batch, seed and join, whether a line is on a shelf
or not. The claims are in stockmatch.stet, and rules.stet says what they mean by a fresh join.
- A new join is empty. `apply` refuses a batch exactly when one of its changes isn't allowed, and
  gives the index and reason of the first. Otherwise the rows are those that the changes lead to.
- `gained` and `lost` are exactly how a fresh join after the batch differs from one before it. So
  changes that cancel report nothing, and no match is reported twice, or as both gained and lost.
- `matches_of` returns just the matches that a fresh join would find for the request, each once.
- A customer is only sent to another branch of their region, which has the style and size that they
  asked for, and could sell one without eating into its display.
- After a refused batch, `request`, `stock`, both counts and `matches_of` return what they did
  before, and `matches_of` in the same order.
- The counts are the numbers of requests and lines that are stored.
- No index is out of range, and every loop ends.

The proofs go down through the shelves, the palette, the seats and the hash tables, and none is left
to a test. Their longer steps are in proofs/. They stop here:
- They speak of calls that return or refuse. `apply` panics if the join outgrows its 32-bit
  positions (limits.stet), which takes tens of gigabytes. That's checked at run time, as is the
  overflow of a few 64-bit counters. That it doesn't panic sooner is only tested, and memory can
  run out.
- They say nothing of the order within `gained` and `lost`. Tests check that it doesn't depend on
  an earlier batch that was refused, or on the seed, even once every table has split.
- They say nothing of time. That a batch's work doesn't grow with the join is only timed: the usual
  batch by test/scale.stet, and the longest in a join's life, up to 600,000 requests and lines, by
  test/longest_batch.stet. tests/work.tests checks that rows of any kind for another item don't slow
  a batch down. A rare batch does still copy a list: of the requests or the unshelved lines for an
  item and region that it touches, of pages of seats, or of segments or chunks, each of which has
  room for thousands of values.
- They say nothing of memory, and a refused batch may leave the tables larger. That the room of
  withdrawn rows is reused is only tested, by test/memory.stet.

tests/fresh_join.tests also compares the join with a plain version that joins everything afresh,
past the 65,536th branch too, and test/trading.stet does so on the benchmark's 10 million lines.

With nothing cached, `stet prove` takes three or four minutes, and `stet add` nearly as long, since
it proves the package. It reports one call of `panic`, seven guards and four loops that may not end.
It counts those without the claims, which do prove that the loops end. To read a file without its
proofs, run `stet doc FILE --code`.
