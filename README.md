# stockmatch
Keeps customer requests matched with branch stock, and reports only the matches that each batch of
changes gains or loses.

A request matches a stock line if they have the same style, size and region, the line has more on
hand than it keeps for display, and it isn't at the branch where the customer asked.

## Using it
Add the package with `stet add PATH/TO/THIS/FOLDER shop/stockmatch`.

```stet
import shop/stockmatch { Item, Join, Line, Request, Stock }

fn main() {
  coat = Item { style: 4711, size: 12 }
  line = Line { branch: 20, item: coat }
  var join = Join.new()

  // A customer asks at branch 10, and branch 20 has a coat to spare.
  opening = join.apply([
    :add_request(1, Request { item: coat, region: 1, asked_at: some(10) }),
    :add_stock(line, Stock { region: 1, on_hand: 2, for_display: 1 }),
  ])

  for found in opening.gained { Console.print("request {found.request}: try {found.branch}") }

  // Branch 20 sells it, and has only the one on display left.
  sale = join.apply([:correct_stock(line, Stock { region: 1, on_hand: 1, for_display: 1 })])
  for gone in sale.lost { Console.print("request {gone.request}: {gone.branch} has run out") }
}
```
```text
request 1: try 20
request 1: 20 has run out
```
demo/main.stet is a longer example. Build it with `stet build demo/main.stet -o tmp/demo`.

| Call | What it does |
|-|-|
| `Join.new(seed = 0)` | Makes an empty join. If outsiders can choose ids or items, pass a random seed, which makes it hard to pick ones that collide. It never affects a result. |
| `apply(batch)` | Applies the changes in order, as one step, and returns the matches `gained` and `lost`. A match names a request, a branch and an item. |
| `matches_of(id)` | Returns a request's current matches, or none if there's no such request. |
| `request(id)`, `stock(line)` | Return what's stored, or none. |
| `request_count()`, `line_count()` | Say how many are stored. |

The changes are `add_request`, `correct_request`, `withdraw_request`, `add_stock`, `correct_stock`
and `withdraw_stock`. A correction replaces the whole row. If a change adds what already exists, or
corrects or withdraws what doesn't, `apply` fails with `Refused`, which has that change's index, and
none of the batch is applied.

## How it works
Requests and stock lines each have a flat hash table, with an index by region and item (side.stet).
A batch is first netted for each row. Only a row whose place in its index changes then probes the
other side, so most sales cost no probe at all. A table grows by splitting one small segment
(flat_table.stet), so it never stops to rehash the whole stock. It reuses the room of withdrawn
rows, but doesn't shrink.

These are times for one change, in batches of 1,000, on one 2.1 GHz core. To get your own, build
with `stet build bench/main.stet -o tmp/bench`, and run `tmp/bench 1000` for a million lines.

| Stock lines | A sale | A recount, of which half start or end an offer | A request, with 25 to 48 matches | Memory |
|-|-|-|-|-|
| 10,000 | 120 ns | 240 ns | 340 ns | 2 MB |
| 1,000,000 | 180 ns | 330 ns | 480 ns | 94 MB |
| 50,000,000 | 230 ns | 520 ns | 890 ns | 4 GB |

In batches of one, a change takes up to 2.5 times as long. Loading the 50 million lines took about
30 s, and no batch took over 4 ms.

## What's proved, and what's tested
Proved:
- A refused batch leaves the join exactly as it was.
- A line counts as offered exactly when it has more on hand than it keeps for display, so selling
  one never eats into the display. Keeping the matches in step with that is only tested.
- The check on a candidate branch turns down the one where the customer asked, and no other. That
  every match goes through this check is only tested.

Tested, against a plain version that joins everything afresh (tests/fresh_join.tests):
- Applying all the reported changes gives exactly the matches of a fresh join.
- Changes that cancel report nothing, and no match is reported twice, or as both gained and lost.
- A batch is refused exactly when one of its changes isn't allowed.

The hash tables are tested against a Map, and test/scale.stet checks by timing that a batch's work
doesn't grow with the join. Indexes and arithmetic that aren't proved safe are checked at run time.
