# stockmatch
When a customer asks a shop for a size that it hasn't got, this package tells a chain which other
branches in the region can spare one. You give it batches of changes to requests and stock, and it
returns just the matches that each batch gained or lost. A branch can also hold a garment for a
customer, or send garments to another branch.

An *item* is a style in one size, and a *line* is one branch's stock of an item. A request matches a
line if they have the same item and region, the line has more on hand than it keeps for display and
for its holds, and it isn't at the branch where the customer asked.

## Keeping requests matched
Add the package to your project with `stet add PATH/TO/THIS/FOLDER shop/stockmatch`. Then make a
`Join`, and pass each batch to `apply`.

```stet
import shop/stockmatch { Item, Join, Line, Request, Stock }

fn main() {
  coat = Item { style: 4711, size: 12 }
  line = Line { branch: 20, item: coat }
  var join = Join.new()

  // A customer asks at branch 10, and branch 20 has a coat to spare.
  opening = join.apply([
    :add_request(1, Request { item: coat, region: 1, asked_at: some(10) }),
    :add_stock(line, Stock { region: 1, on_hand: 2, for_display: 1 }),
  ])

  for found in opening.gained { Console.print("request {found.request}: try {found.branch}") }

  // Branch 20 sells it, and has only the one on display left.
  sale = join.apply([:correct_stock(line, Stock { region: 1, on_hand: 1, for_display: 1 })])
  for gone in sale.lost { Console.print("request {gone.request}: {gone.branch} has run out") }
}
```
```text
request 1: try 20
request 1: 20 has run out
```
There's a longer example in demo/main.stet, which you can run with `stet run demo/main.stet`.

`apply` makes a batch's changes in order, as one step. It returns the matches `gained` and `lost`,
and the holds `broken`, each of which names a request, a branch and an item.

You change requests with `add_request`, `correct_request` and `withdraw_request`, and lines with
`add_stock`, `correct_stock` and `withdraw_stock`. A correction replaces the whole row.

Each change is judged at its point in the batch. If one isn't allowed, none of the batch is applied,
and `apply` fails with `Refused`, which has that change's index and a reason. Adding what's there is
refused as `already_exists`, and correcting or withdrawing what isn't there as `not_found`.

| Call | What it returns |
|-|-|
| `matches_of(id)` | A request's current matches, or none if there's no such request. |
| `request(id)`, `stock(line)` | What's stored, or none. Stock on hand includes held garments. |
| `hold_of(id)` | A request's hold, or none. |
| `holders(line)` | The requests that hold a line, oldest first. |
| `request_count()`, `line_count()` | How many are stored. |

## Holds and transfers
A hold keeps one garment of one line for one request, which then has no matches. These changes go in
batches with the others, and are refused for the first reason that applies.

| Change | What it does | When it's refused |
|-|-|-|
| `hold(id, branch)` | It gives the branch's line its newest hold. | `not_found` if there's no such request, `already_exists` if it has a hold, and `not_available` if the branch isn't one of its matches. |
| `release(id)` | It ends the request's hold. | `not_found` if there's no hold. |
| `collect(id)` | It ends the hold, withdraws the request, and takes one from the held line's stock on hand. | `not_found` if there's no hold, and `not_available` if the line is gone or has less than one on hand, or the request is now for another item. |
| `transfer(Transfer { item, from, to, count })` | It moves stock on hand from one branch to another, in any region. | `not_found` if either branch has no line for the item, and `not_available` if the sender would have less than its display amount plus its holds, or the receiver more than 2,147,483,647. |

To send a held garment, release it first, which can be earlier in the same batch. A transfer of no
garments, or from a branch to itself, changes nothing, and can only be refused as `not_found`.

Withdrawing a request releases its hold at once. No addition, correction or withdrawal is refused
because of a hold. The hold breaks instead, when the batch ends:
1. A hold breaks if its line is gone, or its request has another item or region than the line, or
   was asked at that branch.
2. Then, while a line has more holds than garments above its display amount, its newest hold breaks.

`broken` lists each of those, with the item that was held, even if it was placed in the same batch.
Its request is matched again in the same result.

## What to watch for
- **Running out of memory loses the whole join,** and not just the batch. No call lists or saves
  what a join has, so keep your own record of the rows, and of the holds in the order they were
  placed.
- **A result can be far larger than its batch.** It takes memory in proportion to what it reports,
  and one line can gain a match with every request for its item in its region.
- **A running batch reserves more than it reports.** When a line's offer starts or ends, the batch
  reserves 24 bytes for each request for that item and region, even those that were asked at that
  branch and so get no match.
- **A join doesn't shrink.** It reuses the room of withdrawn rows, and even a refused batch may leave
  it larger.
- **A negative count panics** when you build the `Transfer`, so check one that comes from outside.
  `apply` panics if the join outgrows its 32-bit positions, which takes tens of gigabytes, or if a
  64-bit count overflows.
- **If outsiders can choose ids or items, pass a random seed** to `Join.new`. Otherwise they can pick
  ones that collide, and stall a batch. The seed never affects a result.
- **A match alone holds nothing,** and a hold that has broken never comes back by itself.
- **A hold counts until its batch ends, even if it's going to break.** Until then its garment can't
  be sent or held for someone else. And if a correction takes a held garment away, the same batch can
  still collect that hold, and can sell the garment on display by doing so.
- **The order within `gained`, `lost` and `broken` means nothing,** though the same batches always
  give the same order.
- **Stock is only compact if many branches carry the same items.** Where only one or two carry each
  style, a line takes 170 to 260 bytes.
- **Some lines are slower, and take about 60 bytes each,** though they give the same answers. They
  are the lines:
  - whose counts aren't among the first 13 small pairs that the join saw, where small is -4 to 27 on
    hand and up to 7 for display
  - that aren't in the region of the first line that their branch ever had, as after it has moved
  - whose branch came after the first 3,072 of its region, or the first 65,536 in all, counting those
    that have closed
- **One transfer, or one change that involves a hold, slows its whole batch.** Withdrawing a line or
  changing its region also takes time for each of its holds.
- **Moving requests to another region along with their lines takes time for each of their matches,**
  even those that stand and so aren't reported.
- **A rare batch is slower than the rest,** because one of the join's lists has to be copied, such as
  the requests for an item and region that it touches.
- **`stet add` takes a few minutes, and doesn't promise to prove every claim.** Run `stet prove deps`
  in your own project for that. It reports one call of `panic`, seven guards and five loops that may
  not end, but it counts those without the claims, which do prove that the loops end.

## Speed
bench/trading.stet opens a chain of 500 branches in 12 regions, and then trades, with a caller who
reads every match. These are the medians of 15 runs on one core of a shared Intel Xeon, where a run
can differ by a third or more. The whole program takes about 50 MB.

| Work | Batch size | Time | A change |
|-|-|-|-|
| Adding 10 million lines | 10,000 | 0.47 s | 47 ns |
| Adding 200,000 requests, with 27 matches each | 10,000 | 0.19 s | 940 ns |
| 3 million sales, deliveries and changes to requests, with 5 matches each | 1 | 1.4 s | 460 ns |
| 3 million more | 30 | 0.62 s | 210 ns |
| 3 million more | 1,000 | 0.53 s | 180 ns |

To get your own times, build it with `stet build bench/trading.stet -o tmp/trading`, and run that.
With the argument `deep_stock` or `scattered`, nearly every line is of the slower kind, and it takes
10 to 16 s and up to 690 MB. bench/main.stet times a chain of any size. With 50 million lines and
2.5 million requests it took 290 MB, and no 1,000 changes took over 7 ms.

Among those 10 million lines, a transfer takes about 1 µs alone, and 600 ns in a batch of 1,000. With
a hold for most of the 200,000 requests, a trade takes 350 to 600 ns in a batch of any of those sizes.
Among 4 million holds, placing or ending one takes 2 to 4 µs, and a hold takes about 150 bytes.

## What's proved
These are proved for every batch, seed and join, down to the hash tables. The claims are in
stockmatch.stet, and rules.stet says what their words mean. `stet prove` checks them in a few minutes.
- A new join is empty. `apply` refuses a batch exactly when one of its changes isn't allowed, and
  gives the index and reason of the first. Otherwise the requests and stock are what you'd get by
  making the changes in order.
- A refused batch changes nothing: every call that reads the join returns what it did before, in the
  same order.
- `gained` and `lost` are exactly how a fresh join after the batch differs from one before it. So
  changes that cancel report nothing, and no match is reported twice, or as both gained and lost.
- `matches_of` returns just the matches that a fresh join would find for the request, each once.
  `request_count` and `line_count` are the numbers of requests and lines that are stored.
- A customer is only sent to another branch of their region, which has the style and size that they
  asked for, and could sell one without eating into its display or its holds.
- Holds are placed, ended and broken just as "Holds and transfers" says, and `holders` lists them
  oldest first. `broken` has each hold that broke, once, and no other.
- No garment is promised twice: after every batch, though not partway through one, a line's holds fit
  within what it has above its display amount. Each is then for a request that wants that item in
  that region, and that wasn't made at that branch.
- Nobody loses a hold unawares. Unless the batch releases or collects it, or withdraws its request,
  it's still there afterward or is in `broken`.
- A transfer never makes or loses a garment, and never takes one that's on display or held.
- A collection only sells the item that its request asks for at that point in the batch.
- No index is out of range, and every loop ends.

## What's only tested
`stet test --scripts` checks these, which the proofs leave out.
- `apply` doesn't panic before the join has outgrown its positions.
- The order of a result doesn't depend on the seed, or on an earlier batch that was refused.
- A batch's work depends on the keys that it touches, however large the chain is. Usual batches are
  timed among a million rows or holds. The slowest batch in a join's life is timed up to 600,000
  requests and lines, without holds or transfers.
- Correcting where a request was asked costs about the same however many matches it keeps, and
  whether or not their branches have moved.
- The room of withdrawn rows and their holds is reused, and neither a batch nor its result takes
  memory for each match that it doesn't report.

The tests also compare the join with a plain model that joins everything afresh, and check its
matches on the benchmark's 10 million lines.

## Reading the code
Start at stockmatch.stet, which has the public calls. ledger.stet lays holds and transfers over the
plain join in sides.stet, and each file begins by saying what it's for. To read a file without its
proofs, run `stet doc FILE --code`.
