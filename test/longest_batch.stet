// Checks that not even a rare batch does work that grows with the chain, as one would if a table
// doubled all at once. test/scale.stet takes the best of many batches, and can't see that.
//
// A busy machine can make any batch slow, but seldom the same one again and again. So the very same
// batches are run several times, and each is given its best time. The worst of those is the test.
import stockmatch { Branch, Change, Item, Join, Line, Request, RequestId, Stock }

const max_runs = 6
const rows_per_batch = 100

// The small join is already large enough for its tables to split.
const small = 20_000
const large = 600_000

// Work that grew with the join would take about 30 times as long. Fresh memory comes in larger
// pages in a large join, which makes its worst batch take up to 4 times as long.
const max_slowdown = 10

// Where a chain's lines are kept: on shelves, as loose rows that a shelf offers, or as loose rows
// in an index of their own.
type Kind = shelved | deep | moved

// Each row is opened, has a batch refused, is corrected and is withdrawn.
type Stage = opening | refusal | correction | withdrawal

// Returns the changes for the nth row. Each has a style of its own, so it touches one key on each
// side.
fn changes_for(kind: Kind, stage: Stage, n: Int) -> [Change; 2] {
  item = Item { style: u32(n), size: 0 }
  line = Line { branch: Branch(n % 100), item }
  request = Request {
    item,
    region: if kind is :moved and n >= 100 { 2 } else { 1 },
    asked_at: none,
  }

  stock = Stock {
    region: request.region,
    on_hand: if kind is :deep { 1000 } else { 2 },
    for_display: 1,
  }

  match stage {
    :opening => [:add_stock(line, stock), :add_request(RequestId(n), request)]
    :refusal => [:withdraw_stock(line), :add_request(RequestId(n), request)]
    :correction => [
      :correct_stock(line, Stock { ..stock, on_hand: stock.on_hand + 1 }),
      :correct_request(RequestId(n), Request { ..request, asked_at: some(100) }),
    ]
    :withdrawal => [:withdraw_stock(line), :withdraw_request(RequestId(n))]
  }
}

// Returns how many matches a batch reported, or none if it was refused.
fn reported(edit join: Join, batch: [Change]) -> Int? {
  delta = join.apply(batch) catch _ { return none }
  delta.gained.size + delta.lost.size
}

table expected(stage: Stage) -> Int? {
  :opening or :withdrawal => some(rows_per_batch)
  :correction             => some(0)
  :refusal                => none
}

// Returns the time of the slowest batch in a join's life. It stops trying once that's short enough.
fn longest_batch(kind: Kind, size: Int, enough: Duration) -> Duration {
  var best = List.filled(Stage.all.size * size / rows_per_batch, 1h), batch = List<Change>()
  for _ in 0..max_runs {
    if best.all(time => time <= enough) { break }
    var join = Join.new(), number = 0
    for stage in Stage.all {
      for first in 0..size by rows_per_batch {
        batch.clear()
        for n in first..first + rows_per_batch { batch.extend(changes_for(kind, stage, n)) }
        start = Clock.monotonic()
        count = reported(edit join, batch)
        best[number] = min(best[number], Clock.monotonic() - start)
        number += 1
        if count != expected(stage) { panic("{kind.name}: wrong result of {stage.name} {first}") }
      }
    }
  }

  best.max() else panic("there are batches")
}

fn main() -> u8 {
  for kind in Kind.all {
    on_small = longest_batch(kind, small, 0s)
    on_large = longest_batch(kind, large, on_small * max_slowdown)
    Console.print("{kind.name}: at worst {on_small} on the small join, and {on_large} on the large")
    if on_large > on_small * max_slowdown { return 1 }
  }

  0
}
