// Checks that the room of withdrawn rows is used again, so that a join which runs for years takes
// memory for the rows that it has, and not for all that it has seen.
//
// Style after style is launched. Each draws a rush of rows, and all but some are then withdrawn.
import runtime
import stockmatch { Branch, Change, Item, Join, Line, Region, Request, RequestId, Stock }
import tasks

const rush = 10_000
const launches = 200

// A launch also leaves entries in the tables, and memory comes in pages of up to 2 MB.
const max_bytes_per_row = 200
const slack = 6 << 20

// The rows of a rush, of each kind that the join keeps in its own way.
type Kind = requests | shelved_lines | deep_lines | moved_lines | holds

// Returns the changes that add the nth row of a launch, and that withdraw it.
fn Kind.changes(self, style: Int, n: Int) -> (Change, Change) {
  item = Item { style: u32(style), size: 0 }
  if self is :requests | :holds {
    id = RequestId(style * rush + n)
    return (:add_request(id, Request { item, region: 1, asked_at: none }), :withdraw_request(id))
  }

  // The first launch gives each branch its region.
  line = Line { branch: Branch(n), item }
  region = Region(if self is :moved_lines and style > 0 { 10 } else { n % 10 })
  stock = Stock { region, on_hand: if self is :deep_lines { 1000 } else { 2 }, for_display: 1 }
  (:add_stock(line, stock), :withdraw_stock(line))
}

// Gives each of a launch's requests a hold as it's added.
fn with_holds(style: Int, additions: [Change]) -> List<Change> {
  line = Line { branch: 0, item: Item { style: u32(style), size: 0 } }
  var changes: List<Change> = [:add_stock(line, Stock { region: 1, on_hand: rush, for_display: 0 })]
  for n, addition in additions {
    changes.extend([addition, :hold(RequestId(style * rush + n), 0)])
  }

  changes
}

fn launch(edit join: Join, kind: Kind, style: Int, left: Int) {
  rows = List.filled_by(rush, n => kind.changes(style, n))
  additions = rows.map(row => row.0)
  changes = (if kind is :holds { with_holds(style, additions) } else { additions })
    + rows[left..].map(row => row.1)
  for batch in changes.chunks(1000) { _ = join.apply(batch) }
}

// The runtime's figure can be 10 ms old.
fn memory_in_use() -> Int {
  _ = tasks.sleep(30ms)
  runtime.read(:memory) else panic("the runtime knows its memory")
}

fn main() -> u8 {
  // The joins are all kept, since memory that one gave up could hide the growth of the next.
  var joins = List<Join>(), status: u8 = 0
  for kind in Kind.all {
    for left in [0, 1, 64, 65, 100] {
      var join = Join.new()
      for style in 0..2 { launch(edit join, kind, style, left) }
      start = memory_in_use()
      for style in 2..2 + launches { launch(edit join, kind, style, left) }
      growth = memory_in_use() - start
      limit = launches * left * max_bytes_per_row + slack
      Console.print("{kind.name}, {left} left: grew by {growth} bytes, and may by {limit}")
      if growth > limit { status = 1 }
      joins.push(join)
    }
  }

  status
}
