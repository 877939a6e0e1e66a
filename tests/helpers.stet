// The sample rows and the helpers that tests share. It isn't a .tests file, since the scripts in
// test/ use it too.
import stockmatch {
  Branch, Change, Count, Delta, Hold, Item, Join, Line, Match, Refused, Region, Request, RequestId,
  Stock, Transfer,
}

pub const coat = Item { style: 100, size: 12 }
pub const larger_coat = Item { style: 100, size: 14 }
pub const dress = Item { style: 200, size: 12 }

// A request for a coat in region 1, which was asked at branch 10.
pub const wanted = Request { item: coat, region: 1, asked_at: some(10) }

pub fn coats_at(branch: Int, item: Item = coat) -> Line { Line { branch: Branch(branch), item } }

// The stock of a line that keeps one for display.
pub fn stock_of(on_hand: i32, region: Region = 1) -> Stock {
  Stock { region, on_hand, for_display: 1 }
}

// A request's match, and its hold, for a coat at a branch.
pub fn at(request: RequestId, branch: Branch) -> Match { Match { request, branch, item: coat } }

pub fn held(request: RequestId, branch: Branch) -> Hold { Hold { request, branch, item: coat } }

pub fn send(count: Count, from: Int, to: Int) -> Change {
  :transfer(Transfer { item: coat, from: Branch(from), to: Branch(to), count })
}

pub fn on_hand(join: Join, branch: Int, item: Item = coat) -> i32? {
  join.stock(coats_at(branch, item))?.on_hand
}

// What branches 20, 30 and 40 have on hand.
pub fn counts(join: Join) -> List<i32> { [20, 30, 40].filter_map(branch => on_hand(join, branch)) }

// Returns why a batch is refused, or none if it's applied.
pub fn refusal_of(edit join: Join, batch: [Change]) -> Refused? {
  _ = join.apply(batch) catch refused { return refused }
  none
}

pub fn apply_quietly(edit join: Join, batch: [Change]) {
  if join.apply(batch) != Delta {} { panic("expected no change to the matches") }
}
