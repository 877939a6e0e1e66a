// Keeps customer requests matched with branch stock, and reports only the matches that each batch
// of changes gains or loses.
//
// A request matches a stock line for the same item in the same region, if that line is at another
// branch than the one where the customer asked, and has more than it keeps for display.

pub module

part one_change, many_changes

import ./lines { Lines }
import ./notices { Notices, add_askers }
import ./report { Report }
import ./rows { Asker, Listing, RegionalItem }
import ./side { Move, Side }

pub type RequestId = rows.RequestId
pub type Branch = rows.Branch
pub type Region = rows.Region
pub type Item = rows.Item
pub type Request = rows.Request
pub type Line = rows.Line
pub type Stock = rows.Stock

// An addition needs an id or a line that isn't in use, and the others need one that is. A
// correction replaces the whole row.
pub type Change =
  | add_request(RequestId, Request)
  | correct_request(RequestId, Request)
  | withdraw_request(RequestId)
  | add_stock(Line, Stock)
  | correct_stock(Line, Stock)
  | withdraw_stock(Line)

// A branch that can supply the item for a request.
pub type Match = rows.Match

// The net effect of a batch. No match is in it twice, so the lists can be applied in either order.
pub data Delta { gained: List<Match> = [], lost: List<Match> = [] }

pub type Reason = already_exists | not_found

// Says why a batch was refused. `index` is the position of its first bad change.
pub data Refused { index: Int, reason: Reason }

Refused is Shown {
  fn text(self) -> Text {
    match @reason {
      :already_exists => "change {@index} adds a request or a stock line that already exists"
      :not_found => "change {@index} names a request or a stock line that doesn't exist"
    }
  }
}

pub type Join { requests: Side<Request>, lines: Lines, report: Report, notices: Notices }

// The seed varies the hashing, and never affects a result. If outsiders can choose ids or items,
// pass a random one, so that they can't pick some that collide and slow the join down.
pub fn Join.new(seed: u64 = 0) -> Join {
  Join {
    requests: Side.new(seed),
    lines: Lines.new(seed),
    report: Report.new(),
    notices: Notices.new(),
  }
}

// Applies the changes in order, as one step, and returns the matches that appeared or vanished.
pub fn Join.apply(edit self, batch: [Change]) -> Delta fails Refused {
  if batch is [change] and @apply_one(change) is some(delta) { return delta }
  @apply_many(batch)
}

pub fn Join.request(self, id: RequestId) -> Request? { @requests.get(id) }

pub fn Join.stock(self, line: Line) -> Stock? { @lines.get(line) }

pub fn Join.request_count(self) -> Size { @requests.size() }

pub fn Join.line_count(self) -> Size { @lines.size() }

// Returns a request's current matches, or none if there's no such request.
pub fn Join.matches_of(self, id: RequestId) -> List<Match>? {
  request = try @request(id)
  var matches = List<Match>()
  if request.listing(id) is some(listing) { @lines.probe(listing, edit matches) }
  matches
}
