// Keeps customer requests matched with branch stock, and reports only the matches that each batch
// of changes gains or loses.
//
// A request matches a stock line for the same item in the same region, if that line is at another
// branch than the one where the customer asked, and has more than it keeps for display.

pub module

import ./lines { Lines }
import ./rows { Asker, Listing }
import ./side { Move, Side }

pub type RequestId = rows.RequestId
pub type Branch = rows.Branch
pub type Region = rows.Region
pub type Item = rows.Item
pub type Request = rows.Request
pub type Line = rows.Line
pub type Stock = rows.Stock

// An addition needs an id or a line that isn't in use, and the others need one that is. A
// correction replaces the whole row.
pub type Change =
  | add_request(RequestId, Request)
  | correct_request(RequestId, Request)
  | withdraw_request(RequestId)
  | add_stock(Line, Stock)
  | correct_stock(Line, Stock)
  | withdraw_stock(Line)

// A branch that can supply the item for a request.
pub data Match { request: RequestId, branch: Branch, item: Item }

// The net effect of a batch. No match is in it twice, so the lists can be applied in either order.
pub data Delta { gained: List<Match> = [], lost: List<Match> = [] }

pub type Reason = already_exists | not_found

// Says why a batch was refused. `index` is the position of its first bad change.
pub data Refused { index: Int, reason: Reason }

Refused is Shown {
  fn text(self) -> Text {
    match @reason {
      :already_exists => "change {@index} adds a request or a stock line that already exists"
      :not_found => "change {@index} names a request or a stock line that doesn't exist"
    }
  }
}

pub type Join { requests: Side<Request>, lines: Lines }

// The seed varies the hashing, and never affects a result. If outsiders can choose ids or items,
// pass a random one, so that they can't pick some that collide and slow the join down.
pub fn Join.new(seed: u64 = 0) -> Join { Join { requests: Side.new(seed), lines: Lines.new(seed) } }

// Applies the changes in order, as one step, and returns the matches that appeared or vanished.
pub fn Join.apply(edit self, batch: [Change]) -> Delta fails Refused {
  // A refused batch leaves every row that it names as it was, and adds or removes no other.
  tested claim if fails {
    batch.all(change => @has_same_row(old self, change))
      and @request_count() == old @request_count()
      and @line_count() == old @line_count()
  }

  if @stage(batch) is some(index) {
    @lines.undo()
    @requests.finish()
    @lines.finish()
    fail refusal(index, batch[index])
  }

  delta = @join_moves()
  @requests.finish()
  @lines.finish()
  delta
}

spec fn Join.has_same_row(self, other: Join, change: Change) -> Bool {
  match change {
    :add_request(id, _) | :correct_request(id, _) | :withdraw_request(id) => {
      @request(id) == other.request(id)
    }
    :add_stock(line, _) | :correct_stock(line, _) | :withdraw_stock(line) => {
      @stock(line) == other.stock(line)
    }
  }
}

pub fn Join.request(self, id: RequestId) -> Request? { @requests.get(id) }

pub fn Join.stock(self, line: Line) -> Stock? { @lines.get(line) }

pub fn Join.request_count(self) -> Size { @requests.size() }

pub fn Join.line_count(self) -> Size { @lines.size() }

// Returns a request's current matches, or none if there's no such request.
pub fn Join.matches_of(self, id: RequestId) -> List<Match>? {
  request = try @request(id)
  var matches = List<Match>()
  @find_branches(request.listing(id), edit matches)
  matches
}

fn refusal(index: Int, change: Change) -> Refused {
  is_addition = change is :add_request(_, _) | :add_stock(_, _)
  Refused { index, reason: if is_addition { :already_exists } else { :not_found } }
}

// Hands each change to its side, and returns the index of the first that isn't allowed.
fn Join.stage(edit self, batch: [Change]) -> Int? {
  for index, change in batch {
    match change {
      :add_request(id, request) => @requests.queue(index, id, request, :absent)
      :correct_request(id, request) => @requests.queue(index, id, request, :present)
      :withdraw_request(id) => @requests.queue(index, id, none, :present)
      :add_stock(line, stock) => @lines.queue(index, line, stock, true)
      :correct_stock(line, stock) => @lines.queue(index, line, stock, false)
      :withdraw_stock(line) => @lines.queue(index, line, none, false)
    }
  }

  first_bad =
    min(@requests.stage() else batch.size, @lines.stage(@requests.size() > 0) else batch.size)
  if first_bad < batch.size { first_bad } else { none }
}

// Carries out the moves, each of which probes the other side. A request that moves loses its
// matches with the old stock and gains those with the new. Lines move while those requests are out
// of the index, so that no pair is counted from both sides.
fn Join.join_moves(edit self) -> Delta {
  @requests.settle()
  for move in @requests.moves {
    if move.from() is some(listing) { @lines.start_probe(listing.key) }
    if move.to() is some(listing) { @lines.start_probe(listing.key) }
  }

  var delta = Delta {}, before = List<Match>(), after = List<Match>()
  for move in @requests.moves {
    edit found = if keeps_item(move) { before } else { delta.lost }
    @find_branches(move.from(), edit found)
  }

  @requests.leave()
  @lines.commit((line, is_offered) => {
    edit found = if is_offered { delta.gained } else { delta.lost }
    for asker in @requests.probe(line.key) {
      if asker.accepts(line.member) {
        found.push(Match { request: asker.id, branch: line.member, item: line.key.item })
      }
    }
  })

  @requests.enter()
  for move in @requests.moves {
    edit found = if keeps_item(move) { after } else { delta.gained }
    @find_branches(move.to(), edit found)
  }

  if not (before.is_empty() and after.is_empty()) { delta.add_difference(before, after) }
  delta
}

// Only such a move can leave a match standing: if it changes just the branch where the customer
// asked, or if the request and a line go to a new region together.
fn keeps_item(move: Move<Request>) -> Bool {
  move.before is some(before) and move.after is some(after) and before.item == after.item
}

fn Delta.add_difference(edit self, before: [Match], after: [Match]) {
  var vanished = Set.of(before)
  for found in after {
    if not vanished.swap_remove(found) { @gained.push(found) }
  }

  for found in vanished { @lost.push(found) }
}

// Probes the stock for a request's matches.
fn Join.find_branches(self, request: Listing<Asker>?, edit found: List<Match>) {
  Listing { key, member: asker } = request else return
  @lines.probe(key, branch => {
    if asker.accepts(branch) {
      found.push(Match { request: asker.id, branch, item: key.item })
    }
  })
}
