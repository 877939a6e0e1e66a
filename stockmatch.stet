// Keeps customer requests matched with branch stock, and reports only the matches that each batch
// of changes gains or loses.
//
// A request matches a stock line for the same item in the same region, if that line is at another
// branch than the one where the customer asked, and has more than it keeps for display.

pub module

import hint
import ./lines { Lines }
import ./report { Report, add_askers }
import ./rows { Asker, Listing, RegionalItem }
import ./side { Move, Side }

pub type RequestId = rows.RequestId
pub type Branch = rows.Branch
pub type Region = rows.Region
pub type Item = rows.Item
pub type Request = rows.Request
pub type Line = rows.Line
pub type Stock = rows.Stock

// An addition needs an id or a line that isn't in use, and the others need one that is. A
// correction replaces the whole row.
pub type Change =
  | add_request(RequestId, Request)
  | correct_request(RequestId, Request)
  | withdraw_request(RequestId)
  | add_stock(Line, Stock)
  | correct_stock(Line, Stock)
  | withdraw_stock(Line)

// A branch that can supply the item for a request.
pub type Match = rows.Match

// The net effect of a batch. No match is in it twice, so the lists can be applied in either order.
pub data Delta { gained: List<Match> = [], lost: List<Match> = [] }

pub type Reason = already_exists | not_found

// Says why a batch was refused. `index` is the position of its first bad change.
pub data Refused { index: Int, reason: Reason }

Refused is Shown {
  fn text(self) -> Text {
    match @reason {
      :already_exists => "change {@index} adds a request or a stock line that already exists"
      :not_found => "change {@index} names a request or a stock line that doesn't exist"
    }
  }
}

pub type Join { requests: Side<Request>, lines: Lines, report: Report }

// The seed varies the hashing, and never affects a result. If outsiders can choose ids or items,
// pass a random one, so that they can't pick some that collide and slow the join down.
pub fn Join.new(seed: u64 = 0) -> Join {
  Join { requests: Side.new(seed), lines: Lines.new(seed), report: Report.new() }
}

// Applies the changes in order, as one step, and returns the matches that appeared or vanished.
pub fn Join.apply(edit self, batch: [Change]) -> Delta fails Refused {
  if batch is [change] and @apply_one(change) is some(delta) { return delta }
  @apply_many(batch)
}

// One change has nothing to be netted against, so the usual kinds are carried out directly. Returns
// none, and does nothing, for any other, and for one that isn't allowed.
inline fn Join.apply_one(edit self, change: Change) -> Delta? {
  if change is :correct_stock(line, stock) { return @write_line(line, stock, false) }
  match change {
    :add_request(id, request) => @write_request(id, request, true)
    :correct_request(id, request) => @write_request(id, request, false)
    :withdraw_request(id) => @write_request(id, none, false)
    :add_stock(line, stock) => @write_line(line, stock, true)
    :correct_stock(_, _) | :withdraw_stock(_) => none
  }
}

inline fn Join.write_line(edit self, line: Line, stock: Stock, is_addition: Bool) -> Delta? {
  key = RegionalItem { region: stock.region, item: line.item }

  // The requests are looked up before it's known that they're needed, so the two waits overlap.
  cell = @requests.cell_of(key)
  flips = try @lines.write_now(line, stock, is_addition)
  if not flips { return Delta {} }
  askers = @requests.members_in(cell)
  var found = List<Match>()
  found.reserve_exact(askers.size)
  add_askers(edit found, askers, Listing { key, member: line.branch })
  if stock.is_offered() { Delta { gained: found } } else { Delta { lost: found } }
}

fn Join.write_request(edit self, id: RequestId, after: Request?, is_addition: Bool) -> Delta? {
  if not is_addition { @requests.prefetch_row(id) }
  to_cell = after.map(request => @start_probes(request))
  move = Move { id, before: @requests.get(id), after }
  if (move.before is none) != is_addition or keeps_item(move) { return none }
  if move.before is some(request) { _ = @requests.run_in(@start_probes(request)) }
  if to_cell is some(cell) { _ = @requests.run_in(cell) }

  var delta = Delta {}
  if move.from() is some(listing) { @lines.probe(listing, edit delta.lost) }
  if move.to() is some(listing) { @lines.probe(listing, edit delta.gained) }
  @requests.move_now(move)
  delta
}

// Starts loading a request's key on both sides, and returns its cell among the requests.
inline fn Join.start_probes(self, request: Request) -> u32 {
  key = RegionalItem { region: request.region, item: request.item }
  @lines.prefetch_shelves(key)
  @requests.cell_of(key)
}

fn Join.apply_many(edit self, batch: [Change]) -> Delta fails Refused {
  hint.no_inline()
  if @stage(batch) is some(index) {
    @lines.undo()
    @requests.finish()
    @lines.finish()
    fail refusal(index, batch[index])
  }

  delta = @join_moves()
  @requests.finish()
  @lines.finish()
  delta
}

pub fn Join.request(self, id: RequestId) -> Request? { @requests.get(id) }

pub fn Join.stock(self, line: Line) -> Stock? { @lines.get(line) }

pub fn Join.request_count(self) -> Size { @requests.size() }

pub fn Join.line_count(self) -> Size { @lines.size() }

// Returns a request's current matches, or none if there's no such request.
pub fn Join.matches_of(self, id: RequestId) -> List<Match>? {
  request = try @request(id)
  var matches = List<Match>()
  if request.listing(id) is some(listing) { @lines.probe(listing, edit matches) }
  matches
}

fn refusal(index: Int, change: Change) -> Refused {
  is_addition = change is :add_request(_, _) | :add_stock(_, _)
  Refused { index, reason: if is_addition { :already_exists } else { :not_found } }
}

// Hands each change to its side, and returns the index of the first that isn't allowed.
fn Join.stage(edit self, batch: [Change]) -> Int? {
  for index, change in batch {
    match change {
      :add_request(id, request) => @requests.queue(index, id, request, :absent)
      :correct_request(id, request) => @requests.queue(index, id, request, :present)
      :withdraw_request(id) => @requests.queue(index, id, none, :present)
      :add_stock(line, stock) => @lines.queue(index, line, stock, true)
      :correct_stock(line, stock) => @lines.queue(index, line, stock, false)
      :withdraw_stock(line) => @lines.queue(index, line, none, false)
    }
  }

  @lines.locate()
  bad_request = @requests.stage()
  for move in @requests.moves {
    if move.from() is some(listing) { @prefetch_key(listing.key) }
    if move.to() is some(listing) { @prefetch_key(listing.key) }
  }

  bad_line = @lines.stage(@requests.size() > 0)
  first_bad = min(bad_request else batch.size, bad_line else batch.size)
  if first_bad < batch.size { first_bad } else { none }
}

inline fn Join.prefetch_key(self, key: RegionalItem) {
  @requests.prefetch_key(key)
  @lines.prefetch_key(key)
}

// Carries out the moves, each of which probes the other side. A request that moves loses its
// matches with the old stock and gains those with the new. Lines move while those requests are out
// of the index, so that no pair is counted from both sides.
fn Join.join_moves(edit self) -> Delta {
  @requests.settle()
  for move in @requests.moves {
    if not (@lines.has_loose_offers() and keeps_item(move)) { note(edit @report, @lines, move) }
  }

  var delta = Delta {}, before = List<Match>(), after = List<Match>()
  has_loose_offers = @lines.has_loose_offers()
  if has_loose_offers {
    for move in @requests.moves {
      if move.from() is some(listing) { @lines.prefetch_loose(listing.key) }
      if move.to() is some(listing) { @lines.prefetch_loose(listing.key) }
    }

    for move in @requests.moves {
      @probe_loose(move, move.from(), edit delta.lost, edit before)
    }
  }

  @requests.prefetch_runs()
  @report.read_old_offers(@lines)
  @lines.commit((line, is_offered) => @report.add_line(@requests, line, is_offered))
  @report.find_askers(@requests)
  @requests.leave()
  @report.write_lines(@lines, @requests, edit delta.gained, edit delta.lost)
  @requests.enter()
  @report.write_requests(@lines, edit delta.gained, edit delta.lost)
  if has_loose_offers {
    for move in @requests.moves { @probe_loose(move, move.to(), edit delta.gained, edit after) }
    if not (before.is_empty() and after.is_empty()) { delta.add_difference(before, after) }
  }

  delta
}

inline fn note(edit report: Report, lines: Lines, move: Move<Request>) {
  from = move.from()
  to = move.to()
  if from is some(left) and to is some(entered) and left.key == entered.key {
    report.add_request(lines, left.key, move.id, left.member, entered.member)
    return
  }

  if from is some(left) {
    report.add_request(lines, left.key, move.id, left.member, none)
  }

  if to is some(entered) {
    report.add_request(lines, entered.key, move.id, none, entered.member)
  }
}

// Finds the matches that the report can't. A match may pass between a shelf and a loose line and
// still stand, so if that's possible, all of the request's matches are found, to be compared.
fn Join.probe_loose(
  self,
  move: Move<Request>,
  listing: Listing<Asker>?,
  edit changed: List<Match>,
  edit compared: List<Match>,
) {
  request = listing else return
  if keeps_item(move) {
    @lines.probe(request, edit compared)
  } else {
    @lines.probe_loose(request, edit changed)
  }
}

// Only such a move can leave a match standing: if it changes just the branch where the customer
// asked, or if the request and a line go to a new region together.
fn keeps_item(move: Move<Request>) -> Bool {
  move.before is some(before) and move.after is some(after) and before.item == after.item
}

fn Delta.add_difference(edit self, before: [Match], after: [Match]) {
  var vanished = Set.of(before)
  for found in after {
    if not vanished.swap_remove(found) { @gained.push(found) }
  }

  for found in vanished { @lost.push(found) }
}
