// What a join means, in the words that the claims in stockmatch.stet use. None of this is compiled.

part of stockmatch

// The rows and holds that are stored. They're what `request`, `stock`, `hold_of` and `holders`
// return.
spec fn Ledger.request(self, id: RequestId) -> Request? {
  @sides.request(id) else @held_requests.entry(id)
}

spec fn Ledger.stock(self, line: Line) -> Stock? { plus(@sides.stock(line), @holders(line).size) }

spec fn Ledger.held(self, id: RequestId) -> Line? { @holds.held(id) }

spec fn Ledger.holders(self, line: Line) -> [RequestId] { @holds.holders(line) }

spec fn plus(stock: Stock?, more: Int) -> Stock? {
  row = try stock
  on_hand = row.on_hand + more
  if i32.min_value() <= on_hand <= i32.max_value() {
    Stock { ..row, on_hand: i32(on_hand) }
  } else {
    none
  }
}

// Whether a request wants a line's item, in its region, and wasn't made at its branch.
spec fn is_suitable(request: Request?, line: Line, stock: Stock?) -> Bool {
  request is some(wanted)
    and stock is some(row)
    and wanted.item == line.item
    and wanted.region == row.region
    and wanted.asked_at != line.branch
}

spec fn above_display(stock: Stock?) -> Int {
  if stock is some(row) and row.on_hand > row.for_display {
    row.on_hand - row.for_display
  } else {
    0
  }
}

// Whether a fresh join would find a match.
spec fn Ledger.has_match(self, found: Match) -> Bool {
  line = Line { branch: found.branch, item: found.item }
  is_suitable(@request(found.request), line, @stock(line))
    and @held(found.request) is none
    and above_display(@stock(line)) > @holders(line).size
}

// Whether a delta has each match that appeared or vanished, once, and no other.
spec fn Delta.has_changed_matches(self, before: Ledger, after: Ledger) -> Bool {
  every found: Match {
    @gained.count_of(found) == Int(after.has_match(found) and not before.has_match(found))
      and @lost.count_of(found) == Int(before.has_match(found) and not after.has_match(found))
  }
}

// A row or a hold after some changes have been made in order, and before any hold has broken.
spec fn Ledger.request_after(self, changes: [Change], id: RequestId) -> Request? {
  last = changes.last() else return @request(id)
  match last {
    :add_request(named, request) | :correct_request(named, request) if named == id => request
    :withdraw_request(named) | :collect(named) if named == id => none
    else => @request_after(changes[..changes.size - 1], id)
  }
}

spec fn Ledger.stock_after(self, changes: [Change], line: Line) -> Stock? {
  last = changes.last() else return @stock(line)
  done = changes[..changes.size - 1]
  match last {
    :add_stock(named, stock) | :correct_stock(named, stock) if named == line => stock
    :withdraw_stock(named) if named == line => none
    :collect(id) if @held_after(done, id) == line => plus(@stock_after(done, line), -1)
    :transfer(transfer) => plus(@stock_after(done, line), transfer.net_for(line))
    else => @stock_after(done, line)
  }
}

// What a line receives from a transfer, less what it sends.
spec fn Transfer.net_for(self, line: Line) -> Int {
  received = if line == Line { branch: @to, item: @item } { @count } else { 0 }
  sent = if line == Line { branch: @from, item: @item } { @count } else { 0 }
  received - sent
}

spec fn Ledger.held_after(self, changes: [Change], id: RequestId) -> Line? {
  last = changes.last() else return @held(id)
  done = changes[..changes.size - 1]
  match last {
    :hold(named, branch) if named == id => @line_for(done, id, branch)
    :release(named) | :collect(named) | :withdraw_request(named) if named == id => none
    else => @held_after(done, id)
  }
}

spec fn Ledger.holders_after(self, changes: [Change], line: Line) -> [RequestId] {
  last = changes.last() else return @holders(line)
  done = changes[..changes.size - 1]
  before = @holders_after(done, line)
  match last {
    :hold(id, branch) if @line_for(done, id, branch) == line => before + [id]
    :release(id) | :collect(id) | :withdraw_request(id) => others(before, id)
    else => before
  }
}

// A branch's line for the item that a request wants after some changes.
spec fn Ledger.line_for(self, done: [Change], id: RequestId, branch: Branch) -> Line? {
  request = try @request_after(done, id)
  Line { branch, item: request.item }
}

spec fn Ledger.has_rows_after(self, before: Ledger, batch: [Change]) -> Bool {
  (every id: RequestId { @request(id) == before.request_after(batch, id) })
    and every line: Line { @stock(line) == before.stock_after(batch, line) }
}

// A line's holders when a batch has ended: the oldest that fit, of those that it still suits.
spec fn Ledger.holders_kept(self, batch: [Change], line: Line) -> [RequestId] {
  oldest(@suitable(@holders_after(batch, line), batch, line), @stock_after(batch, line))
}

spec fn Ledger.suitable(self, ids: [RequestId], batch: [Change], line: Line) -> [RequestId] {
  opaque
  ids.filter(id => @keeps(batch, id, line))
}

spec fn Ledger.keeps(self, batch: [Change], id: RequestId, line: Line) -> Bool {
  is_suitable(@request_after(batch, id), line, @stock_after(batch, line))
}

spec fn oldest(ids: [RequestId], stock: Stock?) -> [RequestId] {
  ids[..min(ids.size, above_display(stock))]
}

// Whether a delta has each hold that a batch's changes led to but that wasn't kept, once, and no
// other.
spec fn Delta.has_broken_holds(self, before: Ledger, batch: [Change], after: Ledger) -> Bool {
  every hold: Hold {
    line = Line { branch: hold.branch, item: hold.item }
    @broken.count_of(hold)
      == Int(before.held_after(batch, hold.request) == line and after.held(hold.request) != line)
  }
}

spec fn ends_hold(batch: [Change], id: RequestId) -> Bool {
  batch.has(:release(id)) or batch.has(:collect(id)) or batch.has(:withdraw_request(id))
}

// Whether a transfer's two lines have as many on hand between them after a batch's change as they
// had before it.
spec fn Ledger.keeps_garments(self, batch: [Change], at: Int, transfer: Transfer) -> Bool {
  0 <= at < batch.size
    and @on_hand_between(batch[..at], transfer) is some(before)
    and @on_hand_between(batch[..at + 1], transfer) == before
}

spec fn Ledger.on_hand_between(self, changes: [Change], transfer: Transfer) -> Int? {
  sender = try @stock_after(changes, Line { branch: transfer.from, item: transfer.item })
  receiver = try @stock_after(changes, Line { branch: transfer.to, item: transfer.item })
  sender.on_hand + receiver.on_hand
}

// Whether its sender has as many on display. A line that's short shows all that it has.
spec fn Ledger.keeps_display(self, batch: [Change], at: Int, transfer: Transfer) -> Bool {
  sender = Line { branch: transfer.from, item: transfer.item }
  0 <= at < batch.size
    and @stock_after(batch[..at], sender) is some(before)
    and @stock_after(batch[..at + 1], sender) is some(after)
    and min(after.on_hand, after.for_display) == min(before.on_hand, before.for_display)
}

// Whether every line still has each garment that it had for its holds.
spec fn Ledger.keeps_held_garments(self, batch: [Change], at: Int) -> Bool {
  0 <= at < batch.size and every line: Line {
    @held_garments(batch[..at + 1], line) >= @held_garments(batch[..at], line)
  }
}

// Partway through a batch, a correction can leave a line with fewer of these than it has holds.
spec fn Ledger.held_garments(self, changes: [Change], line: Line) -> Int {
  min(@holders_after(changes, line).size, above_display(@stock_after(changes, line)))
}

// Whether a batch's change leaves the stock of every item alone, but for the one that a request
// asks for at that point.
spec fn Ledger.sells_wanted_item(self, batch: [Change], at: Int, id: RequestId) -> Bool {
  0 <= at < batch.size and @request_after(batch[..at], id) is some(request) and every line: Line {
    line.item == request.item
      or @stock_after(batch[..at + 1], line) == @stock_after(batch[..at], line)
  }
}

// The reason why a change may not follow some earlier ones, if there's any.
spec fn Ledger.objection(self, done: [Change], change: Change) -> Reason? {
  match change {
    :add_request(id, _) if @request_after(done, id) is not none => :already_exists
    :correct_request(id, _) | :withdraw_request(id) if @request_after(done, id) is none =>
      :not_found
    :add_stock(line, _) if @stock_after(done, line) is not none => :already_exists
    :correct_stock(line, _) | :withdraw_stock(line) if @stock_after(done, line) is none =>
      :not_found
    :hold(id, _) if @request_after(done, id) is none => :not_found
    :hold(id, _) if @held_after(done, id) is not none => :already_exists
    :hold(id, branch) if not @offers_after(done, id, branch) => :not_available
    :release(id) | :collect(id) if @held_after(done, id) is none => :not_found
    :collect(id) if not @can_sell_after(done, id) => :not_available
    :transfer(transfer) => @objection_to_transfer(done, transfer)
    else => none
  }
}

spec fn Ledger.offers_after(self, done: [Change], id: RequestId, branch: Branch) -> Bool {
  @line_for(done, id, branch) is some(line)
    and @keeps(done, id, line)
    and above_display(@stock_after(done, line)) > @holders_after(done, line).size
}

spec fn Ledger.can_sell_after(self, done: [Change], id: RequestId) -> Bool {
  @held_after(done, id) is some(line)
    and @request_after(done, id)?.item == line.item
    and @stock_after(done, line) is some(stock)
    and stock.on_hand >= 1
}

spec fn Ledger.objection_to_transfer(self, done: [Change], transfer: Transfer) -> Reason? {
  Transfer { item, from, to, count } = transfer
  sender = @stock_after(done, Line { branch: from, item }) else return :not_found
  receiver = @stock_after(done, Line { branch: to, item }) else return :not_found
  if count == 0 or from == to { return none }
  kept = sender.for_display + @holders_after(done, Line { branch: from, item }).size
  if sender.on_hand - count < kept or receiver.on_hand + count > 2_147_483_647 {
    return :not_available
  }

  none
}

// The position of a batch's first change that isn't allowed.
spec fn Ledger.first_refused(self, batch: [Change]) -> Int? {
  claim if result is some(index) { 0 <= index < batch.size }

  last = try batch.last()
  done = batch[..batch.size - 1]
  @first_refused(done) else (if @objection(done, last) is none { none } else { some(done.size) })
}

spec fn Ledger.is_refusal(self, batch: [Change], refused: Refused) -> Bool {
  @first_refused(batch) == refused.index
    and @objection(batch[..refused.index], batch[refused.index]) == refused.reason
}
