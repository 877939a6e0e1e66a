// What the two sides promise. They know nothing of holds, so these are the rules of a plain join.

part of stockmatch

// The rows that are free to be matched.
spec fn Sides.request(self, id: RequestId) -> Request? { @requests.row(id) }

spec fn Sides.stock(self, line: Line) -> Stock? { @lines.now().stock(line) }

// Whether a fresh join would find a match.
spec fn Sides.has_match(self, found: Match) -> Bool {
  @request(found.request) is some(request)
    and @stock(Line { branch: found.branch, item: found.item }) is some(stock)
    and request.item == found.item
    and request.region == stock.region
    and request.asked_at != found.branch
    and stock.on_hand > stock.for_display
}

// Whether a delta has each match that appeared or vanished, once, and no other.
spec fn Delta.is_difference(self, before: Sides, after: Sides) -> Bool {
  @broken.is_empty() and every found: Match {
    @gained.count_of(found) == Int(after.has_match(found) and not before.has_match(found))
      and @lost.count_of(found) == Int(before.has_match(found) and not after.has_match(found))
  }
}

// A row after some changes have been made in order.
spec fn Sides.request_after(self, changes: [Change], id: RequestId) -> Request? {
  last = changes.last() else return @request(id)
  match last {
    :add_request(named, request) | :correct_request(named, request) if named == id => request
    :withdraw_request(named) if named == id => none
    else => @request_after(changes[..changes.size - 1], id)
  }
}

spec fn Sides.stock_after(self, changes: [Change], line: Line) -> Stock? {
  last = changes.last() else return @stock(line)
  match last {
    :add_stock(named, stock) | :correct_stock(named, stock) if named == line => stock
    :withdraw_stock(named) if named == line => none
    else => @stock_after(changes[..changes.size - 1], line)
  }
}

spec fn Sides.has_rows_after(self, before: Sides, batch: [Change]) -> Bool {
  (every id: RequestId { @request(id) == before.request_after(batch, id) })
    and every line: Line { @stock(line) == before.stock_after(batch, line) }
}

// Whether a change may follow some earlier ones.
spec fn Sides.allows(self, done: [Change], change: Change) -> Bool {
  match change {
    :add_request(id, _) => @request_after(done, id) is none
    :correct_request(id, _) | :withdraw_request(id) => @request_after(done, id) is not none
    :add_stock(line, _) => @stock_after(done, line) is none
    :correct_stock(line, _) | :withdraw_stock(line) => @stock_after(done, line) is not none
    :hold(_, _) | :release(_) | :collect(_) | :transfer(_) => false
  }
}

// The position of a batch's first change that isn't allowed.
spec fn Sides.first_refused(self, batch: [Change]) -> Int? {
  claim if result is some(index) { 0 <= index < batch.size }

  last = try batch.last()
  done = batch[..batch.size - 1]
  @first_refused(done) else (if @allows(done, last) { none } else { some(done.size) })
}

spec fn Sides.is_refusal(self, batch: [Change], refused: Refused) -> Bool {
  @first_refused(batch) == refused.index
    and refused.reason is not :not_available
    and (refused.reason is :already_exists)
      == (batch[refused.index] is :add_request(_, _) | :add_stock(_, _))
}

spec fn has_only_rows(changes: [Change]) -> Bool {
  every change in changes {
    change is not :hold(_, _) | :release(_) | :collect(_) | :transfer(_)
  }
}
