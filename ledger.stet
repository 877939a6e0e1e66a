// Lays the holds over the join's two sides, which know nothing of them.
//
// The sides only have what's free to be matched. A request leaves them while it has a hold, and a
// line's held garments are left out of its stock there. So they report the right matches as they
// are, and a batch that has no transfer, and nothing to do with a hold, goes straight to them.

part of stockmatch

type Ledger { sides: Sides, holds: Holds, held_requests: Table<RequestId, Request> }

fn Hold.new(request: RequestId, line: Line) -> Hold {
  Hold { request, branch: line.branch, item: line.item }
}

fn Transfer.sender(self) -> Line { Line { branch: @from, item: @item } }

fn Transfer.receiver(self) -> Line { Line { branch: @to, item: @item } }

fn Transfer.moves_nothing(self) -> Bool { @count == 0 or @from == @to }

fn Ledger.get_request(self, id: RequestId) -> Request? {
  claim result == @request(id)

  @sides.requests.get(id) else @held_requests.get(id)
}

inline fn Ledger.get_stock(self, line: Line) -> Stock? {
  proved require @is_sound()
  claim result == @stock(line)

  if @holds.is_empty() { return @sides.lines.get(line) }
  free = try @sides.lines.get(line)
  Stock { ..free, on_hand: i32(free.on_hand + @holds.count(line)) }
}

// Whether a batch has a transfer, or a change to a hold, or to a request or a line that has one.
inline fn Ledger.needs_draft(self, batch: [Change]) -> Bool {
  claim result or every change in batch { @is_direct(change) }

  if @holds.is_empty() {
    return batch.any(change => change is :hold(_, _) | :release(_) | :collect(_) | :transfer(_))
  }

  batch.any(change => match change {
    :add_request(id, _) | :correct_request(id, _) | :withdraw_request(id) =>
      @holds.line_of(id) is not none
    :add_stock(line, _) | :correct_stock(line, _) | :withdraw_stock(line) => @holds.count(line) > 0
    :hold(_, _) | :release(_) | :collect(_) | :transfer(_) => true
  })
}

inline fn Ledger.apply_directly(edit self, batch: [Change]) -> Delta fails Refused {
  proved require @is_sound() and every change in batch { @is_direct(change) }
  claim @is_sound()
  claim if succeeds { @has_applied(old self, batch, result) }
  claim if fails refused { (old self).is_refusal(batch, refused) and @is_like(old self) }

  proof direct_changes(self, batch)
  if batch is [change] and @sides.apply_one(change) is some(delta) { return delta }

  delta = @sides.apply_many(batch)
  proof direct_batch_was_applied(self, old self, batch, delta)
  delta
}

// Nothing is written until the whole batch has been drafted, so a refusal has nothing to undo.
fn Ledger.apply_by_draft(edit self, batch: [Change]) -> Delta fails Refused {
  proved require @is_sound()
  claim if succeeds { @is_sound() and @has_applied(old self, batch, result) }
  claim if fails refused {
    (old self).is_refusal(batch, refused) and identical(self, old self)
  }

  var draft = Draft.of(self, batch)
  draft.add_displaced_requests(self)
  @holds.carry_out(draft.plan)

  broken = draft.break_holds(edit @holds, proof_only(old self), proof_only(batch))
  draft.include_requests(self, broken.map(hold => hold.request))
  prove every id: RequestId { draft.requests.has(id) or @held(id) == (old self).held(id) } by {
    if (old self).held(id) is some(line) and @held(id) is none {
      prove draft.requests.has(id)
        or broken.has(Hold { request: id, branch: line.branch, item: line.item })
    }
  }

  prove draft.is_settled(old self, batch, @holds)
  delta = @file(draft)
  proof draft_was_filed(self, old self, batch, draft, delta)
  Delta { ..delta, broken }
}

// Stores a draft's rows, now that their holds are settled.
fn Ledger.file(edit self, draft: Draft) -> Delta {
  proved require @sides.is_idle()
    and every line, stock in draft.lines { fit(@holders(line).size, stock) }
  proved require every id, request in draft.requests { @held(id) is none or request is not none }
  claim @sides.is_idle()
    and result.is_difference(old @sides, @sides)
    and identical(@holds, old @holds)
  claim @has_filed(old self, draft)

  var changes = List<Change>()
  @file_requests(draft.requests, edit changes)
  @file_lines(draft.lines, edit changes)
  @sides.apply_many(changes) catch _ { never }
}

// Stores the requests that have holds, and adds the changes that give the sides the others.
fn Ledger.file_requests(edit self, requests: Map<RequestId, Request?>, edit changes: List<Change>) {
  proved require changes.is_empty()
  proved require every id, request in requests { @held(id) is none or request is not none }
  claim @sides.accepts(changes)
  claim every line: Line { @sides.stock_after(changes, line) == @sides.stock(line) }
  claim every id: RequestId {
    (@sides.request_after(changes, id), @held_requests.entry(id))
      == if requests.get(id) is some(row) { @filing(id, row) } else { (old self).filed(id) }
  }

  for id, row in requests {
    invariant every other: RequestId {
      (@sides.request_after(changes, other), @held_requests.entry(other))
        == if requests.get(other) is some(done) and not _rest.has(other) {
          @filing(other, done)
        } else {
          (old self).filed(other)
        }
    }

    is_held = @holds.line_of(id) is not none
    if is_held { @held_requests.put(id, row else never) } else { _ = @held_requests.remove(id) }

    exists = @sides.requests.get(id) is not none
    if row is some(request) and not is_held {
      changes.push(if exists { :correct_request(id, request) } else { :add_request(id, request) })
    } else if exists {
      changes.push(:withdraw_request(id))
    }
  }
}

// Adds the changes that give the sides each line, less its held garments.
fn Ledger.file_lines(self, lines: Map<Line, Stock?>, edit changes: List<Change>) {
  proved require @sides.is_idle() and every line, stock in lines { fit(@holders(line).size, stock) }
  proved require @sides.accepts(changes)
  proved require every line: Line { @sides.stock_after(changes, line) == @sides.stock(line) }
  claim @sides.accepts(changes)
  claim every id: RequestId {
    @sides.request_after(changes, id) == @sides.request_after(old changes, id)
  }

  claim every line: Line {
    @sides.stock_after(changes, line)
      == if lines.get(line) is some(row) {
        plus(row, -@holders(line).size)
      } else {
        @sides.stock(line)
      }
  }

  for line, row in lines {
    invariant every other: Line {
      @sides.stock_after(changes, other)
        == if lines.get(other) is some(done) and not _rest.has(other) {
          plus(done, -@holders(other).size)
        } else {
          @sides.stock(other)
        }
    }

    exists = @sides.lines.get(line) is not none
    if row is some(stock) {
      free = Stock { ..stock, on_hand: i32(stock.on_hand - @holds.count(line)) }
      changes.push(if exists { :correct_stock(line, free) } else { :add_stock(line, free) })
    } else if exists {
      changes.push(:withdraw_stock(line))
    }
  }
}
