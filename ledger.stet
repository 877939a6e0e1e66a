// Lays the holds over the join's two sides, which know nothing of them.
//
// The sides only have what's free to be matched. A request leaves them while it has a hold, and a
// line's held garments are left out of its stock there. So they report the right matches as they
// are, and a batch that has nothing to do with a hold goes straight to them.

part of stockmatch

type Ledger { sides: Sides, holds: Holds, held_requests: Table<RequestId, Request> }

fn Hold.new(request: RequestId, line: Line) -> Hold {
  Hold { request, branch: line.branch, item: line.item }
}

fn Ledger.get_request(self, id: RequestId) -> Request? {
  @sides.requests.get(id) else @held_requests.get(id)
}

fn Ledger.get_stock(self, line: Line) -> Stock? {
  free = try @sides.lines.get(line)
  Stock { ..free, on_hand: i32(free.on_hand + @holds.count(line)) }
}

// Whether a batch has a change to a hold, or to a request or a line that has one.
inline fn Ledger.involves_holds(self, batch: [Change]) -> Bool {
  if @holds.is_empty() {
    return batch.any(change => change is :hold(_, _) | :release(_) | :collect(_))
  }

  batch.any(change => match change {
    :add_request(id, _) | :correct_request(id, _) | :withdraw_request(id) =>
      @holds.line_of(id) is not none
    :add_stock(line, _) | :correct_stock(line, _) | :withdraw_stock(line) => @holds.count(line) > 0
    :hold(_, _) | :release(_) | :collect(_) => true
  })
}

// Nothing is written until the whole batch has been drafted, so a refusal has nothing to undo.
fn Ledger.apply_with_holds(edit self, batch: [Change]) -> Delta fails Refused {
  var draft = Draft.of(self, batch)
  draft.add_displaced_requests(self)
  @holds.carry_out(draft.plan)

  var broken = List<Hold>()
  draft.break_unsuitable(edit @holds, edit broken)
  draft.break_newest(edit @holds, edit broken)
  for hold in broken { draft.include_request(self, hold.request) }

  var changes = List<Change>()
  @file_requests(draft.requests, edit changes)
  @file_lines(draft.lines, edit changes)
  delta = @sides.apply_many(changes) catch _ { never }
  Delta { ..delta, broken }
}

// Stores the requests that have holds, and adds the changes that give the sides the others.
fn Ledger.file_requests(edit self, requests: Map<RequestId, Request?>, edit changes: List<Change>) {
  for id, row in requests {
    is_held = @holds.line_of(id) is not none
    if is_held { @held_requests.put(id, row else never) } else { _ = @held_requests.remove(id) }

    exists = @sides.requests.get(id) is not none
    if row is some(request) and not is_held {
      changes.push(if exists { :correct_request(id, request) } else { :add_request(id, request) })
    } else if exists {
      changes.push(:withdraw_request(id))
    }
  }
}

// Adds the changes that give the sides each line, less its held garments.
fn Ledger.file_lines(self, lines: Map<Line, Stock?>, edit changes: List<Change>) {
  for line, row in lines {
    exists = @sides.lines.get(line) is not none
    if row is some(stock) {
      free = Stock { ..stock, on_hand: i32(stock.on_hand - @holds.count(line)) }
      changes.push(if exists { :correct_stock(line, free) } else { :add_stock(line, free) })
    } else if exists {
      changes.push(:withdraw_stock(line))
    }
  }
}
