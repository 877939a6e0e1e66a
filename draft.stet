// Works out a batch that involves holds, one change at a time, and finds the holds that it breaks.

part of stockmatch

// The rows that a batch has touched, as it leaves them so far. None means that there's no such row.
// It has the line of each hold that one of its requests has had.
type Draft {
  requests: Map<RequestId, Request?> = Map(),
  lines: Map<Line, Stock?> = Map(),
  plan: Plan,
}

fn Draft.of(ledger: Ledger, batch: [Change]) -> Draft fails Refused {
  var draft = Draft { plan: Plan.new() }
  for index, change in batch {
    if draft.objection(ledger, change) is some(reason) { fail Refused { index, reason } }
    draft.add(ledger, change)
  }

  draft
}

fn Draft.request(self, ledger: Ledger, id: RequestId) -> Request? {
  if @requests.get(id) is some(row) { row } else { ledger.get_request(id) }
}

fn Draft.stock(self, ledger: Ledger, line: Line) -> Stock? {
  if @lines.get(line) is some(row) { row } else { ledger.get_stock(line) }
}

// Whether a request could be sent to a line, if that had a garment to spare.
fn suits(request: Request?, line: Line, stock: Stock?) -> Bool {
  request is some(wanted)
    and stock is some(held)
    and wanted.item == line.item
    and wanted.region == held.region
    and wanted.asked_at != line.branch
}

// How many holds a line has room for.
fn room(stock: Stock?) -> Int {
  if stock is some(held) { max(Int(held.on_hand) - Int(held.for_display), 0) } else { 0 }
}

// Returns the reason to refuse a change, if it came next.
fn Draft.objection(self, ledger: Ledger, change: Change) -> Reason? {
  match change {
    :add_request(id, _) => if @request(ledger, id) is not none { return :already_exists }
    :correct_request(id, _) | :withdraw_request(id) => if @request(ledger, id) is none {
      return :not_found
    }
    :add_stock(line, _) => if @stock(ledger, line) is not none { return :already_exists }
    :correct_stock(line, _) | :withdraw_stock(line) => if @stock(ledger, line) is none {
      return :not_found
    }
    :hold(id, branch) => {
      request = @request(ledger, id) else return :not_found
      if @plan.line_of(ledger.holds, id) is not none { return :already_exists }
      line = Line { branch, item: request.item }
      stock = @stock(ledger, line)
      has_room = @plan.count(ledger.holds, line) < room(stock)
      if not (has_room and suits(request, line, stock)) { return :not_available }
    }
    :release(id) => if @plan.line_of(ledger.holds, id) is none { return :not_found }
    :collect(id) => {
      line = @plan.line_of(ledger.holds, id) else return :not_found
      stock = @stock(ledger, line) else return :not_available
      if stock.on_hand < 1 { return :not_available }
    }
  }

  none
}

// Adds a change that there's no objection to.
fn Draft.add(edit self, ledger: Ledger, change: Change) {
  match change {
    :add_request(id, request) | :correct_request(id, request) => {
      @requests[id] = some(request)
      if @plan.line_of(ledger.holds, id) is some(line) { @include_line(ledger, line) }
    }
    :withdraw_request(id) => {
      @release(ledger, id)
      @requests[id] = none
    }
    :add_stock(line, stock) | :correct_stock(line, stock) => @lines[line] = some(stock)
    :withdraw_stock(line) => @lines[line] = none
    :hold(id, branch) => {
      line = Line { branch, item: @request(ledger, id)?.item else never }
      @include_request(ledger, id)
      @include_line(ledger, line)
      @plan.place(ledger.holds, id, line)
    }
    :release(id) => @release(ledger, id)
    :collect(id) => {
      line = @plan.line_of(ledger.holds, id) else never
      stock = @stock(ledger, line) else never
      @release(ledger, id)
      @requests[id] = none
      @lines[line] = some(Stock { ..stock, on_hand: stock.on_hand - 1 })
    }
  }
}

// Ends a request's hold, if it has one.
fn Draft.release(edit self, ledger: Ledger, id: RequestId) {
  line = @plan.line_of(ledger.holds, id) else return
  @include_request(ledger, id)
  @include_line(ledger, line)
  @plan.end(ledger.holds, id)
}

// These two add a row as it stands, since its holds may change.
fn Draft.include_request(edit self, ledger: Ledger, id: RequestId) {
  if not @requests.has(id) { @requests[id] = ledger.get_request(id) }
}

fn Draft.include_line(edit self, ledger: Ledger, line: Line) {
  if not @lines.has(line) { @lines[line] = ledger.get_stock(line) }
}

// Includes the requests that held a line which has gone or changed its region. Any other request
// that the batch hasn't touched still suits its line, so a sale needn't look at a line's holds.
fn Draft.add_displaced_requests(edit self, ledger: Ledger) {
  var displaced = List<RequestId>()
  for line, stock in @lines {
    if ledger.holds.count(line) > 0 and stock?.region != ledger.get_stock(line)?.region {
      displaced.append(ledger.holds.list(line))
    }
  }

  for id in displaced { @include_request(ledger, id) }
}

// Breaks each hold whose request no longer suits its line.
fn Draft.break_unsuitable(self, edit holds: Holds, edit broken: List<Hold>) {
  for id, request in @requests {
    line = holds.line_of(id) else continue
    if not suits(request, line, @lines[line]) { break_hold(edit holds, edit broken, id, line) }
  }
}

// Breaks each line's newest holds, until it has room for the rest.
fn Draft.break_newest(self, edit holds: Holds, edit broken: List<Hold>) {
  for line, stock in @lines {
    while holds.count(line) > room(stock) {
      break_hold(edit holds, edit broken, holds.newest(line) else never, line)
    }
  }
}

fn break_hold(edit holds: Holds, edit broken: List<Hold>, id: RequestId, line: Line) {
  holds.end(id)
  broken.push(Hold.new(id, line))
}
