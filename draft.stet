// Works out a batch that involves holds or transfers, one change at a time, and finds the holds
// that it breaks.

part of stockmatch

// The rows that a batch has touched, as it leaves them so far. None means that there's no such row.
// It has the line of each hold that one of its requests has had.
type Draft {
  requests: Map<RequestId, Request?> = Map(),
  lines: Map<Line, Stock?> = Map(),
  plan: Plan,
}

fn Draft.of(ledger: Ledger, batch: [Change]) -> Draft fails Refused {
  proved require ledger.is_sound()
  claim if succeeds {
    ledger.first_refused(batch) is none and result.is_after(ledger, batch)
  }

  claim if fails refused { ledger.is_refusal(batch, refused) }

  var draft = Draft { plan: Plan.new() }
  for index, change in batch {
    invariant ledger.first_refused(batch[..index]) is none
      and draft.is_after(ledger, batch[..index])

    if draft.objection(ledger, change, proof_only(batch[..index])) is some(reason) {
      proof refusal_stays(ledger, batch, index + 1)
      fail Refused { index, reason }
    }

    draft.add(ledger, change, proof_only(batch[..index]))
  }

  draft
}

fn Draft.request(self, ledger: Ledger, id: RequestId) -> Request? {
  claim result == @request_of(ledger, id)

  if @requests.get(id) is some(row) { row } else { ledger.get_request(id) }
}

fn Draft.stock(self, ledger: Ledger, line: Line) -> Stock? {
  proved require ledger.is_sound()
  claim result == @stock_of(ledger, line)

  if @lines.get(line) is some(row) { row } else { ledger.get_stock(line) }
}

// Whether a request could be sent to a line, if that had a garment to spare.
fn suits(request: Request?, line: Line, stock: Stock?) -> Bool {
  claim result == is_suitable(request, line, stock)

  request is some(wanted)
    and stock is some(row)
    and wanted.item == line.item
    and wanted.region == row.region
    and wanted.asked_at != line.branch
}

// How many holds a line has room for, counting those that it has.
fn room(stock: Stock?) -> Int {
  claim result == above_display(stock)

  if stock is some(row) { max(Int(row.on_hand) - Int(row.for_display), 0) } else { 0 }
}

// Returns the reason to refuse a change, if it came next.
fn Draft.objection(self, ledger: Ledger, change: Change, done: ProofOnly<List<Change>>) -> Reason? {
  proved require ledger.is_sound() and @is_after(ledger, done)
  claim result == ledger.objection(done, change)

  match change {
    :add_request(id, _) => if @request(ledger, id) is not none { return :already_exists }
    :correct_request(id, _) | :withdraw_request(id) => if @request(ledger, id) is none {
      return :not_found
    }
    :add_stock(line, _) => if @stock(ledger, line) is not none { return :already_exists }
    :correct_stock(line, _) | :withdraw_stock(line) => if @stock(ledger, line) is none {
      return :not_found
    }
    :hold(id, branch) => {
      request = @request(ledger, id) else return :not_found
      if @plan.line_of(ledger.holds, id) is not none { return :already_exists }
      line = Line { branch, item: request.item }
      stock = @stock(ledger, line)
      has_room = @plan.count(ledger.holds, line) < room(stock)
      if not (has_room and suits(request, line, stock)) { return :not_available }
    }
    :release(id) => if @plan.line_of(ledger.holds, id) is none { return :not_found }
    :collect(id) => {
      line = @plan.line_of(ledger.holds, id) else return :not_found
      stock = @stock(ledger, line) else return :not_available
      is_wanted = @request(ledger, id)?.item == line.item
      if stock.on_hand < 1 or not is_wanted { return :not_available }
    }
    :transfer(transfer) => {
      sender = @stock(ledger, transfer.sender()) else return :not_found
      receiver = @stock(ledger, transfer.receiver()) else return :not_found
      spare = room(sender) - @plan.count(ledger.holds, transfer.sender())
      most = min(spare, Int(i32.max_value()) - Int(receiver.on_hand))
      if transfer.count > most and not transfer.moves_nothing() { return :not_available }
    }
  }

  none
}

// Adds a change that there's no objection to.
fn Draft.add(edit self, ledger: Ledger, change: Change, done: ProofOnly<List<Change>>) {
  proved require ledger.is_sound() and @is_after(ledger, done)
  proved require ledger.objection(done, change) is none
  claim @is_after(ledger, done + [change])

  match change {
    :add_request(id, request) | :correct_request(id, request) => {
      @requests[id] = some(request)
      if @plan.line_of(ledger.holds, id) is some(line) { @include_line(ledger, line) }
    }
    :withdraw_request(id) => {
      @release(ledger, id)
      @requests[id] = none
    }
    :add_stock(line, stock) | :correct_stock(line, stock) => @lines[line] = some(stock)
    :withdraw_stock(line) => @lines[line] = none
    :hold(id, branch) => {
      line = Line { branch, item: @request(ledger, id)?.item else never }
      @include_request(ledger, id)
      @include_line(ledger, line)
      @plan.place(ledger.holds, id, line)
    }
    :release(id) => @release(ledger, id)
    :collect(id) => {
      line = @plan.line_of(ledger.holds, id) else never
      stock = @stock(ledger, line) else never
      @release(ledger, id)
      @requests[id] = none
      @lines[line] = some(Stock { ..stock, on_hand: stock.on_hand - 1 })
    }
    :transfer(transfer) => if not transfer.moves_nothing() {
      @add_on_hand(ledger, transfer.sender(), -transfer.count)
      @add_on_hand(ledger, transfer.receiver(), transfer.count)
    }
  }
}

fn Draft.add_on_hand(edit self, ledger: Ledger, line: Line, more: Int) {
  proved require ledger.is_sound() and plus(@stock_of(ledger, line), more) is not none

  stock = @stock(ledger, line) else never
  @lines[line] = some(Stock { ..stock, on_hand: i32(stock.on_hand + more) })
}

// Ends a request's hold, if it has one.
fn Draft.release(edit self, ledger: Ledger, id: RequestId) {
  proved require ledger.is_sound() and @covers_plan(ledger)
  claim @covers_plan(ledger) and @has_rows_of(old self, ledger)
  claim every other: RequestId {
    @plan.held(ledger.holds, other)
      == if other == id { none } else { (old @plan).held(ledger.holds, other) }
  }

  claim every line: Line {
    @plan.holders(ledger.holds, line) == others((old @plan).holders(ledger.holds, line), id)
  }

  proof plan_agrees(@plan, ledger.holds)
  line = @plan.line_of(ledger.holds, id) else return
  @include_request(ledger, id)
  @include_line(ledger, line)
  @plan.end(ledger.holds, id)
}

// These two add a row as it stands, since its holds may change.
fn Draft.include_request(edit self, ledger: Ledger, id: RequestId) {
  claim @has_rows_of(old self, ledger)
  claim every other: RequestId {
    @requests.has(other) == (other == id or (old @requests).has(other))
  }

  if not @requests.has(id) { @requests[id] = ledger.get_request(id) }
}

fn Draft.include_line(edit self, ledger: Ledger, line: Line) {
  proved require ledger.is_sound()
  claim @has_rows_of(old self, ledger)
  claim every other: Line {
    @lines.has(other) == (other == line or (old @lines).has(other))
  }

  if not @lines.has(line) { @lines[line] = ledger.get_stock(line) }
}

fn Draft.include_requests(edit self, ledger: Ledger, ids: [RequestId]) {
  claim identical(@lines, old @lines) and identical(@plan, old @plan)
  claim every id: RequestId {
    @request_of(ledger, id) == (old self).request_of(ledger, id)
      and @requests.has(id) == (ids.has(id) or (old @requests).has(id))
  }

  for id in ids { @include_request(ledger, id) }
}

// Includes the requests that held a line which has gone or changed its region. Any other request
// that the batch hasn't touched still suits its line, so a sale needn't look at a line's holds.
fn Draft.add_displaced_requests(edit self, ledger: Ledger) {
  proved require ledger.is_sound() and @covers_plan(ledger)
  claim @covers_plan(ledger) and @has_rows_of(old self, ledger) and identical(@plan, old @plan)
  claim @has_displaced_requests(ledger)

  var displaced = List<RequestId>()
  for line, stock in @lines {
    invariant every id: RequestId {
      displaced.has(id)
        == (ledger.held(id) is some(held) and @moves(ledger, held) and not _rest.has(held))
    }

    if ledger.holds.count(line) > 0 and stock?.region != ledger.get_stock(line)?.region {
      displaced.append(ledger.holds.list(line))
    }
  }

  @include_requests(ledger, displaced)
}

// Ends the batch, once its plan has been carried out, and returns the holds that break.
fn Draft.break_holds(
  self,
  edit holds: Holds,
  was: ProofOnly<Ledger>,
  batch: ProofOnly<List<Change>>,
) -> List<Hold> {
  proved require was.is_sound() and @is_after(was, batch) and @has_displaced_requests(was)
  proved require every id: RequestId { holds.held(id) == was.held_after(batch, id) }
  proved require every line: Line { holds.holders(line) == was.holders_after(batch, line) }
  claim every line: Line { holds.holders(line) == was.holders_kept(batch, line) }
  claim are_broken(result, old holds, holds)
  claim every id: RequestId {
    if holds.held(id) is some(line) { was.keeps(batch, id, line) }
  }

  claim every line: Line { @lines.has(line) or holds.holders(line) == was.holders(line) }

  var broken = List<Hold>()
  @break_unsuitable(edit holds, edit broken, was, batch)
  spec suited = holds
  @break_newest(edit holds, edit broken, proof_only(old holds))
  prove every id: RequestId {
    if holds.held(id) is some(line) { suited.held(id) == line }
  }

  prove every line: Line {
    holds.holders(line) == was.holders_kept(batch, line)
      and (@lines.has(line) or holds.holders(line) == was.holders(line))
  } by {
    if not @lines.has(line) { line_is_kept(was, batch, line) }
  }

  broken
}

// Breaks each hold whose request no longer suits its line.
fn Draft.break_unsuitable(
  self,
  edit holds: Holds,
  edit broken: List<Hold>,
  was: ProofOnly<Ledger>,
  batch: ProofOnly<List<Change>>,
) {
  proved require broken.is_empty() and every id: RequestId {
    if holds.held(id) is some(line) {
      if @requests.get(id) is some(request) {
        @lines.get(line) is some(stock)
          and was.keeps(batch, id, line) == is_suitable(request, line, stock)
      } else {
        was.keeps(batch, id, line)
      }
    }
  }

  claim are_broken(broken, old holds, holds)
  claim every id: RequestId {
    if holds.held(id) is some(line) { was.keeps(batch, id, line) }
  }

  claim every line: Line {
    holds.holders(line) == was.suitable((old holds).holders(line), batch, line)
  }

  for id, request in @requests {
    invariant are_broken(broken, old holds, holds)
    invariant every other: RequestId {
      if holds.held(other) is some(line) { _rest.has(other) or was.keeps(batch, other, line) }
    }

    invariant every line: Line {
      was.suitable(holds.holders(line), batch, line)
        == was.suitable((old holds).holders(line), batch, line)
    }

    line = holds.line_of(id) else continue
    if not suits(request, line, @lines[line]) {
      proof unsuitable_goes(was, holds.holders(line), batch, line, id)
      break_hold(edit holds, edit broken, id, line, proof_only(old holds))
    }
  }

  prove every line: Line {
    was.suitable(holds.holders(line), batch, line) == holds.holders(line)
  } by {
    all_are_suitable(was, holds.holders(line), batch, line)
  }
}

// Breaks each line's newest holds, until it has room for the rest.
fn Draft.break_newest(self, edit holds: Holds, edit broken: List<Hold>, start: ProofOnly<Holds>) {
  proved require are_broken(broken, start, holds)
  claim are_broken(broken, start, holds)
  claim every line: Line {
    ids = (old holds).holders(line)
    holds.holders(line) == if @lines.get(line) is some(stock) { oldest(ids, stock) } else { ids }
  }

  for line, stock in @lines { make_room(edit holds, edit broken, line, stock, start) }
}

fn make_room(
  edit holds: Holds,
  edit broken: List<Hold>,
  line: Line,
  stock: Stock?,
  start: ProofOnly<Holds>,
) {
  proved require are_broken(broken, start, holds)
  claim are_broken(broken, start, holds)
  claim every other: Line {
    ids = (old holds).holders(other)
    holds.holders(other) == if other == line { oldest(ids, stock) } else { ids }
  }

  while holds.count(line) > room(stock) {
    invariant oldest(holds.holders(line), stock) == oldest((old holds).holders(line), stock)
    invariant every other: Line {
      other == line or holds.holders(other) == (old holds).holders(other)
    }

    decreases holds.holders(line).size

    proof is_there_once(holds.holders(line), holds.holders(line).size - 1)
    break_hold(edit holds, edit broken, holds.newest(line) else never, line, start)
  }
}

fn break_hold(
  edit holds: Holds,
  edit broken: List<Hold>,
  id: RequestId,
  line: Line,
  start: ProofOnly<Holds>,
) {
  proved require holds.held(id) == line and are_broken(broken, start, holds)
  claim are_broken(broken, start, holds)
  claim every other: RequestId {
    holds.held(other) == if other == id { none } else { (old holds).held(other) }
  }

  claim every other: Line {
    ids = (old holds).holders(other)
    holds.holders(other) == if other == line { others(ids, id) } else { ids }
  }

  holds.end(id)
  broken.push(Hold.new(id, line))
}
