// A plain version of the package, written from the spec, that joins everything afresh. It must not
// share any code with the package, since one slip would then change both.
import stockmatch { Change, Hold, Line, Match, Reason, Request, RequestId, Stock, Transfer }

// The holds are in the order in which they were placed.
pub data Model {
  requests: Map<RequestId, Request> = Map(),
  lines: Map<Line, Stock> = Map(),
  holds: List<Hold> = [],
}

pub fn line_of(hold: Hold) -> Line { Line { branch: hold.branch, item: hold.item } }

pub fn Model.hold_of(self, id: RequestId) -> Hold? {
  @holds.first_where(hold => hold.request == id)
}

pub fn Model.holders(self, line: Line) -> List<RequestId> {
  @holds.filter(hold => line_of(hold) == line).map(hold => hold.request)
}

fn Model.is_match(self, id: RequestId, request: Request, line: Line, stock: Stock) -> Bool {
  is_wanted = line.item == request.item and stock.region == request.region
  is_elsewhere = request.asked_at != line.branch
  is_wanted
    and is_elsewhere
    and Int(stock.on_hand) - Int(stock.for_display) - @holders(line).size > 0
    and @hold_of(id) is none
}

// Makes a change, or returns the reason why it isn't allowed.
pub fn Model.attempt(edit self, change: Change) -> Reason? {
  match change {
    :add_request(id, request) => if @requests.put(id, request) is not none {
      return :already_exists
    }
    :correct_request(id, request) => if @requests.put(id, request) is none { return :not_found }
    :withdraw_request(id) => {
      if @requests.swap_remove(id) is none { return :not_found }
      @holds.retain(hold => hold.request != id)
    }
    :add_stock(line, stock) => if @lines.put(line, stock) is not none { return :already_exists }
    :correct_stock(line, stock) => if @lines.put(line, stock) is none { return :not_found }
    :withdraw_stock(line) => if @lines.swap_remove(line) is none { return :not_found }
    :hold(id, branch) => {
      request = @requests.get(id) else return :not_found
      if @hold_of(id) is not none { return :already_exists }
      line = Line { branch, item: request.item }
      stock = @lines.get(line) else return :not_available
      if not @is_match(id, request, line, stock) { return :not_available }
      @holds.push(Hold { request: id, branch, item: request.item })
    }
    :release(id) => {
      if @hold_of(id) is none { return :not_found }
      @holds.retain(hold => hold.request != id)
    }
    :collect(id) => {
      line = line_of(@hold_of(id) else return :not_found)
      if not @lines.has(line) or @lines[line].on_hand < 1 { return :not_available }
      if @requests[id].item != line.item { return :not_available }
      @holds.retain(hold => hold.request != id)
      _ = @requests.swap_remove(id)
      @lines[line].on_hand -= 1
    }
    :transfer(Transfer { item, from, to, count }) => {
      (sender, receiver) = (Line { branch: from, item }, Line { branch: to, item })
      if not @lines.has(sender) or not @lines.has(receiver) { return :not_found }
      if count == 0 or from == to { return none }
      left = i128(@lines[sender].on_hand) - i128(count)
      reached = i128(@lines[receiver].on_hand) + i128(count)
      needed = i128(@lines[sender].for_display) + i128(@holders(sender).size)
      if left < needed or reached > 2_147_483_647 { return :not_available }

      @lines[sender].on_hand = i32(left)
      @lines[receiver].on_hand = i32(reached)
    }
  }

  none
}

// Returns false if the change isn't allowed.
pub fn Model.apply(edit self, change: Change) -> Bool { @attempt(change) is none }

// Ends a batch, and returns the holds that break.
pub fn Model.break_holds(edit self) -> List<Hold> {
  var broken = @holds.filter(hold => {
    request = @requests[hold.request]
    stock = @lines.get(line_of(hold)) else return true
    request.item != hold.item or request.region != stock.region or request.asked_at == hold.branch
  })

  @holds.retain(hold => not broken.has(hold))
  for at in reverse 0..@holds.size {
    line = line_of(@holds[at])
    above_display = Int(@lines[line].on_hand) - Int(@lines[line].for_display)
    if @holders(line).size > above_display { broken.push(@holds.remove(at)) }
  }

  broken
}

pub fn Model.apply_all(edit self, batch: [Change]) {
  for change in batch { expect @apply(change) }
  _ = @break_holds()
}

pub fn Model.fresh_join(self) -> Set<Match> {
  var matches = Set<Match>()
  for id, request in @requests {
    for line, stock in @lines {
      if @is_match(id, request, line, stock) {
        matches.add(Match { request: id, branch: line.branch, item: line.item })
      }
    }
  }

  matches
}

// Returns the changes that lead from one state to another.
pub fn changes_between(from: Model, to: Model) -> List<Change> {
  from.requests.map((id, _) => Change.withdraw_request(id))
    + from.lines.map((line, _) => Change.withdraw_stock(line))
    + to.requests.map((id, request) => Change.add_request(id, request))
    + to.lines.map((line, stock) => Change.add_stock(line, stock))
}
