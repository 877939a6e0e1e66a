// Turns a batch's changes into writes, which may take new seats and codes.

part of lines

// A line as the queued changes would leave it, and the index of the first that isn't allowed.
pub spec fn Lines.planned(self, line: Line) -> Stock? {
  opaque
  seat = @seating.seat_of(line.branch)
  stock_in(seat, @planned_code(line.item, seat), @loose.planned(line), @palette)
}

pub spec fn Lines.first_refused(self) -> Int? {
  opaque
  earlier(first_refused(@start.shelves, @plan), @loose.first_unmet())
}

pub spec fn earlier(one: Int?, other: Int?) -> Int? {
  if one is some(a) and other is some(b) { min(a, b) } else { one else other }
}

// Starts a batch. It only tells the proofs so.
pub inline fn Lines.begin(edit self) {
  proved require @is_idle()
  claim @is_queuing() and identical(@start, (old self).now()) and @first_refused() is none
  claim every line: Line { @planned(line) == @start.stock(line) }

  @start = proof_only(@now())
  @plan = proof_only([])
  proof seating.grew_from_itself(@seating)
}

// A `stock` of none withdraws the line.
pub inline fn Lines.queue(edit self, index: Int, line: Line, stock: Stock?, is_addition: Bool) {
  proved require @is_queuing()
  claim @has_queued(old self, index, line, stock, is_addition)

  if stock is some(row) and @seating.seat(line.branch) is some(seat) and row.region == seat.region {
    code = @palette.known_code(row)
    if code != no_line {
      if not is_addition { @shelves.prefetch_entry(line.item, seat.page) }
      return @queue_seated(Write.new(index, line.item, seat, code, is_addition), line, none)
    }
  }

  @queue_any(index, line, stock, is_addition)
}

inline fn Write.new(index: Int, item: Item, seat: Seat, code: Code, is_addition: Bool) -> Write {
  Write { index, item, page: seat.page, shelf: nowhere, seat: seat.number, code, is_addition }
}

fn Lines.queue_any(edit self, index: Int, line: Line, stock: Stock?, is_addition: Bool) {
  proved require @is_queuing()
  claim @has_queued(old self, index, line, stock, is_addition)

  // In a batch of one, there's no other work to do while a loose row loads.
  if index == 0 { @loose.prefetch_row(line) }
  seat = @seating.seat(line.branch)
    else @admit(line.branch, stock)
    else return @queue_unseated(index, line, stock, is_addition)

  var code = no_line, loose_row: Loose? = none
  if stock is some(row) {
    code = @encode(row, seat.region)
    if is_loose(code) {
      loose_row = Loose { stock: row, is_shelved: row.region == seat.region }
    }
  }

  @queue_seated(Write.new(index, line.item, seat, code, is_addition), line, loose_row)
}

// A line needs a row if its code is a loose one.
inline fn Lines.queue_seated(edit self, write: Write, line: Line, row: Loose?) {
  spec seat = (old @seating).seat_of(line.branch)
  proved require @is_queuing() and spot_of(line.item, seat) == write.spot()
  proved require agree(seat, write.code, row, @palette)
  claim @has_queued(
    old self,
    write.index,
    line,
    stock_in(seat, write.code, row, @palette),
    write.is_addition,
  )

  if row is not none { @loose.queue(write.index, line, row, :nothing) }
  @writes.push(write)
  @plan = proof_only(@plan + [write])
  proof write_was_queued(self, old self, write, line, row)
}

fn Lines.queue_unseated(edit self, index: Int, line: Line, stock: Stock?, is_addition: Bool) {
  proved require @is_queuing() and @seating.seat_of(line.branch) is none
  proved require stock is none or @seating.is_closed_to(line.branch)
  claim @has_queued(old self, index, line, stock, is_addition)

  row = if stock is some(given) { some(Loose { stock: given, is_shelved: false }) } else { none }
  @loose.queue(index, line, row, if is_addition { :absent } else { :present })
}

inline fn Lines.encode(edit self, stock: Stock, region: Region) -> Code {
  proved require @is_queuing()
  claim @has_same_plan(old self)
  claim is_loose(result) or (@palette.means(result, stock) and stock.region == region)
  claim @palette.offers(result) == (stock.region == region and stock.on_hand > stock.for_display)

  @palette.encode(stock, region)
}

fn Lines.admit(edit self, branch: Branch, stock: Stock?) -> Seat? {
  proved require @is_queuing() and @seating.seat_of(branch) is none
  claim @has_same_plan(old self) and result == @seating.seat_of(branch)
  claim stock is none or @seating.is_closed_to(branch)

  seat = @seating.admit(branch, (try stock).region)
  prove if seat is some(given) { (old @seating).occupant(given.page, given.number) is none }
  prove every line: Line {
    if line.branch == branch and seat is not none {
      @planned_code(line.item, seat) == no_line and @loose.planned(line) is none
    }
  }

  prove every page: u32 {
    every number: SeatNumber {
      (old @seating).occupant(page, number) is none or @seating.occupant(page, number) is not none
    }
  }

  seat
}
