// The stock side of the join: a flat hash table that finds the shelf for an item and a page of a
// region's branches. One lookup serves both to change a line and to find who offers an item.
//
// A line that doesn't fit a shelf is loose, and has a row in an ordinary Side. That's so if its
// counts have no code, if it isn't in its branch's region, or if its branch has no seat.
//
// A batch's changes are queued, `locate` finds their shelves, and `stage` writes their codes. The
// `offered` bits stay as they were last reported, so `commit` nets the changes to each line by
// comparing the two. A batch that's refused goes to `undo` instead.

part proofs/lines

import ./grid { Grid, nowhere }
import ./notices { Notices }
import ./rows {
  Asker, Branch, Item, Line, Listing, Match, Region, RegionalItem, RequestId, Row, Stock, asks,
}
import ./scratch { recycle }
import ./seating { Seat, SeatNumber, Seating, seats_per_page }
import ./shelf {
  Code, Palette, Seats, Shelf, all_seats, first_seat, seats_combine, has_seat, is_loose,
  loose_offered, no_line,
}
import ./side { Side }

// A loose line in its branch's region is still offered by its shelf, and so isn't listed here.
pub data Loose { stock: Stock, is_shelved: Bool }

pub Loose is Row {
  Id = Line
  Member = Branch

  fn listing(self, line: Line) -> Listing<Branch>? {
    if @is_shelved { none } else { @stock.listing(line) }
  }

  fn id_of(key: RegionalItem, branch: Branch) -> Line { Stock.id_of(key, branch) }
}

// A change to a shelf. `index` is its position in the batch. Once it's written, `code` is the one
// that it replaced.
type Write {
  index: Int,
  item: Item,
  page: u32,
  shelf: u32,
  seat: SeatNumber,
  code: Code,
  is_addition: Bool,
}

pub type Lines {
  pub readonly seating: Seating,
  palette: Palette,
  shelves: Grid<Shelf>,
  loose: Side<Loose>,
  // The rest are empty between batches.
  writes: List<Write> = [],
  written: Size = 0,
  // Positions in `writes`, of those that may have started or ended an offer.
  flips: List<Size> = [],
  // The item and page of each shelf that the batch took a line from.
  maybe_empty: List<(Item, u32)> = [],
  // What was held when the batch began, and its writes as they were queued.
  pub readonly start: ProofOnly<Holding>,
  plan: ProofOnly<List<Write>> = proof_only([]),
}

// The parts that last from one batch to the next.
pub spec type Holding {
  seating: Seating,
  palette: Palette,
  shelves: Grid<Shelf>,
  loose: Side<Loose>,
}

pub spec fn Lines.now(self) -> Holding {
  Holding { seating: @seating, palette: @palette, shelves: @shelves, loose: @loose }
}

// What the plain map of lines has, between batches.
pub spec fn Holding.stock(self, line: Line) -> Stock? {
  opaque
  seat = @seating.seat_of(line.branch)
  stock_in(seat, code_of(@shelves, line.item, seat), @loose.row(line), @palette)
}

// Whether a branch has a key's item to spare, in that key's region.
pub spec fn is_offer(stock: Stock?, key: RegionalItem) -> Bool {
  stock is some(held) and held.region == key.region and held.on_hand > held.for_display
}

pub spec fn Holding.offers(self, key: RegionalItem, branch: Branch) -> Bool {
  is_offer(@stock(Line { branch, item: key.item }), key)
}

pub spec fn Lines.is_idle(self) -> Bool {
  @now().is_consistent() and @writes.is_empty() and @written == 0 and @flips.is_empty()
}

// Whether a probe finds a branch under a key, on a shelf or among the loose lines.
pub spec fn Lines.shelf_shows(self, key: RegionalItem, branch: Branch) -> Bool {
  @seating.seat_of(branch) is some(seat)
    and seat.region == key.region
    and @marks(key.item, seat.page, seat.number)
}

pub spec fn Lines.loose_shows(self, key: RegionalItem, branch: Branch) -> Bool {
  @loose.listing(Line { branch, item: key.item }) == Listing { key, member: branch }
}

pub spec fn Lines.may_show_loose(self) -> Bool {
  not @loose.moves.is_empty() or any line: Line { @loose.listing(line) is not none }
}

pub spec fn Lines.shows(self, key: RegionalItem, branch: Branch) -> Bool {
  @shelf_shows(key, branch) or @loose_shows(key, branch)
}

pub spec fn Lines.marks(self, item: Item, page: u32, seat: SeatNumber) -> Bool {
  is_marked(@shelves, Spot { item, page, seat })
}

pub spec fn Lines.shelf_at(self, item: Item, page: u32) -> Int { @shelves.position(item, page) }

pub spec fn Lines.is_shelf(self, position: u32) -> Bool { @shelves.is_position(position) }

// Where a probe lists a match: by page from the last, then by seat, and then the loose lines.
pub spec fn Holding.rank(self, found: Match) -> Int {
  opaque
  if @loose.place(Line { branch: found.branch, item: found.item }) is some(at) { return 64 + at }
  if @seating.seat_of(found.branch) is some(seat) { seat.number - 64 * seat.page } else { 0 }
}

// Whether some matches are in order of rank, and all below a limit.
pub spec fn Holding.ranks(self, matches: [Match], limit: Int) -> Bool {
  (every found in matches { @rank(found) < limit }) and every at in 0..matches.size {
    every earlier in 0..at { @rank(matches[earlier]) < @rank(matches[at]) }
  }
}

// A line as the queued changes would leave it, and the index of the first that isn't allowed.
pub spec fn Lines.planned(self, line: Line) -> Stock? {
  opaque
  seat = @seating.seat_of(line.branch)
  stock_in(seat, @planned_code(line.item, seat), @loose.planned(line), @palette)
}

pub spec fn Lines.first_refused(self) -> Int? {
  opaque
  earlier(first_refused(@start.shelves, @plan), @loose.first_unmet())
}

// A line as a staged batch will leave it.
pub spec fn Lines.target(self, line: Line) -> Stock? {
  opaque
  seat = @seating.seat_of(line.branch)
  stock_in(seat, code_of(@shelves, line.item, seat), @loose.target(line), @palette)
}

pub spec fn earlier(one: Int?, other: Int?) -> Int? {
  if one is some(a) and other is some(b) { min(a, b) } else { one else other }
}

pub fn Lines.new(seed: u64) -> Lines {
  claim result.is_idle() and every line: Line { result.now().stock(line) is none }

  seating = Seating.new(seed)
  palette = Palette.new()
  shelves = Grid.new(seed, Shelf {})
  loose = Side<Loose>.new(seed)
  start: ProofOnly<Holding> = proof_only(Holding { seating, palette, shelves, loose })
  Lines { seating, palette, shelves, loose, start }
}

pub fn Lines.get(self, line: Line) -> Stock? {
  proved require @is_idle()
  claim result == @now().stock(line)

  if @seating.seat(line.branch) is some(seat) {
    shelf = @shelves.find(line.item, seat.page)
    code = if shelf == nowhere { no_line } else { @shelves.at(shelf).code(seat.number) }
    if code == no_line { return none }
    if not is_loose(code) { return @palette.decode(code, seat.region) }
  }

  @loose.get(line)?.stock
}

// Adds a request's matches to a list.
pub fn Lines.probe(self, request: Listing<Asker>, edit found: List<Match>) {
  proved require @is_readable()
  claim every one: Match {
    is_new = asks(request, one) is some(key) and @shows(key, one.branch)
    found.count_of(one) == (old found).count_of(one) + Int(is_new)
  }

  claim if (old found).is_empty() { @now().ranks(found, 1 << 33) }

  key = request.key
  var next = @seating.last_page(key.region)
  spec var limit = @seating.pages.size
  while next is some(page) {
    invariant 0 <= limit and @seating.is_latest(key.region, next, limit)
    invariant every one: Match {
      is_done = @seating.seat_of(one.branch) is some(seat) and seat.page >= limit
      is_new = is_done and asks(request, one) is not none and @shelf_shows(key, one.branch)
      found.count_of(one) == (old found).count_of(one) + Int(is_new)
    }

    invariant if (old found).is_empty() { @now().ranks(found, 64 - 64 * limit) }
    decreases limit

    @probe_page(request, page, edit found)
    next = @seating.page_before(page)
    spec limit = page
  }

  if @has_loose_offers() { @probe_loose(request, edit found) }
}

inline fn Lines.probe_page(self, request: Listing<Asker>, page: u32, edit found: List<Match>) {
  proved require @is_readable() and @seating.region_of(page) == request.key.region
  claim every one: Match {
    is_here = @seating.seat_of(one.branch)?.page == page
    is_new = is_here and asks(request, one) is not none and @shelf_shows(request.key, one.branch)
    found.count_of(one) == (old found).count_of(one) + Int(is_new)
  }

  claim if @now().ranks(old found, -64 * page) { @now().ranks(found, 64 - 64 * page) }

  shelf = @find_shelf(request.key.item, page)
  if shelf == nowhere { return }
  offered = @offered(shelf)
  accepted = @seats_for(request.member, page)
  proof seats_combine(offered, accepted)
  seats = offered & accepted
  found.reserve(seats.count_ones())
  @add_matches(edit found, request.member.id, request.key.item, page, seats)
}

// Adds just the matches that no shelf offers.
pub fn Lines.probe_loose(self, request: Listing<Asker>, edit found: List<Match>) {
  proved require @is_readable()
  claim every one: Match {
    is_new = asks(request, one) is some(key) and @loose_shows(key, one.branch)
    found.count_of(one) == (old found).count_of(one) + Int(is_new)
  }

  claim if @now().ranks(old found, 64) { @now().ranks(found, 1 << 33) }

  Listing { key, member: asker } = request
  branches = @loose.probe(key)
  found.reserve(branches.size)
  for done, branch in branches {
    invariant every one: Match {
      is_done = @loose.place(Line { branch: one.branch, item: key.item }) is some(at) and at < done
      is_new = is_done and asks(request, one) is not none and @loose_shows(key, one.branch)
      found.count_of(one) == (old found).count_of(one) + Int(is_new)
    }

    invariant done <= 1 << 32 and if @now().ranks(old found, 64) { @now().ranks(found, 64 + done) }

    prove @loose.place(Line { branch, item: key.item }) == done and @loose_shows(key, branch)
    if asker.accepts(branch) {
      found.push(Match { request: asker.id, branch, item: key.item })
    }
  }
}

// Whether any line is offered other than by a shelf, or may be after this batch.
pub inline fn Lines.has_loose_offers(self) -> Bool {
  claim if @loose.lists_all() and @may_show_loose() { result }

  not @loose.lists_nothing() or not @loose.moves.is_empty()
}

pub inline fn Lines.prefetch(self, shelf: u32) { @shelves.prefetch(shelf) }

// Starts loading the entry that leads to a key's shelves, or to the first of them.
pub inline fn Lines.prefetch_key(self, key: RegionalItem) {
  if @seating.last_page(key.region) is some(page) { @shelves.prefetch_entry(key.item, page) }
}

pub inline fn Lines.prefetch_shelves(self, key: RegionalItem) {
  var next = @seating.last_page(key.region)
  while next is some(page) {
    invariant if next is some(at) { at < @seating.pages.size }
    decreases if next is some(at) { at + 1 } else { 0 }

    @prefetch(@find_shelf(key.item, page))
    next = @seating.page_before(page)
  }
}

pub inline fn Lines.prefetch_loose(self, key: RegionalItem) {
  _ = @loose.run_in(@loose.cell_of(key))
}

// Returns the position of a shelf, or `nowhere`.
pub inline fn Lines.find_shelf(self, item: Item, page: u32) -> u32 {
  claim result == @shelf_at(item, page)

  @shelves.find(item, page)
}

pub inline fn Lines.offered(self, shelf: u32) -> Seats {
  proved require shelf != nowhere and @is_shelf(shelf)
  claim every item: Item {
    every page: u32 {
      if shelf == @shelf_at(item, page) and shelf != nowhere {
        every seat: SeatNumber { has_seat(result, seat) == @marks(item, page, seat) }
      }
    }
  }

  @shelves.at(shelf).offered
}

pub spec fn Lines.lets_in(self, asker: Asker, page: u32, seat: SeatNumber) -> Bool {
  asker.asked_at is none or @seating.occupant(page, seat) != asker.asked_at
}

// Returns a mask of the seats on a page that a request accepts.
pub inline fn Lines.seats_for(self, asker: Asker, page: u32) -> Seats {
  // It leaves out the branch where the customer asked, and no other.
  claim every seat: SeatNumber { has_seat(result, seat) == @lets_in(asker, page, seat) }

  own = @seating.seat(asker.asked_at else return all_seats) else return all_seats
  all_seats & ~(u64(own.page == page) << own.number)
}

pub inline fn Lines.add_matches(
  self,
  edit found: List<Match>,
  request: RequestId,
  item: Item,
  page: u32,
  seats: Seats,
) {
  proved require page < @seating.pages.size
  proved require every seat: SeatNumber {
    not has_seat(seats, seat) or @seating.occupant(page, seat) is not none
  }

  spec is_ranked = @now().ranks(old found, -64 * page) and every seat: SeatNumber {
    not has_seat(seats, seat) or (@marks(item, page, seat) and @is_readable())
  }

  claim every one: Match {
    is_new = one.request == request and one.item == item and @is_among(one.branch, page, seats)
    found.count_of(one) == (old found).count_of(one) + Int(is_new)
  }

  claim if is_ranked { @now().ranks(found, 64 - 64 * page) }

  branches = @seating.pages[page].branches[..]
  var left: Seats = seats
  spec var passed = 0
  while left != 0 {
    invariant 0 <= passed <= seats_per_page
    invariant every seat: SeatNumber {
      has_seat(left, seat) == (has_seat(seats, seat) and seat >= passed)
    }

    invariant every one: Match {
      is_done = @is_among(one.branch, page, seats) and not @is_among(one.branch, page, left)
      found.count_of(one)
        == (old found).count_of(one) + Int(one.request == request and one.item == item and is_done)
    }

    invariant if is_ranked { @now().ranks(found, passed - 64 * page) }

    proof first_seat(left)
    seat: SeatNumber = u8(left.trailing_zeros())
    prove has_seat(left, seat) and @seating.occupant(page, seat) == branches[seat]
    prove if is_ranked {
      @now().rank(Match { request, branch: branches[seat], item }) == seat - 64 * page
    }

    spec passed = seat + 1
    found.push(Match { request, branch: branches[seat], item })
    left &= left - 1
  }
}

// Carries out a batch of one, and returns whether it started or ended an offer. Returns none, and
// does nothing, if it isn't allowed, needs a new seat, code or shelf, or has to do with a loose
// line.
pub inline fn Lines.write_now(edit self, line: Line, stock: Stock, is_addition: Bool) -> Bool? {
  spec was = (old self).now().stock(line)
  spec key = RegionalItem { region: stock.region, item: line.item }
  proved require @is_idle()
  claim if result is none { identical(self, old self) } else { @is_idle() }
  claim if result is some(flips) {
    (was is none) == is_addition
      and (was is none or was?.region == stock.region)
      and flips == (is_offer(was, key) != is_offer(stock, key))
      and every other: Line {
        @now().stock(other)
          == if other == line { some(stock) } else { (old self).now().stock(other) }
      }
  }

  seat = try @seating.seat(line.branch)
  code = @palette.known_code(stock)
  if stock.region != seat.region or code == no_line { return none }
  position = @shelves.find(line.item, seat.page)
  if position == nowhere { return none }
  shelf = @shelves.at(position)
  if not is_usual(shelf.code(seat.number), is_addition) { return none }
  was_offered = shelf.offers(seat.number)
  spec spot = Spot { item: line.item, page: seat.page, seat: seat.number }
  prove was_offered == is_marked(@shelves, spot) and is_usual(code_at(@shelves, spot), is_addition)
  prove was == stock_in(seat, code_at(@shelves, spot), none, @palette)
  prove was_offered == is_offer(was, key)
  write = Write { ..Write.new(0, line.item, seat, code, is_addition), shelf: position }
  _ = put_code(edit @shelves, write, code)
  put_offer(edit @shelves, write, stock.is_offered())
  proof line_was_written(@now(), (old self).now(), line, code)
  was_offered != stock.is_offered()
}

// Sets the code at a write's seat, and returns the one that was there.
inline fn put_code(edit shelves: Grid<Shelf>, write: Write, code: Code) -> Code {
  proved require write.is_located(shelves)
  claim result == code_at(old shelves, write.spot()) and has_same_shelves(shelves, old shelves)
  claim every spot: Spot { is_marked(shelves, spot) == is_marked(old shelves, spot) }
  claim every spot: Spot {
    code_at(shelves, spot) == if spot == write.spot() { code } else { code_at(old shelves, spot) }
  }

  var shelf = copy shelves.at(write.shelf)
  was = shelf.replace(write.seat, code)
  shelves.set(write.shelf, proof_only((write.item, write.page)), shelf)
  was
}

inline fn put_offer(edit shelves: Grid<Shelf>, write: Write, is_offered: Bool) {
  proved require write.is_located(shelves)
  claim has_same_shelves(shelves, old shelves)
  claim every spot: Spot { code_at(shelves, spot) == code_at(old shelves, spot) }
  claim every spot: Spot {
    is_marked(shelves, spot)
      == if spot == write.spot() { is_offered } else { is_marked(old shelves, spot) }
  }

  var shelf = copy shelves.at(write.shelf)
  shelf.set_offered(write.seat, is_offered)
  shelves.set(write.shelf, proof_only((write.item, write.page)), shelf)
}

// Whether a change to a line with this code is allowed, and leaves no loose row behind.
inline fn is_usual(was: Code, is_addition: Bool) -> Bool {
  if is_addition { was == no_line } else { was > loose_offered }
}

// Starts a batch. It only tells the proofs so.
pub inline fn Lines.begin(edit self) {
  proved require @is_idle()
  claim @is_queuing() and identical(@start, (old self).now()) and @first_refused() is none
  claim every line: Line { @planned(line) == @start.stock(line) }

  @start = proof_only(@now())
  @plan = proof_only([])
  proof seating.grew_from_itself(@seating)
}

// A `stock` of none withdraws the line.
pub inline fn Lines.queue(edit self, index: Int, line: Line, stock: Stock?, is_addition: Bool) {
  proved require @is_queuing()
  claim @has_queued(old self, index, line, stock, is_addition)

  if stock is some(row) and @seating.seat(line.branch) is some(seat) and row.region == seat.region {
    code = @palette.known_code(row)
    if code != no_line {
      if not is_addition { @shelves.prefetch_entry(line.item, seat.page) }
      return @queue_seated(Write.new(index, line.item, seat, code, is_addition), line, none)
    }
  }

  @queue_any(index, line, stock, is_addition)
}

inline fn Write.new(index: Int, item: Item, seat: Seat, code: Code, is_addition: Bool) -> Write {
  Write { index, item, page: seat.page, shelf: nowhere, seat: seat.number, code, is_addition }
}

fn Lines.queue_any(edit self, index: Int, line: Line, stock: Stock?, is_addition: Bool) {
  proved require @is_queuing()
  claim @has_queued(old self, index, line, stock, is_addition)

  // In a batch of one, there's no other work to do while a loose row loads.
  if index == 0 { @loose.prefetch_row(line) }
  seat = @seating.seat(line.branch)
    else @admit(line.branch, stock)
    else return @queue_unseated(index, line, stock, is_addition)

  var code = no_line, loose_row: Loose? = none
  if stock is some(row) {
    code = @encode(row, seat.region)
    if is_loose(code) {
      loose_row = Loose { stock: row, is_shelved: row.region == seat.region }
    }
  }

  @queue_seated(Write.new(index, line.item, seat, code, is_addition), line, loose_row)
}

// A line needs a row if its code is a loose one.
inline fn Lines.queue_seated(edit self, write: Write, line: Line, row: Loose?) {
  spec seat = (old @seating).seat_of(line.branch)
  proved require @is_queuing() and spot_of(line.item, seat) == write.spot()
  proved require agree(seat, write.code, row, @palette)
  claim @has_queued(
    old self,
    write.index,
    line,
    stock_in(seat, write.code, row, @palette),
    write.is_addition,
  )

  if row is not none { @loose.queue(write.index, line, row, :nothing) }
  @writes.push(write)
  @plan = proof_only(@plan + [write])
  proof write_was_queued(self, old self, write, line, row)
}

fn Lines.queue_unseated(edit self, index: Int, line: Line, stock: Stock?, is_addition: Bool) {
  proved require @is_queuing() and @seating.seat_of(line.branch) is none
  proved require stock is none or @seating.is_closed_to(line.branch)
  claim @has_queued(old self, index, line, stock, is_addition)

  row = if stock is some(held) { some(Loose { stock: held, is_shelved: false }) } else { none }
  @loose.queue(index, line, row, if is_addition { :absent } else { :present })
}

inline fn Lines.encode(edit self, stock: Stock, region: Region) -> Code {
  proved require @is_queuing()
  claim @has_same_plan(old self)
  claim is_loose(result) or (@palette.means(result, stock) and stock.region == region)
  claim @palette.offers(result) == (stock.region == region and stock.on_hand > stock.for_display)

  @palette.encode(stock, region)
}

// Finds the shelf of each queued change, and starts loading it.
pub fn Lines.locate(edit self) {
  proved require @is_queuing()
  claim @is_located()

  widenings = @shelves.widenings
  var at = find_shelves(edit @writes, 0, @shelves)
  while at < @writes.size {
    invariant @shelves.extends(old @shelves) and are_planned(@writes, @plan)
    invariant every write in @writes[..at] {
      @shelves.position(write.item, write.page) != nowhere
        and (@shelves.widenings > widenings or write.is_located(@shelves))
    }

    decreases @writes.size - at

    write = @writes[at]
    @writes[at].shelf = @shelves.find_or_add(write.item, write.page)
    at = find_shelves(edit @writes, at + 1, @shelves)
  }

  // Adding a shelf may have moved one that was found earlier.
  if @shelves.widenings != widenings { _ = find_shelves(edit @writes, 0, @shelves) }
}

// Stops at the first shelf that's missing, and returns how far it got.
fn find_shelves(edit writes: [Write], from: Size, shelves: Grid<Shelf>) -> Size {
  require from <= writes.size
  claim from <= result <= writes.size and are_planned(writes, old writes)
  claim every at in 0..from { writes[at] == (old writes)[at] }
  claim every at in from..result { writes[at].is_located(shelves) }
  claim if writes.get(result) is some(write) { shelves.position(write.item, write.page) == nowhere }

  shelves.find_each(
    edit writes,
    from,
    write => (write.item, write.page),
    (write, shelf) => Write { ..write, shelf },
  )
}

fn Lines.admit(edit self, branch: Branch, stock: Stock?) -> Seat? {
  proved require @is_queuing() and @seating.seat_of(branch) is none
  claim @has_same_plan(old self) and result == @seating.seat_of(branch)
  claim stock is none or @seating.is_closed_to(branch)

  seat = @seating.admit(branch, (try stock).region)
  prove if seat is some(given) { (old @seating).occupant(given.page, given.number) is none }
  prove every line: Line {
    if line.branch == branch and seat is not none {
      @planned_code(line.item, seat) == no_line and @loose.planned(line) is none
    }
  }

  prove every page: u32 {
    every number: SeatNumber {
      (old @seating).occupant(page, number) is none or @seating.occupant(page, number) is not none
    }
  }

  seat
}

// Writes the queued codes, and returns the index of the first change that isn't allowed. If nobody
// is told of flips, as while a chain opens, the `offered` bits are written at once.
pub fn Lines.stage(edit self, reports_flips: Bool) -> Int? {
  proved require @is_located()
  claim result == (old self).first_refused() and @can_undo()
  claim if result is none {
    @is_staged(reports_flips) and every line: Line { @target(line) == (old self).planned(line) }
  }

  var freed = List<Size>()
  first_bad = @write_codes(edit freed, reports_flips)
  @drop_rows(freed)
  loose_bad = @loose.stage()
  proof if first_bad is none and loose_bad is none { plan_was_written(self, old self) }
  if loose_bad is some(index) { min(index, first_bad else index) } else { first_bad }
}

// Stops at the first write that's refused, and notes each that makes a line no longer loose.
fn Lines.write_codes(edit self, edit freed: List<Size>, reports_flips: Bool) -> Int? {
  proved require @is_located() and freed.is_empty()
  claim result == first_refused(@start.shelves, @plan)
    and (result is none) == (@written == @plan.size)
  claim @has_written(@written) and @notes_flips(@flips.size, reports_flips)
  claim notes_freed(freed, @start.shelves, @plan, @written)

  if reports_flips { @flips.grow_to(@writes.size, 0) }
  var flipped: Size = 0, first_bad: Int? = none
  proof nothing_is_written(self, reports_flips)
  while @written < @writes.size {
    invariant first_bad is none
      and flipped <= @written <= @writes.size
      and @writes.size == @plan.size
    invariant @has_written(@written) and @notes_flips(flipped, reports_flips)
    invariant notes_freed(freed, @start.shelves, @plan, @written)
    decreases @writes.size - @written

    write = @writes[@written]
    was = @shelves.at(write.shelf).code(write.seat)
    proof next_write(self, @written)
    if write.code == no_line or not is_usual(was, write.is_addition) {
      if (was == no_line) != write.is_addition {
        first_bad = write.index
        break
      }

      if write.code == no_line { @maybe_empty.push((write.item, write.page)) }
      if is_loose(was) and not is_loose(write.code) { freed.push(@written) }
    }

    @write_next(edit flipped, reports_flips)
  }

  @flips.truncate(flipped)
  first_bad
}

inline fn Lines.write_next(edit self, edit flipped: Size, reports_flips: Bool) {
  proved require @written < @plan.size
    and first_refused(@start.shelves, @plan[..@written + 1]) is none
  proved require @has_written(@written) and @notes_flips(flipped, reports_flips)
  claim @written == old @written + 1
    and flipped <= old flipped + 1
    and @writes.size == old @writes.size
  claim @has_written(@written) and @notes_flips(flipped, reports_flips)

  proof next_write(self, @written)
  write = @writes[@written]
  is_offered = @palette.is_offered(write.code)
  was_offered = @shelves.at(write.shelf).offers(write.seat)
  prove was_offered == is_marked(@shelves, write.spot())
  @writes[@written].code = put_code(edit @shelves, write, write.code)
  if reports_flips {
    // Whether a line flips is hard to predict, so this has no branch.
    @flips[flipped] = @written
    flipped += Int(is_offered != was_offered)
    prove every at in 0..old flipped { @flips[at] == (old @flips)[at] }
    prove is_offered == was_offered or is_noted(@flips[..flipped], @plan, write.spot())
  } else {
    put_offer(edit @shelves, write, is_offered)
  }

  @written += 1
}

// Queues the removal of the rows of lines that were loose, unless they are so again.
fn Lines.drop_rows(edit self, freed: [Size]) {
  proved require @has_written(@written) and @has_sound_plan() and @loose.is_queuing()
  proved require notes_freed(freed, @start.shelves, @plan, @written)
  claim @loose.is_queuing() and @loose.stores_as(old @loose)
  claim @loose.first_unmet() == (old @loose).first_unmet()
  claim every line: Line {
    @loose.planned(line) == if @drops_row(freed, line) { none } else { (old @loose).planned(line) }
  }

  for done, at in freed {
    invariant @loose.is_queuing() and @loose.first_unmet() == (old @loose).first_unmet()
    invariant every line: Line {
      @loose.planned(line)
        == if @drops_row(freed[..done], line) { none } else { (old @loose).planned(line) }
    }

    write = @writes[at]
    prove write.spot() == @plan[at].spot()
      and write.is_located(@shelves)
      and is_occupied(@seating, write.spot())
    line = @line_of(write)
    proof one_more_noted(freed, done, @plan)
    if not is_loose(@shelves.at(write.shelf).code(write.seat)) {
      @loose.queue(write.index, line, none, :nothing)
    }
  }
}

inline fn Lines.line_of(self, write: Write) -> Line {
  proved require is_occupied(@seating, write.spot())
  claim every line: Line {
    (spot_of(line.item, @seating.seat_of(line.branch)) == write.spot()) == (line == result)
  }

  Line { branch: @seating.pages[write.page].branches[write.seat], item: write.item }
}

// Puts back all that a refused batch wrote.
pub fn Lines.undo(edit self) {
  proved require @can_undo()
  claim @is_at_rest() and @now().is_like(@start)

  @unwrite()
  for write in @writes {
    invariant @shelves.blank == Shelf {} and has_same_spots(@shelves, @start.shelves)

    tidy(edit @shelves, write.item, write.page)
  }

  @seating.dismiss_newcomers()
  @palette.drop_new_codes()
  proof likeness(@now(), @start)
}

// Puts back the codes, last first.
fn Lines.unwrite(edit self) {
  proved require @can_undo()
  claim has_same_spots(@shelves, @start.shelves)

  for at in reverse 0..@written {
    invariant has_same_shelves(@shelves, old @shelves) and @has_old_or_new_marks()
    invariant every spot: Spot {
      code_at(@shelves, spot) == code_after(@start.shelves, @plan[..at], spot)
    }

    write = @writes[at]
    proof one_more_of(@start.shelves, @plan, at)
    prove write.is_located(@shelves)
      and write == Write {
        ..@plan[at],
        shelf: write.shelf,
        code: code_after(@start.shelves, @plan[..at], write.spot()),
      }

    _ = put_code(edit @shelves, write, write.code)
    put_offer(edit @shelves, write, @palette.is_offered(write.code))
  }
}

inline fn tidy(edit shelves: Grid<Shelf>, item: Item, page: u32) {
  claim has_same_spots(shelves, old shelves)

  shelves.tidy(item, page)
}

// Brings the offers up to date, and gives notice of each that starts or ends. `prefetch` is called
// with the key of each.
pub inline fn Lines.commit(
  edit self,
  edit notices: Notices,
  reports_flips: ProofOnly<Bool>,
  prefetch: fn(RegionalItem),
) {
  proved require @is_staged(reports_flips) and notices.is_empty()
  claim @is_at_rest() and @has_places_of(old self)
  claim every line: Line { @now().stock(line) == (old self).target(line) }
  claim every line: Listing<Branch> {
    notices.news(line)
      == news((old self).shows(line.key, line.member), @shows(line.key, line.member))
  }

  claim if not (old self).may_show_loose() {
    every key: RegionalItem {
      every branch: Branch { not @loose_shows(key, branch) }
    }
  }

  proof staging_shows(self, reports_flips)
  @commit_flips(edit notices, reports_flips, prefetch)
  @seating.keep_newcomers()
  @palette.keep_new_codes()
  if not @loose.moves.is_empty() { @commit_loose(edit notices, prefetch) }
  proof batch_was_committed(self, old self)
}

inline fn Lines.commit_flips(
  edit self,
  edit notices: Notices,
  reports_flips: ProofOnly<Bool>,
  prefetch: fn(RegionalItem),
) {
  proved require @is_staged(reports_flips) and notices.is_empty()
  claim has_same_shelves(@shelves, old @shelves) and every spot: Spot { @is_current(spot) }
  claim every spot: Spot { code_at(@shelves, spot) == code_at(old @shelves, spot) }
  claim every line: Listing<Branch> {
    notices.news(line)
      == news((old self).shelf_shows(line.key, line.member), @shelf_shows(line.key, line.member))
  }

  prove @flips[..@flips.size] == @flips
  for done, at in @flips {
    invariant has_same_shelves(@shelves, old @shelves)
    invariant every spot: Spot { code_at(@shelves, spot) == code_at(old @shelves, spot) }
    invariant every spot: Spot {
      if is_noted(@flips[..done], @plan, spot) {
        @is_current(spot)
      } else {
        is_marked(@shelves, spot) == is_marked(old @shelves, spot)
      }
    }

    invariant every line: Listing<Branch> {
      notices.news(line)
        == news((old self).shelf_shows(line.key, line.member), @shelf_shows(line.key, line.member))
    }

    write = @writes[at]
    prove write.spot() == @plan[at].spot()
      and write.is_located(@shelves)
      and is_occupied(@seating, write.spot())
    proof one_more_noted(@flips, done, @plan)
    shelf = @shelves.at(write.shelf)
    is_offered = @palette.is_offered(shelf.code(write.seat))
    prove (is_offered == has_seat(shelf.offered, write.seat)) == @is_current(write.spot())
    if is_offered != shelf.offers(write.seat) {
      listing = @listing_of(write)
      put_offer(edit @shelves, write, is_offered)
      prefetch(listing.key)
      notices.add(listing, is_offered)
    }
  }
}

inline fn Lines.listing_of(self, write: Write) -> Listing<Branch> {
  proved require is_occupied(@seating, write.spot())
  claim every line: Listing<Branch> {
    seat = @seating.seat_of(line.member)
    (spot_of(line.key.item, seat) == write.spot() and seat?.region == line.key.region)
      == (line == result)
  }

  page = @seating.pages[write.page]
  Listing {
    key: RegionalItem { region: page.region, item: write.item },
    member: page.branches[write.seat],
  }
}

inline fn Lines.commit_loose(edit self, edit notices: Notices, prefetch: fn(RegionalItem)) {
  proved require @loose.is_staged()
  proved require every line: Listing<Branch> { notices.news(line) is none or @is_for_a_shelf(line) }
  claim @loose.is_at_rest() and every line: Line { @loose.row(line) == (old @loose).target(line) }
  claim every line: Listing<Branch> {
    notices.news(line)
      == ((old notices).news(line) else news(
        (old self).loose_shows(line.key, line.member),
        @loose_shows(line.key, line.member),
      ))
  }

  @loose.settle()
  for done, move in @loose.moves {
    invariant every line: Listing<Branch> {
      id = Line { branch: line.member, item: line.key.item }
      is_done = @loose.move_of(id) is some(at) and at < done
      change = news(@loose.listing(id) == line, side.listing_of(@loose.target(id), id) == line)
      notices.news(line) == ((old notices).news(line) else (if is_done { change } else { none }))
    }

    prove move.from() == @loose.listing(move.id) and move.after == @loose.target(move.id)
    if move.from() is some(listing) {
      prefetch(listing.key)
      notices.add(listing, false)
    }

    if move.to() is some(listing) {
      prefetch(listing.key)
      notices.add(listing, true)
    }
  }

  @loose.prefetch_runs()
  @loose.leave()
  @loose.enter()
}

// Ends a batch, after `undo` or `commit`.
pub fn Lines.finish(edit self) {
  proved require @is_at_rest()
  claim @is_idle() and @now().is_like((old self).now())
  claim every line: Line { @now().stock(line) == (old self).now().stock(line) }

  for (item, page) in @maybe_empty {
    invariant has_same_spots(@shelves, old @shelves)

    tidy(edit @shelves, item, page)
  }

  if @writes.size > scratch.max_kept { @flips = [] } else { @flips.clear() }
  recycle(edit @writes)
  recycle(edit @maybe_empty)
  @written = 0
  @loose.finish()
  proof likeness(@now(), (old self).now())
}
