// Finds the branches that offer a request's item.

part of lines

// Whether a probe finds a branch under a key, on a shelf or among the loose lines.
pub spec fn Lines.shelf_shows(self, key: RegionalItem, branch: Branch) -> Bool {
  @seating.seat_of(branch) is some(seat)
    and seat.region == key.region
    and @marks(key.item, seat.page, seat.number)
}

pub spec fn Lines.loose_shows(self, key: RegionalItem, branch: Branch) -> Bool {
  @loose.listing(Line { branch, item: key.item }) == Listing { key, member: branch }
}

pub spec fn Lines.may_show_loose(self) -> Bool {
  not @loose.moves.is_empty() or any line: Line { @loose.listing(line) is not none }
}

pub spec fn Lines.shows(self, key: RegionalItem, branch: Branch) -> Bool {
  @shelf_shows(key, branch) or @loose_shows(key, branch)
}

pub spec fn Lines.marks(self, item: Item, page: u32, seat: SeatNumber) -> Bool {
  is_marked(@shelves, Spot { item, page, seat })
}

pub spec fn Lines.shelf_at(self, item: Item, page: u32) -> Int { @shelves.position(item, page) }

pub spec fn Lines.is_shelf(self, position: u32) -> Bool { @shelves.is_position(position) }

// Ranks give the order in which a probe lists its matches: by page from the last, then by seat, and
// then the loose lines. So a page has a rank for each seat, just below those of the page before.
spec fn page_start(page: Int) -> Int { -seats_per_page * page }

spec fn page_end(page: Int) -> Int { page_start(page) + seats_per_page }

// The loose lines come after page 0, and their positions have 32 bits.
const loose_start = seats_per_page
const max_loose = 1 << 32
pub const rank_limit = loose_start + max_loose

pub spec fn StoredStock.rank(self, found: Match) -> Int {
  opaque
  line = Line { branch: found.branch, item: found.item }
  if @loose.place(line) is some(at) { return loose_start + at }
  if @seating.seat_of(found.branch) is some(seat) { page_start(seat.page) + seat.number } else { 0 }
}

// Whether some matches are in order of rank, and all below a limit.
pub spec fn StoredStock.ranks(self, matches: [Match], limit: Int) -> Bool {
  (every found in matches { @rank(found) < limit }) and every at in 0..matches.size {
    every earlier in 0..at { @rank(matches[earlier]) < @rank(matches[at]) }
  }
}

// Adds a request's matches to a list.
pub fn Lines.probe(self, request: Listing<Asker>, edit found: List<Match>) {
  proved require @is_readable()
  claim every one: Match {
    is_new = asks(request, one) is some(key) and @shows(key, one.branch)
    found.count_of(one) == (old found).count_of(one) + Int(is_new)
  }

  claim if (old found).is_empty() { @now().ranks(found, rank_limit) }

  key = request.key
  var next = @seating.last_page(key.region)
  spec var limit = @seating.pages.size
  while next is some(page) {
    invariant 0 <= limit and @seating.is_latest(key.region, next, limit)
    invariant every one: Match {
      is_done = @seating.seat_of(one.branch) is some(seat) and seat.page >= limit
      is_new = is_done and asks(request, one) is not none and @shelf_shows(key, one.branch)
      found.count_of(one) == (old found).count_of(one) + Int(is_new)
    }

    invariant if (old found).is_empty() { @now().ranks(found, page_end(limit)) }
    decreases limit

    @probe_page(request, page, edit found)
    next = @seating.page_before(page)
    spec limit = page
  }

  if @has_loose_offers() { @probe_loose(request, edit found) }
}

inline fn Lines.probe_page(self, request: Listing<Asker>, page: u32, edit found: List<Match>) {
  proved require @is_readable() and @seating.region_of(page) == request.key.region
  claim every one: Match {
    is_here = @seating.seat_of(one.branch)?.page == page
    is_new = is_here and asks(request, one) is not none and @shelf_shows(request.key, one.branch)
    found.count_of(one) == (old found).count_of(one) + Int(is_new)
  }

  claim if @now().ranks(old found, page_start(page)) { @now().ranks(found, page_end(page)) }

  shelf = @find_shelf(request.key.item, page)
  if shelf == nowhere { return }
  offered = @offered(shelf)
  accepted = @seats_for(request.member, page)
  proof seats_combine(offered, accepted)
  seats = offered & accepted
  found.reserve(seats.count_ones())
  @add_matches(edit found, request.member.id, request.key.item, page, seats)
}

// Adds just the matches that no shelf offers.
pub fn Lines.probe_loose(self, request: Listing<Asker>, edit found: List<Match>) {
  proved require @is_readable()
  claim every one: Match {
    is_new = asks(request, one) is some(key) and @loose_shows(key, one.branch)
    found.count_of(one) == (old found).count_of(one) + Int(is_new)
  }

  claim if @now().ranks(old found, loose_start) { @now().ranks(found, rank_limit) }

  Listing { key, member: asker } = request
  branches = @loose.probe(key)
  found.reserve(branches.count(branch => asker.accepts(branch)))
  for done, branch in branches {
    invariant every one: Match {
      is_done = @loose.place(Line { branch: one.branch, item: key.item }) is some(at) and at < done
      is_new = is_done and asks(request, one) is not none and @loose_shows(key, one.branch)
      found.count_of(one) == (old found).count_of(one) + Int(is_new)
    }

    invariant done <= max_loose
    invariant if @now().ranks(old found, loose_start) { @now().ranks(found, loose_start + done) }

    prove @loose.place(Line { branch, item: key.item }) == done and @loose_shows(key, branch)
    if asker.accepts(branch) {
      found.push(Match { request: asker.id, branch, item: key.item })
    }
  }
}

// Whether any line is offered other than by a shelf, or may be after this batch.
pub inline fn Lines.has_loose_offers(self) -> Bool {
  claim if @loose.lists_all() and @may_show_loose() { result }

  not @loose.lists_nothing() or not @loose.moves.is_empty()
}

// Whether a probe will find a branch among the loose lines, once a staged batch is committed.
pub spec fn Lines.will_show_loose(self, key: RegionalItem, branch: Branch) -> Bool {
  line = Line { branch, item: key.item }
  side.listing_of(@loose.target(line), line) == Listing { key, member: branch }
}

// Returns the items for which a staged batch starts or ends a loose offer. No other item can have
// an offer that goes from one region to another, since a shelf only offers a branch in one.
pub fn Lines.shifting_items(self) -> Set<Item> {
  proved require @loose.is_staged()
  claim every key: RegionalItem {
    every branch: Branch {
      result.has(key.item) or @will_show_loose(key, branch) == @loose_shows(key, branch)
    }
  }

  var items = Set<Item>()
  for done, move in @loose.moves {
    invariant every line: Line {
      is_done = @loose.move_of(line) is some(at) and at < done
      is_same = side.listing_of(@loose.target(line), line) == @loose.listing(line)
      not is_done or is_same or items.has(line.item)
    }

    if move.from() != move.to() { items.add(move.id.item) }
  }

  items
}

pub inline fn Lines.prefetch(self, shelf: u32) { @shelves.prefetch(shelf) }

// Starts loading the entry that leads to a key's shelves, or to the first of them.
pub inline fn Lines.prefetch_key(self, key: RegionalItem) {
  if @seating.last_page(key.region) is some(page) { @shelves.prefetch_entry(key.item, page) }
}

pub inline fn Lines.prefetch_shelves(self, key: RegionalItem) {
  var next = @seating.last_page(key.region)
  while next is some(page) {
    decreases if next is some(at) { at + 1 } else { 0 }

    @prefetch(@find_shelf(key.item, page))
    next = @seating.page_before(page)
  }
}

pub inline fn Lines.prefetch_loose(self, key: RegionalItem) {
  @loose.prefetch_run(@loose.cell_of(key))
}

// Returns the position of a shelf, or `nowhere`.
pub inline fn Lines.find_shelf(self, item: Item, page: u32) -> u32 {
  claim result == @shelf_at(item, page)

  @shelves.find(item, page)
}

pub inline fn Lines.offered(self, shelf: u32) -> Seats {
  proved require shelf != nowhere and @is_shelf(shelf)
  claim every item: Item {
    every page: u32 {
      if shelf == @shelf_at(item, page) and shelf != nowhere {
        every seat: SeatNumber { has_seat(result, seat) == @marks(item, page, seat) }
      }
    }
  }

  @shelves.at(shelf).offered
}

pub spec fn Lines.lets_in(self, asker: Asker, page: u32, seat: SeatNumber) -> Bool {
  asker.asked_at is none or @seating.occupant(page, seat) != asker.asked_at
}

// Returns a mask of the seats on a page that a request accepts.
pub inline fn Lines.seats_for(self, asker: Asker, page: u32) -> Seats {
  // It leaves out the branch where the customer asked, and no other.
  claim every seat: SeatNumber { has_seat(result, seat) == @lets_in(asker, page, seat) }

  own = @seating.seat(asker.asked_at else return all_seats) else return all_seats
  all_seats & ~(u64(own.page == page) << own.number)
}

pub inline fn Lines.add_matches(
  self,
  edit found: List<Match>,
  request: RequestId,
  item: Item,
  page: u32,
  seats: Seats,
) {
  proved require page < @seating.pages.size
  proved require every seat: SeatNumber {
    not has_seat(seats, seat) or @seating.occupant(page, seat) is not none
  }

  spec is_ranked = @now().ranks(old found, page_start(page)) and every seat: SeatNumber {
    not has_seat(seats, seat) or (@marks(item, page, seat) and @is_readable())
  }

  claim every one: Match {
    is_new = one.request == request and one.item == item and @is_among(one.branch, page, seats)
    found.count_of(one) == (old found).count_of(one) + Int(is_new)
  }

  claim if is_ranked { @now().ranks(found, page_end(page)) }

  branches = @seating.pages[page].branches[..]
  var left: Seats = seats
  spec var passed = 0
  while left != 0 {
    invariant every seat: SeatNumber {
      has_seat(left, seat) == (has_seat(seats, seat) and seat >= passed)
    }

    invariant every one: Match {
      is_done = @is_among(one.branch, page, seats) and not @is_among(one.branch, page, left)
      found.count_of(one)
        == (old found).count_of(one) + Int(one.request == request and one.item == item and is_done)
    }

    invariant if is_ranked { @now().ranks(found, page_start(page) + passed) }

    proof first_seat(left)
    seat: SeatNumber = u8(left.trailing_zeros())
    prove has_seat(left, seat) and @seating.occupant(page, seat) == branches[seat]
    prove if is_ranked {
      @now().rank(Match { request, branch: branches[seat], item }) == page_start(page) + seat
    }

    spec passed = seat + 1
    found.push(Match { request, branch: branches[seat], item })
    left &= left - 1
  }
}
