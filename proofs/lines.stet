// How the parts of Lines agree, between batches and at each stage of one.

part of lines

// A seat on one item's shelf.
spec data Spot { item: Item, page: u32, seat: SeatNumber }

spec fn Write.spot(self) -> Spot { Spot { item: @item, page: @page, seat: @seat } }

spec fn spot_of(item: Item, seat: Seat?) -> Spot? {
  if seat is some(given) { Spot { item, page: given.page, seat: given.number } } else { none }
}

spec fn code_at(shelves: Grid<Shelf>, spot: Spot) -> Code {
  opaque
  shelves.cell(spot.item, spot.page).code_at(spot.seat)
}

// Whether a spot's `offered` bit is set.
spec fn is_marked(shelves: Grid<Shelf>, spot: Spot) -> Bool {
  opaque
  has_seat(shelves.cell(spot.item, spot.page).offered, spot.seat)
}

spec fn code_of(shelves: Grid<Shelf>, item: Item, seat: Seat?) -> Code {
  if spot_of(item, seat) is some(spot) { code_at(shelves, spot) } else { no_line }
}

spec fn Write.is_located(self, shelves: Grid<Shelf>) -> Bool {
  @shelf == shelves.position(@item, @page) and @shelf != nowhere
}

spec fn has_same_shelves(shelves: Grid<Shelf>, was: Grid<Shelf>) -> Bool {
  shelves.blank == was.blank and every item: Item {
    every page: u32 { shelves.position(item, page) == was.position(item, page) }
  }
}

spec fn has_same_spots(shelves: Grid<Shelf>, was: Grid<Shelf>) -> Bool {
  shelves.blank == was.blank
    and (every spot: Spot { code_at(shelves, spot) == code_at(was, spot) })
    and every spot: Spot { is_marked(shelves, spot) == is_marked(was, spot) }
}

// A line's stock, given its seat, its code and its loose row.
spec fn stock_in(seat: Seat?, code: Code, row: Loose?, palette: Palette) -> Stock? {
  if seat is some(given) and not is_loose(code) {
    (on_hand, for_display) = try palette.meaning(code)
    return Stock { region: given.region, on_hand, for_display }
  }

  row?.stock
}

// Whether a line's code is in use, and has the row that it needs.
spec fn fit(seat: Seat?, code: Code, row: Loose?, palette: Palette) -> Bool {
  given = seat else return row?.is_shelved != true
  if not is_loose(code) { return code < palette.used }
  row is some(loose)
    and loose.is_shelved == (loose.stock.region == given.region)
    and (code == loose_offered)
      == (loose.is_shelved and loose.stock.on_hand > loose.stock.for_display)
}

// The same, and it has no row that it doesn't need.
spec fn agree(seat: Seat?, code: Code, row: Loose?, palette: Palette) -> Bool {
  fit(seat, code, row, palette) and (seat is none or is_loose(code) or row is none)
}

// A line is only kept without a seat if its branch can never get one.
spec fn has_home(seating: Seating, branch: Branch, row: Loose?) -> Bool {
  row is none or seating.seat_of(branch) is not none or seating.is_closed_to(branch)
}

spec fn is_occupied(seating: Seating, spot: Spot) -> Bool {
  seating.occupant(spot.page, spot.seat) is not none
}

pub spec fn StoredStock.has_sound_lines(self) -> Bool {
  opaque
  every line: Line {
    seat = @seating.seat_of(line.branch)
    agree(seat, code_of(@shelves, line.item, seat), @loose.row(line), @palette)
      and has_home(@seating, line.branch, @loose.row(line))
  }
}

pub spec fn StoredStock.has_sound_spots(self) -> Bool {
  opaque
  (every spot: Spot {
    is_marked(@shelves, spot) == @palette.offers(code_at(@shelves, spot))
  })
    and every spot: Spot {
      code = code_at(@shelves, spot)
      code < @palette.used and (code == no_line or is_occupied(@seating, spot))
    }
}

pub spec fn StoredStock.is_sound(self) -> Bool {
  @shelves.blank == Shelf {}
    and @has_sound_lines()
    and @has_sound_spots()
    and not @seating.has_newcomers()
    and @palette.kept == @palette.used
}

pub spec fn StoredStock.is_consistent(self) -> Bool { @is_sound() and @loose.is_idle() }

// Whether a batch only has its lists left to clear.
pub spec fn Lines.is_at_rest(self) -> Bool { @now().is_sound() and @loose.is_at_rest() }

// Whether two have the same seats, codes, bits and rows, wherever in memory they keep them.
pub spec fn StoredStock.is_like(self, other: StoredStock) -> Bool {
  @seating.keeps(other.seating)
    and other.seating.keeps(@seating)
    and has_same_spots(@shelves, other.shelves)
    and @loose.stores_as(other.loose)
    and @palette.used == other.palette.used
    and @palette.agrees_with(other.palette, 16)
}

proof fn occupants_stay(seating: Seating, was: Seating) {
  require seating.keeps(was)
  claim every spot: Spot { not is_occupied(was, spot) or is_occupied(seating, spot) }
}

pub proof fn likeness(now: StoredStock, was: StoredStock) {
  require now.is_like(was), was.is_sound()
  claim now.has_sound_lines() and now.has_sound_spots()
  claim every line: Line { now.stock(line) == was.stock(line) }

  occupants_stay(now.seating, was.seating)
}

proof fn line_was_written(now: StoredStock, was: StoredStock, line: Line, code: Code) {
  require was.has_sound_lines(), was.has_sound_spots(), loose_offered < code < was.palette.used
  require identical(now, StoredStock { ..was, shelves: now.shelves })

  spec seat = was.seating.seat_of(line.branch)

  require seat is not none, not is_loose(code_of(was.shelves, line.item, seat))
  require every spot: Spot {
    if spot_of(line.item, seat) == spot {
      code_at(now.shelves, spot) == code
        and is_marked(now.shelves, spot) == was.palette.offers(code)
    } else {
      code_at(now.shelves, spot) == code_at(was.shelves, spot)
        and is_marked(now.shelves, spot) == is_marked(was.shelves, spot)
    }
  }

  claim now.has_sound_lines() and now.has_sound_spots()
  claim every other: Line {
    now.stock(other)
      == if other == line { stock_in(seat, code, none, was.palette) } else { was.stock(other) }
  }
}

// A spot's code after some writes.
spec fn code_after(shelves: Grid<Shelf>, writes: [Write], spot: Spot) -> Code {
  last = writes.last() else return code_at(shelves, spot)
  if last.spot() == spot { last.code } else { code_after(shelves, writes[..writes.size - 1], spot) }
}

// Whether one of some writes gives a loose line a code that isn't loose.
spec fn frees(shelves: Grid<Shelf>, writes: [Write], spot: Spot) -> Bool {
  last = writes.last() else return false
  before = writes[..writes.size - 1]
  frees(shelves, before, spot)
    or (last.spot() == spot
      and is_loose(code_after(shelves, before, spot))
      and not is_loose(last.code))
}

spec fn first_refused(shelves: Grid<Shelf>, writes: [Write]) -> Int? {
  last = try writes.last()
  before = writes[..writes.size - 1]
  is_refused = (code_after(shelves, before, last.spot()) == no_line) != last.is_addition
  first_refused(shelves, before) else (if is_refused { some(last.index) } else { none })
}

// What one more write does to those three.
spec fn is_one_more(shelves: Grid<Shelf>, writes: [Write], before: [Write], write: Write) -> Bool {
  was = code_after(shelves, before, write.spot())
  is_refused = (was == no_line) != write.is_addition
  first_refused(shelves, writes)
      == (first_refused(shelves, before) else (if is_refused { some(write.index) } else { none }))
    and (every spot: Spot {
      code_after(shelves, writes, spot)
        == if spot == write.spot() { write.code } else { code_after(shelves, before, spot) }
    })
    and every spot: Spot {
      frees(shelves, writes, spot)
        == (frees(shelves, before, spot)
          or (spot == write.spot() and is_loose(was) and not is_loose(write.code)))
    }
}

proof fn one_more(shelves: Grid<Shelf>, before: [Write], write: Write) {
  claim is_one_more(shelves, before + [write], before, write)
}

spec fn Lines.planned_code(self, item: Item, seat: Seat?) -> Code {
  spot = spot_of(item, seat) else return no_line
  code_after(@start.shelves, @plan, spot)
}

// Whether all but the shelves differ from the start only by seats and codes that can be taken back.
spec fn Lines.has_only_grown(self) -> Bool {
  @start.is_consistent()
    and @seating.grew_from(@start.seating)
    and @palette.kept == @start.palette.used
    and @palette.agrees_with(@start.palette, @palette.kept)
    and @loose.stores_as(@start.loose)
}

spec fn Lines.has_sound_plan(self) -> Bool {
  opaque
  (every write in @plan { is_occupied(@seating, write.spot()) })
    and (every spot: Spot {
      code = code_after(@start.shelves, @plan, spot)
      code < @palette.used and (code == no_line or is_occupied(@seating, spot))
    })
    and every line: Line {
      seat = @seating.seat_of(line.branch)
      code = @planned_code(line.item, seat)
      row = @loose.planned(line)
      fit(seat, code, row, @palette)
        and has_home(@seating, line.branch, row)
        and if spot_of(line.item, seat) is some(spot) and row is not none {
          is_loose(code) or frees(@start.shelves, @plan, spot)
        }
    }
}

spec fn Lines.has_written_nothing(self) -> Bool {
  @has_only_grown()
    and @has_sound_plan()
    and @loose.is_queuing()
    and @written == 0
    and @flip_positions.is_empty()
}

pub spec fn Lines.is_queuing(self) -> Bool {
  @has_written_nothing() and identical(@shelves, @start.shelves) and @writes == @plan
}

spec fn Lines.has_same_plan(self, was: Lines) -> Bool {
  @is_queuing()
    and @first_refused() == was.first_refused()
    and every line: Line { @planned(line) == was.planned(line) }
}

// Whether one more change has been queued, after any that came before it in the batch.
pub spec fn Lines.has_queued(
  self,
  was: Lines,
  index: Int,
  line: Line,
  stock: Stock?,
  is_addition: Bool,
) -> Bool {
  is_refused = (was.planned(line) is none) != is_addition
  @is_queuing()
    and (every other: Line {
      @planned(other) == if other == line { stock } else { was.planned(other) }
    })
    and if was.first_refused() is some(first) {
      first > index or @first_refused() == first
    } else {
      @first_refused() == if is_refused { some(index) } else { none }
    }
}

proof fn write_was_queued(now: Lines, was: Lines, write: Write, line: Line, row: Loose?) {
  spec seat = was.seating.seat_of(line.branch)

  require was.has_sound_plan(), spot_of(line.item, seat) == write.spot()
  require agree(seat, write.code, row, was.palette)
  require identical(now, Lines { ..was, loose: now.loose, writes: now.writes, plan: now.plan })
  require now.plan == was.plan + [write], now.loose.first_unmet() == was.loose.first_unmet()
  require every other: Line {
    now.loose.planned(other)
      == if other == line and row is not none { row } else { was.loose.planned(other) }
  }

  claim now.has_sound_plan()
  claim every other: Line {
    now.planned(other)
      == if other == line {
        stock_in(seat, write.code, row, was.palette)
      } else {
        was.planned(other)
      }
  }

  claim if was.first_refused() is some(first) {
    first > write.index or now.first_refused() == first
  } else {
    now.first_refused()
      == if (was.planned(line) is none) != write.is_addition { some(write.index) } else { none }
  }

  one_more(was.start.shelves, was.plan, write)
}

// Whether some writes are others, apart from the positions of their shelves.
spec fn are_planned(writes: [Write], plan: [Write]) -> Bool {
  writes.size == plan.size
    and every at, write in writes { write == Write { ..plan[at], shelf: write.shelf } }
}

pub spec fn Lines.is_located(self) -> Bool {
  @has_written_nothing()
    and has_same_spots(@shelves, @start.shelves)
    and are_planned(@writes, @plan)
    and every write in @writes { write.is_located(@shelves) }
}

// Whether the first writes are on the shelves, and each has the code that it replaced.
spec fn Lines.has_written(self, count: Int) -> Bool {
  opaque

  claim if result { 0 <= count <= @plan.size and @writes.size == @plan.size }

  0 <= count <= @plan.size
    and @writes.size == @plan.size
    and @shelves.blank == Shelf {}
    and first_refused(@start.shelves, @plan[..count]) is none
    and (every spot: Spot {
      code_at(@shelves, spot) == code_after(@start.shelves, @plan[..count], spot)
    })
    and every at, write in @writes {
      code = if at < count {
        code_after(@start.shelves, @plan[..at], write.spot())
      } else {
        @plan[at].code
      }

      write.is_located(@shelves) and write == Write { ..@plan[at], shelf: write.shelf, code }
    }
}

// Whether some positions in a plan include a write to a spot.
spec fn is_noted(positions: [Size], plan: [Write], spot: Spot) -> Bool {
  any at in 0..positions.size {
    positions[at] < plan.size and plan[positions[at]].spot() == spot
  }
}

spec fn Lines.is_current(self, spot: Spot) -> Bool {
  is_marked(@shelves, spot) == @palette.offers(code_at(@shelves, spot))
}

// Either the bits are kept current, or they're left alone and each that isn't has been noted.
spec fn Lines.notes_flips(self, count: Int, reports_flips: Bool) -> Bool {
  opaque

  claim if result { 0 <= count <= @flip_positions.size }

  0 <= count <= @flip_positions.size
    and (every at in 0..count { @flip_positions[at] < @plan.size })
    and if reports_flips {
      every spot: Spot {
        is_marked(@shelves, spot) == is_marked(@start.shelves, spot)
          and (@is_current(spot) or is_noted(@flip_positions[..count], @plan, spot))
      }
    } else {
      count == 0 and every spot: Spot { @is_current(spot) }
    }
}

spec fn notes_freed(freed: [Size], shelves: Grid<Shelf>, plan: [Write], count: Int) -> Bool {
  0 <= count <= plan.size and (every at in freed { at < plan.size }) and every spot: Spot {
    not frees(shelves, plan[..count], spot) or is_noted(freed, plan, spot)
  }
}

spec fn Lines.drops_row(self, freed: [Size], line: Line) -> Bool {
  spot_of(line.item, @seating.seat_of(line.branch)) is some(spot)
    and is_noted(freed, @plan, spot)
    and not is_loose(code_at(@shelves, spot))
}

proof fn nothing_is_written(lines: Lines, reports_flips: Bool) {
  require lines.has_only_grown(), has_same_spots(lines.shelves, lines.start.shelves)
  require are_planned(lines.writes, lines.plan)
  require every write in lines.writes { write.is_located(lines.shelves) }
  claim lines.has_written(0) and lines.notes_flips(0, reports_flips)
}

proof fn refusal_stays(shelves: Grid<Shelf>, plan: [Write], count: Int) {
  require 0 <= count <= plan.size
  claim if first_refused(shelves, plan[..count]) is some(index) {
    first_refused(shelves, plan) == index
  }

  if count < plan.size { refusal_stays(shelves, plan[..plan.size - 1], count) }
}

// What's known of the write that comes next.
proof fn next_write(lines: Lines, at: Int) {
  require lines.has_written(at), at < lines.plan.size

  spec base = lines.start.shelves
  spec write = lines.writes[at]
  claim write.is_located(lines.shelves) and write == Write { ..lines.plan[at], shelf: write.shelf }
  claim code_at(lines.shelves, write.spot()) == code_after(base, lines.plan[..at], write.spot())
  claim is_one_more(base, lines.plan[..at + 1], lines.plan[..at], lines.plan[at])
  claim first_refused(base, lines.plan[..at]) is none
  claim if first_refused(base, lines.plan[..at + 1]) is some(index) {
    first_refused(base, lines.plan) == index
  }

  refusal_stays(base, lines.plan, at + 1)
}

spec fn Lines.has_old_or_new_marks(self) -> Bool {
  every spot: Spot {
    @is_current(spot) or is_marked(@shelves, spot) == is_marked(@start.shelves, spot)
  }
}

pub spec fn Lines.can_undo(self) -> Bool {
  @has_only_grown() and @has_written(@written) and @has_old_or_new_marks() and @loose.is_at_rest()
}

// Whether the shelves' codes agree with the rows that the loose lines will have.
spec fn Lines.has_sound_targets(self) -> Bool {
  opaque
  (every write in @plan { is_occupied(@seating, write.spot()) })
    and (every spot: Spot {
      code = code_at(@shelves, spot)
      code < @palette.used and (code == no_line or is_occupied(@seating, spot))
    })
    and every line: Line {
      seat = @seating.seat_of(line.branch)
      agree(seat, code_of(@shelves, line.item, seat), @loose.target(line), @palette)
        and has_home(@seating, line.branch, @loose.target(line))
    }
}

pub spec fn Lines.is_staged(self) -> Bool {
  @has_only_grown()
    and @has_written(@plan.size)
    and @notes_flips(@flip_positions.size, @reports_flips)
    and @has_sound_targets()
    and @loose.is_staged()
}

proof fn plan_was_written(now: Lines, was: Lines) {
  require was.has_sound_plan(), now.has_written(now.plan.size), now.plan == was.plan
  require identical(now.seating, was.seating), identical(now.palette, was.palette)
  require identical(now.start, was.start)
  require every line: Line {
    row = now.loose.target(line)
    if spot_of(line.item, now.seating.seat_of(line.branch)) is some(spot)
        and not is_loose(code_at(now.shelves, spot)) {
      row is none
        or (row == was.loose.planned(line) and not frees(now.start.shelves, now.plan, spot))
    } else {
      row == was.loose.planned(line)
    }
  }

  claim now.has_sound_targets() and every line: Line { now.target(line) == was.planned(line) }
}

pub spec fn Lines.is_among(self, branch: Branch, page: u32, seats: u64) -> Bool {
  @seating.seat_of(branch) is some(seat) and seat.page == page and has_seat(seats, seat.number)
}

// Whether a probe can rely on the bits and the loose rows, and will find no line in both.
pub spec fn Lines.is_readable(self) -> Bool { @loose.lists_all() and @has_sound_marks() }

pub spec fn Lines.has_sound_marks(self) -> Bool {
  @shelves.blank == Shelf {} and every spot: Spot {
    if is_marked(@shelves, spot) {
      @shelves.position(spot.item, spot.page) != nowhere
        and @seating.occupant(spot.page, spot.seat) is some(branch)
        and @loose.listing(Line { branch, item: spot.item }) is none
    }
  }
}

// Whether probes find just the offers of some stored stock.
pub spec fn Lines.shows_offers_of(self, stored: StoredStock) -> Bool {
  @is_readable() and every key: RegionalItem {
    every branch: Branch { @shows(key, branch) == stored.offers(key, branch) }
  }
}

// The bits and the loose rows show each line that has stock to spare, and no other.
proof fn offers_are_shown(lines: Lines, stored: StoredStock) {
  require stored.is_sound(), lines.seating.keeps(stored.seating), lines.shelves.blank == Shelf {}
  require lines.loose.lists_all(), lines.loose.stores_as(stored.loose)
  require every spot: Spot {
    is_marked(lines.shelves, spot) == is_marked(stored.shelves, spot)
  }

  claim lines.shows_offers_of(stored)

  prove every line: Line { lines.loose.row(line) == stored.loose.row(line) }
  prove every spot: Spot {
    if is_marked(lines.shelves, spot) {
      stored.seating.occupant(spot.page, spot.seat) is some(branch)
        and lines.seating.occupant(spot.page, spot.seat) == branch
        and stored.loose.listing(Line { branch, item: spot.item }) is none
    }
  }

  prove every key: RegionalItem {
    every branch: Branch { lines.shows(key, branch) == stored.offers(key, branch) }
  } by {
    line = Line { branch, item: key.item }
    seat = stored.seating.seat_of(branch)
    code = code_of(stored.shelves, key.item, seat)

    // A line's code agrees with its row, so its shelf offers it just when that code is offered.
    prove agree(seat, code, stored.loose.row(line), stored.palette)
    prove lines.shelf_shows(key, branch)
      == (seat?.region == key.region and stored.palette.offers(code))
  }
}

pub proof fn rest_shows_offers(lines: Lines) {
  require lines.is_at_rest()
  claim lines.shows_offers_of(lines.now())

  offers_are_shown(lines, lines.now())
}

// True if something starts, false if it ends, and otherwise none.
pub spec fn news(was: Bool, now: Bool) -> Bool? {
  if was == now { none } else { now }
}

// Whether the seats and the shelves are where another has them.
pub spec fn Lines.has_places_of(self, was: Lines) -> Bool {
  @seating.pages.size == was.seating.pages.size
    and (every branch: Branch { @seating.seat_of(branch) == was.seating.seat_of(branch) })
    and (every page: u32 {
      every seat: SeatNumber {
        @seating.occupant(page, seat) == was.seating.occupant(page, seat)
      }
    })
    and every item: Item {
      every page: u32 { @shelf_at(item, page) == was.shelf_at(item, page) }
    }
}

// Whether a line would be offered by a shelf, and is neither a loose offer nor about to be one.
spec fn Lines.is_for_a_shelf(self, line: Listing<Branch>) -> Bool {
  id = Line { branch: line.member, item: line.key.item }
  @loose.listing(id) != line and side.listing_of(@loose.target(id), id) != line
}

// Until it's committed, a batch that reports its flips shows what was offered before.
pub proof fn staging_shows(lines: Lines) {
  require lines.is_staged()
  claim if lines.reports_flips { lines.shows_offers_of(lines.start) }
  claim lines.keeps_loose_apart()

  if lines.reports_flips { offers_are_shown(lines, lines.start) }
  prove every line: Line { lines.loose.row(line) == lines.start.loose.row(line) }
}

// No line in its branch's own region is a loose offer, before the batch or after it.
pub spec fn Lines.keeps_loose_apart(self) -> Bool {
  every line: Listing<Branch> {
    @seating.seat_of(line.member)?.region != line.key.region or @is_for_a_shelf(line)
  }
}

proof fn batch_was_committed(now: Lines, was: Lines) {
  require was.has_sound_targets(), now.seating.keeps(was.seating), was.seating.keeps(now.seating)
  require now.palette.used == was.palette.used, now.palette.agrees_with(was.palette, 16)
  require every line: Line { now.loose.row(line) == was.loose.target(line) }
  require every spot: Spot { now.is_current(spot) }
  require every spot: Spot { code_at(now.shelves, spot) == code_at(was.shelves, spot) }
  claim now.now().has_sound_lines() and now.now().has_sound_spots()
  claim every line: Line { now.now().stock(line) == was.target(line) }

  occupants_stay(now.seating, was.seating)
  prove every branch: Branch { now.seating.seat_of(branch) == was.seating.seat_of(branch) }
}
