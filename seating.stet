// Gives each branch a seat on a page of its region, so that a set of branches is a mask of bits.
//
// A branch is seated in the region of its first line, and keeps that seat. One that comes too late
// for a seat still works, since lines.stet keeps its lines in a slower table.
part proofs/seating

import ./flat_table { Table }
import ./limits { outgrown }
import ./rows { Branch, Region }

pub const seats_per_page = 48

// A request looks at each page of its region, so this bounds that work.
const max_pages_per_region = 64

// Seats aren't given back, so this bounds what a turnover of branches can leave behind.
const max_branches = 1 << 16

// Branches usually have small numbers, and those below this are found without hashing.
const max_direct = 1 << 14

pub type SeatNumber = u8 where it < seats_per_page

type Rank = u32 where it < max_pages_per_region

pub data Seat { region: Region, page: u32, number: SeatNumber }

// A region's pages form a chain from its last one, and `rank` is how many come before this one.
pub type Page {
  pub readonly region: Region,
  pub readonly branches: [Branch; seats_per_page],
  pub readonly previous: u32?,
  pub readonly size: u8,
  rank: Rank,
}

pub type Seating {
  // None is for a branch that found its region full, and so must never be seated in another.
  seats: Table<Branch, Seat?>,
  // A copy of the seats of the branches below `max_direct`.
  direct: List<Seat?> = [],
  last_pages: Table<Region, u32>,
  pub readonly pages: List<Page> = [],
  // The branches that came in this batch.
  newcomers: List<Branch> = [],
}
  claim @seats.size <= max_branches
  claim copies_seats(@direct, @seats)
  claim lists_seats(@pages, @seats)
  claim chains_pages(@last_pages, @pages)
  claim came_last(@newcomers, @seats)

pub spec fn Seating.seat_of(self, branch: Branch) -> Seat? {
  opaque

  // A seat leads back to its branch, so no two branches share one.
  claim if result is some(seat) {
    @occupant(seat.page, seat.number) == branch and @region_of(seat.page) == seat.region
  }

  seat_in(@seats, branch)
}

pub spec fn Seating.occupant(self, page: u32, number: Int) -> Branch? {
  opaque

  claim if result is some(branch) {
    page < @pages.size and 0 <= number < seats_per_page and @pages[page].branches[number] == branch
  }

  if page < @pages.size and 0 <= number < @pages[page].size {
    @pages[page].branches[number]
  } else {
    none
  }
}

pub proof fn occupant_has_its_seat(seating: Seating, page: u32, number: Int) {
  about seating.occupant(page, number)
  claim if seating.occupant(page, number) is some(branch) {
    seating.seat_of(branch) is some(seat) and seat.page == page and seat.number == number
  }
}

pub spec fn Seating.region_of(self, page: u32) -> Region? { @pages.get(page)?.region }

// Whether a branch will never get a seat, if it doesn't have one.
pub spec fn Seating.is_closed_to(self, branch: Branch) -> Bool {
  opaque
  @seats.size >= max_branches or @seats.entry(branch) is not none
}

pub spec fn Seating.has_newcomers(self) -> Bool { not @newcomers.is_empty() }

// Whether it differs from another only by the seats that this batch gave out.
pub spec fn Seating.grew_from(self, was: Seating) -> Bool {
  opaque

  claim if result { @keeps(was) }
  claim if result and not @has_newcomers() { was.keeps(self) }

  @seats.size == was.seats.size + @newcomers.size and every branch: Branch {
    was.seats.entry(branch) == if @newcomers.has(branch) { none } else { @seats.entry(branch) }
  }
}

// Whether each branch that another has seated or turned away is still so.
pub spec fn Seating.keeps(self, was: Seating) -> Bool {
  every branch: Branch {
    if was.is_closed_to(branch) or was.seat_of(branch) is not none {
      @is_closed_to(branch) and @seat_of(branch) == was.seat_of(branch)
    }
  }
}

pub fn Seating.new(seed: u64) -> Seating {
  claim not result.has_newcomers() and every branch: Branch { result.seat_of(branch) is none }

  Seating { seats: Table.new(seed), last_pages: Table.new(seed) }
}

pub inline fn Seating.seat(self, branch: Branch) -> Seat? {
  claim result == @seat_of(branch)

  if Int(branch) < @direct.size { @direct[Int(branch)] } else { @hashed_seat(branch) }
}

fn Seating.hashed_seat(self, branch: Branch) -> Seat? { try @seats.get(branch) }

pub inline fn Seating.last_page(self, region: Region) -> u32? {
  claim @is_latest(region, result, @pages.size)

  @last_pages.get(region)
}

// Returns the page of the same region that comes before one.
pub inline fn Seating.page_before(self, page: u32) -> u32? {
  proved require page < @pages.size
  claim @is_latest(@pages[page].region, result, page)

  @pages[page].previous
}

// Whether a page is a region's last one below a limit. None means that there's no such page.
pub spec fn Seating.is_latest(self, region: Region, page: u32?, limit: Int) -> Bool {
  is_latest(@pages, region, page, limit)
}

// Finds a seat for a branch that has none, if it's new and there's room.
pub fn Seating.admit(edit self, branch: Branch, region: Region) -> Seat? {
  claim @keeps(old self) and @is_closed_to(branch)
  claim if (old self).seat_of(branch) is none { result == @seat_of(branch) }
  claim every other: Branch {
    other == branch or @seat_of(other) == (old self).seat_of(other)
  }

  claim every was: Seating { not (old self).grew_from(was) or @grew_from(was) }

  if @seats.size >= max_branches or @seats.get(branch) is not none { return none }
  seat = take_seat(edit @pages, edit @last_pages, branch, region)
  @seats.insert(branch, seat)
  set_direct(edit @direct, branch, seat)
  @newcomers.push(branch)
  seat
}

pub fn Seating.keep_newcomers(edit self) {
  claim not @has_newcomers()

  @newcomers.clear()
}

pub proof fn grew_from_itself(seating: Seating) {
  claim seating.has_newcomers() or seating.grew_from(seating)
}

// Takes back the seats that this batch gave out, last first.
pub fn Seating.dismiss_newcomers(edit self) {
  claim not @has_newcomers()
  claim every was: Seating { not (old self).grew_from(was) or @grew_from(was) }

  while not @newcomers.is_empty() {
    decreases @newcomers.size

    @dismiss_last()
  }
}

fn Seating.dismiss_last(edit self) {
  require not @newcomers.is_empty()
  claim @newcomers.size < old @newcomers.size
  claim every was: Seating { not (old self).grew_from(was) or @grew_from(was) }

  branch = @newcomers.pop() else never
  entry = @seats.remove(branch) else none
  set_direct(edit @direct, branch, none)
  if entry is some(seat) { give_back(edit @pages, edit @last_pages, seat) }
}

fn set_direct(edit direct: List<Seat?>, branch: Branch, seat: Seat?) {
  if Int(branch) < max_direct {
    direct.grow_to(Int(branch) + 1, none)
    direct[Int(branch)] = seat
  }
}

fn take_seat(
  edit pages: List<Page>,
  edit last_pages: Table<Region, u32>,
  branch: Branch,
  region: Region,
) -> Seat? {
  proved require chains_pages(last_pages, pages)
  claim chains_pages(last_pages, pages)
  claim if result is some(seat) {
    is_one_more(pages, old pages, seat, branch)
  } else {
    pages == old pages
  }

  last: u32? = last_pages.get(region)
  if last is some(page) and pages[page].size < seats_per_page {
    number = pages[page].size
    pages[page].branches[number] = branch
    pages[page].size += 1
    return Seat { region, page, number }
  }

  rank = if last is some(page) { pages[page].rank + 1 } else { 0 }
  if rank == max_pages_per_region { return none }
  page = u32.of(pages.size) else outgrown()
  pages.push(Page { region, branches: [branch; seats_per_page], previous: last, size: 1, rank })
  last_pages.put(region, page)
  Seat { region, page, number: 0 }
}

// Undoes `take_seat`.
fn give_back(edit pages: List<Page>, edit last_pages: Table<Region, u32>, seat: Seat) {
  proved require chains_pages(last_pages, pages) and is_last_seat(pages, seat)
  claim chains_pages(last_pages, pages)
  claim is_one_more(old pages, pages, seat, (old pages)[seat.page].branches[seat.number])

  if seat.number > 0 {
    pages[seat.page].size = seat.number
    return
  }

  page = pages.remove(seat.page)
  if page.previous is some(number) {
    last_pages.put(page.region, number)
  } else {
    _ = last_pages.remove(page.region)
  }
}
