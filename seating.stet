// Gives each branch a seat on a page of its region, so that a set of branches is a mask of bits.
//
// A branch is seated in the region of its first line, and keeps that seat. One that comes too late
// for a seat still works, since lines.stet keeps its lines in a slower table.
import ./flat_table { Table }
import ./rows { Branch, Region }

pub const seats_per_page = 48

// A request looks at each page of its region, so this bounds that work.
const max_pages_per_region = 64

// Seats aren't given back, so this bounds what a turnover of branches can leave behind.
const max_branches = 1 << 16

// Branches usually have small numbers, and those below this are found without hashing.
const max_direct = 1 << 14

pub type SeatNumber = u8 where it < seats_per_page

pub data Seat { region: Region, page: u32, number: SeatNumber }

// A region's pages form a chain from its last one, and `rank` is how many come before this one.
pub type Page {
  pub readonly region: Region,
  pub readonly branches: [Branch; seats_per_page],
  pub readonly previous: u32?,
  size: u8,
  rank: u32,
}

pub type Seating {
  // None is for a branch that found its region full, and so must never be seated in another.
  seats: Table<Branch, Seat?>,
  // A copy of the seats of the branches below `max_direct`.
  direct: List<Seat?> = [],
  last_pages: Table<Region, u32>,
  pub readonly pages: List<Page> = [],
  // The branches that came in this batch.
  newcomers: List<Branch> = [],
}

pub fn Seating.new(seed: u64) -> Seating {
  Seating { seats: Table.new(seed), last_pages: Table.new(seed) }
}

pub inline fn Seating.seat(self, branch: Branch) -> Seat? {
  if Int(branch) < @direct.size { @direct[Int(branch)] } else { @hashed_seat(branch) }
}

fn Seating.hashed_seat(self, branch: Branch) -> Seat? { try @seats.get(branch) }

pub inline fn Seating.last_page(self, region: Region) -> u32? { @last_pages.get(region) }

// Finds a seat for a branch that has none, if it's new and there's room.
pub fn Seating.admit(edit self, branch: Branch, region: Region) -> Seat? {
  if @seats.size >= max_branches or @seats.get(branch) is not none { return none }
  seat = @take_seat(branch, region)
  @seats.insert(branch, seat)
  if Int(branch) < max_direct {
    @direct.grow_to(Int(branch) + 1, none)
    @direct[Int(branch)] = seat
  }

  @newcomers.push(branch)
  seat
}

pub fn Seating.keep_newcomers(edit self) { @newcomers.clear() }

// Takes back the seats that this batch gave out, last first.
pub fn Seating.dismiss_newcomers(edit self) {
  while @newcomers.pop() is some(branch) {
    entry = @seats.remove(branch) else panic("a newcomer is in the table")
    if Int(branch) < max_direct { @direct[Int(branch)] = none }
    seat = entry else continue
    @pages[seat.page].size -= 1
    if seat.number == 0 {
      page = @pages.pop() else panic("a seat has a page")
      @set_last_page(page.region, page.previous)
    }
  }
}

fn Seating.take_seat(edit self, branch: Branch, region: Region) -> Seat? {
  last = @last_page(region)
  if last is some(page) and @pages[page].size < seats_per_page {
    number = @pages[page].size
    @pages[page].branches[number] = branch
    @pages[page].size += 1
    return Seat { region, page, number }
  }

  rank = if last is some(page) { @pages[page].rank + 1 } else { 0 }
  if rank == max_pages_per_region { return none }
  page = u32(@pages.size)
  @pages.push(Page { region, branches: [branch; seats_per_page], previous: last, size: 1, rank })
  @set_last_page(region, page)
  Seat { region, page, number: 0 }
}

fn Seating.set_last_page(edit self, region: Region, page: u32?) {
  _ = @last_pages.remove(region)
  if page is some(number) { @last_pages.insert(region, number) }
}
