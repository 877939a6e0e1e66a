// How the parts of a Seating agree.

part of seating

spec fn seat_in(seats: Table<Branch, Seat?>, branch: Branch) -> Seat? { try seats.entry(branch) }

spec fn copies_seats(direct: [Seat?], seats: Table<Branch, Seat?>) -> Bool {
  opaque
  direct.size <= max_direct and every branch: Branch {
    Int(branch) >= max_direct or (direct.get(Int(branch)) else none) == seat_in(seats, branch)
  }
}

spec fn has_seat(pages: [Page], seat: Seat, branch: Branch) -> Bool {
  seat.page < pages.size
    and pages[seat.page].region == seat.region
    and seat.number < pages[seat.page].size
    and pages[seat.page].branches[seat.number] == branch
}

spec fn lists_seats(pages: [Page], seats: Table<Branch, Seat?>) -> Bool {
  opaque
  (every branch: Branch {
    if seat_in(seats, branch) is some(seat) { has_seat(pages, seat, branch) }
  })
    and every at, page in pages {
      1 <= page.size <= seats_per_page and every number in 0..page.size {
        seat_in(seats, page.branches[number]) is some(seat)
          and seat.page == at
          and seat.number == number
      }
    }
}

spec fn is_latest(pages: [Page], region: Region, page: u32?, limit: Int) -> Bool {
  (if page is some(at) {
    at < limit and at < pages.size and pages[at].region == region
  })
    and every at in 0..min(limit, pages.size) {
      pages[at].region != region or (page is some(last) and at <= last)
    }
}

spec fn chains_pages(last_pages: Table<Region, u32>, pages: [Page]) -> Bool {
  opaque
  pages.size <= 1 << 32
    and (every region: Region {
      is_latest(pages, region, last_pages.entry(region), pages.size)
    })
    and every at, page in pages {
      page.size > 0 and is_latest(pages, page.region, page.previous, at)
    }
}

// Whether one seat can only have been given out after another.
spec fn Seat.follows(self, other: Seat) -> Bool {
  (@page == other.page and @number > other.number) or (other.number == 0 and @page > other.page)
}

spec fn came_last(newcomers: [Branch], seats: Table<Branch, Seat?>) -> Bool {
  opaque
  (every branch in newcomers { seats.entry(branch) is not none })
    and (every at in 0..newcomers.size {
      every earlier in 0..at { newcomers[earlier] != newcomers[at] }
    })
    and every at, branch in newcomers {
      every other: Branch {
        if seat_in(seats, branch) is some(seat)
            and seat_in(seats, other) is some(later)
            and later.follows(seat) {
          any after in at + 1..newcomers.size { newcomers[after] == other }
        }
      }
    }
}

spec fn is_last_seat(pages: [Page], seat: Seat) -> Bool {
  seat.page < pages.size
    and pages[seat.page].region == seat.region
    and pages[seat.page].size == seat.number + 1
    and (seat.number > 0 or seat.page == pages.size - 1)
}

// Whether some pages have just one more seat than others do.
spec fn is_one_more(pages: [Page], fewer: [Page], seat: Seat, branch: Branch) -> Bool {
  is_last_seat(pages, seat)
    and has_seat(pages, seat, branch)
    and pages.size == fewer.size + Int(seat.number == 0)
    and every at, page in fewer {
      pages[at].region == page.region
        and pages[at].size == page.size + Int(at == seat.page)
        and every number in 0..min(page.size, seats_per_page) {
          pages[at].branches[number] == page.branches[number]
        }
    }
}
