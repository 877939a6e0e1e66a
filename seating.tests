fn Seating.branches_of(self, region: Region) -> List<Branch> {
  var branches = List<Branch>(), next = @last_page(region)
  while next is some(number) {
    page = @pages[number]
    branches = page.branches[..page.size].list() + branches
    next = page.previous
  }

  branches
}

test "a region's pages list its branches, and a seat leads back to its branch" {
  var seating = Seating.new(0)
  for n in 0..300 {
    seat = seating.admit(Branch(n), Region(n % 3)) else panic("there's room")
    expect seating.seat(Branch(n)) == seat and seat.region == Region(n % 3)
    expect seating.pages[seat.page].branches[seat.number] == Branch(n)
  }

  expect seating.branches_of(1) == List.filled_by(100, n => Branch(3 * n + 1))
  expect seating.seat(300) is none and seating.last_page(3) is none
}

test "a branch that finds its region full is never seated" {
  var seating = Seating.new(0)
  room = seats_per_page * max_pages_per_region
  for n in 0..room { expect seating.admit(Branch(n), 1) is not none }
  expect seating.admit(Branch(room), 1) is none and seating.admit(Branch(room), 2) is none
  expect seating.admit(Branch(room + 1), 2) is not none
}

test "a turnover of branches leaves only so much behind" {
  var seating = Seating.new(0)
  for n in 0..max_branches { _ = seating.admit(Branch(n), 1) }
  expect seating.admit(max_branches, 2) is none and seating.seats.size == max_branches
}

test "dismissing the newcomers puts back what was there" (kept: u8, dismissed: u8) {
  var seating = Seating.new(0)
  for n in 0..Int(kept) { _ = seating.admit(Branch(n), Region(n % 2)) }
  seating.keep_newcomers()
  before = seating
  for n in 0..Int(dismissed) { _ = seating.admit(Branch(1000 + n), Region(n % 3)) }
  seating.dismiss_newcomers()
  expect seating.seat(1000) is none and seating.pages.size == before.pages.size
  for n in 0..3 {
    expect seating.branches_of(Region(n)) == before.branches_of(Region(n))
  }
}
