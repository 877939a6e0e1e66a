// Finds every match of some requests. A batch has one report for the requests that leave a key, and
// so lose all their matches there, and another for those that enter one.
//
// Adding a request only notes its shelves, and starts loading them. Their offers are read later,
// and the matches are then written in one go, when it's known how many there are.
import ./grid { nowhere }
import ./lines { Lines }
import ./rows { Asker, Branch, Item, Listing, Match, RegionalItem, RequestId, asks }
import ./scratch { recycle }
import ./seating { SeatNumber }
import ./shelf { Seats, has_seat, seats_combine }

// The seats of one shelf that a request accepts. Once the offers are read, they're its matches.
type Fan { request: RequestId, item: Item, page: u32, shelf: u32, seats: Seats }

type FanKey = (RequestId, Item, u32)

pub type Report {
  fans: List<Fan> = [],
  // The requests that have to probe the loose lines too, which is all of them or none.
  loose_probes: List<Listing<Asker>> = [],
  // How many matches `read_offers` found.
  pub readonly shelved_count: Size = 0,
  places: ProofOnly<SpecMap<FanKey, Int>> = proof_only(SpecMap<FanKey, Int>()),
  added: ProofOnly<SpecMap<RequestId, Listing<Asker>>> =
    proof_only(SpecMap<RequestId, Listing<Asker>>()),
}
  claim every id: RequestId {
    if @added.get(id) is some(request) { request.member.id == id }
  }
  // A request has at most one fan for a shelf.
  claim every at, fan in @fans { @places.get((fan.request, fan.item, fan.page)) == at }
  claim every key: FanKey {
    if @places.get(key) is some(at) {
      0 <= at < @fans.size and (@fans[at].request, @fans[at].item, @fans[at].page) == key
    }
  }

// A request as it was added, or none if it wasn't.
pub spec fn Report.request(self, id: RequestId) -> Listing<Asker>? { @added.get(id) }

// Whether one of the requests has a match that a shelf offers.
pub spec fn Report.finds_shelved(self, lines: Lines, found: Match) -> Bool {
  asks(@request(found.request), found) is some(key) and lines.shelf_shows(key, found.branch)
}

// The same, for a match that no shelf offers.
pub spec fn Report.finds_loose(self, lines: Lines, found: Match) -> Bool {
  asks(@request(found.request), found) is some(key) and lines.loose_shows(key, found.branch)
}

// A match, with a seat in place of its branch.
spec data Slot { request: RequestId, item: Item, page: u32, seat: SeatNumber }

spec fn slot_of(lines: Lines, found: Match) -> Slot? {
  seat = try lines.seating.seat_of(found.branch)
  Slot { request: found.request, item: found.item, page: seat.page, seat: seat.number }
}

spec fn Report.fan(self, slot: Slot) -> Fan? {
  @fans.get(@places.get((slot.request, slot.item, slot.page)) else -1)
}

spec fn Report.has_fan(self, slot: Slot) -> Bool {
  opaque
  @fan(slot) is not none
}

spec fn Report.has(self, slot: Slot) -> Bool {
  opaque

  claim if result { @has_fan(slot) }

  @fan(slot) is some(fan) and has_seat(fan.seats, slot.seat)
}

spec fn Report.agrees_at(self, was: Report, slot: Slot) -> Bool {
  @has_fan(slot) == was.has_fan(slot) and @has(slot) == was.has(slot)
}

spec fn Report.points_into(self, lines: Lines) -> Bool {
  every fan in @fans {
    fan.page < lines.seating.pages.size
      and fan.shelf == lines.shelf_at(fan.item, fan.page)
      and fan.shelf != nowhere
  }
}

// Whether a slot is on one of a key's shelves.
spec fn is_under(lines: Lines, key: RegionalItem, slot: Slot) -> Bool {
  slot.item == key.item
    and lines.seating.region_of(slot.page) == key.region
    and lines.shelf_at(slot.item, slot.page) != nowhere
}

// Whether a request would be matched at a slot, if that were offered.
spec fn reaches(lines: Lines, request: Listing<Asker>?, slot: Slot) -> Bool {
  request is some(listing)
    and is_under(lines, listing.key, slot)
    and lines.lets_in(listing.member, slot.page, slot.seat)
}

// The states that a report goes through.
pub spec fn Report.is_empty(self) -> Bool {
  @fans.is_empty()
    and @loose_probes.is_empty()
    and (every id: RequestId { @request(id) is none })
    and every slot: Slot { not @has_fan(slot) }
}

pub spec fn Report.has_noted(self, lines: Lines) -> Bool {
  @points_into(lines) and every slot: Slot {
    @has(slot) == reaches(lines, @request(slot.request), slot)
      and (@request(slot.request) is not none or not @has_fan(slot))
  }
}

pub spec fn Report.will_probe_loose(self, has_loose_offers: Bool) -> Bool {
  if not has_loose_offers { return @loose_probes.is_empty() }
  every request: Listing<Asker> {
    @loose_probes.count_of(request) == Int(@request(request.member.id) == request)
  }
}

pub spec fn Report.can_probe_loose(self, lines: Lines) -> Bool {
  @will_probe_loose(true)
    or (@loose_probes.is_empty() and every key: RegionalItem {
      every branch: Branch { not lines.loose_shows(key, branch) }
    })
}

pub spec fn Report.has_read(self, lines: Lines) -> Bool {
  @points_into(lines)
    and (every slot: Slot {
      if @has(slot) { lines.seating.occupant(slot.page, slot.seat) is not none }
    })
    and every found: Match {
      (slot_of(lines, found) is some(slot) and @has(slot)) == @finds_shelved(lines, found)
    }
}

// Lines needn't be readable if there's no request to read them for.
pub spec fn Report.can_read(self, lines: Lines) -> Bool {
  lines.is_readable() or every id: RequestId { @request(id) is none }
}

pub fn Report.new() -> Report {
  claim result.is_empty()

  Report {}
}

// `has_loose_offers` says whether there may be any, before the batch or after it.
pub inline fn Report.add(edit self, lines: Lines, request: Listing<Asker>, has_loose_offers: Bool) {
  proved require @has_noted(lines) and @will_probe_loose(has_loose_offers)
  proved require @request(request.member.id) is none
  claim @has_noted(lines) and @will_probe_loose(has_loose_offers)
  claim every id: RequestId {
    @request(id) == if id == request.member.id { some(request) } else { (old self).request(id) }
  }

  @add_fans(lines, request)
  if has_loose_offers { @loose_probes.push(request) }
  @added = proof_only(@added.with_entry(request.member.id, request))
}

// Adds a fan for each shelf of a request's key.
inline fn Report.add_fans(edit self, lines: Lines, request: Listing<Asker>) {
  spec id = request.member.id
  proved require @points_into(lines)
  proved require every slot: Slot { slot.request != id or not @has_fan(slot) }
  claim @points_into(lines)
  claim every slot: Slot {
    if slot.request == id {
      @has(slot) == reaches(lines, request, slot)
    } else {
      @agrees_at(old self, slot)
    }
  }

  Listing { key, member: asker } = request
  var next = lines.seating.last_page(key.region)
  spec var limit = lines.seating.pages.size
  while next is some(page) {
    invariant 0 <= limit
      and lines.seating.is_latest(key.region, next, limit)
      and @points_into(lines)
    invariant every slot: Slot {
      if slot.request == id and is_under(lines, key, slot) and slot.page >= limit {
        @has(slot) == lines.lets_in(asker, slot.page, slot.seat)
      } else {
        @agrees_at(old self, slot)
      }
    }

    decreases limit

    shelf = lines.find_shelf(key.item, page)
    if shelf != nowhere {
      lines.prefetch(shelf)
      seats = lines.seats_for(asker, page)
      @add_fan(Fan { request: asker.id, item: key.item, page, shelf, seats })
    }

    next = lines.seating.page_before(page)
    spec limit = page
  }
}

inline fn Report.add_fan(edit self, fan: Fan) {
  spec first = Slot { request: fan.request, item: fan.item, page: fan.page, seat: 0 }
  proved require not @has_fan(first)
  claim @fans == old @fans + [fan]
  claim every slot: Slot {
    if slot.request == fan.request and slot.item == fan.item and slot.page == fan.page {
      @has(slot) == has_seat(fan.seats, slot.seat)
    } else {
      @agrees_at(old self, slot)
    }
  }

  @places = proof_only(@places.with_entry((fan.request, fan.item, fan.page), @fans.size))
  @fans.push(fan)
}

pub inline fn Report.prefetch_loose(self, lines: Lines) {
  for request in @loose_probes { lines.prefetch_loose(request.key) }
}

// Adds the matches that are offered at this moment, but not by a shelf.
pub inline fn Report.write_loose(self, lines: Lines, edit found: List<Match>) {
  proved require @can_read(lines) and @can_probe_loose(lines)
  claim every one: Match {
    found.count_of(one) == (old found).count_of(one) + Int(@finds_loose(lines, one))
  }

  for done, request in @loose_probes {
    invariant every one: Match {
      is_done = @request(one.request) is some(added) and @loose_probes[..done].has(added)
      found.count_of(one) == (old found).count_of(one) + Int(is_done and @finds_loose(lines, one))
    }

    prove @loose_probes.count_of(request) == 1 and @request(request.member.id) == request
    prove not @loose_probes[..done].has(request)
    lines.probe_loose(request, edit found)
  }
}

// Keeps just the seats that are offered at this moment, and counts them.
pub inline fn Report.read_offers(edit self, lines: Lines) {
  proved require @has_noted(lines) and @can_read(lines)
  claim @has_read(lines)

  var count: Size = 0
  for done, edit fan in @fans {
    invariant @fans.size == old @fans.size and every at, was in old @fans {
      @fans[at] == Fan { ..was, seats: @fans[at].seats }
        and if at < done {
          every seat: SeatNumber {
            has_seat(@fans[at].seats, seat)
              == (has_seat(was.seats, seat) and lines.marks(was.item, was.page, seat))
          }
        } else {
          @fans[at] == was
        }
    }

    offered = lines.offered(fan.shelf)
    proof seats_combine(fan.seats, offered)
    fan.seats &= offered
    count += fan.seats.count_ones()
  }

  prove every slot: Slot {
    @has(slot) == ((old self).has(slot) and lines.marks(slot.item, slot.page, slot.seat))
  }

  @shelved_count = count
}

// Adds the matches that were read to a list. `read_from` is the lines as they were then, since
// their offers may have changed.
pub inline fn Report.write_shelved(
  self,
  lines: Lines,
  edit found: List<Match>,
  read_from: ProofOnly<Lines>,
) {
  proved require @has_read(read_from) and lines.has_places_of(read_from)
  claim every one: Match {
    found.count_of(one) == (old found).count_of(one) + Int(@finds_shelved(read_from, one))
  }

  for done, fan in @fans {
    invariant every one: Match {
      is_new = slot_of(lines, one) is some(slot)
        and @places.get((slot.request, slot.item, slot.page)) is some(at)
        and at < done
        and @has(slot)
      found.count_of(one) == (old found).count_of(one) + Int(is_new)
    }

    prove every seat: SeatNumber {
      slot = Slot { request: fan.request, item: fan.item, page: fan.page, seat }
      has_seat(fan.seats, seat) == @has(slot)
    }

    lines.add_matches(edit found, fan.request, fan.item, fan.page, fan.seats)
  }
}

// Ends a batch, by forgetting its requests.
pub inline fn Report.finish(edit self) {
  claim @is_empty()

  recycle(edit @fans)
  recycle(edit @loose_probes)
  @shelved_count = 0
  @places = proof_only(SpecMap<FanKey, Int>())
  @added = proof_only(SpecMap<RequestId, Listing<Asker>>())
}
