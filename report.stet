// Works out the matches of the moving requests that can't keep any, in two steps. The probes only
// note where their matches are, and start loading them. The lists are then written in one go, when
// their sizes are known.
import ./grid { nowhere }
import ./lines { Lines }
import ./rows { Asker, Item, Listing, Match, RegionalItem, Request, RequestId }
import ./scratch { recycle }
import ./seating { SeatNumber }
import ./shelf { Seats, has_seat, seats_combine }
import ./side { Move }

// The seats of one shelf at which a request loses and gains a match.
type Fan { request: RequestId, item: Item, page: u32, shelf: u32, lost: Seats, gained: Seats }

type FanKey = (RequestId, Item, u32)

pub type Report {
  fans: List<Fan> = [],
  places: ProofOnly<SpecMap<FanKey, Int>> = proof_only(SpecMap<FanKey, Int>()),
}
  // A request has at most one fan for a shelf.
  claim every at, fan in @fans { @places.get((fan.request, fan.item, fan.page)) == at }
  claim every key: FanKey {
    if @places.get(key) is some(at) {
      0 <= at < @fans.size and (@fans[at].request, @fans[at].item, @fans[at].page) == key
    }
  }

// A match, with a seat in place of its branch.
pub spec data Slot { request: RequestId, item: Item, page: u32, seat: SeatNumber }

pub spec fn slot_of(lines: Lines, found: Match) -> Slot? {
  seat = try lines.seating.seat_of(found.branch)
  Slot { request: found.request, item: found.item, page: seat.page, seat: seat.number }
}

spec fn Report.fan(self, slot: Slot) -> Fan? {
  @fans.get(@places.get((slot.request, slot.item, slot.page)) else -1)
}

pub spec fn Report.has_fan(self, slot: Slot) -> Bool {
  opaque
  @fan(slot) is not none
}

pub spec fn Report.loses(self, slot: Slot) -> Bool {
  opaque

  claim if result { @has_fan(slot) }

  @fan(slot) is some(fan) and has_seat(fan.lost, slot.seat)
}

pub spec fn Report.gains(self, slot: Slot) -> Bool {
  opaque

  claim if result { @has_fan(slot) }

  @fan(slot) is some(fan) and has_seat(fan.gained, slot.seat)
}

pub spec fn Report.is_empty(self) -> Bool {
  @fans.is_empty() and every slot: Slot { not @has_fan(slot) }
}

pub spec fn Report.points_into(self, lines: Lines) -> Bool {
  every fan in @fans {
    fan.page < lines.seating.pages.size
      and fan.shelf == lines.shelf_at(fan.item, fan.page)
      and fan.shelf != nowhere
  }
}

// Whether a slot is on one of a key's shelves.
spec fn is_under(lines: Lines, key: RegionalItem, slot: Slot) -> Bool {
  slot.item == key.item
    and lines.seating.region_of(slot.page) == key.region
    and lines.shelf_at(slot.item, slot.page) != nowhere
}

spec fn lets_in(lines: Lines, asker: Asker?, slot: Slot) -> Bool {
  asker is some(known) and lines.lets_in(known, slot.page, slot.seat)
}

// Whether a request would be matched at a slot, if that were offered.
pub spec fn reaches(lines: Lines, request: Listing<Asker>?, slot: Slot) -> Bool {
  request is some(listing)
    and is_under(lines, listing.key, slot)
    and lets_in(lines, listing.member, slot)
}

spec fn Report.agrees_at(self, was: Report, slot: Slot) -> Bool {
  @has_fan(slot) == was.has_fan(slot)
    and @loses(slot) == was.loses(slot)
    and @gains(slot) == was.gains(slot)
}

pub fn Report.new() -> Report {
  claim result.is_empty()

  Report {}
}

pub inline fn Report.add_request(edit self, lines: Lines, move: Move<Request>) {
  proved require move.from() is none or move.from()?.key != move.to()?.key
  proved require @points_into(lines)
    and every slot: Slot { slot.request != move.id or not @has_fan(slot) }
  claim @points_into(lines)
  claim every slot: Slot {
    if slot.request == move.id {
      @loses(slot) == reaches(lines, move.from(), slot)
        and @gains(slot) == reaches(lines, move.to(), slot)
    } else {
      @has_fan(slot) == (old self).has_fan(slot)
        and @loses(slot) == (old self).loses(slot)
        and @gains(slot) == (old self).gains(slot)
    }
  }

  if move.from() is some(left) { @add_fans(lines, left.key, move.id, left.member, none) }
  if move.to() is some(entered) { @add_fans(lines, entered.key, move.id, none, entered.member) }
}

// Notes the shelves of a key, for a request that leaves it or enters it.
inline fn Report.add_fans(
  edit self,
  lines: Lines,
  key: RegionalItem,
  id: RequestId,
  leaving: Asker?,
  entering: Asker?,
) {
  proved require @points_into(lines)
  proved require every slot: Slot {
    not (slot.request == id and is_under(lines, key, slot) and @has_fan(slot))
  }

  claim @points_into(lines)
  claim every slot: Slot {
    if slot.request == id and is_under(lines, key, slot) {
      @loses(slot) == lets_in(lines, leaving, slot)
        and @gains(slot) == lets_in(lines, entering, slot)
    } else {
      @agrees_at(old self, slot)
    }
  }

  var next = lines.seating.last_page(key.region)
  spec var limit = lines.seating.pages.size
  while next is some(page) {
    invariant 0 <= limit
      and lines.seating.is_latest(key.region, next, limit)
      and @points_into(lines)
    invariant every slot: Slot {
      if slot.request == id and is_under(lines, key, slot) and slot.page >= limit {
        @loses(slot) == lets_in(lines, leaving, slot)
          and @gains(slot) == lets_in(lines, entering, slot)
      } else {
        @agrees_at(old self, slot)
      }
    }

    decreases limit

    shelf = lines.find_shelf(key.item, page)
    if shelf != nowhere {
      lines.prefetch(shelf)
      lost = if leaving is some(asker) { lines.seats_for(asker, page) } else { 0 }
      gained = if entering is some(asker) { lines.seats_for(asker, page) } else { 0 }
      @add_fan(Fan { request: id, item: key.item, page, shelf, lost, gained })
    }

    next = lines.seating.page_before(page)
    spec limit = page
  }
}

inline fn Report.add_fan(edit self, fan: Fan) {
  proved require not @has_fan(Slot {
    request: fan.request,
    item: fan.item,
    page: fan.page,
    seat: 0,
  })

  claim @fans == old @fans + [fan]
  claim every slot: Slot {
    if slot.request == fan.request and slot.item == fan.item and slot.page == fan.page {
      @loses(slot) == has_seat(fan.lost, slot.seat)
        and @gains(slot) == has_seat(fan.gained, slot.seat)
    } else {
      @agrees_at(old self, slot)
    }
  }

  @places = proof_only(@places.with_entry((fan.request, fan.item, fan.page), @fans.size))
  @fans.push(fan)
}

// A request can only lose what was offered before the batch.
pub fn Report.read_old_offers(edit self, lines: Lines) {
  proved require @points_into(lines)
  claim @points_into(lines) and every slot: Slot {
    @loses(slot) == ((old self).loses(slot) and lines.marks(slot.item, slot.page, slot.seat))
      and @gains(slot) == (old self).gains(slot)
  }

  for done, edit fan in @fans {
    invariant @fans.size == old @fans.size and every at, was in old @fans {
      @fans[at] == Fan { ..was, lost: @fans[at].lost }
        and if at < done {
          every seat: SeatNumber {
            has_seat(@fans[at].lost, seat)
              == (has_seat(was.lost, seat) and lines.marks(was.item, was.page, seat))
          }
        } else {
          @fans[at] == was
        }
    }

    offered = lines.offered(fan.shelf)
    proof seats_combine(fan.lost, offered)
    fan.lost &= offered
  }
}

// It can only gain what's offered now. Returns how many matches are gained and lost.
pub fn Report.read_new_offers(edit self, lines: Lines) -> (Size, Size) {
  proved require @points_into(lines)
  claim @points_into(lines) and every slot: Slot {
    @gains(slot) == ((old self).gains(slot) and lines.marks(slot.item, slot.page, slot.seat))
      and @loses(slot) == (old self).loses(slot)
  }

  var gains: Size = 0, losses: Size = 0
  for done, edit fan in @fans {
    invariant @fans.size == old @fans.size and every at, was in old @fans {
      @fans[at] == Fan { ..was, gained: @fans[at].gained }
        and if at < done {
          every seat: SeatNumber {
            has_seat(@fans[at].gained, seat)
              == (has_seat(was.gained, seat) and lines.marks(was.item, was.page, seat))
          }
        } else {
          @fans[at] == was
        }
    }

    offered = lines.offered(fan.shelf)
    proof seats_combine(fan.gained, offered)
    fan.gained &= offered
    gains += fan.gained.count_ones()
    losses += fan.lost.count_ones()
  }

  (gains, losses)
}

// Most matches are the requests'. They come last, since writing them can empty the cache.
pub fn Report.write_requests(
  edit self,
  lines: Lines,
  edit gained: List<Match>,
  edit lost: List<Match>,
) {
  proved require @points_into(lines)
  proved require every slot: Slot {
    if @gains(slot) or @loses(slot) { lines.seating.occupant(slot.page, slot.seat) is not none }
  }

  claim @is_empty()
  claim every one: Match {
    gained.count_of(one)
        == (old gained).count_of(one)
          + Int(slot_of(lines, one) is some(slot) and (old self).gains(slot))
      and lost.count_of(one)
        == (old lost).count_of(one)
          + Int(slot_of(lines, one) is some(slot) and (old self).loses(slot))
  }

  for done, fan in @fans {
    invariant every one: Match {
      if slot_of(lines, one) is some(slot)
          and @places.get((slot.request, slot.item, slot.page)) is some(at)
          and at < done {
        gained.count_of(one) == (old gained).count_of(one) + Int(@gains(slot))
          and lost.count_of(one) == (old lost).count_of(one) + Int(@loses(slot))
      } else {
        gained.count_of(one) == (old gained).count_of(one)
          and lost.count_of(one) == (old lost).count_of(one)
      }
    }

    prove every seat: SeatNumber {
      slot = Slot { request: fan.request, item: fan.item, page: fan.page, seat }
      has_seat(fan.gained, seat) == @gains(slot) and has_seat(fan.lost, seat) == @loses(slot)
    }

    lines.add_matches(edit gained, fan.request, fan.item, fan.page, fan.gained)
    lines.add_matches(edit lost, fan.request, fan.item, fan.page, fan.lost)
  }

  recycle(edit @fans)
  @places = proof_only(SpecMap<FanKey, Int>())
}
