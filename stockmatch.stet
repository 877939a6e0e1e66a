// Keeps customer requests matched with branch stock, and reports only the matches that each batch
// of changes gains or loses.
//
// A request matches a stock line for the same item in the same region, if that line is at another
// branch than the one where the customer asked, and has more than it keeps for display and for its
// holds. A request that has a hold has no matches.

pub module

must only panic explicitly
must terminate

part rules, sides, one_change, many_changes, moves, corrections, ledger, draft
part proofs/sides, proofs/stockmatch, proofs/ledger

import ./flat_table { Table }
import ./holds { Holds, Plan, is_there_once, others, plan_agrees }
import ./limits { outgrown }
import ./lines { Lines, StoredStock, earlier, is_offer, rank_limit, rest_shows_offers }
import ./notices { Flips, Notices, add_askers, trim }
import ./report { Report }
import ./rows { Asker, Listing, RegionalItem, asks }
import ./side { Move, Side, listing_of }

pub type RequestId = rows.RequestId
pub type Branch = rows.Branch
pub type Region = rows.Region
pub type Item = rows.Item
pub type Request = rows.Request
pub type Line = rows.Line
pub type Stock = rows.Stock

// An addition needs an id or a line that isn't in use, and the others need one that is. A
// correction replaces the whole row.
pub type Change =
  | add_request(RequestId, Request)
  | correct_request(RequestId, Request)
  | withdraw_request(RequestId)
  | add_stock(Line, Stock)
  | correct_stock(Line, Stock)
  | withdraw_stock(Line)
  // Puts a garment aside for a request, at a branch that's one of its matches.
  | hold(RequestId, Branch)
  | release(RequestId)
  // The customer has bought the held garment, so the request goes, and the line has one less. The
  // request has to be for that item still.
  | collect(RequestId)
  | transfer(Transfer)

pub type Count = Int where it >= 0

// Garments that one branch sends to another, in any region. Both need a line for the item. The
// sender can send what it has above its display amount and its holds.
pub data Transfer { item: Item, from: Branch, to: Branch, count: Count }

// A branch that can supply the item for a request.
pub type Match = rows.Match

// A garment that a branch has put aside for a request.
pub data Hold { request: RequestId, branch: Branch, item: Item }

// The net effect of a batch. No match is in it twice, so the lists can be applied in either order.
// `broken` has the holds that couldn't be kept when the batch ended.
pub data Delta { gained: List<Match> = [], lost: List<Match> = [], broken: List<Hold> = [] }

pub type Reason = already_exists | not_found | not_available

// Says why a batch was refused. `index` is the position of its first bad change.
pub data Refused { index: Int, reason: Reason }

Refused is Shown {
  fn text(self) -> Text {
    match @reason {
      :already_exists =>
        "change {@index} adds a request, a stock line or a hold that already exists"
      :not_found => "change {@index} names a request, a stock line or a hold that doesn't exist"
      :not_available => "change {@index} needs a garment that isn't available"
    }
  }
}

pub type Join { ledger: Ledger }
  claim @ledger.is_sound()
  // No garment is promised twice, and none that's on display is promised at all.
  claim every line: Line {
    promised = @ledger.holders(line).size
    promised == 0
      or (@ledger.stock(line) is some(stock) and stock.on_hand - promised >= stock.for_display)
  }
  // A garment is only held for someone who could be sent to it.
  claim every id: RequestId {
    if @ledger.held(id) is some(line) {
      is_suitable(@ledger.request(id), line, @ledger.stock(line))
    }
  }

// The seed varies the hashing, and never affects a result. If outsiders can choose ids or items,
// pass a random one, so that they can't pick some that collide and slow the join down.
pub fn Join.new(seed: u64 = 0) -> Join {
  claim every id: RequestId {
    result.ledger.request(id) is none and result.ledger.held(id) is none
  }

  claim every line: Line { result.ledger.stock(line) is none }

  sides = Sides.new(seed)
  Join { ledger: Ledger { sides, holds: Holds.new(seed), held_requests: Table.new(seed) } }
}

// Applies the changes in order, as one step, and returns the matches that appeared or vanished, and
// the holds that broke.
pub fn Join.apply(edit self, batch: [Change]) -> Delta fails Refused {
  // A batch is refused for its first change that isn't allowed, and for nothing else.
  claim fails == ((old @ledger).first_refused(batch) is not none)
  claim if fails refused { (old @ledger).is_refusal(batch, refused) }

  // Otherwise the rows are those that its changes lead to.
  claim if succeeds { @ledger.has_rows_after(old @ledger, batch) }

  // So are the holds, but for those that break, each of which is reported once.
  claim if succeeds {
    every line: Line {
      @ledger.holders(line) == (old @ledger).holders_kept(batch, line)
    }
  }

  claim if succeeds { result.has_broken_holds(old @ledger, batch, @ledger) }

  // Nobody loses a hold that the batch doesn't end, without its being reported.
  claim if succeeds {
    every id: RequestId {
      if (old @ledger).held(id) is some(line) and not ends_hold(batch, id) {
        @ledger.held(id) == line or result.broken.count_of(Hold.new(id, line)) == 1
      }
    }
  } by {
    hold_lasts(old @ledger, batch, id)
  }

  // No transfer makes or loses a garment, or takes one that's on display or held.
  claim if succeeds {
    every at, change in batch {
      if change is :transfer(transfer) {
        (old @ledger).keeps_garments(batch, at, transfer)
          and (old @ledger).keeps_display(batch, at, transfer)
          and (old @ledger).keeps_held_garments(batch, at)
      }
    }
  } by {
    transfer_is_harmless(old @ledger, batch, at)
  }

  // A collection only sells the item that its request asks for.
  claim if succeeds {
    every at, change in batch {
      if change is :collect(id) { (old @ledger).sells_wanted_item(batch, at, id) }
    }
  } by {
    collection_is_harmless(old @ledger, batch, at)
  }

  // It reports just how a fresh join would differ from the last one, and no match twice.
  claim if succeeds { result.has_changed_matches(old @ledger, @ledger) }

  // Nobody is sent to a branch that can't spare what they asked for, to another region, or back to
  // the branch where they asked.
  claim if succeeds {
    every found in result.gained {
      @ledger.request(found.request) is some(request)
        and @ledger.stock(Line { branch: found.branch, item: request.item }) is some(stock)
        and stock.on_hand
            - @ledger.holders(Line { branch: found.branch, item: request.item }).size
            - 1
          >= stock.for_display
        and stock.region == request.region
        and request.asked_at != found.branch
    }
  }

  // After a refusal, every call that reads the join returns what it did before.
  claim if fails {
    (every id: RequestId { @ledger.request(id) == (old @ledger).request(id) })
      and (every line: Line { @ledger.stock(line) == (old @ledger).stock(line) })
      and (every id: RequestId { @ledger.held(id) == (old @ledger).held(id) })
      and (every line: Line { @ledger.holders(line) == (old @ledger).holders(line) })
      and @request_count() == old @request_count()
      and @line_count() == old @line_count()
  }

  claim if fails {
    every id: RequestId {
      if @matches_of(id) returns now and (old self).matches_of(id) returns before { now == before }
    }
  } by {
    same_matches(self, old self)
  }

  if @ledger.needs_draft(batch) { return @ledger.apply_by_draft(batch) }
  @ledger.apply_directly(batch)
}

pub fn Join.request(self, id: RequestId) -> Request? {
  claim result == @ledger.request(id)

  @ledger.get_request(id)
}

pub fn Join.stock(self, line: Line) -> Stock? {
  claim result == @ledger.stock(line)

  @ledger.get_stock(line)
}

pub fn Join.hold_of(self, id: RequestId) -> Hold? {
  claim (result is none) == (@ledger.held(id) is none)
  claim if result is some(hold) {
    hold.request == id and @ledger.held(id) == Line { branch: hold.branch, item: hold.item }
  }

  Hold.new(id, try @ledger.holds.line_of(id))
}

// Returns the requests that hold a line, oldest first.
pub fn Join.holders(self, line: Line) -> List<RequestId> {
  claim result == @ledger.holders(line)
  claim every id: RequestId { result.count_of(id) == Int(@ledger.held(id) == line) }

  @ledger.holds.list(line)
}

pub fn Join.request_count(self) -> Size {
  spec ids = @ledger.ids()
  claim result == ids.size()
    and every id: RequestId { ids.has(id) == (@ledger.request(id) is not none) }

  proof no_request_is_stored_twice(@ledger)
  Size.of(@ledger.sides.requests.size() + @ledger.held_requests.size) else outgrown()
}

pub fn Join.line_count(self) -> Size {
  spec stocked = @ledger.sides.stocked
  claim result == stocked.size()
    and every line: Line { stocked.has(line) == (@ledger.stock(line) is not none) }

  @ledger.sides.line_count
}

// Returns a request's current matches, or none if there's no such request.
pub fn Join.matches_of(self, id: RequestId) -> List<Match>? {
  claim never panics
  claim (result is none) == (@ledger.request(id) is none)

  // They're those that a fresh join would find, each once.
  claim if result is some(matches) {
    every found: Match {
      matches.count_of(found) == Int(found.request == id and @ledger.has_match(found))
    }
  }

  // Their order depends on nothing that a refused batch can change.
  claim if result is some(matches) { @ledger.sides.is_in_order(matches) }

  var matches = List<Match>()
  if @ledger.holds.line_of(id) is not none { return matches }
  request = try @ledger.sides.requests.get(id)
  proof lines.rest_shows_offers(@ledger.sides.lines)
  if request.listing(id) is some(listing) { @ledger.sides.lines.probe(listing, edit matches) }
  matches
}
