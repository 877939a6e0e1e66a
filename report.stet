// Works out a batch's matches in two steps. The probes only note where their matches are, and start
// loading them. The lists are then written in one go, when their sizes are known.
import ./grid { nowhere }
import ./lines { Lines }
import ./rows { Asker, Item, Match, RegionalItem, Request, RequestId }
import ./scratch { recycle }
import ./side { Move }

// The seats of one shelf at which a request loses and gains a match.
type Fan { request: RequestId, item: Item, page: u32, shelf: u32, lost: u64, gained: u64 }

pub type Report { fans: List<Fan> = [] }

pub fn Report.new() -> Report { Report {} }

pub inline fn Report.add_request(edit self, lines: Lines, move: Move<Request>) {
  from = move.from()
  to = move.to()
  if from is some(left) and to is some(entered) and left.key == entered.key {
    @add_fans(lines, left.key, move.id, left.member, entered.member)
    return
  }

  if from is some(left) { @add_fans(lines, left.key, move.id, left.member, none) }
  if to is some(entered) { @add_fans(lines, entered.key, move.id, none, entered.member) }
}

// Notes the shelves of a key, for a request that leaves it, enters it or does both.
inline fn Report.add_fans(
  edit self,
  lines: Lines,
  key: RegionalItem,
  id: RequestId,
  leaving: Asker?,
  entering: Asker?,
) {
  var next = lines.seating.last_page(key.region)
  while next is some(page) {
    shelf = lines.find_shelf(key.item, page)
    if shelf != nowhere {
      lines.prefetch(shelf)
      lost = if leaving is some(asker) { lines.seats_for(asker, page) } else { 0 }
      gained = if entering is some(asker) { lines.seats_for(asker, page) } else { 0 }
      @fans.push(Fan { request: id, item: key.item, page, shelf, lost, gained })
    }

    next = lines.seating.page_before(page)
  }
}

// A request can only lose what was offered before the batch.
pub fn Report.read_old_offers(edit self, lines: Lines) {
  for edit fan in @fans { fan.lost &= lines.offered(fan.shelf) }
}

// It can only gain what's offered now, and a match that it would both lose and gain stands. Returns
// how many are gained and lost.
pub fn Report.read_new_offers(edit self, lines: Lines) -> (Size, Size) {
  var gains: Size = 0, losses: Size = 0
  for edit fan in @fans {
    fan.gained &= lines.offered(fan.shelf)
    standing = fan.gained & fan.lost
    fan.gained ^= standing
    fan.lost ^= standing
    gains += fan.gained.count_ones()
    losses += fan.lost.count_ones()
  }

  (gains, losses)
}

// Most matches are the requests'. They come last, since writing them can empty the cache.
pub fn Report.write_requests(
  edit self,
  lines: Lines,
  edit gained: List<Match>,
  edit lost: List<Match>,
) {
  for fan in @fans {
    lines.add_matches(edit gained, fan.request, fan.item, fan.page, fan.gained)
    lines.add_matches(edit lost, fan.request, fan.item, fan.page, fan.lost)
  }

  recycle(edit @fans)
}
