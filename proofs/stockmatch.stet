// How what the two sides promise adds up to the join's rules.

part of stockmatch

spec fn Sides.is_idle(self) -> Bool {
  @requests.is_idle()
    and @lines.is_idle()
    and @leaving.is_empty()
    and @entering.is_empty()
    and @notices.is_empty()
    and @line_count == @stocked.size()
    and every line: Line { @stocked.has(line) == (@stock(line) is not none) }
}

spec fn Sides.has_applied(self, before: Sides, batch: [Change], delta: Delta) -> Bool {
  @is_idle()
    and before.first_refused(batch) is none
    and @has_rows_after(before, batch)
    and delta.is_difference(before, self)
}

spec fn Sides.counts_after(self, changes: [Change], count: Int, stocked: SpecSet<Line>) -> Bool {
  count == stocked.size() and every line: Line {
    stocked.has(line) == (@stock_after(changes, line) is not none)
  }
}

// Whether two store the same things in the same order, wherever in memory they keep them.
spec fn Sides.is_like(self, other: Sides) -> Bool {
  @line_count == other.line_count
    and @requests.stores_as(other.requests)
    and @lines.now().is_like(other.lines.now())
    and every line: Line { @stock(line) == other.stock(line) }
}

// Whether a batch has been found to be allowed, and both sides are ready to carry it out.
spec fn Sides.is_staged(self) -> Bool {
  @requests.is_staged()
    and @lines.is_staged()
    and (@lines.reports_flips or every id: RequestId { @request(id) is none })
    and @leaving.is_empty()
    and @entering.is_empty()
    and @notices.is_empty()
}

// Whether a match was there before a staged batch, and whether it will be after it.
spec fn Sides.had_match(self, found: Match) -> Bool {
  asks(@requests.listing(found.request), found) is some(key)
    and @lines.start.offers(key, found.branch)
}

spec fn Sides.will_match(self, found: Match) -> Bool {
  asks(listing_of(@requests.target(found.request), found.request), found) is some(key)
    and is_offer(@lines.target(Line { branch: found.branch, item: found.item }), key)
}

spec fn Sides.is_in_order(self, matches: [Match]) -> Bool {
  @lines.now().ranks(matches, rank_limit)
}

spec fn finds(lines: Lines, request: Listing<Asker>?, found: Match) -> Bool {
  asks(request, found) is some(key) and lines.shows(key, found.branch)
}

spec fn Sides.has_notices_since(self, staged: Lines) -> Bool {
  every line: Listing<Branch> {
    @notices.news(line)
      == lines.news(staged.shows(line.key, line.member), @lines.shows(line.key, line.member))
  }
}

// Whether a request that stays put gains a match, or else loses it, by one of the notices.
spec fn Sides.gives_notice(self, found: Match, is_gain: Bool) -> Bool {
  @requests.move_of(found.request) is none
    and asks(@requests.listing(found.request), found) is some(key)
    and @notices.news(Listing { key, member: found.branch }) == is_gain
}

// Both ends of a request's move, if it keeps its item.
spec fn Sides.ends_of(self, id: RequestId) -> Correction? {
  move = try @requests.move(id)
  if keeps_item(move) { Correction { from: try move.from(), to: try move.to() } } else { none }
}

// Whether each is a request's move, and is there once.
spec fn Sides.are_corrections(self, corrections: [Correction]) -> Bool {
  every one: Correction {
    corrections.count_of(one) <= Int(@ends_of(one.from.member.id) == one)
  }
}

spec fn Sides.correction_in(self, corrections: [Correction], id: RequestId) -> Correction? {
  ends = try @ends_of(id)
  if corrections.has(ends) { ends } else { none }
}

spec fn Sides.is_unreported(self, id: RequestId) -> Bool {
  @leaving.request(id) is none and @entering.request(id) is none
}

// Whether a staged batch leaves an item's loose offers as they are.
spec fn Sides.keeps_loose_offers(self, item: Item) -> Bool {
  every key: RegionalItem {
    every branch: Branch {
      key.item != item or @lines.will_show_loose(key, branch) == @lines.loose_shows(key, branch)
    }
  }
}

// Whether a request's move, if it has one, is either a correction, or is in the reports and can't
// keep a match.
spec fn Sides.has_sorted_move(self, corrections: [Correction], id: RequestId) -> Bool {
  move = @requests.move(id) else return @is_unreported(id)
  if @correction_in(corrections, id) is not none { return @is_unreported(id) }
  @leaving.request(id) == move.from()
    and @entering.request(id) == move.to()
    and if @ends_of(id) is some(ends) {
      ends.from.key != ends.to.key and @keeps_loose_offers(ends.to.key.item)
    } else {
      true
    }
}

spec fn Sides.has_sorted(self, corrections: [Correction]) -> Bool {
  @are_corrections(corrections) and every id: RequestId { @has_sorted_move(corrections, id) }
}

spec fn Sides.has_noted_reports(self) -> Bool {
  @leaving.has_noted(@lines)
    and @entering.has_noted(@lines)
    and @leaving.will_probe_loose(@lines.has_loose_offers())
    and @entering.will_probe_loose(@lines.has_loose_offers())
}

// Whether two listings are of one request and item, and some flips are those of the first's key.
spec fn is_correction(
  staged: Lines,
  now: Lines,
  flips: Flips,
  from: Listing<Asker>,
  to: Listing<Asker>,
) -> Bool {
  now.is_at_rest()
    and from.member.id == to.member.id
    and from.key.item == to.key.item
    and every branch: Branch {
      flips.get(branch) == lines.news(staged.shows(from.key, branch), now.shows(from.key, branch))
    }
}

// Whether a delta differs from another by a match that has appeared or vanished, if it has.
spec fn Delta.adds_change(self, was: Delta, found: Match, had: Bool, has: Bool) -> Bool {
  @gained.count_of(found) == was.gained.count_of(found) + Int(has and not had)
    and @lost.count_of(found) == was.lost.count_of(found) + Int(had and not has)
}

spec fn Delta.adds_correction(
  self,
  was: Delta,
  staged: Lines,
  now: Lines,
  from: Listing<Asker>,
  to: Listing<Asker>,
) -> Bool {
  @broken == was.broken and every found: Match {
    @adds_change(was, found, finds(staged, from, found), finds(now, to, found))
  }
}

// A match is reported by just one of the ways in which a batch finds them. `now` is once the lines
// are committed.
proof fn ways_add_up(staged: Sides, now: Sides, corrections: [Correction], found: Match) {
  spec id = found.request

  require staged.requests.is_staged(), staged.has_sorted_move(corrections, id)
  require identical(now.requests, staged.requests)
  require now.lines.has_places_of(staged.lines), now.has_notices_since(staged.lines)
  require staged.requests.row(id) is none or staged.lines.shows_offers_of(staged.lines.start)
  require staged.lines.keeps_loose_apart(), now.lines.is_readable()
  require every key: RegionalItem {
    now.lines.shows(key, found.branch)
      == is_offer(staged.lines.target(Line { branch: found.branch, item: key.item }), key)
  }

  require every key: RegionalItem {
    now.lines.loose_shows(key, found.branch) == staged.lines.will_show_loose(key, found.branch)
  }

  spec (had, has) = (staged.had_match(found), staged.will_match(found))
  spec correction = staged.correction_in(corrections, id)
  spec corrected_had = finds(staged.lines, correction?.from, found)
  spec corrected_has = finds(now.lines, correction?.to, found)
  claim Int(has and not had)
    == Int(staged.entering.finds_shelved(now.lines, found))
      + Int(staged.entering.finds_loose(now.lines, found))
      + Int(corrected_has and not corrected_had)
      + Int(now.gives_notice(found, true))
  claim Int(had and not has)
    == Int(staged.leaving.finds_shelved(staged.lines, found))
      + Int(staged.leaving.finds_loose(staged.lines, found))
      + Int(corrected_had and not corrected_has)
      + Int(now.gives_notice(found, false))

  if staged.requests.move(id) is some(move) {
    prove had == (asks(move.from(), found) is some(key) and staged.lines.shows(key, found.branch))
    prove has == (asks(move.to(), found) is some(key) and now.lines.shows(key, found.branch))
    prove keeps_item(move) or asks(move.from(), found) is none or asks(move.to(), found) is none
  }
}

proof fn one_more_change(sides: Sides, batch: [Change], at: Int) {
  require 0 <= at < batch.size

  spec (done, next) = (batch[..at], batch[..at + 1])
  claim sides.first_refused(next)
    == (sides.first_refused(done)
      else (if sides.allows(done, batch[at]) { none } else { some(at) }))
  claim every id: RequestId {
    sides.request_after(next, id) == match batch[at] {
      :add_request(named, request) | :correct_request(named, request) if named == id =>
        some(request)
      :withdraw_request(named) if named == id => none
      else => sides.request_after(done, id)
    }
  }

  claim every line: Line {
    sides.stock_after(next, line) == match batch[at] {
      :add_stock(named, stock) | :correct_stock(named, stock) if named == line => some(stock)
      :withdraw_stock(named) if named == line => none
      else => sides.stock_after(done, line)
    }
  }
}

// Matches have only one order by rank.
proof fn same_order(stored: StoredStock, one: [Match], other: [Match]) {
  require stored.ranks(one, rank_limit), stored.ranks(other, rank_limit)
  require every found: Match { one.count_of(found) == other.count_of(found) }
  claim one == other

  if one.last() is some(last) {
    prove other.has(last)
    prove one.has(other[other.size - 1])
    same_order(stored, one[..one.size - 1], other[..other.size - 1])
  } else if other.last() is some(last) {}
}

proof fn same_matches(now: Join, was: Join) {
  require now.ledger.is_like(was.ledger)
  claim every id: RequestId {
    if now.matches_of(id) returns one and was.matches_of(id) returns other { one == other }
  }

  prove every found: Match {
    now.ledger.sides.lines.now().rank(found) == was.ledger.sides.lines.now().rank(found)
  }

  prove every id: RequestId {
    if now.matches_of(id) returns one and was.matches_of(id) returns other { one == other }
  } by {
    if now.matches_of(id) is some(first) and was.matches_of(id) is some(second) {
      same_order(was.ledger.sides.lines.now(), first, second)
    }
  }
}
