// Works out the matches of the corrected requests that may keep some of them.
//
// That's so if only the branch where the customer asked changes, or if the request and a line go to
// a new region together. The matches that stand can be far more than a batch reports, so they're
// never collected. Once the lines have moved, the notices say how the offers differ from those that
// a request had.

part of stockmatch

// A request that may keep some of its matches, as it was listed before the batch and will be after.
data Correction { from: Listing<Asker>, to: Listing<Asker> }

fn keeps_item(move: Move<Request>) -> Bool {
  move.before is some(before) and move.after is some(after) and before.item == after.item
}

// Returns none for a move that loses all of its request's matches, and gains all new ones.
// `shifting_items` has those whose offers may go to another region in this batch.
inline fn Correction.of(move: Move<Request>, shifting_items: Set<Item>) -> Correction? {
  (from, to) = (try move.from(), try move.to())
  may_keep_matches =
    from.key == to.key or (from.key.item == to.key.item and shifting_items.has(to.key.item))
  if may_keep_matches { Correction { from, to } } else { none }
}

inline fn Correction.prefetch_shelves(self, lines: Lines) {
  lines.prefetch_shelves(@from.key)
  if @to.key != @from.key { lines.prefetch_shelves(@to.key) }
}

// Adds the matches that some corrections gain and lose, once the lines are committed.
fn Sides.write_corrections(
  self,
  edit delta: Delta,
  corrections: [Correction],
  staged: ProofOnly<Lines>,
) {
  proved require @lines.is_at_rest() and @has_notices_since(staged)
  proved require @are_corrections(corrections)
  claim delta.broken == (old delta).broken and every found: Match {
    correction = @correction_in(corrections, found.request)
    (had, has) = (finds(staged, correction?.from, found), finds(@lines, correction?.to, found))
    delta.adds_change(old delta, found, had, has)
  }

  flips_by_key = @notices.flips_at(corrections.map(correction => correction.from.key))
  no_flips = Flips()
  for done, Correction { from, to } in corrections {
    invariant delta.broken == (old delta).broken and every found: Match {
      correction = @correction_in(corrections[..done], found.request)
      (had, has) = (finds(staged, correction?.from, found), finds(@lines, correction?.to, found))
      delta.adds_change(old delta, found, had, has)
    }

    spec next = corrections[done]
    prove corrections.count_of(next) == 1 and @ends_of(from.member.id) == next
    prove not corrections[..done].has(next)
    flips = flips_by_key.get(from.key) else no_flips
    if from.key == to.key {
      delta.add_within_region(@lines, flips, from, to, staged)
    } else {
      delta.add_between_regions(@lines, flips, from, to, staged)
    }
  }
}

// For a request that only changes where it was asked. Apart from those two branches, it hears of
// the same flips as a request that stays put.
fn Delta.add_within_region(
  edit self,
  lines: Lines,
  flips: Flips,
  from: Listing<Asker>,
  to: Listing<Asker>,
  staged: ProofOnly<Lines>,
) {
  proved require is_correction(staged, lines, flips, from, to) and from.key == to.key
  claim @adds_correction(old self, staged, lines, from, to)

  for branch, is_gain in flips {
    invariant @broken == old @broken and every one: Match {
      is_done =
        asks(from, one) is not none and asks(to, one) is not none and not _rest.has(one.branch)
      (had, has) = (finds(staged, from, one), finds(lines, to, one))
      @adds_change(old self, one, is_done and had, is_done and has)
    }

    if from.member.accepts(branch) and to.member.accepts(branch) {
      edit found = if is_gain { @gained } else { @lost }
      found.push(match_at(to, branch))
    }
  }

  if from.member.asked_at is some(branch) and is_match(lines, to, branch) {
    @gained.push(match_at(to, branch))
  }

  if to.member.asked_at is some(branch) and from.member.accepts(branch) {
    had_match = if flips.get(branch) is some(is_gain) {
      not is_gain
    } else {
      is_match(lines, from, branch)
    }

    if had_match { @lost.push(match_at(from, branch)) }
  }
}

// For a request that changes region. `flips` are those of the region that it leaves, where any line
// that goes with it has ended its offer.
fn Delta.add_between_regions(
  edit self,
  lines: Lines,
  flips: Flips,
  from: Listing<Asker>,
  to: Listing<Asker>,
  staged: ProofOnly<Lines>,
) {
  proved require is_correction(staged, lines, flips, from, to) and from.key != to.key
  claim @adds_correction(old self, staged, lines, from, to)

  proof rest_shows_offers(lines)

  // A branch that's offered in the new region, and whose offer in the old one has ended, has come
  // with the request. That match isn't new, unless the request used to be asked at that branch.
  var entered = List<Match>()
  lines.probe(to, edit entered)
  entered.retain(
    found => not (has_ended(flips, found.branch) and from.member.accepts(found.branch))
  )
  @gained.extend(entered)

  // The old region's offers were those that it has now, less the ones that started in this batch,
  // and plus the ones that ended.
  var left = List<Match>()
  lines.probe(from, edit left)
  left.retain(found => not flips.has(found.branch))
  @lost.extend(left)
  for branch, is_gain in flips {
    invariant every one: Match {
      is_lost = finds(staged, from, one) and not finds(lines, to, one)
      @lost.count_of(one) == (old @lost).count_of(one) + Int(is_lost and not _rest.has(one.branch))
    }

    if not is_gain and from.member.accepts(branch) and not is_match(lines, to, branch) {
      @lost.push(match_at(from, branch))
    }
  }
}

inline fn has_ended(flips: Flips, branch: Branch) -> Bool {
  flips.get(branch) is some(is_gain) and not is_gain
}

fn is_match(lines: Lines, request: Listing<Asker>, branch: Branch) -> Bool {
  proved require lines.is_at_rest()
  claim result == (request.member.asked_at != branch and lines.shows(request.key, branch))

  proof rest_shows_offers(lines)
  request.member.accepts(branch)
    and lines.get(Line { branch, item: request.key.item }) is some(stock)
    and stock.region == request.key.region
    and stock.is_offered()
}

fn match_at(request: Listing<Asker>, branch: Branch) -> Match {
  Match { request: request.member.id, branch, item: request.key.item }
}
