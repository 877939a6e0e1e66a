// Carries out any batch of changes to rows, in passes. Each pass starts loading what a later one
// reads, so the waits for memory overlap.

part of stockmatch

fn Sides.apply_many(edit self, batch: [Change]) -> Delta fails Refused {
  proved require @is_idle() and has_only_rows(batch)
  claim @is_idle()
  claim if succeeds { @has_applied(old self, batch, result) }
  claim if fails refused { (old self).is_refusal(batch, refused) and @is_like(old self) }

  var line_count: Int = @line_count, stocked = @stocked
  if @stage(batch, edit line_count, edit stocked) is some(index) {
    @lines.undo()
    @requests.finish()
    @lines.finish()
    proof lines.likeness(@lines.now(), @lines.start)
    fail refusal(index, batch[index])
  }

  spec staged = self
  delta = @join_moves()
  @line_count = Size.of(line_count) else outgrown()
  @stocked = stocked
  @requests.finish()
  @lines.finish()
  prove every found: Match { staged.had_match(found) == (old self).has_match(found) }
  prove every found: Match { staged.will_match(found) == @has_match(found) }
  delta
}

fn refusal(index: Int, change: Change) -> Refused {
  is_addition = change is :add_request(_, _) | :add_stock(_, _)
  Refused { index, reason: if is_addition { :already_exists } else { :not_found } }
}

// Hands each change to its side, counts the lines that there would be, and returns the index of the
// first change that isn't allowed.
fn Sides.stage(
  edit self,
  batch: [Change],
  edit line_count: Int,
  edit stocked: ProofOnly<SpecSet<Line>>,
) -> Int? {
  proved require @is_idle() and line_count == @line_count and identical(stocked, @stocked)
  proved require has_only_rows(batch)
  claim if result is none { (old self).counts_after(batch, line_count, stocked) }
  claim result == (old self).first_refused(batch)
  claim @requests.is_staged() and @requests.stores_as(old @requests)
  claim @lines.can_undo() and identical(@lines.start, (old @lines).now())
  claim if result is none {
    @is_staged()
      and (every id: RequestId { @requests.target(id) == (old self).request_after(batch, id) })
      and every line: Line { @lines.target(line) == (old self).stock_after(batch, line) }
  }

  @lines.begin()
  for index, change in batch {
    invariant every id: RequestId {
      @requests.planned(id) == (old self).request_after(batch[..index], id)
    }

    invariant every line: Line {
      @lines.planned(line) == (old self).stock_after(batch[..index], line)
    }

    invariant earlier(@requests.first_unmet(), @lines.first_refused())
      == (old self).first_refused(batch[..index])
    invariant (@requests.first_unmet() else -1) < index and (@lines.first_refused() else -1) < index
    invariant (old self).first_refused(batch[..index]) is not none
      or (old self).counts_after(batch[..index], line_count, stocked)

    proof one_more_change(old self, batch, index)
    match change {
      :add_request(id, request) => @requests.queue(index, id, request, :absent)
      :correct_request(id, request) => @requests.queue(index, id, request, :present)
      :withdraw_request(id) => @requests.queue(index, id, none, :present)
      :add_stock(line, stock) => {
        @lines.queue(index, line, stock, true)
        line_count += 1
        stocked = proof_only(stocked.with_key(line))
      }
      :correct_stock(line, stock) => @lines.queue(index, line, stock, false)
      :withdraw_stock(line) => {
        @lines.queue(index, line, none, false)
        line_count -= 1
        stocked = proof_only(stocked.without(line))
      }
      :hold(_, _) | :release(_) | :collect(_) | :transfer(_) => never
    }
  }

  @lines.locate()
  bad_request = @requests.stage()
  for move in @requests.moves {
    if move.from() is some(listing) { @prefetch_key(listing.key) }
    if move.to() is some(listing) { @prefetch_key(listing.key) }
  }

  // With no requests yet, nobody can lose an old offer, or needs notice of a new one.
  bad_line = @lines.stage(reports_flips: @requests.size() > 0)
  first_bad = min(bad_request else batch.size, bad_line else batch.size)
  if first_bad < batch.size { first_bad } else { none }
}

inline fn Sides.prefetch_key(self, key: RegionalItem) {
  @requests.prefetch_key(key)
  @lines.prefetch_key(key)
}

// Carries out the moves, each of which probes the other side. A request that moves loses its
// matches with the old stock and gains those with the new. Lines move while those requests are out
// of the index, so that no pair is counted from both sides. A request that may keep some of its
// matches is left to corrections.stet.
fn Sides.join_moves(edit self) -> Delta {
  proved require @is_staged()
  claim @requests.is_at_rest()
    and @lines.is_at_rest()
    and @leaving.is_empty()
    and @entering.is_empty()
    and @notices.is_empty()
  claim every id: RequestId { @request(id) == (old @requests).target(id) }
  claim every line: Line { @stock(line) == (old @lines).target(line) }
  claim result.broken.is_empty()
  claim every found: Match {
    (had, has) = ((old self).had_match(found), (old self).will_match(found))
    result.gained.count_of(found) == Int(has and not had)
      and result.lost.count_of(found) == Int(had and not has)
  }

  proof lines.staging_shows(@lines)
  @requests.settle()
  corrections = @sort_moves()
  spec staged = self
  @leaving.prefetch_loose(@lines)
  @entering.prefetch_loose(@lines)
  @requests.prefetch_runs()

  var delta = Delta {}
  @leaving.write_loose(@lines, edit delta.lost)
  request_losses = @leaving.read_offers(@lines)
  @lines.commit(edit @notices, key => @requests.prefetch_key(key))
  proof lines.rest_shows_offers(@lines)
  if not corrections.is_empty() {
    @write_corrections(edit delta, corrections, proof_only(staged.lines))
  }

  @requests.leave()
  spec left = self
  @write_noted(edit delta, request_losses, proof_only(staged.lines))
  @entering.write_loose(@lines, edit delta.gained)
  @leaving.finish()
  @entering.finish()

  prove every found: Match {
    (had, has) = (staged.had_match(found), staged.will_match(found))
    delta.gained.count_of(found) == Int(has and not had)
      and delta.lost.count_of(found) == Int(had and not has)
  } by {
    ways_add_up(staged, left, corrections, found)
  }

  delta
}

// Returns the moving requests that may keep some matches, and adds the others to the reports. It
// starts loading the shelves of them all.
inline fn Sides.sort_moves(edit self) -> List<Correction> {
  proved require @is_staged()
  claim @has_sorted(result) and @has_noted_reports()

  shifting_items = if @requests.moves.any(keeps_item) {
    @lines.shifting_items()
  } else {
    Set<Item>()
  }

  has_loose_offers = @lines.has_loose_offers()
  var corrections = List<Correction>()
  for done, move in @requests.moves {
    invariant @has_noted_reports() and @are_corrections(corrections)
    invariant every id: RequestId {
      if @requests.move_of(id) is some(at) and at < done {
        @has_sorted_move(corrections, id)
      } else {
        @correction_in(corrections, id) is none and @is_unreported(id)
      }
    }

    if Correction.of(move, shifting_items) is some(correction) {
      @lines.prefetch_shelves(correction.from.key)
      if correction.to.key != correction.from.key { @lines.prefetch_shelves(correction.to.key) }
      corrections.push(correction)
    } else {
      if move.from() is some(listing) { @leaving.add(@lines, listing, has_loose_offers) }
      if move.to() is some(listing) { @entering.add(@lines, listing, has_loose_offers) }
    }
  }

  corrections
}

// Writes the matches of the notices and the reports, and puts the moving requests back.
inline fn Sides.write_noted(
  edit self,
  edit delta: Delta,
  request_losses: Size,
  staged: ProofOnly<Lines>,
) {
  proved require @requests.has_left() and @lines.is_readable() and @lines.has_places_of(staged)
  proved require @leaving.has_read(staged) and @entering.has_noted(@lines)
  claim @requests.is_at_rest() and @notices.is_empty()
  claim every id: RequestId { @request(id) == (old @requests).target(id) }
  claim every found: Match {
    delta.gained.count_of(found)
        == (old delta).gained.count_of(found)
          + Int((old @entering).finds_shelved(@lines, found))
          + Int((old @notices).brings(old @requests, found, true))
      and delta.lost.count_of(found)
        == (old delta).lost.count_of(found)
          + Int((old @leaving).finds_shelved(staged, found))
          + Int((old @notices).brings(old @requests, found, false))
  }

  (line_gains, line_losses) = @notices.find_askers(@requests)
  request_gains = @entering.read_offers(@lines)
  delta.gained.reserve_exact(line_gains + request_gains)
  delta.lost.reserve_exact(line_losses + request_losses)
  @notices.write(@requests, edit delta.gained, edit delta.lost)
  @requests.enter()

  // Most matches are the requests'. They come last, since writing them can empty the cache.
  @entering.write_shelved(@lines, edit delta.gained, proof_only(@lines))
  @leaving.write_shelved(@lines, edit delta.lost, staged)
  trim(edit delta.gained, line_gains)
  trim(edit delta.lost, line_losses)
}
