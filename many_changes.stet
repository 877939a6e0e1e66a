// Carries out any batch of changes to rows, in passes. Each pass starts loading what a later one
// reads, so the waits for memory overlap. The batch is staged here, and if it's allowed, moves.stet
// finds its matches.

part of stockmatch

fn Sides.apply_many(edit self, batch: [Change]) -> Delta fails Refused {
  proved require @is_idle() and has_only_rows(batch)
  claim @is_idle()
  claim if succeeds { @has_applied(old self, batch, result) }
  claim if fails refused { (old self).is_refusal(batch, refused) and @is_like(old self) }

  var line_count: Int = @line_count, stocked = @stocked
  if @stage(batch, edit line_count, edit stocked) is some(index) {
    @lines.undo()
    @requests.finish()
    @lines.finish()
    proof lines.likeness(@lines.now(), @lines.start)
    fail refusal(index, batch[index])
  }

  spec staged = self
  delta = @join_moves()
  @line_count = Size.of(line_count) else outgrown()
  @stocked = stocked
  @requests.finish()
  @lines.finish()
  prove every found: Match { staged.had_match(found) == (old self).has_match(found) }
  prove every found: Match { staged.will_match(found) == @has_match(found) }
  delta
}

fn refusal(index: Int, change: Change) -> Refused {
  is_addition = change is :add_request(_, _) | :add_stock(_, _)
  Refused { index, reason: if is_addition { :already_exists } else { :not_found } }
}

// Hands each change to its side, counts the lines that there would be, and returns the index of the
// first change that isn't allowed.
fn Sides.stage(
  edit self,
  batch: [Change],
  edit line_count: Int,
  edit stocked: ProofOnly<SpecSet<Line>>,
) -> Int? {
  proved require @is_idle() and line_count == @line_count and identical(stocked, @stocked)
  proved require has_only_rows(batch)
  claim if result is none { (old self).counts_after(batch, line_count, stocked) }
  claim result == (old self).first_refused(batch)
  claim @requests.is_staged() and @requests.stores_as(old @requests)
  claim @lines.can_undo() and identical(@lines.start, (old @lines).now())
  claim if result is none {
    @is_staged()
      and (every id: RequestId { @requests.target(id) == (old self).request_after(batch, id) })
      and every line: Line { @lines.target(line) == (old self).stock_after(batch, line) }
  }

  @lines.begin()
  for index, change in batch {
    invariant every id: RequestId {
      @requests.planned(id) == (old self).request_after(batch[..index], id)
    }

    invariant every line: Line {
      @lines.planned(line) == (old self).stock_after(batch[..index], line)
    }

    invariant earlier(@requests.first_unmet(), @lines.first_refused())
      == (old self).first_refused(batch[..index])
    invariant (@requests.first_unmet() else -1) < index and (@lines.first_refused() else -1) < index
    invariant (old self).first_refused(batch[..index]) is not none
      or (old self).counts_after(batch[..index], line_count, stocked)

    proof one_more_change(old self, batch, index)
    match change {
      :add_request(id, request) => @requests.queue(index, id, request, :absent)
      :correct_request(id, request) => @requests.queue(index, id, request, :present)
      :withdraw_request(id) => @requests.queue(index, id, none, :present)
      :add_stock(line, stock) => {
        @lines.queue(index, line, stock, true)
        line_count += 1
        stocked = proof_only(stocked.with_key(line))
      }
      :correct_stock(line, stock) => @lines.queue(index, line, stock, false)
      :withdraw_stock(line) => {
        @lines.queue(index, line, none, false)
        line_count -= 1
        stocked = proof_only(stocked.without(line))
      }
      :hold(_, _) | :release(_) | :collect(_) | :transfer(_) => never
    }
  }

  @lines.locate()
  bad_request = @requests.stage()
  for move in @requests.moves {
    if move.from() is some(listing) { @prefetch_key(listing.key) }
    if move.to() is some(listing) { @prefetch_key(listing.key) }
  }

  // With no requests yet, nobody can lose an old offer, or needs notice of a new one.
  bad_line = @lines.stage(reports_flips: @requests.size() > 0)
  first_bad = min(bad_request else batch.size, bad_line else batch.size)
  if first_bad < batch.size { first_bad } else { none }
}

inline fn Sides.prefetch_key(self, key: RegionalItem) {
  @requests.prefetch_key(key)
  @lines.prefetch_key(key)
}
