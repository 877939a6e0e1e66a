// How the sides, the holds and a batch's draft add up to the join's rules.

part of stockmatch

// Whether a line has room for some holds.
spec fn fit(count: Int, stock: Stock?) -> Bool { count <= above_display(stock) }

// The sides have each request that has no hold, and no other. Each hold suits its line, and fits.
spec fn Ledger.is_sound(self) -> Bool {
  @sides.is_idle()
    and (every id: RequestId {
      if @held(id) is some(line) {
        @sides.request(id) is none and is_suitable(@request(id), line, @stock(line))
      } else {
        @held_requests.entry(id) is none
      }
    })
    and every line: Line { fit(@holders(line).size, @stock(line)) }
}

spec fn Ledger.ids(self) -> SpecSet<RequestId> {
  @sides.requests.ids().union(@held_requests.keys())
}

proof fn no_request_is_stored_twice(ledger: Ledger) {
  spec both = ledger.sides.requests.ids().intersection(ledger.held_requests.keys())

  require ledger.is_sound()

  claim both.size() == 0

  if both.keys().first() is some(id) { prove both.has(id) }
}

spec fn Ledger.is_like(self, other: Ledger) -> Bool {
  @sides.is_like(other.sides)
    and identical(@holds, other.holds)
    and identical(@held_requests, other.held_requests)
}

spec fn Ledger.has_applied(self, before: Ledger, batch: [Change], delta: Delta) -> Bool {
  before.first_refused(batch) is none
    and @has_rows_after(before, batch)
    and (every line: Line { @holders(line) == before.holders_kept(batch, line) })
    and delta.has_changed_matches(before, self)
    and delta.has_broken_holds(before, batch, self)
}

proof fn sides_have_the_matches(ledger: Ledger) {
  require ledger.is_sound()
  claim every found: Match { ledger.has_match(found) == ledger.sides.has_match(found) }
}

proof fn refusal_stays(ledger: Ledger, batch: [Change], size: Int) {
  require 0 <= size <= batch.size and ledger.first_refused(batch[..size]) is not none
  claim ledger.first_refused(batch) == ledger.first_refused(batch[..size])

  if size < batch.size { refusal_stays(ledger, batch[..batch.size - 1], size) }
}

proof fn hold_lasts(ledger: Ledger, batch: [Change], id: RequestId) {
  claim if ledger.first_refused(batch) is none
      and ledger.held(id) is not none
      and not ends_hold(batch, id) {
    ledger.held_after(batch, id) == ledger.held(id)
  }

  if batch.last() is some(change) {
    done = batch[..batch.size - 1]
    hold_lasts(ledger, done, id)
  }
}

proof fn transfer_is_harmless(ledger: Ledger, batch: [Change], at: Int) {
  require 0 <= at < batch.size
  claim if ledger.first_refused(batch) is none and batch[at] is :transfer(transfer) {
    ledger.keeps_garments(batch, at, transfer)
      and ledger.keeps_display(batch, at, transfer)
      and ledger.keeps_held_garments(batch, at)
  }
}

proof fn collection_is_harmless(ledger: Ledger, batch: [Change], at: Int) {
  require 0 <= at < batch.size
  claim if ledger.first_refused(batch) is none and batch[at] is :collect(id) {
    ledger.sells_wanted_item(batch, at, id)
  }
}

proof fn all_are_suitable(ledger: Ledger, ids: [RequestId], batch: [Change], line: Line) {
  require every id: RequestId { ids.count_of(id) == 0 or ledger.keeps(batch, id, line) }
  claim ledger.suitable(ids, batch, line) == ids

  filter_all(ids, id => ledger.keeps(batch, id, line))
}

proof fn unsuitable_goes(
  ledger: Ledger,
  ids: [RequestId],
  batch: [Change],
  line: Line,
  id: RequestId,
) {
  require not ledger.keeps(batch, id, line)
  claim ledger.suitable(others(ids, id), batch, line) == ledger.suitable(ids, batch, line)

  if ids.size > 0 {
    unsuitable_goes(ledger, ids[..ids.size - 1], batch, line, id)
  }
}

// A line that a batch leaves alone keeps its holds, if it still suits their requests.
proof fn line_is_kept(ledger: Ledger, batch: [Change], line: Line) {
  require ledger.is_sound() and ledger.stock_after(batch, line) == ledger.stock(line)
  require ledger.holders_after(batch, line) == ledger.holders(line)
  require every id: RequestId { ledger.held(id) != line or ledger.keeps(batch, id, line) }
  claim ledger.suitable(ledger.holders(line), batch, line) == ledger.holders(line)
  claim ledger.holders_kept(batch, line) == ledger.holders(line)

  all_are_suitable(ledger, ledger.holders(line), batch, line)
}

// Whether a change just writes one row, and has nothing to do with a hold.
spec fn Ledger.is_direct(self, change: Change) -> Bool {
  match change {
    :add_request(id, _) | :correct_request(id, _) | :withdraw_request(id) => @held(id) is none
    :add_stock(line, _) | :correct_stock(line, _) | :withdraw_stock(line) =>
      @holders(line).is_empty()
    :hold(_, _) | :release(_) | :collect(_) | :transfer(_) => false
  }
}

// Such changes mean the same to the sides as they do to the join.
spec fn Ledger.agrees_with_sides(self, batch: [Change]) -> Bool {
  (every id: RequestId {
    @held_after(batch, id) == @held(id)
      and if @held(id) is none {
        @request_after(batch, id) == @sides.request_after(batch, id)
      } else {
        @request_after(batch, id) == @request(id) and @sides.request_after(batch, id) is none
      }
  })
    and every line: Line {
      @holders_after(batch, line) == @holders(line)
        and if @holders(line).is_empty() {
          @stock_after(batch, line) == @sides.stock_after(batch, line)
        } else {
          @stock_after(batch, line) == @stock(line)
            and @sides.stock_after(batch, line) == @sides.stock(line)
        }
    }
}

proof fn direct_changes(ledger: Ledger, batch: [Change]) {
  require ledger.is_sound() and every change in batch { ledger.is_direct(change) }
  claim ledger.agrees_with_sides(batch)
  claim ledger.first_refused(batch) == ledger.sides.first_refused(batch)
  claim every refused: Refused {
    if ledger.sides.is_refusal(batch, refused) { ledger.is_refusal(batch, refused) }
  }

  if batch.last() is some(change) {
    done = batch[..batch.size - 1]
    direct_changes(ledger, done)
  }
}

proof fn direct_batch_was_applied(now: Ledger, was: Ledger, batch: [Change], delta: Delta) {
  require was.is_sound() and was.agrees_with_sides(batch) and was.first_refused(batch) is none
  require identical(now.holds, was.holds) and identical(now.held_requests, was.held_requests)
  require now.sides.has_applied(was.sides, batch, delta)
  claim now.is_sound() and now.has_applied(was, batch, delta)

  prove now.has_rows_after(was, batch)

  // The sides' report is the join's, since they have just its matches before the batch,
  sides_have_the_matches(was)

  // and after it.
  sides_have_the_matches(now)

  prove every line: Line { now.holders(line) == was.holders_kept(batch, line) } by {
    if not was.holders(line).is_empty() { line_is_kept(was, batch, line) }
  }
}

// The rows as a draft has them.
spec fn Draft.request_of(self, ledger: Ledger, id: RequestId) -> Request? {
  if @requests.get(id) is some(row) { row } else { ledger.request(id) }
}

spec fn Draft.stock_of(self, ledger: Ledger, line: Line) -> Stock? {
  if @lines.get(line) is some(row) { row } else { ledger.stock(line) }
}

spec fn Draft.has_rows_of(self, other: Draft, ledger: Ledger) -> Bool {
  (every id: RequestId { @request_of(ledger, id) == other.request_of(ledger, id) })
    and every line: Line { @stock_of(ledger, line) == other.stock_of(ledger, line) }
}

// Whether a draft has each row whose holds are to change, and each line that its requests hold.
spec fn Draft.covers_plan(self, ledger: Ledger) -> Bool {
  @plan.starts_from(ledger.holds)
    and (every id: RequestId {
      held = @plan.held(ledger.holds, id)
      if @requests.has(id) {
        if held is some(line) { @lines.has(line) }
      } else {
        held == ledger.held(id)
      }
    })
    and every line: Line {
      @lines.has(line) or @plan.holders(ledger.holds, line) == ledger.holders(line)
    }
}

spec fn Draft.is_after(self, ledger: Ledger, changes: [Change]) -> Bool {
  @covers_plan(ledger)
    and (every id: RequestId { @request_of(ledger, id) == ledger.request_after(changes, id) })
    and (every line: Line { @stock_of(ledger, line) == ledger.stock_after(changes, line) })
    and (every id: RequestId {
      @plan.held(ledger.holds, id) == ledger.held_after(changes, id)
    })
    and every line: Line {
      @plan.holders(ledger.holds, line) == ledger.holders_after(changes, line)
    }
}

spec fn Draft.moves(self, ledger: Ledger, line: Line) -> Bool {
  @stock_of(ledger, line)?.region != ledger.stock(line)?.region
}

spec fn Draft.has_displaced_requests(self, ledger: Ledger) -> Bool {
  every id: RequestId {
    if ledger.held(id) is some(line) and @moves(ledger, line) { @requests.has(id) }
  }
}

// Whether some holds are just those that have ended, each once, and none has been placed.
spec fn are_broken(broken: [Hold], was: Holds, now: Holds) -> Bool {
  (every id: RequestId { now.held(id) is none or now.held(id) == was.held(id) })
    and every hold: Hold {
      line = Line { branch: hold.branch, item: hold.item }
      broken.count_of(hold)
        == Int(was.held(hold.request) == line and now.held(hold.request) is none)
    }
}

spec fn Sides.accepts(self, changes: [Change]) -> Bool {
  has_only_rows(changes) and @first_refused(changes) is none
}

// What the sides and `held_requests` have of a request, and what they should have of a row.
spec fn Ledger.filed(self, id: RequestId) -> (Request?, Request?) {
  (@sides.request(id), @held_requests.entry(id))
}

spec fn Ledger.filing(self, id: RequestId, row: Request?) -> (Request?, Request?) {
  if @held(id) is none { (row, none) } else { (none, row) }
}

spec fn Ledger.has_filed(self, was: Ledger, draft: Draft) -> Bool {
  (every id: RequestId {
    @filed(id) == if draft.requests.get(id) is some(row) { @filing(id, row) } else { was.filed(id) }
  })
    and every line: Line {
      @sides.stock(line)
        == if draft.lines.get(line) is some(row) {
          plus(row, -@holders(line).size)
        } else {
          was.sides.stock(line)
        }
    }
}

// Whether some holds are those that a batch leaves, and a draft has the rows that they affect.
spec fn Draft.is_settled(self, was: Ledger, batch: [Change], holds: Holds) -> Bool {
  (every id: RequestId {
    @request_of(was, id) == was.request_after(batch, id)
      and (@requests.has(id) or holds.held(id) == was.held(id))
      and if holds.held(id) is some(line) { was.keeps(batch, id, line) }
  })
    and every line: Line {
      @stock_of(was, line) == was.stock_after(batch, line)
        and (@lines.has(line) or holds.holders(line) == was.holders(line))
        and fit(holds.holders(line).size, was.stock_after(batch, line))
    }
}

proof fn draft_was_filed(now: Ledger, was: Ledger, batch: [Change], draft: Draft, delta: Delta) {
  require was.is_sound() and draft.is_settled(was, batch, now.holds)
  require now.sides.is_idle() and now.has_filed(was, draft)
  require delta.is_difference(was.sides, now.sides)
  claim now.is_sound() and now.has_rows_after(was, batch) and delta.has_changed_matches(was, now)

  prove now.has_rows_after(was, batch)

  // Once the rows are filed, the sides have just the join's matches again.
  prove every found: Match { now.has_match(found) == now.sides.has_match(found) } by {
    sides_have_the_matches(now)
  }
}
