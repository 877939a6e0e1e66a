// A batch of one change has nothing to be netted against, so the usual kinds are carried out
// directly. Their time goes in waiting for memory, so each asks for all that it can at once.

part of stockmatch

// Returns none, and does nothing, for a change that's unusual or isn't allowed.
inline fn Sides.apply_one(edit self, change: Change) -> Delta? {
  proved require @is_idle()
  claim if result is some(delta) {
    @has_applied(old self, [change], delta)
  } else {
    identical(self, old self)
  }

  proof one_more_change(self, [change], 0)

  // Most changes are these, and a test is quicker than a jump.
  if change is :correct_stock(line, stock) { return @write_line(line, stock, false) }
  match change {
    :add_request(id, request) => @write_request(id, request, true)
    :correct_request(id, request) => @write_request(id, request, false)
    :withdraw_request(id) => @write_request(id, none, false)
    :add_stock(line, stock) => @write_line(line, stock, true)
    :correct_stock(_, _) | :withdraw_stock(_) => none
    :hold(_, _) | :release(_) | :collect(_) | :transfer(_) => none
  }
}

inline fn Sides.write_line(edit self, line: Line, stock: Stock, is_addition: Bool) -> Delta? {
  proved require @is_idle()
  claim if result is some(delta) {
    @is_idle()
      and delta.is_difference(old self, self)
      and ((old self).stock(line) is none) == is_addition
      and every other: Line {
        @stock(other) == if other == line { some(stock) } else { (old self).stock(other) }
      }
  } else {
    identical(self, old self)
  }

  key = RegionalItem { region: stock.region, item: line.item }

  // The requests are looked up before it's known that they're needed, so the two waits overlap.
  cell = @requests.cell_of(key)
  has_flipped = try @lines.write_now(line, stock, is_addition)
  if is_addition {
    @line_count += 1
    @stocked = proof_only(@stocked.with_key(line))
  }

  if not has_flipped { return Delta {} }
  askers = @requests.members_in(cell)
  var found = List<Match>()
  found.reserve_exact(askers.size)
  add_askers(edit found, askers, Listing { key, member: line.branch }, proof_only(@requests))
  trim(edit found, askers.size)
  if stock.is_offered() { Delta { gained: found } } else { Delta { lost: found } }
}

fn Sides.write_request(edit self, id: RequestId, after: Request?, is_addition: Bool) -> Delta? {
  proved require @is_idle()
  claim if result is some(delta) {
    @is_idle()
      and delta.is_difference(old self, self)
      and ((old self).request(id) is none) == is_addition
      and every other: RequestId {
        @request(other) == if other == id { after } else { (old self).request(other) }
      }
  } else {
    identical(self, old self)
  }

  if not is_addition { @requests.prefetch_row(id) }
  to_cell = after.map(request => @start_probes(request))
  move = Move { id, before: @requests.get(id), after }
  if (move.before is none) != is_addition or keeps_item(move) { return none }

  // The runs that `move_now` will change can load while the lines are probed.
  if move.before is some(request) { @requests.prefetch_run(@start_probes(request)) }
  if to_cell is some(cell) { @requests.prefetch_run(cell) }

  proof lines.rest_shows_offers(@lines)
  var delta = Delta {}
  if move.from() is some(listing) { @lines.probe(listing, edit delta.lost) }
  if move.to() is some(listing) { @lines.probe(listing, edit delta.gained) }
  @requests.move_now(move)
  delta
}

// Starts loading a request's key on both sides, and returns its cell among the requests.
inline fn Sides.start_probes(self, request: Request) -> u32 {
  key = RegionalItem { region: request.region, item: request.item }
  @lines.prefetch_shelves(key)
  @requests.cell_of(key)
}
