// Carries out any batch, in passes. Each pass starts loading what a later one reads, so the waits
// for memory overlap.

part of stockmatch

fn Join.apply_many(edit self, batch: [Change]) -> Delta fails Refused {
  if @stage(batch) is some(index) {
    @lines.undo()
    @requests.finish()
    @lines.finish()
    fail refusal(index, batch[index])
  }

  delta = @join_moves()
  @requests.finish()
  @lines.finish()
  delta
}

fn refusal(index: Int, change: Change) -> Refused {
  is_addition = change is :add_request(_, _) | :add_stock(_, _)
  Refused { index, reason: if is_addition { :already_exists } else { :not_found } }
}

// Hands each change to its side, and returns the index of the first that isn't allowed.
fn Join.stage(edit self, batch: [Change]) -> Int? {
  @lines.begin()
  for index, change in batch {
    match change {
      :add_request(id, request) => @requests.queue(index, id, request, :absent)
      :correct_request(id, request) => @requests.queue(index, id, request, :present)
      :withdraw_request(id) => @requests.queue(index, id, none, :present)
      :add_stock(line, stock) => @lines.queue(index, line, stock, true)
      :correct_stock(line, stock) => @lines.queue(index, line, stock, false)
      :withdraw_stock(line) => @lines.queue(index, line, none, false)
    }
  }

  @lines.locate()
  bad_request = @requests.stage()
  for move in @requests.moves {
    if move.from() is some(listing) { @prefetch_key(listing.key) }
    if move.to() is some(listing) { @prefetch_key(listing.key) }
  }

  bad_line = @lines.stage(@requests.size() > 0)
  first_bad = min(bad_request else batch.size, bad_line else batch.size)
  if first_bad < batch.size { first_bad } else { none }
}

inline fn Join.prefetch_key(self, key: RegionalItem) {
  @requests.prefetch_key(key)
  @lines.prefetch_key(key)
}

// Carries out the moves, each of which probes the other side. A request that moves loses its
// matches with the old stock and gains those with the new. Lines move while those requests are out
// of the index, so that no pair is counted from both sides.
fn Join.join_moves(edit self) -> Delta {
  @requests.settle()
  has_loose_offers = @lines.has_loose_offers()
  for move in @requests.moves {
    if not (has_loose_offers and keeps_item(move)) { @report.add_request(@lines, move) }
  }

  var delta = Delta {}, before = List<Match>(), after = List<Match>()
  if has_loose_offers {
    for move in @requests.moves {
      if move.from() is some(listing) { @lines.prefetch_loose(listing.key) }
      if move.to() is some(listing) { @lines.prefetch_loose(listing.key) }
    }

    for move in @requests.moves {
      @probe_loose(move, move.from(), edit delta.lost, edit before)
    }
  }

  @requests.prefetch_runs()
  @report.read_old_offers(@lines)
  @lines.commit(edit @notices, proof_only(@requests.size() > 0), key => @requests.prefetch_key(key))
  @requests.leave()
  (line_gains, line_losses) = @notices.find_askers(@requests)
  (request_gains, request_losses) = @report.read_new_offers(@lines)
  delta.gained.reserve_exact(line_gains + request_gains)
  delta.lost.reserve_exact(line_losses + request_losses)
  @notices.write(@requests, edit delta.gained, edit delta.lost)
  @requests.enter()
  @report.write_requests(@lines, edit delta.gained, edit delta.lost)
  if has_loose_offers {
    for move in @requests.moves { @probe_loose(move, move.to(), edit delta.gained, edit after) }
    if not (before.is_empty() and after.is_empty()) { delta.add_difference(before, after) }
  }

  delta
}

// Finds the matches that the report can't. A match may pass between a shelf and a loose line and
// still stand, so if that's possible, all of the request's matches are found, to be compared.
fn Join.probe_loose(
  self,
  move: Move<Request>,
  listing: Listing<Asker>?,
  edit changed: List<Match>,
  edit compared: List<Match>,
) {
  request = listing else return
  if keeps_item(move) {
    @lines.probe(request, edit compared)
  } else {
    @lines.probe_loose(request, edit changed)
  }
}

// Only such a move can leave a match standing: if it changes just the branch where the customer
// asked, or if the request and a line go to a new region together.
fn keeps_item(move: Move<Request>) -> Bool {
  move.before is some(before) and move.after is some(after) and before.item == after.item
}

fn Delta.add_difference(edit self, before: [Match], after: [Match]) {
  var vanished = Set.of(before)
  for found in after {
    if not vanished.swap_remove(found) { @gained.push(found) }
  }

  for found in vanished { @lost.push(found) }
}
