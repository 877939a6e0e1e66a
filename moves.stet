// Carries out a staged batch, and finds the matches that it gains and loses.
//
// A request moves if the batch changes how it's listed. Its matches are found in just one way:
// - One that stays put hears of the offers that start or end (notices.stet).
// - One that moves, but may keep some matches, is a correction (corrections.stet).
// - Any other loses every match with the old offers, and gains every match with the new, whether a
//   shelf offers it or a loose line does (report.stet).

part of stockmatch

// These steps have to keep their order. Prefetching and trimming can't change a result.
fn Sides.join_moves(edit self) -> Delta {
  proved require @is_staged()
  claim @requests.is_at_rest()
    and @lines.is_at_rest()
    and @leaving.is_empty()
    and @entering.is_empty()
    and @notices.is_empty()
  claim every id: RequestId { @request(id) == (old @requests).target(id) }
  claim every line: Line { @stock(line) == (old @lines).target(line) }
  claim result.broken.is_empty()
  claim every found: Match {
    (had, has) = ((old self).had_match(found), (old self).will_match(found))
    result.gained.count_of(found) == Int(has and not had)
      and result.lost.count_of(found) == Int(had and not has)
  }

  proof lines.staging_shows(@lines)
  @requests.settle()
  corrections = @sort_moves()
  @prefetch_moves()
  spec staged = self

  // The old offers are gone after this, and the later steps need its notices and the new offers.
  var delta = Delta {}
  @move_lines(edit delta.lost)
  proof lines.rest_shows_offers(@lines)
  spec committed = self

  // Corrections read the notices, which moving the requests uses up.
  if not corrections.is_empty() {
    @write_corrections(edit delta, corrections, proof_only(staged.lines))
  }

  (most_gains, most_losses) = @move_requests(edit delta)

  // Most matches are the reports'. They come last, since writing them can empty the cache.
  @write_reports(edit delta, proof_only(staged.lines))
  trim(edit delta.gained, most_gains)
  trim(edit delta.lost, most_losses)

  prove every found: Match {
    (had, has) = (staged.had_match(found), staged.will_match(found))
    delta.gained.count_of(found) == Int(has and not had)
      and delta.lost.count_of(found) == Int(had and not has)
  } by {
    ways_add_up(staged, committed, corrections, found)
  }

  delta
}

// Returns the moving requests that may keep some matches, and adds the others to the reports. It
// starts loading the shelves of them all.
inline fn Sides.sort_moves(edit self) -> List<Correction> {
  proved require @is_staged()
  claim @has_sorted(result) and @has_noted_reports()

  var corrections = List<Correction>()
  if @requests.moves.is_empty() { return corrections }
  var shifting_items = Set<Item>()
  if @requests.moves.any(keeps_item) { shifting_items = @lines.shifting_items() }
  has_loose_offers = @lines.has_loose_offers()
  for done, move in @requests.moves {
    invariant @has_noted_reports() and @are_corrections(corrections)
    invariant every id: RequestId {
      if @requests.move_of(id) is some(at) and at < done {
        @has_sorted_move(corrections, id)
      } else {
        @correction_in(corrections, id) is none and @is_unreported(id)
      }
    }

    if Correction.of(move, shifting_items) is some(correction) {
      correction.prefetch_shelves(@lines)
      corrections.push(correction)
    } else {
      if move.from() is some(listing) { @leaving.add(@lines, listing, has_loose_offers) }
      if move.to() is some(listing) { @entering.add(@lines, listing, has_loose_offers) }
    }
  }

  corrections
}

// Starts loading the loose lines that the reports will probe, and the runs of requests that change.
inline fn Sides.prefetch_moves(self) {
  proved require @requests.has_cells()

  @leaving.prefetch_loose(@lines)
  @entering.prefetch_loose(@lines)
  @requests.prefetch_runs()
}

// Commits the lines, with a notice for each offer that starts or ends. The leaving requests read
// the offers just before that, and the entering ones just after.
inline fn Sides.move_lines(edit self, edit lost: List<Match>) {
  proved require @lines.is_staged() and @notices.is_empty()
  proved require @has_noted_reports() and @leaving.can_read(@lines)
  claim @leaving.has_read(old @lines) and @entering.has_read(@lines)
  claim @has_notices_since(old @lines)
  claim every found: Match {
    lost.count_of(found)
      == (old lost).count_of(found) + Int(@leaving.finds_loose(old @lines, found))
  }

  // A fan can't stand for a loose match, so those that are lost have to be written now.
  @leaving.write_loose(@lines, edit lost)
  @leaving.read_offers(@lines)
  @lines.commit(edit @notices, key => @requests.prefetch_key(key))
  proof lines.rest_shows_offers(@lines)
  @entering.read_offers(@lines)
}

// Moves the requests. The notices are written while those are out of the index, so that no match is
// found from both sides. It makes room for the reports' matches too, so that a list only grows
// once, and returns how much of the room was for the notices' gains and losses.
inline fn Sides.move_requests(edit self, edit delta: Delta) -> (Size, Size) {
  proved require @requests.is_staged()
  claim @requests.is_at_rest() and @notices.is_empty()
  claim every id: RequestId { @request(id) == (old @requests).target(id) }
  claim every found: Match {
    delta.gained.count_of(found)
        == (old delta).gained.count_of(found) + Int((old self).gives_notice(found, true))
      and delta.lost.count_of(found)
        == (old delta).lost.count_of(found) + Int((old self).gives_notice(found, false))
  }

  @requests.leave()
  (most_gains, most_losses) = @notices.find_askers(@requests)
  delta.gained.reserve_exact(most_gains + @entering.shelved_count)
  delta.lost.reserve_exact(most_losses + @leaving.shelved_count)
  @notices.write(@requests, edit delta.gained, edit delta.lost)
  @requests.enter()
  (most_gains, most_losses)
}

// Writes the rest of the reports' matches, and empties them.
inline fn Sides.write_reports(edit self, edit delta: Delta, staged: ProofOnly<Lines>) {
  proved require @lines.is_readable() and @lines.has_places_of(staged)
  proved require @leaving.has_read(staged) and @entering.has_read(@lines)
  proved require @entering.can_probe_loose(@lines)
  claim @leaving.is_empty() and @entering.is_empty()
  claim every found: Match {
    delta.gained.count_of(found)
        == (old delta).gained.count_of(found)
          + Int((old @entering).finds_shelved(@lines, found))
          + Int((old @entering).finds_loose(@lines, found))
      and delta.lost.count_of(found)
        == (old delta).lost.count_of(found) + Int((old @leaving).finds_shelved(staged, found))
  }

  @leaving.write_shelved(@lines, edit delta.lost, staged)
  @entering.write_shelved(@lines, edit delta.gained, proof_only(@lines))
  @entering.write_loose(@lines, edit delta.gained)
  @leaving.finish()
  @entering.finish()
}
