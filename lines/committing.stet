// Ends a batch, by bringing the offers and the loose rows into line with its codes.

part of lines

// Brings the offers up to date, and gives notice of each that starts or ends. `prefetch` is called
// with the key of each.
pub inline fn Lines.commit(edit self, edit notices: Notices, prefetch: fn(RegionalItem)) {
  proved require @is_staged() and notices.is_empty()
  claim @is_at_rest() and @has_places_of(old self)
  claim every line: Line { @now().stock(line) == (old self).target(line) }
  claim every line: Listing<Branch> {
    notices.news(line)
      == news((old self).shows(line.key, line.member), @shows(line.key, line.member))
  }

  claim every key: RegionalItem {
    every branch: Branch {
      @loose_shows(key, branch) == (old self).will_show_loose(key, branch)
    }
  }

  claim if not (old self).may_show_loose() {
    every key: RegionalItem {
      every branch: Branch { not @loose_shows(key, branch) }
    }
  }

  proof staging_shows(self)
  @commit_flips(edit notices, prefetch)
  @seating.keep_newcomers()
  @palette.keep_new_codes()
  if not @loose.moves.is_empty() { @commit_loose(edit notices, prefetch) }
  proof batch_was_committed(self, old self)
}

inline fn Lines.commit_flips(edit self, edit notices: Notices, prefetch: fn(RegionalItem)) {
  proved require @is_staged() and notices.is_empty()
  claim has_same_shelves(@shelves, old @shelves) and every spot: Spot { @is_current(spot) }
  claim every spot: Spot { code_at(@shelves, spot) == code_at(old @shelves, spot) }
  claim every line: Listing<Branch> {
    notices.news(line)
      == news((old self).shelf_shows(line.key, line.member), @shelf_shows(line.key, line.member))
  }

  for done, at in @flip_positions {
    invariant has_same_shelves(@shelves, old @shelves)
    invariant every spot: Spot { code_at(@shelves, spot) == code_at(old @shelves, spot) }
    invariant every spot: Spot {
      if is_noted(@flip_positions[..done], @plan, spot) {
        @is_current(spot)
      } else {
        is_marked(@shelves, spot) == is_marked(old @shelves, spot)
      }
    }

    invariant every line: Listing<Branch> {
      notices.news(line)
        == news((old self).shelf_shows(line.key, line.member), @shelf_shows(line.key, line.member))
    }

    write = @writes[at]
    prove write.spot() == @plan[at].spot()
      and write.is_located(@shelves)
      and is_occupied(@seating, write.spot())
    shelf = @shelves.at(write.shelf)
    is_offered = @palette.is_offered(shelf.code(write.seat))
    prove (is_offered == has_seat(shelf.offered, write.seat)) == @is_current(write.spot())
    if is_offered != shelf.offers(write.seat) {
      listing = @listing_of(write)
      put_offer(edit @shelves, write, is_offered)
      prefetch(listing.key)
      notices.add(listing, is_offered)
    }
  }
}

inline fn Lines.listing_of(self, write: Write) -> Listing<Branch> {
  proved require is_occupied(@seating, write.spot())
  claim every line: Listing<Branch> {
    seat = @seating.seat_of(line.member)
    (spot_of(line.key.item, seat) == write.spot() and seat?.region == line.key.region)
      == (line == result)
  }

  page = @seating.pages[write.page]
  Listing {
    key: RegionalItem { region: page.region, item: write.item },
    member: page.branches[write.seat],
  }
}

inline fn Lines.commit_loose(edit self, edit notices: Notices, prefetch: fn(RegionalItem)) {
  proved require @loose.is_staged()
  proved require every line: Listing<Branch> { notices.news(line) is none or @is_for_a_shelf(line) }
  claim @loose.is_at_rest() and every line: Line { @loose.row(line) == (old @loose).target(line) }
  claim every line: Listing<Branch> {
    notices.news(line)
      == ((old notices).news(line) else news(
        (old self).loose_shows(line.key, line.member),
        @loose_shows(line.key, line.member),
      ))
  }

  @loose.settle()
  for done, move in @loose.moves {
    invariant every line: Listing<Branch> {
      id = Line { branch: line.member, item: line.key.item }
      is_done = @loose.move_of(id) is some(at) and at < done
      change = news(@loose.listing(id) == line, side.listing_of(@loose.target(id), id) == line)
      notices.news(line) == ((old notices).news(line) else (if is_done { change } else { none }))
    }

    prove move.from() == @loose.listing(move.id) and move.after == @loose.target(move.id)
    if move.from() is some(listing) {
      prefetch(listing.key)
      notices.add(listing, false)
    }

    if move.to() is some(listing) {
      prefetch(listing.key)
      notices.add(listing, true)
    }
  }

  @loose.prefetch_runs()
  @loose.leave()
  @loose.enter()
}

// Ends a batch, after `undo` or `commit`.
pub fn Lines.finish(edit self) {
  proved require @is_at_rest()
  claim @is_idle() and @now().is_like((old self).now())
  claim every line: Line { @now().stock(line) == (old self).now().stock(line) }

  for (item, page) in @maybe_empty {
    invariant has_same_spots(@shelves, old @shelves)

    tidy(edit @shelves, item, page)
  }

  if @writes.size > scratch.max_kept { @flip_positions = [] } else { @flip_positions.clear() }
  recycle(edit @writes)
  recycle(edit @maybe_empty)
  @written = 0
  @loose.finish()
  proof likeness(@now(), (old self).now())
}
