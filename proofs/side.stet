// How a Side's index and its moves agree with its rows.

part of side

spec fn run_of(index: Grid<Run>, key: RegionalItem) -> Run {
  opaque
  index.cell(key.item, u32(key.region))
}

spec fn member_at<M: Plain>(index: Grid<Run>, runs: Runs<M>, key: RegionalItem, at: Int) -> M? {
  opaque

  claim if result is not none { 0 <= at < run_of(index, key).size }
  claim if hold_runs(index, runs) and 0 <= at < run_of(index, key).size { result is not none }

  runs.member(run_of(index, key), at)
}

// Each key has a run of its own.
spec fn hold_runs<M: Plain>(index: Grid<Run>, runs: Runs<M>) -> Bool {
  opaque
  index.blank == Run {}
    and (every key: RegionalItem { runs.has(run_of(index, key)) })
    and every key: RegionalItem {
      every other: RegionalItem {
        key == other or run_of(index, key).size == 0 or run_of(index, key) != run_of(index, other)
      }
    }
}

// Each member is the listing of a row.
spec fn lists_each_member<R: Row>(
  rows: Table<R.Id, Stored<R>>,
  index: Grid<Run>,
  runs: Runs<R.Member>,
  places: SpecMap<R.Id, u32>,
) -> Bool {
  opaque
  every key: RegionalItem {
    every at: Int {
      if member_at(index, runs, key, at) is some(member) {
        id = R.id_of(key, member)
        places.get(id) == at and listing_of(rows.entry(id)?.row, id) == Listing { key, member }
      }
    }
  }
}

// Each row in the index is at its place, and knows what that is unless it's a low one.
spec fn finds_each_row<R: Row>(
  rows: Table<R.Id, Stored<R>>,
  index: Grid<Run>,
  runs: Runs<R.Member>,
  places: SpecMap<R.Id, u32>,
) -> Bool {
  opaque
  every id: R.Id {
    if places.get(id) is some(at) {
      rows.entry(id) is some(stored)
        and listing_of(stored.row, id) is some(listing)
        and member_at(index, runs, listing.key, at) == listing.member
        and (stored.position == at or (stored.position < max_short and at < max_short))
    }
  }
}

// Whether an index is another without one member, whose run's last member has filled the gap.
spec fn is_without<M: Plain>(
  index: Grid<Run>,
  runs: Runs<M>,
  old_index: Grid<Run>,
  old_runs: Runs<M>,
  key: RegionalItem,
  position: Int,
) -> Bool {
  last = run_of(old_index, key).size - 1
  (position == last
      or member_at(index, runs, key, position) == member_at(old_index, old_runs, key, last))
    and member_at(index, runs, key, last) is none
    and every other: RegionalItem {
      every at: Int {
        (other == key and (at == position or at == last))
          or member_at(index, runs, other, at) == member_at(old_index, old_runs, other, at)
      }
    }
}

proof fn row_was_unlisted<R: Row>(
  was: Side<R>,
  rows: Table<R.Id, Stored<R>>,
  index: Grid<Run>,
  runs: Runs<R.Member>,
  id: R.Id,
  filler: R.Id,
  key: RegionalItem,
  position: u32,
) {
  spec last = run_of(was.index, key).size - 1
  spec places = was.places.with_entry(filler, position).without(id)

  require was.places.get(id) == position and listing_of(was.rows.entry(id)?.row, id)?.key == key
  require was.places.get(filler) == last
    and listing_of(was.rows.entry(filler)?.row, filler)?.key == key
  require is_without(index, runs, was.index, was.runs, key, position)
  require every other: R.Id {
    other == filler or rows.entry(other) == was.rows.entry(other)
  }

  require rows.entry(filler)?.row == was.rows.entry(filler)?.row
  require rows.entry(filler)?.position
    == if last < max_short { was.rows.entry(filler)?.position } else { some(position) }

  claim lists_each_member(rows, index, runs, places) and finds_each_row(rows, index, runs, places)

  prove member_at(was.index, was.runs, key, position) is some(member) and R.id_of(key, member) == id
  prove member_at(was.index, was.runs, key, last) is some(member) and R.id_of(key, member) == filler

  // The filler takes the row's place, and no other row moves.
  prove every other: R.Id {
    places.get(other)
      == if other == id {
        none
      } else if other == filler {
        some(position)
      } else {
        was.places.get(other)
      }
  }

  prove every other: RegionalItem {
    every at: Int {
      if member_at(index, runs, other, at) is some(member) {
        found = R.id_of(other, member)
        places.get(found) == at
          and listing_of(rows.entry(found)?.row, found) == Listing { key: other, member }
      }
    }
  }
}

pub spec fn Side.lists_all(self) -> Bool {
  every id: R.Id { @listing(id) is none or @place(id) is not none }
}

spec fn planned_row<R: Row>(rows: Table<R.Id, Stored<R>>, queued: [Queued<R>], id: R.Id) -> R? {
  last = queued.last() else return rows.entry(id)?.row
  if last.id == id { last.row } else { planned_row(rows, queued[..queued.size - 1], id) }
}

spec fn first_unmet<R: Row>(rows: Table<R.Id, Stored<R>>, queued: [Queued<R>]) -> Int? {
  last = try queued.last()
  earlier = queued[..queued.size - 1]
  is_unmet = last.need.is_unmet(planned_row(rows, earlier, last.id) is not none)
  first_unmet(rows, earlier) else (if is_unmet { some(last.index) } else { none })
}

proof fn first_unmet_stays<R: Row>(rows: Table<R.Id, Stored<R>>, queued: [Queued<R>], count: Int) {
  require 0 <= count <= queued.size, first_unmet(rows, queued[..count]) is not none
  claim first_unmet(rows, queued) == first_unmet(rows, queued[..count])

  if count < queued.size { first_unmet_stays(rows, queued[..queued.size - 1], count) }
}

// No row has two moves.
pub spec fn Side.has_distinct_moves(self) -> Bool {
  (every at, move in @moves { @move_of(move.id) == at }) and every id: R.Id {
    if @move_of(id) is some(at) { 0 <= at < @moves.size and @moves[at].id == id }
  }
}

// Each move starts from its row, and no row has two.
pub spec fn Side.has_moves_from_rows(self) -> Bool { @has_moves_outside(0, 0) }

// The same, but for a gap in the list.
spec fn Side.has_moves_outside(self, from: Int, to: Int) -> Bool {
  (every at, move in @moves {
    from <= at < to or (@move_of(move.id) == at and move.before == @row(move.id))
  })
    and every id: R.Id {
      if @move_of(id) is some(at) {
        0 <= at < @moves.size and not (from <= at < to) and @moves[at].id == id
      }
    }
}

spec fn home<I: Hashed>(id: I, homes: Size, seed: u64) -> Int {
  opaque
  home_of(id, homes, seed)
}

// Each move is at its spot in `seen`, and no slot is empty on the way there.
spec fn finds_moves<R: Row>(
  seen: [Int],
  spots: [Int],
  moves: [Move<R>],
  homes: Size,
  seed: u64,
) -> Bool {
  opaque
  homes > 0
    and spots.size == moves.size
    and (every spot, at in seen { at < moves.size and (at < 0 or spot < homes + moves.size) })
    and every at, spot in spots {
      start = home(moves[at].id, homes, seed)
      0 <= start <= spot < seen.size
        and seen[spot] == at
        and every passed in start..spot { seen[passed] >= 0 }
    }
}
