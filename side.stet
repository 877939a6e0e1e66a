// One side of a symmetric hash join: a flat table of rows by id, with an index by join key that the
// other side probes.
//
// A batch is first staged in a Draft, which nets its changes to each row without touching the
// table. `settle` then writes the rows whose changes can't affect a match, and returns the rest as
// Moves. The join takes each through `leave` and then `enter`, and probes in between.
import ./flat_table { Table }
import ./grid { Grid }
import ./rows { Listing, RegionalItem, Row }
import ./runs { Run, Runs, max_short }

// In a large table nearly every lookup misses the cache. So work is done in groups of this size,
// and a group's memory is all asked for first, which lets those misses overlap.
pub const group_size = 32

// The position is the row's place among its key's members, and means nothing if it isn't listed.
// One below `max_short` only says that it's among that many, so a short run's rows needn't be told
// when they move.
type Stored<R: Row> { row: R, position: u32 }

pub type Side<R: Row> { rows: Table<R.Id, Stored<R>>, index: Grid<Run>, runs: Runs<R.Member> }

// A row before a batch and after it. None means that there's no such row.
type Edit<R: Row> { before: R?, after: R? }

pub type Draft<R: Row> { edits: Map<R.Id, Edit<R>> }

// The net change to a row whose listing differs after the batch.
pub type Move<R: Row> {
  id: R.Id,
  row: R?,
  pub readonly from: Listing<R.Member>?,
  pub readonly to: Listing<R.Member>?,
}

pub fn Side.new(seed: u64) -> Side<R> {
  Side { rows: Table.new(seed), index: Grid.new(seed, Run {}), runs: Runs.new() }
}

pub fn Side.size(self) -> Size { @rows.size }

pub fn Side.get(self, id: R.Id) -> R? { @rows.get(id)?.row }

// Returns the rows that are listed under a key.
pub fn Side.probe(self, key: RegionalItem) -> [R.Member] { @runs.members(@run_of(key)) }

fn Side.run_of(self, key: RegionalItem) -> Run { @index.get(key.item, u32(key.region)) }

pub fn Side.prefetch_row(self, id: R.Id) { @rows.prefetch(id) }

// Starts loading the members of each item's key. That takes two passes, since only a key's slot
// says where they are.
pub fn Side.prefetch_members<R: Row, T>(self, items: [T], key_of: fn(T) -> RegionalItem?) {
  if items.size < 2 { return }
  for item in items {
    if key_of(item) is some(key) { @index.prefetch(key.item, u32(key.region)) }
  }

  for item in items { @runs.prefetch(@run_of(key_of(item) else continue)) }
}

pub fn Draft.new() -> Draft<R> { Draft { edits: Map() } }

// Stages a new value for a row, or none to remove it. Returns whether the row existed, counting the
// changes that are already staged.
pub fn Draft.stage(edit self, side: Side<R>, id: R.Id, row: R?) -> Bool {
  edit staged = @edits.get_or_insert_by(id, () => {
    before = side.get(id)
    Edit { before, after: before }
  })

  replace(edit staged.after, row) is not none
}

// Writes the rows whose listing stays as it was, and returns the others.
pub fn Side.settle(edit self, draft: Draft<R>) -> List<Move<R>> {
  var moves = List<Move<R>>()
  for id, staged in draft.edits {
    from = listing_of(id, staged.before)
    to = listing_of(id, staged.after)
    if from == to {
      @write(id, staged.after, none)
    } else {
      moves.push(Move { id, row: staged.after, from, to })
    }
  }

  moves
}

// Takes the rows out of the index, so that probes see only those that the batch didn't move.
pub fn Side.leave(edit self, moves: [Move<R>]) {
  for group in moves.chunks(group_size) {
    @prefetch_members(group, move => move.from?.key)
    for move in group {
      key = move.from?.key else continue
      members = @probe(key)
      if members.size > max_short { @prefetch_row(R.id_of(key, members[members.size - 1])) }
    }

    for move in group {
      if move.from is some(listing) { @unlist(move.id, listing) }
    }
  }
}

// Writes the rows that have left, and lists them again.
pub fn Side.enter(edit self, moves: [Move<R>]) {
  for group in moves.chunks(group_size) {
    @prefetch_members(group, move => move.to?.key)
    for move in group {
      position = if move.to is some(listing) { some(@list(listing)) } else { none }
      @write(move.id, move.row, position)
    }
  }
}

fn listing_of<R: Row>(id: R.Id, row: R?) -> Listing<R.Member>? { (try row).listing(id) }

// Stores or removes a row. Without a new position, it keeps the one that it had.
fn Side.write(edit self, id: R.Id, row: R?, position: u32?) {
  new_row = row else {
    _ = @rows.remove(id)
    return
  }

  if edit @rows.get(id) is some(stored) {
    stored = Stored { row: new_row, position: position else stored.position }
  } else {
    @rows.insert(id, Stored { row: new_row, position: position else 0 })
  }
}

// Adds a member to its key's list, and returns its position there.
fn Side.list(edit self, listing: Listing<R.Member>) -> u32 {
  Listing { key, member } = listing
  var position: u32 = 0
  @index.update(key.item, u32(key.region), (edit run) => {
    position = run.size
    @runs.push(edit run, member)
  })

  position
}

fn Side.unlist(edit self, id: R.Id, listing: Listing<R.Member>) {
  Listing { key, member } = listing
  recorded = @listed_row(id).position
  @index.update(key.item, u32(key.region), (edit run) => {
    members = @runs.members(run)
    position = if recorded >= max_short {
      recorded
    } else {
      u32(members.find(member) else panic("a listed row is in the index"))
    }

    if members.size > max_short {
      filler = R.id_of(key, members[members.size - 1])
      edit stored = @rows.get(filler) else panic("a listed row is in the table")
      stored.position = position
    }

    @runs.swap_remove(edit run, position)
  })
}

fn Side.listed_row(self, id: R.Id) -> edit Stored<R> {
  @rows.get(id) else panic("a listed row is in the table")
}
