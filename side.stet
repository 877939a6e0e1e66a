// One side of a symmetric hash join: a flat table of rows by id, with an index by join key that the
// other side probes.
//
// A batch's changes are queued, and `stage` checks them and nets them for each row, without
// touching the table. `settle` then writes the rows whose changes can't affect a match, and keeps
// the rest as moves. The join takes those through `leave` and `enter`, and probes in between.
import ./flat_table { Table }
import ./grid { Grid }
import ./rows { Listing, RegionalItem, Row }
import ./runs { Run, Runs, max_short }
import ./scratch { max_kept, recycle }

// In a large table nearly every lookup misses the cache. So work is done in groups of this size,
// and a group's memory is all asked for first, which lets those misses overlap.
pub const group_size = 32

// The position is the row's place among its key's members, and means nothing if it isn't listed.
// One below `max_short` only says that it's among that many, so a short run's rows needn't be told
// when they move.
type Stored<R: Row> { row: R, position: u32 }

// What a change needs of the row that it names.
pub type Need = absent | present | nothing

// `index` is the change's position in its batch, and a `row` of none removes it.
type Queued<R: Row> { index: Int, id: R.Id, row: R?, need: Need }

// A row before a batch and after it. None means that there's no such row.
pub data Move<R: Row> { id: R.Id, before: R?, after: R? }

pub inline fn Move.from(self) -> Listing<R.Member>? { (try @before).listing(@id) }

pub inline fn Move.to(self) -> Listing<R.Member>? { (try @after).listing(@id) }

pub type Side<R: Row> {
  rows: Table<R.Id, Stored<R>>,
  index: Grid<Run>,
  runs: Runs<R.Member>,
  seed: u64,
  // The rest are empty between batches.
  queued: List<Queued<R>> = [],
  pub readonly moves: List<Move<R>> = [],
  // A hash table of positions in `moves`, which finds a row that the batch has changed already.
  seen: List<Int> = [],
  // The cells of the index that the moves will change.
  cells: List<u32> = [],
}

pub fn Side.new(seed: u64) -> Side<R> {
  Side { rows: Table.new(seed), index: Grid.new(seed, Run {}), runs: Runs.new(), seed }
}

pub fn Side.size(self) -> Size { @rows.size }

pub fn Side.lists_nothing(self) -> Bool { @index.is_empty() }

pub inline fn Side.get(self, id: R.Id) -> R? { @rows.get(id)?.row }

pub inline fn Side.prefetch_row(self, id: R.Id) { @rows.prefetch_group(id) }

// Returns the rows that are listed under a key.
pub inline fn Side.probe(self, key: RegionalItem) -> [R.Member] {
  @members_in(@index.find(key.item, u32(key.region)))
}

// These four are a probe in steps, each of which starts loading what the next one reads. A cell is
// good until a row next enters, and a run until one enters or leaves.
pub inline fn Side.prefetch_key(self, key: RegionalItem) {
  @index.prefetch_entry(key.item, u32(key.region))
}

pub inline fn Side.cell_of(self, key: RegionalItem) -> u32 {
  cell = @index.find(key.item, u32(key.region))
  @index.prefetch(cell)
  cell
}

pub inline fn Side.run_in(self, cell: u32) -> Run {
  run = @index.value(cell)
  @runs.prefetch(run)
  run
}

// Reads a cell and its run at once.
pub inline fn Side.members_in(self, cell: u32) -> [R.Member] { @members(@index.value(cell)) }

pub inline fn Side.members(self, run: Run) -> [R.Member] { @runs.members(run) }

pub inline fn Side.queue(edit self, index: Int, id: R.Id, row: R?, need: Need) {
  @rows.prefetch_tags(id)
  @queued.push(Queued { index, id, row, need })
}

// Nets the queued changes, and returns the index of the first whose need isn't met.
pub fn Side.stage(edit self) -> Int? {
  if @queued.is_empty() { return none }
  first_bad = @net()
  recycle(edit @queued)
  recycle(edit @seen)
  first_bad
}

fn Side.net(edit self) -> Int? {
  @seen.grow_to(2 << @queued.size.bit_width(), -1)
  for group in @queued.chunks(group_size) {
    for change in group { @rows.prefetch(change.id) }
    for change in group {
      var at = Int(change.id.hash(@seed) >> 8) & (@seen.size - 1)
      while @seen[at] >= 0 and @moves[@seen[at]].id != change.id {
        at = (at + 1) & (@seen.size - 1)
      }

      var existed = false
      if @seen[at] >= 0 {
        existed = replace(edit @moves[@seen[at]].after, change.row) is not none
      } else {
        before = @get(change.id)
        existed = before is not none
        @seen[at] = @moves.size
        @moves.push(Move { id: change.id, before, after: change.row })
      }

      if change.need == (if existed { :absent } else { :present }) { return change.index }
    }
  }

  none
}

// Writes the rows whose listing stays as it was, which leaves the others in `moves`.
pub fn Side.settle(edit self) {
  var kept = 0
  for at in 0..@moves.size {
    move = @moves[at]
    from = move.from()
    to = move.to()
    if from == to {
      @write(move, none)
    } else {
      if from is some(listing) { @cells.push(@cell_of(listing.key)) }
      if to is some(listing) { @cells.push(@cell_of(listing.key)) }
      @moves[kept] = move
      kept += 1
    }
  }

  was_large = @moves.size > max_kept
  @moves.truncate(kept)
  if was_large { @moves.shrink_to_fit() }
}

// Starts loading the runs that the moves will change.
pub fn Side.prefetch_runs(self) {
  for cell in @cells { _ = @run_in(cell) }
}

// Takes the moved rows out of the index, so that probes see only those that stay put.
pub fn Side.leave(edit self) {
  for at in 0..@moves.size {
    if @moves[at].from() is some(listing) { @unlist(@moves[at].id, listing) }
  }
}

// Writes the moved rows, and lists them again.
pub fn Side.enter(edit self) {
  for at in 0..@moves.size {
    move = @moves[at]
    @write(move, if move.to() is some(listing) { some(@list(listing)) } else { none })
  }
}

// Carries out a batch of one, whose `before` is the row that's stored.
pub inline fn Side.move_now(edit self, move: Move<R>) {
  if move.from() is some(listing) { @unlist(move.id, listing) }
  @write(move, if move.to() is some(listing) { some(@list(listing)) } else { none })
}

// Ends a batch, whether it was carried out or refused.
pub inline fn Side.finish(edit self) {
  recycle(edit @moves)
  recycle(edit @cells)
}

// Stores or removes a row. Without a new position, it keeps the one that it had.
inline fn Side.write(edit self, move: Move<R>, position: u32?) {
  row = move.after else {
    _ = @rows.remove(move.id)
    return
  }

  kept = position else (if move.before is none { 0 } else { @stored(move.id).position })
  @rows.put(move.id, Stored { row, position: kept })
}

fn Side.stored(self, id: R.Id) -> Stored<R> { @rows.get(id) else panic("the row is in the table") }

// Adds a member to its key's run, and returns its position there.
fn Side.list(edit self, listing: Listing<R.Member>) -> u32 {
  Listing { key, member } = listing
  cell = @index.find_or_add(key.item, u32(key.region))
  var run = @index.value(cell)
  @runs.push(edit run, member)
  @index.set(cell, proof_only((key.item, u32(key.region))), run)
  run.size - 1
}

fn Side.unlist(edit self, id: R.Id, listing: Listing<R.Member>) {
  Listing { key, member } = listing
  cell = @index.find(key.item, u32(key.region))
  members = @members_in(cell)
  is_long = members.size > max_short
  var position = if is_long { @stored(id).position } else { 0 }
  if position < max_short {
    position = u32(members.find(member) else panic("it's listed"))
  }

  if is_long {
    filler = R.id_of(key, members[members.size - 1])
    @rows.put(filler, Stored { ..@stored(filler), position })
  }

  var run = @index.value(cell)
  @runs.swap_remove(edit run, position)
  @index.set(cell, proof_only((key.item, u32(key.region))), run)
  if run.size == 0 { @index.tidy(key.item, u32(key.region)) }
}
