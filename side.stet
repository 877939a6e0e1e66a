// One side of a symmetric hash join: a flat table of rows by id, with an index by join key that the
// other side probes.
//
// A batch's changes are queued, and `stage` checks them and nets them for each row, without
// touching the table. `settle` then writes the rows whose changes can't affect a match, and keeps
// the rest as moves. The join takes those through `leave` and `enter`, and probes in between.

part proofs/side

import ./flat_table { Hashed, Table }
import ./grid { Grid }
import ./rows { Listing, RegionalItem, Row }
import ./runs { Run, Runs, max_short }
import ./scratch { max_kept, recycle }

// In a large table nearly every lookup misses the cache. So work is done in groups of this size,
// and a group's memory is all asked for first, which lets those misses overlap.
pub const group_size = 32

// The position is the row's place among its key's members, and means nothing if it isn't listed.
// One below `max_short` only says that it's among that many, so a short run's rows needn't be told
// when they move.
type Stored<R: Row> { row: R, position: u32 }

// What a change needs of the row that it names.
pub type Need = absent | present | nothing

pub inline fn Need.is_unmet(self, exists: Bool) -> Bool {
  self == if exists { :absent } else { :present }
}

// `index` is the change's position in its batch, and a `row` of none removes it.
type Queued<R: Row> { index: Int, id: R.Id, row: R?, need: Need }

// A row before a batch and after it. None means that there's no such row.
pub data Move<R: Row> { id: R.Id, before: R?, after: R? }

pub inline fn Move.from(self) -> Listing<R.Member>? { (try @before).listing(@id) }

pub inline fn Move.to(self) -> Listing<R.Member>? { (try @after).listing(@id) }

pub type Side<R: Row> {
  rows: Table<R.Id, Stored<R>>,
  index: Grid<Run>,
  runs: Runs<R.Member>,
  seed: u64,
  // The rest are empty between batches.
  queued: List<Queued<R>> = [],
  pub readonly moves: List<Move<R>> = [],
  // A hash table of positions in `moves`, which finds a row that the batch has changed already.
  seen: List<Int> = [],
  // The cells of the index that the moves will change.
  cells: List<u32> = [],
  // The exact position of each row that's in the index, and of each in `moves`.
  places: ProofOnly<SpecMap<R.Id, u32>>,
  moved: ProofOnly<SpecMap<R.Id, Int>>,
}
  claim hold_runs(@index, @runs)
  claim lists_each_member(@rows, @index, @runs, @places)
  claim finds_each_row(@rows, @index, @runs, @places)

// What the plain map that a side stands for has.
pub spec fn Side.row(self, id: R.Id) -> R? {
  opaque
  @rows.entry(id)?.row
}

pub spec fn Side.ids(self) -> SpecSet<R.Id> { @rows.keys() }

pub spec fn listing_of<R: Row>(row: R?, id: R.Id) -> Listing<R.Member>? { (try row).listing(id) }

pub spec fn Side.listing(self, id: R.Id) -> Listing<R.Member>? { listing_of(@row(id), id) }

// A row's position among its key's members, or none if it's out of the index.
pub spec fn Side.place(self, id: R.Id) -> u32? {
  opaque

  claim result is none or @listing(id) is not none

  @places.get(id)
}

// Whether a list has each row that the index has under a key, just once, and nothing else.
pub spec fn Side.are_members(self, key: RegionalItem, members: [R.Member]) -> Bool {
  (every at, member in members {
    @place(R.id_of(key, member)) == at and @listing(R.id_of(key, member)) == Listing { key, member }
  })
    and every id: R.Id {
      if @place(id) is some(at) and @listing(id) is some(listing) and listing.key == key {
        members.get(at) == listing.member
      }
    }
}

pub spec fn Side.is_cell(self, cell: u32) -> Bool { @index.is_position(cell) }

pub spec fn Side.has_cells(self) -> Bool {
  every cell in @cells { @is_cell(cell) }
}

pub spec fn Side.is_cell_of(self, key: RegionalItem, cell: u32) -> Bool {
  cell == @index.position(key.item, u32(key.region))
}

pub spec fn Side.run_of(self, key: RegionalItem) -> Run { run_of(@index, key) }

// Whether another has the very same rows and index.
pub spec fn Side.stores_as(self, other: Side<R>) -> Bool {
  identical(@rows, other.rows)
    and identical(@index, other.index)
    and identical(@runs, other.runs)
    and identical(@places, other.places)
}

// A row as the queued changes would leave it, and the index of the first that isn't allowed.
pub spec fn Side.planned(self, id: R.Id) -> R? {
  opaque

  claim if @queued.is_empty() { result == @row(id) }

  planned_row(@rows, @queued, id)
}

pub spec fn Side.first_unmet(self) -> Int? {
  opaque

  claim if @queued.is_empty() { result is none }

  first_unmet(@rows, @queued)
}

// Where a row is in `moves`, and the row as those would leave it.
pub spec fn Side.move_of(self, id: R.Id) -> Int? { @moved.get(id) }

pub spec fn Side.move(self, id: R.Id) -> Move<R>? { @moves.get(@move_of(id) else -1) }

pub spec fn Side.target(self, id: R.Id) -> R? {
  opaque
  if @move(id) is some(move) { move.after } else { @row(id) }
}

// The states that a batch goes through.
pub spec fn Side.is_idle(self) -> Bool { @is_queuing() and @queued.is_empty() }

pub spec fn Side.is_queuing(self) -> Bool {
  @lists_all() and @moves.is_empty() and @seen.is_empty()
}

pub spec fn Side.is_staged(self) -> Bool { @is_at_rest() and @has_moves_from_rows() }

pub spec fn Side.has_left(self) -> Bool {
  @queued.is_empty() and @seen.is_empty() and @has_moves_from_rows() and every id: R.Id {
    (@place(id) is none) == (@listing(id) is none or @move_of(id) is not none)
  }
}

pub spec fn Side.is_at_rest(self) -> Bool {
  @lists_all() and @queued.is_empty() and @seen.is_empty()
}

pub fn Side.new(seed: u64) -> Side<R> {
  claim result.is_idle() and result.size() == 0

  Side {
    rows: Table.new(seed),
    index: Grid.new(seed, Run {}),
    runs: Runs.new(),
    seed,
    places: proof_only(SpecMap<R.Id, u32>()),
    moved: proof_only(SpecMap<R.Id, Int>()),
  }
}

pub fn Side.size(self) -> Size {
  claim every id: R.Id { result > 0 or @row(id) is none }

  @rows.size
}

pub fn Side.lists_nothing(self) -> Bool {
  claim every id: R.Id { not result or @place(id) is none }

  @index.is_empty()
}

pub inline fn Side.get(self, id: R.Id) -> R? {
  claim result == @row(id)

  @rows.get(id)?.row
}

pub inline fn Side.prefetch_row(self, id: R.Id) { @rows.prefetch_group(id) }

// Returns the rows that are listed under a key.
pub inline fn Side.probe(self, key: RegionalItem) -> [R.Member] {
  claim @are_members(key, result)

  @members_in(@index.find(key.item, u32(key.region)))
}

// These four are a probe in steps, each of which starts loading what the next one reads. A cell or
// a run is good until a row enters or leaves.
pub inline fn Side.prefetch_key(self, key: RegionalItem) {
  @index.prefetch_entry(key.item, u32(key.region))
}

pub inline fn Side.cell_of(self, key: RegionalItem) -> u32 {
  claim @is_cell_of(key, result)

  cell = @index.find(key.item, u32(key.region))
  @index.prefetch(cell)
  cell
}

pub inline fn Side.run_in(self, cell: u32) -> Run {
  proved require @is_cell(cell)
  claim every key: RegionalItem { not @is_cell_of(key, cell) or result == @run_of(key) }

  run = @index.value(cell)
  @runs.prefetch(run)
  run
}

// Starts loading a cell's members, for a caller that will look them up again later.
pub inline fn Side.prefetch_run(self, cell: u32) {
  proved require @is_cell(cell)

  @runs.prefetch(@index.value(cell))
}

// Reads a cell and its run at once.
pub inline fn Side.members_in(self, cell: u32) -> [R.Member] {
  proved require any key: RegionalItem { @is_cell_of(key, cell) }
  claim every key: RegionalItem {
    if @is_cell_of(key, cell) {
      @are_members(key, result) and result.size == @run_of(key).size
    }
  }

  @members(@index.value(cell))
}

pub inline fn Side.members(self, run: Run) -> [R.Member] {
  proved require any key: RegionalItem { run == @run_of(key) }
  claim every key: RegionalItem {
    if run == @run_of(key) { @are_members(key, result) and result.size == run.size }
  }

  @runs.members(run)
}

pub inline fn Side.queue(edit self, index: Int, id: R.Id, row: R?, need: Need) {
  claim every other: R.Id {
    @planned(other) == if other == id { row } else { (old self).planned(other) }
  }

  claim @first_unmet()
    == ((old self).first_unmet()
      else (if need.is_unmet((old self).planned(id) is not none) { some(index) } else { none }))

  @rows.prefetch_tags(id)
  @queued.push(Queued { index, id, row, need })
}

// Nets the queued changes, and returns the index of the first whose need isn't met.
pub fn Side.stage(edit self) -> Int? {
  proved require @is_queuing()
  claim result == (old self).first_unmet() and @is_staged()
  claim every id: R.Id { result is not none or @target(id) == (old self).planned(id) }

  @moved = proof_only(SpecMap<R.Id, Int>())
  if @queued.is_empty() { return none }
  first_bad = @net()
  recycle(edit @queued)
  recycle(edit @seen)
  first_bad
}

fn Side.net(edit self) -> Int? {
  proved require @is_queuing() and @moved.is_empty()
  claim result == @first_unmet() and @has_moves_from_rows()
  claim every id: R.Id { result is not none or @target(id) == @planned(id) }

  // A search never wraps around, since there's a spare slot for each change.
  homes = 2 << @queued.size.bit_width()
  @seen.grow_to(homes + @queued.size, -1)
  var spots: ProofOnly<List<Int>> = proof_only([])
  for done in 0..@queued.size {
    invariant @has_moves_from_rows() and finds_moves(@seen, spots, @moves, homes, @seed)
    invariant @moves.size <= done and @seen.size == homes + @queued.size
    invariant first_unmet(@rows, @queued[..done]) is none
    invariant every id: R.Id { @target(id) == planned_row(@rows, @queued[..done], id) }

    if done % group_size == 0 {
      for next in @queued[done..].first_items(group_size) { @rows.prefetch(next.id) }
    }

    change = @queued[done]
    if change.need.is_unmet(@note(change.id, change.row, homes, edit spots)) {
      proof first_unmet_stays(@rows, @queued, done + 1)
      return change.index
    }
  }

  none
}

// Makes a row the end of its move, and returns whether there was one before.
inline fn Side.note(
  edit self,
  id: R.Id,
  row: R?,
  homes: Size,
  edit spots: ProofOnly<List<Int>>,
) -> Bool {
  proved require homes + @moves.size < @seen.size
  proved require @has_moves_from_rows() and finds_moves(@seen, spots, @moves, homes, @seed)
  claim @has_moves_from_rows() and finds_moves(@seen, spots, @moves, homes, @seed)
  claim @moves.size <= old @moves.size + 1 and @seen.size == old @seen.size
  claim result == ((old self).target(id) is not none)
  claim every other: R.Id {
    @target(other) == if other == id { row } else { (old self).target(other) }
  }

  var at = home_of(id, homes, @seed)
  while @seen[at] >= 0 and @moves[@seen[at]].id != id {
    invariant 0 <= home(id, homes, @seed) <= at <= homes + @moves.size
    invariant every passed in home(id, homes, @seed)..at {
      passed < @seen.size and 0 <= @seen[passed] < @moves.size and @moves[@seen[passed]].id != id
    }

    decreases @seen.size - at

    at += 1
  }

  if @seen[at] >= 0 {
    return replace(edit @moves[@seen[at]].after, row) is not none
  }

  prove not @moved.has(id)
  before = @get(id)
  @seen[at] = @moves.size
  spots = proof_only(spots + [at])
  @moved = proof_only(@moved.with_entry(id, @moves.size))
  @moves.push(Move { id, before, after: row })
  before is not none
}

inline fn home_of<I: Hashed>(id: I, homes: Size, seed: u64) -> Int {
  Int(id.hash(seed) >> 8) & (homes - 1)
}

// Writes the rows whose listing stays as it was, which leaves the others in `moves`.
pub fn Side.settle(edit self) {
  proved require @is_staged()
  claim @is_staged()
  claim every id: R.Id {
    @target(id) == (old self).target(id) and @listing(id) == (old self).listing(id)
  }

  claim @has_cells() and every move in @moves { move.from() != move.to() }

  var kept = 0
  @cells.clear()
  for at in 0..@moves.size {
    invariant 0 <= kept <= at and @moves.size == old @moves.size
    invariant @has_moves_outside(kept, at) and @has_cells()
    invariant every move in @moves[..kept] { move.from() != move.to() }
    invariant every id: R.Id { @target(id) == (old self).target(id) }
    invariant every id: R.Id { @listing(id) == (old self).listing(id) }

    move = @moves[at]
    from = move.from()
    to = move.to()
    if from == to {
      @write(move.id, move.after)
      @moved = proof_only(@moved.without(move.id))
    } else {
      if from is some(listing) { @cells.push(@cell_of(listing.key)) }
      if to is some(listing) { @cells.push(@cell_of(listing.key)) }
      @moves[kept] = move
      @moved = proof_only(@moved.with_entry(move.id, kept))
      kept += 1
    }
  }

  was_large = @moves.size > max_kept
  @moves.truncate(kept)
  if was_large { @moves.shrink_to_fit() }
}

// Starts loading the runs that the moves will change.
pub fn Side.prefetch_runs(self) {
  proved require @has_cells()

  for cell in @cells { @prefetch_run(cell) }
}

// Takes the moved rows out of the index, so that probes see only those that stay put.
pub fn Side.leave(edit self) {
  proved require @is_staged()
  claim @has_left() and every id: R.Id { @row(id) == (old self).row(id) }

  for at in 0..@moves.size {
    invariant every id: R.Id { @row(id) == (old self).row(id) }
    invariant every id: R.Id {
      (@place(id) is none) == (@listing(id) is none or (@moved.get(id) is some(done) and done < at))
    }

    if @moves[at].from() is some(listing) { @unlist(@moves[at].id, listing) }
  }
}

// Writes the moved rows, and lists them again.
pub fn Side.enter(edit self) {
  proved require @has_left()
  claim @is_at_rest() and every id: R.Id { @row(id) == (old self).target(id) }

  for at in 0..@moves.size {
    invariant every id: R.Id {
      if @moved.get(id) is some(waiting) and waiting >= at {
        @place(id) is none
      } else {
        @row(id) == (old self).target(id) and (@place(id) is none) == (@listing(id) is none)
      }
    }

    move = @moves[at]
    @arrive(move)
  }
}

// Carries out a batch of one, whose `before` is the row that's stored.
pub inline fn Side.move_now(edit self, move: Move<R>) {
  proved require @is_idle() and move.before == @row(move.id)
  claim @is_idle()
  claim every id: R.Id {
    @row(id) == if id == move.id { move.after } else { (old self).row(id) }
  }

  if move.from() is some(listing) { @unlist(move.id, listing) }
  @arrive(move)
}

// Ends a batch, whether it was carried out or refused.
pub inline fn Side.finish(edit self) {
  claim if (old self).is_at_rest() { @is_idle() }

  recycle(edit @moves)
  recycle(edit @cells)
}

// Writes a row that's out of the index, and lists it if it has a listing.
inline fn Side.arrive(edit self, move: Move<R>) {
  proved require @place(move.id) is none
  claim (@place(move.id) is none) == (@listing(move.id) is none)
  claim every id: R.Id {
    @row(id) == if id == move.id { move.after } else { (old self).row(id) }
  }

  claim every id: R.Id { id == move.id or @place(id) == (old self).place(id) }

  if move.after is some(row) and row.listing(move.id) is some(listing) {
    @list(move.id, row, listing)
  } else {
    @write(move.id, move.after)
  }
}

// Stores or removes a row, and leaves the index alone.
inline fn Side.write(edit self, id: R.Id, after: R?) {
  proved require @place(id) is none or listing_of(after, id) == @listing(id)
  claim every other: R.Id {
    @row(other) == if other == id { after } else { (old self).row(other) }
  }

  row = after else {
    _ = @rows.remove(id)
    return
  }

  is_listed = row.listing(id) is not none
  position = if is_listed and @rows.get(id) is some(stored) { stored.position } else { 0 }
  @rows.put(id, Stored { row, position })
}

fn Side.stored(self, id: R.Id) -> Stored<R> {
  proved require @row(id) is not none
  claim @rows.entry(id) == result

  @rows.get(id) else never
}

// Stores a row, and adds its member to its key's run.
fn Side.list(edit self, id: R.Id, row: R, listing: Listing<R.Member>) {
  proved require @place(id) is none and listing_of(row, id) == listing
  claim @place(id) is not none
  claim every other: R.Id {
    @row(other) == if other == id { some(row) } else { (old self).row(other) }
  }

  claim every other: R.Id { other == id or @place(other) == (old self).place(other) }

  position = push_member(edit @index, edit @runs, listing)
  @rows.put(id, Stored { row, position })
  @places = proof_only(@places.with_entry(id, position))
}

fn Side.unlist(edit self, id: R.Id, listing: Listing<R.Member>) {
  proved require @place(id) is not none and @listing(id) == listing
  claim every other: R.Id { @row(other) == (old self).row(other) }
  claim every other: R.Id {
    (@place(other) is none) == (other == id or (old self).place(other) is none)
  }

  key = listing.key
  cell = @index.find(key.item, u32(key.region))
  members = @members_in(cell)
  position = @position_among(members, id, listing)
  filler = R.id_of(key, members[members.size - 1])
  prove run_of(@index, key).size == members.size and @places.get(filler) == members.size - 1
  if members.size > max_short { @rows.put(filler, Stored { ..@stored(filler), position }) }
  remove_member(edit @index, edit @runs, key, cell, position)
  @places = proof_only(@places.with_entry(filler, position).without(id))
  proof row_was_unlisted(old self, @rows, @index, @runs, id, filler, key, position)
}

inline fn Side.position_among(
  self,
  members: [R.Member],
  id: R.Id,
  listing: Listing<R.Member>,
) -> u32 {
  proved require @place(id) is not none and @listing(id) == listing
  proved require @are_members(listing.key, members)
  claim @place(id) == result

  position = if members.size > max_short { @stored(id).position } else { 0 }
  if position >= max_short { position } else { u32(members.find(listing.member) else never) }
}

// Returns the member's position in its run.
inline fn push_member<M: Plain>(
  edit index: Grid<Run>,
  edit runs: Runs<M>,
  listing: Listing<M>,
) -> u32 {
  proved require hold_runs(index, runs)
  claim hold_runs(index, runs) and result == run_of(old index, listing.key).size
  claim every key: RegionalItem {
    every at: Int {
      identical(
        member_at(index, runs, key, at),
        if key == listing.key and at == result {
          some(listing.member)
        } else {
          member_at(old index, old runs, key, at)
        },
      )
    }
  }

  Listing { key, member } = listing
  cell = index.find_or_add(key.item, u32(key.region))
  var run = index.value(cell)
  prove run == run_of(old index, key)
  runs.push(edit run, member)
  index.set(cell, proof_only((key.item, u32(key.region))), run)
  prove every other: RegionalItem {
    run_of(index, other) == if other == key { run } else { run_of(old index, other) }
  }

  run.size - 1
}

// The run's last member fills the gap.
inline fn remove_member<M: Plain>(
  edit index: Grid<Run>,
  edit runs: Runs<M>,
  key: RegionalItem,
  cell: u32,
  position: u32,
) {
  proved require hold_runs(index, runs) and cell == index.position(key.item, u32(key.region))
  proved require position < run_of(index, key).size
  claim hold_runs(index, runs)
  claim is_without(index, runs, old index, old runs, key, position)

  var run = index.value(cell)
  prove run == run_of(old index, key)
  runs.swap_remove(edit run, position)
  index.set(cell, proof_only((key.item, u32(key.region))), run)
  if run.size == 0 { index.tidy(key.item, u32(key.region)) }
  prove every other: RegionalItem {
    run_of(index, other) == if other == key { run } else { run_of(old index, other) }
  }
}
