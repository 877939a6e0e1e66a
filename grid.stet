// A hash table from an item and a place, such as a region, to a cell.
//
// A lookup that waited for memory once for its entry, and again for its cell, would take twice as
// long. So one entry serves a style in neighboring sizes and places, which keeps the entries few
// enough to stay in the cache. It says where each size has its cells, side by side in order of
// place.
part proofs/grid

import ./flat_table { Hash, Hashed, Table }
import ./pool { Pool, Vacancies }
import ./rows { Item, hash_item_at }

// With this many, an entry fills one cache line.
const sizes_per_entry = 10

const places_per_room = 12

// The position of a cell that has no room.
pub const nowhere = pool.nowhere

// `sizes` holds the style, and the number of a range of sizes. `places` numbers a range too.
data Range { sizes: Item, places: u32 }

Range is Hashed {
  inline fn hash(self, seed: u64) -> Hash { hash_item_at(@sizes, @places, seed) }
}

// The room of each size starts at a position. It's a single cell until a second place needs one, so
// that a rare item costs little, and `only` says which place that's for.
data Rooms {
  starts: [u32; sizes_per_entry] = [nowhere; sizes_per_entry],
  only: [u8; sizes_per_entry] = [no_place; sizes_per_entry],
}

const every_place: u8 = 254
const no_place: u8 = 255

// One size's part of an entry.
data Room { start: u32, only: u8 }

const no_room = Room { start: nowhere, only: no_place }

inline fn Rooms.room(self, size: u32) -> Room {
  require size < sizes_per_entry

  Room { start: @starts[size], only: @only[size] }
}

// Every cell of a vacant room is blank.
pub type Grid<V: Equal + Plain> {
  entries: Table<Range, Rooms>,
  cells: Pool<V>,
  pub readonly blank: V,
  vacant_singles: Vacancies = Vacancies.new(),
  vacant_rooms: Vacancies = Vacancies.new(),
  // How many times a cell has moved, because its room was widened.
  pub readonly widenings: Int = 0,
  // Whose room starts at each position.
  owners: ProofOnly<SpecMap<u32, (Range, u32)>>,
}
  claim owns_its_rooms(@entries, @cells, @owners)
  claim are_vacant(@vacant_singles, 1, @cells, @owners, @blank)
  claim are_vacant(@vacant_rooms, places_per_room, @cells, @owners, @blank)

// Where the cell for an item and a place is, or `nowhere`.
pub spec fn Grid.position(self, item: Item, place: u32) -> Int {
  opaque

  claim 0 <= result and @is_position(result)

  room = room_of(@entries, range_of(item, place), item.size % sizes_per_entry)
  if room.offset(place) is some(offset) { room.start + offset } else { nowhere }
}

pub spec fn Grid.is_position(self, position: Int) -> Bool {
  position == nowhere or position < @cells.size
}

// What the plain map that a grid stands for has. That's a blank if there's no cell.
pub spec fn Grid.cell(self, item: Item, place: u32) -> V {
  opaque

  claim if @position(item, place) == nowhere { identical(result, @blank) }

  room = room_of(@entries, range_of(item, place), item.size % sizes_per_entry)
  @cells.item(room.start, room.offset(place) else -1) else @blank
}

pub spec fn Grid.has_cells_of(self, was: Grid<V>) -> Bool {
  identical(@blank, was.blank) and every item: Item {
    every place: u32 { identical(@cell(item, place), was.cell(item, place)) }
  }
}

// Whether a grid is another with just one cell changed, and none moved.
pub spec fn Grid.is_update_of(self, was: Grid<V>, key: (Item, u32), value: V) -> Bool {
  identical(@blank, was.blank)
    and (every item: Item {
      every place: u32 { @position(item, place) == was.position(item, place) }
    })
    and every item: Item {
      every place: u32 {
        identical(
          @cell(item, place),
          if (item, place) == key { value } else { was.cell(item, place) },
        )
      }
    }
}

// Whether a grid has all of another's cells, in the same positions unless it counted a widening.
pub spec fn Grid.extends(self, was: Grid<V>) -> Bool {
  @has_cells_of(was) and @widenings >= was.widenings and every item: Item {
    every place: u32 {
      if was.position(item, place) != nowhere {
        @position(item, place) != nowhere
          and (@widenings > was.widenings or @position(item, place) == was.position(item, place))
      }
    }
  }
}

pub fn Grid.new(seed: u64, blank: V) -> Grid<V> {
  claim identical(result.blank, blank)
  claim every item: Item {
    every place: u32 { result.position(item, place) == nowhere }
  }

  Grid {
    entries: Table.new(seed),
    cells: Pool.new(),
    blank,
    owners: proof_only(SpecMap<u32, (Range, u32)>()),
  }
}

pub inline fn Grid.is_empty(self) -> Bool {
  claim every item: Item {
    every place: u32 { not result or @position(item, place) == nowhere }
  }

  @entries.size == 0
}

// Returns the position of a cell, which may be blank, or else `nowhere`.
pub inline fn Grid.find(self, item: Item, place: u32) -> u32 {
  claim result == @position(item, place)

  (@entries.get(range_of(item, place)) else return nowhere).position(item, place)
}

// Finds the cells of some things in turn, and starts loading them. It stops at the first that has
// none, and returns how far it got. Neighbors often share an entry, as when stock is loaded.
pub inline fn Grid.find_each<V: Equal + Plain, T: Plain>(
  self,
  edit things: [T],
  from: Size,
  key_of: fn(T) -> (Item, u32),
  placed: fn(T, u32) -> T,
) -> Size {
  require from <= things.size
  claim from <= result <= things.size and things.size == old things.size
  claim every at, thing in old things {
    (item, place) = key_of(thing)
    if from <= at < result {
      0 <= @position(item, place) < nowhere
        and identical(things[at], placed(thing, u32(@position(item, place))))
    } else {
      identical(things[at], thing) and (at != result or @position(item, place) == nowhere)
    }
  }

  var at = from
  while at < things.size {
    invariant every done, thing in old things {
      (item, place) = key_of(thing)
      if from <= done < at {
        0 <= @position(item, place) < nowhere
          and identical(things[done], placed(thing, u32(@position(item, place))))
      } else {
        identical(things[done], thing)
      }
    }

    (first_item, first_place) = key_of(things[at])
    range = range_of(first_item, first_place)
    rooms = @entries.get(range) else return at
    loop {
      invariant from <= at < things.size
      invariant range_of(key_of(things[at]).0, key_of(things[at]).1) == range
      invariant every done, thing in old things {
        (item, place) = key_of(thing)
        if from <= done < at {
          0 <= @position(item, place) < nowhere
            and identical(things[done], placed(thing, u32(@position(item, place))))
        } else {
          identical(things[done], thing)
        }
      }

      (item, place) = key_of(things[at])
      position = rooms.position(item, place)
      if position == nowhere { return at }
      @prefetch(position)
      things[at] = placed(things[at], position)
      at += 1
      if at == things.size { return at }
      (next_item, next_place) = key_of(things[at])
      if range_of(next_item, next_place) != range { break }
    }
  }

  at
}

inline fn Rooms.position(self, item: Item, place: u32) -> u32 {
  proved require @room(item.size % sizes_per_entry) is Room { start, only }
    and (only != every_place or start <= nowhere - places_per_room)

  size = item.size % sizes_per_entry
  offset = place % places_per_room
  if @only[size] == every_place { return @starts[size] + offset }
  if @only[size] == offset { @starts[size] } else { nowhere }
}

// Starts loading the entry that `find` will read.
pub inline fn Grid.prefetch_entry(self, item: Item, place: u32) {
  @entries.prefetch(range_of(item, place))
}

// Changes the cell for a key, whose position has been found.
pub inline fn Grid.set(edit self, position: u32, key: ProofOnly<(Item, u32)>, value: V) {
  proved require position == @position(key.0, key.1) and position != nowhere
  claim @is_update_of(old self, key, value)

  spec room = room_of(@entries, range_of(key.0, key.1), key.0.size % sizes_per_entry)
  _ = @cells.replace(position, value, proof_only(room.start))
}

pub inline fn Grid.at(self, position: u32) -> read V {
  proved require position != nowhere and @is_position(position)
  claim every item: Item {
    every place: u32 {
      if position == @position(item, place) and position != nowhere {
        identical(result, @cell(item, place))
      }
    }
  }

  @cells.get(position)
}

// These two also take `nowhere`.
pub inline fn Grid.value(self, position: u32) -> V {
  proved require @is_position(position)
  claim every item: Item {
    every place: u32 {
      position != @position(item, place) or identical(result, @cell(item, place))
    }
  }

  if position == nowhere { @blank } else { @at(position) }
}

pub inline fn Grid.prefetch(self, position: u32) { @cells.prefetch(position) }

// Returns the position of a cell, and adds a blank one if it has none.
pub inline fn Grid.find_or_add(edit self, item: Item, place: u32) -> u32 {
  claim result == @position(item, place) and result != nowhere and @extends(old self)

  position = @find(item, place)
  if position == nowhere { @add(item, place) } else { position }
}

fn Grid.add(edit self, item: Item, place: u32) -> u32 {
  proved require @position(item, place) == nowhere
  claim result == @position(item, place) and result != nowhere and @extends(old self)

  range = range_of(item, place)
  size = item.size % sizes_per_entry
  offset = place % places_per_room
  room = if @entries.get(range) is some(rooms) { rooms.room(size) } else { no_room }
  if room.only == no_place {
    @open(range, size, u8(offset))
  } else {
    @widen(range, size, room) + offset
  }
}

// Gives a size its first cell.
fn Grid.open(edit self, range: Range, size: u32, only: u8) -> u32 {
  require size < sizes_per_entry and only < places_per_room
  proved require room_of(@entries, range, size).only == no_place
  claim @has_rooms_of(old self, range, size, Room { start: result, only })
  claim identical(@cells.item(result, 0), some(@blank)) and @widenings == old @widenings

  start = @vacant_singles.pop() else @cells.add_room(1, @blank)
  set_room(edit @entries, range, size, Room { start, only })
  @owners = proof_only(@owners.with_entry(start, (range, size)))
  start
}

// Moves a size's single cell to a room for every place.
fn Grid.widen(edit self, range: Range, size: u32, single: Room) -> u32 {
  require size < sizes_per_entry
  proved require room_of(@entries, range, size) == single and single.only < places_per_room
  claim @has_rooms_of(old self, range, size, Room { start: result, only: every_place })
  claim @widenings == old @widenings + 1
  claim every at in 0..places_per_room {
    was = if at == single.only { (old @cells).item(single.start, 0) } else { some(@blank) }
    identical(@cells.item(result, at), was)
  }

  start = @vacant_rooms.pop() else @cells.add_room(places_per_room, @blank)
  value = @cells.replace(single.start, @blank, proof_only(single.start))
  _ = @cells.replace(start + single.only, value, proof_only(start))
  @vacant_singles.push(single.start)
  @widenings += 1
  set_room(edit @entries, range, size, Room { start, only: every_place })
  @owners = proof_only(@owners.without(single.start).with_entry(start, (range, size)))
  start
}

// Gives up a cell's room if all of that is blank.
pub fn Grid.tidy(edit self, item: Item, place: u32) {
  claim @has_cells_of(old self)

  range = range_of(item, place)
  size = item.size % sizes_per_entry
  room = (@entries.get(range) else return).room(size)
  if room.only == no_place { return }
  for offset in 0..u32(if room.only == every_place { places_per_room } else { 1 }) {
    invariant every at in 0..offset { @cells.item(room.start, at) == @blank }

    if @cells.get(room.start + offset) != @blank { return }
  }

  @close(range, size, room)
}

fn Grid.close(edit self, range: Range, size: u32, room: Room) {
  require size < sizes_per_entry
  proved require room_of(@entries, range, size) == room and room.only != no_place
  proved require every at in 0..room.width() {
    identical(@cells.item(room.start, at), some(@blank))
  }

  claim @has_rooms_of(old self, range, size, no_room)

  if room.only == every_place {
    @vacant_rooms.push(room.start)
  } else {
    @vacant_singles.push(room.start)
  }

  set_room(edit @entries, range, size, no_room)
  @owners = proof_only(@owners.without(room.start))
}

// An entry is only kept while it has a room.
fn set_room(edit entries: Table<Range, Rooms>, range: Range, size: u32, room: Room) {
  require size < sizes_per_entry
  proved require room.only != no_place or room == no_room
  claim every other: Range {
    every at: u32 {
      room_of(entries, other, at)
        == if other == range and at == size { room } else { room_of(old entries, other, at) }
    }
  }

  var rooms = copy entries.get(range) else Rooms {}
  rooms.starts[size] = room.start
  rooms.only[size] = room.only
  if rooms.only.all(only => only == no_place) {
    _ = entries.remove(range)
  } else {
    entries.put(range, rooms)
  }
}

inline fn range_of(item: Item, place: u32) -> Range {
  sizes = Item { style: item.style, size: item.size / sizes_per_entry }
  Range { sizes, places: place / places_per_room }
}
