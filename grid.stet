// A hash table from an item and a place, such as a region, to a cell.
//
// A lookup that waited for memory once for its entry, and again for its cell, would take twice as
// long. So one entry serves a style in neighboring sizes and places, which keeps the entries few
// enough to stay in the cache. It says where each size has its cells, side by side in order of
// place.
import ./flat_table { Hash, Hashed, Table }
import ./pool { Pool }
import ./rows { Item, hash_item_at }

// With this many, an entry fills one cache line.
const sizes_per_entry = 10

const places_per_room = 12

// The position of a cell that has no room.
pub const nowhere = u32.max_value()

// `sizes` holds the style, and the number of a range of sizes. `places` numbers a range too.
data Range { sizes: Item, places: u32 }

Range is Hashed {
  inline fn hash(self, seed: u64) -> Hash { hash_item_at(@sizes, @places, seed) }
}

// The room of each size starts at a position. It's a single cell until a second place needs one, so
// that a rare item costs little, and `only` says which place that's for.
data Rooms {
  starts: [u32; sizes_per_entry] = [nowhere; sizes_per_entry],
  only: [u8; sizes_per_entry] = [no_place; sizes_per_entry],
}

const every_place: u8 = 254
const no_place: u8 = 255

// Every cell of a vacant room is blank.
pub type Grid<V: Equal + Plain> {
  entries: Table<Range, Rooms>,
  cells: Pool<V>,
  blank: V,
  vacant_singles: List<u32> = [],
  vacant_rooms: List<u32> = [],
  // How many times a cell has moved, because its room was widened.
  pub readonly widenings: Int = 0,
}

pub fn Grid.new(seed: u64, blank: V) -> Grid<V> {
  Grid { entries: Table.new(seed), cells: Pool.new(), blank }
}

pub inline fn Grid.is_empty(self) -> Bool { @entries.size == 0 }

// Returns the position of a cell, which may be blank, or else `nowhere`.
pub inline fn Grid.find(self, item: Item, place: u32) -> u32 {
  (@entries.get(range_of(item, place)) else return nowhere).position(item, place)
}

// Finds the cells of some things in turn, and starts loading them. It stops at the first that has
// none, and returns how many it found. Neighbors often share an entry, as when stock is loaded.
pub inline fn Grid.find_each<V: Equal + Plain, T>(
  self,
  edit things: [T],
  key_of: fn(T) -> (Item, u32),
  found: fn(edit T, u32),
) -> Int {
  var at = 0
  while at < things.size {
    (first_item, first_place) = key_of(things[at])
    range = range_of(first_item, first_place)
    rooms = @entries.get(range) else return at
    loop {
      (item, place) = key_of(things[at])
      position = rooms.position(item, place)
      if position == nowhere { return at }
      @prefetch(position)
      found(edit things[at], position)
      at += 1
      if at == things.size { return at }
      (next_item, next_place) = key_of(things[at])
      if range_of(next_item, next_place) != range { break }
    }
  }

  at
}

inline fn Rooms.position(self, item: Item, place: u32) -> u32 {
  size = item.size % sizes_per_entry
  offset = place % places_per_room
  if @only[size] == every_place { return @starts[size] + offset }
  if @only[size] == offset { @starts[size] } else { nowhere }
}

// Starts loading the entry that `find` will read.
pub inline fn Grid.prefetch_entry(self, item: Item, place: u32) {
  @entries.prefetch(range_of(item, place))
}

pub inline fn Grid.at(self, position: u32) -> edit V { @cells.at(position) }

// These two also take `nowhere`.
pub inline fn Grid.value(self, position: u32) -> V {
  if position == nowhere { @blank } else { @cells.at(position) }
}

pub inline fn Grid.prefetch(self, position: u32) { @cells.prefetch(position) }

// Returns the position of a cell, and adds a blank one if it has none.
pub inline fn Grid.find_or_add(edit self, item: Item, place: u32) -> u32 {
  position = @find(item, place)
  if position == nowhere { @add(item, place) } else { position }
}

fn Grid.add(edit self, item: Item, place: u32) -> u32 {
  range = range_of(item, place)
  size = item.size % sizes_per_entry
  offset = place % places_per_room
  var rooms = copy @entries.get(range) else Rooms {}
  if rooms.only[size] == no_place {
    rooms.starts[size] = @vacant_singles.pop() else @cells.extend(1, @blank)
    rooms.only[size] = u8(offset)
    @entries.put(range, rooms)
    return rooms.starts[size]
  }

  single = rooms.starts[size]
  start = @vacant_rooms.pop() else @cells.extend(places_per_room, @blank)
  value = replace(edit @cells.at(single), @blank)
  @cells.at(start + rooms.only[size]) = value
  @vacant_singles.push(single)
  @widenings += 1
  rooms.starts[size] = start
  rooms.only[size] = every_place
  @entries.put(range, rooms)
  start + offset
}

// Gives up a cell's room if all of that is blank.
pub fn Grid.tidy(edit self, item: Item, place: u32) {
  range = range_of(item, place)
  size = item.size % sizes_per_entry
  var rooms = copy @entries.get(range) else return
  if rooms.only[size] == no_place { return }
  start = rooms.starts[size]
  is_wide = rooms.only[size] == every_place
  for position in start..start + (if is_wide { places_per_room } else { 1 }) {
    if @cells.at(position) != @blank { return }
  }

  if is_wide { @vacant_rooms.push(start) } else { @vacant_singles.push(start) }
  rooms.only[size] = no_place
  if rooms.only.all(only => only == no_place) {
    _ = @entries.remove(range)
  } else {
    @entries.put(range, rooms)
  }
}

inline fn range_of(item: Item, place: u32) -> Range {
  sizes = Item { style: item.style, size: item.size / sizes_per_entry }
  Range { sizes, places: place / places_per_room }
}
