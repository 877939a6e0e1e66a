// A hash table from an item and a place, such as a region, to a small value.
//
// An item's values at neighboring places share an entry. So a popular item takes a line or two of
// the cache for the whole chain, and not one for each place.
import ./flat_table { Hash, Hashed, Table }
import ./rows { Item, hash_item_at }

// With values of four bytes, an entry then fills one cache line.
const band_width = 13

// An item at `band_width` places in a row.
data Band { item: Item, number: u32 }

Band is Hashed {
  inline fn hash(self, seed: u64) -> Hash { hash_item_at(@item, @number, seed) }
}

// A cell that was never set is blank, and a band of blank cells isn't stored.
pub type Grid<V: Equal + Plain> { bands: Table<Band, [V; band_width]>, blank: V }

pub fn Grid.new(seed: u64, blank: V) -> Grid<V> { Grid { bands: Table.new(seed), blank } }

pub fn Grid.is_empty(self) -> Bool { @bands.size == 0 }

pub inline fn Grid.get(self, item: Item, place: u32) -> V {
  cells = @bands.get(band_of(item, place)) else return @blank
  cells[place % band_width]
}

// Lets `change` edit a cell.
pub inline fn Grid.update(edit self, item: Item, place: u32, change: fn(edit V)) {
  band = band_of(item, place)
  edit cells = @bands.get(band) else {
    var fresh = [@blank; band_width]
    change(edit fresh[place % band_width])
    if fresh[place % band_width] != @blank { @bands.insert(band, fresh) }
    return
  }

  change(edit cells[place % band_width])
  if cells[place % band_width] == @blank and cells.all(cell => cell == @blank) {
    _ = @bands.remove(band)
  }
}

inline fn band_of(item: Item, place: u32) -> Band { Band { item, number: place / band_width } }
