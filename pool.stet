// Values that are named by their position. They're kept in chunks, since one list that doubled
// would make an unlucky addition copy all of them.

const chunk_bits = 12
const chunk_size = 1 << chunk_bits

pub type Pool<T: Owned> { chunks: List<List<T>>, released: List<u32> }

pub fn Pool.new() -> Pool<T> { Pool { chunks: [], released: [] } }

// How many values it has room for, counting those that were released.
pub fn Pool.size(self) -> Int {
  last = @chunks.last() else return 0
  (@chunks.size - 1) * chunk_size + last.size
}

pub inline fn Pool.at(self, position: u32) -> edit T {
  @chunks[position >> chunk_bits][position & (chunk_size - 1)]
}

// The values have to be in one chunk, as they are if they lie within an aligned power of two.
pub inline fn Pool.slice(self, position: u32, size: Int) -> edit [T] {
  start = Int(position & (chunk_size - 1))
  @chunks[position >> chunk_bits][start..start + size]
}

pub inline fn Pool.prefetch(self, position: u32) {
  chunk = @chunks.get(position >> chunk_bits) else return
  chunk.prefetch(position & (chunk_size - 1))
}

// Stores a value, in a released position if there is one, and returns where it is.
pub fn Pool.add(edit self, take value: T) -> u32 {
  position = @released.pop() else return @push(value)
  @at(position) = value
  position
}

fn Pool.push(edit self, take value: T) -> u32 {
  position = u32(@size())
  if position % chunk_size == 0 {
    var chunk = List<T>()

    // The first chunk grows as it fills, so that a small pool stays small.
    if position > 0 { chunk.reserve_exact(chunk_size) }
    @chunks.push(chunk)
  }

  @chunks[position >> chunk_bits].push(value)
  position
}

// Stores copies of a value in new positions, one after another, and returns the first.
pub fn Pool.extend<T: Owned + Copy>(edit self, count: Int, value: T) -> u32 {
  first = u32(@size())
  for _ in 0..count { _ = @push(value) }
  first
}

// Lets a later value have this position.
pub fn Pool.release(edit self, position: u32) { @released.push(position) }
