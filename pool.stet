// Values that are named by their position. They're kept in chunks, since one list that doubled
// would make an unlucky addition copy all of them.
//
// A pool is divided into rooms, each of some positions side by side. A room is named by its first
// position, and is never moved or resized.
import ./limits { outgrown }

const chunk_bits = 12
const chunk_size = 1 << chunk_bits

// No value has this position.
pub const nowhere = u32.max_value()

pub type Pool<T: Owned> {
  chunks: List<List<T>>,
  pub readonly size: u32,
  widths: ProofOnly<SpecMap<u32, Int>>,
}
  claim @chunks.size == (@size + chunk_size - 1) / chunk_size
  claim every number, chunk in @chunks {
    chunk.size == min(chunk_size, @size - number * chunk_size)
  }
  claim are_apart(@widths, @size)

spec fn are_apart(widths: SpecMap<u32, Int>, size: u32) -> Bool {
  opaque
  every room: u32 {
    if widths.get(room) is some(width) {
      width > 0
        and room + width <= size
        and every other: u32 { not (widths.has(other) and room < other < room + width) }
    }
  }
}

// How many positions a room has, or 0 if none starts here.
pub spec fn Pool.width(self, room: u32) -> Int {
  opaque

  claim result >= 0 and (result == 0 or room + result <= @size)

  @widths.get(room) else 0
}

pub spec fn Pool.value(self, position: Int) -> T? {
  opaque
  if position < 0 { return none }
  (try @chunks.get(position / chunk_size)).get(position % chunk_size)
}

// What a room has at an offset, or none if it isn't that wide.
pub spec fn Pool.item(self, room: u32, offset: Int) -> T? {
  opaque

  claim (result is not none) == (0 <= offset < @width(room))

  if 0 <= offset < @width(room) { @value(room + offset) } else { none }
}

// Whether a pool is another with just one item changed.
pub spec fn Pool.is_update_of(self, was: Pool<T>, room: u32, offset: Int, value: T) -> Bool {
  @size == was.size
    and (every other: u32 { @width(other) == was.width(other) })
    and every other: u32 {
      every at: Int {
        is_changed = other == room and at == offset
        identical(@item(other, at), if is_changed { some(value) } else { was.item(other, at) })
      }
    }
}

// Whether a pool has all of another's rooms, as they were.
pub spec fn Pool.keeps(self, was: Pool<T>) -> Bool {
  (every room: u32 { was.width(room) == 0 or @width(room) == was.width(room) })
    and every room: u32 {
      every at: Int {
        was.width(room) == 0 or identical(@item(room, at), was.item(room, at))
      }
    }
}

pub fn Pool.new() -> Pool<T> {
  claim result.size == 0

  Pool { chunks: [], size: 0, widths: proof_only(SpecMap<u32, Int>()) }
}

pub inline fn Pool.get(self, position: u32) -> read T {
  proved require position < @size
  claim every room: u32 {
    if room <= position < room + @width(room) {
      identical(@item(room, position - room), some(result))
    }
  }

  @chunks[position >> chunk_bits][position & (chunk_size - 1)]
}

// Returns the value that was there.
pub inline fn Pool.replace(edit self, position: u32, take value: T, room: ProofOnly<u32>) -> T {
  proved require room <= position < room + @width(room)
  claim identical((old self).item(room, position - room), some(result))
  claim @is_update_of(old self, room, position - room, value)

  replace(edit @chunks[position >> chunk_bits][position & (chunk_size - 1)], value)
}

// Whether a room lies in one chunk, as it does if it's within an aligned power of two.
pub spec fn is_whole(room: u32, width: Int) -> Bool { room % chunk_size + width <= chunk_size }

// Returns the start of a room.
pub inline fn Pool.slice(self, room: u32, size: Size) -> [T] {
  proved require 0 < size <= @width(room) and is_whole(room, @width(room))
  claim result.size == size
  claim every at in 0..size { identical(@item(room, at), some(result[at])) }

  start = Int(room & (chunk_size - 1))
  @chunks[room >> chunk_bits][start..start + size]
}

pub inline fn Pool.prefetch(self, position: u32) {
  chunk = @chunks.get(position >> chunk_bits) else return
  chunk.prefetch(position & (chunk_size - 1))
}

// Adds a room that's filled with copies of a value.
pub fn Pool.add_room<T: Owned + Copy>(edit self, width: u8, value: T) -> u32 {
  require width > 0
  claim result == old @size and @size == result + width
  claim every other: u32 { other == result or @width(other) == (old self).width(other) }
  claim (old self).width(result) == 0 and @width(result) == width and @keeps(old self)
  claim every at in 0..width { identical(@item(result, at), some(value)) }

  room = @size
  if room > nowhere - width { outgrown() }
  for done in 0..width {
    invariant @size == room + done and identical(@widths, old @widths)
    invariant every position in 0..@size {
      identical(@value(position), if position < room { (old self).value(position) } else { value })
    }

    @push(value)
  }

  @widths = proof_only(@widths.with_entry(room, width))
  room
}

fn Pool.push(edit self, take value: T) {
  proved require @size < nowhere
  claim @size == old @size + 1 and identical(@widths, old @widths)
  claim identical(@value(old @size), some(value))
  claim every position in 0..old @size { identical(@value(position), (old self).value(position)) }

  if @size % chunk_size == 0 {
    var chunk = List<T>()

    // The first chunk grows as it fills, so that a small pool stays small.
    if @size > 0 { chunk.reserve_exact(chunk_size) }
    @chunks.push(chunk)
  }

  @chunks[@size >> chunk_bits].push(value)
  @size += 1
}

// Rooms that can be used again. They're kept in chunks too, since there can be as many of them as
// the pool has rooms.
pub type Vacancies { latest: List<u32> = [], full: List<List<u32>> = [] }
  claim every room: u32 { count_of(@latest, @full, room) <= 1 }

spec fn count_of(latest: [u32], full: [List<u32>], room: u32) -> Int {
  latest.count_of(room) + full.sum(chunk => chunk.count_of(room))
}

pub spec fn Vacancies.has(self, room: u32) -> Bool {
  opaque
  count_of(@latest, @full, room) > 0
}

pub fn Vacancies.new() -> Vacancies {
  claim every room: u32 { not result.has(room) }

  Vacancies {}
}

pub inline fn Vacancies.push(edit self, room: u32) {
  proved require not @has(room)
  claim every other: u32 { @has(other) == (other == room or (old self).has(other)) }

  if @latest.size == chunk_size { @full.push(@latest.take()) }
  @latest.push(room)
}

pub inline fn Vacancies.pop(edit self) -> u32? {
  claim if result is some(room) { (old self).has(room) }
  claim every other: u32 { @has(other) == (result != other and (old self).has(other)) }

  if @latest.is_empty() { @latest = try @full.pop() }
  @latest.pop()
}
