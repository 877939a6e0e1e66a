// Many lists, most of them short, which share their storage. A list's members are side by side, and
// its handle says how many there are, so a reader knows that without waiting for memory.
import ./limits { outgrown }
import ./pool { Pool, Vacancies, is_whole }

const room_classes = 7
pub const max_short = 1 << (room_classes - 1)

// A handle on a list. `at` is its room in `short` or in `long`, as its size decides.
pub data Run { at: u32 = 0, size: u32 = 0 }

type ShortSize = u32 where 1 <= it <= max_short

// A short run has room for the least power of two that holds it.
type Short<M: Plain> {
  pool: Pool<M>,
  // The unused rooms of each size.
  vacant: [Vacancies; room_classes],
  // The size of the run in each room that's in use.
  sizes: ProofOnly<SpecMap<u32, ShortSize>>,
}
  claim every room: u32 {
    if @sizes.get(room) is some(size) { @pool.width(room) == 1 << room_class(size) }
  }
  claim @pool.size % max_short == 0 and has_whole_rooms(@pool)
  claim every class, rooms in @vacant {
    every room: u32 {
      if rooms.has(room) { @pool.width(room) == 1 << class and not @sizes.has(room) }
    }
  }

spec fn has_whole_rooms<M: Plain>(pool: Pool<M>) -> Bool {
  opaque
  every room: u32 { is_whole(room, pool.width(room)) }
}

// A long run has a list of its own. A List keeps the room that it once needed, so `peak` is the
// most members that it has had since it was last cut to size.
type Roll<M: Plain> { members: List<M> = [], peak: Size = 0 }

type Long<M: Plain> { pool: Pool<Roll<M>>, vacant: Vacancies }
  claim every room: u32 {
    if @vacant.has(room) {
      @pool.item(room, 0) is some(roll) and roll.members.is_empty()
    }
  }

pub type Runs<M: Plain> { short: Short<M>, long: Long<M> }

// Whether a handle is the current one for its list.
pub spec fn Runs.has(self, run: Run) -> Bool {
  opaque

  claim if run.size == 0 { result }

  if run.size > max_short { return @long.members(run.at).size == run.size }
  run.size == 0 or @short.sizes.get(run.at) == run.size
}

pub spec fn Runs.member(self, run: Run, position: Int) -> M? {
  opaque

  claim if result is not none { 0 <= position < run.size }
  claim if @has(run) and 0 <= position < run.size { result is not none }

  if not (0 <= position < run.size) { return none }
  if run.size > max_short { return @long.members(run.at).get(position) }
  @short.pool.item(run.at, position)
}

// Whether one run has a new handle, and all the others are as they were.
pub spec fn Runs.replaces(self, was: Runs<M>, before: Run, after: Run) -> Bool {
  @has(after)
    and (after.size == 0 or not was.has(after))
    and (every run: Run { run == before or not was.has(run) or @has(run) })
    and every run: Run {
      every at: Int {
        run == before or not was.has(run) or @member(run, at) == was.member(run, at)
      }
    }
}

pub fn Runs.new() -> Runs<M> {
  short = Short<M> {
    pool: Pool.new(),
    vacant: [Vacancies.new(); room_classes],
    sizes: proof_only(SpecMap<u32, ShortSize>()),
  }

  Runs { short, long: Long { pool: Pool.new(), vacant: Vacancies.new() } }
}

pub inline fn Runs.members(self, run: Run) -> [M] {
  proved require @has(run)
  claim result.size == run.size and every at: Int { identical(result.get(at), @member(run, at)) }

  if run.size == 0 { return [] }
  if run.size <= max_short { return @short.pool.slice(run.at, run.size) }
  @long.pool.get(run.at).members[..]
}

// A branch on whether the run is empty would wait for its handle, so an empty one loads what's
// at 0.
pub inline fn Runs.prefetch(self, run: Run) {
  if run.size > max_short {
    @long.pool.prefetch(run.at)
  } else {
    @short.pool.prefetch(run.at)
    @short.pool.prefetch(run.at +% (run.size - u32(run.size > 0)))
  }
}

pub fn Runs.push(edit self, edit run: Run, member: M) {
  proved require @has(run)
  claim run.size == old run.size + 1 and @replaces(old self, old run, run)
  claim every at: Int {
    @member(run, at)
      == if at == old run.size { some(member) } else { (old self).member(old run, at) }
  }

  size = run.size
  if size < max_short {
    run.at = if size == 0 {
      @short.occupy(1, member)
    } else {
      @short.resize(run.at, size, size + 1)
    }

    @short.set(run.at, size, member)
  } else {
    if size == max_short {
      members = copy @short.pool.slice(run.at, max_short)
      @short.vacate(run.at, max_short)
      run.at = @long.occupy(Roll { members, peak: max_short })
    }

    var roll = @long.replace(run.at, Roll {})
    roll.push(member)
    _ = @long.replace(run.at, roll)
  }

  run.size = size.checked_add(1) else outgrown()
}

// The last member fills the gap, so on average this takes the same time however many there are.
pub fn Runs.swap_remove(edit self, edit run: Run, position: u32) {
  require position < run.size
  proved require @has(run)
  claim run.size == old run.size - 1 and @replaces(old self, old run, run)
  claim every at in 0..run.size {
    @member(run, at) == (old self).member(old run, if at == position { run.size } else { at })
  }

  size = run.size - 1
  if size == 0 {
    @short.vacate(run.at, 1)
    run.at = 0
  } else if size < max_short {
    last = copy @short.pool.get(run.at + size)
    @short.set(run.at, position, last)
    run.at = @short.resize(run.at, size + 1, size)
  } else {
    var roll = @long.replace(run.at, Roll {})
    roll.swap_remove(position)
    if size == max_short {
      @long.vacant.push(run.at)
      run.at = @short.occupy_with(roll.members)
    } else {
      _ = @long.replace(run.at, roll)
    }
  }

  run.size = size
}

// Whether the rooms that are in use are as they were, apart from one.
spec fn Short.keeps(self, was: Short<M>, except: u32?) -> Bool {
  (every room: u32 {
    except == room or not was.sizes.has(room) or @sizes.get(room) == was.sizes.get(room)
  })
    and every room: u32 {
      every at: Int {
        except == room or not was.sizes.has(room) or @pool.item(room, at) == was.pool.item(room, at)
      }
    }
}

inline fn Short.set(edit self, room: u32, offset: u32, member: M) {
  proved require @sizes.get(room) is some(size) and offset < size
  claim identical(@sizes, old @sizes) and @pool.is_update_of(old @pool, room, offset, member)

  _ = @pool.replace(room + offset, member, proof_only(room))
}

// Returns a run's room for its new size, to which its first members are moved if that's another.
inline fn Short.resize(edit self, room: u32, size: ShortSize, new_size: ShortSize) -> u32 {
  proved require @sizes.get(room) == size
  claim @keeps(old self, room) and @sizes.get(result) == new_size
  claim result == room or not (old @sizes).has(result)
  claim every at in 0..min(size, new_size) { @pool.item(result, at) == (old @pool).item(room, at) }

  if room_class(size) != room_class(new_size) { return @relocate(room, size, new_size) }
  @sizes = proof_only(@sizes.with_entry(room, new_size))
  room
}

fn Short.relocate(edit self, room: u32, size: ShortSize, new_size: ShortSize) -> u32 {
  proved require @sizes.get(room) == size
  claim @keeps(old self, room) and @sizes.get(result) == new_size and not (old @sizes).has(result)
  claim every at in 0..min(size, new_size) { @pool.item(result, at) == (old @pool).item(room, at) }

  to = @occupy(new_size, @pool.get(room))
  for offset in 0..min(size, new_size) {
    invariant @keeps(old self, none) and @sizes.get(to) == new_size
    invariant every at in 0..offset { @pool.item(to, at) == (old @pool).item(room, at) }

    @set(to, offset, @pool.get(room + offset))
  }

  @vacate(room, size)
  to
}

// Puts a run that has just become short in a room of its own.
fn Short.occupy_with(edit self, members: [M]) -> u32 {
  require members.size == max_short
  claim @keeps(old self, none) and @sizes.get(result) == max_short and not (old @sizes).has(result)
  claim every at in 0..max_short { @pool.item(result, at) == members[at] }

  room = @occupy(max_short, members[0])
  for offset, member in members { @set(room, u32(offset), member) }

  room
}

// A run of this size gets a room for 2 to this power.
fn room_class(size: ShortSize) -> Int {
  claim 0 <= result < room_classes and size <= 1 << result

  (size - 1).bit_width()
}

// The pool always grows by the largest room, which keeps each room within a chunk and aligned.
fn Short.occupy(edit self, size: ShortSize, padding: M) -> u32 {
  claim @keeps(old self, none) and @sizes.get(result) == size and not (old @sizes).has(result)

  class = room_class(size)
  room = @vacant[class].pop() else @add_rooms(class, padding)
  @sizes = proof_only(@sizes.with_entry(room, size))
  room
}

// Returns one of the new rooms, and leaves the others vacant.
fn Short.add_rooms(edit self, class: Int, padding: M) -> u32 {
  require 0 <= class < room_classes
  claim @pool.keeps(old @pool) and identical(@sizes, old @sizes)
  claim @pool.width(result) == 1 << class and not @sizes.has(result)
  claim every rooms in @vacant { not rooms.has(result) }

  width = u8(1 << class)
  for done in 1..max_short >> class {
    invariant @pool.keeps(old @pool) and has_whole_rooms(@pool)
    invariant @pool.size == old @pool.size + (done - 1) * width
    invariant every other, rooms in @vacant {
      every room: u32 {
        if rooms.has(room) { @pool.width(room) == 1 << other and not @sizes.has(room) }
      }
    }

    prove @pool.size % max_short + width < max_short
    @vacant[class].push(@pool.add_room(width, padding))
  }

  prove @pool.size == old @pool.size + max_short - width

  @pool.add_room(width, padding)
}

fn Short.vacate(edit self, room: u32, size: ShortSize) {
  proved require @sizes.get(room) == size
  claim @keeps(old self, room) and identical(@pool, old @pool)

  @vacant[room_class(size)].push(room)
  @sizes = proof_only(@sizes.without(room))
}

inline fn Roll.push(edit self, member: M) {
  @members.push(member)
  @peak = max(@peak, @members.size)
}

// The spare room is given up once three quarters of the members have gone. That copies the rest, so
// it mustn't happen each time that a run hovers around some size.
inline fn Roll.swap_remove(edit self, position: u32) {
  require position < @members.size

  @members.swap_remove(position)
  if @members.size <= @peak / 4 {
    @members.shrink_to_fit()
    @peak = @members.size
  }
}

spec fn Long.members(self, room: u32) -> [M] { @pool.item(room, 0)?.members else [] }

spec fn Long.is_held(self, room: u32) -> Bool { @pool.width(room) > 0 and not @vacant.has(room) }

spec fn Long.is_update_of(self, was: Long<M>, room: u32, members: [M]) -> Bool {
  @is_held(room) and identical(@members(room), members) and every other: u32 {
    other == room or was.members(other).is_empty() or identical(@members(other), was.members(other))
  }
}

inline fn Long.replace(edit self, room: u32, take roll: Roll<M>) -> Roll<M> {
  proved require @is_held(room)
  claim @is_update_of(old self, room, roll.members)
  claim identical(result.members, (old self).members(room))

  @pool.replace(room, roll, proof_only(room))
}

fn Long.occupy(edit self, take roll: Roll<M>) -> u32 {
  claim (old self).members(result).is_empty() and @is_update_of(old self, result, roll.members)

  room = @vacant.pop() else @pool.add_room(1, Roll {})
  _ = @replace(room, roll)
  room
}
