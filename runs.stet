// Many lists, most of them short, which share their storage. A list's members are side by side, and
// its handle says how many there are, so a reader knows that without waiting for memory.
import ./pool { Pool }

const room_classes = 7
pub const max_short = 1 << (room_classes - 1)

// A handle on a list. `at` is its position in `short` or in `long`, as its size decides.
pub data Run { at: u32 = 0, size: u32 = 0 }

pub type Runs<M: Plain> {
  // A short run has room for the least power of two that holds it.
  short: Pool<M>,
  // The unused rooms of each size.
  vacant: List<List<u32>>,
  long: Pool<List<M>>,
}

pub fn Runs.new() -> Runs<M> {
  Runs { short: Pool.new(), vacant: List.filled(room_classes, []), long: Pool.new() }
}

pub inline fn Runs.members(self, run: Run) -> [M] {
  if run.size == 0 { return [] }
  if run.size <= max_short { @short.slice(run.at, run.size) } else { @long.at(run.at)[..] }
}

// A branch on whether the run is empty would wait for its handle, so an empty one loads what's
// at 0.
pub inline fn Runs.prefetch(self, run: Run) {
  if run.size > max_short {
    @long.prefetch(run.at)
  } else {
    @short.prefetch(run.at)
    @short.prefetch(run.at + (run.size - u32(run.size > 0)))
  }
}

pub fn Runs.push(edit self, edit run: Run, member: M) {
  size = run.size
  if size < max_short {
    if size == 0 {
      run.at = @occupy(1, member)
    } else if size.is_power_of_two() {
      @relocate(edit run, size, size + 1)
    }

    @short.at(run.at + size) = member
  } else {
    if size == max_short {
      members = copy @short.slice(run.at, max_short)
      @vacate(run)
      run.at = @long.add(members)
    }

    @long.at(run.at).push(member)
  }

  run.size = size + 1
}

// The last member fills the gap, so this takes the same time however many there are.
pub fn Runs.swap_remove(edit self, edit run: Run, position: Int) {
  size = run.size - 1
  if size < max_short {
    edit members = @short.slice(run.at, run.size)
    members[position] = members[size]
    if size == 0 {
      @vacate(run)
      run.at = 0
    } else if size.is_power_of_two() {
      @relocate(edit run, size, size)
    }
  } else {
    @long.at(run.at).swap_remove(position)
    if size == max_short {
      members = @long.at(run.at).take()
      @long.release(run.at)
      run.at = @occupy(size, members[0])
      @short.slice(run.at, size).copy_from(members)
    }
  }

  run.size = size
}

// Moves a short run's first members to a room that suits its new size.
fn Runs.relocate(edit self, edit run: Run, kept: u32, size: u32) {
  to = @occupy(size, @short.at(run.at))
  for offset in 0..kept { @short.at(to + offset) = @short.at(run.at + offset) }
  @vacate(run)
  run.at = to
}

// A run of this size gets a room for 2 to this power.
fn room_class(size: u32) -> Int { (size - 1).bit_width() }

// The pool always grows by the largest room, which keeps each room within a chunk and aligned.
fn Runs.occupy(edit self, size: u32, padding: M) -> u32 {
  class = room_class(size)
  if @vacant[class].pop() is some(at) { return at }
  start = @short.extend(max_short, padding)
  for room in reverse 1..max_short >> class { @vacant[class].push(start + u32(room << class)) }
  start
}

fn Runs.vacate(edit self, run: Run) { @vacant[room_class(run.size)].push(run.at) }
