// Puts a batch's codes on the shelves, and takes them off again if it's refused.

part of lines

// A line as a staged batch will leave it.
pub spec fn Lines.target(self, line: Line) -> Stock? {
  opaque
  seat = @seating.seat_of(line.branch)
  stock_in(seat, code_of(@shelves, line.item, seat), @loose.target(line), @palette)
}

// Finds the shelf of each queued change, and starts loading it.
pub fn Lines.locate(edit self) {
  proved require @is_queuing()
  claim @is_located()

  widenings = @shelves.widenings
  var at = find_shelves(edit @writes, 0, @shelves)
  while at < @writes.size {
    invariant @shelves.extends(old @shelves) and are_planned(@writes, @plan)
    invariant every write in @writes[..at] {
      @shelves.position(write.item, write.page) != nowhere
        and (@shelves.widenings > widenings or write.is_located(@shelves))
    }

    decreases @writes.size - at

    write = @writes[at]
    @writes[at].shelf = @shelves.find_or_add(write.item, write.page)
    at = find_shelves(edit @writes, at + 1, @shelves)
  }

  // Adding a shelf may have moved one that was found earlier.
  if @shelves.widenings != widenings { _ = find_shelves(edit @writes, 0, @shelves) }
}

// Stops at the first shelf that's missing, and returns how far it got.
fn find_shelves(edit writes: [Write], from: Size, shelves: Grid<Shelf>) -> Size {
  require from <= writes.size
  claim from <= result <= writes.size and are_planned(writes, old writes)
  claim every at in 0..from { writes[at] == (old writes)[at] }
  claim every at in from..result { writes[at].is_located(shelves) }
  claim if writes.get(result) is some(write) { shelves.position(write.item, write.page) == nowhere }

  shelves.find_each(
    edit writes,
    from,
    write => (write.item, write.page),
    (write, shelf) => Write { ..write, shelf },
  )
}

// Writes the queued codes, and returns the index of the first change that isn't allowed. If nobody
// is told of flips, as while a chain opens, the `offered` bits are written at once.
pub fn Lines.stage(edit self, reports_flips: Bool) -> Int? {
  proved require @is_located()
  claim result == (old self).first_refused() and @can_undo()
  claim @reports_flips == reports_flips
  claim if result is none {
    @is_staged() and every line: Line { @target(line) == (old self).planned(line) }
  }

  @reports_flips = proof_only(reports_flips)
  var freed = List<Size>()
  first_bad = @write_codes(edit freed, reports_flips)
  @drop_rows(freed)
  loose_bad = @loose.stage()
  proof if first_bad is none and loose_bad is none { plan_was_written(self, old self) }
  if loose_bad is some(index) { min(index, first_bad else index) } else { first_bad }
}

// Stops at the first write that's refused, and notes each that makes a line no longer loose.
fn Lines.write_codes(edit self, edit freed: List<Size>, reports_flips: Bool) -> Int? {
  proved require @is_located() and freed.is_empty()
  claim result == first_refused(@start.shelves, @plan)
    and (result is none) == (@written == @plan.size)
  claim @has_written(@written) and @notes_flips(@flip_positions.size, reports_flips)
  claim notes_freed(freed, @start.shelves, @plan, @written)

  if reports_flips { @flip_positions.grow_to(@writes.size, 0) }
  var flipped: Size = 0, first_bad: Int? = none
  proof nothing_is_written(self, reports_flips)
  while @written < @writes.size {
    // The writes so far are on the shelves, and each flip and freed line among them is noted.
    invariant @has_written(@written)
      and @notes_flips(flipped, reports_flips)
      and notes_freed(freed, @start.shelves, @plan, @written)
    decreases @writes.size - @written

    write = @writes[@written]
    was = @shelves.at(write.shelf).code(write.seat)
    proof next_write(self, @written)
    if write.code == no_line or not is_usual(was, write.is_addition) {
      if (was == no_line) != write.is_addition {
        first_bad = write.index
        break
      }

      if write.code == no_line { @maybe_empty.push((write.item, write.page)) }
      if is_loose(was) and not is_loose(write.code) { freed.push(@written) }
    }

    @write_next(edit flipped, reports_flips)
  }

  @flip_positions.truncate(flipped)
  first_bad
}

inline fn Lines.write_next(edit self, edit flipped: Size, reports_flips: Bool) {
  proved require @written < @plan.size
    and first_refused(@start.shelves, @plan[..@written + 1]) is none
  proved require @has_written(@written) and @notes_flips(flipped, reports_flips)
  claim @written == old @written + 1
    and flipped <= old flipped + 1
    and @writes.size == old @writes.size
  claim @has_written(@written) and @notes_flips(flipped, reports_flips)

  write = @writes[@written]
  is_offered = @palette.is_offered(write.code)
  was_offered = @shelves.at(write.shelf).offers(write.seat)
  prove was_offered == is_marked(@shelves, write.spot())
  @writes[@written].code = put_code(edit @shelves, write, write.code)
  if reports_flips {
    // Whether a line flips is hard to predict, so this has no branch.
    @flip_positions[flipped] = @written
    flipped += Int(is_offered != was_offered)
    prove is_offered == was_offered or is_noted(@flip_positions[..flipped], @plan, write.spot())
  } else {
    put_offer(edit @shelves, write, is_offered)
  }

  @written += 1
}

// Queues the removal of the rows of lines that were loose, unless they are so again.
fn Lines.drop_rows(edit self, freed: [Size]) {
  proved require @has_written(@written) and @has_sound_plan() and @loose.is_queuing()
  proved require notes_freed(freed, @start.shelves, @plan, @written)
  claim @loose.is_queuing() and @loose.stores_as(old @loose)
  claim @loose.first_unmet() == (old @loose).first_unmet()
  claim every line: Line {
    @loose.planned(line) == if @drops_row(freed, line) { none } else { (old @loose).planned(line) }
  }

  for done, at in freed {
    invariant every line: Line {
      @loose.planned(line)
        == if @drops_row(freed[..done], line) { none } else { (old @loose).planned(line) }
    }

    write = @writes[at]
    prove write.spot() == @plan[at].spot()
      and write.is_located(@shelves)
      and is_occupied(@seating, write.spot())
    line = @line_of(write)
    if not is_loose(@shelves.at(write.shelf).code(write.seat)) {
      @loose.queue(write.index, line, none, :nothing)
    }
  }
}

inline fn Lines.line_of(self, write: Write) -> Line {
  proved require is_occupied(@seating, write.spot())
  claim every line: Line {
    (spot_of(line.item, @seating.seat_of(line.branch)) == write.spot()) == (line == result)
  }

  Line { branch: @seating.pages[write.page].branches[write.seat], item: write.item }
}

// Puts back all that a refused batch wrote.
pub fn Lines.undo(edit self) {
  proved require @can_undo()
  claim @is_at_rest() and @now().is_like(@start)

  @unwrite()
  for write in @writes {
    invariant @shelves.blank == Shelf {} and has_same_spots(@shelves, @start.shelves)

    tidy(edit @shelves, write.item, write.page)
  }

  @seating.dismiss_newcomers()
  @palette.drop_new_codes()
  proof likeness(@now(), @start)
}

// Puts back the codes, last first.
fn Lines.unwrite(edit self) {
  proved require @can_undo()
  claim has_same_spots(@shelves, @start.shelves)

  for at in reverse 0..@written {
    invariant has_same_shelves(@shelves, old @shelves) and @has_old_or_new_marks()
    invariant every spot: Spot {
      code_at(@shelves, spot) == code_after(@start.shelves, @plan[..at], spot)
    }

    write = @writes[at]
    _ = put_code(edit @shelves, write, write.code)
    put_offer(edit @shelves, write, @palette.is_offered(write.code))
  }
}

inline fn tidy(edit shelves: Grid<Shelf>, item: Item, page: u32) {
  claim has_same_spots(shelves, old shelves)

  shelves.tidy(item, page)
}
