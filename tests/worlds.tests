// Makes up random batches for chains of various shapes.
import random { Rng }
import stockmatch { Branch, Change, Item, Line, Region, Request, RequestId, Stock, Transfer }
import ./model { Model }

// How many values there are of each thing. With few, changes keep running into each other.
pub data World {
  requests: Int,
  branches: Int,
  regions: Int,
  styles: Int,
  sizes: Int,
  counts: Int = 6,
  // The gap between one branch's number and the next, and likewise for regions.
  spacing: Int = 1,
  // The chance that a row is in its branch's own region, and otherwise it's in any.
  loyalty: F64 = 0.0,
  // The chance of trying for a change to a hold.
  hold_chance: F64 = 0.0,
  // The chance of trying for a transfer.
  transfer_chance: F64 = 0.0,
}

fn World.item(self, edit rng: Rng) -> Item {
  Item { style: u32(rng.below(@styles)), size: u32(rng.below(@sizes)) }
}

// Returns none if the change that it picked is allowed and shouldn't be, or the other way around.
fn World.hold_change(self, edit rng: Rng, model: Model, is_allowed: Bool) -> Change? {
  id = RequestId(rng.below(@requests))
  branch = Branch(rng.below(@branches) * @spacing)
  change: Change = match rng.below(8) {
    0 => :release(id)
    1 => :collect(id)
    else => :hold(id, branch)
  }

  var next = copy model
  if next.apply(change) == is_allowed { change } else { none }
}

pub fn World.transfer(self, edit rng: Rng) -> Transfer {
  from = Branch(rng.below(@branches) * @spacing)
  to = Branch(rng.below(@branches) * @spacing)
  Transfer { item: @item(edit rng), from, to, count: rng.below(@counts) }
}

// Returns a change that the model allows, or one that it doesn't.
pub fn World.change(self, edit rng: Rng, model: Model, is_allowed: Bool) -> Change {
  if @transfer_chance > 0.0 and rng.chance(@transfer_chance) {
    for _ in 0..4 {
      change: Change = :transfer(@transfer(edit rng))
      var next = copy model
      if next.apply(change) == is_allowed { return change }
    }
  }

  if @hold_chance > 0.0 and rng.chance(@hold_chance) {
    for _ in 0..4 {
      if @hold_change(edit rng, model, is_allowed) is some(change) { return change }
    }
  }

  number = rng.below(@branches)
  branch = Branch(number * @spacing)
  region =
    Region(@spacing * (if rng.chance(@loyalty) { number % @regions } else { rng.below(@regions) }))
  item = @item(edit rng)
  withdraws = rng.chance(0.3)
  if rng.chance(0.5) {
    id = RequestId(rng.below(@requests))
    request = Request { item, region, asked_at: if rng.chance(0.7) { branch } else { none } }
    if model.requests.has(id) != is_allowed { return :add_request(id, request) }
    if withdraws { :withdraw_request(id) } else { :correct_request(id, request) }
  } else {
    line = Line { branch, item }
    stock = Stock { region, on_hand: i32(rng.below(@counts) - 1), for_display: u32(rng.below(3)) }
    if model.lines.has(line) != is_allowed { return :add_stock(line, stock) }
    if withdraws { :withdraw_stock(line) } else { :correct_stock(line, stock) }
  }
}

// About one batch in ten has a change that isn't allowed.
pub fn World.batch(self, edit rng: Rng, model: Model, size: Int) -> List<Change> {
  var batch = List<Change>(), next = copy model
  for _ in 0..size {
    change = @change(edit rng, next, not rng.chance(0.1 / F64(size)))
    _ = next.apply(change)
    batch.push(change)
  }

  batch
}

pub fn World.allowed_batch(self, edit rng: Rng, model: Model, size: Int) -> List<Change> {
  var batch = List<Change>(), next = copy model
  for _ in 0..size {
    change = @change(edit rng, next, true)
    expect next.apply(change)
    batch.push(change)
  }

  batch
}

pub fn small_world(edit rng: Rng) -> World {
  World {
    requests: 1 + rng.below(12),
    branches: 1 + rng.below(6),
    regions: 1 + rng.below(2),
    styles: 1 + rng.below(2),
    sizes: 1 + rng.below(2),
  }
}

// A chain in which most branches keep to a region, with numbers and counts both small and large.
pub fn varied_world(edit rng: Rng) -> World {
  World {
    ..small_world(edit rng),
    requests: 1 + rng.below(40),
    regions: 1 + rng.below(3),
    counts: [4, 6, 100][rng.below(3)],
    spacing: [1, 7, 100_000_000][rng.below(3)],
    loyalty: [1.0, 0.9][rng.below(2)],
  }
}

// A chain in which customers compete for a few garments, or else a varied one.
pub fn holding_world(edit rng: Rng) -> World {
  crowded = World { requests: 12, branches: 3, regions: 2, styles: 1, sizes: 1, loyalty: 0.9 }
  World { ..(if rng.chance(0.5) { crowded } else { varied_world(edit rng) }), hold_chance: 0.7 }
}

pub fn sending_world(edit rng: Rng) -> World {
  World { ..holding_world(edit rng), hold_chance: [0.0, 0.7][rng.below(2)], transfer_chance: 0.4 }
}
