// Compares the package with the model, on random batches.
import random { Rng }
import stockmatch {
  Branch, Change, Delta, Item, Join, Line, Match, Refused, Region, RequestId, Stock,
}
import ./helpers { refusal_of }
import ./model { Model, changes_between, line_of }
import ./worlds { World, holding_world, sending_world, small_world, varied_world }

// A join beside the model, and the matches of a caller who applies all that the join reports.
type Trial { join: Join, model: Model = Model {}, reported: Set<Match> = Set() }

fn Trial.apply(edit self, batch: [Change]) {
  var next = copy @model
  for index, change in batch {
    if next.attempt(change) is some(reason) {
      expect refusal_of(edit @join, batch) == Refused { index, reason }
      return
    }
  }

  broken = next.break_holds()
  @model = next
  delta = @join.apply(batch)
  expect delta.broken.size == broken.size and Set.of(delta.broken) == Set.of(broken)

  // Gains are applied first, so a match that's in both lists is caught along with any repeat.
  for gained in delta.gained {
    expect not @reported.has(gained) and not delta.lost.has(gained)
    @reported.add(gained)
  }

  for lost in delta.lost { expect @reported.swap_remove(lost) }
}

fn Trial.check(self) {
  expect @reported == @model.fresh_join()
  expect @join.request_count() == @model.requests.size and @join.line_count() == @model.lines.size
  for line, stock in @model.lines {
    expect @join.stock(line) == stock and @join.holders(line) == @model.holders(line)
  }

  var listed = List<Match>()
  for id, request in @model.requests {
    expect @join.request(id) == request and @join.hold_of(id) == @model.hold_of(id)
    listed.append(@join.matches_of(id) else panic("request {id} is missing"))
  }

  expect listed.size == @reported.size and Set.of(listed) == @reported
}

// Applies a random batch of one of the sizes in each round, and checks everything after it.
fn Trial.run(edit self, world: World, edit rng: Rng, rounds: Int, sizes: [Int]) {
  for _ in 0..rounds {
    size = sizes[rng.below(sizes.size)]
    @apply(world.batch(edit rng, @model, size))
    @check()
  }
}

test "the reported changes add up to a fresh join" (seed: u64) {
  var rng = random.new(seed), trial = Trial { join: Join.new(seed) }
  world = small_world(edit rng)
  trial.run(world, edit rng, rounds: 40, sizes: List.filled_by(each(3, 24), size => size))
}

test "the join agrees with the model whatever the branches' numbers and the counts are" (
  seed: u64,
) {
  var rng = random.new(seed), trial = Trial { join: Join.new(seed) }
  world = varied_world(edit rng)
  trial.run(world, edit rng, rounds: 40, sizes: [1, 1, 2, 30])
}

test "the join agrees with the model as holds are placed, ended and broken" (seed: u64) {
  var rng = random.new(seed), trial = Trial { join: Join.new(seed) }
  world = holding_world(edit rng)
  trial.run(world, edit rng, rounds: 60, sizes: [1, 1, 3, 20])
}

test "the join agrees with the model when a line has dozens of holds" {
  var rng = random.new(1), trial = Trial { join: Join.new() }, longest = 0
  world = World {
    requests: 200,
    branches: 2,
    regions: 1,
    styles: 1,
    sizes: 1,
    counts: 80,
    hold_chance: 0.7,
  }

  for _ in 0..100 {
    trial.run(world, edit rng, rounds: 1, sizes: [1, 5, 30])
    for line, _ in trial.model.lines { longest = max(longest, trial.join.holders(line).size) }
  }

  expect longest > 24
}

test "no garment is promised twice, and nobody loses a hold unawares" (seed: u64) {
  var rng = random.new(seed), model = Model {}, join = Join.new(seed), promised = Set<RequestId>()
  world = holding_world(edit rng)
  for _ in 0..40 {
    batch = world.allowed_batch(edit rng, model, 1 + rng.below(8))
    model.apply_all(batch)

    // Staff know of nothing but their own changes and the results.
    for change in batch {
      if change is :hold(id, _) { promised.add(id) }
      if change is :release(id) | :collect(id) | :withdraw_request(id) {
        _ = promised.swap_remove(id)
      }
    }

    for hold in join.apply(batch).broken { expect promised.swap_remove(hold.request) }

    var taken = Map<Line, Int>()
    for id in promised {
      taken.increment(line_of(join.hold_of(id) else panic("{id} lost a hold")))
    }

    for line, count in taken {
      expect join.stock(line) is some(stock) and stock.on_hand - count >= stock.for_display
      expect join.holders(line).size == count
    }
  }
}

test "the join agrees with the model on transfers, with holds or without" (seed: u64) {
  var rng = random.new(seed), trial = Trial { join: Join.new(seed) }
  world = sending_world(edit rng)
  trial.run(world, edit rng, rounds: 60, sizes: [1, 1, 3, 20])
}

test "transfers make and lose no garment, and take none that's on display or held" (seed: u64) {
  var rng = random.new(seed), trial = Trial { join: Join.new(seed) }
  world = sending_world(edit rng)
  trial.apply(world.allowed_batch(edit rng, trial.model, 60))
  for _ in 0..60 {
    batch = List.filled_by(1 + rng.below(3), _ => Change.transfer(world.transfer(edit rng)))
    _ = refusal_of(edit trial.join, batch)
  }

  // The model still has the lines as they were before those batches.
  var made = Map<Item, Int>()
  for line, before in trial.model.lines {
    after = trial.join.stock(line) else panic("a line is missing")
    made.get_or_insert(line.item, 0) += Int(after.on_hand) - Int(before.on_hand)
    expect Int(after.on_hand) >= min(Int(before.on_hand), Int(before.for_display))
    expect Stock { ..after, on_hand: before.on_hand } == before
    expect trial.join.holders(line) == trial.model.holders(line)
  }

  expect made.all((_, count) => count == 0) and trial.join.line_count() == trial.model.lines.size
}

test "the join agrees with the model for thousands of branches, in one region or in many" {
  var rng = random.new(1), trial = Trial { join: Join.new() }
  regions = each(1, 40)
  world = World { requests: 20, branches: 4000, regions, styles: 1, sizes: 2, loyalty: 0.95 }
  for _ in 0..12 { trial.apply(world.batch(edit rng, trial.model, 500)) }
  for _ in 0..50 { trial.apply(world.batch(edit rng, trial.model, 1)) }
  expect trial.join.line_count() > 1500
  trial.check()
}

test "the join agrees with the model in a region with more branches than it has seats" {
  var rng = random.new(1), trial = Trial { join: Join.new() }
  world = World { requests: 6, branches: 40, regions: 2, styles: 1, sizes: 2, loyalty: 0.8 }

  // This leaves 12 seats in region 0.
  spare = Stock { region: 0, on_hand: 2, for_display: 1 }
  item = Item { style: 9, size: 9 }
  trial.apply(List.filled_by(3060, n => :add_stock(Line { branch: Branch(100 + n), item }, spare)))
  trial.run(world, edit rng, rounds: 30, sizes: [1, 1, 5, 30])
}

test "the join agrees with the model when hundreds of customers want the same item" {
  var rng = random.new(1), trial = Trial { join: Join.new() }
  world = World { requests: each(170, 400), branches: 5, regions: 2, styles: 1, sizes: 1 }
  trial.run(world, edit rng, rounds: 100, sizes: [1, 1, 30])
}

test "the join agrees with the model once the tables have grown" {
  var rng = random.new(1), trial = Trial { join: Join.new() }
  world = World { requests: 3000, branches: 6, regions: 2, styles: 250, sizes: 4 }
  for size in [9000, 1, 3000, 100] { trial.apply(world.batch(edit rng, trial.model, size)) }
  expect trial.join.request_count() > 1600 and trial.join.line_count() > 1600
  trial.check()
}

test "any batch at all is applied or refused as the model says" (batches: List<List<Change>>) {
  var trial = Trial { join: Join.new() }
  for batch in batches {
    trial.apply(batch)
    trial.check()
  }
}

test "a batch that ends where it began reports nothing" (seed: u64) {
  var rng = random.new(seed), trial = Trial { join: Join.new() }
  world = small_world(edit rng)
  trial.apply(world.batch(edit rng, trial.model, 30))

  var batch = List<Change>(), midway = copy trial.model
  for _ in 0..20 {
    change = world.change(edit rng, midway, true)
    expect midway.apply(change)
    batch.push(change)
  }

  expect trial.join.apply(batch + changes_between(midway, trial.model)) == Delta {}
  trial.check()
}

test "the join agrees with the model past the 65,536th branch, when the seats have run out" {
  var rng = random.new(1), trial = Trial { join: Join.new() }
  world = World { requests: 8, branches: 40, regions: 2, styles: 1, sizes: 2, loyalty: 0.8 }

  // These leave 12 seats. Most close again, and the rest are in the world's regions, for its item.
  item = Item { style: 0, size: 0 }
  opened = List.filled_by(65_524, n => Line { branch: Branch(100 + n), item })
  spare = Stock { region: 0, on_hand: 2, for_display: 1 }
  trial.apply(List.filled_by(opened.size, n => :add_stock(opened[n], Stock {
    ..spare,
    region: Region(n % 40),
  })))

  trial.apply(opened[..opened.size - 200].map(line => Change.withdraw_stock(line)))

  // A batch that takes the last seats and is then refused has to give them back.
  trial.apply(world.allowed_batch(edit rng, trial.model, 100) + [:withdraw_request(1000)])
  trial.run(world, edit rng, rounds: 100, sizes: [1, 1, 5, 30])

  newcomers =
    Set.of(trial.model.lines.keys().map(line => line.branch).filter(branch => Int(branch) < 40))
  expect newcomers.size > 24 and trial.reported.size > 50
}
