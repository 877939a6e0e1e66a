// Checks that the order of the results depends only on the batches that were applied.
import random
import stockmatch { Branch, Change, Item, Join, Line, Refused, Region, Request, RequestId, Stock }
import ./model { Model, changes_between }
import ./worlds { World, holding_world, small_world, varied_world }

test "the seed doesn't affect the order of the results" (seed: u64) {
  var rng = random.new(seed), model = Model {}, plain = Join.new(), seeded = Join.new(seed)
  world = small_world(edit rng)
  for _ in 0..10 {
    var batch = List<Change>()
    for _ in 0..10 {
      change = world.change(edit rng, model, true)
      expect model.apply(change)
      batch.push(change)
    }

    expect plain.apply(batch) == seeded.apply(batch)
  }
}

test "neither the seed nor a refused batch affects the order when there are holds" (seed: u64) {
  var rng = random.new(seed), model = Model {}, plain = Join.new(), disturbed = Join.new(seed)
  world = World { ..holding_world(edit rng), transfer_chance: each(0.0, 0.3) }
  for _ in 0..15 {
    doomed = world.allowed_batch(edit rng, model, rng.below(10)) + [:release(1000)]
    expect disturbed.apply(doomed) fails Refused { .. }
    batch = world.allowed_batch(edit rng, model, rng.below(20))
    model.apply_all(batch)
    expect plain.apply(batch) == disturbed.apply(batch)
  }
}

test "a refused batch doesn't affect the order of later results" (seed: u64) {
  var rng = random.new(seed), model = Model {}, plain = Join.new(), disturbed = Join.new()
  world = varied_world(edit rng)
  for _ in 0..10 {
    doomed = world.allowed_batch(edit rng, model, rng.below(10)) + [:withdraw_request(1000)]
    expect disturbed.apply(doomed) fails Refused { .. }
    batch = world.allowed_batch(edit rng, model, rng.below(10))
    for change in batch { expect model.apply(change) }
    expect plain.apply(batch) == disturbed.apply(batch)
  }
}

// Gives two joins the same batches, which put 4,000 entries in each of their hash tables. A table
// first splits at 1,792.
fn grow_alike(edit one: Join, edit other: Join, edit model: Model) {
  // Each branch has a region, a style and a request of its own, and a line that fits no shelf.
  var batch = List<Change>()
  for n in 1..=4000 {
    (branch, region) = (Branch(20_000 + 7 * n), Region(10 + n))
    item = Item { style: u32(10 + n), size: 0 }
    stock = Stock { region, on_hand: 1000, for_display: 1 }
    batch.push(:add_stock(Line { branch, item }, stock))
    batch.push(
      :add_stock(Line { branch, item: Item { ..item, size: 1 } }, Stock { ..stock, region: 9 })
    )
    batch.push(:add_request(RequestId(1000 + n), Request { item, region, asked_at: none }))
  }

  for change in batch { expect model.apply(change) }
  for part in batch.chunks(500) { expect one.apply(part) == other.apply(part) }
}

test "the seed doesn't affect the order once every table has split" {
  var rng = random.new(1), model = Model {}, plain = Join.new()
  var seeded = Join.new(each(1, 0x9e37_79b9_7f4a_7c15))

  // Keys have many matches here, on several pages and among the loose lines, so order shows.
  world = World {
    requests: 300,
    branches: 150,
    regions: 2,
    styles: 1,
    sizes: 2,
    counts: 12,
    spacing: 1_000_000,
    loyalty: 0.8,
  }

  var reported = 0
  for round in 0..40 {
    if round == 10 { grow_alike(edit plain, edit seeded, edit model) }
    batch = world.allowed_batch(edit rng, model, [1, 5, 200][round % 3])
    for change in batch { expect model.apply(change) }
    delta = plain.apply(batch)
    expect seeded.apply(batch) == delta
    reported += delta.gained.size + delta.lost.size
  }

  expect reported > 10_000
  for id, _ in model.requests { expect plain.matches_of(id) == seeded.matches_of(id) }
  expect plain.apply(changes_between(model, Model {}))
    == seeded.apply(changes_between(model, Model {}))
}
