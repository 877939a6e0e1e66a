// Compares the package with a plain version, written from the spec, that joins everything afresh.
import random { Rng }
import stockmatch {
  Branch, Change, Hold, Item, Join, Line, Match, Reason, Region, Request, RequestId, Stock,
  Transfer,
}
import ./helpers { refusal_of }

// The holds are in the order in which they were placed.
data Model {
  requests: Map<RequestId, Request> = Map(),
  lines: Map<Line, Stock> = Map(),
  holds: List<Hold> = [],
}

fn line_of(hold: Hold) -> Line { Line { branch: hold.branch, item: hold.item } }

fn Model.hold_of(self, id: RequestId) -> Hold? { @holds.first_where(hold => hold.request == id) }

fn Model.holders(self, line: Line) -> List<RequestId> {
  @holds.filter(hold => line_of(hold) == line).map(hold => hold.request)
}

fn Model.is_match(self, id: RequestId, request: Request, line: Line, stock: Stock) -> Bool {
  is_wanted = line.item == request.item and stock.region == request.region
  is_elsewhere = request.asked_at != line.branch
  is_wanted
    and is_elsewhere
    and Int(stock.on_hand) - Int(stock.for_display) - @holders(line).size > 0
    and @hold_of(id) is none
}

// Makes a change, or returns the reason why it isn't allowed.
fn Model.attempt(edit self, change: Change) -> Reason? {
  match change {
    :add_request(id, request) => if @requests.put(id, request) is not none {
      return :already_exists
    }
    :correct_request(id, request) => if @requests.put(id, request) is none { return :not_found }
    :withdraw_request(id) => {
      if @requests.swap_remove(id) is none { return :not_found }
      @holds.retain(hold => hold.request != id)
    }
    :add_stock(line, stock) => if @lines.put(line, stock) is not none { return :already_exists }
    :correct_stock(line, stock) => if @lines.put(line, stock) is none { return :not_found }
    :withdraw_stock(line) => if @lines.swap_remove(line) is none { return :not_found }
    :hold(id, branch) => {
      request = @requests.get(id) else return :not_found
      if @hold_of(id) is not none { return :already_exists }
      line = Line { branch, item: request.item }
      stock = @lines.get(line) else return :not_available
      if not @is_match(id, request, line, stock) { return :not_available }
      @holds.push(Hold { request: id, branch, item: request.item })
    }
    :release(id) => {
      if @hold_of(id) is none { return :not_found }
      @holds.retain(hold => hold.request != id)
    }
    :collect(id) => {
      line = line_of(@hold_of(id) else return :not_found)
      if not @lines.has(line) or @lines[line].on_hand < 1 { return :not_available }
      if @requests[id].item != line.item { return :not_available }
      @holds.retain(hold => hold.request != id)
      _ = @requests.swap_remove(id)
      @lines[line].on_hand -= 1
    }
    :transfer(Transfer { item, from, to, count }) => {
      (sender, receiver) = (Line { branch: from, item }, Line { branch: to, item })
      if not @lines.has(sender) or not @lines.has(receiver) { return :not_found }
      if count == 0 or from == to { return none }
      left = i128(@lines[sender].on_hand) - i128(count)
      reached = i128(@lines[receiver].on_hand) + i128(count)
      needed = i128(@lines[sender].for_display) + i128(@holders(sender).size)
      if left < needed or reached > 2_147_483_647 { return :not_available }

      @lines[sender].on_hand = i32(left)
      @lines[receiver].on_hand = i32(reached)
    }
  }

  none
}

// Returns false if the change isn't allowed.
fn Model.apply(edit self, change: Change) -> Bool { @attempt(change) is none }

// Ends a batch, and returns the holds that break.
fn Model.break_holds(edit self) -> List<Hold> {
  var broken = @holds.filter(hold => {
    request = @requests[hold.request]
    stock = @lines.get(line_of(hold)) else return true
    request.item != hold.item or request.region != stock.region or request.asked_at == hold.branch
  })

  @holds.retain(hold => not broken.has(hold))
  for at in reverse 0..@holds.size {
    line = line_of(@holds[at])
    above_display = Int(@lines[line].on_hand) - Int(@lines[line].for_display)
    if @holders(line).size > above_display { broken.push(@holds.remove(at)) }
  }

  broken
}

fn Model.apply_all(edit self, batch: [Change]) {
  for change in batch { expect @apply(change) }
  _ = @break_holds()
}

fn Model.fresh_join(self) -> Set<Match> {
  var matches = Set<Match>()
  for id, request in @requests {
    for line, stock in @lines {
      if @is_match(id, request, line, stock) {
        matches.add(Match { request: id, branch: line.branch, item: line.item })
      }
    }
  }

  matches
}

// A join beside the model, and the matches of a caller who applies all that the join reports.
type Trial { join: Join, model: Model = Model {}, reported: Set<Match> = Set() }

fn Trial.apply(edit self, batch: [Change]) {
  var next = copy @model
  for index, change in batch {
    if next.attempt(change) is some(reason) {
      expect refusal_of(edit @join, batch) == stockmatch.Refused { index, reason }
      return
    }
  }

  broken = next.break_holds()
  @model = next
  delta = @join.apply(batch)
  expect delta.broken.size == broken.size and Set.of(delta.broken) == Set.of(broken)

  // Gains are applied first, so a match that's in both lists is caught along with any repeat.
  for gained in delta.gained {
    expect not @reported.has(gained) and not delta.lost.has(gained)
    @reported.add(gained)
  }

  for lost in delta.lost { expect @reported.swap_remove(lost) }
}

fn Trial.check(self) {
  expect @reported == @model.fresh_join()
  expect @join.request_count() == @model.requests.size and @join.line_count() == @model.lines.size
  for line, stock in @model.lines {
    expect @join.stock(line) == stock and @join.holders(line) == @model.holders(line)
  }

  var listed = List<Match>()
  for id, request in @model.requests {
    expect @join.request(id) == request and @join.hold_of(id) == @model.hold_of(id)
    listed.append(@join.matches_of(id) else panic("request {id} is missing"))
  }

  expect listed.size == @reported.size and Set.of(listed) == @reported
}

// How many values there are of each thing. With few, changes keep running into each other.
data World {
  requests: Int,
  branches: Int,
  regions: Int,
  styles: Int,
  sizes: Int,
  counts: Int = 6,
  // The gap between one branch's number and the next, and likewise for regions.
  spacing: Int = 1,
  // The chance that a row is in its branch's own region, and otherwise it's in any.
  loyalty: F64 = 0.0,
  // The chance of trying for a change to a hold.
  holding: F64 = 0.0,
  // The chance of trying for a transfer.
  sending: F64 = 0.0,
}

fn World.item(self, edit rng: Rng) -> Item {
  Item { style: u32(rng.below(@styles)), size: u32(rng.below(@sizes)) }
}

// Returns none if the change that it picked is allowed and shouldn't be, or the other way around.
fn World.hold_change(self, edit rng: Rng, model: Model, is_allowed: Bool) -> Change? {
  id = RequestId(rng.below(@requests))
  branch = Branch(rng.below(@branches) * @spacing)
  change: Change = match rng.below(8) {
    0 => :release(id)
    1 => :collect(id)
    else => :hold(id, branch)
  }

  var next = copy model
  if next.apply(change) == is_allowed { change } else { none }
}

fn World.transfer(self, edit rng: Rng) -> Transfer {
  from = Branch(rng.below(@branches) * @spacing)
  to = Branch(rng.below(@branches) * @spacing)
  Transfer { item: @item(edit rng), from, to, count: rng.below(@counts) }
}

// Returns a change that the model allows, or one that it doesn't.
fn World.change(self, edit rng: Rng, model: Model, is_allowed: Bool) -> Change {
  if @sending > 0.0 and rng.chance(@sending) {
    for _ in 0..4 {
      change: Change = :transfer(@transfer(edit rng))
      var next = copy model
      if next.apply(change) == is_allowed { return change }
    }
  }

  if @holding > 0.0 and rng.chance(@holding) {
    for _ in 0..4 {
      if @hold_change(edit rng, model, is_allowed) is some(change) { return change }
    }
  }

  number = rng.below(@branches)
  branch = Branch(number * @spacing)
  region =
    Region(@spacing * (if rng.chance(@loyalty) { number % @regions } else { rng.below(@regions) }))
  item = @item(edit rng)
  withdraws = rng.chance(0.3)
  if rng.chance(0.5) {
    id = RequestId(rng.below(@requests))
    request = Request { item, region, asked_at: if rng.chance(0.7) { branch } else { none } }
    if model.requests.has(id) != is_allowed { return :add_request(id, request) }
    if withdraws { :withdraw_request(id) } else { :correct_request(id, request) }
  } else {
    line = Line { branch, item }
    stock = Stock { region, on_hand: i32(rng.below(@counts) - 1), for_display: u32(rng.below(3)) }
    if model.lines.has(line) != is_allowed { return :add_stock(line, stock) }
    if withdraws { :withdraw_stock(line) } else { :correct_stock(line, stock) }
  }
}

// About one batch in ten has a change that isn't allowed.
fn World.batch(self, edit rng: Rng, model: Model, size: Int) -> List<Change> {
  var batch = List<Change>(), next = copy model
  for _ in 0..size {
    change = @change(edit rng, next, not rng.chance(0.1 / F64(size)))
    _ = next.apply(change)
    batch.push(change)
  }

  batch
}

fn World.allowed_batch(self, edit rng: Rng, model: Model, size: Int) -> List<Change> {
  var batch = List<Change>(), next = copy model
  for _ in 0..size {
    change = @change(edit rng, next, true)
    expect next.apply(change)
    batch.push(change)
  }

  batch
}

fn small_world(edit rng: Rng) -> World {
  World {
    requests: 1 + rng.below(12),
    branches: 1 + rng.below(6),
    regions: 1 + rng.below(2),
    styles: 1 + rng.below(2),
    sizes: 1 + rng.below(2),
  }
}

test "the reported changes add up to a fresh join" (seed: u64) {
  var rng = random.new(seed), trial = Trial { join: Join.new(seed) }
  world = small_world(edit rng)
  size_limit = each(3, 24)
  for _ in 0..40 {
    size = rng.below(size_limit)
    trial.apply(world.batch(edit rng, trial.model, size))
    trial.check()
  }
}

// A chain in which most branches keep to a region, with numbers and counts both small and large.
fn varied_world(edit rng: Rng) -> World {
  World {
    ..small_world(edit rng),
    requests: 1 + rng.below(40),
    regions: 1 + rng.below(3),
    counts: [4, 6, 100][rng.below(3)],
    spacing: [1, 7, 100_000_000][rng.below(3)],
    loyalty: [1.0, 0.9][rng.below(2)],
  }
}

test "they do whatever the branches' numbers and the counts are" (seed: u64) {
  var rng = random.new(seed), trial = Trial { join: Join.new(seed) }
  world = varied_world(edit rng)
  for _ in 0..40 {
    size = [1, 1, 2, 30][rng.below(4)]
    trial.apply(world.batch(edit rng, trial.model, size))
    trial.check()
  }
}

// A chain in which customers compete for a few garments, or else a varied one.
fn holding_world(edit rng: Rng) -> World {
  crowded = World { requests: 12, branches: 3, regions: 2, styles: 1, sizes: 1, loyalty: 0.9 }
  World { ..(if rng.chance(0.5) { crowded } else { varied_world(edit rng) }), holding: 0.7 }
}

test "they do with holds, which end and break as the model says" (seed: u64) {
  var rng = random.new(seed), trial = Trial { join: Join.new(seed) }
  world = holding_world(edit rng)
  for _ in 0..60 {
    size = [1, 1, 3, 20][rng.below(4)]
    trial.apply(world.batch(edit rng, trial.model, size))
    trial.check()
  }
}

test "they do when a line has dozens of holds" {
  var rng = random.new(1), trial = Trial { join: Join.new() }, longest = 0
  world = World {
    requests: 200,
    branches: 2,
    regions: 1,
    styles: 1,
    sizes: 1,
    counts: 80,
    holding: 0.7,
  }

  for _ in 0..100 {
    size = [1, 5, 30][rng.below(3)]
    trial.apply(world.batch(edit rng, trial.model, size))
    trial.check()
    for line, _ in trial.model.lines { longest = max(longest, trial.join.holders(line).size) }
  }

  expect longest > 24
}

test "no garment is promised twice, and nobody loses a hold unawares" (seed: u64) {
  var rng = random.new(seed), model = Model {}, join = Join.new(seed), promised = Set<RequestId>()
  world = holding_world(edit rng)
  for _ in 0..40 {
    batch = world.allowed_batch(edit rng, model, 1 + rng.below(8))
    model.apply_all(batch)

    // Staff know of nothing but their own changes and the results.
    for change in batch {
      if change is :hold(id, _) { promised.add(id) }
      if change is :release(id) | :collect(id) | :withdraw_request(id) {
        _ = promised.swap_remove(id)
      }
    }

    for hold in join.apply(batch).broken { expect promised.swap_remove(hold.request) }

    var taken = Map<Line, Int>()
    for id in promised {
      taken.increment(line_of(join.hold_of(id) else panic("{id} lost a hold")))
    }

    for line, count in taken {
      expect join.stock(line) is some(stock) and stock.on_hand - count >= stock.for_display
      expect join.holders(line).size == count
    }
  }
}

fn sending_world(edit rng: Rng) -> World {
  World { ..holding_world(edit rng), holding: [0.0, 0.7][rng.below(2)], sending: 0.4 }
}

test "they do with transfers, with holds or without" (seed: u64) {
  var rng = random.new(seed), trial = Trial { join: Join.new(seed) }
  world = sending_world(edit rng)
  for _ in 0..60 {
    size = [1, 1, 3, 20][rng.below(4)]
    trial.apply(world.batch(edit rng, trial.model, size))
    trial.check()
  }
}

test "transfers make and lose no garment, and take none that's on display or held" (seed: u64) {
  var rng = random.new(seed), trial = Trial { join: Join.new(seed) }
  world = sending_world(edit rng)
  trial.apply(world.allowed_batch(edit rng, trial.model, 60))
  for _ in 0..60 {
    batch = List.filled_by(1 + rng.below(3), _ => Change.transfer(world.transfer(edit rng)))
    _ = refusal_of(edit trial.join, batch)
  }

  // The model still has the lines as they were before those batches.
  var made = Map<Item, Int>()
  for line, before in trial.model.lines {
    after = trial.join.stock(line) else panic("a line is missing")
    made.get_or_insert(line.item, 0) += Int(after.on_hand) - Int(before.on_hand)
    expect Int(after.on_hand) >= min(Int(before.on_hand), Int(before.for_display))
    expect Stock { ..after, on_hand: before.on_hand } == before
    expect trial.join.holders(line) == trial.model.holders(line)
  }

  expect made.all((_, count) => count == 0) and trial.join.line_count() == trial.model.lines.size
}

test "they do with thousands of branches, in one region or in many" {
  var rng = random.new(1), trial = Trial { join: Join.new() }
  regions = each(1, 40)
  world = World { requests: 20, branches: 4000, regions, styles: 1, sizes: 2, loyalty: 0.95 }
  for _ in 0..12 { trial.apply(world.batch(edit rng, trial.model, 500)) }
  for _ in 0..50 { trial.apply(world.batch(edit rng, trial.model, 1)) }
  expect trial.join.line_count() > 1500
  trial.check()
}

test "they do in a region with more branches than it has seats" {
  var rng = random.new(1), trial = Trial { join: Join.new() }
  world = World { requests: 6, branches: 40, regions: 2, styles: 1, sizes: 2, loyalty: 0.8 }

  // This leaves 12 seats in region 0.
  spare = Stock { region: 0, on_hand: 2, for_display: 1 }
  item = Item { style: 9, size: 9 }
  trial.apply(List.filled_by(3060, n => :add_stock(Line { branch: Branch(100 + n), item }, spare)))
  for _ in 0..30 {
    size = [1, 1, 5, 30][rng.below(4)]
    trial.apply(world.batch(edit rng, trial.model, size))
    trial.check()
  }
}

test "they do when hundreds of customers want the same item" {
  var rng = random.new(1), trial = Trial { join: Join.new() }
  world = World { requests: each(170, 400), branches: 5, regions: 2, styles: 1, sizes: 1 }
  for _ in 0..100 {
    size = [1, 1, 30][rng.below(3)]
    trial.apply(world.batch(edit rng, trial.model, size))
    trial.check()
  }
}

test "they still do once the tables have grown" {
  var rng = random.new(1), trial = Trial { join: Join.new() }
  world = World { requests: 3000, branches: 6, regions: 2, styles: 250, sizes: 4 }
  for size in [9000, 1, 3000, 100] { trial.apply(world.batch(edit rng, trial.model, size)) }
  expect trial.join.request_count() > 1600 and trial.join.line_count() > 1600
  trial.check()
}

test "any batch at all is applied or refused as the model says" (batches: List<List<Change>>) {
  var trial = Trial { join: Join.new() }
  for batch in batches {
    trial.apply(batch)
    trial.check()
  }
}

// Returns the changes that lead from one state to another.
fn changes_between(from: Model, to: Model) -> List<Change> {
  from.requests.map((id, _) => Change.withdraw_request(id))
    + from.lines.map((line, _) => Change.withdraw_stock(line))
    + to.requests.map((id, request) => Change.add_request(id, request))
    + to.lines.map((line, stock) => Change.add_stock(line, stock))
}

test "a batch that ends where it began reports nothing" (seed: u64) {
  var rng = random.new(seed), trial = Trial { join: Join.new() }
  world = small_world(edit rng)
  trial.apply(world.batch(edit rng, trial.model, 30))

  var batch = List<Change>(), midway = copy trial.model
  for _ in 0..20 {
    change = world.change(edit rng, midway, true)
    expect midway.apply(change)
    batch.push(change)
  }

  expect trial.join.apply(batch + changes_between(midway, trial.model)) == stockmatch.Delta {}
  trial.check()
}

test "the seed doesn't even affect the order of the results" (seed: u64) {
  var rng = random.new(seed), model = Model {}, plain = Join.new(), seeded = Join.new(seed)
  world = small_world(edit rng)
  for _ in 0..10 {
    var batch = List<Change>()
    for _ in 0..10 {
      change = world.change(edit rng, model, true)
      expect model.apply(change)
      batch.push(change)
    }

    expect plain.apply(batch) == seeded.apply(batch)
  }
}

test "with holds too, neither the seed nor a refused batch affects any order" (seed: u64) {
  var rng = random.new(seed), model = Model {}, plain = Join.new(), disturbed = Join.new(seed)
  world = World { ..holding_world(edit rng), sending: each(0.0, 0.3) }
  for _ in 0..15 {
    doomed = world.allowed_batch(edit rng, model, rng.below(10)) + [:release(1000)]
    expect disturbed.apply(doomed) fails stockmatch.Refused { .. }
    batch = world.allowed_batch(edit rng, model, rng.below(20))
    model.apply_all(batch)
    expect plain.apply(batch) == disturbed.apply(batch)
  }
}

test "a refused batch doesn't even affect the order of later results" (seed: u64) {
  var rng = random.new(seed), model = Model {}, plain = Join.new(), disturbed = Join.new()
  world = varied_world(edit rng)
  for _ in 0..10 {
    doomed = world.allowed_batch(edit rng, model, rng.below(10)) + [:withdraw_request(1000)]
    expect disturbed.apply(doomed) fails stockmatch.Refused { .. }
    batch = world.allowed_batch(edit rng, model, rng.below(10))
    for change in batch { expect model.apply(change) }
    expect plain.apply(batch) == disturbed.apply(batch)
  }
}

test "they do past the 65,536th branch, after which no branch gets a seat" {
  var rng = random.new(1), trial = Trial { join: Join.new() }
  world = World { requests: 8, branches: 40, regions: 2, styles: 1, sizes: 2, loyalty: 0.8 }

  // These leave 12 seats. Most close again, and the rest are in the world's regions, for its item.
  item = Item { style: 0, size: 0 }
  opened = List.filled_by(65_524, n => Line { branch: Branch(100 + n), item })
  spare = Stock { region: 0, on_hand: 2, for_display: 1 }
  trial.apply(List.filled_by(opened.size, n => :add_stock(opened[n], Stock {
    ..spare,
    region: Region(n % 40),
  })))

  trial.apply(opened[..opened.size - 200].map(line => Change.withdraw_stock(line)))

  // A batch that takes the last seats and is then refused has to give them back.
  trial.apply(world.allowed_batch(edit rng, trial.model, 100) + [:withdraw_request(1000)])
  for _ in 0..100 {
    size = [1, 1, 5, 30][rng.below(4)]
    trial.apply(world.batch(edit rng, trial.model, size))
    trial.check()
  }

  newcomers =
    Set.of(trial.model.lines.keys().map(line => line.branch).filter(branch => Int(branch) < 40))
  expect newcomers.size > 24 and trial.reported.size > 50
}

// Gives two joins the same batches, which put 4,000 entries in each of their hash tables. A table
// first splits at 1,792.
fn grow_alike(edit one: Join, edit other: Join, edit model: Model) {
  // Each branch has a region, a style and a request of its own, and a line that fits no shelf.
  var batch = List<Change>()
  for n in 1..=4000 {
    (branch, region) = (Branch(20_000 + 7 * n), Region(10 + n))
    item = Item { style: u32(10 + n), size: 0 }
    stock = Stock { region, on_hand: 1000, for_display: 1 }
    batch.push(:add_stock(Line { branch, item }, stock))
    batch.push(
      :add_stock(Line { branch, item: Item { ..item, size: 1 } }, Stock { ..stock, region: 9 })
    )
    batch.push(:add_request(RequestId(1000 + n), Request { item, region, asked_at: none }))
  }

  for change in batch { expect model.apply(change) }
  for part in batch.chunks(500) { expect one.apply(part) == other.apply(part) }
}

test "nor does the seed affect the order once every table has split" {
  var rng = random.new(1), model = Model {}, plain = Join.new()
  var seeded = Join.new(each(1, 0x9e37_79b9_7f4a_7c15))

  // Keys have many matches here, on several pages and among the loose lines, so order shows.
  world = World {
    requests: 300,
    branches: 150,
    regions: 2,
    styles: 1,
    sizes: 2,
    counts: 12,
    spacing: 1_000_000,
    loyalty: 0.8,
  }

  var reported = 0
  for round in 0..40 {
    if round == 10 { grow_alike(edit plain, edit seeded, edit model) }
    batch = world.allowed_batch(edit rng, model, [1, 5, 200][round % 3])
    for change in batch { expect model.apply(change) }
    delta = plain.apply(batch)
    expect seeded.apply(batch) == delta
    reported += delta.gained.size + delta.lost.size
  }

  expect reported > 10_000
  for id, _ in model.requests { expect plain.matches_of(id) == seeded.matches_of(id) }
  expect plain.apply(changes_between(model, Model {}))
    == seeded.apply(changes_between(model, Model {}))
}
