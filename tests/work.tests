// Checks that a batch's work doesn't depend on keys that it doesn't touch. Work is counted in the
// steps that a test has run, so a busy machine makes no difference.
import random { Rng }
import runtime
import stockmatch { Branch, Change, Join, Line, Region, Request, RequestId, Stock }
import ./helpers { coat, coats_at, dress, larger_coat, stock_of }

const spare = stock_of(2)

fn steps_so_far() -> Int {
  runtime.read(:test_steps) else panic("a test counts its steps")
}

fn steps_for(edit join: Join, batch: [Change]) -> Int {
  start = steps_so_far()
  _ = join.apply(batch)
  steps_so_far() - start
}

// Returns a join in which 200 branches of region 1 have a coat to spare, and 20 customers who asked
// at branch 0 want one.
fn coat_chain() -> Join {
  var join = Join.new()
  _ = join.apply(List.filled_by(200, n => :add_stock(coats_at(n), spare)))
  _ = join.apply(List.filled_by(20, n => :add_request(RequestId(n), coat_asked_at(0))))
  join
}

fn coat_asked_at(branch: Branch) -> Request { Request { item: coat, region: 1, asked_at: branch } }

test "a dress in another region doesn't slow down corrections to requests for a coat" {
  var plain = coat_chain(), other = coat_chain()
  _ = other.apply([:add_stock(Line { branch: 5, item: dress }, Stock { ..spare, region: 7 })])
  batch = List.filled_by(20, n => Change.correct_request(RequestId(n), coat_asked_at(1)))
  expect steps_for(edit other, batch) < 2 * steps_for(edit plain, batch)
}

// Returns a join in which some branches opened in region 1, and now have coats to spare in a region
// where 20 customers want one.
fn redrawn_chain(branches: Int, region: Region) -> Join {
  var join = Join.new()
  lines = List.filled_by(branches, n => coats_at(n))
  _ = join.apply(lines.map(line => Change.add_stock(line, spare)))
  _ = join.apply(lines.map(line => Change.correct_stock(line, Stock { ..spare, region })))
  request = Request { ..coat_asked_at(0), region }
  _ = join.apply(List.filled_by(20, n => :add_request(RequestId(n), request)))
  join
}

// Returns corrections of where those customers asked.
fn asked_elsewhere(edit rng: Rng, region: Region) -> List<Change> {
  List.filled_by([1, 20][rng.below(2)], n => :correct_request(RequestId(n), Request {
    item: coat,
    region,
    asked_at: if rng.chance(0.8) { Branch(1 + rng.below(60)) } else { none },
  }))
}

test "correcting where requests were asked costs about the same once their branches have moved" {
  var plain = redrawn_chain(200, 1), moved = redrawn_chain(200, 2)
  seed = each(u64(1), 2, 3, 4, 5, 6)
  var rng = random.new(seed), same_rng = random.new(seed)
  expect steps_for(edit moved, asked_elsewhere(edit rng, 2))
    < 2 * steps_for(edit plain, asked_elsewhere(edit same_rng, 1))
}

test "the matches that corrected requests keep cost nothing, even if some lines change too" {
  region = each(Region(1), 2)
  var rng = random.new(1), few = redrawn_chain(100, region), many = redrawn_chain(1000, region)
  for _ in 0..30 {
    var batch = asked_elsewhere(edit rng, region)
    for n in 0..rng.below(4) {
      line = coats_at(10 * n + rng.below(10))
      batch.push(line_change(edit rng, few, line, 4, 2))
    }

    alone = steps_for(edit few, batch)
    expect steps_for(edit many, batch) < 2 * alone
  }
}

// Rows that have nothing to do with coats, of each kind that the join keeps in its own way.
type Bystander = request | shelved_line | deep_line | moved_line

// Returns the change that adds a bystander, or else the one that withdraws it.
fn Bystander.change(self, n: Int, is_addition: Bool) -> Change {
  (id, line) = (RequestId(1000 + n), Line { branch: Branch(n), item: dress })
  if not is_addition {
    return if self is :request { :withdraw_request(id) } else { :withdraw_stock(line) }
  }

  match self {
    :request => :add_request(id, Request { item: dress, region: 1, asked_at: none })
    :shelved_line => :add_stock(line, spare)
    :deep_line => :add_stock(line, Stock { ..spare, on_hand: 1000 })
    :moved_line => :add_stock(line, Stock { ..spare, region: 7 })
  }
}

// Returns an allowed change to one of a coat chain's requests. A correction may keep any field.
fn request_change(edit rng: Rng, join: Join, id: RequestId) -> Change {
  request = Request {
    item: if rng.chance(0.8) { coat } else { larger_coat },
    region: if rng.chance(0.8) { 1 } else { 2 },
    asked_at: if rng.chance(0.8) { Branch(rng.below(200)) } else { none },
  }

  if join.request(id) is none { return :add_request(id, request) }
  if rng.chance(0.2) { :withdraw_request(id) } else { :correct_request(id, request) }
}

fn line_change(edit rng: Rng, join: Join, line: Line, most: Int, regions: Int) -> Change {
  stock = Stock { ..spare, region: Region(1 + rng.below(regions)), on_hand: i32(rng.below(most)) }
  if join.stock(line) is none { return :add_stock(line, stock) }
  if rng.chance(0.2) { :withdraw_stock(line) } else { :correct_stock(line, stock) }
}

test "rows for another item make no batch slower, even if they change in it" (seed: u64) {
  var rng = random.new(seed), plain = coat_chain(), crowded = copy plain
  bystander = each(Bystander.all)
  _ = crowded.apply(List.filled_by(10, n => bystander.change(n, true)))

  // The coats' own lines may all fit their shelves, or some may not.
  (most, regions) = ([4, 100][rng.below(2)], 1 + rng.below(2))
  for round in 0..10 {
    var batch = List<Change>()
    for n in 0..20 {
      if rng.chance(0.6) { batch.push(request_change(edit rng, plain, RequestId(n))) }
      line = coats_at(10 * n)
      if rng.chance(0.2) {
        batch.push(line_change(edit rng, plain, line, most, regions))
      }
    }

    if rng.chance(0.2) { batch.truncate(1) }
    alone = steps_for(edit plain, batch)
    if rng.chance(0.5) { batch.push(bystander.change(round, false)) }

    // This leaves room for a few more lookups, and for the bystander's own change.
    expect steps_for(edit crowded, batch) < alone + alone / 4 + 3000
  }
}

// Returns a coat chain in which some dresses are held, 10 on each line.
fn with_dresses_held(count: Int) -> Join {
  var join = coat_chain(), batch = List<Change>()
  for n in 0..count {
    line = Line { branch: Branch(n / 10), item: dress }
    if n % 10 == 0 { batch.push(:add_stock(line, Stock { ..spare, on_hand: 11 })) }
    batch.extend([Bystander.request.change(n, true), :hold(RequestId(1000 + n), line.branch)])
  }

  _ = join.apply(batch)
  join
}

test "holds on another item only cost a batch that leaves them alone a lookup for each change" {
  var plain = coat_chain(), other = with_dresses_held(1000)
  batch = List.filled_by(each(1, 20), n => Change.correct_request(RequestId(n), coat_asked_at(1)))
  alone = steps_for(edit plain, batch)
  expect steps_for(edit other, batch) < alone + alone / 4
}

test "a batch that involves holds is no slower if there are many more elsewhere" {
  var few = with_dresses_held(10), many = with_dresses_held(2000)
  batches: List<List<Change>> = [
    [:hold(1, 1), :hold(2, 2), :hold(3, 3), :hold(4, 4), :hold(5, 5), :hold(6, 6)],
    [:release(1), :release(1000)],
    [:collect(2)],
    [:correct_stock(coats_at(3), Stock { ..spare, on_hand: 1 })],
    [:withdraw_stock(coats_at(4))],
    [:correct_request(5, coat_asked_at(5)), :withdraw_request(6)],
  ]

  for batch in batches {
    alone = steps_for(edit few, batch)
    expect steps_for(edit many, batch) < alone + alone / 4
  }
}
