// Checks that neither a batch nor its result takes memory for the matches that it doesn't report.
import stockmatch { Branch, Change, Delta, Join, Line, Region, Request, RequestId, Stock, Transfer }
import tasks
import /tests/helpers { coat, coats_at, dress }

const branches = 500
const requests = 4000

// This has room for a join, a batch and a few reported matches for each request. It counts all the
// memory that's allocated, even if it's never touched.
const limits = tasks.Limits { memory: 8_000_000 }

// The lines, of each kind that the join keeps in its own way. Their branches open in region 1, and
// the last kind's come after all of its seats are taken.
table Kind | region: Region | on_hand: i32 | first_branch: Int {
  shelved  | 1              | 3            | 0
  deep     | 1              | 1000         | 0
  moved    | 2              | 3            | 0
  unseated | 1              | 3            | 4000
}

fn Kind.line(self, n: Int) -> Line { coats_at(@first_branch + n) }

fn Kind.stock(self, region: Region) -> Stock { Stock { region, on_hand: @on_hand, for_display: 1 } }

fn Kind.last_one(self) -> Stock { Stock { ..@stock(@region), for_display: u32(@on_hand - 1) } }

// Returns a join that has no coats yet.
fn Kind.seated(self) -> Join {
  var join = Join.new()
  _ = join.apply(
    List.filled_by(4000, n => :add_stock(Line { branch: Branch(n), item: dress }, @stock(1)))
  )

  join
}

// Returns a join in which every request is matched with every branch but its own.
fn Kind.opened(self) -> Join {
  var join = @seated()
  _ = join.apply(List.filled_by(branches, n => :add_stock(@line(n), @stock(@region))))
  for n in 0..requests {
    request = Request { item: coat, region: @region, asked_at: @line(n % branches).branch }
    _ = join.apply([:add_request(RequestId(n), request)])
  }

  join
}

type LineChange = correction | delivery | reloading | one_sells_out

// Returns the changes that leave the nth line in a region.
fn LineChange.changes(self, kind: Kind, n: Int, region: Region) -> List<Change> {
  (line, stock) = (kind.line(n), kind.stock(region))
  match self {
    :correction => [:correct_stock(line, stock)]
    :delivery => [:correct_stock(line, Stock { ..stock, on_hand: 2000 })]
    :reloading => [:withdraw_stock(line), :add_stock(line, stock)]
    :one_sells_out => [
      :correct_stock(line, if n == 0 { Stock { ..stock, on_hand: 1 } } else { stock }),
    ]
  }
}

type RequestChange = same_branch | other_branch | no_branch | reloading | brief_hold

// Returns the changes that leave the nth request in a region, once the lines are there.
fn RequestChange.changes(self, kind: Kind, n: Int, region: Region) -> List<Change> {
  id = RequestId(n)
  request = Request { item: coat, region, asked_at: kind.line(n % branches).branch }
  elsewhere = Request { ..request, asked_at: kind.line((n + 1) % branches).branch }
  match self {
    :same_branch => [:correct_request(id, request)]
    :other_branch => [:correct_request(id, elsewhere)]
    :no_branch => [:correct_request(id, Request { ..request, asked_at: none })]
    :reloading => [:withdraw_request(id), :add_request(id, elsewhere)]
    :brief_hold => [
      :correct_request(id, elsewhere),
      :hold(id, kind.line(if (n + 1) % branches == 1 { 2 } else { 1 }).branch),
      :release(id),
    ]
  }
}

// Tries each way of changing every request with each way of changing the lines. The limit comes to
// 4 bytes for each match that stands.
fn check_batches(kind: Kind) {
  opened = kind.opened()
  for region in [Region(1), 2, 3] {
    for of_lines in LineChange.all {
      for of_requests in RequestChange.all {
        batch = List.filled_by(branches, n => of_lines.changes(kind, n, region)).flatten()
          + List.filled_by(requests, n => of_requests.changes(kind, n, region)).flatten()
        Console.print("{kind.name} to region {region}: {of_lines.name}, {of_requests.name}")
        tasks.isolated(limits, () => {
          var join = copy opened
          _ = join.apply(batch)
        })
      }
    }
  }
}

// What happens again and again at a branch where every request was asked.
type Churn = sale | repeated_sale | closure | transfer | hold | requests_leave | requests_move

// Returns a batch that ends the matches which that branch would have with those requests, and one
// that starts them again. The branch has one coat to spare, which one other customer hears of.
fn Churn.batches(self, kind: Kind, wanted: Request) -> [List<Change>; 2] {
  (line, stock) = (kind.line(0), kind.last_one())
  sale: Change = :correct_stock(line, Stock { ..stock, on_hand: stock.on_hand - 1 })
  delivery: Change = :correct_stock(line, stock)
  sent = Transfer { item: coat, from: line.branch, to: kind.line(1).branch, count: 1 }
  ids = List.filled_by(requests, n => RequestId(n))
  match self {
    :sale => [[sale], [delivery]]
    :repeated_sale => [[sale, delivery, sale], [delivery, delivery]]
    :closure => [[:withdraw_stock(line)], [:add_stock(line, stock)]]
    :transfer => [[:transfer(sent)], [:transfer(Transfer { ..sent, from: sent.to, to: sent.from })]]
    :hold => [[:hold(requests, line.branch)], [:release(requests)]]
    :requests_leave => [
      ids.map(id => Change.withdraw_request(id)),
      ids.map(id => Change.add_request(id, wanted)),
    ]
    :requests_move => [
      ids.map(id => Change.correct_request(id, Request { ..wanted, region: 8 })) + [sale],
      ids.map(id => Change.correct_request(id, wanted)) + [delivery],
    ]
  }
}

// Keeps 500 results that have one match at most. The limit comes to 4 bytes for each request in
// each.
fn keep_results(kind: Kind, churn: Churn) {
  var join = kind.seated(), log = List<Delta>()
  wanted = Request { item: coat, region: kind.region, asked_at: kind.line(0).branch }
  _ = join.apply(List.filled_by(requests, n => :add_request(RequestId(n), wanted)))
  _ = join.apply([
    :add_request(requests, Request { ..wanted, asked_at: none }),
    :add_stock(kind.line(0), kind.last_one()),
    :add_stock(kind.line(1), kind.stock(9)),
  ])

  batches = churn.batches(kind, wanted)
  for round in 0..500 { log.push(join.apply(batches[round % 2])) }
  if log.any(delta => delta.gained.size + delta.lost.size > 1) { panic("too much was reported") }
}

fn main() {
  for kind in Kind.all {
    check_batches(kind)
    for churn in Churn.all {
      Console.print("{kind.name}: results of {churn.name}")
      tasks.isolated(limits, () => keep_results(kind, churn))
    }
  }
}
