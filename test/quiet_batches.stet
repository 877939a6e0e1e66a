// The owner's cases for batches that report nothing, among very many matches. The limit counts all
// the memory that's allocated, even if it's never touched.
import stockmatch { Branch, Change, Delta, Item, Join, Line, Region, Request, RequestId, Stock }
import tasks

const limits = tasks.Limits { memory: 200_000_000 }

const coat = Item { style: 100, size: 12 }

fn coats_at(branch: Int) -> Line { Line { branch: Branch(branch), item: coat } }

fn holding(on_hand: i32, region: Region) -> Stock { Stock { region, on_hand, for_display: 1 } }

fn wanted(region: Region, asked_at: Branch) -> Request { Request { item: coat, region, asked_at } }

fn apply_quietly(edit join: Join, batch: [Change]) -> Delta {
  delta = join.apply(batch)
  if delta != Delta {} { panic("expected no change to the matches") }
  delta
}

// Moves every line and request to another region, and then corrects where each request was asked.
fn redraw_regions() {
  (branches, requests) = (2000, 20_000)
  var join = Join.new()
  _ = join.apply(List.filled_by(branches, n => :add_stock(coats_at(n), holding(2, 1))))
  for n in 0..requests {
    _ = join.apply([:add_request(RequestId(n), wanted(1, 5000))])
  }

  move = List.filled_by(branches, n => Change.correct_stock(coats_at(n), holding(2, 2)))
    + List.filled_by(requests, n => Change.correct_request(RequestId(n), wanted(2, 5000)))
  _ = apply_quietly(edit join, move)

  corrections = List.filled_by(requests, n => Change.correct_request(RequestId(n), wanted(2, 5001)))
  start = Clock.monotonic()
  _ = apply_quietly(edit join, corrections)
  elapsed = Clock.monotonic() - start
  if elapsed > 500ms { panic("the corrections took {elapsed}") }
}

// Takes a line above its display amount and back, at the branch where every request was asked, and
// keeps all the results. Each batch has its correction some number of times.
fn keep_results(repeats: Int) {
  var join = Join.new(), log = List<Delta>()
  _ = join.apply([:add_stock(coats_at(1), holding(1, 1))])
  _ = join.apply(List.filled_by(10_000, n => :add_request(RequestId(n), wanted(1, 1))))
  for round in 0..10_000 {
    correction: Change = :correct_stock(coats_at(1), holding(if round % 2 == 0 { 2 } else { 1 }, 1))
    log.push(apply_quietly(edit join, List.filled(repeats, correction)))
  }

  Console.print("kept {log.count(delta => delta == Delta {})} empty results")
}

fn main() {
  tasks.isolated(limits, () => redraw_regions())
  for repeats in [1, 3] { tasks.isolated(limits, () => keep_results(repeats)) }
}
