// The owner's cases for batches that report nothing, among very many matches. The limit counts all
// the memory that's allocated, even if it's never touched.
import stockmatch { Branch, Change, Delta, Join, Region, Request, RequestId }
import tasks
import /tests/helpers { apply_quietly, coat, coats_at, stock_of }

const limits = tasks.Limits { memory: 200_000_000 }

fn wanted(region: Region, asked_at: Branch) -> Request { Request { item: coat, region, asked_at } }

// Moves every line and request to another region, and then corrects where each request was asked.
fn redraw_regions() {
  (branches, requests) = (2000, 20_000)
  var join = Join.new()
  _ = join.apply(List.filled_by(branches, n => :add_stock(coats_at(n), stock_of(2, 1))))
  for n in 0..requests {
    _ = join.apply([:add_request(RequestId(n), wanted(1, 5000))])
  }

  move = List.filled_by(branches, n => Change.correct_stock(coats_at(n), stock_of(2, 2)))
    + List.filled_by(requests, n => Change.correct_request(RequestId(n), wanted(2, 5000)))
  apply_quietly(edit join, move)

  corrections = List.filled_by(requests, n => Change.correct_request(RequestId(n), wanted(2, 5001)))
  start = Clock.monotonic()
  apply_quietly(edit join, corrections)
  elapsed = Clock.monotonic() - start
  if elapsed > 500ms { panic("the corrections took {elapsed}") }
}

// Takes a line above its display amount and back, at the branch where every request was asked, and
// keeps all the results. Each batch has its correction some number of times.
fn keep_results(repeats: Int) {
  var join = Join.new(), log = List<Delta>()
  _ = join.apply([:add_stock(coats_at(1), stock_of(1, 1))])
  _ = join.apply(List.filled_by(10_000, n => :add_request(RequestId(n), wanted(1, 1))))
  for round in 0..10_000 {
    correction: Change =
      :correct_stock(coats_at(1), stock_of(if round % 2 == 0 { 2 } else { 1 }, 1))
    log.push(join.apply(List.filled(repeats, correction)))
  }

  if log.any(delta => delta != Delta {}) { panic("expected every result to be empty") }
  Console.print("kept {log.size} empty results")
}

fn main() {
  tasks.isolated(limits, () => redraw_regions())
  for repeats in [1, 3] { tasks.isolated(limits, () => keep_results(repeats)) }
}
