// Checks that a batch's work depends on the keys that it touches, and not on the size of the chain.
// Each trial is timed on a small join and on one that's 1,000 times as large.
import stockmatch { Change, Item, Join, Line, Request, RequestId, Stock }
import /tests/helpers { apply_quietly, coat, coats_at, send, stock_of }

const small = 1000
const large = 1_000_000

// Work that grew with the join would take about 1,000 times as long, so this leaves ample room for
// cache misses and a busy machine.
const max_slowdown = 10

const wanted = Request { item: coat, region: 1, asked_at: none }
const spare = stock_of(5)
const display_only = stock_of(1)

type Trial =
  | other_keys
  | many_requests
  | many_display_only_lines
  | many_offered_lines
  | other_holds
  | many_holds
  | transfer_among_lines
  | transfer_among_holds

// Returns the changes that add the nth part of a trial's join.
fn Trial.filler(self, n: Int) -> List<Change> {
  match self {
    :other_keys | :other_holds => {
      item = Item { style: u32(n + 1), size: 0 }
      request = Request { ..wanted, item }
      rows: List<Change> = [
        :add_stock(Line { branch: 1, item }, spare),
        :add_request(RequestId(n + 1), request),
      ]
      if self is :other_holds { rows + [:hold(RequestId(n + 1), 1)] } else { rows }
    }
    :many_requests => [:add_request(RequestId(n + 1), wanted)]
    :many_display_only_lines => [:add_stock(coats_at(n + 1), display_only)]
    :many_offered_lines | :transfer_among_lines => [:add_stock(coats_at(n + 1), spare)]
    :many_holds | :transfer_among_holds => {
      stock = Stock { ..spare, on_hand: i32(n + 2) }
      delivery: Change = if n == 0 {
        :add_stock(coats_at(0), stock)
      } else {
        :correct_stock(coats_at(0), stock)
      }

      [delivery, :add_request(RequestId(n + 1), wanted), :hold(RequestId(n + 1), 0)]
    }
  }
}

// Makes a few changes to the coat's key, which leave the join as it was.
fn Trial.run(self, edit join: Join, round: Int) {
  match self {
    :other_keys | :many_display_only_lines => {
      gained = join.apply([:add_request(0, wanted), :add_stock(coats_at(0), spare)]).gained
      lost = join.apply([:withdraw_request(0), :withdraw_stock(coats_at(0))]).lost
      if gained.size != 1 or lost != gained { panic("expected one match to come and go") }
    }
    :many_requests => {
      id = RequestId(round + 1)
      apply_quietly(edit join, [:withdraw_request(id), :add_stock(coats_at(0), display_only)])
      apply_quietly(edit join, [:add_request(id, wanted)])
      apply_quietly(edit join, [:correct_stock(coats_at(0), spare), :withdraw_stock(coats_at(0))])
    }
    :many_offered_lines => {
      line = coats_at(round + 1)
      apply_quietly(edit join, [:correct_stock(line, display_only)])
      apply_quietly(edit join, [:add_request(0, wanted), :withdraw_request(0)])
      apply_quietly(edit join, [:correct_stock(line, spare)])
    }
    :other_holds => {
      apply_quietly(edit join, [
        :add_request(0, wanted),
        :add_stock(coats_at(0), spare),
        :hold(0, 0),
      ])
      expect_broken(edit join, [:withdraw_stock(coats_at(0))])
      apply_quietly(edit join, [:withdraw_request(0)])
    }
    :many_holds => {
      id = RequestId(round + 1)
      stock = join.stock(coats_at(0)) else panic("the line is missing")
      sold = Stock { ..stock, on_hand: stock.on_hand - 1 }
      apply_quietly(edit join, [:release(id), :hold(id, 0)])
      expect_broken(edit join, [:correct_stock(coats_at(0), sold)])
      apply_quietly(edit join, [:correct_stock(coats_at(0), stock), :hold(id, 0)])
    }
    :transfer_among_lines => {
      apply_quietly(edit join, [send(4, from: round + 1, to: small - round)])
      apply_quietly(edit join, [send(4, from: small - round, to: round + 1)])
    }
    :transfer_among_holds => {
      empty = Stock { ..spare, on_hand: 0 }
      id = RequestId(round + 1)
      apply_quietly(edit join, [
        :add_stock(coats_at(1), empty),
        :release(id),
        send(1, from: 0, to: 1),
      ])
      apply_quietly(edit join, [
        :correct_stock(coats_at(1), spare),
        send(1, from: 1, to: 0),
        :withdraw_stock(coats_at(1)),
        :hold(id, 0),
      ])
    }
  }
}

fn expect_broken(edit join: Join, batch: [Change]) {
  if join.apply(batch).broken.size != 1 { panic("expected one hold to break") }
}

// Returns the best of many timings, since a busy machine can only make one longer.
fn Trial.time(self, size: Int) -> Duration {
  var join = Join.new(), batch = List<Change>(), gained = 0
  for n in 0..size { batch.append(@filler(n)) }

  // A part has up to three changes, which have to be in one batch.
  for part in batch.chunks(12_000) { gained += join.apply(part).gained.size }
  if gained != (if self is :other_keys { size } else { 0 }) { panic("wrong matches on loading") }

  var best = 1h
  for first in 0..small by 50 {
    start = Clock.monotonic()
    for round in first..first + 50 {
      for _ in 0..10 { @run(edit join, round) }
    }

    best = min(best, Clock.monotonic() - start)
  }

  best
}

fn main() -> u8 {
  for trial in Trial.all {
    on_small = trial.time(small)
    on_large = trial.time(large)
    Console.print("{trial.name}: {on_small} on the small join, and {on_large} on the large")
    if on_large > on_small * max_slowdown { return 1 }
  }

  0
}
