// Times the join on a chain of 1,000 branches in 20 regions, with one request for every 20 stock
// lines. Its argument is the number of lines, in thousands.
import random { Rng }
import stockmatch { Branch, Change, Join, Line, Region, Request, RequestId, Stock }
import ./chain { item_at }

const branch_count = 1000
const region_count = 20
const changes_per_trial = 1_000_000

// The join that's being timed, in which every branch has a line for every item.
type Bench { join: Join, item_count: Int, rng: Rng, oldest_request: Int = 0, next_request: Int = 0 }

type Trial = load | sales | restocking | requests

fn line_at(index: Int) -> Line {
  Line { branch: Branch(index % branch_count), item: item_at(index / branch_count) }
}

fn stock_of(line: Line, on_hand: Int) -> Stock {
  Stock { region: Region(Int(line.branch) % region_count), on_hand: i32(on_hand), for_display: 1 }
}

fn Bench.line_count(self) -> Int { @item_count * branch_count }

// Returns the change at an index of a trial.
fn Bench.change(edit self, trial: Trial, index: Int) -> Change {
  match trial {
    :load if index < @line_count() => :add_stock(line_at(index), stock_of(line_at(index), 9))
    :load => @new_request()
    // No line starts or stops being offered.
    :sales => @recount(2 + @rng.below(8))
    // About half of the lines do.
    :restocking => @recount(@rng.below(4))
    :requests if index % 2 == 0 => @new_request()
    :requests => {
      @oldest_request += 1
      :withdraw_request(RequestId(@oldest_request - 1))
    }
  }
}

fn Bench.recount(edit self, on_hand: Int) -> Change {
  line = line_at(@rng.below(@line_count()))
  :correct_stock(line, stock_of(line, on_hand))
}

fn Bench.new_request(edit self) -> Change {
  branch = @rng.below(branch_count)
  request = Request {
    item: item_at(@rng.below(@item_count)),
    region: Region(branch % region_count),
    asked_at: Branch(branch),
  }

  @next_request += 1
  :add_request(RequestId(@next_request - 1), request)
}

// Only the calls of `apply` are timed, and not the making of their batches.
fn Bench.time(edit self, trial: Trial, count: Int, batch_size: Int) {
  var total = 0s, slowest = 0s, reported = 0
  for first in 0..count by 1000 {
    changes = List.filled_by(min(1000, count - first), offset => @change(trial, first + offset))
    start = Clock.monotonic()
    for batch in changes.chunks(batch_size) {
      delta = @join.apply(batch)
      reported += delta.gained.size + delta.lost.size
    }

    elapsed = Clock.monotonic() - start
    total += elapsed
    slowest = max(slowest, elapsed)
  }

  Console.print(
    "{trial.name.pad_end(10)} in batches of {"{batch_size}".pad_start(4)}: "
      + "{total.micros() * 1000 / count} ns and {(F64(reported) / F64(count)).to_fixed(1)} matches "
      + "a change, at worst {slowest} for 1,000"
  )
}

fn main() -> u8 {
  item_count = Env.args().first()?.to_int() else 0
  if item_count < 1 {
    Log.line("usage: bench THOUSANDS_OF_LINES")
    return 2
  }

  var bench = Bench { join: Join.new(), item_count, rng: random.new(1) }
  bench.time(:load, bench.line_count() + bench.line_count() / 20, 1000)
  for trial in [Trial.sales, :restocking, :requests] {
    for batch_size in [1000, 1] { bench.time(trial, changes_per_trial, batch_size) }
  }

  0
}
