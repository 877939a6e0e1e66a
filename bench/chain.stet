// Makes up the changes of a chain that opens and then trades, and keeps a plain record of them.
import random { Rng }
import stockmatch { Branch, Change, Item, Line, Match, Region, Request, RequestId, Stock }

// A line has up to `most` on hand. `by_item` opens each item at every branch in turn, and the
// others open branch by branch. In `scattered`, a line's region depends on its style too.
pub table Shape | branches: Int | regions: Int | styles: Int | most: Int {
  usual         | 500           | 12           | 2500        | 5
  by_item       | 500           | 12           | 2500        | 5
  one_region    | 500           | 1            | 2500        | 5
  deep_stock    | 500           | 12           | 2500        | 250
  franchise     | 25_000        | 12           | 50          | 5
  scattered     | 500           | 12           | 2500        | 5
  tiny          | 5             | 2            | 5           | 5
}

const size_count = 8

pub type Work = stock | requests | trade

pub data Phase { work: Work, changes: Int, batch_size: Int }

type Open { id: RequestId, branch: u32, item: u32 }

pub type Chain {
  shape: Shape,
  styles: Int,
  rng: Rng,
  // What each line has on hand.
  counts: List<u8>,
  open: List<Open> = [],
  last_id: Int = 0,
}

pub fn Chain.new(shape: Shape, styles: Int) -> Chain {
  counts = List.filled(shape.branches * styles * size_count, u8(0))
  Chain { shape, styles, rng: random.new(1), counts }
}

// It opens its lines and some requests, and then trades in three sizes of batch, with `trades`
// changes in each.
pub fn Chain.phases(self, requests: Int, trades: Int) -> List<Phase> {
  opening: List<Phase> = [
    Phase { work: :stock, changes: @counts.size, batch_size: 10_000 },
    Phase { work: :requests, changes: requests, batch_size: 10_000 },
  ]

  opening + [1, 30, 1000].map(batch_size => Phase { work: :trade, changes: trades, batch_size })
}

// Makes a phase's changes, and hands them over many batches at a time.
pub fn Chain.run<E>(edit self, phase: Phase, handle: fn([Change]) fails E) fails E {
  var changes = List<Change>()
  for first in 0..phase.changes by 30_000 {
    changes.clear()
    for index in first..min(first + 30_000, phase.changes) {
      changes.push(match phase.work {
        :stock => @open_line(index)
        :requests => @open_request()
        :trade => @trade()
      })
    }

    handle(changes)
  }
}

// Finds every match, by trying each open request at each branch.
pub fn Chain.fresh_join(self) -> List<Match> {
  var matches = List<Match>()
  for open in @open {
    request = @request(open)
    for branch in 0..@shape.branches {
      if branch == open.branch or @region(branch, open.item) != request.region { continue }
      (line, stock) = @row(branch, open.item)
      if stock.on_hand > stock.for_display {
        matches.push(Match { request: open.id, branch: line.branch, item: line.item })
      }
    }
  }

  matches
}

fn Chain.items(self) -> Int { @styles * size_count }

pub fn item_at(index: Int) -> Item {
  Item { style: u32(index / size_count), size: u32(index % size_count) }
}

fn Chain.region(self, branch: Int, item: Int) -> Region {
  Region((if @shape is :scattered { branch + item / size_count } else { branch }) % @shape.regions)
}

fn Chain.row(self, branch: Int, item: Int) -> (Line, Stock) {
  on_hand = i32(@counts[branch * @items() + item])
  stock = Stock { region: @region(branch, item), on_hand, for_display: 1 }
  (Line { branch: Branch(branch), item: item_at(item) }, stock)
}

fn Chain.request(self, open: Open) -> Request {
  region = @region(open.branch, open.item)
  Request { item: item_at(open.item), region, asked_at: Branch(open.branch) }
}

// Four picks in five fall on a fifth of the styles.
fn Chain.pick_item(edit self) -> Int {
  offset = if @rng.below(5) < 4 { 0 } else { 1 + @rng.below(4) }
  style = 5 * @rng.below(@styles / 5) + offset
  style * size_count + @rng.below(size_count)
}

fn Chain.pick_request(edit self, id: RequestId) -> Open {
  Open { id, branch: u32(@rng.below(@shape.branches)), item: u32(@pick_item()) }
}

fn Chain.open_line(edit self, index: Int) -> Change {
  (branch, item) = if @shape is :by_item {
    (index % @shape.branches, index / @shape.branches)
  } else {
    (index / @items(), index % @items())
  }

  @counts[branch * @items() + item] = u8(@rng.below(@shape.most + 1))
  (line, stock) = @row(branch, item)
  :add_stock(line, stock)
}

fn Chain.open_request(edit self) -> Change {
  @last_id += 1
  open = @pick_request(RequestId(@last_id))
  @open.push(open)
  :add_request(open.id, @request(open))
}

// A sale of one, or a delivery to an empty line.
fn Chain.sell_or_deliver(edit self) -> Change {
  branch = @rng.below(@shape.branches)
  item = @pick_item()
  edit count = @counts[branch * @items() + item]
  count = if count > 0 { count - 1 } else { u8(1 + @rng.below(@shape.most)) }
  (line, stock) = @row(branch, item)
  :correct_stock(line, stock)
}

fn Chain.trade(edit self) -> Change {
  kind = @rng.below(100)
  if kind < 85 { return @sell_or_deliver() }
  if kind < 92 or @open.is_empty() { return @open_request() }
  at = @rng.below(@open.size)
  if kind < 99 { return :withdraw_request(@open.swap_remove(at).id) }

  // Half of the corrections only change where the customer asked.
  was = @open[at]
  picked = @pick_request(was.id)
  @open[at] = if @rng.chance(0.5) { picked } else { Open { ..picked, item: was.item } }
  :correct_request(was.id, @request(@open[at]))
}
