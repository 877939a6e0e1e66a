// The stock side of the join: a flat hash table that finds the shelf for an item and a page of a
// region's branches. One lookup serves both to change a line and to find who offers an item.
//
// A line that doesn't fit a shelf is loose, and has a row in an ordinary Side. That's so if its
// counts have no code, if it isn't in its branch's region, or if its branch has no seat.
//
// A batch's changes are queued, `locate` finds their shelves, and `stage` writes their codes. The
// `offered` bits stay as they were last reported, so `commit` nets the changes to each line by
// comparing the two. A batch that's refused goes to `undo` instead. A line flips when its offer
// starts or ends.

part lines/probing, lines/queuing, lines/staging, lines/committing, proofs/lines

import ./grid { Grid, nowhere }
import ./notices { Notices }
import ./rows {
  Asker, Branch, Item, Line, Listing, Match, Region, RegionalItem, RequestId, Row, Stock, asks,
}
import ./scratch { recycle }
import ./seating { Seat, SeatNumber, Seating, seats_per_page }
import ./shelf {
  Code, Palette, Seats, Shelf, all_seats, first_seat, seats_combine, has_seat, is_loose,
  loose_offered, no_line,
}
import ./side { Side }

// A loose line in its branch's region is still offered by its shelf, and so isn't listed here.
pub data Loose { stock: Stock, is_shelved: Bool }

pub Loose is Row {
  Id = Line
  Member = Branch

  // Only an offered line is listed, so a probe never has to pass over the others.
  fn listing(self, line: Line) -> Listing<Branch>? {
    claim (result is not none) == (not @is_shelved and @stock.on_hand > @stock.for_display)
    claim if result is some(listed) {
      listed.member == line.branch
        and listed.key.item == line.item
        and listed.key.region == @stock.region
    }

    if @is_shelved or not @stock.is_offered() { return none }
    Listing { key: RegionalItem { region: @stock.region, item: line.item }, member: line.branch }
  }

  fn id_of(key: RegionalItem, branch: Branch) -> Line { Line { branch, item: key.item } }
}

// A change to a shelf. `index` is its position in the batch. Once it's written, `code` is the one
// that it replaced.
type Write {
  index: Int,
  item: Item,
  page: u32,
  shelf: u32,
  seat: SeatNumber,
  code: Code,
  is_addition: Bool,
}

pub type Lines {
  pub readonly seating: Seating,
  palette: Palette,
  shelves: Grid<Shelf>,
  loose: Side<Loose>,
  // The rest are empty between batches.
  writes: List<Write> = [],
  written: Size = 0,
  // Positions in `writes`, of those that may have started or ended an offer.
  flip_positions: List<Size> = [],
  // The item and page of each shelf that the batch took a line from.
  maybe_empty: List<(Item, u32)> = [],
  // What was stored when the batch began, and its writes as they were queued.
  pub readonly start: ProofOnly<StoredStock>,
  plan: ProofOnly<List<Write>> = proof_only([]),
  // What `stage` was told.
  pub readonly reports_flips: ProofOnly<Bool> = proof_only(false),
}

// The parts that last from one batch to the next.
pub spec type StoredStock {
  seating: Seating,
  palette: Palette,
  shelves: Grid<Shelf>,
  loose: Side<Loose>,
}

pub spec fn Lines.now(self) -> StoredStock {
  StoredStock { seating: @seating, palette: @palette, shelves: @shelves, loose: @loose }
}

// What the plain map of lines has, between batches.
pub spec fn StoredStock.stock(self, line: Line) -> Stock? {
  opaque
  seat = @seating.seat_of(line.branch)
  stock_in(seat, code_of(@shelves, line.item, seat), @loose.row(line), @palette)
}

// Whether a branch has a key's item to spare, in that key's region.
pub spec fn is_offer(stock: Stock?, key: RegionalItem) -> Bool {
  stock is some(row) and row.region == key.region and row.on_hand > row.for_display
}

pub spec fn StoredStock.offers(self, key: RegionalItem, branch: Branch) -> Bool {
  is_offer(@stock(Line { branch, item: key.item }), key)
}

pub spec fn Lines.is_idle(self) -> Bool {
  @now().is_consistent() and @writes.is_empty() and @written == 0 and @flip_positions.is_empty()
}

pub fn Lines.new(seed: u64) -> Lines {
  claim result.is_idle() and every line: Line { result.now().stock(line) is none }

  seating = Seating.new(seed)
  palette = Palette.new()
  shelves = Grid.new(seed, Shelf {})
  loose = Side<Loose>.new(seed)
  start: ProofOnly<StoredStock> = proof_only(StoredStock { seating, palette, shelves, loose })
  Lines { seating, palette, shelves, loose, start }
}

pub fn Lines.get(self, line: Line) -> Stock? {
  proved require @is_at_rest()
  claim result == @now().stock(line)

  if @seating.seat(line.branch) is some(seat) {
    shelf = @shelves.find(line.item, seat.page)
    code = if shelf == nowhere { no_line } else { @shelves.at(shelf).code(seat.number) }
    if code == no_line { return none }
    if not is_loose(code) { return @palette.decode(code, seat.region) }
  }

  @loose.get(line)?.stock
}

// Carries out a batch of one, and returns whether it started or ended an offer. Returns none, and
// does nothing, if it isn't allowed, needs a new seat, code or shelf, or has to do with a loose
// line.
pub inline fn Lines.write_now(edit self, line: Line, stock: Stock, is_addition: Bool) -> Bool? {
  spec was = (old self).now().stock(line)
  spec key = RegionalItem { region: stock.region, item: line.item }
  proved require @is_idle()
  claim if result is none { identical(self, old self) } else { @is_idle() }
  claim if result is some(has_flipped) {
    (was is none) == is_addition
      and (was is none or was?.region == stock.region)
      and has_flipped == (is_offer(was, key) != is_offer(stock, key))
      and every other: Line {
        @now().stock(other)
          == if other == line { some(stock) } else { (old self).now().stock(other) }
      }
  }

  seat = try @seating.seat(line.branch)
  code = @palette.known_code(stock)
  if stock.region != seat.region or code == no_line { return none }
  position = @shelves.find(line.item, seat.page)
  if position == nowhere { return none }
  shelf = @shelves.at(position)
  if not is_usual(shelf.code(seat.number), is_addition) { return none }
  was_offered = shelf.offers(seat.number)
  spec spot = Spot { item: line.item, page: seat.page, seat: seat.number }
  prove was_offered == is_marked(@shelves, spot) and is_usual(code_at(@shelves, spot), is_addition)
  prove was == stock_in(seat, code_at(@shelves, spot), none, @palette)
  prove was_offered == is_offer(was, key)
  write = Write { ..Write.new(0, line.item, seat, code, is_addition), shelf: position }
  _ = put_code(edit @shelves, write, code)
  put_offer(edit @shelves, write, stock.is_offered())
  proof line_was_written(@now(), (old self).now(), line, code)
  was_offered != stock.is_offered()
}

// Sets the code at a write's seat, and returns the one that was there.
inline fn put_code(edit shelves: Grid<Shelf>, write: Write, code: Code) -> Code {
  proved require write.is_located(shelves)
  claim result == code_at(old shelves, write.spot()) and has_same_shelves(shelves, old shelves)
  claim every spot: Spot { is_marked(shelves, spot) == is_marked(old shelves, spot) }
  claim every spot: Spot {
    code_at(shelves, spot) == if spot == write.spot() { code } else { code_at(old shelves, spot) }
  }

  var shelf = copy shelves.at(write.shelf)
  was = shelf.replace(write.seat, code)
  shelves.set(write.shelf, proof_only((write.item, write.page)), shelf)
  was
}

inline fn put_offer(edit shelves: Grid<Shelf>, write: Write, is_offered: Bool) {
  proved require write.is_located(shelves)
  claim has_same_shelves(shelves, old shelves)
  claim every spot: Spot { code_at(shelves, spot) == code_at(old shelves, spot) }
  claim every spot: Spot {
    is_marked(shelves, spot)
      == if spot == write.spot() { is_offered } else { is_marked(old shelves, spot) }
  }

  var shelf = copy shelves.at(write.shelf)
  shelf.set_offered(write.seat, is_offered)
  shelves.set(write.shelf, proof_only((write.item, write.page)), shelf)
}

// Whether a change to a line with this code is allowed, and leaves no loose row behind.
inline fn is_usual(was: Code, is_addition: Bool) -> Bool {
  if is_addition { was == no_line } else { was > loose_offered }
}
