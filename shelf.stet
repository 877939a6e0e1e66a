// Packs an item's lines at a page of branches into 32 bytes, with four bits for each line's counts.
import ./rows { Region, Stock }
import ./seating { SeatNumber, seats_per_page }

// What a shelf stores for a seat: one of these three, or else a pair of counts in the Palette.
pub type Code = u8 where it < 16

pub const no_line: Code = 0

// A loose line's row is kept in another table. The second code is for one that the shelf offers.
pub const loose: Code = 1
pub const loose_offered: Code = 2

pub inline fn is_loose(code: Code) -> Bool { code == loose or code == loose_offered }

// A mask with a bit for each seat of a page.
pub type Seats = u64 where it < 1 << seats_per_page

pub const all_seats: Seats = (1 << seats_per_page) - 1

// `offered` has the seats whose lines are offered in the page's region.
pub data Shelf { offered: Seats = 0, codes: [u8; seats_per_page / 2] = [0; seats_per_page / 2] }

// `code`, for claims that needn't know how it's packed.
pub spec fn Shelf.code_at(self, seat: SeatNumber) -> Code {
  opaque

  claim if @codes == Shelf {}.codes { result == no_line }

  (@codes[seat / 2] >> (4 * (seat % 2))) & 15
}

pub inline fn Shelf.code(self, seat: SeatNumber) -> Code {
  claim result == @code_at(seat)

  (@codes[seat / 2] >> (4 * (seat % 2))) & 15
}

// Returns the code that was there.
pub inline fn Shelf.replace(edit self, seat: SeatNumber, code: Code) -> Code {
  claim result == (old self).code_at(seat) and @code_at(seat) == code and @offered == old @offered
  claim every other: SeatNumber {
    other == seat or @code_at(other) == (old self).code_at(other)
  }

  was = @code(seat)
  @codes[seat / 2] ^= (was ^ code) << (4 * (seat % 2))
  was
}

// Whether a mask has a seat's bit.
pub spec fn has_seat(mask: u64, seat: SeatNumber) -> Bool {
  opaque

  claim if mask == 0 { not result }

  has_bit(mask, seat)
}

pub proof fn seats_combine(one: u64, other: u64) {
  claim every seat: SeatNumber {
    has_seat(one & other, seat) == (has_seat(one, seat) and has_seat(other, seat))
  }
}

pub proof fn first_seat(mask: u64) {
  require mask != 0

  spec first = mask.trailing_zeros()
  claim every seat: SeatNumber { seat > first or has_seat(mask, seat) == (seat == first) }
  claim every seat: SeatNumber {
    has_seat(mask & (mask - 1), seat) == (has_seat(mask, seat) and seat != first)
  }
}

pub inline fn Shelf.offers(self, seat: SeatNumber) -> Bool {
  claim result == has_seat(@offered, seat)

  ((@offered >> seat) & 1) == 1
}

pub inline fn Shelf.set_offered(edit self, seat: SeatNumber, is_offered: Bool) {
  claim @codes == old @codes
  claim every other: SeatNumber {
    has_seat(@offered, other)
      == if other == seat { is_offered } else { has_seat(old @offered, other) }
  }

  @offered = (@offered & ~(u64(1) << seat)) | (u64(is_offered) << seat)
}

// Only counts in these ranges can get a code, which lets a small array find it.
const least_on_hand = -4
const on_hand_span = 32
const display_span = 8

pub type CodeCount = u8 where loose_offered < it <= 16

// A branch stocks only a few of a garment in one size, so a few pairs of counts cover most lines.
// The first such pairs that are seen get the codes, and keep them.
pub type Palette {
  // The code for each pair, or `no_line` if it has none.
  codes: [Code; on_hand_span * display_span] = [no_line; on_hand_span * display_span],
  counts: [(i32, u32); 16] = [(0, 0); 16],
  // A bit for each code that's offered.
  offered: u32 = 1 << loose_offered,
  pub readonly used: CodeCount = loose_offered + 1,
  // How many were used before this batch.
  pub readonly kept: CodeCount = loose_offered + 1,
}
  claim @kept <= @used
  // The array leads to a code in use, which has those very counts.
  claim every at, code in @codes {
    code == no_line or (loose_offered < code < @used and is_place_of(@counts[code], at))
  }
  claim every code in 0..16 {
    has_bit(@offered, code)
      == if loose_offered < code < @used {
        @counts[code].0 > @counts[code].1
      } else {
        code == loose_offered
      }
  }

spec fn is_place_of(counts: (i32, u32), at: Int) -> Bool {
  counts.0 == at / display_span + least_on_hand and counts.1 == at % display_span
}

// The counts that a code stands for, on hand and for display, or none if it isn't in use.
pub spec fn Palette.meaning(self, code: Code) -> (i32, u32)? {
  opaque

  claim (result is not none) == (loose_offered < code < @used)

  if loose_offered < code < @used { @counts[code] } else { none }
}

pub spec fn Palette.means(self, code: Code, stock: Stock) -> Bool {
  @meaning(code) == (stock.on_hand, stock.for_display)
}

// Whether a shelf offers a line that has a code.
pub spec fn Palette.offers(self, code: Code) -> Bool {
  if @meaning(code) is some((on_hand, for_display)) {
    on_hand > for_display
  } else {
    code == loose_offered
  }
}

// Whether the codes below a count mean what they did in another palette.
pub spec fn Palette.agrees_with(self, other: Palette, count: CodeCount) -> Bool {
  every code: Code { code >= count or @meaning(code) == other.meaning(code) }
}

pub fn Palette.new() -> Palette {
  claim result.kept == result.used

  Palette {}
}

// Returns the code that some counts have already, or `no_line` if they have none.
pub inline fn Palette.known_code(self, stock: Stock) -> Code {
  claim result == no_line or @means(result, stock)

  @codes[place_of(stock) else return no_line]
}

// Returns the code for a line on a page of the given region.
pub fn Palette.encode(edit self, stock: Stock, region: Region) -> Code {
  claim @kept == old @kept and @used >= old @used and @agrees_with(old self, old @used)
  claim is_loose(result) or (@means(result, stock) and stock.region == region)

  // A shelf only offers a line of its own region, with more than it keeps for display.
  claim @offers(result) == (stock.region == region and stock.on_hand > stock.for_display)

  if stock.region != region { return loose }
  if place_of(stock) is some(at) {
    if @codes[at] == no_line and @used < 16 { @codes[at] = @assign(stock) }
    if @codes[at] != no_line { return @codes[at] }
  }

  if stock.is_offered() { loose_offered } else { loose }
}

inline fn place_of(stock: Stock) -> Int? {
  row = Int(stock.on_hand) - least_on_hand
  if not (0 <= row < on_hand_span and stock.for_display < display_span) { return none }
  row * display_span + stock.for_display
}

pub fn Palette.decode(self, code: Code, region: Region) -> Stock {
  require code > loose_offered
  claim result.region == region
  claim if code < @used { @means(code, result) }

  (on_hand, for_display) = @counts[code]
  Stock { region, on_hand, for_display }
}

pub inline fn Palette.is_offered(self, code: Code) -> Bool {
  claim result == @offers(code)

  ((@offered >> code) & 1) == 1
}

pub inline fn Palette.keep_new_codes(edit self) { @kept = @used }

// Which lines are loose affects the order of results, so a refused batch gives its codes back.
pub fn Palette.drop_new_codes(edit self) {
  claim @used == old @kept and @kept == old @kept and @agrees_with(old self, @kept)

  for edit code in @codes {
    if code >= @kept { code = no_line }
  }

  @offered &= (1 << @kept) - 1
  @used = @kept
}

fn Palette.assign(edit self, stock: Stock) -> Code {
  require @used < 16
  claim @means(result, stock) and @codes == old @codes
  claim @kept == old @kept and @used == old @used + 1 and @agrees_with(old self, old @used)

  code: Code = @used
  @counts[code] = (stock.on_hand, stock.for_display)
  @offered |= u32(stock.is_offered()) << code
  @used += 1
  code
}
