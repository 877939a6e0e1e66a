// The rows that are joined: customer requests on one side, and stock lines on the other.
import ./flat_table { Hash, Hashed }

pub type RequestId = distinct u64
pub type Branch = distinct u32
pub type Region = distinct u32

// A garment in one size. A style is one design in one color.
pub data Item { style: u32, size: u32 }

// A customer's request for an item. `asked_at` is the branch that couldn't supply it, which is
// never offered. It's none if the customer didn't ask at a branch.
pub data Request { item: Item, region: Region, asked_at: Branch? }

// Names a stock line. A branch has at most one for each item.
pub data Line { branch: Branch, item: Item }

// What a line has. `on_hand` can be negative, as when a sale is recorded before its delivery.
pub data Stock { region: Region, on_hand: i32, for_display: u32 }

pub fn Stock.is_offered(self) -> Bool {
  claim result == (@on_hand > @for_display)

  // A customer can take one, and the display is still full.
  claim if result { @on_hand >= 1 and @on_hand - 1 >= @for_display }

  Int(@on_hand) > Int(@for_display)
}

// A branch that can supply the item for a request.
pub data Match { request: RequestId, branch: Branch, item: Item }

// The join key, which a request and a line have to share.
pub data RegionalItem { region: Region, item: Item }

// A request as the index lists it. A line is listed as just its branch.
pub data Asker { id: RequestId, asked_at: Branch? }

pub fn Asker.accepts(self, branch: Branch) -> Bool {
  claim result == not (@asked_at is some(own) and own == branch)

  @asked_at != branch
}

// How a row appears in the index.
pub data Listing<M> { key: RegionalItem, member: M }

// The key under which a request would make a match, if the match's branch were offered there.
pub spec fn asks(request: Listing<Asker>?, found: Match) -> RegionalItem? {
  Listing { key, member } = try request
  is_asked =
    member.id == found.request and key.item == found.item and member.asked_at != found.branch
  if is_asked { key } else { none }
}

pub trait Row: Equal + Plain {
  type Id: Hashed

  // What a probe needs to know of a row, beyond its join key.
  type Member: Equal + Plain

  // Returns none for a row that takes no part in the join.
  listing(self, id: Self.Id) -> Listing<Self.Member>? uses nothing

  id_of(key: RegionalItem, member: Self.Member) -> Self.Id uses nothing
}

pub Request is Row {
  Id = RequestId
  Member = Asker

  fn listing(self, id: RequestId) -> Listing<Asker>? {
    key = RegionalItem { region: @region, item: @item }
    Listing { key, member: Asker { id, asked_at: @asked_at } }
  }

  fn id_of(_key: RegionalItem, asker: Asker) -> RequestId { asker.id }
}

pub RequestId is Hashed {
  fn hash(self, seed: u64) -> Hash { hash_word(u64(self) ^ seed) }
}

pub Branch is Hashed {
  fn hash(self, seed: u64) -> Hash { hash_word(u64(self) ^ seed) }
}

pub Region is Hashed {
  fn hash(self, seed: u64) -> Hash { hash_word(u64(self) ^ seed) }
}

pub Line is Hashed {
  fn hash(self, seed: u64) -> Hash { hash_item_at(@item, u32(@branch), seed) }
}

pub inline fn hash_item_at(item: Item, place: u32, seed: u64) -> Hash {
  word = (u64(item.style) << 32) | u64(item.size)
  scramble(scramble(word ^ seed) ^ u64(place))
}

fn hash_word(word: u64) -> Hash { scramble(scramble(word)) }

// Folds a wide product in half, so that every bit of the word reaches every bit of the result.
inline fn scramble(word: u64) -> u64 {
  multiplier: u64 = 0x9e37_79b9_7f4a_7c15
  word.mul_high(multiplier) ^ (word *% multiplier)
}
