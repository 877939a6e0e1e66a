// The offers that a batch started or ended, and the matches that those make with the requests that
// stay put.
import ./limits { outgrown }
import ./rows { Asker, Branch, Listing, Match, RegionalItem, Request, asks }
import ./runs { Run }
import ./scratch { recycle }
import ./side { Side }

// An offer that started or ended, and the requests to tell.
pub type Notice {
  pub readonly line: Listing<Branch>,
  pub readonly is_gain: Bool,
  cell: u32 = 0,
  askers: Run = Run {},
}

pub type Notices {
  pub readonly list: List<Notice> = [],
  places: ProofOnly<SpecMap<Listing<Branch>, Int>> = proof_only(SpecMap<Listing<Branch>, Int>()),
}
  // No line has two.
  claim every at, notice in @list { @places.get(notice.line) == at }
  claim every line: Listing<Branch> {
    if @places.get(line) is some(at) { 0 <= at < @list.size and @list[at].line == line }
  }

// True for an offer that started, false for one that ended, and none for any other.
pub spec fn Notices.news(self, line: Listing<Branch>) -> Bool? {
  opaque
  if @list.get(@places.get(line) else -1) is some(notice) { notice.is_gain } else { none }
}

pub spec fn Notices.is_empty(self) -> Bool {
  every line: Listing<Branch> { @news(line) is none }
}

// The offer that would make a match, if its request is in the index and wants it.
spec fn wanted_offer(requests: Side<Request>, found: Match) -> Listing<Branch>? {
  opaque
  if requests.place(found.request) is none { return none }
  key = try asks(requests.listing(found.request), found)
  Listing { key, member: found.branch }
}

// Whether a match is gained, or else lost, by one of the notices.
pub spec fn Notices.brings(self, requests: Side<Request>, found: Match, is_gain: Bool) -> Bool {
  wanted_offer(requests, found) is some(line) and @news(line) == is_gain
}

pub spec fn Notices.has_askers(self, requests: Side<Request>) -> Bool {
  every notice in @list { notice.askers == requests.run_of(notice.line.key) }
}

pub fn Notices.new() -> Notices {
  claim result.is_empty()

  Notices {}
}

pub inline fn Notices.add(edit self, line: Listing<Branch>, is_gain: Bool) {
  proved require @news(line) is none
  claim every other: Listing<Branch> {
    @news(other) == if other == line { some(is_gain) } else { (old self).news(other) }
  }

  @places = proof_only(@places.with_entry(line, @list.size))
  @list.push(Notice { line, is_gain })
}

// One key's notices: true for a branch whose offer started, and false for one whose offer ended.
pub type Flips = Map<Branch, Bool>

// Returns the flips of some keys. A key that has none may be left out.
pub fn Notices.flips_at(self, keys: [RegionalItem]) -> Map<RegionalItem, Flips> {
  claim every line: Listing<Branch> {
    not keys.has(line.key) or flip_in(result, line) == @news(line)
  }

  var by_key = Map<RegionalItem, Flips>()
  if @list.is_empty() { return by_key }
  for key in keys { by_key[key] = Flips() }
  for done, notice in @list {
    invariant every key in keys { by_key.has(key) }
    invariant every line: Listing<Branch> {
      is_done = @places.get(line) is some(at) and at < done
      not keys.has(line.key) or flip_in(by_key, line) == if is_done { @news(line) } else { none }
    }

    if edit by_key.get(notice.line.key) is some(flips) {
      flips[notice.line.member] = notice.is_gain
    }
  }

  by_key
}

pub spec fn flip_in(by_key: Map<RegionalItem, Flips>, line: Listing<Branch>) -> Bool? {
  (try by_key.get(line.key)).get(line.member)
}

// Finds the requests to tell, and returns at most how many matches are gained and lost.
pub fn Notices.find_askers(edit self, requests: Side<Request>) -> (Size, Size) {
  claim @has_askers(requests)
  claim every line: Listing<Branch> { @news(line) == (old self).news(line) }

  for done, edit notice in @list {
    invariant every at in 0..done { requests.is_cell_of(@list[at].line.key, @list[at].cell) }

    notice.cell = requests.cell_of(notice.line.key)
  }

  var gains: Size = 0, losses: Size = 0
  for edit notice in @list {
    notice.askers = requests.run_in(notice.cell)
    gains = Size.of(gains + notice.askers.size * Int(notice.is_gain)) else outgrown()
    losses = Size.of(losses + notice.askers.size * Int(not notice.is_gain)) else outgrown()
  }

  (gains, losses)
}

// Adds the matches to the lists, and forgets the notices.
pub fn Notices.write(
  edit self,
  requests: Side<Request>,
  edit gained: List<Match>,
  edit lost: List<Match>,
) {
  proved require @has_askers(requests)
  claim @is_empty()
  claim every one: Match {
    gained.count_of(one) == (old gained).count_of(one) + Int((old self).brings(requests, one, true))
      and lost.count_of(one)
        == (old lost).count_of(one) + Int((old self).brings(requests, one, false))
  }

  for done, notice in @list {
    invariant every one: Match {
      is_done =
        wanted_offer(requests, one) is some(line) and @places.get(line) is some(at) and at < done
      gained.count_of(one)
          == (old gained).count_of(one) + Int(is_done and @brings(requests, one, true))
        and lost.count_of(one)
          == (old lost).count_of(one) + Int(is_done and @brings(requests, one, false))
    }

    edit found = if notice.is_gain { gained } else { lost }
    add_askers(edit found, requests.members(notice.askers), notice.line, proof_only(requests))
  }

  recycle(edit @list)
  @places = proof_only(SpecMap<Listing<Branch>, Int>())
}

// Adds a line's matches, given the requests for its key.
pub inline fn add_askers(
  edit found: List<Match>,
  askers: [Asker],
  line: Listing<Branch>,
  requests: ProofOnly<Side<Request>>,
) {
  proved require requests.are_members(line.key, askers)
  claim every one: Match {
    found.count_of(one) == (old found).count_of(one) + Int(wanted_offer(requests, one) == line)
  }

  for done, asker in askers {
    invariant every one: Match {
      is_done = requests.place(one.request) is some(at) and at < done
      found.count_of(one)
        == (old found).count_of(one) + Int(is_done and wanted_offer(requests, one) == line)
    }

    if asker.accepts(line.member) {
      found.push(Match { request: asker.id, branch: line.member, item: line.key.item })
    }
  }
}

// A list gets room for each of a line's requests, which is quicker than counting its matches first.
// But they may all have been asked at that branch, and a caller may keep the result. So this gives
// the room back if most of it went unused.
pub inline fn trim(edit found: List<Match>, room: Size) {
  if 2 * found.size < room { found.shrink_to_fit() }
}
