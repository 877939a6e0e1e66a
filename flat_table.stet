// A flat hash table, which keeps its entries inline.
//
// Slots come in groups of eight, and a group has a byte of each slot's hash, so a search usually
// reads just the one entry that it's after. An entry whose group is full goes to a later one.
//
// A table that doubled all at once would make one unlucky insertion move every entry. So the groups
// are kept in segments of a fixed size, and only a segment that fills is split (extendible
// hashing). The high bits of a hash choose a segment, and the low bits choose a group in it.

part proofs/flat_table

import ./limits { outgrown }

pub type Hash = u64

pub trait Hashed: Key + Plain { hash(self, seed: u64) -> Hash uses nothing }

pub type GroupCount = Int where 1 <= it <= 1 << 16 and it.is_power_of_two()

const deepest = 32

type Depth = Int where 0 <= it <= deepest

const group_size = 8
const low_bits: u64 = 0x0101_0101_0101_0101
const high_bits: u64 = 0x8080_8080_8080_8080

// `tags` has a byte for each slot, which is 0 if it's empty. `passed` counts the entries that found
// this group full, so a search knows when to stop, and a removal leaves no tombstone. They're
// counted in eight classes of hash, so that most searches can ignore them.
type Group { tags: u64 = 0, passed: [u8; 8] = [0; 8] }

// A count that gets this high stays there, which can only make a search go further.
const countless = u8.max_value()

type Entry<K: Plain, V: Plain> { key: K, value: V }

// A segment's hashes all begin with the same `depth` bits. An empty slot holds any entry at all.
type Segment<K: Hashed, V: Plain> {
  groups: List<Group>,
  slots: List<Entry<K, V>>,
  used: Int,
  depth: Depth,
  // The slot of each key, and the way by which each slot's entry came to it.
  homes: ProofOnly<SpecMap<K, Int>>,
  routes: ProofOnly<List<Route>>,
}

type Layout<K: Hashed, V: Plain> {
  segments: List<Segment<K, V>>,
  // The segment for each value of a hash's first `depth` bits.
  directory: List<u32>,
  depth: Depth,
  groups_per_segment: GroupCount,
  seed: u64,
}

pub type Table<K: Hashed, V: Plain> {
  layout: Layout<K, V>,
  pub readonly size: Size,
  contents: ProofOnly<SpecMap<K, V>>,
}
  claim @size == @contents.size()
  claim @layout.holds(@contents)

// What the plain map that a table stands for has under a key.
pub spec fn Table.entry(self, key: K) -> V? {
  opaque

  claim if result is not none { @size > 0 }

  @contents.get(key)
}

// Its keys, each once.
pub spec fn Table.keys(self) -> SpecSet<K> {
  opaque

  claim result.size() == @size and every key: K { result.has(key) == (@entry(key) is not none) }

  SpecSet.of(@contents.keys())
}

// Whether a table is another with just one key's entry changed.
pub spec fn Table.is_update_of(self, was: Table<K, V>, key: K, value: V?) -> Bool {
  @size == was.size + Int(value is not none) - Int(was.entry(key) is not none) and every other: K {
    identical(@entry(other), if other == key { value } else { was.entry(other) })
  }
}

// Hashes that share a long prefix would otherwise double the directory again and again.
const max_directory_entries_per_segment = 16

pub fn Table.new(seed: u64, groups_per_segment: GroupCount = 256) -> Table<K, V> {
  claim result.size == 0

  first = Segment<K, V> {
    groups: [Group {}],
    slots: [],
    used: 0,
    depth: 0,
    homes: proof_only(SpecMap<K, Int>()),
    routes: proof_only([]),
  }

  layout = Layout { segments: [first], directory: [0], depth: 0, groups_per_segment, seed }
  Table { layout, size: 0, contents: proof_only(SpecMap<K, V>()) }
}

pub inline fn Table.get(self, key: K) -> read V? {
  claim identical(result, @entry(key))

  hash = key.hash(@layout.seed)
  segment = @layout.segments[@layout.segment_index(hash)]
  segment.slots[try segment.find(hash, key, proof_only(@layout.seed))].value
}

// Starts loading the tags that a lookup reads first.
pub inline fn Table.prefetch_tags(self, key: K) {
  hash = key.hash(@layout.seed)
  segment = @layout.segments[@layout.segment_index(hash)]
  segment.groups.prefetch(wrap(segment.groups, Int(u32.wrap(hash))))
}

// Starts loading the entries that a lookup may read. That's more memory than `prefetch` asks for,
// but it doesn't wait for the tags.
pub inline fn Table.prefetch_group(self, key: K) {
  hash = key.hash(@layout.seed)
  segment = @layout.segments[@layout.segment_index(hash)]
  group = wrap(segment.groups, Int(u32.wrap(hash)))
  for slot in 0..group_size by 2 { segment.slots.prefetch(group * group_size + slot) }
}

// Reads the tags, and starts loading the entry that they point to, or else the slot that a new one
// would take.
pub inline fn Table.prefetch(self, key: K) {
  hash = key.hash(@layout.seed)
  segment = @layout.segments[@layout.segment_index(hash)]
  group = wrap(segment.groups, Int(u32.wrap(hash)))
  candidates = segment.groups[group].candidates(hash)
  likely = if candidates != 0 { candidates } else { segment.groups[group].vacancies() }
  segment.slots.prefetch(slot_of(group, likely))
}

// Adds an entry, whose key mustn't be in the table.
pub fn Table.insert(edit self, key: K, value: V) {
  proved require @entry(key) is none
  claim @is_update_of(old self, key, value)

  @layout.insert(Entry { key, value })
  @size += 1
  @contents = proof_only(@contents.with_entry(key, value))
}

// Replaces a key's value, or adds the key if it's new.
pub inline fn Table.put(edit self, key: K, value: V) {
  claim @is_update_of(old self, key, value)

  if not @layout.overwrite(key, value) { return @insert(key, value) }
  @contents = proof_only(@contents.with_entry(key, value))
}

pub fn Table.remove(edit self, key: K) -> V? {
  claim identical(result, (old self).entry(key)) and @is_update_of(old self, key, none)

  value = try @layout.remove(key)
  prove (old self).entry(key) is not none
  @size -= 1
  @contents = proof_only(@contents.without(key))
  value
}

inline fn Layout.insert(edit self, entry: Entry<K, V>) {
  proved require @is_laid_out() and @stored(entry.key) is none
  claim @is_update_of(old self, entry.key, entry.value)

  hash = entry.key.hash(@seed)
  if @segments[@segment_index(hash)].is_full() { @make_room(hash, entry) }
  @place(hash, entry)
}

// Returns false, and does nothing, if the key isn't there.
inline fn Layout.overwrite(edit self, key: K, value: V) -> Bool {
  proved require @is_laid_out()
  claim result == ((old self).stored(key) is not none)
  claim if result { @is_update_of(old self, key, value) } else { identical(self, old self) }

  hash = key.hash(@seed)
  index = @segment_index(hash)
  edit segment = @segments[index]
  slot = segment.find(hash, key, proof_only(@seed)) else return false
  segment.overwrite(slot, value, proof_only(key), proof_only(@seed))
  proof segment_was_updated(self, old self, key, value)
  true
}

inline fn Layout.remove(edit self, key: K) -> V? {
  proved require @is_laid_out()
  claim identical(result, (old self).stored(key))
  claim if result is none { identical(self, old self) } else { @is_update_of(old self, key, none) }

  hash = key.hash(@seed)
  index = @segment_index(hash)
  edit segment = @segments[index]
  slot = try segment.find(hash, key, proof_only(@seed))
  segment.vacate(hash, slot, proof_only(key), proof_only(@seed))
  proof segment_was_updated(self, old self, key, none)
  @segments[index].slots[slot].value
}

inline fn Layout.segment_index(self, hash: Hash) -> Int {
  proved require @is_laid_out()
  claim result == @index_of(hash) and 0 <= result < @segments.size

  @directory[prefix(hash, @depth)]
}

inline fn prefix(hash: Hash, bits: Depth) -> Int { Int(hash >> 32) >> (32 - bits) }

// Splits the segment for a hash until it isn't full. It doubles instead if it's still small, or if
// its hashes are too alike to be split.
fn Layout.make_room(edit self, hash: Hash, padding: Entry<K, V>) {
  proved require @is_laid_out()
  claim @is_rearranged(old self) and @room(hash) > 0

  for _ in 0..deepest {
    segment = @segments[@segment_index(hash)]
    if not segment.is_full() { return }
    if segment.slots.is_empty() or segment.groups.size < @groups_per_segment { break }
    if segment.depth == @depth {
      is_sparse = @directory.size >= max_directory_entries_per_segment * @segments.size
      if @depth == deepest or is_sparse { break }
      @deepen()
    }

    @split(hash, padding)
  }

  @double(hash, padding)
}

// Doubles a segment, or gives a new table its first slots.
fn Layout.double(edit self, hash: Hash, padding: Entry<K, V>) {
  proved require @is_laid_out()
  claim @is_rearranged(old self) and @room(hash) > 0

  index = @segment_index(hash)
  depth = @segments[index].depth
  groups = if @segments[index].slots.is_empty() { 1 } else { 2 * @segments[index].groups.size }
  full = replace(edit @segments[index], Segment.new(groups, depth, padding))
  prove every other: Hash { @index_of(other) == (old self).index_of(other) }
  prove @has_sound_directory() and @room(hash) > full.slots.size
  prove every key: K {
    was_here = (old self).index_of(hash_of(key, @seed)) == index
    identical(@stored(key), if was_here { none } else { (old self).stored(key) })
      and identical(full.lookup(key), if was_here { (old self).stored(key) } else { none })
  }

  @refill(full)
}

// Doubles the directory.
fn Layout.deepen(edit self) {
  require @depth < deepest
  proved require @is_laid_out()
  claim @is_rearranged(old self)
  claim @depth == old @depth + 1 and identical(@segments, old @segments)
  claim every hash: Hash { @index_of(hash) == (old self).index_of(hash) }

  @directory = List.filled_by(2 * @directory.size, at => @directory[at / 2])
  @depth += 1
  prove every hash: Hash { @index_of(hash) == (old self).index_of(hash) }
}

// Gives half of a segment's hashes to a new one.
fn Layout.split(edit self, hash: Hash, padding: Entry<K, V>) {
  proved require @is_laid_out() and @segments[@index_of(hash)].depth < @depth
  claim @is_rearranged(old self)

  index = @segment_index(hash)
  groups = @segments[index].groups.size
  depth = @segments[index].depth
  run = 1 << (@depth - depth - 1)
  start = (prefix(hash, depth + 1) | 1) * run
  @directory[start..start + run].fill(u32.of(@segments.size) else outgrown())
  @segments.push(Segment.new(groups, depth + 1, padding))
  full = replace(edit @segments[index], Segment.new(groups, depth + 1, padding))
  prove every other: Hash {
    @index_of(other)
      == if top(other, depth + 1) == 2 * top(hash, depth) + 1 {
        old @segments.size
      } else {
        (old self).index_of(other)
      }
  } by {
    upper_half(hash, other, depth, @depth)
  }

  prove every other: Hash { top(other, depth + 1) / 2 == top(other, depth) } by {
    prefix_halves(other, depth)
  }

  prove @has_sound_directory()
  prove every other: Hash {
    (old self).index_of(other) != index or @room(other) == 8 * groups
  }

  prove every key: K {
    was_here = (old self).index_of(hash_of(key, @seed)) == index
    identical(@stored(key), if was_here { none } else { (old self).stored(key) })
      and identical(full.lookup(key), if was_here { (old self).stored(key) } else { none })
  }

  @refill(full)
}

// Puts back the entries of a segment that was replaced.
fn Layout.refill(edit self, full: Segment<K, V>) {
  proved require @is_laid_out() and full.is_valid(@seed)
  proved require every key: K {
    full.lookup(key) is none
      or (@stored(key) is none and @room(hash_of(key, @seed)) >= full.slots.size)
  }

  claim @is_laid_out() and @seed == old @seed and @has_room_of(old self, full.slots.size)
  claim every key: K {
    identical(@stored(key), full.lookup(key) else (old self).stored(key))
  }

  for number, group in full.groups {
    // Each slot that's been passed took the room of at most one entry, so the rest still fit.
    invariant @is_laid_out() and @has_room_of(old self, min(8 * number, full.slots.size))
    invariant every key: K {
      is_done = full.homes.get(key) is some(slot) and slot / 8 < number
      identical(@stored(key), if is_done { full.lookup(key) } else { (old self).stored(key) })
    }

    var taken = group.tags & high_bits
    spec var passed = 0
    proof high_bits_mark(group.tags)
    while taken != 0 {
      invariant @is_laid_out() and taken & high_bits == taken
      invariant 0 <= passed <= 8
        and @has_room_of(old self, min(8 * number + passed, full.slots.size))
      invariant every lane in 0..passed { not marks(taken, lane) }
      invariant every lane in 0..8 {
        if marks(taken, lane) { marks(group.tags, lane) }
      }

      invariant every key: K {
        is_done = full.homes.get(key) is some(slot)
          and (slot / 8 < number or (slot / 8 == number and not marks(taken, slot % 8)))
        identical(@stored(key), if is_done { full.lookup(key) } else { (old self).stored(key) })
      }

      proof lowest_mark(taken)
      entry = full.slots[slot_of(number, taken)]
      @place(entry.key.hash(@seed), entry)
      spec passed = taken.trailing_zeros() / 8 + 1
      taken &= taken - 1
    }

    proof lowest_mark(taken)
  }
}

inline fn Layout.place(edit self, hash: Hash, entry: Entry<K, V>) {
  proved require @is_laid_out() and hash == hash_of(entry.key, @seed) and @stored(entry.key) is none
  proved require @room(hash) > 0
  claim @is_update_of(old self, entry.key, entry.value) and @has_room_of(old self, 1)

  index = @segment_index(hash)
  @segments[index].insert(hash, entry, proof_only(@seed))
  proof segment_was_updated(self, old self, entry.key, entry.value)
}

// Seven bits that choose neither the segment nor the group, and one that's always set.
inline fn tag_of(hash: Hash) -> u64 { ((hash >> 24) & 0x7f) | 0x80 }

inline fn class_of(hash: Hash) -> Int { Int((hash >> 21) & 7) }

// Returns the high bit of each byte that has a hash's tag. It may add some of the other slots that
// are taken, but never an empty one.
inline fn Group.candidates(self, hash: Hash) -> u64 {
  claim every lane in 0..8 {
    if tag_at(@tags, lane) == tag_of(hash) { marks(result, lane) }
  }

  claim every lane in 0..8 {
    if marks(result, lane) { marks(@tags, lane) }
  }

  claim result & high_bits == result

  differences = @tags ^ (tag_of(hash) *% low_bits)
  (differences -% low_bits) & ~differences & high_bits
}

inline fn Group.vacancies(self) -> u64 {
  claim result & high_bits == result
  claim every lane in 0..8 { marks(result, lane) == not marks(@tags, lane) }

  ~@tags & high_bits
}

// Returns the slot of the first byte whose high bit is set.
inline fn slot_of(group: Int, bytes: u64) -> Int { group * group_size + bytes.trailing_zeros() / 8 }

fn Segment.new(groups: Size, depth: Depth, padding: Entry<K, V>) -> Segment<K, V> {
  proved require is_doubled(groups)
  claim result.used == 0 and result.slots.size == 8 * groups
  claim result.homes.is_empty() and result.depth == depth
  claim every seed: u64 { result.is_valid(seed) }

  slots = List.filled(groups * group_size, padding)
  Segment {
    groups: List.filled(groups, Group {}),
    slots,
    used: 0,
    depth,
    homes: proof_only(SpecMap<K, Int>()),
    routes: proof_only(range_list(0, groups * group_size).map(_ => no_route())),
  }
}

// An eighth of the slots stay empty, which keeps searches short.
fn Segment.is_full(self) -> Bool { @used >= @slots.size - @slots.size / 8 }

// Wraps a position around the end of the groups.
inline fn wrap(groups: [Group], position: Int) -> Int { position & (groups.size - 1) }

// The first candidate nearly always settles it, so only that much is inlined.
inline fn Segment.find<K: Hashed, V: Plain>(
  self,
  hash: Hash,
  key: K,
  seed: ProofOnly<u64>,
) -> Int? {
  proved require @is_valid(seed) and hash == hash_of(key, seed)
  claim result == @homes.get(key)

  at = wrap(@groups, Int(u32.wrap(hash)))
  candidates = @groups[at].candidates(hash)
  proof lowest_mark(candidates)
  proof if @homes.has(key) { route_is_open(self, key, seed, 0) }
  if candidates == 0 {
    if @groups[at].passed[class_of(hash)] == 0 { return none }
  } else if @slots[slot_of(at, candidates)].key == key {
    return slot_of(at, candidates)
  }

  @search(hash, key, seed)
}

// Each step is one longer than the last, which reaches every group and keeps full ones from
// forming long stretches.
fn Segment.search<K: Hashed, V: Plain>(self, hash: Hash, key: K, seed: ProofOnly<u64>) -> Int? {
  proved require @is_valid(seed) and hash == hash_of(key, seed)
  claim result == @homes.get(key)

  var at = wrap(@groups, Int(u32.wrap(hash))), steps = 0
  loop {
    invariant 0 <= steps < @groups.size and at == stop(hash, @groups.size, steps)
    invariant if @homes.get(key) is some(home) { steps <= @routes[home].steps }

    proof if @homes.has(key) { route_is_open(self, key, seed, steps) }
    var candidates = @groups[at].candidates(hash)
    while candidates != 0 {
      invariant every lane in 0..8 {
        if marks(candidates, lane) { marks(@groups[at].tags, lane) }
      }

      invariant if @homes.get(key) is some(home) and home / 8 == at { marks(candidates, home % 8) }

      proof lowest_mark(candidates)
      slot = slot_of(at, candidates)
      if @slots[slot].key == key { return slot }
      candidates &= candidates - 1
    }

    proof lowest_mark(candidates)
    steps += 1
    if @groups[at].passed[class_of(hash)] == 0 or steps == @groups.size { return none }
    at = wrap(@groups, at + steps)
  }
}

inline fn Segment.insert(edit self, hash: Hash, entry: Entry<K, V>, seed: ProofOnly<u64>) {
  proved require @is_valid(seed) and hash == hash_of(entry.key, seed) and not @homes.has(entry.key)
  proved require @used < @slots.size
  claim @is_update_of(old self, entry.key, entry.value, seed)

  slot = take_slot(edit @groups, hash, edit @routes, proof_only(@vacancy(seed)))
  @slots[slot] = entry
  @used += 1
  @homes = proof_only(@homes.with_entry(entry.key, slot))
}

// Tags the first vacant slot on a hash's route, and counts it in the groups that it passes.
inline fn take_slot(
  edit groups: [Group],
  hash: Hash,
  edit routes: ProofOnly<List<Route>>,
  vacancy: ProofOnly<Int>,
) -> Size {
  proved require is_doubled(groups.size) and routes.size == 8 * groups.size
  proved require counts_cover(groups, routes) and has_marked_tags(groups)
  proved require 0 <= vacancy < routes.size and tag_at(groups[vacancy / 8].tags, vacancy % 8) == 0
  claim groups.size == old groups.size and result < 8 * groups.size
  claim tag_at((old groups)[result / 8].tags, result % 8) == 0
  claim is_retagged(groups, old groups, result, tag_of(hash))
  claim routes.size == old routes.size
    and routes == (old routes).with_item_at(result, routes[result])
  claim counts_cover(groups, routes) and routes[result].leads(hash, groups.size, result)

  spec most = steps_to(hash, groups.size, vacancy / 8)
  var at = wrap(groups, Int(u32.wrap(hash)))
  spec var steps = 0
  for step in 1..groups.size {
    invariant steps == step - 1 and steps <= most and at == stop(hash, groups.size, steps)
    invariant has_same_tags(groups, old groups)
    invariant counts_cover_with(groups, routes, Route { hash, steps }, 1)

    if groups[at].vacancies() != 0 { break }
    proof lowest_mark(groups[at].vacancies())
    prove at != vacancy / 8
    edit passed = groups[at].passed[class_of(hash)]
    if passed != countless { passed += 1 }
    at = wrap(groups, at + step)
    spec steps = step
  }

  proof lowest_mark(groups[at].vacancies())
  slot = slot_of(at, groups[at].vacancies())
  proof tag_is_added(groups[at].tags, tag_of(hash), slot % 8)
  groups[at].tags |= tag_of(hash) << (8 * (slot % group_size))
  routes = proof_only(routes.with_item_at(slot, Route { hash, steps }))
  slot
}

inline fn Segment.overwrite(
  edit self,
  slot: Int,
  value: V,
  key: ProofOnly<K>,
  seed: ProofOnly<u64>,
) {
  proved require @is_valid(seed) and @homes.get(key) == slot
  claim @is_update_of(old self, key, value, seed)

  @slots[slot].value = value
}

fn Segment.vacate(edit self, hash: Hash, slot: Size, key: ProofOnly<K>, seed: ProofOnly<u64>) {
  proved require @is_valid(seed) and hash == hash_of(key, seed) and @homes.get(key) == slot
  claim @is_update_of(old self, key, none, seed) and identical(@slots, old @slots)

  free_slot(edit @groups, hash, slot, proof_only(@routes))
  @used -= 1
  @homes = proof_only(@homes.without(key))
  @routes = proof_only(@routes.with_item_at(slot, no_route()))
}

inline fn free_slot(edit groups: [Group], hash: Hash, slot: Size, routes: ProofOnly<List<Route>>) {
  proved require groups.size > 0 and counts_cover(groups, routes)
  proved require slot < routes.size and routes[slot].leads(hash, groups.size, slot)
  claim is_retagged(groups, old groups, slot, 0)
  claim counts_cover(groups, routes.with_item_at(slot, no_route()))

  var at = wrap(groups, Int(u32.wrap(hash)))
  spec var steps = 0
  for step in 1..groups.size {
    invariant steps == step - 1 and steps <= routes[slot].steps
    invariant at == stop(hash, groups.size, steps) and has_same_tags(groups, old groups)
    invariant counts_cover_with(groups, routes, Route { hash, steps }, -1)

    if at == slot / group_size { break }
    proof next_count(groups, routes, slot, steps)
    edit passed = groups[at].passed[class_of(hash)]
    if passed != countless { passed -= 1 }
    at = wrap(groups, at + step)
    spec steps = step
  }

  proof tag_is_cleared(groups[at].tags, slot % 8)
  groups[at].tags &= ~(u64(0xff) << (8 * (slot % group_size)))
  prove every group in 0..groups.size {
    passes(hash, groups.size, steps, group) <= passes(hash, groups.size, routes[slot].steps, group)
  } by {
    passes_grow(hash, groups.size, routes[slot].steps, steps, group)
  }
}
