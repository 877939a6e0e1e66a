// A flat hash table, which keeps its entries inline.
//
// Slots come in groups of eight, and a group has a byte of each slot's hash, so a search usually
// reads just the one entry that it's after. An entry whose group is full goes to a later one.
//
// A table that doubled all at once would make one unlucky insertion move every entry. So the groups
// are kept in segments of a fixed size, and only a segment that fills is split (extendible
// hashing). The high bits of a hash choose a segment, and the low bits choose a group in it.

pub type Hash = u64

pub trait Hashed: Key + Plain { hash(self, seed: u64) -> Hash uses nothing }

pub type GroupCount = Int where 1 <= it <= 1 << 16 and it.is_power_of_two()

type Depth = Int where 0 <= it <= 32

const group_size = 8
const low_bits: u64 = 0x0101_0101_0101_0101
const high_bits: u64 = 0x8080_8080_8080_8080

// `tags` has a byte for each slot, which is 0 if it's empty. `passed` counts the entries that found
// this group full, so a search knows when to stop, and a removal leaves no tombstone. They're
// counted in eight classes of hash, so that most searches can ignore them.
type Group { tags: u64 = 0, passed: [u8; 8] = [0; 8] }

// A count that gets this high stays there, which can only make a search go further.
const countless = u8.max_value()

type Entry<K: Plain, V: Plain> { key: K, value: V }

// A segment's hashes all begin with the same `depth` bits. An empty slot holds any entry at all.
type Segment<K: Plain, V: Plain> {
  groups: List<Group>,
  slots: List<Entry<K, V>>,
  used: Int,
  depth: Depth,
}

pub type Table<K: Hashed, V: Plain> {
  segments: List<Segment<K, V>>,
  // The segment for each value of a hash's first `depth` bits.
  directory: List<u32>,
  depth: Depth,
  groups_per_segment: GroupCount,
  seed: u64,
  pub readonly size: Size,
}

// Hashes that share a long prefix would otherwise double the directory again and again.
const max_directory_entries_per_segment = 16

pub fn Table.new(seed: u64, groups_per_segment: GroupCount = 256) -> Table<K, V> {
  first = Segment<K, V> { groups: [Group {}], slots: [], used: 0, depth: 0 }
  Table { segments: [first], directory: [0], depth: 0, groups_per_segment, seed, size: 0 }
}

pub inline fn Table.get(self, key: K) -> edit V? {
  hash = key.hash(@seed)
  edit segment = @segments[@segment_index(hash)]
  segment.slots[try segment.find(hash, key)].value
}

// Starts loading the tags that a lookup reads first.
pub inline fn Table.prefetch_tags(self, key: K) {
  hash = key.hash(@seed)
  segment = @segments[@segment_index(hash)]
  segment.groups.prefetch(segment.wrap(Int(u32.wrap(hash))))
}

// Starts loading the entries that a lookup may read. That's more memory than `prefetch` asks for,
// but it doesn't wait for the tags.
pub inline fn Table.prefetch_group(self, key: K) {
  hash = key.hash(@seed)
  segment = @segments[@segment_index(hash)]
  group = segment.wrap(Int(u32.wrap(hash)))
  for slot in 0..group_size by 2 { segment.slots.prefetch(group * group_size + slot) }
}

// Reads the tags, and starts loading the entry that they point to, or else the slot that a new one
// would take.
pub inline fn Table.prefetch(self, key: K) {
  hash = key.hash(@seed)
  segment = @segments[@segment_index(hash)]
  group = segment.wrap(Int(u32.wrap(hash)))
  candidates = segment.groups[group].candidates(hash)
  likely = if candidates != 0 { candidates } else { segment.groups[group].vacancies() }
  segment.slots.prefetch(slot_of(group, likely))
}

// Adds an entry, whose key mustn't be in the table.
pub fn Table.insert(edit self, key: K, value: V) {
  hash = key.hash(@seed)
  while @segments[@segment_index(hash)].is_full() { @make_room(hash, Entry { key, value }) }
  index = @segment_index(hash)
  @segments[index].insert(hash, Entry { key, value })
  @size += 1
}

pub fn Table.remove(edit self, key: K) -> V? {
  hash = key.hash(@seed)
  index = @segment_index(hash)
  edit segment = @segments[index]
  slot = try segment.find(hash, key)
  segment.vacate(hash, slot)
  @size -= 1
  segment.slots[slot].value
}

inline fn Table.segment_index(self, hash: Hash) -> Int { @directory[prefix(hash, @depth)] }

inline fn prefix(hash: Hash, bits: Depth) -> Int { Int(hash >> 32) >> (32 - bits) }

// Splits the segment for a hash in two. It doubles instead if it's still small, or if its hashes
// are too alike to be split.
fn Table.make_room(edit self, hash: Hash, padding: Entry<K, V>) {
  index = @segment_index(hash)
  groups = @segments[index].groups.size
  depth = @segments[index].depth
  can_deepen = @depth < 32 and @directory.size < max_directory_entries_per_segment * @segments.size
  if @segments[index].slots.is_empty() {
    @segments[index] = Segment.new(1, depth, padding)
  } else if groups < @groups_per_segment or (depth == @depth and not can_deepen) {
    full = replace(edit @segments[index], Segment.new(2 * groups, depth, padding))
    @refill(full)
  } else {
    if depth == @depth {
      @directory = List.filled_by(2 * @directory.size, at => @directory[at / 2])
      @depth += 1
    }

    run = 1 << (@depth - depth - 1)
    start = (prefix(hash, depth + 1) | 1) * run
    @directory[start..start + run].fill(u32(@segments.size))
    @segments.push(Segment.new(groups, depth + 1, padding))
    full = replace(edit @segments[index], Segment.new(groups, depth + 1, padding))
    @refill(full)
  }
}

// Puts back the entries of a segment that was replaced.
fn Table.refill(edit self, full: Segment<K, V>) {
  for number, group in full.groups {
    var taken = group.tags & high_bits
    while taken != 0 {
      entry = full.slots[slot_of(number, taken)]
      hash = entry.key.hash(@seed)
      index = @segment_index(hash)
      @segments[index].insert(hash, entry)
      taken &= taken - 1
    }
  }
}

// Seven bits that choose neither the segment nor the group, and one that's always set.
inline fn tag_of(hash: Hash) -> u64 { ((hash >> 24) & 0x7f) | 0x80 }

inline fn class_of(hash: Hash) -> Int { Int((hash >> 21) & 7) }

// Returns the high bit of each byte that has a hash's tag. It may add some of the other slots that
// are taken, but never an empty one.
inline fn Group.candidates(self, hash: Hash) -> u64 {
  differences = @tags ^ (tag_of(hash) *% low_bits)
  (differences -% low_bits) & ~differences & high_bits
}

inline fn Group.vacancies(self) -> u64 { ~@tags & high_bits }

// Returns the slot of the first byte whose high bit is set.
inline fn slot_of(group: Int, bytes: u64) -> Int { group * group_size + bytes.trailing_zeros() / 8 }

fn Segment.new(groups: Int, depth: Depth, padding: Entry<K, V>) -> Segment<K, V> {
  slots = List.filled(groups * group_size, padding)
  Segment { groups: List.filled(groups, Group {}), slots, used: 0, depth }
}

// An eighth of the slots stay empty, which keeps searches short.
fn Segment.is_full(self) -> Bool { 8 * @used >= 7 * @slots.size }

// Wraps a position around the end of the groups.
inline fn Segment.wrap(self, position: Int) -> Int { position & (@groups.size - 1) }

// The first candidate nearly always settles it, so only that much is inlined.
inline fn Segment.find<K: Hashed, V: Plain>(self, hash: Hash, key: K) -> Int? {
  at = @wrap(Int(u32.wrap(hash)))
  candidates = @groups[at].candidates(hash)
  if candidates == 0 {
    if @groups[at].passed[class_of(hash)] == 0 { return none }
  } else if @slots[slot_of(at, candidates)].key == key {
    return slot_of(at, candidates)
  }

  @search(hash, key)
}

// Each step is one longer than the last, which reaches every group and keeps full ones from
// forming long stretches.
fn Segment.search<K: Hashed, V: Plain>(self, hash: Hash, key: K) -> Int? {
  var at = @wrap(Int(u32.wrap(hash))), steps = 0
  loop {
    var candidates = @groups[at].candidates(hash)
    while candidates != 0 {
      slot = slot_of(at, candidates)
      if @slots[slot].key == key { return slot }
      candidates &= candidates - 1
    }

    steps += 1
    if @groups[at].passed[class_of(hash)] == 0 or steps == @groups.size { return none }
    at = @wrap(at + steps)
  }
}

inline fn Segment.insert(edit self, hash: Hash, entry: Entry<K, V>) {
  var at = @wrap(Int(u32.wrap(hash))), steps = 0
  while @groups[at].vacancies() == 0 {
    edit passed = @groups[at].passed[class_of(hash)]
    if passed != countless { passed += 1 }
    steps += 1
    at = @wrap(at + steps)
  }

  slot = slot_of(at, @groups[at].vacancies())
  @groups[at].tags |= tag_of(hash) << (8 * (slot % group_size))
  @slots[slot] = entry
  @used += 1
}

fn Segment.vacate(edit self, hash: Hash, slot: Int) {
  var at = @wrap(Int(u32.wrap(hash))), steps = 0
  while at != slot / group_size {
    edit passed = @groups[at].passed[class_of(hash)]
    if passed != countless { passed -= 1 }
    steps += 1
    at = @wrap(at + steps)
  }

  @groups[at].tags &= ~(u64(0xff) << (8 * (slot % group_size)))
  @used -= 1
}
