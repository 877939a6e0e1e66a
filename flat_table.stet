// A flat hash table, which keeps its entries inline and finds them by linear probing.
//
// A table that doubled all at once would make one unlucky insertion move every entry. So the slots
// are kept in segments of a fixed size, and only a segment that fills is split (extendible
// hashing). The high bits of a hash choose a segment, and the low bits choose a slot in it.
//
// The caller supplies each key's hash, so that it can prefetch and then look up with one hashing.

pub type Hash = u32

pub type SegmentSize = Int where 4 <= it <= 1 << 20 and it.is_power_of_two()

type Entry<K: Owned, V: Owned> { hash: Hash, key: K, value: V }

// A segment's hashes all begin with the same `depth` bits.
type Segment<K: Owned, V: Owned> { slots: List<Entry<K, V>?>, used: Int, depth: Int }

pub type Table<K: Equal + Plain, V: Owned> {
  segments: List<Segment<K, V>>,
  // The segment for each value of a hash's first `depth` bits.
  directory: List<u32>,
  depth: Int,
  pub readonly size: Size,
}

// Hashes that share a long prefix would otherwise double the directory again and again.
const max_directory_entries_per_segment = 16

pub fn Table.new(segment_size: SegmentSize = 2048) -> Table<K, V> {
  Table { segments: [Segment.new(segment_size, 0)], directory: [0], depth: 0, size: 0 }
}

pub fn Table.get(self, hash: Hash, key: K) -> edit V? {
  edit segment = @segments[@segment_index(hash)]
  edit entry = try segment.slots[segment.probe(hash, key)]
  entry.value
}

// Starts loading the slots that a lookup is likely to read.
pub fn Table.prefetch(self, hash: Hash) {
  segment = @segments[@segment_index(hash)]
  segment.slots.prefetch(segment.wrap(hash))
  segment.slots.prefetch(segment.wrap(hash) + 2)
}

// Adds an entry, whose key mustn't be in the table.
pub fn Table.insert(edit self, hash: Hash, key: K, take value: V) {
  while @segments[@segment_index(hash)].is_full() { @make_room(hash) }
  index = @segment_index(hash)
  @segments[index].insert(Entry { hash, key, value })
  @size += 1
}

pub fn Table.remove(edit self, hash: Hash, key: K) -> V? {
  index = @segment_index(hash)
  edit segment = @segments[index]
  at = segment.probe(hash, key)
  entry = try segment.slots[at].take()
  segment.close_gap(at)
  @size -= 1
  entry.value
}

fn Table.segment_index(self, hash: Hash) -> Int { @directory[prefix(hash, @depth)] }

fn prefix(hash: Hash, bits: Int) -> Int { Int(hash) >> (32 - bits) }

// Splits the segment for a hash in two, or if its hashes are too alike for that, doubles its size.
fn Table.make_room(edit self, hash: Hash) {
  index = @segment_index(hash)
  if @segments[index].depth == @depth {
    if @depth == 32 or @directory.size >= max_directory_entries_per_segment * @segments.size {
      @segments[index].double()
      return
    }

    @directory = List.filled_by(2 * @directory.size, at => @directory[at / 2])
    @depth += 1
  }

  upper = @segments[index].split()
  run = 1 << (@depth - upper.depth)
  start = (prefix(hash, upper.depth) | 1) * run
  @directory[start..start + run].fill(u32(@segments.size))
  @segments.push(upper)
}

fn Segment.new(size: Int, depth: Int) -> Segment<K, V> {
  Segment { slots: List.filled_by(size, _ => none), used: 0, depth }
}

// A quarter of the slots stay empty, which keeps probes short and makes each of them end.
fn Segment.is_full(self) -> Bool { 4 * @used >= 3 * @slots.size }

// Wraps a position around the end of the slots.
fn Segment.wrap(self, position: Int) -> Int { position & (@slots.size - 1) }

// Returns the slot that holds a key, or else the empty one where the search for it ends.
fn Segment.probe<K: Equal + Plain, V: Owned>(self, hash: Hash, key: K) -> Int {
  var at = @wrap(hash)
  while @slots[at] is some(entry) and not (entry.hash == hash and entry.key == key) {
    at = @wrap(at + 1)
  }

  at
}

fn Segment.insert(edit self, take entry: Entry<K, V>) {
  var at = @wrap(entry.hash)
  while @slots[at] is not none { at = @wrap(at + 1) }
  @slots[at] = entry
  @used += 1
}

// Moves later entries back into a slot that was just emptied. That leaves no tombstones, so probes
// stay short however many entries have come and gone.
fn Segment.close_gap(edit self, emptied: Int) {
  var gap = emptied, at = @wrap(emptied + 1)
  while @slots[at] is some(entry) {
    if @wrap(at - entry.hash) >= @wrap(at - gap) {
      @slots.swap(gap, at)
      gap = at
    }

    at = @wrap(at + 1)
  }

  @used -= 1
}

// Keeps the entries whose next hash bit is 0, and returns a segment of the others.
fn Segment.split(edit self) -> Segment<K, V> {
  size = @slots.size
  depth = @depth + 1
  full = replace(edit self, Segment.new(size, depth))
  var upper = Segment<K, V>.new(size, depth)
  for slot in take full.slots {
    entry = take slot else continue
    edit half = if (prefix(entry.hash, depth) & 1) == 0 { self } else { upper }
    half.insert(entry)
  }

  upper
}

fn Segment.double(edit self) {
  larger = Segment<K, V>.new(2 * @slots.size, @depth)
  full = replace(edit self, larger)
  for slot in take full.slots {
    entry = take slot else continue
    @insert(entry)
  }
}
