import random

// Ways to hash a key. The bad ones bring about collisions, probes that wrap around, and segments
// that a split can't divide.
type Hashing = even | same_slot | same_prefix | constant

fn Hashing.of(self, key: u16) -> Hash {
  even = u32(key) *% 0x9e37_79b9
  match self {
    :even => even
    :same_slot => even | 0xffff
    :same_prefix => u32(key)
    :constant => 0xffff_ffff
  }
}

// The most slots that any lookup of a stored key has to pass over.
fn Table.longest_probe(self) -> Int {
  var longest = 0
  for segment in @segments {
    for at, slot in segment.slots {
      if slot is some(entry) { longest = max(longest, segment.wrap(at - entry.hash)) }
    }
  }

  longest
}

test "it agrees with a Map, however bad the hashes are" (seed: u32, hashing: Hashing) {
  var rng = random.new(seed), table = Table<u16, Text>.new(4), model = Map<u16, Text>()
  key_count = 1 + rng.below(100)
  for step in 0..400 {
    key = u16(rng.below(key_count))
    hash = hashing.of(key)
    if rng.chance(0.3) {
      expect table.remove(hash, key) == model.swap_remove(key)
    } else {
      if edit table.get(hash, key) is some(value) {
        value = "{step}"
      } else {
        table.insert(hash, key, "{step}")
      }

      model[key] = "{step}"
    }

    expect table.size == model.size
  }

  for key in 0..u16(key_count) { expect table.get(hashing.of(key), key) == model.get(key) }
}

test "growing only ever splits one small segment" {
  var table = Table<u16, Int>.new(64)
  for key in 0..u16(20_000) {
    segments_before = table.segments.size
    table.insert(Hashing.even.of(key), key, 0)
    expect table.segments.size <= segments_before + 1
  }

  expect table.segments.all(segment => segment.slots.size == 64)
}

test "hashes with a long common prefix don't blow up the directory" {
  var table = Table<u16, Int>.new(4)
  for key in 0..u16(1000) { table.insert(Hashing.same_prefix.of(key), key, 0) }
  expect table.directory.size <= 256
}

test "a steady turnover of entries needs no more memory, and no longer probes" {
  var table = Table<u16, Int>.new(64)
  for key in 0..u16(20_000) {
    table.insert(Hashing.even.of(key), key, 0)
    if key >= 8 { expect table.remove(Hashing.even.of(key - 8), key - 8) == 0 }
  }

  expect table.segments.size == 1 and table.longest_probe() < 8
}
