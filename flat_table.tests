import random

// Ways to hash a key. The bad ones bring about collisions, searches that wrap around, and segments
// that a split can't divide.
type Hashing = even | same_slot | same_prefix | constant

data Sample { number: u16, hashing: Hashing = :even }

Sample is Hashed {
  fn hash(self, _seed: u64) -> Hash {
    even = u64(@number) *% 0x9e37_79b9_7f4a_7c15
    match @hashing {
      :even => even
      :same_slot => even | 0xffff
      :same_prefix => u64(@number)
      :constant => u64.max_value()
    }
  }
}

test "it agrees with a Map, however bad the hashes are" (seed: u32, hashing: Hashing) {
  var rng = random.new(seed), table = Table<Sample, Int>.new(0, each(1, 4)), model = Map<u16, Int>()
  key_count = 1 + rng.below(100)
  for step in 0..400 {
    key = Sample { number: u16(rng.below(key_count)), hashing }
    if rng.chance(0.3) {
      expect table.remove(key) == model.swap_remove(key.number)
    } else {
      table.put(key, step)
      model[key.number] = step
    }

    expect table.size == model.size
  }

  for number in 0..u16(key_count) {
    expect table.get(Sample { number, hashing }) == model.get(number)
  }
}

test "growing only ever splits one small segment" {
  var table = Table<Sample, Int>.new(0, 8)
  for number in 0..u16(20_000) {
    segments_before = table.layout.segments.size
    table.insert(Sample { number }, 0)
    expect table.layout.segments.size <= segments_before + 1
  }

  expect table.layout.segments.all(segment => segment.slots.size == 64)
}

test "hashes with a long common prefix don't blow up the directory" {
  var table = Table<Sample, Int>.new(0, 1)
  for number in 0..u16(1000) { table.insert(Sample { number, hashing: :same_prefix }, 0) }
  expect table.layout.directory.size <= 256
}

test "a steady turnover of entries needs no more memory, and no longer searches" {
  var table = Table<Sample, Int>.new(0, 8)
  for number in 0..u16(20_000) {
    table.insert(Sample { number }, 0)
    if number >= 8 { expect table.remove(Sample { number: number - 8 }) == 0 }
  }

  expect table.layout.segments.size == 1
  expect table.layout.segments[0].groups.sum(group => group.passed.sum(count => Int(count))) < 8
}

test "it still finds its keys when more have passed a group than it can count" {
  var table = Table<Sample, Int>.new(0)
  for number in 0..u16(400) { table.insert(Sample { number, hashing: :constant }, number) }
  for number in 0..u16(400) {
    expect table.remove(Sample { number, hashing: :constant }) == Int(number)
    expect table.get(Sample { number, hashing: :constant }) is none
  }
}
