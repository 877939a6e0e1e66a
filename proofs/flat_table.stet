// Why a Table always holds just what a plain map would.

part of flat_table

spec fn hash_of<K: Hashed>(key: K, seed: u64) -> Hash {
  opaque
  key.hash(seed)
}

// An entry went this many steps from the first group for its hash.
spec data Route { hash: Hash, steps: Int, is_taken: Bool = true }

spec fn no_route() -> Route { Route { hash: 0, steps: 0, is_taken: false } }

// The group that a search has reached after some steps.
spec fn stop(hash: Hash, groups: Size, steps: Int) -> Int {
  claim if groups > 0 { 0 <= result < groups }

  if steps <= 0 { return Int(u32.wrap(hash)) & (groups - 1) }
  (stop(hash, groups, steps - 1) + steps) & (groups - 1)
}

// How often a route went past a group.
spec fn passes(hash: Hash, groups: Size, steps: Int, group: Int) -> Int {
  claim result >= 0

  if steps <= 0 { return 0 }
  passes(hash, groups, steps - 1, group) + Int(stop(hash, groups, steps - 1) == group)
}

spec fn Route.weight(self, groups: Size, group: Int, class: Int) -> Int {
  if class_of(@hash) == class { passes(@hash, groups, @steps, group) } else { 0 }
}

spec fn load(routes: [Route], groups: Size, group: Int, class: Int) -> Int {
  routes.sum(route => route.weight(groups, group, class))
}

spec fn Route.leads(self, hash: Hash, groups: Size, slot: Int) -> Bool {
  @is_taken and @hash == hash and 0 <= @steps < groups and stop(hash, groups, @steps) == slot / 8
}

// Each count is at least the number of routes that went past its group.
spec fn counts_cover(groups: [Group], routes: [Route]) -> Bool {
  opaque
  counts_cover_with(groups, routes, no_route(), 1)
}

// The same, with one more route added or taken off.
spec fn counts_cover_with(groups: [Group], routes: [Route], extra: Route, sign: Int) -> Bool {
  every group in 0..groups.size {
    every class in 0..8 {
      weight = extra.weight(groups.size, group, class)
      groups[group].passed[class] == countless
        or groups[group].passed[class]
          >= load(routes, groups.size, group, class) + if sign > 0 { weight } else { -weight }
    }
  }
}

spec fn has_same_tags(groups: [Group], others: [Group]) -> Bool {
  groups.size == others.size and every at in 0..groups.size { groups[at].tags == others[at].tags }
}

spec fn has_marked_tags(groups: [Group]) -> Bool {
  every group in 0..groups.size {
    every lane in 0..8 {
      tag_at(groups[group].tags, lane) == 0 or marks(groups[group].tags, lane)
    }
  }
}

spec fn is_retagged(groups: [Group], was: [Group], slot: Int, tag: u64) -> Bool {
  groups.size == was.size and every group in 0..groups.size {
    every lane in 0..8 {
      tag_at(groups[group].tags, lane)
        == if 8 * group + lane == slot { tag } else { tag_at(was[group].tags, lane) }
    }
  }
}

spec fn tag_at(tags: u64, lane: Int) -> u64 {
  opaque
  if 0 <= lane < 8 { (tags >> (8 * lane)) & 0xff } else { 0 }
}

// Whether a byte's high bit is set.
spec fn marks(bytes: u64, lane: Int) -> Bool { tag_at(bytes, lane) >= 0x80 }

spec fn Segment.tag(self, slot: Int) -> u64 {
  if 0 <= slot < 8 * @groups.size { tag_at(@groups[slot / 8].tags, slot % 8) } else { 0 }
}

spec fn Segment.lookup(self, key: K) -> V? {
  if @homes.get(key) is some(slot) and 0 <= slot < @slots.size { @slots[slot].value } else { none }
}

spec fn Segment.is_valid(self, seed: u64) -> Bool {
  opaque

  claim if result { @groups.size > 0 }

  is_doubled(@groups.size)
    and @used == @routes.count(route => route.is_taken)
    and (every slot, route in @routes { route.is_taken == (@tag(slot) != 0) })
    and @routes.size == @slots.size
    and (@slots.size == 0 or @slots.size == 8 * @groups.size)
    and (every key: K {
      if @homes.get(key) is some(slot) {
        0 <= slot < @slots.size
          and @slots[slot].key == key
          and @tag(slot) == tag_of(hash_of(key, seed))
          and @routes[slot].leads(hash_of(key, seed), @groups.size, slot)
      }
    })
    and (every group in 0..@groups.size {
      every lane in 0..8 {
        slot = 8 * group + lane
        tag_at(@groups[group].tags, lane) == 0
          or (marks(@groups[group].tags, lane)
            and slot < @slots.size
            and @homes.get(@slots[slot].key) == slot)
      }
    })
    and counts_cover(@groups, @routes)
}

spec fn Segment.is_update_of(self, was: Segment<K, V>, key: K, value: V?, seed: u64) -> Bool {
  @is_valid(seed)
    and @depth == was.depth
    and @slots.size == was.slots.size
    and @used <= was.used + 1
    and every other: K {
      identical(@lookup(other), if other == key { value } else { was.lookup(other) })
    }
}

spec fn top(hash: Hash, bits: Depth) -> Int {
  opaque
  prefix(hash, bits)
}

spec fn Layout.index_of(self, hash: Hash) -> Int { @directory.get(top(hash, @depth)) else 0 }

spec fn Layout.stored(self, key: K) -> V? {
  opaque
  (try @segments.get(@index_of(hash_of(key, @seed)))).lookup(key)
}

// Each segment has all of the hashes that begin as one of its own does.
spec fn Layout.has_sound_directory(self) -> Bool {
  @directory.size == 1 << @depth
    and @segments.size > 0
    and (every index in @directory { index < @segments.size })
    and (every segment in @segments { segment.depth <= @depth })
    and every one: Hash {
      every other: Hash {
        bits = @segments[@index_of(one)].depth
        top(one, bits) != top(other, bits) or @index_of(one) == @index_of(other)
      }
    }
}

spec fn Layout.has_shape(self) -> Bool {
  @directory.size == 1 << @depth
    and (every index in @directory { index < @segments.size })
    and every segment in @segments { segment.groups.size > 0 }
}

spec fn Layout.is_laid_out(self) -> Bool {
  opaque

  claim if result { @has_shape() }

  @has_sound_directory() and every index, segment in @segments {
    segment.is_valid(@seed) and every key: K {
      segment.lookup(key) is none or @index_of(hash_of(key, @seed)) == index
    }
  }
}

spec fn Layout.holds(self, contents: SpecMap<K, V>) -> Bool {
  opaque

  claim if result { @is_laid_out() }

  @is_laid_out() and every key: K { identical(contents.get(key), @stored(key)) }
}

spec fn Layout.is_rearranged(self, was: Layout<K, V>) -> Bool {
  @is_laid_out() and @seed == was.seed and every key: K { identical(@stored(key), was.stored(key)) }
}

// How many more entries fit in a hash's segment.
spec fn Layout.room(self, hash: Hash) -> Int {
  opaque
  if @segments.get(@index_of(hash)) is some(segment) {
    segment.slots.size - segment.used
  } else {
    0
  }
}

spec fn Layout.has_room_of(self, was: Layout<K, V>, taken: Int) -> Bool {
  every hash: Hash { @room(hash) >= was.room(hash) - taken }
}

spec fn Layout.is_update_of(self, was: Layout<K, V>, key: K, value: V?) -> Bool {
  @is_laid_out() and @seed == was.seed and every other: K {
    identical(@stored(other), if other == key { value } else { was.stored(other) })
  }
}

proof fn segment_was_updated<K: Hashed, V: Plain>(
  now: Layout<K, V>,
  was: Layout<K, V>,
  key: K,
  value: V?,
) {
  spec index = was.index_of(hash_of(key, was.seed))

  require was.is_laid_out(), index < now.segments.size
  require identical(now, Layout { ..was, segments: now.segments })
  require identical(now.segments, was.segments.with_item_at(index, now.segments[index]))
  require now.segments[index].is_update_of(was.segments[index], key, value, was.seed)

  claim now.is_update_of(was, key, value) and now.has_room_of(was, 1)

  prove every hash: Hash { now.index_of(hash) == was.index_of(hash) }
  prove now.has_sound_directory()
}

proof fn top_is_in_range(hash: Hash, bits: Depth) {
  about top(hash, bits)
  claim 0 <= top(hash, bits) < 1 << bits
}

proof fn prefix_halves(hash: Hash, bits: Depth) {
  require bits < 32
  claim top(hash, bits + 1) / 2 == top(hash, bits)
}

// The entries that a split redirects are those of the hashes whose next bit is set.
proof fn upper_half(hash: Hash, other: Hash, depth: Depth, all: Depth) {
  require depth < all

  spec run = 1 << (all - depth - 1)
  spec start = (top(hash, depth + 1) | 1) * run
  claim (start <= top(other, all) < start + run)
    == (top(other, depth + 1) == 2 * top(hash, depth) + 1)

  prove (top(hash, depth + 1) | 1) == 2 * top(hash, depth) + 1
  prove top(other, depth + 1) == top(other, all) >> (all - depth - 1)
}

proof fn high_bits_mark(tags: u64) {
  claim every lane in 0..8 { marks(tags & high_bits, lane) == marks(tags, lane) }
}

proof fn lowest_mark(bytes: u64) {
  require bytes & high_bits == bytes

  spec first = bytes.trailing_zeros() / 8
  claim if bytes == 0 {
    every lane in 0..8 { not marks(bytes, lane) }
  }

  claim if bytes != 0 {
    0 <= first < 8
      and marks(bytes, first)
      and (bytes & (bytes - 1)) & high_bits == bytes & (bytes - 1)
  }

  claim every lane in 0..min(first, 8) { not marks(bytes, lane) }
  claim if bytes != 0 {
    every lane in 0..8 {
      marks(bytes & (bytes - 1), lane) == (marks(bytes, lane) and lane != first)
    }
  }
}

proof fn tag_is_added(tags: u64, tag: u64, at: Int) {
  require 0 <= at < 8, tag <= 0xff, tag_at(tags, at) == 0
  claim every lane in 0..8 {
    tag_at(tags | (tag << (8 * at)), lane) == if lane == at { tag } else { tag_at(tags, lane) }
  }
}

proof fn tag_is_cleared(tags: u64, at: Int) {
  require 0 <= at < 8
  claim every lane in 0..8 {
    tag_at(tags & ~(u64(0xff) << (8 * at)), lane) == if lane == at { 0 } else { tag_at(tags, lane) }
  }
}

// A search doesn't give up before it gets to a key's group.
proof fn route_is_open<K: Hashed, V: Plain>(segment: Segment<K, V>, key: K, seed: u64, steps: Int) {
  require segment.is_valid(seed), segment.homes.has(key), steps >= 0

  spec hash = hash_of(key, seed)
  claim if steps < segment.routes[segment.homes[key]].steps {
    segment.groups[stop(hash, segment.groups.size, steps)].passed[class_of(hash)] != 0
  }

  home = segment.homes[key]
  groups = segment.groups.size
  group = stop(hash, groups, steps)
  passes_each_stop(hash, groups, segment.routes[home].steps, steps)
  load_counts_each(segment.routes, home, groups, group, class_of(hash))
}

proof fn passes_each_stop(hash: Hash, groups: Size, steps: Int, fewer: Int) {
  claim if 0 <= fewer < steps { passes(hash, groups, steps, stop(hash, groups, fewer)) >= 1 }

  if 0 <= fewer < steps - 1 { passes_each_stop(hash, groups, steps - 1, fewer) }
}

proof fn passes_grow(hash: Hash, groups: Size, steps: Int, fewer: Int, group: Int) {
  claim if fewer <= steps {
    passes(hash, groups, fewer, group) <= passes(hash, groups, steps, group)
  }

  if fewer < steps and steps > 0 { passes_grow(hash, groups, steps - 1, fewer, group) }
}

proof fn load_counts_each(routes: [Route], at: Int, groups: Size, group: Int, class: Int) {
  require 0 <= at < routes.size
  claim load(routes, groups, group, class) >= routes[at].weight(groups, group, class)
}

// Whether a number is 1, doubled some times.
spec fn is_doubled(count: Int) -> Bool {
  claim if result { count >= 1 }

  count == 1 or (count > 1 and count % 2 == 0 and is_doubled(count / 2))
}

spec fn doublings(count: Int) -> Int {
  claim result >= 0 and if is_doubled(count) { count == 1 << result }

  if count <= 1 { 0 } else { doublings(count / 2) + 1 }
}

proof fn wrapping_is_remainder(position: Int, groups: Size) {
  require is_doubled(groups), 0 <= position < 1 << 60
  claim position & (groups - 1) == position % groups

  power_of_two_masks_u64_(u64(position), u64(groups), doublings(groups))
}

spec fn triangle(steps: Int) -> Int {
  claim if steps >= 0 { 2 * result == steps * (steps + 1) and result >= 0 }

  if steps <= 0 { 0 } else { triangle(steps - 1) + steps }
}

// How many times a search has wrapped around.
spec fn laps(hash: Hash, groups: Size, steps: Int) -> Int {
  require is_doubled(groups), 0 <= steps <= groups
  claim Int(u32.wrap(hash)) + triangle(steps) == stop(hash, groups, steps) + result * groups

  position = if steps == 0 { Int(u32.wrap(hash)) } else { stop(hash, groups, steps - 1) + steps }
  proof wrapping_is_remainder(position, groups)
  prove position == stop(hash, groups, steps) + (position / groups) * groups
  position / groups + if steps == 0 { 0 } else { laps(hash, groups, steps - 1) }
}

// The steps and the laps after which a search has gone some distance.
spec fn way_to(distance: Int, groups: Int) -> (Int, Int) {
  require is_doubled(groups)
  claim 0 <= result.0 < groups and triangle(result.0) == distance + result.1 * groups

  if groups == 1 { return (0, -distance) }
  half = groups / 2
  (steps, half_laps) = way_to(distance, half)
  whole = half_laps.floor_div(2)
  if half_laps == 2 * whole { return (steps, whole) }
  prove triangle(2 * half - 1 - steps) == triangle(steps) + half * (2 * half - 1 - 2 * steps)
  (2 * half - 1 - steps, whole + half - steps)
}

// A search gets to every group, in fewer steps than there are groups.
spec fn steps_to(hash: Hash, groups: Size, group: Int) -> Int {
  opaque

  require is_doubled(groups), 0 <= group < groups
  claim 0 <= result < groups and stop(hash, groups, result) == group

  (steps, turns) = way_to(group - Int(u32.wrap(hash)), groups)
  prove stop(hash, groups, steps) - group == (turns - laps(hash, groups, steps)) * groups
  prove turns == laps(hash, groups, steps) by { cases turns > laps(hash, groups, steps) }
  steps
}

// A slot that's empty.
spec fn Segment.vacancy(self, seed: u64) -> Int {
  opaque

  require @is_valid(seed), @used < @slots.size
  claim 0 <= result < 8 * @groups.size and @tag(result) == 0

  @routes.find_where(route => not route.is_taken) else -1
}

// The next group on a route has counted it.
proof fn next_count(groups: [Group], routes: [Route], slot: Int, steps: Int) {
  require 0 <= slot < routes.size, 0 <= steps < routes[slot].steps, 0 < groups.size <= 1 << 56

  spec hash = routes[slot].hash
  spec group = stop(hash, groups.size, steps)
  claim load(routes, groups.size, group, class_of(hash)) > passes(hash, groups.size, steps, group)
}
