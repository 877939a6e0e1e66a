import random

fn Grid.write(edit self, item: Item, place: u32, take value: V) {
  position = @find_or_add(item, place)
  @set(position, proof_only((item, place)), value)
  @tidy(item, place)
}

test "it agrees with a Map, and keeps no entry that's all blank" (seed: u32) {
  var rng = random.new(seed), grid = Grid<Int>.new(seed, 0), model = Map<(Item, u32), Int>()
  for _ in 0..200 {
    size = [u32(0), sizes_per_entry - 1, sizes_per_entry, u32.max_value()][rng.below(4)]
    item = Item { style: u32(rng.below(2)), size }
    place = [u32(0), 1, places_per_room - 1, places_per_room, u32.max_value()][rng.below(5)]
    expect grid.value(grid.find(item, place)) == (model.get((item, place)) else 0)
    value = rng.below(2) * rng.below(100)
    grid.write(item, place, value)
    if value == 0 { model.swap_remove((item, place)) } else { model[(item, place)] = value }
    expect grid.entries.size == Set.of(model.map((key, _) => range_of(key.0, key.1))).size
  }
}

test "an item at one place takes one cell, and a turnover of items takes no more" {
  var grid = Grid<Int>.new(0, 0)
  grid.write(Item { style: 1000, size: 1 }, 5, 1)
  expect grid.cells.size == 1
  for style in 0..u32(100) {
    for value in [1, 0] {
      for place in 0..u32(3) { grid.write(Item { style, size: 1 }, place, value) }
    }
  }

  expect grid.cells.size == 2 + places_per_room
}
