import random

test "it agrees with a Map, and keeps no band that's all blank" (seed: u32) {
  var rng = random.new(seed), grid = Grid<Int>.new(seed, 0), model = Map<(Item, u32), Int>()
  for _ in 0..200 {
    item = Item { style: u32(rng.below(2)), size: u32(rng.below(2)) }
    place = [u32(0), 1, band_width - 1, band_width, u32.max_value()][rng.below(5)]
    expect grid.get(item, place) == (model.get((item, place)) else 0)
    value = rng.below(2) * rng.below(100)
    grid.update(item, place, (edit cell) => { cell = value })
    if value == 0 { model.swap_remove((item, place)) } else { model[(item, place)] = value }
    expect grid.bands.size == Set.of(model.map((key, _) => band_of(key.0, key.1))).size
  }
}
