import random

test "runs that grow and shrink side by side agree with Lists" (seed: u32) {
  var rng = random.new(seed), runs = Runs<Int>.new()
  var handles = [Run {}; 3], model = List.filled(3, List<Int>())
  for step in 0..1500 {
    which = rng.below(3)
    if model[which].is_empty() or rng.chance(if step < 750 { 0.7 } else { 0.3 }) {
      runs.push(edit handles[which], step)
      model[which].push(step)
    } else {
      position = rng.below(model[which].size)
      runs.swap_remove(edit handles[which], u32(position))
      model[which].swap_remove(position)
    }

    for n in 0..3 { expect runs.members(handles[n]) == model[n] }
  }
}

test "a run that fills and empties again and again needs no more room" {
  var runs = Runs<Int>.new(), run = Run {}
  for _ in 0..50 {
    for n in 0..2 * max_short { runs.push(edit run, n) }
    for _ in 0..2 * max_short { runs.swap_remove(edit run, 0) }
    expect run == Run {}
  }

  expect runs.short.pool.size == room_classes * max_short and runs.long.pool.size == 1
}

test "a long run keeps its members as it gives up its room, and then grows again" (seed: u32) {
  var rng = random.new(seed), runs = Runs<Int>.new(), run = Run {}, model = List<Int>()
  for size in [1200, 70, 400, 65] {
    while model.size < size {
      member = rng.below(1_000_000)
      runs.push(edit run, member)
      model.push(member)
    }

    while model.size > size {
      position = rng.below(model.size)
      runs.swap_remove(edit run, u32(position))
      model.swap_remove(position)
    }

    expect runs.members(run) == model
  }
}
