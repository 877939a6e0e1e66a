import random
import ./tests/helpers { coats_at }

test "the others keep their order, whichever hold ends" {
  var holds = Holds.new(0)
  ids: List<RequestId> = [7, 3, 5]
  for id in ids { holds.place(id, coats_at(20)) }
  ended = ids[each(0..3)]
  holds.end(ended)
  holds.place(9, coats_at(20))
  expect holds.list(coats_at(20)) == ids.filter(id => id != ended) + [9]
  expect holds.line_of(ended) is none and holds.line_of(9) == coats_at(20)
}

test "a line's last hold leaves nothing behind" {
  var holds = Holds.new(0)
  holds.place(1, coats_at(20))
  holds.end(1)
  expect holds.is_empty() and holds.queues.size == 0
}

test "plans, and the holds that they lead to, agree with a plain list" (seed: u64) {
  var rng = random.new(seed), holds = Holds.new(seed), model = List<(RequestId, Line)>()
  for _ in 0..20 {
    var plan = Plan.new()
    for _ in 0..rng.below(8) {
      (id, line) = (RequestId(rng.below(10)), coats_at(rng.below(3)))
      expect plan.line_of(holds, id) == model.first_where(hold => hold.0 == id)?.1
      expect plan.count(holds, line) == model.count(hold => hold.1 == line)
      if plan.line_of(holds, id) is none {
        plan.place(holds, id, line)
        model.push((id, line))
      } else {
        plan.end(holds, id)
        model.retain(hold => hold.0 != id)
      }
    }

    holds.carry_out(plan)
    for line in [0, 1, 2].map(coats_at) {
      ids = model.filter(hold => hold.1 == line).map(hold => hold.0)
      expect holds.list(line) == ids and holds.count(line) == ids.size
      expect holds.newest(line) == ids.last()
    }
  }
}
