// How the links agree with each line's order, and what a plan's steps lead to.

part of holds

type Order = SpecMap<Line, List<RequestId>>

spec fn holders_in(order: Order, line: Line) -> [RequestId] {
  opaque
  order.get(line) else []
}

spec fn link_at(ids: [RequestId], line: Line, at: Int) -> Link {
  Link { line, older: ids.get(at - 1), newer: ids.get(at + 1) }
}

spec fn follow(links: Table<RequestId, Link>, queues: Table<Line, Queue>, order: Order) -> Bool {
  (every line: Line {
    ids = holders_in(order, line)
    queues.entry(line)?.newest == ids.last() and (queues.entry(line)?.size else 0) == ids.size
  })
    and (every line: Line {
      every id: RequestId {
        holders_in(order, line).count_of(id) == Int(links.entry(id)?.line == line)
      }
    })
    and every line: Line {
      every at, id in holders_in(order, line) {
        links.entry(id) == link_at(holders_in(order, line), line, at)
      }
    }
}

// Where a request is among its line's holders.
spec fn position(holds: Holds, id: RequestId) -> Int {
  opaque

  claim if holds.held(id) is some(line) { holders_in(holds.order, line).get(result) == id }

  line = holds.held(id) else return 0
  holders_in(holds.order, line).find(id) else 0
}

pub proof fn is_there_once(ids: [RequestId], at: Int) {
  require 0 <= at < ids.size and ids.count_of(ids[at]) == 1
  claim every other, id in ids { other == at or id != ids[at] }
  claim others(ids, ids[at]) == ids[..at] + ids[at + 1..]

  prove ids == ids[..at] + [ids[at]] + ids[at + 1..]
  prove ids[..at].count_of(ids[at]) == 0 and ids[at + 1..].count_of(ids[at]) == 0
  prove others(ids[..at], ids[at]) == ids[..at] and others(ids[at + 1..], ids[at]) == ids[at + 1..]
  prove others(ids, ids[at]) == others(ids[..at], ids[at]) + others(ids[at + 1..], ids[at])
}

proof fn hold_was_placed(
  was: Holds,
  links: Table<RequestId, Link>,
  queues: Table<Line, Queue>,
  order: Order,
  id: RequestId,
  line: Line,
) {
  spec ids = holders_in(was.order, line)

  require was.links.entry(id) is none
  require every other: Line {
    holders_in(order, other)
      == if other == line { ids + [id] } else { holders_in(was.order, other) }
  }

  require every other: Line {
    other == line or queues.entry(other) == was.queues.entry(other)
  }

  require queues.entry(line) is some(queue) and queue.newest == id and queue.size == ids.size + 1
  require links.entry(id) == Link { line, older: ids.last(), newer: none }
  require every other: RequestId {
    if other == ids.last() {
      links.entry(other) == Link { line, older: ids.get(ids.size - 2), newer: id }
    } else {
      other == id or links.entry(other) == was.links.entry(other)
    }
  }

  claim follow(links, queues, order)
}

proof fn hold_was_ended(
  was: Holds,
  links: Table<RequestId, Link>,
  queues: Table<Line, Queue>,
  order: Order,
  id: RequestId,
  line: Line,
  at: Int,
) {
  spec ids = holders_in(was.order, line)
  spec (older, newer) = (ids.get(at - 1), ids.get(at + 1))

  require ids.get(at) == id
  require every other: Line {
    holders_in(order, other)
      == if other == line { others(ids, id) } else { holders_in(was.order, other) }
  }

  require every other: Line {
    other == line or queues.entry(other) == was.queues.entry(other)
  }

  require queues.entry(line)?.newest == if newer is none { older } else { ids.last() }
  require (queues.entry(line)?.size else 0) == ids.size - 1
  require links.entry(id) is none
  require every other: RequestId {
    if other == older {
      links.entry(other) == Link { line, older: ids.get(at - 2), newer }
    } else if other == newer {
      links.entry(other) == Link { line, older, newer: ids.get(at + 2) }
    } else {
      other == id or links.entry(other) == was.links.entry(other)
    }
  }

  claim follow(links, queues, order)

  is_there_once(ids, at)
  if at > 0 { is_there_once(ids, at - 1) }
  if at + 1 < ids.size { is_there_once(ids, at + 1) }
  spec rest = others(ids, id)
  prove rest.size == ids.size - 1
  prove every place: Int {
    rest.get(place) == if place < at { ids.get(place) } else { ids.get(place + 1) }
  }

  prove every other: RequestId {
    other == id or links.entry(other)?.line == was.links.entry(other)?.line
  }

  prove every place, other in rest { links.entry(other) == link_at(rest, line, place) }
}

spec fn held_after(holds: Holds, steps: [Step], id: RequestId) -> Line? {
  (named, line) = steps.last() else return holds.held(id)
  if named == id { line } else { held_after(holds, steps[..steps.size - 1], id) }
}

spec fn holders_after(holds: Holds, steps: [Step], line: Line) -> [RequestId] {
  (id, held) = steps.last() else return holds.holders(line)
  before = holders_after(holds, steps[..steps.size - 1], line)
  if held is none { others(before, id) } else if held == line { before + [id] } else { before }
}

// Whether each step places a hold for a request that has none, or ends one that it has.
spec fn can_follow(holds: Holds, steps: [Step]) -> Bool {
  (id, held) = steps.last() else return true
  done = steps[..steps.size - 1]
  can_follow(holds, done) and (held is none) != (held_after(holds, done, id) is none)
}

proof fn can_follow_part(holds: Holds, steps: [Step], size: Int) {
  require can_follow(holds, steps) and 0 <= size <= steps.size
  claim can_follow(holds, steps[..size])

  if size < steps.size { can_follow_part(holds, steps[..steps.size - 1], size) }
}

proof fn one_more_step(holds: Holds, steps: [Step], done: [Step]) {
  require steps.size > 0 and done == steps[..steps.size - 1]

  spec (id, held) = (steps[done.size].0, steps[done.size].1)
  claim can_follow(holds, steps)
    == (can_follow(holds, done) and (held is none) != (held_after(holds, done, id) is none))
  claim every other: RequestId {
    held_after(holds, steps, other)
      == if other == id { held } else { held_after(holds, done, other) }
  }

  claim every line: Line {
    before = holders_after(holds, done, line)
    holders_after(holds, steps, line)
      == if held is none {
        others(before, id)
      } else if held == line {
        before + [id]
      } else {
        before
      }
  }
}

proof fn steps_agree(holds: Holds, steps: [Step]) {
  require can_follow(holds, steps)
  claim every line: Line {
    every id: RequestId {
      holders_after(holds, steps, line).count_of(id) == Int(held_after(holds, steps, id) == line)
    }
  }

  if steps.size > 0 { steps_agree(holds, steps[..steps.size - 1]) }
}
