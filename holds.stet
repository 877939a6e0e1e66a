// Which request holds which line, and the order in which each line's holds were placed.
//
// A line's holds are linked to each other, so placing or ending one takes a few lookups, however
// many the line has.

part proofs/holds

import ./flat_table { Table }
import ./limits { outgrown }
import ./rows { Line, RequestId }

// A request's hold, and the holds that come just before and after it on its line.
type Link { line: Line, older: RequestId?, newer: RequestId? }

// Only a line that has holds has one.
type Queue { newest: RequestId, size: u32 }

pub type Holds {
  links: Table<RequestId, Link>,
  queues: Table<Line, Queue>,
  order: ProofOnly<Order> = proof_only(SpecMap<Line, List<RequestId>>()),
}
  claim follow(@links, @queues, @order)

// The line that a request holds.
pub spec fn Holds.held(self, id: RequestId) -> Line? {
  opaque
  @links.entry(id)?.line
}

// The requests that hold a line, oldest first.
pub spec fn Holds.holders(self, line: Line) -> [RequestId] {
  opaque

  claim every id: RequestId { result.count_of(id) == Int(@held(id) == line) }

  holders_in(@order, line)
}

pub spec fn others(ids: [RequestId], id: RequestId) -> [RequestId] {
  opaque

  claim result.size == ids.size - ids.count_of(id)
  claim every other: RequestId {
    result.count_of(other) == if other == id { 0 } else { ids.count_of(other) }
  }

  claim if ids.count_of(id) == 0 { result == ids }

  ids.filter(other => other != id)
}

pub fn Holds.new(seed: u64) -> Holds {
  claim every id: RequestId { result.held(id) is none }
  claim every line: Line { result.holders(line).is_empty() }

  Holds { links: Table.new(seed), queues: Table.new(seed) }
}

pub inline fn Holds.is_empty(self) -> Bool {
  claim every id: RequestId { not result or @held(id) is none }
  claim every line: Line { not result or @holders(line).is_empty() }

  @links.size == 0
}

pub fn Holds.line_of(self, id: RequestId) -> Line? {
  claim result == @held(id)

  @links.get(id)?.line
}

pub fn Holds.count(self, line: Line) -> Size {
  claim result == @holders(line).size

  @queues.get(line)?.size else 0
}

pub fn Holds.newest(self, line: Line) -> RequestId? {
  claim result == @holders(line).last()

  @queues.get(line)?.newest
}

pub fn Holds.list(self, line: Line) -> List<RequestId> {
  spec all = @holders(line)
  claim result == all

  var ids = List<RequestId>(), next = @newest(line)
  while next is some(id) {
    invariant ids.size <= all.size and next == all.get(all.size - 1 - ids.size)
    invariant every at, found in ids { found == all[all.size - 1 - at] }
    decreases all.size - ids.size

    ids.push(id)
    next = @links.get(id)?.older
  }

  ids.reverse()
  ids
}

// Gives a line its newest hold.
pub fn Holds.place(edit self, id: RequestId, line: Line) {
  proved require @held(id) is none
  claim every other: RequestId {
    @held(other) == if other == id { some(line) } else { (old self).held(other) }
  }

  claim every other: Line {
    was = (old self).holders(other)
    @holders(other) == if other == line { was + [id] } else { was }
  }

  older = @newest(line)
  size = u32.of(@count(line) + 1) else outgrown()
  spec ids = holders_in(@order, line)
  prove older == ids.last() and @links.entry(id) is none
  prove if older is some(other) { @links.entry(other) == link_at(ids, line, ids.size - 1) }
  if older is some(other) { set_newer(edit @links, other, id) }
  @links.put(id, Link { line, older, newer: none })
  @queues.put(line, Queue { newest: id, size })
  @order = proof_only(@order.with_entry(line, holders_in(@order, line) + [id]))
  proof hold_was_placed(old self, @links, @queues, @order, id, line)
}

pub fn Holds.end(edit self, id: RequestId) {
  proved require @held(id) is not none
  claim every other: RequestId {
    @held(other) == if other == id { none } else { (old self).held(other) }
  }

  claim every line: Line { @holders(line) == others((old self).holders(line), id) }

  spec at = position(self, id)
  Link { line, older, newer } = @links.remove(id) else never
  if older is some(other) { set_newer(edit @links, other, newer) }
  if newer is some(other) { set_older(edit @links, other, older) }

  queue = @queues.get(line) else never
  if queue.size == 1 {
    _ = @queues.remove(line)
  } else {
    newest = if newer is none { older else never } else { queue.newest }
    @queues.put(line, Queue { newest, size: queue.size - 1 })
  }

  @order = proof_only(@order.with_entry(line, others(holders_in(@order, line), id)))
  proof hold_was_ended(old self, @links, @queues, @order, id, line, at)
}

fn set_newer(edit links: Table<RequestId, Link>, id: RequestId, newer: RequestId?) {
  proved require links.entry(id) is not none
  claim (old links).entry(id) is some(was)
    and links.is_update_of(old links, id, Link { ..was, newer })

  link = links.get(id) else never
  links.put(id, Link { ..link, newer })
}

fn set_older(edit links: Table<RequestId, Link>, id: RequestId, older: RequestId?) {
  proved require links.entry(id) is not none
  claim (old links).entry(id) is some(was)
    and links.is_update_of(old links, id, Link { ..was, older })

  link = links.get(id) else never
  links.put(id, Link { ..link, older })
}

// A request that gets a hold on a line, or with none, loses its hold.
type Step = (RequestId, Line?)

// Holds that are to be placed and ended, once it's known that their batch isn't refused. Each of
// its methods takes the holds that it starts from.
pub type Plan {
  steps: List<Step> = [],
  // What those lead to, for the requests and lines that they touch.
  lines: Map<RequestId, Line?> = Map(),
  counts: Map<Line, Size> = Map(),
}

// The holds as a plan would leave them.
pub spec fn Plan.held(self, holds: Holds, id: RequestId) -> Line? {
  opaque
  held_after(holds, @steps, id)
}

pub spec fn Plan.holders(self, holds: Holds, line: Line) -> [RequestId] {
  opaque
  holders_after(holds, @steps, line)
}

pub spec fn Plan.starts_from(self, holds: Holds) -> Bool {
  opaque
  can_follow(holds, @steps)
    and (every id: RequestId { (@lines.get(id) else holds.held(id)) == @held(holds, id) })
    and every line: Line {
      (@counts.get(line) else holds.holders(line).size) == @holders(holds, line).size
    }
}

pub fn Plan.new() -> Plan {
  claim every holds: Holds {
    result.starts_from(holds)
      and (every id: RequestId { result.held(holds, id) == holds.held(id) })
      and every line: Line { result.holders(holds, line) == holds.holders(line) }
  }

  Plan {}
}

pub fn Plan.line_of(self, holds: Holds, id: RequestId) -> Line? {
  proved require @starts_from(holds)
  claim result == @held(holds, id)

  if @lines.get(id) is some(line) { line } else { holds.line_of(id) }
}

pub fn Plan.count(self, holds: Holds, line: Line) -> Size {
  proved require @starts_from(holds)
  claim result == @holders(holds, line).size

  @counts.get(line) else holds.count(line)
}

pub fn Plan.place(edit self, holds: Holds, id: RequestId, line: Line) {
  proved require @starts_from(holds) and @held(holds, id) is none
  claim @starts_from(holds) and every other: RequestId {
    @held(holds, other) == if other == id { some(line) } else { (old self).held(holds, other) }
  }

  claim every other: Line {
    was = (old self).holders(holds, other)
    @holders(holds, other) == if other == line { was + [id] } else { was }
  }

  @counts[line] = Size.of(@count(holds, line) + 1) else outgrown()
  @lines[id] = some(line)
  @steps.push((id, line))
  proof one_more_step(holds, @steps, old @steps)
}

pub fn Plan.end(edit self, holds: Holds, id: RequestId) {
  proved require @starts_from(holds) and @held(holds, id) is not none
  claim @starts_from(holds) and every other: RequestId {
    @held(holds, other) == if other == id { none } else { (old self).held(holds, other) }
  }

  claim every line: Line {
    @holders(holds, line) == others((old self).holders(holds, line), id)
  }

  proof plan_agrees(self, holds)
  line = @line_of(holds, id) else never
  @counts[line] = @count(holds, line) - 1
  @lines[id] = none
  @steps.push((id, none))
  proof one_more_step(holds, @steps, old @steps)
}

pub fn Holds.carry_out(edit self, plan: Plan) {
  proved require plan.starts_from(self)
  claim every id: RequestId { @held(id) == plan.held(old self, id) }
  claim every line: Line { @holders(line) == plan.holders(old self, line) }

  for done, (id, held) in plan.steps {
    invariant every other: RequestId {
      @held(other) == held_after(old self, plan.steps[..done], other)
    }

    proof can_follow_part(old self, plan.steps, done + 1)

    if held is some(line) { @place(id, line) } else { @end(id) }
  }
}

// A line's planned holders are just the requests that will hold it.
pub proof fn plan_agrees(plan: Plan, holds: Holds) {
  require plan.starts_from(holds)
  claim every line: Line {
    every id: RequestId {
      plan.holders(holds, line).count_of(id) == Int(plan.held(holds, id) == line)
    }
  }

  steps_agree(holds, plan.steps)
}
