// Which request holds which line, and the order in which each line's holds were placed.
//
// A line's holds are linked to each other, so placing or ending one takes a few lookups, however
// many the line has.
import ./flat_table { Table }
import ./rows { Line, RequestId }

// A request's hold, and the holds that come just before and after it on its line.
type Link { line: Line, older: RequestId?, newer: RequestId? }

// Only a line that has holds has one.
type Queue { newest: RequestId, size: Size }

pub type Holds { links: Table<RequestId, Link>, queues: Table<Line, Queue> }

pub fn Holds.new(seed: u64) -> Holds { Holds { links: Table.new(seed), queues: Table.new(seed) } }

pub inline fn Holds.is_empty(self) -> Bool { @links.size == 0 }

// Returns the line that a request holds.
pub fn Holds.line_of(self, id: RequestId) -> Line? { @links.get(id)?.line }

pub fn Holds.count(self, line: Line) -> Size { @queues.get(line)?.size else 0 }

pub fn Holds.newest(self, line: Line) -> RequestId? { @queues.get(line)?.newest }

// Returns the requests that hold a line, oldest first.
pub fn Holds.list(self, line: Line) -> List<RequestId> {
  var ids = List<RequestId>(), next = @newest(line)
  while next is some(id) {
    ids.push(id)
    next = @links.get(id)?.older
  }

  ids.reverse()
  ids
}

// Gives a line its newest hold, for a request that has none.
pub fn Holds.place(edit self, id: RequestId, line: Line) {
  older = @newest(line)
  size = @count(line) + 1
  if older is some(other) { set_newer(edit @links, other, id) }
  @links.put(id, Link { line, older, newer: none })
  @queues.put(line, Queue { newest: id, size })
}

// Ends a request's hold, which it has to have.
pub fn Holds.end(edit self, id: RequestId) {
  Link { line, older, newer } = @links.remove(id) else never
  if older is some(other) { set_newer(edit @links, other, newer) }
  if newer is some(other) { set_older(edit @links, other, older) }

  queue = @queues.get(line) else never
  if queue.size == 1 {
    _ = @queues.remove(line)
  } else {
    newest = if newer is none { older else never } else { queue.newest }
    @queues.put(line, Queue { newest, size: queue.size - 1 })
  }
}

fn set_newer(edit links: Table<RequestId, Link>, id: RequestId, newer: RequestId?) {
  link = links.get(id) else never
  links.put(id, Link { ..link, newer })
}

fn set_older(edit links: Table<RequestId, Link>, id: RequestId, older: RequestId?) {
  link = links.get(id) else never
  links.put(id, Link { ..link, older })
}

// Holds that are to be placed and ended, once it's known that their batch isn't refused. Each of
// its methods takes the holds that it starts from.
pub type Plan {
  // In order, each request that gets a hold on a line, or with none, loses its hold.
  steps: List<(RequestId, Line?)> = [],
  // What those lead to, for the requests and lines that they touch.
  lines: Map<RequestId, Line?> = Map(),
  counts: Map<Line, Size> = Map(),
}

pub fn Plan.new() -> Plan { Plan {} }

pub fn Plan.line_of(self, holds: Holds, id: RequestId) -> Line? {
  if @lines.get(id) is some(line) { line } else { holds.line_of(id) }
}

pub fn Plan.count(self, holds: Holds, line: Line) -> Size {
  @counts.get(line) else holds.count(line)
}

pub fn Plan.place(edit self, holds: Holds, id: RequestId, line: Line) {
  @counts[line] = @count(holds, line) + 1
  @lines[id] = some(line)
  @steps.push((id, line))
}

pub fn Plan.end(edit self, holds: Holds, id: RequestId) {
  line = @line_of(holds, id) else never
  @counts[line] = @count(holds, line) - 1
  @lines[id] = none
  @steps.push((id, none))
}

pub fn Holds.carry_out(edit self, plan: Plan) {
  for (id, held) in plan.steps {
    if held is some(line) { @place(id, line) } else { @end(id) }
  }
}
