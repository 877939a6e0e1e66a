// Checks that the room of withdrawn rows is used again, so that a join which runs for years doesn't
// keep on growing.
import runtime
import stockmatch { Change, Item, Join, Request, RequestId }
import tasks

const rush = 10_000
const launches = 100

// This is generous, since each launch also leaves some entries in the tables.
const max_bytes_per_row = 500

// The runtime's figure can be 10 ms old.
fn memory_in_use() -> Int {
  _ = tasks.sleep(30ms)
  runtime.read(:memory) else panic("the runtime knows its memory")
}

// A new style draws a rush of requests, and all but some of them are then withdrawn.
fn launch(edit join: Join, style: Int, left: Int) {
  request = Request { item: Item { style: u32(style), size: 0 }, region: 1, asked_at: none }
  ids = List.filled_by(rush, n => RequestId(style * rush + n))
  changes = ids.map(id => Change.add_request(id, request))
    + ids[left..].map(id => Change.withdraw_request(id))
  for batch in changes.chunks(1000) { _ = join.apply(batch) }
}

fn main() -> u8 {
  var join = Join.new()
  left = 100
  launch(edit join, 0, left)
  start = memory_in_use()
  for style in 1..=launches { launch(edit join, style, left) }
  growth = memory_in_use() - start
  Console.print("{join.request_count()} requests are left, and memory grew by {growth} bytes")
  if growth > launches * left * max_bytes_per_row { 1 } else { 0 }
}
