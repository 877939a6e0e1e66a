// Checks that a batch's work doesn't depend on keys that it doesn't touch. Work is counted in the
// steps that a test has run, so a busy machine makes no difference.
import runtime
import stockmatch { Branch, Change, Item, Join, Line, Request, RequestId, Stock }

const coat = Item { style: 1, size: 12 }
const dress = Item { style: 2, size: 12 }
const spare = Stock { region: 1, on_hand: 2, for_display: 1 }

fn steps_so_far() -> Int {
  runtime.read(:test_steps) else panic("a test counts its steps")
}

fn steps_for(edit join: Join, batch: [Change]) -> Int {
  start = steps_so_far()
  _ = join.apply(batch)
  steps_so_far() - start
}

// Returns a join in which 200 branches of region 1 have a coat to spare, and 20 customers who asked
// at branch 0 want one.
fn coat_chain() -> Join {
  var join = Join.new()
  _ = join.apply(
    List.filled_by(200, n => :add_stock(Line { branch: Branch(n), item: coat }, spare))
  )
  _ = join.apply(List.filled_by(20, n => :add_request(RequestId(n), coat_asked_at(0))))
  join
}

fn coat_asked_at(branch: Branch) -> Request { Request { item: coat, region: 1, asked_at: branch } }

test "a dress in another region doesn't slow down corrections to requests for a coat" {
  var plain = coat_chain(), other = coat_chain()
  _ = other.apply([:add_stock(Line { branch: 5, item: dress }, Stock { ..spare, region: 7 })])
  batch = List.filled_by(20, n => Change.correct_request(RequestId(n), coat_asked_at(1)))
  expect steps_for(edit other, batch) < 2 * steps_for(edit plain, batch)
}
