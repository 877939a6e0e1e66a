// The owner's cases for holds, and some corners that they leave out.
import stockmatch { Change, Delta, Join, Match, Reason, Refused, Request, RequestId, Stock }
import ./helpers { at, coats_at, dress, held, refusal_of, stock_of, wanted }

// Applies a batch, and sorts what it reports.
fn applied(edit join: Join, batch: [Change]) -> Delta {
  var delta = join.apply(batch)
  delta.gained.sort_by(found => (found.request, found.branch))
  delta.lost.sort_by(found => (found.request, found.branch))
  delta.broken.sort_by(hold => hold.request)
  delta
}

// Branch 20 has two coats to spare, and branch 30 has one. Three customers want one.
fn opened() -> Join {
  var join = Join.new()
  _ = join.apply([:add_stock(coats_at(20), stock_of(3)), :add_stock(coats_at(30), stock_of(2))])
  _ = join.apply([:add_request(1, wanted), :add_request(2, wanted), :add_request(3, wanted)])
  join
}

// The same, once branch 20 holds its two for requests 1 and 2.
fn with_two_holds() -> Join {
  var join = opened()
  for id in [RequestId(1), 2] { _ = join.apply([:hold(id, 20)]) }
  join
}

test "a hold ends its request's matches, and everyone's once the line has no more to spare" {
  var join = opened()
  expect applied(edit join, [:hold(1, 20)]) == Delta { lost: [at(1, 20), at(1, 30)] }
  expect applied(edit join, [:hold(2, 20)]) == Delta { lost: [at(2, 20), at(2, 30), at(3, 20)] }
  expect join.stock(coats_at(20)) == stock_of(3) and join.holders(coats_at(20)) == [1, 2]
  expect join.hold_of(1) == held(1, 20) and join.hold_of(3) is none
  expect join.request(1) == wanted and join.request_count() == 3
  expect join.matches_of(1) == some(List<Match>()) and join.matches_of(2) == some(List<Match>())
  expect join.matches_of(3) == some([at(3, 30)].list())
}

test "a change to a hold is refused for the first reason that applies" {
  (bad, reason) = each(
    (Change.hold(3, 20), Reason.not_available),
    (Change.hold(3, 40), Reason.not_available),
    (Change.hold(1, 30), Reason.already_exists),
    (Change.hold(1, 40), Reason.already_exists),
    (Change.hold(9, 30), Reason.not_found),
    (Change.release(3), Reason.not_found),
    (Change.collect(3), Reason.not_found),
    (Change.add_request(1, wanted), Reason.already_exists),
  )

  var join = with_two_holds()
  expect refusal_of(edit join, [bad]) == Refused { index: 0, reason }
}

test "a collection needs a line with one on hand, and its refusal leaves the holds as they were" {
  var join = with_two_holds()
  line = coats_at(20)
  emptying = each(Change.withdraw_stock(line), Change.correct_stock(line, stock_of(0)))
  expect join.apply([:release(1), emptying, :collect(2)]) fails Refused {
    index: 2,
    reason: :not_available,
  }

  expect join.holders(line) == [1, 2] and join.stock(line) == stock_of(3)
}

test "a collection may take the garment on display" {
  var join = with_two_holds()
  batch: List<Change> = [:correct_stock(coats_at(20), stock_of(1)), :collect(2)]
  expect join.apply(batch) == Delta { gained: [at(1, 30)], broken: [held(1, 20)] }
  expect join.stock(coats_at(20)) == stock_of(0)
}

test "a collection reports nothing, and a release offers its garment again" {
  var join = with_two_holds()
  expect join.apply([:collect(1)]) == Delta {}
  expect join.request(1) is none and join.request_count() == 2
  expect join.stock(coats_at(20)) == stock_of(2)
  expect applied(edit join, [:release(2)]) == Delta { gained: [at(2, 20), at(2, 30), at(3, 20)] }
}

test "a sale breaks the newest hold, which doesn't come back" {
  var join = with_two_holds()
  expect applied(edit join, [:correct_stock(coats_at(20), stock_of(2))])
    == Delta { gained: [at(2, 30)], broken: [held(2, 20)] }
  expect applied(edit join, [:correct_stock(coats_at(20), stock_of(3))])
    == Delta { gained: [at(2, 20), at(3, 20)] }
  expect join.holders(coats_at(20)) == [1]
}

test "holds outlast a line's absence within a batch, and one that's placed again is the newest" {
  var join = with_two_holds()
  line = coats_at(20)
  expect join.apply([:withdraw_stock(line), :add_stock(line, stock_of(3))]) == Delta {}
  expect join.holders(line) == [1, 2]
  expect join.apply([:release(1), :hold(1, 20)]) == Delta {}
  expect join.holders(line) == [2, 1]
}

test "withdrawing a request frees its garment at once" {
  var join = with_two_holds()
  expect join.apply([:withdraw_request(1), :hold(3, 20)]) == Delta { lost: [at(3, 30)] }
  expect join.holders(coats_at(20)) == [2, 3]
}

test "adding the request again doesn't bring its hold back" {
  var join = with_two_holds()
  expect applied(edit join, [:withdraw_request(1), :add_request(1, wanted)])
    == Delta { gained: [at(1, 20), at(1, 30), at(3, 20)] }
  expect join.hold_of(1) is none
}

test "a hold that no longer suits its request breaks first, which can save a newer one" {
  var join = with_two_holds()
  batch: List<Change> = [
    :correct_stock(coats_at(20), stock_of(2)),
    :correct_request(1, Request { ..wanted, asked_at: some(20) }),
  ]

  expect join.apply(batch) == Delta { gained: [at(1, 30)], broken: [held(1, 20)] }
  expect join.hold_of(2) == held(2, 20)
}

test "a hold can break in its own batch, and stands if its request moves with its line" {
  var join = with_two_holds()
  expect join.apply([:hold(3, 30), :correct_stock(coats_at(30), stock_of(1))])
    == Delta { lost: [at(3, 30)], broken: [held(3, 30)] }
  move: List<Change> = [
    :correct_stock(coats_at(20), stock_of(3, region: 2)),
    :correct_request(1, Request { ..wanted, region: 2 }),
  ]

  expect join.apply(move) == Delta { broken: [held(2, 20)] }
  expect join.hold_of(1) == held(1, 20)
}

test "a broken hold names the item that was held, and counts until its batch ends" {
  var join = with_two_holds()
  correction: Change = :correct_request(1, Request { ..wanted, item: dress })
  expect join.apply([correction, :hold(3, 20)]) fails Refused { index: 1, reason: :not_available }
  expect join.apply([correction]) == Delta { gained: [at(3, 20)], broken: [held(1, 20)] }
}

test "a line that goes, or runs out in any way, breaks all of its holds" {
  var join = with_two_holds()
  change = each(
    Change.withdraw_stock(coats_at(20)),
    Change.correct_stock(coats_at(20), stock_of(i32.min_value())),
    Change.correct_stock(coats_at(20), Stock { ..stock_of(3), for_display: u32.max_value() }),
  )

  expect applied(edit join, [change])
    == Delta { gained: [at(1, 30), at(2, 30)], broken: [held(1, 20), held(2, 20)] }
  expect join.holders(coats_at(20)).is_empty()
}
