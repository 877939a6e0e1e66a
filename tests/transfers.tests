// The owner's cases for transfers, and some corners that they leave out. Those of lines with holds
// are in held_garments.tests.
import stockmatch { Change, Delta, Join, Reason, Refused, Request, Stock }
import ./helpers { at, coat, coats_at, counts, on_hand, refusal_of, send, stock_of, wanted }

// The only match is request 1 at branch 20.
fn opened() -> Join {
  var join = Join.new()
  _ = join.apply([
    :add_stock(coats_at(20), stock_of(4)),
    :add_stock(coats_at(30), stock_of(1)),
    :add_stock(coats_at(40), stock_of(0, region: 2)),
    :add_request(1, wanted),
    :add_request(2, Request { item: coat, region: 2, asked_at: none }),
  ])

  join
}

test "a transfer can give the receiver a garment to offer" {
  var join = opened()
  expect join.apply([send(1, from: 20, to: 30)]) == Delta { gained: [at(1, 30)] }
  expect counts(join) == [3, 2, 0]
}

test "a branch can send all that's above its display amount, even to another region" {
  var join = opened()
  expect join.apply([send(3, from: 20, to: 40)]) == Delta { gained: [at(2, 40)], lost: [at(1, 20)] }
  expect join.stock(coats_at(20)) == stock_of(1)
  expect join.stock(coats_at(40)) == stock_of(3, region: 2)
}

test "a transfer is refused for the first reason that applies" {
  (bad, reason) = each(
    (send(4, from: 20, to: 30), Reason.not_available),
    (send(9, from: 20, to: 50), Reason.not_found),
    (send(0, from: 50, to: 20), Reason.not_found),
    (send(1, from: 50, to: 50), Reason.not_found),
    (send(Int.max_value(), from: 20, to: 30), Reason.not_available),
  )

  var join = opened()
  expect refusal_of(edit join, [bad]) == Refused { index: 0, reason }
}

test "a transfer is judged at its point in the batch" {
  var join = opened()
  expect join.apply([send(3, from: 20, to: 30), send(3, from: 30, to: 20)]) == Delta {}
  expect refusal_of(edit join, [send(2, from: 20, to: 30), send(2, from: 20, to: 40)])
    == Refused { index: 1, reason: :not_available }
  expect counts(join) == [4, 1, 0]
}

test "a transfer of no garments, or from a branch to itself, changes nothing" {
  var join = opened()
  expect join.apply([send(0, from: 40, to: 20), send(9, from: 20, to: 20)]) == Delta {}
  expect counts(join) == [4, 1, 0]
}

test "one batch can add a line, send it a garment and hold that" {
  var join = opened()
  batch: List<Change> = [
    :add_stock(coats_at(50), Stock { region: 1, on_hand: 0, for_display: 0 }),
    send(1, from: 20, to: 50),
    :hold(1, 50),
  ]

  expect join.apply(batch) == Delta { lost: [at(1, 20)] }
  expect on_hand(join, 50) == 1 and counts(join) == [3, 1, 0]
}

test "the receiver can have 2,147,483,647 on hand, and no more" {
  var join = opened()
  correction: Change = :correct_stock(coats_at(30), stock_of(2_147_483_646))
  expect refusal_of(edit join, [correction, send(2, from: 20, to: 30)])
    == Refused { index: 1, reason: :not_available }
  expect join.apply([correction, send(1, from: 20, to: 30)]) == Delta { gained: [at(1, 30)] }
  expect counts(join) == [3, 2_147_483_647, 0]
}

test "the largest transfer can go to the line that has the least" {
  var join = opened()
  batch: List<Change> = [
    :correct_stock(coats_at(20), Stock { ..stock_of(i32.max_value()), for_display: 0 }),
    :correct_stock(coats_at(30), stock_of(i32.min_value())),
    send(2_147_483_647, from: 20, to: 30),
  ]

  expect join.apply(batch) == Delta { lost: [at(1, 20)] }
  expect counts(join) == [0, -1, 0]
}
