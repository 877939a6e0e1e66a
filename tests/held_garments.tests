// The owner's cases for what a batch may do with a garment that's held.
import stockmatch { Change, Delta, Item, Join, Refused, Request, Stock }
import ./helpers {
  at, coat, coats_at, counts, held, larger_coat, on_hand, refusal_of, send, stock_of, wanted,
}

const only_match = at(2, 20)
const only_hold = held(1, 20)

// Branch 20 has four coats: one for display, one that's held for request 1, and two to spare.
fn opened() -> Join {
  var join = Join.new()
  delta = join.apply([
    :add_stock(coats_at(20), stock_of(4)),
    :add_stock(coats_at(30), stock_of(1)),
    :add_stock(coats_at(40), stock_of(0, region: 2)),
    :add_stock(coats_at(20, larger_coat), stock_of(2)),
    :add_request(1, wanted),
    :add_request(2, wanted),
    :hold(1, 20),
  ])

  expect delta == Delta { gained: [only_match] }
  join
}

// The same, once branch 20 holds a second coat, for request 2. Request 3 waits in region 2.
fn with_two_holds() -> Join {
  var join = opened()
  _ = join.apply([:add_request(3, Request { item: coat, region: 2, asked_at: none }), :hold(2, 20)])
  join
}

test "a branch can send what it has above its display amount and its holds, and no more" {
  var join = opened()
  expect join.apply([send(3, from: 20, to: 40)]) fails Refused { index: 0, reason: :not_available }
  expect join.hold_of(1) == only_hold
  expect join.apply([send(2, from: 20, to: 40)]) == Delta { lost: [only_match] }
  expect on_hand(join, 20) == 2 and on_hand(join, 40) == 2 and join.hold_of(1) == only_hold
}

test "a garment can't be both sent and sold" {
  var join = opened()
  batch: List<Change> = [send(3, from: 20, to: 30), :hold(2, 30), :collect(1), :collect(2)]
  expect join.apply(batch) fails Refused { index: 0, reason: :not_available }
  expect on_hand(join, 20) == 4
}

test "a garment can be sent once its hold is released" {
  var join = opened()
  expect join.apply([:release(1), send(3, from: 20, to: 40)]) == Delta { lost: [only_match] }
  expect on_hand(join, 20) == 1
}

test "a hold from earlier in the batch keeps its garment too" {
  var join = opened()
  expect join.apply([:hold(2, 20), send(2, from: 20, to: 40)]) fails Refused {
    index: 1,
    reason: :not_available,
  }
}

test "a transfer that moves nothing is allowed even if the line is short of its holds" {
  var join = opened()
  batch: List<Change> = [
    :correct_stock(coats_at(20), stock_of(1)),
    send(0, from: 20, to: 30),
    send(9, from: 20, to: 20),
  ]

  expect join.apply(batch) == Delta { lost: [only_match], broken: [only_hold] }
}

test "a hold that's going to break keeps its garment until the batch ends" {
  var join = opened()
  correction: Change = :correct_request(1, Request { ..wanted, item: larger_coat })
  expect join.apply([correction, send(3, from: 20, to: 40)]) fails Refused {
    index: 1,
    reason: :not_available,
  }
}

test "a branch keeps a garment for each of its holds, and a hold never goes with one that's sent" {
  var join = with_two_holds()
  expect join.apply([send(1, from: 20, to: 30)]) == Delta {}
  expect refusal_of(edit join, [send(1, from: 20, to: 30)])
    == Refused { index: 0, reason: :not_available }
  expect join.holders(coats_at(20)) == [1, 2] and join.holders(coats_at(30)).is_empty()
  expect counts(join) == [3, 2, 0]
}

test "held garments can't be sent even if they'd come back within the batch" {
  var join = with_two_holds()
  expect refusal_of(edit join, [send(3, from: 20, to: 30), send(2, from: 30, to: 20)])
    == Refused { index: 0, reason: :not_available }
  expect refusal_of(edit join, [send(1, from: 20, to: 30), send(1, from: 20, to: 30)])
    == Refused { index: 1, reason: :not_available }
  expect join.holders(coats_at(20)) == [1, 2] and counts(join) == [4, 1, 0]
}

test "a garment that was sent can't be held, and one that was collected can't be sent" {
  var join = with_two_holds()
  _ = join.apply([:add_request(4, wanted)])
  (first, second) = each(
    (send(1, from: 20, to: 30), Change.hold(4, 20)),
    (Change.collect(1), send(2, from: 20, to: 30)),
  )

  expect refusal_of(edit join, [first, second]) == Refused { index: 1, reason: :not_available }
}

test "held garments count toward the most that the receiver can have" {
  var join = with_two_holds()
  _ = join.apply([
    :correct_stock(coats_at(20), stock_of(2_147_483_646)),
    :correct_stock(coats_at(30), stock_of(3)),
  ])

  expect refusal_of(edit join, [send(2, from: 30, to: 20)])
    == Refused { index: 0, reason: :not_available }
  expect join.apply([send(1, from: 30, to: 20)]) == Delta {}
  expect counts(join) == [2_147_483_647, 2, 0]
}

test "a request for another item than the held one can't be collected" {
  var join = opened()
  item = each(larger_coat, Item { ..coat, style: 200 })
  correction: Change = :correct_request(1, Request { ..wanted, item })
  expect join.apply([correction, :collect(1)]) fails Refused { index: 1, reason: :not_available }
  expect on_hand(join, 20) == 4 and on_hand(join, 20, larger_coat) == 2
  expect join.hold_of(1) == only_hold
}

test "a request can be collected once it's corrected back to the held item" {
  var join = opened()
  batch: List<Change> = [
    :correct_request(1, Request { ..wanted, item: larger_coat }),
    :correct_request(1, wanted),
    :collect(1),
  ]

  expect join.apply(batch) == Delta {}
  expect join.request(1) is none and on_hand(join, 20) == 3
}

test "a collection may follow any other correction, and may take the garment on display" {
  var join = opened()
  batch: List<Change> = [
    :correct_request(1, each(Request { ..wanted, region: 2 }, Request { ..wanted, asked_at: 20 })),
    :correct_stock(coats_at(20), stock_of(1)),
    :collect(1),
  ]

  expect join.apply(batch) == Delta { lost: [only_match] }
  expect join.request(1) is none and on_hand(join, 20) == 0
}

test "a customer can buy another size, if it's held for her in place of the first" {
  var join = opened()
  batch: List<Change> = [
    :release(1),
    :correct_request(1, Request { ..wanted, item: larger_coat }),
    :hold(1, 20),
    :collect(1),
  ]

  expect join.apply(batch) == Delta {}
  expect join.request(1) is none
  expect on_hand(join, 20) == 4 and on_hand(join, 20, larger_coat) == 1
}

test "one batch can release a garment, send it to another branch and hold it there" {
  var join = opened()
  expect join.apply([:release(1), send(1, from: 20, to: 30), :hold(1, 30)]) == Delta {}
  expect on_hand(join, 20) == 3 and join.holders(coats_at(20)).is_empty()
  expect on_hand(join, 30) == 2 and join.holders(coats_at(30)) == [1]
}

test "a larger display breaks a hold from the same batch, and spares an older one" {
  var join = opened()
  correction: Change = :correct_stock(coats_at(20), Stock { ..stock_of(4), for_display: 3 })
  expect join.apply([:hold(2, 20), correction])
    == Delta { lost: [only_match], broken: [held(2, 20)] }
  expect join.hold_of(1) == only_hold
}

test "a garment can't be collected twice, but its request can be added again" {
  var join = opened()
  expect join.apply([:collect(1), :collect(1)]) fails Refused { index: 1, reason: :not_found }
  expect join.hold_of(1) == only_hold
  expect join.apply([:collect(1), :add_request(1, wanted)]) == Delta { gained: [at(1, 20)] }
  expect on_hand(join, 20) == 3 and join.holders(coats_at(20)).is_empty()
}

test "a request can follow the spare garments to another region, while the held one stays" {
  var join = opened()
  correction: Change = :correct_request(2, Request { ..wanted, region: 2 })
  expect join.apply([send(2, from: 20, to: 40), correction])
    == Delta { gained: [at(2, 40)], lost: [only_match] }
  expect on_hand(join, 20) == 2 and on_hand(join, 40) == 2 and join.hold_of(1) == only_hold
}

test "a garment can't be sent to a line that its batch has withdrawn" {
  var join = opened()
  batch: List<Change> = [:withdraw_stock(coats_at(30)), send(1, from: 20, to: 30)]
  expect join.apply(batch) fails Refused { index: 1, reason: :not_found }
  expect on_hand(join, 30) == 1
}
