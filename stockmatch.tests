import ./tests/helpers { at, coats_at, dress, larger_coat, refusal_of, stock_of, wanted }

// Returns a join in which request 1 is matched with branch 20.
fn matched() -> Join {
  var join = Join.new()
  _ = join.apply([:add_request(1, wanted), :add_stock(coats_at(20), stock_of(2))])
  join
}

test "a match is reported once, whichever side comes first" {
  request: Change = :add_request(1, wanted)
  stock: Change = :add_stock(coats_at(20), stock_of(2))
  (first, second) = each((request, stock), (stock, request))
  var apart = Join.new(), together = Join.new()
  expect apart.apply([first]) == Delta {}
  expect apart.apply([second]) == Delta { gained: [at(1, 20)] }
  expect together.apply([first, second]) == Delta { gained: [at(1, 20)] }
}

test "a match is lost once, if either side is withdrawn or both are" {
  request: Change = :withdraw_request(1)
  stock: Change = :withdraw_stock(coats_at(20))
  var join = matched()
  batch = each([request].list(), [stock].list(), [request, stock].list())
  expect join.apply(batch) == Delta { lost: [at(1, 20)] }
}

test "a branch is offered only while it has more than it keeps for display" {
  var join = matched()
  line = coats_at(20)
  expect join.apply([:correct_stock(line, stock_of(9))]) == Delta {}
  expect join.apply([:correct_stock(line, stock_of(1))]) == Delta { lost: [at(1, 20)] }
  expect join.apply([:correct_stock(line, stock_of(-1))]) == Delta {}
  no_display = Stock { ..stock_of(1), for_display: 0 }
  expect join.apply([:correct_stock(line, no_display)]) == Delta { gained: [at(1, 20)] }
}

test "another region, size or style doesn't match, and nor does the customer's own branch" {
  var join = matched()
  delta = join.apply([
    :add_stock(coats_at(30), stock_of(5, region: 2)),
    :add_stock(Line { branch: 20, item: larger_coat }, stock_of(5)),
    :add_stock(Line { branch: 20, item: dress }, stock_of(5)),
    :add_stock(coats_at(10), stock_of(5)),
  ])

  expect delta == Delta {} and join.matches_of(1) == some([at(1, 20)].list())
}

test "changes that cancel report nothing" {
  var join = matched()
  delta = join.apply([
    :correct_stock(coats_at(20), stock_of(0)),
    :add_stock(coats_at(30), stock_of(5)),
    :withdraw_request(1),
    :add_request(2, wanted),
    :correct_stock(coats_at(20), stock_of(3)),
    :add_request(1, wanted),
    :withdraw_stock(coats_at(30)),
    :withdraw_request(2),
  ])

  expect delta == Delta {} and join.stock(coats_at(20)) == stock_of(3)
}

test "a match that only exists partway through a batch isn't reported" {
  var join = matched()
  delta = join.apply([:add_request(2, wanted), :withdraw_stock(coats_at(20))])
  expect delta == Delta { lost: [at(1, 20)] }
}

test "a request and a line that change region together keep their match" {
  var join = matched()
  moved = Request { ..wanted, region: 2 }
  delta = join.apply([:correct_request(1, moved), :correct_stock(coats_at(20), stock_of(2, 2))])
  expect delta == Delta {}
}

test "a match stands through several moves and back, while branches that stay put come and go" {
  var join = matched()
  _ = join.apply([:add_stock(coats_at(30), stock_of(2)), :add_stock(coats_at(40), stock_of(2, 3))])
  moves: List<(Region, Delta)> = [
    (2, Delta { lost: [at(1, 30)] }),
    (3, Delta { gained: [at(1, 40)] }),
    (1, Delta { gained: [at(1, 30)], lost: [at(1, 40)] }),
  ]

  for (region, expected) in moves {
    request: Change = :correct_request(1, Request { ..wanted, region })
    expect join.apply([request, :correct_stock(coats_at(20), stock_of(2, region))]) == expected
  }
}

test "correcting where the customer asked only affects those two branches" {
  var join = matched()
  _ = join.apply([:add_stock(coats_at(10), stock_of(2)), :add_stock(coats_at(30), stock_of(2))])
  delta = join.apply([:correct_request(1, Request { ..wanted, asked_at: some(30) })])
  expect delta == Delta { gained: [at(1, 10)], lost: [at(1, 30)] }
}

test "correcting the size replaces the match, even at the same branch" {
  var join = matched()
  _ = join.apply([:add_stock(Line { branch: 20, item: larger_coat }, stock_of(2))])
  delta = join.apply([:correct_request(1, Request { ..wanted, item: larger_coat })])
  larger = Match { ..at(1, 20), item: larger_coat }
  expect delta == Delta { gained: [larger], lost: [at(1, 20)] }
}

test "a bad change refuses the whole batch" {
  (bad, reason) = each(
    (Change.add_request(1, wanted), Reason.already_exists),
    (Change.add_stock(coats_at(30), stock_of(2)), Reason.already_exists),
    (Change.correct_request(2, wanted), Reason.not_found),
    (Change.withdraw_request(2), Reason.not_found),
    (Change.correct_stock(coats_at(40), stock_of(2)), Reason.not_found),
    (Change.withdraw_stock(coats_at(20)), Reason.not_found),
  )

  var join = matched()
  batch: List<Change> = [:withdraw_stock(coats_at(20)), :add_stock(coats_at(30), stock_of(2)), bad]
  expect refusal_of(edit join, batch) == Refused { index: 2, reason }
  expect join.matches_of(1) == some([at(1, 20)].list()) and join.line_count() == 1
}

test "a refusal says which change was at fault, and why" {
  (bad, text) = each(
    (Change.add_request(1, wanted), "adds a request, a stock line or a hold that already exists"),
    (Change.release(1), "names a request, a stock line or a hold that doesn't exist"),
    (Change.hold(1, 30), "needs a garment that isn't available"),
  )

  var join = matched()
  index = each(0..=3)
  batch = List.filled(index, Change.correct_request(1, wanted)) + [bad]
  expect refusal_of(edit join, batch) is some(refused) and "{refused}" == "change {index} {text}"
}

test "a refused batch leaves every row, count and match as it was" {
  var join = matched()
  _ = join.apply([:add_stock(coats_at(30), stock_of(1000)), :add_request(2, wanted)])
  before = join
  bad = each(Change.withdraw_request(9), Change.withdraw_stock(coats_at(90)))
  allowed: List<Change> = [
    :correct_stock(coats_at(20), stock_of(1)),
    :correct_stock(coats_at(20), stock_of(2000, region: 2)),
    :correct_stock(coats_at(30), stock_of(0)),
    :withdraw_stock(coats_at(30)),
    :add_stock(coats_at(40), stock_of(7)),
    :add_stock(Line { branch: 20, item: dress }, stock_of(2)),
    :correct_request(1, Request { ..wanted, item: dress }),
    :withdraw_request(2),
    :add_request(3, wanted),
  ]

  count = each(0..=9)
  batch = allowed[..count].list() + [bad] + allowed[count..]
  expect join.apply(batch) fails Refused { index: count, reason: :not_found }
  expect join.request_count() == 2 and join.line_count() == 2
  for id in [RequestId(1), 2, 3] {
    expect join.request(id) == before.request(id) and join.matches_of(id) == before.matches_of(id)
  }

  for line in [coats_at(20), coats_at(30), coats_at(40), Line { branch: 20, item: dress }] {
    expect join.stock(line) == before.stock(line)
  }
}
