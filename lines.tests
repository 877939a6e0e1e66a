import ./tests/helpers { coat, coats_at, dress, stock_of }

// Sets each line in turn, and returns the region and the direction of each flip.
fn Lines.set(edit self, changes: [(Line, Stock?)]) -> List<(Region, Bool)> {
  var exists = Map<Line, Bool>(), notices = Notices.new()
  @begin()
  for index, (line, stock) in changes {
    existed = exists.put(line, stock is not none) else (@get(line) is not none)
    @queue(index, line, stock, not existed)
  }

  @locate()
  expect @stage(true) is none
  @commit(edit notices, _ => {})
  @finish()
  notices.list.map(notice => (notice.line.key.region, notice.is_gain))
}

test "a line that goes loose and comes back flips only if its offer changes" {
  var lines = Lines.new(0)
  line = coats_at(1)
  expect lines.set([(line, stock_of(2))]) == [(1, true)] and lines.loose.size() == 0
  expect lines.set([(line, stock_of(1000))]).is_empty() and lines.loose.size() == 1
  expect lines.get(line) == stock_of(1000)
  expect lines.set([(line, stock_of(2, 2))]) == [(1, false), (2, true)]
  expect lines.set([(line, stock_of(2)), (line, stock_of(3, 2))]).is_empty()
  expect lines.set([(line, stock_of(2))]) == [(1, true), (2, false)] and lines.loose.size() == 0
  expect lines.set([(line, stock_of(-1000)), (line, stock_of(3))]).is_empty()
  expect lines.loose.size() == 0 and lines.get(line) == stock_of(3)
}

test "a loose line's listing leads back to that line" (line: Line, stock: Stock) {
  row = Loose { stock, is_shelved: false }
  if row.listing(line) is some(offer) { expect Loose.id_of(offer.key, offer.member) == line }
}

test "a turnover of styles leaves no shelves behind" {
  var lines = Lines.new(0)
  for style in 0..u32(100) {
    item = Item { ..coat, style }
    _ = lines.set([(coats_at(1, item), stock_of(2)), (coats_at(2, item), stock_of(1000))])
    _ = lines.set([(coats_at(1, item), none), (coats_at(2, item), none)])
  }

  expect lines.shelves.is_empty() and lines.loose.size() == 0
}

test "a refused batch gives back its shelves and seats" {
  var lines = Lines.new(0)
  lines.begin()
  lines.queue(0, coats_at(1), stock_of(2), true)
  lines.queue(1, Line { branch: 2, item: dress }, stock_of(2), false)
  lines.locate()
  expect lines.stage(each(false, true)) == 1
  lines.undo()
  lines.finish()
  expect lines.shelves.is_empty()
    and lines.seating.pages.is_empty()
    and lines.get(coats_at(1)) is none
}
