test "a shelf keeps each seat's code and bit apart" (writes: List<(SeatNumber, Code, Bool)>) {
  var shelf = Shelf {}, model = [(no_line, false); seats_per_page]
  for (seat, code, is_offered) in writes {
    expect shelf.replace(seat, code) == model[seat].0
    shelf.set_offered(seat, is_offered)
    model[seat] = (code, is_offered)
  }

  for seat in 0..u8(seats_per_page) { expect (shelf.code(seat), shelf.offers(seat)) == model[seat] }
  expect (shelf == Shelf {}) == model.all(entry => entry == (no_line, false))
}

test "a code says whether its line is offered, and leads back to its counts unless it's loose" {
  var palette = Palette.new(), coded = List<(Code, Stock)>()
  lowest = each(-6, 0, 25)
  for for_display in [u32(7), 8, 0, 1, u32.max_value()] {
    for on_hand in List.filled_by(6, n => i32(lowest + n)) + [i32.min_value(), i32.max_value()] {
      stock = Stock { region: 1, on_hand, for_display }
      code = palette.encode(stock, 1)
      expect code != no_line and palette.is_offered(code) == (on_hand > for_display)
      if not is_loose(code) { coded.push((code, stock)) }
    }
  }

  expect not coded.is_empty()
  for (code, stock) in coded {
    expect palette.decode(code, 1) == stock and palette.encode(stock, 1) == code
  }
}

test "a shelf never offers a line of another region" (stock: Stock, region: Region) {
  var palette = Palette.new()
  if stock.region != region { expect palette.encode(stock, region) == loose }
  expect not palette.is_offered(loose) and not palette.is_offered(no_line)
}

test "a code that's dropped can go to other counts" {
  var palette = Palette.new()
  spare = Stock { region: 1, on_hand: 2, for_display: 1 }
  kept = palette.encode(spare, 1)
  palette.keep_new_codes()
  dropped = palette.encode(Stock { ..spare, on_hand: 3 }, 1)
  palette.drop_new_codes()
  expect palette.encode(Stock { ..spare, on_hand: 0 }, 1) == dropped
  expect not palette.is_offered(dropped) and palette.is_offered(kept)
  expect palette.encode(Stock { ..spare, on_hand: 3 }, 1) == dropped + 1
  expect palette.encode(spare, 1) == kept
}
