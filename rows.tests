fn is_offered(on_hand: i32, for_display: u32) -> Bool {
  Stock { region: 1, on_hand, for_display }.is_offered()
}

test is_offered {
  3, 2                             => true
  2, 2                             => false
  1, 2                             => false
  1, 0                             => true
  0, 0                             => false
  -1, 0                            => false
  i32.max_value(), u32.max_value() => false
  i32.min_value(), 0               => false
}

test "a request's listing leads back to its id" (id: RequestId, request: Request) {
  expect request.listing(id) is some(asker) and Request.id_of(asker.key, asker.member) == id
}

// A table uses a hash's high bits to choose a segment, and its low bits to choose a slot.
fn is_spread_evenly(hashes: [Hash]) -> Bool {
  var high = [0; 64], low = [0; 64]
  for hash in hashes {
    high[Int(hash >> 58)] += 1
    low[Int(hash & 63)] += 1
  }

  high.all(n => n < 2 * hashes.size / 64) and low.all(n => n < 2 * hashes.size / 64)
}

test "ids that count up in any one field are spread evenly" {
  step = each(1, 1 << 16)
  numbers = List.filled_by(4096, n => u32(n * step))
  item = Item { style: 1, size: 1 }
  lines = each(
    numbers.map(n => Line { branch: Branch(n), item }),
    numbers.map(style => Line { branch: 1, item: Item { ..item, style } }),
    numbers.map(size => Line { branch: 1, item: Item { ..item, size } }),
  )

  expect is_spread_evenly(lines.map(line => line.hash(0)))
  expect is_spread_evenly(numbers.map(n => hash_item_at(item, n, 0)))
  expect is_spread_evenly(numbers.map(n => RequestId(n).hash(0)))
}
