test "values keep their positions as chunks are added" {
  var pool = Pool<Int>.new()
  for n in 0..3 * chunk_size { expect pool.add(n) == n }
  for n in 0..3 * chunk_size { expect pool.at(u32(n)) == n }
  expect pool.slice(chunk_size + 2, 2) == [chunk_size + 2, chunk_size + 3]
  expect pool.chunks.size == 3
}

test "a released position is used again" {
  var pool = Pool<Text>.new()
  first = pool.add("a")
  second = pool.add("b")
  pool.release(first)
  expect pool.add("c") == first and pool.at(first) == "c" and pool.at(second) == "b"
  expect pool.size() == 2
}
