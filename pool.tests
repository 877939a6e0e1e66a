test "values keep their positions as chunks are added" {
  var pool = Pool<Int>.new()
  for n in 0..3 * chunk_size { expect pool.add_room(1, n) == n }
  for n in 0..3 * chunk_size { expect pool.at(u32(n)) == n }
  expect pool.slice(chunk_size + 2, 2) == [chunk_size + 2, chunk_size + 3]
  expect pool.chunks.size == 3
}

test "a vacant room is used again" {
  var vacancies = Vacancies.new()
  vacancies.push(7)
  expect vacancies.pop() == 7 and vacancies.pop() is none
}
