test "values keep their positions as chunks are added" {
  var pool = Pool<Int>.new()
  for n in 0..3 * chunk_size { expect pool.add_room(1, n) == n }
  for n in 0..3 * chunk_size { expect pool.get(u32(n)) == n }
  expect pool.slice(chunk_size + 2, 2) == [chunk_size + 2, chunk_size + 3]
  expect pool.chunks.size == 3
}

test "a vacant room is used again, and no list of them grows past a chunk" {
  var vacancies = Vacancies.new()
  count = each(u32(1), chunk_size, 3 * chunk_size + 1)
  for room in 0..count { vacancies.push(room) }
  expect vacancies.latest.size <= chunk_size
    and vacancies.full.all(chunk => chunk.size == chunk_size)
  for room in reverse 0..count { expect vacancies.pop() == room }
  expect vacancies.pop() is none
}
