// Times a chain of 500 branches in 12 regions that opens and then trades, with a caller who reads
// every match. Its argument names a chain of another shape, to show what an unusual one costs.
import stockmatch { Join, Match }
import ./chain { Chain, Shape }

// A sum that doesn't depend on the order of the matches.
fn digest(matches: [Match]) -> u64 {
  var sum: u64 = 0
  for found in matches {
    item = (u64(found.item.style) << 8) +% u64(found.item.size)
    sum = sum +% (u64(found.request) +% item) *% (u64(found.branch) +% 1)
  }

  sum
}

// The calls of `apply` and the reading of their results are timed, but not the making of batches.
fn main() -> u8 {
  shape = Shape.from_name(Env.args().first() else "usual") else {
    Log.line("usage: trading [SHAPE], where SHAPE is one of:")
    for known in Shape.all { Log.line("  {known.name}") }
    return 2
  }

  var shops = Chain.new(shape, shape.styles), join = Join.new(), checksum: u64 = 0, total = 0s
  requests = if shape is :tiny { 4 } else { 200_000 }
  for phase in shops.phases(requests, 3_000_000) {
    var elapsed = 0s, reported = 0
    shops.run(phase, changes => {
      start = Clock.monotonic()
      for batch in changes.chunks(phase.batch_size) {
        delta = join.apply(batch)
        checksum = checksum +% digest(delta.gained) -% digest(delta.lost)
        reported += delta.gained.size + delta.lost.size
      }

      elapsed += Clock.monotonic() - start
    })

    total += elapsed
    Console.print(
      "{phase.work.name.pad_end(8)} in batches of {"{phase.batch_size}".pad_start(5)}: "
        + "{"{elapsed.ms()}".pad_start(5)} ms, {elapsed.micros() * 1000 / phase.changes} ns a change, "
        + "{reported} matches"
    )
  }

  Console.print("{total.ms()} ms in all, with checksum {checksum}")
  0
}
