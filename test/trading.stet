// Runs the benchmark's chain with all of its stock, and its unusual shapes with less. After each
// phase, the matches that were reported have to add up to a fresh join.
import stockmatch { Join, Match }
import /bench/chain { Chain, Shape }

fn check(shape: Shape, styles: Int, requests: Int, trades: Int) {
  var shops = Chain.new(shape, styles), join = Join.new(), reported = Set<Match>()
  for phase in shops.phases(requests, trades) {
    shops.run(phase, changes => {
      for batch in changes.chunks(phase.batch_size) {
        delta = join.apply(batch)
        size = reported.size
        reported.extend(delta.gained)
        if reported.size != size + delta.gained.size { panic("{shape.name}: gained twice") }
        for lost in delta.lost {
          if not reported.swap_remove(lost) { panic("{shape.name}: lost what wasn't there") }
        }
      }
    })

    fresh = shops.fresh_join()
    if fresh.size != reported.size or not fresh.all(found => reported.has(found)) {
      panic("{shape.name}: the reported matches aren't those of a fresh join")
    }
  }
}

fn main() {
  check(:usual, Shape.usual.styles, 200_000, 100_000)
  for shape in Shape.all { check(shape, 5, 200, 5000) }
}
