import ./least_squares { best_heights }
import ./plain
import ./samples { Sketch, Threads, draw, triangle }
import ./survey

const polder: Str = embed "../examples/polder.txt"

fn agrees_with_plain(network: Network, count: Threads) -> Bool {
  settings = Settings { threads: count, tolerance: 1, limit: 1_000_000 }
  heights = run(network, network.carried_heights(), settings).heights
  expected = plain.settled_heights(network, 1)
  List.filled_by(heights.size, at => heights[at] - expected[at]).all(gap => gap.abs() <= 1000)
}

test "a run settles within a nanometer of the plain method" (sketch: Sketch, count: Threads) {
  expect agrees_with_plain(draw(sketch), count)
}

expect agrees_with_plain(survey.parse(polder).network, each(1, 2, 4))

test "a run settles within a nanometer of least squares" (sketch: Sketch, count: Threads) {
  network = draw(sketch)
  settings = Settings { threads: count, tolerance: 1, limit: 1_000_000 }
  outcome = run(network, network.carried_heights(), settings)
  expect outcome.verdict == :settled
  for at, best in best_heights(network) { expect (F64(outcome.heights[at]) - best).abs() <= 1000.0 }
}

test "a run that may do nothing keeps its heights, and isn't settled" {
  outcome = run(triangle(), [1000, 2000, 3700], Settings { threads: 2, tolerance: 1, limit: 0 })
  expect outcome.verdict == :unsettled(2) and outcome.heights == [1000, 2000, 3700]
}

test "a run that settles on its very last adjustment is settled" {
  outcome = run(triangle(), [1000, 2000, 3800], Settings { threads: 1, tolerance: 62, limit: 1 })
  expect outcome.verdict == :settled and outcome.heights == [1000, 1838, 3800]
}
