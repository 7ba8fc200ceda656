import ./least_squares { best_heights }
import ./samples { Sketch, Threads, draw, triangle }

test "a run settles within a nanometer of least squares" (sketch: Sketch, count: Threads) {
  network = draw(sketch)
  settings = Settings { threads: count, tolerance: 1, limit: 1_000_000 }
  outcome = run(network, network.carried_heights(), settings)
  expect outcome.verdict == :settled
  for at, best in best_heights(network) { expect (F64(outcome.heights[at]) - best).abs() <= 1000.0 }
}

test "a run that may do nothing keeps its heights, and isn't settled" {
  outcome = run(triangle(), [1000, 2000, 3700], Settings { threads: 2, tolerance: 1, limit: 0 })
  expect outcome.verdict == :unsettled(2) and outcome.heights == [1000, 2000, 3700]
}

test "a run that settles on its very last adjustment is settled" {
  outcome = run(triangle(), [1000, 2000, 3800], Settings { threads: 1, tolerance: 62, limit: 1 })
  expect outcome.verdict == :settled and outcome.heights == [1000, 1838, 3800]
}
