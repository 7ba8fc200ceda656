import random
import ./least_squares { best_heights }
import ./network { Reading }
import ./plain
import ./samples { District, Sketch, Threads, draw, lay_out, triangle }
import ./survey

const polder: Str = embed "../examples/polder.txt"

fn agrees_with_plain(network: Network, count: Threads) -> Bool {
  settings = Settings { threads: count, tolerance: 1, limit: 1_000_000 }
  heights = run(network, network.carried_heights(), settings).heights
  expected = plain.settled_heights(network, 1)
  List.filled_by(heights.size, at => heights[at] - expected[at]).all(gap => gap.abs() <= 1000)
}

test "a run settles within a nanometer of the plain method" (sketch: Sketch, count: Threads) {
  expect agrees_with_plain(draw(sketch), count)
}

expect agrees_with_plain(survey.parse(polder).network, each(1, 2, 4))

test "a run settles within a nanometer of least squares" (sketch: Sketch, count: Threads) {
  network = draw(sketch)
  settings = Settings { threads: count, tolerance: 1, limit: 1_000_000 }
  outcome = run(network, network.carried_heights(), settings)
  expect outcome.verdict == :settled
  for at, best in best_heights(network) { expect (F64(outcome.heights[at]) - best).abs() <= 1000.0 }
}

test "a run settles there from any earlier heights" (
  sketch: Sketch,
  count: Threads,
  earlier: [Reading?; 12],
) {
  network = draw(sketch)
  start = network.first_heights(copy earlier[..network.markers.size])
  outcome = run(network, start, Settings { threads: count, tolerance: 1, limit: 1_000_000 })
  expect outcome.verdict == :settled
  for at, best in best_heights(network) { expect (F64(outcome.heights[at]) - best).abs() <= 1000.0 }
}

// Lengths that differ widely can take more than any limit, so those are left to test/full_size.py.
test "a district settles within ten nanometers of least squares" (
  district: District,
  count: Threads,
) {
  set_time_limit(120s)
  network =
    lay_out(District { ..district, lengths: :alike, extra_markers: district.extra_markers % 32 })
  settings = Settings { threads: count, tolerance: 1, limit: 10_000_000 }
  outcome = run(network, network.carried_heights(), settings)
  expect outcome.verdict == :settled

  model_rounding = F64(district.errors.largest) * 1e-12
  for at, best in best_heights(network) {
    expect (F64(outcome.heights[at]) - best).abs() <= 10_000.0 + model_rounding
  }
}

test "a run that may do nothing keeps its heights, and isn't settled" {
  outcome = run(triangle(), [1000, 2000, 3700], Settings { threads: 2, tolerance: 1, limit: 0 })
  expect outcome.verdict == :unsettled(2) and outcome.heights == [1000, 2000, 3700]
}

test "a run that settles on its very last adjustment is settled" {
  outcome = run(triangle(), [1000, 2000, 3800], Settings { threads: 1, tolerance: 62, limit: 1 })
  expect outcome.verdict == :settled and outcome.heights == [1000, 1838, 3800]
}

// A team that could never get this far would keep its claims too.
test "a team runs to its end, and hands in books that are settled" (
  sketch: Sketch,
  count: Threads,
  seed: u64,
) {
  network = draw(sketch)
  start = network.carried_heights()
  var team = Team.new(network, start, Settings { threads: count, tolerance: 1, limit: 1_000_000 })
  var rng = random.new(seed)
  while not team.workers.all(one => one.has_stopped) {
    team.take_turn(rng.below(team.workers.size), 64)
    while not team.mail.is_empty() and rng.chance(0.9) { team.deliver(rng.below(team.mail.size)) }
  }

  expect judge(network, team.finish(start), 1) == :settled
}
