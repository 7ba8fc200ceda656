import ./least_squares { best_heights }
import ./samples { District, Sketch, draw, lay_out, survey_of, triangle }
import ./survey

test "a single loop folds down to its benchmark" {
  folded = fold(triangle())
  expect folded.junctions.markers.size == 1
  expect folded.unfold([1000]) == [1000, 1900, 3800]
}

test "spurs, lines and repeats are folded, and junctions are kept" {
  pairs = ["a b", "a c", "a d", "b c", "b d", "c line", "line c", "line d", "line spur"]
  network = survey.parse(survey_of(pairs)).network
  folded = fold(network)
  expect folded.kept == [0, 1, 2, 3] and folded.junctions.markers.size == 4  // a, b, c and d
  expect folded.junctions.measurements.size == 6
}

test "each junction starts from its own earlier height" {
  pairs = ["a spur", "a b", "c line", "line d", "a c", "a d", "b c", "b d"]
  network = survey.parse(survey_of(pairs)).network

  // The markers are a, spur, b, c, line and d.
  expect fold(network).first_heights([1, 2, 3, none, 5, 6]) == [0, 3, 1_000_000_000_000, 6]
}

test "the junctions' best heights unfold to the whole network's" (sketch: Sketch) {
  drawn = draw(sketch)

  // The junctions' weights are whole numbers, so give these the size that a survey's have.
  heavier =
    drawn.measurements.map(one => Measurement { ..one, weight: one.weight * 10_000_000_000 })
  network = Network.new(drawn.markers, heavier)
  folded = fold(network)
  heights = folded.unfold(
    best_heights(folded.junctions).map(best => i128(best.round().to_int() else panic("it's small")))
  )
  for at, best in best_heights(network) { expect (F64(heights[at]) - best).abs() <= 20.0 }
}

test "a folded network can be had back" (sketch: Sketch, district: District) {
  network = each(draw(sketch), lay_out(district))
  expect fold(network).whole_network() == network
}

test "only the measurements that folding changes are set aside" {
  pairs = ["a b", "c a", "a d", "b c", "d b", "b d", "c line", "line d"]
  network = survey.parse(survey_of(pairs)).network
  expect fold(network).aside == network.measurements[4..]
}
