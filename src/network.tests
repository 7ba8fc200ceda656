import ./samples { Sketch, draw, triangle }

test "heights are carried along and against measurements" {
  expect triangle().carried_heights() == [1000, 2000, 3700]
}

test "an earlier height moves no benchmark, and isn't carried on to other markers" {
  expect triangle().first_heights([7, 8, none]) == [1000, 8, 3700]
  line = Network.new(triangle().markers, triangle().measurements[..2])
  expect line.first_heights([none, 8, none]) == [1000, 8, 4000]
  expect line.first_heights(none) == [1000, 2000, 4000]
}

test "a marker that isn't tied to a benchmark is refused" {
  network = Network.new(triangle().markers + [Marker {}], triangle().measurements)
  expect network.check_ties() fails Unanchored { marker: 3 }
}

test "a marker's measurements are those that name it, in order" (sketch: Sketch) {
  network = draw(sketch)
  for marker in 0..network.markers.size {
    expect network.measurements_at(marker).map(index => network.measurements[index])
      == network.measurements.filter(one => one.from == marker or one.to == marker)
  }
}

test "a misfit pulls its two ends in opposite directions" {
  expect triangle().imbalances([1000, 2000, 3700]) == [0, -600, 600]
  expect triangle().imbalances([1000, 1900, 3800]) == [0, 0, 0]
}

fn squared_misfits(network: Network, heights: [Picometers]) -> i128 {
  var total: i128 = 0
  for it in network.measurements { total += it.misfit(heights) * it.misfit(heights) * it.weight }
  total
}

test "an imbalance is the slope of the sum of squared misfits" (sketch: Sketch) {
  network = draw(sketch)
  heights = network.carried_heights()
  for at, imbalance in network.imbalances(heights) {
    if not network.markers[at].is_free() { continue }
    var lower = copy heights, higher = copy heights
    lower[at] -= 1
    higher[at] += 1
    expect squared_misfits(network, lower) - squared_misfits(network, higher) == 4 * imbalance
  }
}
