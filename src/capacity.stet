// Says which networks the exact sums have room for.
import ./network { Network, Picometers, largest_reading }

// Neither carried heights nor the best ones give a misfit that's more than the network's span,
// or twice that with an earlier run's. Steps overshoot, so these limits are 90 and 170 times below
// what a printed length and an Imbalance can hold.
const largest_span = i128(largest_reading) * 1_000_000
const largest_imbalance = largest_span * 1_000_000_000_000

// Returns the sum of all rises, and of the most that two benchmarks can differ by.
fn span_of(network: Network) -> Picometers {
  2 * largest_reading + network.measurements.sum(one => one.rise.abs())
}

// Returns the largest total weight of a marker, which may be too much for `Network.weights`.
fn heaviest_in(network: Network) -> i128 {
  var weights = List<i128>.filled(network.markers.size, 0)
  for one in network.measurements {
    weights[one.from] += one.weight
    weights[one.to] += one.weight
  }

  weights.max() else 0
}

pub fn has_room_for(network: Network) -> Bool {
  span = span_of(network)
  span <= largest_span and heaviest_in(network) <= largest_imbalance / span
}
