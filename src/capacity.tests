import random
import ./adjustment { Settings, run }
import ./folding
import ./network { Marker, Measurement, Reading }
import ./samples { District, Sketch, Threads, draw, lay_out }

// Multiplies the rises by all that there's room for, less some halvings, and then the weights.
fn filled_to_capacity(network: Network, halvings: u8) -> Network {
  heaviest = max(heaviest_in(network), 1)
  room = min(largest_span, largest_imbalance / heaviest) - 2 * largest_reading
  steeper = (room / max(span_of(network) - 2 * largest_reading, 1)) >> (halvings % 24)
  steep = network.measurements.map(one => Measurement { ..one, rise: one.rise * steeper })
  heavier = Int(largest_imbalance / span_of(Network.new(network.markers, steep)) / heaviest)
  Network.new(network.markers, steep.map(one => Measurement {
    ..one,
    weight: one.weight * heavier,
  }))
}

// A run checks its own books, so this only has to get to its end.
test "no sum overflows in a network that there's just room for" (
  sketch: Sketch,
  district: District,
  threads: Threads,
  halvings: u8,
) {
  network = filled_to_capacity(each(draw(sketch), lay_out(district)), halvings)
  expect has_room_for(network)

  settings = Settings { threads, tolerance: 1, limit: 5000 }
  folded = folding.fold(network)
  unfolded =
    folded.unfold(run(folded.junctions, folded.junctions.carried_heights(), settings).heights)
  for start in [network.carried_heights(), unfolded] {
    expect run(network, start, settings).heights.all(height => height.abs() <= 10 * largest_span)
  }
}

test "no sum overflows from the most extreme earlier heights either" (
  sketch: Sketch,
  district: District,
  threads: Threads,
  halvings: u8,
  seed: u64,
) {
  network = filled_to_capacity(each(draw(sketch), lay_out(district)), halvings)
  extremes: List<Reading?> = [none, -largest_reading, largest_reading]
  var rng = random.new(seed)
  earlier = network.markers.map(_ => extremes[rng.below(3)])

  settings = Settings { threads, tolerance: 1, limit: 5000 }
  folded = folding.fold(network)
  unfolded = folded.unfold(run(folded.junctions, folded.first_heights(earlier), settings).heights)
  for start in [network.first_heights(earlier), unfolded] {
    expect run(network, start, settings).heights.all(height => height.abs() <= 10 * largest_span)
  }
}

fn has_room_for_two(rise: Picometers, weight: Int) -> Bool {
  has_room_for(
    Network.new(
      [Marker { fixed_height: 0 }, Marker {}, Marker {}],
      [
        Measurement { from: 0, to: 1, rise, weight },
        Measurement { from: 1, to: 2, rise: -rise, weight },
      ],
    )
  )
}

test has_room_for_two {
  0, 250_000_000_000_000_000             => true
  0, 250_000_000_000_000_001             => false
  1, 250_000_000_000_000_000             => false
  0, Int.max_value()                     => false
  i128(499_999) * largest_reading, 1     => true
  i128(499_999) * largest_reading + 1, 1 => false
}
