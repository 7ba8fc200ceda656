// A leveling network, and what its measurements say about a set of heights.
part network_proof

// Heights are far finer than any instrument reads, because what's left of each imbalance adds up
// along a line of markers, by the square of their number.
pub type Picometers = i128

pub const largest_reading = 1_000_000_000_000_000_000

// A height or a rise as a survey gives it, in picometers.
pub type Reading = Int where -largest_reading <= it <= largest_reading

// The height that a saved output gives for each marker, or none for one that it doesn't list.
pub type EarlierHeights = List<Reading?>

// How much a measurement counts. It's inversely proportional to the length that was leveled.
pub type Weight = Int where it >= 1

// The sum of weight times misfit over a marker's measurements. It's positive if they pull it up.
pub type Imbalance = i128

// The largest weighted mean misfit, in picometers, that a settled marker may have. It can't be
// zero, since a height can't move by less than one.
pub type Tolerance = Int where it >= 1, "has to be at least 1"

pub const weight_of_one_kilometer = 100_000_000

// A benchmark is a marker that has a fixed height.
pub data Marker { fixed_height: Reading? = none }

// Says that the marker `to` is `rise` above `from`.
pub data Measurement { from: u32, to: u32, rise: Picometers, weight: Weight } where from != to

pub type Network {
  pub readonly markers: List<Marker>,
  pub readonly measurements: List<Measurement>,
  by_marker: List<u32>,  // the indexes of the first marker's measurements, then the second's, ...
  starts: List<u32>,     // where each marker's begin in that list, and where the last one's end
}
  claim is_index(@by_marker, @starts, @markers.size, @measurements)

// No chain of measurements leads from this marker to a benchmark, so it has no height.
pub data Unanchored { marker: Size }

pub fn Marker.is_free(self) -> Bool { @fixed_height is none }

pub fn Measurement.other_end(self, marker: Size) -> u32 {
  if marker == @from { @to } else { @from }
}

// Returns how far the other end was measured to be above `marker`.
pub fn Measurement.rise_from(self, marker: Size) -> Picometers {
  if marker == @from { @rise } else { -@rise }
}

// Returns the measured rise less the one between these heights.
pub fn Measurement.misfit(self, heights: [Picometers]) -> Picometers {
  @rise - (heights[@to] - heights[@from])
}

// Defines a free marker's imbalance. Each of its measurements implies a height for it, and this is
// the weighted sum of how far those are above the height that it has.
pub spec fn imbalance_at(measurements: [Measurement], heights: [Picometers], marker: Int) -> Int {
  measurements.sum(one => pull_of(one, heights, marker))
}

pub spec fn pull_of(one: Measurement, heights: [Picometers], marker: Int) -> Int {
  (from, to) = (heights.get(one.from) else 0, heights.get(one.to) else 0)
  if marker == one.to {
    (from + one.rise - to) * one.weight
  } else if marker == one.from {
    (to - one.rise - from) * one.weight
  } else {
    0
  }
}

pub spec fn weight_at(measurements: [Measurement], marker: Int) -> Int {
  measurements.sum(one => if marker == one.from or marker == one.to { one.weight } else { 0 })
}

pub spec fn weight_between(measurements: [Measurement], a: Int, b: Int) -> Int {
  measurements.sum(one => {
    if (a == one.from and b == one.to) or (b == one.from and a == one.to) { one.weight } else { 0 }
  })
}

// Lists the measurements that begin or end at a marker.
pub spec fn naming(measurements: [Measurement], marker: Int) -> [Measurement] {
  measurements.filter(one => marker == one.from or marker == one.to)
}

// Says that `indexes` are the places of the `chosen` measurements among `all`.
pub spec fn picks(indexes: [u32], all: [Measurement], chosen: [Measurement]) -> Bool {
  indexes.size == chosen.size
    and every at, index in indexes { index < all.size and all[index] == chosen[at] }
}

pub fn Network.new(take markers: List<Marker>, take measurements: List<Measurement>) -> Network {
  claim result.markers == markers and result.measurements == measurements

  var starts = List.filled(markers.size + 1, u32(0))
  for index, one in measurements {
    invariant every marker, count in starts { count == naming(measurements[..index], marker).size }

    starts[one.from] += 1
    starts[one.to] += 1
  }

  // Each marker's stretch is filled from its end, which leaves its cursor at its start.
  for at in 1..starts.size {
    invariant every marker in 0..at { starts[marker] == stretch_start(measurements, marker + 1) }
    invariant every marker in at..starts.size {
      starts[marker] == naming(measurements, marker).size
    }

    starts[at] += starts[at - 1]
  }

  var by_marker = List.filled(2 * measurements.size, u32(0))
  for index, one in reverse measurements {
    // Each marker's stretch is filled from its cursor on, with its measurements so far.
    invariant every marker, cursor in starts {
      is_filled(by_marker, cursor, measurements, marker, index)
    }

    spec (was, cursors) = (by_marker, starts)
    starts[one.from] -= 1
    by_marker[starts[one.from]] = u32(index)
    starts[one.to] -= 1
    by_marker[starts[one.to]] = u32(index)
    prove every marker, cursor in starts {
      is_filled(by_marker, cursor, measurements, marker, index)
    } by {
      one_more_is_filled(was, by_marker, cursors, measurements, marker, index)
    }
  }

  Network { markers, measurements, by_marker, starts }
}

// Returns the indexes of the measurements that begin or end at a marker, in order.
pub inline fn Network.measurements_at(self, marker: Size) -> [u32] {
  claim picks(result, @measurements, naming(@measurements, marker))

  @by_marker[@starts[marker]..@starts[marker + 1]]
}

// Computes each marker's imbalance from the measurements alone. A benchmark's is zero.
pub fn Network.imbalances(self, heights: [Picometers]) -> List<Imbalance> {
  claim result.size == @markers.size
  claim every at, marker in @markers {
    result[at]
      == if marker.fixed_height is none { imbalance_at(@measurements, heights, at) } else { 0 }
  }

  var imbalances = List<Imbalance>.filled(@markers.size, 0)
  for measurement in @measurements {
    pull = measurement.misfit(heights) * measurement.weight
    if @markers[measurement.to].is_free() { imbalances[measurement.to] += pull }
    if @markers[measurement.from].is_free() { imbalances[measurement.from] -= pull }
  }

  imbalances
}

// Returns the total weight of each marker's measurements.
pub fn Network.weights(self) -> List<Int> {
  claim result.size == @markers.size
  claim every at, weight in result { weight == weight_at(@measurements, at) }

  var weights = List.filled(@markers.size, 0)
  for measurement in @measurements {
    weights[measurement.from] += measurement.weight
    weights[measurement.to] += measurement.weight
  }

  weights
}

// Returns the marker that stands for all those that are joined to `marker`, and shortens the way
// there.
fn leader_of(edit leaders: [u32], marker: Size) -> u32 {
  var at = u32(marker)
  while leaders[at] != at {
    leaders[at] = leaders[leaders[at]]
    at = leaders[at]
  }

  at
}

// Fails at the first marker that isn't tied to a benchmark.
pub fn Network.check_ties(self) {
  var leaders = List.filled_by(@markers.size, at => u32(at))
  for one in @measurements {
    (from, to) = (leader_of(edit leaders, one.from), leader_of(edit leaders, one.to))
    leaders[max(from, to)] = min(from, to)
  }

  var is_tied = List.filled(@markers.size, false)
  for at, marker in @markers {
    if not marker.is_free() { is_tied[leader_of(edit leaders, at)] = true }
  }

  for at in 0..@markers.size {
    if not is_tied[leader_of(edit leaders, at)] { fail Unanchored { marker: at } }
  }
}

// Gives each marker a first height, by adding up the rises from its nearest benchmark.
pub fn Network.carried_heights(self) -> List<Picometers> {
  claim result.size == @markers.size and every at, marker in @markers {
    if marker.fixed_height is some(fixed) { result[at] == fixed }
  }

  var heights = @markers.map(marker => marker.fixed_height.map(fixed => i128(fixed)))
  var waiting = Deque<(Size, Picometers)>()
  for marker, height in heights {
    if height is some(fixed) { waiting.push_back((marker, fixed)) }
  }

  while waiting.pop_front() is some((marker, height)) {
    invariant every at, one in @markers {
      if one.fixed_height is some(fixed) { heights[at] is some(kept) and kept == fixed }
    }

    for index in @measurements_at(marker) {
      measurement = @measurements[index]
      neighbor = measurement.other_end(marker)
      if heights[neighbor] is not none { continue }
      carried = height + measurement.rise_from(marker)
      heights[neighbor] = carried
      waiting.push_back((neighbor, carried))
    }
  }

  List.filled_by(heights.size, at => heights[at] else panic("every marker is tied"))
}

// Starts each free marker at its earlier height, if it has one. The others' heights are carried.
pub fn Network.first_heights(self, earlier: EarlierHeights?) -> List<Picometers> {
  claim result.size == @markers.size and every at, marker in @markers {
    if marker.fixed_height is some(fixed) {
      result[at] == fixed
    } else if earlier is some(by_marker) and by_marker[at] is some(height) {
      result[at] == height
    } else {
      result[at] == @carried_heights()[at]
    }
  }

  var heights = @carried_heights()
  by_marker = earlier else return heights
  for at, marker in @markers {
    if by_marker[at] is some(height) and marker.is_free() { heights[at] = height }
  }

  heights
}
