// A leveling network, and what its measurements say about a set of heights.

// Heights are far finer than any instrument reads, because what's left of each imbalance adds up
// along a line of markers, by the square of their number.
pub type Picometers = i128

// How much a measurement counts. It's inversely proportional to the length that was leveled.
pub type Weight = Int where it >= 1

// The sum of weight times misfit over a marker's measurements. It's positive if they pull it up.
pub type Imbalance = i128

// The largest weighted mean misfit, in picometers, that a settled marker may have. It can't be
// zero, since a height can't move by less than one.
pub type Tolerance = Int where it >= 1, "has to be at least 1"

pub const weight_of_one_kilometer = 100_000_000

// A benchmark is a marker that has a fixed height.
pub data Marker { name: Text, fixed_height: Picometers? = none }

// Says that the marker `to` is `rise` above `from`. `line` is where the survey's file has it.
pub data Measurement { from: Size, to: Size, rise: Picometers, weight: Weight, line: Size = 0 }
  where from != to

pub data Network { markers: List<Marker> = [], measurements: List<Measurement> = [] }

// No chain of measurements leads from this marker to a benchmark, so it has no height.
pub data Unanchored { name: Text }

pub fn Marker.is_free(self) -> Bool { @fixed_height is none }

pub fn Measurement.other_end(self, marker: Size) -> Size {
  if marker == @from { @to } else { @from }
}

// Returns how far the other end was measured to be above `marker`.
pub fn Measurement.rise_from(self, marker: Size) -> Picometers {
  if marker == @from { @rise } else { -@rise }
}

// Returns the measured rise less the one between these heights.
pub fn Measurement.misfit(self, heights: [Picometers]) -> Picometers {
  @rise - (heights[@to] - heights[@from])
}

// Defines a free marker's imbalance. Each of its measurements implies a height for it, and this is
// the weighted sum of how far those are above the height that it has.
pub spec fn imbalance_at(measurements: [Measurement], heights: [Picometers], marker: Int) -> Int {
  measurements.sum(one => {
    (from, to) = (heights.get(one.from) else 0, heights.get(one.to) else 0)
    if marker == one.to {
      (from + one.rise - to) * one.weight
    } else if marker == one.from {
      (to - one.rise - from) * one.weight
    } else {
      0
    }
  })
}

pub spec fn weight_at(measurements: [Measurement], marker: Int) -> Int {
  measurements.sum(one => if marker == one.from or marker == one.to { one.weight } else { 0 })
}

// Computes each marker's imbalance from the measurements alone. A benchmark's is zero.
pub fn Network.imbalances(self, heights: [Picometers]) -> List<Imbalance> {
  claim result.size == @markers.size
  claim every at, marker in @markers {
    result[at]
      == if marker.fixed_height is none { imbalance_at(@measurements, heights, at) } else { 0 }
  }

  var imbalances = List<Imbalance>.filled(@markers.size, 0)
  for measurement in @measurements {
    pull = measurement.misfit(heights) * measurement.weight
    if @markers[measurement.to].is_free() { imbalances[measurement.to] += pull }
    if @markers[measurement.from].is_free() { imbalances[measurement.from] -= pull }
  }

  imbalances
}

// Returns the total weight of each marker's measurements.
pub fn Network.weights(self) -> List<Int> {
  claim result.size == @markers.size
  claim every at, weight in result { weight == weight_at(@measurements, at) }

  var weights = List.filled(@markers.size, 0)
  for measurement in @measurements {
    weights[measurement.from] += measurement.weight
    weights[measurement.to] += measurement.weight
  }

  weights
}

// Returns the measurements that begin or end at each marker.
pub fn Network.measurements_by_marker(self) -> List<List<Measurement>> {
  var by_marker = List.filled(@markers.size, List<Measurement>())
  for measurement in @measurements {
    by_marker[measurement.from].push(measurement)
    by_marker[measurement.to].push(measurement)
  }

  by_marker
}

// Gives each marker a first height, by adding up the rises from its nearest benchmark.
pub fn Network.carried_heights(self) -> List<Picometers> {
  by_marker = @measurements_by_marker()
  var heights = @markers.map(marker => marker.fixed_height)
  var waiting = Deque<(Size, Picometers)>()
  for marker, height in heights {
    if height is some(fixed) { waiting.push_back((marker, fixed)) }
  }

  while waiting.pop_front() is some((marker, height)) {
    for measurement in by_marker[marker] {
      neighbor = measurement.other_end(marker)
      if heights[neighbor] is not none { continue }
      carried = height + measurement.rise_from(marker)
      heights[neighbor] = carried
      waiting.push_back((neighbor, carried))
    }
  }

  List.filled_by(heights.size, at => heights[at] else fail Unanchored { name: @markers[at].name })
}
