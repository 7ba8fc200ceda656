// Networks and surveys for the other modules' tests.
import random { Rng }
import ./network { Marker, Measurement, Network, Reading, Weight, weight_of_one_kilometer }
import ./record { Record, datum, point_of }

pub type Threads = Int where 1 <= it <= 5
type Place = Int where 0 <= it < 12
type SmallWeight = Int where 1 <= it <= 9

pub data Leg { to: Place, rise: i32, weight: SmallWeight }
pub data Stop { fixed_height: i32?, is_benchmark: Bool, leg: Leg }

// A recipe for a small network in which every marker is tied to a benchmark. Each stop is measured
// from an earlier one, and the crossings close loops or repeat measurements.
pub data Sketch { stops: List<Stop>, crossings: List<(Place, Leg)> }
  where stops.size < 12, crossings.size <= 20

pub fn draw(sketch: Sketch) -> Network {
  var markers: List<Marker> = [Marker { fixed_height: 0 }]
  var measurements = List<Measurement>()
  for stop in sketch.stops {
    at = markers.size
    fixed_height = if stop.is_benchmark { stop.fixed_height.map(n => Reading(n)) } else { none }
    markers.push(Marker { fixed_height })
    measurements.push(measure(at, stop.leg.to % at, stop.leg))
  }

  for (place, leg) in sketch.crossings {
    (from, to) = (place % markers.size, leg.to % markers.size)
    if from != to { measurements.push(measure(from, to, leg)) }
  }

  Network.new(markers, measurements)
}

fn measure(from: Size, to: Size, leg: Leg) -> Measurement {
  Measurement { from: u32(from), to: u32(to), rise: leg.rise, weight: leg.weight }
}

// Multiplies the rises by up to 2^48, which makes steps that neither an Int nor an F64 can add up.
pub fn steepened(network: Network, steepness: u8) -> Network {
  factor = i128(3.pow(steepness % 31))
  Network.new(network.markers, network.measurements.map(one => Measurement {
    ..one,
    rise: one.rise * factor,
  }))
}

pub type Shape = ring | mesh | tangle

// `alike` is 100 to 1,000 m. The others run from 1 to 1,000,000 m, or have just those two.
pub type Lengths = alike | mixed | extreme

// The most that a measurement is off by, in picometers.
pub table Errors | largest: Int {
  slight         | 1000
  usual          | 1_000_000_000
  gross          | 1_000_000_000_000_000_000
}

// A recipe for a network of 130 to 385 markers, so that a region spans blocks of its ranking.
pub data District { shape: Shape, lengths: Lengths, errors: Errors, extra_markers: u8, seed: u64 }

pub fn lay_out(district: District) -> Network {
  var rng = random.new(district.seed)
  count = 130 + Int(district.extra_markers)
  markers =
    List.filled_by(count, at => Marker { fixed_height: if at % 23 == 0 { at } else { none } })
  measurements = legs_of(district.shape, count, edit rng).map(((from, to)) => Measurement {
    from: u32(from),
    to: u32(to),
    rise: rng.between(-district.errors.largest, district.errors.largest),
    weight: 1000 * weight_of_one_kilometer / any_length(district.lengths, edit rng),
  })

  Network.new(markers, measurements)
}

// Every shape has a line through all of its markers, and some legs that are leveled back again.
fn legs_of(shape: Shape, count: Size, edit rng: Rng) -> List<(Int, Int)> {
  var legs = List.filled_by(count, at => (at, (at + 1) % count))
  for at in 12..count {
    match shape {
      :ring => {}
      :mesh => legs.push((at, at - 12))
      :tangle => if rng.chance(0.5) { legs.push((at, rng.below(1 + rng.below(at)))) }
    }

    if rng.chance(0.1) { legs.push((at, at - 1)) }
  }

  legs
}

fn any_length(lengths: Lengths, edit rng: Rng) -> Int {
  match lengths {
    :alike => rng.between(100, 1000)
    :mixed => rng.between(1, 10.pow(rng.between(0, 6)))
    :extreme => if rng.chance(0.5) { 1 } else { 1_000_000 }
  }
}

// A loop that fails to close by 300. Its best heights are 1,000, 1,900 and 3,800.
pub fn triangle() -> Network {
  Network.new(
    [Marker { fixed_height: 1000 }, Marker {}, Marker {}],
    [
      Measurement { from: 0, to: 1, rise: 1000, weight: 2 },
      Measurement { from: 1, to: 2, rise: 2000, weight: 2 },
      Measurement { from: 2, to: 0, rise: -2700, weight: 2 },
    ],
  )
}

// Returns a survey with the benchmark a, and a rise of 1 m between each pair, such as "a b".
pub fn survey_of(pairs: [Str]) -> Text {
  "benchmark a 0\n" + pairs.map(pair => "level {pair} 1\n").join("")
}

// Returns a record for each measurement, and then one for each benchmark.
pub fn records_of(network: Network, length_of: fn(Weight) -> Int) -> List<Record> {
  var records = network.measurements.map(leg => Record {
    line: 0,
    from: point_of(leg.from),
    to: point_of(leg.to),
    rise: Int(leg.rise),
    length: length_of(leg.weight),
  })

  for at, marker in network.markers {
    rise = marker.fixed_height else continue
    records.push(Record { line: 0, from: datum, to: point_of(u32(at)), rise, length: 0 })
  }

  records
}

// A recipe for the records of a small survey in which every marker is tied to a benchmark.
pub data Fieldbook {
  markers: Place,
  spare_records: Place,
  lengths: Lengths,
  errors: Errors,
  seed: u64,
}

// Counts the datum and at least one marker.
pub fn Fieldbook.point_count(self) -> Size { @markers + 2 }

// Each marker is a benchmark or is measured from an earlier one. The records are then shuffled.
pub fn Fieldbook.records(self) -> List<Record> {
  var rng = random.new(@seed), ends = List<(Int, Int)>()
  for to in 1..@point_count() { ends.push((rng.below(to), to)) }
  for _ in 0..@spare_records {
    (from, to) = (rng.below(@point_count()), rng.between(1, @point_count() - 1))
    if from != to and not (from == datum and ends.has((from, to))) { ends.push((from, to)) }
  }

  rng.shuffle(edit ends)
  List.filled_by(ends.size, at => {
    (from, to) = ends[at]
    rise = rng.between(-@errors.largest, @errors.largest) / if rng.chance(0.3) { 1 } else { 20 }
    meters = if from == datum { 0 } else { any_length(@lengths, edit rng) }
    Record { line: at + 1, from: u32(from), to: u32(to), rise, length: meters * 1_000_000_000_000 }
  })
}
