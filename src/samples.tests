// Networks for the other modules' tests.
import ./network { Marker, Measurement, Network, Reading }

pub type Threads = Int where 1 <= it <= 5
type Place = Int where 0 <= it < 12
type SmallWeight = Int where 1 <= it <= 9

pub data Leg { to: Place, rise: i32, weight: SmallWeight }
pub data Stop { fixed_height: i32?, is_benchmark: Bool, leg: Leg }

// A recipe for a small network in which every marker is tied to a benchmark. Each stop is measured
// from an earlier one, and the crossings close loops or repeat measurements.
pub data Sketch { stops: List<Stop>, crossings: List<(Place, Leg)> }
  where stops.size < 12, crossings.size <= 20

pub fn draw(sketch: Sketch) -> Network {
  var markers: List<Marker> = [Marker { fixed_height: 0 }]
  var measurements = List<Measurement>()
  for stop in sketch.stops {
    at = markers.size
    fixed_height = if stop.is_benchmark { stop.fixed_height.map(n => Reading(n)) } else { none }
    markers.push(Marker { fixed_height })
    measurements.push(measure(at, stop.leg.to % at, stop.leg))
  }

  for (place, leg) in sketch.crossings {
    (from, to) = (place % markers.size, leg.to % markers.size)
    if from != to { measurements.push(measure(from, to, leg)) }
  }

  Network.new(markers, measurements)
}

fn measure(from: Size, to: Size, leg: Leg) -> Measurement {
  Measurement { from: u32(from), to: u32(to), rise: leg.rise, weight: leg.weight }
}

// A loop that fails to close by 300. Its best heights are 1,000, 1,900 and 3,800.
pub fn triangle() -> Network {
  Network.new(
    [Marker { fixed_height: 1000 }, Marker {}, Marker {}],
    [
      Measurement { from: 0, to: 1, rise: 1000, weight: 2 },
      Measurement { from: 1, to: 2, rise: 2000, weight: 2 },
      Measurement { from: 2, to: 0, rise: -2700, weight: 2 },
    ],
  )
}
