// Finds good starting heights for a network with long lines.
//
// An error creeps along a line of n markers in about n^3 adjustments. Surveyors avoid that by
// folding each line into one measurement, adjusting the junctions, and then sharing out each line's
// misfit by length. A mistake here could only make a run slower, since it just picks the start.
import ./network { Marker, Measurement, Network, Picometers }

// A tie's weight is this much finer than a measurement's, so that rounding doesn't add up in a
// line.
const weight_scale = 1 << 32

// All that's known of how far a neighbor is above a marker.
type Tie { rise: Picometers = 0, weight: i128 = 0 }

// A marker's ties, by neighbor.
type Ties = Map<Size, Tie>

pub type Folded {
  pub readonly junctions: Network,
  kept: List<Size>,  // each junction's number in the whole network
  // the other markers, with the ties that each had when it was removed
  removed: List<(Size, Ties)>,
}

// Combines two ties between the same markers into their weighted mean.
fn Tie.beside(self, other: Tie) -> Tie {
  weight = @weight + other.weight
  shift = (other.rise - @rise).mul_div(other.weight, weight, :half_even) else panic("a share fits")
  Tie { rise: @rise + shift, weight }
}

// Combines two ties that are end to end, whose rises and lengths add up.
fn Tie.followed_by(self, next: Tie) -> Tie {
  weight = @weight.mul_div(next.weight, @weight + next.weight, :up) else panic("a share fits")
  Tie { rise: @rise + next.rise, weight }
}

fn Tie.reversed(self) -> Tie { Tie { ..self, rise: -@rise } }

fn connect(edit ties: [Ties], from: Size, to: Size, tie: Tie) {
  combined = (ties[from].get(to) else Tie {}).beside(tie)
  ties[from][to] = combined
  ties[to][from] = combined.reversed()
}

// Removes free markers that have one or two neighbors until there are none, and returns them in
// order.
fn remove_lines(network: Network, edit ties: [Ties]) -> List<(Size, Ties)> {
  var removed = List<(Size, Ties)>(), waiting = List<Size>.filled_by(ties.size, marker => marker)
  while waiting.pop() is some(marker) {
    if not (network.markers[marker].is_free() and 1 <= ties[marker].size <= 2) { continue }
    own = replace(edit ties[marker], Map())
    for neighbor, _ in own {
      ties[neighbor].swap_remove(marker)
      waiting.push(neighbor)
    }

    if own.entry_list() is [before, after] {
      connect(edit ties, before.key, after.key, before.value.reversed().followed_by(after.value))
    }

    removed.push((marker, own))
  }

  removed
}

// Reduces a network to its benchmarks and junctions, without changing their best heights.
pub fn fold(network: Network) -> Folded {
  var ties = List<Ties>.filled(network.markers.size, Map())
  for one in network.measurements {
    connect(edit ties, one.from, one.to, Tie {
      rise: one.rise,
      weight: i128(one.weight) * weight_scale,
    })
  }

  removed = remove_lines(network, edit ties)
  gone = Set.of(removed.map(((marker, _)) => marker))
  var junctions = List<Marker>(), measurements = List<Measurement>(), numbers = Map<Size, u32>()
  for at, marker in network.markers {
    if gone.has(at) { continue }
    from = u32(junctions.size)
    numbers[at] = from
    junctions.push(marker)
    for neighbor, tie in ties[at] {
      to = numbers.get(neighbor) else continue  // Each tie is added from its later end.
      weight = Int((tie.weight + weight_scale - 1) / weight_scale)
      measurements.push(Measurement { from, to, rise: tie.rise, weight })
    }
  }

  Folded { junctions: Network.new(junctions, measurements), kept: numbers.keys(), removed }
}

// Returns the junctions' first heights. The whole network has to be tied to its benchmarks.
pub fn Folded.carried_heights(self) -> List<Picometers> {
  @junctions.carried_heights() catch _ { panic("folding unties no marker") }
}

// Returns a height for every marker of the whole network, given those of the junctions.
pub fn Folded.unfold(self, junction_heights: [Picometers]) -> List<Picometers> {
  var heights = List<Picometers>.filled(@kept.size + @removed.size, 0)
  for junction, marker in @kept { heights[marker] = junction_heights[junction] }
  for (marker, ties) in reverse @removed {
    var from_datum = Tie {}
    for neighbor, tie in ties {
      from_datum = from_datum.beside(Tie { ..tie, rise: heights[neighbor] - tie.rise })
    }

    heights[marker] = from_datum.rise
  }

  heights
}
