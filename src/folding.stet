// Finds good starting heights for a network with long lines.
//
// An error creeps along a line of n markers in about n^3 adjustments. Surveyors avoid that by
// folding each line into one measurement, adjusting the junctions, and then sharing out each line's
// misfit by length. That just picks the start, since the verdict comes from the whole network.
part folding_sources

import ./network { EarlierHeights, Marker, Measurement, Network, Picometers }

// A tie's weight is this much finer than a measurement's, so that rounding doesn't add up in a
// line.
const weight_scale = 1 << 32

// All that's known of how far a neighbor is above a marker.
type Tie { rise: Picometers = 0, weight: i128 = 0 }

// A marker's ties, by neighbor.
type Ties = Map<Size, Tie>

pub type Folded {
  pub readonly junctions: Network,
  kept: List<u32>,  // each junction's number in the whole network
  // the other markers, with the ties that each had when it was removed
  removed: List<(Size, Ties)>,
  pub readonly markers: List<Marker>,  // those of the whole network
  sources: List<Source>,               // where each of its measurements is kept
  aside: List<Measurement>,
  pub readonly measurements: ProofOnly<List<Measurement>>,
}
  claim are_free(@removed, @markers)
  claim are_sources(@sources, @measurements, @junctions.measurements, @kept, @aside)

spec fn are_free(removed: [(Size, Ties)], markers: [Marker]) -> Bool {
  every one in removed { one.0 < markers.size and markers[one.0].fixed_height is none }
}

// Combines two ties between the same markers into their weighted mean.
fn Tie.beside(self, other: Tie) -> Tie {
  if @weight == 0 { return other }
  weight = @weight + other.weight
  shift = (other.rise - @rise).mul_div(other.weight, weight, :half_even) else panic("a share fits")
  Tie { rise: @rise + shift, weight }
}

// Combines two ties that are end to end, whose rises and lengths add up.
fn Tie.followed_by(self, next: Tie) -> Tie {
  weight = @weight.mul_div(next.weight, @weight + next.weight, :up) else panic("a share fits")
  Tie { rise: @rise + next.rise, weight }
}

fn Tie.reversed(self) -> Tie { Tie { ..self, rise: -@rise } }

fn measured_ties(network: Network, marker: Size) -> Ties {
  var ties = Ties()
  for index in network.measurements_at(marker) {
    one = network.measurements[index]
    tie = Tie { rise: one.rise_from(marker), weight: i128(one.weight) * weight_scale }
    edit known = ties.get_or_insert(one.other_end(marker), Tie {})
    known = known.beside(tie)
  }

  ties
}

fn neighbors_up_to_three(network: Network, marker: Size) -> Size {
  var seen: [u32; 2] = [0; 2], count = 0
  for index in network.measurements_at(marker) {
    neighbor = network.measurements[index].other_end(marker)
    if seen[..count].has(neighbor) { continue }
    if count == 2 { return 3 }
    seen[count] = neighbor
    count += 1
  }

  count
}

// `changed` only has the ties of markers that folding has reached, so a mesh takes little memory.
fn take_ties(network: Network, edit changed: [Ties?], marker: Size) -> Ties {
  changed[marker].take() else measured_ties(network, marker)
}

// Removes free markers that have one or two neighbors until there are none, and returns them in
// order.
fn remove_lines(network: Network, edit changed: [Ties?]) -> List<(Size, Ties)> {
  claim are_free(result, network.markers)

  var removed = List<(Size, Ties)>(), waiting = List<Size>.filled_by(changed.size, marker => marker)
  while waiting.pop() is some(marker) {
    neighbors = changed[marker]?.size else neighbors_up_to_three(network, marker)
    if not (network.markers[marker].is_free() and 1 <= neighbors <= 2) { continue }
    own = take_ties(network, edit changed, marker)
    changed[marker] = Ties()
    for neighbor, tie in own {
      var ties = take_ties(network, edit changed, neighbor)
      ties.swap_remove(marker)
      for other, onward in own {
        if other == neighbor { continue }
        edit known = ties.get_or_insert(other, Tie {})
        known = known.beside(tie.reversed().followed_by(onward))
      }

      changed[neighbor] = ties
      waiting.push(neighbor)
    }

    removed.push((marker, own))
  }

  removed
}

// Reduces a network to its benchmarks and junctions, without changing their best heights.
pub fn fold(take network: Network) -> Folded {
  claim result.markers == network.markers and result.measurements == network.measurements

  var changed = List<Ties?>.filled(network.markers.size, none)
  removed = remove_lines(network, edit changed)
  var is_removed = List.filled(network.markers.size, false)
  for (marker, _) in removed { is_removed[marker] = true }

  var markers = List<Marker>(), measurements = List<Measurement>(), kept = List<u32>()
  var numbers = List<u32?>.filled(network.markers.size, none)
  for at, marker in network.markers {
    if is_removed[at] { continue }
    from = u32(markers.size)
    numbers[at] = from
    markers.push(marker)
    kept.push(u32(at))
    for neighbor, tie in take_ties(network, edit changed, at) {
      to = numbers[neighbor] else continue  // Each tie is added from its later end.
      weight = Int((tie.weight + weight_scale - 1) / weight_scale)
      measurements.push(Measurement { from, to, rise: tie.rise, weight })
    }
  }

  junctions = Network.new(markers, measurements)
  (sources, aside) = find_sources(network, junctions, kept)
  Folded {
    junctions,
    kept,
    removed,
    markers: network.markers,
    sources,
    aside,
    measurements: proof_only(network.measurements),
  }
}

// Returns the junctions' first heights, given any earlier ones of the whole network's markers.
pub fn Folded.first_heights(self, earlier: EarlierHeights?) -> List<Picometers> {
  @junctions.first_heights(earlier.map(by_marker => @kept.map(marker => by_marker[marker])))
}

// Returns a height for every marker of the whole network, given those of the junctions.
pub fn Folded.unfold(self, junction_heights: [Picometers]) -> List<Picometers> {
  claim result.size == @markers.size and every at, marker in @markers {
    if marker.fixed_height is some(fixed) { result[at] == fixed }
  }

  var heights = @markers.map(marker => i128(marker.fixed_height else 0))
  for junction, marker in @kept {
    if @markers[marker].is_free() { heights[marker] = junction_heights[junction] }
  }

  for (marker, ties) in reverse @removed {
    var from_datum = Tie {}
    for neighbor, tie in ties {
      from_datum = from_datum.beside(Tie { ..tie, rise: heights[neighbor] - tie.rise })
    }

    heights[marker] = from_datum.rise
  }

  heights
}
