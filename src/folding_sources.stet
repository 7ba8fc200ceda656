// Keeps the whole network's measurements while the junctions are adjusted. In a mesh, the junctions
// have nearly all of them already, and a second copy would add a third to a run's memory.
part of folding

// Where a measurement is kept: among the junctions', in either direction, or else set aside.
type Source = same(u32) | reversed(u32) | aside(u32)

// Returns a measurement of the junctions with its ends numbered as in the whole network.
fn renumbered(one: Measurement, kept: [u32]) -> Measurement {
  Measurement { ..one, from: kept[one.from], to: kept[one.to] }
}

fn reversed(one: Measurement) -> Measurement {
  Measurement { ..one, from: one.to, to: one.from, rise: -one.rise }
}

// Returns, for each measurement between two junctions, the index of the one that it's folded into.
fn counterparts(network: Network, junctions: Network, kept: [u32]) -> List<u32?> {
  var found = List<u32?>.filled(network.measurements.size, none)
  var leading_to = List<u32?>.filled(network.markers.size, none)
  for junction, marker in kept {
    for index in junctions.measurements_at(junction) {
      leading_to[kept[junctions.measurements[index].other_end(junction)]] = index
    }

    for index in network.measurements_at(marker) {
      found[index] = leading_to[network.measurements[index].other_end(marker)]
    }
  }

  found
}

// Returns each measurement's source, and the measurements that are set aside.
fn find_sources(
  network: Network,
  junctions: Network,
  kept: [u32],
) -> (List<Source>, List<Measurement>) {
  found = counterparts(network, junctions, kept)
  var sources = List<Source>(), aside = List<Measurement>()
  for at, one in network.measurements {
    if found[at] is some(index) and renumbered(junctions.measurements[index], kept) == one {
      sources.push(:same(index))
    } else if found[at] is some(index)
        and renumbered(junctions.measurements[index], kept) == reversed(one) {
      sources.push(:reversed(index))
    } else {
      sources.push(:aside(u32(aside.size)))
      aside.push(one)
    }
  }

  (sources, aside)
}

// Returns the network that was folded.
pub fn Folded.whole_network(self) -> Network {
  Network.new(@markers, @sources.map(source => match source {
    :same(index) => renumbered(@junctions.measurements[index], @kept)
    :reversed(index) => reversed(renumbered(@junctions.measurements[index], @kept))
    :aside(index) => @aside[index]
  }))
}
