// Keeps the whole network's measurements while the junctions are adjusted. In a mesh, the junctions
// have nearly all of them already, and a second copy would add a third to a run's memory.
part of folding

// Where a measurement is kept: among the junctions', in either direction, or else set aside.
type Source = same(u32) | reversed(u32) | aside(u32)

spec fn are_sources(
  sources: [Source],
  whole: [Measurement],
  folded: [Measurement],
  kept: [u32],
  aside: [Measurement],
) -> Bool {
  sources.size == whole.size and every at, source in sources {
    one = whole[at]
    match source {
      :same(index) => folded.get(index) is some(tie)
        and kept.get(tie.from) == one.from
        and kept.get(tie.to) == one.to
        and tie.rise == one.rise
        and tie.weight == one.weight
      :reversed(index) => folded.get(index) is some(tie)
        and kept.get(tie.to) == one.from
        and kept.get(tie.from) == one.to
        and tie.rise == -one.rise
        and tie.weight == one.weight
      :aside(index) => aside.get(index) == one
    }
  }
}

// Returns a measurement of the junctions with its ends numbered as in the whole network.
fn renumbered(one: Measurement, kept: [u32]) -> Measurement {
  Measurement { ..one, from: kept[one.from], to: kept[one.to] }
}

fn reversed(one: Measurement) -> Measurement {
  Measurement { ..one, from: one.to, to: one.from, rise: -one.rise }
}

// Returns, for each measurement between two junctions, the index of the one that it's folded into.
fn counterparts(network: Network, junctions: Network, kept: [u32]) -> List<u32?> {
  var found = List<u32?>.filled(network.measurements.size, none)
  var leading_to = List<u32?>.filled(network.markers.size, none)
  for junction, marker in kept {
    for index in junctions.measurements_at(junction) {
      leading_to[kept[junctions.measurements[index].other_end(junction)]] = index
    }

    for index in network.measurements_at(marker) {
      found[index] = leading_to[network.measurements[index].other_end(marker)]
    }
  }

  found
}

// Returns each measurement's source, and the measurements that are set aside.
fn find_sources(
  network: Network,
  junctions: Network,
  kept: [u32],
) -> (List<Source>, List<Measurement>) {
  claim are_sources(result.0, network.measurements, junctions.measurements, kept, result.1)

  found = counterparts(network, junctions, kept)
  var sources = List<Source>(), aside = List<Measurement>()
  for at, one in network.measurements {
    if found[at] is some(index) and renumbered(junctions.measurements[index], kept) == one {
      sources.push(:same(index))
    } else if found[at] is some(index)
        and renumbered(junctions.measurements[index], kept) == reversed(one) {
      sources.push(:reversed(index))
    } else {
      sources.push(:aside(u32(aside.size)))
      aside.push(one)
    }
  }

  (sources, aside)
}

// Returns the network that was folded.
pub fn Folded.whole_network(self) -> Network {
  claim result.markers == @markers and result.measurements == @measurements

  Network.new(@markers, @sources.map(source => match source {
    :same(index) => renumbered(@junctions.measurements[index], @kept)
    :reversed(index) => reversed(renumbered(@junctions.measurements[index], @kept))
    :aside(index) => @aside[index]
  }))
}
