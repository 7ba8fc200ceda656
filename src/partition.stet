// Divides a network's free markers into regions, one for each thread.
import ./network { Network }

// Says that a marker is the one at `slot` among the members of `region`.
pub data Address { region: Size, slot: u32 }

// A benchmark has no address and is in no region, so no thread can move it.
pub data Partition { members: List<List<Size>>, addresses: List<Address?> }

// Lists the markers that can be reached from `start` by way of unvisited ones, nearest first.
fn visit_from(start: Size, network: Network, edit is_visited: [Bool]) -> List<Size> {
  var found: List<Size> = [start], next = 0
  is_visited[start] = true
  while found.get(next) is some(marker) {
    next += 1
    for index in network.measurements_at(marker) {
      neighbor = network.measurements[index].other_end(marker)
      if not replace(edit is_visited[neighbor], true) { found.push(neighbor) }
    }
  }

  found
}

// Lists the free markers from one end of the network to the other, so that few measurements cross
// a cut in the list.
fn end_to_end(network: Network) -> List<Size> {
  var is_scouted = network.markers.map(marker => not marker.is_free())
  var is_listed = copy is_scouted, order = List<Size>()
  for marker in 0..network.markers.size {
    if is_scouted[marker] { continue }
    piece = visit_from(marker, network, edit is_scouted)
    order.append(visit_from(piece[piece.size - 1], network, edit is_listed))
  }

  order
}

// Makes `wanted` regions of about the same size, or fewer if there aren't enough free markers.
// There's always at least one.
pub fn Partition.new(network: Network, wanted: Size) -> Partition {
  order = end_to_end(network)
  count = max(1, min(wanted, order.size))
  members = List.filled_by(
    count,
    region => copy order[order.size * region / count..order.size * (region + 1) / count],
  )

  var addresses = List<Address?>.filled(network.markers.size, none)
  for region, markers in members {
    for slot, marker in markers { addresses[marker] = Address { region, slot: u32(slot) } }
  }

  Partition { members, addresses }
}
