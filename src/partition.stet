// Divides a network's free markers into regions, one for each thread.
import ./network { Network }
import ./ranking { block_size }

// Says that a marker is the one at `slot` among the members of `region`.
pub data Address { region: u16, slot: u32 }

// A benchmark has no address and is in no region, so no thread can move it.
pub data Partition { members: List<List<u32>>, addresses: List<Address?> }

// Adds the markers that can be reached from `start` by way of open ones, nearest first, until
// `found` has `most`. Each is closed as it's added.
fn visit_from(
  start: u32,
  network: Network,
  edit is_open: [Bool],
  edit found: List<u32>,
  most: Size,
) {
  var next = found.size
  found.push(start)
  is_open[start] = false
  while found.get(next) is some(marker) {
    next += 1
    for index in network.measurements_at(marker) {
      if found.size == most { return }
      neighbor = network.measurements[index].other_end(marker)
      if replace(edit is_open[neighbor], false) { found.push(neighbor) }
    }
  }
}

// Lists the free markers from one end of the network to the other, so that few measurements cross
// a cut in the list.
fn end_to_end(network: Network) -> List<u32> {
  count = network.markers.size
  var is_unscouted = network.markers.map(marker => marker.is_free())
  var is_unlisted = copy is_unscouted, order = List<u32>(), piece = List<u32>()
  for marker in 0..count {
    if not is_unscouted[marker] { continue }
    piece.clear()
    visit_from(u32(marker), network, edit is_unscouted, edit piece, count)
    visit_from(piece[piece.size - 1], network, edit is_unlisted, edit order, count)
  }

  order
}

// Reorders a region's markers so that each block of its ranking is a compact patch of ground.
fn in_patches(markers: [u32], network: Network) -> List<u32> {
  var is_open = List.filled(network.markers.size, false), order = List<u32>()
  order.reserve_exact(markers.size)
  for marker in markers { is_open[marker] = true }
  for marker in markers {
    if not is_open[marker] { continue }
    visit_from(marker, network, edit is_open, edit order, (order.size + 1).round_up(block_size))
  }

  order
}

// Makes `wanted` regions of about the same size, or fewer if there aren't enough free markers.
// There's always at least one.
pub fn Partition.new(network: Network, wanted: Size) -> Partition {
  order = end_to_end(network)
  count = max(1, min(wanted, order.size))
  members = List.filled_by(count, region => {
    in_patches(order[order.size * region / count..order.size * (region + 1) / count], network)
  })

  var addresses = List<Address?>.filled(network.markers.size, none)
  for region, markers in members {
    for slot, marker in markers {
      addresses[marker] = Address { region: u16(region), slot: u32(slot) }
    }
  }

  Partition { members, addresses }
}
