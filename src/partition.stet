// Divides a network's free markers into regions, one for each thread.
import ./network { Network }
import ./ranking { block_size }

// Says that a marker is the one at `slot` among the members of `region`.
pub data Address { region: u16, slot: u32 }

// A benchmark has no address and is in no region, so no thread can move it.
pub type Partition { pub readonly members: List<List<u32>>, pub readonly addresses: List<Address?> }
  claim @members.size >= 1
  claim every region, markers in @members { are_addressed(markers, region, @addresses) }
  claim lead_to_members(@addresses, @members)

spec fn are_addressed(markers: [u32], region: Int, addresses: [Address?]) -> Bool {
  every slot, marker in markers {
    marker < addresses.size
      and addresses[marker] is some(at)
      and at.region == region
      and at.slot == slot
  }
}

spec fn lead_to_members(addresses: [Address?], members: [List<u32>]) -> Bool {
  every marker, address in addresses {
    if address is some(at) {
      at.region < members.size
        and at.slot < members[at.region].size
        and members[at.region][at.slot] == marker
    }
  }
}

pub spec fn Partition.divides(self, network: Network) -> Bool {
  @addresses.size == network.markers.size and every at, marker in network.markers {
    (@addresses[at] is not none) == (marker.fixed_height is none)
  }
}

// Each marker's neighbors, end to end. A search waits far less for these than for the measurements.
type Neighbors { all: List<u32>, starts: List<u32> }

fn Neighbors.new(network: Network) -> Neighbors {
  var all = List<u32>(), starts: List<u32> = [0]
  for marker in 0..network.markers.size {
    for index in network.measurements_at(marker) {
      all.push(network.measurements[index].other_end(marker))
    }

    starts.push(u32(all.size))
  }

  Neighbors { all, starts }
}

// Adds the markers that can be reached from `start` by way of open ones, nearest first, until
// `found` has `most`. Each is closed as it's added.
fn visit_from(
  start: u32,
  neighbors: Neighbors,
  edit is_open: [Bool],
  edit found: List<u32>,
  most: Size,
) {
  var next = found.size
  found.push(start)
  is_open[start] = false
  while found.get(next) is some(marker) {
    next += 1
    for neighbor in neighbors.all[neighbors.starts[marker]..neighbors.starts[marker + 1]] {
      if found.size == most { return }
      if replace(edit is_open[neighbor], false) { found.push(neighbor) }
    }
  }
}

// Lists the free markers from one end of the network to the other, so that few measurements cross
// a cut in the list.
fn end_to_end(network: Network, neighbors: Neighbors) -> List<u32> {
  count = network.markers.size
  var is_unscouted = network.markers.map(marker => marker.is_free())
  var is_unlisted = copy is_unscouted, order = List<u32>(), piece = List<u32>()
  for marker in 0..count {
    if not is_unscouted[marker] { continue }
    piece.clear()
    visit_from(u32(marker), neighbors, edit is_unscouted, edit piece, count)
    visit_from(piece[piece.size - 1], neighbors, edit is_unlisted, edit order, count)
  }

  order
}

// Reorders a region's markers so that each block of its ranking is a compact patch of ground.
fn in_patches(markers: [u32], neighbors: Neighbors) -> List<u32> {
  var is_open = List.filled(neighbors.starts.size - 1, false), order = List<u32>()
  order.reserve_exact(markers.size)
  for marker in markers { is_open[marker] = true }
  for marker in markers {
    if not is_open[marker] { continue }
    visit_from(marker, neighbors, edit is_open, edit order, (order.size + 1).round_up(block_size))
  }

  order
}

// Makes `wanted` regions of about the same size, or fewer if there aren't enough free markers.
// There's always at least one.
pub fn Partition.new(network: Network, wanted: Size) -> Partition {
  claim result.divides(network)

  neighbors = Neighbors.new(network)
  order = end_to_end(network, neighbors)
  count = max(1, min(wanted, order.size))
  members = List.filled_by(count, region => {
    in_patches(order[order.size * region / count..order.size * (region + 1) / count], neighbors)
  })

  Partition.checked(network, members) else panic("the search lists each free marker once")
}

// Returns none unless the regions have each free marker once, and no benchmark.
fn Partition.checked(network: Network, take members: List<List<u32>>) -> Partition? {
  require members.size >= 1
  claim if result is some(partition) { partition.divides(network) }

  var addresses = List<Address?>.filled(network.markers.size, none)
  for region, markers in members {
    invariant lead_to_members(addresses, members)

    for slot, marker in markers {
      if addresses[marker] is not none { return none }
      addresses[marker] = Address { region: u16(region), slot: u32(slot) }
    }
  }

  for at, marker in network.markers {
    if marker.is_free() == (addresses[at] is none) { return none }
  }

  Partition { members, addresses }
}
