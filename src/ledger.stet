// The exact heights and imbalances of one thread's markers, and what it owes to other threads.
//
// Raising a marker by a step takes step * weight from its imbalance for each of its measurements,
// and gives just that to the marker at the other end. These are exact sums, so they can be merged
// and delivered in any order.
import ./network { Imbalance, Network, Picometers }
import ./pace
import ./partition { Address, Partition }

// An amount to add to the imbalance of the receiving region's marker at `slot`.
pub data Correction { slot: u32, amount: Imbalance }

// Corrections for the region `to`.
pub data Letter { to: Size, corrections: List<Correction> }

// Stands for all of a member's measurements to the marker at `slot`. The slots after the members'
// are those of the outbox. `reach` is for choosing steps, and fills what would be padding.
pub data Link { slot: u32, reach: F32 = 0.0, weight: Int }

pub data Member {
  height: Picometers,
  imbalance: Imbalance = 0,
  weight: Int = 0,  // of all its measurements, including those to benchmarks
  marker: u32,
}

// What's owed to a marker of another region.
type Owed { address: Address, amount: Imbalance = 0 }

pub type Ledger {
  pub readonly members: List<Member> = [],
  links: List<Link> = [],
  link_starts: List<u32> = [0],  // where each member's links begin, and where the last one's end
  outbox: List<Owed> = [],
}

// Opens the ledger of one region, with its markers at these heights.
pub fn Ledger.new(
  network: Network,
  partition: Partition,
  region: Size,
  heights: [Picometers],
) -> Ledger {
  markers = partition.members[region]
  var ledger = Ledger {}, foreign_slots = Map<Address, u32>(), links = List<Link>()
  for marker in markers {
    var member = Member { marker: u32(marker), height: heights[marker] }
    for index in network.measurements_at(marker) {
      measurement = network.measurements[index]
      (neighbor, weight) = (measurement.other_end(marker), measurement.weight)
      member.weight += weight
      member.imbalance += (heights[neighbor] - measurement.rise_from(marker) - member.height)
        * weight

      address = partition.addresses[neighbor] else continue
      slot = if address.region == region {
        address.slot
      } else {
        foreign_slots.get_or_insert(address, u32(markers.size + foreign_slots.size))
      }

      links.push(Link { slot, weight })
    }

    ledger.add_member(member, edit links)
    links.clear()
  }

  ledger.outbox = foreign_slots.keys().map(address => Owed { address })
  for edit link in ledger.links {
    neighbor = ledger.members.get(link.slot) else continue
    link.reach = pace.reach_for(F64(link.weight) / F64(neighbor.weight))
  }

  ledger
}

// Repeated measurements become one link.
fn Ledger.add_member(edit self, member: Member, edit links: [Link]) {
  links.sort_with((a, b) => a.slot < b.slot)
  for repeats in links.chunks_by(link => link.slot) {
    @links.push(Link { slot: repeats[0].slot, weight: repeats.sum(link => link.weight) })
  }

  @link_starts.push(u32(@links.size))
  @members.push(member)
}

pub inline fn Ledger.links_of(self, slot: u32) -> [Link] {
  @links[@link_starts[slot]..@link_starts[Int(slot) + 1]]
}

pub fn Ledger.raise(edit self, slot: u32, step: Picometers) {
  edit member = @members[slot]
  member.height += step
  member.imbalance -= step * member.weight
  for link in @links[@link_starts[slot]..@link_starts[Int(slot) + 1]] {
    if link.slot < @members.size {
      @members[link.slot].imbalance += step * link.weight
    } else {
      @outbox[link.slot - @members.size].amount += step * link.weight
    }
  }
}

pub fn Ledger.receive(edit self, correction: Correction) {
  @members[correction.slot].imbalance += correction.amount
}

// Empties the outbox into one letter for each region that's owed anything.
pub fn Ledger.take_letters(edit self) -> List<Letter> {
  var letters = List<Letter>()
  for edit owed in @outbox {
    if owed.amount == 0 { continue }
    to = owed.address.region
    correction = Correction { slot: owed.address.slot, amount: replace(edit owed.amount, 0) }
    match letters.find_where(letter => letter.to == to) {
      some(at) => letters[at].corrections.push(correction)
      none => letters.push(Letter { to, corrections: [correction] })
    }
  }

  letters
}
