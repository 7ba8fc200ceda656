// The exact heights and imbalances of one thread's markers, and what it owes to other threads.
//
// Raising a marker by a step takes step * weight from its imbalance for each of its measurements,
// and gives just that to the marker at the other end. These are exact sums, so they can be merged
// and delivered in any order.
import ./network { Imbalance, Network, Picometers }
import ./pace
import ./partition { Address, Partition }

// An amount to add to the imbalance of the receiving region's marker at `slot`.
pub data Correction { slot: u32, amount: Imbalance }

// Corrections for the region `to`.
pub data Letter { to: Size, corrections: List<Correction> }

// Stands for all of a member's measurements to the marker at `slot`. The slots after the members'
// are those of the outbox. `reach` is for choosing steps, and fills what would be padding.
pub data Link { slot: u32, reach: F32 = 0.0, weight: Int }

// Few markers have more neighbors than this.
pub const row_size = 4

pub data Member {
  height: Picometers,
  imbalance: Imbalance = 0,
  weight: Int = 0,  // of all its measurements, including those to benchmarks
  marker: u32,
}

// What's owed to a marker of another region.
type Owed { address: Address, amount: Imbalance = 0 }

pub type Ledger {
  pub readonly members: List<Member> = [],
  // Each member's links, if they fit, filled up with weightless ones that lead to itself.
  pub readonly rows: List<[Link; row_size]> = [],
  long_rows: Map<u32, List<Link>> = Map(),  // the links of the other members, by slot
  outbox: List<Owed> = [],
  unsent: List<u32> = [],  // has the index of each entry of the outbox that isn't zero
  blank_letters: List<List<Correction>> = [],
}

// Opens the ledger of one region, with its markers at these heights.
pub fn Ledger.new(
  network: Network,
  partition: Partition,
  region: Size,
  heights: [Picometers],
) -> Ledger {
  markers = partition.members[region]
  var ledger = Ledger {}, foreign_slots = Map<Address, u32>(), links = List<Link>()
  ledger.members.reserve_exact(markers.size)
  ledger.rows.reserve_exact(markers.size)
  for marker in markers {
    var member = Member { marker, height: heights[marker] }
    for index in network.measurements_at(marker) {
      measurement = network.measurements[index]
      (neighbor, weight) = (measurement.other_end(marker), measurement.weight)
      member.weight += weight
      member.imbalance += (heights[neighbor] - measurement.rise_from(marker) - member.height)
        * weight

      address = partition.addresses[neighbor] else continue
      slot = if address.region == region {
        address.slot
      } else {
        foreign_slots.get_or_insert(address, u32(markers.size + foreign_slots.size))
      }

      links.push(Link { slot, weight })
    }

    merge_repeats(edit links)
    ledger.add_member(member, links)
    links.clear()
  }

  ledger.outbox = foreign_slots.keys().map(address => Owed { address })
  for edit row in ledger.rows { find_reaches(edit row, ledger.members) }
  for _, edit row in ledger.long_rows { find_reaches(edit row, ledger.members) }

  ledger
}

fn find_reaches(edit links: [Link], members: [Member]) {
  for edit link in links {
    if link.weight > 0 and members.get(link.slot) is some(neighbor) {
      link.reach = pace.reach_for(F64(link.weight) / F64(neighbor.weight))
    }
  }
}

fn merge_repeats(edit links: List<Link>) {
  links.sort_with((a, b) => a.slot < b.slot)
  for at in reverse 1..links.size {
    if links[at].slot == links[at - 1].slot { links[at - 1].weight += links[at].weight }
  }

  links.dedup_by(link => link.slot)
}

fn Ledger.add_member(edit self, member: Member, links: [Link]) {
  slot = u32(@members.size)
  var row = [Link { slot, weight: 0 }; row_size]
  if links.size <= row_size {
    for at, link in links { row[at] = link }
  } else {
    @long_rows[slot] = copy links
  }

  @rows.push(row)
  @members.push(member)
}

pub fn Ledger.into_members(take self) -> List<Member> { @members }

pub inline fn Ledger.links_of(self, slot: u32) -> [Link] { links_in(@rows, @long_rows, slot) }

inline fn links_in(rows: [[Link; row_size]], long_rows: Map<u32, List<Link>>, slot: u32) -> [Link] {
  if rows[slot][0].weight == 0 and long_rows.get(slot) is some(links) { return links }
  rows[slot]
}

pub fn Ledger.raise(edit self, slot: u32, step: Picometers) {
  edit member = @members[slot]
  member.height += step
  member.imbalance -= step * member.weight
  for link in links_in(@rows, @long_rows, slot) {
    if link.slot < @members.size {
      @members[link.slot].imbalance += step * link.weight
    } else {
      at = link.slot - @members.size
      if @outbox[at].amount == 0 { @unsent.push(u32(at)) }
      @outbox[at].amount += step * link.weight
    }
  }
}

pub fn Ledger.receive(edit self, correction: Correction) {
  @members[correction.slot].imbalance += correction.amount
}

// Keeps a few letters to write on again, since freeing another thread's lists makes the heap grow.
pub fn Ledger.recycle(edit self, take letter: List<Correction>) {
  letter.clear()
  if @blank_letters.size < 16 { @blank_letters.push(letter) }
}

// Empties the outbox into one letter for each region that's owed anything.
pub fn Ledger.take_letters(edit self) -> List<Letter> {
  var letters = List<Letter>()
  for index in @unsent {
    edit owed = @outbox[index]
    if owed.amount == 0 { continue }
    to = owed.address.region
    correction = Correction { slot: owed.address.slot, amount: replace(edit owed.amount, 0) }
    match letters.find_where(letter => letter.to == to) {
      some(at) => letters[at].corrections.push(correction)
      none => {
        var corrections = @blank_letters.pop() else []
        corrections.push(correction)
        letters.push(Letter { to, corrections })
      }
    }
  }

  @unsent.clear()
  letters
}
