// One thread's share of the network, and the arithmetic that adjusts it.
//
// Raising a marker by a step takes step * weight from its imbalance for each of its measurements,
// and gives just that to the marker at the other end. These are exact sums, so they can be merged
// and delivered in any order.
import ./network { Imbalance, Network, Picometers, Tolerance, Weight }
import ./partition { Address, Partition }
import ./ranking { Ranking }

// An amount to add to the imbalance of the receiving region's marker at `slot`.
pub data Correction { slot: u32, amount: Imbalance }

// Corrections for the region `to`.
pub data Letter { to: Size, corrections: List<Correction> }

// A measurement that leads to the member, or the outbox's entry, at `index`.
type Link { index: u32, weight: Weight }

pub type Member {
  pub readonly marker: Size,
  pub readonly height: Picometers,
  pub readonly imbalance: Imbalance,
  weight: Int = 0,  // of all its measurements, including those to benchmarks
  near: List<Link> = [],
  far: List<Link> = [],
}

// What's owed to a marker of another region.
type Owed { address: Address, amount: Imbalance = 0 }

pub type Region {
  pub readonly members: List<Member>,
  outbox: List<Owed>,
  ranking: Ranking,
  tolerance: Tolerance,
}

// Returns zero for a marker that's within tolerance, and otherwise a number that grows with its
// mean misfit. The bits of positive floats are in the same order as their values.
inline fn Member.score(self, tolerance: Tolerance) -> u32 {
  size = @imbalance.abs()
  if size <= i128(tolerance) * @weight { 0 } else { (F32(size) / F32(@weight)).bits() }
}

// A full step cancels the imbalance. Overshooting by five eighths (over-relaxation) settles lines
// and meshes about three times as fast. A marker on a border doesn't overshoot, since its neighbor
// may be moving to meet it, and the two would swing ever further apart.
fn Member.step(self) -> Picometers {
  full = @imbalance / @weight
  if @far.is_empty() { full + full * 5 / 8 } else { full }
}

// Returns the partition's regions, with their markers at these heights.
pub fn divide(
  network: Network,
  partition: Partition,
  heights: [Picometers],
  tolerance: Tolerance,
) -> List<Region> {
  imbalances = network.imbalances(heights)
  List.filled_by(partition.members.size, region => {
    var members = List<Member>(), outbox_indexes = Map<Address, u32>()
    for marker in partition.members[region] {
      var member = Member { marker, height: heights[marker], imbalance: imbalances[marker] }
      for leg in network.measurements_at(marker) {
        measurement = network.measurements[leg]
        weight = measurement.weight
        member.weight += weight
        address = partition.addresses[measurement.other_end(marker)] else continue
        if address.region == region {
          member.near.push(Link { index: address.slot, weight })
        } else {
          index = outbox_indexes.get_or_insert(address, u32(outbox_indexes.size))
          member.far.push(Link { index, weight })
        }
      }

      members.push(member)
    }

    var ranking = Ranking.new(u32(members.size))
    for slot, member in members { ranking.set(u32(slot), member.score(tolerance)) }
    outbox = outbox_indexes.keys().map(address => Owed { address })
    Region { members, outbox, ranking, tolerance }
  })
}

pub fn Region.is_within_tolerance(self) -> Bool { @ranking.highest() is none }

// Adjusts the marker with the largest mean misfit. Returns false if all are within tolerance.
pub fn Region.adjust_worst(edit self) -> Bool {
  slot = @ranking.highest() else return false
  step = @members[slot].step()
  @members[slot].height += step
  @add(slot, -step * @members[slot].weight)
  for link in @members[slot].far { @outbox[link.index].amount += step * link.weight }
  for at in 0..@members[slot].near.size {
    link = @members[slot].near[at]
    @add(link.index, step * link.weight)
  }

  true
}

inline fn Region.add(edit self, slot: u32, amount: Imbalance) {
  edit member = @members[slot]
  member.imbalance += amount
  @ranking.set(slot, member.score(@tolerance))
}

pub fn Region.receive(edit self, corrections: [Correction]) {
  for correction in corrections { @add(correction.slot, correction.amount) }
}

// Empties the outbox into one letter for each region that's owed anything.
pub fn Region.take_letters(edit self) -> List<Letter> {
  var letters = List<Letter>()
  for edit owed in @outbox {
    if owed.amount == 0 { continue }
    to = owed.address.region
    correction = Correction { slot: owed.address.slot, amount: replace(edit owed.amount, 0) }
    match letters.find_where(letter => letter.to == to) {
      some(at) => letters[at].corrections.push(correction)
      none => letters.push(Letter { to, corrections: [correction] })
    }
  }

  letters
}
