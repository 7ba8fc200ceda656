// The exact heights and imbalances of one thread's markers, and what it owes to other threads.
//
// Raising a marker by a step takes step * weight from its imbalance for each of its measurements,
// and gives just that to the marker at the other end. These are exact sums, so they can be merged
// and delivered in any order.
part ledger_opening, ledger_proof

import ./imbalance_laws { raising_shifts_imbalance }
import ./network {
  Imbalance, Measurement, Network, Picometers, imbalance_at, naming, weight_at, weight_between,
}
import ./pace
import ./partition { Address, Partition }

// An amount to add to the imbalance of the receiving region's marker at `slot`.
pub data Correction { slot: u32, amount: Imbalance }

// Corrections for the region `to`.
pub data Letter { to: Size, corrections: List<Correction> }

// Stands for all of a member's measurements to the marker at `slot`. The slots after the members'
// are those of the outbox. `reach` is for choosing steps, and fills what would be padding.
pub data Link { slot: u32, reach: F32 = 0.0, weight: Int }

// Few markers have more neighbors than this.
pub const row_size = 4

pub data Member {
  height: Picometers,
  imbalance: Imbalance = 0,
  weight: Int = 0,  // of all its measurements, including those to benchmarks
  marker: u32,
}

// What's owed to a marker of another region.
type Owed { address: Address, amount: Imbalance = 0 }

// What a ledger was opened for.
pub spec data Charter {
  measurements: List<Measurement>,
  partition: Partition,
  start: List<Picometers>,
  region: Int,
}

pub type Ledger {
  pub readonly members: List<Member>,
  // Each member's links, if they fit, filled up with weightless ones that lead to itself.
  pub readonly rows: List<[Link; row_size]>,
  long_rows: Map<u32, List<Link>>,  // the links of the other members, by slot
  outbox: List<Owed>,
  unsent: List<u32> = [],  // has the index of each entry of the outbox that isn't zero
  blank_letters: List<List<Correction>> = [],
  pub readonly charter: ProofOnly<Charter>,
  // Every marker's height, as it would be if no other region had moved any.
  pub readonly heights: ProofOnly<List<Picometers>>,
  pub readonly sent: ProofOnly<List<Letter>> = proof_only([]),
  pub readonly received: ProofOnly<List<Correction>> = proof_only([]),
  foreign_slots: ProofOnly<Map<Address, u32>>,  // the slot of each address in the outbox
}
  claim every marker in 0..@charter.partition.addresses.size { @accounts_for(marker) }
  claim are_members(@members, @charter, @heights)
  claim only_members_moved(@charter, @heights)
  claim @rows.size == @members.size
  claim are_wired(@rows, @long_rows, @charter, @foreign_slots)
  claim is_outbox(@outbox, @members.size, @charter.region, @foreign_slots)
  claim lists_all_owed(@unsent, @outbox)
  claim are_blank(@blank_letters)

// A member's imbalance is what the measurements give, plus what it has received. What the steps
// have done to another region's marker has been sent to it, or else is in the outbox.
spec fn Ledger.accounts_for(self, marker: Int) -> Bool {
  Charter { measurements, partition, start, region } = @charter
  if not 0 <= marker < partition.addresses.size { return true }
  at = partition.addresses[marker] else return true
  held = held_in(@members, @outbox, slot_for(at, region, @foreign_slots))
  kept_elsewhere = if at.region == region { 0 } else { imbalance_at(measurements, start, marker) }
  held + @net_sent(at) + kept_elsewhere == imbalance_at(measurements, @heights, marker)
}

pub spec fn total_for(corrections: [Correction], slot: Int) -> Int {
  corrections.sum(one => if one.slot == slot { one.amount } else { 0 })
}

pub spec fn mailed_to(letters: [Letter], at: Address) -> Int {
  letters.sum(one => if one.to == at.region { total_for(one.corrections, at.slot) } else { 0 })
}

// Returns what this ledger has put in the mail for an address, less what it has taken out.
pub spec fn Ledger.net_sent(self, at: Address) -> Int {
  mailed_to(@sent, at)
    - if at.region == @charter.region { total_for(@received, at.slot) } else { 0 }
}

pub spec fn Ledger.owes_nothing(self) -> Bool {
  every owed in @outbox { owed.amount == 0 }
}

pub spec fn Ledger.has_mailed_the_same_as(self, earlier: Ledger) -> Bool {
  @charter == earlier.charter
    and @sent == earlier.sent
    and @received == earlier.received
    and if earlier.owes_nothing() { @owes_nothing() }
}

// Says that none of a member's neighbors is in another region.
pub spec fn Ledger.is_inland(self, slot: Int) -> Bool {
  every link in links_at(@rows, @long_rows, slot) { link.slot < @rows.size }
}

pub fn Ledger.into_members(take self) -> List<Member> { @members }

pub inline fn Ledger.links_of(self, slot: u32) -> [Link] { links_in(@rows, @long_rows, slot) }

inline fn links_in(rows: [[Link; row_size]], long_rows: Map<u32, List<Link>>, slot: u32) -> [Link] {
  if rows[slot][0].weight == 0 and long_rows.get(slot) is some(links) { return links }
  rows[slot]
}

pub fn Ledger.raise(edit self, slot: u32, step: Picometers) {
  claim every at, member in @members {
    member.height == (old @members)[at].height + if at == slot { step } else { 0 }
  }

  claim if (old self).owes_nothing() and @is_inland(slot) { @owes_nothing() }

  edit member = @members[slot]
  member.height += step
  member.imbalance -= step * member.weight
  spec (raised, height) = (member.marker, member.height)
  @heights = proof_only(@heights.with_item_at(raised, height))
  share_out(step, links_in(@rows, @long_rows, slot), edit @members, edit @outbox, edit @unsent)
  prove is_wired(links_at(@rows, @long_rows, slot), raised, @charter, @foreign_slots)
  prove stand_for(
    links_at(@rows, @long_rows, slot),
    raised,
    @charter.measurements,
    @charter.partition,
    @charter.region,
    @foreign_slots,
  )
  prove every marker in 0..@charter.partition.addresses.size { @accounts_for(marker) } by {
    prove (old self).accounts_for(marker)
    raising_shifts_imbalance(@charter.measurements, old @heights, raised, height, marker)
  }
}

// Gives each of a member's neighbors its share of a step.
inline fn share_out(
  step: Picometers,
  links: [Link],
  edit members: [Member],
  edit outbox: [Owed],
  edit unsent: List<u32>,
) {
  proved require lists_all_owed(unsent, outbox)
  claim lists_all_owed(unsent, outbox)
  claim differ_in_amounts(members, outbox, old members, old outbox)
  claim every slot: Int {
    held_in(members, outbox, slot)
      == held_in(old members, old outbox, slot) + step * weight_to(links, slot)
  }

  claim if every link in links { link.slot < members.size } { outbox == old outbox }

  for link in links {
    if link.slot < members.size {
      members[link.slot].imbalance += step * link.weight
    } else {
      at = link.slot - members.size
      if outbox[at].amount == 0 { unsent.push(u32(at)) }
      outbox[at].amount += step * link.weight
    }
  }
}

pub fn Ledger.receive(edit self, correction: Correction) {
  claim @received == old @received + [correction]

  @members[correction.slot].imbalance += correction.amount
  @received = proof_only(@received + [correction])
}

// Keeps a few letters to write on again, since freeing another thread's lists makes the heap grow.
pub fn Ledger.recycle(edit self, take letter: List<Correction>) {
  letter.clear()
  if @blank_letters.size < 16 { @blank_letters.push(letter) }
}

// Empties the outbox into one letter for each region that's owed anything.
pub fn Ledger.take_letters(edit self) -> List<Letter> {
  claim @owes_nothing() and @sent == old @sent + result
  claim are_merged(result)
  claim if (old self).owes_nothing() { result.is_empty() }

  letters = write_letters(edit @outbox, @unsent, edit @blank_letters)
  @unsent.clear()
  @sent = proof_only(@sent + letters)

  letters
}

// No region gets two letters, and no letter has two corrections for a marker.
pub spec fn are_merged(letters: [Letter]) -> Bool {
  every at, letter in letters {
    (every other in 0..at { letters[other].to != letter.to })
      and every index, one in letter.corrections {
        every other in 0..index { letter.corrections[other].slot != one.slot }
      }
  }
}

fn write_letters(
  edit outbox: [Owed],
  unsent: [u32],
  edit blanks: List<List<Correction>>,
) -> List<Letter> {
  proved require lists_all_owed(unsent, outbox), are_blank(blanks), has_no_repeats(outbox)
  claim are_blank(blanks) and are_merged(result)
  claim every owed in outbox { owed.amount == 0 }
  claim are_paid_from(result, old outbox, outbox)
  claim if every owed in old outbox { owed.amount == 0 } { result.is_empty() }

  var letters = List<Letter>()
  for done, index in unsent {
    invariant are_blank(blanks) and are_merged(letters)
    invariant every listed in unsent[..done] { listed < outbox.size and outbox[listed].amount == 0 }
    invariant are_paid_from(letters, old outbox, outbox)
    invariant every owed in outbox { owed.amount == 0 or count_to(letters, owed.address) == 0 }

    edit owed = outbox[index]
    if owed.amount == 0 { continue }
    add_correction(edit letters, owed.address, replace(edit owed.amount, 0), edit blanks)
  }

  letters
}

inline fn add_correction(
  edit letters: List<Letter>,
  to: Address,
  amount: Imbalance,
  edit blanks: List<List<Correction>>,
) {
  proved require are_blank(blanks), are_merged(letters), count_to(letters, to) == 0
  claim are_blank(blanks) and are_merged(letters)
  claim every at: Address {
    mailed_to(letters, at) == mailed_to(old letters, at) + if at == to { amount } else { 0 }
  }

  claim every at: Address {
    at == to or count_to(letters, at) == count_to(old letters, at)
  }

  correction = Correction { slot: to.slot, amount }
  match letters.find_where(letter => letter.to == to.region) {
    some(at) => letters[at].corrections.push(correction)
    none => {
      var corrections = blanks.pop() else []
      corrections.push(correction)
      letters.push(Letter { to: to.region, corrections })
    }
  }
}
