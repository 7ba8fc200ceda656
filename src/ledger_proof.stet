// The terms of a ledger's claims, and the lemmas about them.
part of ledger

// Returns the slot that stands for an address, or -1 if none does.
spec fn slot_for(at: Address, region: Int, foreign_slots: Map<Address, u32>) -> Int {
  if at.region == region { return at.slot }
  if foreign_slots.get(at) is some(slot) { slot } else { -1 }
}

spec fn held_in(members: [Member], outbox: [Owed], slot: Int) -> Int {
  if 0 <= slot < members.size { return members[slot].imbalance }
  if 0 <= slot - members.size < outbox.size { outbox[slot - members.size].amount } else { 0 }
}

spec fn Charter.markers(self) -> [u32] {
  if 0 <= @region < @partition.members.size { @partition.members[@region] } else { [] }
}

spec fn is_member(member: Member, marker: Int, all: [Measurement], heights: [Picometers]) -> Bool {
  member.marker == marker
    and marker < heights.size
    and member.height == heights[marker]
    and member.weight == weight_at(all, marker)
}

spec fn is_opened(member: Member, marker: Int, all: [Measurement], heights: [Picometers]) -> Bool {
  is_member(member, marker, all, heights) and member.imbalance == imbalance_at(all, heights, marker)
}

spec fn are_members(members: [Member], charter: Charter, heights: [Picometers]) -> Bool {
  members.size == charter.markers().size and every slot, member in members {
    is_member(member, charter.markers()[slot], charter.measurements, heights)
  }
}

spec fn only_members_moved(charter: Charter, heights: [Picometers]) -> Bool {
  heights.size == charter.start.size and every marker, height in heights {
    height == charter.start[marker]
      or (marker < charter.partition.addresses.size
        and charter.partition.addresses[marker] is some(at)
        and at.region == charter.region)
  }
}

// The addresses of other regions have the slots from `first` on, in order.
spec fn are_numbered(foreign_slots: Map<Address, u32>, first: Int, region: Int) -> Bool {
  every index, entry in foreign_slots.entry_list() {
    entry.value == first + index and entry.key.region != region
  }
}

spec fn extends(later: Map<Address, u32>, earlier: Map<Address, u32>) -> Bool {
  earlier.entry_list().is_prefix_of(later.entry_list())
}

spec fn is_outbox(
  outbox: [Owed],
  first: Int,
  region: Int,
  foreign_slots: Map<Address, u32>,
) -> Bool {
  are_numbered(foreign_slots, first, region)
    and outbox.size == foreign_slots.size
    and every index, owed in outbox { owed.address == foreign_slots.entry_list()[index].key }
}

spec fn has_no_repeats(outbox: [Owed]) -> Bool {
  every index, owed in outbox {
    every other in 0..index { outbox[other].address != owed.address }
  }
}

spec fn lists_all_owed(unsent: [u32], outbox: [Owed]) -> Bool {
  every index, owed in outbox {
    owed.amount == 0 or any listed in unsent { listed == index }
  }
}

spec fn are_blank(letters: [List<Correction>]) -> Bool {
  every letter in letters { letter.size == 0 }
}

spec fn count_to(letters: [Letter], at: Address) -> Int {
  letters.count(
    letter => letter.to == at.region and letter.corrections.count(one => one.slot == at.slot) > 0
  )
}

spec fn are_paid_from(letters: [Letter], was: [Owed], now: [Owed]) -> Bool {
  now.size == was.size
    and (every index, owed in now {
      owed.address == was[index].address
        and owed.amount + mailed_to(letters, owed.address) == was[index].amount
    })
    and every at: Address {
      mailed_to(letters, at) == 0 or any owed in was { owed.address == at }
    }
}

spec fn differ_in_amounts(
  members: [Member],
  outbox: [Owed],
  old_members: [Member],
  old_outbox: [Owed],
) -> Bool {
  members.size == old_members.size
    and outbox.size == old_outbox.size
    and (every at, member in members {
      member == Member { ..old_members[at], imbalance: member.imbalance }
    })
    and every at, owed in outbox { owed.address == old_outbox[at].address }
}

spec fn links_at(rows: [[Link; row_size]], long_rows: Map<u32, List<Link>>, slot: Int) -> [Link] {
  if not 0 <= slot < rows.size or slot > u32.max_value() { return [] }
  if rows[slot][0].weight == 0 and long_rows.get(u32(slot)) is some(links) {
    links
  } else {
    rows[slot]
  }
}

spec fn weight_to(links: [Link], slot: Int) -> Int {
  links.sum(link => if link.slot == slot { link.weight } else { 0 })
}

spec fn weigh_the_same(links: [Link], others: [Link]) -> Bool {
  every slot: Int { weight_to(links, slot) == weight_to(others, slot) }
}

// They give each slot the same weight, and `links` lead nowhere new.
spec fn are_alike(links: [Link], others: [Link]) -> Bool {
  weigh_the_same(links, others) and every link in links {
    any other in others { other.slot == link.slot }
  }
}

// The links give each free marker the weight of the measurements between it and `marker`.
spec fn stand_for(
  links: [Link],
  marker: Int,
  all: [Measurement],
  partition: Partition,
  region: Int,
  foreign_slots: Map<Address, u32>,
) -> Bool {
  every other, address in partition.addresses {
    if address is some(at) {
      weight_to(links, slot_for(at, region, foreign_slots)) == weight_between(all, marker, other)
    }
  }
}

spec fn is_wired(
  links: [Link],
  marker: Int,
  charter: Charter,
  foreign_slots: Map<Address, u32>,
) -> Bool {
  opaque
  stand_for(links, marker, charter.measurements, charter.partition, charter.region, foreign_slots)
    and every link in links { link.slot < charter.markers().size + foreign_slots.size }
}

spec fn are_wired(
  rows: [[Link; row_size]],
  long_rows: Map<u32, List<Link>>,
  charter: Charter,
  foreign_slots: Map<Address, u32>,
) -> Bool {
  opaque
  every slot, marker in charter.markers() {
    is_wired(links_at(rows, long_rows, slot), marker, charter, foreign_slots)
  }
}

proof fn stays_wired(
  links: [Link],
  marker: Int,
  charter: Charter,
  earlier: Map<Address, u32>,
  later: Map<Address, u32>,
) {
  require is_wired(links, marker, charter, earlier)
  require extends(later, earlier), are_numbered(later, charter.markers().size, charter.region)
  claim is_wired(links, marker, charter, later)

  prove every slot: Int {
    0 <= slot < charter.markers().size + earlier.size or weight_to(links, slot) == 0
  }
}
