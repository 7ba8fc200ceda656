// One thread's share of the network: its exact books, and the estimates that steer its work.
import ./ledger { Correction, Ledger, Letter }
import ./network { Tolerance }
import ./steering { Steering }

pub type Region { pub readonly ledger: Ledger, steering: Steering }
  claim @steering.is_ready(@ledger)

pub fn Region.new(take ledger: Ledger, tolerance: Tolerance) -> Region {
  claim result.ledger.has_mailed_the_same_as(ledger) and result.ledger.heights == ledger.heights

  steering = Steering.new(edit ledger, tolerance)
  Region { ledger, steering }
}

pub fn Region.size(self) -> Size { @ledger.members.size }

pub fn Region.is_within_tolerance(self) -> Bool { @steering.is_within_tolerance }

pub spec fn Region.may_rest(self) -> Bool { @steering.may_rest() }

// Adjusts the worst marker up to `most` times, and returns how many times it did.
pub fn Region.adjust(edit self, most: Size) -> Size { @steering.adjust(edit @ledger, most) }

pub fn Region.receive(edit self, take corrections: List<Correction>) {
  claim @ledger.received == old @ledger.received + corrections
  claim if (old @ledger).owes_nothing() { @ledger.owes_nothing() }

  for correction in corrections { @ledger.receive(correction) }
  @steering.notice(edit @ledger, corrections)
  @ledger.recycle(corrections)
}

// These are complete, since a step on the border is booked at once.
pub fn Region.take_letters(edit self) -> List<Letter> { @ledger.take_letters() }

// Returns the ledger, with every step booked.
pub fn Region.close(take self) -> Ledger {
  claim result.has_mailed_the_same_as(@ledger)
  claim every slot, member in result.members {
    member.height == @ledger.members[slot].height + @steering.unbooked_at(slot)
  }

  @steering.book_steps(edit @ledger)
  @ledger
}
