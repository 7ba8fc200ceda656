// One thread's share of the network, in which it keeps adjusting the worst marker.
//
// The ledger's 128-bit sums are too slow to redo after every step. So the worst marker and its step
// are chosen from floating-point estimates, and a marker's steps, which are whole picometers, are
// added up and booked together. Only the ledger is ever mailed or reported.
import ./ledger { Correction, Ledger, Letter }
import ./network { Picometers, Tolerance }
import ./pace { Pace, Surroundings }
import ./ranking { Ranking }

// Up to here, an F64 adds whole numbers exactly.
const exact_range = 1 << 52

// Rounding puts an estimate off by less than 2^-50 of the region's `travel`. So one that's above
// this part of it is right to seven digits.
const trusted_part_of_travel = 1.0 / F64(1 << 26)

// The ledger decides for an estimate that's within this factor of the tolerance.
const doubt = 1.001

type Estimate {
  misfit: F64 = 0.0,  // the imbalance over the weight
  inverse_weight: F64,
  unbooked: F64 = 0.0,  // the sum of the steps that the ledger doesn't have yet
  drift: F32 = 0.0,
  is_on_border: Bool,
}

pub type Region {
  ledger: Ledger,
  estimates: List<Estimate>,
  ranking: Ranking,
  pace: Pace,
  tolerance: Tolerance,
  travel: F64 = 0.0,   // the total size of the changes since the estimates were made afresh
  worst: u32? = none,  // none if all are within tolerance
}

pub fn Region.new(take ledger: Ledger, tolerance: Tolerance) -> Region {
  count = ledger.members.size
  estimates = List.filled_by(count, slot => Estimate {
    inverse_weight: 1.0 / F64(ledger.members[slot].weight),
    is_on_border: ledger.links_of(u32(slot)).any(link => link.slot >= count),
  })

  var region = Region {
    ledger,
    estimates,
    ranking: Ranking.new(u32(count)),
    pace: Pace.new(count),
    tolerance,
  }

  region.refresh()
  region.worst = region.find_worst()
  region
}

// Converts a float that has no fraction.
fn exactly(whole: F64) -> Picometers {
  if whole.to_int() is some(small) { return small }
  high = (whole / F64(exact_range)).trunc()
  low = whole - high * F64(exact_range)
  (some(upper), some(lower)) = (high.to_int(), low.to_int()) else panic("a step is under 2^115")
  i128(upper) * exact_range + lower
}

fn Region.book_steps(edit self) {
  for slot, edit estimate in @estimates {
    if estimate.unbooked == 0.0 { continue }
    @ledger.raise(u32(slot), exactly(replace(edit estimate.unbooked, 0.0)))
  }
}

// Rids the estimates of their rounding errors.
fn Region.refresh(edit self) {
  @book_steps()
  @travel = 0.0
  for slot, edit estimate in @estimates {
    estimate.misfit = F64(@ledger.members[slot].imbalance) * estimate.inverse_weight
    @ranking.set(u32(slot), score(estimate.misfit))
  }
}

// The bits of positive floats are in the same order as their values. This drops the sign.
inline fn score(misfit: F64) -> u32 { u32.wrap(misfit.bits() >> 31) }

fn Region.is_exactly_within_tolerance(self, slot: u32) -> Bool {
  member = @ledger.members[slot]
  var imbalance = member.imbalance - exactly(@estimates[slot].unbooked) * member.weight
  for link in @ledger.links_of(slot) {
    if @estimates.get(link.slot) is some(neighbor) {
      imbalance += exactly(neighbor.unbooked) * link.weight
    }
  }

  imbalance.abs() <= i128(@tolerance) * member.weight
}

fn Region.find_worst(edit self) -> u32? {
  tolerance = F64(@tolerance)
  loop {
    highest = @ranking.highest()
    size = highest.map(slot => @estimates[slot].misfit.abs()) else 0.0
    if max(size, tolerance) < @travel * trusted_part_of_travel {
      @refresh()
      continue
    }

    slot = try highest
    if size < tolerance / doubt { return none }
    if size > tolerance * doubt or not @is_exactly_within_tolerance(slot) { return slot }
    @ranking.set(slot, 0)
  }
}

pub fn Region.is_within_tolerance(self) -> Bool { @worst is none }

inline fn Region.choose_step(edit self, slot: u32) -> F64 {
  own = @estimates[slot]
  (misfit, direction) = (own.misfit.abs(), F64(1.0).copysign(own.misfit))
  if own.is_on_border { return direction * pace.border_step(misfit) }

  var around = Surroundings.new()
  for link in @ledger.links_of(slot) {
    around.notice(misfit, direction * @estimates[link.slot].misfit, link.reach)
  }

  direction * @pace.step(misfit, direction * F64(own.drift), 1.0 / own.inverse_weight, around)
}

// Adjusts the marker with the largest mean misfit, `most` times or until all are within tolerance.
// Returns how many adjustments it made.
pub simd fn Region.adjust(edit self, most: Size) -> Size {
  for done in 0..most {
    slot = @worst else return done
    step = @choose_step(slot)
    edit own = @estimates[slot]
    own.drift = F32(pace.drift_after(F64(own.drift), step))
    @travel += step.abs()
    if own.is_on_border or @travel >= F64(exact_range) {
      @ledger.raise(slot, exactly(step))
    } else {
      own.unbooked += step
    }

    own.misfit -= step
    @ranking.set(slot, score(own.misfit))
    for link in @ledger.links_of(slot) {
      edit neighbor = @estimates.get(link.slot) else continue
      neighbor.misfit += step * (F64(link.weight) * neighbor.inverse_weight)
      @ranking.set(link.slot, score(neighbor.misfit))
    }

    @worst = @find_worst()
  }

  most
}

pub fn Region.receive(edit self, corrections: [Correction]) {
  for correction in corrections {
    @ledger.receive(correction)
    edit estimate = @estimates[correction.slot]
    change = F64(correction.amount) * estimate.inverse_weight
    @travel += change.abs() + estimate.misfit.abs()
    estimate.misfit += change
    @ranking.set(correction.slot, score(estimate.misfit))
  }

  @worst = @find_worst()
}

// These are complete, since a step on the border is booked at once.
pub fn Region.take_letters(edit self) -> List<Letter> { @ledger.take_letters() }

// Returns the ledger, with every step booked.
pub fn Region.close(take self) -> Ledger {
  @book_steps()
  @ledger
}
