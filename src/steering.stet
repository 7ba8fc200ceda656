// Picks a region's worst markers and their steps. Nearly all of a run's time is spent here.
//
// The ledger's 128-bit sums are too slow to redo after every step. So this works on floating-point
// estimates, and adds up each marker's steps, which are whole picometers, to book them together.
// Only the ledger is ever mailed or reported.
part steering_proof

import ./ledger { Correction, Ledger, Link, row_size }
import ./network { Picometers, Tolerance }
import ./pace { Pace, Surroundings, drift_after }
import ./ranking { Entry, Ranking, entry_of, item_of, rank_of }

// Up to here, an F64 adds whole numbers exactly.
const exact_range = 1 << 52

// Rounding puts an estimate off by less than 2^-50 of the `travel`. So one that's above this part
// of it is right to seven digits.
const trusted_part_of_travel = 1.0 / F64(1 << 26)

// The ledger decides for an estimate that's within this factor of the tolerance.
const doubt = 1.001

// Most markers have their own code, with its loops unrolled for two links or for a whole row.
type Site = line | mesh | hub | border

type Estimate {
  misfit: F64 = 0.0,  // the imbalance over the weight
  inverse_weight: F64,
  unbooked: F64 = 0.0,  // the sum of the steps that the ledger doesn't have yet
  drift: F32 = 0.0,
  site: Site,
}

pub type Steering {
  estimates: List<Estimate>,
  ranking: Ranking,
  pace: Pace,
  tolerance: Tolerance,
  travel: F64 = 0.0,  // the total size of the changes since the estimates were made afresh
  worst: Entry = 0,   // no entry in the ranking is higher
  pub readonly is_within_tolerance: Bool = false,
}

fn site_of(ledger: Ledger, slot: u32) -> Site {
  claim (result is not :border) == ledger.is_inland(slot)

  links = ledger.links_of(slot)
  if links.any(link => link.slot >= ledger.members.size) { return :border }
  if links.size > row_size { :hub } else if links[2].weight > 0 { :mesh } else { :line }
}

pub fn Steering.new(edit ledger: Ledger, tolerance: Tolerance) -> Steering {
  claim result.is_ready(ledger) and ledger.heights == old ledger.heights
  claim if (old ledger).owes_nothing() { ledger.owes_nothing() }

  count = ledger.members.size
  estimates = List.filled_by(count, slot => Estimate {
    inverse_weight: 1.0 / F64(ledger.members[slot].weight),
    site: site_of(ledger, u32(slot)),
  })

  var steering = Steering {
    estimates,
    ranking: Ranking.new(u32(count)),
    pace: Pace.new(count, tolerance),
    tolerance,
  }

  steering.refresh(edit ledger)
  steering.find_worst(edit ledger)
  for estimate in steering.estimates { steering.pace.watch(estimate.misfit.abs()) }
  steering
}

// Converts a float that has no fraction.
fn exactly(whole: F64) -> Picometers {
  if whole.to_int() is some(small) { return small }
  high = (whole / F64(exact_range)).trunc()
  low = whole - high * F64(exact_range)
  (some(upper), some(lower)) = (high.to_int(), low.to_int()) else panic("a step is under 2^115")
  i128(upper) * exact_range + lower
}

pub fn Steering.book_steps(edit self, edit ledger: Ledger) {
  proved require @is_sound(ledger)
  claim @is_sound(ledger)
  claim if (old self).is_booked() { ledger.heights == old ledger.heights }
  claim if (old ledger).owes_nothing() { ledger.owes_nothing() }
  claim @is_booked()
  claim every slot, member in ledger.members {
    member.height == (old ledger).members[slot].height + (old self).unbooked_at(slot)
  }

  for slot, edit estimate in @estimates {
    invariant every at in slot..ledger.members.size {
      ledger.members[at].height == (old ledger).members[at].height
    }

    if estimate.unbooked == 0.0 { continue }
    ledger.raise(u32(slot), exactly(replace(edit estimate.unbooked, 0.0)))
  }
}

// Rids the estimates of their rounding errors.
fn Steering.refresh(edit self, edit ledger: Ledger) {
  proved require @is_sound(ledger)
  claim @is_sound(ledger)
  claim if (old self).is_booked() { @is_booked() and ledger.heights == old ledger.heights }
  claim if (old ledger).owes_nothing() { ledger.owes_nothing() }

  @book_steps(edit ledger)
  @travel = 0.0
  for slot, member in ledger.members {
    edit estimate = @estimates[slot]
    estimate.misfit = F64(member.imbalance) * estimate.inverse_weight
    @worst = max(@worst, @ranking.set(u32(slot), estimate.misfit))
  }
}

fn Steering.is_exactly_within_tolerance(self, ledger: Ledger, slot: u32) -> Bool {
  member = ledger.members[slot]
  var imbalance = member.imbalance - exactly(@estimates[slot].unbooked) * member.weight
  for link in ledger.links_of(slot) {
    if @estimates.get(link.slot) is some(neighbor) {
      imbalance += exactly(neighbor.unbooked) * link.weight
    }
  }

  imbalance.abs() <= i128(@tolerance) * member.weight
}

// Makes `worst` the entry of the marker to adjust next, or finds that all are within tolerance.
fn Steering.find_worst(edit self, edit ledger: Ledger) {
  proved require @is_sound(ledger)
  claim @is_ready(ledger)
  claim if (old self).is_booked() { @is_booked() and ledger.heights == old ledger.heights }
  claim if (old ledger).owes_nothing() { ledger.owes_nothing() }

  tolerance = F64(@tolerance)
  loop {
    @worst = @ranking.highest(@worst)
    slot = item_of(@worst)
    size = if @worst == 0 { 0.0 } else { @estimates[slot].misfit.abs() }
    if max(size, tolerance) < @travel * trusted_part_of_travel {
      @refresh(edit ledger)
      continue
    }

    @is_within_tolerance = size < tolerance / doubt
    if @is_within_tolerance or size > tolerance * doubt { return }
    if not @is_exactly_within_tolerance(ledger, slot) { return }
    @ranking.withdraw(slot)
  }
}

// Takes account of corrections that the ledger has just received.
pub fn Steering.notice(edit self, edit ledger: Ledger, corrections: [Correction]) {
  proved require @is_ready(ledger)
  claim @is_ready(ledger)
  claim if (old ledger).owes_nothing() { ledger.owes_nothing() }

  for correction in corrections {
    edit estimate = @estimates[correction.slot]
    change = F64(correction.amount) * estimate.inverse_weight
    @travel += change.abs() + estimate.misfit.abs()
    estimate.misfit += change
    @pace.watch(estimate.misfit.abs())
    @worst = max(@worst, @ranking.set(correction.slot, estimate.misfit))
  }

  @find_worst(edit ledger)
}

// Adjusts the marker with the largest mean misfit, `most` times or until all are within tolerance.
// Returns how many adjustments it made.
pub fn Steering.adjust(edit self, edit ledger: Ledger, most: Size) -> Size {
  proved require @is_ready(ledger)
  claim @is_ready(ledger)
  claim result == most or (result < most and @is_within_tolerance)
  claim if most == 0 or old @is_within_tolerance {
    result == 0 and identical(self, old self) and identical(ledger, old ledger)
  }

  var done: Size = 0
  while done < most and not @is_within_tolerance {
    done += @adjust_while_sure(edit ledger, most - done)
    @find_worst(edit ledger)
  }

  done
}

// Makes at least one adjustment, and stops early if the next one has to be left to `find_worst`.
simd fn Steering.adjust_while_sure(edit self, edit ledger: Ledger, most: Size) -> Size {
  proved require @is_ready(ledger), not @is_within_tolerance
  claim @is_sound(ledger)
  claim result <= most

  surely_too_large = F64(@tolerance) * doubt
  for done in 1..=most {
    invariant @is_ready(ledger)

    slot = item_of(@worst)
    site = @estimates[slot].site
    step = match site {
      :line => @move(slot, ledger.rows[slot][..2], false)
      :mesh => {
        // One is likely to be next.
        for link in ledger.rows[slot] { ledger.rows.prefetch(link.slot) }
        @move(slot, ledger.rows[slot], false)
      }
      else => @move(slot, ledger.links_of(slot), site is :border)
    }

    if site is :border or @travel >= F64(exact_range) {
      ledger.raise(slot, exactly(step))
      return done
    }

    @estimates[slot].unbooked += step
    while not @ranking.holds(@worst) and @worst != 0 {
      @worst = @ranking.search_from(item_of(@worst))
    }

    size = @estimates[item_of(@worst)].misfit.abs()
    if size <= surely_too_large or size < @travel * trusted_part_of_travel { return done }
  }

  most
}

inline fn Steering.choose_step(edit self, slot: u32, links: [Link], is_on_border: Bool) -> F64 {
  own = @estimates[slot]
  (misfit, direction) = (own.misfit.abs(), if own.misfit < 0.0 { -1.0 } else { 1.0 })

  var around = Surroundings.new()
  for link in links {
    if is_on_border and link.slot >= @estimates.size {
      around.notice_foreign(F64(link.weight) * own.inverse_weight)
    } else {
      around.notice(misfit, direction * @estimates[link.slot].misfit, link.reach)
    }
  }

  direction * @pace.step(misfit, direction * F64(own.drift), 1.0 / own.inverse_weight, around)
}

// Moves one marker in the estimates, and returns its step.
inline fn Steering.move(edit self, slot: u32, links: [Link], is_on_border: Bool) -> F64 {
  proved require @is_ranked(), @is_worst(slot)
  claim @is_ranked()

  // The worst of the markers that won't change is found first, so that the processor can do that
  // while it works out the step.
  @ranking.withdraw(slot)
  for link in links {
    invariant every at in 0..@estimates.size {
      @ranks(at) or at == slot or links.any(one => one.slot == at)
    }

    if is_on_border and link.slot >= @estimates.size { continue }
    @ranking.withdraw(link.slot)
  }

  unchanged = @ranking.search_from(slot)
  step = @choose_step(slot, links, is_on_border)

  edit own = @estimates[slot]
  own.misfit -= step
  own.drift = F32(drift_after(F64(own.drift), step))
  var changed = @ranking.set(slot, own.misfit)
  for done, link in links {
    invariant every at in 0..@estimates.size {
      @ranks(at) or any next in done..links.size { links[next].slot == at }
    }

    if is_on_border and link.slot >= @estimates.size { continue }
    edit neighbor = @estimates[link.slot]
    neighbor.misfit = step.mul_add(F64(link.weight) * neighbor.inverse_weight, neighbor.misfit)
    changed = max(changed, @ranking.set(link.slot, neighbor.misfit))
  }

  @worst = max(changed, unchanged)
  @travel += step.abs()
  step
}
