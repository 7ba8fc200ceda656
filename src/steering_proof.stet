// The terms of the steering's claims.
part of steering

spec fn Steering.is_sound(self, ledger: Ledger) -> Bool {
  @withholds_no_mail(ledger) and @is_ranked()
}

// This holds between any two adjustments.
pub spec fn Steering.is_ready(self, ledger: Ledger) -> Bool {
  @is_sound(ledger) and @has_found_worst() and if @is_within_tolerance { @may_rest() }
}

// Only steps that owe nothing to another region are ever left unbooked.
pub spec fn Steering.withholds_no_mail(self, ledger: Ledger) -> Bool {
  @estimates.size == ledger.members.size and every slot, estimate in @estimates {
    if estimate.site is :border { estimate.unbooked == 0.0 } else { ledger.is_inland(slot) }
  }
}

pub spec fn Steering.unbooked_at(self, slot: Int) -> Int {
  if not 0 <= slot < @estimates.size or @estimates[slot].unbooked == 0.0 { return 0 }
  exactly(@estimates[slot].unbooked)
}

pub spec fn Steering.is_booked(self) -> Bool {
  every estimate in @estimates { estimate.unbooked == 0.0 }
}

// The ranking has a marker's latest estimate, unless that's close to the tolerance or within it.
spec fn Steering.ranks(self, slot: Int) -> Bool {
  0 <= slot < min(@estimates.size, @ranking.items.size)
    and (@ranking.items[slot] == entry_of(slot, @estimates[slot].misfit)
      or (@ranking.items[slot] == 0 and not @is_surely_too_large(@estimates[slot].misfit)))
}

spec fn Steering.is_surely_too_large(self, misfit: F64) -> Bool {
  misfit.abs() > F64(@tolerance) * 1.001
}

spec fn Steering.is_ranked(self) -> Bool {
  @estimates.size <= u32.max_value()
    and @ranking.is_bounded_by(@worst)
    and every slot in 0..@estimates.size { @ranks(slot) }
}

spec fn Steering.has_found_worst(self) -> Bool {
  @worst == 0
    or (item_of(@worst) < @ranking.items.size and @ranking.items[item_of(@worst)] == @worst)
}

// The ranking is empty, or its worst estimate is too far below the tolerance to be in doubt.
pub spec fn Steering.may_rest(self) -> Bool {
  @worst == 0
    or (@estimates.get(item_of(@worst)) is some(worst)
      and worst.misfit.abs() < F64(@tolerance) / 1.001)
}

// No marker that's surely out of tolerance has a larger estimate, in the bits that are compared.
spec fn Steering.is_worst(self, slot: Int) -> Bool {
  0 <= slot < @estimates.size and every other in @estimates {
    if @is_surely_too_large(other.misfit) {
      rank_of(other.misfit) <= rank_of(@estimates[slot].misfit)
    }
  }
}
