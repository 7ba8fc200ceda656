// Decides how far to move the worst marker. It can make a run slow, but it can't make it wrong.
//
// A step that just cancels a marker's misfit lets errors only diffuse, in about n^2 adjustments for
// each of n markers in a line. Here a marker that's pulled the way it has lately been going moves
// as far as it can while leaving a neighbor worse off than itself. That neighbor is then adjusted
// next, so the step travels on as a wave. A marker that's pulled back gives only a little.
//
// Such a step can raise the sum of squared misfits, which least squares has to lower. So it's paid
// for from a credit that holds only part of what earlier steps gained, and the sum has to fall.
//
// The constants were searched for on lines, ladders and meshes.

const plain_overshoot = 1.625  // the best fixed factor, which is used when there's no credit
const final_overshoot = 1.3
const handover = 0.998   // a marker's misfit after its longest step, over its worst neighbor's
const drift_rate = 0.28  // how much of a marker's drift its latest step makes up

// What a step has to allow for, of the marker's neighbors. Every length in this module is measured
// in the direction that the marker is pulled in, so its own misfit is positive.
pub type Surroundings {
  longest_step: F64 = 0.0,
  most_opposed: F64 = 0.0,
  foreign_part: F64 = 0.0,  // how much of the marker's weight ties it to other threads' markers
}

pub type Pace {
  level: F64 = F64.infinity(),  // about the least that the worst misfit has lately been
  level_rise: F64,
  final_level: F64,  // below this, little is left but the waves themselves, so they're damped
  credit: F64 = 0.0,
  credit_kept: F64,
  sweeps: F64 = 0.0,  // the adjustments so far, for each marker
  sweeps_per_step: F64,
  plain_until: F64 = 4.0,  // in sweeps
  alarming_misfit: F64 = 0.0,
  next_review: F64 = 256.0,  // in sweeps
  reviewed_level: F64 = F64.infinity(),
}

// These take one instruction, where `max` and `min` first test for a NaN.
inline fn larger(a: F64, b: F64) -> F64 {
  if a > b { a } else { b }
}

inline fn smaller(a: F64, b: F64) -> F64 {
  if a < b { a } else { b }
}

// Returns what `notice` needs to know of a neighbor whose misfit grows by `share` of each step.
pub fn reach_for(share: F64) -> F32 { F32(1.0 / (1.0 - handover * share)) }

pub fn Surroundings.new() -> Surroundings { Surroundings {} }

pub inline fn Surroundings.notice(edit self, misfit: F64, neighbor_misfit: F64, reach: F32) {
  @longest_step =
    larger(@longest_step, neighbor_misfit.mul_add(handover * F64(reach), misfit * F64(reach)))
  @most_opposed = smaller(@most_opposed, neighbor_misfit)
}

pub inline fn Surroundings.notice_foreign(edit self, part: F64) { @foreign_part += part }

pub fn Pace.new(marker_count: Size, tolerance: Int) -> Pace {
  sweeps_per_step = 1.0 / F64(max(marker_count, 1))
  Pace {
    level_rise: 1.0 + 0.27 * sweeps_per_step,
    credit_kept: 1.0 - 0.22 * sweeps_per_step,
    sweeps_per_step,
    final_level: 3.5 * F64(tolerance),
  }
}

// The credit can't see all that late mail does, so waves between threads could build up, or never
// die down. If a misfit is far beyond any that the region has had, or the level doesn't halve while
// the run's age doubles, steps are plain for a spell. The spells grow until one is long enough.
pub fn Pace.watch(edit self, misfit: F64) {
  if misfit > @alarming_misfit {
    @alarming_misfit = 8.0 * misfit
    @plain_until = max(@plain_until, 4.0 * @sweeps)
  }

  if @sweeps >= @next_review {
    if @level > @reviewed_level / 2.0 { @plain_until = max(@plain_until, 1.25 * @sweeps) }
    @next_review = 2.0 * @sweeps
    @reviewed_level = min(@reviewed_level, @level)
  }
}

// A marker on a border doesn't overshoot unless it can pay, since its neighbor may be moving to
// meet it, and the two would swing ever further apart.
inline fn Surroundings.plain_step(self, misfit: F64, overshoot: F64) -> F64 {
  larger(if @foreign_part > 0.0 { misfit } else { overshoot * misfit }, 1.0).trunc()
}

// Returns a marker's drift, which is the mean of its recent steps, after one more.
pub inline fn drift_after(drift: F64, step: F64) -> F64 { drift + drift_rate * (step - drift) }

// Returns how much a step lowers the weighted sum of squared misfits, even if each foreign neighbor
// takes the opposite step at the same moment.
inline fn Surroundings.gain(self, step: F64, misfit: F64, weight: F64) -> F64 {
  weight * step * (2.0 * misfit - step * (1.0 + @foreign_part))
}

// Returns a whole number of picometers, for a marker whose misfit is more than one.
pub inline fn Pace.step(
  edit self,
  misfit: F64,
  drift: F64,
  weight: F64,
  around: Surroundings,
) -> F64 {
  @level = smaller(@level * @level_rise, misfit)
  wanted = 0.4 * misfit + 2.6 * (drift + @level)
  longest = larger(around.longest_step, misfit + 0.92 * @level)
  shortest = larger(around.most_opposed.mul_add(0.46, 0.72 * misfit), 1.0)
  var step = larger(smaller(wanted, longest), shortest).trunc()
  if @level < @final_level and @sweeps > @plain_until {
    step = around.plain_step(misfit, final_overshoot)
  } else if @sweeps <= @plain_until or @credit + around.gain(step, misfit, weight) <= 0.0 {
    step = around.plain_step(misfit, plain_overshoot)
  }

  // The longer a run takes, the less of each gain is written off.
  @sweeps += @sweeps_per_step
  gained = around.gain(step, misfit, weight)
  @credit = @credit * @credit_kept + smaller(gained, gained * (@sweeps / (@sweeps + 3.0)))
  step
}
