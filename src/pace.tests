data Situation { excess: u16, drift: i32, weight: u8, neighbors: List<(i8, u8)> }

test "steps are whole, and the sum of squares stays below its start" (situations: List<Situation>) {
  var pace = Pace.new(each(1, 3), 1), change_of_sum = 0.0
  for _ in 0..10 {
    for one in situations {
      misfit = 1.0 + (F64(one.excess) + 1.0) / 16.0
      weight = 1.0 + F64(one.weight)
      var around = Surroundings.new()
      for (pull, share) in one.neighbors {
        around.notice(misfit, misfit * F64(pull) / 128.0, reach_for(F64(share) / 255.0))
      }

      step = pace.step(misfit, F64(one.drift), weight, around)
      change_of_sum += weight * ((misfit - step).powi(2) - misfit.powi(2))
      expect step >= 1.0 and step == step.trunc()
      expect change_of_sum < 0.0
    }
  }
}

// Returns the step for a marker of a line that's pulled the way it's going, with credit to spare.
fn Pace.eager_step(edit self, foreign_part: F64) -> F64 {
  var around = Surroundings.new()
  around.notice(1000.0, 500.0, reach_for(0.5))
  around.notice_foreign(foreign_part)
  @credit = 1e12
  @step(1000.0, 1000.0, 1.0, around)
}

test "an alarming misfit makes steps plain until the run is four times as old" {
  (foreign_part, plain) = each((0.0, 1625.0), (0.5, 1000.0))
  var pace = Pace.new(1, 1)
  pace.watch(1000.0)
  for sweep in 0..10 {
    expect (pace.eager_step(foreign_part) == plain) == (sweep <= 4)
  }

  pace.watch(8000.0)
  expect pace.eager_step(foreign_part) > 2000.0
  pace.watch(8001.0)
  for sweep in 11..50 {
    expect (pace.eager_step(foreign_part) == plain) == (sweep <= 44)
  }
}
