data Situation { excess: u16, drift: i32, weight: u8, neighbors: List<(i8, u8)> }

test "steps are whole, and the sum of squares stays below its start" (situations: List<Situation>) {
  var pace = Pace.new(each(1, 3)), change_of_sum = 0.0
  for _ in 0..10 {
    for one in situations {
      misfit = 1.0 + (F64(one.excess) + 1.0) / 16.0
      weight = 1.0 + F64(one.weight)
      var around = Surroundings.new()
      for (pull, share) in one.neighbors {
        around.notice(misfit, misfit * F64(pull) / 128.0, reach_for(F64(share) / 255.0))
      }

      step = pace.step(misfit, F64(one.drift), weight, around)
      change_of_sum += weight * ((misfit - step).powi(2) - misfit.powi(2))
      expect step >= 1.0 and step == step.trunc()
      expect change_of_sum < 0.0
    }
  }
}
