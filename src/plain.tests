// The method at its plainest, to compare runs with. It has one thread and only integers, and it
// recomputes every imbalance for each step.
import ./network { Network, Picometers, Tolerance }

pub fn settled_heights(network: Network, tolerance: Tolerance) -> List<Picometers> {
  weights = network.weights()
  var heights = network.carried_heights()
  loop {
    imbalances = network.imbalances(heights)
    unsettled = List
      .filled_by(heights.size, at => at)
      .filter(at => imbalances[at].abs() > tolerance * weights[at])
    worst = unsettled.max_by(at => F64(imbalances[at].abs()) / F64(weights[at])) else return heights
    full = imbalances[worst] / weights[worst]
    heights[worst] += full + full * 5 / 8
  }
}
