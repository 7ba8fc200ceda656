// A slow, plain model of the heights that a run should reach. It calls none of the program's code.
import ./network { Network }

// Solves the normal equations by Gauss-Jordan elimination.
pub fn best_heights(network: Network) -> List<F64> {
  size = network.markers.size
  var rows = List.filled(size, List.filled(size + 1, 0.0))
  for one in network.measurements {
    for (at, sign) in [(one.to, 1.0), (one.from, -1.0)] {
      rows[at][one.to] += sign * F64(one.weight)
      rows[at][one.from] -= sign * F64(one.weight)
      rows[at][size] += sign * F64(one.weight) * F64(one.rise)
    }
  }

  for at, marker in network.markers {
    fixed = marker.fixed_height else continue
    rows[at].fill(0.0)
    rows[at][at] = 1.0
    rows[at][size] = F64(fixed)
  }

  for at in 0..size {
    pivot = copy rows[at]
    for other in 0..size {
      if other == at { continue }
      factor = rows[other][at] / pivot[at]
      for column in 0..=size { rows[other][column] -= factor * pivot[column] }
    }
  }

  List.filled_by(size, at => rows[at][size] / rows[at][at])
}
