import ./least_squares
import ./samples { Sketch, draw, records_of }

test "pulls are those of least squares, and balance at every point" (sketch: Sketch) {
  network = draw(sketch)
  records = records_of(network, weight => 2520 / weight)  // Each weight of a sketch divides this.
  best = least_squares.best_heights(network)
  pulls = Equations(best.size + 1, records).pulls(records.map(record => Wide(record.rise)))
  for at, leg in network.measurements {
    misfit = F64(leg.rise) - (best[leg.to] - best[leg.from])
    expect (pulls[at].high * F64(records[at].length) - misfit).abs() < 0.001
  }

  var sums = List.filled(best.size + 1, zero)
  for at, record in records {
    sums[record.to] = sums[record.to].plus(pulls[at])
    sums[record.from] = sums[record.from].minus(pulls[at])
  }

  expect sums.all(sum => sum.high.abs() < 1e-18)
}
