import ./least_squares
import ./network { Network }
import ./record { datum, point_of }
import ./samples { Sketch, draw }

fn records_of(network: Network) -> List<Record> {
  var records = network.measurements.map(leg => Record {
    line: 0,
    from: point_of(leg.from),
    to: point_of(leg.to),
    rise: Int(leg.rise),
    length: 2520 / leg.weight,
  })

  for at, marker in network.markers {
    rise = marker.fixed_height else continue
    records.push(Record { line: 0, from: datum, to: point_of(u32(at)), rise, length: 0 })
  }

  records
}

test "pulls are those of least squares, and balance at every point" (sketch: Sketch) {
  network = draw(sketch)
  (records, best) = (records_of(network), least_squares.best_heights(network))
  pulls = Equations(best.size + 1, records).pulls(records.map(record => Wide(record.rise)))
  for at, leg in network.measurements {
    misfit = F64(leg.rise) - (best[leg.to] - best[leg.from])
    expect (pulls[at].high * F64(records[at].length) - misfit).abs() < 0.001
  }

  var sums = List.filled(best.size + 1, zero)
  for at, record in records {
    sums[record.to] = sums[record.to].plus(pulls[at])
    sums[record.from] = sums[record.from].minus(pulls[at])
  }

  expect sums.all(sum => sum.high.abs() < 1e-18)
}
