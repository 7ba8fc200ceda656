import ./samples { District, lay_out }

fn neighbors_of(count: Size, legs: [(Int, Int)]) -> List<List<u32>> {
  var neighbors = List.filled(count, List<u32>())
  for (from, to) in legs {
    neighbors[from].push_unique(u32(to))
    neighbors[to].push_unique(u32(from))
  }

  neighbors
}

// Eliminates the points pair by pair, and returns how many neighbors each had when it went.
fn degrees_in_order(neighbors: [List<u32>]) -> List<Size> {
  var left = neighbors.map(own => Set.of(own)), degrees = List<Size>()
  for point in elimination_order(neighbors) {
    own = replace(edit left[point], Set())
    degrees.push(own.size)
    for neighbor in own {
      left[neighbor].add_all(own)
      left[neighbor].swap_remove(neighbor)
      left[neighbor].swap_remove(point)
    }
  }

  degrees
}

test "each point is in the order once" (district: District) {
  network = lay_out(district)
  legs = network.measurements.map(one => (Int(one.from), Int(one.to)))
  expect elimination_order(neighbors_of(network.markers.size, legs)).sorted()
    == List.filled_by(network.markers.size, at => u32(at))
}

test "a tree is taken from its leaves, even around a hub" {
  branching = each(1, 2, 500)
  legs = List.filled_by(500, at => (at / branching, at + 1))
  expect degrees_in_order(neighbors_of(501, legs)) == List.filled(500, 1) + [0]
}

test "a grid takes far less work than it would row by row" {
  side = 30
  legs = List.filled_by(side * (side - 1), at => (at, at + side))
    + List.filled_by(side * side, at => (at, at + 1)).filter(((_, to)) => to % side != 0)
  work = degrees_in_order(neighbors_of(side * side, legs)).sum(degree => degree * degree)
  expect work < side.pow(4) / 3
}
