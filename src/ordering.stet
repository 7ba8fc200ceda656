// Chooses the order in which the check eliminates points. That decides how long it takes, but any
// order gives the same answers.
//
// Eliminating a point joins all its neighbors to each other, so the one with the fewest goes first.
// This is the method of approximate minimum degree: those neighbors are kept as one clique, and not
// pair by pair.

type Point {
  neighbors: List<u32>,     // those that it shares no clique with
  cliques: List<u32> = [],  // each goes by the point whose elimination made it
  degree: Size = 0,         // at least the number of all its neighbors
  is_waiting: Bool = true,
  joined: u32? = none,  // the latest clique that it's in
}

// `outside` counts the members that aren't in the clique `compared_with`.
type Clique { members: List<u32> = [], outside: Size = 0, compared_with: u32? = none }

// Lists the points by degree. A point stays under its earlier degrees too, and is passed over
// there.
type Queue { by_degree: List<List<u32>> = [], lowest: Size = 0 }

fn Queue.push(edit self, point: u32, degree: Size) {
  @by_degree.grow_to(degree + 1, [])
  @by_degree[degree].push(point)
  @lowest = min(@lowest, degree)
}

fn Queue.pop(edit self, points: [Point]) -> u32? {
  while @lowest < @by_degree.size {
    while @by_degree[@lowest].pop() is some(point) {
      if points[point].is_waiting and points[point].degree == @lowest { return point }
    }

    @lowest += 1
  }

  none
}

// Returns all the neighbors of `pivot`, and empties the cliques that they make up.
fn gather_clique(edit points: [Point], edit cliques: [Clique], pivot: u32) -> List<u32> {
  var members = replace(edit points[pivot].neighbors, [])
  for clique in replace(edit points[pivot].cliques, []) {
    members.append(replace(edit cliques[clique].members, []))
  }

  points[pivot].is_waiting = false
  points[pivot].joined = pivot
  members.retain(member => replace(edit points[member].joined, pivot) != pivot)
  members
}

fn eliminate(edit points: [Point], edit cliques: [Clique], edit queue: Queue, pivot: u32) {
  members = gather_clique(edit points, edit cliques, pivot)
  for member in members {
    points[member].cliques.retain(other => not cliques[other].members.is_empty())
    for other in points[member].cliques {
      edit clique = cliques[other]
      if replace(edit clique.compared_with, pivot) != pivot { clique.outside = clique.members.size }
      clique.outside -= 1
    }
  }

  for member in members {
    if not points[member].is_waiting { continue }
    var neighbors = replace(edit points[member].neighbors, [])
    neighbors.retain(neighbor => points[neighbor].joined != pivot)
    edit point = points[member]
    point.cliques.retain(other => cliques[other].outside > 0)
    point.degree =
      neighbors.size + members.size - 1 + point.cliques.sum(other => cliques[other].outside)
    point.neighbors = neighbors
    point.cliques.push(pivot)
    queue.push(member, point.degree)
  }

  cliques[pivot].members = members
}

// Returns each point once. `neighbors` lists each point's neighbors, without repeats.
pub fn elimination_order(neighbors: [List<u32>]) -> List<u32> {
  var points = neighbors.map(own => Point { neighbors: own, degree: own.size })
  var queue = Queue {}, hubs = List<u32>()
  for at, edit point in points {
    // Hubs go last, since counting one's neighbors again as each of them goes would be slow.
    point.is_waiting = point.degree <= 10 * neighbors.size.isqrt()
    if point.is_waiting { queue.push(u32(at), point.degree) } else { hubs.push(u32(at)) }
  }

  var order = List<u32>(), cliques = List.filled(points.size, Clique {})
  while queue.pop(points) is some(pivot) {
    order.push(pivot)
    eliminate(edit points, edit cliques, edit queue, pivot)
  }

  order + hubs
}
