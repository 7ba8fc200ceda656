// Solves a survey's least squares directly, for the check alone.
//
// Points are eliminated one at a time, each leaving ties between its neighbors. That only adds,
// multiplies and divides positive weights, so uneven lengths cost it no digits.
import ./ordering
import ./record { Record }
import ./wide { Wide, one, zero }

// A point as it was when it was eliminated. Points go by their step in that order.
type Step {
  later: List<u32> = [],  // its neighbors, in order
  ties: List<Wide> = [],  // its weight to each of them
  anchor: Wide = zero,    // its weight to the benchmarks that went before it
  is_free: Bool = true,
  give: Wide = zero,  // how far a pull of one moves it, while the later points are held
}

// A weight is the inverse of a length. Each record here has steps for its ends.
type Leg { from: u32, to: u32, weight: Wide? }

pub type Equations { steps: List<Step>, legs: List<Leg> }

fn Step.total_weight(self) -> Wide {
  var total = @anchor
  for tie in @ties { total = total.plus(tie) }
  total
}

fn Step.place_of(self, neighbor: u32) -> Size { @later.partition_point(other => other < neighbor) }

fn step_of_each_point(point_count: Size, records: [Record]) -> List<u32> {
  var neighbors = List.filled(point_count, List<u32>())
  for record in records {
    if record.is_benchmark() { continue }
    neighbors[record.from].push(record.to)
    neighbors[record.to].push(record.from)
  }

  for edit own in neighbors {
    own.sort()
    own.dedup()
  }

  var step_of = List.filled(point_count, u32(0))
  for step, point in ordering.elimination_order(neighbors) { step_of[point] = u32(step) }
  step_of
}

// Gives each step the ties that were measured, and room for those that earlier steps will leave.
fn lay_out_steps(count: Size, legs: [Leg]) -> List<Step> {
  var steps = List.filled(count, Step {})
  for leg in legs {
    if leg.weight is none {
      steps[leg.from].is_free = false
      steps[leg.to].is_free = false
    } else {
      steps[min(leg.from, leg.to)].later.push(max(leg.from, leg.to))
    }
  }

  for at in 0..count {
    var later = replace(edit steps[at].later, [])
    later.sort()
    later.dedup()
    if later.first() is some(next) { steps[next].later.extend(later[1..]) }
    steps[at].ties = List.filled(later.size, zero)
    steps[at].later = later
  }

  for leg in legs {
    weight = leg.weight else continue
    edit step = steps[min(leg.from, leg.to)]
    place = step.place_of(max(leg.from, leg.to))
    step.ties[place] = step.ties[place].plus(weight)
  }

  steps
}

// Adds `share` of each of `ties` to the step's own tie to the same neighbor.
simd fn Step.inherit(edit self, neighbors: [u32], ties: [Wide], share: Wide) {
  var place = 0
  for at, neighbor in neighbors {
    while @later[place] != neighbor { place += 1 }
    @ties[place] = @ties[place].plus(share.times(ties[at]))
    place += 1
  }
}

fn eliminate(edit steps: [Step]) {
  for at in 0..steps.size {
    var step = replace(edit steps[at], Step {})
    if step.is_free { step.give = one.over(step.total_weight()) }
    anchored = if step.is_free { step.anchor.times(step.give) } else { one }
    for place, tie in step.ties {
      edit neighbor = steps[step.later[place]]
      neighbor.anchor = neighbor.anchor.plus(tie.times(anchored))
      neighbor.inherit(step.later[place + 1..], step.ties[place + 1..], tie.times(step.give))
    }

    steps[at] = step
  }
}

// Every marker has to be tied to a benchmark.
pub fn Equations.new(point_count: Size, records: [Record]) -> Equations {
  step_of = step_of_each_point(point_count, records)
  legs = records.map(record => Leg {
    from: step_of[record.from],
    to: step_of[record.to],
    weight: if record.is_benchmark() { none } else { one.over(Wide(record.length)) },
  })

  var steps = lay_out_steps(point_count, legs)
  eliminate(edit steps)
  Equations { steps, legs }
}

// Returns each step's imbalance at these heights. A benchmark has one too.
fn Equations.imbalances(self, rises: [Wide], heights: [Wide]) -> List<Wide> {
  var imbalances = List.filled(@steps.size, zero)
  for at, leg in @legs {
    pull = leg.pull(rises[at], heights) else continue
    imbalances[leg.to] = imbalances[leg.to].plus(pull)
    imbalances[leg.from] = imbalances[leg.from].minus(pull)
  }

  imbalances
}

fn Leg.pull(self, rise: Wide, heights: [Wide]) -> Wide? {
  (try @weight).times(rise.minus(heights[@to].minus(heights[@from])))
}

simd fn Equations.best_heights(self, rises: [Wide]) -> List<Wide> {
  var heights = List.filled(@steps.size, zero)
  for at, leg in @legs {
    if leg.weight is none { heights[leg.to] = rises[at] }
  }

  var imbalances = @imbalances(rises, heights)
  for at, step in @steps {
    moved = imbalances[at].times(step.give)
    for place, neighbor in step.later {
      imbalances[neighbor] = imbalances[neighbor].plus(step.ties[place].times(moved))
    }
  }

  // A benchmark's height is in the imbalances already.
  for at, step in reverse @steps {
    if not step.is_free { continue }
    var pull = imbalances[at]
    for place, neighbor in step.later {
      if @steps[neighbor].is_free { pull = pull.plus(step.ties[place].times(heights[neighbor])) }
    }

    heights[at] = pull.times(step.give)
  }

  heights
}

// Returns how hard each record would pull at the best heights, if they had these rises. That's a
// measurement's misfit times its weight, and for a benchmark, what it takes to hold its marker.
pub fn Equations.pulls(self, rises: [Wide]) -> List<Wide> {
  heights = @best_heights(rises)
  imbalances = @imbalances(rises, heights)
  List.filled_by(@legs.size, at => {
    @legs[at].pull(rises[at], heights) else zero.minus(imbalances[@legs[at].to])
  })
}

// How far a pull of one at a step moves it and its later neighbors, with only the benchmarks held.
// These are the entries of the equations' inverse that lie on a tie, and they need no others.
type Response { own: Wide = zero, later: List<Wide> = [] }

// Returns how far a step's later neighbors move, if each is pulled by the weight of its tie.
simd fn Equations.neighbors_moves(self, step: Step, responses: [Response]) -> List<Wide> {
  var moves = List.filled(step.later.size, zero)
  for first, neighbor in step.later {
    (onward, response, tie) = (@steps[neighbor].later, responses[neighbor], step.ties[first])
    var moved = moves[first].plus(tie.times(response.own)), place = 0
    for second in first + 1..step.later.size {
      while onward[place] != step.later[second] { place += 1 }
      moved = moved.plus(step.ties[second].times(response.later[place]))
      moves[second] = moves[second].plus(tie.times(response.later[place]))
      place += 1
    }

    moves[first] = moved
  }

  moves
}

// Returns the inverse of each record's loop, which is how much more it would pull for each
// picometer that its rise grew. An unchecked record's is zero, but for rounding.
pub fn Equations.loop_weights(self) -> List<Wide> {
  var responses = List.filled(@steps.size, Response {})
  var to_benchmarks = List.filled(@steps.size, zero)
  for at, step in reverse @steps {
    moves = @neighbors_moves(step, responses)
    var returned = zero
    for place, tie in step.ties { returned = returned.plus(tie.times(moves[place])) }
    to_benchmarks[at] = step.total_weight().minus(returned)
    responses[at] = Response {
      own: step.give.times(one.plus(step.give.times(returned))),
      later: moves.map(moved => moved.times(step.give)),
    }
  }

  @legs.map(leg => {
    weight = leg.weight else return to_benchmarks[leg.to]
    (first, second) = (min(leg.from, leg.to), max(leg.from, leg.to))
    shared = responses[first].later[@steps[first].place_of(second)]
    all_routes = responses[first].own.minus(shared).plus(responses[second].own.minus(shared))
    weight.times(one.minus(weight.times(all_routes)))
  })
}
