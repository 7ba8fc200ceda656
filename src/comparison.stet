// Compares each record with the rest of its survey, as records are left out one by one.
import ./equations { Equations }
import ./loops { is_only_tie }
import ./record { Record }
import ./wide { Wide }

// Each record that's left out takes memory and slows the next, until the equations are made again.
const most_left_out = 32

// Each is rounded as it's printed, with halves away from zero.
pub type Millimeters = Decimal(2)
pub type Kilometers = Decimal(3)
pub type Score = Decimal(2)

pub data Comparison { gap: Millimeters, loop_length: Kilometers, score: Score }

// A record's pull is its gap over its loop, and `loop_weight` is one over that loop.
type Strain { pull: Wide, loop_weight: Wide }

// What one checked record means to the others.
pub type Influence {
  pub readonly index: Size,
  is_checked_without: List<Bool>,  // for each of the others
  pulls: List<Wide>,  // how much more each record would pull, for each picometer that its rise grew
}

// The influence of a record that's been left out, on those that remain.
type LeftOut { pulls: List<Wide>, loop_weight: Wide }

pub type Comparisons {
  point_count: Size,
  pub readonly records: List<Record>,  // those that remain
  pub readonly is_checked: List<Bool>,
  strains: List<Strain>,
  equations: Equations,
  places: List<Size>,            // where the equations have each record
  left_out: List<LeftOut> = [],  // the records that only the equations still have
}

inline fn Strain.score(self) -> Score {
  // The ten turns picometers, squared and over picometers, into hundredths of a score, squared.
  Score.units(Wide(10).times(@pull).times(@pull).over(@loop_weight).sqrt().rounded())
}

// Returns a record's strain once another has let go. `shared` is the influence of either on the
// other.
inline fn Strain.without(self, other: Strain, shared: Wide) -> Strain {
  share = shared.over(other.loop_weight)
  Strain {
    pull: @pull.minus(share.times(other.pull)),
    loop_weight: @loop_weight.minus(share.times(shared)),
  }
}

inline fn Strain.comparison(self) -> Comparison {
  Comparison {
    gap: Millimeters.units(@pull.over(@loop_weight.times(Wide(10.pow(7)))).rounded()),
    loop_length: Kilometers.units(wide.one.over(@loop_weight.times(Wide(10.pow(12)))).rounded()),
    score: @score(),
  }
}

// Every marker has to be tied to a benchmark.
pub fn Comparisons.new(point_count: Size, take records: List<Record>) -> Comparisons {
  claim result.records == records and result.is_checked.size == records.size
  claim every index, is_checked in result.is_checked {
    is_checked == not is_only_tie(point_count, records, index)
  }

  equations = Equations(point_count, records)
  pulls = equations.pulls(records.map(record => Wide(record.rise)))
  loop_weights = equations.loop_weights()
  Comparisons {
    point_count,
    equations,
    places: List.filled_by(records.size, at => at),
    is_checked: loops.find_checked(point_count, records),
    strains: List.filled_by(records.size, at => Strain {
      pull: pulls[at],
      loop_weight: loop_weights[at],
    }),
    records,
  }
}

// Returns none for a record that isn't checked.
pub simd fn Comparisons.all(self) -> List<Comparison?> {
  claim result.size == @records.size
  claim every index, one in result { @is_checked.get(index) == (one is not none) }

  List.filled_by(@records.size, at => if @is_checked[at] {
    @strains[at].comparison()
  } else {
    none
  })
}

pub simd fn Comparisons.influence_of(self, index: Size) -> Influence {
  require @is_checked[index]

  var rises = List.filled(@records.size + @left_out.size, wide.zero)
  rises[@places[index]] = wide.one
  with_all = @equations.pulls(rises)
  var pulls = @places.map(place => with_all[place])
  for gone in @left_out {
    share = gone.pulls[index].over(gone.loop_weight)
    for at, edit pull in pulls { pull = pull.minus(share.times(gone.pulls[at])) }
  }

  others = @records[..index] + @records[index + 1..]
  Influence { index, is_checked_without: loops.find_checked(@point_count, others), pulls }
}

// Returns the score that the influence's record would have without another checked one, or none if
// it would be unchecked.
pub fn Comparisons.score_without(self, influence: Influence, other: Size) -> Score? {
  require other != influence.index, @is_checked[other]

  // If either of two checked records is unchecked without the other, both are.
  if not influence.is_checked_without[other - Int(other > influence.index)] { return none }
  @strains[influence.index].without(@strains[other], influence.pulls[other]).score()
}

// Leaves out the influence's record, which moves the later ones up a place.
pub simd fn Comparisons.leave_out(edit self, take influence: Influence) {
  Influence { index, is_checked_without, pulls: all_pulls } = take influence
  @records.remove(index)
  if @left_out.size == most_left_out {
    self = Comparisons(@point_count, @records)
    return
  }

  var pulls = all_pulls
  pulls.remove(index)
  gone = @strains.remove(index)
  for at, edit strain in @strains { strain = strain.without(gone, pulls[at]) }
  for edit earlier in @left_out { earlier.pulls.remove(index) }
  @left_out.push(LeftOut { pulls, loop_weight: gone.loop_weight })
  @places.remove(index)
  @is_checked = is_checked_without
}
