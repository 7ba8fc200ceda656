// Compares each record with the rest of its survey.
import ./equations { Equations }
import ./loops
import ./record { Record }
import ./wide { Wide }

// Each is rounded as it's printed, with halves away from zero.
pub type Millimeters = Decimal(2)
pub type Kilometers = Decimal(3)
pub type Score = Decimal(2)

pub data Comparison { gap: Millimeters, loop_length: Kilometers, score: Score }

// A record's pull is its gap over its loop, and `loop_weight` is one over that loop.
type Strain { pull: Wide, loop_weight: Wide }

pub type Comparisons {
  pub readonly records: List<Record>,
  pub readonly is_checked: List<Bool>,
  strains: List<Strain>,
}

// The float has far fewer digits than were worked out, so an exact half is one here too.
fn rounded(number: F64) -> Int {
  number.round().to_int() else panic("it's within the survey's span")
}

fn Strain.score(self) -> Score {
  // The ten turns picometers, squared and over picometers, into hundredths of a score, squared.
  Score.units(rounded(Wide(10).times(@pull).times(@pull).over(@loop_weight).high.sqrt()))
}

fn Strain.comparison(self) -> Comparison {
  Comparison {
    gap: Millimeters.units(rounded(@pull.over(@loop_weight.times(Wide(10.pow(7)))).high)),
    loop_length: Kilometers.units(
      rounded(wide.one.over(@loop_weight.times(Wide(10.pow(12)))).high)
    ),
    score: @score(),
  }
}

// Every marker has to be tied to a benchmark.
pub fn Comparisons.new(point_count: Size, take records: List<Record>) -> Comparisons {
  equations = Equations(point_count, records)
  pulls = equations.pulls(records.map(record => Wide(record.rise)))
  loop_weights = equations.loop_weights()
  Comparisons {
    is_checked: loops.find_checked(point_count, records),
    strains: List.filled_by(records.size, at => Strain {
      pull: pulls[at],
      loop_weight: loop_weights[at],
    }),
    records,
  }
}

// Returns none for a record that isn't checked.
pub fn Comparisons.at(self, index: Size) -> Comparison? {
  if @is_checked[index] { @strains[index].comparison() } else { none }
}
