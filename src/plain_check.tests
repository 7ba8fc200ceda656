// A slow, plain model of the check, from the words of README.md. It's exact. It calls none of the
// program's code.
import big { Integer }
import ./accuracy { Findings, Suspect }
import ./comparison { Comparison, Kilometers, Millimeters, Score }
import ./record { Record, datum }

pub fn without(records: [Record], index: Size) -> List<Record> {
  records[..index] + records[index + 1..]
}

pub fn is_checked(point_count: Size, records: [Record], index: Size) -> Bool {
  var tied = Set.of([u32(datum)])
  for _ in 0..point_count {
    for one in without(records, index) {
      if tied.has(one.from) or tied.has(one.to) { tied.extend([one.from, one.to]) }
    }
  }

  tied.size == point_count
}

fn exact(number: Int) -> Integer { Integer.from_int(number) }

fn quotient(dividend: Integer, divisor: Integer, rounding: Round) -> Integer {
  dividend.div_rounded(divisor, rounding) else panic("the divisor isn't zero")
}

fn nearest(dividend: Integer, divisor: Integer) -> Int {
  quotient(dividend, divisor, :half_up).to_int() else panic("it's small")
}

// Gauss-Jordan elimination without fractions. It leaves the determinant all along the diagonal.
fn solve(edit rows: List<List<Integer>>) {
  var previous = exact(1)
  for at in 0..rows.size {
    pivot = copy rows[at]
    for other in 0..rows.size {
      if other == at { continue }
      row = copy rows[other]
      rows[other] = List.filled_by(row.size, column => {
        quotient(row[column].mul(pivot[at]).sub(row[at].mul(pivot[column])), previous, :down)
      })
    }

    previous = pivot[at]
  }
}

// Solves the survey without the record twice: for its heights, and for a current from one of the
// record's ends to the other.
pub fn compare(point_count: Size, records: [Record], index: Size) -> Comparison? {
  if not is_checked(point_count, records, index) { return none }
  (own, rest) = (records[index], without(records, index))
  var multiple = exact(1)
  for one in rest.filter(one => one.length > 0) {
    common = multiple.magnitude.gcd(exact(one.length).magnitude).to_integer()
    multiple = quotient(multiple.mul_int(one.length), common, :down)
  }

  (heights, voltages) = (point_count, point_count + 1)
  var rows = List.filled(point_count, List.filled(point_count + 2, exact(0)))
  rows[own.to][voltages] = multiple
  rows[own.from][voltages] = multiple.neg()
  for one in rest.filter(one => one.length > 0) {
    for (at, sign) in [(one.to, 1), (one.from, -1)] {
      weight = quotient(multiple.mul_int(sign), exact(one.length), :down)
      rows[at][one.to] = rows[at][one.to].add(weight)
      rows[at][one.from] = rows[at][one.from].sub(weight)
      rows[at][heights] = rows[at][heights].add(weight.mul_int(one.rise))
    }
  }

  var fixed = rest.filter(one => one.length == 0).map(one => (one.to, one.rise))
  fixed.push((datum, 0))
  for (at, height) in fixed {
    rows[at] = List.filled(point_count + 2, exact(0))
    rows[at][at] = exact(1)
    rows[at][heights] = exact(height)
  }

  solve(edit rows)
  (scale, from, to) = (rows[0][0], rows[own.from], rows[own.to])
  gap = scale.mul_int(own.rise).sub(to[heights].sub(from[heights]))
  around = scale.mul_int(own.length).add(to[voltages].sub(from[voltages]))

  // In picometers, the score is gap / 10^9 over the root of around / 10^15.
  half_hundredths = quotient(gap.mul(gap).mul_int(40), around.mul(scale), :down).magnitude.sqrt()
  Comparison {
    gap: Millimeters.units(nearest(gap, scale.mul_int(10_000_000))),
    loop_length: Kilometers.units(nearest(around, scale.mul_int(1_000_000_000_000))),
    score: Score.units(nearest(half_hundredths.to_integer(), exact(2))),
  }
}

fn is_failing(point_count: Size, records: [Record], index: Size, class: Score) -> Bool {
  compare(point_count, records, index) is some(one) and one.score > class
}

pub fn findings(point_count: Size, whole: [Record], class: Score, worst: Size) -> Findings {
  indexes = List.filled_by(whole.size, at => at)
  unchecked = indexes.filter(at => not is_checked(point_count, whole, at))
  var found = Findings {
    class,
    has_passed: unchecked.size < whole.size
      and not indexes.any(at => is_failing(point_count, whole, at, class)),
    unchecked_lines: unchecked.map(at => whole[at].line),
  }

  var records = copy whole
  loop {
    failing = indexes[..records.size].filter(at => is_failing(point_count, records, at, class))
    found.more_fail = not failing.is_empty()
    if failing.is_empty() or found.suspects.size == worst { return found }
    (suspect, comparison) = failing
      .filter_map(at => compare(point_count, records, at).map(one => (at, one)))
      .sorted_by(((at, one)) => (-one.score, records[at].line))[0]
    to_look_at = failing.filter(at => {
      at == suspect
        or not is_failing(point_count, without(records, at), suspect - Int(suspect > at), class)
    })

    lines = to_look_at.map(at => records[at].line)
    found.suspects.push(Suspect { record: records[suspect], comparison, lines })
    records.remove(suspect)
  }
}
