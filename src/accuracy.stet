// Checks a survey against a class of accuracy, and finds the records to level again. It's given no
// heights, and returns none.
import ./comparison { Comparison, Comparisons, Influence, Score }
import ./loops { is_only_tie }
import ./record { Record }

// The highest score that a record may have, in millimeters per root kilometer.
pub type Class = Score where 0.01 <= it <= 1000, "has to be from 0.01 to 1000"

// `lines` are those to look at, in order.
pub data Suspect { record: Record, comparison: Comparison, lines: List<Size> }

pub data Findings {
  class: Score,
  has_passed: Bool,
  unchecked_lines: List<Size>,
  suspects: List<Suspect> = [],
  more_fail: Bool = false,  // even with the suspects left out
}

spec fn are_within(all: [Comparison?], limit: Score) -> Bool {
  every one in all {
    if one is some(comparison) { comparison.score <= limit }
  }
}

fn is_failing(score: Score?, class: Score) -> Bool { score is some(given) and given > class }

// Returns the failing record with the highest score, and the earliest on a tie.
fn find_suspect(all: [Comparison?], class: Score) -> (Size, Comparison)? {
  claim (result is none) == are_within(all, class)
  claim if result is some((index, worst)) {
    all.get(index) is some(one)
      and one == worst
      and worst.score > class
      and are_within(all, worst.score)
      and every earlier in all[..index] {
        if earlier is some(other) { other.score < worst.score }
      }
  }

  var suspect: (Size, Comparison)? = none, to_beat = class
  for index, one in all {
    invariant if suspect is some((at, worst)) {
      at < index
        and all[at] == worst
        and worst.score == to_beat
        and to_beat > class
        and every earlier in all[..at] {
          if earlier is some(other) { other.score < to_beat }
        }
    } else {
      to_beat == class
    }

    if one is some(comparison) and comparison.score > to_beat {
      suspect = (index, comparison)
      to_beat = comparison.score
    }
  }

  suspect
}

fn lines_to_look_at(
  remaining: Comparisons,
  all: [Comparison?],
  suspect: Influence,
  class: Score,
) -> List<Size> {
  var lines = List<Size>()
  for index, one in all {
    if not is_failing(one?.score, class) { continue }
    if index == suspect.index or not is_failing(remaining.score_without(suspect, index), class) {
      lines.push(remaining.records[index].line)
    }
  }

  lines
}

// The records have to be in the order of their lines, and tie every marker to a benchmark.
pub fn check(point_count: Size, records: [Record], class: Score, most_suspects: Size) -> Findings {
  claim result.class == class
  claim every line: Size {
    result.unchecked_lines.has(line) == any index, one in records {
      one.line == line and is_only_tie(point_count, records, index)
    }
  }

  claim result.has_passed
    == ((any index in 0..records.size { not is_only_tie(point_count, records, index) })
      and are_within(Comparisons(point_count, records).all(), class))

  // A survey that passes has nothing to level again, and a failing record is never kept quiet.
  claim (result.suspects.is_empty() and not result.more_fail)
    == are_within(Comparisons(point_count, records).all(), class)
  claim result.suspects.size <= most_suspects
  claim if result.more_fail { result.suspects.size == most_suspects }
  claim every suspect in result.suspects { suspect.comparison.score > class }

  var remaining = Comparisons(point_count, records)
  var all = remaining.all(), unchecked_lines = List<Size>()
  for index, one in all {
    if one is none { unchecked_lines.push(records[index].line) }
  }

  has_passed = all.any(one => one is not none) and find_suspect(all, class) is none
  spec is_within = are_within(all, class)
  var suspects = List<Suspect>()
  while suspects.size < most_suspects and find_suspect(all, class) is some((index, comparison)) {
    invariant is_within == (suspects.is_empty() and are_within(all, class))

    influence = remaining.influence_of(index)
    lines = lines_to_look_at(remaining, all, influence, class)
    suspects.push(Suspect { record: remaining.records[index], comparison, lines })
    remaining.leave_out(influence)
    all = remaining.all()
  }

  more_fail = find_suspect(all, class) is not none
  Findings { class, has_passed, unchecked_lines, suspects, more_fail }
}
