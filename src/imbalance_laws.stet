// What follows from the definition of an imbalance.
import ./network { Measurement, Picometers, imbalance_at, naming, weight_at, weight_between }

pub proof fn others_do_not_count(
  all: [Measurement],
  heights: [Picometers],
  marker: Int,
  other: Int,
) {
  spec own = naming(all, marker)
  claim imbalance_at(own, heights, marker) == imbalance_at(all, heights, marker)
  claim weight_at(own, marker) == weight_at(all, marker)
  claim weight_between(own, marker, other) == weight_between(all, marker, other)
}

pub proof fn raising_shifts_imbalance(
  all: [Measurement],
  heights: [Picometers],
  raised: Int,
  height: Picometers,
  marker: Int,
) {
  require 0 <= raised < heights.size

  spec share = weight_between(all, raised, marker)
    - if marker == raised { weight_at(all, raised) } else { 0 }
  claim imbalance_at(all, heights.with_item_at(raised, height), marker)
    == imbalance_at(all, heights, marker) + (height - heights[raised]) * share
}

// What some moves do to an imbalance doesn't depend on where the markers were.
pub proof fn same_moves_shift_alike(
  all: [Measurement],
  a: [Picometers],
  moved_a: [Picometers],
  b: [Picometers],
  moved_b: [Picometers],
  marker: Int,
) {
  require moved_a.size == a.size, b.size == a.size, moved_b.size == a.size
  require every at in 0..a.size { moved_a[at] - a[at] == moved_b[at] - b[at] }
  claim imbalance_at(all, moved_a, marker) - imbalance_at(all, a, marker)
    == imbalance_at(all, moved_b, marker) - imbalance_at(all, b, marker)
}
