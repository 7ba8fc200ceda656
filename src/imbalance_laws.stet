// What follows from the definition of an imbalance.
import ./network { Measurement, Picometers, imbalance_at, weight_at, weight_between }

// A step takes from its own marker's imbalance, and gives to each neighbor's, by their weights.
pub proof fn raising_shifts_imbalance(
  all: [Measurement],
  heights: [Picometers],
  raised: Int,
  height: Picometers,
  marker: Int,
) {
  require 0 <= raised < heights.size

  spec share = weight_between(all, raised, marker)
    - if marker == raised { weight_at(all, raised) } else { 0 }
  claim imbalance_at(all, heights.with_item_at(raised, height), marker)
    == imbalance_at(all, heights, marker) + (height - heights[raised]) * share
}

// What some moves do to an imbalance doesn't depend on where the markers were.
pub proof fn same_moves_shift_alike(
  all: [Measurement],
  a: [Picometers],
  moved_a: [Picometers],
  b: [Picometers],
  moved_b: [Picometers],
  marker: Int,
) {
  require moved_a.size == a.size, b.size == a.size, moved_b.size == a.size
  require every at in 0..a.size { moved_a[at] - a[at] == moved_b[at] - b[at] }
  claim imbalance_at(all, moved_a, marker) - imbalance_at(all, a, marker)
    == imbalance_at(all, moved_b, marker) - imbalance_at(all, b, marker)
}
