// What follows from the definition of an imbalance.
import ./network { Measurement, Picometers, imbalance_at, naming, weight_at, weight_between }

pub proof fn others_do_not_count(
  all: [Measurement],
  heights: [Picometers],
  marker: Int,
  other: Int,
) {
  spec own = naming(all, marker)
  claim imbalance_at(own, heights, marker) == imbalance_at(all, heights, marker)
  claim weight_at(own, marker) == weight_at(all, marker)
  claim weight_between(own, marker, other) == weight_between(all, marker, other)
}

pub proof fn raising_shifts_imbalance(
  all: [Measurement],
  heights: [Picometers],
  raised: Int,
  height: Picometers,
  marker: Int,
) {
  require 0 <= raised < heights.size

  spec share = weight_between(all, raised, marker)
    - if marker == raised { weight_at(all, raised) } else { 0 }
  claim imbalance_at(all, heights.with_item_at(raised, height), marker)
    == imbalance_at(all, heights, marker) + (height - heights[raised]) * share
}
