// Proves that a network's index lists just the measurements of each marker.
part of network

spec fn stretch_start(measurements: [Measurement], marker: Int) -> Int {
  claim result >= 0

  if marker <= 0 { return 0 }
  stretch_start(measurements, marker - 1) + naming(measurements, marker - 1).size
}

// From `cursor` to its end, the marker's stretch has those of its measurements from `first` on.
spec fn is_filled(
  by_marker: [u32],
  cursor: Int,
  all: [Measurement],
  marker: Int,
  first: Int,
) -> Bool {
  end = stretch_start(all, marker + 1)
  0 <= first <= all.size
    and 0 <= cursor
    and cursor + naming(all[first..], marker).size == end
    and every at in cursor..end {
      at < by_marker.size
        and by_marker[at] < all.size
        and all[by_marker[at]] == naming(all[first..], marker)[at - cursor]
    }
}

spec fn is_index(by_marker: [u32], starts: [u32], count: Int, all: [Measurement]) -> Bool {
  opaque
  starts.size == count + 1
    and every marker, start in starts { is_filled(by_marker, start, all, marker, 0) }
}

proof fn stretches_are_in_order(all: [Measurement], earlier: Int, later: Int) {
  claim if earlier <= later { stretch_start(all, earlier) <= stretch_start(all, later) }
}

proof fn naming_from(all: [Measurement], marker: Int, index: Int) {
  require 0 <= index < all.size
  claim naming(all[index..], marker).size <= naming(all, marker).size
  claim naming(all[index..], marker)
    == if marker == all[index].from or marker == all[index].to {
      [all[index]] + naming(all[index + 1..], marker)
    } else {
      naming(all[index + 1..], marker)
    }
}

proof fn one_more_is_filled(
  was: [u32],
  now: [u32],
  cursors: [u32],
  all: [Measurement],
  marker: Int,
  index: Int,
) {
  require 0 <= index < all.size, index <= u32.max_value(), 0 <= marker < cursors.size

  spec (from, to) = (all[index].from, all[index].to)

  require from < cursors.size, to < cursors.size
  require 1 <= cursors[from] <= was.size, 1 <= cursors[to] <= was.size
  require every other, cursor in cursors { is_filled(was, cursor, all, other, index + 1) }
  require now
    == was.with_item_at(cursors[from] - 1, u32(index)).with_item_at(cursors[to] - 1, u32(index))

  claim is_filled(now, cursors[marker] - Int(marker == from or marker == to), all, marker, index)

  naming_from(all, from, index)
  stretches_are_in_order(all, marker + 1, from)
  stretches_are_in_order(all, from + 1, marker)
  stretches_are_in_order(all, marker + 1, to)
  stretches_are_in_order(all, to + 1, marker)
}
