// A survey as the check sees it, where benchmarks and measurements are records of one kind.

// Records join points. This is the one that heights are measured from, and the rest are markers.
pub const datum = 0

// Says that the point `to` is `rise` above `from`, over a route of `length`, both in picometers.
// A benchmark leads from the datum with no length, which makes all benchmarks count as one point.
pub data Record { line: Size, from: u32, to: u32, rise: Int, length: Int }

pub fn point_of(marker: u32) -> u32 { marker + 1 }

pub fn marker_at(point: u32) -> u32 { point - 1 }

pub fn Record.is_benchmark(self) -> Bool { @from == datum }

pub fn Record.other_end(self, point: u32) -> u32? {
  if point == @from { @to } else if point == @to { @from } else { none }
}
