// A slow, plain model of the check, from the words of README.md. It calls none of the program's
// code.
import ./record { Record, datum }

pub fn without(records: [Record], index: Size) -> List<Record> {
  records[..index] + records[index + 1..]
}

pub fn is_checked(point_count: Size, records: [Record], index: Size) -> Bool {
  var tied = Set.of([u32(datum)])
  for _ in 0..point_count {
    for one in without(records, index) {
      if tied.has(one.from) or tied.has(one.to) { tied.extend([one.from, one.to]) }
    }
  }

  tied.size == point_count
}
