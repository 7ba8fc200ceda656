import ./plain_check
import ./samples { Fieldbook }
import ./survey

fn Comparisons.all(self) -> List<Comparison?> { List.filled_by(@records.size, at => @at(at)) }

fn last_comparison(file: Str) -> Text {
  surveyed = survey.parse(file.replace(", ", "\n"))
  comparisons = Comparisons(surveyed.network.markers.size + 1, surveyed.records)
  last = comparisons.at(surveyed.records.size - 1) else return "unchecked"
  "{last.gap} {last.loop_length} {last.score}"
}

test last_comparison {
  "benchmark a 0, level a b 1"                             => "unchecked"
  "benchmark a 0, benchmark b 1, level a b 1.002 250"      => "2.00 0.250 4.00"
  "benchmark a 0, level a b 1.002 250, benchmark b 1"      => "-2.00 0.250 4.00"
  // Halves round away from zero.
  "benchmark a 7, level a b 1 300, level a b 1.00001 300, level a b 1 850.5" => "-0.01 1.001 0.00"
  "benchmark a 7, level a b 1 3700, level a b 1.00601 300" => "6.01 4.000 3.01"
  // This length's weight would make it 1,000 km.
  "benchmark a 0, level a b 0 999991, level a b 1000000 1" => "1000000000.00 999.992 31622903.09"
}

test "each record compares as it does in exact least squares" (book: Fieldbook) {
  (count, records) = (book.point_count(), book.records())
  expect Comparisons(count, records).all()
    == List.filled_by(records.size, at => plain_check.compare(count, records, at))
}
