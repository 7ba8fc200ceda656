import ./plain_check
import ./samples { District, Fieldbook, lay_out, records_of }
import ./survey

fn last_comparison(file: Str) -> Text {
  surveyed = survey.parse(file.replace(", ", "\n"))
  surveyed.network.check_ties()
  if surveyed.records.is_empty() { return "empty" }
  comparisons = Comparisons(surveyed.point_count(), surveyed.records)
  last = comparisons.all()[surveyed.records.size - 1] else return "unchecked"
  "{last.gap} {last.loop_length} {last.score}"
}

test last_comparison {
  "benchmark a 0, level a b 1"                             => "unchecked"
  "benchmark a 0, benchmark b 1, level a b 1.002 250"      => "2.00 0.250 4.00"
  "benchmark a 0, level a b 1.002 250, benchmark b 1"      => "-2.00 0.250 4.00"
  // Halves round away from zero.
  "benchmark a 7, level a b 1 300, level a b 1.00001 300, level a b 1 850.5" => "-0.01 1.001 0.00"
  "benchmark a 7, level a b 1 3700, level a b 1.00601 300" => "6.01 4.000 3.01"
  // This length's weight would make it 1,000 km.
  "benchmark a 0, level a b 0 999991, level a b 1000000 1" => "1000000000.00 999.992 31622903.09"
}

test "each record compares as it does in exact least squares" (book: Fieldbook) {
  (count, records) = (book.point_count(), book.records())
  expect Comparisons(count, records).all()
    == List.filled_by(records.size, at => plain_check.compare(count, records, at))
}

fn Comparisons.checked_indexes(self) -> List<Int> {
  List.filled_by(@records.size, at => at).filter(at => @is_checked[at])
}

fn expect_exact_scores_without(book: Fieldbook, choice: u8) {
  (count, records) = (book.point_count(), book.records())
  comparisons = Comparisons(count, records)
  checked = comparisons.checked_indexes()
  if checked.is_empty() { return }
  index = checked[choice % checked.size]
  influence = comparisons.influence_of(index)
  for other in checked.filter(other => other != index) {
    rest = plain_check.without(records, other)
    expect comparisons.score_without(influence, other)
      == plain_check.compare(count, rest, index - Int(index > other))?.score
  }
}

test "a record's score without another is the exact one" (book: Fieldbook, choice: u8) {
  expect_exact_scores_without(book, choice)
}

test "a score of 13 digits that's just under a half rounds down" {
  book = Fieldbook { markers: 3, spare_records: 10, lengths: :mixed, errors: :gross, seed: 5 }
  expect_exact_scores_without(book, 4)
}

test "what remains compares as it would afresh, until nothing is checked" (district: District) {
  network = lay_out(district)
  var records = records_of(network, weight => 10.pow(11) / weight * 10.pow(12))
  count = network.markers.size + 1
  var comparisons = Comparisons(count, records)
  while records.size > network.markers.size {
    checked = comparisons.checked_indexes()
    index = checked[Int(district.seed % u64(checked.size))]
    comparisons.leave_out(comparisons.influence_of(index))
    records.remove(index)
    expect comparisons.records == records
    if records.size % 10 == 0 {
      expect comparisons.all() == Comparisons(count, records).all()
    }
  }

  expect comparisons.checked_indexes().is_empty()
}
