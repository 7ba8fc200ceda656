import ./plain_check
import ./samples { Fieldbook }

test "the findings are those of the plain model" (book: Fieldbook, strictness: u8, worst: u8) {
  (count, records) = (book.point_count(), book.records())

  // The class is at a record's score, or just under it, so that some fail and some don't.
  scores = Comparisons(count, records).all().filter_map(one => one?.score)
  score = scores.get(strictness / 2 % (scores.size + 1)) else Score(0.01)
  class = max(score - Score.units(strictness % 2), 0.01)
  expect check(count, records, class, worst % 6)
    == plain_check.findings(count, records, class, worst % 6)
}

test "a lone blunder is among the first suspect's lines to look at" (book: Fieldbook, place: u8) {
  var records = book.records().map(one => Record { ..one, rise: 0 })
  blunder = place % records.size
  records[blunder].rise = each(-1, 1) * 10.pow(12)
  found = check(book.point_count(), records, 3, 10)
  line = records[blunder].line
  expect not found.more_fail
  if found.unchecked_lines.has(line) {
    expect found.suspects.is_empty()
  } else {
    expect not found.has_passed and found.suspects[0].lines.has(line)

    // A good record on an earlier line may tie with it, and leave it in the survey.
    expect found.suspects.size == 1 or found.suspects[0].record.line < line
  }
}
