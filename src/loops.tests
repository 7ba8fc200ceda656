import ./plain_check
import ./samples { Fieldbook }
import ./survey

fn unchecked_lines(file: Str) -> List<Size> {
  surveyed = survey.parse(file.replace(", ", "\n"))
  is_checked = find_checked(surveyed.point_count(), surveyed.records)
  surveyed.records.map(one => one.line).filter(line => not is_checked[line - 1])
}

test unchecked_lines {
  "benchmark a 0"                                        => [1]
  "benchmark a 0, benchmark b 0"                         => [1, 2]
  "benchmark a 0, benchmark b 0, level a b 0"            => []
  "benchmark a 0, level a b 0, level b a 0"              => [1]
  "benchmark a 0, level a b 0, level b c 0, level c b 0" => [1, 2]
  "benchmark a 0, level a b 0, level b c 0, level b d 0, benchmark d 0" => [3]
}

test "a record is checked just if every marker is tied without it" (book: Fieldbook) {
  records = book.records()
  expect find_checked(book.point_count(), records)
    == List.filled_by(records.size, at => plain_check.is_checked(book.point_count(), records, at))
}
