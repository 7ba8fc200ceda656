import ./survey

// Returns the threads for a line of 8,001 markers on 64 cores. Its legs are 1,900 m long, but for
// the short ones.
fn threads_for_line(short_meters: Int, short_every: Int, benchmark_every: Int) -> Size {
  var file = ""
  for at in 0..8000 {
    file.add("level {at} {at + 1} 0 {if at % short_every == 1 { short_meters } else { 1900 }}\n")
  }

  for at in 0..=8000 by benchmark_every { file.add("benchmark {at} 0\n") }
  useful_threads(survey.parse(file).network, 64)
}

test threads_for_line {
  101, 2, 8000 => 32  // No leg is quite slack.
  99, 2, 8000  => 1
  1, 40, 8000  => 32  // Just one leg in 20 is slack.
  1, 39, 8000  => 1
  1, 2, 1000   => 2  // An uneven line gets more threads as its benchmarks get closer,
  1, 2, 400    => 5
  1, 2, 100    => 2  // until there's too little work to share.
  1, 2, 10     => 1
  1, 2, 1      => 32
}

test "a benchmark's many legs aren't slack, since it doesn't move" {
  spokes = List.filled_by(1000, at => "level hub {at} 0\n").join("")
  expect useful_threads(survey.parse("benchmark hub 0\n{spokes}").network, 3) == 3
  expect useful_threads(survey.parse("benchmark 0 0\n{spokes}").network, 3) == 1
}

expect useful_threads(survey.parse("benchmark a 0").network, 4) == 1
