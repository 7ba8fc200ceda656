test "a survey is read with its comments, blank lines and Windows line endings" {
  file = "\u{feff}# Dike 7\r\n\nlevel p#1 é -0.25 500 # windy\nbenchmark é 1.5\r\nlevel\té p#1 +2"
  expect parse(file) == Network.new(
    [Marker { name: "p#1" }, Marker { name: "é", fixed_height: 1_500_000_000_000 }],
    [
      Measurement { from: 0, to: 1, rise: -250_000_000_000, weight: 200_000_000, line: 3 },
      Measurement { from: 1, to: 0, rise: 2_000_000_000_000, weight: 100_000_000, line: 5 },
    ],
  )
}

fn problem_in(line: Str) -> Problem? {
  _ = parse("benchmark a 0\n{line}\n") catch InvalidLine { line: 2, problem } { return problem }
  none
}

test problem_in {
  "benchmark b -1000000"      => none
  "benchmark b -1000000.1"    => :bad_height
  "benchmark b 1e99"          => :bad_height
  "benchmark a 0"             => :repeated_benchmark
  "benchmark b"               => :unknown_record
  "level a b 1000000 1000000" => none
  "level a b 1,5"             => :bad_height
  "level a b 0.0000000000001" => :bad_height
  "level a b 1 1"             => none
  "level a b 1 0.999"         => :bad_length
  "level a b 1 1000001"       => :bad_length
  "level a b 1 2 3"           => :unknown_record
  "level a b"                 => :unknown_record
  "level a a 1"               => :same_marker
}

expect parse([255]) fails InvalidLine { line: 1, problem: :not_utf8 }
