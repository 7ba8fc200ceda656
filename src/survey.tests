import system { FakeDisk, FakeStdin }
import ./lines { InvalidLine }

// Reads a survey just as main does, from standard input. Other modules' tests use this too.
pub fn parse(file: [u8]) -> Survey {
  with Stdin = FakeStdin.new(file), Disk = FakeDisk.new() {
    read_from(io.stdin(), keeps_records: true)
  }
}

test "a survey is read with its comments, blank lines and Windows line endings" {
  file = "\u{feff}# Dike 7\r\n\nlevel p#1 é -0.25 500 # windy\nbenchmark é 1.5\r\nlevel\té p#1 +2"
  survey = parse(file)
  expect survey.names.count() == 2 and survey.names.get(0) == "p#1" and survey.names.get(1) == "é"
  expect survey.line_of(0) == 3 and survey.line_of(1) == 5
  expect survey.network == Network.new(
    [Marker {}, Marker { fixed_height: 1_500_000_000_000 }],
    [
      Measurement { from: 0, to: 1, rise: -250_000_000_000, weight: 200_000_000 },
      Measurement { from: 1, to: 0, rise: 2_000_000_000_000, weight: 100_000_000 },
    ],
  )
}

test "records are kept in the order of the file, with their exact lengths" {
  meter = picometers_per_meter
  expect parse("level a b -2 999999.5\n\nbenchmark b 3\nlevel b c 1\n").records == [
    Record { line: 1, from: 1, to: 2, rise: -2 * meter, length: 999_999 * meter + meter / 2 },
    Record { line: 3, from: datum, to: 2, rise: 3 * meter, length: 0 },
    Record { line: 4, from: 2, to: 3, rise: meter, length: 1000 * meter },
  ]
}

fn refusal_of(file: Str) -> InvalidLine? {
  _ = parse(file) catch InvalidLine(e) { return e }
  none
}

fn problem_in(line: Str) -> Problem? {
  _ = parse("benchmark a 0\n{line}\n") catch InvalidLine { file: none, line: 2, problem } {
    return problem
  }

  none
}

test problem_in {
  "benchmark b -1000000"      => none
  "benchmark b -1000000.1"    => :bad_height
  "benchmark b 1e99"          => :bad_height
  "benchmark a 0"             => :repeated_benchmark
  "benchmark b"               => :unknown_record
  "level a b 1000000 1000000" => none
  "level a b 1,5"             => :bad_height
  "level a b 0.0000000000001" => :bad_height
  "level a b 1 1"             => none
  "level a b 1 0.999"         => :bad_length
  "level a b 1 1000001"       => :bad_length
  "level a b 1 2 3"           => :unknown_record
  "level a b"                 => :unknown_record
  "level a a 1"               => :same_marker
}

expect parse([255]) fails InvalidLine { file: none, line: 1, problem: :not_utf8 }

test "each measurement's line is remembered" (is_measurement: List<Bool>) {
  survey = parse(is_measurement.map(it => if it { "level a b 0" } else { "#" }).join("\n"))
  expect List.filled_by(survey.network.measurements.size, at => survey.line_of(at))
    == List.filled_by(is_measurement.size, at => at + 1).filter(line => is_measurement[line - 1])
}

// These are all of Unicode's line breaks, and what converting a file twice makes of them.
table Ending | text: Str  | is_accepted: Bool {
  lf         | "\n"       | true
  cr_lf      | "\r\n"     | true
  cr_cr_lf   | "\r\r\n"   | true
  lf_cr      | "\n\r"     | true
  new_page   | "\n\u{c}"  | true
  cr         | "\r"       | false
  line_tab   | "\u{b}"    | false
  form_feed  | "\u{c}"    | false
  next_line  | "\u{85}"   | false
  line       | "\u{2028}" | false
  paragraph  | "\u{2029}" | false
}

test "a survey is read whole or refused, however its lines end" (lines: List<(Bool, Ending)>) {
  var file = ""
  for (has_comment, ending) in lines {
    file.add("level a b 1{if has_comment { " # windy" } else { "" }}{ending.text}")
  }

  file.add("level a b 1")
  refusal = refusal_of(file)
  if refusal is none {
    expect parse(file).network.measurements.size == lines.size + 1
  }

  first_stray = lines.find_where(((_, ending)) => not ending.is_accepted)
  expect refusal == first_stray.map(at => InvalidLine { line: at + 1, problem: :stray_line_break })
}

// The first and last of each run of characters that a name can't hold.
const invisible_runs: List<(Int, Int)> = [
  (0, 0x1f),
  (0x7f, 0xa0),
  (0xad, 0xad),
  (0x34f, 0x34f),
  (0x61c, 0x61c),
  (0x115f, 0x1160),
  (0x1680, 0x1680),
  (0x17b4, 0x17b5),
  (0x180b, 0x180f),
  (0x2000, 0x200f),
  (0x202a, 0x202f),
  (0x205f, 0x206f),
  (0x2800, 0x2800),
  (0x3000, 0x3000),
  (0x3164, 0x3164),
  (0xfe00, 0xfe0f),
  (0xfeff, 0xfeff),
  (0xffa0, 0xffa0),
  (0xfff0, 0xfffb),
  (0x1bca0, 0x1bca3),
  (0x1d173, 0x1d17a),
  (0xe0000, 0xe0fff),
  (0x10fe80, 0x10feff),
]

test "a name is refused just for an invisible character, which a comment may hold" {
  (first, last) = invisible_runs[each(0..invisible_runs.size)]
  for code in max(first - 2, 0)..=last + 2 {
    char = Char.of(u32(code)) else panic("it's no surrogate")
    if char is ' ' | '\t' | '\n' { continue }
    problem: Problem? = if char is '\u{b}'..='\r' | '\u{85}' | '\u{2028}' | '\u{2029}' {
      :stray_line_break
    } else if first <= code <= last {
      :invisible_character
    } else {
      none
    }

    for name in ["{char}b", "b{char}", "é{char}b"] {
      expect problem_in("benchmark {name} 1") == problem
      expect problem_in("level {name} a 1") == problem
      expect problem_in("level a {name} 1 500") == problem
    }

    expect problem_in("level a b 1 # b{char}b")
      == if problem is some(:stray_line_break) { problem } else { none }
  }
}

test "two spellings of an accent make two markers" {
  expect parse("level \u{e9} e\u{301} 1").names.count() == 2
}
