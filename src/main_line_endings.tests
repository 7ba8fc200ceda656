// These tests give the whole command files with odd line endings, and files that are cut short.
import server/scenarios { CommandResult, run_command }
import ./lines { Problem }
import ./main {
  below_class, first_output, open_loop, polder, polder_next_year, refusal, run_from, second_output,
  small_loop, with_tool,
}

fn unended(line: Size) -> Text {
  "level: line {line} has no line ending, so the survey may be cut short\n"
}

fn cut_short(line: Size) -> CommandResult {
  refusal("\"old.txt\": line {line}: the line has no line ending, so the file may be cut short")
}

test "a file may have a byte order mark, Windows line endings and no last one" with scenarios {
  with_tool(() => {
    expect run_command("", input: "\u{feff}{small_loop.trim().replace("\n", "\r\n")}")
      == CommandResult { ..run_command("", input: small_loop), stderr: unended(4) }
  })
}

test "comments and blank lines count as lines, in a file from Windows too" with scenarios {
  lines = [
    "\u{feff}# north dike",
    "benchmark PUMP -1.250",
    "",
    "level PUMP K#1 4.1012 600 # windy",
    "level\tK#1 K2 +0.2003 900",
    "level K2 PUMP -4.3045 1500",
  ]
  stdout = """
    Settled: every imbalance is within 10 pm, and no correction is in transit.

    marker  height (m)
    PUMP      -1.25000  fixed
    K#1        2.85180
    K2         3.05300

    Measurements that fit worst:
    line  from  to    measured (m)  misfit (mm)  mm/sqrt(km)
       6  K2    PUMP      -4.30450        -1.50         1.22
       5  K#1   K2         0.20030        -0.90         0.95

    """
  with_tool(() => {
    scenarios.write_file("north.txt", lines.map(line => "{line}\r\n").join(""))
    result = run_command("north.txt --stats --threads 1 --worst 2")
    expect result.exit_code == 0 and result.stdout == stdout
    expect result.stderr.count("letters received") == 2
  })
}

test "a comment doesn't swallow a file whose lines end in CR alone" with scenarios {
  with_tool(() => {
    expect run_command("", input: "benchmark a 0\nlevel a b 1 # windy\rlevel a b 2\r")
      == refusal("line 2: a line has to end with LF or CR LF")
    expect run_command("", input: "benchmark A 0\n\nlevel A B 1 # windy\rlevel B A -1.002\n")
      == refusal("line 3: a line has to end with LF or CR LF")
  })
}

test "a survey that's cut inside its last line gets a warning" with scenarios {
  stdout = """
    Settled: every imbalance is within 10 pm, and no correction is in transit.

    marker  height (m)
    SLUICE     2.15000  fixed
    CHURCH    -0.42000  fixed
    D1         3.35402
    D2         3.50613
    D3         3.41759
    D4         3.27955

    Measurements that fit worst:
    line  from  to  measured (m)  misfit (mm)  mm/sqrt(km)
      10  D2    D4      -0.23000        -3.42         3.42

    """
  with_tool(() => {
    expect run_command("--worst 1", input: polder[..polder.size - 8])
      == CommandResult { stdout, stderr: unended(10) }
  })
}

test "a last comment gets the warning too, before the closing message" with scenarios {
  input = "benchmark A 0\nlevel A B 1 500\nlevel B A -1.006 1500\n# end of day"
  stdout = """
    Settled: every imbalance is within 10 pm, and no correction is in transit.

    marker  height (m)
    A          0.00000  fixed
    B          1.00150

    Measurements that fit worst:
    line  from  to  measured (m)  misfit (mm)  mm/sqrt(km)
       3  B     A       -1.00600        -4.50         3.67

    Class 4.00 mm/sqrt(km): FAILED. Records checked: 2 of 3.
    line  suspect    gap (mm)  loop (km)  score  look at lines
       2  level A B     -6.00      2.000   4.24  2-3
    Unchecked lines: 1

    """
  failed = below_class("4.00", stdout)
  with_tool(() => {
    expect run_command("--class 4 --worst 1", input: input)
      == CommandResult { ..failed, stderr: unended(4) + failed.stderr }
  })
}

test "wherever a survey is cut inside a line, it's refused or gains just the warning"
    with scenarios {
  whole = "{polder}level X Y 1\n \nlevel X D1 1 # tied\n".replace("\n", each("\n", "\r\n"))
  options = each("", "--no-fold --limit 0", "--class 3")
  with_tool(() => {
    for size in 1..=whole.size {
      input = whole[..size]
      var expected = run_command(options, input: "{input}\n")
      if expected.exit_code != 2 and not input.ends_with("\n") {
        expected.stderr = unended(input.count("\n") + 1) + expected.stderr
      }

      expect run_command(options, input: input) == expected
    }
  })
}

test "heights that were typed by hand are read, if their last row is ended" with scenarios {
  typed = "marker height (m)\r\nC 2.02\r\nB 1.01\r\nb 7"
  stdout = """
    Settled: every imbalance is within 10 pm, and no correction is in transit.

    marker  height (m)  change (mm)
    A          0.00000          new  fixed
    B          1.01000         0.00
    C          2.02000         0.00

    """
  with_tool(() => {
    options = "--no-fold --limit 0 --worst 0"
    below = each("\r\n", "\r\n\r\nMeasurements that f")
    expect run_from(typed + below, options, open_loop) == CommandResult { stdout }
    expect run_from(typed, options, open_loop) == cut_short(4)
  })
}

test "a saved output that's cut inside a height is refused" with scenarios {
  with_tool(() => {
    expect run_from(first_output.cut_text("0680").0, "", polder_next_year) == cut_short(7)
  })
}

test "wherever a saved output is cut, it's refused or no change is wrong" with scenarios {
  whole = each(first_output, second_output).replace("\n", each("\n", "\r\n"))
  with_tool(() => {
    uncut = run_from(whole, "", polder_next_year)
    for size in 0..whole.size {
      lines = whole[..size].split('\n').list()
      last_words = lines[lines.size - 1].words().list()
      result = run_from(whole[..size], "", polder_next_year)

      // The heading is line 3, and the last row is line 9.
      if lines.size > 9 {
        expect result == uncut
      } else if not whole[..size].contains("(m)") {
        expect result == refusal("\"old.txt\": no line begins `marker height (m)`")
      } else if last_words.is_empty() {
        expect result.exit_code == 0
        expect result.stdout.lines()
          .all(row => row.contains("new") or uncut.stdout.lines().has(row))
      } else if last_words is [_] | [_, "-"] {
        problem: Problem = if last_words.size == 1 { :unknown_row } else { :bad_height }
        expect result == refusal("\"old.txt\": line {lines.size}: {problem.message}")
      } else {
        expect result == cut_short(lines.size)
      }
    }
  })
}
