// These tests run the whole command with --start.
import server/scenarios { CommandResult, run_command }
import ./main {
  Place, at_limit, first_output, junctions_and_line, open_loop, polder_next_year, run_from,
  second_output, unadjusted_open_loop, with_tool,
}

test "--start shows how far each marker has moved, or that it's new" with scenarios {
  with_tool(() => {
    expect run_from(first_output, "--worst 2 {each("", "--no-fold")}", polder_next_year)
      == CommandResult { stdout: second_output }
  })
}

test "a survey shows no change since its own output" with scenarios {
  stdout = """
    Settled: every imbalance is within 10 pm, and no correction is in transit.

    marker  height (m)  change (mm)
    SLUICE     2.15000         0.00  fixed
    CHURCH    -0.42000         0.00  fixed
    D1         3.35216         0.00
    D2         3.49246         0.00
    D3         3.41477         0.00
    D5         3.19237         0.00

    Class 3.00 mm/sqrt(km): passed. Records checked: 9 of 9.

    """
  with_tool(() => {
    expect run_from(second_output, "--class 3 --threads 2 --worst 0", polder_next_year)
      == CommandResult { stdout }
  })
}

test "the changes may be since a run that didn't settle" with scenarios {
  stdout = """
    Settled: every imbalance is within 10 pm, and no correction is in transit.

    marker  height (m)  change (mm)
    A          0.00000         0.00  fixed
    B          1.01000        10.00
    C          2.02000       -10.00

    Measurements that fit worst:
    line  from  to  measured (m)  misfit (mm)  mm/sqrt(km)
       2  A     B        1.00000       -10.00        10.00
       3  B     C        1.00000       -10.00        10.00
       4  C     A       -2.03000       -10.00        10.00

    """
  with_tool(() => {
    expect run_from(unadjusted_open_loop, "--no-fold", open_loop) == CommandResult { stdout }
  })
}

test "a benchmark keeps the survey's height, and shows how far that is from the earlier one"
    with scenarios {
  saved = "marker height (m)\n堤 1.02\nb 2.00 fixed\n"
  stdout = """
    Settled: every imbalance is within 10 pm, and no correction is in transit.

    marker  height (m)  change (mm)
    堤         1.00000       -20.00  fixed
    b          1.50000      -500.00

    """
  with_tool(() => {
    expect run_from(saved, "--worst 0 {each("", "--no-fold")}", "benchmark 堤 1\nlevel 堤 b 0.5\n")
      == CommandResult { stdout }
  })
}

test "a saved output may have a byte order mark, and names that aren't ASCII" with scenarios {
  saved = "\u{feff}marker height (m)\n水門 2.15 fixed\nD1 3.35428\n"
  input = "benchmark 水門 2.100\nlevel 水門 D1 1.2 400\nlevel D1 水門 -1.203 800\n"
  stdout = """
    Settled: every imbalance is within 10 pm, and no correction is in transit.

    marker  height (m)  change (mm)
    水門       2.10000       -50.00  fixed
    D1         3.30100       -53.28

    Measurements that fit worst:
    line  from  to    measured (m)  misfit (mm)  mm/sqrt(km)
       3  D1    水門      -1.20300        -2.00         2.24

    """
  with_tool(() => {
    expect run_from(saved, "--worst 1", input) == CommandResult { stdout }
  })
}

test "a floor that sank shows it, however loosely it's tied" with scenarios {
  saved = """
    Settled: every imbalance is within 10 pm, and no correction is in transit.

    marker  height (m)
    BM         0.00000  fixed
    P0         1.00000
    P1         1.10000
    P2         1.20000
    P3         1.30000

    """
  input = """
    benchmark BM 0
    level BM P0 0.99 500000
    level P0 P1 0.1 1
    level P0 P2 0.2 1
    level P0 P3 0.3 1
    level P1 P2 0.1 1
    level P1 P3 0.2 1
    level P2 P3 0.1 1

    """
  stdout = """
    Settled: every imbalance is within 10000 pm, and no correction is in transit.

    marker  height (m)  change (mm)
    BM         0.00000         0.00  fixed
    P0         0.99000       -10.00
    P1         1.09000       -10.00
    P2         1.19000       -10.00
    P3         1.29000       -10.00

    """
  with_tool(() => {
    expect run_from(saved, "--tolerance 10000 --threads 1 --worst 0", input)
      == CommandResult { stdout }
  })
}

test "a floor that settles at once does so with --start too" with scenarios {
  verdict = "Settled: every imbalance is within 10 pm, and no correction is in transit.\n\n"
  var input = "benchmark BM 0\nlevel BM P0 0.99 10000\n", named: List<Int> = [0]
  for from in 0..36 {
    for to in [from + 1, from + 6] {
      if to >= 36 or (to == from + 1 and to % 6 == 0) { continue }
      input.add("level P{from} P{to} 0 1\n")
      named.push_unique(to)
    }
  }

  names = named.map(at => "P{at}".pad_end(11))
  saved = "{verdict}marker  height (m)\nBM         0.00000  fixed\n"
    + names.map(name => "{name}1.00000\n").join("")
  stdout = "{verdict}marker  height (m)  change (mm)\nBM         0.00000         0.00  fixed\n"
    + names.map(name => "{name}0.99000       -10.00\n").join("")
  with_tool(() => {
    expect run_from(saved, "--limit 100000 --threads 1 --worst 0", input)
      == CommandResult { stdout }
  })
}

// A leg is 10^power meters long.
type Power = Int where 0 <= it <= 6
type Leg { from: Place, to: Place, millimeters: i16, power: Power }

// Every marker hangs on marker 0, so a loose tie leaves them all loose together.
fn tied_survey(tie: Power, legs: [Leg]) -> Text {
  var input = "benchmark BM 0\nlevel BM 0 1 {10.pow(tie)}\n"
  for at in 1..12 { input.add("level {at / 2} {at} 0 1\n") }
  for leg in legs {
    if leg.from == leg.to { continue }
    input.add("level {leg.from} {leg.to} {leg.millimeters}e-3 {10.pow(leg.power)}\n")
  }

  input
}

fn words_without_changes(output: Str) -> List<Text> {
  parts = output.split_text("\n\n").list()
  rows = parts[1].lines().map(row => row.words().list()[..2].join(" "))
  [parts[0], rows.join("\n"), parts[2]]
}

test "unless the limit is 0, --start only adds the changes" (
  tie: Power,
  legs: List<Leg>,
  millimeters: [i16?; 12],
  tolerance: Power,
  limit: u8,
) with scenarios {
  var saved = "marker height (m)\n"
  for name, listed in millimeters {
    if listed is some(height) { saved.add("{name} {height}e-3\n") }
  }

  input = tied_survey(tie, legs)
  limits = "--tolerance {100.pow(tolerance)} --limit {1 + Int(limit).pow(2)}"
  options = "--threads 1 {limits} {each("", "--no-fold")}"
  with_tool(() => {
    (started, afresh) = (run_from(saved, options, input), run_command(options, input: input))
    expect started.exit_code == afresh.exit_code
    expect words_without_changes(started.stdout) == words_without_changes(afresh.stdout)
  })
}

test "with --no-fold --limit 0, the misfits are those of the earlier heights" with scenarios {
  stdout = """
    NOT SETTLED: a thread reached the limit of 0 adjustments, with 4 markers out of tolerance.

    marker  height (m)  change (mm)
    SLUICE     2.15000         0.00  fixed
    CHURCH    -0.42000         0.00  fixed
    D1         3.35428         0.00
    D2         3.50680         0.00
    D3         3.41801         0.00
    D5         3.19270          new

    Measurements that fit worst:
    line  from  to  measured (m)  misfit (mm)  mm/sqrt(km)
       5  D2    D3      -0.07790        10.89        15.40
       4  D1    D2       0.14020       -12.32        15.28
       9  D2    D5      -0.29980        14.30        13.63

    """
  with_tool(() => {
    expect run_from(first_output, "--no-fold --limit 0 --worst 3", polder_next_year)
      == at_limit(stdout)
  })
}

test "with --limit 0, the junctions start from the file, and the lines follow them" with scenarios {
  saved = "marker height (m)\nline 9\nd 6\nc 4\na 3\n"
  with_tool(() => {
    result = run_from(saved, "--limit 0 --worst 0", junctions_and_line())
    expect result.stdout.lines()[3..] == [
      "a          0.00000     -3000.00  fixed",
      "b          1.00000          new",
      "c          4.00000         0.00",
      "d          6.00000         0.00",
      "line       5.00000     -4000.00",
    ]
  })
}

test "with --limit 0, a line between junctions shares out its misfit by length" with scenarios {
  saved = "marker height (m)\nB 1.01\nC 2.004\nD 3.012\nM 2.5\n"
  input = """
    benchmark A 0
    level A B 1
    level A C 2
    level A D 3
    level B C 1
    level B D 2
    level C M 0.5 500
    level M D 0.5 1500

    """
  stdout = """
    NOT SETTLED: a thread reached the limit of 0 adjustments, with 3 markers out of tolerance.

    marker  height (m)  change (mm)
    A          0.00000          new  fixed
    B          1.01000         0.00
    C          2.00400         0.00
    D          3.01200         0.00
    M          2.50600         6.00

    """
  with_tool(() => {
    expect run_from(saved, "--limit 0 --worst 0", input) == at_limit(stdout)
  })
}
