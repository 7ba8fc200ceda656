// These tests run the real main on a simulated machine.
import server/scenarios { CommandResult, run_command }
import ./samples

pub const polder: Str = embed "../examples/polder.txt"

pub const small_loop = "benchmark a 1\nlevel a b 1\nlevel b c 2\nlevel c a -2.994 4000\n"

pub const open_loop = "benchmark A 0\nlevel A B 1\nlevel B C 1\nlevel C A -2.030\n"

// What open_loop gives with `--no-fold --limit 0`.
pub const unadjusted_open_loop = """
  NOT SETTLED: a thread reached the limit of 0 adjustments, with 2 markers out of tolerance.

  marker  height (m)
  A          0.00000  fixed
  B          1.00000
  C          2.03000

  Measurements that fit worst:
  line  from  to  measured (m)  misfit (mm)  mm/sqrt(km)
     3  B     C        1.00000       -30.00        30.00
     2  A     B        1.00000         0.00         0.00
     4  C     A       -2.03000         0.00         0.00

  """

// Four junctions, and a line from c to d that folds away.
fn junctions_and_line() -> Text {
  samples.survey_of(["a b", "a c", "a d", "b c", "b d", "c line", "line d"])
}

pub fn with_tool(scene: fn()) {
  scenarios.run(main, autostart: false, files: [("polder.txt", polder)], scene)
}

pub fn refusal(message: Str) -> CommandResult {
  CommandResult { exit_code: 2, stderr: "level: {message}\n" }
}

const limit_advice = "level: these heights aren't final. See --limit in --help\n"

pub fn at_limit(stdout: Str) -> CommandResult {
  CommandResult { exit_code: 1, stdout, stderr: limit_advice }
}

pub fn below_class(class: Str, stdout: Str) -> CommandResult {
  CommandResult {
    exit_code: 4,
    stdout,
    stderr: "level: the survey isn't shown to meet class {class}\n",
  }
}

test "a loop's misclosure is shared out by length, however it's run" with scenarios {
  stdout = """
    Settled: every imbalance is within 10 pm, and no correction is in transit.

    marker  height (m)
    a          1.00000  fixed
    b          1.99900
    c          3.99800

    Measurements that fit worst:
    line  from  to  measured (m)  misfit (mm)  mm/sqrt(km)
       4  c     a       -2.99400         4.00         2.00
       2  a     b        1.00000         1.00         1.00

    """
  options = "{each("", "--threads 2", "--threads 256")} {each("", "--fold-lines", "--no-fold")}"
  with_tool(() => {
    expect run_command("--worst 2 {options}", input: small_loop) == CommandResult { stdout }
  })
}

test "a run that reaches its limit says so" with scenarios {
  stdout = """
    NOT SETTLED: a thread reached the limit of 1 adjustment, with 2 markers out of tolerance.

    marker  height (m)
    a          1.00000  fixed
    b          2.00000
    c          4.00180

    """
  with_tool(() => {
    expect run_command("--no-fold --limit 1 --worst 0", input: small_loop) == at_limit(stdout)
  })
}

test "a run at its limit counts every marker that's out of tolerance, and no other" with scenarios {
  // Two spurs in three get two different rises, and one step isn't enough to settle such a spur.
  spurs = List.filled_by(450, at => "level a {at} 0\nlevel a {at} {at % 3 - 1}\n")
  with_tool(() => {
    expect run_command("--no-fold --limit 20", input: "benchmark a 0\n" + spurs.join("")).stdout
        .lines()[0]
      == "NOT SETTLED: a thread reached the limit of 20 adjustments, with 300 markers out of tolerance."
  })
}

test "--tolerance decides the verdict, to the picometer" with scenarios {
  twice = "benchmark a 0\nlevel a b 0\nlevel a b 0.000000001\n"
  with_tool(() => {
    settled = run_command("--no-fold --limit 0 --tolerance 500", input: twice)
    expect settled.exit_code == 0
    expect settled.stdout.starts_with("Settled: every imbalance is within 500 pm")
    expect run_command("--no-fold --limit 0 --tolerance 499", input: twice).exit_code == 1
  })
}

test "a verdict names the limit, and counts a single marker" with scenarios {
  input = "benchmark A 0\nlevel A B 1\nlevel A B 1.000000002\n"
  stdout = """
    NOT SETTLED: a thread reached the limit of 0 adjustments, with 1 marker out of tolerance.

    marker  height (m)
    A          0.00000  fixed
    B          1.00000

    """
  with_tool(() => {
    expect run_command("--no-fold --limit 0 --tolerance 999 --worst 0", input: input)
      == at_limit(stdout)
  })
}

test "the example's misread crossing fits worst" with scenarios {
  with_tool(() => {
    expect run_command("polder.txt --worst 1 {each("", "--no-fold")}").stdout
      .contains("10  D2    D4")
  })
}

test "a survey of benchmarks alone still shows its misfits" with scenarios {
  with_tool(() => {
    result =
      run_command(each("-", "- --no-fold"), input: "benchmark a 0\nbenchmark b 1\nlevel a b 0.998")
    expect result.exit_code == 0 and result.stdout.ends_with("0.99800        -2.00         2.00\n")
  })
}

pub type Place = Int where 0 <= it < 12

test "--stats reports the threads' work on standard error" with scenarios {
  stats = """
    thread  adjustments  corrections sent  letters sent  letters received
         1            3                 0             0                 0
    The token made 1 lap.

    """
  with_tool(() => {
    expect run_command("--no-fold --stats --limit 3", input: small_loop).stderr
      == stats + limit_advice
  })
}

// Returns one column of what --stats printed, with a number for each thread.
fn stats_column(result: CommandResult, column: Size) -> List<Int> {
  result.stderr.lines()
    .filter(line => line.starts_with(" "))
    .filter_map(line => line.words().get(column)?.replace(",", "").to_int())
}

// A line of markers from one benchmark, whose legs are each leveled twice and don't agree.
fn long_line(markers: Size) -> Text {
  legs = List.filled_by(markers - 1, at => "level {at} {at + 1} 0\nlevel {at} {at + 1} {at % 7}\n")
  "benchmark 0 0\n" + legs.join("")
}

test "--threads says how many threads work, and --limit how much each may do" with scenarios {
  (threads, limit) = (each(1, 2, 5), each(1, 100))
  with_tool(() => {
    result =
      run_command("--no-fold --stats --threads {threads} --limit {limit}", input: long_line(200))
    expect stats_column(result, 1) == List.filled(threads, limit)
  })
}

test "a run that's folded first exits by its own verdict" with scenarios {
  (limit, exit_code, verdict) = each((1, 1, "NOT SETTLED"), (1000, 0, "Settled"))
  with_tool(() => {
    result = run_command("{each("", "--fold-lines")} --limit {limit}", input: junctions_and_line())
    expect result.exit_code == exit_code and result.stdout.starts_with(verdict)
  })
}

test "lines are folded unless --no-fold is given" with scenarios {
  folded = """
    Settled: every imbalance is within 10 pm, and no correction is in transit.

    marker  height (m)
    A          0.00000  fixed
    B          1.01000
    C          2.02000

    Measurements that fit worst:
    line  from  to  measured (m)  misfit (mm)  mm/sqrt(km)
       2  A     B        1.00000       -10.00        10.00
       3  B     C        1.00000       -10.00        10.00
       4  C     A       -2.03000       -10.00        10.00

    """
  with_tool(() => {
    expect run_command("--limit 0", input: open_loop) == CommandResult { stdout: folded }
    expect run_command("--no-fold --limit 0", input: open_loop) == at_limit(unadjusted_open_loop)
  })
}

test "each of the two runs has the threads, the limit and a table, with nothing to fold too"
    with scenarios {
  legs = List.filled_by(
    200,
    at => "level {at} {(at + 1) % 200} 0\nlevel {at} {(at + 2) % 200} {at % 7}\n",
  )
  (threads, limit) = (each(1, 2, 5), each(1, 100))
  with_tool(() => {
    result = run_command(
      "--stats --threads {threads} --limit {limit}",
      input: "benchmark 0 0\n" + legs.join(""),
    )
    expect stats_column(result, 1) == List.filled(2 * threads, limit)
    expect result.exit_code == 1 and result.stdout.starts_with("NOT SETTLED")
  })
}

test "a ring with two markers at each kilometer shares out its error evenly" with scenarios {
  var input = "benchmark A0 2\n"
  var stdout = "Settled: every imbalance is within 10 pm, and no correction is in transit.\n\n"
  stdout.add("marker  height (m)\n")
  for km in 0..300 {
    input.add("level A{km} B{km} 0 2\n")
    input.add("level B{km} A{(km + 1) % 300} {if km == 299 { "0.03" } else { "0" }} 998\n")
    height = (2.0 - F64(km) / 10_000.0).to_fixed(5)
    stdout.add("{"A{km}".pad_end(11)}{height}{if km == 0 { "  fixed" } else { "" }}\n")
    stdout.add("{"B{km}".pad_end(11)}{height}\n")
  }

  stdout += """

    Measurements that fit worst:
    line  from  to  measured (m)  misfit (mm)  mm/sqrt(km)
       3  B0    A1       0.00000         0.10         0.10
       5  B1    A2       0.00000         0.10         0.10
       7  B2    A3       0.00000         0.10         0.10

    """
  with_tool(() => {
    expect run_command("--worst 3", input: input) == CommandResult { stdout }
  })
}

pub const polder_next_year: Str = embed "../examples/polder-next-year.txt"

pub fn run_from(saved: Str, options: Str, input: Str) -> CommandResult {
  scenarios.write_file("old.txt", saved)
  run_command("--start old.txt {options}", input: input)
}

pub const first_output = """
  Settled: every imbalance is within 10 pm, and no correction is in transit.

  marker  height (m)
  SLUICE     2.15000  fixed
  CHURCH    -0.42000  fixed
  D1         3.35428
  D2         3.50680
  D3         3.41801
  D4         3.27909

  Measurements that fit worst:
  line  from    to  measured (m)  misfit (mm)  mm/sqrt(km)
    10  D2      D4      -0.23320        -5.49         5.01
     8  CHURCH  D4       3.70120         2.11         2.52

  Class 3.00 mm/sqrt(km): FAILED. Records checked: 9 of 9.
  line  suspect      gap (mm)  loop (km)  score  look at lines
    10  level D2 D4     -9.95      2.175   6.75  10

  """

pub const second_output = """
  Settled: every imbalance is within 10 pm, and no correction is in transit.

  marker  height (m)  change (mm)
  SLUICE     2.15000         0.00  fixed
  CHURCH    -0.42000         0.00  fixed
  D1         3.35216        -2.12
  D2         3.49246       -14.34
  D3         3.41477        -3.24
  D5         3.19237          new

  Measurements that fit worst:
  line  from    to      measured (m)  misfit (mm)  mm/sqrt(km)
     7  CHURCH  D5           3.61200        -0.37         0.48
     6  D3      CHURCH      -3.83510        -0.33         0.37

  """

test "--start shows how far each marker has moved, or that it's new" with scenarios {
  with_tool(() => {
    expect run_from(first_output, "--worst 2 {each("", "--no-fold")}", polder_next_year)
      == CommandResult { stdout: second_output }
  })
}

test "with --no-fold --limit 0, the misfits are those of the earlier heights" with scenarios {
  stdout = """
    NOT SETTLED: a thread reached the limit of 0 adjustments, with 4 markers out of tolerance.

    marker  height (m)  change (mm)
    SLUICE     2.15000         0.00  fixed
    CHURCH    -0.42000         0.00  fixed
    D1         3.35428         0.00
    D2         3.50680         0.00
    D3         3.41801         0.00
    D5         3.19270          new

    Measurements that fit worst:
    line  from  to  measured (m)  misfit (mm)  mm/sqrt(km)
       5  D2    D3      -0.07790        10.89        15.40
       4  D1    D2       0.14020       -12.32        15.28
       9  D2    D5      -0.29980        14.30        13.63

    """
  with_tool(() => {
    expect run_from(first_output, "--no-fold --limit 0 --worst 3", polder_next_year)
      == at_limit(stdout)
  })
}

test "a survey shows no change since its own output" with scenarios {
  stdout = """
    Settled: every imbalance is within 10 pm, and no correction is in transit.

    marker  height (m)  change (mm)
    SLUICE     2.15000         0.00  fixed
    CHURCH    -0.42000         0.00  fixed
    D1         3.35216         0.00
    D2         3.49246         0.00
    D3         3.41477         0.00
    D5         3.19237         0.00

    Class 3.00 mm/sqrt(km): passed. Records checked: 9 of 9.

    """
  with_tool(() => {
    expect run_from(second_output, "--class 3 --threads 2 --worst 0", polder_next_year)
      == CommandResult { stdout }
  })
}

test "the changes may be since a run that didn't settle" with scenarios {
  stdout = """
    Settled: every imbalance is within 10 pm, and no correction is in transit.

    marker  height (m)  change (mm)
    A          0.00000         0.00  fixed
    B          1.01000        10.00
    C          2.02000       -10.00

    Measurements that fit worst:
    line  from  to  measured (m)  misfit (mm)  mm/sqrt(km)
       2  A     B        1.00000       -10.00        10.00
       3  B     C        1.00000       -10.00        10.00
       4  C     A       -2.03000       -10.00        10.00

    """
  with_tool(() => {
    expect run_from(unadjusted_open_loop, "--no-fold", open_loop) == CommandResult { stdout }
  })
}

test "a benchmark keeps the survey's height, and shows how far that is from the earlier one"
    with scenarios {
  saved = "marker height (m)\n堤 1.02\nb 2.00 fixed\n"
  stdout = """
    Settled: every imbalance is within 10 pm, and no correction is in transit.

    marker  height (m)  change (mm)
    堤         1.00000       -20.00  fixed
    b          1.50000      -500.00

    """
  with_tool(() => {
    expect run_from(saved, "--worst 0 {each("", "--no-fold")}", "benchmark 堤 1\nlevel 堤 b 0.5\n")
      == CommandResult { stdout }
  })
}

test "a saved output may have a byte order mark, and names that aren't ASCII" with scenarios {
  saved = "\u{feff}marker height (m)\n水門 2.15 fixed\nD1 3.35428\n"
  input = "benchmark 水門 2.100\nlevel 水門 D1 1.2 400\nlevel D1 水門 -1.203 800\n"
  stdout = """
    Settled: every imbalance is within 10 pm, and no correction is in transit.

    marker  height (m)  change (mm)
    水門       2.10000       -50.00  fixed
    D1         3.30100       -53.28

    Measurements that fit worst:
    line  from  to    measured (m)  misfit (mm)  mm/sqrt(km)
       3  D1    水門      -1.20300        -2.00         2.24

    """
  with_tool(() => {
    expect run_from(saved, "--worst 1", input) == CommandResult { stdout }
  })
}

test "with --limit 0, the junctions start from the file, and the lines follow them" with scenarios {
  saved = "marker height (m)\nline 9\nd 6\nc 4\na 3\n"
  with_tool(() => {
    result = run_from(saved, "--limit 0 --worst 0", junctions_and_line())
    expect result.stdout.lines()[3..] == [
      "a          0.00000     -3000.00  fixed",
      "b          1.00000          new",
      "c          4.00000         0.00",
      "d          6.00000         0.00",
      "line       5.00000     -4000.00",
    ]
  })
}

test "with --limit 0, a line between junctions shares out its misfit by length" with scenarios {
  saved = "marker height (m)\nB 1.01\nC 2.004\nD 3.012\nM 2.5\n"
  input = """
    benchmark A 0
    level A B 1
    level A C 2
    level A D 3
    level B C 1
    level B D 2
    level C M 0.5 500
    level M D 0.5 1500

    """
  stdout = """
    NOT SETTLED: a thread reached the limit of 0 adjustments, with 3 markers out of tolerance.

    marker  height (m)  change (mm)
    A          0.00000          new  fixed
    B          1.01000         0.00
    C          2.00400         0.00
    D          3.01200         0.00
    M          2.50600         6.00

    """
  with_tool(() => {
    expect run_from(saved, "--limit 0 --worst 0", input) == at_limit(stdout)
  })
}

test "a floor that sank shows it, however loosely it's tied" with scenarios {
  saved = """
    Settled: every imbalance is within 10 pm, and no correction is in transit.

    marker  height (m)
    BM         0.00000  fixed
    P0         1.00000
    P1         1.10000
    P2         1.20000
    P3         1.30000

    """
  input = """
    benchmark BM 0
    level BM P0 0.99 500000
    level P0 P1 0.1 1
    level P0 P2 0.2 1
    level P0 P3 0.3 1
    level P1 P2 0.1 1
    level P1 P3 0.2 1
    level P2 P3 0.1 1

    """
  stdout = """
    Settled: every imbalance is within 10000 pm, and no correction is in transit.

    marker  height (m)  change (mm)
    BM         0.00000         0.00  fixed
    P0         0.99000       -10.00
    P1         1.09000       -10.00
    P2         1.19000       -10.00
    P3         1.29000       -10.00

    """
  with_tool(() => {
    expect run_from(saved, "--tolerance 10000 --threads 1 --worst 0", input)
      == CommandResult { stdout }
  })
}

test "a floor that settles at once does so with --start too" with scenarios {
  verdict = "Settled: every imbalance is within 10 pm, and no correction is in transit.\n\n"
  var input = "benchmark BM 0\nlevel BM P0 0.99 10000\n", named: List<Int> = [0]
  for from in 0..36 {
    for to in [from + 1, from + 6] {
      if to >= 36 or (to == from + 1 and to % 6 == 0) { continue }
      input.add("level P{from} P{to} 0 1\n")
      named.push_unique(to)
    }
  }

  names = named.map(at => "P{at}".pad_end(11))
  saved = "{verdict}marker  height (m)\nBM         0.00000  fixed\n"
    + names.map(name => "{name}1.00000\n").join("")
  stdout = "{verdict}marker  height (m)  change (mm)\nBM         0.00000         0.00  fixed\n"
    + names.map(name => "{name}0.99000       -10.00\n").join("")
  with_tool(() => {
    expect run_from(saved, "--limit 100000 --threads 1 --worst 0", input)
      == CommandResult { stdout }
  })
}

// A leg is 10^power meters long.
type Power = Int where 0 <= it <= 6
type Leg { from: Place, to: Place, millimeters: i16, power: Power }

// Every marker hangs on marker 0, so a loose tie leaves them all loose together.
fn tied_survey(tie: Power, legs: [Leg]) -> Text {
  var input = "benchmark BM 0\nlevel BM 0 1 {10.pow(tie)}\n"
  for at in 1..12 { input.add("level {at / 2} {at} 0 1\n") }
  for leg in legs {
    if leg.from == leg.to { continue }
    input.add("level {leg.from} {leg.to} {leg.millimeters}e-3 {10.pow(leg.power)}\n")
  }

  input
}

fn words_without_changes(output: Str) -> List<Text> {
  parts = output.split_text("\n\n").list()
  rows = parts[1].lines().map(row => row.words().list()[..2].join(" "))
  [parts[0], rows.join("\n"), parts[2]]
}

test "unless the limit is 0, --start only adds the changes" (
  tie: Power,
  legs: List<Leg>,
  millimeters: [i16?; 12],
  tolerance: Power,
  limit: u8,
) with scenarios {
  var saved = "marker height (m)\n"
  for name, listed in millimeters {
    if listed is some(height) { saved.add("{name} {height}e-3\n") }
  }

  input = tied_survey(tie, legs)
  limits = "--tolerance {100.pow(tolerance)} --limit {1 + Int(limit).pow(2)}"
  options = "--threads 1 {limits} {each("", "--no-fold")}"
  with_tool(() => {
    (started, afresh) = (run_from(saved, options, input), run_command(options, input: input))
    expect started.exit_code == afresh.exit_code
    expect words_without_changes(started.stdout) == words_without_changes(afresh.stdout)
  })
}
