// What the tests in src/main_*.tests share. They run the real main on a simulated machine.
import server/scenarios { CommandResult, run_command }
import ./samples

pub const polder: Str = embed "../examples/polder.txt"

pub const polder_next_year: Str = embed "../examples/polder-next-year.txt"

// These are the outputs of the two examples, as a surveyor might have saved them.
pub const first_output = """
  Settled: every imbalance is within 10 pm, and no correction is in transit.

  marker  height (m)
  SLUICE     2.15000  fixed
  CHURCH    -0.42000  fixed
  D1         3.35428
  D2         3.50680
  D3         3.41801
  D4         3.27909

  Measurements that fit worst:
  line  from    to  measured (m)  misfit (mm)  mm/sqrt(km)
    10  D2      D4      -0.23320        -5.49         5.01
     8  CHURCH  D4       3.70120         2.11         2.52

  Class 3.00 mm/sqrt(km): FAILED. Records checked: 9 of 9.
  line  suspect      gap (mm)  loop (km)  score  look at lines
    10  level D2 D4     -9.95      2.175   6.75  10

  """

pub const second_output = """
  Settled: every imbalance is within 10 pm, and no correction is in transit.

  marker  height (m)  change (mm)
  SLUICE     2.15000         0.00  fixed
  CHURCH    -0.42000         0.00  fixed
  D1         3.35216        -2.12
  D2         3.49246       -14.34
  D3         3.41477        -3.24
  D5         3.19237          new

  Measurements that fit worst:
  line  from    to      measured (m)  misfit (mm)  mm/sqrt(km)
     7  CHURCH  D5           3.61200        -0.37         0.48
     6  D3      CHURCH      -3.83510        -0.33         0.37

  """

pub const small_loop = "benchmark a 1\nlevel a b 1\nlevel b c 2\nlevel c a -2.994 4000\n"

pub const open_loop = "benchmark A 0\nlevel A B 1\nlevel B C 1\nlevel C A -2.030\n"

// What open_loop gives with `--no-fold --limit 0`.
pub const unadjusted_open_loop = """
  NOT SETTLED: a thread reached the limit of 0 adjustments, with 2 markers out of tolerance.

  marker  height (m)
  A          0.00000  fixed
  B          1.00000
  C          2.03000

  Measurements that fit worst:
  line  from  to  measured (m)  misfit (mm)  mm/sqrt(km)
     3  B     C        1.00000       -30.00        30.00
     2  A     B        1.00000         0.00         0.00
     4  C     A       -2.03000         0.00         0.00

  """

// Four junctions, and a line from c to d that folds away.
pub fn junctions_and_line() -> Text {
  samples.survey_of(["a b", "a c", "a d", "b c", "b d", "c line", "line d"])
}

// A marker's name in a drawn survey.
pub type Place = Int where 0 <= it < 12

pub fn with_tool(scene: fn()) {
  scenarios.run(main, autostart: false, files: [("polder.txt", polder)], scene)
}

// Gives `saved` to --start, in the file old.txt.
pub fn run_from(saved: Str, options: Str, input: Str) -> CommandResult {
  scenarios.write_file("old.txt", saved)
  run_command("--start old.txt {options}", input: input)
}

pub fn refusal(message: Str) -> CommandResult {
  CommandResult { exit_code: 2, stderr: "level: {message}\n" }
}

pub const limit_advice = "level: these heights aren't final. See --limit in --help\n"

pub fn at_limit(stdout: Str) -> CommandResult {
  CommandResult { exit_code: 1, stdout, stderr: limit_advice }
}

pub fn below_class(class: Str, stdout: Str) -> CommandResult {
  CommandResult {
    exit_code: 4,
    stdout,
    stderr: "level: the survey isn't shown to meet class {class}\n",
  }
}
