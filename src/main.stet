// level [OPTIONS] [FILE]
part main_claims

import cli
import cores
import io
import system
import ./accuracy { Class, Findings }
import ./adjustment { Outcome, Settings }
import ./comparison { Score }
import ./earlier { NoHeading }
import ./folding { Folded }
import ./lines { InvalidLine }
import ./network { EarlierHeights, Network, Picometers, Tolerance, Unanchored }
import ./record { Record }
import ./report
import ./staffing
import ./survey { OverCapacity, Survey }
import ./threads { ThreadCount }
import ./verdict { benchmarks_are_kept }

// Adjusts a leveling network, and prints its heights and the measurements that fit worst.
// Each line of the survey is `benchmark NAME HEIGHT` or `level FROM TO RISE [LENGTH]`, in meters.
data Options {
  file: cli.FileOrDash?,  // the survey, or else standard input
  threads: ThreadCount?,  // how many threads (default: as many as help, up to one for each core)
  tolerance: Tolerance = 10,  // the mean misfit that a settled marker may have, in picometers
  limit: Size = 500_000_000,  // the most adjustments that one thread may make
  worst: Size = 10,  // how many of the measurements that fit worst to list, and how many suspects
  class: Class?,  // check the survey against this class of accuracy, in mm per root kilometer
  start: cli.File?,  // show each height's change since this saved output (--limit 0 starts there)
  fold_lines: Bool,  // settle the junctions first, which is the default
  no_fold: Bool,  // adjust every marker from the start, which is far slower if lines are long
  stats: Bool,  // print what each thread did, on standard error
} where not (fold_lines and no_fold), "--fold-lines and --no-fold can't both be given"

Options is cli.Cli {
  file as "FILE", class as "--class K", start as "--start FILE"
}

table Exit    | code: u8 {
  settled     | 0
  at_limit    | 1
  bad_input   | 2
  output_lost | 3
  failed      | 4
}

type EmptySurvey {}
type UntiedMarker { name: Text }

fn read_survey(options: Options) -> Survey {
  surveyed = survey.read_from(
    io.reader_or_stdin(options.file?.path()),
    keeps_records: options.class is not none,
  )
  if surveyed.network.markers.is_empty() { fail EmptySurvey {} }
  surveyed
}

fn read_earlier_heights(surveyed: Survey, options: Options) -> EarlierHeights? {
  options.start.map(file => earlier.read_from(io.reader(file.path()), surveyed.names))
}

// Makes one run of the threads.
fn adjust_from(network: Network, take start: List<Picometers>, options: Options) -> Outcome {
  proved require start.size == network.markers.size, benchmarks_are_kept(network, start)

  thread_count = options.threads else staffing.useful_threads(network, cores.count())
  settings = Settings { threads: thread_count, tolerance: options.tolerance, limit: options.limit }
  outcome = adjustment.run(network, start, settings)
  if options.stats { io.print_error(report.traffic(outcome.tallies)) }
  outcome
}

// Makes a run on the junctions alone, and returns the heights that it gives the whole network. They
// needn't settle, since the verdict comes from the run that starts there.
fn adjust_junctions(
  edit network: Network,
  earlier: EarlierHeights?,
  options: Options,
) -> List<Picometers> {
  claim network.markers == old network.markers and network.measurements == old network.measurements
  claim result.size == network.markers.size and benchmarks_are_kept(network, result)

  // The network is given up for this run, so that a mesh isn't in memory twice.
  folded = folding.fold(replace(edit network, Network.new([], [])))
  outcome = adjust_from(folded.junctions, folded.first_heights(earlier), options)
  network = folded.whole_network()
  folded.unfold(outcome.heights)
}

// Returns the outcome of a run on the whole network. Unless --no-fold is given, one on the
// junctions comes first.
fn adjust_network(edit network: Network, earlier: EarlierHeights?, options: Options) -> Outcome {
  // Only the survey as it was given can be refused, so folding has no say in that.
  claim fails == (Network.check_ties(old network) failed _)
  claim network.markers == old network.markers and network.measurements == old network.measurements

  claim before adjustment.run(_, start, _) {
    if options.no_fold and options.limit == 0 {
      start == (old network).first_heights(earlier)
    } else if options.no_fold {
      start == (old network).carried_heights()
    }
  }

  network.check_ties()

  // Earlier heights put all of a sinking into the legs that tie the sunken part. If those are long,
  // they pull too weakly to move it, so only a run that adjusts nothing starts there.
  earlier_to_start_from = if options.limit == 0 { earlier } else { none }
  start = if options.no_fold {
    network.first_heights(earlier_to_start_from)
  } else {
    adjust_junctions(edit network, earlier_to_start_from, options)
  }

  adjust_from(network, start, options)
}

// Returns none if there's no class to meet, or the run didn't settle.
fn check_class(surveyed: Survey, outcome: Outcome, options: Options) -> Findings? {
  if outcome.verdict is not :settled { return none }
  accuracy.check(surveyed.point_count(), surveyed.records, try options.class, options.worst)
}

// Returns the error if any of the output was lost.
fn print_results(
  surveyed: Survey,
  earlier: EarlierHeights?,
  outcome: Outcome,
  findings: Findings?,
  options: Options,
) -> io.Error? {
  var text = report.results(surveyed, outcome, options.worst, earlier)
  if findings is some(found) { text.add("\n{report.findings(surveyed, found)}") }
  io.write_stdout(text) catch e { return e }
  none
}

// This follows the output, where it doesn't scroll away.
fn warn_if_cut_short(surveyed: Survey) {
  if surveyed.unended_line is some(line) {
    io.print_error("level: line {line} has no line ending, so the survey may be cut short")
  }
}

fn stop(exit: Exit, message: Str) -> u8 {
  io.report(exit.code, "level: {system.unquoted_line(message)}")
}

// Returns the exit code, and gives the closing message of any but 0.
fn conclude(outcome: Outcome, findings: Findings?, output_error: io.Error?) -> u8 {
  claim (result == 0)
    == (output_error is none and outcome.verdict is :settled and findings?.has_passed != false)

  if output_error is some(e) { return stop(:output_lost, "the output is incomplete: {e}") }
  if findings is some(found) and not found.has_passed {
    return stop(:failed, "the survey isn't shown to meet class {found.class}")
  }

  if outcome.verdict is :settled { return Exit.settled.code }
  stop(:at_limit, "these heights aren't final. See --limit in --help")
}

// Returns the exit code, or fails if the input is refused.
fn process_survey(options: Options) -> u8 {
  // A script can trust an exit code of 0.
  claim if succeeds and result == 0 { has_settled_whole_survey() and io.write_stdout returned _ }
  claim if succeeds and result == 0 and options.class is some(class) { has_met_class(class) }

  claim before adjustment.run(network, start, _) { may_start_from(network, start, options) }
  claim before Folded.unfold(_, heights) { are_latest_heights(heights) }
  claim before accuracy.check(point_count, records, class, most_suspects) {
    may_check(point_count, records, class, most_suspects, options)
  }

  claim before report.findings(shown, found) { are_latest_findings(shown, found) }
  claim before report.results(shown, outcome, _, _) {
    are_latest_heights(outcome.heights) and benchmarks_are_kept(shown.network, outcome.heights)
  }

  var surveyed = read_survey(options)
  earlier = read_earlier_heights(surveyed, options)
  outcome = adjust_network(edit surveyed.network, earlier, options) catch Unanchored(e) {
    fail UntiedMarker { name: surveyed.names.get(e.marker) }
  }

  findings = check_class(surveyed, outcome, options)
  output_error = print_results(surveyed, earlier, outcome, findings, options)
  warn_if_cut_short(surveyed)
  conclude(outcome, findings, output_error)
}

fn main() -> u8 {
  options = cli.read<Options>("level") catch e { return cli.report(e) }
  process_survey(options) catch failure {
    stop(:bad_input, match failure {
      io.Error(e) => "{e}"
      InvalidLine(e) => e.message()
      OverCapacity(_) => "the survey's rises and weights add up to too much for exact sums"
      EmptySurvey(_) => "the survey is empty"
      UntiedMarker(e) => "no measurements tie {e.name} to a benchmark"
      NoHeading(e) => "\"{e.file}\": no line begins `marker height (m)`"
    })
  }
}
