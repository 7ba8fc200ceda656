// level [OPTIONS] [FILE]
import cli
import cores
import io
import system
import ./adjustment { Settings }
import ./network { Network, Tolerance, Unanchored }
import ./report
import ./survey { InvalidLine }
import ./threads { ThreadCount }

// With fewer markers than this, a thread spends longer waiting for mail than it saves.
const fewest_markers_per_thread = 250

// Adjusts a leveling network, and prints its heights and the measurements that fit worst.
// Each line of FILE is `benchmark NAME HEIGHT` or `level FROM TO RISE [LENGTH]`, in meters.
data Options {
  file: cli.FileOrDash?,  // the survey, or else standard input
  threads: ThreadCount?,  // how many threads (default: one for each core, if the survey is large)
  tolerance: Tolerance = 10,  // the mean misfit that a settled marker may have, in picometers
  limit: Size = 500_000_000,  // the most adjustments that one thread may make
  worst: Size = 10,  // how many of the measurements that fit worst to list
  stats: Bool,  // print what each thread did, on standard error
}

Options is cli.Cli { file as "FILE" }

table Exit    | code: u8 {
  settled     | 0
  at_limit    | 1
  bad_input   | 2
  output_lost | 3
}

type EmptySurvey {}

fn default_threads(network: Network) -> ThreadCount {
  (network.markers.size / fewest_markers_per_thread).clamp(1, cores.count())
}

fn stop(exit: Exit, message: Str) -> u8 {
  io.report(exit.code, "level: {system.unquoted_line(message)}")
}

fn adjust_and_print(options: Options) -> u8 {
  network = survey.parse(io.reader_or_stdin(options.file?.path()).read_all())
  if network.markers.is_empty() { fail EmptySurvey {} }
  settings = Settings {
    threads: options.threads else default_threads(network),
    tolerance: options.tolerance,
    limit: options.limit,
  }

  outcome = adjustment.run(network, network.carried_heights(), settings)
  if options.stats { io.print_error(report.traffic(outcome.tallies)) }
  io.write_stdout(report.results(network, outcome, settings, options.worst)) catch e {
    return stop(:output_lost, "the output is incomplete: {e}")
  }

  if outcome.verdict is :settled { Exit.settled.code } else { Exit.at_limit.code }
}

fn main() -> u8 {
  options = cli.read<Options>("level") catch e { return cli.report(e) }
  adjust_and_print(options) catch failure {
    stop(:bad_input, match failure {
      io.Error(e) => "{e}"
      InvalidLine(e) => "line {e.line}: {e.problem.message}"
      Unanchored(e) => "no measurements tie {e.name} to a benchmark"
      EmptySurvey(_) => "the survey is empty"
    })
  }
}
