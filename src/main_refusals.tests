// These tests give the whole command surveys, saved outputs and options that it has to refuse.
import server/scenarios { run_command }
import ./lines { Problem }
import ./main { Place, open_loop, refusal, run_from, with_tool }

test "bad input is refused" with scenarios {
  with_tool(() => {
    expect run_command("x") == refusal("\"x\": no such file or folder")
    expect run_command("", input: "# nothing\n") == refusal("the survey is empty")
    expect run_command("-", input: "# nothing was leveled\n\n") == refusal("the survey is empty")
    expect run_command("", input: "\nlevel a a 1")
      == refusal("line 2: a measurement needs two different markers")
    expect run_command("", input: "benchmark a 0\nlevel b c 1")
      == refusal("no measurements tie b to a benchmark")
    expect run_command("--no-fold", input: "benchmark a 0\nlevel b c 1")
      == refusal("no measurements tie b to a benchmark")
    expect run_command("--fold-lines", input: "benchmark a 0\nlevel a spur 1\nlevel b c 1")
      == refusal("no measurements tie b to a benchmark")
    for option in ["--threads 0", "--threads 257", "--tolerance 0", "--limit -1", "--worst -1"] {
      expect run_command("polder.txt {option}").exit_code == 2
    }
  })
}

test "--fold-lines with --no-fold is refused" with scenarios {
  with_tool(() => {
    result = run_command(each("--fold-lines --no-fold", "--no-fold --fold-lines"), input: open_loop)
    expect result.exit_code == 2 and result.stdout == ""
    expect result.stderr.contains("--fold-lines and --no-fold can't both be given")
  })
}

test "a bad file of heights is refused by its name and line" with scenarios {
  with_tool(() => {
    expect run_from("marker  height (m)\nB  1.01000\nC  2.02000\nB  1.01000\n", "", open_loop)
      == refusal("\"old.txt\": line 4: that name is listed twice")
    expect run_from("marker  height (m)\nB  1,01000\n", "", open_loop)
      == refusal("\"old.txt\": line 2: {Problem.bad_height.message}")
    expect run_from("last year\nmarker height (m)\nA 0\nGONE", "", "benchmark A 0\nlevel A B 1\n")
      == refusal("\"old.txt\": line 4: expected a marker's name and its height")
    expect run_from(open_loop, "", open_loop)
      == refusal("\"old.txt\": no line begins `marker height (m)`")
    expect run_command("polder.txt --start x") == refusal("\"x\": no such file or folder")
  })
}

test "a loop with no benchmark is refused by its first marker" with scenarios {
  options = each("", "--fold-lines", "--no-fold")
  with_tool(() => {
    expect run_command(options, input: "benchmark a 0\nlevel b c 1\nlevel c d 1\nlevel d b -2\n")
      == refusal("no measurements tie b to a benchmark")
  })
}

test "an earlier height doesn't tie a marker" with scenarios {
  with_tool(() => {
    expect run_from(
      "marker height (m)\nb 1\nc 2\n",
      each("", "--no-fold"),
      "benchmark a 0\nlevel b c 1",
    ) == refusal("no measurements tie b to a benchmark")
  })
}

// Returns the first marker in the legs that no chain of them ties to a benchmark.
fn first_untied(legs: [(Place, Place)], benchmarks: Set<Place>) -> Place? {
  var tied = copy benchmarks
  for _ in legs {
    for (from, to) in legs {
      if tied.has(from) or tied.has(to) { tied.extend([from, to]) }
    }
  }

  // A leg's ends are both tied, or else neither is.
  legs.map(((from, _)) => from).first_where(name => not tied.has(name))
}

test "a survey is refused by the first marker that isn't tied, folded or not" (
  pairs: List<(Place, Place)>,
  benchmarks: Set<Place>,
) with scenarios {
  legs = pairs.filter(((from, to)) => from != to)
  input = legs.map(((from, to)) => "level {from} {to} 1\n").join("")
    + benchmarks.map(name => "benchmark {name} 0\n").join("")
    + "benchmark apart 0\n"
  options = each("", "--fold-lines", "--no-fold")
  with_tool(() => {
    result = run_command(options, input: input)
    if first_untied(legs, benchmarks) is some(name) {
      expect result == refusal("no measurements tie {name} to a benchmark")
    } else {
      expect result.exit_code == 0
    }
  })
}
