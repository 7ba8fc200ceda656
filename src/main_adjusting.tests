// These tests adjust surveys with the whole command, and try its limit, threads and folding.
import server/scenarios { CommandResult, run_command }
import ./main {
  at_limit, junctions_and_line, limit_advice, open_loop, small_loop, unadjusted_open_loop,
  with_tool,
}

test "a loop's misclosure is shared out by length, however it's run" with scenarios {
  stdout = """
    Settled: every imbalance is within 10 pm, and no correction is in transit.

    marker  height (m)
    a          1.00000  fixed
    b          1.99900
    c          3.99800

    Measurements that fit worst:
    line  from  to  measured (m)  misfit (mm)  mm/sqrt(km)
       4  c     a       -2.99400         4.00         2.00
       2  a     b        1.00000         1.00         1.00

    """
  options = "{each("", "--threads 2", "--threads 256")} {each("", "--fold-lines", "--no-fold")}"
  with_tool(() => {
    expect run_command("--worst 2 {options}", input: small_loop) == CommandResult { stdout }
  })
}

test "the example's misread crossing fits worst" with scenarios {
  with_tool(() => {
    expect run_command("polder.txt --worst 1 {each("", "--no-fold")}").stdout
      .contains("10  D2    D4")
  })
}

test "a survey of benchmarks alone still shows its misfits" with scenarios {
  with_tool(() => {
    result =
      run_command(each("-", "- --no-fold"), input: "benchmark a 0\nbenchmark b 1\nlevel a b 0.998")
    expect result.exit_code == 0 and result.stdout.ends_with("0.99800        -2.00         2.00\n")
  })
}

test "a ring with two markers at each kilometer shares out its error evenly" with scenarios {
  var input = "benchmark A0 2\n"
  var stdout = "Settled: every imbalance is within 10 pm, and no correction is in transit.\n\n"
  stdout.add("marker  height (m)\n")
  for km in 0..300 {
    input.add("level A{km} B{km} 0 2\n")
    input.add("level B{km} A{(km + 1) % 300} {if km == 299 { "0.03" } else { "0" }} 998\n")
    height = (2.0 - F64(km) / 10_000.0).to_fixed(5)
    stdout.add("{"A{km}".pad_end(11)}{height}{if km == 0 { "  fixed" } else { "" }}\n")
    stdout.add("{"B{km}".pad_end(11)}{height}\n")
  }

  stdout += """

    Measurements that fit worst:
    line  from  to  measured (m)  misfit (mm)  mm/sqrt(km)
       3  B0    A1       0.00000         0.10         0.10
       5  B1    A2       0.00000         0.10         0.10
       7  B2    A3       0.00000         0.10         0.10

    """
  with_tool(() => {
    expect run_command("--worst 3", input: input) == CommandResult { stdout }
  })
}

test "--tolerance decides the verdict, to the picometer" with scenarios {
  twice = "benchmark a 0\nlevel a b 0\nlevel a b 0.000000001\n"
  with_tool(() => {
    settled = run_command("--no-fold --limit 0 --tolerance 500", input: twice)
    expect settled.exit_code == 0
    expect settled.stdout.starts_with("Settled: every imbalance is within 500 pm")
    expect run_command("--no-fold --limit 0 --tolerance 499", input: twice).exit_code == 1
  })
}

test "a run that reaches its limit says so" with scenarios {
  stdout = """
    NOT SETTLED: a thread reached the limit of 1 adjustment, with 2 markers out of tolerance.

    marker  height (m)
    a          1.00000  fixed
    b          2.00000
    c          4.00180

    """
  with_tool(() => {
    expect run_command("--no-fold --limit 1 --worst 0", input: small_loop) == at_limit(stdout)
  })
}

test "a run at its limit counts every marker that's out of tolerance, and no other" with scenarios {
  // Two spurs in three get two different rises, and one step isn't enough to settle such a spur.
  spurs = List.filled_by(450, at => "level a {at} 0\nlevel a {at} {at % 3 - 1}\n")
  with_tool(() => {
    expect run_command("--no-fold --limit 20", input: "benchmark a 0\n" + spurs.join("")).stdout
        .lines()[0]
      == "NOT SETTLED: a thread reached the limit of 20 adjustments, with 300 markers out of tolerance."
  })
}

test "a verdict names the limit, and counts a single marker" with scenarios {
  input = "benchmark A 0\nlevel A B 1\nlevel A B 1.000000002\n"
  stdout = """
    NOT SETTLED: a thread reached the limit of 0 adjustments, with 1 marker out of tolerance.

    marker  height (m)
    A          0.00000  fixed
    B          1.00000

    """
  with_tool(() => {
    expect run_command("--no-fold --limit 0 --tolerance 999 --worst 0", input: input)
      == at_limit(stdout)
  })
}

test "--stats reports the threads' work on standard error" with scenarios {
  stats = """
    thread  adjustments  corrections sent  letters sent  letters received
         1            3                 0             0                 0
    The token made 1 lap.

    """
  with_tool(() => {
    expect run_command("--no-fold --stats --limit 3", input: small_loop).stderr
      == stats + limit_advice
  })
}

// Returns one column of what --stats printed, with a number for each thread.
fn stats_column(result: CommandResult, column: Size) -> List<Int> {
  result.stderr.lines()
    .filter(line => line.starts_with(" "))
    .filter_map(line => line.words().get(column)?.replace(",", "").to_int())
}

// A line of markers from one benchmark, whose legs are each leveled twice and don't agree.
fn long_line(markers: Size) -> Text {
  legs = List.filled_by(markers - 1, at => "level {at} {at + 1} 0\nlevel {at} {at + 1} {at % 7}\n")
  "benchmark 0 0\n" + legs.join("")
}

test "--threads says how many threads work, and --limit how much each may do" with scenarios {
  (threads, limit) = (each(1, 2, 5), each(1, 100))
  with_tool(() => {
    result =
      run_command("--no-fold --stats --threads {threads} --limit {limit}", input: long_line(200))
    expect stats_column(result, 1) == List.filled(threads, limit)
  })
}

test "lines are folded unless --no-fold is given" with scenarios {
  folded = """
    Settled: every imbalance is within 10 pm, and no correction is in transit.

    marker  height (m)
    A          0.00000  fixed
    B          1.01000
    C          2.02000

    Measurements that fit worst:
    line  from  to  measured (m)  misfit (mm)  mm/sqrt(km)
       2  A     B        1.00000       -10.00        10.00
       3  B     C        1.00000       -10.00        10.00
       4  C     A       -2.03000       -10.00        10.00

    """
  with_tool(() => {
    expect run_command("--limit 0", input: open_loop) == CommandResult { stdout: folded }
    expect run_command("--no-fold --limit 0", input: open_loop) == at_limit(unadjusted_open_loop)
  })
}

test "a run that's folded first exits by its own verdict" with scenarios {
  (limit, exit_code, verdict) = each((1, 1, "NOT SETTLED"), (1000, 0, "Settled"))
  with_tool(() => {
    result = run_command("{each("", "--fold-lines")} --limit {limit}", input: junctions_and_line())
    expect result.exit_code == exit_code and result.stdout.starts_with(verdict)
  })
}

test "each of the two runs has the threads, the limit and a table, with nothing to fold too"
    with scenarios {
  legs = List.filled_by(
    200,
    at => "level {at} {(at + 1) % 200} 0\nlevel {at} {(at + 2) % 200} {at % 7}\n",
  )
  (threads, limit) = (each(1, 2, 5), each(1, 100))
  with_tool(() => {
    result = run_command(
      "--stats --threads {threads} --limit {limit}",
      input: "benchmark 0 0\n" + legs.join(""),
    )
    expect stats_column(result, 1) == List.filled(2 * threads, limit)
    expect result.exit_code == 1 and result.stdout.starts_with("NOT SETTLED")
  })
}
