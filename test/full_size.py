#!/usr/bin/env python3
"""Runs the built program on real threads, on networks of thousands of markers.

Each network's best heights are known. It starts out exact, and then each loop gets an error that's
shared among its measurements by length, which is just what least squares takes out again.
"""
import os
import random
import subprocess
import sys

sys.dont_write_bytecode = True
import districts

random.seed(1)

# Folding leaves the threads no lines to work on, so most networks are run both ways.
both_ways = ["", "--no-fold"]


def polders(side, markers_per_line, benchmark_count, lengths=(100, 200, 300, 400)):
    """Returns the survey of a grid of dikes, its benchmarks, and its heights in units of 0.01 mm."""
    heights, lines = {}, []
    errors = {(x, y): random.randint(-9, 9) for x in range(side) for y in range(side)}

    def add_dike(start, end, error):
        names = [start] + [f"{start}-{end}.{n}" for n in range(markers_per_line)] + [end]
        for name in names:
            heights.setdefault(name, random.randint(-600_000, 900_000))
        for a, b in zip(names, names[1:]):
            meters = random.choice(lengths)
            rise = heights[b] - heights[a] + error * meters / 100
            lines.append(f"level {a} {b} {rise / 1e5:.7f} {meters}")

    for i in range(side):
        for j in range(side + 1):
            add_dike(f"{i},{j}", f"{i + 1},{j}", errors.get((i, j), 0) - errors.get((i, j - 1), 0))
            add_dike(f"{j},{i}", f"{j},{i + 1}", errors.get((j - 1, i), 0) - errors.get((j, i), 0))

    benchmarks = random.sample(list(heights), benchmark_count)
    lines += [f"benchmark {name} {heights[name] / 1e5:.5f}" for name in benchmarks]
    random.shuffle(lines)
    return "\n".join(lines), benchmarks, heights


def run(survey, options):
    command = [os.environ["PROGRAM"], "--worst", "0", *options.split()]
    done = subprocess.run(command, input=survey, capture_output=True, text=True, timeout=240)
    assert done.stdout, (options, done.stderr)
    verdict, _, _, *rows = done.stdout.splitlines()
    heights = {row.split()[0]: round(float(row.split()[1]) * 1e5) for row in rows}
    return done.returncode, verdict.split(":")[0], heights


def expect_settled(network, options, ways=both_ways):
    survey, _, best = network
    for way in ways:
        code, verdict, heights = run(survey, f"{options} {way}")
        assert (code, verdict) == (0, "Settled"), (options, way, code, verdict)
        assert heights == best, f"{options} {way}: wrong heights"


dikes = polders(side=15, markers_per_line=10, benchmark_count=60)  # 5,056 markers
for threads in [1, 2, 4, 16]:
    expect_settled(dikes, f"--threads {threads}")

expect_settled(polders(side=99, markers_per_line=0, benchmark_count=100), "")  # 10,000 markers
expect_settled(polders(side=5, markers_per_line=300, benchmark_count=1), "--threads 4", ways=[""])

# Unfolded, these spurs reach the limit.
spurs = "".join(f"level H S{n} 0.5 30\n" for n in range(4000))
hub = {"BM": 0, "H": 100_100} | {f"S{n}": 150_100 for n in range(4000)}
assert run("benchmark BM 0\nlevel BM H 1.000\nlevel H BM -1.002\n" + spurs, "") == (0, "Settled", hub)

# Short runs spend most of their time ending, which is where threads are likeliest to race.
for threads in [2, 3, 4, 8] * 25 + [256]:
    expect_settled(polders(side=4, markers_per_line=8, benchmark_count=40), f"--threads {threads}")

survey, benchmarks, best = dikes
for options in ["--limit 50", "--limit 5000 --no-fold"]:
    code, verdict, heights = run(survey, f"--threads 4 {options}")
    assert (code, verdict) == (1, "NOT SETTLED"), (options, code, verdict)
    assert all(heights[name] == best[name] for name in benchmarks)

# The largest rises, with the largest and smallest weights, don't overflow.
climb = "".join(f"level {n} {n + 1} 1000000 1\nlevel 0 {n + 1} -1000000 1000000\n" for n in range(30))
steep = "benchmark 0 1000000\n" + climb
assert run(steep, "--threads 3 --no-fold") == run(steep, "")

# Enough of them would, though each line is in range, so that survey is refused.
cliffs = "".join(f"level u{n} u{n + 1} 1000000\nlevel d{n} d{n + 1} -1000000\n" for n in range(30_000))
chasm = "benchmark u0 0\nbenchmark d0 0\n" + cliffs + "level u30000 d30000 0 1\n" * 30_000
refused = subprocess.run(os.environ["PROGRAM"], input=chasm, capture_output=True, text=True, timeout=240)
assert (refused.returncode, refused.stdout) == (2, ""), refused.stderr
assert refused.stderr == "level: the survey's rises and weights add up to too much for exact sums\n"


def expect_agreement(survey, first_options, *other_options):
    """The best heights aren't known here, and one that's near a half may print either way."""
    code, _, heights = run(survey, first_options)
    for options in other_options:
        other_code, _, others = run(survey, options)
        assert (code, other_code) == (0, 0), (first_options, options, code, other_code)
        assert all(abs(height - others[name]) <= 1 for name, height in heights.items()), options


# One thread always takes the same steps. With a fixed overshoot, each of these needs 200 million.
for make in [districts.ring, districts.sections, districts.grid]:
    expect_agreement(make(random.Random(1)), "--no-fold --threads 1 --limit 80000000", *both_ways)

# Combs with uneven legs are where waves are likeliest to build up between threads.
for threads in [2, 3, 4]:
    legs = [(f"0-{y}", f"0-{y + 1}", 300) for y in range(19)]
    legs += [(f"{x}-{y}", f"{x + 1}-{y}", random.randint(20, 900)) for x in range(30) for y in range(20)]
    comb = districts.survey(random, ["3-3", "20-15", "30-9"], legs)
    expect_agreement(comb, f"--no-fold --threads {threads}", "")

# A short leg between long ones magnifies both the tolerance and the work, by the ratio of lengths.
lengths = [10**n for n in range(7)]
uneven = polders(side=5, markers_per_line=3, benchmark_count=40, lengths=lengths)
expect_settled(uneven, "--tolerance 1", ways=["", "--no-fold --threads 1"])

# Between threads that work is mail, so they get a limit, or else lengths of up to 10 km.
assert run(uneven[0], "--no-fold --tolerance 1 --threads 3 --limit 50000")[:2] == (1, "NOT SETTLED")
less_uneven = polders(side=5, markers_per_line=3, benchmark_count=40, lengths=lengths[:5])
expect_settled(less_uneven, "--tolerance 1 --threads 3")


def tallies(survey, options):
    """Returns each thread's row of --stats, as on a machine with four cores."""
    command = [os.environ["PROGRAM"], "--stats", *options.split()]
    env = {**os.environ, "STET_CORES": "4"}
    done = subprocess.run(command, input=survey, capture_output=True, text=True, timeout=240, env=env)
    rows = [row for row in done.stderr.replace(",", "").splitlines() if row.startswith(" ")]
    return [[int(count) for count in row.split()] for row in rows]


# By default there's a thread for each 250 markers, up to one for each core.
for markers, threads in [(499, 1), (500, 2), (999, 3), (5000, 4)]:
    assert len(tallies(districts.ring(random, markers), "--no-fold --limit 0")) == threads, markers

# That goes by each run's own markers, and this ring folds down to its 20 benchmarks.
assert len(tallies(districts.ring(random, 5000), "--limit 0")) == 1 + 4

# Merging keeps traffic small. These threads are never idle, so the bound holds for any schedule.
busy = tallies(districts.grid(random), "--no-fold --limit 100000")
assert [adjustments for _, adjustments, *_ in busy] == [100_000] * 4, busy
assert all(0 < letters_sent <= 400 for *_, letters_sent, _ in busy), busy

# A run whose heights were lost doesn't exit as a settled one does.
if os.path.exists("/dev/full"):
    with open("/dev/full", "w") as full:
        lost = subprocess.run(os.environ["PROGRAM"], input=b"benchmark a 0", stdout=full, stderr=subprocess.PIPE)
    assert lost.returncode == 3, lost
    assert lost.stderr.startswith(b"level: line 1 has no line ending, so the survey may be cut short\n"), lost
