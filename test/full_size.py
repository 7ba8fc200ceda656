#!/usr/bin/env python3
"""Adjusts networks of thousands of markers with the built program, on real threads."""
import os
import random
import sys
from collections import namedtuple

sys.dont_write_bytecode = True
import districts
import program
from program import TICK

rng = random.Random(1)

# Folding leaves the threads no lines to work on, so most networks are run both ways.
both_ways = ["", "--no-fold"]

Polders = namedtuple("Polders", "survey benchmarks best_heights")


def polders(side, markers_per_line, benchmark_count, lengths=(100, 200, 300, 400)):
    """Levels a grid of dikes whose best heights are known.

    It starts out exact, in units of 0.01 mm. Then each loop gets an error that's shared among its
    measurements by length, which is just what least squares takes out again.
    """
    heights, lines = {}, []
    errors = {(x, y): rng.randint(-9, 9) for x in range(side) for y in range(side)}

    def add_dike(start, end, error):
        names = [start] + [f"{start}-{end}.{n}" for n in range(markers_per_line)] + [end]
        for name in names:
            heights.setdefault(name, rng.randint(-600_000, 900_000))
        for a, b in zip(names, names[1:]):
            meters = rng.choice(lengths)
            rise = heights[b] - heights[a] + error * meters / 100
            lines.append(f"level {a} {b} {rise / 1e5:.7f} {meters}")

    for i in range(side):
        for j in range(side + 1):
            add_dike(f"{i},{j}", f"{i + 1},{j}", errors.get((i, j), 0) - errors.get((i, j - 1), 0))
            add_dike(f"{j},{i}", f"{j},{i + 1}", errors.get((j - 1, i), 0) - errors.get((j, i), 0))

    benchmarks = rng.sample(list(heights), benchmark_count)
    lines += [f"benchmark {name} {heights[name] / 1e5:.5f}" for name in benchmarks]
    rng.shuffle(lines)
    return Polders("\n".join(lines), benchmarks, {name: ticks * TICK for name, ticks in heights.items()})


def adjust(survey, options):
    return program.run(survey, f"--worst 0 {options}", timeout=240)


def expect_settled(network, options, ways=both_ways):
    for way in ways:
        result = adjust(network.survey, f"{options} {way}")
        assert result.ending() == (0, "Settled"), (options, way, result.ending())
        assert result.heights() == network.best_heights, f"{options} {way}: wrong heights"


def expect_agreement(survey, first_options, *other_options):
    """This is for a survey whose best heights aren't known."""
    first = adjust(survey, first_options)
    for options in other_options:
        other = adjust(survey, options)
        assert (first.code, other.code) == (0, 0), (first_options, options, first.code, other.code)
        others = other.heights()
        assert all(abs(height - others[name]) <= TICK for name, height in first.heights().items()), options


def any_number_of_threads_finds_the_best_heights(dikes):
    for threads in [1, 2, 4, 16]:
        expect_settled(dikes, f"--threads {threads}")


def a_mesh_settles():
    expect_settled(polders(side=99, markers_per_line=0, benchmark_count=100), "")  # 10,000 markers


def long_lines_and_many_spurs_settle_when_folded():
    expect_settled(polders(side=5, markers_per_line=300, benchmark_count=1), "--threads 4", ways=[""])

    # Unfolded, these spurs reach the limit.
    spurs = "".join(f"level H S{n} 0.5 30\n" for n in range(4000))
    result = adjust("benchmark BM 0\nlevel BM H 1.000\nlevel H BM -1.002\n" + spurs, "")
    assert result.ending() == (0, "Settled")
    assert result.heights() == {"BM": 0, "H": 100_100 * TICK} | {f"S{n}": 150_100 * TICK for n in range(4000)}


def short_runs_end_without_a_race():
    """They spend most of their time ending, which is where threads are likeliest to race."""
    for threads in [2, 3, 4, 8] * 25 + [256]:
        expect_settled(polders(side=4, markers_per_line=8, benchmark_count=40), f"--threads {threads}")


def a_run_at_its_limit_keeps_its_benchmarks(dikes):
    for options in ["--limit 50", "--limit 5000 --no-fold"]:
        result = adjust(dikes.survey, f"--threads 4 {options}")
        assert result.ending() == (1, "NOT SETTLED"), (options, result.ending())
        heights = result.heights()
        assert all(heights[name] == dikes.best_heights[name] for name in dikes.benchmarks)


def the_largest_rises_and_most_extreme_weights_do_not_overflow():
    climb = "".join(f"level {n} {n + 1} 1000000 1\nlevel 0 {n + 1} -1000000 1000000\n" for n in range(30))
    steep = "benchmark 0 1000000\n" + climb
    unfolded, folded = adjust(steep, "--threads 3 --no-fold"), adjust(steep, "")
    assert (unfolded.ending(), unfolded.heights()) == (folded.ending(), folded.heights())


def a_survey_that_could_overflow_is_refused():
    """Each of its lines is in range."""
    cliffs = "".join(f"level u{n} u{n + 1} 1000000\nlevel d{n} d{n + 1} -1000000\n" for n in range(30_000))
    chasm = "benchmark u0 0\nbenchmark d0 0\n" + cliffs + "level u30000 d30000 0 1\n" * 30_000
    refused = program.run(chasm)
    assert (refused.code, refused.stdout) == (2, ""), refused.stderr
    assert refused.stderr == "level: the survey's rises and weights add up to too much for exact sums\n"


def the_districts_settle_in_few_adjustments():
    """One thread always takes the same steps. With a fixed overshoot, each of these needs 200 million."""
    for make in [districts.ring, districts.sections, districts.grid]:
        expect_agreement(make(random.Random(1)), "--no-fold --threads 1 --limit 80000000", *both_ways)


def waves_do_not_build_up_between_threads():
    """That's likeliest in a comb with uneven legs."""
    for threads in [2, 3, 4]:
        legs = [(f"0-{y}", f"0-{y + 1}", 300) for y in range(19)]
        legs += [(f"{x}-{y}", f"{x + 1}-{y}", rng.randint(20, 900)) for x in range(30) for y in range(20)]
        comb = districts.survey(rng, ["3-3", "20-15", "30-9"], legs)
        expect_agreement(comb, f"--no-fold --threads {threads}", "")


def lengths_that_differ_widely_settle():
    """A short leg between long ones magnifies both the tolerance and the work, by the ratio of lengths."""
    lengths = [10**n for n in range(7)]
    uneven = polders(side=5, markers_per_line=3, benchmark_count=40, lengths=lengths)
    expect_settled(uneven, "--tolerance 1", ways=["", "--no-fold --threads 1"])

    # Between threads that work is mail, so they get a limit, or else lengths of up to 10 km.
    assert adjust(uneven.survey, "--no-fold --tolerance 1 --threads 3 --limit 50000").ending() == (1, "NOT SETTLED")
    less_uneven = polders(side=5, markers_per_line=3, benchmark_count=40, lengths=lengths[:5])
    expect_settled(less_uneven, "--tolerance 1 --threads 3")


def there_is_a_thread_for_each_250_markers_up_to_one_for_each_core():
    for markers, threads in [(499, 1), (500, 2), (999, 3), (5000, 4)]:
        result = program.run(districts.ring(rng, markers), "--stats --no-fold --limit 0", cores=4)
        assert result.thread_counts() == [threads], markers

    # That goes by each run's own markers, and this ring folds down to its 20 benchmarks.
    assert program.run(districts.ring(rng, 5000), "--stats --limit 0", cores=4).thread_counts() == [1, 4]


def merging_keeps_traffic_small():
    """These threads are never idle, so the bound holds for any schedule."""
    [busy] = program.run(districts.grid(rng), "--stats --no-fold --limit 100000", cores=4).tallies()
    assert [tally.adjustments for tally in busy] == [100_000] * 4, busy
    assert all(0 < tally.letters_sent <= 400 for tally in busy), busy


def lost_output_does_not_exit_as_settled():
    if os.path.exists("/dev/full"):
        with open("/dev/full", "w") as full:
            lost = program.run("benchmark a 0", stdout=full)
        assert lost.code == 3, lost
        assert lost.stderr.startswith("level: line 1 has no line ending, so the survey may be cut short\n"), lost


def main():
    dikes = polders(side=15, markers_per_line=10, benchmark_count=60)  # 5,056 markers
    any_number_of_threads_finds_the_best_heights(dikes)
    a_mesh_settles()
    long_lines_and_many_spurs_settle_when_folded()
    short_runs_end_without_a_race()
    a_run_at_its_limit_keeps_its_benchmarks(dikes)
    the_largest_rises_and_most_extreme_weights_do_not_overflow()
    a_survey_that_could_overflow_is_refused()
    the_districts_settle_in_few_adjustments()
    waves_do_not_build_up_between_threads()
    lengths_that_differ_widely_settle()
    there_is_a_thread_for_each_250_markers_up_to_one_for_each_core()
    merging_keeps_traffic_small()
    lost_output_does_not_exit_as_settled()


main()
