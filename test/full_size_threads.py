#!/usr/bin/env python3
"""Checks that the built program's default threads aren't far slower than one.

Scripts run side by side, so this counts the busiest thread's adjustments in place of the time. One
takes up to twice as long when there's mail.
"""
import random
import sys

sys.dont_write_bytecode = True
import districts
import program

rng = random.Random(1)


def run_with_stats(survey, options, cores=4):
    return program.run(survey, f"--stats {options}", cores=cores, timeout=240)


def busiest_adjustments(result):
    """Adds up the adjustments of the busiest thread in the first run, and in the second."""
    first, second = result.tallies()
    return sum(max(tally.adjustments for tally in table) for table in [first, second])


def expect_as_quick_as_one_thread(name, survey):
    alone = run_with_stats(survey, "--threads 1")
    assert alone.code == 0, name
    most = busiest_adjustments(alone)
    by_default = run_with_stats(survey, f"--limit {most}")
    assert by_default.code == 0 and busiest_adjustments(by_default) <= most, (name, most, by_default.tallies())


def nodes_with_few_benchmarks_are_as_quick():
    """One thread settles these 10,000 markers in about 2 s, and four often reach the limit."""
    expect_as_quick_as_one_thread("nodes", districts.nodes(random.Random(1), 50, 4))


def drawn_nodes_are_as_quick():
    for _ in range(12):
        side, benchmark_count = rng.randint(12, 28), rng.choice([1, 2, 4, 10, 50])
        expect_as_quick_as_one_thread((side, benchmark_count), districts.nodes(rng, side, benchmark_count))


def a_small_survey_with_benchmarks_all_over_gets_one_thread():
    """One is done in 0.1 s. Two make few more adjustments, but spend a second on mail."""
    assert run_with_stats(districts.nodes(random.Random(1), 30, 300), "").thread_counts()[0] == 1


def a_coast_is_as_quick():
    """Many benchmarks don't help if they're all along one edge."""
    coast = "".join(f"benchmark N{at}{marker} 0\n" for at in range(50) for marker in "ab")
    expect_as_quick_as_one_thread("coast", coast + districts.nodes(rng, 25, 0))


def hubs_are_as_quick():
    """A marker's legs can also outweigh one of them by their number."""
    spokes = "".join(f"level H{rng.randrange(4)} P{at} 0 {rng.randint(100, 600)}\n" for at in range(2500))
    expect_as_quick_as_one_thread("hubs", districts.floor(0, 300, 300, 0.5) + spokes)


def there_is_a_thread_for_each_core_where_that_helps():
    """The ring folds away, so it's in full_size.py."""
    for survey in [districts.sections(rng), districts.grid(rng), districts.sections(rng, apart=(800, 1200))]:
        for cores in [2, 4]:
            assert run_with_stats(survey, "--limit 0", cores).thread_counts() == [cores, cores]


def the_option_is_obeyed_even_where_it_is_slow():
    assert run_with_stats(districts.nodes(rng, 50, 4), "--threads 3 --limit 0").thread_counts() == [3, 3]


def main():
    nodes_with_few_benchmarks_are_as_quick()
    drawn_nodes_are_as_quick()
    a_small_survey_with_benchmarks_all_over_gets_one_thread()
    a_coast_is_as_quick()
    hubs_are_as_quick()
    there_is_a_thread_for_each_core_where_that_helps()
    the_option_is_obeyed_even_where_it_is_slow()


main()
