#!/usr/bin/env python3
"""Checks that the built program's default threads aren't far slower than one.

Scripts run side by side, so this counts the busiest thread's adjustments in place of the time. One
takes up to twice as long when there's mail.
"""
import os
import random
import subprocess
import sys

sys.dont_write_bytecode = True
import districts


def run(survey, options, cores=4):
    """Returns the exit code, and each thread's adjustments in the first run and in the second."""
    command = [os.environ["PROGRAM"], "--stats", *options.split()]
    env = {**os.environ, "STET_CORES": str(cores)}
    done = subprocess.run(command, input=survey, capture_output=True, text=True, timeout=240, env=env)
    tables = [table.splitlines() for table in done.stderr.replace(",", "").split("letters received")[1:]]
    return done.returncode, *([int(row.split()[1]) for row in table if row.startswith(" ")] for table in tables)


def expect_as_quick_as_one_thread(name, survey):
    code, first, second = run(survey, "--threads 1")
    assert code == 0, name
    alone = sum(first + second)
    code, first, second = run(survey, f"--limit {alone}")
    assert code == 0 and max(first) + max(second) <= alone, (name, alone, first, second)


expect_as_quick_as_one_thread("the review's", districts.nodes(random.Random(1), 50, 4))

rng = random.Random(1)
for _ in range(12):
    side, benchmark_count = rng.randint(12, 28), rng.choice([1, 2, 4, 10, 50])
    expect_as_quick_as_one_thread((side, benchmark_count), districts.nodes(rng, side, benchmark_count))

# With benchmarks all over, one thread is done in 0.1 s. Two make few more adjustments, but spend a second on mail.
assert len(run(districts.nodes(random.Random(1), 30, 300), "")[1]) == 1

# Many benchmarks don't help if they're all along one edge.
coast = "".join(f"benchmark N{at}{marker} 0\n" for at in range(50) for marker in "ab")
expect_as_quick_as_one_thread("coast", coast + districts.nodes(rng, 25, 0))

# A marker's legs can also outweigh one of them by their number.
spokes = "".join(f"level H{rng.randrange(4)} P{at} 0 {rng.randint(100, 600)}\n" for at in range(2500))
expect_as_quick_as_one_thread("hubs", districts.floor(0, 300, 300, 0.5) + spokes)

# Where threads do help, there's still one for each core. The ring folds away, so it's in full_size.py.
for survey in [districts.sections(rng), districts.grid(rng), districts.sections(rng, apart=(800, 1200))]:
    for cores in [2, 4]:
        assert [len(threads) for threads in run(survey, "--limit 0", cores)[1:]] == [cores, cores]

# --threads N is taken at its word, even where it's slow.
assert [len(threads) for threads in run(districts.nodes(rng, 50, 4), "--threads 3 --limit 0")[1:]] == [3, 3]
