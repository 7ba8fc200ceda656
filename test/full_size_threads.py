#!/usr/bin/env python3
"""Checks that the built program's default threads aren't far slower than one.

Scripts run side by side, so this counts the busiest thread's adjustments in place of the time. One
takes up to twice as long when there's mail.
"""
import os
import random
import subprocess
import sys

sys.dont_write_bytecode = True
import districts


def run(survey, options, cores=4):
    """Returns the exit code, and each thread's adjustments in the first run and in the second."""
    command = [os.environ["PROGRAM"], "--stats", *options.split()]
    env = {**os.environ, "STET_CORES": str(cores)}
    done = subprocess.run(command, input=survey, capture_output=True, text=True, timeout=240, env=env)
    tables = [table.splitlines() for table in done.stderr.replace(",", "").split("letters received")[1:]]
    return done.returncode, *([int(row.split()[1]) for row in table if row.startswith(" ")] for table in tables)


def expect_as_quick_as_one_thread(name, survey):
    code, first, second = run(survey, "--threads 1")
    assert code == 0, name
    by_default = run(survey, f"--limit {max(first + second)}")
    assert by_default[0] == 0, (name, first, second, by_default)


expect_as_quick_as_one_thread("the review's", districts.nodes(random.Random(1), 50, 4))
