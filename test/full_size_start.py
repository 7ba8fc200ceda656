#!/usr/bin/env python3
"""Levels whole districts again after they've sunk, and starts the built program from its own output."""
import os
import random
import subprocess
import sys
import tempfile
from decimal import Decimal

sys.dont_write_bytecode = True
import districts

rng = random.Random(1)


def run(survey, options, saved=None):
    """Returns the exit code and the output."""
    with tempfile.NamedTemporaryFile("w") as file:
        file.write(saved or "")
        file.flush()
        command = [os.environ["PROGRAM"], *options.split(), *(["--start", file.name] if saved else [])]
        done = subprocess.run(command, input=survey, capture_output=True, text=True, timeout=120)
    assert done.stdout, (options, done.stderr)
    return done.returncode, done.stdout


def rows(output):
    return [row.split() for row in output.split("\n\n")[1].splitlines()[1:]]


def heights(output):
    return {name: Decimal(height) for name, height, *_ in rows(output)}


def a_year_later(survey, names):
    """Sinks every marker by up to 20 mm, benchmarks too, and gives one in ten a new name."""
    sunk = {name: Decimal(rng.randint(0, 2000)) / 100_000 for name in names}
    renamed = {name: name + "x" * (rng.random() < 0.1) for name in names}
    lines = []
    for kind, name, *rest in map(str.split, survey.splitlines()):
        if kind == "benchmark":
            lines.append(f"benchmark {renamed[name]} {Decimal(rest[0]) - sunk[name]}\n")
        else:
            end, rise, meters = rest
            lines.append(f"level {renamed[name]} {renamed[end]} {Decimal(rise) - sunk[end] + sunk[name]} {meters}\n")
    return "".join(lines)


for make in [districts.ring, districts.sections, districts.grid]:
    first_survey = make(rng)
    _, saved = run(first_survey, "")
    earlier = heights(saved)
    survey = a_year_later(first_survey, earlier)

    # Among so many records, a few fail this class by chance.
    _, afresh = run(survey, "--class 3")
    best = heights(afresh)
    for way in ["", "--no-fold"]:
        code, output = run(survey, f"--class 3 {way}", saved)
        assert (code, output.split("\n\n")[-1]) == (4, afresh.split("\n\n")[-1]), (make.__name__, way)
        assert list(heights(output)) == list(best)
        for name, height, change, *_ in rows(output):
            # A height that's near a half may print either way.
            assert abs(Decimal(height) - best[name]) <= Decimal("0.00001"), name
            assert change == (f"{1000 * (Decimal(height) - earlier[name]):.2f}" if name in earlier else "new"), name

    _, carried = run(survey, "--no-fold --limit 0")
    start = {name: earlier[name] if name in earlier and not fixed else Decimal(height) for name, height, *fixed in rows(carried)}
    code, output = run(survey, "--no-fold --limit 0", saved)
    assert (code, heights(output)) == (1, start), make.__name__

# A floor of short legs sinks 10 mm as a whole, and only its long tie shows that.
for leg, tie, noise, tolerance in [(1, 500_000, 0.03, 10), (1, 10_000, 0.03, 10), (5, 5000, 0, 10_000)]:
    _, saved = run(districts.floor(1, leg, tie, noise), f"--tolerance {tolerance}")
    survey = districts.floor(0.99, leg, tie, noise)
    for way in ["", "--no-fold"]:
        # The limit stands for the time. One thread needs about 700,000 adjustments without --start.
        options = f"--tolerance {tolerance} {way}"
        code, afresh = run(survey, f"{options} --threads 1 --limit 1000000")
        started_code, output = run(survey, f"{options} --threads 1 --limit 1000000", saved)
        assert (code, started_code) == (0, 0) and heights(output) == heights(afresh), (tie, way)

        # Several threads leave the floor up to 0.1 mm off, with --start or without.
        code, output = run(survey, options, saved)
        assert code == 0 and abs(heights(output)["P0"] - Decimal("0.99")) < Decimal("0.0005"), (tie, way)

# The heaviest legs, between markers whose earlier heights are as far apart as they can be, don't overflow.
hub = "benchmark B 0\n" + "".join(f"level H S{n} 0 1\nlevel S{n} B 0 1\n" * 50 for n in range(2000))
far = "marker height (m)\nH 1000000\n" + "".join(f"S{n} -1000000\n" for n in range(2000))
code, output = run(hub, "--no-fold --threads 3", far)
assert code == 0 and set(heights(output).values()) == {0}
code, output = run(hub, "--no-fold --threads 3 --limit 0", far)
assert code == 1 and set(heights(output).values()) == {0, 1_000_000, -1_000_000}
