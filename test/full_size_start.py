#!/usr/bin/env python3
"""Levels whole districts again after they've sunk, and gives --start the earlier output."""
import random
import sys
from decimal import Decimal

sys.dont_write_bytecode = True
import districts
from program import TICK, run

rng = random.Random(1)


def a_year_later(survey, names):
    """Sinks every marker by up to 20 mm, benchmarks too, and gives one in ten a new name."""
    sunk = {name: Decimal(rng.randint(0, 2000)) / 100_000 for name in names}
    renamed = {name: name + "x" * (rng.random() < 0.1) for name in names}
    lines = []
    for kind, name, *rest in map(str.split, survey.splitlines()):
        if kind == "benchmark":
            lines.append(f"benchmark {renamed[name]} {Decimal(rest[0]) - sunk[name]}\n")
        else:
            end, rise, meters = rest
            lines.append(f"level {renamed[name]} {renamed[end]} {Decimal(rise) - sunk[end] + sunk[name]} {meters}\n")
    return "".join(lines)


def a_district_shows_each_change(make):
    first_survey = make(rng)
    first = run(first_survey)
    saved, earlier = first.stdout, first.heights()
    survey = a_year_later(first_survey, earlier)

    # Among so many records, a few fail this class by chance.
    afresh = run(survey, "--class 3")
    best = afresh.heights()
    for way in ["", "--no-fold"]:
        result = run(survey, f"--class 3 {way}", saved)
        assert (result.code, result.findings()) == (4, afresh.findings()), (make.__name__, way)
        assert list(result.heights()) == list(best)
        for name, height, change, _ in result.rows():
            assert abs(height - best[name]) <= TICK, name
            assert change == (f"{1000 * (height - earlier[name]):.2f}" if name in earlier else "new"), name

    # With --limit 0, the free markers that are listed start from the file.
    carried = run(survey, "--no-fold --limit 0").rows()
    start = {row.name: row.height if row.is_fixed else earlier.get(row.name, row.height) for row in carried}
    result = run(survey, "--no-fold --limit 0", saved)
    assert (result.code, result.heights()) == (1, start), make.__name__


def a_floor_shows_that_it_sank(leg, tie, noise, tolerance):
    """Its short legs sink 10 mm as a whole, and only its long tie shows that."""
    first = run(districts.floor(1, leg, tie, noise), f"--tolerance {tolerance}")
    assert first.stdout, first.stderr
    survey = districts.floor(0.99, leg, tie, noise)
    for way in ["", "--no-fold"]:
        # The limit stands for the time. One thread needs about 700,000 adjustments without --start.
        options = f"--tolerance {tolerance} {way}"
        afresh = run(survey, f"{options} --threads 1 --limit 1000000")
        compared = run(survey, f"{options} --threads 1 --limit 1000000", first.stdout)
        assert (afresh.code, compared.code) == (0, 0) and compared.heights() == afresh.heights(), (tie, way)

        # Several threads leave the floor up to 0.1 mm off, with --start or without.
        result = run(survey, options, first.stdout)
        assert result.code == 0 and abs(result.heights()["P0"] - Decimal("0.99")) < Decimal("0.0005"), (tie, way)


def the_farthest_earlier_heights_do_no_harm():
    """The heaviest legs join markers whose earlier heights are as far apart as they can be."""
    hub = "benchmark B 0\n" + "".join(f"level H S{n} 0 1\nlevel S{n} B 0 1\n" * 50 for n in range(2000))
    far = "marker height (m)\nH 1000000\n" + "".join(f"S{n} -1000000\n" for n in range(2000))

    # A run that may adjust doesn't start from them, so they leave no trace in its heights.
    result = run(hub, "--no-fold --threads 3", far)
    assert result.code == 0 and set(result.heights().values()) == {0}

    # With --limit 0 it does start there, and its imbalances don't overflow.
    result = run(hub, "--no-fold --threads 3 --limit 0", far)
    assert result.code == 1 and set(result.heights().values()) == {0, 1_000_000, -1_000_000}


def main():
    for make in [districts.ring, districts.sections, districts.grid]:
        a_district_shows_each_change(make)
    a_floor_shows_that_it_sank(leg=1, tie=500_000, noise=0.03, tolerance=10)
    a_floor_shows_that_it_sank(leg=1, tie=10_000, noise=0.03, tolerance=10)
    a_floor_shows_that_it_sank(leg=5, tie=5000, noise=0, tolerance=10_000)
    the_farthest_earlier_heights_do_no_harm()


main()
