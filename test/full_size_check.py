#!/usr/bin/env python3
"""Checks surveys of a whole district against a class, with the built program."""
import os
import random
import sys
from decimal import Decimal

sys.dont_write_bytecode = True
import districts
import program

rng = random.Random(1)


def check(lines, options):
    """Returns the exit code, and the lines of the check."""
    result = program.run("\n".join(lines), options)
    return result.code, result.findings()


def suspects(report):
    """Returns each one's line, gap, loop, score and lines to look at."""
    rows = [row.split() for row in report if row.split()[0].isdigit()]
    return [(int(row[0]), *map(float, row[-4:-1]), row[-1]) for row in rows]


def spelled_out(ranges):
    ends = [[int(end) for end in part.split("-")] for part in ranges.split(",")]
    return {line for part in ends for line in range(part[0], part[-1] + 1)}


def misread(line, meters):
    words = line.split()
    at = 2 if words[0] == "benchmark" else 3
    words[at] = f"{float(words[at]) + meters:.5f}"
    return " ".join(words)


def gap_by_threads(lines, line, left_out):
    """Adjusts the survey without the record, with no check, and returns its gap in mm."""
    rest = [text for at, text in enumerate(lines, 1) if at != line and at not in left_out]
    heights = program.run("\n".join(rest), "--worst 0").heights()
    kind, *words = lines[line - 1].split()
    if kind == "benchmark":
        return 1000 * float(Decimal(words[1]) - heights[words[0]])
    return 1000 * float(Decimal(words[2]) - heights[words[1]] + heights[words[0]])


def ten_blunders_are_found(make):
    """The district passes as it's leveled. Then one benchmark sinks, and nine legs are misread."""
    lines = make(rng).splitlines()
    passed = f"Class 6.00 mm/sqrt(km): passed. Records checked: {len(lines)} of {len(lines)}."
    assert check(lines, "--class 6") == (0, [passed]), make.__name__

    blunders = {20: 0.1} | {line: 0.02 for line in rng.sample(range(200, len(lines)), 9)}
    for line, meters in blunders.items():
        lines[line - 1] = misread(lines[line - 1], meters)
    code, report = check(lines, "--class 6")
    found = suspects(report)
    assert code == 4 and len(found) == 10 and "More records fail." not in report, report
    assert all(len(spelled_out(ranges) & blunders.keys()) == 1 for *_, ranges in found), report
    assert blunders.keys() <= spelled_out(",".join(ranges for *_, ranges in found)), report

    # The gap and the two heights are each rounded to 0.01 mm.
    for place in [0, 9]:
        line, gap, *_ = found[place]
        by_threads = gap_by_threads(lines, line, {earlier for earlier, *_ in found[:place]})
        assert abs(gap - by_threads) < 0.016, (make.__name__, line, gap, by_threads)


def scores_are_exact_at_the_limit_in_the_readme():
    """That's 1 m legs on a loop of a million kilometers, which misses by 1,000 km."""
    lengths = [1] * 500 + [999_999] * 500 + [1_000_000] * 500
    rng.shuffle(lengths)
    first = lengths.index(1, 750)
    legs = [f"level {at} {(at + 1) % 1500} {1_000_000 * (at == 7)} {meters}" for at, meters in enumerate(lengths)]
    code, report = check([*legs[first:], *legs[:first], "benchmark 0 -1000000"], "--class 1000 --tolerance 1000")
    assert (code, suspects(report)) == (4, [(1, 1e9, 1e6, 1e6, "1-1500")]), report
    assert report[-1] == "Unchecked lines: 1501", report


def no_leg_of_a_long_spur_is_checked():
    """A line of 100,000 markers leads to one small loop."""
    spur = [f"level {at} {at + 1} 1 {10 ** (at % 7)}" for at in range(100_000)]
    assert check(["benchmark 0 0", *spur, "level 100000 99999 -1"], "--class 1") == (
        0,
        ["Class 1.00 mm/sqrt(km): passed. Records checked: 2 of 100002.", "Unchecked lines: 1-100000"],
    )


def lost_output_outranks_a_failed_check():
    if os.path.exists("/dev/full"):
        with open("/dev/full", "w") as full:
            lost = program.run("benchmark a 0", "--class 3", stdout=full)
        assert lost.code == 3, lost


def main():
    for make in [districts.ring, districts.sections, districts.grid]:
        ten_blunders_are_found(make)
    scores_are_exact_at_the_limit_in_the_readme()
    no_leg_of_a_long_spur_is_checked()
    lost_output_outranks_a_failed_check()


main()
