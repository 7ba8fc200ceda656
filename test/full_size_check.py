#!/usr/bin/env python3
"""Checks surveys of a whole district against a class, with the built program."""
import os
import random
import subprocess
import sys

sys.dont_write_bytecode = True
import districts

rng = random.Random(1)


def run(lines, options):
    command = [os.environ["PROGRAM"], *options.split()]
    return subprocess.run(command, input="\n".join(lines), capture_output=True, text=True, timeout=120)


def check(lines, options):
    """Returns the exit code, and the lines of the check."""
    done = run(lines, options)
    return done.returncode, done.stdout.split("\n\n")[-1].splitlines()


def suspects(report):
    """Returns each one's line, gap, loop, score and lines to look at."""
    rows = [row.split() for row in report if row.split()[0].isdigit()]
    return [(int(row[0]), *map(float, row[-4:-1]), row[-1]) for row in rows]


def spelled_out(ranges):
    ends = [[int(end) for end in part.split("-")] for part in ranges.split(",")]
    return {line for part in ends for line in range(part[0], part[-1] + 1)}


def misread(line, meters):
    words = line.split()
    at = 2 if words[0] == "benchmark" else 3
    words[at] = f"{float(words[at]) + meters:.5f}"
    return " ".join(words)


def gap_by_threads(lines, line, left_out):
    """Adjusts the survey without the record, with no check, and returns its gap in mm."""
    rest = [text for at, text in enumerate(lines, 1) if at != line and at not in left_out]
    rows = [row.split() for row in run(rest, "--worst 0").stdout.splitlines()[3:]]
    heights = {row[0]: float(row[1]) for row in rows}
    kind, *words = lines[line - 1].split()
    if kind == "benchmark":
        return 1000 * (float(words[1]) - heights[words[0]])
    return 1000 * (float(words[2]) - heights[words[1]] + heights[words[0]])


# Each district passes as it's leveled. Then one benchmark sinks, and nine legs are misread.
for make in [districts.ring, districts.sections, districts.grid]:
    lines = make(rng).splitlines()
    passed = f"Class 6.00 mm/sqrt(km): passed. Records checked: {len(lines)} of {len(lines)}."
    assert check(lines, "--class 6") == (0, [passed]), make.__name__

    blunders = {20: 0.1} | {line: 0.02 for line in rng.sample(range(200, len(lines)), 9)}
    for line, meters in blunders.items():
        lines[line - 1] = misread(lines[line - 1], meters)
    code, report = check(lines, "--class 6")
    found = suspects(report)
    assert code == 4 and len(found) == 10 and "More records fail." not in report, report
    assert all(len(spelled_out(ranges) & blunders.keys()) == 1 for *_, ranges in found), report
    assert blunders.keys() <= spelled_out(",".join(ranges for *_, ranges in found)), report

    # The gap and the two heights are each rounded to 0.01 mm.
    for place in [0, 9]:
        line, gap, *_ = found[place]
        by_threads = gap_by_threads(lines, line, {earlier for earlier, *_ in found[:place]})
        assert abs(gap - by_threads) < 0.016, (make.__name__, line, gap, by_threads)

# This is at README.md's limit: 1 m legs on a loop of a million kilometers, that misses by 1,000 km.
lengths = [1] * 500 + [999_999] * 500 + [1_000_000] * 500
rng.shuffle(lengths)
first = lengths.index(1, 750)
legs = [f"level {at} {(at + 1) % 1500} {1_000_000 * (at == 7)} {meters}" for at, meters in enumerate(lengths)]
code, report = check([*legs[first:], *legs[:first], "benchmark 0 -1000000"], "--class 1000 --tolerance 1000")
assert (code, suspects(report)) == (4, [(1, 1e9, 1e6, 1e6, "1-1500")]), report
assert report[-1] == "Unchecked lines: 1501", report

# A line of 100,000 markers leads to one small loop, and none of its legs is checked.
spur = [f"level {at} {at + 1} 1 {10 ** (at % 7)}" for at in range(100_000)]
assert check(["benchmark 0 0", *spur, "level 100000 99999 -1"], "--class 1") == (
    0,
    ["Class 1.00 mm/sqrt(km): passed. Records checked: 2 of 100002.", "Unchecked lines: 1-100000"],
)

# Lost output outranks a failed check.
if os.path.exists("/dev/full"):
    with open("/dev/full", "w") as full:
        command = [os.environ["PROGRAM"], "--class", "3"]
        lost = subprocess.run(command, input=b"benchmark a 0", stdout=full, stderr=subprocess.PIPE)
    assert lost.returncode == 3, lost
