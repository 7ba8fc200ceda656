"""Makes the three surveys of a whole district that the program is tuned on, and some harder ones.

`python3 test/districts.py FOLDER [SEED]` saves those three, for timing.
"""
import math
import random
import sys


def survey(rng, benchmarks, legs):
    """Levels each (from, to, meters) to 0.01 mm, with an error of 1 mm per root kilometer."""
    heights = {name: rng.uniform(-6, 9) for leg in legs for name in leg[:2]}
    lines = [f"benchmark {name} {heights[name]:.5f}\n" for name in benchmarks]
    for start, end, meters in legs:
        rise = heights[end] - heights[start] + rng.gauss(0, 0.001 * math.sqrt(meters / 1000))
        lines.append(f"level {start} {end} {rise:.5f} {meters}\n")
    return "".join(lines)


def ring(rng, markers=20_000):
    legs = []
    for at in range(markers):
        start, end, meters = f"R{at}", f"R{(at + 1) % markers}", rng.randint(60, 140)
        legs += [(start, end, meters), (end, start, meters)]
    return survey(rng, [f"R{at}" for at in range(0, markers, 250)], legs)


def sections(rng, count=10_000, apart=(80, 120)):
    legs = []
    for at in range(count):
        legs += [(f"{toe}{at}", f"C{at}", rng.randint(10, 30)) for toe in "IO"]
        if at + 1 < count:
            meters = rng.randint(*apart)
            legs += [(f"{line}{at}", f"{line}{at + 1}", meters) for line in "ICO"]
    return survey(rng, [f"C{at}" for at in [*range(0, count, 100), count - 1]], legs)


def grid(rng, side=200, benchmark_count=40):
    legs = []
    for y in range(side):
        for x in range(side):
            for to_x, to_y in [(x + 1, y), (x, y + 1)]:
                if to_x < side and to_y < side:
                    legs.append((f"P{x}-{y}", f"P{to_x}-{to_y}", rng.randint(100, 600)))
    places = rng.sample(range(side * side), benchmark_count)
    return survey(rng, [f"P{at % side}-{at // side}" for at in places], legs)


def floor(rise, leg, tie, noise):
    """Levels 50 by 50 markers, `leg` meters apart, with errors of `noise` mm.

    They hang on one leg of `tie` meters, which puts their corner `rise` meters above the only benchmark.
    If that leg is long, it pulls too weakly to move the floor as a whole.
    """
    rng = random.Random(rise)
    lines = [f"benchmark BM 0\nlevel BM P0 {rise} {tie}\n"]
    for at in range(2500):
        for to in [at + 1] * (at % 50 < 49) + [at + 50] * (at < 2450):
            lines.append(f"level P{at} P{to} {rng.gauss(0, noise / 1000):.5f} {leg}\n")
    return "".join(lines)


def nodes(rng, side, benchmark_count):
    """Levels a square of nodes that are 0.8 to 5 km apart, each with four markers that are 3 to 40 m apart.

    A node's markers only move together, which is slow where a border between threads is near.
    """
    lines = [f"benchmark N{at}a 0\n" for at in rng.sample(range(side * side), benchmark_count)]

    def level(start, end, least, most):
        meters = rng.randint(least, most)
        lines.append(f"level {start} {end} {rng.gauss(0, 0.001 * math.sqrt(meters / 1000)):.5f} {meters}\n")

    for at in range(side * side):
        for start, end in ["ab", "ac", "ad", "bc", "bd", "cd"]:
            level(f"N{at}{start}", f"N{at}{end}", 3, 40)
        if at % side:
            level(f"N{at}a", f"N{at - 1}b", 800, 5000)
        if at >= side:
            level(f"N{at}c", f"N{at - side}d", 800, 5000)
    return "".join(lines)


if __name__ == "__main__":
    folder, seed = sys.argv[1], int(sys.argv[2]) if len(sys.argv) > 2 else 1
    for make in [ring, sections, grid]:
        with open(f"{folder}/{make.__name__}.txt", "w") as file:
            file.write(make(random.Random(seed)))
