# Reviews

## 2027-01-08, at 7bdbf15
One bug was found. Times are on four cores.

### The bug: `--start` can turn an instant run into a minute that ends NOT SETTLED
This script, tmp/grid.py, levels a floor of 50 by 50 markers, with errors in mm, and ties it to one benchmark.

```python
import random, sys
rise, leg, tie, noise = map(float, sys.argv[1:])
random.seed(rise)
print(f"benchmark BM 0\nlevel BM P0 {rise} {tie}")
for a in range(2500):
    for b in [a + 1] * (a % 50 < 49) + [a + 50] * (a < 2450):
        print(f"level P{a} P{b} {random.gauss(0, noise / 1000):.5f} {leg}")
```

Here the markers are 1 m apart, the benchmark is 10 km away, and the floor sinks 10 mm in a year.

    python3 tmp/grid.py 1 1 10000 0.03 | tmp/main > tmp/last-year.txt
    python3 tmp/grid.py 0.99 1 10000 0.03 | tmp/main --start tmp/last-year.txt

- **Right:** Settled, with P0 at 0.99000, since only one leg ties it, and a change of about -10 mm. Without `--start`,
  this survey settles in 0.03 s, with P0 at 0.98992. README.md says "From last year's heights, a run takes about as
  long as usual", and a sinking of 10 mm is what the option is for.
- **Seen:** after 70 s, NOT SETTLED and exit code 1, with `P0  0.99822  -1.83`.

It's milder on an open line of 5,000 legs of 100 m that sank 10 mm, with `--no-fold`: 4.5 s, against under 0.01 s.
Dikes of cross sections, and grids with even legs, took about as long as usual.

### For the owner to decide
The ticket, README.md or NOTES.md allows each of these, but each could hurt a user. The worst is first.

1. **A settled run can show no change where everything has sunk.** Run the two commands above with 500000 for 10000.
   The second says Settled, exits with 0, and gives P0 a change of 0.06 mm. Without `--start`, P0 is rightly 10 mm
   lower. A tie of 5 km does it too, with legs of 5 m, no errors and `--tolerance 10000`. That's within README.md's
   bound on a settled run, but nothing says that `--start` turns that error toward "nothing moved".
2. **A saved output that's cut short gives a wrong change, with no warning.** Start examples/polder-next-year.txt from
   the first 180 bytes of examples/polder.txt's output, which end in `D2  3.5`. D2 shows -7.54 for -14.34, D3 is `new`,
   and the exit code is 0. Should a last row without a line ending be refused?
3. **Short legs far from a benchmark are slow without `--start` too.** `tmp/grid.py 0.99 5 5000 0.07` ends NOT SETTLED
   after 71 s. Another survey of that shape settled in 108 s with a higher limit, while `--class` solves its equations
   in 0.04 s. NOTES.md rules out starting from that solution.
4. **Some names don't survive a saved output,** as the second open question in NOTES.md says. A D1 that's pasted between
   U+2068 and U+2069, and has sunk 50 mm, shows as `new`. The same goes for U+10FE80 to U+10FEFF, which NOTES.md doesn't
   list. No other character is affected.
5. **U+061C in a name hides a loop's error,** as a no-break space once did. Take `benchmark A 0`, `level A B 1`,
   `level B C 1` and `level C A -2.03`, with U+061C after the second B. Two markers print as B, and every misfit is 0.00.

### What else was tried, and was right
- 16,800 drawn surveys of up to 7 markers, against a separate model in exact fractions: heights, changes, suspects, lines to
  look at, unchecked lines and exit codes. They ran folded and not, on 1 to 3 threads, from starts up to 900 km off, with
  names such as `marker`, `(m)`, `new` and `1.5`. `--no-fold --limit 0` kept the earlier heights.
- 150 surveys with heights, rises, starts and lengths at their bounds. None panicked, and nor did the largest options.
- Files for `--start` with CR LF, a lone CR, a byte order mark, odd numbers or repeated names, and one that held the same
  output twice. Also a link, a folder, a missing file, a survey, the program piped into itself, and a full disk.
- The three districts with `--start`, and with `--class` and 100 suspects. A grid of 490,000 markers took 2.6 s and 181 MB
  with `--start`, against 1.9 s and 157 MB.
