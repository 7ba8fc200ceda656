# Reviews

## 2027-01-08, at 7bdbf15
One bug was found. Times are on four cores.

### The bug: `--start` can turn an instant run into a minute that ends NOT SETTLED
This script, tmp/grid.py, levels a floor of 50 by 50 markers, with errors in mm, and ties it to one benchmark.

```python
import random, sys
rise, leg, tie, noise = map(float, sys.argv[1:])
random.seed(rise)
print(f"benchmark BM 0\nlevel BM P0 {rise} {tie}")
for a in range(2500):
    for b in [a + 1] * (a % 50 < 49) + [a + 50] * (a < 2450):
        print(f"level P{a} P{b} {random.gauss(0, noise / 1000):.5f} {leg}")
```

Here the markers are 1 m apart, the benchmark is 10 km away, and the floor sinks 10 mm in a year.

    python3 tmp/grid.py 1 1 10000 0.03 | tmp/main > tmp/last-year.txt
    python3 tmp/grid.py 0.99 1 10000 0.03 | tmp/main --start tmp/last-year.txt

- **Right:** Settled, with P0 at 0.99000, since only one leg ties it, and a change of about -10 mm. Without `--start`,
  this survey settles in 0.03 s, with P0 at 0.98992. README.md says "From last year's heights, a run takes about as
  long as usual", and a sinking of 10 mm is what the option is for.
- **Seen:** after 70 s, NOT SETTLED and exit code 1, with `P0  0.99822  -1.83`.

It's milder on an open line of 5,000 legs of 100 m that sank 10 mm, with `--no-fold`: 4.5 s, against under 0.01 s.
Dikes of cross sections, and grids with even legs, took about as long as usual.

### For the owner to decide
The ticket, README.md or NOTES.md allows each of these, but each could hurt a user. The worst is first.

1. **A settled run can show no change where everything has sunk.** Run the two commands above with 500000 for 10000.
   The second says Settled, exits with 0, and gives P0 a change of 0.06 mm. Without `--start`, P0 is rightly 10 mm
   lower. A tie of 5 km does it too, with legs of 5 m, no errors and `--tolerance 10000`. That's within README.md's
   bound on a settled run, but nothing says that `--start` turns that error toward "nothing moved".
2. **A saved output that's cut short gives a wrong change, with no warning.** Start examples/polder-next-year.txt from
   the first 180 bytes of examples/polder.txt's output, which end in `D2  3.5`. D2 shows -7.54 for -14.34, D3 is `new`,
   and the exit code is 0. Should a last row without a line ending be refused?
3. **Short legs far from a benchmark are slow without `--start` too.** `tmp/grid.py 0.99 5 5000 0.07` ends NOT SETTLED
   after 71 s. Another survey of that shape settled in 108 s with a higher limit, while `--class` solves its equations
   in 0.04 s. NOTES.md rules out starting from that solution.
4. **Some names don't survive a saved output,** as the second open question in NOTES.md says. A D1 that's pasted between
   U+2068 and U+2069, and has sunk 50 mm, shows as `new`. The same goes for U+10FE80 to U+10FEFF, which NOTES.md doesn't
   list. No other character is affected.
5. **U+061C in a name hides a loop's error,** as a no-break space once did. Take `benchmark A 0`, `level A B 1`,
   `level B C 1` and `level C A -2.03`, with U+061C after the second B. Two markers print as B, and every misfit is 0.00.

### What else was tried, and was right
- 16,800 drawn surveys of up to 7 markers, against a separate model in exact fractions: heights, changes, suspects, lines to
  look at, unchecked lines and exit codes. They ran folded and not, on 1 to 3 threads, from starts up to 900 km off, with
  names such as `marker`, `(m)`, `new` and `1.5`. `--no-fold --limit 0` kept the earlier heights.
- 150 surveys with heights, rises, starts and lengths at their bounds. None panicked, and nor did the largest options.
- Files for `--start` with CR LF, a lone CR, a byte order mark, odd numbers or repeated names, and one that held the same
  output twice. Also a link, a folder, a missing file, a survey, the program piped into itself, and a full disk.
- The three districts with `--start`, and with `--class` and 100 suspects. A grid of 490,000 markers took 2.6 s and 181 MB
  with `--start`, against 1.9 s and 157 MB.

## 2027-01-08, at cc93633
This looked where the review above didn't, and found one more bug. The code hasn't changed, so that review's bug is still
open too. Times are on four cores.

### The bug: the default threads often fail to settle a survey that one thread settles in 2 s
This script, tmp/nodes.py, levels a regional network. Each node has four markers that are 3 to 40 m apart, and the nodes
are 0.8 to 5 km apart. Errors are 1 mm per root kilometer.

```python
import random, sys
side, benchmarks = map(int, sys.argv[1:])
random.seed(1)
def leg(a, b, least, most):
    m = random.randint(least, most)
    print(f"level {a} {b} {random.gauss(0, 0.001 * (m / 1000) ** 0.5):.5f} {m}")
for n in random.sample(range(side * side), benchmarks): print(f"benchmark N{n}a 0")
for n in range(side * side):
    for a, b in ["ab", "ac", "ad", "bc", "bd", "cd"]: leg(f"N{n}{a}", f"N{n}{b}", 3, 40)
    if n % side: leg(f"N{n}a", f"N{n - 1}b", 800, 5000)
    if n >= side: leg(f"N{n}c", f"N{n - side}d", 800, 5000)
```

Here there are 10,000 markers and four benchmarks.

    python3 tmp/nodes.py 50 4 | tmp/main

- **Right:** Settled, in seconds. With `--threads 1` it settles in 2.4 s and 69 million adjustments, with every height
  within 0.01 mm of least squares. README.md does say that one thread "can be much quicker", but this is an ordinary
  survey with the default options, and they give no answer.
- **Seen:** four of six runs ended NOT SETTLED after 38 to 40 s, with exit code 1. The other two settled in 28 and 36 s.
  The message points only to `--limit`. With `--limit 100000000000` it took 186 s, and 20 billion adjustments.
  `--threads 2` and `--no-fold` each ended NOT SETTLED too.

Smaller ones settle, but slowly: `25 1` takes 15 s, against 0.6 s on one thread. With 25 benchmarks, `50 25` takes 3 s.

### For the owner to decide
README.md or NOTES.md allows each of these. The worst is first.

1. **A survey that's cut inside its last line gives wrong heights, with no warning.** Without its last 8 bytes,
   examples/polder.txt ends in `level D2 D4 -0.23`, with the default length. It's Settled with exit code 0, and D2 is
   0.67 mm lower. This is item 2 above, for the survey itself.
2. **Measurements that are pasted twice check each other.** `benchmark A 0`, and then `level A B 1` and `level B C 1.5`
   twice over, passes `--class 1`. Given once, nothing is checked, so it fails. Should exact copies be pointed out?
3. **More invisible characters hide a loop's error,** as U+061C does in item 5 above: U+034F, U+180E, U+2061, U+2063,
   U+2800, U+3164, U+FE0F and U+E0001. Those were all that I tried.
4. **More threads than cores can be far slower.** The grid of test/districts.py takes 0.7 s by default, 28 s with
   `--threads 32`, and had not ended after 60 s with 256. I couldn't try a machine where 32 is the default.
5. **Listing every measurement also looks for every suspect.** That grid with `--class 2` takes 1.5 s, and with
   `--worst 100000` as well it takes 119 s, for about 2,500 suspects.

### What else was tried, and was right
- `--class` on 1,000 drawn surveys of 12 to 124 markers, against a separate model of 110 digits. They had hubs, up to ten
  benchmarks, ties and lengths from 1 m to 1,000 km, and 159 had over 33 suspects. Every line of the check matched.
- 8,983 runs on up to 300 markers, with 1 to 64 threads, tolerances from 1 and limits from 0. None panicked or hung, and
  settled heights were near least squares. The worst fits had the right rows, line numbers and order.
- 64 surveys of eight shapes, with 600 to 3,000 markers, on 1, 16 and the default threads. Those that ended within 8 s were
  within 0.015 mm of a direct solution. Threads also slowed those with a few large hubs, by up to 11 times.
- Four runs at once, a busy machine, one core, and SIGINT, SIGTERM and SIGHUP during a run.
- Input, output and a named pipe for `--start` that each stalled for over a minute. Also closed streams, a full standard
  error, a limit on the output's size, UTF-16, and a file name that isn't UTF-8.
- 22 odd spellings of a number. Names of 100,000 bytes, in Chinese or Hebrew, or with an emoji, survive a saved output.
