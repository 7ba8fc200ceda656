# level

Spreads the errors of a leveling network over its markers, and prints the adjusted heights and the
measurements that fit worst. The heights converge to those of weighted least squares.

    stet build -o tmp/level
    tmp/level examples/polder.txt --threads 2 --worst 3

```
Settled: every imbalance is within 10 pm, and no correction is in transit.

marker  height (m)
SLUICE     2.15000  fixed
CHURCH    -0.42000  fixed
D1         3.35428
D2         3.50680
D3         3.41801
D4         3.27909

Measurements that fit worst:
line  from    to      measured (m)  misfit (mm)  mm/sqrt(km)
  10  D2      D4          -0.23320        -5.49         5.01
   8  CHURCH  D4           3.70120         2.11         2.52
   7  D3      CHURCH      -3.83610         1.91         2.13
```

A misfit is the measured rise less the adjusted one. The exit code is 0 if the run settled, 1 if it
reached its limit, 2 for bad input, 3 if output was lost, and 4 if the survey failed `--class`.

## The survey
It's read from a file or from standard input. Every number is in meters.

    benchmark SLUICE 2.150        # a marker whose height is fixed
    level SLUICE D1 1.2034 400    # D1 is 1.2034 m above SLUICE, leveled over 400 m

A measurement's weight is the inverse of its length, which is 1000 m if it's left out.

If a survey's last line has no line ending, it's adjusted as usual, and a line on standard error says that it may be cut
short. **A cut just after a line ending can't be seen,** in a survey or in a saved output.

A name that holds a control character, a no-break or zero-width space, or another of the invisible
characters in NOTES.md is refused, in a survey or in a saved output's rows. Other names are compared by their bytes.
**So two spellings of an accent make two markers,** as with é and an e that's followed by a combining accent, and a
loop through them shows no misfit. If a name is listed twice in the heights, retype it.

| Option | Default | |
|-|-|-|
| `--threads N` | one per 250 markers, up to one per core | From 1 to 256. An uneven survey gets fewer by default, as told below |
| `--tolerance N` | 10 | The weighted mean misfit that a settled marker may have, in picometers |
| `--limit N` | 500000000 | The most adjustments that one thread may make in each run. The default takes 15 to 30 s a run, or far longer if the threads mostly wait for mail |
| `--worst N` | 10 | How many measurements to list, and how many suspects |
| `--class K` | | Checks the survey against a class of K mm per root kilometer, from 0.01 to 1000 with at most two decimals |
| `--start FILE` | | Shows each marker's change since an earlier run's saved output. With `--limit 0`, starts from those heights |
| `--fold-lines` | on | Settles the junctions alone first, and starts a second run from their heights |
| `--no-fold` | | Makes one run, on all the markers. It can't be given with `--fold-lines` |
| `--stats` | | Prints each thread's adjustments and mail on standard error, in a table for each run |

## Comparing with an earlier run
Save a run's output, and give it to next year's run to see where the dike has sunk.

    tmp/level examples/polder.txt > tmp/last-year.txt
    tmp/level examples/polder-next-year.txt --start tmp/last-year.txt --worst 0

```
Settled: every imbalance is within 10 pm, and no correction is in transit.

marker  height (m)  change (mm)
SLUICE     2.15000         0.00  fixed
CHURCH    -0.42000         0.00  fixed
D1         3.35216        -2.12
D2         3.49246       -14.34
D3         3.41477        -3.24
D5         3.19237          new
```

A change is the printed height less the one in the file, and `new` says that the file doesn't list that marker.

The heights are worked out just as they are without `--start`, so on one thread they're the very same. **A benchmark
keeps the survey's height,** so a change there means that the two surveys give it different heights.

Only with `--limit 0` does each marker that's listed start at its earlier height, while the others start as usual.
When lines are folded, it's the junctions that start from the file. With `--no-fold --limit 0` nothing is adjusted, so
the worst fits show how the new measurements fit the earlier heights.

The earlier run needn't have settled, and only its heights are read. They follow the first line whose words begin
`marker height (m)`, and end at a blank line or the file's end. A row is a name and a height, spelled and bounded as
in a survey. Further words are ignored, and so are names that the survey doesn't have. A file that can't be read,
lacks that heading, has a bad row or lists a name twice is refused, with exit code 2. So is one whose heading or last
row doesn't end in LF, since it may be cut short. After a cut between rows, the markers that were lost show as `new`.

With `--start`, a run takes about as long as usual, and a tenth more memory.

## Checking against a class
`--class 3` adds a check to the output of a settled run. For the example above, it's:

```
Class 3.00 mm/sqrt(km): FAILED. Records checked: 9 of 9.
line  suspect      gap (mm)  loop (km)  score  look at lines
  10  level D2 D4     -9.95      2.175   6.75  10
```

Each *record*, which is a measurement or a benchmark, is compared with the rest of the survey.
- It's *checked* if every marker would still be tied to a benchmark without it. The others, such as a spur that's
  leveled once, follow `Unchecked lines:`. **A blunder in one of those can't be seen.**
- Its *gap* is its rise or height, less the one that least squares gives without it.
- Its *loop* is its own length, 0 for a benchmark, plus that of the other routes between its ends. Those combine
  like resistances: lengths add end to end, and their inverses add side by side. The benchmarks count as one
  point, and a benchmark's routes lead to the other benchmarks.
- Its *score* is the size of its gap in mm, over the root of its loop in km. It *fails* if that, rounded to two
  decimals, is over K.

The survey has `passed` if some record is checked and none fails. That verdict, the counts and the unchecked lines
are about the whole survey.

One blunder makes its neighbors fail too, so suspects are found one at a time. The *suspect* is the failing record
with the highest rounded score, and the earliest line on a tie. It's then left out, and what remains is judged
afresh, until nothing fails or `--worst` suspects are listed. `More records fail.` says that the list was cut short.

**Level again, or look up, all of a suspect's lines to look at.** They're its own, and that of each other failing
record without which it would be unchecked or wouldn't fail. Any of them could hold the blunder, as any leg of a
plain loop could. The printed heights still have every record in them, suspects too.

The check solves the equations for itself, so gaps and scores are those of exact least squares to within 0.01, however
far off the settled heights are. **That holds while all the lengths add up to at most 10^9 times the shortest, and
no gap is over 1,000 km.** With legs of 1 m, that's a million kilometers of leveling. Beyond it, a gap, a loop
or a score may be off by about 10^-31 of itself, times the square of that ratio. These limits are worked out by
hand, and tried on rings. Which records are checked doesn't depend on the lengths at all.

## How close a settled run is
"Settled" says that each marker is within tolerance, and what's left at the markers adds up. Folding
shares out the errors of lines and spurs directly, but it doesn't help where markers have three or more
neighbors. There, short legs that are far from a benchmark can settle away from least squares:

| Survey | Settles off by | With `--tolerance 1` |
|-|-|-|
| Two lines around a ring of 300 km with one benchmark, tied by 2 m at every kilometer | 0.02 to 0.03 mm | right to the printed 0.01 mm |
| A grid of 2,500 markers that are 1 m apart, and hang on two legs of 1,000 km | 15 mm | NOT SETTLED |

A height is off by at most twice the tolerance, times its distance along the legs to a benchmark, times the
sum of 1 / length over all measurements. That's 0.45 mm for the ring, and 98 mm for the grid. This bound
is worked out by hand, and no claim covers it.

If that's too much for your survey, run it with `--tolerance 1`, which makes the bound ten times smaller, and
raise `--limit` if it then doesn't settle. Better still, tie in benchmarks near the short legs. Two more on
that ring, or one in that grid, made every printed height right. With `--no-fold`, plain lines can be as far
off as these are.

## How it works
Each line of markers is first folded into one measurement, and spurs are set aside (src/folding.stet). The
threads adjust the junctions that are left, and each line's misfit is shared out by length. From those heights
they adjust the whole survey, which seldom takes many steps, and that second run gives the verdict.

A marker's *imbalance* is the weighted sum of its measurements' misfits, kept as an exact integer.
Each thread owns a region (src/partition.stet). It keeps moving its worst marker, which shifts that
imbalance to the marker's neighbors (src/ledger.stet). What's owed to another thread's marker is added
up in an outbox, and mailed after at most 64 to 1,024 adjustments, by the size of the region. A thread
waits for mail only when it has nothing left to do, and Safra's token finds out when that's true of all
of them and no letter is in transit (src/worker.stet, src/safra.stet).

Two things make that fast. Steps are sized so that they travel through the network as waves, which
takes 4 to 25 times fewer of them than a fixed overshoot on the first three networks below
(src/pace.stet). And the worst marker is picked from floating-point estimates, while its whole steps are
booked in batches (src/steering.stet, src/ranking.stet).

The time depends most on how far apart the benchmarks are, and how uneven the lengths. On four cores:

| Network | Markers | Benchmarks | With `--no-fold` | By default |
|-|-:|-:|-|-|
| A ring dike, leveled out and back | 20,000 | 80 | 0.09 s, 9 MB | 0.02 s |
| A dike of cross sections | 30,000 | 101 | 0.18 s, 12 MB | about the same |
| A grid | 40,000 | 40 | 0.4 to 0.8 s, by where the benchmarks lie, 17 MB | about the same |
| A grid | 490,000 | 24,500 | about 2 s, 149 MB | 10 to 15% longer, 165 MB |
| A grid | 1,000,000 | 50,000 | 3.9 s, 290 MB | 10 to 15% longer, 315 MB |
| A ring dike | 3,000 | 1 | 0.9 s | 5 ms |
| A ring dike | 20,000 | 1 | reaches the limit in 16 s | 12 ms |
| A ring dike with two markers, 2 m apart, at each kilometer | 600 | 1 | 13 to 25 s, and may reach the limit | at once |
| Spurs of 30 m from one marker, 1 km from the benchmark | 4,000 | 1 | reaches the limit in 27 s | 4 ms |

`python3 test/districts.py FOLDER` writes the first three. These times are with AVX-512, and AVX2 takes
about a quarter longer.

Threads can make an *uneven* survey 20 times slower. That's one where over a twentieth of the legs have under a twentieth
of the weight at one of their free markers, as when nodes of close markers are kilometers apart. So by default it gets
one thread, unless it's large and has benchmarks all over (src/staffing.stet). 10,000 markers in nodes of four, with four
benchmarks, then take 2.4 s. This is a rule of thumb. Some uneven surveys are two or three times quicker with
`--threads 4`, and one with a small uneven part may be quicker with `--threads 1`.

The check finds the unchecked records from the network's shape (src/loops.stet). It eliminates the markers once, in
numbers of 31 digits, which gives every gap and loop (src/equations.stet). Each suspect then takes one more
solution (src/comparison.stet). It uses one core, and with ten suspects it adds:

| Network | Markers | Time | Memory in all |
|-|-:|-|-|
| A ring dike, leveled out and back | 20,000 | 0.2 s | 27 MB |
| A dike of cross sections | 30,000 | 0.2 to 0.4 s | 36 MB |
| A grid | 40,000 | 1.5 s | 75 MB |
| A grid | 490,000 | 70 s | 1.2 GB |
| A grid | 1,000,000 | over 4 minutes | 2.6 GB |

## What's proved, checked and tested
**Two gaps apply to every proof here:**
- Reading the files and printing the results are only tested. So is passing `--tolerance`, `--limit`, `--threads` and the
  heights of `--start` on to the threads.
- No proof rules out a crash, such as an overflow. A survey is refused unless it's within the bounds in
  src/capacity.stet, but that those leave room enough is only tested.

**Proved of the threads,** for any network, any number of threads, any order of turns, and mail that's delayed and
reordered in any way (src/team.stet):
- No correction is lost or counted twice. Once the mail is drained, each imbalance equals the value
  recomputed from the measurements, and no benchmark has moved.
- No thread stops while another is at work, or while a correction is unsent or in transit. Until then there's
  exactly one token. Once all is quiet, it says so within three laps (src/safra_proof.stet).
- Each time a thread sends its mail, another thread gets at most one letter, with at most one correction for a marker
  (src/ledger.stet).
- Each letter is posted once, to the thread that it's for, and a thread takes in all that it collects. That a waiting
  thread is woken is only tested (src/threads.stet).
- Going by its estimates, to six digits, a thread adjusts its worst marker first. Unless it's at its limit, it only rests
  when its worst marker is within tolerance. Both rules may pass over a marker that's at most 0.1% over the tolerance
  (src/steering.stet). That the estimates follow the exact imbalances is only tested.

**Proved whether lines are folded or not:**
- The run that gives the printed heights starts with each benchmark at its height, and is on just the markers and
  measurements that were read (src/main.stet, src/folding.stet).
- Folding has no say in whether a survey is refused for a marker that isn't tied to a benchmark. Finding those markers,
  and naming the first, are only tested.
- No accepted survey has a name with one of the invisible characters that NOTES.md lists (src/names.stet). That other
  names are accepted is only tested. So is that they print as themselves and are found by `--start`, which is tried with
  every character of Unicode.
- A run is called settled exactly when every recomputed imbalance is within tolerance. Otherwise it counts just the
  markers that aren't (src/verdict.stet).
- The exit code is only 0 if the whole survey is settled and the output was written.

**Checked on every run.** The program panics if one of these fails, and the checks are proved to miss no breach:
- Before the threads start, each free marker belongs to one thread, and no benchmark to any.
- Before any height is printed, as many letters were received as sent, no benchmark has moved, and each imbalance equals
  the recomputed one.
- A run that isn't settled has a thread at its limit.

**Only tested:** that runs end, and how soon; that the heights are those of least squares; that folding gives a good
start; and the other exit codes. The tests draw networks of up to 385 markers, with lengths from 1 m to 1,000 km, and
errors from a nanometer to 1,000 km. On those, each step has to move the marker that's worst by the exact imbalances.
test/full_size.py runs up to 40,000 markers on real threads, folded and not. test/full_size_threads.py compares the
default threads' work with one thread's, on uneven surveys of up to 10,000 markers.

**Proved of `--start`:**
- A benchmark keeps the survey's height, whatever the file says.
- Unless the limit is 0, no run starts from an earlier height. Each starts from heights that are carried from the survey's
  benchmarks, or unfolded from the run before (src/main.stet). That the output is then the same as without `--start`,
  apart from the changes, is only tested.
- With `--no-fold --limit 0`, the starting heights are worked out rightly from the earlier heights that are passed on. A free
  marker gets its earlier height, or its usual start if it has none (src/network.stet). That those heights are then
  printed is only tested, and so is where the junctions start when lines are folded.
- What `--class` finds doesn't depend on the file (src/main.stet).
- A change is the new height, rounded to the nearest 0.01 mm, less the earlier one (src/report.stet). That both heights
  are the right marker's is only tested, and so is which markers are `new`.

test/full_size_start.py levels the first three networks above again, after they've sunk, and also floors of 2,500
markers that hang on one leg of 5 to 500 km.

**Proved of `--class`,** whatever the lengths:
- A record is unchecked exactly when leaving it out would cut some markers off from every benchmark (src/loops.stet).
- A survey passes exactly when some record is checked, and no score is over the class. It has a suspect, or
  `More records fail.`, exactly when some score is over the class (src/accuracy.stet).
- The search for a suspect picks the highest score that fails, and the earliest on a tie. That the table then names
  the record with that score is only tested.
- The exit code is only 0 if the run settled, and the survey passed that class.
- Only a settled run is checked, and the check changes no height (src/main.stet).

**The gaps, loops and scores themselves are only tested.** So are the lines to look at, and judging afresh without a
suspect. Drawn surveys of up to 12 markers, with lengths from 1 m to 1,000 km, have to match a model in exact integers
to the last digit (src/plain_check.tests). test/full_size_check.py finds ten blunders in each of the first three
networks above.
