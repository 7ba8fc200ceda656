# level

`level` is a command for surveyors who level dikes, or any other network of markers. The loops of such a survey never
quite close. It spreads those errors over the markers by weighted least squares, and prints the adjusted heights and the
measurements that fit worst. It can also check a survey against a class of accuracy, and show what has sunk since an
earlier one.

## Adjusting a survey
Build the program, and run it on the example.

    stet build -o tmp/level
    tmp/level examples/polder.txt --worst 3

```
Settled: every imbalance is within 10 pm, and no correction is in transit.

marker  height (m)
SLUICE     2.15000  fixed
CHURCH    -0.42000  fixed
D1         3.35428
D2         3.50680
D3         3.41801
D4         3.27909

Measurements that fit worst:
line  from    to      measured (m)  misfit (mm)  mm/sqrt(km)
  10  D2      D4          -0.23320        -5.49         5.01
   8  CHURCH  D4           3.70120         2.11         2.52
   7  D3      CHURCH      -3.83610         1.91         2.13
```

A *misfit* is the measured rise less the adjusted one. A marker's *imbalance* is the weighted sum of its misfits, and
a run is *settled* when those are all within the tolerance. If it says NOT SETTLED, its heights aren't final.

A survey is read from a file or from standard input. It has two kinds of line, and every number is in meters.

    benchmark SLUICE 2.150        # a marker whose height is fixed
    level SLUICE D1 1.2034 400    # D1 is 1.2034 m above SLUICE, leveled over 400 m

A measurement's weight is the inverse of its length, which is 1000 m if it's left out. A name may not hold an invisible
character, such as a no-break space. NOTES.md lists those, and the other rules for a survey.

The exit code is 0 if the run settled, 1 if it reached its limit, 2 for bad input, 3 if output was lost, and 4 if the
survey failed `--class`.

## Checking against a class
This checks the example against a class of 3 mm per root kilometer.

    tmp/level examples/polder.txt --class 3

If the run settles, the check follows the usual output.

```
Class 3.00 mm/sqrt(km): FAILED. Records checked: 9 of 9.
line  suspect      gap (mm)  loop (km)  score  look at lines
  10  level D2 D4     -9.95      2.175   6.75  10
```

Each *record*, which is a measurement or a benchmark, is compared with the rest of the survey.
- It's *checked* if every marker would still be tied to a benchmark without it. The others, such as a spur that's
  leveled once, follow `Unchecked lines:`.
- Its *gap* is its rise or height, less the one that least squares gives without it.
- Its *loop* is its own length, 0 for a benchmark, plus that of the other routes between its ends. Those combine like
  resistances: lengths add end to end, and their inverses add side by side. The benchmarks count as one point, and a
  benchmark's routes lead to the other benchmarks.
- Its *score* is the size of its gap in mm, over the root of its loop in km. It *fails* if that, rounded to two
  decimals, is over the class.

The survey has `passed` if some record is checked and none fails. That verdict, the counts and the unchecked lines are
about the whole survey, and the printed heights have every record in them.

One blunder makes its neighbors fail too, so suspects are found one at a time. The *suspect* is the failing record with
the highest rounded score, and the earliest line on a tie. It's then left out, and what remains is judged afresh, until
nothing fails or `--worst` suspects are listed. `More records fail.` says that the list was cut short.

**Level again, or look up, all of a suspect's lines to look at,** since any of them could hold the blunder. They're its
own, and that of each other failing record without which it would be unchecked or wouldn't fail.

## Comparing with an earlier run
Save a run's output, and give it to next year's run to see where the dike has sunk.

    tmp/level examples/polder.txt > tmp/last-year.txt
    tmp/level examples/polder-next-year.txt --start tmp/last-year.txt --worst 0

```
Settled: every imbalance is within 10 pm, and no correction is in transit.

marker  height (m)  change (mm)
SLUICE     2.15000         0.00  fixed
CHURCH    -0.42000         0.00  fixed
D1         3.35216        -2.12
D2         3.49246       -14.34
D3         3.41477        -3.24
D5         3.19237          new
```

A change is the printed height less the one in the file, and `new` says that the file doesn't list that marker. The
heights are worked out just as they are without `--start`. A benchmark keeps the survey's height, so a change there
means that the two surveys give it different heights.

Only with `--limit 0` does a run start from the earlier heights. By default just the *junctions* do, which are the
markers where lines meet. With `--no-fold --limit 0` every listed marker but a benchmark does, so the worst fits show how
the new measurements fit the earlier heights.

The earlier run needn't have settled. Its heights follow the first line whose words begin `marker height (m)`, and end at
a blank line or the file's end. A row is a name and a height, as a survey spells and bounds them. Further words are
ignored, and so are names that the survey doesn't have. The file is refused if it can't be read, lacks that heading, has
a bad row or lists a name twice.

## Options
| Option | Default | What it does |
|-|-|-|
| `--worst N` | 10 | Lists this many measurements, and this many suspects. |
| `--class K` | | Checks against a class of K mm per root kilometer, from 0.01 to 1000 with at most two decimals. |
| `--start FILE` | | Shows each marker's change since that saved output. |
| `--tolerance N` | 10 | Sets the weighted mean misfit that a settled marker may have, in picometers. |
| `--limit N` | 500000000 | Sets the most adjustments that one thread may make in each run. The default takes 15 to 30 s a run, or far longer if the threads mostly wait for each other. |
| `--threads N` | one per 250 markers, up to one per core | Uses from 1 to 256 threads. An uneven survey gets fewer by default. |
| `--fold-lines` | on | Folds each line of markers into one measurement, and makes a first run on the junctions alone. |
| `--no-fold` | | Makes one run, on all the markers. It can't be given with `--fold-lines`. |
| `--stats` | | Prints each thread's adjustments and mail on standard error, in a table for each run. |

## Limits
### Mistakes that it can't see
- A blunder in an unchecked record can't be seen.
- Measurements that are pasted twice check each other under `--class`, since they can't be told from true repeats.
- Names are compared by their bytes. So two spellings of an accent make two markers, and a loop through them shows no
  misfit. If a name is listed twice in the heights, retype it.
- A file that's cut just after a line ending looks whole, and the markers that a saved output lost then show as `new`.
  A survey whose last line has no ending is adjusted with a warning, and a saved output whose heading or last row has
  none is refused.

### How close the answers are
What's left of each marker's imbalance adds up. Short legs that are far from a benchmark can settle away from least
squares where markers have three or more neighbors, and with `--no-fold` on plain lines too.

| Survey | Settles off by | With `--tolerance 1` |
|-|-|-|
| Two lines around a ring of 300 km with one benchmark, tied by 2 m at every kilometer | 0.02 to 0.03 mm | right to the printed 0.01 mm |
| A grid of 2,500 markers that are 1 m apart, and hang on two legs of 1,000 km | 15 mm | NOT SETTLED |

A height is off by at most twice the tolerance, times its distance along the legs to a benchmark, times the sum of
1 / length over all measurements. That's 0.45 mm for the ring, and 98 mm for the grid. If it's too much, use
`--tolerance 1`, and raise `--limit` if the run then doesn't settle. Better still, tie in benchmarks near the short legs.
Two more on that ring, or one in that grid, made every printed height right.

Gaps and scores are within 0.01 of exact least squares, however far off the heights are. That holds while all the
lengths add up to at most 10^9 times the shortest, and no gap is over 1,000 km. Beyond that, a gap, a loop or a score
may be off by about 10^-31 of itself, times the square of that ratio. All of these bounds are worked out by hand, and
aren't proved.

### Time and memory
The time depends most on how far apart the benchmarks are, and how uneven the lengths. These times are on four cores
with AVX-512, and AVX2 takes about a quarter longer.

| Network | Markers | Benchmarks | With `--no-fold` | By default | `--class` adds, with ten suspects |
|-|-:|-:|-|-|-|
| A ring dike, leveled out and back | 20,000 | 80 | 0.09 s, 9 MB | 0.02 s | 0.2 s, 27 MB in all |
| A dike of cross sections | 30,000 | 101 | 0.18 s, 12 MB | about the same | 0.2 to 0.4 s, 36 MB in all |
| A grid | 40,000 | 40 | 0.4 to 0.8 s, 17 MB | about the same | 1.5 s, 75 MB in all |
| A grid | 490,000 | 24,500 | 2 s, 149 MB | 10 to 15% longer, 165 MB | 70 s, 1.2 GB in all |
| A grid | 1,000,000 | 50,000 | 3.9 s, 290 MB | 10 to 15% longer, 315 MB | over 4 minutes, 2.6 GB in all |

`python3 test/districts.py FOLDER` writes the first three. With `--start`, a run takes about as long as usual, and a
tenth more memory. These cases are slow:
- Short legs far from a benchmark may not settle with the default options. 2,500 markers that are 5 m apart, on one tie
  of 5 km, reach the limit after over a minute.
- `--class` with a large `--worst` looks for every suspect, which takes over a minute on the grid of 40,000 markers.
- Far more threads than cores is slow. That grid takes 24 s with `--threads 32`, against 1 s.
- Threads can make an *uneven* survey 20 times slower, as when nodes of close markers are kilometers apart. So by
  default it gets one thread, unless it's large and has benchmarks all over. A survey with only a small uneven part gets
  all the threads, and may be quicker with `--threads 1`.
- One thread by default can be four times slower on a large uneven survey. 57,600 markers in nodes of four, with 140
  benchmarks, take 52 s, against 13 s with `--threads 4`.
- With `--no-fold`, a ring of 20,000 markers with one benchmark reaches the limit, and so do 4,000 spurs from one
  marker. A ring of just 600 may too, if its legs are 2 m and 1 km by turns. Folded, each takes milliseconds.

## What's proved and what's only tested
Two gaps apply to every proof. Reading the files, printing the results and passing the options and earlier heights on
to the threads are only tested. And no proof rules out a crash, such as an overflow. A survey that's too large for the
exact sums is refused, but that this leaves room enough is only tested. `stet prove --list-claims` shows the claims
themselves.

### Adjusting
These are proved, whether lines are folded or not:
- The exit code is only 0 if the whole survey is settled and the output was written.
- A run is called settled exactly when every imbalance, recomputed from the measurements, is within tolerance.
  Otherwise it counts just the markers that aren't.
- The run that gives the printed heights starts with each benchmark at its height, and is on just the markers and
  measurements that were read.
- Folding has no say in whether a survey is refused for a marker that isn't tied to a benchmark. Finding such markers
  is only tested.
- No accepted survey has a name with one of the invisible characters in NOTES.md. It's only tested that other names are
  accepted, print as themselves and are found by `--start`.

The threads mail corrections to each other, and pass a token around to learn when all are done. These are proved for
any network, any number of threads, and any order of turns and mail:
- No correction is lost or counted twice. Once the mail is drained, each imbalance equals the recomputed one, and no
  benchmark has moved.
- No thread stops while another is at work, or while a correction is unsent or in transit. Until then there's exactly
  one token, and once all is quiet it says so within three laps.
- Each time a thread sends its mail, another gets at most one letter, with at most one correction for a marker.
- Each letter is posted once, to the thread that it's for, and a thread takes in all that it collects. That a waiting
  thread is woken is only tested.
- Going by its estimates, to six digits, a thread adjusts its worst marker first. Below its limit, it only rests when
  that marker is within tolerance. Both rules may pass over a marker that's at most 0.1% over the tolerance. That the
  estimates follow the exact imbalances is only tested.

Every run also checks itself, by checks that are proved to miss no breach, and panics if one fails. Each free marker has
to belong to one thread, and no benchmark to any. Before a height is printed, every letter has to be received, every
benchmark in place and every imbalance right. A run that isn't settled has to have a thread at its limit.

**It's only tested that the heights are those of least squares.** The same goes for whether and how soon a run ends,
for the start that folding gives, and for the other exit codes. The tests draw networks of up to 385 markers, with
lengths from 1 m to 1,000 km. The scripts in test/ adjust up to 40,000 markers on real threads.

### `--class`
These are proved, whatever the lengths:
- A record is unchecked exactly when leaving it out would cut some markers off from every benchmark.
- A survey passes exactly when some record is checked, and no score is over the class. It has a suspect, or
  `More records fail.`, exactly when some score is over the class.
- The search for a suspect picks the highest score that fails, and the earliest on a tie. That the table then names
  the record with that score is only tested.
- The exit code is only 0 if the run settled, and the survey passed that class.
- Only a settled run is checked. The check changes no height, and doesn't depend on the file of `--start`.

**The gaps, loops and scores themselves are only tested.** So are the lines to look at, and judging afresh without a
suspect. Drawn surveys of up to 12 markers have to match an exact model to the last digit, and a script has to find ten
blunders in each of the first three networks above.

### `--start`
These are proved:
- A benchmark keeps the survey's height, whatever the file says.
- Unless the limit is 0, no run starts from an earlier height. That the output is then the same as without `--start`,
  apart from the changes, is only tested.
- With `--no-fold --limit 0`, a free marker starts at the earlier height that's passed on for it, or as usual if it has
  none. That those heights are then printed is only tested, and so is where the junctions start when lines are folded.
- A change is the new height, rounded to the nearest 0.01 mm, less the earlier one. That both heights are the right
  marker's is only tested, and so is which markers are `new`.

## How it works
Each line of markers is folded into one measurement, and spurs are set aside (src/folding.stet). The threads adjust the
junctions that are left, and each line's misfit is shared out by length. From those heights, a second run adjusts the
whole survey and gives the verdict (src/main.stet, src/verdict.stet).

Each thread owns a region (src/partition.stet, src/staffing.stet). It keeps moving its worst marker, which shifts that
marker's imbalance, an exact integer, to its neighbors (src/ledger.stet). What's owed to another thread's marker is added
up, and mailed after at most 1,024 adjustments. There are no shared rounds. Safra's token finds out when every thread is
quiet and no letter is in transit (src/worker.stet, src/safra.stet). The proofs about all the threads together are in
src/team.stet.

For speed, steps are sized so that they travel through the network as waves (src/pace.stet), and the worst marker is
picked from floating-point estimates (src/steering.stet).

The check finds the unchecked records from the network's shape (src/loops.stet). It then solves the equations for
itself, on one core and in numbers of 31 digits (src/equations.stet). Each suspect takes one more solution
(src/comparison.stet).
