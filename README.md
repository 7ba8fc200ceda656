# level

Spreads the errors of a leveling network over its markers, and prints the adjusted heights and the
measurements that fit worst. The heights converge to those of weighted least squares.

    stet build -o tmp/level
    tmp/level examples/polder.txt --threads 2 --worst 3

```
Settled: every imbalance is within 10 pm, and no correction is in transit.

marker  height (m)
SLUICE     2.15000  fixed
CHURCH    -0.42000  fixed
D1         3.35428
D2         3.50680
D3         3.41801
D4         3.27909

Measurements that fit worst:
line  from    to      measured (m)  misfit (mm)  mm/sqrt(km)
  10  D2      D4          -0.23320        -5.49         5.01
   8  CHURCH  D4           3.70120         2.11         2.52
   7  D3      CHURCH      -3.83610         1.91         2.13
```

A misfit is the measured rise less the adjusted one. The exit code is 0 if the run settled, 1 if it
reached its limit, 2 for bad input, and 3 if output was lost.

## The survey
It's read from a file or from standard input. Every number is in meters.

    benchmark SLUICE 2.150        # a marker whose height is fixed
    level SLUICE D1 1.2034 400    # D1 is 1.2034 m above SLUICE, leveled over 400 m

A measurement's weight is the inverse of its length, which is 1000 m if it's left out.

A name that holds a control character, a no-break or zero-width space, or another of the invisible
characters in NOTES.md is refused. Other names are compared by their bytes. **So two spellings of an accent
make two markers,** as with é and an e that's followed by a combining accent, and a loop through them shows
no misfit. If a name is listed twice in the heights, retype it.

| Option | Default | |
|-|-|-|
| `--threads N` | one per 250 markers, up to one per core | From 1 to 256 |
| `--tolerance N` | 10 | The weighted mean misfit that a settled marker may have, in picometers |
| `--limit N` | 500000000 | The most adjustments that one thread may make. The default takes 15 to 30 s, or far longer if the threads mostly wait for mail |
| `--worst N` | 10 | How many measurements to list |
| `--fold-lines` | | Settles the junctions alone first, and starts from their heights |
| `--stats` | | Prints each thread's adjustments and mail on standard error |

The tolerance is tiny because what's left at each marker adds up. On a line of 1,000 evenly spaced
markers, 10 pm can leave the middle 0.001 mm off, and a micrometer could leave it 125 mm off. Uneven
lengths magnify that, and slow a run down. A line of 5,000 markers that are 1 m apart, and hang on legs of
1,000 km, settled 15 mm from its best heights. With `--fold-lines` it reached them.

## How it works
A marker's *imbalance* is the weighted sum of its measurements' misfits, kept as an exact integer.
Each thread owns a region (src/partition.stet). It keeps moving its worst marker, which shifts that
imbalance to the marker's neighbors (src/ledger.stet). What's owed to another thread's marker is added
up in an outbox, and mailed after at most 64 to 1,024 adjustments, by the size of the region. A thread
waits for mail only when it has nothing left to do, and Safra's token finds out when that's true of all
of them and no letter is in transit (src/worker.stet, src/safra.stet).

Two things make that fast. Steps are sized so that they travel through the network as waves, which
takes 4 to 25 times fewer of them than a fixed overshoot on the first three networks below
(src/pace.stet). And the worst marker is picked from floating-point estimates, while its whole steps are
booked in batches (src/steering.stet, src/ranking.stet).

The time depends most on how far apart the benchmarks are, and how uneven the lengths. On four cores:

| Network | Markers | Benchmarks | Memory | Time |
|-|-:|-:|-:|-|
| A ring dike, leveled out and back | 20,000 | 80 | 9 MB | 0.09 s |
| A dike of cross sections | 30,000 | 101 | 12 MB | 0.18 s |
| A grid | 40,000 | 40 | 17 MB | 0.4 to 0.8 s, by where the benchmarks lie |
| A grid | 2,500 | 2 | 4 MB | 0.07 s, or 0.13 s on one thread |
| A grid | 1,000,000 | 50,000 | 290 MB | 3.9 s |
| A ring dike | 3,000 | 1 | 4 MB | 0.9 s, or 5 ms with `--fold-lines` |
| A ring dike | 20,000 | 1 | 9 MB | reaches the limit in 16 s, or settles in 12 ms with `--fold-lines` |
| A ring dike with two markers, 2 m apart, at each kilometer | 600 | 1 | | reaches the limit in 13 s, or settles in 6 s on one thread, or at once with `--fold-lines` |
| Spurs of 30 m from one marker, 1 km from the benchmark | 4,000 | 1 | | reaches the limit in 27 s, or settles in 3 ms with `--fold-lines` |

`python3 test/districts.py FOLDER` writes the first three. These times are with AVX-512, and AVX2 takes
about a quarter longer.

## What's proved, checked and tested
**Proved,** of the real workers, for any network and number of threads, any order of turns, and mail that's
delayed and reordered in any way (src/team.stet):
- No correction is lost or counted twice. Once the mail is drained, each imbalance equals the value
  recomputed from the measurements, and no worker has moved a benchmark.
- No worker stops while another is at work or a correction is unsent or in transit. Until then there's
  exactly one token. Once all is quiet, it says so within three laps (src/safra_proof.stet).
- An outbox is emptied into at most one letter for each thread, with at most one correction for a marker
  (src/ledger.stet).
- The marker that's picked for each step has its region's worst estimated misfit, to 20 bits. Only one
  whose estimate is at most 0.1% over the tolerance can be passed over (src/steering.stet). A worker
  only rests at its limit, or when the worst estimate that it hasn't passed over is under the tolerance.

**Where those proofs stop:**
- A thread is proved to post each of its worker's envelopes once, to the mailbox that it's for, and to hand
  its worker each message that it collects. That a waiting thread is woken is only tested (src/threads.stet).
- That the estimates follow the exact imbalances is only tested, and so are the guards against rounding.
  They decide which marker is worst and whether a worker is at work, but can't spoil the books.
- That a run starts with each benchmark at its height is proved, except with `--fold-lines`.
- They're about calls that return, so they don't rule out a panic, such as an overflow. A survey is
  refused unless it's within the bounds in src/capacity.stet. That those leave room enough is only tested.

**Checked on every run.** Before the threads start, each free marker has to be in one region, and each
benchmark in none. Before any height is printed, as many letters have to be received as sent, no benchmark
may have moved, each imbalance has to equal the recomputed one, and a run that isn't settled has to have
a thread at its limit. If not, the program panics. These checks are proved to miss no breach.
The verdict is proved too: a run is called settled exactly when every recomputed imbalance is within tolerance,
and otherwise it counts just the markers that aren't (src/verdict.stet). A run only exits with 0 if it's
settled and its output was written.

**Only tested:** that runs end, that the waves die down and that the heights are those of least squares;
folding lines; and reading the survey, printing the results and the other exit codes. The drawn networks have up to
385 markers, lengths from 1 m to 1,000 km, and errors from a nanometer to 1,000 km. On those, a whole turn
has to end where single steps do, each of which moves the marker that's worst by the exact books.
test/full_size.py runs up to 40,000 markers on real threads.
