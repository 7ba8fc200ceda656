# Notes

## Open questions
- SPEC.md doesn't define an imbalance. Here it's the weighted sum of a marker's misfits, so that the
  heights are those of least squares when all imbalances are zero. A benchmark has none.
- SPEC.md doesn't say what a run's "limit" is. Here it's the most adjustments that one thread may make.

## Rules that must always hold
1. No correction is lost or counted twice: once the mail is drained, each marker's imbalance is exactly
   what the measurements give for the adjusted heights.
2. A benchmark never moves.
3. A run is called settled only if every imbalance is within tolerance. Otherwise it reports its limit.
4. A run never ends while a thread is at work or a correction is in transit, and it does end once all
   are quiet.
5. A thread adjusts its worst marker first, and one letter holds at most one correction for a marker.
