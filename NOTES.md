# Notes

## Rules that must always hold
- No correction is lost or counted twice. Once the mail is drained, each marker's imbalance is exactly what the
  measurements give for the adjusted heights.
- The check changes no height, and a benchmark never moves. That holds folded or not, whatever height `--start` gives
  it, and even if it's a suspect.
- A run is called settled only if every marker of the whole survey is within tolerance, folded or not. Otherwise it
  reports its limit.
- A run never ends while a thread is at work or a correction is in transit, and it does end once all are quiet.
- A thread adjusts its worst marker first, and one letter holds at most one correction for a marker.
- Folding never changes whether a survey is refused, or the message.
- Every accepted name prints as itself, and `--start` finds it in that output. No accepted survey or saved row has a
  name with an invisible character: U+0000–001F, U+007F–00A0, U+00AD, U+034F, U+061C, U+115F–1160, U+1680, U+17B4–17B5,
  U+180B–180F, U+2000–200F, U+202A–202F, U+205F–206F, U+2800, U+3000, U+3164, U+FE00–FE0F, U+FEFF, U+FFA0, U+FFF0–FFFB,
  U+1BCA0–1BCA3, U+1D173–1D17A, U+E0000–E0FFF or U+10FE80–10FEFF.
- A record is listed as unchecked exactly when leaving it out would untie a marker, whatever the lengths.
- With `--class`, exit code 0 means that the run settled, some record is checked, and none fails.
- Earlier heights never change what the check prints for a settled run. Unless the limit is 0, they never spoil this
  year's heights or keep them from settling.

## Other rules
### Reading a survey
- A name is one word of UTF-8. A word that begins with `#` starts a comment, which may hold invisible characters.
- A line ends with LF or CR LF. One with another kind of line break inside it, such as a lone CR, is refused for that,
  even if it's in a name.
- A last line without LF gets its warning even if it's a comment or blank. The warning follows the output, and comes
  before any closing message. A run that exits with 2 prints only its refusal.
- A height or a rise is within 1,000,000 m of zero, and a length is from 1 to 1,000,000 m. Each has at most 12 decimals.
- To keep the integers in range, a survey's span is at most 10^12 m. That's the sizes of all its rises, plus
  2,000,000 m. At each marker, the span over each measurement's length adds up to at most 10^13.
- A pair of markers may be measured again and again, in either direction.
- These are refused: an empty survey, a benchmark that's given twice, a measurement from a marker to itself, and a
  marker that no measurements tie to a benchmark. Of such markers, the refusal names the first in the file.
- Surveys come from trusted people, so nothing guards against one that's made to be slow or to print a lot.

### Adjusting
- A weight is 10^11 over the length in meters, rounded down. That's right to five digits at 1,000 km.
- The worst marker has the largest imbalance for its total weight. A benchmark has no imbalance.
- A thread at its limit stops adjusting, and the others go on until they're quiet or at theirs. The heights are still
  printed, below NOT SETTLED, and the advice names only `--limit`. There's no limit on time.
- A step may go far past the height that would balance its marker, so the heights of a run that's stopped at its limit
  aren't each closer than they were a moment before.
- Folding makes two runs, however little there is to fold.
- The refusal of `--fold-lines` with `--no-fold` names both.
- There are never more threads than free markers, and always at least one.
- A survey is uneven if over a twentieth of its legs have under a twentieth of the weight at one of their free markers.
- With the default options, a survey of nodes of close markers takes at most about twice as long as on one thread.

### Printing
- Lengths print to 0.01 mm, with halves rounded away from zero. Runs on several threads end at slightly different
  heights, so a value that's near a half may print either way.
- Markers are listed in the order that the file first names them. Measurements are ranked by misfit over the root of
  their length, as printed, and then by line.

### `--class`
- A class is spelled as a survey's numbers are, so `3.000` and `3e0` are both 3.00.
- The check goes by the lengths in the file, and not by the rounded weights. What it prints doesn't depend on the
  threads, the tolerance or folding.
- A benchmark that no measurement names is unchecked, and so is the only benchmark of its part of a survey.
- A survey with no checked record has no suspects and no `More records fail.`
- A FAILED run also says so in one line on standard error.

### `--start`
- With `--limit 0`, a marker that the file doesn't list is carried from the benchmarks, and never from an earlier height.
- A change is the rounded height less the file's exact one, and is then rounded itself.
- Every row of the file has to be good, even one whose name the survey doesn't have. A comment isn't a row, and a line
  of spaces is blank. With a heading and no rows, every marker is `new`.
- The heading and the rows are refused for a stray line break, as a survey's lines are. Other lines may hold anything.
- A bad row is refused for what's wrong with it, with or without its LF. A file that's cut before the end of `(m)` has
  no heading, and a cut below the table is harmless.
