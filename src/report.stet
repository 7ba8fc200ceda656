// Words the outcome of a run for a surveyor.
import unicode
import ./accuracy { Findings, Suspect }
import ./adjustment { Outcome }
import ./network {
  EarlierHeights, Measurement, Network, Picometers, Reading, weight_of_one_kilometer,
}
import ./record { Record, marker_at }
import ./survey { Survey }
import ./worker { Tally }

// Every length is printed to a hundredth of a millimeter.
const picometers_per_tick = 10_000_000

// `scaled` is the misfit in ticks, divided by the root of the measurement's length in kilometers.
// Leveling errors grow with that root, so this compares long and short measurements fairly.
type Fit { index: Size, misfit: Picometers, scaled: F64 }

// Returns the size of a length in ticks, with a half rounded up. Both ways give the same answer. An
// Int is a little quicker to divide, and the i128 is for lengths of over 9,000 km.
inline fn ticks_in(length: Picometers) -> Int {
  rounded = length.abs() + picometers_per_tick / 2
  Int.of(rounded).map(small => small / picometers_per_tick) else Int(rounded / picometers_per_tick)
}

// Adds a length in the unit that has `places` decimals down to a tick.
inline fn add_length(edit text: Text, length: Picometers, places: Size) {
  ticks = ticks_in(length)
  if length < 0 and ticks > 0 { text.push('-') }
  text.add_int(ticks / 10.pow(places))
  text.push('.')
  for place in reverse 0..places { text.push('0' + u8(ticks / 10.pow(place) % 10)) }
}

fn length_text(length: Picometers, places: Size) -> Text {
  var text = ""
  add_length(edit text, length, places)
  text
}

fn meters(length: Picometers) -> Text { length_text(length, 5) }

fn millimeters(length: Picometers) -> Text { length_text(length, 2) }

fn verdict_text(outcome: Outcome) -> Text {
  settings = outcome.settings
  match outcome.verdict {
    :settled => "Settled: every imbalance is within {settings.tolerance} pm, and no correction is in transit.\n"
    :unsettled(count) => {
      limit = settings.limit.with_noun("adjustment", "adjustments")
      markers = count.with_noun("marker", "markers")
      "NOT SETTLED: a thread reached the limit of {limit}, with {markers} out of tolerance.\n"
    }
  }
}

// This goes by the printed height, so it's what a surveyor gets by subtracting the two tables.
fn change_since(earlier: Reading, height: Picometers) -> Picometers {
  claim (earlier + result) % 10_000_000 == 0 and (earlier + result - height).abs() <= 5_000_000

  height.sign() * i128(ticks_in(height)) * picometers_per_tick - earlier
}

// Lays out any names, and the changes for --start. The tests also use it as the model of
// `quick_heights_table`, so neither may come to call the other.
fn general_heights_table(survey: Survey, heights: [Picometers], earlier: EarlierHeights?) -> Text {
  var rows: List<List<Text>> = [["marker", "height (m)"]]
  if earlier is not none { rows[0].push("change (mm)") }
  for at, marker in survey.network.markers {
    var row: List<Text> = [survey.names.get(at), meters(heights[at])]
    if earlier is some(by_marker) {
      change = by_marker[at].map(height => change_since(height, heights[at]))
      row.push(change.map(millimeters) else "new")
    }

    if not marker.is_free() { row.push("fixed") }
    rows.push(row)
  }

  unicode.format_table(rows, [:left, :right, :right])
}

// Gives the same text as `general_heights_table` with no changes, if each byte of each name takes
// one column. It keeps no Text for each cell, which saves a large survey much time and memory.
fn quick_heights_table(survey: Survey, heights: [Picometers]) -> Text {
  var name_width = "marker".size
  for at in 0..heights.size { name_width = max(name_width, survey.names.get(at).size) }
  var height_width = "height (m)".size
  for extreme in [heights.min(), heights.max()] {
    if extreme is some(height) { height_width = max(height_width, meters(height).size) }
  }

  width = name_width + 2 + height_width
  spaces = " ".repeat(width)
  var text = "marker{"height (m)".pad_start(width - "marker".size)}\n", height = ""
  for at, marker in survey.network.markers {
    name = survey.names.get(at)
    height.clear()
    add_length(edit height, heights[at], 5)
    text.add("{name}{spaces[name.size + height.size..]}{height}")
    if not marker.is_free() { text.add("  fixed") }
    text.push('\n')
  }

  text
}

fn heights_table(survey: Survey, heights: [Picometers], earlier: EarlierHeights?) -> Text {
  if earlier is none and survey.names.are_printable_ascii() {
    quick_heights_table(survey, heights)
  } else {
    general_heights_table(survey, heights, earlier)
  }
}

fn fit_of(network: Network, heights: [Picometers], index: Size) -> Fit {
  measurement = network.measurements[index]
  misfit = measurement.misfit(heights)
  kilometers = F64(weight_of_one_kilometer) / F64(measurement.weight)
  ticks = F64(misfit.abs()) / F64(picometers_per_tick)
  Fit { index, misfit, scaled: (ticks / kilometers.sqrt()).round() }
}

// Fits that print the same stay in the order of the file, so that the picometers by which runs
// differ don't shuffle them.
fn keep_worst(edit fits: List<Fit>, count: Size) {
  fits.sort_by(fit => -fit.scaled)
  fits.truncate(count)
}

fn worst_fits(network: Network, heights: [Picometers], count: Size) -> List<Fit> {
  if count == 0 { return [] }

  var fits = List<Fit>(), to_beat = -1.0
  for index in 0..network.measurements.size {
    fit = fit_of(network, heights, index)
    if fit.scaled <= to_beat { continue }
    fits.push(fit)
    if fits.size == 2 * count {
      keep_worst(edit fits, count)
      to_beat = fits[count - 1].scaled
    }
  }

  keep_worst(edit fits, count)
  fits
}

fn fits_table(survey: Survey, fits: [Fit]) -> Text {
  var rows: List<List<Text>> = [
    ["line", "from", "to", "measured (m)", "misfit (mm)", "mm/sqrt(km)"],
  ]
  for fit in fits {
    measurement = survey.network.measurements[fit.index]
    rows.push([
      "{survey.line_of(fit.index)}",
      survey.names.get(measurement.from),
      survey.names.get(measurement.to),
      meters(measurement.rise),
      millimeters(fit.misfit),
      (fit.scaled / 100.0).to_fixed(2),
    ])
  }

  unicode.format_table(rows, [:right, :left, :left, :right, :right, :right])
}

// Returns the verdict, the heights and the `worst_count` measurements that fit worst. With an
// earlier run's heights, it shows each marker's change too.
pub fn results(
  survey: Survey,
  outcome: Outcome,
  worst_count: Size,
  earlier: EarlierHeights?,
) -> Text {
  heights = heights_table(survey, outcome.heights, earlier)
  var text = "{verdict_text(outcome)}\n{heights}"
  fits = worst_fits(survey.network, outcome.heights, worst_count)
  if not fits.is_empty() {
    text.add("\nMeasurements that fit worst:\n{fits_table(survey, fits)}")
  }

  text
}

// Writes two or more consecutive lines as a range, as in 2,4-6.
fn line_ranges(lines: [Size]) -> Text {
  var text = ""
  for at, line in lines {
    if at == 0 or lines[at - 1] != line - 1 {
      text.add(if at == 0 { "{line}" } else { ",{line}" })
    } else if lines.get(at + 1) != line + 1 {
      text.add("-{line}")
    }
  }

  text
}

fn record_text(survey: Survey, record: Record) -> Text {
  to = survey.names.get(marker_at(record.to))
  if record.is_benchmark() { return "benchmark {to}" }
  "level {survey.names.get(marker_at(record.from))} {to}"
}

fn suspects_table(survey: Survey, suspects: [Suspect]) -> Text {
  var rows: List<List<Text>> = [
    ["line", "suspect", "gap (mm)", "loop (km)", "score", "look at lines"],
  ]
  for suspect in suspects {
    rows.push([
      "{suspect.record.line}",
      record_text(survey, suspect.record),
      "{suspect.comparison.gap}",
      "{suspect.comparison.loop_length}",
      "{suspect.comparison.score}",
      line_ranges(suspect.lines),
    ])
  }

  unicode.format_table(rows, [:right, :left, :right, :right, :right, :left])
}

// Returns what the check against a class found.
pub fn findings(survey: Survey, found: Findings) -> Text {
  verdict = if found.has_passed { "passed" } else { "FAILED" }
  counts = "{survey.records.size - found.unchecked_lines.size} of {survey.records.size}"
  var text = "Class {found.class} mm/sqrt(km): {verdict}. Records checked: {counts}.\n"
  if not found.suspects.is_empty() { text.add(suspects_table(survey, found.suspects)) }
  if found.more_fail { text.add("More records fail.\n") }
  if not found.unchecked_lines.is_empty() {
    text.add("Unchecked lines: {line_ranges(found.unchecked_lines)}\n")
  }

  text
}

// Returns what each thread did. This differs from run to run.
pub fn traffic(tallies: [Tally]) -> Text {
  var rows: List<List<Text>> = [
    ["thread", "adjustments", "corrections sent", "letters sent", "letters received"],
  ]
  for thread, tally in tallies {
    counts = [
      thread + 1,
      tally.adjustments,
      tally.corrections_sent,
      tally.letters_sent,
      tally.letters_received,
    ]
    rows.push(counts.map(count => count.with_commas()))
  }

  laps = tallies.sum(tally => tally.laps).with_noun("lap", "laps")
  "{unicode.format_table(rows, [unicode.Align.right; 5])}The token made {laps}."
}
