// The terms of the claims on `process_survey`. Each asks about the calls that it has made so far.
part of main

// The last run was on just the markers and measurements that were read, and it settled.
spec fn has_settled_whole_survey() -> Bool {
  last survey.read_from returned given
    and last adjustment.run(whole) returned judged
    and whole.markers == given.network.markers
    and whole.measurements == given.network.measurements
    and judged.verdict is :settled
}

// These are all of the survey's records, and a point for each marker and for the datum.
spec fn is_all_of(given: Survey, point_count: Size, records: [Record]) -> Bool {
  point_count == given.network.markers.size + 1 and records == given.records
}

// The whole survey was checked against this class, and it passed.
spec fn has_met_class(wanted: Class) -> Bool {
  last survey.read_from(keeps_records: true) returned given
    and last accuracy.check(point_count, records, class) returned found
    and is_all_of(given, point_count, records)
    and class == wanted
    and found.has_passed
}

// Unless the limit is 0, each run starts from heights that come from this year's survey alone.
spec fn may_start_from(network: Network, start: [Picometers], options: Options) -> Bool {
  if network.carried_heights() returns carried {
    options.limit == 0
      or start == carried
      or (last Folded.unfold returned unfolded and start == unfolded)
  }
}

// These are the threads' own heights, from the last run.
spec fn are_latest_heights(heights: [Picometers]) -> Bool {
  last adjustment.run returned latest and heights == latest.heights
}

// Only a settled run is checked. The check is given only the survey and the options, so no earlier
// height can reach it.
spec fn may_check(
  point_count: Size,
  records: [Record],
  class: Score,
  most_suspects: Size,
  options: Options,
) -> Bool {
  last adjustment.run returned judged
    and judged.verdict is :settled
    and last survey.read_from returned given
    and is_all_of(given, point_count, records)
    and options.class is some(wanted)
    and class == wanted
    and most_suspects == options.worst
}

// These are the check's own findings, shown with the records and names that were read.
spec fn are_latest_findings(shown: Survey, printed: Findings) -> Bool {
  last survey.read_from returned given
    and last accuracy.check returned found
    and printed == found
    and shown.records == given.records
    and shown.names == given.names
}
