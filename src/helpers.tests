import ./chart { Chart }
import ./counts { Counts }
import ./events { Event, Kind }
import ./summary { Capacity, Summary }
import ./tally { Tally }
import ./window { Window }

// Counts each stream of titles in a summary of its own, and merges those.
pub fn merged(capacity: Capacity, streams: [Str], pending: Size = 0) -> Counts {
  var counts = Counts.new(pending)
  for stream in streams {
    var summary = Summary.new(capacity)
    for title in stream.words() { summary.add(title) }
    counts.merge(summary)
  }

  counts
}

// Admits an event for each of the titles, and returns the tally that a counter would hand in.
pub fn admit(edit window: Window, slice: Size, titles: Str, kind: Kind = :read) -> Frozen<Tally> {
  var tally = Tally.new(window.admit(slice, titles.words().count()), 9)
  for title in titles.words() { tally.add_event(Event { kind, title }) }
  Frozen.of(tally)
}

// Admits the events, and hands them in at once.
pub fn record(edit window: Window, slice: Size, titles: Str, kind: Kind = :read) {
  tally = admit(edit window, slice, titles, kind)
  window.hand_in(tally)
}

// Checks that the log reports just the lines that none of the charts counted. `batches` has each
// batch's number of lines, under the title of a read that's in no other batch. With
// --event-time, there may also be a message for each slice of real time, which `real_slices`
// counts.
pub fn check_losses(
  batches: Map<Text, Size>,
  charts: [Chart],
  log: [Text],
  real_slices: Int = 0,
) -> Size {
  var uncounted = copy batches
  for chart in charts {
    for place in chart.reads.top.places { uncounted.swap_remove(place.title) }
  }

  lost = uncounted.values().sum()
  losses = numbers_after("trending: lines that expired before any chart counted them: ", log)
  expect losses.sum() == lost and not losses.has(0) and losses.size <= charts.size + real_slices
  expect numbers_after("trending: lines lost in all: ", log) == if lost > 0 { [lost] } else { [] }
  lost
}

fn numbers_after(prefix: Str, log: [Text]) -> List<Int> {
  log.filter_map(line => line.strip_prefix(prefix)?.to_int())
}
