// What the tests of several modules share.
import ./chart { Chart }
import ./counts { Counts }
import ./events { Event, Kind }
import ./ranking { Ranking }
import ./summary { Capacity, Summary }
import ./tally { Tally }
import ./window { Window }

// Ranges for drawn tests: of counters or a window's slices, and of waits that may outlast a window.
pub type Few = Int where 1 <= it <= 4
pub type Seconds = Int where 0 <= it <= 45

// Keeps each chart that a worker publishes, and how long after the start it came.
pub shared port Published = Shelf { add, all }

pub type Shelf { charts: List<(Duration, Chart)> = [] }

pub fn Shelf.new() -> Shelf { Shelf {} }

pub fn Shelf.add(edit self, at: Duration, take chart: Chart) { @charts.push((at, chart)) }

pub fn Shelf.all(self) -> List<(Duration, Chart)> { @charts }

// Gives each chart's time, slice and top reads, as in "12s #0 pending 1: [a 2-3, others 1]".
pub fn describe_published() -> List<Text> {
  Published.all().map(((at, chart)) => {
    final = if chart.is_final { " final" } else { "" }
    partial = if chart.is_partial { " pending {chart.pending}" } else { "" }
    "{at.seconds()}s #{chart.slice}{final}{partial}: {describe_ranking(chart.reads.top)}"
  })
}

// Gives all that a ranking says, as in "[a 3, b 1-2?, others 1]". A "?" is a lead that's too close.
pub fn describe_ranking(ranking: Ranking) -> Text {
  places = ranking.places.map(place => {
    range = if place.low == place.high { "{place.low}" } else { "{place.low}-{place.high}" }
    "{place.title} {range}{if place.lead is :certain { "" } else { "?" }}, "
  })

  "[{places.join("")}others {ranking.others_at_most}]"
}

// Counts each stream of titles in a summary of its own, and merges those.
pub fn merged(capacity: Capacity, streams: [Str], pending: Size = 0) -> Counts {
  var counts = Counts.new(pending)
  for stream in streams {
    var summary = Summary.new(capacity)
    for title in stream.words() { summary.add(title) }
    counts.merge(summary)
  }

  counts
}

// Admits an event for each of the titles, and returns the tally that a counter would hand in.
pub fn admit(edit window: Window, slice: Size, titles: Str, kind: Kind = :read) -> Frozen<Tally> {
  var tally = Tally.new(window.admit(slice, titles.words().count()), 9)
  for title in titles.words() { tally.add_event(Event { kind, title }) }
  Frozen.of(tally)
}

// Admits the events, and hands them in at once.
pub fn record(edit window: Window, slice: Size, titles: Str, kind: Kind = :read) {
  tally = admit(edit window, slice, titles, kind)
  window.hand_in(tally)
}

// Checks that the log reports just the lines that none of the charts counted. `batches` has each
// batch's number of lines, under the title of a read that's in no other batch. With
// --event-time, there may also be a message for each slice of real time, which `real_slices`
// counts.
pub fn check_losses(
  batches: Map<Text, Size>,
  charts: [Chart],
  log: [Text],
  real_slices: Int = 0,
) -> Size {
  var uncounted = copy batches
  for chart in charts {
    for place in chart.reads.top.places { uncounted.swap_remove(place.title) }
  }

  lost = uncounted.values().sum()
  losses = numbers_after("trending: lines that expired before any chart counted them: ", log)
  expect losses.sum() == lost and not losses.has(0) and losses.size <= charts.size + real_slices
  expect numbers_after("trending: lines lost in all: ", log) == if lost > 0 { [lost] } else { [] }
  lost
}

fn numbers_after(prefix: Str, log: [Text]) -> List<Int> {
  log.filter_map(line => line.strip_prefix(prefix)?.to_int())
}
