import ./counts { Counts }
import ./summary { Capacity, Summary }
import ./tally { Event, Kind, Tally }
import ./window { Window }

// Counts each stream of titles in a summary of its own, and merges those.
pub fn merged(capacity: Capacity, streams: [Str], pending: Size = 0) -> Counts {
  var counts = Counts.new(pending)
  for stream in streams {
    var summary = Summary.new(capacity)
    for title in stream.words() { summary.add(title) }
    counts.merge(summary)
  }

  counts
}

// Admits an event for each of the titles, and returns the tally that a counter would hand in.
pub fn admit(edit window: Window, slice: Size, titles: Str, kind: Kind = :read) -> Frozen<Tally> {
  var tally = Tally.new(window.admit(slice, titles.words().count()), 9)
  for title in titles.words() { tally.add_event(Event { kind, title }) }
  Frozen.of(tally)
}

// Admits the events, and hands them in at once.
pub fn record(edit window: Window, slice: Size, titles: Str, kind: Kind = :read) {
  tally = admit(edit window, slice, titles, kind)
  window.hand_in(tally)
}
