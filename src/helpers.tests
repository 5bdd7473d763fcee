import ./counts { Counts }
import ./summary { Capacity, Summary }

// Counts each stream of titles in a summary of its own, and merges those.
pub fn merged(capacity: Capacity, streams: [Str], pending: Size = 0) -> Counts {
  var counts = Counts.new(pending)
  for stream in streams {
    var summary = Summary.new(capacity)
    for title in stream.words() { summary.add(title) }
    counts.merge(summary)
  }

  counts
}
