# Notes

## Open questions about the spec
- **Which time puts an event in a slice?** We use the time at which the worker reads it, and ignore
  any timestamp in the event. So a sender's wrong clock can't expire a window, but a backlog or a
  replayed log counts as happening now.
- **Does "processed events" include those that a late counter still holds?** We make the range right
  either way. A partial chart's low ends leave them out, and its high ends allow for all of them.
- **Are reads and likes one score?** The spec gives no weights, so each has its own chart.
- **What is a fast riser?** A title that certainly had more events in the newest few slices than in
  the same number of slices before them. Risers are ranked by that gain, and not by a ratio.

## Rules that must always hold
1. A title's true count is never outside the range that was published for it.
2. A title is never called certainly ahead of one whose range overlaps its own.
3. Each event is counted once, in one time slice, and an expired slice has no effect on a chart.
4. A counter never tracks more than its fixed number of titles, and it replaces only a smallest one.
5. A late counter never holds up a chart, and a chart that lacks its events says that it's partial.
6. A slow publisher never holds up the counting, and the next chart that it gets is the newest.

## Other rules that a user would notice
- A title is any text that isn't empty, compared byte for byte. To rank episodes, put the episode in it.
- An event's other fields are ignored, and a repeated event counts again.
- An event whose title has half of a surrogate pair is rejected.
- A line with over 64 KiB before its line feed is rejected, whatever it holds. Otherwise a blank line
  is passed over, and any other that isn't an event is rejected. The worker carries on. Each counter
  logs its first rejected line in a slice, and how many it had.
- A log that nobody reads holds up only the worker's exit. The newest 1,000 messages are kept for it,
  and it's told how many were dropped.
- A pending line hasn't been parsed, so it widens the ranges of both reads and likes.
- A late counter's events join their own slice in later charts, unless that slice has expired.
- When the counters can't keep up, the worker reads more slowly, and drops nothing.
- Places go by the low end of the range, then by the high end, and then by title. A tie is too close.
- Slices are timed from the worker's start. Nothing is saved, so a restart begins an empty window.
- After the whole worker has stalled, its next chart is of the newest slice that has ended.
- The final chart waits for a late counter until that counter's slice expires. Its newest slice is cut
  short, so its risers' gains run low. It's published even if the input ended with a failed read.
- SIGINT, SIGTERM and SIGHUP stop the reading and drop an unfinished line. The worker then has 30 s to
  publish the final chart, and ends by that signal.
- A `--publish` program gets no arguments and no time limit. If it fails, that's logged, and it's run
  again with the next chart.
