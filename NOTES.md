# Notes

## Open questions about the spec
None.

## Rules that must always hold
1. A title's true count is never outside the range that was published for it.
2. A title is never called certainly ahead of one whose range overlaps its own. That goes for the
   ranges as they're published, after any rounding.
3. Each event is counted once, in one time slice, and an expired slice has no effect on a chart. With
   `--event-time`, that's the slice that its own time names. Which of the accepted events a chart then
   has, unless it's partial, depends on their times and their order, and never on how fast they came.
4. Every line that was read is either counted by some chart or reported as lost, once, and never both.
   With `--event-time` that goes for every event, and blank and rejected lines are never lost.
   Whichever charts a `--publish` program misses, those that it gets are right, and just the same
   events are reported as lost.
5. Memory stays bounded by the options, however long the input is, and however shuffled its times. A
   tally, which is a counter's counts for one slice, never tracks more than `--capacity` titles, and
   replaces only a smallest one. A counter may start another tally for a slice that it has handed in,
   each within that limit.
6. A late counter never holds up a chart beyond the time that it's allowed, and a chart that lacks its
   events says that it's partial.
7. The counting isn't held up by a slow publisher, a chart that's slow to work out or a log that nobody
   reads, and such a log holds up no chart. The next chart that a `--publish` program gets is the
   newest that's been worked out. A slow reader of standard output isn't promised that, and first gets
   those in its pipe. The exception is standard output with `--event-time`, which gets every chart,
   and slows the worker.
8. Risers are only ever measured over whole slices. With `--event-time`, that rules out the slice of
   the latest time among the first ten events, and those before it.
9. With `--round N`, every `low`, `high` and `others_at_most` that's published is a multiple of N, and
   is less than N away from its unrounded value. The same titles are listed, in the same order.
10. No title whose composed form, NFC, is over 512 bytes is ever tracked or published.
11. Whether a title is written composed or decomposed never changes a chart, so long as its line stays
    within 64 KiB. That limit keeps memory bounded, so it's on the line as it's written.

## Other rules that a user would notice
- A title can't be empty, or have half of a surrogate pair. Its composed form, by Unicode 17, is
  compared and ordered byte for byte.
- An event's other fields are ignored, and a repeated event counts again.
- A blank line is passed over, unless it has over 64 KiB before its line feed, when it's rejected like
  any other.
- Reads and likes are charted apart, and are never added up to one score.
- Places go by the low end of the unrounded range, then by its high end, and then by title. A tie is
  too close. Risers are ranked by their gain, and not by a ratio.
- A place whose `low` is rounded to 0 is too close even if it's the only one, since its range then
  overlaps that of a title with no events.
- Pending lines widen the ranges: the low ends leave them out, and the high ends allow for all of them,
  for both reads and likes.
- A late counter's events join their own slice in later charts, unless that slice has expired.
- When the counters can't keep up, the worker reads more slowly, and drops nothing from its queue.
- Being shown as `pending` isn't being counted, but a chart that the publisher missed has counted its
  lines.
- The total of lost lines is logged as soon as the final chart is made, even after a failure or a
  signal. That chart is published even if the input ended with a failed read.
- While nobody reads the log, the newest 1,000 messages are kept for it, and it's later told how many
  were dropped. The worker waits for it before exiting.
- Nothing is saved, so a restart begins an empty window.
- A file on standard input is read up to the size that it had at the start.
- SIGINT, SIGTERM and SIGHUP stop the reading and drop an unfinished line. After its final chart, the
  worker ends by that signal. A further SIGINT ends it at once. If it's ended before the final chart is
  made, it logs no total, and doesn't report the lines that it still had.
- A `--publish` program gets no arguments. If it fails, that's logged, and it's run again with the next
  chart.

### Without `--event-time`
- Slices are timed from the worker's start, and an event's timestamp is ignored. So a backlog or a
  replayed log counts as happening now.
- Each counter logs its first rejected line in a slice, and how many it had.
- The window keeps rolling after the input ends, and the final chart waits for a late counter until
  that counter's slice expires. A slice that runs its full time is whole, even if the input ended in
  it, so the charts that come meanwhile have risers.
- Blank and rejected lines can be lost like any others, so a line may be in both totals.
- Lost lines are logged as their slices expire, in at most one message for each chart.
- The date is read once, at the start. If the system's clock is set later, `period` doesn't follow it,
  and time that the machine sleeps expires nothing.
- After the whole worker has stalled, it finishes any chart that it had begun. Its next chart is of
  the newest slice that has ended, as it is whenever a chart takes longer to make than a slice.

### With `--event-time`
- In `at`, an offset may also be written as `+09` or `+0900`, and a space may stand for the `T`.
  Anything finer than a microsecond is dropped. It's judged by the clock when its line is read.
- An event that's lost is still one of the first ten, which say where the input begins.
- A blank or rejected line closes no slice.
- `period` runs from the window's start to the end of the chart's slice, but never from before the
  oldest slice that had kept an event by the closing line.
- However the input ends, the remaining slices close in turn, up to that of the latest event time,
  whose chart is final. Those before it count as whole. With no event at all, there's no chart.
- A chart's `--grace` runs from its closing line or the input's end, and nothing more is read
  meanwhile. If counters still hold events after the final chart's wait, that chart is partial.
- Once in each slice of real time, the log gets the first line that was rejected since the last time,
  and how many were. Lost events are logged then too, and with each chart.
