# Trending episode counter
A worker that turns a flood of comic reads and likes into rolling charts, in bounded memory. It
spreads events across parallel Space-Saving counters, and after each time slice it publishes the top
titles and the fast risers, each with a range that holds its true count.

## Running it
Build it with `stet build -o out/trending`. It reads events from standard input as they happen, a
line of JSON for each, and prints a line of JSON for each chart.

A title is counted, ordered and published in Unicode's composed form, NFC, so it's the same title in
composed and decomposed Hangul. Nothing else is merged: case and full-width letters still differ. That
form may have 512 bytes of UTF-8. An event with a longer title is rejected, and never shortened.

```sh
out/trending --top 2 <<'END'
{"kind":"read","title":"달빛 12화"}
{"kind":"read","title":"달빛 12화"}
{"kind":"read","title":"탑 3화"}
{"kind":"read","title":"검 7화"}
{"kind":"like","title":"탑 3화"}
END
```
That prints one chart, which is spread over several lines here:
```json
{"slice":0,"period":{"from":"2027-01-08T04:06:54.939019Z","to":"2027-01-08T04:06:54.939605Z"},
 "final":true,"partial":false,"pending":0,
 "reads":{"events":4,"top":{"places":[
   {"title":"달빛 12화","low":2,"high":2,"lead":"certain"},
   {"title":"검 7화","low":1,"high":1,"lead":"too_close"}],"others_at_most":1},"rising":null},
 "likes":{"events":1,"top":{"places":[
   {"title":"탑 3화","low":1,"high":1,"lead":"certain"}],"others_at_most":0},"rising":null}}
```

| Field | Meaning |
|-|-|
| `slice`, `period` | The number of the chart's newest slice, and the time that the chart covers |
| `final` | The input has ended, or a signal stopped the worker, so no chart follows |
| `partial`, `pending` | Late counters still hold this many lines. Every range allows for them |
| `events` | How many events of this kind have been counted for the chart |
| `low`, `high` | The range of the title's count, or under `rising`, of its gain |
| `lead` | `certain` if the range is wholly above that of every title below, listed or not, and otherwise `too_close` |
| `others_at_most` | No unlisted title is above this |
| `rising` | Titles that certainly gained in the last `--rise` slices, against as many before them. It's null until the window holds both periods, and on the final chart, whose newest slice may be cut short. With `--event-time`, both periods have to lie after the slice in which the input begins |

| Option | Default | Meaning |
|-|-|-|
| `--counters N` | 4 | Parallel counters, up to 253 |
| `--capacity N` | 1000 | Titles that a counter tracks in a slice, for each kind of event |
| `--slice TIME` | 10s | The length of a slice |
| `--window N` | 60 | Slices that a chart covers |
| `--rise N` | a tenth of the window, rounded up | Slices that risers are measured over |
| `--grace TIME` | a fifth of a slice | How long a chart waits for late counters |
| `--top N` | 10 | Places in each list |
| `--round N` | 1 | Rounds each `low` down to a multiple of N, and each `high` and `others_at_most` up |
| `--publish PROGRAM` | | Runs the program with each chart as its input, instead of printing the chart |
| `--event-time` | | Puts each event in the slice of its own `at` time, and not of the time when it's read |
| `--lateness TIME` | a fifth of a slice | With `--event-time`, how long a slice stays open after its end, up to the window's duration |

With `--round 100`, a range of 23,405 to 24,006 is published as 23,400 to 24,100. The same titles are
listed in the same order, even if a `low` becomes 0, and gains come from the unrounded counts. `events`,
`pending` and the log aren't rounded. `lead` goes by the rounded ranges, so it's `too_close` where they
overlap or touch, even if it would be `certain` without the option.

While the publisher is busy, only the newest chart is kept for it, except as the next section says.
Charts that are already in a pipe can't be taken back, so give a slow consumer its charts by
`--publish`. Keep the log, which goes to standard error, out of the charts' pipe, or a message may
land in the middle of a long chart.

A line is lost if its slice expires before any chart has counted it, because a counter was late or no
chart was made in time. The log says how many as it happens, and `lines lost in all: N` at the end.

The exit code is 1 if any line was rejected or lost, 2 for a wrong option or unreadable input, and 3 if
standard output failed or the final chart wasn't published. If several apply, it's the highest.

On four cores, with the default counters and window, it counted 200 million events in 16 s and 60 MB.

## Charting by event time, and replaying a log
With `--event-time`, each event needs `at`, an RFC 3339 time with its zone. The charts then follow the
events' times and order, so a hiccup upstream changes nothing, and an old log gives its own charts:

```sh
out/trending --event-time --window 2 <<'END'
{"kind":"read","title":"달빛 11화","at":"2026-02-28T23:59:55+09:00"}
{"kind":"read","title":"달빛 12화","at":"2026-03-01T00:00:03+09:00"}
{"kind":"read","title":"달빛 11화","at":"2026-02-28T23:59:58+09:00"}
END
```
The second line closes the slice before midnight. The third is a straggler, which joins that slice in
the next chart. The two charts begin like this:
```text
{"slice":177229079,"period":{"from":"2026-02-28T14:59:50.000Z","to":"2026-02-28T15:00:00.000Z"},
 "final":false,"partial":false,"pending":0,"reads":{"events":1,…
{"slice":177229080,"period":{"from":"2026-02-28T14:59:50.000Z","to":"2026-02-28T15:00:10.000Z"},
 "final":true,"partial":false,"pending":0,"reads":{"events":3,…
```
To refill the window after a restart, send the end of the log before the live events, through one
pipe, as in `tail -n 1000000 -F events.log | out/trending --event-time --publish ./upload`.

- Slices are numbered from 1970. One closes when an event is read whose time is at or after its end
  plus `--lateness`, or when the input ends. Waiting closes nothing.
- Each slice that closes gets a chart of the events in its window that came before the closing line,
  unless there are none. A straggler that no later chart can cover is lost.
- The input begins in the slice of the latest time among its first ten events, leaving out blank and
  rejected lines. Risers are only measured after that slice, so fewer than ten events have none.
- An event is rejected if its time is before 1970, or more than `--lateness` ahead of the system's
  clock. Rejections are logged once in each slice of real time. Blank and rejected lines are never lost.
- Standard output gets every chart, so a long window or a slow reader slows the worker down.
- A `--publish` program is owed only the newest chart and the final one. The others may never be worked
  out, which loses no event. Each that it gets has the events that standard output's would have, unless
  either is partial.
- A chart waits `--grace` of real time for late counters. The final one waits for up to the window's
  duration, and what they still hold then is lost.

**Two limits:**
- If the first ten events are all stragglers, there can still be false risers.
- In an old log, one time that's far ahead of its neighbors closes slices early, so the events after
  it may be lost. The system's clock only guards against times that are still to come.

On four cores, it replayed 20 million events from ten minutes in 2 s and 56 MB, and as many from three
hours, which make 1,081 charts, in 15 s. Stragglers start new tallies after each chart, so memory is
bounded by the square of `--window`, and not by the input. With every title different, and the times
shuffled over the whole default window, it took 930 MB, and a second for each chart.

With `--publish`, a day's log of a million reads refilled `--window 8640` in 2 s. Closing a slice still
takes longer in a longer window, so with `--slice 1s --window 86400` it took 15 s. At 20,000 events a
second with `--slice 100ms --window 6000`, live charts stayed under 2 s old, in 830 MB.

## What's proved
The worker reads lines, counts them, makes charts and publishes them, and each of those stages is
proved by itself. These gaps apply to all of the rules below:
- Passing work from one stage to the next is mostly only tested. So a chart is proved true of the
  counts that reach it, but that every event gets that far, in the right slice, is only tested.
- The proofs take the JSON library's word for what a line says, and stop before a chart's JSON.

A line is *recorded* under its slice before it goes to a counter. A *tally* is a counter's counts for
one slice, which it *hands in* for the charts to use.

**Reading lines** (src/lines.stet)
- However the input is split into reads, each line is passed on once, with its own number, as soon as
  its line feed has come.
- A line is passed on unchanged, except that one over 64 KiB may be cut short. It's then still too long.
- No more of an unfinished line is kept than 64 KiB and one byte, or one read if that's more.

**Counting** (src/tally.stet, src/summary.stet)
- A tally counts each event that it's given once, under its own kind and title.
- In both modes, a line's title is composed before it's counted, and before its size is judged. That
  composing gives NFC is only tested.
- It tracks at most `--capacity` titles of a kind, none over 512 bytes, and replaces only one with the
  smallest count. Its error is at most its number of events divided by the capacity.
- Each line that a counter gets is taken once: as an event, as blank or as rejected. The rejection
  that's kept for the log is the tally's first, with its line's number. With `--event-time`, counting
  and numbering the rejected lines is only tested.

**Event time** (src/events.stet, src/timeline.stet)
- A line of at most 64 KiB is accepted exactly when it's an event whose time is from 1970 up to
  `--lateness` ahead of the clock.
- A time is late enough to close a slice exactly when it's at or after the slice's end plus the lateness.
- An event is kept for the slice that its own time names, and no other. It's turned away as lost
  exactly when that slice is too old for the next chart.
- Slices close in order, and one is due a chart exactly when its window has an event that was kept. No
  kept event expires before a chart that covers it is due.
- The first whole slice is the one after that of the latest time among the first ten events. Until
  the tenth has come, there's none.

**The window, late counters and lost lines** (src/window.stet, src/ledger.stet)
- The window keeps nothing of an expired slice, and drops no other slice's tally.
- Without `--event-time`, each line is queued for the counters once, for one slice that's still open.
- `pending` is the lines recorded for a chart's slices, less those in the tallies handed in. A chart is
  partial exactly when there are some.
- When a slice expires, just those of its lines that no chart has counted are added to the lost lines.
  The total in the log is only tested, and with `--event-time` it has other losses added to it.
- Without `--event-time`, a chart is final exactly when the input has ended, no line is pending, and
  neither that end nor any line is in a later slice. The publisher isn't told that the charts are over
  until the final one is made.

**Charts, before rounding** (src/chart.stet)
- `events` is the number of events of that kind in the window's tallies.
- Each title's true count is within its range, or at most `others_at_most` if it isn't listed,
  whichever titles the pending lines turn out to be for. The same goes for gains under `rising`.
- A lead is `certain` exactly when its range is above all those below it, and above `others_at_most`.
- A list is in order, and has at most `--top` places. No title is in it twice or is over 512 bytes,
  and every `low` is above 0.
- `rising` is there exactly when the chart isn't final, the window holds both periods, and neither
  starts before the first whole slice. With no such slice it's null. Passing that slice on to
  the chart is only tested.
- No range is wider than the *margin*, which is the pending lines plus the counters' error, over the
  slices that the list is made from. That error is at most their events divided by `--capacity`.
- A clear leader can't be left out: `others_at_most` is at most the margin above the last place's
  `low`, or above 0 if the list isn't full. It's also at most the margin above the highest true count
  or gain of an unlisted title, or above 0 if that's more.

**Rounding** (src/ranking.stet, src/chart.stet, src/main.stet)
- Every `low`, `high` and `others_at_most` that's published is a multiple of `--round`, and less than
  that away from its unrounded value. Ranges only widen, so true counts stay in them.
- The same titles are listed in the same order, and nothing else changes except leads.
- A lead is `certain` exactly when its rounded range is above all those below it, and never if it was
  too close before. Rounding to 1 changes nothing.

**Publishing and logging** (both workers, src/outbox.stet, src/messages.stet)
- With `--event-time`, a chart that's waiting to be worked out is dropped only if the publisher
  isn't owed every chart, and another then takes its place. That standard output is owed every chart,
  and that the other one is newer, are only tested.
- Each chart that's made is left for the publisher unchanged, in place of any that's still waiting.
- The publisher can take a chart only once, and isn't told to stop while one is waiting for it.
- Only the logger writes to the log, and at most 1,000 messages wait for it. A `--publish` program
  writes its own errors there directly.

## What's checked at run time
The worker panics if one of these fails, which only a bug could cause.
- Without `--event-time`, lines are added to a tally of their own slice. No more lines are handed in
  than were recorded.
- Slices close in order, the input ends once, and no line is recorded after that, or for an expired slice.
- Arithmetic that isn't proved to fit.

## What's only tested
- The options and their defaults, and that they reach the counters and the charts.
- Reading standard input, which JSON is an event, writing a chart's JSON, its `period`, the log and
  the exit codes. Generated input, split into reads of many sizes, is compared with a plain count.
- That composing a title gives what the Unicode library does. Latin letters and Hangul syllables skip
  the library for speed, and that's tried on every character. Runs with drawn spellings are compared.
- All that the threads do together: that each line reaches exactly one counter and its tally is
  handed in, that a full queue slows the reader and loses nothing, that slices close on time, that
  neither a late counter nor a slow publisher holds up the charts, and that out-of-date charts are
  skipped after a stall. Whole runs are compared with exact counts, in simulation with stalls and many
  thread orders, and in test/flood.py with the real program.
- That the lost lines reach the log and the exit code. The log is compared with what the charts lack, in
  generated runs with late counters, slow publishers and stalls, and the total is tried on each ending.
- That a log that nobody reads holds up neither the counting nor the charts.
- That a counter puts a slice's backlog into one tally, even after the slice's end.
- That only the final chart's newest slice can be cut short, so that risers are of whole slices.
- With `--event-time`, all that joins the proved parts: that a chart has just the events before its
  closing line however fast they came, its `period`, which chart is final, that a steady feed has
  no risers, the waits for late counters, and that each event is counted or reported as lost.
  Whole runs are compared with slow models, in simulation and in test/replay.py.
- With `--event-time`, that standard output gets every chart, that rejections reach the log on time,
  and that endless stragglers take no more memory.
- With `--event-time`, that charts that are slow to work out hold up neither the sender nor a
  `--publish` program's newest chart, and that skipping them changes no other chart and no loss.
  test/fresh.py times a live feed, a signal and a day's replay with the real program.
- That a final chart does come, after the end of the input, a failed read or a signal.
- Which chart each run of a `--publish` program gets, and what happens when it fails.
