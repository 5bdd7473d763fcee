# Trending episode counter
When a new episode of a webcomic comes out, it brings a flood of reads and likes. This worker turns
that flood into rolling charts of the top titles and the fast risers. It keeps its memory bounded by
tracking only so many titles, so it publishes each count as a range, and says when two places are too
close to call.

Each read or like is an *event*. Time is cut into *slices*, of 10 s by default, and after each one the
worker publishes a chart of the *window*, which is the last 60 slices. A slice *expires* when it leaves
the window. Several *counters* share the events, in parallel. When a counter has no room for a title,
it replaces one with the smallest count and remembers the possible error, which is the Space-Saving
algorithm. A counter is *late* if it still holds events when their chart is due.

## What you can rely on
The worker reads lines, counts them, makes charts and publishes them, and each of those stages is proved
by itself. Passing work between them is mostly only tested. So a chart is proved true of the counts
that reach it, but it's only tested that every event gets that far, in the right slice. The proofs take
the JSON library's word for what a line says, and stop before a chart is written as JSON.

- **A title's true count is within its published range.** This is proved, as is the bound that a chart
  gives for the titles that it doesn't list. The same goes for a riser's gain, and for rounded ranges.
- **A lead is called certain exactly when its range is wholly above all of those below it,** whether
  their titles are listed or not. This is proved, before rounding and after.
- **The ranges are narrow.** It's proved that, before rounding, none is wider than the counters' error
  plus the lines that late counters hold. That error is at most the number of events divided by the
  number of titles that a counter may track.
- **An event counts in one slice, and an expired slice counts for nothing.** It's proved that an event is
  given one slice, that a counter counts each one that it gets once, and that the window keeps nothing
  of an expired slice. That each event reaches exactly one counter is only tested.
- **A chart that lacks a late counter's events says that it's partial.** This is proved, and so is that
  its ranges allow for them. That the chart still comes on time is only tested.
- **No event is lost without a word.** An event is *lost* if its slice expires before any chart has counted
  it. It's proved that just those are found as a slice expires. That they reach the log and the exit
  code is only tested.
- **A slow publisher gets the newest chart.** It's proved that each new chart replaces any that's still
  waiting. That the counting doesn't wait for the publisher is only tested. The exception is standard
  output with `--event-time`, which gets every chart.
- **Memory is bounded by the options.** It's proved that a counter's counts for a slice never have more
  titles than the limit, or a title over 512 bytes. The bound on the whole worker is only tested.

[Limits](#limits) says where the worker falls short, and [the last section](#more-on-whats-proved-and-tested)
has the rest of what's proved and tested. NOTES.md has the finer rules.

## Running it
The worker reads events from standard input as they happen, a line of JSON for each, and prints a line
of JSON for each chart. To rank episodes, put the episode in the title. This builds it, and gives it
five events:

```sh
stet build -o out/trending
out/trending --top 2 <<'END'
{"kind":"read","title":"달빛 12화"}
{"kind":"read","title":"달빛 12화"}
{"kind":"read","title":"탑 3화"}
{"kind":"read","title":"검 7화"}
{"kind":"like","title":"탑 3화"}
END
```
The input ends within the first slice, so there's one chart. It's spread over several lines here, and
your `period` will have the time of your own run.
```json
{"slice":0,"period":{"from":"2027-01-08T04:06:54.939019Z","to":"2027-01-08T04:06:54.939605Z"},
 "final":true,"partial":false,"pending":0,
 "reads":{"events":4,"top":{"places":[
   {"title":"달빛 12화","low":2,"high":2,"lead":"certain"},
   {"title":"검 7화","low":1,"high":1,"lead":"too_close"}],"others_at_most":1},"rising":null},
 "likes":{"events":1,"top":{"places":[
   {"title":"탑 3화","low":1,"high":1,"lead":"certain"}],"others_at_most":0},"rising":null}}
```
The second place is too close to call, because `탑 3화`, which just missed the list, has one read too.

| Field | Meaning |
|-|-|
| `slice`, `period` | The number of the chart's newest slice, and the time that the chart covers |
| `final` | The input has ended, or a signal stopped the worker, so no chart follows |
| `partial`, `pending` | Late counters still hold this many lines. Every range allows for them |
| `events` | How many events of this kind have been counted for the chart |
| `low`, `high` | The range of the title's count, or under `rising`, of its gain |
| `lead` | `certain` if the range is wholly above that of every title below, listed or not, and otherwise `too_close` |
| `others_at_most` | No unlisted title is above this |
| `rising` | Titles that certainly gained in the last `--rise` slices, against as many before them. It's null until the window holds both periods, and on the final chart, whose newest slice may be cut short |

| Option | Default | Meaning |
|-|-|-|
| `--counters N` | 4 | Parallel counters, up to 253 |
| `--capacity N` | 1000 | Titles that a counter tracks in a slice, for each kind of event |
| `--slice TIME` | 10s | The length of a slice |
| `--window N` | 60 | Slices that a chart covers |
| `--rise N` | a tenth of the window, rounded up | Slices that risers are measured over |
| `--grace TIME` | a fifth of a slice | How long a chart waits for late counters |
| `--top N` | 10 | Places in each list |
| `--round N` | 1 | Rounds each `low` down to a multiple of N, and each `high` and `others_at_most` up |
| `--publish PROGRAM` | | Runs the program with each chart as its input, instead of printing the chart |
| `--event-time` | | Puts each event in the slice of its own `at` time, and not of the time when it's read |
| `--lateness TIME` | a fifth of a slice | With `--event-time`, how long a slice stays open after its end, up to the window's duration |

**Titles.** A title is counted, ordered and published in Unicode's composed form, NFC, so it's the same
title in composed and decomposed Hangul. Nothing else is merged, so case and full-width letters still
differ.

**Rounding.** With `--round 100`, a range of 23,405 to 24,006 is published as 23,400 to 24,100. The same
titles are listed in the same order, even if a `low` becomes 0, and gains come from the unrounded counts.
`events`, `pending` and the log aren't rounded. `lead` goes by the rounded ranges, so it's `too_close`
where they overlap or touch, even if it would be `certain` without the option.

**The log.** The worker writes to standard error when it rejects a line that isn't an event, and when it
loses lines because a counter was late or no chart was made in time. It carries on, and gives the
totals at the end, as in `lines lost in all: 3`.

**The exit code** is 1 if any line was rejected or lost, 2 for a wrong option or unreadable input, and 3
if standard output failed or the final chart wasn't published. If several apply, it's the highest.

## Charting by event time, and replaying a log
With `--event-time`, each event needs `at`, an RFC 3339 time with its zone. The charts then follow the
events' times and order, so a hiccup upstream changes nothing, and an old log gives its own charts:

```sh
out/trending --event-time --window 2 <<'END'
{"kind":"read","title":"달빛 11화","at":"2026-02-28T23:59:55+09:00"}
{"kind":"read","title":"달빛 12화","at":"2026-03-01T00:00:03+09:00"}
{"kind":"read","title":"달빛 11화","at":"2026-02-28T23:59:58+09:00"}
END
```
The second line *closes* the slice before midnight, so that slice gets its chart. The third is a
*straggler*, an event whose slice has already closed, and joins that slice in the next chart. The two
charts begin like this:
```text
{"slice":177229079,"period":{"from":"2026-02-28T14:59:50.000Z","to":"2026-02-28T15:00:00.000Z"},
 "final":false,"partial":false,"pending":0,"reads":{"events":1,…
{"slice":177229080,"period":{"from":"2026-02-28T14:59:50.000Z","to":"2026-02-28T15:00:10.000Z"},
 "final":true,"partial":false,"pending":0,"reads":{"events":3,…
```
To refill the window after a restart, send the end of the log before the live events, through one
pipe, as in `tail -n 1000000 -F events.log | out/trending --event-time --publish ./upload`.

- Slice n begins n slice lengths after 1970. It closes when an event is read whose time is at or after
  its end plus `--lateness`, or when the input ends. Waiting closes nothing.
- Each slice that closes gets a chart, in order, of the events in its window that came before the
  closing line, unless there are none. A straggler that no later chart can cover is lost.
- The input begins in the slice of the latest time among its first ten events, leaving out blank and
  rejected lines. Both of the periods that risers compare have to lie after that slice, so fewer than
  ten events have no risers.
- An event is rejected if its time is missing, unreadable, before 1970, or more than `--lateness` ahead
  of the system's clock. Blank and rejected lines are never lost.
- Standard output gets every chart, so a long window or a slow reader slows the worker down.
- A `--publish` program is owed only the newest chart and the final one. The others may never be worked
  out, which loses no event. Each that it gets has the events that standard output's would have, unless
  either is partial.
- A chart waits `--grace` of real time for late counters. The final one waits for up to the window's
  duration, and what they still hold then is lost.

## Limits
**Input**
- A line may have 64 KiB as it's written, and a title 512 bytes of UTF-8 once it's composed. An event
  that's over either limit is rejected, and never shortened.
- Without `--event-time`, input that can't be read at all still publishes an empty final chart, with
  exit code 2. That chart would replace a site's last good one.

**Publishing and stopping**
- A `--publish` program can't use the terminal, as it would to ask for a password. It has no time limit,
  so one that may hang should set its own.
- With `--event-time`, a failed upload isn't tried again until another slice closes.
- Charts that are already in a pipe can't be taken back, so give a slow consumer its charts by
  `--publish`. Keep the log out of the charts' pipe, or a message may land in the middle of a long chart.
- After SIGINT, SIGTERM or SIGHUP, the worker has 30 s to publish its final chart. That may run out first
  with a slow `--publish` program. With `--event-time` and standard output, it may also run out given a
  slow reader or many open slices.
- `--grace 0s` can make charts partial even when the counters are all but idle.

**Misleading times, with `--event-time`**
- If the first ten events are all stragglers, there can be false risers.
- In an old log, one time that's far ahead of its neighbors closes slices early, so the events after
  it may be lost. The system's clock only guards against times that are still to come.
- With a long `--lateness`, one time that's nearly that far ahead moves the final chart past the real
  events.

**Speed and memory,** as measured on four cores
- With the default options, the worker counted 200 million events in 16 s and 60 MB. Titles that aren't
  Latin or composed Hangul take longer to count.
- With `--event-time`, it replayed 20 million events from ten minutes in 2 s and 56 MB. As many from
  three hours, which make 1,081 charts, took 15 s.
- Stragglers need new counts after each chart, so memory is bounded by the square of `--window`. With
  every title different, and the times shuffled over the whole default window, it took 930 MB, and a
  second for each chart.
- Closing a slice takes longer in a longer window. With `--event-time` and `--publish`, a day's log of a
  million reads refilled `--window 8640` in 2 s, but `--slice 1s --window 86400` in 15 s. At 20,000
  events a second with `--slice 100ms --window 6000`, live charts stayed under 2 s old, in 830 MB.

## More on what's proved and tested
`stet prove --thorough` proves the claims, and `stet test --thorough --scripts` runs the tests. Each
module's tests are beside it in src/, the whole command's are in src/command/, and the scripts in test/
run the built program.

### Also proved
The gaps that were named above the promises apply to these too.

**Each line is read and judged once.**
- However the input is split into reads, each line is passed on once, with its own number, as soon as
  its line feed has come. It's unchanged, except that one over 64 KiB may be cut short, and is then
  still too long. No more of an unfinished line is kept than 64 KiB and one byte, or one read if that's
  more.
- A line of at most 64 KiB is accepted exactly when it's an event. With `--event-time`, its time also has
  to be from 1970 up to `--lateness` ahead of the clock. Its title is composed before it's counted, and
  before its size is judged.
- Without `--event-time`, a counter takes each line that it gets as an event, as blank or as rejected. It
  keeps its first rejection for the log, with that line's number, and adds all of them to the total.
- An event is counted under its own kind and title, and only a title with the smallest count is replaced.

**A chart is orderly, and leaves out no clear leader.** These hold before rounding.
- `events` is the number of events of that kind that the counters have handed in for the window.
  `pending` is the lines that were sent to them for the window, less those that they've handed in.
- A list is in order, and has at most `--top` places. No title is in it twice or is over 512 bytes,
  and every `low` is above 0.
- A list's *margin* is the pending lines plus the counters' error, over the slices that it's made from.
  `others_at_most` is at most the margin above the last place's `low`, or above 0 if the list isn't full.
  It's also at most the margin above the highest true count or gain of an unlisted title, or above 0 if
  that's more.
- `rising` is there exactly when the chart isn't final, the window holds both periods, and neither
  starts before the first whole slice.

**Rounding only widens the ranges.**
- Every `low`, `high` and `others_at_most` that's published is a multiple of `--round`, and less than
  that away from its unrounded value. The same titles are listed in the same order, and nothing else
  changes except leads.
- A lead that was too close never becomes certain, and rounding to 1 changes nothing.

**With `--event-time`, slices follow the events' times.**
- A time is late enough to close a slice exactly when it's at or after the slice's end plus the lateness.
- An event is kept for the slice that its own time names, and no other. It's turned away as lost
  exactly when that slice is too old for the next chart.
- Slices close in order, and one is due a chart exactly when its window has an event that was kept. No
  kept event expires before a chart that covers it is due.
- The first whole slice is the one after that of the latest time among the first ten events. Until
  the tenth has come, there's none.

**Counts and charts aren't dropped on the way.**
- The window drops no counts of a slice that hasn't expired.
- Without `--event-time`, a chart is final exactly when the input has ended, no line is pending, and
  neither that end nor any line is in a later slice. The publisher isn't told that the charts are over
  until the final one is made.
- With `--event-time`, a chart that's waiting to be worked out is dropped only if the publisher
  isn't owed every chart, and another then takes its place.
- Each chart that's made is left for the publisher unchanged. The publisher can take it only once, and
  isn't told to stop while one is waiting for it.
- Of the stages, only the logger writes to the log, and at most 1,000 messages wait for it. A
  `--publish` program writes its own errors there directly.

### Checked at run time
The worker panics if one of these fails, which only a bug could cause.
- Without `--event-time`, lines are added to the counts of their own slice, the input ends once, and no
  line comes after that.
- Slices close in order, no line is sent to a counter for an expired slice, and the counters hand in no
  more lines than they were sent.
- Arithmetic that isn't proved to fit doesn't overflow.

### Only tested
- **The command.** The tests try the options and their defaults, reading standard input, which JSON is an
  event, a chart's JSON and its `period`, the log and the exit codes. Generated input, split into reads of
  many sizes, is compared with a plain count.
- **Composing.** A title comes out as the Unicode library composes it. Latin letters and Hangul
  syllables skip the library for speed, and that's tried on every character.
- **The threads.** A full queue slows the reader and loses nothing. Slices close on time, and only the
  final chart's newest one can be cut short. A counter keeps one set of counts for a slice's backlog,
  even after the slice's end. No late counter, slow publisher or unread log holds up the charts, and
  out-of-date ones are skipped after a stall. Whole runs are compared with exact counts, in simulation
  with stalls and many thread orders, and in test/flood.py with the real program.
- **Losses.** The log and its total are compared with what the charts lack, in generated runs with late
  counters, slow publishers and stalls.
- **Endings.** A final chart does come after the end of the input, a failed read or a signal. The tests
  also try which chart each run of a `--publish` program gets, and what happens when it fails.
- **Joining the proved parts of `--event-time`.** A chart has just the events before its closing line,
  however fast they came, and is told the first whole slice, so a steady feed has no risers. The right
  chart is final, each waits as long as it should for late counters, and each event is counted or
  reported as lost. Rejected lines are counted, numbered and logged on time. Standard output gets every
  chart, and endless stragglers take no more memory. Whole runs are compared with slow models, in
  simulation and in test/replay.py.
- **Fresh charts with `--event-time`.** Charts that are slow to work out hold up neither the sender nor a
  `--publish` program's newest chart. One is skipped only for a newer one, and that changes no other
  chart and no loss. test/fresh.py times a live feed, a signal and a day's replay with the real program.
