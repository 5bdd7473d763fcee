import cores
import json
import sim
import system
import ./chart { Rules }
import ./events { Event, Kind, WrittenEvent }
import ./helpers { Few, Published, Shelf, check_losses, describe_published }
import ./messages { Backlog, Messages }
import ./ranking { Place, Ranking }
import ./stages { CounterCount }

with Messages = Backlog.new(), Log = system.FakeLog.new()

const usual = Settings {
  counters: 3,
  capacity: 4,
  slice: 10s,
  length: 3,
  grace: 2s,
  rules: Rules { max_places: 3, rise_slices: 1 },
}

fn reads_of(titles: Str) -> Lines {
  lines = titles.words().map(title => json.encode(WrittenEvent { kind: :read, title }))
  Lines.new(1, lines.join("\n").bytes)
}

// A counter stalls on a batch that has a title such as "slow15", for that many seconds.
fn count_with_stalls(edit tally: Tally, batch: Batch) {
  if batch.bytes.cut_bytes("slow").1 is some(rest) {
    _ = tasks.sleep(1s * (rest.cut('"').0.to_int() else panic("a stall has a length")))
  }

  tally.add_batch(batch)
}

// Sends each batch of titles at its time, and describes each chart that's published, and when.
fn play(script: [(Duration, Str)], ends: Duration, time_to_publish: Duration = 0s) -> List<Text> {
  sim.set_max_delay(0ms)
  started = Clock.monotonic()
  with Published = Shelf.new() {
    _ = run(
      usual,
      () => 0,
      step => {
        _ = tasks.sleep(time_until(started + (script.get(step)?.0 else ends)))
        step += 1
        reads_of((try script.get(step - 1)).1)
      },
      count_with_stalls,
      chart => {
        Published.add(Clock.monotonic() - started, chart)
        _ = tasks.sleep(time_to_publish)
      },
    )

    describe_published()
  }
}

test "charts roll on through a quiet spell, until every slice has expired" {
  expect play([(1s, "a a"), (2s, "a b"), (11s, "b")], 55s) == [
    "10s #0: [a 3, b 1, others 0]",
    "20s #1: [a 3, b 2, others 0]",
    "30s #2: [a 3, b 2, others 0]",
    "40s #3: [b 1, others 0]",
    "50s #4: [others 0]",
    "55s #5 final: [others 0]",
  ]
}

test "a late counter makes a chart partial, and its events join their own slice later" {
  expect play([(1s, "a a"), (11s, "b slow15"), (12s, "a"), (13s, "a")], 51s) == [
    "10s #0: [a 2, others 0]",
    "22s #1 pending 2: [a 4-6, others 2]",
    "30s #2: [a 4, b 1?, slow15 1, others 0]",
    "40s #3: [a 2, b 1?, slow15 1, others 0]",
    "50s #4: [others 0]",
    "51s #5 final: [others 0]",
  ]
}

test "a counter that's within the grace period isn't late" {
  expect play([(9s, "slow2")], 15s)
    == ["11s #0: [slow2 1, others 0]", "15s #1 final: [slow2 1, others 0]"]
}

test "a counter that's stuck for longer than the window never gets on a chart" {
  expect play([(1s, "slow45")], 51s) == [
    "12s #0 pending 1: [others 1]",
    "22s #1 pending 1: [others 1]",
    "32s #2 pending 1: [others 1]",
    "40s #3: [others 0]",
    "50s #4: [others 0]",
    "51s #5 final: [others 0]",
  ]
}

test "a stuck counter's lines are logged as lost when their slice expires, and again in the total" {
  (charts, _) = tasks.all(
    () => play([(1s, "a slow45")], 51s),
    () => {
      _ = tasks.sleep(39s)
      expect Log.lines == []
      _ = tasks.sleep(2s)
      expect Log.lines == ["trending: lines that expired before any chart counted them: 2"]
    },
  )

  expect charts == [
    "12s #0 pending 2: [others 2]",
    "22s #1 pending 2: [others 2]",
    "32s #2 pending 2: [others 2]",
    "40s #3: [others 0]",
    "50s #4: [others 0]",
    "51s #5 final: [others 0]",
  ]
  expect Log.lines[1..] == ["trending: lines lost in all: 2"]
}

test "a rejection counts, and is logged, even if its slice has expired" {
  totals = run(
    usual,
    () => 0,
    step => {
      step += 1
      if step > 1 { return none }
      Lines.new(1, `{"title":"slow45"}`.bytes)
    },
    count_with_stalls,
    _ => {},
  )

  messages.deliver()
  expect totals == Totals { rejected: 1, lost: 1 }
  expect Log.lines.last() == `trending: line 1: "kind": is needed (1 rejected by this counter)`
}

test "lines that a later chart counts aren't lost" {
  expect play([(1s, "a slow15")], 51s)[..2]
    == ["12s #0 pending 2: [others 2]", "20s #1: [a 1?, slow15 1, others 0]"]
  expect Log.lines == []
}

test "lines that are handed in after the last chart of their slice are lost" {
  expect play([(1s, "slow35")], 41s)[2..]
    == ["32s #2 pending 1: [others 1]", "40s #3: [others 0]", "41s #4 final: [others 0]"]
  expect Log.lines.last() == "trending: lines lost in all: 1"
}

test "a chart that a slow publisher skipped has counted its lines" {
  expect play([(11s, "a")], 51s, time_to_publish: 60s)
    == ["10s #0: [others 0]", "70s #5 final: [others 0]"]
  expect Log.lines == []
}

test "the last chart waits for a late counter, while partial ones go on" {
  expect play([(1s, "slow15")], 2s)
    == ["12s #0 pending 1: [others 1]", "16s #1 final: [slow15 1, others 0]"]
}

test "a slow publisher skips to the newest chart, and the counting doesn't wait for it" {
  expect play([(1s, "a"), (11s, "b"), (21s, "c"), (31s, "d")], 41s, time_to_publish: 25s) == [
    "10s #0: [a 1, others 0]",
    "35s #2: [a 1?, b 1?, c 1, others 0]",
    "60s #4 final: [c 1?, d 1, others 0]",
  ]
}

shared port Flood = Tap { draw, drawn }

type Tap { batches: Size = 0 }

fn Tap.draw(edit self) { @batches += 1 }

fn Tap.drawn(self) -> Size { @batches }

// Gives the worker batches as fast as it takes them, each of which stalls a counter for 15 s.
fn flood(counters: CounterCount, batch_count: Size) {
  _ = run(
    Settings { ..usual, counters, length: 99 },
    () => 0,
    _ => {
      if tasks.is_canceled() or Flood.drawn() == batch_count { return none }
      Flood.draw()
      reads_of("slow15")
    },
    count_with_stalls,
    chart => Published.add(0s, chart),
  )
}

fn expect_final_chart(events: Size) {
  expect Published.all().last() is some((_, last))
    and last.is_final
    and not last.is_partial
    and last.reads.events == events
}

test "when every counter is stalled the reader waits, and nothing is dropped" {
  counters: CounterCount = each(1, 2, 3, 7, 17)
  with Published = Shelf.new(), Flood = Tap {} {
    _ = tasks.all(
      () => flood(counters, 5 * counters),
      () => {
        _ = tasks.sleep(14s)

        // Each counter has one batch and two more queued, and the reader holds the next.
        expect Flood.drawn() == 3 * counters + 1
        expect Published.all().map(((_, chart)) => chart.pending) == [Flood.drawn()]
      },
    )

    expect_final_chart(5 * counters)
  }
}

test "a cancel while the queue is full loses nothing that was read" {
  with Published = Shelf.new(), Flood = Tap {} {
    simulate(only: [], () => tasks.limit_waits(5s, () => flood(2, 99)))
    expect Flood.drawn() == 7
    expect_final_chart(7)
  }
}

test "in a flood, a busy counter doesn't make another on its thread late" {
  cores.at_most(1)
  sim.set_max_delay(0ms)
  started = Clock.monotonic()
  with Published = Shelf.new() {
    _ = simulate(
      only: [],
      () => run(
        Settings { ..usual, counters: 2 },
        () => 0,
        _ => {
          // A trickle gives each counter a tally, and after that the queue is never empty.
          elapsed = Clock.monotonic() - started
          if elapsed < 8s { _ = tasks.sleep(200ms) }
          if elapsed < 15s { reads_of("a") } else { none }
        },
        (edit tally, batch) => {
          sim.block_core(100ms)
          tally.add_batch(batch)
        },
        chart => Published.add(0s, chart),
      ),
    )

    expect Published.all().map(((_, chart)) => chart.pending) == [0, 0]
  }
}

// Sends a title each second to one counter with one slot, which is stuck on "a" for 10 s. Returns
// the first chart.
fn chart_after_backlog(titles: [Str]) -> Chart {
  sim.set_max_delay(0ms)
  with Published = Shelf.new() {
    _ = run(
      Settings { ..usual, counters: 1, capacity: 1 },
      () => 0,
      step => {
        _ = tasks.sleep(if step < titles.size { 1s } else { 12s })
        step += 1
        reads_of(try titles.get(step - 1))
      },
      (edit tally, batch) => {
        if batch.bytes.contains(`"a"`) { _ = tasks.sleep(10s) }
        tally.add_batch(batch)
      },
      chart => Published.add(0s, chart),
    )

    Published.all()[0].1
  }
}

test "a counter that works off a backlog after the slice's end stays within its capacity" {
  chart = simulate(only: [], () => chart_after_backlog(["a", "b", "c"]))
  expect chart.slice == 0 and not chart.is_partial and chart.reads.events == 3
  expect chart.reads.top == Ranking {
    places: [Place { title: "c", low: 1, high: 3, lead: :too_close }],
    others_at_most: 2,
  }
}

type Unreadable {}

test "if the input fails, what was read still gets a final chart" {
  with Published = Shelf.new() {
    expect run(
      usual,
      () => 0,
      step => {
        step += 1
        if step > 1 { fail Unreadable {} }
        reads_of("a slow15")
      },
      count_with_stalls,
      chart => Published.add(0s, chart),
    ) fails Unreadable {}

    expect_final_chart(2)
  }
}

type Pause = Int where 0 <= it <= 12
type Stall = Int where 0 <= it <= 35
data Parcel { pause: Pause, stall: Stall?, blank_lines: Few, has_bad_line: Bool }

fn Parcel.lines(self, title: Str) -> Lines {
  events = reads_of("{title} slow{@stall else 0}").bytes
  Lines.new(1, concat([
    events,
    "\n".repeat(@blank_lines),
    if @has_bad_line { "\nbad" } else { "" },
  ]))
}

fn check_parcels(parcels: [Parcel], counters: Few, length: Few, time_to_publish: Duration) {
  totals = run(
    Settings {
      ..usual,
      counters,
      length,
      capacity: 99,
      rules: Rules { max_places: 99, rise_slices: 1 },
    },
    () => 0,
    step => {
      parcel = try parcels.get(step)
      _ = tasks.sleep(1s * parcel.pause)
      step += 1
      parcel.lines("{step - 1}")
    },
    count_with_stalls,
    _ => { _ = tasks.sleep(time_to_publish) },
  )

  var batches = Map<Text, Size>()
  for at, parcel in parcels { batches["{at}"] = parcel.lines("{at}").count }
  charts = Outbox.offer.calls.map(call => call.args.chart)
  expect totals.lost == check_losses(batches, charts, Log.lines)
  expect totals.rejected == parcels.count(parcel => parcel.has_bad_line)
}

test "however late the counters are, each line is counted by a chart or reported as lost" (
  parcels: [Parcel; 8],
  counters: Few,
  length: Few,
  seconds_to_publish: Stall,
) {
  set_time_limit(120s)
  check_parcels(parcels, counters, length, 1s * seconds_to_publish)
}

test "a tally that comes just as a chart is made is counted or lost, in whatever order" {
  set_time_limit(120s)
  at_chart = Parcel { pause: 1, stall: 11, blank_lines: 1, has_bad_line: false }
  at_expiry = Parcel { pause: 1, stall: 18, blank_lines: 2, has_bad_line: true }
  at_close = Parcel { pause: 8, stall: none, blank_lines: 3, has_bad_line: false }
  simulate(only: [], () => check_parcels([at_chart, at_expiry, at_close], 3, 1, 0s))
}

// The rest of this file compares whole runs with exact counts, taken from a log of what was sent.
type Episode = a | b | c | d | e | f | g
data Burst { pause: Pause, reads: [Episode; 7], likes: [Episode; 2], stall: Stall? }

shared port Sent = SentLog { add, all }

type SentLog { events: List<(Int, Event)> = [] }

fn SentLog.add(edit self, slice: Int, take event: Event) { @events.push((slice, event)) }

fn SentLog.all(self) -> List<(Int, Event)> { @events }

// Sends halfway through a second, so that a task's small delays can't change the slice.
fn send(burst: Burst, started: MonotonicTime) -> Lines {
  second = ((Clock.monotonic() - started).ms() + 400) / 1000 + burst.pause
  _ = tasks.sleep(time_until(started + 1s * second + 500ms))
  var events = burst.reads.map(episode => Event { kind: :read, title: episode.name })
  for episode in burst.likes { events.push(Event { kind: :like, title: episode.name }) }
  if burst.stall is some(seconds) { events.push(Event { kind: :like, title: "slow{seconds}" }) }
  for event in events { Sent.add(second / 10, event) }
  lines = events.map(event => json.encode(WrittenEvent { kind: event.kind, title: event.title }))
  Lines.new(1, lines.join("\n").bytes)
}

fn sent_in(first: Int, last: Int) -> List<Event> {
  Sent.all().filter_map(((slice, event)) => if first <= slice <= last { event } else { none })
}

fn check_ranking(ranking: Ranking, truth: fn(Str) -> Int) {
  var below = Set<Text>()
  for (_, event) in Sent.all() { below.add(event.title) }
  for place in ranking.places {
    expect below.has(place.title)
    below.swap_remove(place.title)
    expect place.low <= truth(place.title) <= place.high
    if place.lead is :certain { expect below.all(title => truth(title) < truth(place.title)) }
  }

  expect below.all(title => truth(title) <= ranking.others_at_most)
}

fn check_chart(chart: Chart) {
  in_window = sent_in(chart.slice - 2, chart.slice)
  newest = sent_in(chart.slice, chart.slice)
  before = sent_in(chart.slice - 1, chart.slice - 1)
  expect chart.reads.events + chart.likes.events + chart.pending == in_window.size
  expect chart.is_partial == (chart.reads.events + chart.likes.events < in_window.size)
  for (kind, board) in [(Kind.read, chart.reads), (Kind.like, chart.likes)] {
    check_ranking(board.top, title => times(in_window, kind, title))
    expect (board.rising is none) == (chart.slice == 0 or chart.is_final)
    if board.rising is some(rising) {
      // Each slice of a chart that has risers has had all of its time.
      expect chart.period.to - chart.period.from == 10s * min(chart.slice + 1, 3)
      check_ranking(rising, title => times(newest, kind, title) - times(before, kind, title))
    }
  }
}

fn times(events: [Event], kind: Kind, title: Str) -> Int {
  events.count(event => event.kind == kind and event.title == title)
}

fn check_run(bursts: [Burst], time_to_publish: Duration) {
  started = Clock.monotonic()
  with Published = Shelf.new(), Sent = SentLog {} {
    _ = run(
      usual,
      () => 0,
      step => {
        step += 1
        send(try bursts.get(step - 1), started)
      },
      count_with_stalls,
      chart => {
        Published.add(Clock.monotonic() - started, chart)
        _ = tasks.sleep(time_to_publish)
      },
    )

    charts = Published.all().map(((_, chart)) => chart)
    for at, chart in charts {
      check_chart(chart)
      expect at == 0 or chart.slice > charts[at - 1].slice
      expect chart.is_final == (at == charts.size - 1)
    }

    expect charts.last() is some(last)
      and not last.is_partial
      and Sent.all().all(((slice, _)) => slice <= last.slice)
  }
}

test "every chart agrees with exact counts" (bursts: [Burst; 14], seconds_to_publish: Stall) {
  set_time_limit(120s)
  sim.set_max_delay(0ms)
  check_run(bursts, 1s * seconds_to_publish)
}

test "every chart agrees with exact counts, in whatever order the threads run" {
  set_time_limit(120s)
  burst = Burst { pause: 0, reads: [:a, :b, :c, :a, :d, :e, :f], likes: [:a, :g], stall: none }
  late = Burst { ..burst, stall: 14 }
  later = Burst { ..burst, pause: 10 }
  simulate(only: [], () => check_run([burst, late, burst, burst, later, late, burst, later], 12s))
}
