import json
import sim
import system
import ./messages { Backlog, Messages }
import ./timed { TimedEvent }

with Messages = Backlog.new(), Log = system.FakeLog.new(), Published = Shelf {}

const usual = Settings {
  counters: 2,
  capacity: 99,
  slice: 10s,
  length: 3,
  grace: 2s,
  rules: Rules { max_places: 99, rise_slices: 1 },
}

const every_chart = EventSettings { lateness: 2s, publishes_every_chart: true }

shared port Published = Shelf { add, all }

type Shelf { charts: List<(Duration, Chart)> = [] }

fn Shelf.add(edit self, at: Duration, take chart: Chart) { @charts.push((at, chart)) }

fn Shelf.all(self) -> List<(Duration, Chart)> { @charts }

// The word "a@12" is a read of "a" at 12 s after 1970, and any other word is a bad line.
fn lines_of(words: Str) -> Lines {
  lines = words.words().map(word => {
    (title, some(seconds)) = word.cut('@') else return copy word
    at = Moment.from_seconds(seconds.to_int() else panic("a time is a number"))
    json.encode(TimedEvent { kind: :read, title, at })
  })

  Lines.new(1, lines.join("\n").bytes)
}

// A counter stalls on a title such as "slow15", for that many seconds.
fn count_with_stalls(edit tally: Tally, events: [Event]) {
  for event in events {
    if event.title.strip_prefix("slow")?.to_int() is some(seconds) { _ = tasks.sleep(1s * seconds) }
  }

  tally.add_events(events)
}

// Sends each piece of input at its time, and describes each chart that's published, and when.
fn play(script: [(Duration, Str)], ends: Duration, settings: Settings = usual) -> List<Text> {
  sim.set_max_delay(0ms)
  started = Clock.monotonic()
  _ = run(
    settings,
    every_chart,
    () => 0,
    step => {
      if tasks.sleep(time_until(started + (script.get(step)?.0 else ends))) is not :woke {
        return none
      }

      step += 1
      lines_of((try script.get(step - 1)).1)
    },
    count_with_stalls,
    chart => Published.add(Clock.monotonic() - started, chart),
  )

  Published.all().map(((at, chart)) => "{at.seconds()}s {describe(chart)}")
}

fn describe(chart: Chart) -> Text {
  places = chart.reads.top.places.map(place => " {place.title} {place.low}-{place.high}")
  final = if chart.is_final { " final" } else { "" }
  partial = if chart.is_partial { " pending {chart.pending}" } else { "" }
  "#{chart.slice}{final}{partial}:{places.join(",")}"
}

test "waiting closes nothing, and a chart has only the events before its closing line" {
  expect play([(1s, "a@1 b@11"), (99s, "a@9 b@12 a@8")], 200s)
    == ["99s #0: a 2-2", "200s #1 final: a 3-3, b 2-2"]
}

test "a chart waits for a late counter for the grace, and the final one until it's done" {
  expect simulate(only: [], () => play([(0s, "slow5@1"), (100ms, "b@12")], 100ms))
    == ["2s #0 pending 1:", "5s #1 final: b 1-1, slow5 1-1"]
  expect Log.lines == []
}

test "the charts that one line closes share their grace" {
  expect play([(0s, "slow9@1"), (1s, "b@32")], 1s)
    == ["3s #0 pending 1:", "3s #1 pending 1:", "3s #2 pending 1:", "3s #3 final: b 1-1"]
  expect Log.lines == [
    "trending: lines that expired before any chart counted them: 1",
    "trending: lines lost in all: 1",
  ]
}

test "what a counter still holds after the window's duration is lost" {
  expect play([(0s, "slow45@1"), (1s, "a@2")], 2s) == ["32s #0 final pending 1: a 1-2"]
  messages.deliver()
  expect Log.lines == [
    "trending: lines that expired before any chart counted them: 1",
    "trending: lines lost in all: 1",
  ]
}

test "a queue that a late counter has filled doesn't hold up a chart" {
  script = [(0s, "slow20@1"), (1s, "a@1"), (2s, "a@1"), (3s, "a@1 b@12")]
  expect play(script, 3s, Settings { ..usual, counters: 1 })
    == ["5s #0 pending 4:", "20s #1 final: a 3-3, b 1-1, slow20 1-1"]
}

test "a cancel while the queue is full loses nothing that was read" {
  script = [(0s, "slow20@1"), (1s, "a@1"), (2s, "a@1"), (3s, "a@1 b@12"), (4s, "unread@12")]
  expect tasks.limit_waits(4s, () => play(script, 9s, Settings { ..usual, counters: 1 }))
    == ["5s #0 pending 4:", "20s #1 final: a 3-3, b 1-1, slow20 1-1"]
}

test "rejections and losses are logged within a slice, though no chart comes" {
  _ = tasks.all(
    () => play([(1s, "a@100 bad a@1 a@2 bad")], 99s),
    () => {
      _ = tasks.sleep(11s)
      expect Published.all().is_empty() and Log.lines.size == 2
      expect Log.lines[0].starts_with("trending: line 2: ")
        and Log.lines[0].ends_with("(2 rejected from this line on)")
      expect Log.lines[1] == "trending: lines that expired before any chart counted them: 2"
    },
  )

  expect Log.lines[2..] == ["trending: lines lost in all: 2"]
}

test "stragglers start no more tallies until there's a chart to hand them in for" {
  script = [(0s, "a@31")] + List.filled_by(50, step => (1s * step, "a@1 a@11 a@21 a@31"))
  expect play(script, 50s, Settings { ..usual, counters: 1 }).size == 2
  expect Drafts.take_before.calls.map(call => call.result?.size) == [3, 1]
}
