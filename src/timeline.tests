fn at(seconds: Size) -> EventTime { Moment.from_seconds(seconds) }

fn Timeline.add_at(edit self, seconds: Size) -> Bool {
  @add(TimedEvent { kind: :read, title: "{seconds}", at: at(seconds) })
}

// Returns the slices that get a chart.
fn Timeline.close_before(edit self, limit: Size) -> List<Size> {
  var charted = List<Size>()
  while @close_next(limit) is some(slice) { charted.push(slice) }
  charted
}

test "a slice is closed by a time at or after its end plus the lateness" {
  timeline = Timeline.new(10s, 3, 2s)
  expect timeline.open_at(at(0)) == 0
  expect timeline.open_at(at(12) - 1us) == 0
  expect timeline.open_at(at(12)) == 1
}

test "events are piled under their own slices, and a boundary belongs to the later one" {
  var timeline = Timeline.new(10s, 3, 2s)
  for seconds in [10, 9, 19] { expect timeline.add_at(seconds) }
  expect timeline.take_pile().map((slice, events) => (slice, events.map(event => event.title)))
    == [(1, ["10", "19"]), (0, ["9"])]
  expect timeline.take_pile().is_empty()
  expect timeline.end == 2
}

test "only a slice with an event in its window gets a chart" {
  var timeline = Timeline.new(10s, 3, 30s)
  expect timeline.close_before(7) == []
  expect timeline.add_at(100) and timeline.add_at(50)
  expect timeline.close_before(1_000_000_000_000) == [7, 10, 11, 12]
  expect timeline.open == 1_000_000_000_000
}

test "a straggler is kept just if the next chart would cover it" {
  var timeline = Timeline.new(10s, 2, 0s)
  expect timeline.close_before(2) == []
  expect not timeline.add_at(9) and timeline.take_pile().is_empty()
  expect timeline.add_at(10)
}

test "the input begins with the latest of its first ten events, even if some are lost" {
  var timeline = Timeline.new(10s, 1, 0s)
  expect timeline.close_before(5) == [] and timeline.add_at(50) and timeline.add_at(70)
  for _ in 0..8 {
    expect timeline.first_whole_slice() is none and not timeline.add_at(0)
  }

  expect timeline.first_whole_slice() == 8
  expect timeline.add_at(90) and timeline.first_whole_slice() == 8
}

test "a period starts no earlier than the oldest slice that has kept an event" {
  var timeline = Timeline.new(10s, 3, 0s)
  expect timeline.close_before(5) == [] and timeline.add_at(55) and not timeline.add_at(25)
  expect timeline.period(5) == Period { from: at(50), to: at(60) }
  expect timeline.add_at(45)
  expect timeline.period(5) == Period { from: at(40), to: at(60) }
  expect timeline.period(7) == Period { from: at(50), to: at(80) }
}
