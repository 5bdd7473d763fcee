// When each slice begins and ends, without --event-time. Slices follow the monotonic clock, so a
// change of the date can't repeat or skip one. The date is only used to label charts.
import ./chart { Period }
import ./durations { SliceDuration }
import ./window { Span }

pub data Schedule { started: MonotonicTime, started_on: Moment, slice: SliceDuration }

pub fn Schedule.slice_at(self, now: MonotonicTime) -> Size {
  require now >= @started

  // A slice has the time from its start up to, but not including, the next one's.
  claim result * @slice.micros() <= (now - @started).micros() < (result + 1) * @slice.micros()

  (now - @started) / @slice
}

pub fn Schedule.end_of(self, slice: Size) -> MonotonicTime { @started + @slice * (slice + 1) }

// The part of the span that has passed since the worker started.
pub fn Schedule.period(self, span: Span, now: MonotonicTime) -> Period {
  Period {
    from: @started_on + @slice * max(span.start, 0),
    to: @started_on + min(@slice * span.end, now - @started),
  }
}

test "an event on the boundary is in the later slice" {
  schedule = Schedule { started: Clock.monotonic(), started_on: Moment.epoch(), slice: 10s }
  expect schedule.slice_at(schedule.end_of(0) - 1us) == 0
  expect schedule.slice_at(schedule.end_of(0)) == 1
}

test "a period leaves out the time before the start, and after now" {
  schedule = Schedule { started: Clock.monotonic(), started_on: Moment.epoch(), slice: 10s }
  expect schedule.period(Span { start: -4, end: 2 }, schedule.started + 13s)
    == Period { from: Moment.epoch(), to: Moment.epoch() + 13s }
  expect schedule.period(Span { start: 1, end: 2 }, schedule.started + 21s)
    == Period { from: Moment.epoch() + 10s, to: Moment.epoch() + 20s }
}
