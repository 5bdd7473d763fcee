// Holds the one chart that the publisher should get next.
import tasks
import ./chart { Chart }

const changed = tasks.Notify.new()

pub type Newest { chart: Chart? = none, is_closed: Bool = false }

pub locked port Outbox = Newest { offer, close, next, has_room }

pub fn Newest.new() -> Newest { Newest {} }

// Never waits. A chart that the publisher hasn't taken yet is dropped.
pub fn Newest.offer(edit self, take chart: Chart) {
  claim @chart == old chart and @is_closed == old @is_closed

  @chart = chart
  changed.wake_all()
}

pub fn Newest.close(edit self) {
  claim @is_closed and @chart == old @chart

  @is_closed = true
  changed.wake_all()
}

// Returns none if the publisher has to wait.
pub fn Newest.next(edit self) -> tasks.Next<Chart>? {
  // A chart is given out once, and even after the close.
  claim @chart is none and @is_closed == old @is_closed
  claim if old @chart is some(chart) { result is some(:ok(given)) and given == chart }

  // No other chart is given out, and the publisher is told to stop only after the close.
  claim if old @chart is none {
    if @is_closed { result is some(:done) } else { result is none }
  }

  if @chart.take() is some(chart) {
    changed.wake_all()
    return :ok(chart)
  }

  if @is_closed { :done } else { none }
}

pub fn Newest.has_room(self) -> Bool {
  claim result == (@chart is none or @is_closed)

  @chart is none or @is_closed
}

// Waits until an offer would drop no chart, or the publisher has failed.
pub fn wait_for_room() { _ = changed.wait_until(forever, () => Outbox.has_room()) }

// Passes each chart that it finds to `publish`, until the outbox is closed and empty.
pub fn deliver<E>(publish: fn(Chart) fails E) {
  while changed.wait_for_item(() => Outbox.next()) is :ok(:ok(chart)) {
    publish(chart) catch e {
      Outbox.close()  // Nobody may be left waiting for room.
      fail e
    }
  }
}
