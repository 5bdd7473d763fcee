import sim
import ./chart { Period, Rules }
import ./window { Window }

fn chart_at(slice: Size) -> Chart {
  var window = Window.new(1)
  window.close(slice)
  period = Period { from: Moment.epoch(), to: Moment.epoch() }
  Chart.of(window, Rules { max_places: 1, rise_slices: 1 }, period)
}

// Offers a chart each second for 8 s, and returns the slices of those that were published.
fn published_slices(time_to_publish: Duration, waits_for_room: Bool = false) -> List<Int> {
  sim.set_max_delay(0ms)
  var slices = List<Int>()
  with Outbox = Newest.new() {
    _ = tasks.all(
      () => deliver(chart => {
        slices.push(chart.slice)
        _ = tasks.sleep(time_to_publish)
      }),
      () => {
        for slice in 0..8 {
          _ = tasks.sleep(1s)
          if waits_for_room { wait_for_room() }
          Outbox.offer(chart_at(slice))
        }

        Outbox.close()
      },
    )
  }

  slices
}

test "a quick publisher gets every chart" {
  expect published_slices(100ms) == [0, 1, 2, 3, 4, 5, 6, 7]
}

test "a slow publisher gets only the newest, and always the last" {
  expect published_slices(2700ms) == [0, 2, 5, 7]
  expect published_slices(1h) == [0, 7]
}

test "a slow publisher gets every chart that waits for room" {
  expect simulate(only: [], () => published_slices(1h, waits_for_room: true))
    == [0, 1, 2, 3, 4, 5, 6, 7]
}

type Broken {}

test "nobody waits for room once the publisher has failed" with Outbox = Newest.new() {
  _ = tasks.all(
    () => {
      expect deliver(_ => { fail Broken {} }) fails Broken {}
    },
    () => for slice in 0..8 {
      wait_for_room()
      Outbox.offer(chart_at(slice))
    },
  )

  expect Outbox.offer.calls.size == 8
}
