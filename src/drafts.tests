import cores
import ./events { Event }

with Drafts = Rack.new()

fn count_one(slice: Size, takes: Duration = 0s) {
  var tally = Drafts.take_out(slice) else Tally.new(slice, 9)
  _ = tasks.sleep(takes)
  tally.add_event(Event { kind: :read, title: "a" })
  Drafts.put_back(tally)
}

test "a slice's tally is used again until it's taken for a chart" {
  for slice in [2, 1, 2, 3, 1, 2] { count_one(slice) }
  expect Drafts.lines_in(Span { start: 2, end: 3 }) == 3
  expect Drafts.take_before(3).map(tally => (tally.slice, tally.lines)) == [(2, 3), (1, 2)]
  count_one(2)
  expect Drafts.take_before(9).map(tally => (tally.slice, tally.lines)).sorted() == [(2, 1), (3, 1)]
}

test "counters that work at once lose no line, and start at most a tally each" {
  simulate(only: [], () => cores.each(3, _ => for _ in 0..3 { count_one(1, takes: 1ms) }))
  tallies = Drafts.take_before(2)
  expect tallies.size <= 3 and tallies.sum(tally => tally.lines) == 9
}

test "the wait ends as soon as the span's lines are in, or else when the time is up" {
  (timeout, seconds) = each((9s, 3), (2s, 2))
  started = Clock.monotonic()
  _ = tasks.all(
    () => count_one(1, takes: 3s),
    () => count_one(2, takes: 1s),
    () => {
      wait_for(Span { start: 0, end: 2 }, 1, timeout)
      expect (Clock.monotonic() - started).seconds() == seconds
    },
  )
}
