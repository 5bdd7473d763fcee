import ./events { Event }
import ./tally { Batch }

// Admits one line that isn't an event, and returns the tally that a counter would hand in.
fn Books.admit_bad_line(edit self, by_clock: Size) -> Frozen<Tally> {
  var tally = Tally.new(@admit(by_clock, 1), 1)
  tally.add_batch(Batch { slice: tally.slice, first_line: 1, bytes: "bad".bytes })
  Frozen.of(tally)
}

test "a chart is complete once its own slices are handed in, whatever the open slice owes" {
  var books = Books.new(3)
  late = books.admit_bad_line(0)
  _ = books.admit_bad_line(2)
  expect books.close(1) == 0
  expect not books.is_complete()
  books.hand_in(late)
  expect books.is_complete() and not books.snapshot().is_final
}

test "the final chart is of the slice in which the input ended, once its lines are in" {
  var books = Books.new(3)
  late = books.admit_bad_line(0)
  books.end_input(1)
  expect books.close(0) == 0
  expect not books.is_finished_by(1)
  books.hand_in(late)
  expect books.is_finished_by(1) and not books.snapshot().is_final
  expect books.close(1) == 0
  expect books.snapshot().is_final
}

test "input that ends as its slice closes ends in the next" {
  var books = Books.new(3)
  expect books.close(0) == 0
  books.end_input(0)
  expect not books.snapshot().is_final and books.is_finished_by(1)
}

test "lines of an expired slice don't hold up the final chart" {
  var books = Books.new(1)
  late = books.admit_bad_line(0)
  books.end_input(0)
  expect books.close(1) == 1
  expect books.snapshot().is_final
  books.hand_in(late)
  expect books.snapshot().window.tallies.is_empty()
}

test "a straggler joins its closed slice, and is lost if no later chart counts it" {
  is_in_time = each(true, false)
  var books = Books.new(2), tally = Tally.new(5, 9)
  expect books.close(5) == 0 and books.snapshot().window.tallies.is_empty()
  books.admit_to(5, 2)
  tally.add_events([Event { kind: :read, title: "a" }, Event { kind: :like, title: "a" }])
  expect books.close(6) == 0 and not books.is_complete()
  if is_in_time { books.hand_in(Frozen.of(tally)) }
  window = books.snapshot().window
  expect window.counts(:like, Span { start: 5, end: 6 }).total == if is_in_time { 1 } else { 0 }
  expect books.close(7) == if is_in_time { 0 } else { 2 }
}
