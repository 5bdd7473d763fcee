import ./tally { Batch }

// Admits one line that isn't an event, and returns the tally that a counter would hand in.
fn SharedBooks.admit_bad_line(edit self, by_clock: Size) -> Frozen<Tally> {
  var tally = Tally.new(@admit(by_clock, 1), 1)
  tally.add_batch(Batch { slice: tally.slice, first_line: 1, bytes: "bad".bytes })
  Frozen.of(tally)
}

test "a chart is complete once its own slices are handed in, whatever the open slice owes" {
  var ledger = SharedBooks.new(3)
  late = ledger.admit_bad_line(0)
  _ = ledger.admit_bad_line(2)
  expect ledger.close(1) == 0
  expect not ledger.is_complete()
  ledger.hand_in(late)
  expect ledger.is_complete() and not ledger.snapshot().is_final
}

test "the final chart is of the slice in which the input ended, once its lines are in" {
  var ledger = SharedBooks.new(3)
  late = ledger.admit_bad_line(0)
  ledger.end_input(1)
  expect ledger.close(0) == 0
  expect not ledger.is_finished_by(1)
  ledger.hand_in(late)
  expect ledger.is_finished_by(1) and not ledger.snapshot().is_final
  expect ledger.close(1) == 0
  expect ledger.snapshot().is_final
}

test "input that ends as its slice closes ends in the next" {
  var ledger = SharedBooks.new(3)
  expect ledger.close(0) == 0
  ledger.end_input(0)
  expect not ledger.snapshot().is_final and ledger.is_finished_by(1)
}

test "lines of an expired slice don't hold up the final chart" {
  var ledger = SharedBooks.new(1)
  late = ledger.admit_bad_line(0)
  ledger.end_input(0)
  expect ledger.close(1) == 1
  expect ledger.snapshot().is_final
  ledger.hand_in(late)
  expect ledger.snapshot().window.tallies.is_empty()
}
