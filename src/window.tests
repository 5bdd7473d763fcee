import ./counts { Range }
import ./helpers { admit, record }

fn Window.reads_of(self, title: Str) -> Range { @counts(:read, @span()).range_of(title) }

test "a slice counts from when it closes until it expires" {
  var window = Window.new(2)
  record(edit window, 0, "a a a")
  record(edit window, 1, "a")
  window.close(0)
  expect window.reads_of("a") == Range { low: 3, high: 3 }
  window.close(1)
  expect window.reads_of("a") == Range { low: 4, high: 4 }
  window.close(2)
  expect window.reads_of("a") == Range { low: 1, high: 1 }
  window.close(1_000_000)
  expect window.reads_of("a") == Range { low: 0, high: 0 } and window.tallies.is_empty()
}

test "an expired slice takes its error with it" {
  var window = Window.new(1)
  record(edit window, 0, "a b c d e f g h i j k")
  record(edit window, 1, "a")
  window.close(0)
  expect window.reads_of("z") == Range { low: 0, high: 1 }
  window.close(1)
  expect window.reads_of("z") == Range { low: 0, high: 0 }
}

test "lines that come as their slice closes go in the next" {
  var window = Window.new(2)
  window.close(0)
  expect window.admit(0, 5) == 1
  expect window.pending_in(window.span()) == 0
}

test "a late tally is pending until it comes, and then counts in its own slice" {
  var window = Window.new(2)
  late = admit(edit window, 0, "a a")
  window.close(1)
  expect window.reads_of("a") == Range { low: 0, high: 2 }
  window.hand_in(late)
  expect window.reads_of("a") == Range { low: 2, high: 2 }
  window.close(2)
  expect window.reads_of("a") == Range { low: 0, high: 0 }
}

test "a tally that comes after its slice has expired is dropped" {
  var window = Window.new(2)
  late = admit(edit window, 0, "a a")
  window.close(2)
  window.hand_in(late)
  expect window.tallies.is_empty() and window.pending.is_empty()
}
