import ./events { Event }

test "a straggler joins its closed slice, and is lost if no later chart counts it" {
  is_in_time = each(true, false)
  var books = Books.new(2), tally = Tally.new(5, 9)
  expect books.close(5) == 0 and books.snapshot().tallies.is_empty()
  books.admit_to(5, 2)
  tally.add_events([Event { kind: :read, title: "a" }, Event { kind: :like, title: "a" }])
  expect books.close(6) == 0 and books.window.pending_in(books.window.span()) == 2
  if is_in_time { books.hand_in(Frozen.of(tally)) }
  window = books.snapshot()
  expect window.counts(:like, Span { start: 5, end: 6 }).total == if is_in_time { 1 } else { 0 }
  expect books.close(7) == if is_in_time { 0 } else { 2 }
}
