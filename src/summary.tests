fn summary_of(capacity: Capacity, titles: Str) -> Summary {
  var summary = Summary.new(capacity)
  for title in titles.words() { summary.add(title) }
  summary
}

test "counts are exact while there's room" {
  summary = summary_of(2, "a b a a")
  expect summary.slots["a"] == Slot { count: 3, error: 0 }
  expect summary.slots["b"] == Slot { count: 1, error: 0 }
  expect summary.floor == 0
}

test "a new title replaces the smallest, and remembers its count as the error" {
  summary = summary_of(2, "a a a b b c")
  expect summary.slots.keys().sorted() == ["a", "c"]
  expect summary.slots["c"] == Slot { count: 3, error: 2 }
  expect summary.floor == 2
}

test "a title that comes back isn't undercounted" {
  expect summary_of(1, "a a b a").slots["a"] == Slot { count: 4, error: 3 }
}

test "a title with over its share of the events survives a long tail" {
  var summary = Summary.new(10)
  for n in 0..5000 {
    summary.add(if n % 9 == 0 { "hit" } else { "tail {n}" })
  }

  expect summary.slots.size == 10 and summary.floor <= 500
  expect summary.slots["hit"].count >= 556
}
