import ./helpers { merged }

test "summaries with room to spare add up exactly" {
  counts = merged(2, ["a a b", "a c"])
  expect counts.range_of("a") == Range { low: 3, high: 3 }
  expect counts.range_of("c") == Range { low: 1, high: 1 }
  expect counts.range_of("never read") == Range { low: 0, high: 0 }
}

test "a summary that dropped a title still raises its high end" {
  counts = merged(1, ["a a a", "a a b"])
  expect counts.range_of("a") == Range { low: 3, high: 5 }
  expect counts.range_of("b") == Range { low: 1, high: 3 }
  expect counts.untracked_range() == Range { low: 0, high: 2 }
}

test "pending events raise every high end, and no low end" {
  counts = merged(2, ["a a b"], pending: 4)
  expect counts.range_of("a") == Range { low: 2, high: 6 }
  expect counts.range_of("c") == Range { low: 0, high: 4 }
}
