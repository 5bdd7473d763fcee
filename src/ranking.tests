import ./helpers { describe_ranking, merged }

test "exact counts are certain, unless they tie" {
  expect describe_ranking(top(merged(9, ["d c c b b a a a"]), 9))
    == "[a 3, b 2?, c 2, d 1, others 0]"
}

test "ranges that only touch are too close" {
  expect describe_ranking(top(merged(9, ["a a a b"], pending: 2), 9))
    == "[a 3-5?, b 1-3?, others 2]"
  expect describe_ranking(top(merged(9, ["a a a b"], pending: 1), 9)) == "[a 3-4, b 1-2?, others 1]"
}

test "a title that just missed the list can make the last place too close" {
  expect describe_ranking(top(merged(9, ["a a b b c"]), 1)) == "[a 2?, others 2]"
}

test "a wide range far down makes a lead too close, though the next place is clearly behind" {
  ranges = Map<Text, Range>.of_pairs([
    ("a", Range { low: 100, high: 100 }),
    ("b", Range { low: 90, high: 90 }),
    ("c", Range { low: 10, high: 120 }),
  ])
  expect describe_ranking(rank(ranges, 0, 3)) == "[a 100?, b 90?, c 10-120, others 0]"
}

test "places with the same low end go by the high end, and then by title" {
  ranges = Map<Text, Range>.of_pairs([
    ("b", Range { low: 5, high: 5 }),
    ("a", Range { low: 5, high: 5 }),
    ("c", Range { low: 5, high: 6 }),
  ])
  expect describe_ranking(rank(ranges, 0, 2)) == "[c 5-6?, a 5?, others 5]"
}

test "no events make an empty ranking" {
  expect top(merged(9, []), 9) == Ranking { places: [], others_at_most: 0 }
}

test "risers go by their gain, and steady or falling titles aren't listed" {
  before = merged(9, ["big big big big steady falling falling"])
  after = merged(9, ["big big big big big steady falling new new new"])
  expect describe_ranking(rising(before, after, 9)) == "[new 3, big 1, others 0]"
}

test "a title that was only dropped from the earlier summary isn't a riser" {
  expect describe_ranking(rising(merged(1, ["a a b"]), merged(1, ["a a"]), 9)) == "[others 2]"
}

test "a title isn't a riser just because its earlier events are late" {
  expect rising(merged(9, [], pending: 2), merged(9, ["a a"]), 9).places.is_empty()
}

test "rounding widens each range, and leaves a multiple as it is" {
  ranking = top(merged(9, ["a ".repeat(23), "b ".repeat(10), "c c"]), 2)
  expect describe_ranking(ranking.rounded(5)) == "[a 20-25, b 10, others 5]"
  expect ranking.rounded(1) == ranking
}

test "a lead is too close once the rounded ranges overlap or touch" {
  (rival_reads, max_places, expected) = each(
    (21, 2, "[a 20-30?, b 20-30, others 0]"),
    (11, 2, "[a 20-30?, b 10-20, others 0]"),
    (10, 2, "[a 20-30, b 10, others 0]"),
    (11, 1, "[a 20-30?, others 20]"),
    (10, 1, "[a 20-30, others 10]"),
  )
  ranking = top(merged(9, ["a ".repeat(23), "b ".repeat(rival_reads)]), max_places)
  expect ranking.places[0].lead is :certain
  expect describe_ranking(ranking.rounded(10)) == expected
}

test "titles keep their places when their low ends are rounded to 0" {
  expect describe_ranking(top(merged(9, ["z z z m m a"]), 9).rounded(10))
    == "[z 0-10?, m 0-10?, a 0-10?, others 0]"
}

test "rounding to the largest step doesn't overflow" {
  most = Int.max_value()
  expect describe_ranking(top(merged(9, ["a a a b b"]), 1).rounded(most))
    == "[a 0-{most}?, others {most}]"
}
