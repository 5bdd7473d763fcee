import ./helpers { merged }

fn Ranking.outline(self) -> Text {
  places = @places.map(place => "{place.title} {place.low}-{place.high} {place.lead.name}")
  "{places.join(", ")}; others {@others_at_most}"
}

test "exact counts are certain, unless they tie" {
  expect top(merged(9, ["d c c b b a a a"]), 9).outline()
    == "a 3-3 certain, b 2-2 too_close, c 2-2 certain, d 1-1 certain; others 0"
}

test "ranges that only touch are too close" {
  expect top(merged(9, ["a a a b"], pending: 2), 9).outline()
    == "a 3-5 too_close, b 1-3 too_close; others 2"
  expect top(merged(9, ["a a a b"], pending: 1), 9).outline()
    == "a 3-4 certain, b 1-2 too_close; others 1"
}

test "a title that just missed the list can make the last place too close" {
  expect top(merged(9, ["a a b b c"]), 1).outline() == "a 2-2 too_close; others 2"
}

test "a wide range far down makes a lead too close, though the next place is clearly behind" {
  ranges = Map<Text, Range>.of_pairs([
    ("a", Range { low: 100, high: 100 }),
    ("b", Range { low: 90, high: 90 }),
    ("c", Range { low: 10, high: 120 }),
  ])
  expect rank(ranges, 0, 3).outline()
    == "a 100-100 too_close, b 90-90 too_close, c 10-120 certain; others 0"
}

test "places with the same low end go by the high end, and then by title" {
  ranges = Map<Text, Range>.of_pairs([
    ("b", Range { low: 5, high: 5 }),
    ("a", Range { low: 5, high: 5 }),
    ("c", Range { low: 5, high: 6 }),
  ])
  expect rank(ranges, 0, 2).outline() == "c 5-6 too_close, a 5-5 too_close; others 5"
}

test "no events make an empty ranking" {
  expect top(merged(9, []), 9) == Ranking { places: [], others_at_most: 0 }
}

test "risers go by their gain, and steady or falling titles aren't listed" {
  before = merged(9, ["big big big big steady falling falling"])
  after = merged(9, ["big big big big big steady falling new new new"])
  expect rising(before, after, 9).outline() == "new 3-3 certain, big 1-1 certain; others 0"
}

test "a title that was only dropped from the earlier summary isn't a riser" {
  expect rising(merged(1, ["a a b"]), merged(1, ["a a"]), 9).outline() == "; others 2"
}

test "a title isn't a riser just because its earlier events are late" {
  expect rising(merged(9, [], pending: 2), merged(9, ["a a"]), 9).places.is_empty()
}

test "rounding widens each range, and leaves a multiple as it is" {
  ranking = top(merged(9, ["a ".repeat(23), "b ".repeat(10), "c c"]), 2)
  expect ranking.rounded(5).outline() == "a 20-25 certain, b 10-10 certain; others 5"
  expect ranking.rounded(1) == ranking
}

test "a lead is too close once the rounded ranges overlap or touch" {
  (rival_reads, max_places, outline) = each(
    (21, 2, "a 20-30 too_close, b 20-30 certain; others 0"),
    (11, 2, "a 20-30 too_close, b 10-20 certain; others 0"),
    (10, 2, "a 20-30 certain, b 10-10 certain; others 0"),
    (11, 1, "a 20-30 too_close; others 20"),
    (10, 1, "a 20-30 certain; others 10"),
  )
  ranking = top(merged(9, ["a ".repeat(23), "b ".repeat(rival_reads)]), max_places)
  expect ranking.places[0].lead is :certain
  expect ranking.rounded(10).outline() == outline
}

test "titles keep their places when their low ends are rounded to 0" {
  expect top(merged(9, ["z z z m m a"]), 9).rounded(10).outline()
    == "z 0-10 too_close, m 0-10 too_close, a 0-10 too_close; others 0"
}

test "rounding to the largest step doesn't overflow" {
  most = Int.max_value()
  expect top(merged(9, ["a a a b b"]), 1).rounded(most).outline()
    == "a 0-{most} too_close; others {most}"
}
