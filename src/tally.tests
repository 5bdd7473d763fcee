fn tally_of(lines: [Str]) -> Tally {
  var tally = Tally.new(0, 9)
  tally.add_batch(Batch { slice: 0, first_line: 11, bytes: lines.join("\n").bytes })
  tally
}

test "reads and likes are counted apart, however their JSON is spelled" {
  tally = tally_of([
    `{"kind":"read","title":"달빛"}`,
    `{ "title": "\ub2ec\ube5b", "kind": "read", "user": 7 }` + "\r",
    `{"kind":"like","title":"달빛"}`,
  ])
  expect tally.reads.slots["달빛"].count == 2 and tally.likes.slots["달빛"].count == 1
  expect tally.lines == 3 and tally.rejected == 0
}

test "what's in an event's other fields doesn't matter" {
  other =
    each(`"user":"a\ud83d"`, `"user":1,"user":2`, `"tags":` + "[".repeat(999) + "]".repeat(999))
  expect tally_of([`{"kind":"read","title":"a",` + other + `}`]).reads.slots.keys() == ["a"]
}

test "a blank line is passed over" {
  tally = tally_of(["", " \r", ""])
  expect tally.lines == 3 and tally.rejected == 0
}

test "a line that isn't an event is rejected, and the next is still counted" {
  bad = each(
    "read a",
    `{"kind":"read"}`,
    `{"kind":"share","title":"a"}`,
    `{"kind":"read","title":""}`,
    `{"kind":"read","title":7}`,
    `{"kind":"read","title":"a\ud83d"}`,
    `{"kind":"read","title":"\ude00a"}`,
    `{"kind":"read","title":"a"`,
    `{"kind":"read","title":"a","title":"c"}`,
    `{"kind":"read","title":"a"}{"kind":"read","title":"a"}`,
  )
  tally = tally_of(["", bad, bad, `{"kind":"read","title":"b"}`])
  expect tally.lines == 4 and tally.rejected == 2 and tally.first_rejection?.line == 12
  expect tally.reads.slots.keys() == ["b"]
}

test "a line that's too long is rejected" {
  event = `{"kind":"read","title":"a"}`
  tally = tally_of([event.pad_end(65_536), event.pad_end(65_537)])
  expect tally.lines == 2 and tally.reads.slots["a"].count == 1
  expect tally.first_rejection == Rejection { line: 12, reason: "the line is too long" }
}

test "a line that's too long is rejected even if it's blank" {
  expect tally_of([" ".repeat(65_536)]).rejected == 0
  expect tally_of([" ".repeat(65_537)]).rejected == 1
}

test "titles are compared byte for byte, once their escapes are read and they're composed" {
  titles = ["a", "A", "a ", "달", `\u1103\u1161\u11af`, `\ufffd`, `\ud83d\ude00`, "😀"]
  tally = tally_of([titles.map(title => `{"kind":"read","title":"` + title + `"}`).join("\n")])
  expect tally.reads.slots.values().map(slot => slot.count) == [1, 1, 1, 2, 1, 2]
}

test "every line is accounted for, whatever its bytes" (bytes: List<u8>) {
  var tally = Tally.new(0, 1)
  tally.add_batch(Batch { slice: 0, first_line: 1, bytes })
  expect tally.lines == bytes.count(byte => byte == '\n') + 1
}
