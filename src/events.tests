const now = Moment.from_seconds(1_772_290_800)  // Midnight in Korea, on 1 March 2026.

fn line_at(at: Str) -> Text { `{"kind":"read","title":"a","at":` + at + `}` }

fn reason_for(line: Str) -> Text {
  _ = parse_timed(line, now, 2s) catch e { return e.reason }
  panic("expected a rejection")
}

test "a time is read with its zone" {
  (at, expected) = each(
    (`"2026-03-01T00:00:00+09:00"`, now),
    (`"2026-02-28T10:00:00-05:00"`, now),
    (`"2026-03-01 00:00:00+0900"`, now),
    (`"2026-02-28t14:59:59.9999999z"`, now - 1us),
    (`"2026-02-28T15:00:02Z"`, now + 2s),
    (`"1970-01-01T09:00:00+09:00"`, Moment.epoch()),
  )
  expect parse_timed(line_at(at), now, 2s) == TimedEvent { kind: :read, title: "a", at: expected }
}

test "a time that's unreadable, before 1970 or too far ahead is rejected by name" {
  at = each(
    `null`,
    `1772290800000`,
    `"soon"`,
    `"\ud83d"`,
    `{}`,
    `"2026-02-28"`,
    `"2026-02-28T15:00:00"`,
    `"2026-02-30T15:00:00Z"`,
    `"2026-02-28T15:00:00Z","at":"2026-02-28T15:00:00Z"`,
    `"1969-12-31T23:59:59.9999999Z"`,
    `"1970-01-01T08:59:59+09:00"`,
    `"2026-02-28T15:00:02.000001Z"`,
    `"9999-12-31T23:59:59Z"`,
  )
  expect reason_for(line_at(at)).starts_with(`"at": `)
}

test "an event needs a time" {
  expect reason_for(`{"kind":"read","title":"a"}`) == `"at": is needed`
}

test "a good time doesn't excuse a bad title" {
  (title, why) = each(("", "empty"), (`a\ud83d`, "surrogate"), ("x".repeat(513), "512"))
  line = `{"kind":"read","title":"` + title + `","at":"2026-02-28T15:00:00Z"}`
  expect reason_for(line).contains(why)
}

test "a blank line is passed over, unless it's too long" {
  expect parse_timed(each("", " \r", " ".repeat(65_536)), now, 2s) is none
  expect reason_for(" ".repeat(65_537)) == "the line is too long"
}
