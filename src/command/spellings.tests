// A title is one title, whether it's written composed or decomposed.
import unicode
import server/scenarios { run_command }
import ./harness {
  charts_in, describe, describe_board, event_at, midnight, no_likes_rising, only_chart, reads_at,
  reads_of, with_tool,
}

with scenarios

// This is "달빛 12화" in decomposed Hangul.
const decomposed_moon = "\u{1103}\u{1161}\u{11af}\u{1107}\u{1175}\u{11be} 12\u{1112}\u{116a}"

test "a title's composed and decomposed reads add up, under its composed form" {
  arguments = each("", "--event-time")
  with_tool(() => {
    input = event_at("달빛 12화", "{midnight}").repeat(60)
      + event_at(decomposed_moon, "{midnight}").repeat(40)
      + event_at("탑 3화", "{midnight}").repeat(70)
    ran = run_command(arguments, input: input)
    chart = only_chart(ran.stdout)
    expect ran.exit_code == 0 and chart.is_final
    expect describe_board(chart.reads) == "170 [달빛 12화 100, 탑 3화 70, others 0]"
  })
}

test "escapes are read before a title is composed, and case and width still differ" {
  arguments = each("", "--event-time")
  with_tool(() => {
    escaped = `\u1103\u1161\u11af\u1107\u1175\u11be 12\u1112\u116a`
    input = event_at(decomposed_moon, "{midnight + 1s}").repeat(2)
      + event_at("달빛 12화", "{midnight + 2s}").repeat(3)
      + event_at(escaped, "{midnight + 3s}")
      + event_at("탑 3화", "{midnight + 4s}").repeat(4)
      + ["cafe\u{301}", "caf\u{e9}", "Caf\u{e9}", "\u{ff43}af\u{e9}"]
        .map(title => event_at(title, "{midnight + 5s}", "like"))
        .join("")
    chart = only_chart(run_command(arguments, input: input).stdout)
    expect describe_board(chart.reads) == "10 [달빛 12화 6, 탑 3화 4, others 0]"
    expect describe_board(chart.likes)
      == "4 [caf\u{e9} 2, Caf\u{e9} 1?, \u{ff43}af\u{e9} 1, others 0]"
  })
}

test "a title doesn't rise by changing its form, and is ordered by its composed one" {
  with_tool(() => {
    input = reads_at("a@01").repeat(10)
      + event_at(decomposed_moon, "{midnight + 12s}").repeat(3)
      + event_at("달빛 12화", "{midnight + 22s}").repeat(3)
      + event_at("\u{1110}\u{1161}\u{11b8} 3\u{1112}\u{116a}", "{midnight + 23s}")
      + reads_at("a@32")
    ran = run_command("--event-time --window 2 --rise 1", input: input)
    expect ran.exit_code == 0
      and describe(ran.stdout) == [
        "#0, 0s to 10s: 10 [a 10, others 0]",
        "#1, 0s to 20s: 13 [a 10, 달빛 12화 3, others 0]",
        "#2, 10s to 30s: 7 [달빛 12화 6, 탑 3화 1, others 0] rising [탑 3화 1, others 0]{no_likes_rising}",
        "#3, 20s to 40s: 5 [달빛 12화 3, a 1?, 탑 3화 1, others 0]",
      ]
  })
}

test "the limit of 512 bytes is on a title's composed form" {
  arguments = each("--counters 1", "--event-time")
  with_tool(() => {
    syllable = "\u{1103}\u{1161}\u{11af}"
    longest = "달".repeat(170) + "ab"

    // The last has 258 bytes as it's written, and twice as many in NFC.
    titles = [syllable.repeat(170) + "ab", longest, syllable.repeat(171), "\u{958}".repeat(86)]
    ran = run_command(arguments, input: titles.map(title => event_at(title, "{midnight}")).join(""))
    expect charts_in(ran.stdout).map(chart => describe_board(chart.reads))
      == ["2 [{longest} 2, others 0]"]
    expect ran.exit_code == 1
      and ran.stderr.starts_with(`trending: line 3: "title": can't be over 512 bytes (2 rejected`)
  })
}

test "a line's limit is on its bytes as they're written, however its title composes" {
  with_tool(() => {
    input = reads_of(decomposed_moon.replace(" ", "").repeat(3000))
    ran = run_command("--counters 1", input: input)
    expect ran.exit_code == 1 and ran.stderr.starts_with("trending: line 1: the line is too long")
  })
}

// Pieces of a title, which compose with their neighbors, change places or change size.
table Piece      | text: Str {
  letter         | "e"
  accented       | "\u{e9}"
  acute          | "\u{301}"
  dot_below      | "\u{323}"
  initial        | "\u{1103}"
  vowel          | "\u{1161}"
  last_consonant | "\u{11af}"
  syllable       | "다"
  angstrom       | "\u{212b}"
  never_composed | "\u{958}"
  long           | "달빛달빛달빛달빛달빛달빛달빛달빛달빛달빛달빛달빛달빛달빛달빛달빛달빛달빛달빛달빛달빛"
}

type Spelling = as_drawn | composed | decomposed

fn Spelling.of(self, title: Str) -> Text {
  match self {
    :as_drawn => title
    :composed => unicode.nfc(title)
    :decomposed => unicode.nfd(title)
  }
}

test "how each read's title is spelled never changes a chart" (
  titles: [List<Piece>; 3],
  spellings: [Spelling; 9],
) {
  set_time_limit(120s)
  arguments = each("--counters 1", "--event-time")
  with_tool(() => {
    var mixed = "", composed = ""
    for at, spelling in spellings {
      title = titles[at % 3].map(piece => piece.text).join("")
      mixed.add(event_at(spelling.of(title), "{midnight}"))
      composed.add(event_at(unicode.nfc(title), "{midnight}"))
    }

    ran = run_command(arguments, input: mixed)
    expected = run_command(arguments, input: composed)
    expect ran.exit_code == expected.exit_code
    expect charts_in(ran.stdout).map(chart => chart.reads)
      == charts_in(expected.stdout).map(chart => chart.reads)

    // A title that's far too long may also take its line over 64 KiB, in just one spelling.
    (reason, other_reason) = (`"title": can't be over 512 bytes`, "the line is too long")
    expect ran.stderr.replace(other_reason, reason) == expected.stderr.replace(other_reason, reason)
  })
}
