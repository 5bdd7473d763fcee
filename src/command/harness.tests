// What the tests in this folder share. They run the real main on a simulated machine.
import exec { Script }
import json
import tasks
import server/scenarios { HostProcess }
import ../chart { Board, Chart }
import ../helpers { describe_ranking }
import ../main

with scenarios

pub fn with_tool(scene: fn()) { scenarios.run(main.main, autostart: false, scene) }

// Installs the program that `--publish upload` runs, which reads its chart and then takes its time.
pub fn install_upload(takes: Duration = 0s, exit_code: Int = 0) {
  Exec.register("upload", Script { steps: [:read_to_end, :sleep(takes)], code: exit_code })
}

// Sends the input at its time, and stops the whole worker from 12 s to 65 s.
pub fn stall_after(process: HostProcess, sent_at: Duration, input: Str) {
  _ = tasks.sleep(sent_at)
  process.type_text(input)
  _ = tasks.sleep(12s - sent_at)
  process.signal(:stop)
  _ = tasks.sleep(53s)
  process.signal(:cont)
  _ = tasks.sleep(1s)
}

pub const midnight = Moment.from_seconds(1_772_290_800)

pub fn reads_of(titles: Str) -> Text {
  titles.words().map(title => "\{\"kind\":\"read\",\"title\":\"{title}\"}\n").join("")
}

pub fn event_at(title: Str, at: Str, kind: Str = "read") -> Text {
  "\{\"kind\":\"{kind}\",\"title\":\"{title}\",\"at\":\"{at}\"}\n"
}

// The word "a@05" is a read of "a" at 5 s after midnight in Korea, which begins slice 177229080.
pub fn reads_at(words: Str) -> Text {
  words.words()
    .map(word => {
      (title, some(seconds)) = word.cut('@') else panic("a read has a time")
      event_at(title, "2026-03-01T00:00:{seconds}+09:00")
    })
    .join("")
}

// Has `per_second` reads of "a" in each of these seconds after midnight.
pub fn steady_feed(seconds: [Int], per_second: Size = 1) -> Text {
  seconds.map(second => event_at("a", "{midnight + 1s * second}").repeat(per_second)).join("")
}

pub fn charts_in(output: Str) -> List<Chart> {
  output.lines().map(line => json.decode<Chart>(line) catch e { panic("not a chart: {e}") })
}

pub fn only_chart(output: Str) -> Chart {
  [chart] = charts_in(output) else panic("expected one chart")
  chart
}

pub fn events_by_chart(process: HostProcess) -> List<Size> {
  charts_in(process.stdout()).map(chart => chart.reads.events)
}

pub fn describe_board(board: Board) -> Text {
  rising = board.rising.map(ranking => " rising {describe_ranking(ranking)}") else ""
  "{board.events} {describe_ranking(board.top)}{rising}"
}

// Gives all that the charts say, with slices and seconds counted from that midnight, a "?" for a
// lead that's too close, and nothing for empty likes. Only the last may be final, and none partial.
pub fn describe(output: Str) -> List<Text> {
  charts = charts_in(output)
  List.filled_by(charts.size, at => {
    chart = charts[at]
    expect chart.is_final == (at == charts.size - 1) and not chart.is_partial and chart.pending == 0
    likes = "; likes {describe_board(chart.likes)}".trim_suffix("; likes 0 [others 0]")
    period = "{chart.period.from - midnight} to {chart.period.to - midnight}"
    "#{chart.slice - 177_229_080}, {period}: {describe_board(chart.reads)}{likes}"
  })
}

pub const no_likes_rising = "; likes 0 [others 0] rising [others 0]"
