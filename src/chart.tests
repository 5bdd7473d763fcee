import ./helpers { admit, record }
import ./ranking { Place }

fn chart_of(window: Window) -> Chart {
  period = Period { from: Moment.epoch(), to: Moment.epoch() + 10s }
  Chart.of(window, Rules { max_places: 2, rise_slices: 1 }, period)
}

test "a chart's JSON" {
  var window = Window.new(3)
  record(edit window, 0, "달빛 달빛 탑 검")
  record(edit window, 0, "탑", :like)
  window.close(0)
  expect json.encode(chart_of(window))
    == `{"slice":0,"period":{"from":"1970-01-01T00:00:00.000Z","to":"1970-01-01T00:00:10.000Z"},`
      + `"final":false,"partial":false,"pending":0,"reads":{"events":4,"top":{"places":[`
      + `{"title":"달빛","low":2,"high":2,"lead":"certain"},`
      + `{"title":"검","low":1,"high":1,"lead":"too_close"}],"others_at_most":1},"rising":null},`
      + `"likes":{"events":1,"top":{"places":[`
      + `{"title":"탑","low":1,"high":1,"lead":"certain"}],"others_at_most":0},"rising":null}}`
}

test "a partial chart doesn't call a lead that the late counter could overturn" {
  var window = Window.new(3)
  record(edit window, 0, "a a b")
  late = admit(edit window, 0, "b b")
  window.close(0)
  partial = chart_of(window)
  expect partial.is_partial and partial.pending == 2 and partial.reads.events == 3
  expect partial.reads.top.places[0] == Place { title: "a", low: 2, high: 4, lead: :too_close }

  window.hand_in(late)
  whole = chart_of(window)
  expect not whole.is_partial and whole.reads.events == 5
  expect whole.reads.top.places[0] == Place { title: "b", low: 3, high: 3, lead: :certain }
}

test "lines of the open slice neither count nor make a chart partial" {
  var window = Window.new(3)
  record(edit window, 1, "a")
  _ = admit(edit window, 1, "b")
  window.close(0)
  expect not chart_of(window).is_partial and chart_of(window).reads.events == 0
}

test "risers compare the newest slices with those just before them" {
  var window = Window.new(3)
  record(edit window, 0, "new new new new new")
  record(edit window, 1, "hit hit hit")
  record(edit window, 2, "hit hit hit new new")
  window.close(2)
  expect chart_of(window).reads.rising?.places
    == [Place { title: "new", low: 2, high: 2, lead: :certain }]
}

test "there are no risers without two periods to compare" {
  (length, last) = each((3, 0), (1, 5))
  var window = Window.new(length)
  record(edit window, last, "a")
  window.close(last)
  expect chart_of(window).reads.rising is none
}

test "there are no risers until both periods are of whole slices" {
  (last, has_risers) = each((3, false), (5, false), (6, false), (7, false), (8, true))
  var window = Window.new(9)
  window.close(last)
  rules = Rules { max_places: 2, rise_slices: 2, first_whole_slice: 5 }
  chart = Chart.of(window, rules, Period { from: Moment.epoch(), to: Moment.epoch() })
  expect (chart.reads.rising is not none) == has_risers
}

test "a gain is worked out from the unrounded counts, and rounded afterwards" {
  kind: Kind = each(:read, :like)
  var window = Window.new(2)
  record(edit window, 0, "a ".repeat(4), kind)
  record(edit window, 1, "a ".repeat(11) + "b ".repeat(6), kind)
  window.close(1)
  chart = chart_of(window).rounded(5)
  shown = if kind is :read { chart.reads } else { chart.likes }
  expect shown.events == 21
  expect shown.top.places == [
    Place { title: "a", low: 15, high: 15, lead: :certain },
    Place { title: "b", low: 5, high: 10, lead: :certain },
  ]
  expect shown.rising?.places == [
    Place { title: "a", low: 5, high: 10, lead: :too_close },
    Place { title: "b", low: 5, high: 10, lead: :certain },
  ]
}

test "a partial chart's ranges are rounded after they've allowed for the pending lines" {
  var window = Window.new(3)
  record(edit window, 0, "a ".repeat(28))
  _ = admit(edit window, 0, "a b c")
  window.close(0)
  chart = chart_of(window).rounded(10)
  expect chart.is_partial and chart.pending == 3 and chart.reads.events == 28
  expect chart.reads.top == Ranking {
    places: [Place { title: "a", low: 20, high: 40, lead: :certain }],
    others_at_most: 10,
  }
}
