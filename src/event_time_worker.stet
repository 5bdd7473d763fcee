// The worker with --event-time, which puts each event in the slice of its own time:
//
//   reader -> queue of piles -> counters -> drafts -> reader -> queue of orders -> chart maker
//
// From there the charts go through the outbox, as src/stages.stet says. The reader parses the lines
// itself, since it can't tell otherwise which one closes a slice. It goes no further than that line
// until it has what the chart needs, so no later event can get into the chart. Unless the publisher
// is owed every chart, each order replaces any that the chart maker hasn't taken yet.
import queue
import tasks
import ./books { Books }
import ./chart { Chart, Period, Rules }
import ./drafts { Drafts, Rack }
import ./durations { Delay, time_until }
import ./events { Event }
import ./lines { Lines }
import ./messages
import ./mishaps { Mishaps, Record, Totals }
import ./outbox { Newest, Outbox }
import ./stages { Settings }
import ./summary { Capacity }
import ./tally { Rejection, Tally }
import ./timeline { Pile, Timeline }
import ./window { Span, Window }

pub data EventSettings {
  lateness: Delay,

  // Whether slow charts or a slow publisher slow the worker down. Otherwise only the newest chart
  // is owed, and the others may never be worked out.
  publishes_every_chart: Bool,
}

// All that a chart is made from.
data Order { window: Window, rules: Rules, period: Period, is_final: Bool }

locked port Piles = queue.Queue<Pile> { handle }

locked port Orders = queue.Queue<Order> { handle }

fn piles(take request: queue.Request<Pile>) -> queue.Response<Pile> { Piles.handle(request) }

fn orders(take request: queue.Request<Order>) -> queue.Response<Order> { Orders.handle(request) }

// Like `arrival_time_worker.run`, except that `count` gets parsed events, all of one slice.
pub fn run<S: Owned, E: Copy>(
  settings: Settings,
  event_settings: EventSettings,
  open: concurrent fn() -> S fails E,
  read: concurrent fn(edit S) -> Lines? fails E,
  count: concurrent fn(edit Tally, [Event]),
  publish: concurrent fn(Chart) fails E,
) -> Totals {
  // Each of these blocks its thread for as long as nobody reads what it writes.
  claim never uses Log except [messages.deliver]
  claim never uses Stderr
  claim never uses Console except [publish]

  with Piles = queue.Queue<Pile>.new(2 * settings.counters),
      Orders = queue.Queue<Order>.new(1),
      Drafts = Rack.new(),
      Mishaps = Record.new(),
      Outbox = Newest.new() {
    stages.run(
      settings.counters,
      () => tasks.cancel_when(
        () => run_reader(settings, event_settings, open, read),
        () => mishaps.keep_logging(settings.slice),
      ),
      () => run_counter(settings.capacity, count),
      () => run_chart_maker(event_settings.publishes_every_chart),
      publish,
    )

    Mishaps.totals()
  }
}

type Reader { settings: Settings, publishes_every_chart: Bool, timeline: Timeline, books: Books }

fn run_reader<S: Owned, E>(
  settings: Settings,
  event_settings: EventSettings,
  open: fn() -> S fails E,
  read: fn(edit S) -> Lines? fails E,
) {
  var reader = Reader {
    settings,
    publishes_every_chart: event_settings.publishes_every_chart,
    timeline: Timeline.new(settings.slice, settings.length, event_settings.lateness),
    books: Books.new(settings.length),
  }

  // A cancel stops only the reading, so it drops no line that was read.
  {
    var source = open()
    while read(edit source) is some(lines) {
      tasks.uncanceled(forever, () => reader.add_lines(lines))
    }
  } catch e {
    tasks.uncanceled(forever, () => reader.end_input())
    fail e
  }

  tasks.uncanceled(forever, () => reader.end_input())
}

fn Reader.add_lines(edit self, lines: Lines) {
  now = Clock.now()
  var line_number = lines.first
  for line in lines.bytes.split('\n') {
    @add_line(line_number, line, now)
    line_number += 1
  }

  send(@admit_pile())
}

// This is inline since it runs for every line, on the one thread that reads them all.
inline fn Reader.add_line(edit self, line_number: Size, line: [u8], now: Moment) {
  parsed = events.parse_timed(line, now, @timeline.lateness) catch e {
    return Mishaps.reject(Rejection { line: line_number, reason: take e.reason })
  }

  event = parsed else return
  limit = @timeline.open_at(event.at)
  if limit > @timeline.open { @close_and_send(limit) }
  if not @timeline.add(event) { Mishaps.lose(1) }
}

fn Reader.admit_pile(edit self) -> Pile {
  pile = @timeline.take_pile()
  for slice, events in pile { @books.admit_to(slice, events.size) }
  pile
}

// Waits while the queue is full, so a flood slows the sender down and loses nothing.
fn send(take pile: Pile) {
  if pile.is_empty() { return }
  if not queue.put(piles, pile) { panic("the queue is open until the input ends") }
}

// Closes the slices before `limit` while the counters are sent the last of their events.
fn Reader.close_and_send(edit self, limit: Size) {
  pile = @admit_pile()

  // Late counters may have filled the queue, which mustn't hold up the charts.
  _ = tasks.all(() => @close_slices(limit, has_input_ended: false), () => send(copy pile))
}

fn Reader.end_input(edit self) {
  queue.close(piles)
  mishaps.log_rejections()
  @close_slices(@timeline.end, has_input_ended: true)
  queue.close(orders)
}

// Closes the slices before `limit`, and orders each chart that's due.
fn Reader.close_slices(edit self, limit: Size, has_input_ended: Bool) {
  // An order is withdrawn only if it isn't owed, and only for a newer one, so the last never is.
  claim if old @publishes_every_chart { withdraw_order never called }
  claim after withdraw_order() returned _ { queue.put<Order> called }

  closed_at = Clock.monotonic()
  while @timeline.close_next(limit) is some(slice) {
    // One line may close thousands of slices, and this thread has other tasks.
    _ = tasks.yield_now()
    is_final = has_input_ended and slice == limit - 1
    @wait_for_counters(slice, closed_at, is_final)
    @order_chart(slice, is_final)
  }
}

// Returns once the counters have counted all of the events for this slice's chart, or their time
// is up.
fn Reader.wait_for_counters(self, charted: Size, closed_at: MonotonicTime, is_final: Bool) {
  patience = if is_final { @settings.slice * @settings.length } else { @settings.grace }
  span = Span { start: charted + 1 - @settings.length, end: charted + 1 }
  drafts.wait_for(span, @books.window.pending_in(span), time_until(closed_at + patience))
}

// If every chart is owed, this waits while the chart maker is behind. Otherwise each is still
// ordered, so the same events are lost whichever are worked out.
fn Reader.order_chart(edit self, charted: Size, is_final: Bool) {
  // The old order stays until the new one can be made, but has to go before the window changes.
  // It shares the window's list of tallies, which would otherwise be copied for every slice.
  if not @publishes_every_chart { withdraw_order() }
  window = settle(edit @books, charted, is_final)
  rules = Rules { ..@settings.rules, first_whole_slice: @timeline.first_whole_slice() }
  order = Order { window, rules, period: @timeline.period(charted), is_final }
  if not queue.put(orders, order) { panic("the queue is open until the last order") }
}

// Drops the order that the chart maker hasn't taken yet, if there is one.
fn withdraw_order() { _ = queue.try_pop(orders) }

// Moves the window on to this slice, and returns it with all that has been counted. The losses are
// logged before the chart is ordered, so that a publisher that's stuck can't keep them from the
// log.
fn settle(edit books: Books, charted: Size, is_final: Bool) -> Window {
  Mishaps.lose(books.close(charted))
  for tally in take Drafts.take_before(charted + 1) { books.hand_in(Frozen.of(tally)) }
  window = books.snapshot()

  // No later chart can count what the counters still hold.
  if is_final { Mishaps.lose(window.pending_in(window.span())) }
  mishaps.log_losses()
  if is_final { mishaps.log_total_lost() }
  window
}

fn run_counter(capacity: Capacity, count: fn(edit Tally, [Event])) {
  while queue.pop(piles) is :ok(pile) {
    for slice, events in pile {
      var tally = Drafts.take_out(slice) else Tally.new(slice, capacity)
      count(edit tally, events)
      Drafts.put_back(tally)
    }
  }
}

fn run_chart_maker(publishes_every_chart: Bool) {
  // What's proved of `Chart.of` holds of what's offered, for the window that the reader gave.
  claim before Outbox.offer(offered) {
    last queue.pop<Order> returned :ok(order)
      and any Chart.of(charted, rules, period, is_final) returned made {
        identical(charted, order.window)
          and rules == order.rules
          and period == order.period
          and is_final == order.is_final
          and offered == made
      }
  }

  // Each order that's taken becomes a chart, which waits for the publisher just when every one has
  // to get there.
  claim before queue.pop<Order>(_) { queue.pop<Order>.calls.size == Outbox.offer.calls.size }
  claim before Outbox.offer(_) {
    outbox.wait_for_room.calls.size
      == if publishes_every_chart { Outbox.offer.calls.size + 1 } else { 0 }
  }

  while queue.pop(orders) is :ok(order) {
    chart = Chart.of(order.window, order.rules, order.period, order.is_final)
    if publishes_every_chart { outbox.wait_for_room() }
    Outbox.offer(chart)
  }

  Outbox.close()
}
