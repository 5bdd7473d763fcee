// The worker without --event-time, which puts each line in the slice in which it arrives:
//
//   reader -> queue of batches -> counters -> ledger -> chart maker
//
// From there the charts go through the outbox, as src/stages.stet says. The counters parse the
// lines. Any free one takes the next batch, so one popular title doesn't overload one counter.
import queue
import tasks
import ./chart { Chart }
import ./durations { time_until }
import ./ledger { Ledger, SharedBooks, Snapshot, progress }
import ./lines { Lines }
import ./messages
import ./mishaps { Mishaps, Record, Totals }
import ./outbox { Newest, Outbox }
import ./schedule { Schedule }
import ./stages { Settings }
import ./summary { Capacity }
import ./tally { Batch, Tally }

locked port Batches = queue.Queue<Batch> { handle }

fn batches(take request: queue.Request<Batch>) -> queue.Response<Batch> { Batches.handle(request) }

// Counts all that `read` gets from the source that `open` makes, and publishes a chart for each
// slice and a last one at the end. `count` is how a counter adds a batch to its tally, which a test
// can slow down. `read` has to return none once its task is canceled. Messages that come after the
// publisher has ended are left for the caller to deliver.
pub fn run<S: Owned, E: Copy>(
  settings: Settings,
  open: concurrent fn() -> S fails E,
  read: concurrent fn(edit S) -> Lines? fails E,
  count: concurrent fn(edit Tally, Batch),
  publish: concurrent fn(Chart) fails E,
) -> Totals {
  // Each of these blocks its thread for as long as nobody reads what it writes.
  claim never uses Log except [messages.deliver]
  claim never uses Stderr
  claim never uses Console except [publish]

  // Anywhere else, these would count lines that are on no chart, or lose them without a word.
  claim never uses Ledger.snapshot except [run_chart_maker]
  claim never uses Ledger.close except [run_chart_maker]

  schedule = Schedule { started: Clock.monotonic(), started_on: Clock.now(), slice: settings.slice }
  with Batches = queue.Queue<Batch>.new(2 * settings.counters),
      Ledger = SharedBooks.new(settings.length),
      Mishaps = Record.new(),
      Outbox = Newest.new() {
    stages.run(
      settings.counters,
      () => run_reader(schedule, open, read),
      () => run_counter(settings.capacity, schedule, count),
      () => run_chart_maker(settings, schedule),
      publish,
    )

    Mishaps.totals()
  }
}

fn run_reader<S: Owned, E>(
  schedule: Schedule,
  open: fn() -> S fails E,
  read: fn(edit S) -> Lines? fails E,
) {
  {
    var source = open()
    while read(edit source) is some(lines) { dispatch(schedule, lines) }
  } catch e {
    end_input(schedule)
    fail e
  }

  end_input(schedule)
}

// Waits while the queue is full, so a flood slows the sender down and loses nothing.
fn dispatch(schedule: Schedule, take lines: Lines) {
  // The lines are queued once, and in the slice for which the ledger expects just that many.
  claim Ledger.admit.calls.size == 1 and queue.put<Batch>.calls.size == 1
  claim before queue.put<Batch>(_, queued) {
    queued.bytes == old lines.bytes
      and queued.first_line == old lines.first
      and any Ledger.admit(_, expected) returned admitted_to {
        queued.slice == admitted_to and queued.bytes.parts('\n').size == expected
      }
  }

  slice = Ledger.admit(schedule.slice_at(Clock.monotonic()), lines.count)
  batch = Batch { slice, first_line: lines.first, bytes: lines.bytes }

  // The ledger now expects these lines, so a cancel mustn't drop them.
  was_queued = tasks.uncanceled(forever, () => queue.put(batches, batch))
  if not was_queued { panic("the queue is open until the input ends") }
}

fn end_input(schedule: Schedule) {
  Ledger.end_input(schedule.slice_at(Clock.monotonic()))
  queue.close(batches)
}

fn run_counter(capacity: Capacity, schedule: Schedule, count: fn(edit Tally, Batch)) {
  var next = queue.pop(batches)
  while next is :ok(first) {
    var tally = Tally.new(first.slice, capacity)
    while next is :ok(batch) and batch.slice == tally.slice {
      count(edit tally, batch)
      _ = tasks.yield_now()  // Another counter on this thread may have a tally to hand in.
      next = pop_before(schedule.end_of(tally.slice))
    }

    hand_in(Frozen.of(tally))
    if next is :not_yet { next = queue.pop(batches) }
  }
}

// A batch that's already queued is returned even after the deadline, so that a backlog goes into
// one tally and not into one for each batch.
fn pop_before(deadline: MonotonicTime) -> tasks.Next<Batch> {
  next = queue.try_pop(batches)
  if next is not :not_yet { return next }
  tasks.limit_waits(time_until(deadline), () => queue.pop(batches))
}

fn hand_in(tally: Frozen<Tally>) {
  // Rejections count toward the exit code even if their slice has expired.
  claim Mishaps.count_rejected.calls.sum(call => call.args.lines) == tally.rejected

  Ledger.hand_in(tally)
  mishaps.report_rejections_in(tally)
}

fn run_chart_maker(settings: Settings, schedule: Schedule) {
  // A chart is final only if the ledger said so, and the charts end only with the final one.
  claim before Outbox.offer(offered) {
    last Ledger.snapshot returned seen
      and offered.is_final == seen.is_final
      and offered.slice == seen.window.open - 1
  }

  // What's proved of `Chart.of` holds of what's offered, for the window that the ledger gave.
  claim before Outbox.offer(offered) {
    last Ledger.snapshot returned seen
      and any Chart.of(charted, rules, _, _) returned made {
        identical(charted, seen.window) and rules == settings.rules and offered == made
      }
  }

  // The ledger takes a snapshot's lines as counted, so each one has to become a chart.
  claim before Ledger.snapshot() { Ledger.snapshot.calls.size == Outbox.offer.calls.size }
  claim Ledger.snapshot.calls.size == Outbox.offer.calls.size

  claim before Outbox.close() { last Outbox.offer(offered) returned _ and offered.is_final }

  // Just the lines that the ledger loses are added to the total.
  claim Mishaps.lose.calls.size == Ledger.close.calls.size
  claim before Mishaps.lose(lines) {
    Ledger.close.calls.size == Mishaps.lose.calls.size + 1
      and last Ledger.close returned lost
      and lines == lost
  }

  var slice: Size = 0
  loop {
    wait_for_end(schedule, slice)

    // After a stall, the charts that are already out of date aren't made.
    slice = max(slice, schedule.slice_at(Clock.monotonic()) - 1)
    Mishaps.lose(Ledger.close(slice))
    mishaps.log_losses()

    deadline = schedule.end_of(slice) + settings.grace
    _ = progress.wait_until(time_until(deadline), () => Ledger.is_complete())

    Snapshot { window, is_final } = Ledger.snapshot()
    period = schedule.period(window.span(), Clock.monotonic())
    Outbox.offer(Chart.of(window, settings.rules, period, is_final))
    if is_final { break }
    slice += 1
  }

  // This is logged here so that a stage that has failed or is stuck can't keep it from the log.
  mishaps.log_total_lost()
  Outbox.close()
}

// A slice ends early if the input has ended and all of it is counted.
fn wait_for_end(schedule: Schedule, slice: Size) {
  _ = progress.wait_until(time_until(schedule.end_of(slice)), () => Ledger.is_finished_by(slice))
}
