// trending [OPTIONS] < EVENTS
//
// Reads events from standard input as they happen, and publishes a chart after each time slice.
import cli
import sockets
import system
import tasks
import ./arrival_time_worker
import ./chart { Chart, Rules }
import ./durations { Delay, SliceDuration }
import ./event_time_worker { EventSettings }
import ./input { Input }
import ./lines { Lines }
import ./messages { Backlog, Messages }
import ./mishaps { Totals }
import ./publisher
import ./ranking { MaxPlaces, RoundingStep }
import ./stages { CounterCount, Settings }
import ./summary { Capacity }
import ./tally { Tally }
import ./window { Length }

const time_to_stop = 30s

// Turns reads and likes on standard input, such as {"kind":"read","title":"..."}, into rolling
// charts. Each event and each chart is a line of JSON.
data Options {
  counters: CounterCount = 4,  // how many counters work in parallel
  capacity: Capacity = 1000,  // how many titles a counter tracks, for each kind of event
  slice: SliceDuration = 10s,  // the length of a time slice
  window: Length = 60,  // how many slices a chart covers
  rise: Length?,  // how many slices risers are measured over (a tenth of the window)
  grace: Delay?,  // how long a chart waits for late counters (a fifth of a slice)
  top: MaxPlaces = 10,  // how many places to list
  round: RoundingStep = 1,  // widen each published range to multiples of this
  publish: cli.Setting?,  // run this with each chart as its input, instead of printing the chart
  event_time: Bool,  // put each event in the slice of its own "at" time
  // how long a slice stays open after its end, in event time (a fifth of a slice)
  lateness: Delay?,
}
  where rise is none or (rise else 0) <= window / 2, "--rise can't be more than half of --window",
    grace is none or (grace else 0s) < slice, "--grace has to be shorter than --slice",
    lateness is none or event_time, "--lateness needs --event-time",
    (lateness else 0s) <= slice * window, "--lateness can't be longer than the window"

Options is cli.Cli { publish as "--publish PROGRAM" }

fn Options.settings(self) -> Settings {
  Settings {
    counters: @counters,
    capacity: @capacity,
    slice: @slice,
    length: @window,
    grace: @grace else @slice / 5,
    rules: Rules { max_places: @top, rise_slices: @rise else @window.ceil_div(10) },
  }
}

fn Options.event_settings(self) -> EventSettings {
  EventSettings { lateness: @lateness else @slice / 5, publishes_every_chart: @publish is none }
}

// Several stages may fail, in any order, so each reports for itself and the worst gives the code.
type Worst { code: u8 = 0 }

locked port ExitCode = Worst { raise_to, get }

fn Worst.raise_to(edit self, code: u8) { @code = max(@code, code) }

fn Worst.get(self) -> u8 { @code }

fn report(exit_code: u8, take reason: LogLine) {
  Messages.add(reason)
  ExitCode.raise_to(exit_code)
}

type AlreadyReported {}

fn run(options: Options) -> u8 {
  with Messages = Backlog.new(), ExitCode = Worst {} {
    run_worker(options)
    tasks.uncanceled(forever, () => messages.deliver())
    ExitCode.get()
  }
}

fn read_lines(edit input: Input) -> Lines? {
  input.next() catch e {
    report(2, "can't read events: {e}")
    fail AlreadyReported {}
  }
}

fn publish(chart: Chart, options: Options) {
  claim before publisher.publish(shown, _) { shown.is_rounding_of(chart, options.round) }

  publisher.publish(chart.rounded(options.round), options.publish?.setting()) catch e {
    report(3, "can't publish a chart: {system.unquoted_line(e.reason)}")
    fail AlreadyReported {}
  }
}

fn count_input(options: Options) -> Totals {
  if options.event_time {
    event_time_worker.run(
      options.settings(),
      options.event_settings(),
      () => Input.open(),
      read_lines,
      Tally.add_events,
      chart => publish(chart, options),
    )
  } else {
    arrival_time_worker.run(
      options.settings(),
      () => Input.open(),
      read_lines,
      Tally.add_batch,
      chart => publish(chart, options),
    )
  }
}

fn run_worker(options: Options) {
  Totals { rejected, lost } = count_input(options) catch AlreadyReported(_) { return }
  if rejected > 0 { report(1, "lines rejected in all: {rejected}") }
  if lost > 0 { ExitCode.raise_to(1) }  // The worker has logged them.
}

pub fn main() -> u8 {
  // Any other way to the publisher would skip the rounding.
  claim never uses publisher.publish except [publish]

  options = cli.read<Options>("trending") catch e { return cli.report(e) }

  // A signal ends the input, and the other stages then finish their work.
  (exit_code, received) =
    sockets.until_signal([:int, :term, :hup], time_to_stop, () => run(options))
  if received is some(signal) { Signals.exit_with_signal(signal) }
  exit_code
}
