// trending [OPTIONS] < EVENTS
//
// Reads events from standard input as they happen, and publishes a chart after each time slice.
import cli
import io
import sockets
import system
import tasks
import ./chart { Rules }
import ./input { Input }
import ./messages { Backlog, Messages }
import ./publisher { NotPublished }
import ./ranking { MaxPlaces }
import ./schedule { SliceDuration }
import ./summary { Capacity }
import ./tally { Tally }
import ./window { Length }
import ./worker { CounterCount, Settings }

const time_to_stop = 30s

type Grace = Duration where it >= 0s, "can't be negative"

// Turns reads and likes on standard input, such as {"kind":"read","title":"..."}, into rolling
// charts. Each event and each chart is a line of JSON.
data Options {
  counters: CounterCount = 4,  // how many counters work in parallel
  capacity: Capacity = 1000,  // how many titles a counter tracks, for each kind of event
  slice: SliceDuration = 10s,  // the length of a time slice
  window: Length = 60,  // how many slices a chart covers
  rise: Length?,  // how many slices risers are measured over (a tenth of the window)
  grace: Grace?,  // how long a chart waits for late counters (a fifth of a slice)
  top: MaxPlaces = 10,  // how many places to list
  publish: cli.Setting?,  // run this with each chart as its input, instead of printing the chart
}
  where rise is none or (rise else 0) <= window / 2, "--rise can't be more than half of --window",
    grace is none or (grace else 0s) < slice, "--grace has to be shorter than --slice"

Options is cli.Cli { publish as "--publish PROGRAM" }

fn Options.settings(self) -> Settings {
  Settings {
    counters: @counters,
    capacity: @capacity,
    slice: @slice,
    length: @window,
    grace: @grace else @slice / 5,
    rules: Rules { max_places: @top, rise_slices: @rise else @window.ceil_div(10) },
  }
}

type Failure = read_failed(io.Error) | not_published(NotPublished)

fn run(options: Options) -> u8 {
  with Messages = Backlog.new() {
    exit_code = run_worker(options)
    tasks.uncanceled(forever, () => messages.deliver())
    exit_code
  }
}

fn report(exit_code: u8, take reason: LogLine) -> u8 {
  Messages.add(reason)
  exit_code
}

fn run_worker(options: Options) -> u8 {
  rejected = worker.run(
    options.settings(),
    () => Input.open(),
    input => input.next() catch e { fail Failure.read_failed(e) },
    Tally.add_batch,
    chart => publisher.publish(chart, options.publish?.setting()) catch e {
      fail Failure.not_published(e)
    },
  ) catch failure {
    return match failure {
      :read_failed(e) => report(2, "can't read events: {e}")
      :not_published(e) => report(3, "can't publish a chart: {system.unquoted_line(e.reason)}")
    }
  }

  if rejected == 0 { return 0 }
  report(1, "lines rejected in all: {rejected}")
}

fn main() -> u8 {
  options = cli.read<Options>("trending") catch e { return cli.report(e) }

  // A signal ends the input, and the other stages then finish their work.
  (exit_code, received) =
    sockets.until_signal([:int, :term, :hup], time_to_stop, () => run(options))
  if received is some(signal) { Signals.exit_with_signal(signal) }
  exit_code
}
