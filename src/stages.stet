// Runs the stages of the worker side by side, on threads of their own:
//
//   reader -> counters -> chart maker -> outbox -> publisher
//
// Each mode has its own reader, counters and chart maker, in src/arrival_time_worker.stet and
// src/event_time_worker.stet. Only the reader can be canceled. Each other stage ends once the one
// before it has, and its work is done. Beside them, a logger writes their messages.
import cores
import tasks
import ./chart { Chart, Rules }
import ./durations { Delay, SliceDuration }
import ./messages { Messages }
import ./outbox
import ./summary { Capacity }
import ./window { Length }

// The stages that have one thread each. The counters get the threads after these.
type Stage = reader | chart_maker | publisher | logger

const max_threads = 256  // This is the most that `cores.each` allows.

// The limit dates from when each counter had a thread and only three other stages did, and users
// may rely on it. Counters now share threads, so it's fine that there are only 252 for them.
pub type CounterCount = Int where 1 <= it <= 253

pub data Settings {
  counters: CounterCount,
  capacity: Capacity,
  slice: SliceDuration,
  length: Length,

  // How long a chart waits for the counters, once its slice has closed.
  grace: Delay,
  rules: Rules,
}

// Gives each stage its thread, and returns when all have ended.
pub fn run<E: Copy>(
  counters: CounterCount,
  reader: concurrent fn() fails E,
  counter: concurrent fn(),
  chart_maker: concurrent fn(),
  publish: concurrent fn(Chart) fails E,
) {
  // Counters share threads once there's one for each core, since more would fight over the queue.
  counter_threads = min(counters, min(cores.count(), max_threads - Stage.all.size))
  cores.each(Stage.all.size + counter_threads, thread => match Stage.all.get(thread) {
    some(:reader) => reader()
    some(:chart_maker) => tasks.uncanceled(forever, () => chart_maker())
    some(:publisher) => tasks.uncanceled(forever, () => run_publisher(publish))
    some(:logger) => tasks.uncanceled(forever, () => messages.deliver())
    none => tasks.uncanceled(forever, () => {
      share = (counters - (thread - Stage.all.size)).ceil_div(counter_threads)
      tasks.each_index(share, _ => counter())
    })
  })
}

fn run_publisher<E>(publish: fn(Chart) fails E) {
  outbox.deliver(publish) catch e {
    Messages.close()
    fail e
  }

  Messages.close()
}
