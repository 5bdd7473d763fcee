// Sends a chart, as a line of JSON, to standard output or to the operator's program.
import exec
import io
import json
import system
import ./chart { Chart }
import ./messages { Messages }

pub data NotPublished { reason: Text }

pub fn publish(chart: Chart, program: Setting?) {
  line = json.encode(chart) + "\n"
  some(command) = program else {
    return io.write_stdout(line) catch e { fail NotPublished { reason: "{e}" } }
  }

  // A program that fails isn't run again on the same chart, since the next chart replaces it.
  run_program(command, line) catch e {
    if chart.is_final { fail e }
    Messages.add("can't publish chart {chart.slice}: {system.unquoted_line(e.reason)}")
  }
}

fn run_program(program: Setting, line: Str) {
  options = exec.Start { output: :inherit, error: :inherit, input_permit: exec.any_input() }
  ran = exec.run("{program}", options, input: line.bytes) catch e {
    fail NotPublished { reason: "{e}" }
  }

  if ran.code() != 0 {
    fail NotPublished { reason: "{program} exited with {ran.code()}" }
  }
}
