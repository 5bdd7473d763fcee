// Reads standard input in pieces of whole lines, which each mode parses in its own stage. A
// batching `streams.LineReader` won't do here, since it holds lines back until its batch is full.
// That would put them in a later slice, or with --event-time delay the charts that they close.
import io
import tasks
import ./lines { Cutter, Lines }

pub type Input { stdin: io.Reader, cutter: Cutter, has_ended: Bool = false }

pub fn Input.open() -> Input { Input { stdin: io.stdin(), cutter: Cutter.new() } }

// Returns none at the end of the input, or after a cancel, which drops an unfinished line.
pub fn Input.next(edit self) -> Lines? {
  while not @has_ended {
    // Reading a file never waits, so it wouldn't notice a cancel by itself.
    if not tasks.yield_now() { return none }
    chunk = @stdin.next() catch io.Error { reason: :canceled, .. } { return none }
    some(bytes) = chunk else {
      @has_ended = true
      return @cutter.last_line()
    }

    if @cutter.add(bytes) is some(lines) { return lines }
  }

  none
}
