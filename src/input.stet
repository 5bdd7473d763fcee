// Cuts standard input into pieces of whole lines. Parsing them is left to the counters, which can
// do it in parallel. A batching `streams.LineReader` won't do here, since it holds lines back until
// its batch is full, which would put them in a later slice.
import io
import tasks
import ./tally { max_line_bytes }
import ./worker { Lines }

pub type Input {
  stdin: io.Reader,
  has_ended: Bool = false,
  lines_so_far: Size = 0,

  // What has been read since the last line feed.
  unfinished: List<u8> = [],
}

pub fn Input.open() -> Input { Input { stdin: io.stdin() } }

// Returns none at the end of the input, or after a cancel, which drops an unfinished line.
pub fn Input.next(edit self) -> Lines? {
  while not @has_ended {
    // Reading a file never waits, so it wouldn't notice a cancel by itself.
    if not tasks.yield_now() { return none }
    chunk = @stdin.next() catch io.Error { reason: :canceled, .. } { return none }
    match chunk {
      some(bytes) => if @add(bytes) is some(lines) { return lines }
      none => @has_ended = true
    }
  }

  if @unfinished.is_empty() { none } else { @take_lines([]) }
}

// Returns the lines that this chunk finishes.
fn Input.add(edit self, chunk: [u8]) -> Lines? {
  (head, tail) = chunk.cut_last('\n')
  @unfinished.extend(head)
  if tail is some(rest) { return @take_lines(rest) }

  // Only enough of an overlong line is kept for a counter to reject it.
  @unfinished.truncate(max_line_bytes + 1)
  none
}

fn Input.take_lines(edit self, rest: [u8]) -> Lines {
  bytes = replace(edit @unfinished, copy rest)
  first = @lines_so_far + 1
  count = bytes.count(byte => byte == '\n') + 1
  @lines_so_far += count
  Lines { first, count, bytes }
}
