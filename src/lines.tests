import ./tally { Batch, Rejection, Tally }

// Gives the stream to a cutter in reads that end at these places, and at the stream's end.
fn pieces_of(stream: [u8], splits: [Int]) -> List<Lines> {
  var cutter = Cutter.new(), pieces = List<Lines>(), start = 0
  for end in splits.sorted() + [stream.size] {
    if cutter.add(stream[start..end]) is some(lines) { pieces.push(lines) }
    start = end
  }

  if cutter.last_line() is some(lines) { pieces.push(lines) }
  pieces
}

fn tally_of(stream: [u8], splits: [Int]) -> Tally {
  var tally = Tally.new(0, 9)
  for lines in pieces_of(stream, splits) {
    tally.add_batch(Batch { slice: 0, first_line: lines.first, bytes: lines.bytes })
  }

  tally
}

table Token | text: Str {
  letter    | "a"
  syllable  | "달"
  cr        | "\r"
  lf        | "\n"
}

test "the lines and their numbers are the same wherever the reads split them" (
  tokens: List<Token>,
  splits: List<u8>,
) {
  stream = tokens.map(token => token.text).join("")
  var expected = stream.bytes.split('\n').map(line => copy line)
  if stream.is_empty() or stream.ends_with("\n") { _ = expected.pop() }

  var given = List<List<u8>>()
  for lines in pieces_of(stream, splits.map(at => Int(at) % (stream.size + 1))) {
    expect lines.first == given.size + 1
    for line in lines.bytes.split('\n') { given.push(line) }
    expect lines.first + lines.count == given.size + 1
  }

  expect given == expected
}

fn read_of(title: Str) -> Text { "\{\"kind\":\"read\",\"title\":\"{title}\"}" }

test "the limit on a line is the same wherever the reads split it" {
  size = each(65_535, 65_536, 65_537, 65_538, 70_000)

  // Cut short, the first would look like an event, and the second like a blank line.
  line = each(read_of("long").pad_end(size), read_of("long").pad_start(size))
  before = read_of("before") + "\n"
  after = each("", "\n", "\n" + read_of("after"))
  stream = before + line + after
  whole = tally_of(stream, [])
  expect whole.reads.slots.has("long") == (size <= 65_536)
  expect whole.reads.slots.has("after") == after.contains("after")
  expect whole.first_rejection
    == if size > 65_536 { Rejection { line: 2, reason: "the line is too long" } } else { none }

  places = [0, 1, 65_535, 65_536, 65_537, 65_538, size, size + 1].map(
    at => min(before.size + at, stream.size)
  )
  for at, first in places {
    for second in places[at..] {
      split = tally_of(stream, [first, second])
      expect split.reads.slots == whole.reads.slots and split.lines == whole.lines
      expect split.rejected == whole.rejected and split.first_rejection == whole.first_rejection
    }
  }
}

test "lines keep their numbers after one that was cut short" {
  stream = "x".repeat(200_000) + "\nb\nc"
  pieces = pieces_of(stream, [70_000, 140_000, 200_001])
  expect pieces.map(lines => (lines.first, lines.count)) == [(1, 1), (2, 1), (3, 1)]
}
