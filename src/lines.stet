// Cuts a stream of bytes into pieces of whole lines, in bounded memory.

pub const max_line_bytes = 64 * 1024

// The claims have their own copy of the limit, so that a slip in the code's is noticed.
pub spec fn is_too_long(line: [u8]) -> Bool { line.size > 65_536 }

// A piece of the input, with a line feed between each two lines. Lines are numbered from 1.
pub type Lines { pub readonly first: Size, pub readonly count: Size, pub readonly bytes: List<u8> }
  // The count can stand for the lines, as it does in the ledger, before anyone has split them.
  claim @count == @bytes.parts('\n').size

pub fn Lines.new(first: Size, take bytes: List<u8>) -> Lines {
  claim result.first == first and result.bytes == old bytes

  Lines { first, count: bytes.count(byte => byte == '\n') + 1, bytes }
}

pub type Cutter {
  lines_so_far: Size = 0,

  // What has been read since the last line feed.
  unfinished: List<u8> = [],

  // All that has been read, which doesn't show where one read ended and the next began.
  stream: ProofOnly<List<u8>> = proof_only([]),
}
  claim @lines_so_far == @stream.parts('\n').size - 1
  claim stands_for(@unfinished, @stream.parts('\n')[@lines_so_far])
  claim not @unfinished.has('\n')

// A line is passed on as it came, except that one that's too long only has to stay too long.
spec fn stands_for(kept: [u8], line: [u8]) -> Bool {
  if is_too_long(line) { is_too_long(kept) } else { kept == line }
}

// Each of these lines is the one that has its number in the stream.
spec fn Lines.are_from(self, stream: [u8]) -> Bool {
  @first >= 1
    and @first - 1 + @count <= stream.parts('\n').size
    and every at, line in @bytes.parts('\n') {
      stands_for(line, stream.parts('\n')[@first - 1 + at])
    }
}

pub fn Cutter.new() -> Cutter {
  claim result.stream.is_empty()

  Cutter {}
}

// Returns the lines that this chunk finishes.
pub fn Cutter.add(edit self, chunk: [u8]) -> Lines? {
  claim @stream == old @stream + chunk

  // Each line is given out once, as soon as its line feed has come.
  claim match result {
    some(lines) => lines.are_from(@stream)
      and lines.first == old @lines_so_far + 1
      and @lines_so_far == old @lines_so_far + lines.count
    none => @lines_so_far == old @lines_so_far
  }

  // A line that never ends can't fill the memory.
  claim @unfinished.size <= max(65_537, chunk.size)

  (head, tail) = chunk.cut_last('\n')
  proof continues_last_line(@stream, @unfinished, head)
  spec through_head = @stream + head
  @stream = proof_only(@stream + chunk)
  @unfinished.extend(head)
  some(rest) = tail else {
    // Only enough of an overlong line is kept for it to be rejected.
    @unfinished.truncate(max_line_bytes + 1)
    return none
  }

  prove @stream == through_head + ['\n'] + rest
  prove @stream.parts('\n') == through_head.parts('\n') + [rest]

  lines = Lines.new(@lines_so_far + 1, replace(edit @unfinished, copy rest))
  @lines_so_far += lines.count
  lines
}

// Returns the stream's last line, if it has no line feed.
pub fn Cutter.last_line(self) -> Lines? {
  claim match result {
    some(lines) => lines.are_from(@stream) and lines.first == @lines_so_far + 1 and lines.count == 1
    none => @stream.parts('\n')[@lines_so_far].is_empty()
  }

  if @unfinished.is_empty() { none } else { Lines.new(@lines_so_far + 1, @unfinished) }
}

// What was kept of the last line is as good a start for more bytes as the whole stream is.
proof fn continues_last_line(stream: [u8], kept: [u8], more: [u8]) {
  spec finished = stream.parts('\n').size - 1

  require not kept.has('\n'), stands_for(kept, stream.parts('\n')[finished])

  claim (stream + more).parts('\n').size == finished + (kept + more).parts('\n').size
  claim every at, line in (kept + more).parts('\n') {
    stands_for(line, (stream + more).parts('\n')[finished + at])
  }

  lines_join(stream, more)
}

// Joining two streams joins the last line of one to the first line of the other.
proof fn lines_join(left: [u8], right: [u8]) {
  spec before = left.parts('\n')
  spec after = right.parts('\n')
  claim (left + right).parts('\n')
    == before[..before.size - 1] + [before[before.size - 1] + after[0]] + after[1..]
}
