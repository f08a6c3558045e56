// What the mesh and mapping files share: lines of words, and a last line that says `end`. A table
// of results shares just their line endings.
import cores
import io
import ./fault { Invalid, Problem }
import ./numbering { Number }

// What's left of a line. In a format's `scan`, the lines are numbered from the start of its text.
pub type Words { line: [u8], pub readonly line_number: Int, at: Size = 0 }

pub const blank = ascii_set(" \t")
pub const byte_order_mark = "\u{feff}"

pub inline fn Words.next(edit self) -> [u8]? {
  start = @line.skip(@at, blank)
  @at = start + @line[start..].find_in_or_end(blank)
  if @at > start { @line[start..@at] } else { none }
}

pub fn to_number(word: [u8]) -> Number {
  if word.parse_digits(10) is some(digits) and Number.of(digits) is some(number) { return number }
  fail Problem("a point's number has to be a whole number from 1 to 2^63 - 1")
}

// A mesh and a mapping both have these three faults.
pub fn expected(form: LogLine) -> Problem { Problem("expected {form}") }

pub fn too_large() -> Problem {
  Problem("there are more than 2^32 - 1 points, or mentions of points in elements or sets")
}

pub fn repeated_point(number: Number) -> Invalid {
  Invalid { problem: Problem("point {number} is listed twice") }
}

// A kind of file. `parse` is the plain way to read it, and says what's wrong with a line. `scan` is
// the quick way, which takes many lines on any core, and may turn them down for any reason.
pub trait Format {
  // What `scan` has to know about the earlier lines, and what it makes of its own.
  type Context: Owned + Copy
  type Part: Owned + Copy

  // Gets the first word and the rest of each line that isn't blank, a comment or the `end`.
  parse(edit self, first: [u8], edit words: Words) fails Problem | Invalid

  // Ends the reading early, and fails if the lines so far repeat a number. That fault only shows
  // when they're sorted, so `parse` may not have found it yet.
  check_repeats(edit self) fails Invalid

  // Whether the context is the one for the rest of the file.
  is_settled(self) -> Bool
  context(self) -> Self.Context
  pure scan(context: Self.Context, text: [u8], edit tally: Tally) -> Self.Part?

  // Returns false, and changes nothing, if the part can't follow the earlier lines.
  append(edit self, part: Self.Part, earlier_lines: Int) -> Bool
}

// The comments are whole lines, each with its # and its line feed.
pub data Tally { line_count: Int = 0, comments: List<u8> = [] }

// Returns the size of the line at the start of `text`, and that line without its ending. A lone
// carriage return is refused, as an editor may end a line there.
pub inline fn first_line(text: [u8]) -> (Int, [u8]) {
  (whole, rest) = text.cut('\n')
  line = if rest is none { whole } else { whole.strip_suffix("\r") else whole }
  if line.has('\r') {
    fail Problem("there's a carriage return with no line feed after it")
  }

  (whole.size + Int(rest is not none), line)
}

// Counts the line at the start of `text`, and returns its size. The line is returned too, unless
// it's blank or a comment.
fn Tally.next_line(edit self, text: [u8]) -> (Int, [u8]?) {
  // What's taken as one line is one line in any editor.
  claim if succeeds {
    result.0 <= text.size and every at in 0..result.0 {
      (text[at] != '\n' or at == result.0 - 1) and (text[at] != '\r' or text.get(at + 1) == '\n')
    }
  }

  @line_count += 1
  (size, line) = first_line(text)
  start = line.skip(0, blank)
  if (line.get(start) else return (size, none)) != '#' { return (size, line) }
  @comments.extend(line.trim())
  @comments.push('\n')
  (size, none)
}

// The loop of a format's `scan`, which adds each line to `part` and then returns that. `quick`
// reads the line at the start of a text and returns its size, or else changes nothing, and then
// `parse` gets that line. Returns none if any line has a problem.
pub inline fn Tally.scan<P: Owned>(
  edit self,
  text: [u8],
  take part: P,
  quick: fn(edit P, [u8]) -> Int?,
  parse: fn(edit P, [u8], edit Words) fails Problem,
) -> P? {
  var at = 0
  while at < text.size {
    if quick(edit part, text[at..]) is some(size) {
      @line_count += 1
      at += size
      continue
    }

    (size, line) = @next_line(text[at..]) catch _ { return none }
    at += size
    var words = Words { line: line else continue, line_number: @line_count }
    first = words.next() else panic("the line isn't blank")
    parse(edit part, first, edit words) catch _ { return none }
  }

  part
}

// A file that's being read. Its text is never all in memory.
pub type Reading<F> { format: F, tally: Tally = Tally {}, has_ended: Bool = false }

pub fn Reading.new<F>(take format: F) -> Reading<F> { Reading { format } }

// Returns the format, with all that it has read, and the comments.
pub fn Reading.finish<F>(take self) -> (F, List<u8>) {
  if not @has_ended {
    fail Invalid { problem: Problem("there's no `end` line, so the file may have been cut short") }
  }

  (take @format, take @tally.comments)
}

fn Reading.without_mark<F>(self, text: [u8]) -> [u8] {
  from text

  if @tally.line_count == 0 { text.strip_prefix(byte_order_mark) else text } else { text }
}

// Reads some whole lines, one at a time.
pub fn Reading.parse<F: Format + Owned>(edit self, given: [u8]) fails Invalid {
  text = @without_mark(given)
  var at = 0
  while at < text.size {
    (size, line) = @tally.next_line(text[at..]) catch problem {
      @format.check_repeats()
      fail Invalid { line: @tally.line_count, problem }
    }

    at += size
    number = @tally.line_count
    var words = Words { line: line else continue, line_number: number }
    first = words.next() else panic("the line isn't blank")
    if @has_ended or (first == "end" and words.next() is not none) {
      fail Invalid { line: number, problem: Problem("there's more after `end`") }
    } else if first == "end" {
      @has_ended = true
    } else {
      @format.parse(first, edit words) catch Problem(problem) {
        fail Invalid { line: number, problem }
      }
    }
  }
}

data Scanned<P> { part: P, tally: Tally }

fn scan<F: Format + Owned>(context: F.Context, text: [u8]) -> Scanned<F.Part>? {
  var tally = Tally {}
  part = try F.scan(context, text, edit tally)
  Scanned { part, tally }
}

fn Reading.append<F: Format + Owned>(edit self, scanned: Scanned<F.Part>?) -> Bool {
  Scanned { part, tally } = scanned else return false
  if @has_ended or not @format.append(part, @tally.line_count) { return false }
  @tally.line_count += tally.line_count
  @tally.comments.extend(tally.comments)
  true
}

// Reads some whole lines, on this core.
pub fn Reading.add<F: Format + Owned>(edit self, text: [u8]) fails Invalid {
  if not @append(scan<F>(@format.context(), text)) { @parse(text) }
}

// A chunk of this size is still in its core's cache when it's scanned.
pub const chunk_size = 1 << 18

// Until the context is settled, only so many chunks are started at once, as they may be wasted.
const unsettled_chunks = 128

// Reads a file on all cores, a chunk of `step` bytes at a time. `fetch` gets a range of its bytes.
pub fn read_file<F: Format + Owned>(
  take format: F,
  size: Size,
  step: Size,
  fetch: concurrent fn(Int, Int) -> List<u8> fails io.Error,
) -> Reading<F> fails io.Error | Invalid {
  require step > 0

  var reading = Reading.new(format), start = 0
  while start < size {
    was_settled = reading.format.is_settled()
    context = reading.format.context()
    remaining = (size - start).ceil_div(step)
    first = start
    starts = List.filled_by(
      if was_settled { remaining } else { min(remaining, unsettled_chunks) },
      chunk => first + chunk * step,
    )
    (reading, start) = cores.fold(
      starts,
      :in_order,
      (reading, start),
      from => scan<F>(context, Chunk.fetch(from, step, size, fetch).lines()),
      (edit done, take scanned) => {
        // What was scanned with an old context is scanned again in the next round.
        if done.0.format.is_settled() != was_settled { return }
        if not done.0.append(scanned) {
          done.0.parse(Chunk.fetch(done.1, step, size, fetch).lines())
        }

        done.1 += step
      },
    )
  }

  reading
}

// The lines that begin in one range of a file.
type Chunk { bytes: List<u8>, start: Int, end: Int }

fn Chunk.lines(self) -> [u8] { @bytes[@start..@end] }

fn Chunk.fetch(
  from: Int,
  step: Size,
  size: Size,
  fetch: fn(Int, Int) -> List<u8> fails io.Error,
) -> Chunk {
  // A line begins after a line feed, so this looks at the range that's one byte earlier.
  offset = max(from - 1, 0)
  last = min(from + step, size) - 1 - offset
  var bytes = fetch(offset, min(from + step + step / 64, size))
  start = if from == 0 { 0 } else { bytes[..last].find_or_end('\n') + 1 }
  if start > last { return Chunk { bytes, start: 0, end: 0 } }
  var end = last + bytes[last..].find_or_end('\n')
  while end == bytes.size and offset + end < size {
    bytes.extend(fetch(offset + end, min(offset + end + step, size)))
    end += bytes[end..].find_or_end('\n')
  }

  Chunk { start, end: min(end + 1, bytes.size), bytes }
}
