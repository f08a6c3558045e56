// A solver's table of results. A *row* is a line that begins with a digit, after any blanks, and
// its first word is a point's new number.
import ./fault { Invalid, Problem }
import ./lines { blank, byte_order_mark }
import ./mapping { Mapping }
import ./mesh { Mesh, is_renumbered }

const separator = ascii_set(" \t,")

// The size of the byte order mark at the table's start, or 0.
spec fn mark_size(text: [u8]) -> Int {
  if text.size >= 3 and text[..3] == [0xef, 0xbb, 0xbf] { 3 } else { 0 }
}

// The line at the start of a text, with its ending.
spec fn front(text: [u8]) -> [u8] { text[..min(text.find_or_end('\n') + 1, text.size)] }

// The lines of a text, which have each of its bytes once.
spec fn split(text: [u8]) -> [[u8]] {
  decreases text.size
  claim result.flat_map(line => line) == text

  if text.size == 0 { return [] }
  [front(text)] + split(text[front(text).size..])
}

spec fn lines_of(text: [u8]) -> [[u8]] { split(text[mark_size(text)..]) }

spec fn word_start(line: [u8]) -> Int {
  line.find_where(byte => byte is not ' ' | '\t') else line.size
}

spec fn word_end(line: [u8]) -> Int {
  rest = line[word_start(line)..]
  word_start(line)
    + (rest.find_where(byte => byte is ' ' | '\t' | ',' | '\r' | '\n') else rest.size)
}

spec fn is_row(line: [u8]) -> Bool { line.get(word_start(line)) is some('0'..='9') }

// Whether a line has a digit with nothing before it but blanks, quotes, plus signs, form feeds,
// no-break spaces and byte order marks. Its reader would take that for a point's number.
spec fn looks_like_row(line: [u8]) -> Bool {
  decreases line.size

  match line {
    ['0'..='9', ..] => true
    [' ' | '\t' | '"' | '\'' | '+' | 0x0c, ..] => looks_like_row(line[1..])
    [0xc2, 0xa0, ..] => looks_like_row(line[2..])
    [0xef, 0xbb, 0xbf, ..] => looks_like_row(line[3..])
    else => false
  }
}

// The number that `undo` gives to the point that a row names, if there's such a point.
spec fn old_number(row: [u8], undo: Mapping) -> Int? {
  number = try row[word_start(row)..word_end(row)].parse_digits(10)
  undo.new_numbers()[try undo.before.numbers().find(number)]
}

// Whether a line has a lone carriage return, is a row that names no point, or only looks like a
// row.
spec fn is_faulty(line: [u8], undo: Mapping) -> Bool {
  (any at in 0..line.size { line[at] == '\r' and line.get(at + 1) != '\n' })
    or (is_row(line) and old_number(line, undo) is none)
    or (looks_like_row(line) and not is_row(line))
}

spec fn restored_line(line: [u8], undo: Mapping) -> [u8] {
  if is_row(line) and old_number(line, undo) is some(number) {
    line[..word_start(line)] + "{number}".bytes + line[word_end(line)..]
  } else {
    line
  }
}

pub spec fn is_accepted(text: [u8], undo: Mapping) -> Bool {
  lines_of(text).any(line => is_row(line)) and not lines_of(text).any(line => is_faulty(line, undo))
}

pub spec fn restored(text: [u8], undo: Mapping) -> [u8] {
  text[..mark_size(text)] + lines_of(text).flat_map(line => restored_line(line, undo))
}

// A result never lands on another point. What a row named in the saved mesh, it names in the
// original, with the same coordinates and load. And every point of the saved mesh can be named.
pub proof fn row_keeps_its_point(
  row: [u8],
  position: Size,
  original: Mesh,
  mapping: Mapping,
  saved: Mesh,
  undo: Mapping,
) {
  require is_renumbered(original, mapping, saved), undo.is_reverse_of(mapping)
  require position < saved.points.size
  require row[word_start(row)..word_end(row)].parse_digits(10)
    == saved.numbering.numbers()[position]
  claim any own, number in original.numbering.numbers() {
    old_number(row, undo) == number
      and mapping.new_numbers()[own] == saved.numbering.numbers()[position]
      and identical(original.points[own], saved.points[position])
      and identical(original.loads.at(own), saved.loads.at(position))
  }
}

// Returns the table with each row's number replaced by the one that `undo` gives it.
pub fn restore(text: [u8], undo: Mapping) -> List<u8> fails Invalid {
  claim succeeds == is_accepted(text, undo)
  claim if succeeds { result == restored(text, undo) }
  claim if lines_of(text).find_where(line => is_faulty(line, undo)) is some(index) {
    fails Invalid { line: some(number), .. } and number == index + 1
  }

  var at = if text.starts_with(byte_order_mark) { byte_order_mark.size } else { 0 }
  var output = copy text[..at], line_number = 0, has_rows = false
  output.reserve(text.size)
  spec var done: [[u8]] = []
  while at < text.size {
    invariant mark_size(text) <= at <= text.size and lines_of(text) == done + split(text[at..])
    invariant output == text[..mark_size(text)] + done.flat_map(line => restored_line(line, undo))
    invariant line_number == done.size and has_rows == done.any(line => is_row(line))
    invariant not done.any(line => is_faulty(line, undo))

    line_number += 1
    (size, was_row) = restore_line(text[at..], undo, edit output) catch problem {
      fail Invalid { line: line_number, problem }
    }

    spec done = done + [front(text[at..])]
    at += size
    has_rows = has_rows or was_row
  }

  if not has_rows { fail Invalid { problem: no_rows() } }
  output
}

// Adds the line at the start of `text` to the output. Returns its size, and whether it's a row.
fn restore_line(text: [u8], undo: Mapping, edit output: List<u8>) -> (Int, Bool) {
  claim fails == is_faulty(front(text), undo)
  claim if succeeds {
    result.0 == front(text).size and result.1 == is_row(front(text))
  }

  claim if succeeds { output == old output + restored_line(front(text), undo) }

  (size, line) = lines.first_line(text)
  start = line.skip(0, blank)
  if line.get(start) is not some('0'..='9') {
    if has_digit_after_padding(text[..size]) { fail only_looks_like_row() }
    output.extend(text[..size])
    return (size, false)
  }

  end = start + line[start..].find_in_or_end(separator)
  number = line[start..end].parse_digits(10) else fail not_new_number()
  position = undo.before.position(number) else fail not_new_number()
  output.extend(text[..start])
  output.extend("{undo.new_number(position)}")
  output.extend(text[end..size])
  (size, true)
}

fn no_rows() -> Problem {
  Problem("there are no rows, which are lines that begin with a point's new number")
}

fn not_new_number() -> Problem { Problem("the row's first word isn't one of the new numbers") }

// *Padding* is what a reader would look past, to take a line's first number for a point's. The
// message lists all of it but the blanks, which a real row may have too.
const ascii_padding = ascii_set(" \t\"'+\u{c}")
const no_break_space = "\u{a0}"

fn only_looks_like_row() -> Problem {
  padding: LogLine = "a quote, a plus sign, a form feed, a no-break space or a byte order mark"
  Problem("{padding} comes before the line's first number")
}

// If such a line were copied, its new number would pass for an old one.
fn has_digit_after_padding(line: [u8]) -> Bool {
  claim result == looks_like_row(line)

  var rest = line
  loop {
    first = rest.first() else return false
    if ascii_padding.has(first) {
      rest = rest[1..]
    } else {
      rest = rest.strip_prefix(no_break_space)
        else rest.strip_prefix(byte_order_mark)
        else return first.is_digit()
    }
  }
}
