// A solver's table of results. A *row* is a line that begins with a digit, after any blanks, and
// its first word is a point's new number.
import ./lines { Invalid, Problem, blank, byte_order_mark }
import ./mapping { Mapping }

const separator = ascii_set(" \t,")

// Returns the table with each row's number replaced by the one that `undo` gives it.
pub fn restore(text: [u8], undo: Mapping) -> List<u8> fails Invalid {
  var at = if text.starts_with(byte_order_mark) { byte_order_mark.size } else { 0 }
  var output = copy text[..at], line_number = 0, has_rows = false
  output.reserve(text.size)
  while at < text.size {
    line_number += 1
    (size, is_row) = restore_line(text[at..], undo, edit output) catch problem {
      fail Invalid { line: line_number, problem }
    }

    at += size
    has_rows = has_rows or is_row
  }

  if not has_rows { fail Invalid { problem: :no_rows } }
  output
}

// Adds the line at the start of `text` to the output. Returns its size, and whether it's a row.
fn restore_line(text: [u8], undo: Mapping, edit output: List<u8>) -> (Int, Bool) {
  (size, line) = lines.first_line(text)
  start = line.skip(0, blank)
  if line.get(start) is not some('0'..='9') {
    output.extend(text[..size])
    return (size, false)
  }

  end = start + line[start..].find_in_or_end(separator)
  number = line[start..end].parse_digits(10) else fail Problem.not_new_number
  position = undo.before.position(number) else fail Problem.not_new_number
  output.extend(text[..start])
  output.extend("{undo.new_number(position)}")
  output.extend(text[end..size])
  (size, true)
}
