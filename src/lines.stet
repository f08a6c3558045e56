// What the mesh and mapping files share: lines of words, and a last line that says `end`.
import parallel
import ./numbering { Number }
import ./page { Page }

pub type Problem =
  | expected(form: LogLine)
  | bad_number
  | bad_value
  | late_point
  | repeated_point(Number)
  | unknown_point(Number)
  | second_load(Number)
  | too_large
  | after_end
  | no_end

// `line` is none if the problem isn't on any one line.
pub data Invalid { line: Int? = none, problem: Problem }

Invalid is Shown {
  fn text(self) -> LogLine {
    message: LogLine = match @problem {
      :expected(form) => "expected {form}"
      :bad_number => "a point's number has to be a whole number from 1 to 2^63 - 1"
      :bad_value => "a coordinate or a force has to be a finite number, such as -1.5 or 2e6"
      :late_point => "all points have to come before the elements and loads"
      :repeated_point(number) => "point {number} is listed twice"
      :unknown_point(number) => "there's no point {number}"
      :second_load(number) => "point {number} already has a load"
      :too_large => "there are more than 2^32 - 1 points, or mentions of points in elements"
      :after_end => "there's more after `end`"
      :no_end => "there's no `end` line, so the file may have been cut short"
    }

    if @line is some(line) { "line {line}: {message}" } else { message }
  }
}

// What's left of a line.
pub type Words { line: [u8], at: Size = 0 }

const blank = ascii_set(" \t")

pub inline fn Words.next(edit self) -> [u8]? {
  start = @line.skip(@at, blank)
  @at = start + @line[start..].find_in_or_end(blank)
  if @at > start { @line[start..@at] } else { none }
}

pub fn to_number(word: [u8]) -> Number {
  digits = word.parse_digits(10) else fail Problem.bad_number
  Number.of(digits) else fail Problem.bad_number
}

// Reads a file that `each_line` supplies a line at a time, so that its text is never all in memory.
// `parse` gets the first word and the rest of each line that isn't blank, a comment or the `end`.
// Returns the comments, as whole lines.
pub fn read<E>(
  each_line: fn(fn([u8]) fails Invalid) fails E | Invalid,
  parse: fn([u8], edit Words) fails Problem | Invalid,
) -> List<u8> {
  var comments = List<u8>(), line_number = 0, has_ended = false
  each_line(line => {
    line_number += 1
    var words = Words { line }
    first = words.next() else return
    if first.starts_with("#") {
      comments.extend(line.trim())
      comments.push('\n')
    } else if has_ended or (first == "end" and words.next() is not none) {
      fail Invalid { line: line_number, problem: :after_end }
    } else if first == "end" {
      has_ended = true
    } else {
      parse(first, edit words) catch Problem(problem) {
        fail Invalid { line: line_number, problem }
      }
    }
  })

  if not has_ended { fail Invalid { problem: :no_end } }
  comments
}

const batch_size = 1 << 16
const piece_size = 1 << 11

// Passes `add` the text that `format` makes for each range of 0..count, in order. It's made on all
// cores, a batch at a time, so that little of it is in memory at once.
pub fn write_each<E>(count: Size, add: fn([u8]) fails E, format: pure fn(edit Page, Int, Int)) {
  for first in 0..count by batch_size {
    end = min(first + batch_size, count)
    pieces = parallel.filled_by((end - first).ceil_div(piece_size), piece => {
      var output = Page.new()
      start = first + piece * piece_size
      format(edit output, start, min(start + piece_size, end))
      output
    })

    for output in pieces { add(output.text()) }
  }
}
