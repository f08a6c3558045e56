// Runs a format's reader on a text in both ways, for the tests of meshes and of mappings.
import io
import ./fault { Invalid }
import ./lines { Format, Reading }

// `fresh` has read nothing yet, and `show` ends a reading and describes all that it found.
pub data Subject<F> { fresh: F, show: fn(take Reading<F>) -> Text fails Invalid }

// These two return what `show` does, or else "refused: " and the fault.
pub fn Subject.by_lines<F: Format + Owned + Copy>(self, text: [u8]) -> Text {
  @outcome(() => {
    var reading = Reading.new(@fresh)
    reading.parse(text)
    reading
  })
}

pub fn Subject.in_chunks<F: Format + Owned + Copy>(self, text: [u8], step: Size) -> Text {
  @outcome(() => lines.read_file(@fresh, text.size, step, (from, to) => copy text[from..to]))
}

fn Subject.outcome<F: Owned>(self, work: fn() -> Reading<F> fails io.Error | Invalid) -> Text {
  @show(work()) catch failure {
    match failure {
      Invalid(e) => "refused: {e}"
      io.Error(e) => "{e}"
    }
  }
}

// Expects both ways to refuse the first lone carriage return, unless an earlier line has a fault.
pub fn Subject.check_returns<F: Format + Owned + Copy>(self, text: [u8], step: Size) {
  expected = answer_despite_returns(text, unix => @by_lines(unix))
  expect @by_lines(text) == expected
  expect @in_chunks(text, step) == expected
}

// What a reader has to answer for any text, given what it answers for one with no carriage return.
fn answer_despite_returns(text: [u8], answer: fn([u8]) -> Text) -> Text {
  unix = text.replace("\r\n", "\n")
  at = unix.find('\r') else return answer(unix)
  earlier = unix[..(unix[..at].find_last('\n') else -1) + 1]
  var so_far = answer(earlier)
  if so_far.contains("there's no `end` line") { so_far = answer(concat([earlier, "end"])) }

  // A missing set only counts in a file that has no other fault.
  if so_far.starts_with("refused: ") and not so_far.contains("there's no set") { return so_far }
  line = earlier.count(byte => byte == '\n') + 1
  "refused: line {line}: there's a carriage return with no line feed after it"
}
