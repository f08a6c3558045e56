import io
import sim
import ./samples

fn outcome(work: fn() -> Reading<Reader> fails io.Error | Invalid) -> Text {
  found = finish(work()) catch failure {
    return match failure {
      Invalid(e) => "refused: {e}"
      io.Error(e) => "{e}"
    }
  }

  "{found.before.list()} {found.after.list()} {found.moves.targets}"
}

fn by_lines(text: [u8]) -> Text {
  outcome(() => {
    var reading = Reading.new(Reader.new())
    reading.parse(text)
    reading
  })
}

fn in_chunks(text: [u8], step: Size) -> Text {
  outcome(() => lines.read_file(Reader.new(), text.size, step, (from, to) => copy text[from..to]))
}

fn any_mapping(is_whole: Bool) -> List<u8> {
  base = sim.one_of([1, 99_999_990, 999_999_999_999_990])
  whole = samples.any_layout(List.filled_by(30, i => ["{base + i}", "{1 + 7 * i % 30}"].list()))
  if is_whole { whole } else { samples.damaged(whole) }
}

test "a mapping in chunks gets the answer that it does a line at a time" (
  step: u8,
  is_whole: Bool,
) {
  text = any_mapping(is_whole)
  plain = by_lines(text)
  expect in_chunks(text, 1 + Int(step)) == plain and (plain.starts_with("[") or not is_whole)
}

fn check_returns(text: [u8], step: Size) {
  expected = samples.plain_answer(text, by_lines)
  expect by_lines(text) == expected and in_chunks(text, step) == expected
}

test "a mapping with a lone carriage return is refused there, unless it has an earlier fault" (
  step: u8,
  is_whole: Bool,
) {
  check_returns(samples.with_returns(any_mapping(is_whole)), 1 + Int(step))
}

test "a carriage return is noticed at every place in a mapping" {
  text = "# a\n1 2\r\n{each("2 1", "1 1", "2 2")} \n\n3 3\n# {"-".repeat(40)}\nend\n# b".bytes
  for at in 0..=text.size {
    for step in [1, 60, 1000] { check_returns(concat([text[..at], "\r", text[at..]]), step) }
  }
}
