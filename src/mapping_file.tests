import io
import sim
import ./samples

fn outcome(work: fn() -> Reading<Reader> fails io.Error | Invalid) -> Text {
  found = finish(work()) catch failure {
    return match failure {
      Invalid(e) => "{e}"
      io.Error(e) => "{e}"
    }
  }

  "{found.before.list()} {found.after.list()} {found.moves.targets}"
}

test "a mapping in chunks gets the answer that it does a line at a time" (
  step: u8,
  is_whole: Bool,
) {
  base = sim.one_of([1, 99_999_990, 999_999_999_999_990])
  whole = samples.any_layout(List.filled_by(30, i => ["{base + i}", "{1 + 7 * i % 30}"].list()))
  text = if is_whole { whole } else { samples.damaged(whole) }
  plain = outcome(() => {
    var reading = Reading.new(Reader.new())
    reading.parse(text)
    reading
  })

  fetched = outcome(
    () => lines.read_file(Reader.new(), text.size, 1 + Int(step), (from, to) => copy text[from..to])
  )
  expect fetched == plain and (plain.starts_with("[") or not is_whole)
}
