import sim
import ./readers { Subject }
import ./samples

fn show(take reading: Reading<Reader>) -> Text {
  found = finish(reading)
  "{samples.numbers_in(found.before)} {samples.numbers_in(found.after)} {found.moves.targets}"
}

fn mappings() -> Subject<Reader> { Subject { fresh: Reader.new(), show } }

fn any_mapping(is_whole: Bool) -> List<u8> {
  base = sim.one_of([1, 99_999_990, 999_999_999_999_990])
  whole = samples.any_layout(List.filled_by(30, i => ["{base + i}", "{1 + 7 * i % 30}"].list()))
  if is_whole { whole } else { samples.damaged(whole) }
}

test "a mapping in chunks gets the answer that it does a line at a time" (
  step: u8,
  is_whole: Bool,
) {
  text = any_mapping(is_whole)
  plain = mappings().by_lines(text)
  expect mappings().in_chunks(text, 1 + Int(step)) == plain
    and (plain.starts_with("[") or not is_whole)
}

test "a mapping with a lone carriage return is refused there, unless it has an earlier fault" (
  step: u8,
  is_whole: Bool,
) {
  mappings().check_returns(samples.with_returns(any_mapping(is_whole)), 1 + Int(step))
}

test "a carriage return is noticed at every place in a mapping" {
  text = "# a\n1 2\r\n{each("2 1", "1 1", "2 2")} \n\n3 3\n# {"-".repeat(40)}\nend\n# b".bytes
  for at in 0..=text.size {
    for step in [1, 60, 1000] {
      mappings().check_returns(concat([text[..at], "\r", text[at..]]), step)
    }
  }
}
