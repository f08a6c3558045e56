import sim
import ./samples { float_of }

fn rewritten(word: Str) -> Text? {
  var text = [u8(0); room]
  size = (try Value.parse(word)).write(edit text)
  text[..size].utf8_lossy()
}

fn plainly_rewritten(word: Str) -> Text? {
  float = try word.to_float()
  if float.bits() == sign_bit { "-0" } else { "{float}" }
}

test "a value is written as its float would be, at each edge of the short forms" {
  words = """
    0 0.0 0. .5 00 007 10 100.00 1.50 1234567 12345678 1234567890123 12345678901234 0.000001
    0.0000001 0.0000000 0.00000123456 0.000001234567 123456.789012 123456.7890123 1.00000000000000
    1.000000000000001 1.0000000000000001 1000000000000000000000 1.5.5 1..5 . - 1- 1e 1e5 1.e+01
    1.5e+00 1.5E-01 1.25e+01 1.25e+02 1.25e+03 1.0e+12 1.0e+13 1.0e-06 1.0e-07 0.0e+00 1.5e+001
    1.23456789012e+11 1.23456789012345e+02 1.00000000000000e-06 1.5e+0x 1.5e,01 1e999 nan inf 1/2
    """
  for word in words.words() {
    for sign in ["", "-", "+", "--"] {
      expect rewritten(sign + word) == plainly_rewritten(sign + word)
    }
  }
}

fn any_digits(most: Int) -> Text {
  List.filled_by(Sim.below(most + 1), _ => sim.one_of(["0", "0", "0", "1", "5", "9"])).join("")
}

test "any spelling is written as its float would be" (whole: u8) {
  for _ in 0..10 {
    exponent = "e{sim.one_of(["+", "-"])}{Sim.below(15).zero_pad(2)}"
    word = sim.one_of(["", "-"]) + sim.one_of([
      any_digits(17),
      "{any_digits(8)}.{any_digits(12)}",
      "{whole % 10}.{any_digits(16)}{exponent}",
    ])

    expect rewritten(word) == plainly_rewritten(word)
    if Value.parse(word) is some(found) {
      expect (found.estimate() - float_of(found)).abs() <= 1e-12 * float_of(found).abs()
    }
  }
}

test "the usual spellings are kept as text" {
  value = Value.parse(each("-123.456789", "0.00123456789", "12.500000", "-1.23456789e+02"))
  expect value is some(short) and (short.bits & text_tag) == text_tag
}
