import ./numbering { Number }

fn written(number: Number) -> Text {
  var text = [u8(0); room]
  size = write(number, edit text)
  text[..size].utf8_lossy()
}

test "a number of each length is written in full" {
  power = 10.pow(each(1..=18))
  for number in [power - 1, power, power + 1, Int.max_value() / power, Int.max_value()] {
    expect written(number) == "{number}"
  }
}

test "any number is written in full" (number: Number) { expect written(number) == "{number}" }

test "a number of up to 15 digits is scanned, whatever follows it" (number: Number, next: u8) {
  digits = "{number}".first_bytes(each(1, 7, 8, 9, 15, 16))
  text = concat([digits, [if next.is_digit() { ' ' } else { next }], "9".repeat(room)])
  expect scan(text) == if digits.size < 16 { (digits.to_int() else 0, digits.size) } else { none }
}
