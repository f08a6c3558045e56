import ./numbering { Number }

fn written(number: Number) -> Text {
  var text = [u8(0); room]
  size = write(number, edit text)
  text[..size].utf8_lossy()
}

test "a number of each length is written in full" {
  power = 10.pow(each(1..=18))
  for number in [power - 1, power, power + 1, Int.max_value() / power, Int.max_value()] {
    expect written(number) == "{number}"
  }
}

test "any number is written in full" (number: Number) { expect written(number) == "{number}" }
