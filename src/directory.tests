// Shifting the keys by different amounts crowds some of them into one bucket.
test "a directory agrees with a plain search" (given: List<(u16, u8)>, other: Size) {
  keys = Set.of(given.map(((key, shift)) => Int(key) << (shift % 48))).keys().sorted()
  directory = Directory.new(keys)
  for number in keys.flat_map(key => [key - 1, key, key + 1].list()) + [other, Int.max_value()] {
    expected = keys.find_last_where(key => key <= number) else continue
    expect directory.last_at_most(number) == expected
  }
}
