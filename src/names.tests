test "joined runs give each row its own name" (given: List<u8>, cut: u8, from: u8) {
  names = given.map(n => "k{n % 3}")
  var first = Names.new(), second = Names.new()
  for at, name in names {
    if at < cut % 8 { first.add(name) } else { second.add(name) }
  }

  first.append(second)
  start = Int(from) % (names.size + 1)
  end = min(start + 5, names.size)
  var found = List<Text>()
  first.each_run(start, end, (name, low, high) => for _ in low..high { found.push(name) })
  expect found == names[start..end] and first.count() == names.size
}
