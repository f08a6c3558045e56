fn agrees(keys: [u32], bits: Int) -> Bool {
  var expected = List.filled_by(keys.size, i => u32(i))
  expected.sort_by_int(i => keys[i])
  sorted_indexes(keys.size, bits, i => keys[i]) == expected
}

test "indexes are in the order of a plain sort" (given: List<u32>, choice: u8) {
  bits = Int(choice) % 16
  expect agrees(given.map(key => key % (u32(1) << bits)), bits)
}

test "so are those of several chunks" {
  expect agrees(List.filled_by(chunk_size + 999, i => u32(i * 7919 % 50_000)), 16)
}
